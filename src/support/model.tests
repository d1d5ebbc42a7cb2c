// A worksheet as a few plain lists, written from NOTES.md. It shares none of the server's code, and
// never calls it. `Model.allows` says which steps are accepted, and `Model.apply` what each one
// does.

pub type Person = chief | ann | bob

// There are few of these, so that names often clash.
pub table Label | typed: Str | meaning: Str {
  lora          | "LoRa"     | "lora"
  loud_lora     | " LORA"    | "lora"
  cost          | "Cost"     | "cost"
  range         | "Range"    | "range"
  power         | "Power"    | "power"
}

// This picks an option, a criterion or an investigation, among all that there have ever been.
pub type Pick = Int where 0 <= it <= 3
pub type SmallWeight = Int where 1 <= it <= 9
pub type SmallBudget = Int where 0 <= it <= 20
pub type EndOfRange = Int where 0 <= it <= 10

pub type Step =
  | add_option(Label)
  | rename_option(Pick, Label)
  | remove_option(Pick)
  | add_criterion(Label, SmallWeight, Person?)
  | edit_criterion(Pick, Label, SmallWeight, Person?)
  | remove_criterion(Pick)
  | score(Person, Pick, Pick, EndOfRange, EndOfRange)  // of an option, on a criterion
  | choose(Pick)
  | crash
  | propose(Person, Pick, Pick, Pick, SmallWeight)  // on a criterion, for one or two options
  | correct(Person, Pick, Label, SmallWeight)
  | withdraw(Person, Pick)
  | cancel(Pick)
  | set_budget(SmallBudget)
  | approve(Pick)
  | approve_suggestion
  | finish(Person, Pick, EndOfRange, EndOfRange)

// A step that names nobody is the chief engineer's.
pub fn Step.taker(self) -> Person {
  match self {
    :score(person, _, _, _, _) | :propose(person, _, _, _, _) | :correct(person, _, _, _) => person
    :withdraw(person, _) | :finish(person, _, _, _) => person
    else => :chief
  }
}

pub const first_wording = "Test it"
pub const finding = "It works."

// Each id counts up from 0, in the order that they were added.
pub data PlainOption { id: Int, name: Text, meaning: Text }
pub data PlainCriterion { id: Int, name: Text, meaning: Text, weight: Int, specialist: Person? }

pub data PlainScore {
  option_id: Int,
  criterion_id: Int,
  low: Int,
  high: Int,
  evidence: Text = "",
  scorer: Person,
}

pub type Stage = proposed | approved | finished

pub data PlainInvestigation {
  id: Int,
  criterion_id: Int,
  option_ids: List<Int>,
  work: Text = first_wording,
  days: Int,
  stage: Stage = :proposed,
}

// It starts as the worksheet of `new_team` does.
pub data Model {
  options: List<PlainOption> = [
    PlainOption { id: 0, name: "LoRa", meaning: "lora" },
    PlainOption { id: 1, name: "LTE", meaning: "lte" },
    PlainOption { id: 2, name: "Wi-Fi", meaning: "wi-fi" },
  ],
  criteria: List<PlainCriterion> = [
    PlainCriterion { id: 0, name: "Cost", meaning: "cost", weight: 3, specialist: :ann },
    PlainCriterion { id: 1, name: "Range", meaning: "range", weight: 5, specialist: :bob },
  ],
  scores: List<PlainScore> = [],
  chosen_id: Int? = none,
  budget: Int = 0,
  investigations: List<PlainInvestigation> = [],
  options_ever: Int = 3,
  criteria_ever: Int = 2,
  investigations_ever: Int = 0,
}

pub fn Model.option_id(self, pick: Pick) -> Int { pick % @options_ever }
pub fn Model.criterion_id(self, pick: Pick) -> Int { pick % @criteria_ever }

// The newest is pick 0. The pick after the oldest gives -1, which has never existed.
pub fn Model.investigation_id(self, pick: Pick) -> Int {
  @investigations_ever - 1 - pick % (@investigations_ever + 1)
}

// ## What's allowed

pub fn Model.allows(self, step: Step) -> Bool {
  if @chosen_id is not none { return step is :crash }
  match step {
    :add_option(label) => @options.all(it => it.meaning != label.meaning)
    :rename_option(pick, label) => {
      id = @option_id(pick)
      @has_option(id) and @options.all(it => it.id == id or it.meaning != label.meaning)
    }
    :add_criterion(label, _, _) => @criteria.all(it => it.meaning != label.meaning)
    :edit_criterion(pick, label, _, _) => {
      id = @criterion_id(pick)
      @criteria.any(it => it.id == id)
        and @criteria.all(it => it.id == id or it.meaning != label.meaning)
    }
    :remove_option(_) | :remove_criterion(_) | :crash => true
    :score(person, option, criterion, _, _) => {
      @is_hers(person, @criterion_id(criterion)) and @has_option(@option_id(option))
    }
    :choose(pick) => {
      id = @option_id(pick)
      @options.size >= 2 and @criteria.size >= 1 and @has_option(id) and not @is_out(id)
    }
    :propose(person, criterion, first, second, _) => {
      criterion_id = @criterion_id(criterion)
      @is_hers(person, criterion_id)
        and [@option_id(first), @option_id(second)].all(
          id => @has_option(id) and not @is_covered(id, criterion_id)
        )
    }
    :correct(person, pick, _, days) => @open_one(pick) is some(it)
      and @is_hers(person, it.criterion_id)
      and (it.stage == :proposed or @used() - it.days + days <= @budget)
    :withdraw(person, pick) =>
      @open_one(pick) is some(it) and it.stage == :proposed and @is_hers(person, it.criterion_id)
    :cancel(pick) => @open_one(pick) is not none
    :set_budget(days) => days >= @used()
    :approve(pick) =>
      @open_one(pick) is some(it) and it.stage == :proposed and @used() + it.days <= @budget
    :approve_suggestion => not @suggestion().is_empty()
    :finish(person, pick, _, _) =>
      @open_one(pick) is some(it) and it.stage == :approved and @is_hers(person, it.criterion_id)
  }
}

fn Model.has_option(self, id: Int) -> Bool { @options.any(it => it.id == id) }

fn Model.is_hers(self, person: Person, criterion_id: Int) -> Bool {
  @criteria.any(it => it.id == criterion_id and it.specialist == person)
}

fn Model.open_one(self, pick: Pick) -> PlainInvestigation? {
  @investigations.first_where(it => it.id == @investigation_id(pick) and it.stage != :finished)
}

fn Model.is_covered(self, option_id: Int, criterion_id: Int) -> Bool {
  @investigations.any(it => {
    it.stage != :finished and it.criterion_id == criterion_id and it.option_ids.has(option_id)
  })
}

// ## What each step does, if it's allowed

pub fn Model.apply(edit self, step: Step) {
  match step {
    :add_option(label) => {
      @options.push(PlainOption { id: @options_ever, name: label.typed, meaning: label.meaning })
      @options_ever += 1
    }
    :rename_option(pick, label) => {
      id = @option_id(pick)
      at = @options.find_where(it => it.id == id) else never
      @options[at] = PlainOption { id, name: label.typed, meaning: label.meaning }
    }
    :remove_option(pick) => @remove_option(@option_id(pick))
    :add_criterion(label, weight, specialist) => {
      @criteria.push(criterion_of(@criteria_ever, label, weight, specialist))
      @criteria_ever += 1
    }
    :edit_criterion(pick, label, weight, specialist) => {
      id = @criterion_id(pick)
      at = @criteria.find_where(it => it.id == id) else never
      @criteria[at] = criterion_of(id, label, weight, specialist)
    }
    :remove_criterion(pick) => @remove_criterion(@criterion_id(pick))
    :score(scorer, option, criterion, a, b) => {
      (option_id, criterion_id) = (@option_id(option), @criterion_id(criterion))
      @give(PlainScore { option_id, criterion_id, low: min(a, b), high: max(a, b), scorer })
    }
    :choose(pick) => @chosen_id = @option_id(pick)
    :crash => {}
    :propose(_, criterion, first, second, days) => {
      (id, criterion_id) = (@investigations_ever, @criterion_id(criterion))
      picked = [@option_id(first), @option_id(second)]
      option_ids = @options.map(it => it.id).filter(it => picked.has(it))
      @investigations.push(PlainInvestigation { id, criterion_id, option_ids, days })
      @investigations_ever += 1
    }
    :correct(_, pick, label, days) => {
      at = @place_of(@investigation_id(pick))
      @investigations[at] = PlainInvestigation { ..@investigations[at], work: label.typed, days }
    }
    :withdraw(_, pick) | :cancel(pick) =>
      _ = @investigations.remove(@place_of(@investigation_id(pick)))
    :set_budget(days) => @budget = days
    :approve(pick) => @move(@investigation_id(pick), :approved)
    :approve_suggestion => for it in @suggestion() { @move(it.id, :approved) }
    :finish(scorer, pick, a, b) => @finish(scorer, pick, min(a, b), max(a, b))
  }
}

fn criterion_of(id: Int, label: Label, weight: Int, specialist: Person?) -> PlainCriterion {
  PlainCriterion { id, name: label.typed, meaning: label.meaning, weight, specialist }
}

fn Model.remove_option(edit self, id: Int) {
  @options.retain(it => it.id != id)
  @scores.retain(it => it.option_id != id)
  for edit it in @investigations {
    if it.stage != :finished { it.option_ids.retain(other => other != id) }
  }

  @investigations.retain(it => not it.option_ids.is_empty())
}

fn Model.remove_criterion(edit self, id: Int) {
  @criteria.retain(it => it.id != id)
  @scores.retain(it => it.criterion_id != id)
  @investigations.retain(it => it.stage == :finished or it.criterion_id != id)
}

// A score that comes out just as it was keeps its scorer.
fn Model.give(edit self, given: PlainScore) {
  if @score(given.option_id, given.criterion_id) is some(it)
      and (it.low, it.high) == (given.low, given.high)
      and it.evidence == given.evidence {
    return
  }

  @scores.retain(it => (it.option_id, it.criterion_id) != (given.option_id, given.criterion_id))
  @scores.push(given)
}

fn Model.finish(edit self, scorer: Person, pick: Pick, low: Int, high: Int) {
  PlainInvestigation { id, criterion_id, option_ids, .. } = @open_one(pick) else never
  @move(id, :finished)
  for option_id in option_ids {
    @give(PlainScore { option_id, criterion_id, low, high, evidence: finding, scorer })
  }
}

fn Model.place_of(self, id: Int) -> Int { @investigations.find_where(it => it.id == id) else never }

fn Model.move(edit self, id: Int, stage: Stage) {
  at = @place_of(id)
  @investigations[at].stage = stage
}

// ## The arithmetic

fn Model.score(self, option_id: Int, criterion_id: Int) -> PlainScore? {
  @scores.first_where(it => it.option_id == option_id and it.criterion_id == criterion_id)
}

pub fn Model.worst(self, option_id: Int) -> Int {
  @criteria.sum(it => it.weight * (@score(option_id, it.id)?.low else 0))
}

pub fn Model.best(self, option_id: Int) -> Int {
  @criteria.sum(it => it.weight * (@score(option_id, it.id)?.high else 10))
}

pub fn Model.is_out(self, option_id: Int) -> Bool {
  @options.any(other => @worst(other.id) > @best(option_id))
}

pub fn Model.used(self) -> Int {
  @investigations.filter(it => it.stage != :proposed).sum(it => it.days)
}

fn Model.worth(self, it: PlainInvestigation) -> Int {
  if @options.count(option => not @is_out(option.id)) < 2 { return 0 }
  weight = @criteria.first_where(criterion => criterion.id == it.criterion_id)?.weight else never
  it.option_ids.filter(id => not @is_out(id)).sum(id => {
    score = @score(id, it.criterion_id) else return weight * 10
    weight * (score.high - score.low)
  })
}

// Tries every set. Those with an earlier proposal are tried first, and keep their place in a tie.
pub fn Model.suggestion(self) -> List<PlainInvestigation> {
  var sets: List<List<PlainInvestigation>> = [[]]
  for it in @investigations.filter(it => it.stage == :proposed) {
    sets = sets.flat_map(set => [set + [copy it], copy set])
  }

  sets.retain(set => @used() + set.sum(it => it.days) <= @budget)
  sets.sort_by(set => (-set.sum(it => @worth(it)), set.sum(it => it.days)))
  sets[0]
}
