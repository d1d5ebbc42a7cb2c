// Runs generated changes on the server and on a few plain lists, which are written from NOTES.md
// and share none of the server's code. The two have to accept the same ones, and end up the same.
import calls { Edit, ExportCall, Seen }
import server/scenarios { TestClient, kill, start }
import ../share/figures { Cell, Criterion, Estimate, Mark, Option }
import ../share/plan { Budget, Investigation, Range, Terms }
import ../share/removal { Removal }
import ./budget
import ./choice
import ./criteria
import ./finishing
import ./history
import ./investigations { Proposal }
import ./main { play }
import ./options
import ./overview
import ./removing
import ./scores
import ./support/team { Team, march, new_team }
import ./worksheet { Basis, Topic }
import ./worksheets

type Person = chief | ann | bob

// There are few of these, so that names often clash.
table Label | typed: Str | meaning: Str {
  lora      | "LoRa"     | "lora"
  loud_lora | " LORA"    | "lora"
  cost      | "Cost"     | "cost"
  range     | "Range"    | "range"
  power     | "Power"    | "power"
}

// This picks an option, a criterion or an investigation, among all that there have ever been.
type Pick = Int where 0 <= it <= 3
type SmallWeight = Int where 1 <= it <= 9
type SmallBudget = Int where 0 <= it <= 20

type Step =
  | add_option(Label)
  | rename_option(Pick, Label)
  | remove_option(Pick)
  | add_criterion(Label, SmallWeight, Person?)
  | edit_criterion(Pick, Label, SmallWeight, Person?)
  | remove_criterion(Pick)
  | score(Person, Pick, Pick, Mark, Mark)
  | choose(Pick)
  | crash
  | propose(Person, Pick, Pick, Pick, SmallWeight)  // on a criterion, for one or two options
  | correct(Person, Pick, Label, SmallWeight)
  | withdraw(Person, Pick)
  | cancel(Pick)
  | set_budget(SmallBudget)
  | approve(Pick)
  | approve_suggestion
  | finish(Person, Pick, Mark, Mark)

data PlainOption { id: Text, name: Text, meaning: Text }
data PlainCriterion { id: Text, name: Text, meaning: Text, weight: Int, specialist: Person? }

data PlainScore {
  option_id: Text,
  criterion_id: Text,
  low: Int,
  high: Int,
  evidence: Text = "",
  scorer: Person,
}

type Stage = proposed | approved | finished

data PlainInvestigation {
  id: Text,
  criterion_id: Text,
  option_ids: List<Text>,
  work: Text = "Test it",
  days: Int,
  stage: Stage = :proposed,
}

data Model {
  options: List<PlainOption>,
  criteria: List<PlainCriterion>,
  scores: List<PlainScore> = [],
  chosen_id: Text? = none,
  budget: Int = 0,
  investigations: List<PlainInvestigation> = [],
}

fn Model.score(self, option_id: Str, criterion_id: Str) -> PlainScore? {
  @scores.first_where(it => it.option_id == option_id and it.criterion_id == criterion_id)
}

fn Model.worst(self, option_id: Str) -> Int {
  @criteria.sum(it => it.weight * (@score(option_id, it.id)?.low else 0))
}

fn Model.best(self, option_id: Str) -> Int {
  @criteria.sum(it => it.weight * (@score(option_id, it.id)?.high else 10))
}

fn Model.is_out(self, option_id: Str) -> Bool {
  @options.any(other => @worst(other.id) > @best(option_id))
}

fn Model.has_option(self, id: Str) -> Bool { @options.any(it => it.id == id) }

fn Model.is_hers(self, person: Person, criterion_id: Str) -> Bool {
  @criteria.any(it => it.id == criterion_id and it.specialist == person)
}

fn Model.give(edit self, given: PlainScore) {
  if @score(given.option_id, given.criterion_id) is some(it)
      and (it.low, it.high) == (given.low, given.high)
      and it.evidence == given.evidence {
    return
  }

  @scores.retain(it => (it.option_id, it.criterion_id) != (given.option_id, given.criterion_id))
  @scores.push(given)
}

fn Model.used(self) -> Int {
  @investigations.filter(it => it.stage != :proposed).sum(it => it.days)
}

fn Model.worth(self, it: PlainInvestigation) -> Int {
  if @options.count(option => not @is_out(option.id)) < 2 { return 0 }
  weight = @criteria.first_where(criterion => criterion.id == it.criterion_id)?.weight else never
  it.option_ids.filter(id => not @is_out(id)).sum(id => {
    score = @score(id, it.criterion_id) else return weight * 10
    weight * (score.high - score.low)
  })
}

// Tries every set. Those with an earlier proposal are tried first, and keep their place in a tie.
fn Model.suggested_ids(self) -> List<Text> {
  var sets: List<List<PlainInvestigation>> = [[]]
  for it in @investigations.filter(it => it.stage == :proposed) {
    sets = sets.flat_map(set => [set + [copy it], copy set])
  }

  sets.retain(set => @used() + set.sum(it => it.days) <= @budget)
  sets.sort_by(set => (-set.sum(it => @worth(it)), set.sum(it => it.days)))
  sets[0].map(it => it.id)
}

fn Model.move(edit self, ids: [Text], stage: Stage) {
  for edit it in @investigations {
    if ids.has(it.id) { it.stage = stage }
  }
}

// The server and the model, side by side.
data Pair {
  team: Team,
  user_ids: List<Text>,  // in the order of Person
  option_ids: List<Text>,
  criterion_ids: List<Text>,
  investigation_ids: List<Text> = ["none"],
  model: Model,
}

fn Pair.new() -> Pair {
  team = new_team()
  (option_ids, criterion_ids) = (team.figures().options.keys(), team.figures().criteria.keys())
  model = Model {
    options: [
      PlainOption { id: option_ids[0], name: "LoRa", meaning: "lora" },
      PlainOption { id: option_ids[1], name: "LTE", meaning: "lte" },
      PlainOption { id: option_ids[2], name: "Wi-Fi", meaning: "wi-fi" },
    ],
    criteria: [
      PlainCriterion {
        id: criterion_ids[0],
        name: "Cost",
        meaning: "cost",
        weight: 3,
        specialist: :ann,
      },
      PlainCriterion {
        id: criterion_ids[1],
        name: "Range",
        meaning: "range",
        weight: 5,
        specialist: :bob,
      },
    ],
  }

  user_ids: List<Text> = [copy team.chief_id, copy team.ann_id, copy team.bob_id]
  Pair { team, user_ids, option_ids, criterion_ids, model }
}

fn Pair.option_id(self, pick: Pick) -> Text { @option_ids[pick % @option_ids.size] }
fn Pair.criterion_id(self, pick: Pick) -> Text { @criterion_ids[pick % @criterion_ids.size] }

fn Pair.client(self, person: Person) -> TestClient {
  [copy @team.chief, copy @team.ann, copy @team.bob][Int(person)]
}

fn Pair.user_id(self, person: Person?) -> Text? { @user_ids[Int(try person)] }

// Sends a call, and gives its result if it's accepted. A 500 would mean that only a rule stopped
// it.
fn attempt<T: Owned>(client: TestClient, call: ExportCall<T>, should_work: Bool) -> T? {
  if should_work { return client.send(call) }
  expect 400 <= client.post_call(call).status() < 500
  none
}

fn Pair.apply(edit self, step: Step) {
  (chief, sheet_id, figures) = (copy @team.chief, copy @team.sheet_id, @team.figures())
  is_open = @model.chosen_id is none
  match step {
    :add_option(label) => {
      is_free = @model.options.all(it => it.meaning != label.meaning)
      call = Server.options.add(sheet_id, Option { name: label.typed })
      id = attempt(chief, call, is_open and is_free) else return
      @model.options.push(PlainOption { id, name: label.typed, meaning: label.meaning })
      @option_ids.push(id)
    }
    :rename_option(pick, label) => {
      (id, option) = (@option_id(pick), Option { name: label.typed })
      is_free = @model.options.all(it => it.id == id or it.meaning != label.meaning)
      call =
        Server.options.update(sheet_id, id, Edit.of(figures.options.get(id) else option, option))
      if attempt(chief, call, is_open and is_free and @model.has_option(id)) is none { return }
      for edit it in @model.options {
        if it.id == id {
          it = PlainOption { id, name: label.typed, meaning: label.meaning }
        }
      }
    }
    :remove_option(pick) => {
      id = @option_id(pick)
      cancelled = @team.plan().open.filter(it => it.option_ids == [copy id])
      removal = Removal { ..Removal(:option(id), figures, @team.plan()), cancelled }
      call = Server.removing.remove(sheet_id, Seen.of(removal))
      if attempt(chief, call, is_open) is none { return }
      @model.options.retain(it => it.id != id)
      @model.scores.retain(it => it.option_id != id)
      for edit it in @model.investigations {
        if it.stage != :finished { it.option_ids.retain(other => other != id) }
      }

      @model.investigations.retain(it => not it.option_ids.is_empty())
    }
    :add_criterion(label, weight, specialist) => {
      is_free = @model.criteria.all(it => it.meaning != label.meaning)
      criterion = Criterion { name: label.typed, weight, specialist_id: @user_id(specialist) }
      id = attempt(chief, Server.criteria.add(sheet_id, criterion), is_open and is_free) else return
      @model.criteria.push(PlainCriterion {
        id,
        name: label.typed,
        meaning: label.meaning,
        weight,
        specialist,
      })

      @criterion_ids.push(id)
    }
    :edit_criterion(pick, label, weight, specialist) => {
      id = @criterion_id(pick)
      is_there = @model.criteria.any(it => it.id == id)
      is_free = @model.criteria.all(it => it.id == id or it.meaning != label.meaning)
      criterion = Criterion { name: label.typed, weight, specialist_id: @user_id(specialist) }
      call = Server.criteria.update(
        sheet_id,
        id,
        Edit.of(figures.criteria.get(id) else criterion, criterion),
      )
      if attempt(chief, call, is_open and is_free and is_there) is none { return }
      for edit it in @model.criteria {
        if it.id == id {
          it = PlainCriterion { id, name: label.typed, meaning: label.meaning, weight, specialist }
        }
      }
    }
    :remove_criterion(pick) => {
      id = @criterion_id(pick)
      cancelled = @team.plan().open.filter(it => it.criterion_id == id)
      removal = Removal { ..Removal(:criterion(id), figures, @team.plan()), cancelled }
      call = Server.removing.remove(sheet_id, Seen.of(removal))
      if attempt(chief, call, is_open) is none { return }
      @model.criteria.retain(it => it.id != id)
      @model.scores.retain(it => it.criterion_id != id)
      @model.investigations.retain(it => it.stage == :finished or it.criterion_id != id)
    }
    :score(scorer, option, criterion, a, b) => {
      (option_id, criterion_id) = (@option_id(option), @criterion_id(criterion))
      (cell, low, high) = (Cell { option_id, criterion_id }, min(a, b), max(a, b))
      (is_hers, client) = (@model.is_hers(scorer, criterion_id), @client(scorer))
      call =
        Server.scores.set(sheet_id, cell, Edit.of(figures.estimate(cell), Estimate { low, high }))
      if attempt(client, call, is_open and is_hers and @model.has_option(option_id)) is none {
        return
      }

      @model.give(PlainScore { option_id, criterion_id, low, high, scorer })
    }
    :choose(pick) => {
      id = @option_id(pick)
      is_a_choice = @model.options.size >= 2 and @model.criteria.size >= 1
      could_win = @model.has_option(id) and not @model.is_out(id)
      plan = @team.plan().digest()
      seen = Seen.of(Basis { topic: Topic { question: "Which radio?" }, figures, plan })
      call = Server.choice.make(sheet_id, seen, id, "It's best.")
      if attempt(chief, call, is_open and is_a_choice and could_win) is not none {
        @model.chosen_id = id
      }
    }
    :crash => {
      kill()
      start([])
    }
    :propose(person, criterion, first, second, days) => {
      (criterion_id, picked) = (@criterion_id(criterion), [@option_id(first), @option_id(second)])
      is_taken = @model.investigations.any(it => {
        it.stage != :finished
          and it.criterion_id == criterion_id
          and it.option_ids.any(id => picked.has(id))
      })

      is_hers = @model.is_hers(person, criterion_id) and picked.all(id => @model.has_option(id))
      proposal = Proposal { work: "Test it", days, criterion_id, option_ids: picked[..] }
      call = Server.investigations.propose(sheet_id, proposal)
      id = attempt(@client(person), call, is_open and is_hers and not is_taken) else return
      option_ids = @model.options.map(it => it.id).filter(it => picked.has(it))
      @model.investigations.push(PlainInvestigation { id, criterion_id, option_ids, days })
      @investigation_ids.insert(0, id)
    }
    :correct(person, pick, label, days) => {
      (shown, stage) = @investigation(pick)
      fits = stage == :proposed
        or (stage == :approved and @model.used() - shown.days + days <= @model.budget)
      is_allowed = is_open and fits and @model.is_hers(person, shown.criterion_id)
      change = Edit.of(shown.terms(), Terms { work: label.typed, days })
      call = Server.investigations.update(sheet_id, shown.id, change)
      if attempt(@client(person), call, is_allowed) is none { return }
      for edit it in @model.investigations {
        if it.id == shown.id { it = PlainInvestigation { ..it, work: label.typed, days } }
      }
    }
    :withdraw(person, pick) => {
      (shown, stage) = @investigation(pick)
      is_allowed = is_open and stage == :proposed and @model.is_hers(person, shown.criterion_id)
      call = Server.investigations.withdraw(sheet_id, shown.id)
      if attempt(@client(person), call, is_allowed) is none { return }
      @model.investigations.retain(it => it.id != shown.id)
    }
    :cancel(pick) => {
      (shown, stage) = @investigation(pick)
      call = Server.investigations.cancel(sheet_id, Seen.of(shown))
      if attempt(chief, call, is_open and stage is some(:proposed | :approved)) is none { return }
      @model.investigations.retain(it => it.id != shown.id)
    }
    :set_budget(days) => {
      call = Server.budget.set(sheet_id, Edit<Budget>.of(@model.budget, days))
      if attempt(chief, call, is_open and days >= @model.used()) is none { return }
      @model.budget = days
    }
    :approve(pick) => {
      (shown, stage) = @investigation(pick)
      fits = @model.used() + shown.days <= @model.budget
      call = Server.budget.approve(sheet_id, Seen.of(shown), march(9))
      if attempt(chief, call, is_open and stage == :proposed and fits) is none { return }
      @model.move([shown.id], :approved)
    }
    :approve_suggestion => {
      ids = @model.suggested_ids()
      suggested = @model.investigations.filter(it => ids.has(it.id))
      shown = Map.of(suggested, it => (copy it.id, Terms { work: it.work, days: it.days }))
      call = Server.budget.approve_suggestion(sheet_id, Seen.of(shown), march(9))
      if attempt(chief, call, is_open and not ids.is_empty()) is none { return }
      @model.move(ids, :approved)
    }
    :finish(scorer, pick, a, b) => {
      ((shown, stage), low, high) = (@investigation(pick), min(a, b), max(a, b))
      ranges = shown.option_ids.map(option_id => Range { option_id, low, high })
      change = Edit.of(shown.ranges(figures), ranges)
      is_allowed = is_open and stage == :approved and @model.is_hers(scorer, shown.criterion_id)
      seen = Seen.of(shown.notes(figures))
      call = Server.finishing.finish(sheet_id, shown.id, seen, change, "It works.")
      if attempt(@client(scorer), call, is_allowed) is none { return }
      @model.move([shown.id], :finished)
      for option_id in shown.option_ids {
        @model.give(PlainScore {
          option_id,
          criterion_id: shown.criterion_id,
          low,
          high,
          evidence: "It works.",
          scorer,
        })
      }
    }
  }
}

// Gives an investigation as a page would send it back, and its stage unless it's gone. The newest
// is pick 0.
fn Pair.investigation(self, pick: Pick) -> (Investigation, Stage?) {
  id = @investigation_ids[pick % @investigation_ids.size]
  shown = @team.plan().open.first_where(it => it.id == id)
    else Investigation { id, work: "Test it", days: 1, criterion_id: "", option_ids: [] }
  (shown, @model.investigations.first_where(it => it.id == id)?.stage)
}

fn Pair.compare(self) {
  sheet = @team.ann.send(Server.worksheets.one(@team.sheet_id))
  expect sheet.decision?.option_id == @model.chosen_id
  expect sheet.figures.options.map((id, it) => (copy id, Text(it.name)))
    == @model.options.map(it => (copy it.id, copy it.name))
  expect sheet.figures.criteria.map(
    (id, it) => (copy id, Text(it.name), Int(it.weight), copy it.specialist_id)
  ) == @model.criteria.map(it => (copy it.id, copy it.name, it.weight, @user_id(it.specialist)))
  expect sheet.figures.scores.size == @model.scores.size
  for it in @model.scores {
    saved = sheet.figures.scores[Cell { option_id: it.option_id, criterion_id: it.criterion_id }]
    expect saved.estimate == Estimate { low: it.low, high: it.high, evidence: it.evidence }
    expect saved.scorer_id == @user_id(it.scorer)
  }

  expect (Int(sheet.plan.budget), sheet.plan.days_used()) == (@model.budget, @model.used())
  expect sheet.plan.open.map(it => PlainInvestigation {
    id: it.id,
    criterion_id: it.criterion_id,
    option_ids: it.option_ids,
    work: it.work,
    days: it.days,
    stage: if it.due is none { :proposed } else { :approved },
  }) == @model.investigations.filter(it => it.stage != :finished)

  finished = @model.investigations.filter(it => it.stage == :finished)
  expect sheet.plan.finished.map(it => "{it.id} {it.outline.work} {it.outline.days}").sorted()
    == finished.map(it => "{it.id} {it.work} {it.days}").sorted()

  for bar in @team.bob.send(Server.overview.list())[0].bars {
    expect (bar.total.worst, bar.total.best) == (@model.worst(bar.id), @model.best(bar.id))
    expect bar.is_out == @model.is_out(bar.id)
  }
}

fn Pair.history_size(self) -> Int {
  @team.ann.send(Server.history.page(@team.sheet_id, "")).entries.size
}

// The first page of the history has room for the six entries that start it, the four of
// `with_a_plan`, and one for each step.
type Steps = List<Step> where it.size <= 20

fn run(steps: [Step]) {
  play(() => {
    var pair = Pair()
    for step in steps {
      (before, history_size) = (copy pair.model, pair.history_size())
      pair.apply(step)
      pair.compare()
      expect pair.history_size() == history_size + if pair.model == before { 0 } else { 1 }
    }
  })
}

test "the server agrees with plain lists, whatever the team does" (steps: Steps) with scenarios {
  set_time_limit(2m)
  run(steps)
}

fn with_a_plan(steps: [Step]) -> List<Step> {
  first: List<Step> = [
    :set_budget(9),
    :propose(:ann, 0, 0, 1, 4),
    :propose(:bob, 1, 2, 2, 3),
    :approve(1),
  ]
  first + steps
}

test "the server agrees with plain lists, once there's a budget and something approved" (
  steps: Steps,
) with scenarios {
  set_time_limit(2m)
  run(with_a_plan(steps))
}

// Generated steps seldom get this far.
test "the server agrees with plain lists as an option is ruled out, comes back and is chosen"
    with scenarios {
  run([
    :score(:ann, 0, 0, 9, 10),
    :score(:bob, 0, 1, 8, 9),
    :score(:bob, 1, 1, 0, 1),
    :choose(1),
    :edit_criterion(1, :range, 1, :ann),
    :score(:bob, 1, 1, 5, 5),
    :score(:ann, 1, 1, 0, 1),
    :remove_option(0),
    :add_option(:loud_lora),
    :crash,
    :choose(1),
    :score(:ann, 1, 0, 0, 0),
  ])
}

test "the server agrees with plain lists as investigations tie, finish and lose their options"
    with scenarios {
  run(with_a_plan([
    :propose(:bob, 1, 0, 0, 3),
    :approve_suggestion,
    :finish(:bob, 2, 9, 10),
    :finish(:ann, 2, 9, 10),
    :propose(:ann, 0, 1, 2, 2),
    :remove_option(2),
    :set_budget(6),
    :approve_suggestion,
    :edit_criterion(0, :cost, 3, :bob),
    :finish(:bob, 0, 0, 10),
    :withdraw(:bob, 1),
    :remove_criterion(0),
    :crash,
    :set_budget(5),
  ]))
}

test "the server agrees with plain lists as investigations are edited up to the budget"
    with scenarios {
  run(with_a_plan([
    :correct(:bob, 1, :power, 2),
    :correct(:ann, 1, :power, 7),
    :correct(:ann, 1, :power, 7),
    :approve_suggestion,
    :correct(:bob, 0, :range, 2),
    :approve_suggestion,
    :correct(:ann, 1, :power, 8),
    :correct(:bob, 0, :range, 1),
    :correct(:ann, 1, :cost, 8),
    :crash,
    :finish(:ann, 1, 2, 3),
    :correct(:ann, 1, :cost, 1),
    :score(:ann, 0, 0, 2, 3),
    :choose(2),
    :correct(:bob, 0, :lora, 1),
  ]))
}
