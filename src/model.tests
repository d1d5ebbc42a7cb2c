// Takes generated steps on the server and on the model in support/model.tests. The two have to
// accept the same ones, and end up the same.
import calls { Edit, ExportCall, Seen }
import server/scenarios { kill, start }
import ../share/figures { Cell, Criterion, Estimate, Option }
import ../share/plan { Budget, Investigation, Range, Terms }
import ../share/removal { Removal }
import ./budget
import ./choice
import ./criteria
import ./finishing
import ./history
import ./investigations { Proposal }
import ./main { play }
import ./options
import ./overview
import ./removing
import ./scores
import ./support/model { Model, Person, Pick, PlainInvestigation, Step, finding, first_wording }
import ./support/team { Team, march, new_team }
import ./worksheet { Basis, Topic }
import ./worksheets { Sheet }

// The server and the model, side by side. Each list has the server's id for each of the model's.
data Pair {
  team: Team,
  model: Model = Model {},
  option_ids: List<Text>,
  criterion_ids: List<Text>,
  investigation_ids: List<Text> = [],
}

fn Pair.new() -> Pair {
  team = new_team()
  figures = team.figures()
  Pair { team, option_ids: figures.options.keys(), criterion_ids: figures.criteria.keys() }
}

fn Pair.take_step(edit self, step: Step) {
  @send(step)
  if @model.allows(step) { @model.apply(step) }
  @compare()
}

// ## Calling the server

fn Pair.option_id(self, pick: Pick) -> Text { @option_ids[@model.option_id(pick)] }
fn Pair.criterion_id(self, pick: Pick) -> Text { @criterion_ids[@model.criterion_id(pick)] }

fn Pair.user_id(self, person: Person?) -> Text? {
  [copy @team.chief_id, copy @team.ann_id, copy @team.bob_id][Int(try person)]
}

// Gives an investigation as a page would send it back, or a made-up one if it isn't open.
fn Pair.shown(self, pick: Pick) -> Investigation {
  id = @investigation_ids.get(@model.investigation_id(pick)) else "none"
  @team.plan().open.first_where(it => it.id == id)
    else Investigation { id, work: first_wording, days: 1, criterion_id: "", option_ids: [] }
}

// Sends a step's call, which has to be accepted just if the model allows it, and gives its result.
// A 500 would mean that only a rule stopped it.
fn Pair.attempt<T: Owned>(self, step: Step, call: ExportCall<T>) -> T? {
  client = [copy @team.chief, copy @team.ann, copy @team.bob][Int(step.taker())]
  if @model.allows(step) { return client.send(call) }
  expect 400 <= client.post_call(call).status() < 500
  none
}

// Makes the call that a page would for this step.
fn Pair.send(edit self, step: Step) {
  Sheet { id: sheet_id, figures, plan, .. } = @team.sheet()
  match step {
    :add_option(label) => {
      call = Server.options.add(sheet_id, Option { name: label.typed })
      if @attempt(step, call) is some(id) { @option_ids.push(id) }
    }
    :rename_option(pick, label) => {
      (id, option) = (@option_id(pick), Option { name: label.typed })
      change = Edit.of(figures.options.get(id) else option, option)
      _ = @attempt(step, Server.options.update(sheet_id, id, change))
    }
    :remove_option(pick) => {
      id = @option_id(pick)
      cancelled = plan.open.filter(it => it.option_ids == [copy id])
      seen = Seen.of(Removal { ..Removal(:option(id), figures, plan), cancelled })
      _ = @attempt(step, Server.removing.remove(sheet_id, seen))
    }
    :add_criterion(label, weight, specialist) => {
      criterion = Criterion { name: label.typed, weight, specialist_id: @user_id(specialist) }
      call = Server.criteria.add(sheet_id, criterion)
      if @attempt(step, call) is some(id) { @criterion_ids.push(id) }
    }
    :edit_criterion(pick, label, weight, specialist) => {
      id = @criterion_id(pick)
      criterion = Criterion { name: label.typed, weight, specialist_id: @user_id(specialist) }
      change = Edit.of(figures.criteria.get(id) else criterion, criterion)
      _ = @attempt(step, Server.criteria.update(sheet_id, id, change))
    }
    :remove_criterion(pick) => {
      id = @criterion_id(pick)
      cancelled = plan.open.filter(it => it.criterion_id == id)
      seen = Seen.of(Removal { ..Removal(:criterion(id), figures, plan), cancelled })
      _ = @attempt(step, Server.removing.remove(sheet_id, seen))
    }
    :score(_, option, criterion, a, b) => {
      cell = Cell { option_id: @option_id(option), criterion_id: @criterion_id(criterion) }
      change = Edit.of(figures.estimate(cell), Estimate { low: min(a, b), high: max(a, b) })
      _ = @attempt(step, Server.scores.set(sheet_id, cell, change))
    }
    :choose(pick) => {
      basis = Basis { topic: Topic { question: "Which radio?" }, figures, plan: plan.digest() }
      call = Server.choice.make(sheet_id, Seen.of(basis), @option_id(pick), "It's best.")
      _ = @attempt(step, call)
    }
    :crash => {
      kill()
      start([])
    }
    :propose(_, criterion, first, second, days) => {
      call = Server.investigations.propose(sheet_id, Proposal {
        work: first_wording,
        days,
        criterion_id: @criterion_id(criterion),
        option_ids: [@option_id(first), @option_id(second)],
      })

      if @attempt(step, call) is some(id) { @investigation_ids.push(id) }
    }
    :correct(_, pick, label, days) => {
      shown = @shown(pick)
      change = Edit.of(shown.terms(), Terms { work: label.typed, days })
      _ = @attempt(step, Server.investigations.update(sheet_id, shown.id, change))
    }
    :withdraw(_, pick) =>
      _ = @attempt(step, Server.investigations.withdraw(sheet_id, @shown(pick).id))
    :cancel(pick) =>
      _ = @attempt(step, Server.investigations.cancel(sheet_id, Seen.of(@shown(pick))))
    :set_budget(days) =>
      _ = @attempt(step, Server.budget.set(sheet_id, Edit<Budget>.of(@model.budget, days)))
    :approve(pick) =>
      _ = @attempt(step, Server.budget.approve(sheet_id, Seen.of(@shown(pick)), march(9)))
    :approve_suggestion => {
      // The server refuses this unless its suggestion is the model's.
      terms = Map.of(
        @model.suggestion(),
        it => (copy @investigation_ids[it.id], Terms { work: it.work, days: it.days }),
      )
      _ = @attempt(step, Server.budget.approve_suggestion(sheet_id, Seen.of(terms), march(9)))
    }
    :finish(_, pick, a, b) => {
      (shown, low, high) = (@shown(pick), min(a, b), max(a, b))
      ranges = shown.option_ids.map(option_id => Range { option_id, low, high })
      (seen, change) = (Seen.of(shown.notes(figures)), Edit.of(shown.ranges(figures), ranges))
      _ = @attempt(step, Server.finishing.finish(sheet_id, shown.id, seen, change, finding))
    }
  }
}

// ## Comparing the two

// Turns one of the server's ids into the model's.
fn place(ids: [Text], id: Str) -> Int { ids.find(id) else panic("the server never gave that id") }

fn Pair.compare(self) {
  sheet = @team.ann.send(Server.worksheets.one(@team.sheet_id))
  expect sheet.decision.map(it => place(@option_ids, it.option_id)) == @model.chosen_id
  expect sheet.figures.options.map((id, it) => (place(@option_ids, id), Text(it.name)))
    == @model.options.map(it => (it.id, copy it.name))
  expect sheet.figures.criteria.map(
    (id, it) => (place(@criterion_ids, id), Text(it.name), Int(it.weight), copy it.specialist_id)
  ) == @model.criteria.map(it => (it.id, copy it.name, it.weight, @user_id(it.specialist)))
  expect sheet.figures.scores.size == @model.scores.size
  for it in @model.scores {
    (option_id, criterion_id) = (@option_ids[it.option_id], @criterion_ids[it.criterion_id])
    saved = sheet.figures.scores[Cell { option_id, criterion_id }]
    expect saved.estimate == Estimate { low: it.low, high: it.high, evidence: it.evidence }
    expect saved.scorer_id == @user_id(it.scorer)
  }

  expect (Int(sheet.plan.budget), sheet.plan.days_used()) == (@model.budget, @model.used())
  expect sheet.plan.open.map(it => PlainInvestigation {
    id: place(@investigation_ids, it.id),
    criterion_id: place(@criterion_ids, it.criterion_id),
    option_ids: it.option_ids.map(id => place(@option_ids, id)),
    work: it.work,
    days: it.days,
    stage: if it.due is none { :proposed } else { :approved },
  }) == @model.investigations.filter(it => it.stage != :finished)

  finished = @model.investigations.filter(it => it.stage == :finished)
  expect sheet.plan.finished.map(it => "{it.id} {it.outline.work} {it.outline.days}").sorted()
    == finished.map(it => "{@investigation_ids[it.id]} {it.work} {it.days}").sorted()

  for bar in @team.bob.send(Server.overview.list())[0].bars {
    id = place(@option_ids, bar.id)
    expect (bar.total.worst, bar.total.best) == (@model.worst(id), @model.best(id))
    expect bar.is_out == @model.is_out(id)
  }
}

fn Pair.history_size(self) -> Int {
  @team.ann.send(Server.history.page(@team.sheet_id, "")).entries.size
}

// ## The tests

// The first page of the history has room for the six entries that start it, the four of
// `with_a_plan`, and one for each step.
type Steps = List<Step> where it.size <= 20

fn run(steps: [Step]) {
  play(() => {
    var pair = Pair()
    for step in steps {
      (before, history_size) = (copy pair.model, pair.history_size())
      pair.take_step(step)
      expect pair.history_size() == history_size + if pair.model == before { 0 } else { 1 }
    }
  })
}

test "the server agrees with plain lists, whatever the team does" (steps: Steps) with scenarios {
  set_time_limit(2m)
  run(steps)
}

fn with_a_plan(steps: [Step]) -> List<Step> {
  first: List<Step> = [
    :set_budget(9),
    :propose(:ann, 0, 0, 1, 4),
    :propose(:bob, 1, 2, 2, 3),
    :approve(1),
  ]
  first + steps
}

test "the server agrees with plain lists, once there's a budget and something approved" (
  steps: Steps,
) with scenarios {
  set_time_limit(2m)
  run(with_a_plan(steps))
}

// Generated steps seldom get this far.
test "the server agrees with plain lists as an option is ruled out, comes back and is chosen"
    with scenarios {
  run([
    :score(:ann, 0, 0, 9, 10),
    :score(:bob, 0, 1, 8, 9),
    :score(:bob, 1, 1, 0, 1),
    :choose(1),
    :edit_criterion(1, :range, 1, :ann),
    :score(:bob, 1, 1, 5, 5),
    :score(:ann, 1, 1, 0, 1),
    :remove_option(0),
    :add_option(:loud_lora),
    :crash,
    :choose(1),
    :score(:ann, 1, 0, 0, 0),
  ])
}

test "the server agrees with plain lists as investigations tie, finish and lose their options"
    with scenarios {
  run(with_a_plan([
    :propose(:bob, 1, 0, 0, 3),
    :approve_suggestion,
    :finish(:bob, 2, 9, 10),
    :finish(:ann, 2, 9, 10),
    :propose(:ann, 0, 1, 2, 2),
    :remove_option(2),
    :set_budget(6),
    :approve_suggestion,
    :edit_criterion(0, :cost, 3, :bob),
    :finish(:bob, 0, 0, 10),
    :withdraw(:bob, 1),
    :remove_criterion(0),
    :crash,
    :set_budget(5),
  ]))
}

test "the server agrees with plain lists as investigations are edited up to the budget"
    with scenarios {
  run(with_a_plan([
    :correct(:bob, 1, :power, 2),
    :correct(:ann, 1, :power, 7),
    :correct(:ann, 1, :power, 7),
    :approve_suggestion,
    :correct(:bob, 0, :range, 2),
    :approve_suggestion,
    :correct(:ann, 1, :power, 8),
    :correct(:bob, 0, :range, 1),
    :correct(:ann, 1, :cost, 8),
    :crash,
    :finish(:ann, 1, 2, 3),
    :correct(:ann, 1, :cost, 1),
    :score(:ann, 0, 0, 2, 3),
    :choose(2),
    :correct(:bob, 0, :lora, 1),
  ]))
}
