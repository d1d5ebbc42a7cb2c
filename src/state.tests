// These tests break each rule in `State.rules` on purpose. The mutations never do, so nothing else
// would notice if a rule were weakened or removed.
import ../share/figures { Cell, Criterion, Estimate, Figures, Option, Score, figures_of }
import ../share/plan { Finished, Investigation, Plan, proposal }
import ./worksheet { Decision, Topic }

// Cost is Ann's to score, and Range is Bob's. LTE is unscored, and Wi-Fi is ruled out.
fn open_sheet() -> Worksheet {
  var figures =
    figures_of(["LoRa", "LTE", "Wi-Fi"], [("Cost", 3, ["7-9", "", "0-1"]), ("Range", 1, [])])
  figures.criteria["Cost"].specialist_id = "ann"
  figures.criteria["Range"].specialist_id = "bob"
  Worksheet { topic: Topic { question: "Which radio?" }, started: Moment.epoch(), figures }
}

fn choice_of(option_id: Str, chief_id: Str = "chief") -> Decision {
  Decision { option_id, reason: "It's cheap.", chief_id, made: Moment.epoch() }
}

fn event_by(author_id: Str) -> Event { Event { author_id, made: Moment.epoch(), change: :started } }

// Returns whether the rules let someone make this edit, starting from a State with an open
// worksheet and a decided one.
// "chief" is a chief engineer, and anyone else is a specialist.
fn is_allowed(
  user_id: Str,
  is_recorded: Bool = true,
  plan: Plan = Plan {},
  make_edit: fn(edit State),
) -> Bool {
  var before = State {}
  before.worksheets.insert("1", Worksheet { ..open_sheet(), plan })
  before.worksheets.insert("decided", Worksheet { ..open_sheet(), decision: choice_of("LoRa") })
  before.history.insert(("1", "old"), event_by("chief"))
  role = if user_id == "chief" { Role.chief } else { Role.specialist }
  var after = copy before, tx = saved_state.fake_tx(user_id, Moment.epoch(), role.rank())
  make_edit(edit after)
  if is_recorded {
    for id in after.worksheets.all().keys() {
      if after.worksheets.get(id) != before.worksheets.get(id) {
        after.history.insert((id, "new"), event_by(user_id))
      }
    }
  }

  saved_state.run_rules(before, after, edit tx)
  tx.broken_rule is none
}

fn may_edit(user_id: Str, make_edit: fn(edit Worksheet)) -> Bool {
  var sheet = open_sheet()
  make_edit(edit sheet)
  is_allowed(user_id, db => db.worksheets.put("1", sheet))
}

test "only a chief engineer sets someone else's name" {
  expect is_allowed(each("ann", "chief"), db => db.names.put("ann", "Ann"))
  expect not is_allowed("bob", db => db.names.put("ann", "Ann"))
}

test "nobody is given someone else's name, even by a chief engineer" {
  name = each("Bob", "Ann", " ANN")
  expect is_allowed("chief", db => {
    db.names.put("ann", "Ann")
    db.names.put("bob", name)
  }) == (name == "Bob")
}

test "only a chief engineer starts or deletes a worksheet" {
  user_id = each("ann", "chief")
  blank = Worksheet { topic: Topic { question: "Which case?" }, started: Moment.epoch() }
  expect is_allowed(user_id, db => db.worksheets.put("2", blank)) == (user_id == "chief")
  expect is_allowed(user_id, db => db.worksheets.remove("1")) == (user_id == "chief")
}

test "only a chief engineer changes the question, an option, a weight or a specialist" {
  user_id = each("ann", "chief")
  is_chief = user_id == "chief"
  expect may_edit(user_id, it => it.topic.question = "Which case?") == is_chief
  expect may_edit(user_id, it => it.figures.options["LTE"] = Option { name: "5G" }) == is_chief
  expect may_edit(user_id, it => it.figures.criteria["Cost"].weight = 9) == is_chief
  expect may_edit(user_id, it => it.figures.criteria["Range"].specialist_id = "ann") == is_chief
}

// This takes out the first entry and puts it back, which leaves a Map that's still `==`.
fn reorder(edit figures: Figures, part: Str) {
  if part == "options" {
    figures.options["LoRa"] = figures.options.swap_remove("LoRa") else never
  } else {
    figures.criteria["Cost"] = figures.criteria.swap_remove("Cost") else never
  }
}

test "a specialist can't reorder the options or the criteria, and nor can a choice" {
  part = each("options", "criteria")
  expect not may_edit("ann", it => reorder(edit it.figures, part))
  expect not may_edit("chief", it => {
    it.decision = choice_of("LoRa")
    reorder(edit it.figures, part)
  })
}

fn cost_of(option_id: Str) -> Cell { Cell { option_id, criterion_id: "Cost" } }

fn score_by(scorer_id: Str) -> Score {
  Score { estimate: Estimate { low: 1, high: 2 }, scorer_id, given: Moment.epoch() }
}

test "only a criterion's specialist gives or changes its scores, and only in her own name" {
  (user_id, scorer_id) = (each("ann", "bob", "chief"), each("ann", "bob", "chief"))
  cell = cost_of(each("LoRa", "LTE"))
  expect may_edit(user_id, it => it.figures.scores[cell] = score_by(scorer_id))
    == (user_id == "ann" and scorer_id == "ann")
}

test "one change can't both move a criterion and score it" {
  cell = cost_of(each("LoRa", "LTE"))
  expect may_edit("chief", it => it.figures.criteria["Cost"].specialist_id = "chief")
  expect not may_edit("chief", it => {
    it.figures.criteria["Cost"].specialist_id = "chief"
    it.figures.scores[cell] = score_by("chief")
  })
}

test "one change can't replace a criterion with a scored one of the same name" {
  expect not may_edit("chief", it => {
    it.figures.criteria.swap_remove("Cost")
    it.figures.scores.clear()
    it.figures.criteria["new"] = Criterion { name: "Cost", weight: 3, specialist_id: "chief" }
    it.figures.scores[Cell { option_id: "LTE", criterion_id: "new" }] = score_by("chief")
  })
}

test "a new worksheet can bring scores on its author's own criteria" {
  specialist_id = each("chief", "ann")
  var sheet = open_sheet()
  sheet.figures.criteria["Cost"].specialist_id = specialist_id
  for _, edit score in sheet.figures.scores { score.scorer_id = "chief" }
  expect is_allowed("chief", db => db.worksheets.put("2", sheet)) == (specialist_id == "chief")
}

test "a new worksheet can't bring other people's scores with it" {
  expect not is_allowed("chief", db => db.worksheets.put("2", open_sheet()))
}

test "a score goes only with its option or its criterion" {
  expect not may_edit(each("ann", "bob", "chief"), it => it.figures.scores.clear())
  expect may_edit("chief", it => {
    it.figures.scores.swap_remove(cost_of("LoRa"))
    it.figures.options.swap_remove("LoRa")
  })
}

test "only a chief engineer chooses, in her own name, and only an option that could win" {
  expect may_edit("chief", it => it.decision = choice_of(each("LoRa", "LTE")))
  expect not may_edit("chief", it => it.decision = choice_of(each("Wi-Fi", "Pigeons")))
  expect not may_edit("chief", it => it.decision = choice_of("LoRa", "ann"))
  expect not may_edit("ann", it => it.decision = choice_of("LoRa", "ann"))
}

test "a choice can't bring a change of figures with it" {
  expect not may_edit("chief", it => {
    it.decision = choice_of("LoRa")
    it.figures.criteria["Range"].weight = 2
  })
}

test "a choice needs two options and a criterion" {
  (option_count, has_criterion) = each((2, true), (1, true), (2, false))
  var figures = figures_of(["LoRa", "LTE"][..option_count], [("Cost", 1, [])])
  if not has_criterion { figures.criteria.clear() }
  open = Worksheet { ..open_sheet(), figures }
  decided = Worksheet { ..open, decision: choice_of("LoRa") }
  expect worksheet_rules.decides_fairly(open, decided, "chief")
    == (option_count == 2 and has_criterion)
}

test "a decided worksheet can't be reopened, decided again or deleted" {
  decision = each(none, some(choice_of("LTE")))
  expect not is_allowed("chief", db => db.worksheets.put("decided", Worksheet {
    ..open_sheet(),
    decision,
  }))

  expect not is_allowed("chief", db => db.worksheets.remove("decided"))
}

test "each change to a worksheet is in its history" {
  renamed = Worksheet { ..open_sheet(), topic: Topic { question: "Which case?" } }
  expect not is_allowed("chief", is_recorded: false, db => db.worksheets.put("1", renamed))
}

test "nobody rewrites a worksheet's history, or adds to it in someone else's name" {
  expect not is_allowed("ann", db => db.history.put(("1", "old"), event_by("ann")))
  expect not is_allowed("chief", db => db.history.remove(("1", "old")))
  expect not is_allowed("chief", db => db.history.put(("1", "forged"), event_by("ann")))
}

test "nobody adds to the history of a worksheet that's frozen, or that isn't there" {
  (user_id, id) = (each("ann", "chief"), each("1", "decided", "gone"))
  expect is_allowed(user_id, db => db.history.put((id, "late"), event_by(user_id))) == (id == "1")
}

test "nobody gives an entry in the history another time" {
  misdated = Event { ..event_by("ann"), made: Moment.epoch() + 24h }
  expect not is_allowed("ann", db => db.history.put(("1", "misdated"), misdated))
}

// Returns whether the rules allow this edit at noon, if Ann has already made `count` changes that
// morning, in two worksheets, and as many the day before.
fn is_allowed_after(
  count: Int,
  user_id: Str,
  role: Role,
  make_edit: fn(edit State, Event),
) -> Bool {
  noon = Moment.epoch() + 36h
  var before = State {}
  for id in ["1", "2"] { before.worksheets.insert(id, open_sheet()) }
  for n in 0..count {
    id = "{1 + n % 2}"
    before.history.insert((id, "today {n}"), Event { ..event_by("ann"), made: noon - 12h })
    before.history.insert((id, "earlier {n}"), Event { ..event_by("ann"), made: noon - 13h })
  }

  var after = copy before, tx = saved_state.fake_tx(user_id, noon, role.rank())
  make_edit(edit after, Event { ..event_by(user_id), made: noon })
  saved_state.run_rules(before, after, edit tx)
  tx.broken_rule is none
}

test "a specialist adds at most 2,000 entries to the history in a day, by any route" {
  (count, added) = (each(1_999, 2_000), each(1, 2))
  expect is_allowed_after(count, "ann", :specialist, (db, event) => {
    for n in 0..added { db.history.insert(("1", "new {n}"), event) }
  }) == (count + added <= 2_000)
}

test "that limit holds up nobody else, no chief engineer, and nothing else that she does" {
  (user_id, role) = each(("bob", Role.specialist), ("ann", Role.chief))
  expect is_allowed_after(2_001, user_id, role, (db, it) => db.history.insert(("1", "new"), it))
  expect is_allowed_after(2_001, "ann", :specialist, (db, _) => db.names.put("ann", "Ann"))
}

// ## What every saved worksheet has to be like

test "an option or a criterion can't go and leave its scores behind" {
  expect not may_edit("chief", it => _ = it.figures.options.swap_remove("LoRa"))
  expect not may_edit("chief", it => _ = it.figures.criteria.swap_remove("Cost"))
  expect may_edit("chief", it => _ = it.figures.options.swap_remove("LTE"))
  expect may_edit("chief", it => _ = it.figures.criteria.swap_remove("Range"))
}

test "a score can't be given to an option that isn't there" {
  expect not may_edit("ann", it => it.figures.scores[cost_of("Pigeons")] = score_by("ann"))
}

fn criterion_named(name: Str) -> Criterion { Criterion { name, weight: 1, specialist_id: none } }

test "a worksheet has up to 10 options" {
  count = each(10, 11)
  expect may_edit("chief", it => {
    for n in 4..=count { it.figures.options["{n}"] = Option { name: "Radio {n}" } }
  }) == (count == 10)
}

test "a worksheet has up to 20 criteria" {
  count = each(20, 21)
  expect may_edit("chief", it => {
    for n in 3..=count { it.figures.criteria["{n}"] = criterion_named("Concern {n}") }
  }) == (count == 20)
}

test "no two options share a name, and no two criteria, but an option and a criterion may" {
  (option, criterion) = each(("LoRa", "Cost"), (" wi-fi ", "RANGE"))
  expect not may_edit("chief", it => it.figures.options["new"] = Option { name: option })
  expect not may_edit("chief", it => it.figures.criteria["new"] = criterion_named(criterion))
  expect may_edit("chief", it => it.figures.options["new"] = Option { name: criterion })
  expect may_edit("chief", it => it.figures.criteria["new"] = criterion_named(option))
}

// ## Investigations

const some_day: time.Date? = time.date(Moment.epoch())

// Ann has a proposal for 3 days, and an approved investigation that uses 4 of the 10.
fn ann_s_plan() -> Plan {
  approved = Investigation { ..proposal("Audit", "Cost", ["LTE"], 4), due: some_day }
  Plan { budget: 10, open: [proposal("Quotes", "Cost", ["LoRa"], 3), approved] }
}

fn may_replan(user_id: Str, make_edit: fn(edit Worksheet)) -> Bool {
  var sheet = Worksheet { ..open_sheet(), plan: ann_s_plan() }
  make_edit(edit sheet)
  is_allowed(user_id, plan: ann_s_plan(), db => db.worksheets.put("1", sheet))
}

test "only a criterion's specialist proposes, and nobody adds one that's already approved" {
  (user_id, due) = (each("ann", "bob", "chief"), each(none, some_day))
  added = Investigation { ..proposal("New", "Cost", ["Wi-Fi"], 1), due }
  expect may_replan(user_id, it => it.plan.open.push(added)) == (user_id == "ann" and due is none)
}

test "only a chief engineer sets the budget, approves, or cancels what has been approved" {
  user_id = each("ann", "bob", "chief")
  is_chief = user_id == "chief"
  expect may_replan(user_id, it => it.plan.budget = 11) == is_chief
  expect may_replan(user_id, it => it.plan.open[0].due = some_day) == is_chief
  expect may_replan(user_id, it => _ = it.plan.open.remove(1)) == is_chief
  expect may_replan(user_id, it => _ = it.plan.open.remove(0)) == (user_id != "bob")
}

test "only its specialist changes an investigation's wording or days" {
  (user_id, at) = (each("ann", "bob", "chief"), each(0, 1))
  expect may_replan(user_id, it => it.plan.open[at].days = 1) == (user_id == "ann")
  expect may_replan(user_id, it => it.plan.open[at].work = "Ask") == (user_id == "ann")
}

test "an edit can't take an approved investigation over the budget, or move its due date" {
  days = each(10, 11)
  expect may_replan("ann", it => it.plan.open[1].days = days) == (days == 10)
  expect not may_replan("ann", it => {
    it.plan.open[1].days = 1
    it.plan.open[1].due = time.date(Moment.epoch() + 24h)
  })
}

test "nobody changes what an approved investigation covers, or undoes its approval" {
  user_id = each("ann", "chief")
  expect not may_replan(user_id, it => it.plan.open[1].option_ids.push("Wi-Fi"))
  expect not may_replan(user_id, it => it.plan.open[1].due = none)
}

test "the days used never exceed the budget" {
  budget = each(3, 4, 6, 7)
  expect may_replan("chief", it => it.plan.budget = budget) == (budget >= 4)
  expect may_replan("chief", it => {
    it.plan.budget = budget
    it.plan.open[0].due = some_day
  }) == (budget >= 7)
}

test "an open investigation covers scores that exist, and that no other covers" {
  option_ids: List<Text> = each([], ["Pigeons"], ["Wi-Fi", "LoRa"], ["LTE"])
  expect not may_replan("ann", it => it.plan.open.push(proposal("New", "Cost", option_ids, 1)))
  expect may_replan("bob", it => it.plan.open.push(proposal("New", "Range", ["LoRa"], 1)))
  expect not may_replan("chief", it => _ = it.figures.options.swap_remove("LTE"))
}

fn finish(edit sheet: Worksheet, at: Int, finisher_id: Str) {
  it = sheet.plan.open.remove(at)
  sheet.plan.finished.push(Finished {
    id: it.id,
    outline: it.outline(sheet.figures),
    finding: "It held up.",
    before: it.ranges(sheet.figures),
    after: it.ranges(sheet.figures),
    finisher_id,
    made: Moment.epoch(),
  })
}

test "only its specialist finishes an investigation, in her own name, and only an approved one" {
  (user_id, finisher_id, at) =
    (each("ann", "bob", "chief"), each("ann", "bob", "chief"), each(0, 1))
  expect may_replan(user_id, it => finish(edit it, at, finisher_id))
    == (user_id == "ann" and finisher_id == "ann" and at == 1)
}

test "finishing gives back no days" {
  expect not may_replan("ann", it => {
    finish(edit it, 1, "ann")
    it.plan.finished[0].outline.days = 1
  })
}

test "a finished investigation is never changed or removed, and its days still count" {
  var was = Worksheet { ..open_sheet(), plan: ann_s_plan() }
  finish(edit was, 1, "ann")
  var now = copy was
  change = each("nothing", "finding", "removed", "budget")
  match change {
    "finding" => now.plan.finished[0].finding = "It fell over."
    "removed" => now.plan.finished.clear()
    "budget" => now.plan.budget = 3
    else => {}
  }

  expect is_allowed(each("ann", "chief"), plan: was.plan, db => db.worksheets.put("1", now))
    == (change == "nothing")
  expect not worksheet_rules.finishes_fairly(none, was, "chief")
}
