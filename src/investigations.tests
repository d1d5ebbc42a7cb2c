import calls { ExportCall }
import test_tabs { css }
import server/scenarios
import ../share/figures { Criterion, Option }
import ../share/plan { Plan }
import ./criteria
import ./main { play }
import ./options
import ./scores { Team }
import ./support/clients { id_of, invited, race, signed_in }
import ./worksheet { Topic }
import ./worksheets

with scenarios

// The ticket's worksheet. Ann scores Recovery, and Bob, who is the team's `bo`, scores Cost. Slots
// could total 290–410, Delta 210–420 and USB 160–310. It has three proposals, and no budget.
pub fn planning_team() -> Team {
  (chief, (ann, ann_id), (bo, bob_id)) = (signed_in("chief"), invited("Ann"), invited("Bob"))
  sheet_id = chief.send(Server.worksheets.start(Topic { question: "How do we update it?" }))
  for name in ["Slots", "Delta", "USB"] {
    _ = chief.send(Server.options.add(sheet_id, Option { name }))
  }

  for (name, weight, specialist_id) in [("Recovery", 30, ann_id), ("Cost", 20, bob_id)] {
    _ = chief.send(Server.criteria.add(sheet_id, Criterion { name, weight, specialist_id }))
  }

  team = Team { chief, ann, bo, sheet_id }
  for (option, recovery, cost) in [
    ("Slots", (7, 9), (4, 7)),
    ("Delta", (3, 8), (6, 9)),
    ("USB", (2, 5), (5, 8)),
  ] {
    _ = team.ann.send(team.scoring(option, "Recovery", recovery.0, recovery.1))
    _ = team.bo.send(team.scoring(option, "Cost", cost.0, cost.1))
  }

  _ = team.ann.send(proposing(team, "Power cuts", "Recovery", ["Delta"], 6))
  _ = team.bo.send(proposing(team, "Quotes", "Cost", ["Delta", "USB"], 5))
  _ = team.ann.send(proposing(team, "Field trial", "Recovery", ["USB"], 5))
  team
}

pub fn plan_of(team: Team) -> Plan { team.chief.send(Server.worksheets.one(team.sheet_id)).plan }

pub fn open_one(team: Team, work: Str) -> Investigation {
  plan_of(team).open.first_where(it => it.work == work) else panic("it isn't open")
}

pub fn open_names(team: Team) -> List<Text> { plan_of(team).open.map(it => Text(it.work)) }

pub fn proposing(
  team: Team,
  work: Str,
  criterion: Str,
  names: [Str],
  days: Int,
) -> ExportCall<Text> {
  Server.investigations.propose(team.sheet_id, Proposal {
    work,
    days,
    criterion_id: team.cell("Slots", criterion).criterion_id,
    option_ids: names.map(name => team.cell(name, criterion).option_id),
  })
}

// The call that gives it this wording and these days, from those that it has now.
pub fn editing(team: Team, work: Str, new_work: Str, days: Int) -> ExportCall<Terms> {
  shown = open_one(team, work)
  change = Edit.of(shown.terms(), Terms { work: new_work, days })
  Server.investigations.update(team.sheet_id, shown.id, change)
}

pub fn withdrawing(team: Team, work: Str) -> ExportCall<()> {
  Server.investigations.withdraw(team.sheet_id, open_one(team, work).id)
}

pub fn cancelling(team: Team, work: Str) -> ExportCall<()> {
  Server.investigations.cancel(team.sheet_id, Seen.of(open_one(team, work)))
}

pub fn remove_option(team: Team, name: Str) {
  removal = team.figures().option_removal(team.cell(name, "Recovery").option_id)
  cancelled = plan_of(team).only_of_option(removal.id)
  team.chief.send(Server.options.remove(team.sheet_id, Seen.of(removal), Seen.of(cancelled)))
}

pub fn remove_criterion(team: Team, name: Str) {
  removal = team.figures().criterion_removal(team.cell("Slots", name).criterion_id)
  cancelled = plan_of(team).of_criterion(removal.id)
  team.chief.send(Server.criteria.remove(team.sheet_id, Seen.of(removal), Seen.of(cancelled)))
}

pub fn hand_over(team: Team, criterion: Str, name: Str) {
  id = team.cell("Slots", criterion).criterion_id
  saved = copy team.figures().criteria[id]
  handed = Criterion { ..saved, specialist_id: id_of(team.chief, name) }
  _ = team.chief.send(Server.criteria.update(team.sheet_id, id, calls.Edit.of(saved, handed)))
}

test "only a criterion's specialist proposes or withdraws, and only a chief engineer cancels" {
  play(() => {
    team = planning_team()
    for other in [copy team.bo, copy team.chief] {
      expect other.send(proposing(team, "Bench", "Recovery", ["Slots"], 1)) fails e
        and e.message == "Recovery isn't assigned to you, and nor are its investigations."
      expect other.send(withdrawing(team, "Power cuts")) fails e and e.kind is :forbidden
    }

    expect team.ann.send(cancelling(team, "Power cuts")) fails e and e.kind is :forbidden
    expect open_names(team) == ["Power cuts", "Quotes", "Field trial"]
  })
}

test "a score is in one open investigation, until that's withdrawn or cancelled" {
  play(() => {
    team = planning_team()
    another = proposing(team, "Bench", "Recovery", ["Delta", "Slots", "Delta"], 1)
    expect team.ann.send(another) fails e and e.message == "“Power cuts” already covers Delta."
    (client, closing) = each(
      (copy team.ann, withdrawing(team, "Power cuts")),
      (copy team.chief, cancelling(team, "Power cuts")),
    )
    client.send(closing)
    expect client.send(closing) fails e and e.message == "That investigation isn't open any more."
    _ = team.ann.send(another)
    expect open_names(team) == ["Quotes", "Field trial", "Bench"]
    expect open_one(team, "Bench").outline(team.figures()).options == ["Slots", "Delta"]
  })
}

test "of two proposals for one score that race, exactly one is saved" {
  play(() => {
    team = planning_team()
    call = proposing(team, "Bench", "Recovery", ["Slots"], 1)
    statuses = race(team.ann, call, team.ann, call).map(it => it.status())
    expect statuses.sorted() == [200, 400] and open_names(team).size == 4
  })
}

test "a proposal has 1 to 300 characters, 1 to 250 whole days, and options that exist" {
  play(() => {
    team = planning_team()
    longest = "é".repeat(300)
    call = proposing(team, longest, "Recovery", ["Slots"], 250)
    slots_id = team.cell("Slots", "Cost").option_id
    for (good, bad, status) in [
      (copy longest, "{longest}é", 400),
      (copy longest, " ", 400),
      (`"days":250`, `"days":251`, 400),
      (`"days":250`, `"days":0`, 400),
      (`"days":250`, `"days":1.5`, 400),
      ("\"{slots_id}\"", "", 400),
      (copy slots_id, "pigeons", 404),
    ] {
      expect team.ann.post(call.path, call.body.replace(good, bad)).status() == status
    }

    _ = team.ann.send(call)
  })
}

test "a proposal passes with its criterion" {
  play(() => {
    team = planning_team()
    hand_over(team, "Cost", "Ann")
    expect team.bo.send(withdrawing(team, "Quotes")) fails e and e.kind is :forbidden
    team.ann.send(withdrawing(team, "Quotes"))
  })
}

test "a removal cancels what's left covering nothing, and the history has each step"
    with test_tabs {
  play(() => {
    team = planning_team()
    late = cancelling(team, "Quotes")
    remove_option(team, "USB")
    expect open_names(team) == ["Power cuts", "Quotes"]
    expect team.chief.send(late) fails e and e.code == "changed_elsewhere"
    remove_criterion(team, "Cost")
    team.ann.send(withdrawing(team, "Power cuts"))
    _ = team.ann.send(proposing(team, "Bench", "Recovery", ["Slots"], 1))
    team.chief.send(cancelling(team, "Bench"))
    expect open_names(team).is_empty()

    tab = team.bo.open_tab(team.address("history"))
    expect tab.texts(css(".history p"))[..7] == [
      "Chief engineer cancelled “Bench” (Recovery for Slots, 1 day).",
      "Ann proposed “Bench” (Recovery for Slots, 1 day).",
      "Ann withdrew “Power cuts” (Recovery for Delta, 6 days).",
      "Chief engineer removed the criterion Cost.",
      "Chief engineer removed the option USB.",
      "Ann proposed “Field trial” (Recovery for USB, 5 days).",
      "Bob proposed “Quotes” (Cost for Delta and USB, 5 days).",
    ]
    expect tab.texts(css(".history small")) == [
      "This cancelled “Quotes” (Cost for Delta, 5 days).",
      "This cancelled “Field trial” (Recovery for USB, 5 days).",
    ]
  })
}

test "the chief engineer is told how many investigations a removal would cancel" with test_tabs {
  play(() => {
    team = planning_team()
    tab = team.chief.open_tab(team.address("setup"))
    (name, warning) = each(
      ("Slots", "Its 2 scores will be removed too."),
      ("USB", "Its 2 scores will be removed too. This cancels 1 open investigation."),
      ("Recovery", "Its 3 scores will be removed too. This cancels 2 open investigations."),
    )
    tab.click("Remove {name}")
    expect tab.is_visible(warning)
  })
}

test "a proposal can't turn its own days backward" with test_tabs {
  play(() => {
    team = planning_team()
    _ = team.ann.send(proposing(team, "Bench\u{2069}\u{202e}", "Recovery", ["Slots"], 91))
    expect team.chief.open_tab(team.address("history")).texts(css(".history p"))[0]
      == "Ann proposed “Bench” (Recovery for Slots, 91 days)."
  })
}
