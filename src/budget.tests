import calls { ExportCall }
import test_tabs { css }
import server/scenarios { wait }
import ../share/suggestion { Suggestion }
import ./main { play }
import ./support/clients { invited, race }
import ./support/team { Team, march, planning_team, team_with }

with scenarios

fn approving_set(team: Team, works: [Str]) -> ExportCall<()> {
  shown = Suggestion { proposals: works.map(work => team.open_one(work)) }
  Server.budget.approve_suggestion(team.sheet_id, Seen.of(shown.terms()), march(9))
}

test "a specialist can't set the budget or approve anything, or withdraw what's approved" {
  play(() => {
    team = team_with(11, ["Power cuts"])
    for specialist in [copy team.ann, copy team.bob] {
      expect specialist.post_call(team.budgeting(20)).status() == 403
      expect specialist.post_call(team.approving("Quotes")).status() == 403
      expect specialist.post_call(approving_set(team, ["Quotes"])).status() == 403
    }

    expect team.ann.send(team.withdrawing("Power cuts")) fails e
      and e.message == "That has been approved, so only a chief engineer can cancel it."
    expect team.plan().budget == 11 and team.approved_names() == ["Power cuts"]
  })
}

test "a budget starts at 0, is up to 1,000 whole days, and doesn't overwrite another unseen" {
  play(() => {
    team = planning_team()
    expect team.plan().budget == 0
    (call, late) = (team.budgeting(1_000), team.budgeting(3))
    for bad in ["1001", "-1", "2.5"] {
      expect team.chief.post(call.path, call.body.replace(":1000", ":{bad}")).status() == 400
    }

    expect team.chief.send(call) == 1_000
    expect team.chief.send(late) fails e and e.code == "changed_elsewhere"
  })
}

test "of two chief engineers' approvals that don't both fit, exactly one is saved" {
  play(() => {
    (team, (other, _)) = (team_with(10), invited("Cy", :chief))
    replies = race(team.chief, team.approving("Power cuts"), other, team.approving("Quotes"))
    winner = if replies[0].status() < 300 { 0 } else { 1 }
    expect replies[1 - winner].contains("That would leave the budget 1 day short.")
    expect team.approved_names() == [Text(["Power cuts", "Quotes"][winner])]
  })
}

test "of an approval and a cut in the budget that race, exactly one is saved" {
  play(() => {
    (team, (other, _)) = (team_with(10), invited("Cy", :chief))
    _ = race(team.chief, team.approving("Power cuts"), other, team.budgeting(5))
    expect (Int(team.plan().budget), team.plan().days_used()) is (10, 6) | (5, 0)
  })
}

test "a budget can't go below the days used, and cancelling gives them back" {
  play(() => {
    team = team_with(10, ["Power cuts"])
    for (budget, shortfall) in [(5, "1 day"), (2, "4 days")] {
      expect team.chief.send(team.budgeting(budget)) fails e
        and e.message == "That would leave the budget {shortfall} short."
    }

    _ = team.chief.send(team.budgeting(6))
    team.chief.send(team.cancelling("Power cuts"))
    expect team.plan().days_used() == 0 and team.plan().budget == 6
  })
}

test "a due date is today or later in UTC, and is only given once" {
  play(() => {
    team = team_with(11)
    wait(38h)  // It's now 23:00 on the 2nd.
    expect team.chief.send(team.approving("Power cuts", march(1))) fails e
      and e.message == "Pick today or a later day. It's 2027-03-02 in UTC."
    due = each(march(2), time.Date.of(9999, 12, 31) else never)
    team.chief.send(team.approving("Power cuts", due))
    expect team.chief.send(team.approving("Power cuts", march(9))) fails e
      and e.message == "That has already been approved."
    expect team.open_one("Power cuts").due == due
  })
}

test "the suggestion is approved in one step, and only as she saw it" with test_tabs {
  play(() => {
    team = team_with(11)
    late = approving_set(team, ["Power cuts", "Quotes"])
    team.bob.send(team.withdrawing("Quotes"))
    for call in [late, approving_set(team, ["Power cuts"]), approving_set(team, [])] {
      expect team.chief.send(call) fails e and e.code == "changed_elsewhere"
    }

    expect team.approved_names().is_empty()
    team.chief.send(approving_set(team, ["Power cuts", "Field trial"]))
    expect team.plan().open.map(it => it.due) == [some(march(9)), some(march(9))]
    expect team.chief.send(approving_set(team, [])) fails e and e.message == "Nothing is suggested."

    expect team.bob.open_tab(team.address("history")).texts(css(".history :is(p, small)"))[..5] == [
      "Chief engineer approved 2 investigations, due Mar 9, 2027.",
      "“Power cuts” (Recovery for Delta, 6 days)",
      "“Field trial” (Recovery for USB, 5 days)",
      "Bob withdrew “Quotes” (Cost for Delta and USB, 5 days).",
      "Chief engineer changed the budget from 0 days to 11 days.",
    ]
  })
}

test "an edit to a suggested proposal stops its approval, but another edit or a new worth doesn't" {
  play(() => {
    team = team_with(12)
    late = approving_set(team, ["Power cuts", "Quotes"])
    (work, days) = each(("Power cuts", 7), ("Power cuts", 5), ("One power cut", 6))
    _ = team.ann.send(team.editing("Power cuts", work, days))
    expect team.chief.send(late) fails e and e.code == "changed_elsewhere"
    expect team.approved_names().is_empty()

    fresh = approving_set(team, [work, "Quotes"])
    _ = team.ann.send(team.editing("Field trial", "Field trial", 9))
    team.score("Delta", "Recovery", 3, 9)
    team.chief.send(fresh)
    expect team.plan().days_used() == days + 5
  })
}
