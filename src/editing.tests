// Correcting an open investigation's wording and days.
import calls { Edit }
import tasks
import test_tabs { css }
import server/scenarios { kill, start }
import ../share/plan { Investigation, Plan, Terms }
import ./budget { approving, budgeting, march, team_with }
import ./finishing { finishing }
import ./investigations { cancelling, editing, hand_over, open_names, open_one, plan_of }
import ./main { play }

with scenarios

test "an edit changes just its wording and days, and is in the history once" with test_tabs {
  play(() => {
    team = team_with(10, ["Quotes"])
    (figures, before) = (team.figures(), plan_of(team))
    _ = team.ann.send(editing(team, "Power cuts", "100 power cuts", 4))
    _ = team.ann.send(editing(team, "100 power cuts", "100 power cuts", 4))
    kill()
    start([])
    edited = Investigation { ..before.open[0], work: "100 power cuts", days: 4 }
    expect plan_of(team) == Plan { ..before, open: [edited] + before.open[1..] }
    expect team.figures() == figures
    expect team.bo.open_tab(team.address("history")).texts(css(".history p"))[..2] == [
      "Ann changed “Power cuts” (Recovery for Delta, 6 days) to “100 power cuts” (Recovery for Delta, 4 days).",
      "Chief engineer approved “Quotes” (Cost for Delta and USB, 5 days), due Mar 8, 2027.",
    ]
  })
}

test "only whoever has its criterion now edits it" {
  play(() => {
    team = team_with(6)
    if each(false, true) { team.chief.send(approving(team, "Power cuts")) }
    call = editing(team, "Power cuts", "Power cuts", 4)
    for other in [copy team.bo, copy team.chief] {
      expect other.send(call) fails e
        and e.message == "Recovery isn't assigned to you, and nor are its investigations."
    }

    hand_over(team, "Recovery", "Bob")
    expect team.ann.send(call) fails e and e.kind is :forbidden
    _ = team.bo.send(call)
    expect open_one(team, "Power cuts").days == 4
  })
}

test "an edit has 1 to 300 characters and 1 to 250 days, and a proposal needn't fit the budget" {
  play(() => {
    (team, longest) = (team_with(0), "é".repeat(300))
    call = editing(team, "Power cuts", longest, 250)
    for (good, bad) in [
      (copy longest, "{longest}é"),
      (copy longest, " "),
      (copy longest, ""),
      (`"days":250`, `"days":251`),
      (`"days":250`, `"days":0`),
      (`"days":250`, `"days":1.5`),
    ] {
      expect team.ann.post(call.path, call.body.replace(good, bad)).status() == 400
    }

    expect team.ann.send(call) == Terms { work: longest, days: 250 }
  })
}

test "an approved one stays approved within the budget, and finishes with its latest days" {
  play(() => {
    team = team_with(11, ["Power cuts"])
    for (days, left) in [(4, 7), (11, 0), (8, 3)] {
      _ = team.ann.send(editing(team, "Power cuts", "Power cuts", days))
      expect open_one(team, "Power cuts").due == march(8) and plan_of(team).days_left() == left
    }

    expect team.ann.send(editing(team, "Power cuts", "Far more", 13)) fails e
      and e.message == "That would leave the budget 2 days short."
    _ = team.ann.send(editing(team, "Power cuts", "More cuts", 8))
    late = editing(team, "More cuts", "More cuts", 1)
    _ = team.ann.send(finishing(team, "More cuts", [(8, 8)]))
    expect team.ann.send(late) fails e and e.message == "That investigation isn't open any more."
    expect plan_of(team).finished.map(it => "{it.outline.work}, {it.outline.days}")
      == ["More cuts, 8"]
  })
}

test "an edit is refused once the wording or the days have changed, or it's cancelled" {
  play(() => {
    team = team_with(0)
    late = editing(team, "Field trial", "Field trial", 7)
    (work, days) = each(("Field trial", 3), ("Field test", 5))
    _ = team.ann.send(editing(team, "Field trial", work, days))
    expect team.ann.send(late) fails e and e.code == "changed_elsewhere"
    expect open_one(team, work).days == days

    later = editing(team, work, work, 7)
    team.chief.send(cancelling(team, work))
    expect team.ann.send(later) fails e and e.kind is :not_found
    expect open_names(team) == ["Power cuts", "Quotes"]
  })
}

test "an approval or a cancellation from before an edit is refused" {
  play(() => {
    team = team_with(11)
    late = each(approving(team, "Power cuts"), cancelling(team, "Power cuts"))
    _ = team.ann.send(editing(team, "Power cuts", "Power cuts", 9))
    expect team.chief.send(late) fails e and e.code == "changed_elsewhere"
  })
}

test "an edit from before an approval keeps the approval" {
  play(() => {
    team = team_with(11)
    late = editing(team, "Power cuts", "Power cuts", 9)
    team.chief.send(approving(team, "Power cuts"))
    _ = team.ann.send(late)
    expect open_one(team, "Power cuts").due == march(8) and plan_of(team).days_used() == 9
  })
}

test "of two edits that race for one investigation or the last days, exactly one is saved" {
  play(() => {
    team = team_with(13, ["Power cuts", "Quotes"])
    (rival, work) = each((copy team.ann, "Power cuts"), (copy team.bo, "Quotes"))
    sends = [
      (copy team.ann, editing(team, "Power cuts", "Power cuts", 8)),
      (rival, editing(team, work, work, 7)),
    ]
    is_saved = simulate(only: [], () => tasks.map_index(2, i => {
      sends[i].0.post_call(sends[i].1).status() < 300
    }))

    expect is_saved[0] != is_saved[1]
    expect (open_one(team, "Power cuts").days == 8, open_one(team, work).days == 7)
      == (is_saved[0], is_saved[1])
  })
}

test "of an edit and a cut in the budget that race, exactly one is saved" {
  play(() => {
    team = team_with(10, ["Power cuts"])
    (longer, cut) = (editing(team, "Power cuts", "Power cuts", 9), budgeting(team, 7))
    _ = simulate(only: [], () => tasks.map_index(2, i => {
      if i == 0 { team.ann.post_call(longer) } else { team.chief.post_call(cut) }
    }))

    expect (Int(plan_of(team).budget), plan_of(team).days_used()) is (10, 9) | (7, 6)
  })
}
