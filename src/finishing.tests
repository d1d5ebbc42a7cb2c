import test_tabs
import server/scenarios { kill, start }
import ../share/figures { Option }
import ../share/standings
import ../share/suggestion { suggest }
import ../share/worth { Stakes }
import ./main { play }
import ./options
import ./support/clients { id_of, race }
import ./support/tabs { entry }
import ./support/team { Team, team_with }

with scenarios

fn totals_of(team: Team) -> List<Text> {
  standings.totals(team.figures()).values().map(it => "{it.worst}-{it.best}")
}

test "finishing saves the scores and keeps its days, whatever is then removed" with test_tabs {
  play(() => {
    team = team_with(16, ["Power cuts", "Quotes"])
    expect team.ann.send(team.finishing("Field trial", [(3, 3)])) fails e
      and e.message == "That has to be approved before it can be finished."
    call = team.finishing("Power cuts", [(8, 8)])
    _ = team.ann.send(call)
    expect team.ann.send(call) fails e and e.kind is :not_found
    expect totals_of(team) == ["290-410", "360-420", "160-310"]

    expect entry(team) == [
      "Ann finished “Power cuts” (Recovery for Delta, 6 days).",
      "It held up.",
      "Delta: 3–8 before, 8 after",
      "Ruled out USB",
    ]
    expect entry(team, 2)[0]
      == "Chief engineer approved “Quotes” (Cost for Delta and USB, 5 days), due Mar 8, 2027."

    (plan, stakes) = (team.plan(), Stakes(team.figures()))
    expect plan.open.map(it => stakes.worth(it)) == [60, 0]
    expect plan.days_left() == 5 and suggest(plan, stakes).proposals.is_empty()
    team.chief.send(team.removing_option("USB"))
    expect team.open_names() == ["Quotes"] and team.plan().days_used() == 11
    expect team.open_one("Quotes").outline(team.figures()).options == ["Delta"]
    team.chief.send(team.removing_criterion("Cost"))
    expect team.open_names().is_empty() and team.plan().days_used() == 6

    team.chief.send(team.removing_option("Delta"))
    team.chief.send(team.removing_criterion("Recovery"))
    kill()
    start([])
    expect team.plan().finished == plan.finished
    expect team.chief.send(team.budgeting(5)) fails e and e.message.contains("1 day short")
  })
}

test "all of its scores are saved or none, and only by whoever has the criterion now" {
  play(() => {
    team = team_with(5, ["Quotes"])
    (before, call) = (team.figures().scores, team.finishing("Quotes", [(7, 8), (6, 6)]))
    backward = call.body.replace(`"low":6,"high":6`, `"low":6,"high":5`)
    expect team.bob.post(call.path, backward).status() == 400
    expect team.bob.send(team.finishing("Quotes", [(7, 8)])) fails e
      and e.message == "Give one range for each score that it covers."
    for other in [copy team.ann, copy team.chief] { expect other.post_call(call).status() == 403 }

    team.hand_over("Cost", "Ann")
    expect team.bob.send(call) fails e and e.kind is :forbidden
    expect team.figures().scores == before
    _ = team.ann.send(call)
    expect totals_of(team) == ["290-410", "230-400", "180-270"]
    expect standings.is_ruled_out(standings.totals(team.figures()), team.option_id("USB"))
    for option in ["Delta", "USB"] {
      expect team.figures().scores[team.cell(option, "Cost")].scorer_id == team.ann_id
    }
  })
}

test "it can't give a score that it doesn't cover" {
  play(() => {
    team = team_with(5, ["Quotes"])
    quotes = team.open_one("Quotes")
    (seen, was) = (Seen.of(quotes.notes(team.figures())), quotes.ranges(team.figures()))
    slots = Range { option_id: team.option_id("Slots"), low: 0, high: 0 }
    for now in [was + [copy slots], [copy was[0], copy slots], [copy was[0], copy was[0]]] {
      call = Server.finishing.finish(team.sheet_id, quotes.id, seen, Edit.of(was, now), "Done")
      expect team.bob.post_call(call).status() == 400
    }
  })
}

test "scoring in the usual way finishes nothing, and a late finish doesn't undo it" {
  play(() => {
    team = team_with(6, ["Power cuts"])
    late = team.finishing("Power cuts", [(8, 8)])
    team.score("Delta", "Recovery", 4, 5)
    expect team.ann.send(late) fails e and e.code == "changed_elsewhere"
    expect team.open_one("Power cuts").is_approved() and team.plan().finished.is_empty()

    _ = team.ann.send(team.finishing("Power cuts", [(1, 9)]))
    Finished { before, after, .. } = copy team.plan().finished[0]
    expect (before + after).map(it => "{it.low}-{it.high}") == ["4-5", "1-9"]
  })
}

test "a late finish doesn't replace notes that she hasn't seen" {
  play(() => {
    team = team_with(5, ["Quotes"])
    late = team.finishing("Quotes", [(7, 8), (6, 6)])
    (evidence, next_step) = each(("A fourth quote", ""), ("", "Haggle"))
    _ = team.bob.send(team.noting("USB", "Cost", evidence, next_step))
    before = team.figures()
    expect team.bob.send(late) fails e and e.code == "changed_elsewhere"
    expect team.figures() == before and team.plan().finished.is_empty()
  })
}

test "the finding replaces the notes of each score that's covered, which takes her name" {
  play(() => {
    team = team_with(5, ["Quotes"])
    _ = team.bob.send(team.noting("Delta", "Cost", "A guess", "Ask the carrier"))
    _ = team.bob.send(team.noting("Slots", "Cost", "A list price", "Haggle"))
    team.hand_over("Cost", "Ann")
    before = team.figures().scores
    _ = team.ann.send(team.finishing("Quotes", [(7, 8), (5, 8)], "Three quotes are in"))
    scores = team.figures().scores
    for (option, low) in [("Delta", 7), ("USB", 5)] {
      score = scores[team.cell(option, "Cost")]
      expect score.estimate
        == Estimate { low, high: 8, evidence: "Three quotes are in", next_step: "" }
      expect score.scorer_id == team.ann_id
    }

    slots = team.cell("Slots", "Cost")
    expect scores[slots] == before[slots] and scores[slots].scorer_id == team.bob_id
    expect scores.count((cell, score) => score != before[cell]) == 2
  })
}

test "only a score whose range and notes are unchanged keeps its scorer, and a blank is given" {
  play(() => {
    team = team_with(1)
    _ = team.chief.send(Server.options.add(team.sheet_id, Option { name: "Radio" }))
    (slots, radio) = (team.cell("Slots", "Cost"), team.cell("Radio", "Cost"))
    (high, evidence, next_step, scorer) = each(
      (7, "It held up.", "", "Bob"),
      (6, "It held up.", "", "Ann"),
      (7, "A quote", "", "Ann"),
      (7, "It held up.", "Another", "Ann"),
    )
    _ = team.bob.send(team.noting("Slots", "Cost", evidence, next_step))
    _ = team.bob.send(team.proposing("Ask", "Cost", ["Slots", "Radio"], 1))
    team.chief.send(team.approving("Ask"))
    team.hand_over("Cost", "Ann")
    _ = team.ann.send(team.finishing("Ask", [(4, high), (0, 10)]))
    scores = team.figures().scores
    expect scores[slots].estimate == Estimate { low: 4, high, evidence: "It held up." }
    expect scores[slots].scorer_id == id_of(team.chief, scorer)
    expect scores[radio].estimate == Estimate { low: 0, high: 10, evidence: "It held up." }
  })
}

test "of a finish and a cancellation that race, exactly one is saved" {
  play(() => {
    team = team_with(6, ["Power cuts"])
    (finish, cancel) = (team.finishing("Power cuts", [(8, 8)]), team.cancelling("Power cuts"))
    is_saved = race(team.ann, finish, team.chief, cancel).map(it => it.status() < 300)
    expect is_saved[0] != is_saved[1]
    expect (team.plan().days_used(), totals_of(team)[1])
      == if is_saved[0] { (6, Text("360-420")) } else { (0, Text("210-420")) }
  })
}

test "a finish that's sent again is saved once, even if the server crashes or its disk fails" {
  play(() => {
    team = team_with(5, ["Quotes"])
    same_call = team.bob.with_header("idempotency-key", "once")
    finish = team.finishing("Quotes", [(7, 8), (6, 6)])
    _ = simulate(() => same_call.post_call(finish))
    _ = same_call.send(finish)
    expect team.plan().finished.size == 1 and totals_of(team)[1..] == ["230-400", "180-270"]
  })
}
