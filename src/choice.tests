import calls { Edit }
import test_tabs { BrowserTab, css }
import server/scenarios { becomes_true, kill, start, wait }
import ../share/figures { Criterion, Option }
import ../share/plan { Terms }
import ./account
import ./budget
import ./criteria
import ./main { play }
import ./options
import ./support/clients { race, signed_in }
import ./support/tabs { column, entry }
import ./support/team { Team, march, new_sheet, scored_team, team_with }
import ./worksheet { Topic }
import ./worksheets { Sheet }

with scenarios

test "a specialist can't make the choice, and nobody can choose an option that's ruled out" {
  play(() => {
    team = scored_team()
    expect team.ann.send(team.choosing("LTE")) fails e and e.kind is :forbidden
    expect team.chief.send(team.choosing("Wi-Fi")) fails e
      and e.message == "Wi-Fi is ruled out, since its best total is below another's worst."
    expect team.sheet().decision is none
  })
}

test "there's no choice to make among one option" {
  play(() => {
    chief = signed_in("chief")
    id = new_sheet(chief)
    option_id = chief.send(Server.options.add(id, Option { name: "LoRa" }))
    Sheet { topic, figures, .. } = chief.send(Server.worksheets.one(id))
    expect chief.send(
      Server.choice.make(id, Seen.of(Basis { topic, figures }), option_id, "Why not?")
    ) fails e and e.message == "A choice needs at least two options and a criterion."
  })
}

test "a choice is refused if anything has changed since it was shown" {
  play(() => {
    team = scored_team()
    late = team.choosing("LTE")
    match each("score", "a loser's score", "weight", "option", "question") {
      "score" => team.score("LTE", "Cost", 3, 4)
      "a loser's score" => team.score("Wi-Fi", "Range", 1, 2)
      "weight" => team.change_criterion("Range", it => it.weight = 6)
      "option" => _ = team.chief.send(Server.options.add(team.sheet_id, Option { name: "NB-IoT" }))
      else => team.set_topic(Topic { question: "Which modem?" })
    }

    expect team.chief.send(late) fails e and e.message.starts_with("The figures have changed")
    expect team.sheet().decision is none
    team.chief.send(team.choosing("LTE"))
  })
}

test "of a score and a choice that race, exactly one is saved" {
  play(() => {
    team = scored_team()
    shown = team.figures()
    (scoring, choice) = (team.scoring("LTE", "Cost", 0, 0), team.choosing("LTE"))
    is_saved = race(team.ann, scoring, team.chief, choice).map(it => it.status() < 300)
    expect is_saved[0] != is_saved[1]
    expect (team.sheet().decision is not none) == is_saved[1]
    expect (team.figures() == shown) == is_saved[1]
  })
}

test "after the choice every change is refused, even after a restart" {
  play(() => {
    team = scored_team()
    (id, shown, cell) = (team.sheet_id, team.sheet(), team.cell("LoRa", "Cost"))
    team.chief.send(team.choosing("LTE"))
    kill()
    start([])

    (option, cost) =
      (shown.figures.options[cell.option_id], shown.figures.criteria[cell.criterion_id])
    chief = team.chief
    for reply in [
      team.ann.post_call(team.scoring("LoRa", "Cost", 9, 9)),
      chief.post_call(team.choosing("LoRa")),
      chief.post_call(team.deleting()),
      chief.post_call(Server.worksheets.set_topic(id, Edit.of(shown.topic, Topic {
        question: "Why?",
      }))),
      chief.post_call(Server.options.add(id, Option { name: "NB-IoT" })),
      chief.post_call(Server.options.update(id, cell.option_id, Edit.of(option, Option {
        name: "X",
      }))),
      chief.post_call(team.removing_option("LoRa")),
      chief.post_call(Server.criteria.add(id, Criterion { ..cost, name: "Power" })),
      chief.post_call(Server.criteria.update(id, cell.criterion_id, Edit.of(cost, Criterion {
        ..cost,
        weight: 9,
      }))),
      chief.post_call(team.removing_criterion("Cost")),
    ] {
      expect reply.contains("The final choice has been made, so this worksheet is frozen.")
    }

    expect team.figures() == shown.figures
    expect team.sheet().decision?.option_id == team.option_id("LTE")
  })
}

test "a choice that's sent again succeeds, even if the server crashes or its disk fails" {
  play(() => {
    team = scored_team()
    (same_call, choice) = (team.chief.with_header("idempotency-key", "once"), team.choosing("LTE"))
    _ = simulate(() => same_call.post_call(choice))
    same_call.send(choice)
    expect team.sheet().decision?.reason == "It reaches."
  })
}

// ## Through the page

fn Team.choice_tab(self, option: Str) -> BrowserTab {
  tab = @chief.open_tab(@address("standings"))
  tab.click("Make the final choice")
  tab.click(option)
  tab.type("Why", "It works indoors.")
  tab
}

test "the chief engineer reviews the figures and chooses, and everyone's page freezes"
    with test_tabs {
  play(() => {
    team = scored_team()
    (chief, ann) = (team.choice_tab("LoRa"), team.ann.open_tab(team.address("scores")))
    shown: List<Text> = ["4–9", "3–5", "5–9", "4–7", "7–9", "1–3"]
    expect chief.texts(css(".score")) == shown
    expect chief.texts(css(".totals-chart .total")) == ["44–60", "32–62", "20–42"]
    expect chief.texts(css("fieldset label")) == ["LTE", "LoRa"]
    expect chief.is_visible("4 unknowns could still change the winner.")

    ann.click("Cost for LoRa: 4–9")
    chief.set_network(each(:ok, :lost_reply(1)))
    chief.click("Choose and freeze")
    wait(45s)
    expect chief.is_visible("We chose LoRa") and chief.is_visible("It works indoors.")
    expect chief.has_text(css(".decision"), "Decided by Chief engineer on Mar 1, 2027")
    expect chief.texts(css(".chosen strong")) == ["LoRa"]
    expect not chief.is_visible("Make the final choice") and not chief.is_visible("Edit question")
    expect ann.is_visible("The final choice has frozen this score.") and not ann.is_visible("Save")
    ann.click("Close")
    expect ann.texts(css(".score")) == shown and ann.count(css(".score.mine")) == 0
  })
}

test "a score that changes under her eyes stops her first press" with test_tabs {
  play(() => {
    team = scored_team()
    chief = team.choice_tab("LTE")
    expect chief.count(css(".history")) == 0
    team.score("LTE", "Cost", 3, 4)
    expect becomes_true(5s, () => chief.is_visible("Cost for LTE: 3–4"))
    expect chief.texts(css(".history p")) == ["Ann narrowed Cost for LTE from 3–5 to 3–4."]
    chief.click("Choose and freeze")
    expect chief.has_text(css("form"), "changed since") and team.sheet().decision is none
    chief.click("Choose and freeze")
    expect chief.is_visible("We chose LTE")
    expect chief.texts(css(".chosen .total")) == ["44–57"]
  })
}

test "a score that overtakes her choice on its way is shown to her, and nothing is frozen"
    with test_tabs {
  play(() => {
    team = scored_team()
    chief = team.choice_tab("LTE")
    chief.set_network(:late_request(3s))
    chief.click("Choose and freeze")
    team.score("LTE", "Cost", 0, 1)
    chief.set_network(:ok)
    wait(15s)
    expect chief.has_text(css("form"), "The figures have changed since you saw them")
    expect chief.is_visible("Cost for LTE: 0–1") and chief.value("Why") == "It works indoors."
    expect team.sheet().decision is none
  })
}

test "a specialist isn't offered the choice" with test_tabs {
  play(() => {
    team = scored_team()
    tab = team.ann.open_tab(team.address("standings"))
    expect not tab.is_visible("Make the final choice")
    tab.visit("/worksheets/{team.sheet_id}/choose")
    expect tab.is_visible("Only the chief engineer can make the final choice.")
  })
}

// ## With investigations

test "a choice or a deletion is refused if the budget or an investigation has changed" {
  play(() => {
    team = team_with(11, ["Power cuts"])
    _ = team.ann.send(team.noting("Delta", "Recovery", "It held up."))  // as finishing leaves it
    (late, late_deletion, shown) = (team.choosing("Slots"), team.deleting(), team.sheet())
    match each("budget", "propose", "edit", "withdraw", "approve", "cancel", "finish") {
      "budget" => _ = team.chief.send(team.budgeting(12))
      "propose" => _ = team.ann.send(team.proposing("Bench", "Recovery", ["Slots"], 1))
      "edit" => _ = team.ann.send(team.editing("Power cuts", "More power cuts", 6))
      "withdraw" => team.bob.send(team.withdrawing("Quotes"))
      "approve" => team.chief.send(team.approving("Quotes"))
      "cancel" => team.chief.send(team.cancelling("Power cuts"))
      else => _ = team.ann.send(team.finishing("Power cuts", [(3, 8)]))
    }

    expect team.figures() == shown.figures
    expect team.chief.send(late) fails e
      and e.message.starts_with("The budget or investigations have changed")
    expect team.chief.send(late_deletion) fails e and e.code == "changed_elsewhere"
    team.chief.send(team.choosing("Slots"))
  })
}

test "one that's proposed, approved and finished unseen stops a choice, though no figure changed" {
  play(() => {
    team = team_with(1)
    _ = team.ann.send(team.noting("Slots", "Recovery", "It held up."))  // as finishing leaves it
    (late, shown) = (team.choosing("Slots"), team.figures())
    _ = team.ann.send(team.proposing("Bench", "Recovery", ["Slots"], 1))
    team.chief.send(team.approving("Bench"))
    _ = team.ann.send(team.finishing("Bench", [(7, 9)]))
    expect team.figures() == shown
    expect team.chief.send(late) fails e and e.code == "changed_elsewhere"
  })
}

test "the choice shows the plan, is stopped by a change to it, and freezes it" with test_tabs {
  play(() => {
    team = team_with(6)
    team.chief.send(team.approving("Power cuts", march(1)))
    wait(24h)
    (chief, ann) = (team.choice_tab("Slots"), team.ann.open_tab("/"))
    expect chief.texts(css(".budget dd")) == ["6 days", "6 days", "0 days"]
    expect column(chief, 5, ".badge") == ["Overdue", "Proposed", "Proposed"]
    expect not chief.is_visible("Set the budget") and not chief.is_visible("Cancel Quotes")
    expect ann.is_visible("Power cuts")

    team.ann.send(team.withdrawing("Field trial"))
    expect becomes_true(5s, () => column(chief, 1, "strong") == ["Power cuts", "Quotes"])
    expect chief.texts(css(".history p"))
      == ["Ann withdrew “Field trial” (Recovery for USB, 5 days)."]
    chief.click("Choose and freeze")
    expect chief.has_text(css("form"), "changed since") and team.sheet().decision is none
    chief.click("Choose and freeze")
    expect chief.is_visible("We chose Slots")
    expect chief.texts(css(".planned .badge")) == ["Unfinished", "Unfinished", "Unfinished"]
    chief.click("Investigations")
    expect column(chief, 5, ".badge") == ["Unfinished", "Unfinished"]
    expect not chief.screen().contains("Overdue") and not chief.is_visible("Suggestion")
    expect becomes_true(5s, () => not ann.is_visible("Power cuts"))

    for reply in [
      team.ann.post_call(team.finishing("Power cuts", [(8, 8)])),
      team.ann.post_call(team.proposing("Bench", "Recovery", ["Slots"], 1)),
      team.bob.post_call(team.editing("Quotes", "Quotes", 4)),
      team.bob.post_call(team.withdrawing("Quotes")),
      team.chief.post_call(team.cancelling("Quotes")),
      team.chief.post_call(team.approving("Quotes")),
      team.chief.post_call(
        Server.budget.approve_suggestion(team.sheet_id, Seen.of(Map<Text, Terms>()), march(9))
      ),
      team.chief.post_call(team.budgeting(20)),
    ] {
      expect reply.contains("The final choice has been made, so this worksheet is frozen.")
    }

    copied = team.on_a_copy().plan()
    expect copied.budget == 0 and copied.open.is_empty() and copied.finished.is_empty()
  })
}

test "a frozen worksheet reads as a record, under the name that she has now" with test_tabs {
  play(() => {
    team = team_with(6, ["Power cuts"])
    team.chief.send(team.choosing("Slots"))
    _ = team.chief.send(Server.account.rename(Edit.of("Chief engineer", "Dana")))
    expect entry(team) == ["Dana chose Slots, and froze the figures."]

    tab = team.ann.open_tab(team.address("standings"))
    expect tab.has_text(css(".decision"), "Decided by Dana on")
    expect tab.texts(css(".tab-panel h2"))
      == ["The standings at the time", "What was still unknown"]
    tab.click("Investigations")
    expect tab.texts(css("section:has(.investigations) h2")) == ["Left unfinished"]
    expect column(tab, 1, "strong") == ["Power cuts", "Quotes", "Field trial"]
    expect column(tab, 5) == ["Unfinished Was approved", "Unfinished", "Unfinished"]
  })
}

test "a worksheet with a finished investigation shows it at the choice, and can be deleted"
    with test_tabs {
  play(() => {
    team = team_with(6, ["Power cuts"])
    _ = team.ann.send(team.finishing("Power cuts", [(8, 8)]))
    tab = team.choice_tab("Slots")
    expect tab.texts(css(".finished td:last-child")) == ["Delta: 3–8 before, 8 after"]
    tab.visit(team.address("setup"))
    tab.click("Delete this worksheet")
    tab.click("Delete")
    expect tab.is_visible("There are no worksheets yet.")
  })
}

// This needs layout, so it runs in Chromium.
test "all ten options fit a 1280-pixel screen, with the longest names and totals" with test_tabs {
  set_time_limit(3m)
  play(() => {
    team = scored_team()
    for n in 4..=each(5, 6, 10) {
      _ = team.chief.send(Server.options.add(team.sheet_id, Option {
        name: "{n}".pad_end(60, 'W'),
      }))
    }

    for n in 3..=20 {
      criterion = Criterion {
        name: "{n}".pad_end(60, 'W'),
        weight: 100,
        specialist_id: team.bob_id,
      }

      _ = team.chief.send(Server.criteria.add(team.sheet_id, criterion))
      team.score("LoRa", criterion.name, 9, 10)
    }

    tab = team.chief.open_tab("/worksheets/{team.sheet_id}/choose")
    tab.resize(1280, 800)
    expect not tab.overflows_horizontally(css(".score-grid"))
    expect not tab.overflows_horizontally(css("html"))
    cells = tab.bounding_boxes(css(".score-grid tr:last-child td:nth-child(n + 3)"))
    totals = tab.bounding_boxes(css(".grid-total strong"))
    expect cells.size == team.figures().options.size
    for i, cell in cells {
      expect totals[i].x + totals[i].width <= cell.x + cell.width <= 1280.0
    }
  })
}
