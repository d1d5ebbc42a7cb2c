// What the Standings and What if tabs show, compared with answers that were worked out by hand.
import test_tabs { BrowserTab, css }
import server/scenarios { becomes_true }
import ../share/figures { Criterion, Option }
import ./criteria
import ./main { play }
import ./options
import ./support/clients { signed_in }
import ./support/team { new_sheet, new_team, scored_team }

with scenarios, test_tabs

fn style_of(tab: BrowserTab, row: Int, part: Str) -> Text {
  tab.attribute(css(".totals-chart li:nth-child({row}) {part}"), "style") else ""
}

test "the chart has each total, and rules out just the option that can't reach the line" {
  play(() => {
    team = scored_team()
    tab = team.ann.open_tab(team.address("standings"))
    expect tab.texts(css(".verdict")) == ["2 of 3 options are still in the running."]
    expect tab.texts(css(".totals-chart strong")) == ["LTE", "LoRa", "Wi-Fi"]
    expect tab.texts(css(".totals-chart .total")) == ["44–60", "32–62", "20–42"]
    expect tab.texts(css(".totals-chart .out small")) == ["Ruled out, 2 points short"]
    expect tab.has_text(css("figcaption"), "The line is at 44 points, the worst that LTE can do.")

    expect tab.texts(css(".axis span")) == ["0", "16", "32", "48", "64", "80"]
    expect style_of(tab, 1, ".range-bar") == "left: 55%; width: 20%;"
    expect style_of(tab, 2, ".range-bar") == "left: 40%; width: 37.5%;"
    expect style_of(tab, 3, ".range-bar") == "left: 25%; width: 27.5%;"
    expect style_of(tab, 3, ".line") == "left: 55%;"
  })
}

test "the standings follow the team's changes, and an option can come back" {
  play(() => {
    team = scored_team()
    tab = team.chief.open_tab(team.address("standings"))
    team.score("LoRa", "Range", 4, 4)
    team.score("LoRa", "Cost", 4, 7)
    expect becomes_true(5s, () => tab.is_visible("LTE wins, however the unknowns turn out."))

    // LTE's worst is then 47, which both of the others can reach.
    team.change_criterion("Cost", it => it.weight = 4)
    expect becomes_true(5s, () => tab.is_visible("No option is ruled out yet."))
    expect tab.texts(css(".totals-chart .total")) == ["47–65", "36–48", "25–51"]
  })
}

test "a tie with nothing unknown is called a tie" {
  play(() => {
    team = new_team()
    for (option, cost, range) in [("LoRa", 5, 2), ("LTE", 0, 5), ("Wi-Fi", 1, 1)] {
      team.score(option, "Cost", cost, cost)
      team.score(option, "Range", range, range)
    }

    tab = team.bob.open_tab(team.address("standings"))
    expect tab.is_visible("2 options are tied, with nothing left to find out.")
  })
}

test "an empty worksheet says what it needs" {
  play(() => {
    chief = signed_in("chief")
    tab = chief.open_tab("/worksheets/{new_sheet(chief)}")
    expect tab.is_visible("The standings appear once there are two options and a criterion.")
    tab.click("Scores")
    expect tab.has_text(css("main"), "There's nothing to score")
  })
}

test "the unknowns are ranked, with what would tip each one and whom to ask" {
  play(() => {
    team = scored_team()
    team.score("LoRa", "Cost", 4, 5)  // LoRa is then 32–50, against LTE's 44–60.
    tab = team.chief.open_tab(team.address("standings"))
    expect tab.texts(css(".unknown button"))
      == ["Range for LoRa", "Range for LTE", "Cost for LTE", "Cost for LoRa"]
    expect tab.texts(css(".width"))
      == ["5 × (7 − 4) = 15", "5 × (9 − 7) = 10", "3 × (5 − 3) = 6", "3 × (5 − 4) = 3"]
    expect tab.texts(css(".tipping")) == [
      "A score of 5 or less rules out LoRa.",
      "A score of 9 rules out LoRa.",
      "It can't rule anything out by itself.",
      "It can't rule anything out by itself.",
    ]
    expect tab.texts(css(".extremes"))[0] == "Totals 32–35 if it's 4, and 47–50 if it's 7."
    expect tab.is_visible("The widest unknown is Range for LoRa, with 15 points at stake.")
    expect tab.texts(css(".unknowns td:last-child")) == ["Bob", "Bob", "Ann", "Ann"]
    expect tab.attribute(css(".unknowns tr:last-child .range-bar"), "style")
      == "left: 0%; width: 20%;"
  })
}

test "a result that rules out a rival is worded as the least that would do" {
  play(() => {
    team = scored_team()
    team.score("LoRa", "Cost", 4, 5)
    team.score("LTE", "Range", 7, 10)
    tab = team.ann.open_tab(team.address("standings"))
    expect tab.texts(css(".tipping"))[1] == "A score of 9 or more rules out LoRa."
  })
}

test "a specialist narrows an unknown from the ranking, until nothing is left to find out" {
  play(() => {
    team = scored_team()
    team.score("LoRa", "Cost", 4, 5)
    tab = team.bob.open_tab(team.address("standings"))
    tab.click("Range for LoRa")
    tab.type("High", "5")
    tab.click("Save")
    expect tab.texts(css(".verdict")) == ["LTE wins, however the unknowns turn out."]
    expect tab.count(css(".unknown")) == 0 and tab.has_text(css(".empty"), "Nothing.")
  })
}

test "supposed results add up, can be taken back, and save nothing" {
  play(() => {
    team = scored_team()
    (saved, tab) = (team.figures(), team.ann.open_tab(team.address("what_if")))
    expect tab.texts(css(".what-if .list small")) == [15, 15, 10, 6].map(n => "{n} points at stake")
    tab.click("Suppose Range for LoRa is 7")
    tab.click("Suppose Cost for LoRa is 9")
    expect tab.is_visible("Supposing 2 results")
    expect tab.texts(css(".totals-chart .total")) == ["44–60", "62", "20–42"]
    expect tab.texts(css(".verdict")) == ["LoRa wins, however the unknowns turn out."]

    tab.click("Suppose Range for LoRa is 7")
    expect tab.texts(css(".totals-chart .total")) == ["44–60", "47–62", "20–42"]
    tab.click("Start over")
    expect tab.texts(css(".totals-chart .total")) == ["44–60", "32–62", "20–42"]
    expect team.figures() == saved
  })
}

test "a supposed result stops counting once its specialist has ruled it out" {
  play(() => {
    team = scored_team()
    tab = team.ann.open_tab(team.address("what_if"))
    tab.click("Suppose Range for LoRa is 7")
    team.score("LoRa", "Range", 4, 6)
    expect becomes_true(5s, () => tab.is_visible("As things stand"))
    expect tab.texts(css(".totals-chart .total")) == ["44–60", "32–57", "20–42"]
  })
}

// Only Bob's Range is scored, so each option could total from 5 × 4 up to 5 × 6 + 3 × 10 + 18 × 10.
test "the largest worksheet shows every score, and pages and filters its unknowns" {
  set_time_limit(2m)
  play(() => {
    team = new_team()
    for n in 4..=10 {
      _ = team.chief.send(Server.options.add(team.sheet_id, Option { name: "Radio {n}" }))
    }

    for n in 3..=20 {
      criterion = Criterion { name: "Concern {n}", weight: 1, specialist_id: none }
      _ = team.chief.send(Server.criteria.add(team.sheet_id, criterion))
    }

    for _, option in team.figures().options { team.score(option.name, "Range", 4, 6) }
    tab = team.chief.open_tab("/worksheets/{team.sheet_id}/choose")
    expect tab.count(css(".score")) == 200
    expect tab.texts(css(".grid-total")) == List.filled(10, Text("20–240"))

    tab.visit(team.address("standings"))
    expect tab.is_visible("1–10 of 200") and tab.texts(css(".width strong")).all(it => it == "30")
    tab.click(css("button", text: "Specialist"))
    tab.click(css("[role=menuitemcheckbox], [role=option], label", text: "Bob 10"))
    expect tab.texts(css(".rank"))[..2] == ["11", "30"]
  })
}
