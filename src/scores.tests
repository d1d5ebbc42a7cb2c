import tasks
import test_tabs { css }
import server/scenarios { kill, start }
import ../share/figures { Criterion, Option }
import ./main { play }
import ./options
import ./people
import ./support/clients { race }
import ./support/team { Team, new_team, scored_team }
import ./worksheets

with scenarios

fn Team.range(self, option: Str, criterion: Str) -> Text {
  score = @figures().scores.get(@cell(option, criterion)) else return "blank"
  "{score.estimate.low}-{score.estimate.high}"
}

test "nobody but its specialist can give a score, not even the chief engineer" {
  play(() => {
    team = new_team()
    team.score("LoRa", "Cost", 6, 8)
    for other in [copy team.bob, copy team.chief] {
      expect other.send(team.scoring(each("LoRa", "LTE"), "Cost", 0, 1)) fails e
        and e.message == "Cost isn't assigned to you, so you can't change its scores."
    }

    expect team.range("LoRa", "Cost") == "6-8" and team.range("LTE", "Cost") == "blank"
  })
}

test "a range that's backward or off the scale is refused, even without the page" {
  play(() => {
    team = new_team()
    call = team.scoring("LoRa", "Cost", 3, 7)
    bad = each(`"low":8,"high":7`, `"low":-1,"high":7`, `"low":3,"high":11`, `"low":3.5,"high":7`)
    expect team.ann.post(call.path, call.body.replace(`"low":3,"high":7`, bad)).status() == 400
    expect team.range("LoRa", "Cost") == "blank"
  })
}

test "a criterion that's handed over keeps its scores, and only the new specialist changes them" {
  play(() => {
    team = new_team()
    team.score("LoRa", "Cost", 6, 8)
    before = team.figures().scores
    team.hand_over("Cost", "Bob")
    expect team.ann.send(team.scoring("LoRa", "Cost", 0, 1)) fails e and e.kind is :forbidden

    _ = team.bob.send(team.scoring("LoRa", "Cost", 6, 8))
    expect team.figures().scores == before
    _ = team.bob.send(team.scoring("LoRa", "Cost", 7, 7))
    expect team.figures().scores[team.cell("LoRa", "Cost")].scorer_id == team.bob_id
  })
}

test "specialists who save at the same time all keep their scores" {
  play(() => {
    team = new_team()
    sends = [
      (copy team.ann, team.scoring("LoRa", "Cost", 1, 2)),
      (copy team.bob, team.scoring("LoRa", "Range", 3, 4)),
      (copy team.ann, team.scoring("LTE", "Cost", 5, 6)),
    ]
    _ = simulate(only: [], () => tasks.map_index(3, i => sends[i].0.post_call(sends[i].1)))
    expect team.range("LoRa", "Cost") == "1-2" and team.range("LoRa", "Range") == "3-4"
    expect team.range("LTE", "Cost") == "5-6"
  })
}

test "of a score and the removal of its option that race, exactly one is saved" {
  play(() => {
    team = new_team()
    scoring = team.scoring("LoRa", "Cost", 1, 2)
    removal = team.removing_option("LoRa")
    statuses = race(team.ann, scoring, team.chief, removal).map(it => it.status())
    figures = team.figures()
    if statuses[0] == 200 {
      expect statuses[1] == 400 and (figures.options.size, figures.scores.size) == (3, 1)
    } else {
      expect statuses == [404, 200] and (figures.options.size, figures.scores.size) == (2, 0)
    }
  })
}

test "a visitor, or a specialist who has left, can't read a worksheet or score in it" {
  play(() => {
    team = new_team()
    scoring = team.scoring("LoRa", "Cost", 1, 2)
    team.chief.send(Server.people.set_disabled(team.ann_id, true))
    for outsider in [copy team.ann, scenarios.anonymous()] {
      expect outsider.send(scoring) fails e and e.kind is :signed_out
      expect outsider.send(Server.worksheets.one(team.sheet_id)) fails e and e.kind is :signed_out
    }

    expect team.range("LoRa", "Cost") == "blank"
  })
}

test "a save that arrives late doesn't undo a newer one, even after a restart" {
  play(() => {
    team = new_team()
    late = team.scoring("LoRa", "Cost", 1, 9)
    team.score("LoRa", "Cost", 4, 5)
    kill()
    start([])
    expect team.ann.send(late) fails e and e.code == "changed_elsewhere"
    expect team.range("LoRa", "Cost") == "4-5"
  })
}

test "removing an option or a criterion takes just its own scores, and only ones that were seen" {
  play(() => {
    team = new_team()
    late = team.scoring("LoRa", "Range", 5, 5)
    unscored_removals = [team.removing_option("LoRa"), team.removing_criterion("Cost")]
    for (option, criterion) in [("LoRa", "Cost"), ("LTE", "Cost"), ("LTE", "Range")] {
      team.score(option, criterion, 2, 3)
    }

    for removal in unscored_removals {
      expect team.chief.send(removal) fails e and e.code == "changed_elsewhere"
    }

    team.chief.send(team.removing_option("LoRa"))
    expect team.figures().scores.size == 2
    expect team.bob.send(late) fails e and e.message == "That option has been removed."
    team.chief.send(team.removing_criterion("Cost"))
    expect team.figures().scores.keys() == [team.cell("LTE", "Range")]
  })
}

// ## Through the page

test "a specialist works through her blanks, and the grid shows them with the totals"
    with test_tabs {
  play(() => {
    team = new_team()
    team.score("LoRa", "Range", 8, 9)
    team.score("Wi-Fi", "Range", 1, 2)
    tab = team.ann.open_tab(team.address("scores"))
    expect tab.is_visible("3 scores are waiting for you.")
    tab.click("Score now")
    for (title, low, high, button) in [
      ("Cost for LoRa", "4", "6", "Save and score the next"),
      ("Cost for LTE", "2", "2", "Save and score the next"),
      ("Cost for Wi-Fi", "9", "10", "Save"),
    ] {
      expect tab.texts(css("dialog h2")) == [title]
      expect tab.value("Low") == "0" and tab.value("High") == "10"
      tab.type("Low", low)
      tab.type("High", high)
      tab.click(button)
    }

    expect tab.count(css("dialog")) == 0 and not tab.is_visible("Score now")
    expect tab.texts(css(".score-grid th")) == ["Criterion", "Weight", "LoRa", "LTE", "Wi-Fi"]
    expect tab.texts(css(".score")) == ["4–6", "2", "9–10", "8–9", "Not scored", "1–2"]
    expect tab.texts(css(".score-grid td:nth-child(2)")) == ["×3", "×5", ""]
    expect tab.texts(css(".score-grid .detail")) == ["Ann", "Bob"]
    first_bar = css("[aria-label='Cost for LoRa: 4–6'] .range-bar")
    expect tab.attribute(first_bar, "style") == "left: 40%; width: 20%;"
    expect tab.texts(css(".score.mine")) == ["4–6", "2", "9–10"]
    expect tab.texts(css(".grid-total")) == ["52–63", "6–56", "32–40 Ruled out"]
  })
}

test "the slider and the fields follow each other" with test_tabs {
  play(() => {
    team = new_team()
    team.score("LoRa", "Cost", 4, 6)
    tab = team.ann.open_tab(team.address("scores"))
    tab.click("Cost for LoRa: 4–6")
    expect tab.value("Low end") == "4" and tab.value("High end") == "6"
    tab.type("High", "9")
    expect tab.value("High end") == "9"
    tab.type("Low end", "7")
    expect tab.value("Low") == "7"
    tab.click("Save")
    expect team.range("LoRa", "Cost") == "7-9"
  })
}

test "a backward range is explained, and isn't saved" with test_tabs {
  play(() => {
    team = new_team()
    tab = team.ann.open_tab(team.address("scores"))
    tab.click("Cost for LTE: Not scored")
    tab.type("Low", "8")
    tab.type("High", "3")
    tab.click("Save")
    expect tab.has_text(css("dialog"), "The low figure can't be above the high one.")
    expect team.range("LTE", "Cost") == "blank"
  })
}

test "the others see a score as soon as it's given, with its reasons and no form" with test_tabs {
  play(() => {
    team = new_team()
    (ann, chief) =
      (team.ann.open_tab(team.address("scores")), team.chief.open_tab(team.address("scores")))
    ann.click("Cost for LTE: Not scored")
    ann.type("High", "4")
    ann.type("Evidence", "Two quotes")
    ann.type("What would narrow it", "A third quote")
    ann.click("Save")

    expect scenarios.becomes_true(5s, () => chief.is_visible("Cost for LTE: 0–4"))
    chief.click("Cost for LTE: 0–4")
    expect chief.texts(css(".large-figure")) == ["0–4"] and chief.is_visible("Weight 3")
    reasons = chief.texts(css(".reasons dd"))
    expect reasons[..2] == ["Two quotes", "A third quote"] and reasons[2].starts_with("Ann, ")
    expect not chief.is_visible("Save")
  })
}

test "a page that's left open is sent nothing new once its specialist has left" with test_tabs {
  play(() => {
    team = new_team()
    (ann, bob) =
      (team.ann.open_tab(team.address("scores")), team.bob.open_tab(team.address("scores")))
    team.chief.send(Server.people.set_disabled(team.ann_id, true))
    _ = team.chief.send(Server.options.add(team.sheet_id, Option { name: "Satellite" }))
    scenarios.wait(2m)
    expect bob.received_text().contains("Satellite")
    expect not ann.received_text().contains("Satellite")
    expect ann.is_visible("Your session has ended.") and not ann.is_visible("Which radio?")
  })
}

test "Enter goes on to the next blank, and Save doesn't" with test_tabs {
  play(() => {
    team = new_team()
    tab = team.ann.open_tab(team.address("scores"))
    tab.click("Score now")
    tab.type("Low", "2")
    tab.press_in("Low", "enter")
    expect tab.texts(css("dialog h2")) == ["Cost for LTE"] and tab.is_focused("Low")
    tab.click("Save")
    expect tab.count(css("dialog")) == 0 and tab.is_visible("1 score is waiting for you.")
    expect team.range("LoRa", "Cost") == "2-10" and team.range("LTE", "Cost") == "0-10"
  })
}

test "the chief engineer is told how many scores would go with an option or a criterion"
    with test_tabs {
  play(() => {
    team = scored_team()
    tab = team.chief.open_tab(team.address("setup"))
    (name, count) = each(("LoRa", 2), ("Cost", 3))
    tab.click("Remove {name}")
    expect tab.is_visible("Its {count} scores will be removed too.")
    tab.click("Cancel")
    expect team.figures().scores.size == 6
  })
}

// This needs layout, so it runs in Chromium.
test "a specialist's Scores tab fits ten options in 1280 pixels, and she can open each of hers"
    with test_tabs {
  set_time_limit(3m)
  play(() => {
    team = scored_team()
    for n in 4..=each(6, 10) {
      name = "{n}".pad_end(60, 'W')
      _ = team.chief.send(Server.options.add(team.sheet_id, Option { name }))
      if n % 2 == 0 { team.score(name, "Cost", 9, 10) }
    }

    names = team.figures().options.values().map(it => Text(it.name))
    tab = team.ann.open_tab(team.address("scores"))
    tab.resize(1280, 800)
    expect not tab.overflows_horizontally(css(".score-grid"))
    expect not tab.overflows_horizontally(css("html"))
    buttons = tab.bounding_boxes(css(".score.mine"))
    pencils = tab.bounding_boxes(css(".score.mine svg"))
    expect buttons.size == names.size
    for i, button in buttons {
      expect pencils[i].width >= 10.0
      expect pencils[i].x + pencils[i].width <= button.x + button.width <= 1280.0
      tab.click(css("td:nth-child({i + 3}) .score.mine"))
      expect tab.texts(css("dialog h2")) == ["Cost for {names[i]}"] and tab.is_visible("Low")
      tab.click("Cancel")
    }
  })
}
