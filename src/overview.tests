import test_tabs { css }
import server/scenarios { becomes_true, wait }
import ./main { play }
import ./support/team { march, new_sheet, new_team, scored_team, team_with }

with scenarios, test_tabs

test "each person is told how many of their own scores are waiting, until the choice is made" {
  play(() => {
    team = new_team()
    team.score("LoRa", "Cost", 1, 2)
    (ann, bob) = (team.ann.open_tab("/"), team.bob.open_tab("/"))
    expect ann.texts(css(".card .badge")) == ["2 scores waiting for you"]
    expect bob.texts(css(".card .badge")) == ["3 scores waiting for you"]
    expect team.chief.open_tab("/").count(css(".card .badge")) == 0

    team.chief.send(team.choosing("LTE"))
    expect becomes_true(5s, () => ann.count(css(".card .badge")) == 0)
  })
}

test "a card has its worksheet's standings, and moves down once that's decided" {
  play(() => {
    team = scored_team()
    _ = new_sheet(team.chief)
    tab = team.ann.open_tab("/")
    expect tab.texts(css("[aria-label=Open] hgroup p"))
      == ["This needs two options and a criterion.", "2 of 3 options are still in the running."]
    expect tab.texts(css(".small-chart .name")) == ["LTE", "LoRa", "Wi-Fi"]
    expect tab.texts(css(".small-chart .number")) == ["44–60", "32–62", "20–42"]
    expect tab.attribute(css(".out .range-bar"), "style") == "left: 25%; width: 27.5%;"
    expect tab.texts(css(".out .name")) == ["Wi-Fi"]

    team.chief.send(team.choosing("LoRa"))
    tab.reload()
    expect tab.texts(css("[aria-label=Decided] hgroup p")) == ["We chose LoRa."]
    expect tab.texts(css(".chosen .name")) == ["LoRa"]
  })
}

test "my approved investigations are listed from every open worksheet, soonest due first" {
  play(() => {
    team = team_with(16)
    for (work, day) in [("Power cuts", 9), ("Quotes", 3), ("Field trial", 1)] {
      team.chief.send(team.approving(work, march(day)))
    }

    _ = team.ann.send(team.proposing("Only proposed", "Recovery", ["Slots"], 1))
    other = team.on_a_copy()
    _ = other.chief.send(other.budgeting(2))
    _ = other.ann.send(other.proposing("Again", "Recovery", ["Slots", "USB"], 2))
    other.chief.send(other.approving("Again", march(5)))
    wait(24h)

    (ann, bob, listed) = (team.ann.open_tab("/"), team.bob.open_tab("/"), css(".assignments a"))
    expect ann.texts(listed) == ["Field trial", "Again", "Power cuts"]
    expect ann.texts(css(".assignments .badge")) == ["Overdue", "Approved", "Approved"]
    expect ann.has_text(css(".assignments"), "Recovery for Slots and USB · 2 days · Still?")
    expect bob.texts(listed) == ["Quotes"] and team.chief.open_tab("/").count(listed) == 0

    team.hand_over("Cost", "Ann")
    _ = team.ann.send(team.finishing("Field trial", [(2, 3)]))
    wait(5s)
    expect ann.texts(listed) == ["Quotes", "Again", "Power cuts"] and bob.count(listed) == 0
    ann.click("Quotes")
    expect ann.is_visible("Finish Quotes")
  })
}
