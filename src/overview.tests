import test_tabs { css }
import server/scenarios { becomes_true }
import ./choice { choosing }
import ./main { play }
import ./scores { new_team, scored_team }
import ./worksheets { new_sheet }

with scenarios, test_tabs

test "each person is told how many of their own scores are waiting, until the choice is made" {
  play(() => {
    team = new_team()
    team.score("LoRa", "Cost", 1, 2)
    (ann, bo) = (team.ann.open_tab("/"), team.bo.open_tab("/"))
    expect ann.texts(css(".card .badge")) == ["2 scores waiting for you"]
    expect bo.texts(css(".card .badge")) == ["3 scores waiting for you"]
    expect team.chief.open_tab("/").count(css(".card .badge")) == 0

    team.chief.send(choosing(team, "LTE"))
    expect becomes_true(5s, () => ann.count(css(".card .badge")) == 0)
  })
}

test "a card has its worksheet's standings, and moves down once that's decided" {
  play(() => {
    team = scored_team()
    _ = new_sheet(team.chief)
    tab = team.ann.open_tab("/")
    expect tab.texts(css("[aria-label=Open] hgroup p"))
      == ["This needs two options and a criterion.", "2 of 3 options are still in the running."]
    expect tab.texts(css(".small-chart .name")) == ["LTE", "LoRa", "Wi-Fi"]
    expect tab.texts(css(".small-chart .number")) == ["44–60", "32–62", "20–42"]
    expect tab.attribute(css(".out .range-bar"), "style") == "left: 25%; width: 27.5%;"
    expect tab.texts(css(".out .name")) == ["Wi-Fi"]

    team.chief.send(choosing(team, "LoRa"))
    tab.reload()
    expect tab.texts(css("[aria-label=Decided] hgroup p")) == ["We chose LoRa."]
    expect tab.texts(css(".chosen .name")) == ["LoRa"]
  })
}
