import test_tabs { css }
import server/scenarios
import ./choice { choosing }
import ./main { play }
import ./people { id_of }
import ./scores { new_team, scored_team }
import ./example

with scenarios, test_tabs

test "the history says who changed what, and which changes ruled an option out or brought it back" {
  play(() => {
    team = scored_team()
    bo_id = id_of(team.chief, "Bo")
    team.score("LoRa", "Cost", 4, 5)
    team.score("LoRa", "Cost", 4, 5)  // This changes nothing.
    team.score("Wi-Fi", "Range", 2, 4)
    team.change_criterion("Cost", it => {
      it.weight = 4
      it.specialist_id = bo_id
    })

    team.chief.send(choosing(team, "LTE"))

    tab = team.ann.open_tab(team.address("history"))
    lines = tab.texts(css(".history p"))
    expect lines[..5] == [
      "Chief engineer chose LTE, and froze the figures.",
      "Chief engineer changed Cost: weight from 3 to 4, assigned to Bo.",
      "Bo changed Range for Wi-Fi from 1–3 to 2–4.",
      "Ann narrowed Cost for LoRa from 4–9 to 4–5.",
      "Bo scored Range for Wi-Fi as 1–3.",
    ]
    expect lines.size == 16 and lines[15] == "Chief engineer started this worksheet."
    expect tab.texts(css(".history .badge")) == ["Brought back Wi-Fi", "Ruled out Wi-Fi"]
    expect tab.has_text(css(".history li:nth-child(3)"), "Brought back")
    expect tab.has_text(css(".history li:nth-child(5)"), "Ruled out")
  })
}

test "older changes start where the newer ones end, and other worksheets' aren't among them" {
  play(() => {
    team = new_team()
    _ = team.chief.send(Server.example.load())
    for weight in 11..=41 { team.change_criterion("Cost", it => it.weight = weight) }
    tab = team.ann.open_tab(team.address("history"))
    expect tab.texts(css(".history p")).last()
      == "Chief engineer changed Cost: weight from 11 to 12."
    tab.click("Older changes")
    older = tab.texts(css(".history p"))
    expect older.size == 7 and older[0] == "Chief engineer changed Cost: weight from 3 to 11."
  })
}
