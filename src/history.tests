import test_tabs { css }
import server/scenarios
import ../share/figures { Criterion, Option }
import ./criteria
import ./example
import ./main { play }
import ./support/clients { id_of }
import ./support/team { new_team, scored_team }

with scenarios, test_tabs

test "the history says who changed what, and which changes ruled an option out or brought it back" {
  play(() => {
    team = scored_team()
    team.score("LoRa", "Cost", 4, 5)
    team.score("LoRa", "Cost", 4, 5)  // This changes nothing.
    team.score("Wi-Fi", "Range", 2, 4)
    team.change_criterion("Cost", it => {
      it.weight = 4
      it.specialist_id = team.bob_id
    })

    team.chief.send(team.choosing("LTE"))

    tab = team.ann.open_tab(team.address("history"))
    lines = tab.texts(css(".history p"))
    expect lines[..5] == [
      "Chief engineer chose LTE, and froze the figures.",
      "Chief engineer changed Cost: weight from 3 to 4, assigned to Bob.",
      "Bob changed Range for Wi-Fi from 1–3 to 2–4.",
      "Ann narrowed Cost for LoRa from 4–9 to 4–5.",
      "Bob scored Range for Wi-Fi as 1–3.",
    ]
    expect lines.size == 16 and lines[15] == "Chief engineer started this worksheet."
    expect tab.texts(css(".history .badge")) == ["Brought back Wi-Fi", "Ruled out Wi-Fi"]
    expect tab.has_text(css(".history li:nth-child(3)"), "Brought back")
    expect tab.has_text(css(".history li:nth-child(5)"), "Ruled out")
  })
}

test "older changes start where the newer ones end, and other worksheets' aren't among them" {
  play(() => {
    team = new_team()
    _ = team.chief.send(Server.example.load())
    for weight in 11..=41 { team.change_criterion("Cost", it => it.weight = weight) }
    tab = team.ann.open_tab(team.address("history"))
    expect tab.texts(css(".history p")).last()
      == "Chief engineer changed Cost: weight from 11 to 12."
    tab.click("Older changes")
    older = tab.texts(css(".history p"))
    expect older.size == 7 and older[0] == "Chief engineer changed Cost: weight from 3 to 11."
  })
}

test "the history still makes sense after what it mentions has been renamed or removed" {
  play(() => {
    team = new_team()
    team.score("LoRa", "Cost", 1, 2)
    _ = team.ann.send(team.noting("LoRa", "Cost", "A quote"))
    team.set_option("LoRa", Option { name: "LoRaWAN" })
    team.chief.send(team.removing_option("LoRaWAN"))
    team.chief.send(team.removing_criterion("Cost"))

    tab = team.bob.open_tab(team.address("history"))
    expect tab.texts(css(".history p"))[..6] == [
      "Chief engineer removed the criterion Cost.",
      "Chief engineer removed the option LoRaWAN.",
      "Chief engineer renamed the option LoRa to LoRaWAN.",
      "Ann edited the notes on Cost for LoRa.",
      "Ann scored Cost for LoRa as 1–2.",
      "Chief engineer added the criterion Range, with a weight of 5, for Bob to score.",
    ]
    expect tab.texts(css(".history small")) == ["Added the evidence “A quote”"]
  })
}

test "the history shows that the chief engineer added a criterion for herself" {
  play(() => {
    team = new_team()
    power = Criterion { name: "Power", weight: 9, specialist_id: team.chief_id }
    _ = team.chief.send(Server.criteria.add(team.sheet_id, power))
    expect team.ann.open_tab(team.address("history")).texts(css(".history p"))[0]
      == "Chief engineer added the criterion Power, with a weight of 9, for Chief engineer to score."
  })
}

test "however a criterion comes to someone, the history names her and its weight" {
  play(() => {
    team = new_team()
    (account, name) = each(("Ann", "Ann"), ("chief", "Chief engineer"))
    specialist_id = id_of(team.chief, account)
    if each("added", "handed over") == "added" {
      power = Criterion { name: "Power", weight: 77, specialist_id }
      _ = team.chief.send(Server.criteria.add(team.sheet_id, power))
    } else {
      team.change_criterion("Range", it => it = Criterion { ..it, weight: 77, specialist_id })
    }

    line = copy team.bob.open_tab(team.address("history")).texts(css(".history p"))[0]
    change = line.strip_prefix("Chief engineer") else panic("she made the change")
    expect change.contains(name) and change.contains("77")
  })
}
