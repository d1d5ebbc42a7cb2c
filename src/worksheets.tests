import test_tabs { css }
import server/scenarios { becomes_true }
import ./main { play }
import ./people
import ./support/clients { joined, sign_in_by_form, signed_in }
import ./support/tabs { scored_by }
import ./support/team { new_sheet, new_team, planning_team, scored_team }

with scenarios

test "the chief engineer starts worksheets, and a specialist sees the newest first" with test_tabs {
  play(() => {
    (chief, ann) = (signed_in("chief").open_tab("/"), joined("ann").open_tab("/"))
    expect ann.is_visible("There are no worksheets yet.")
    for question in ["Which radio?", "Which battery?"] {
      chief.visit("/")
      chief.click("New worksheet")
      chief.type("Question", question)
      chief.click("Start")
    }

    ann.reload()
    expect ann.texts(css(".card h3")) == ["Which battery?", "Which radio?"]
  })
}

test "a specialist can't start a worksheet" with test_tabs {
  play(() => {
    ann = joined("ann")
    expect not ann.open_tab("/").is_visible("New worksheet")
    expect ann.send(Server.worksheets.start(Topic { question: "Which radio?" })) fails e
      and e.message == "Only the chief engineer can do that."
  })
}

test "an edit of the question doesn't overwrite another unseen" with test_tabs {
  play(() => {
    chief = signed_in("chief")
    address = "/worksheets/{new_sheet(chief)}"
    (laptop, phone) = (chief.open_tab(address), chief.open_tab(address, browser: "phone"))
    laptop.click("Edit question")
    phone.click("Edit question")
    laptop.type("Question", "Which modem?")
    phone.type("Question", "Which antenna?")
    laptop.click("Save")
    phone.click("Save")
    expect phone.has_text(css("dialog"), "This changed to “Which modem?” while you were editing")
    expect laptop.texts(css("h1")) == ["Which modem?"]
  })
}

test "an address with no worksheet says so" with test_tabs {
  play(() => {
    tab = joined("ann").open_tab("/worksheets/nothing")
    expect tab.is_visible("There's no such worksheet. It may have been deleted.")
  })
}

test "a worksheet that's copied has the same options and criteria, and no scores" with test_tabs {
  play(() => {
    team = scored_team()
    team.chief.send(team.choosing("LTE"))
    tab = team.chief.open_tab("/")
    tab.click("New worksheet")
    tab.type("Question", "Is LTE still right?")
    tab.type("Copy options and criteria from", "Which radio?")
    tab.click("Start")
    expect tab.texts(css(".options strong")) == ["LoRa", "LTE", "Wi-Fi"]
    expect tab.texts(css(".criteria td"))
      == ["Cost", "3", "38%", "Ann", "", "Range", "5", "63%", "Bob", ""]
    tab.click("Scores")
    expect tab.count(css(".score.blank")) == 6 and team.figures().scores.size == 6
  })
}

test "a copy gives no criterion to someone who has left" {
  play(() => {
    team = new_team()
    team.chief.send(Server.people.set_disabled(team.ann_id, true))
    copied = team.on_a_copy().figures()
    expect copied.criteria.values().map(it => it.specialist_id) == [none, some(team.bob_id)]
    expect team.figures().criteria.value_at(0).specialist_id == team.ann_id
  })
}

test "someone who comes back has her criterion in the original, but not in a copy made meanwhile"
    with test_tabs {
  play(() => {
    team = planning_team()
    team.chief.send(Server.people.set_disabled(team.bob_id, true))
    (copied, office) = (team.on_a_copy(), team.chief.open_tab("/people"))
    office.click("Change bob@example.com")
    office.click("Enable")
    expect scored_by(copied) == ["Ann", "Nobody yet"] and scored_by(team) == ["Ann", "Bob"]

    tab = test_tabs.open_tab(team.address("scores"))
    sign_in_by_form(tab, "bob", "a-password")
    tab.click("Cost for Slots: 4–7")
    tab.type("Low", "5")
    tab.type("High", "6")
    tab.click("Save")
    expect tab.texts(css(".grid-total"))[0] == "310–390"
  })
}

test "only the chief engineer deletes a worksheet, as she saw it, and its history goes too"
    with test_tabs {
  play(() => {
    team = new_team()
    other_id = new_sheet(team.chief)
    deleting = team.deleting()
    ann = team.ann.open_tab(team.address("setup"))
    expect not ann.is_visible("Delete this worksheet")
    expect team.ann.send(deleting) fails e and e.kind is :forbidden
    team.score("LoRa", "Cost", 1, 2)
    expect team.chief.send(deleting) fails e and e.code == "changed_elsewhere"

    chief = team.chief.open_tab(team.address("setup"))
    chief.click("Delete this worksheet")
    chief.click("Delete")
    expect chief.address() == "/" and chief.count(css(".card")) == 1
    expect becomes_true(5s, () => ann.has_text(css("h1"), "It may have been deleted."))
    expect team.ann.send(Server.history.page(team.sheet_id, "")).entries.is_empty()
    expect team.ann.send(Server.history.page(other_id, "")).entries.size == 1
  })
}
