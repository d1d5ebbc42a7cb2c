import calls { Seen }
import test_tabs { css }
import server/scenarios
import ../share/removal { Removal }
import ./main { play }
import ./removing
import ./support/clients { joined, race, signed_in }
import ./support/tabs { column, entry }
import ./support/team { new_sheet, planning_team }
import ./worksheets

with scenarios

test "the chief engineer adds, edits and removes options" with test_tabs {
  play(() => {
    chief = signed_in("chief")
    tab = chief.open_tab("/worksheets/{new_sheet(chief)}?tab=setup")
    expect tab.is_visible("There are no options yet.")
    for name in ["LoRa", "Wi-Fi", "LTE", "Zigbee"] {
      tab.click("Add an option")
      tab.type("Name", name)
      tab.click("Add")
    }

    tab.click("Edit Wi-Fi")
    tab.type("Name", "Wi-Fi 6")
    tab.click("Save")
    tab.click("Remove LoRa")
    expect tab.is_visible("Nobody has scored it yet.")
    tab.click("Remove")
    expect tab.texts(css(".options strong")) == ["Wi-Fi 6", "LTE", "Zigbee"]
  })
}

test "two options can't share a name, and what was typed stays" with test_tabs {
  play(() => {
    chief = signed_in("chief")
    id = new_sheet(chief)
    _ = chief.send(Server.options.add(id, Option { name: "LoRa" }))
    tab = chief.open_tab("/worksheets/{id}?tab=setup")
    tab.click("Add an option")
    tab.type("Name", " lora ")
    tab.click("Add")
    expect tab.is_visible("Another option has that name.") and tab.value("Name") == " lora "
  })
}

test "a name that's pasted with a no-break space or a hidden character is still the same name" {
  play(() => {
    chief = signed_in("chief")
    id = new_sheet(chief)
    _ = chief.send(Server.options.add(id, Option { name: "Delta patches" }))
    name = each("Delta\u{a0}patches", "Delta patches\u{200b}")
    expect chief.send(Server.options.add(id, Option { name })) fails e
      and e.message == "Another option has that name."
  })
}

test "an option is added once, whatever the network does" with test_tabs {
  play(() => {
    chief = signed_in("chief")
    tab = chief.open_tab("/worksheets/{new_sheet(chief)}?tab=setup")
    tab.click("Add an option")
    tab.type("Name", "LoRa")
    tab.set_network(each(:lost_request(1), :lost_reply(1), :repeat(5s)))
    tab.click("Add")
    scenarios.wait(45s)
    expect tab.texts(css(".options strong")) == ["LoRa"] and tab.count(css("dialog")) == 0
  })
}

test "the eleventh option is refused" {
  play(() => {
    chief = signed_in("chief")
    id = new_sheet(chief)
    for n in 1..=10 {
      _ = chief.send(Server.options.add(id, Option { name: "Design {n}" }))
    }

    expect chief.send(Server.options.add(id, Option { name: "One more" })) fails e
      and e.message == "A worksheet can have up to 10 options."
  })
}

test "of two options that race for one name, or for the last place, exactly one is added" {
  play(() => {
    chief = signed_in("chief")
    id = new_sheet(chief)
    (count, names) = each((0, ["LoRa", "LORA"]), (9, ["LoRa", "LTE"]))
    for n in 1..=count {
      _ = chief.send(Server.options.add(id, Option { name: "Design {n}" }))
    }

    adding = names.map(name => Server.options.add(id, Option { name }))
    statuses = race(chief, adding[0], chief, adding[1]).map(it => it.status())
    expect statuses.sorted() == [200, 400]
    expect chief.send(Server.worksheets.one(id)).figures.options.size == count + 1
  })
}

test "a specialist sees the options, but can't change them" with test_tabs {
  play(() => {
    (chief, ann, lora) = (signed_in("chief"), joined("ann"), Option { name: "LoRa" })
    id = new_sheet(chief)
    lora_id = chief.send(Server.options.add(id, lora))
    tab = ann.open_tab("/worksheets/{id}?tab=setup")
    expect tab.is_visible("LoRa")
    expect not tab.is_visible(each("Add an option", "Edit LoRa", "Remove LoRa"))

    sheet = ann.send(Server.worksheets.one(id))
    removal = Seen.of(Removal(:option(lora_id), sheet.figures, sheet.plan))
    expect ann.send(Server.options.add(id, Option { name: "LTE" })) fails e and e.kind is :forbidden
    expect ann.send(Server.options.update(id, lora_id, Edit.of(lora, lora))) fails e
      and e.kind is :forbidden
    expect ann.send(Server.removing.remove(id, removal)) fails e and e.kind is :forbidden
  })
}

test "two options that swap names keep their scores and investigations" with test_tabs {
  play(() => {
    team = planning_team()
    for (was, name) in [("Slots", "X"), ("Delta", "Slots"), ("X", "Delta")] {
      team.set_option(was, Option { name })
    }

    expect entry(team, 6) == ["Ann proposed “Power cuts” (Recovery for Delta, 6 days)."]
    tab = team.ann.open_tab(team.address("investigations"))
    expect column(tab, 1)[0] == "Power cuts Recovery for Slots · Ann"

    tab.click("Standings")
    expect tab.texts(css(".totals-chart strong")) == ["Delta", "Slots", "USB"]
    expect tab.texts(css(".totals-chart .total")) == ["290–410", "210–420", "160–310"]
    tab.click("Filter by Option")
    tab.click(css(".table-choices label", text: "USB 2"))
    expect tab.texts(css(".unknown button")) == ["Recovery for USB", "Cost for USB"]
    expect tab.texts(css(".rank")) == ["2", "6"] and tab.texts(css(".width strong")) == ["90", "60"]
  })
}
