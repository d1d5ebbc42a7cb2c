import calls { Seen }
import test_tabs { BrowserTab, css }
import server/scenarios
import ../share/removal { Removal }
import ./main { play }
import ./people
import ./removing
import ./support/clients { invited, signed_in }
import ./support/tabs { column, entry }
import ./support/team { new_sheet, team_with }
import ./worksheets

with scenarios

fn add_by_form(tab: BrowserTab, name: Str, weight: Str, specialist: Str) {
  tab.click("Add a criterion")
  tab.type("Name", name)
  tab.type("Weight", weight)
  tab.type("Scored by", specialist)
  tab.click("Add")
}

test "the chief engineer sets the criteria, their weights and who scores them" with test_tabs {
  play(() => {
    (chief, _, _) = (signed_in("chief"), invited("ann"), invited("bob"))
    tab = chief.open_tab("/worksheets/{new_sheet(chief)}?tab=setup")
    expect tab.is_visible("There are no criteria yet.")
    add_by_form(tab, "Cost", "9", "ann")
    add_by_form(tab, "Range", "1", "Nobody yet")
    add_by_form(tab, "Power", "5", "ann")

    tab.click("Edit Power")
    tab.type("Weight", "2")
    tab.type("Scored by", "bob")
    tab.click("Save")
    tab.click("Remove Cost")
    tab.click("Remove")
    expect tab.texts(css(".criteria td"))
      == ["Range", "1", "33%", "Nobody yet", "", "Power", "2", "67%", "bob", ""]
  })
}

test "a weight has to be a whole number from 1 to 100" with test_tabs {
  play(() => {
    chief = signed_in("chief")
    id = new_sheet(chief)
    tab = chief.open_tab("/worksheets/{id}?tab=setup")
    add_by_form(tab, "Cost", each("0", "-3", "101"), "Nobody yet")
    expect tab.is_visible("Enter a whole number from 1 to 100.")
    expect chief.send(Server.worksheets.one(id)).figures.criteria.is_empty()
  })
}

test "a repeated name and a 21st criterion are refused" {
  play(() => {
    chief = signed_in("chief")
    id = new_sheet(chief)
    _ = chief.send(Server.criteria.add(id, unassigned("Cost")))
    expect chief.send(Server.criteria.add(id, unassigned("COST"))) fails e
      and e.message == "Another criterion has that name."
    for n in 2..=20 {
      _ = chief.send(Server.criteria.add(id, unassigned("Criterion {n}")))
    }

    expect chief.send(Server.criteria.add(id, unassigned("One more"))) fails e
      and e.message == "A worksheet can have up to 20 criteria."
  })
}

fn unassigned(name: Str) -> Criterion { Criterion { name, weight: 1, specialist_id: none } }

test "someone who has left is pointed out, and is given nothing new" with test_tabs {
  play(() => {
    (chief, (_, ann_id)) = (signed_in("chief"), invited("ann"))
    id = new_sheet(chief)
    _ = chief.send(Server.criteria.add(id, Criterion {
      ..unassigned("Cost"),
      specialist_id: ann_id,
    }))

    chief.send(Server.people.set_disabled(ann_id, true))
    for specialist_id in [copy ann_id, "nobody"] {
      adding = Server.criteria.add(id, Criterion { ..unassigned("Power"), specialist_id })
      expect chief.send(adding) fails e and e.message == "That person isn't on the team any more."
    }

    tab = chief.open_tab("/worksheets/{id}?tab=setup")
    tab.click("Edit Cost")
    tab.type("Weight", "4")
    tab.click("Save")
    expect tab.texts(css(".criteria td")) == ["Cost", "4", "100%", "ann Has left", ""]
  })
}

test "a specialist can't change a criterion, even her own" with test_tabs {
  play(() => {
    (chief, (ann, ann_id)) = (signed_in("chief"), invited("ann"))
    (id, cost) = (new_sheet(chief), Criterion { ..unassigned("Cost"), specialist_id: ann_id })
    cost_id = chief.send(Server.criteria.add(id, cost))
    tab = ann.open_tab("/worksheets/{id}?tab=setup")
    expect tab.texts(css(".criteria td")) == ["Cost", "1", "100%", "ann"]
    expect not tab.is_visible("Add a criterion")

    heavier = Edit.of(cost, Criterion { ..cost, weight: 100 })
    sheet = ann.send(Server.worksheets.one(id))
    removal = Seen.of(Removal(:criterion(cost_id), sheet.figures, sheet.plan))
    expect ann.send(Server.criteria.add(id, unassigned("Power"))) fails e and e.kind is :forbidden
    expect ann.send(Server.criteria.update(id, cost_id, heavier)) fails e and e.kind is :forbidden
    expect ann.send(Server.removing.remove(id, removal)) fails e and e.kind is :forbidden
  })
}

test "an investigation waits, and keeps its days, while its criterion has no specialist"
    with test_tabs {
  play(() => {
    team = team_with(11, ["Quotes"])
    team.change_criterion("Cost", it => it = Criterion { ..it, name: "Price", specialist_id: none })
    expect entry(team) == ["Chief engineer changed Cost: renamed to Price, assigned to nobody."]
    tab = team.bob.open_tab(team.address("investigations"))
    expect column(tab, 1, "small")[1] == "Price for Delta and USB · Nobody yet"
    expect tab.texts(css(".budget dd")) == ["11 days", "5 days", "6 days"]
    expect team.bob.send(team.finishing("Quotes", [(7, 8), (6, 6)])) fails e
      and e.message == "Price isn't assigned to you, and nor are its investigations."
  })
}
