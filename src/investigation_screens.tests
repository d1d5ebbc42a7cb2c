// What the Investigations tab shows, compared with answers that were worked out by hand.
import test_tabs { BrowserTab, css }
import server/scenarios { becomes_true, wait }
import ./main { play }
import ./support/tabs { column, suggestion_in }
import ./support/team { march, new_team, planning_team, team_with }

with scenarios, test_tabs

test "everyone sees each investigation's worth and what it could rule out, and her own buttons" {
  play(() => {
    team = planning_team()
    (client, buttons) = each(
      (copy team.ann, "Edit Withdraw||Edit Withdraw"),
      (copy team.bob, "|Edit Withdraw|"),
      (copy team.chief, "Approve Cancel|Approve Cancel|Approve Cancel"),
    )
    tab = client.open_tab(team.address("investigations"))
    expect column(tab, 1, "strong") == ["Power cuts", "Quotes", "Field trial"]
    expect column(tab, 1, "small")
      == ["Recovery for Delta · Ann", "Cost for Delta and USB · Bob", "Recovery for USB · Ann"]
    expect column(tab, 2) == ["6", "5", "5"] and column(tab, 3) == ["150", "120", "90"]
    expect column(tab, 4) == ["Delta and USB", "USB", "USB"]
    expect column(tab, 5) == ["Proposed", "Proposed", "Proposed"]
    expect column(tab, 6).join("|") == buttons
    expect tab.is_visible("Propose an investigation") == buttons.contains("Withdraw")
    expect tab.is_visible("Set the budget") == buttons.contains("Approve")
  })
}

test "a specialist withdraws a proposal, and proposes another for the scores that are free" {
  play(() => {
    team = planning_team()
    team.hand_over("Cost", "Ann")
    tab = team.ann.open_tab(team.address("investigations"))
    tab.click("Withdraw Quotes")
    tab.click("Withdraw it")
    tab.click("Propose an investigation")
    expect tab.texts(css("fieldset label")) == ["Slots, now 7–9"]
    expect tab.is_visible("Delta is already in an open investigation.")
    tab.type("Criterion", "Cost")
    tab.type("What you'll do", "Ask around")
    tab.type("Days", "2")
    tab.click("Propose")
    expect tab.has_text(css("dialog"), "Pick one or more options.")
    tab.click("USB, now 5–8")
    tab.click("Slots, now 4–7")
    tab.click("Propose")
    expect tab.count(css("dialog")) == 0
    expect team.open_names() == ["Power cuts", "Field trial", "Ask around"]
    expect column(tab, 1, "small")[2] == "Cost for Slots and USB · Ann"
    expect (column(tab, 2)[2], column(tab, 3)[2]) == ("2", "120")
  })
}

test "an approved one is overdue after its day in UTC, and the chief engineer cancels it" {
  play(() => {
    team = team_with(6)
    team.chief.send(team.approving("Power cuts", march(1)))
    wait(14h + 58m)
    tab = team.chief.open_tab(team.address("investigations"))
    expect column(tab, 5, ".badge") == ["Approved", "Proposed", "Proposed"]
    expect column(tab, 5, "small") == ["Due Mar 1, 2027"]
    expect becomes_true(3m, () => column(tab, 5, ".badge")[0] == "Overdue")
    tab.click("Cancel Power cuts")
    tab.click("Cancel it")
    expect column(tab, 1, "strong") == ["Quotes", "Field trial"]
  })
}

test "a worksheet starts with no investigations" {
  play(() => {
    team = new_team()
    expect team.ann.open_tab(team.address("investigations")).is_visible("There are none.")
  })
}

fn set_budget(tab: BrowserTab, days: Int) {
  tab.click("Set the budget")
  tab.type("Days", "{days}")
  tab.click("Save")
}

test "the suggestion follows the budget, and counts what's approved in what it could rule out" {
  play(() => {
    team = planning_team()
    (chief, bob) = (
      team.chief.open_tab(team.address("investigations")),
      team.bob.open_tab(team.address("investigations")),
    )
    set_budget(chief, 4)
    expect chief.is_visible("Nothing is suggested for the 4 days left.")
    for (budget, expected) in [
      (6, "6 days, worth 150 | “Power cuts” | could rule out: Delta and USB."),
      (10, "10 days, worth 210 | “Quotes” | “Field trial” | could rule out: USB."),
      (11, "11 days, worth 270 | “Power cuts” | “Quotes” | could rule out: Slots, Delta and USB."),
    ] {
      set_budget(chief, budget)
      expect suggestion_in(chief) == expected
      expect becomes_true(5s, () => suggestion_in(bob) == expected)
    }

    expect not bob.is_visible("Approve the suggestion")
    chief.click("Approve Power cuts")
    chief.type("Due date", "2027-02-28")
    chief.click("Approve")
    expect chief.has_text(css("dialog"), "Pick today or a later day.")
    chief.type("Due date", "2027-03-01")
    chief.click("Approve")
    expect chief.texts(css(".budget dd")) == ["11 days", "6 days", "5 days"]
    expect suggestion_in(chief)
      == "5 days, worth 120 | “Quotes” | could rule out: Slots, Delta and USB."
  })
}

test "an approval or a budget that would leave too few days says how many" {
  play(() => {
    team = team_with(10, ["Power cuts"])
    tab = team.chief.open_tab(team.address("investigations"))
    tab.click("Approve Quotes")
    tab.type("Due date", "2027-03-05")
    tab.click("Approve")
    expect tab.has_text(css("dialog"), "That would leave the budget 1 day short.")
    tab.click(css("dialog button", text: "Cancel"))
    set_budget(tab, 4)
    expect tab.has_text(css("dialog"), "That would leave the budget 2 days short.")
  })
}

test "a suggestion that changes before her approval arrives is shown to her, and not approved" {
  play(() => {
    team = team_with(11)
    tab = team.chief.open_tab(team.address("investigations"))
    tab.type("Due date for all", "2027-03-05")
    if each("on its way", "under her eyes") == "on its way" {
      tab.set_network(:late_request(3s))
      tab.click("Approve the suggestion")
      team.bob.send(team.withdrawing("Quotes"))
      tab.set_network(:ok)
      wait(15s)
    } else {
      team.bob.send(team.withdrawing("Quotes"))
      wait(5s)
      tab.click("Approve the suggestion")
    }

    expect tab.has_text(css(".suggestion form"), "changed since")
      and team.approved_names().is_empty()
    expect suggestion_in(tab).starts_with("11 days, worth 240 | “Power cuts” | “Field trial” |")
    tab.click("Approve the suggestion")
    expect column(tab, 5, "small") == ["Due Mar 5, 2027", "Due Mar 5, 2027"]
    expect tab.is_visible("Nothing is suggested for the 0 days left.")
  })
}

test "a suggested proposal that's edited under her eyes stops her first press" {
  play(() => {
    team = team_with(12)
    tab = team.chief.open_tab(team.address("investigations"))
    tab.type("Due date for all", "2027-03-05")
    _ = team.ann.send(team.editing("Power cuts", "Power cuts", 7))
    wait(5s)
    tab.click("Approve the suggestion")
    expect tab.has_text(css(".suggestion form"), "changed since")
    expect suggestion_in(tab).starts_with("12 days, worth 270") and team.approved_names().is_empty()
    tab.click("Approve the suggestion")
    expect team.approved_names() == ["Power cuts", "Quotes"]
  })
}

test "a specialist finishes hers, which stays readable after its criterion and options have gone" {
  play(() => {
    team = team_with(5, ["Quotes"])
    expect not team.ann.open_tab(team.address("investigations")).is_visible("Finish Quotes")
    (before, tab) = (team.figures(), team.bob.open_tab(team.address("investigations")))
    tab.click("Finish Quotes")
    expect (tab.value("Low for Delta"), tab.value("High for USB")) == ("6", "8")
    for (label, text) in [
      ("Finding", "Both came in."),
      ("Low for Delta", "7"),
      ("High for Delta", "8"),
      ("Low for USB", "6"),
      ("High for USB", "5"),
    ] {
      tab.type(label, text)
    }

    tab.click("Save and finish")
    expect tab.has_text(css("dialog"), "The low figure can't be above the high one.")
    expect team.figures() == before
    tab.type("High for USB", "6")
    tab.click("Save and finish")
    expect tab.count(css("dialog")) == 0
      and column(tab, 1, "strong") == ["Power cuts", "Field trial"]

    team.chief.send(team.removing_option("USB"))
    team.chief.send(team.removing_criterion("Cost"))
    tab.reload()
    expect tab.texts(css(".finished td")) == [
      "Quotes Cost · Bob, Mar 1, 2027",
      "5",
      "Both came in.",
      "Delta: 6–9 before, 7–8 after USB: 5–8 before, 6 after",
    ]
    expect tab.texts(css(".budget dd")) == ["5 days", "5 days", "0 days"]
  })
}

test "an option that's removed while she's finishing leaves her form, and the rest is saved" {
  play(() => {
    team = team_with(5, ["Quotes"])
    tab = team.bob.open_tab(team.address("investigations"))
    tab.click("Finish Quotes")
    tab.type("Finding", "One came in.")
    tab.type("Low for USB", "7")
    if each(false, true) { tab.type("Low for Delta", "8") }
    team.chief.send(team.removing_option("Delta"))
    wait(5s)
    tab.click("Save and finish")
    expect tab.has_text(css("dialog"), "changed since") and tab.count(css("dialog input")) == 2
    tab.click("Save and finish")
    expect tab.texts(css(".finished td:last-child")) == ["USB: 5–8 before, 7–8 after"]
  })
}

test "the finishing form shows the notes that it replaces, and replaces no others" {
  play(() => {
    team = team_with(5, ["Quotes"])
    _ = team.bob.send(team.noting("Delta", "Cost", "A guess"))
    tab = team.bob.open_tab(team.address("investigations"))
    tab.click("Finish Quotes")
    expect tab.texts(css(".replaced div")) == ["Evidence until now: A guess"]
    tab.type("Finding", "Both came in.")
    tab.set_network(:late_request(3s))
    tab.click("Save and finish")
    _ = team.bob.send(team.noting("USB", "Cost", "", "Haggle"))
    tab.set_network(:ok)
    wait(15s)
    expect tab.has_text(css("dialog"), "changed since")
    expect tab.texts(css(".replaced div"))
      == ["Evidence until now: A guess", "Next step until now: Haggle"]
    tab.click("Save and finish")
    expect tab.texts(css(".finished td"))[2] == "Both came in."
  })
}

// ## In the ranking

test "each row of the ranking shows its open investigation, or lets its specialist propose one" {
  play(() => {
    team = team_with(5, ["Quotes"])
    _ = team.ann.send(team.noting("Slots", "Recovery", "", "Pull the plug"))
    tab = team.ann.open_tab(team.address("standings"))
    expect tab.texts(css(".unknown button")) == [
      "Recovery for Delta",
      "Recovery for USB",
      "Recovery for Slots",
      "Cost for Slots",
      "Cost for Delta",
      "Cost for USB",
    ]
    quotes = "Quotes Approved Due Mar 8, 2027"
    expect tab.texts(css(".planned"))
      == ["Power cuts Proposed", "Field trial Proposed", "Propose", "None", quotes, quotes]

    tab.click("Propose for Recovery for Slots")
    expect tab.value("What you'll do") == "Pull the plug" and tab.is_checked("Slots, now 7–9")
    tab.type("Days", "3")
    tab.click("Propose")
    expect tab.texts(css(".planned"))[2] == "Pull the plug Proposed"
    expect team.open_one("Pull the plug").ranges(team.figures()).map(it => it.low) == [7]
  })
}

test "a proposal from one row doesn't begin with what was typed for another" {
  play(() => {
    team = planning_team()
    team.hand_over("Cost", "Ann")
    tab = team.ann.open_tab(team.address("standings"))
    tab.click("Propose for Recovery for Slots")
    tab.type("What you'll do", "Pull the plug")
    if each("cancel", "reload") == "cancel" { tab.click("Cancel") } else { tab.reload() }
    tab.click("Propose for Cost for Slots")
    expect tab.value("What you'll do") == "" and tab.is_checked("Slots, now 4–7")
  })
}
