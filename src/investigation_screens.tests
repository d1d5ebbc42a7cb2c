// What the Investigations tab shows, compared with answers that were worked out by hand.
import test_tabs { BrowserTab, css }
import server/scenarios { becomes_true, wait }
import ./budget { approving, march, team_with }
import ./investigations { hand_over, open_names, planning_team }
import ./main { play }
import ./scores { new_team }

with scenarios, test_tabs

// The texts in one column of the open investigations, where the first is 1.
pub fn column(tab: BrowserTab, number: Int, part: Str = "") -> List<Text> {
  tab.texts(css(".investigations td:nth-child({number}) {part}"))
}

test "everyone sees each investigation's worth and what it could rule out, and her own buttons" {
  play(() => {
    team = planning_team()
    (client, buttons) = each(
      (copy team.ann, "Withdraw||Withdraw"),
      (copy team.bo, "|Withdraw|"),
      (copy team.chief, "Cancel|Cancel|Cancel"),
    )
    tab = client.open_tab(team.address("investigations"))
    expect column(tab, 1, "strong") == ["Power cuts", "Quotes", "Field trial"]
    expect column(tab, 1, "small")
      == ["Recovery for Delta · Ann", "Cost for Delta and USB · Bob", "Recovery for USB · Ann"]
    expect column(tab, 2) == ["6", "5", "5"] and column(tab, 3) == ["150", "120", "90"]
    expect column(tab, 4) == ["Delta and USB", "USB", "USB"]
    expect column(tab, 5) == ["Proposed", "Proposed", "Proposed"]
    expect column(tab, 6).join("|") == buttons
    expect tab.is_visible("Propose an investigation") == buttons.contains("Withdraw")
  })
}

test "a specialist withdraws a proposal, and proposes another for the scores that are free" {
  play(() => {
    team = planning_team()
    hand_over(team, "Cost", "Ann")
    tab = team.ann.open_tab(team.address("investigations"))
    tab.click("Withdraw Quotes")
    tab.click("Withdraw it")
    tab.click("Propose an investigation")
    expect tab.texts(css("fieldset label")) == ["Slots, now 7–9"]
    expect tab.is_visible("Delta is already in an open investigation.")
    tab.type("Criterion", "Cost")
    tab.type("What you'll do", "Ask around")
    tab.type("Days", "2")
    tab.click("Propose")
    expect tab.has_text(css("dialog"), "Pick one or more options.")
    tab.click("USB, now 5–8")
    tab.click("Slots, now 4–7")
    tab.click("Propose")
    expect tab.count(css("dialog")) == 0
    expect open_names(team) == ["Power cuts", "Field trial", "Ask around"]
    expect column(tab, 1, "small")[2] == "Cost for Slots and USB · Ann"
    expect (column(tab, 2)[2], column(tab, 3)[2]) == ("2", "120")
  })
}

test "an approved one is overdue after its day in UTC, and the chief engineer cancels it" {
  play(() => {
    team = team_with(6)
    team.chief.send(approving(team, "Power cuts", march(1)))
    wait(14h + 58m)
    tab = team.chief.open_tab(team.address("investigations"))
    expect column(tab, 5, ".badge") == ["Approved", "Proposed", "Proposed"]
    expect column(tab, 5, "small") == ["Due Mar 1, 2027"]
    expect becomes_true(3m, () => column(tab, 5, ".badge")[0] == "Overdue")
    tab.click("Cancel Power cuts")
    tab.click("Cancel it")
    expect column(tab, 1, "strong") == ["Quotes", "Field trial"]
  })
}

test "a worksheet starts with no investigations" {
  play(() => {
    team = new_team()
    expect team.ann.open_tab(team.address("investigations")).is_visible("There are none.")
  })
}
