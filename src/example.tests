import test_tabs { BrowserTab, css }
import server/scenarios
import ./main { play }
import ./support/clients { joined, sign_in_by_form, signed_in }
import ./support/tabs { suggestion_in }

test "only the chief engineer can load the example" with scenarios, test_tabs {
  play(() => {
    ann = joined("ann")
    expect not ann.open_tab("/").is_visible("Load an example")
    expect ann.send(Server.example.load()) fails e and e.kind is :forbidden

    tab = signed_in("chief").open_tab("/")
    tab.click("Load an example")
    expect tab.texts(css(".totals-chart .total"))
      == ["635–760", "580–820", "535–870", "495–655", "515–615"]
    expect tab.texts(css(".totals-chart .out strong")) == ["USB on site"]
    expect tab.texts(css(".unknown button"))[..3] == [
      "Recovery for Delta patches",
      "Security for Managed service",
      "Hardware cost for Managed service",
    ]

    tab.click("Investigations")
    expect tab.texts(css(".budget dd")) == ["10 days", "0 days", "10 days"]
    expect tab.texts(css(".investigations td:nth-child(3)")) == ["120", "100", "140"]
    expect tab.texts(css(".suggestion h3")) == ["10 days, worth 260"]
  })
}

test "finishing the example's power cuts replaces “It's untested.”" with scenarios, test_tabs {
  play(() => {
    tab = signed_in("chief").open_tab("/")
    tab.click("Load an example")
    tab.click("Investigations")
    tab.type("Due date for all", "2027-03-05")
    tab.click("Approve the suggestion")
    tab.click("Finish Cut the power during 200 patches.")
    expect tab.is_visible(
      "The finding becomes the evidence of every score below, and their next steps are cleared."
    )
    tab.type("Finding", "All 200 recovered.")
    tab.type("Low for Delta patches", "7")
    tab.click("Save and finish")
    tab.click("Scores")
    tab.click("Recovery for Delta patches: 7–8")
    expect (tab.value("Evidence"), tab.value("What would narrow it")) == ("All 200 recovered.", "")
  })
}

test "the example in README.md goes as it says" with scenarios, test_tabs {
  play(() => {
    tab = test_tabs.open_tab("/")
    sign_in_by_form(tab, "chief", "a-password")
    tab.click("Load an example")
    expect standings_in(tab) == [
      "A/B images 635–760",
      "Delta patches 580–820",
      "Managed service 535–870",
      "Installer's app 495–655",
      "USB on site 515–615",
    ]
    expect tab.texts(css(".totals-chart .out strong")) == ["USB on site"]
    expect tab.texts(css(".unknown button"))[0] == "Recovery for Delta patches"
    expect tab.texts(css(".width"))[0] == "30 × (8 − 4) = 120"

    tab.click("Investigations")
    expect suggestion_in(tab)
      .starts_with("10 days, worth 260 | “Cut the power during 200 patches.” | “Get quotes")
    tab.type("Due date for all", "2027-03-05")
    tab.click("Approve the suggestion")
    tab.click("Finish Cut the power during 200 patches.")
    tab.type("Finding", "All 200 recovered.")
    tab.type("Low for Delta patches", "7")
    tab.click("Save and finish")

    tab.click("Standings")
    expect standings_in(tab)[0] == "Delta patches 670–820"
    expect tab.texts(css(".totals-chart .out strong")) == ["USB on site", "Installer's app"]
    expect tab.is_visible("3 of 5 options are still in the running.")

    tab.click("Make the final choice")
    expect tab.is_visible("14 unknowns could still change the winner.")
    tab.click("Delta patches")
    tab.type("Why", "It has the best worst case.")
    tab.click("Choose and freeze")
    expect tab.is_visible("We chose Delta patches")
  })
}

fn standings_in(tab: BrowserTab) -> List<Text> {
  (names, totals) = (tab.texts(css(".totals-chart strong")), tab.texts(css(".totals-chart .total")))
  List.filled_by(names.size, i => "{names[i]} {totals[i]}")
}
