import test_tabs { css }
import server/scenarios
import ./main { play }
import ./support/clients { joined, signed_in }

test "only the chief engineer can load the example" with scenarios, test_tabs {
  play(() => {
    ann = joined("ann")
    expect not ann.open_tab("/").is_visible("Load an example")
    expect ann.send(Server.example.load()) fails e and e.kind is :forbidden

    tab = signed_in("chief").open_tab("/")
    tab.click("Load an example")
    expect tab.texts(css(".totals-chart .total"))
      == ["635–760", "580–820", "535–870", "495–655", "515–615"]
    expect tab.texts(css(".totals-chart .out strong")) == ["USB on site"]
    expect tab.texts(css(".unknown button"))[..3] == [
      "Recovery for Delta patches",
      "Security for Managed service",
      "Hardware cost for Managed service",
    ]

    tab.click("Investigations")
    expect tab.texts(css(".budget dd")) == ["10 days", "0 days", "10 days"]
    expect tab.texts(css(".investigations td:nth-child(3)")) == ["120", "100", "140"]
    expect tab.texts(css(".suggestion h3")) == ["10 days, worth 260"]
  })
}

test "finishing the example's power cuts replaces “It's untested.”" with scenarios, test_tabs {
  play(() => {
    tab = signed_in("chief").open_tab("/")
    tab.click("Load an example")
    tab.click("Investigations")
    tab.type("Due date for all", "2027-03-05")
    tab.click("Approve the suggestion")
    tab.click("Finish Cut the power during 200 patches.")
    expect tab.is_visible(
      "The finding becomes the evidence of every score below, and their next steps are cleared."
    )
    tab.type("Finding", "All 200 recovered.")
    tab.type("Low for Delta patches", "7")
    tab.click("Save and finish")
    tab.click("Scores")
    tab.click("Recovery for Delta patches: 7–8")
    expect (tab.value("Evidence"), tab.value("What would narrow it")) == ("All 200 recovered.", "")
  })
}
