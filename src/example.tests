import test_tabs { css }
import server/scenarios
import ./account { joined, signed_in }
import ./main { play }

test "only the chief engineer can load the example" with scenarios, test_tabs {
  play(() => {
    ann = joined("ann")
    expect not ann.open_tab("/").is_visible("Load an example")
    expect ann.send(Server.example.load()) fails e and e.kind is :forbidden

    tab = signed_in("chief").open_tab("/")
    tab.click("Load an example")
    expect tab.texts(css(".totals-chart .total"))
      == ["635–760", "580–820", "535–870", "495–655", "515–615"]
    expect tab.texts(css(".totals-chart .out strong")) == ["USB on site"]
    expect tab.texts(css(".unknown button"))[..3] == [
      "Recovery for Delta patches",
      "Security for Managed service",
      "Hardware cost for Managed service",
    ]

    tab.click("Investigations")
    expect tab.texts(css(".budget dd")) == ["10 days", "0 days", "10 days"]
    expect tab.texts(css(".investigations td:nth-child(3)")) == ["120", "100", "140"]
    expect tab.texts(css(".suggestion h3")) == ["10 days, worth 260"]
  })
}
