import test_tabs { css }
import server/scenarios
import ./account { joined, signed_in }
import ./main { play }

with scenarios

test "the chief engineer starts worksheets, and a specialist sees the newest first" with test_tabs {
  play(() => {
    (chief, ann) = (signed_in("chief").open_tab("/"), joined("ann").open_tab("/"))
    expect ann.is_visible("There are no worksheets yet.")
    for question in ["Which radio?", "Which battery?"] {
      chief.visit("/")
      chief.click("New worksheet")
      chief.type("Question", question)
      chief.click("Start")
    }

    ann.reload()
    expect ann.texts(css(".card h3")) == ["Which battery?", "Which radio?"]
  })
}

test "a specialist can't start a worksheet" with test_tabs {
  play(() => {
    ann = joined("ann")
    expect not ann.open_tab("/").is_visible("New worksheet")
    expect ann.send(Server.worksheets.start(Topic { question: "Which radio?" })) fails e
      and e.message == "Only the chief engineer can do that."
  })
}
