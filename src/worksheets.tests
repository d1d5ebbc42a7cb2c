import test_tabs { css }
import server/scenarios { TestClient }
import ./account { joined, signed_in }
import ./main { play }

with scenarios

// Starts an empty worksheet, and returns its id.
pub fn new_sheet(chief: TestClient) -> Text {
  chief.send(Server.worksheets.start(Topic { question: "Which radio?" }))
}

test "the chief engineer starts worksheets, and a specialist sees the newest first" with test_tabs {
  play(() => {
    (chief, ann) = (signed_in("chief").open_tab("/"), joined("ann").open_tab("/"))
    expect ann.is_visible("There are no worksheets yet.")
    for question in ["Which radio?", "Which battery?"] {
      chief.visit("/")
      chief.click("New worksheet")
      chief.type("Question", question)
      chief.click("Start")
    }

    ann.reload()
    expect ann.texts(css(".card h3")) == ["Which battery?", "Which radio?"]
  })
}

test "a specialist can't start a worksheet" with test_tabs {
  play(() => {
    ann = joined("ann")
    expect not ann.open_tab("/").is_visible("New worksheet")
    expect ann.send(Server.worksheets.start(Topic { question: "Which radio?" })) fails e
      and e.message == "Only the chief engineer can do that."
  })
}

test "an edit of the question doesn't overwrite another unseen" with test_tabs {
  play(() => {
    chief = signed_in("chief")
    address = "/worksheets/{new_sheet(chief)}"
    (laptop, phone) = (chief.open_tab(address), chief.open_tab(address, browser: "phone"))
    laptop.click("Edit question")
    phone.click("Edit question")
    laptop.type("Question", "Which modem?")
    phone.type("Question", "Which antenna?")
    laptop.click("Save")
    phone.click("Save")
    expect phone.has_text(css("dialog"), "This changed to “Which modem?” while you were editing")
    expect laptop.texts(css("h1")) == ["Which modem?"]
  })
}

test "an address with no worksheet says so" with test_tabs {
  play(() => {
    tab = joined("ann").open_tab("/worksheets/nothing")
    expect tab.is_visible("There's no such worksheet. It may have been deleted.")
  })
}
