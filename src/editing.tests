// Correcting an open investigation's wording and days.
import test_tabs { BrowserTab, css }
import server/scenarios { kill, start, wait }
import ../share/plan { Investigation, Plan, Terms }
import ./main { play }
import ./support/clients { race }
import ./support/tabs { column, suggestion_in }
import ./support/team { march, team_with }

with scenarios

test "an edit changes just its wording and days, and is in the history once" with test_tabs {
  play(() => {
    team = team_with(10, ["Quotes"])
    (figures, before) = (team.figures(), team.plan())
    _ = team.ann.send(team.editing("Power cuts", "100 power cuts", 4))
    _ = team.ann.send(team.editing("100 power cuts", "100 power cuts", 4))
    kill()
    start([])
    edited = Investigation { ..before.open[0], work: "100 power cuts", days: 4 }
    expect team.plan() == Plan { ..before, open: [edited] + before.open[1..] }
    expect team.figures() == figures
    expect team.bob.open_tab(team.address("history")).texts(css(".history p"))[..2] == [
      "Ann changed “Power cuts” (Recovery for Delta, 6 days) to “100 power cuts” (Recovery for Delta, 4 days).",
      "Chief engineer approved “Quotes” (Cost for Delta and USB, 5 days), due Mar 8, 2027.",
    ]
  })
}

test "only whoever has its criterion now edits it" {
  play(() => {
    team = team_with(6)
    if each(false, true) { team.chief.send(team.approving("Power cuts")) }
    call = team.editing("Power cuts", "Power cuts", 4)
    for other in [copy team.bob, copy team.chief] {
      expect other.send(call) fails e
        and e.message == "Recovery isn't assigned to you, and nor are its investigations."
    }

    team.hand_over("Recovery", "Bob")
    expect team.ann.send(call) fails e and e.kind is :forbidden
    _ = team.bob.send(call)
    expect team.open_one("Power cuts").days == 4
  })
}

test "an edit has 1 to 300 characters and 1 to 250 days, and a proposal needn't fit the budget" {
  play(() => {
    (team, longest) = (team_with(0), "é".repeat(300))
    call = team.editing("Power cuts", longest, 250)
    for (good, bad) in [
      (copy longest, "{longest}é"),
      (copy longest, " "),
      (copy longest, ""),
      (`"days":250`, `"days":251`),
      (`"days":250`, `"days":0`),
      (`"days":250`, `"days":1.5`),
    ] {
      expect team.ann.post(call.path, call.body.replace(good, bad)).status() == 400
    }

    expect team.ann.send(call) == Terms { work: longest, days: 250 }
  })
}

test "an approved one stays approved within the budget, and finishes with its latest days" {
  play(() => {
    team = team_with(11, ["Power cuts"])
    for (days, left) in [(4, 7), (11, 0), (8, 3)] {
      _ = team.ann.send(team.editing("Power cuts", "Power cuts", days))
      expect team.open_one("Power cuts").due == march(8) and team.plan().days_left() == left
    }

    expect team.ann.send(team.editing("Power cuts", "Far more", 13)) fails e
      and e.message == "That would leave the budget 2 days short."
    _ = team.ann.send(team.editing("Power cuts", "More cuts", 8))
    late = team.editing("More cuts", "More cuts", 1)
    _ = team.ann.send(team.finishing("More cuts", [(8, 8)]))
    expect team.ann.send(late) fails e and e.message == "That investigation isn't open any more."
    expect team.plan().finished.map(it => "{it.outline.work}, {it.outline.days}")
      == ["More cuts, 8"]
  })
}

test "an edit is refused once the wording or the days have changed, or it's cancelled" {
  play(() => {
    team = team_with(0)
    late = team.editing("Field trial", "Field trial", 7)
    (work, days) = each(("Field trial", 3), ("Field test", 5))
    _ = team.ann.send(team.editing("Field trial", work, days))
    expect team.ann.send(late) fails e and e.code == "changed_elsewhere"
    expect team.open_one(work).days == days

    later = team.editing(work, work, 7)
    team.chief.send(team.cancelling(work))
    expect team.ann.send(later) fails e and e.kind is :not_found
    expect team.open_names() == ["Power cuts", "Quotes"]
  })
}

test "an approval or a cancellation from before an edit is refused" {
  play(() => {
    team = team_with(11)
    late = each(team.approving("Power cuts"), team.cancelling("Power cuts"))
    _ = team.ann.send(team.editing("Power cuts", "Power cuts", 9))
    expect team.chief.send(late) fails e and e.code == "changed_elsewhere"
  })
}

test "an edit from before an approval keeps the approval" {
  play(() => {
    team = team_with(11)
    late = team.editing("Power cuts", "Power cuts", 9)
    team.chief.send(team.approving("Power cuts"))
    _ = team.ann.send(late)
    expect team.open_one("Power cuts").due == march(8) and team.plan().days_used() == 9
  })
}

test "of two edits that race for one investigation or the last days, exactly one is saved" {
  play(() => {
    team = team_with(13, ["Power cuts", "Quotes"])
    (rival, work) = each((copy team.ann, "Power cuts"), (copy team.bob, "Quotes"))
    (hers, theirs) = (team.editing("Power cuts", "Power cuts", 8), team.editing(work, work, 7))
    is_saved = race(team.ann, hers, rival, theirs).map(it => it.status() < 300)
    expect is_saved[0] != is_saved[1]
    expect (team.open_one("Power cuts").days == 8, team.open_one(work).days == 7)
      == (is_saved[0], is_saved[1])
  })
}

test "of an edit and a cut in the budget that race, exactly one is saved" {
  play(() => {
    team = team_with(10, ["Power cuts"])
    (longer, cut) = (team.editing("Power cuts", "Power cuts", 9), team.budgeting(7))
    _ = race(team.ann, longer, team.chief, cut)
    expect (Int(team.plan().budget), team.plan().days_used()) is (10, 9) | (7, 6)
  })
}

// ## On the page

fn save_days(tab: BrowserTab, days: Int) {
  tab.type("Days", "{days}")
  tab.click("Save")
}

test "an edited proposal keeps its place and its worth, and each screen shows it" with test_tabs {
  play(() => {
    team = team_with(10)
    tab = team.ann.open_tab(team.address("investigations"))
    expect suggestion_in(tab).starts_with("10 days, worth 210 | “Quotes” | “Field trial” |")
    tab.click("Edit Power cuts")
    expect (tab.value("What you'll do"), tab.value("Days")) == ("Power cuts", "6")
    tab.type("What you'll do", "100 power cuts")
    save_days(tab, 4)
    expect column(tab, 1, "strong") == ["100 power cuts", "Quotes", "Field trial"]
    expect column(tab, 2) == ["4", "5", "5"] and column(tab, 3) == ["150", "120", "90"]
    expect suggestion_in(tab).starts_with("9 days, worth 270 | “100 power cuts” | “Quotes” |")

    tab.click("Edit 100 power cuts")
    tab.click("Save")
    expect tab.count(css("dialog")) == 0
    tab.click("History")
    expect tab.texts(css(".history p")).count(it => it.starts_with("Ann changed “")) == 1
    tab.click("Standings")
    expect tab.texts(css(".planned"))[0] == "100 power cuts Proposed"
    choice = team.chief.open_tab("/worksheets/{team.sheet_id}/choose")
    expect (column(choice, 1, "strong")[0], column(choice, 2)[0]) == ("100 power cuts", "4")
  })
}

test "the form refuses bad days or a blank wording, and passes with its criterion" with test_tabs {
  play(() => {
    team = team_with(0)
    (before, tab) = (team.plan(), team.ann.open_tab(team.address("investigations")))
    tab.click("Edit Power cuts")
    (work, days, message) = each(
      ("Cuts", 0, "Enter a whole number of days from 1 to 250."),
      ("Cuts", 251, "Enter a whole number of days from 1 to 250."),
      (" ", 4, "Enter 1 to 300 characters."),
    )
    tab.type("What you'll do", work)
    save_days(tab, days)
    expect tab.has_text(css("dialog"), message) and team.plan() == before

    tab.click("Cancel")
    team.hand_over("Recovery", "Bob")
    wait(5s)
    expect not tab.is_visible("Edit Power cuts")
    expect team.bob.open_tab(team.address("investigations")).is_visible("Edit Power cuts")
  })
}

test "an approved one's new days show in the budget, on her first screen and once it's finished"
    with test_tabs {
  play(() => {
    team = team_with(11, ["Power cuts"])
    tab = team.ann.open_tab(team.address("investigations"))
    tab.click("Edit Power cuts")
    save_days(tab, 4)
    expect column(tab, 5)[0] == "Approved Due Mar 8, 2027"
    expect tab.texts(css(".budget dd")) == ["11 days", "4 days", "7 days"]
    tab.click("Edit Power cuts")
    expect tab.is_visible("It's approved, and the budget has 7 days left.")
    save_days(tab, 12)
    expect tab.has_text(css("dialog"), "That would leave the budget 1 day short.")
    save_days(tab, 8)
    expect tab.texts(css(".budget dd")) == ["11 days", "8 days", "3 days"]
    expect team.ann.open_tab("/").texts(css(".assignments div small"))
      == ["Recovery for Delta · 8 days · How do we update it?"]

    tab.click("Finish Power cuts")
    tab.type("Finding", "It held up.")
    tab.click("Save and finish")
    expect tab.texts(css(".finished td"))[1] == "8" and not tab.is_visible("Edit Power cuts")
  })
}

test "a second tab's save is refused, and so is one after a cancellation" with test_tabs {
  play(() => {
    team = team_with(0)
    address = team.address("investigations")
    (first, second) = (team.ann.open_tab(address), team.ann.open_tab(address))
    first.click("Edit Field trial")
    second.click("Edit Field trial")
    if each(false, true) { second.type("Days", "7") }
    save_days(first, 3)
    pause = each(0s, 5s)
    wait(pause)
    save_days(second, 7)
    expect second.has_text(css("dialog"), "changed since")
      and team.open_one("Field trial").days == 3

    first.click("Edit Field trial")
    team.chief.send(team.cancelling("Field trial"))
    wait(pause)
    save_days(first, 4)
    expect first.has_text(css("dialog"), "That investigation isn't open any more.")
    expect team.open_names() == ["Power cuts", "Quotes"]
  })
}

test "after a refusal she's shown the other change, and can save hers beside it" with test_tabs {
  play(() => {
    team = team_with(0)
    tab = team.ann.open_tab(team.address("investigations"))
    tab.click("Edit Field trial")
    _ = team.ann.send(team.editing("Field trial", "Field test", 3))
    wait(5s)
    save_days(tab, 7)
    expect tab.has_text(css("dialog"), "This changed to “3” while you were editing.")
    tab.click("Keep mine")
    tab.click("Save")
    expect tab.count(css("dialog")) == 0 and team.open_one("Field test").days == 7
  })
}

test "a chief engineer who edits her own proposal then approves it in one press" with test_tabs {
  play(() => {
    team = team_with(11)
    team.hand_over("Recovery", "chief")
    tab = team.chief.open_tab(team.address("investigations"))
    expect column(tab, 6) == ["Approve Edit Cancel", "Approve Cancel", "Approve Edit Cancel"]
    tab.click("Edit Power cuts")
    save_days(tab, 4)
    tab.type("Due date for all", "2027-03-05")
    tab.click("Approve the suggestion")
    expect team.plan().days_used() == 9
  })
}
