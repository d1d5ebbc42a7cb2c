import test_tabs { css }
import server/scenarios
import ./main { play }
import ./support/clients { race }
import ./support/team { planning_team }

with scenarios

test "only a criterion's specialist proposes or withdraws, and only a chief engineer cancels" {
  play(() => {
    team = planning_team()
    for other in [copy team.bob, copy team.chief] {
      expect other.send(team.proposing("Bench", "Recovery", ["Slots"], 1)) fails e
        and e.message == "Recovery isn't assigned to you, and nor are its investigations."
      expect other.send(team.withdrawing("Power cuts")) fails e and e.kind is :forbidden
    }

    expect team.ann.send(team.cancelling("Power cuts")) fails e and e.kind is :forbidden
    expect team.open_names() == ["Power cuts", "Quotes", "Field trial"]
  })
}

test "a score is in one open investigation, until that's withdrawn or cancelled" {
  play(() => {
    team = planning_team()
    another = team.proposing("Bench", "Recovery", ["Delta", "Slots", "Delta"], 1)
    expect team.ann.send(another) fails e and e.message == "“Power cuts” already covers Delta."
    (client, closing) = each(
      (copy team.ann, team.withdrawing("Power cuts")),
      (copy team.chief, team.cancelling("Power cuts")),
    )
    client.send(closing)
    expect client.send(closing) fails e and e.message == "That investigation isn't open any more."
    _ = team.ann.send(another)
    expect team.open_names() == ["Quotes", "Field trial", "Bench"]
    expect team.open_one("Bench").outline(team.figures()).options == ["Slots", "Delta"]
  })
}

test "of two proposals for one score that race, exactly one is saved" {
  play(() => {
    team = planning_team()
    call = team.proposing("Bench", "Recovery", ["Slots"], 1)
    statuses = race(team.ann, call, team.ann, call).map(it => it.status())
    expect statuses.sorted() == [200, 400] and team.open_names().size == 4
  })
}

test "a proposal has 1 to 300 characters, 1 to 250 whole days, and options that exist" {
  play(() => {
    team = planning_team()
    longest = "é".repeat(300)
    call = team.proposing(longest, "Recovery", ["Slots"], 250)
    slots_id = team.option_id("Slots")
    for (good, bad, status) in [
      (copy longest, "{longest}é", 400),
      (copy longest, " ", 400),
      (`"days":250`, `"days":251`, 400),
      (`"days":250`, `"days":0`, 400),
      (`"days":250`, `"days":1.5`, 400),
      ("\"{slots_id}\"", "", 400),
      (copy slots_id, "pigeons", 404),
    ] {
      expect team.ann.post(call.path, call.body.replace(good, bad)).status() == status
    }

    _ = team.ann.send(call)
  })
}

test "a proposal passes with its criterion" {
  play(() => {
    team = planning_team()
    team.hand_over("Cost", "Ann")
    expect team.bob.send(team.withdrawing("Quotes")) fails e and e.kind is :forbidden
    team.ann.send(team.withdrawing("Quotes"))
  })
}

test "a removal cancels what's left covering nothing, and the history has each step"
    with test_tabs {
  play(() => {
    team = planning_team()
    late = team.cancelling("Quotes")
    team.chief.send(team.removing_option("USB"))
    expect team.open_names() == ["Power cuts", "Quotes"]
    expect team.chief.send(late) fails e and e.code == "changed_elsewhere"
    team.chief.send(team.removing_criterion("Cost"))
    team.ann.send(team.withdrawing("Power cuts"))
    _ = team.ann.send(team.proposing("Bench", "Recovery", ["Slots"], 1))
    team.chief.send(team.cancelling("Bench"))
    expect team.open_names().is_empty()

    tab = team.bob.open_tab(team.address("history"))
    expect tab.texts(css(".history p"))[..7] == [
      "Chief engineer cancelled “Bench” (Recovery for Slots, 1 day).",
      "Ann proposed “Bench” (Recovery for Slots, 1 day).",
      "Ann withdrew “Power cuts” (Recovery for Delta, 6 days).",
      "Chief engineer removed the criterion Cost.",
      "Chief engineer removed the option USB.",
      "Ann proposed “Field trial” (Recovery for USB, 5 days).",
      "Bob proposed “Quotes” (Cost for Delta and USB, 5 days).",
    ]
    expect tab.texts(css(".history small")) == [
      "This cancelled “Quotes” (Cost for Delta, 5 days).",
      "This cancelled “Field trial” (Recovery for USB, 5 days).",
    ]
  })
}

test "the chief engineer is told how many investigations a removal would cancel" with test_tabs {
  play(() => {
    team = planning_team()
    tab = team.chief.open_tab(team.address("setup"))
    (name, warning) = each(
      ("Slots", "Its 2 scores will be removed too."),
      ("USB", "Its 2 scores will be removed too. This cancels 1 open investigation."),
      ("Recovery", "Its 3 scores will be removed too. This cancels 2 open investigations."),
    )
    tab.click("Remove {name}")
    expect tab.is_visible(warning)
  })
}

test "a proposal can't turn its own days backward" with test_tabs {
  play(() => {
    team = planning_team()
    _ = team.ann.send(team.proposing("Bench\u{2069}\u{202e}", "Recovery", ["Slots"], 91))
    expect team.chief.open_tab(team.address("history")).texts(css(".history p"))[0]
      == "Ann proposed “Bench” (Recovery for Slots, 91 days)."
  })
}
