import calls { Edit }
import test_tabs
import server/scenarios { anonymous, checkpoint }
import ./account
import ./example
import ./main { play }
import ./reset
import ./support/clients { id_of, invited, mailed_code, race, signed_in }
import ./support/tabs { entry, scored_by }
import ./support/team { planning_team }
import ./worksheets

test "a chief engineer invites another, demotes them, and disables them" with scenarios, test_tabs {
  play(() => {
    (office, since) = (signed_in("chief").open_tab("/"), checkpoint())
    office.click("People")
    office.click("Invite someone")
    office.type("Their name", "ann")
    office.type("Their email", "ann@example.com")
    office.type("Their role", "chief")
    office.click("Invite")
    anonymous().send(Server.reset.set_password(mailed_code("ann", since), "a-password"))

    ann = signed_in("ann")
    expect ann.send(Server.people.list()).size == 2
    office.click("Change ann@example.com")
    office.click("Make specialist")
    expect ann.send(Server.people.list()) fails e and e.kind is :forbidden
    office.click("Change ann@example.com")
    office.click("Disable")
    expect ann.send(Server.people.list()) fails e and e.kind is :signed_out
  })
}

test "a specialist can't invite anyone, give a role or disable an account" with scenarios {
  play(() => {
    ((ann, ann_id), (_, bob_id)) = (invited("ann"), invited("bob"))
    for call in [
      Server.people.invite("cy", "cy@example.com", :specialist),
      Server.people.set_role(ann_id, :chief),
      Server.people.set_disabled(bob_id, true),
    ] {
      expect ann.send(call) fails e and e.kind is :forbidden
    }
  })
}

test "a chief engineer can disable another, even the first, but not themselves" with scenarios {
  play(() => {
    ((ann, ann_id), first) = (invited("ann", :chief), signed_in("chief"))
    ann.send(Server.people.set_disabled(id_of(ann, "chief"), true))
    expect first.send(Server.people.list()) fails e and e.kind is :signed_out
    expect ann.send(Server.people.set_disabled(ann_id, true)) fails e and e.kind is :forbidden
  })
}

test "of two chief engineers who remove each other at once, one is left" with scenarios {
  play(() => {
    ((ann, ann_id), first) = (invited("ann", :chief), signed_in("chief"))
    first_id = id_of(ann, "chief")
    (hers, theirs) = each(
      (Server.people.set_role(first_id, :specialist), Server.people.set_role(ann_id, :specialist)),
      (Server.people.set_disabled(first_id, true), Server.people.set_disabled(ann_id, true)),
    )
    expect race(ann, hers, first, theirs).count(it => it.status() == 200) == 1
    expect [ann, first].count(it => it.post_call(Server.people.list()).status() == 200) == 1
  })
}

test "nobody is invited under someone else's name" with scenarios, test_tabs {
  play(() => {
    (_, tab) = (invited("Ann"), signed_in("chief").open_tab("/people"))
    tab.click("Invite someone")
    tab.type("Their name", "ann")
    tab.type("Their email", "another-ann@example.com")
    tab.click("Invite")
    expect tab.is_visible("Someone else has that name.")
    expect signed_in("chief").send(Server.people.list()).size == 2
  })
}

test "an invitation can be sent again under its name, or withdrawn and sent to another address"
    with scenarios {
  play(() => {
    chief = signed_in("chief")
    for _ in 0..2 {
      chief.send(Server.people.invite("Ann", "typo@example.com", :specialist))
    }

    chief.send(Server.people.withdraw(id_of(chief, "typo")))
    _ = invited("Ann")
    id = chief.send(Server.example.load())
    expect chief.send(Server.worksheets.one(id)).names.values() == ["Chief engineer", "Ann"]
  })
}

test "someone who has left keeps her name, since her scores are shown under it" with scenarios {
  play(() => {
    (chief, (_, ann_id)) = (signed_in("chief"), invited("Ann"))
    chief.send(Server.people.set_disabled(ann_id, true))
    expect chief.send(Server.people.invite("Ann", "new@example.com", :specialist)) fails e
      and e.message == "Someone else has that name."
  })
}

test "of an invitation and a change of name that race for one name, exactly one is saved"
    with scenarios {
  play(() => {
    (chief, (ann, _)) = (signed_in("chief"), invited("Ann"))
    inviting = Server.people.invite("Bob", "bob@example.com", :specialist)
    renaming = Server.account.rename(Edit.of("Ann", "Bob"))
    statuses = race(chief, inviting, ann, renaming).map(it => it.status())
    expect statuses.sorted() == [200, 400]
    expect chief.send(Server.people.list()).count(it => it.name == "Bob") == 1
  })
}

test "a chief engineer who is added by a new ADMIN_EMAIL has a name of her own" with scenarios {
  play(() => {
    scenarios.kill()
    scenarios.start(["ADMIN_EMAIL=second@example.com"])
    everyone = signed_in("second").send(Server.people.list())
    expect everyone.map(it => copy it.name) == ["Chief engineer", "Chief engineer 2"]
  })
}

test "a worksheet names someone whose invitation was withdrawn, until her name is given again"
    with scenarios, test_tabs {
  play(() => {
    team = planning_team()
    team.chief.send(Server.people.invite("Cy", "typo@example.com", :specialist))
    team.hand_over("Cost", "typo")
    team.chief.send(Server.people.withdraw(id_of(team.chief, "typo")))
    expect scored_by(team) == ["Ann", "Cy Has left"]

    _ = invited("Cy")
    expect scored_by(team) == ["Ann", "Someone who has left Has left"]
    expect entry(team) == ["Chief engineer changed Cost: assigned to Someone who has left."]
  })
}
