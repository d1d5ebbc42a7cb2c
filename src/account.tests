import test_tabs { open_tab }
import server/scenarios { anonymous }
import ./main { play }
import ./people
import ./support/clients { joined, sign_in_by_form, signed_in }

test "signing in takes the right password, which its owner can change" with scenarios, test_tabs {
  play(() => {
    (_, tab) = (joined("ann"), open_tab("/"))
    sign_in_by_form(tab, "ann", "a-wrong-one")
    expect tab.is_visible("Those details don't match an account.")
    sign_in_by_form(tab, "ann", "a-password")
    tab.visit("/account")
    tab.type("Current password", "a-password")
    tab.type("New password", "another-password")
    tab.click("Change password")
    expect tab.is_visible("Your password has been changed.")
  })
}

test "nobody joins without an invitation" with scenarios {
  play(() => {
    code = each(none, some(""), some("123456"))
    reply = anonymous().post_call(Server.account.join("bob", "bob@example.com", "a-password", code))
    expect reply.status() == 403 and reply.text_at("message") == "You need an invitation to join."
    expect anonymous().send(Server.account.sign_in("bob@example.com", "a-password")) fails _
  })
}

test "people can change their own name, but not to someone else's" with scenarios, test_tabs {
  play(() => {
    tab = joined("ann").open_tab("/account")
    tab.type("Name", "chief  Engineer")
    tab.click("Change name")
    expect tab.is_visible("Someone else has that name.")
    tab.type("Name", "Ann Okafor")
    tab.click("Change name")
    expect tab.has_text(test_tabs.css(".shell > header"), "Ann Okafor")
  })
}

test "a no-break space doesn't let a specialist pass for the chief engineer" with scenarios {
  play(() => {
    renaming = Server.account.rename(Edit.of("ann", "Chief\u{a0}engineer"))
    expect joined("ann").send(renaming) fails e and e.message == "Someone else has that name."
  })
}

// The first reads "Chief engineer", and turns the rest of her lines in the history backward.
test "a name can't be invisible, or change the direction of what follows it" with scenarios {
  play(() => {
    name = each("\u{202e}reenigne feihC", "Ann\u{2067}", "\u{200e}", "\u{3164}")
    refusal = "That name has a hidden character in it. Try typing it out."
    expect joined("ann").send(Server.account.rename(Edit.of("ann", name))) fails e
      and e.message == refusal
    expect signed_in("chief")
        .send(Server.people.invite(name, "bob@example.com", :specialist)) fails e
      and e.message == refusal
  })
}

test "a name can be in any script, with the spaces and joiners that it needs" with scenarios {
  play(() => {
    ann = joined("ann")
    var was: UserName = "ann"
    for name in ["Zoe\u{308} O'Neil ", "山田\u{3000}花子", "דנה לוי", "علی\u{200c}رضا"] {
      was = ann.send(Server.account.rename(Edit.of(was, name)))
      expect was == name
    }
  })
}
