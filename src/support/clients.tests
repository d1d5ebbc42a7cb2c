// The people in a scene. Each is a client, with the address NAME@example.com.
//
// `Server.FILE.NAME(…)` makes the call that the page would. A client's `send` sends it and returns
// the result, or fails as it would on the page. `post_call` returns the whole reply.
import calls { ExportCall }
import tasks
import test_tabs { BrowserTab }
import server/scenarios {
  Checkpoint, Reply, TestClient, anonymous, as_user, becomes_true, checkpoint, last_as_reply,
}
import ../account
import ../people
import ../reset
import ../roles { Role }

// The settings in `play` add a chief engineer, who is `signed_in("chief")`.
pub fn signed_in(name: Str) -> TestClient {
  signing_in = Server.account.sign_in("{name}@example.com", "a-password")
  as_user(name).with_login(anonymous().post_call(signing_in))
}

// Returns someone whom the chief engineer has invited, and their account's id.
pub fn invited(name: Str, role: Role = :specialist) -> (TestClient, Text) {
  (chief, since) = (signed_in("chief"), checkpoint())
  chief.send(Server.people.invite(name, "{name.lower_ascii()}@example.com", role))
  anonymous().send(Server.reset.set_password(mailed_code(name, since), "a-password"))
  (signed_in(name), id_of(chief, name))
}

// Returns a new specialist, for a scene that doesn't need her id.
pub fn joined(name: Str) -> TestClient { invited(name).0 }

pub fn id_of(chief: TestClient, name: Str) -> Text {
  everyone = chief.send(Server.people.list())
  address = "{name.lower_ascii()}@example.com"
  copy (everyone.first_where(it => it.email == address) else panic("not listed")).id
}

// Returns the code in the newest mail to them, which starts with a link that ends in it.
pub fn mailed_code(name: Str, since: Checkpoint) -> Text {
  to_them: Text = "MAIL {name.lower_ascii()}@example.com"
  expect becomes_true(20s, () => not since.outgoing_calls(to_them).is_empty())
  link = copy last_as_reply(since.outgoing_calls(to_them)).body.lines()[0]
  Text(link.cut('#').1 else panic("the mail has no link"))
}

pub fn sign_in_by_form(tab: BrowserTab, name: Str, password: Str) {
  tab.type("Email", "{name}@example.com")
  tab.type("Password", password)
  tab.click("Sign in")
}

// Has two clients each send a call at once, and returns their replies in this order. The scene is
// run again for each order of the server's tasks that's tried.
pub fn race<A: Owned, B: Owned>(
  first: TestClient,
  first_call: ExportCall<A>,
  second: TestClient,
  second_call: ExportCall<B>,
) -> List<Reply> {
  simulate(only: [], () => tasks.map_index(2, i => {
    if i == 0 { first.post_call(first_call) } else { second.post_call(second_call) }
  }))
}
