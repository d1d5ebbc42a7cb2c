import calls { Edit, Seen }
import server/access_test { Customer }
import server/scenarios { TestClient, anonymous }
import server/two_worlds
import ../share/figures { Cell, Criterion, Estimate, Option }
import ./account { joined, signed_in }
import ./main { play }
import ./people { invited }
import ./worksheet { Basis, Topic }
import ./worksheets
import ./options
import ./choice
import ./criteria
import ./scores
import ./example

// This fails if a visitor or someone who has left can use an export, or if a specialist can use one
// that's only for a chief engineer. It finds each export by itself. The whole team works on the
// same worksheets, so nothing is kept apart between specialists.
test "each route lets in just the people that it's for" with scenarios {
  set_time_limit(5m)
  access_test.run(play, set_up_users, [:shared("/*")])
}

// This plays a scene twice, changing only a secret, and fails if any route then sends an outsider
// something different.
test "only a chief engineer can tell what someone's email address is" with scenarios {
  set_time_limit(5m)
  two_worlds.run(play, worlds => {
    (chief, (bo, _)) = (signed_in("chief"), invited("bo"))
    _ = worlds.secretly_either(
      owner: chief,
      outsiders: [bo, anonymous()],
      () => chief.post_call(Server.people.invite("Ann", "ann@example.com", :specialist)),
      () => chief.post_call(Server.people.invite("Ann", "amy@example.com", :specialist)),
    )
  })
}

// The visitor would try the password that the scene signs in with, and so stop being a visitor.
// Each sign-in gets a random token, which differs between the two runs.
test "a visitor can't tell that there's a worksheet" with scenarios {
  set_time_limit(5m)
  two_worlds.run(
    play,
    worlds => {
      chief = signed_in("chief")
      _ = worlds.secretly(
        owner: chief,
        outsiders: [anonymous()],
        () => chief.post_call(Server.worksheets.start(Topic { question: "Which radio?" })),
      )
    },
    except: ["POST /_calls/account/sign_in"],
  )
}

// What a specialist may use follows `except`, so that a route that's added later is refused too.
const only_for_chiefs = """
  /_calls/* except /_calls/account/* /_calls/reset/* /_calls/sign_out /_calls/overview/list
  /_calls/session /_calls/history/page /_calls/scores/set /_calls/worksheets/one
  """

// This is called for each of two users, on one server. If the test can't make an export work, it
// prints a line to add here, and a release waits for that.
fn set_up_users(name: Str) -> Customer {
  ((user, user_id), signed_out, chief) = (invited(name), joined("old-{name}"), signed_in("chief"))
  expect signed_out.post("/_calls/sign_out", "").status() == 204
  (leaver, leaver_id) = invited("left-{name}", :chief)
  use_a_worksheet(name, chief, user, user_id)
  Customer {
    people: [user],
    staff: [copy chief],
    staff_only: [only_for_chiefs],
    refused: [(signed_out, "/_calls/account/me /_calls/worksheets/*")],
    leavers: [(leaver, chief.new_call(Server.people.set_disabled(leaver_id, true)))],
  }
}

// The test learns from these calls how to make the ones whose arguments have to agree.
fn use_a_worksheet(name: Str, chief: TestClient, specialist: TestClient, specialist_id: Text) {
  topic = Topic { question: "Which radio, {name}?" }
  id = chief.send(Server.worksheets.start(topic))
  _ = chief.send(Server.worksheets.set_topic(id, Edit.of(topic, topic)))
  option_id = chief.send(Server.options.add(id, Option { name: "LoRa" }))
  cost = Criterion { name: "Cost", weight: 1, specialist_id }
  cell = Cell { option_id, criterion_id: chief.send(Server.criteria.add(id, cost)) }
  _ = specialist.send(Server.scores.set(id, cell, Edit.of(Estimate {}, Estimate {})))
  _ = specialist.send(Server.worksheets.one(id))

  spare_id = chief.send(Server.worksheets.start(topic, id))
  spare = chief.send(Server.worksheets.one(spare_id))
  chief.send(Server.worksheets.delete(spare_id, Seen.of(Basis { topic, figures: spare.figures })))

  example_id = chief.send(Server.example.load())
  example = chief.send(Server.worksheets.one(example_id))
  basis = Basis { topic: example.topic, figures: example.figures }
  chief.send(Server.choice.make(example_id, Seen.of(basis), "slots", "It's safest."))
}
