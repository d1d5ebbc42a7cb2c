import calls { Edit, Seen }
import server/access_test { Customer }
import server/scenarios { TestClient, anonymous, checkpoint }
import server/two_worlds
import ../share/figures { Cell, Criterion, Estimate, Option }
import ../share/plan { Budget, Terms }
import ./budget
import ./choice
import ./criteria
import ./example
import ./finishing
import ./investigations { Proposal }
import ./main { play }
import ./options
import ./people
import ./reset
import ./scores
import ./support/clients { invited, joined, mailed_code, signed_in }
import ./support/team { march, new_sheet }
import ./worksheet { Basis, Topic }
import ./worksheets

// This fails if a visitor or someone who has left can use an export, or if a specialist can use one
// that's only for a chief engineer. It finds each export by itself. The whole team works on the
// same worksheets, so nothing is kept apart between specialists.
test "each route lets in just the people that it's for" with scenarios {
  set_time_limit(5m)
  access_test.run(play, set_up_users, [:shared("/*")])
}

// This plays a scene twice, changing only a secret, and fails if any route then sends an outsider
// something different.
test "only a chief engineer can tell what someone's email address is" with scenarios {
  set_time_limit(5m)
  two_worlds.run(play, worlds => {
    (chief, (bob, bob_id)) = (signed_in("chief"), invited("bob"))
    _ = worlds.secretly_either(
      owner: chief,
      outsiders: [bob, anonymous()],
      () => chief.post_call(Server.people.invite("Ann", "ann@example.com", :specialist)),
      () => chief.post_call(Server.people.invite("Ann", "amy@example.com", :specialist)),
    )

    // Ann is given a criterion, since a refusal to score it is what might name her.
    ann = chief.send(Server.people.list()).first_where(it => it.name == "Ann") else never
    id = new_sheet(chief)
    option_id = chief.send(Server.options.add(id, Option { name: "LoRa" }))
    for (name, specialist_id) in [("Cost", copy ann.id), ("Range", copy bob_id)] {
      criterion = Criterion { name, weight: 1, specialist_id }
      cell = Cell { option_id, criterion_id: chief.send(Server.criteria.add(id, criterion)) }
      scoring = Server.scores.set(id, cell, Edit.of(Estimate {}, Estimate { low: 3, high: 7 }))
      expect anonymous().send(scoring) fails e and e.kind is :signed_out
      if name == "Cost" {
        expect bob.send(scoring) fails e and e.kind is :forbidden
      } else {
        _ = bob.send(scoring)
        expect bob.send(scoring) fails e and e.code == "changed_elsewhere"
      }
    }

    sheet = bob.send(Server.worksheets.one(id))
    seen = Seen.of(Basis { topic: sheet.topic, figures: sheet.figures })
    choosing = Server.choice.make(id, seen, option_id, "It's mine.")
    expect anonymous().send(choosing) fails e and e.kind is :signed_out
    expect bob.send(choosing) fails e and e.kind is :forbidden
    approving = Server.budget.approve_suggestion(id, Seen.of(Map<Text, Terms>()), march(31))
    expect anonymous().send(approving) fails e and e.kind is :signed_out
    expect bob.send(approving) fails e and e.kind is :forbidden
  })
}

// The visitor would try the password that the scene signs in with, and so stop being a visitor.
// Each sign-in gets a random token, which differs between the two runs.
test "a visitor can't tell that there's a worksheet" with scenarios {
  set_time_limit(5m)
  two_worlds.run(
    play,
    worlds => {
      (chief, since) = (signed_in("chief"), checkpoint())
      chief.send(Server.people.invite("Ann", "ann@example.com", :specialist))
      code = mailed_code("ann", since)
      _ = worlds.secretly(
        owner: chief,
        outsiders: [anonymous()],
        () => chief.post_call(Server.worksheets.start(Topic { question: "Which radio?" })),
      )

      // Choosing a password doesn't sign anyone in.
      anonymous().send(Server.reset.set_password(code, "a-password"))
    },
    except: ["POST /_calls/account/sign_in"],
  )
}

// What a specialist may use follows `except`, so that a route that's added later is refused too.
const only_for_chiefs = """
  /_calls/* except /_calls/account/* /_calls/reset/* /_calls/sign_out /_calls/overview/list
  /_calls/session /_calls/history/page /_calls/scores/set /_calls/worksheets/one
  /_calls/investigations/propose /_calls/investigations/withdraw /_calls/finishing/finish
  /_calls/investigations/today /_calls/investigations/update
  """

// `leavers` may use whatever is shared, which here is everything. So someone who has been disabled
// is listed as refused too.
const only_for_the_team = """
  /_calls/* except /_calls/account/join /_calls/account/sign_in /_calls/reset/* /_calls/sign_out
  /_calls/session
  """

// This is called for each of two users, on one server. If the test can't make an export work, it
// prints a line to add here, and a release waits for that.
fn set_up_users(name: Str) -> Customer {
  ((user, user_id), signed_out, chief) = (invited(name), joined("old-{name}"), signed_in("chief"))
  expect signed_out.post("/_calls/sign_out", "").status() == 204
  (leaver, leaver_id) = invited("left-{name}", :chief)
  (disabled, disabled_id) = invited("gone-{name}", :chief)
  chief.send(Server.people.set_disabled(disabled_id, true))
  use_a_worksheet(name, chief, user, user_id)
  Customer {
    people: [user],
    staff: [copy chief],
    staff_only: [only_for_chiefs],
    refused: [(signed_out, only_for_the_team), (disabled, only_for_the_team)],
    leavers: [(leaver, chief.new_call(Server.people.set_disabled(leaver_id, true)))],
  }
}

// The test learns from these calls how to make the ones whose arguments have to agree.
fn use_a_worksheet(name: Str, chief: TestClient, specialist: TestClient, specialist_id: Text) {
  topic = Topic { question: "Which radio, {name}?" }
  id = chief.send(Server.worksheets.start(topic))
  _ = chief.send(Server.worksheets.set_topic(id, Edit.of(topic, topic)))
  option_id = chief.send(Server.options.add(id, Option { name: "LoRa" }))
  cost = Criterion { name: "Cost", weight: 1, specialist_id }
  cell = Cell { option_id, criterion_id: chief.send(Server.criteria.add(id, cost)) }
  _ = specialist.send(Server.scores.set(id, cell, Edit.of(Estimate {}, Estimate {})))
  _ = specialist.send(Server.worksheets.one(id))
  use_its_plan(chief, specialist, id, cell)

  spare_id = chief.send(Server.worksheets.start(topic, id))
  spare = chief.send(Server.worksheets.one(spare_id))
  chief.send(Server.worksheets.delete(spare_id, Seen.of(Basis { topic, figures: spare.figures })))

  example_id = chief.send(Server.example.load())
  example = chief.send(Server.worksheets.one(example_id))
  basis = Basis { topic: example.topic, figures: example.figures, plan: example.plan.digest() }
  chief.send(Server.choice.make(example_id, Seen.of(basis), "slots", "It's safest."))
}

fn use_its_plan(chief: TestClient, specialist: TestClient, id: Text, cell: Cell) {
  rival_id = chief.send(Server.options.add(id, Option { name: "LTE" }))
  proposing = Server.investigations.propose(id, Proposal {
    work: "Get quotes",
    days: 1,
    criterion_id: cell.criterion_id,
    option_ids: [cell.option_id, rival_id],
  })

  specialist.send(Server.investigations.withdraw(id, specialist.send(proposing)))
  change = Edit.of(Terms { work: "Get quotes", days: 1 }, Terms { work: "Get a quote", days: 2 })
  _ = specialist.send(Server.investigations.update(id, specialist.send(proposing), change))
  proposed = copy chief.send(Server.worksheets.one(id)).plan.open[0]
  _ = chief.send(Server.budget.set(id, Edit<Budget>.of(0, 9)))
  chief.send(Server.budget.approve(id, Seen.of(proposed), march(31)))
  approved = copy chief.send(Server.worksheets.one(id)).plan.open[0]
  chief.send(Server.investigations.cancel(id, Seen.of(approved)))
  last_id = specialist.send(proposing)
  suggested = Map.of([copy last_id], it => (copy it, Terms { work: "Get quotes", days: 1 }))
  chief.send(Server.budget.approve_suggestion(id, Seen.of(suggested), march(31)))
  sheet = specialist.send(Server.worksheets.one(id))
  ranges = sheet.plan.open[0].ranges(sheet.figures)
  seen = Seen.of(sheet.plan.open[0].notes(sheet.figures))
  _ = specialist.send(Server.finishing.finish(id, last_id, seen, Edit.of(ranges, ranges), "Cheap"))
}
