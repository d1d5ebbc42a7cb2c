// The server's routes.
import server/backend
import server/http
import ./account
import ./account_mail
import ./budget
import ./choice
import ./criteria
import ./example
import ./finishing
import ./history
import ./investigations
import ./options
import ./overview
import ./people
import ./removing
import ./reset
import ./scores
import ./state { database }
import ./worksheets

// `State.rules` limits how much a specialist saves. To limit how many calls one user has open too,
// add `calls_per_tenant`.
pub fn config() -> http.Config {
  http.Config {
    logged_params: ["id"],  // The log shows each mutation's id, so it mustn't be a secret.
  }
}

// A file's add_routes serves its queries and mutations.
pub fn add(edit router: backend.Router) {
  account.add_routes(edit router)
  budget.add_routes(edit router)
  criteria.add_routes(edit router)
  example.add_routes(edit router)
  finishing.add_routes(edit router)
  history.add_routes(edit router)
  investigations.add_routes(edit router)
  options.add_routes(edit router)
  overview.add_routes(edit router)
  people.add_routes(edit router)
  removing.add_routes(edit router)
  reset.add_routes(edit router)
  scores.add_routes(edit router)

  // A choice or a deletion sends back every figure and open investigation, which can take 2.4 MB.
  router.with(http.Options { max_body: 3_000_000 }, group => {
    choice.add_routes(edit group)
    worksheets.add_routes(edit group)
  })

  backend.add_sign_out(edit router, database)
  router.background(() => account_mail.send_links(database))
}

// Says who sent each request.
pub fn identify(request: backend.Credentials) -> backend.Identity {
  backend.identify(request, database.members())
}
