// The server's routes.
import server/backend
import server/http
import ./account
import ./account_mail
import ./case_reports
import ./cases
import ./judging
import ./loading
import ./overview
import ./people
import ./release_reports
import ./releases
import ./reset
import ./spreadsheet
import ./state { database }

// To keep one user from filling the server, add `calls_per_tenant` (`stet doc OVERLOAD`).
pub fn config() -> http.Config {
  http.Config {
    logged_params: ["id"],  // The log shows each mutation's id, so it mustn't be a secret.
  }
}

// A file's add_routes serves its queries and mutations.
pub fn add(edit router: backend.Router) {
  add_accounts(edit router)
  case_reports.add_routes(edit router)
  cases.add_routes(edit router)
  judging.add_routes(edit router)
  overview.add_routes(edit router)
  release_reports.add_routes(edit router)
  releases.add_routes(edit router)
  spreadsheet.add_routes(edit router)

  // JSON can take six bytes for one of a run's, and a load also sends back its preview's changes.
  router.with(http.Options { max_body: 6_000_000 }, group => loading.add_routes(edit group))
}

// Every export that a visitor may call is among these, and so is all the mail.
fn add_accounts(edit router: backend.Router) {
  // Without a Viewer, they can't read a row of the log.
  claim never uses state.viewer
  claim never uses state.architect
  claim never uses state.developer

  account.add_routes(edit router)
  people.add_routes(edit router)
  reset.add_routes(edit router)
  backend.add_sign_out(edit router, database)
  router.background(() => account_mail.send_codes(database))
  router.background(() => account_mail.send_links(database))
}

// Says who sent each request.
pub fn identify(request: backend.Credentials) -> backend.Identity {
  backend.identify(request, database.members())
}
