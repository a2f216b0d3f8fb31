// The server's routes.
import server/backend
import server/http
import ./account
import ./account_mail
import ./alarms
import ./alerts
import ./decisions
import ./imports
import ./logbook
import ./overview
import ./people
import ./proposals
import ./reset
import ./state { database }

// To keep one user from filling the server, add `calls_per_tenant` (`stet doc OVERLOAD`).
pub fn config() -> http.Config {
  http.Config {
    logged_params: ["id"],  // The log shows each mutation's id, so it mustn't be a secret.
  }
}

// An adoption sends back its lists of alarms, which can be 38 MB for a full alert. An import sends
// its preview and its file, and JSON can make that 30 MB.
const largest_call = 64 << 20

// A file's add_routes serves its queries and mutations.
pub fn add(edit router: backend.Router) {
  account.add_routes(edit router)
  alarms.add_routes(edit router)
  alerts.add_routes(edit router)
  router.with(http.Options { max_body: largest_call }, group => {
    decisions.add_routes(edit group)
    imports.add_routes(edit group)
  })

  logbook.add_routes(edit router)
  overview.add_routes(edit router)
  people.add_routes(edit router)
  proposals.add_routes(edit router)
  reset.add_routes(edit router)
  backend.add_sign_out(edit router, database)
  router.background(() => account_mail.send_links(database))
}

// Says who sent each request.
pub fn identify(request: backend.Credentials) -> backend.Identity {
  backend.identify(request, database.members())
}
