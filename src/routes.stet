// The server's routes.
import server/backend
import server/http
import ./account
import ./account_mail
import ./assignments
import ./ending
import ./errands
import ./extra_days
import ./kiosks
import ./overview
import ./people
import ./problems
import ./reports
import ./reset
import ./state { database }
import ./visits

// To keep one user from filling the server, add `calls_per_tenant` (`stet doc OVERLOAD`).
pub fn config() -> http.Config {
  http.Config {
    logged_params: ["id"],  // The log shows each mutation's id, so it mustn't be a secret.
  }
}

// A file's add_routes serves its queries and mutations.
pub fn add(edit router: backend.Router) {
  account.add_routes(edit router)
  assignments.add_routes(edit router)
  errands.add_routes(edit router)
  extra_days.add_routes(edit router)
  kiosks.add_routes(edit router)
  overview.add_routes(edit router)
  people.add_routes(edit router)
  problems.add_routes(edit router)
  reports.add_routes(edit router)
  reset.add_routes(edit router)
  visits.add_routes(edit router)
  backend.add_sign_out(edit router, database)
  router.background(() => ending.watch_deadlines())
  router.background(() => account_mail.send_links(database))
}

// Says who sent each request.
pub fn identify(request: backend.Credentials) -> backend.Identity {
  backend.identify(request, database.members())
}
