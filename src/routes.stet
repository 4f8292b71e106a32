// The server's routes.
import server/backend
import server/http
import ./account
import ./account_mail
import ./alerts
import ./cabinet
import ./corrections
import ./history
import ./loans
import ./logbook
import ./mismatches
import ./notes
import ./people
import ./reset
import ./state { database }

pub fn config() -> http.Config {
  http.Config {
    logged_params: ["id"],  // The log shows each mutation's id, so it mustn't be a secret.
  }
}

// A file's add_routes serves its queries and mutations.
pub fn add(edit router: backend.Router) {
  account.add_routes(edit router)
  cabinet.add_routes(edit router)
  corrections.add_routes(edit router)
  history.add_routes(edit router)
  loans.add_routes(edit router)
  logbook.add_routes(edit router)
  mismatches.add_routes(edit router)
  notes.add_routes(edit router)
  people.add_routes(edit router)
  reset.add_routes(edit router)
  backend.add_sign_out(edit router, database)
  router.background(() => account_mail.send_links(database))
  router.background(() => alerts.send_queued())
  router.background(() => alerts.watch_due_times())
}

// Says who sent each request.
pub fn identify(request: backend.Credentials) -> backend.Identity {
  backend.identify(request, database.members())
}
