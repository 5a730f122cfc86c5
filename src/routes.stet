// The server's routes.
import server/backend
import server/http
import ./account
import ./account_mail
import ./board
import ./courses
import ./inbox
import ./inbox_mail
import ./merging
import ./people
import ./posting
import ./reset
import ./roster
import ./sheet
import ./slot_changes
import ./state { database }
import ./topics
import ./visit_edits
import ./visits
import ./waiting

// To keep one user from filling the server, add `calls_per_tenant` (`stet doc OVERLOAD`).
pub fn config() -> http.Config {
  http.Config {
    logged_params: ["id"],  // The log shows each mutation's id, so it mustn't be a secret.
  }
}

// A file's add_routes serves its queries and mutations.
pub fn add(edit router: backend.Router) {
  account.add_routes(edit router)
  board.add_routes(edit router)
  courses.add_routes(edit router)
  inbox.add_routes(edit router)
  merging.add_routes(edit router)
  people.add_routes(edit router)
  posting.add_routes(edit router)
  reset.add_routes(edit router)
  roster.add_routes(edit router)
  sheet.add_routes(edit router)
  slot_changes.add_routes(edit router)
  topics.add_routes(edit router)
  visit_edits.add_routes(edit router)
  visits.add_routes(edit router)
  waiting.add_routes(edit router)
  backend.add_sign_out(edit router, database)
  router.background(() => account_mail.send_codes(database))
  router.background(() => account_mail.send_links(database))
  router.background(() => inbox_mail.send_letters())
}

// Says who sent each request.
pub fn identify(request: backend.Credentials) -> backend.Identity {
  backend.identify(request, database.members())
}
