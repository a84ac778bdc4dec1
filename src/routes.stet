// The server's routes.
import server/backend
import server/http
import ./account
import ./account_mail
import ./board
import ./check_in
import ./companies
import ./contractors
import ./docket
import ./findings_sheet
import ./mines
import ./people
import ./reminder_mail
import ./reminders
import ./reports
import ./reset
import ./reviews
import ./sign_offs
import ./state { database }
import ./visits

// To keep one user from filling the server, add `calls_per_tenant` (`stet doc OVERLOAD`).
pub fn config() -> http.Config {
  http.Config {
    logged_params: ["id"],  // The log shows each mutation's id, so it mustn't be a secret.
  }
}

// A file's add_routes serves its queries and mutations.
pub fn add(edit router: backend.Router) {
  account.add_routes(edit router)
  board.add_routes(edit router)
  check_in.add_routes(edit router)
  companies.add_routes(edit router)
  contractors.add_routes(edit router)
  docket.add_routes(edit router)
  mines.add_routes(edit router)
  people.add_routes(edit router)
  reminders.add_routes(edit router)
  reports.add_routes(edit router)
  reset.add_routes(edit router)
  reviews.add_routes(edit router)
  sign_offs.add_routes(edit router)
  visits.add_routes(edit router)
  findings_sheet.add_download(edit router)
  backend.add_sign_out(edit router, database)
  router.background(() => account_mail.send_codes(database))
  router.background(() => account_mail.send_links(database))
  router.background(() => reminder_mail.send_all())
}

// Says who sent each request.
pub fn identify(request: backend.Credentials) -> backend.Identity {
  backend.identify(request, database.members())
}
