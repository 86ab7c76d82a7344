// The server's routes.
import server/backend
import server/http
import ./absences
import ./account
import ./account_mail
import ./assignments
import ./calendars
import ./corrections
import ./diary
import ./duties
import ./people
import ./prayers
import ./regulars
import ./request_pages
import ./requests
import ./reset
import ./rota
import ./state { database }

// To keep one user from filling the server, add `calls_per_tenant` (`stet doc OVERLOAD`).
pub fn config() -> http.Config {
  http.Config {
    logged_params: ["id"],  // The log shows each mutation's id, so it mustn't be a secret.
  }
}

// A file's add_routes serves its queries and mutations.
pub fn add(edit router: backend.Router) {
  absences.add_routes(edit router)
  account.add_routes(edit router)
  assignments.add_routes(edit router)
  calendars.add_routes(edit router)
  corrections.add_routes(edit router)
  diary.add_routes(edit router)
  duties.add_routes(edit router)
  people.add_routes(edit router)
  prayers.add_routes(edit router)
  regulars.add_routes(edit router)
  request_pages.add_routes(edit router)
  requests.add_routes(edit router)
  reset.add_routes(edit router)

  // A save names each of its rota's prayers, and the usual 2 MB would hold only some 17,000.
  router.with(http.Options { max_body: 16 << 20 }, group => rota.add_routes(edit group))
  backend.add_sign_out(edit router, database)
  router.background(() => account_mail.send_links(database))
}

// Says who sent each request.
pub fn identify(request: backend.Credentials) -> backend.Identity {
  backend.identify(request, database.members())
}
