// The server's routes.
import server/backend
import server/http
import ./account
import ./account_mail
import ./agendas
import ./arranging
import ./attendees
import ./clocks
import ./invitations
import ./meetings
import ./people
import ./presses
import ./reset
import ./state { database }
import ./topics

// To keep one user from filling the server, add `calls_per_tenant` (`stet doc OVERLOAD`).
pub fn config() -> http.Config {
  http.Config {
    logged_params: ["id"],  // The log shows each mutation's id, so it mustn't be a secret.
  }
}

// A file's add_routes serves its queries and mutations.
pub fn add(edit router: backend.Router) {
  account.add_routes(edit router)
  agendas.add_routes(edit router)
  arranging.add_routes(edit router)
  attendees.add_routes(edit router)
  clocks.add_routes(edit router)
  invitations.add_routes(edit router)
  meetings.add_routes(edit router)
  people.add_routes(edit router)
  presses.add_routes(edit router)
  reset.add_routes(edit router)
  topics.add_routes(edit router)
  backend.add_sign_out(edit router, database)
  router.background(() => account_mail.send_codes(database))
  router.background(() => account_mail.send_links(database))
}

// Says who sent each request.
pub fn identify(request: backend.Credentials) -> backend.Identity {
  backend.identify(request, database.members())
}
