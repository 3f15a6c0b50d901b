// The server's routes.
import server/backend
import server/http
import ./account
import ./account_mail
import ./agenda
import ./docket
import ./invitations
import ./matters
import ./news
import ./overview
import ./people
import ./proposals
import ./reset
import ./rounds
import ./sheets
import ./state { database }

pub fn config() -> http.Config {
  http.Config {
    logged_params: ["id"],  // The log shows each mutation's id, so it mustn't be a secret.
  }
}

// A file's add_routes serves its queries and mutations.
pub fn add(edit router: backend.Router) {
  account.add_routes(edit router)
  agenda.add_routes(edit router)
  docket.add_routes(edit router)
  invitations.add_routes(edit router)
  matters.add_routes(edit router)
  overview.add_routes(edit router)
  people.add_routes(edit router)
  proposals.add_routes(edit router)
  reset.add_routes(edit router)
  rounds.add_routes(edit router)
  sheets.add_routes(edit router)
  backend.add_sign_out(edit router, database)
  router.background(() => account_mail.send_codes(database))
  router.background(() => account_mail.send_links(database))
  router.background(() => news.send_letters())
}

// Says who sent each request.
pub fn identify(request: backend.Credentials) -> backend.Identity {
  backend.identify(request, database.members())
}
