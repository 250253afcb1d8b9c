// The server's routes.
import server/backend
import server/http
import ./account
import ./account_mail
import ./banquets
import ./batches
import ./board
import ./calendar
import ./history
import ./menus
import ./my_batches
import ./people
import ./preparations
import ./reset
import ./state { database }
import ./templates

pub fn config() -> http.Config {
  http.Config {
    logged_params: ["id"],  // The log shows each mutation's id, so it mustn't be a secret.
  }
}

// A file's add_routes serves its queries and mutations.
pub fn add(edit router: backend.Router) {
  account.add_routes(edit router)
  banquets.add_routes(edit router)
  batches.add_routes(edit router)
  board.add_routes(edit router)
  calendar.add_routes(edit router)
  history.add_routes(edit router)
  menus.add_routes(edit router)
  my_batches.add_routes(edit router)
  people.add_routes(edit router)
  preparations.add_routes(edit router)
  reset.add_routes(edit router)
  templates.add_routes(edit router)
  backend.add_sign_out(edit router, database)
  router.background(() => account_mail.send_links(database))
}

// Says who sent each request.
pub fn identify(request: backend.Credentials) -> backend.Identity {
  backend.identify(request, database.members())
}
