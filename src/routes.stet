// The server's routes.
import server/backend
import server/http
import ./account
import ./account_mail
import ./overall
import ./pace_notes
import ./pairs
import ./people
import ./post
import ./rallies
import ./reset
import ./roads
import ./runs
import ./standings
import ./state { database }
import ./swaps

// To keep one user from filling the server, add `calls_per_tenant` (`stet doc OVERLOAD`).
pub fn config() -> http.Config {
  http.Config {
    logged_params: ["id", "rally_id"],  // The log shows these, so they mustn't be secrets.
  }
}

// A file's add_routes serves its queries and mutations.
pub fn add(edit router: backend.Router) {
  account.add_routes(edit router)
  overall.add_routes(edit router)
  pace_notes.add_routes(edit router)
  pairs.add_routes(edit router)
  people.add_routes(edit router)
  rallies.add_routes(edit router)
  reset.add_routes(edit router)
  roads.add_routes(edit router)
  runs.add_routes(edit router)
  standings.add_routes(edit router)
  swaps.add_routes(edit router)
  backend.add_sign_out(edit router, database)
  router.background(() => account_mail.send_codes(database))
  router.background(() => account_mail.send_links(database))
  router.background(() => post.send_letters())
}

// Says who sent each request.
pub fn identify(request: backend.Credentials) -> backend.Identity {
  backend.identify(request, database.members())
}
