// The server's routes.
import server/backend
import server/http
import ./account
import ./account_mail
import ./board
import ./causes
import ./checks
import ./debrief
import ./drills
import ./home
import ./lessons
import ./library
import ./people
import ./requests
import ./reset
import ./room
import ./state { database }
import ./team

// To keep one user from filling the server, add `calls_per_tenant` (`stet doc OVERLOAD`).
pub fn config() -> http.Config {
  http.Config {
    logged_params: ["id"],  // The log shows each mutation's id, so it mustn't be a secret.
  }
}

// A file's add_routes serves its queries and mutations.
pub fn add(edit router: backend.Router) {
  account.add_routes(edit router)
  board.add_routes(edit router)
  causes.add_routes(edit router)
  checks.add_routes(edit router)
  debrief.add_routes(edit router)
  drills.add_routes(edit router)
  home.add_routes(edit router)
  lessons.add_routes(edit router)
  library.add_routes(edit router)
  people.add_routes(edit router)
  requests.add_routes(edit router)
  reset.add_routes(edit router)
  room.add_routes(edit router)
  team.add_routes(edit router)
  backend.add_sign_out(edit router, database)
  router.background(() => account_mail.send_codes(database))
  router.background(() => account_mail.send_links(database))
}

// Says who sent each request.
pub fn identify(request: backend.Credentials) -> backend.Identity {
  backend.identify(request, database.members())
}
