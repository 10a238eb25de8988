// The server's routes.
import server/backend
import server/http
import ./account
import ./chronicle
import ./courts
import ./games
import ./seating
import ./state { database }
import ./talk

pub fn config() -> http.Config { http.Config {} }

// A file's add_routes serves its queries and mutations.
pub fn add(edit router: backend.Router) {
  account.add_routes(edit router)
  chronicle.add_routes(edit router)
  courts.add_routes(edit router)
  games.add_routes(edit router)
  seating.add_routes(edit router)
  talk.add_routes(edit router)
  backend.add_sign_out(edit router, database)
}

// Says who sent each request.
pub fn identify(request: backend.Credentials) -> backend.Identity {
  backend.identify(request, database.members())
}
