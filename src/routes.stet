// The server's routes.
import json
import server/backend { Now, User }
import server/http
import server/verbs { Verbs }
import ./account
import ./chronicle
import ./courts
import ./games
import ./seating
import ./state { database }
import ./talk

pub fn config() -> http.Config { http.Config {} }

// A file's add_routes serves its queries and mutations.
pub fn add(edit router: backend.Router) {
  account.add_routes(edit router)
  chronicle.add_routes(edit router)
  courts.add_routes(edit router)
  games.add_routes(edit router)
  seating.add_routes(edit router)
  talk.add_routes(edit router)
  backend.add_sign_out(edit router, database)
  router.read("GET /time", tell_time)
}

// For the page's clock. This mustn't be a query. A page can have a query run again after every
// save, so one that gave the time would tell it when a letter was opened.
fn tell_time(_user: User, now: Now) -> http.Response {
  http.json(200, json.encode(now)).header("cache-control", "no-store")
}

// Says who sent each request.
pub fn identify(request: backend.Credentials) -> backend.Identity {
  backend.identify(request, database.members())
}
