// Who may see and do what. Queries and mutations get their rows from these functions, and don't
// test the user themselves.
import calls
import server/backend { User }
import ./court { Court }
import ./state { State }

// Each court comes with its code.
pub fn own_courts(db: State, user: User) -> List<(Text, Court)> {
  db.courts.all_with_key(it => it.member, user.id).to_list()
}

// A code is an invitation, so anyone who has one may knock. Ask `may_enter` before showing more
// than the names of the court and its host.
pub fn court_with_code(db: State, code: Str) -> Court {
  db.courts.get(code) else fail calls.not_found("No court has that code. It may have been closed.")
}

pub fn may_enter(court: Court, user: User) -> Bool { court.is_seated(user.id) }
pub fn is_host(court: Court, user: User) -> Bool { court.host.id == user.id }

pub fn hosted_court(db: State, user: User, code: Str) -> Court {
  court = court_with_code(db, code)
  if not is_host(court, user) { fail calls.forbidden("Only the host can do that.") }
  court
}
