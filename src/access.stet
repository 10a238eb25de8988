// Who may see and do what. Queries and mutations get their rows from these functions, and don't
// test the user themselves.
import server/backend { User }
import ./court { Court }
import ./state { State }

// Each court comes with its code.
pub fn own_courts(db: State, user: User) -> List<(Text, Court)> {
  db.courts.all_with_key(it => it.member, user.id).to_list()
}
