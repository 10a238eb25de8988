// Opening and closing a court, and listing the ones that someone belongs to.
import calls
import server/backend { Now, User }
import ./access
import ./account
import ./court { Court }
import ./state { State }

pub type CourtName = court.CourtName

pub data ListedCourt { key code: Text, name: Text, courtiers: List<Text>, game_in_play: Int? }

const max_courts_hosted = 20

// A code is read out across a room, so it has no digits, and no vowels that could spell a word.
const code_letters = "BCDFGHJKLMNPQRSTVWXZ"
const code_length = 6

// The newest is first.
export query mine(user: User, db: State) -> List<ListedCourt> {
  courts = access.own_courts(db, user).sorted_by(((_, court)) => court.opened_at).reversed()
  courts.map(((code, court)) => ListedCourt {
    code,
    name: court.name,
    courtiers: court.seats.map(courtier => courtier.name),
    game_in_play: access.game_in_play(db, user, code),
  })
}

// Returns the new court's code.
export mutation open(user: User, edit db: State, now: Now, name: CourtName) -> Text {
  if db.courts.count_by(it => it.host, user.id) >= max_courts_hosted {
    fail calls.invalid("You already host {max_courts_hosted} courts. Close one of them first.")
  }

  host = account.as_courtier(db, user)
  code = unused_code(db)
  db.courts.insert(code, Court { name, host, seats: [host], opened_at: now })
  code
}

export mutation close(user: User, edit db: State, code: Text) {
  _ = access.hosted_court(db, user, code)
  db.courts.remove(code)
  _ = db.games.remove_range(:under(code))
  _ = db.remarks.remove_range(:under(code))
}

fn unused_code(db: State) -> Text {
  loop {
    var code = ""
    for _ in 0..code_length { code.push(code_letters[Random.below(code_letters.size)]) }
    if not db.courts.has(code) { return code }
  }
}
