// Friends knock at a court's door, and its host seats them in the ring.
import calls
import server/backend { User }
import ./access
import ./account
import ./court { Court, Courtier }
import ./state { State }

// This is all that someone sees of a court until they're seated, when they get its `hall` too.
pub data Visit { name: Text, host_name: Text, has_knocked: Bool, hall: Hall? }

pub data Hall {
  seats: List<Courtier>,
  door: List<Courtier>,
  host_id: Text,
  my_id: Text,
  is_host: Bool,
  plays_with_accomplice: Bool,
  game_in_play: Int?,
}

export query visit(user: User, db: State, code: Text) -> Visit {
  claim succeeds == (db.courts.row(code) is not none)
  claim if succeeds { (result.hall is not none) == access.has_seat(db, user, code) }

  court = access.court_with_code(db, code)
  Visit {
    name: court.name,
    host_name: court.host.name,
    has_knocked: court.is_at_door(user.id),
    hall: if access.may_enter(court, user) { hall(db, user, code, court) } else { none },
  }
}

fn hall(db: State, user: User, code: Str, court: Court) -> Hall {
  Hall {
    seats: court.seats,
    door: court.door,
    host_id: court.host.id,
    my_id: user.id,
    is_host: access.is_host(court, user),
    plays_with_accomplice: court.plays_with_accomplice,
    game_in_play: access.game_in_play(db, user, code),
  }
}

export mutation knock(user: User, edit db: State, code: Text) {
  var court = access.court_with_code(db, code)
  court.knock(account.as_courtier(db, user))
  db.courts.put(code, court)
}

// Gives up a seat, or a place at the door.
export mutation leave(user: User, edit db: State, code: Text) {
  court = access.court_with_code(db, code)
  if access.is_host(court, user) {
    fail calls.invalid("A host can't leave their court, but can close it.")
  }

  if court.is_seated(user.id) { access.check_between_games(db, user, code) }
  db.courts.put(code, court.without(user.id))
}

export mutation let_in(user: User, edit db: State, code: Text, guest_id: Text) {
  var court = access.hosted_court(db, user, code)
  access.check_between_games(db, user, code)
  court.let_in(guest_id)
  db.courts.put(code, court)
}

export mutation add_automaton(user: User, edit db: State, code: Text) {
  var court = access.hosted_court(db, user, code)
  access.check_between_games(db, user, code)
  court.add_automaton()
  db.courts.put(code, court)
}

// Takes someone's seat away, or turns them away at the door.
export mutation dismiss(user: User, edit db: State, code: Text, id: Text) {
  court = access.hosted_court(db, user, code)
  if id == court.host.id {
    fail calls.invalid("A host can't leave their court, but can close it.")
  }

  if court.is_seated(id) { access.check_between_games(db, user, code) }
  db.courts.put(code, court.without(id))
}

export mutation move_seat(user: User, edit db: State, code: Text, id: Text, before_id: Text?) {
  var court = access.hosted_court(db, user, code)
  access.check_between_games(db, user, code)
  court.move_seat(id, before_id)
  db.courts.put(code, court)
}

export mutation play_with_accomplice(user: User, edit db: State, code: Text, is_on: Bool) {
  court = access.hosted_court(db, user, code)
  access.check_between_games(db, user, code)
  db.courts.put(code, Court { ..court, plays_with_accomplice: is_on })
}
