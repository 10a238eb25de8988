// Who may see and do what. Queries and mutations get their rows from these functions, and don't
// test the user themselves.
import calls
import server/backend { User }
import server/private_rows
import ../share/ring { Seat }
import ../share/sight { Sight }
import ../share/verdict { Outcome }
import ./court { Court, Courtier }
import ./game { Game }
import ./state { Remark, State }

// Each court comes with its code.
pub fn own_courts(db: State, user: User) -> List<(Text, Court)> {
  db.courts.all_with_key(it => it.member, user.id).to_list()
}

// A code is an invitation, so anyone who has one may knock. Ask `may_enter` before showing more
// than the names of the court and its host.
pub fn court_with_code(db: State, code: Str) -> Court {
  db.courts.get(code) else fail calls.not_found("No court has that code. It may have been closed.")
}

// For claims. It doesn't call `may_enter`, so a slip there can't hide here too.
pub spec fn has_seat(db: State, user: User, code: Str) -> Bool {
  db.courts.row(code) is some(court) and court.seats.any(courtier => courtier.id == user.id)
}

pub fn may_enter(court: Court, user: User) -> Bool { court.is_seated(user.id) }
pub fn is_host(court: Court, user: User) -> Bool { court.host.id == user.id }

pub fn hosted_court(db: State, user: User, code: Str) -> Court {
  court = court_with_code(db, code)
  if not is_host(court, user) { fail calls.forbidden("Only the host can do that.") }
  court
}

pub fn entered_court(db: State, user: User, code: Str) -> Court {
  court = court_with_code(db, code)
  if not may_enter(court, user) { fail calls.forbidden("You don't have a seat at that court.") }
  court
}

// The oldest is first, and each comes with its key.
pub fn remarks(db: State, user: User, code: Str) -> List<((Text, Text), Remark)> {
  claim if succeeds {
    every (key, _) in result { key.0 == code }
  }

  _ = entered_court(db, user, code)
  db.remarks.all().under(code).to_list()
}

// ## Games

// Only this function and the store's rules can look inside a saved game.
fn game_at_court(db: State, user: User, code: Str, number: Int) -> Game? {
  claim succeeds == has_seat(db, user, code)

  _ = entered_court(db, user, code)
  stored = try db.games.get((code, number))
  copy stored.read(private_rows.read_as(code))
}

// Returns a game that the user plays in, and their seat.
pub fn own_game(db: State, user: User, code: Str, number: Int) -> (Game, Seat) {
  claim if succeeds { result.0.seat_of(user.id) == result.1 }
  claim if succeeds {
    db.games.row((code, number))?.read(private_rows.read_as(code)) == result.0
  }

  game = game_at_court(db, user, code, number) else fail calls.not_found("There's no such game.")
  seat = game.seat_of(user.id) else fail calls.forbidden("You aren't in that game.")
  (game, seat)
}

pub fn sight(db: State, user: User, code: Str, number: Int) -> Sight {
  (game, seat) = own_game(db, user, code, number)
  game.sight(seat)
}

// The number of the game that's under way, if any.
pub fn game_in_play(db: State, user: User, code: Str) -> Int? {
  number = entered_court(db, user, code).game_count
  game = try game_at_court(db, user, code, number)
  if game.is_over() { none } else { number }
}

// What the whole court may know of a game once it's over, even those who didn't play in it.
pub data FinishedGame {
  number: Int,
  courtiers: List<Courtier>,
  forger: Seat,
  accomplice: Seat?,
  outcome: Outcome,
}

// The oldest is first.
pub fn finished_games(db: State, user: User, code: Str) -> List<FinishedGame> {
  var finished = List<FinishedGame>()
  for number in 1..=entered_court(db, user, code).game_count {
    game = game_at_court(db, user, code, number) else panic("a court keeps all of its games")
    ending = game.ending() else continue
    finished.push(FinishedGame {
      number,
      courtiers: game.courtiers(),
      forger: ending.forger,
      accomplice: ending.accomplice,
      outcome: ending.outcome(),
    })
  }

  finished
}

// The ring and the court's setting stay as they are while a game is played.
pub fn check_between_games(db: State, user: User, code: Str) {
  if game_in_play(db, user, code) is not none {
    fail calls.invalid("Wait for this game's verdict first.")
  }
}
