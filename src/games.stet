// Beginning a game, watching it and making moves.
import calls
import server/backend { Now, User }
import server/private_rows { Private }
import ../share/ring { RingSize, Seat, seats_needed }
import ../share/sight { Sight }
import ../share/steps { Move, Step }
import ./access
import ./game { Game, Request }
import ./stand_in
import ./state { State }

const max_games = 100

spec fn may_begin(db: State, user: User, code: Str) -> Bool {
  court = db.courts.row(code) else return false
  latest = db.games.row((code, court.game_count))?.read(private_rows.read_as(code))
  court.host.id == user.id
    and access.has_seat(db, user, code)
    and court.seats.size >= (if court.plays_with_accomplice { 6 } else { 4 })
    and court.game_count < 100
    and latest?.is_over() != false
}

// Returns the new game's number.
export mutation begin(user: User, edit db: State, now: Now, code: Text) -> Int {
  claim succeeds == may_begin(old db, user, code)

  // The forger is drawn from the whole ring, and any accomplice from the seats that are left.
  claim before Game.new(courtiers, drawn, _, helper) {
    last Random.below(courtiers.size) returned drawn
      and if helper is some(seat) {
        last Random.below(courtiers.size - 1) returned lot
          and lot == (if seat < drawn { seat } else { seat - 1 })
      }
  }

  var court = access.hosted_court(db, user, code)
  access.check_between_games(db, user, code)
  needed = seats_needed(court.plays_with_accomplice)
  if court.seats.size < needed {
    kind = if court.plays_with_accomplice { "A game with an accomplice" } else { "A game" }
    fail calls.invalid("{kind} needs at least {needed} courtiers.")
  }

  if court.game_count >= max_games {
    fail calls.invalid("This court has played its {max_games} games. Open another to go on.")
  }

  court.game_count += 1
  if db.games.has((code, court.game_count)) { panic("each game has a number of its own") }
  forger = Seat(Random.below(court.seats.size))
  accomplice = if court.plays_with_accomplice {
    some(draw_other(court.seats.size, forger))
  } else {
    none
  }

  save(edit db, now, code, court.game_count, Game(court.seats, forger, now, accomplice: accomplice))
  db.courts.put(code, court)
  court.game_count
}

fn draw_other(size: RingSize, taken: Seat) -> Seat {
  lot = Random.below(size - 1)
  if lot < taken { lot } else { lot + 1 }
}

export query watch(user: User, db: State, code: Text, number: Int) -> Sight {
  // A player is sent the sight from their own seat, and anyone else is refused.
  spec saved = db.games.row((code, number))?.read(private_rows.read_as(code))
  claim succeeds == (access.has_seat(db, user, code) and saved?.seat_of(user.id) is not none)
  claim if succeeds {
    saved is some(game)
      and game.seat_of(user.id) == result.my_seat
      and game.sight(result.my_seat) == result
  }

  access.sight(db, user, code, number)
}

// The store's rule of fair play, for one game. Claiming it here keeps that rule's proof short.
spec fn is_saved_fairly(
  before: State,
  after: State,
  user: User,
  now: Moment,
  code: Text,
  number: Int,
) -> Bool {
  reader = private_rows.read_as(code)
  after.games.differs_only_at(before.games, (code, number))
    and before.games.row((code, number))?.read(reader) is some(was)
    and after.games.row((code, number))?.read(reader) is some(saved)
    and saved.is_fair_change(was, user.id, now)
}

export mutation make_move(
  user: User,
  edit db: State,
  now: Now,
  code: Text,
  number: Int,
  step: Step,
  move: Move,
) {
  claim if succeeds { is_saved_fairly(old db, db, user, now, code, number) }

  submit(edit db, user, now, code, number, :make_move(step, move))
}

export mutation ring_bell(
  user: User,
  edit db: State,
  now: Now,
  code: Text,
  number: Int,
  step: Step,
) {
  submit(edit db, user, now, code, number, :ring_bell(step))
}

export mutation answer_bell(user: User, edit db: State, now: Now, code: Text, number: Int) {
  submit(edit db, user, now, code, number, :answer_bell)
}

export mutation go_on(user: User, edit db: State, now: Now, code: Text, number: Int, step: Step) {
  // Whoever was late, going on ends the step.
  spec reader = private_rows.read_as(code)
  claim if succeeds
      and (old db).games.row((code, number))?.read(reader) is some(was)
      and was.waits_for_someone_present() {
    db.games.row((code, number))?.read(reader)?.is_further_on(was) == true
  }

  submit(edit db, user, now, code, number, :go_on(step))
}

export mutation set_away(
  user: User,
  edit db: State,
  now: Now,
  code: Text,
  number: Int,
  is_away: Bool,
) {
  submit(edit db, user, now, code, number, :set_away(is_away))
}

// Hands a request to the user's game, and saves what comes of it. This is the only way for a
// mutation to get at a game, so a new one needs a case in `Request`.
pub fn submit(edit db: State, user: User, now: Now, code: Text, number: Int, request: Request) {
  var (game, seat) = access.own_game(db, user, code, number)
  game.carry_out(seat, request, now)
  save(edit db, now, code, number, game)
}

// Stand-ins move as soon as they may, so the game only ever waits for people who are present.
fn save(edit db: State, now: Moment, code: Str, number: Int, take game: Game) {
  claim succeeds and db.games.differs_only_at(old db.games, (code, number))
  claim db.games.row((code, number))?.read(private_rows.read_as(code)) is some(saved)
    and saved.only_stand_ins_moved(old game, now)
    and if (old game).waits_only_for_stand_ins() { saved.is_further_on(old game) }

  stand_in.catch_up(edit game, now)
  db.games.put((code, number), Private(code, game))
}
