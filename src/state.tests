// These tests break each rule in `State.rules` on purpose. The mutations never do, so nothing else
// would notice if a rule were weakened or removed.
import ../share/letters { Original }
import ../share/ring { Seat }
import ./court { Courtier }

fn courtier(id: Str) -> Courtier { Courtier { id, name: id } }

fn court_of(host_id: Str) -> Court {
  host = courtier(host_id)
  Court { name: "Friday", host, seats: [host], opened_at: Moment.epoch() }
}

// Returns whether the rules let `user_id` make this edit, starting from a State in which Ann hosts
// a court, Bo and Cy are seated, and Di is at the door.
fn is_allowed(user_id: Str, make_edit: fn(edit State)) -> Bool {
  var before = State {}
  before.courts.insert("FRIDAY", Court {
    ..court_of("ann"),
    seats: ["ann", "bo", "cy"].map(id => courtier(id)),
    door: [courtier("di")],
  })

  before.games.insert(("FRIDAY", 1), Private("FRIDAY", game_so_far()))
  var after = copy before, tx = saved_state.fake_tx(user_id, Moment.epoch())
  make_edit(edit after)
  saved_state.run_rules(before, after, edit tx)
  tx.broken_rule is none
}

test "nobody sets someone else's name" {
  expect is_allowed("ann", db => db.names.put("ann", "Ann"))
  expect not is_allowed("bo", db => db.names.put("ann", "Ann"))
}

test "a court's host is whoever opened it" {
  expect is_allowed("bo", db => db.courts.put("MONDAY", court_of("bo")))
  expect not is_allowed("ann", db => db.courts.put(each("MONDAY", "FRIDAY"), court_of("bo")))
}

fn may_change_court(user_id: Str, make_edit: fn(edit Court)) -> Bool {
  is_allowed(user_id, db => {
    _ = db.courts.update("FRIDAY", court => make_edit(edit court))
  })
}

test "anyone but the host can only knock or leave" {
  expect may_change_court("ed", court => court.door.push(courtier("ed")))
  expect may_change_court("bo", court => { court = court.without("bo") })
  expect may_change_court("ann", court => { court = court.without("bo") })
  expect not may_change_court("cy", court => { court = court.without(each("bo", "di")) })
  expect not may_change_court("ed", court => court.seats.push(courtier("ed")))
  expect not may_change_court("bo", court => court.seats.swap(1, 2))
  expect not may_change_court("bo", court => { court.host = courtier("bo") })
  expect not is_allowed("bo", db => {
    db.courts.remove("FRIDAY")
    db.games.remove(("FRIDAY", 1))
  })
}

// Ann, Bo, Cy and Di have each sealed a letter, and Bo has opened Ann's.
fn game_so_far() -> Game {
  var game = fresh_game(forger: 0)
  for seat in 0..4 {
    game.make_move(seat, 0, :seal(Original { gate: :rose, wax: 1 }))
  }

  game.make_move(1, 1, :open)
  game
}

fn fresh_game(forger: Seat) -> Game {
  Game(["ann", "bo", "cy", "di"].map(id => courtier(id)), forger)
}

fn may_save_game(user_id: Str, number: Int, game: Game) -> Bool {
  is_allowed(user_id, db => db.games.put(("FRIDAY", number), Private("FRIDAY", game)))
}

test "only the host begins a game, and it lasts as long as its court" {
  expect may_save_game("ann", 2, fresh_game(forger: 1))
  expect not may_save_game("bo", 2, fresh_game(forger: 1))
  expect not is_allowed("ann", db => db.games.remove(("FRIDAY", 1)))
}

test "a closed court's games and talk go with it" {
  expect not is_allowed("ann", db => db.courts.remove("FRIDAY"))
  expect is_allowed("ann", db => {
    db.courts.remove("FRIDAY")
    db.games.remove(("FRIDAY", 1))
  })
}

test "each player adds only to their own moves" {
  expect not may_save_game("ann", 1, fresh_game(forger: 0))

  var game = game_so_far()
  game.make_move(2, 1, :open)
  expect may_save_game("cy", 1, game) and not may_save_game(each("ann", "bo"), 1, game)
}

test "nobody is replaced by a stand-in unless they chose that, or were late for the bell" {
  var game = game_so_far()
  game.set_away(2, true)
  expect may_save_game("cy", 1, game) and not may_save_game("ann", 1, game)
}

fn may_speak(user_id: Str, as_id: Str) -> Bool {
  is_allowed(user_id, db => db.remarks.put(("FRIDAY", "1"), Remark {
    speaker: courtier(as_id),
    words: "Aye",
  }))
}

test "only a seated courtier speaks, and only as themselves" {
  expect may_speak("bo", as_id: "bo")
  expect not may_speak("ann", as_id: "bo") and not may_speak("di", as_id: "di")
}
