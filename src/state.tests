// These tests break each rule in `State.rules` on purpose. The mutations never do, so nothing else
// would notice if a rule were weakened or removed.
import ../share/letters { Original }
import ../share/ring { Seat }
import ../share/steps { Move }
import ./court { Courtier }
import ./game { epoch, play_until }

fn courtier(id: Str) -> Courtier { Courtier { id, name: id } }

fn court_of(host_id: Str) -> Court {
  host = courtier(host_id)
  Court { name: "Friday", host, seats: [host], opened_at: Moment.epoch() }
}

// Returns whether the rules let `user_id` make this edit, starting from a State in which Ann hosts
// a court, Bo, Cy and Di are seated, and Flo is at the door. Their latest game is over.
fn is_allowed(user_id: Str, make_edit: fn(edit State)) -> Bool {
  is_allowed_after(finished_game(), 1, user_id, make_edit)
}

// The same, where this is their latest game and its number.
fn is_allowed_after(latest: Game, number: Size, user_id: Str, make_edit: fn(edit State)) -> Bool {
  var before = State {}
  for id in ["ann", "bo", "cy", "di", "ed", "flo"] { before.names.insert(id, UserName(id)) }
  before.courts.insert("FRIDAY", Court {
    ..court_of("ann"),
    seats: latest.courtiers(),
    door: [courtier("flo")],
    game_count: number,
  })

  before.games.insert(("FRIDAY", number), Private("FRIDAY", latest))
  passes_rules(before, user_id, make_edit)
}

fn passes_rules(before: State, user_id: Str, make_edit: fn(edit State)) -> Bool {
  var after = copy before, tx = saved_state.fake_tx(user_id, Moment.epoch())
  make_edit(edit after)
  saved_state.run_rules(before, after, edit tx)
  tx.broken_rule is none
}

test "nobody sets someone else's name" {
  expect is_allowed("ann", db => db.names.put("ann", "Ann"))
  expect not is_allowed("bo", db => db.names.put("ann", "Ann"))
}

test "a court's host is whoever opened it" {
  expect is_allowed("bo", db => db.courts.put("MONDAY", court_of("bo")))
  expect not is_allowed("ann", db => db.courts.put(each("MONDAY", "FRIDAY"), court_of("bo")))
}

fn may_change_court(user_id: Str, make_edit: fn(edit Court)) -> Bool {
  is_allowed(user_id, db => {
    _ = db.courts.update("FRIDAY", court => make_edit(edit court))
  })
}

test "anyone but the host can only knock or leave" {
  expect may_change_court("ed", court => court.door.push(courtier("ed")))
  expect may_change_court("bo", court => { court = court.without("bo") })
  expect may_change_court("ann", court => { court = court.without("bo") })
  expect not may_change_court("cy", court => { court = court.without(each("bo", "flo")) })
  expect not may_change_court("ed", court => court.seats.push(courtier("ed")))
  expect not may_change_court("bo", court => court.seats.swap(1, 2))
  expect not may_change_court(each("bo", "flo"), court => { court.plays_with_accomplice = true })
  expect not may_change_court("bo", court => { court.host = courtier("bo") })
  expect not is_allowed("bo", db => {
    db.courts.remove("FRIDAY")
    db.games.remove(("FRIDAY", 1))
  })
}

test "a person only comes to a court by choice, and as themselves" {
  expect may_change_court("ann", court => court.let_in("flo"))
  expect may_change_court("ann", court => court.add_automaton())
  expect not may_change_court("ann", court => court.seats.push(courtier("ed")))
  expect not may_change_court("ann", court => { court.seats[1].is_automaton = true })
  expect not may_change_court("ann", court => { court.seats[1].name = "cy" })
  expect not may_change_court("ed", court => court.knock(Courtier { id: "ed", name: "bo" }))
}

// Ann, Bo, Cy and Di have each sealed a letter, and Bo has opened Ann's.
fn game_so_far() -> Game {
  var game = fresh_game(forger: 0)
  for seat in 0..4 {
    game.make_move(seat, 0, :seal(Original { gate: :rose, wax: 1 }), epoch)
  }

  game.make_move(1, 1, :open, epoch)
  game
}

fn fresh_game(forger: Seat) -> Game {
  Game(["ann", "bo", "cy", "di"].map(id => courtier(id)), forger, epoch)
}

fn finished_game() -> Game {
  var game = fresh_game(forger: 0)
  play_until(edit game, 15)
  game
}

fn begin_game(edit db: State, number: Size, game: Game) {
  _ = db.courts.update("FRIDAY", court => { court.game_count = number })
  db.games.put(("FRIDAY", number), Private("FRIDAY", game))
}

test "only the host begins a game, and it lasts as long as its court" {
  expect is_allowed("ann", db => begin_game(edit db, 2, fresh_game(forger: 1)))
  expect not is_allowed("bo", db => begin_game(edit db, 2, fresh_game(forger: 1)))
  expect not is_allowed("ann", db => db.games.remove(("FRIDAY", 1)))
}

test "a new game is its court's next, and begins with its ring" {
  other_ring = Game(["ann", "bo", "di", each("cy", "flo")].map(id => courtier(id)), 0, epoch)
  expect not is_allowed("ann", db => begin_game(edit db, 2, other_ring))
  expect not is_allowed("ann", db => begin_game(edit db, 2, game_so_far()))
  expect not is_allowed("ann", db => begin_game(edit db, 3, fresh_game(forger: 1)))

  uncounted = Private("FRIDAY", fresh_game(forger: 1))
  expect not is_allowed("ann", db => db.games.put(("FRIDAY", 2), uncounted))
}

test "a new game has an accomplice just if its court plays with one" {
  (is_on, accomplice) = (each(false, true), each(none, some(Seat(4))))
  seats = ["ann", "bo", "cy", "di", "ed", "flo"].map(id => courtier(id))
  var before = State {}
  before.courts.insert("FRIDAY", Court { ..court_of("ann"), seats, plays_with_accomplice: is_on })
  expect passes_rules(
    before,
    "ann",
    db => begin_game(edit db, 1, Game(seats, 2, epoch, accomplice: accomplice)),
  ) == (is_on == (accomplice is not none))
}

test "a court plays at most 100 games" {
  (latest, next) = (finished_game(), fresh_game(forger: 1))
  expect is_allowed_after(latest, 99, "ann", db => begin_game(edit db, 100, next))
  expect not is_allowed_after(latest, 100, "ann", db => begin_game(edit db, 101, next))
}

fn is_allowed_in_game(user_id: Str, make_edit: fn(edit State)) -> Bool {
  is_allowed_after(game_so_far(), 1, user_id, make_edit)
}

test "during a game, the ring stays and no other game begins" {
  expect may_change_court("ann", court => court.seats.swap(1, 2))
  expect not is_allowed_in_game("ann", db => {
    _ = db.courts.update("FRIDAY", court => court.seats.swap(1, 2))
  })

  expect is_allowed_in_game("ann", db => {
    _ = db.courts.update("FRIDAY", court => court.door.clear())
  })

  expect not is_allowed_in_game("ann", db => begin_game(edit db, 2, fresh_game(forger: 1)))
}

test "the setting changes only between games" {
  expect may_change_court("ann", court => { court.plays_with_accomplice = true })
  expect not is_allowed_in_game("ann", db => {
    _ = db.courts.update("FRIDAY", court => { court.plays_with_accomplice = true })
  })
}

test "a closed court's games and talk go with it" {
  expect not is_allowed("ann", db => db.courts.remove("FRIDAY"))
  expect is_allowed("ann", db => {
    db.courts.remove("FRIDAY")
    db.games.remove(("FRIDAY", 1))
  })
}

// ## Fair play

fn may_save_game(user_id: Str, game: Game) -> Bool {
  is_allowed_in_game(user_id, db => db.games.put(("FRIDAY", 1), Private("FRIDAY", game)))
}

test "each player adds only to their own moves" {
  expect not may_save_game("ann", fresh_game(forger: 0))

  var game = game_so_far()
  game.make_move(2, 1, :open, epoch)
  expect may_save_game("cy", game) and not may_save_game(each("ann", "bo"), game)
}

test "nobody is replaced by a stand-in unless they chose that, or were late for the bell" {
  var game = game_so_far()
  game.set_away(2, true)
  expect may_save_game("cy", game) and not may_save_game("ann", game)
}

test "nothing is saved in which a stand-in has moved ahead of someone who is present" {
  var was = game_so_far(), moved = game_so_far()
  was.set_away(2, true)
  moved.make_move(2, 1, :pass(none), epoch)
  moved.set_away(2, true)
  expect not is_allowed_after(was, 1, each("ann", "cy"), db => {
    db.games.put(("FRIDAY", 1), Private("FRIDAY", moved))
  })
}

test "a bell gives a full minute, and only someone who is late stops it" {
  var silent = game_so_far()
  silent.make_move(0, 1, :pass(none), epoch)
  silent.set_away(3, true)
  var ringing = copy silent, hurried = copy silent
  ringing.ring_bell(0, 1, Moment.epoch())
  hurried.ring_bell(0, 1, Moment.epoch() - 1s)
  var answered = copy ringing
  answered.answer_bell(1)
  for (was, user_id, game, is_fair) in [
    (silent, "ann", ringing, true),
    (silent, "ann", hurried, false),
    (ringing, "ann", hurried, false),
    (ringing, "bo", answered, true),
    (ringing, "ann", answered, false),
    (ringing, "di", answered, false),
  ] {
    expect is_fair == is_allowed_after(was, 1, user_id, db => {
      db.games.put(("FRIDAY", 1), Private("FRIDAY", game))
    })
  }
}

test "nobody stops the last bell, or changes when the first was rung" {
  (is_last, first) = each((false, Moment.epoch() - 10m + 1ms), (true, Moment.epoch() - 10m))
  var silent = game_so_far()
  silent.make_move(0, 1, :pass(none), epoch)
  var answered = copy silent, afresh = copy silent
  answered.ring_bell(0, 1, first)
  answered.answer_bell(1)
  var ringing = copy answered
  ringing.ring_bell(0, 1, Moment.epoch())
  afresh.ring_bell(0, 1, Moment.epoch())
  for (was, game, is_fair) in [
    (answered, ringing, true),
    (ringing, answered, not is_last),
    (ringing, silent, false),
    (answered, silent, false),
    (answered, afresh, false),
    (ringing, afresh, false),
  ] {
    expect is_fair == is_allowed_after(was, 1, "bo", db => {
      db.games.put(("FRIDAY", 1), Private("FRIDAY", game))
    })
  }
}

test "a step begins when it's saved, and nobody changes that afterwards" {
  began = each(epoch, epoch - 1ms, epoch + 1ms)
  second = Game(finished_game().courtiers(), 0, began)
  expect is_allowed("ann", db => begin_game(edit db, 2, second)) == (began == epoch)

  var was = fresh_game(forger: 0)
  seal = Move.seal(Original { gate: :rose, wax: 1 })
  for seat in 0..3 { was.make_move(seat, 0, seal, epoch) }
  var ended = copy was
  ended.make_move(3, 0, seal, began)
  for (earlier, later) in [(was, ended), (fresh_game(forger: 0), second)] {
    expect (began == epoch) == is_allowed_after(earlier, 1, "di", db => {
      db.games.put(("FRIDAY", 1), Private("FRIDAY", later))
    })
  }
}

// ## Talk

fn may_speak(user_id: Str, speaker: Courtier) -> Bool {
  is_allowed(user_id, db => db.remarks.put(("FRIDAY", "1"), Remark { speaker, words: "Aye" }))
}

test "only a seated courtier speaks, and only as themselves" {
  expect may_speak("bo", courtier("bo"))
  expect not may_speak("ann", courtier("bo")) and not may_speak("flo", courtier("flo"))
  expect not may_speak("ann", Courtier { id: "ann", name: "bo" })
  expect not may_speak("ann", Courtier { id: "bo", name: "ann" })
}

// Returns whether Ann may make this edit, when Bo has made this many remarks.
fn may_edit_talk(remark_count: Int, make_edit: fn(edit State)) -> Bool {
  var before = State {}
  before.names.insert("ann", "ann")
  before.courts.insert("FRIDAY", court_of("ann"))
  for id in 0..remark_count {
    before.remarks.insert(("FRIDAY", "{id}"), Remark { speaker: courtier("bo"), words: "Aye" })
  }

  passes_rules(before, "ann", make_edit)
}

test "a remark is never changed, and only goes to make room" {
  own = Remark { speaker: courtier("ann"), words: "Nay" }
  expect not may_edit_talk(each(1, 200), db => db.remarks.remove(("FRIDAY", "0")))
  expect not may_edit_talk(1, db => db.remarks.put(("FRIDAY", "0"), own))
  expect may_edit_talk(200, db => {
    db.remarks.remove(("FRIDAY", "0"))
    db.remarks.insert(("FRIDAY", "200"), own)
  })
}
