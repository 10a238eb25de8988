import ../share/letters { Account }
import ../share/ring { RingSize }
import ./moves { lying_move }
import ./stand_in

// When things happen, in a test that isn't about time.
pub const epoch = Moment.epoch()

// Five courtiers, of whom Cy, in seat 2, is the forger.
pub fn new_game() -> Game {
  Game(["Ann", "Bo", "Cy", "Di", "Ed"].map(name => Courtier { id: name, name }), 2, epoch)
}

// The same, with Flo too. Ed, in seat 4, is the accomplice.
pub fn game_with_accomplice() -> Game {
  Game(
    ["Ann", "Bo", "Cy", "Di", "Ed", "Flo"].map(name => Courtier { id: name, name }),
    2,
    epoch,
    accomplice: 4,
  )
}

// Those who haven't moved make each step's `lying_move`.
pub fn play_until(edit game: Game, step: Step) {
  while game.step < step {
    seat = Seat(game.players.find_where(it => it.steps_done == game.step) else panic("stuck"))
    game.make_move(seat, game.step, lying_move(game.step, seat), epoch)
  }
}

pub fn game_at(step: Step) -> Game {
  var game = new_game()
  play_until(edit game, step)
  game
}

fn refusal(take game: Game, seat: Seat, move: Move) -> Text? {
  game.make_move(seat, game.step, move, epoch) catch error { return error.message }
  none
}

test "a step ends when its last courtier has moved, and nobody moves twice in it" {
  var game = new_game()
  for seat in 0..4 { game.make_move(seat, 0, lying_move(0, seat), epoch) }
  expect game.step == 0 and refusal(game, 3, lying_move(0, 3)) == "You've already made your move."
  game.make_move(4, 0, lying_move(0, 4), epoch)
  expect game.step == 1
}

test "a letter that's opened, looked at again, forged and opened by another gains two drams" {
  var game = game_at(1)
  for _ in 0..2 { game.make_move(2, 1, :open, epoch) }
  game.make_move(2, 1, :pass(:river), epoch)
  play_until(edit game, 2)
  game.make_move(3, 2, :open, epoch)
  play_until(edit game, 3)

  arrivals =
    [0, 1, 2, 3, 4].map(seat => game.letter_with(seat, 0, :recipient)?.account_at(:recipient))
  expect arrivals.map(account => Int(account?.weight else 0)) == [3, 4, 5, 1, 4]
  expect arrivals.filter_map(account => account?.gate) == [:rose, :rose, :rose, :rose, :river]
}

test "only the forger changes a gate, after opening the letter, and to another gate" {
  step = each(1, 2, 6, 12)
  var game = game_at(step)
  expect refusal(game, 2, :pass(each(:rose, :river))) == "Open the letter first."
  for seat in [1, 2] { game.make_move(seat, step, :open, epoch) }
  expect refusal(game, 1, :pass(:river)) == "Only the forger can change a letter's gate."
  expect refusal(game, 2, :pass(:rose)) == "The letter already names that gate."
  expect refusal(game, 2, :pass(:river)) is none
}

test "a move is refused in any phase but its own, and from an old screen" {
  expect refusal(game_at(each(0, 3, 4, 14)), 0, :open)
    == "That can't be done at this point in the game."
  expect refusal(game_at(each(4, 9)), 0, :vote(1))
    == "That can't be done at this point in the game."
  expect refusal(game_at(15), 0, :vote(1)) == "This game is over."

  var game = game_at(2)
  expect game.make_move(0, 1, :open, epoch) fails e and e.message.contains("has moved on")
}

test "a vote is for someone else in the ring" {
  expect refusal(game_at(14), 1, :vote(1)) == "You can't vote for yourself."
  expect refusal(game_at(14), 1, :vote(5)) == "Nobody sits there."
  expect refusal(game_at(14), 1, :ready) is not none
}

// ## What each courtier sees

test "a courier feels a letter's weight when it comes, and reads it only by opening it" {
  var game = game_at(1)
  expect game.sight(3).note(0, :first_courier)?.account == Account { weight: 3, gate: none }
  expect game.sight(3).note(0, :second_courier) is none
  game.make_move(3, 1, :open, epoch)
  expect game.sight(3).note(0, :first_courier)?.account == Account { weight: 3, gate: :rose }

  play_until(edit game, 2)
  expect game.sight(4).note(0, :second_courier)?.account == Account { weight: 4, gate: none }
  expect game.sight(2).note(0, :sender)?.account == Account { weight: 3, gate: :rose }
}

test "stories come out when the last is told, and the truth when the last vote is cast" {
  expect [3, 4, 8, 9, 13, 14].map(step => game_at(step).sight(0).stories.size) == [0, 1, 1, 2, 2, 3]
  expect game_at(14).sight(each(0, 2)).ending is none
  expect [0, 1, 2, 3, 4].map(seat => new_game().sight(seat).role)
    == [:honest, :honest, :forger, :honest, :honest]

  ending = game_at(15).sight(0).ending else panic("the game is over")
  expect ending.forger == 2 and ending.votes == [2, 2, 0, 2, 2] and ending.outcome() is :unmasked
}

test "the accomplice is told who the forger is, and the others only that there is one" {
  var game = game_with_accomplice()
  play_until(edit game, each(0, 14))
  sights = [0, 1, 2, 3, 4, 5].map(seat => game.sight(seat))
  expect sights.map(it => it.role) == [:honest, :honest, :forger, :honest, :accomplice(2), :honest]
  expect sights.all(it => it.has_accomplice and it.ending is none)
  expect not new_game().sight(0).has_accomplice

  play_until(edit game, 15)
  expect game.sight(0).ending?.accomplice == 4
}

test "the accomplice's opening adds a dram, and they can no more change a gate than anyone else" {
  var game = game_with_accomplice()
  game.make_move(3, 0, :seal(Original { gate: :rose, wax: 2 }), epoch)
  play_until(edit game, 1)
  for seat in [1, 4] { game.make_move(seat, 1, :open, epoch) }
  expect refusal(game, each(1, 4), :pass(:raven)) == "Only the forger can change a letter's gate."

  play_until(edit game, 3)
  expect game.sight(5).note(0, :second_courier)?.account.weight == 3
  expect game.sight(0).note(0, :recipient)?.account == Account { weight: 3, gate: :rose }
}

// ## Fair play

test "a game can't be saved with an accomplice who is the forger, has no seat, or is one of five" {
  expect may_be_accomplice(none, 2, 4) and may_be_accomplice(5, 2, 6)
  expect not may_be_accomplice(each(2, 6), 2, 6) and not may_be_accomplice(4, 2, 5)
}

test "no player can change who the accomplice is, or whether there is one" {
  was = game_with_accomplice()
  var changed = copy was
  changed.accomplice = each(none, some(Seat(5)))
  expect was.follows(was, "Ed")
    and not changed.follows(was, "Ed")
    and not was.follows(changed, "Ed")
}

test "a game can't be saved with a forgery by an honest courtier" {
  var players = copy game_at(5).players
  players[2].rounds[0].first = :forged(:raven)
  expect only_forger_forges(players, 2)
  players[each(0, 1, 3, 4)].rounds[0].second = :forged(:raven)
  expect not only_forger_forges(players, 2)
}

test "not even its own player can take back an opening, or change a move that's been made" {
  var was = game_at(6)
  was.make_move(1, 6, :open, epoch)
  var changed = copy was
  expect changed.follows(was, "Bo")
  match each(0..5) {
    0 => changed.players[1].rounds[1].first = :unopened
    1 => changed.players[1].rounds[0].second = :opened
    2 => changed.players[1].rounds[1].original = Original { gate: :raven, wax: 2 }
    3 => changed.players[1].rounds[0].story = Story {
      accounts: [Account { weight: 2, gate: :rose }; 4],
    }
    else => changed.forger = 1
  }

  expect not changed.follows(was, "Bo")
}

// ## A plain model

// A letter as a thing that's handed around, and gets heavier.
data Parcel { gate: Gate, weight: Int }

// What one courtier would like to do in a round. A gate is only forged if they're the forger.
data Plan { original: Original, first: Handling, second: Handling }

fn hand_on(edit parcels: List<Parcel>, round: Int) {
  if round == 1 {
    parcels.push(parcels.remove(0))
  } else {
    parcels.insert(0, parcels.remove(parcels.size - 1))
  }
}

// Does the same to the game and to the parcel, and checks what the courier is shown.
fn carry(edit game: Game, seat: Seat, wish: Handling, edit parcel: Parcel) {
  (step, round, post) = (game.step, round_of(game.step), phase_of(game.step).post())
  expect game.sight(seat).note(round, post)?.account
    == Account { weight: parcel.weight, gate: none }
  if wish is not :unopened {
    game.make_move(seat, step, :open, epoch)
    expect game.sight(seat).note(round, post)?.account.gate == parcel.gate
    parcel.weight += 1
  }

  forged = if seat == game.forger and wish != :forged(parcel.gate) {
    wish.forged_gate()
  } else {
    none
  }

  game.make_move(seat, step, :pass(forged), epoch)
  parcel.gate = forged else parcel.gate
}

test "a round matches letters that are passed from hand to hand" (
  size: RingSize,
  round: Round,
  pick: u8,
  plans: [Plan; 10],
) {
  var game = Game(
    List.filled_by(size, seat => Courtier { id: "{seat}", name: "{seat}" }),
    Seat(Int(pick) % size),
    epoch,
  )
  play_until(edit game, round * 5)
  for seat in 0..size {
    game.make_move(seat, round * 5, :seal(plans[seat].original), epoch)
  }

  var parcels =
    plans[..size].map(plan => Parcel { gate: plan.original.gate, weight: plan.original.wax })
  hand_on(edit parcels, round)
  for seat in 0..size {
    carry(edit game, seat, plans[seat].first, edit parcels[seat])
  }

  hand_on(edit parcels, round)
  for seat in 0..size {
    carry(edit game, seat, plans[seat].second, edit parcels[seat])
  }

  hand_on(edit parcels, round)
  for seat, parcel in parcels {
    expect game.sight(seat).note(round, :recipient)?.account
      == Account { weight: parcel.weight, gate: parcel.gate }
  }
}

// ## Stand-ins

// Their moves are proved to be accepted, but not that they never panic, or that they come to an
// end.
test "stand-ins finish a game from wherever its people leave it" (wishes: List<(Seat, Move)>) {
  var game = if each(false, true) { game_with_accomplice() } else { new_game() }
  play_until(edit game, each(0..15))
  for (seat, move) in wishes {
    _ = game.make_move(seat % game.players.size, game.step, move, epoch) catch _ { continue }
  }

  for seat in 0..game.players.size { game.players[seat].is_away = true }
  stand_in.catch_up(edit game, epoch)
  expect game.is_over()
}

// ## Stalling

// What someone can do in a step without finishing their move, apart from answering the bell.
type Dodge = step_away | come_back | open | ring | go_on

fn dodge(edit game: Game, seat: Seat, how: Dodge, now: Moment) {
  {
    match how {
      :step_away => game.set_away(seat, true)
      :come_back => game.set_away(seat, false)
      :open => game.make_move(seat, game.step, :open, now)
      :ring => game.ring_bell(seat, game.step, now)
      :go_on => game.go_on(seat, game.step, now)
    }
  } catch _ {
    return
  }

  stand_in.catch_up(edit game, now)
}

// Ann and Bo have moved, and the other three never do. Ann rings whenever the bell is silent. Each
// time, the others dodge, and then all of them answer after this long.
test "bells can be answered for just ten minutes, and then the step ends, whatever anyone does" (
  dodges: List<(Seat, Dodge)>,
) {
  (step, pause) = (each(0, 7, 14), each(50s, 59s))
  var game = game_at(step), now = Moment.epoch()
  for seat in 0..2 { game.make_move(seat, step, lying_move(step, seat), epoch) }

  loop {
    rung = now
    game.ring_bell(0, step, rung)
    now += pause
    for (seat, how) in dodges {
      dodge(edit game, 1 + seat % 4, how, now)
      if game.step > step { return }  // All three have stepped away.
    }

    for seat in 1..5 { game.answer_bell(seat) }
    expect (game.bell_ends is none) == (rung < Moment.epoch() + 10m)
    if game.bell_ends is none { continue }

    expect game.go_on(0, step, rung + 60s - 1ms) fails _
    game.go_on(0, step, rung + 60s)
    stand_in.catch_up(edit game, rung + 60s)
    expect game.step == step + 1
    return
  }
}

test "a game that was saved with no time for its first bell counts from the next one" {
  var game = new_game()
  game.make_move(0, 0, lying_move(0, 0), epoch)
  game.bell_ends = Moment.epoch()
  for (time, is_last) in [(1h, false), (2h, false), (2h + 10m - 1ms, false), (2h + 10m, true)] {
    game.ring_bell(0, 0, Moment.epoch() + time)
    expect game.sight(1).is_last_bell == is_last
    game.answer_bell(1)
    expect (game.bell_ends is not none) == is_last
  }
}
