// Each of these plays a scene twice, changing only a secret. Then the other courtiers, who include
// the host, call every export, and the test fails if any of them is sent anything different.
import test_tabs
import server/scenarios { Reply, wait }
import server/two_worlds { Worlds }
import ../share/letters { Account }
import ./games
import ./main { play, play_with_stopped_clock }
import ./moves { lying_move }
import ./parties {
  FixedLots, Lots, Party, begun_party, begun_with_accomplice, new_court_of, party_of_four,
  party_of_six,
}
import ./chronicle
import ./courts
import ./seating
import ./talk

with scenarios

fn post_move(party: Party, seat: Int, step: Step, move: Move) -> Reply {
  party.people[seat].post_call(Server.games.make_move(party.code, 1, step, move))
}

// Sends each kind of move that doesn't belong in this step, and tries to go on without the others.
// The two worlds compare the refusals.
fn try_wrong_calls(party: Party, seat: Int) {
  sight = party.sight(seat)
  story = Story { accounts: [Account { weight: 5, gate: :rose }; 4] }
  var moves = List<Move>()
  if sight.phase() is not :sealing { moves.push(:seal(Original { gate: :rose, wax: 5 })) }
  if not sight.phase().post().is_courier() { moves.extend([:open, :pass(none)]) }
  if sight.role is not :forger { moves.extend(Gate.all.map(gate => Move.pass(gate))) }
  if sight.phase() is not :telling { moves.push(:tell(story)) }
  if sight.phase() is not :debating { moves.push(:ready) }
  for suspect in 0..=party.people.size {
    if sight.phase() is not :voting or suspect == seat or suspect == party.people.size {
      moves.push(:vote(suspect))
    }
  }

  for move in moves {
    expect post_move(party, seat, sight.step, move).status() >= 400
  }

  expect party.go_on(seat) fails _
}

// Only the courtier in `seat` may know which of the two moves they made.
fn hide_choice(
  edit worlds: Worlds,
  party: Party,
  seat: Int,
  step: Step,
  first: Move,
  second: Move,
) {
  _ = worlds.secretly_either(
    owner: party.people[seat],
    outsiders: [1, 2, 3].map(ahead => party.people[(seat + ahead) % 4]),
    () => post_move(party, seat, step, first),
    () => post_move(party, seat, step, second),
  )
}

test "nobody can tell what gate or wax someone else chose" {
  set_time_limit(5m)
  two_worlds.run(play, worlds => {
    (first, second) = (Original { gate: :rose, wax: 1 }, Original { gate: :crown, wax: 5 })
    hide_choice(edit worlds, begun_party(), 1, 0, :seal(first), :seal(second))
  })
}

// The others move, and Ann rings the bell and goes on.
fn go_on_without(party: Party, late: Int) {
  step = party.sight(0).step
  for seat in 0..party.people.size {
    if seat != late { party.move(seat, lying_move(step, seat)) }
  }

  party.ring(0)
  wait(1m)
  party.go_on(0)
}

// two_worlds only tries a mutation that it has seen work, so a scene goes on once, at its start.
fn seal_without_bo(party: Party) {
  go_on_without(party, 1)
  party.set_away(1, false)
}

// Cy may or may not open Ann's letter, which Bo has carried. Di gets it next.
fn hide_opening(edit worlds: Worlds, party: Party, outsiders: [Int]) {
  party.play_until(2)
  _ = worlds.secretly(
    owner: party.people[2],
    outsiders: outsiders.map(seat => party.people[seat]),
    () => post_move(party, 2, 2, :open),
  )
}

test "nobody can tell whether a letter that they don't hold was opened, or what it now weighs" {
  set_time_limit(5m)
  two_worlds.run(play, worlds => {
    party = begun_party()
    seal_without_bo(party)
    hide_opening(edit worlds, party, outsiders: [0, 1, 3])
    party.move(2, :pass(none))
    for seat in [0, 1, 3] { try_wrong_calls(party, seat) }

    // Di can't end the step, which would bring her the letter, with no bell or while it's ringing.
    party.move(3, :pass(none))
    try_wrong_calls(party, 3)
    party.ring(3)
    for seat in [0, 1, 3] { try_wrong_calls(party, seat) }
  })
}

test "going on without a courier doesn't show whether they had opened their letter" {
  set_time_limit(5m)
  with Lots, Random = FixedLots {} {
    two_worlds.run(play, worlds => {
      party = begun_party()
      hide_opening(edit worlds, party, outsiders: [0, 1])
      Lots.fix(choices: 2, drawn: 1)  // Cy's stand-in leaves it sealed, if Cy has.
      go_on_without(party, 2)
      expect party.sight(0).step == 3
    })
  }
}

test "the next courier can't tell a forgery from an honest look, without opening the letter" {
  set_time_limit(5m)
  two_worlds.run(play, worlds => {
    party = begun_party()
    party.play_until(1)
    forger = party.forger()
    party.move(forger, :open)
    hide_choice(edit worlds, party, forger, 1, :pass(:raven), :pass(none))
    party.play_until(2)
    party.move((forger + 1) % 4, :pass(none))
  })
}

// Cy makes one move or the other in this step, and then the others try every wrong call.
fn hide_testimony(edit worlds: Worlds, step: Step, first: Move, second: Move) {
  party = begun_party()
  seal_without_bo(party)
  for earlier in 1..step {
    for seat in 0..4 {
      _ = post_move(party, seat, earlier, lying_move(earlier, seat))
    }
  }

  // A secret's owner has to be able to tell the worlds apart, but not even Cy is shown his story or
  // his vote until they're out. So he says which it was, in a court where he sits alone.
  study = party.people[2].send(Server.courts.open("Study"))
  _ = worlds.secretly_either(
    owner: party.people[2],
    outsiders: [0, 1, 3].map(seat => party.people[seat]),
    () => {
      party.move(2, first)
      party.people[2].post_call(Server.talk.say(study, "The first"))
    },
    () => {
      party.move(2, second)
      party.people[2].post_call(Server.talk.say(study, "The second"))
    },
  )

  for seat in [0, 1, 3] { try_wrong_calls(party, seat) }
}

test "nobody can tell what story someone else has sworn to, until all are told" {
  set_time_limit(10m)
  light = Story { accounts: [Account { weight: 1, gate: :rose }; 4] }
  heavy = Story { accounts: [Account { weight: 5, gate: :crown }; 4] }
  two_worlds.run(play, worlds => hide_testimony(edit worlds, 3, :tell(light), :tell(heavy)))
}

test "nobody can tell who someone else has voted for, until all have voted" {
  set_time_limit(10m)
  two_worlds.run(play, worlds => hide_testimony(edit worlds, 14, :vote(0), :vote(1)))
}

// ## Who the forger is

// The host begins a game that has these roles. The reply is for two_worlds, which needs one.
fn deal_roles(party: Party, forger: Int, accomplice: Int? = none) -> Reply {
  party.fix_roles(forger, accomplice: accomplice)
  reply = party.people[0].post_call(Server.games.begin(party.code))
  if accomplice is some(seat) {
    expect party.sight(seat).role == :accomplice(forger)
  } else {
    expect party.forger() == forger
  }

  reply
}

test "neither the host nor another honest courtier can tell who the forger is" {
  set_time_limit(10m)
  with Lots, Random = FixedLots {} {
    two_worlds.run(play, worlds => {
      party = party_of_four()
      _ = worlds.secretly_either(
        owner: party.people[2],
        outsiders: party.people[..2],
        () => deal_roles(party, forger: 2),
        () => deal_roles(party, forger: 3),
      )

      // This goes on to the first debate, and leaves Bo to move in it.
      for seat in [0, 1] { try_wrong_calls(party, seat) }
      seal_without_bo(party)
      for step in 1..=4 {
        party.play_until(step)
        party.move(0, lying_move(step, 0))
        for seat in [0, 1] { try_wrong_calls(party, seat) }
      }
    })
  }
}

// ## The accomplice

test "nobody else can tell who the accomplice is, not even the forger or the host" {
  set_time_limit(10m)
  with Lots, Random = FixedLots {} {
    two_worlds.run(play, worlds => {
      party = party_of_six()
      _ = worlds.secretly_either(
        owner: party.people[4],
        outsiders: party.people[..4],
        () => deal_roles(party, forger: 2, accomplice: 4),
        () => deal_roles(party, forger: 2, accomplice: 5),
      )

      seal_without_bo(party)
      for seat in 0..4 { try_wrong_calls(party, seat) }
    })
  }
}

// All that Ann, Bo, Cy and Di are sent in a game, up to its last vote. Each tries moves of every
// kind at each step, which has Cy forge, and everyone vote for Ed if they can.
fn sent_to_the_others(party: Party) -> List<Text> {
  var sent = List<Text>()
  for step in 0..15 {
    for seat in 0..(if step == 14 { 5 } else { 6 }) {
      (person, code) = (party.people[seat], party.code)
      var replies = List<Reply>()
      for move in [Move.pass(:raven), :open, :pass(:raven), :vote(4), lying_move(step, seat)] {
        replies.push(post_move(party, seat, step, move))
      }

      replies.push(person.post_call(Server.games.go_on(code, 1, step)))
      replies.push(person.post_call(Server.games.watch(code, 1)))
      replies.push(person.post_call(Server.chronicle.read(code)))
      if seat < 4 {
        sent.extend(replies.map(reply => "{reply.status()} {reply.body}"))
      }
    }
  }

  sent
}

test "a whole game is the same for everyone else, whether Ed or Flo is the accomplice" {
  set_time_limit(5m)
  with Lots, Random = FixedLots {} {
    // A sight says when its step began, so both games have to be played at the same time.
    play_with_stopped_clock(() => {
      people = party_of_six().people
      [with_ed, with_flo] = [4, 5].map(accomplice => {
        party = new_court_of(people)
        party.play_with_accomplice(true)
        _ = deal_roles(party, forger: 2, accomplice: accomplice)
        sent = sent_to_the_others(party)
        expect party.sight(2).step == 14 and party.sight(2).my_forgeries() == 6
        sent
      }) else panic("there are two games")

      expect with_ed == with_flo
    })
  }
}

test "the accomplice can't tell that the forger has forged a letter, until it comes to them" {
  set_time_limit(10m)
  with Lots, Random = FixedLots {} {
    two_worlds.run(play, worlds => {
      party = begun_with_accomplice()
      seal_without_bo(party)

      // two_worlds has to see Ed leave somewhere, before it will try that on this court.
      study = new_court_of([party.people[0], party.people[4]], name: "Study")
      party.people[4].send(Server.seating.leave(study.code))

      party.move(4, :open)
      _ = worlds.secretly_either(
        owner: party.people[2],
        outsiders: [party.people[4]],
        () => {
          party.move(2, :open)
          post_move(party, 2, 1, :pass(:raven))
        },
        () => post_move(party, 2, 1, :pass(none)),
      )

      // Bo's letter goes on to Di, and would be delivered to Ed after this leg.
      try_wrong_calls(party, 4)
      party.play_until(2)
      party.move(3, :pass(none))
      try_wrong_calls(party, 4)
    })
  }
}

// ## Live updates
// two_worlds doesn't follow these, so this scene reads what reaches the other courtiers' browsers.

test "an opening sends nobody else's page anything, though passing the letter on does"
    with test_tabs {
  (step, is_ringing) = (each(1, 7), each(false, true))
  play(() => {
    party = begun_party()
    party.play_until(step)
    if is_ringing {
      party.move(0, :pass(none))
      party.ring(0)
    }

    tabs = [party.game_tab(0), party.hall_tab(2), party.people[3].open_tab("/")]

    wait(3s)
    before = tabs.map(tab => tab.received_text())
    party.move(1, :open)
    wait(3s)
    expect tabs.map(tab => tab.received_text()) == before

    party.move(1, :pass(none))
    wait(3s)
    expect tabs[0].received_text() != before[0]
  })
}
