import tasks
import test_tabs
import server/scenarios { anonymous, kill, start, wait }
import ../share/letters { Account }
import ./account { joined }
import ./main { play }
import ./moves { lying_move }
import ./parties { Party, begun_party, hall_of, new_court_of, party_of, party_of_four, seat_guest }
import ./seating
import ./courts
import ./chronicle

with scenarios

test "only the host begins a game, with four or more, and one at a time" {
  play(() => {
    Party { code, people } = party_of(["Ann", "Bo", "Cy"])
    expect people[0].send(Server.games.begin(code)) fails e
      and e.message == "A game needs at least 4 courtiers."
    seat_guest(people[0], code, joined("Di"))
    expect people[1].send(Server.games.begin(code)) fails e and e.kind is :forbidden
    replies = tasks.map_index(3, _ => people[0].post_call(Server.games.begin(code)))
    expect replies.count(reply => reply.contains("Wait for this game's verdict first.")) == 2
  })
}

test "each game has one forger, and any seat can be it" {
  play(() => {
    people = party_of_four().people
    var forgers = Set<Int>()
    for _ in 0..100 {
      if forgers.size == 4 { break }
      party = new_court_of(people)
      party.begin()
      sights = party.sights()
      [sight] = sights.filter(it => it.role is :forger) else panic("there should be exactly one")
      forgers.add(sight.my_seat)
      people[0].send(Server.courts.close(party.code))
    }

    expect forgers.size == 4
  })
}

test "a court plays its hundredth game, and no more" {
  set_time_limit(5m)
  play(() => {
    party = party_of(["Ann"])
    party.add_automata(3)
    (ann, code) = (party.people[0], party.code)
    for number in 1..=100 {
      expect ann.send(Server.games.begin(code)) == number
      for step in 0..15 {
        ann.send(Server.games.make_move(code, number, step, lying_move(step, 0)))
      }
    }

    expect ann.send(Server.games.begin(code)) fails e
      and e.message == "This court has played its 100 games. Open another to go on."
    expect ann.send(Server.chronicle.read(code)).games.size == 100
  })
}

test "the ring can't change during a game, but can after it" {
  play(() => {
    (party, ed) = (begun_party(), joined("Ed"))
    (ann, code) = (party.people[0], party.code)
    ed.send(Server.seating.knock(code))
    hall = hall_of(ann, code)
    changes = [
      Server.seating.let_in(code, hall.door[0].id),
      Server.seating.add_automaton(code),
      Server.seating.move_seat(code, hall.seats[1].id, none),
      Server.seating.dismiss(code, hall.seats[2].id),
    ]

    for change in changes {
      expect ann.send(change) fails e and e.message.contains("verdict")
    }

    expect party.people[1].send(Server.seating.leave(code)) fails e
      and e.message.contains("verdict")
    party.play_until(15)
    for change in changes { ann.send(change) }

    // Ed wasn't in that game, and Cy is no longer of the court.
    expect ed.send(Server.games.watch(code, 1)) fails e and e.message == "You aren't in that game."
    expect party.sight(2) fails e and e.kind is :forbidden
    expect ann.send(Server.games.begin(code)) == 2
  })
}

test "someone at the door, or a visitor, can't watch or move" {
  play(() => {
    (party, ed) = (begun_party(), joined("Ed"))
    ed.send(Server.seating.knock(party.code))
    expect ed.send(Server.games.watch(party.code, 1)) fails e and e.kind is :forbidden
    expect ed.send(Server.games.make_move(party.code, 1, 0, :ready)) fails e
      and e.kind is :forbidden
    expect anonymous().send(Server.games.watch(party.code, 1)) fails e and e.kind is :signed_out
  })
}

test "when everyone opens twice and passes twice at once, each letter gains one dram" {
  play(() => {
    party = begun_party()
    party.play_until(1)
    for move in [Move.open, Move.pass(none)] {
      _ = tasks.map_index(
        8,
        i => party.people[i % 4].post_call(Server.games.make_move(party.code, 1, 1, move)),
      )
    }

    sights = party.sights()
    expect sights.all(sight => sight.step == 2 and not sight.has_moved())
    expect sights
        .filter_map(sight => sight.note(0, :second_courier))
        .map(it => Int(it.account.weight))
      == [4, 5, 2, 3]
  })
}

test "an opening adds one dram, even if the server crashes or its disk fails" {
  play(() => {
    party = begun_party()
    party.play_until(1)
    opening = Server.games.make_move(party.code, 1, 1, :open)
    _ = simulate(() => party.people[1].post_call(opening))
    party.people[1].send(opening)
    party.play_until(2)
    expect party.sight(2).note(0, :second_courier)?.account == Account { weight: 2, gate: none }
  })
}

test "a game goes on from where it was after a restart" {
  play(() => {
    party = begun_party()
    party.play_until(6)
    party.move(3, :open)
    before = party.sights()
    kill()
    start([])
    expect party.sights() == before
    party.play_until(15)
  })
}

test "a caller without the page can't send too much wax, a story with no gate, or a forgery" {
  play(() => {
    party = begun_party()
    honest = party.people[(party.forger() + 1) % 4]
    for (move, reason) in [
      (`{"seal":{"gate":"rose","wax":6}}`, "Use from 1 to 5 drams of wax."),
      (`{"seal":{"gate":"rose","wax":0}}`, "Use from 1 to 5 drams of wax."),
      (
        `{"tell":{"accounts":[{"weight":1},{"weight":1},{"weight":1},{"weight":1}]}}`,
        "Name the gate",
      ),
    ] {
      body: Text = "\{\"code\":\"{party.code}\",\"number\":1,\"step\":0,\"move\":{move}}"
      expect honest.post("/_calls/games/make_move", body).contains(reason)
    }

    party.play_until(1)
    honest.send(Server.games.make_move(party.code, 1, 1, :open))
    expect honest.send(Server.games.make_move(party.code, 1, 1, :pass(:raven))) fails e
      and e.message == "Only the forger can change a letter's gate."
  })
}

test "a player is told when the host closes the court in the middle of a game" with test_tabs {
  play(() => {
    party = begun_party()
    party.say(1, "Hello")
    tab = party.game_tab(1)
    party.people[0].send(Server.courts.close(party.code))
    wait(5s)
    expect tab.is_visible("No court has that code. It may have been closed.")
  })
}
