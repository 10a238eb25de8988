// Scenes about how long each late courtier has been quiet.
import tasks
import server/scenarios { kill, start, wait }
import ./courts
import ./games
import ./main { play }
import ./parties { Party, begun_party, plain_move }
import ./talk

with scenarios

fn Party.make_moves(self, seats: [Int]) {
  for seat in seats { @move(seat, plain_move(@sight(seat))) }
}

fn Party.ring(self) {
  @people[0].send(Server.games.ring_bell(@code, 1, @sight(0).step))
}

fn Party.answer(self, seat: Int) { @people[seat].send(Server.games.answer_bell(@code, 1)) }
fn Party.speak(self, seat: Int) { @people[seat].send(Server.talk.say(@code, "Hm")) }

fn Party.set_away(self, seat: Int, is_away: Bool) {
  @people[seat].send(Server.games.set_away(@code, 1, is_away))
}

// How many minutes each courtier has been quiet, by what Ann is sent.
fn Party.minutes_quiet(self) -> List<Int?> {
  faces = @sight(0).faces
  now = Clock.now()
  faces.map(face => face.quiet_since.map(since => (now - since).ms() / 60_000))
}

test "those who are late have been quiet since the step began, whatever the others do" {
  play(() => {
    party = begun_party()
    wait(2m)
    party.make_moves([0, 1])
    party.ring()
    wait(1m)
    kill()
    start([])
    expect party.minutes_quiet() == [none, none, 3, 3]

    party.make_moves([2, 3])
    wait(1m)
    expect party.minutes_quiet() == [1, 1, 1, 1]
  })
}

test "a step that a stand-in ends starts everyone's time too" {
  is_by_choice = each(false, true)
  play(() => {
    party = begun_party()
    party.make_moves([0, 1, 2])
    party.ring()
    wait(5m)
    if is_by_choice {
      party.set_away(3, true)
    } else {
      party.people[0].send(Server.games.go_on(party.code, 1, 0))
    }

    wait(1m)
    expect party.minutes_quiet() == [1, 1, 1, none]
  })
}

test "opening a letter doesn't restart its courier's time, which would give the opening away" {
  play(() => {
    party = begun_party()
    party.play_until(each(1, 2))
    wait(3m)
    party.move(2, :open)
    expect party.minutes_quiet() == [3, 3, 3, 3]
  })
}

// ## Breaking the quiet

// Ann and Bo have sealed, and Cy and Di have been quiet for three minutes.
fn waiting_for_two() -> Party {
  party = begun_party()
  party.make_moves([0, 1])
  wait(3m)
  party
}

type Sign = answer | come_back | speak

test "answering, coming back or speaking restarts that courtier's time alone, for that step" {
  sign = each(Sign.all)
  play(() => {
    party = waiting_for_two()
    party.ring()
    match sign {
      :answer => party.answer(2)
      :come_back => for is_away in [true, false] { party.set_away(2, is_away) }
      :speak => party.speak(2)
    }

    wait(1m)
    kill()
    start([])
    expect party.minutes_quiet() == [none, none, 1, 4]

    party.make_moves([2, 3])
    expect party.minutes_quiet() == [0, 0, 0, 0]
  })
}

test "when two answer the bell or speak at once, both are heard" {
  is_speaking = each(false, true)
  play(() => {
    party = waiting_for_two()
    party.ring()
    _ = tasks.map(party.people[2..], person => if is_speaking {
      person.post_call(Server.talk.say(party.code, "Here"))
    } else {
      person.post_call(Server.games.answer_bell(party.code, 1))
    })

    expect party.minutes_quiet() == [none, none, 0, 0]
    expect (party.sight(0).bell_ends is not none) == is_speaking
  })
}

test "a call that's refused, or that does nothing in this game, restarts no time" {
  play(() => {
    party = waiting_for_two()
    (cy, code) = (party.people[2], party.code)
    expect party.move(2, :ready) fails _
    expect cy.send(Server.games.go_on(code, 1, 0)) fails _
    expect cy.post("/_calls/talk/say", "\{\"code\":\"{code}\",\"words\":\" \"}").status() == 400
    cy.send(Server.talk.say(cy.send(Server.courts.open("Study")), "Hm"))
    party.answer(2)
    party.set_away(2, false)
    expect party.minutes_quiet() == [none, none, 3, 3]
  })
}

test "speaking doesn't put off the last bell, and an answer to that restarts no time" {
  play(() => {
    party = waiting_for_two()
    party.ring()
    party.answer(2)
    wait(10m)
    party.speak(3)
    party.ring()
    party.answer(2)
    expect party.sight(0).is_last_bell and party.minutes_quiet() == [none, none, 10, 0]
  })
}

test "a remark still counts once 200 others have pushed it out of the talk" {
  play(() => {
    party = waiting_for_two()
    party.speak(3)
    for _ in 0..200 { party.speak(0) }
    expect party.people[0].send(Server.talk.listen(party.code)).all(remark => remark.is_mine)
    expect party.minutes_quiet() == [none, none, 3, 0]
  })
}
