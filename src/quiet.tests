// Scenes about how long each late courtier has been quiet.
import server/scenarios { kill, start, wait }
import ./games
import ./main { play }
import ./parties { Party, begun_party, plain_move }

with scenarios

fn Party.make_moves(self, seats: [Int]) {
  for seat in seats { @move(seat, plain_move(@sight(seat))) }
}

// How many minutes each courtier has been quiet, by what Ann is sent.
fn Party.minutes_quiet(self) -> List<Int?> {
  faces = @sight(0).faces
  now = Clock.now()
  faces.map(face => face.quiet_since.map(since => (now - since).ms() / 60_000))
}

test "those who are late have been quiet since the step began, whatever the others do" {
  play(() => {
    party = begun_party()
    wait(2m)
    party.make_moves([0, 1])
    party.people[0].send(Server.games.ring_bell(party.code, 1, 0))
    wait(1m)
    kill()
    start([])
    expect party.minutes_quiet() == [none, none, 3, 3]

    party.make_moves([2, 3])
    wait(1m)
    expect party.minutes_quiet() == [1, 1, 1, 1]
  })
}

test "a step that a stand-in ends starts everyone's time too" {
  is_by_choice = each(false, true)
  play(() => {
    party = begun_party()
    party.make_moves([0, 1, 2])
    party.people[0].send(Server.games.ring_bell(party.code, 1, 0))
    wait(5m)
    if is_by_choice {
      party.people[3].send(Server.games.set_away(party.code, 1, true))
    } else {
      party.people[0].send(Server.games.go_on(party.code, 1, 0))
    }

    wait(1m)
    expect party.minutes_quiet() == [1, 1, 1, none]
  })
}

test "opening a letter doesn't restart its courier's time, which would give the opening away" {
  play(() => {
    party = begun_party()
    party.play_until(each(1, 2))
    wait(3m)
    party.move(2, :open)
    expect party.minutes_quiet() == [3, 3, 3, 3]
  })
}
