// Each of these plays a scene twice, changing only a secret. Then the other courtiers, who include
// the host, call every export, and the test fails if any of them is sent anything different.
import server/scenarios { Reply }
import server/two_worlds { Worlds }
import ./games
import ./main { play }
import ./parties { Party, begun_party }

with scenarios

fn post_move(party: Party, seat: Int, step: Step, move: Move) -> Reply {
  party.people[seat].post_call(Server.games.make_move(party.code, 1, step, move))
}

// Only the courtier in `seat` may know which of the two moves they made.
fn hide_choice(
  edit worlds: Worlds,
  party: Party,
  seat: Int,
  step: Step,
  first: Move,
  second: Move,
) {
  _ = worlds.secretly_either(
    owner: party.people[seat],
    outsiders: [1, 2, 3].map(ahead => party.people[(seat + ahead) % 4]),
    () => post_move(party, seat, step, first),
    () => post_move(party, seat, step, second),
  )
}

test "nobody can tell what gate or wax someone else chose" {
  set_time_limit(5m)
  two_worlds.run(play, worlds => {
    (first, second) = (Original { gate: :rose, wax: 1 }, Original { gate: :crown, wax: 5 })
    hide_choice(edit worlds, begun_party(), 1, 0, :seal(first), :seal(second))
  })
}

test "nobody can tell whether a letter that they don't hold was opened, or what it now weighs" {
  set_time_limit(5m)
  two_worlds.run(play, worlds => {
    party = begun_party()
    party.play_until(2)

    // Cy has Ann's letter, which Bo has carried. Di, who gets it next, hasn't had it yet.
    outsiders = [0, 1, 3].map(seat => party.people[seat])
    _ = worlds.secretly(
      owner: party.people[2],
      outsiders: outsiders,
      () => post_move(party, 2, 2, :open),
    )
    party.move(2, :pass(none))
    for outsider in outsiders { _ = outsider.post_call(Server.games.go_on(party.code, 1, 2)) }
  })
}

test "the next courier can't tell a forgery from an honest look, without opening the letter" {
  set_time_limit(5m)
  two_worlds.run(play, worlds => {
    party = begun_party()
    party.play_until(1)
    forger = party.forger()
    party.move(forger, :open)
    hide_choice(edit worlds, party, forger, 1, :pass(:raven), :pass(none))
    party.play_until(2)
    party.move((forger + 1) % 4, :pass(none))
  })
}
