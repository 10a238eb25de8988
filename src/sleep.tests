// Scenes in which a device sleeps with the game showing. `move_clock` stands for that, since it
// moves every date on, and a page's own count of the time misses it.
import test_tabs { css, role }
import server/scenarios { move_clock, wait }
import ./games
import ./main { play, play_with_steady_server }
import ./parties { Party, begun_party, plain_move }

with scenarios, test_tabs

// Ann, Bo and Cy seal at once, and Ann rings.
fn ringing_for_di() -> Party {
  party = begun_party()
  for seat in 0..3 { party.move(seat, plain_move(party.sight(seat))) }
  party.people[0].send(Server.games.ring_bell(party.code, 1, 0))
  party
}

test "the quiet time and the countdown are right two seconds after a device wakes" {
  play(() => {
    party = ringing_for_di()
    (ann, di) = (party.game_tab(0), party.game_tab(3))
    wait(2s)
    move_clock(2m)
    wait(2s)
    expect di.texts(role(:timer)) == ["Nobody has answered the bell."]
    expect ann.texts(css(".waiting-line")) == ["Waiting for Di (quiet for 2 min)."]
  })
}

test "a countdown isn't disturbed when its device's clock is changed" {
  change = each(1h, -1h)
  play_with_steady_server(() => {
    di = ringing_for_di().game_tab(3)
    wait(10.5s)
    move_clock(change)
    for left in reverse 45..50 {
      wait(1s)
      expect di.texts(role(:timer)) == ["The bell rings for {left} more seconds."]
    }
  })
}
