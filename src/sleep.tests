// Scenes in which a device sleeps with the game showing. `move_clock` stands for that, since it
// moves every date on, and a page's own count of the time misses it.
import test_tabs { css, role }
import server/scenarios { move_clock, wait }
import ./main { play, play_with_wrong_clocks }
import ./parties { begun_party, seconds_shown, waiting_for_di }

with scenarios, test_tabs

test "the quiet time and the countdown are right two seconds after a device wakes" {
  play(() => {
    party = waiting_for_di()
    party.ring(0)
    (ann, di) = (party.game_tab(0), party.game_tab(3))
    wait(2s)
    move_clock(2m)
    wait(2s)
    expect di.texts(role(:timer)) == ["Nobody has answered the bell."]
    expect ann.texts(css(".waiting-line")) == ["Waiting for Di (quiet for 2 min)."]
  })
}

test "someone who sleeps through a bell on an earlier verdict can still answer it from there" {
  play(() => {
    party = begun_party()
    party.play_until(15)
    di = party.game_tab(3)
    party.begin()
    party.move_truthfully([0, 1, 2], game: 2)
    party.ring(0, game: 2)
    wait(2s)
    move_clock(2m)
    wait(2s)
    expect di.texts(role(:timer)) == ["Nobody has answered the bell."]

    di.click("I'm still here")
    expect di.count(role(:timer)) == 0 and di.address() == "/courts/{party.code}/games/1"
    expect party.go_on(0, game: 2) fails e
      and e.message == "Ring the bell first, and give them a minute."
  })
}

test "every countdown is within two seconds of the truth after any sleep, at any moment" {
  set_time_limit(5m)
  (awake_for, is_asking) = each((100ms, false), (7.3s, false), (16s, true))
  play_with_wrong_clocks(each(0s, -5m), () => {
    party = waiting_for_di()
    party.ring(0)
    ends = Clock.now() + 1m
    tabs = [party.game_tab(1), party.game_tab(3), party.hall_tab(3)]
    if is_asking {
      // A question that's on its way when the device sleeps may not be answered for a long time.
      wait(1s)
      for tab in tabs[..2] { tab.set_network(:late_reply(50s), only: "GET /time") }
    }

    wait(awake_for)
    for asleep_for in [3s, 20s, 2h] {
      move_clock(asleep_for)
      wait(2s)
      left = max(ends - Clock.now(), 0s)
      for tab in tabs { expect left - 2s <= 1s * seconds_shown(tab) <= left + 2s }
    }
  })
}

test "a device that wakes learns what it missed, though its connection has died with no sign" {
  play(() => {
    party = waiting_for_di()
    party.ring(0)
    ann = party.game_tab(0)
    wait(2s)

    // After this remark the page asks for the next change, and the reply to that is held up.
    ann.set_network(:late_reply(50s), only: "/_calls/live")
    party.say(1, "Hm")
    wait(2s)
    move_clock(2m)
    party.answer(3)
    move_clock(1m)
    wait(2s)
    expect ann.texts(css(".waiting-line")) == ["Waiting for Di (quiet for 1 min)."]
    expect ann.count(role(:timer)) == 0
  })
}

test "a quiet time catches up after its device has slept, whether or not the tab was hidden" {
  is_hidden = each(false, true)
  play(() => {
    party = waiting_for_di()
    ann = party.game_tab(0)
    if is_hidden { ann.hide() }
    wait(2s)
    move_clock(2h)
    if is_hidden { ann.show() }
    wait(1s)
    expect ann.texts(css(".waiting-line")) == ["Waiting for Di (quiet for 120 min)."]
  })
}
