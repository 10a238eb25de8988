// Scenes about the bell's countdown, on devices with wrong clocks and slow connections.
import test_tabs { role }
import server/scenarios { move_clock, wait }
import ./main { play, play_with_steady_server, play_with_wrong_clocks }
import ./parties { seconds_shown, waiting_for_di }

with scenarios, test_tabs

test "a device whose clock is slow doesn't promise more than the bell's minute" {
  play_with_wrong_clocks(5m, () => {
    party = waiting_for_di()
    di = party.game_tab(3)
    party.ring(0)
    wait(20.5s)
    expect di.texts(role(:timer)) == ["The bell rings for 40 more seconds."]
  })
}

test "everyone's countdown starts at a minute each time, however slow their clock" {
  set_time_limit(2m)
  play_with_wrong_clocks(each(0s, 3s, 24h), () => {
    party = waiting_for_di()
    tabs = [party.game_tab(1), party.game_tab(3)]
    for _ in 0..2 {
      party.answer(3)
      party.ring(0)
      for (time, shown) in [
        (50.5s, "The bell rings for 10 more seconds."),
        (11s, "Nobody has answered the bell."),
      ] {
        wait(time)
        for tab in tabs { expect tab.texts(role(:timer)) == [shown] }
      }
    }
  })
}

test "someone who opens the game 50 seconds into a bell is shown 10, whatever their clock says" {
  play_with_wrong_clocks(each(0s, 5m, -5m), () => {
    party = waiting_for_di()
    party.ring(0)
    wait(50s)
    di = party.game_tab(3)
    wait(100ms)
    expect di.texts(role(:timer)) == ["The bell rings for 10 more seconds."]
  })
}

test "every countdown stays within two seconds of the truth, with any clock and from any moment" {
  set_time_limit(5m)
  (lag, opened_after) = (each(-24h, -3s, 3s, 24h), each(900ms, 57.2s, 70s))
  play_with_wrong_clocks(lag, () => {
    party = waiting_for_di()
    party.ring(0)
    rung = Clock.monotonic()
    wait(opened_after)
    tabs = [party.game_tab(1), party.game_tab(3), party.hall_tab(3)]
    for pause in [100ms, 1.45s, 30.7s] {
      wait(pause)
      left = max(60s - (Clock.monotonic() - rung), 0s)
      for tab in tabs { expect left - 2s <= 1s * seconds_shown(tab) <= left + 2s }
    }
  })
}

test "a countdown isn't disturbed when its device's clock is changed" {
  change = each(1h, -1h)
  play_with_steady_server(() => {
    party = waiting_for_di()
    party.ring(0)
    di = party.game_tab(3)
    wait(10.5s)
    move_clock(change)
    for left in reverse 45..50 {
      wait(1s)
      expect di.texts(role(:timer)) == ["The bell rings for {left} more seconds."]
    }
  })
}

test "a countdown comes right after its question is lost or held up" {
  play_with_wrong_clocks(5m, () => {
    party = waiting_for_di()
    di = party.game_tab(3)
    di.set_network(each(:lost_request(1), :late_request(4s), :late_reply(4s)), only: "GET /time")
    party.ring(0)
    wait(200ms)
    expect di.texts(role(:timer)) == ["The bell is ringing."] and di.is_visible("I'm still here")
    wait(20.3s)
    expect di.texts(role(:timer)) == ["The bell rings for 40 more seconds."]
  })
}

test "a countdown that's right stays right when a later question is held up" {
  play(() => {
    party = waiting_for_di()
    party.ring(0)
    di = party.game_tab(3)
    wait(10s)
    move_clock(each(0ms, 2ms))  // Rounding can leave the page's count a little short.
    di.set_network(:late_request(4s), only: "GET /time")
    wait(10.5s)
    expect di.texts(role(:timer)) == ["The bell rings for 40 more seconds."]
  })
}
