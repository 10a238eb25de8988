// Scenes about ringing the bell and answering it.
import test_tabs
import server/scenarios { kill, start, wait }
import ./games
import ./main { play }
import ./parties { waiting_for_di }

with scenarios

test "an answered bell doesn't let the court go on, however long ago it was rung" with test_tabs {
  play(() => {
    party = waiting_for_di()
    party.ring(0)
    party.game_tab(3).click("I'm still here")
    wait(2h)
    expect party.go_on(0) fails e and e.message == "Ring the bell first, and give them a minute."
  })
}

test "a bell lasts through a restart, isn't silenced by those who wait, and ends with its step" {
  play(() => {
    party = waiting_for_di()
    expect party.ring(3) fails e and e.message == "Make your own move first."
    party.ring(0)
    party.answer(1)
    kill()
    start([])
    expect party.has_bell()

    wait(2m)
    party.play_until(1)
    party.move(0, :pass(none))
    from_old_screen = Server.games.go_on(party.code, 1, 0)
    expect party.people[0].send(from_old_screen) fails e and e.message.contains("moved on")
    expect party.go_on(0) fails e and e.message.contains("Ring the bell first")
  })
}

test "a bell's minute runs on while the server is down" {
  play(() => {
    party = waiting_for_di()
    party.ring(0)
    kill()
    wait(1m)
    start([])
    party.go_on(0)
    expect party.sight(3).is_away()
  })
}

// ## The last bell

test "a bell that's rung ten minutes after the first can't be answered, even after a restart" {
  play(() => {
    party = waiting_for_di()
    for pause in [9m + 55s, 35s] {
      party.ring(0)
      expect party.does_answer_stop_bell(3)
      wait(pause)
    }

    kill()
    start([])
    party.ring(1)
    expect not party.does_answer_stop_bell(3)

    wait(59s)
    expect party.go_on(0) fails e and e.message.contains("still ringing")
    wait(1s)
    expect not party.does_answer_stop_bell(3)
    party.go_on(0)
    expect party.sight(3).step == 1 and party.sight(3).is_away()
  })
}

test "someone who moves during the last bell keeps their seat, and the next step starts afresh" {
  play(() => {
    party = waiting_for_di()
    party.stall()
    party.ring(0)
    expect not party.does_answer_stop_bell(3)
    wait(30s)
    party.move_truthfully([3])
    party.move(0, :pass(none))
    wait(30s)
    party.ring(0)
    expect not party.sight(3).is_away() and party.does_answer_stop_bell(3)
  })
}
