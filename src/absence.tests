import tasks
import test_tabs { css, role }
import server/scenarios { kill, move_clock, start, wait }
import ./games
import ./main { play, play_with_wrong_clocks }
import ./parties { Party, begun_party, party_of, seconds_shown, waiting_for_di }

with scenarios

test "the court goes on without someone who ignores the bell, and they can come back"
    with test_tabs {
  play(() => {
    party = waiting_for_di()
    (ann, di) = (party.game_tab(0), party.game_tab(3))
    ann.click("Ring the bell")
    wait(20.5s)  // This falls between two of the countdown's ticks.
    expect di.texts(role(:timer)) == ["The bell rings for 40 more seconds."]
    ann.click("Go on without them")
    expect ann.is_visible("The bell is still ringing. Give them their minute.")

    wait(41s)
    ann.click("Go on without them")
    wait(2s)
    expect ann.is_visible("You're carrying Di's letter")
      and ann.is_visible(role(:img, "A stand-in plays for Di"))
    expect not party.has_bell()
    di.click("Take my seat back")
    party.play_until(2)
    wait(2s)
    expect di.is_visible("You're carrying Bo's letter")
  })
}

test "someone who answers the bell can't be replaced, however long they think" with test_tabs {
  play(() => {
    party = waiting_for_di()
    party.ring(0)
    party.game_tab(3).click("I'm still here")
    wait(2h)
    expect party.go_on(0) fails e and e.message == "Ring the bell first, and give them a minute."
  })
}

test "a bell lasts through a restart, isn't silenced by those who wait, and ends with its step" {
  play(() => {
    party = waiting_for_di()
    expect party.ring(3) fails e and e.message == "Make your own move first."
    party.ring(0)
    party.answer(1)
    kill()
    start([])
    expect party.has_bell()

    wait(2m)
    party.play_until(1)
    party.move(0, :pass(none))
    from_old_screen = Server.games.go_on(party.code, 1, 0)
    expect party.people[0].send(from_old_screen) fails e and e.message.contains("moved on")
    expect party.go_on(0) fails e and e.message.contains("Ring the bell first")
  })
}

test "a bell's minute runs on while the server is down" {
  play(() => {
    party = waiting_for_di()
    party.ring(0)
    kill()
    wait(1m)
    start([])
    party.go_on(0)
    expect party.sight(3).is_away()
  })
}

test "everyone but the last person can step away, and those who have can't hurry them"
    with test_tabs {
  play(() => {
    party = begun_party()
    tab = party.game_tab(1)
    tab.click("Step away")
    tab.click("Let it play")
    expect tab.is_visible("A stand-in is playing for you")
    for seat in [2, 3] { party.set_away(seat, true) }

    expect party.set_away(0, true) fails e
      and e.message == "Nobody else is playing, so the game will wait for you."
    expect party.ring(1) fails e and e.message == "Take your seat back first."
    party.play_until(15)
    expect party.sight(1).ending is not none
  })
}

// Di has missed the bell on the last story, and Ann and Bo have voted since.
fn voting_without_di() -> Party {
  party = begun_party()
  party.play_until(13)
  party.move_truthfully([0, 1, 2])
  party.ring(0)
  wait(1m)
  party.go_on(0)
  expect party.sight(3).phase() is :voting and not party.sight(3).has_moved()

  for seat in 0..2 { party.move(seat, :vote(2)) }
  party
}

test "someone who misses the last story, and comes back in time, casts their own vote"
    with test_tabs {
  play(() => {
    party = voting_without_di()
    (ann, di) = (party.game_tab(0), party.game_tab(3))
    expect ann.is_visible("Waiting for Cy.") and di.title() == "Friday"
    di.click("Take my seat back")
    party.move(2, :vote(0))
    wait(2s)
    expect ann.is_visible("Waiting for Di.") and di.title() == "Your move · Friday"

    di.click("Suspect Bo")
    di.click("Accuse Bo")
    expect party.sight(0).ending?.votes == [2, 2, 0, 1]
    expect di.texts(css(".votes small")).has("Named by Di")
  })
}

test "someone who stays away can't answer the bell or move, and their stand-in votes last" {
  play(() => {
    party = voting_without_di()
    party.ring(0)
    party.answer(3)
    expect party.has_bell()
    expect party.move(3, :vote(1)) fails e and e.message == "Take your seat back first."

    party.move(2, :vote(0))
    expect party.sight(0).ending is not none
  })
}

test "someone who comes back just as the last vote is cast either votes, or is told it's over" {
  first = each(0, 1)
  play(() => {
    party = voting_without_di()
    replies = tasks.map_index(2, i => {
      if i == first {
        party.people[3].post_call(Server.games.set_away(party.code, 1, false))
      } else {
        party.people[2].post_call(Server.games.make_move(party.code, 1, 14, :vote(0)))
      }
    })

    sight = party.sight(3)
    expect replies[first].contains("This game is over.") == (sight.ending is not none)
    expect sight.is_late() == (sight.ending is none) and replies[1 - first].status() < 400
  })
}

test "someone who steps away from the vote for a second keeps it, and can be late for it" {
  play(() => {
    party = begun_party()
    party.play_until(14)
    party.move(0, :vote(2))
    for is_away in [true, false] { party.set_away(3, is_away) }

    party.ring(0)
    party.answer(3)
    expect not party.has_bell()
    party.move(3, :vote(1))
  })
}

test "someone who comes back during a bell gets only what's left of it" {
  time_away = each(50s, 2m)
  play(() => {
    party = begun_party()
    party.set_away(3, true)
    party.move_truthfully([0])
    party.ring(0)
    ends = party.sight(0).bell_ends
    wait(time_away)
    party.set_away(3, false)
    expect party.sight(3).is_late() and party.sight(3).bell_ends == ends

    if time_away < 1m { wait(1m - time_away) }
    party.go_on(0)
    expect party.sight(3).is_away() and party.sight(3).step == 1
  })
}

fn who_has_moved(party: Party) -> List<Text> {
  party.sight(0).faces.filter(face => face.has_moved).map(face => face.name)
}

test "automata move at once, and a person's stand-in waits for those who are present" {
  play(() => {
    party = party_of(["Ann", "Bo"])
    party.add_automata(2)
    party.begin()
    expect who_has_moved(party) == ["Brass Owl", "Tin Herald"]
    party.set_away(1, true)
    expect party.sight(1).note(0, :sender) is none

    party.move_truthfully([0])
    expect party.sight(1).note(0, :sender) is not none
    expect party.sight(0).phase() is :first_leg
      and who_has_moved(party) == ["Brass Owl", "Tin Herald"]
    expect party.sight(1).note(0, :first_courier)?.account.gate is none
  })
}

test "a newcomer who is reading the rules can answer the bell" with test_tabs {
  play(() => {
    party = waiting_for_di()
    di = party.game_tab(3)
    di.click("How to play")
    party.ring(0)
    wait(2s)
    di.click("I'm still here")
    expect not party.has_bell()
  })
}

test "each ringing of the bell can be answered, whatever is open over the game" with test_tabs {
  (opener, width) = (each("How to play", "Step away", "Your secret role"), each(390, 1280))
  play(() => {
    party = waiting_for_di()
    di = party.game_tab(3)
    di.resize(width, 700)
    di.click(opener)
    for _ in 0..2 {
      party.ring(0)
      wait(2s)
      di.click("I'm still here")
      wait(2s)
      expect not party.has_bell() and not di.is_visible("I'm still here")
    }
  })
}

test "the bell's toast asks again if an answer is lost, and goes when they move" with test_tabs {
  play(() => {
    party = waiting_for_di()
    di = party.game_tab(3)
    party.ring(0)
    wait(2s)
    di.set_network(:offline)
    di.click("I'm still here")
    wait(45s)
    di.set_network(:ok)
    wait(10s)
    expect di.is_visible("I'm still here") and party.has_bell()

    party.play_until(1)
    wait(2s)
    expect not di.is_visible("I'm still here")
  })
}

// ## The last bell

// They answer a bell that has been rung.
fn does_answer_stop_bell(party: Party, seat: Int) -> Bool {
  expect party.has_bell()
  party.answer(seat)
  not party.has_bell()
}

test "a bell that's rung ten minutes after the first can't be answered, even after a restart" {
  play(() => {
    party = waiting_for_di()
    for pause in [9m + 55s, 35s] {
      party.ring(0)
      expect does_answer_stop_bell(party, 3)
      wait(pause)
    }

    kill()
    start([])
    party.ring(1)
    expect not does_answer_stop_bell(party, 3)

    wait(59s)
    expect party.go_on(0) fails e and e.message.contains("still ringing")
    wait(1s)
    expect not does_answer_stop_bell(party, 3)
    party.go_on(0)
    expect party.sight(3).step == 1 and party.sight(3).is_away()
  })
}

fn stalled_by_di() -> Party {
  party = waiting_for_di()
  party.stall()
  party
}

const last_warning = "This is the last bell. Make your move now, or a stand-in may play for you."

test "everyone is told that a bell is the last, and dismissing its notice doesn't stop it"
    with test_tabs {
  set_time_limit(2m)
  button = each("Dismiss", "Go to my move")
  play(() => {
    party = stalled_by_di()
    tabs = [0, 1, 2, 3].map(seat => party.game_tab(seat))
    tabs[1].click("Ring the bell")
    wait(20.5s)
    for seat, tab in tabs {
      expect tab.texts(role(:timer)) == ["The last bell rings for 40 more seconds."]
      expect tab.is_visible(last_warning) == (seat == 3) and not tab.is_visible("I'm still here")
    }

    tabs[3].click(button)
    wait(41s)
    expect tabs[0].texts(role(:timer)) == ["The last bell has rung."]
    expect not tabs[3].is_visible(last_warning) and tabs[3].is_visible("Make your move now.")
    tabs[0].click("Go on without them")
    expect party.sight(3).is_away()
  })
}

test "a page that missed the quiet between two bells stops offering an answer to the last"
    with test_tabs {
  play(() => {
    party = waiting_for_di()
    party.ring(0)
    wait(10m)
    di = party.game_tab(3)
    expect di.is_visible("I'm still here")
    di.hide()
    expect does_answer_stop_bell(party, 3)
    party.ring(0)
    di.show()
    wait(2s)
    expect di.is_visible(last_warning) and not di.is_visible("I'm still here")
  })
}

test "someone who moves during the last bell keeps their seat, and the next step starts afresh" {
  play(() => {
    party = stalled_by_di()
    party.ring(0)
    expect not does_answer_stop_bell(party, 3)
    wait(30s)
    party.move_truthfully([3])
    party.move(0, :pass(none))
    wait(30s)
    party.ring(0)
    expect not party.sight(3).is_away() and does_answer_stop_bell(party, 3)
  })
}

// ## The hall

test "someone who is late hears the bell in the hall, and can answer it there" with test_tabs {
  play(() => {
    party = waiting_for_di()
    (cy, di) = (party.hall_tab(2), party.hall_tab(3))
    party.ring(0)
    wait(2s)
    expect di.is_visible("I'm still here") and not cy.is_visible("I'm still here")
    di.click("I'm still here")
    expect not party.has_bell() and di.address() == "/courts/{party.code}"

    party.ring(0)
    wait(2s)
    di.click("Back to my move")
    expect di.is_visible("A summons has come for you") and di.count("I'm still here") == 1
  })
}

test "just those who are late get a bell's notice, on either screen and whenever they opened it"
    with test_tabs {
  set_time_limit(3m)
  (screen, is_last, is_open_first) = (each("", "/games/1"), each(false, true), each(false, true))
  play(() => {
    // Bo has moved, Cy is away, and Di is late.
    party = begun_party()
    party.move_truthfully([0, 1])
    party.set_away(2, true)
    if is_last { party.stall() }

    if not is_open_first { party.ring(0) }
    tabs = party.people[1..].map(person => person.open_tab("/courts/{party.code}{screen}"))
    (bo, cy, di) = (tabs[0], tabs[1], tabs[2])
    di.click("How to play")
    if is_open_first { party.ring(0) }
    wait(2s)
    notice = if is_last { last_warning } else { "I'm still here" }
    expect di.is_visible(notice) and not bo.is_visible(notice) and not cy.is_visible(notice)
    expect di.count(role(:timer)) == 1

    di.click("Dismiss")
    wait(2s)
    expect party.has_bell() == is_last and not di.is_visible(notice)
  })
}

test "the last bell's notice leads from the hall to the move, and goes once that's made"
    with test_tabs {
  play(() => {
    party = stalled_by_di()
    party.ring(0)
    (di, other_tab) = (party.hall_tab(3), party.hall_tab(3))
    wait(1s)
    di.click("Go to my move")
    expect di.is_visible("A summons has come for you") and other_tab.is_visible(last_warning)

    party.move_truthfully([3])
    wait(2s)
    expect not di.is_visible(last_warning) and not other_tab.is_visible(last_warning)
  })
}

// ## An earlier verdict

test "someone who is still reading the last verdict hears the bell, and isn't taken away"
    with test_tabs {
  set_time_limit(3m)
  play(() => {
    party = begun_party()
    party.play_until(15)
    (cy, verdict) = (party.game_tab(2), "/courts/{party.code}/games/1")
    party.begin()
    party.move_truthfully([0, 1, 3], game: 2)

    bo = party.game_tab(1)
    cy.click("How to play")
    party.ring(0, game: 2)
    wait(20.5s)
    expect cy.texts(role(:timer)) == ["The bell rings for 40 more seconds."]
    expect not bo.is_visible("I'm still here") and bo.count(role(:timer)) == 0
    cy.click("I'm still here")
    expect not party.has_bell(game: 2) and cy.address() == verdict

    wait(11m - 20.5s)
    party.ring(0, game: 2)
    wait(2s)
    expect cy.is_visible(last_warning) and not bo.is_visible(last_warning)
    expect cy.address() == verdict
    cy.click("Go to my move")
    expect cy.address() == "/courts/{party.code}/games/2"
      and cy.is_visible("A summons has come for you")
  })
}

test "on every screen of a court, just those who are late get each bell's notice" with test_tabs {
  set_time_limit(5m)
  (is_last, is_open_first) = (each(false, true), each(false, true))
  play(() => {
    // In game 3, Ann and Bo have moved, Cy is away, and Di is late.
    party = begun_party()
    for game in 1..=2 {
      party.play_until(15, game: game)
      party.begin()
    }

    party.move_truthfully([0, 1], game: 3)
    party.set_away(2, true, game: 3)
    if is_last { party.stall(game: 3) }

    if not is_open_first { party.ring(0, game: 3) }
    screens = ["", "/games/3", "/games/2", "/games/1"].map(path => {
      address = "/courts/{party.code}{path}"
      (address, party.people[1..].map(person => person.open_tab(address)))
    })

    if is_open_first { party.ring(0, game: 3) }
    wait(2s)
    notice = if is_last { last_warning } else { "I'm still here" }
    for (address, tabs) in screens {
      expect tabs.map(tab => tab.is_visible(notice)) == [false, false, true]
      expect tabs[2].count(role(:timer)) == 1 and tabs.all(tab => tab.address() == address)
    }
  })
}

// ## The countdown

test "a device whose clock is slow doesn't promise more than the bell's minute" with test_tabs {
  play_with_wrong_clocks(5m, () => {
    party = waiting_for_di()
    di = party.game_tab(3)
    party.ring(0)
    wait(20.5s)
    expect di.texts(role(:timer)) == ["The bell rings for 40 more seconds."]
  })
}

test "everyone's countdown starts at a minute each time, however slow their clock" with test_tabs {
  set_time_limit(2m)
  play_with_wrong_clocks(each(0s, 3s, 24h), () => {
    party = waiting_for_di()
    tabs = [party.game_tab(1), party.game_tab(3)]
    for _ in 0..2 {
      party.answer(3)
      party.ring(0)
      for (time, shown) in [
        (50.5s, "The bell rings for 10 more seconds."),
        (11s, "Nobody has answered the bell."),
      ] {
        wait(time)
        for tab in tabs { expect tab.texts(role(:timer)) == [shown] }
      }
    }
  })
}

test "someone who opens the game 50 seconds into a bell is shown 10, whatever their clock says"
    with test_tabs {
  play_with_wrong_clocks(each(0s, 5m, -5m), () => {
    party = waiting_for_di()
    party.ring(0)
    wait(50s)
    di = party.game_tab(3)
    wait(100ms)
    expect di.texts(role(:timer)) == ["The bell rings for 10 more seconds."]
  })
}

test "every countdown stays within two seconds of the truth, with any clock and from any moment"
    with test_tabs {
  set_time_limit(5m)
  (lag, opened_after) = (each(-24h, -3s, 3s, 24h), each(900ms, 57.2s, 70s))
  play_with_wrong_clocks(lag, () => {
    party = waiting_for_di()
    party.ring(0)
    rung = Clock.monotonic()
    wait(opened_after)
    tabs = [party.game_tab(1), party.game_tab(3), party.hall_tab(3)]
    for pause in [100ms, 1.45s, 30.7s] {
      wait(pause)
      left = max(60s - (Clock.monotonic() - rung), 0s)
      for tab in tabs { expect left - 2s <= 1s * seconds_shown(tab) <= left + 2s }
    }
  })
}

test "a countdown comes right after its question is lost or held up" with test_tabs {
  play_with_wrong_clocks(5m, () => {
    party = waiting_for_di()
    di = party.game_tab(3)
    di.set_network(each(:lost_request(1), :late_request(4s), :late_reply(4s)), only: "GET /time")
    party.ring(0)
    wait(200ms)
    expect di.texts(role(:timer)) == ["The bell is ringing."] and di.is_visible("I'm still here")
    wait(20.3s)
    expect di.texts(role(:timer)) == ["The bell rings for 40 more seconds."]
  })
}

test "a countdown that's right stays right when a later question is held up" with test_tabs {
  play(() => {
    party = waiting_for_di()
    party.ring(0)
    di = party.game_tab(3)
    wait(10s)
    move_clock(each(0ms, 2ms))  // Rounding can leave the page's count a little short.
    di.set_network(:late_request(4s), only: "GET /time")
    wait(10.5s)
    expect di.texts(role(:timer)) == ["The bell rings for 40 more seconds."]
  })
}
