// Scenes about how each screen of a court tells its players of a bell.
import test_tabs { role }
import server/scenarios { wait }
import ./main { play }
import ./parties { begun_party, waiting_for_di }

with scenarios, test_tabs

const last_warning = "This is the last bell. Make your move now, or a stand-in may play for you."

test "just those who are late get a bell's notice, on every screen and whenever they opened it" {
  set_time_limit(5m)
  (game, screen) =
    each((1, ""), (1, "/games/1"), (3, ""), (3, "/games/3"), (3, "/games/2"), (3, "/games/1"))

  (is_last, is_open_first) = (each(false, true), each(false, true))
  play(() => {
    party = begun_party()
    for earlier in 1..game {
      party.play_until(15, game: earlier)
      party.begin()
    }

    // Ann and Bo have moved, Cy is away, and Di is late.
    party.move_truthfully([0, 1], game: game)
    party.set_away(2, true, game: game)
    if is_last { party.stall(game: game) }

    // Di has two tabs, and is reading the rules in the second.
    if not is_open_first { party.ring(0, game: game) }
    address = "/courts/{party.code}{screen}"
    tabs = [1, 2, 3, 3].map(seat => party.people[seat].open_tab(address))
    reading = tabs[3]
    reading.click("How to play")
    if is_open_first { party.ring(0, game: game) }
    wait(2s)
    notice = if is_last { last_warning } else { "I'm still here" }
    expect tabs.map(tab => tab.is_visible(notice)) == [false, false, true, true]
    expect tabs[2..].all(tab => tab.count(role(:timer)) == 1)
    expect tabs.all(tab => tab.address() == address)

    reading.click("Dismiss")
    wait(2s)
    expect party.has_bell(game: game) == is_last and not reading.is_visible(notice)
  })
}

// ## The game's screen

test "a newcomer who is reading the rules can answer the bell" {
  play(() => {
    party = waiting_for_di()
    di = party.game_tab(3)
    di.click("How to play")
    party.ring(0)
    wait(2s)
    di.click("I'm still here")
    expect not party.has_bell()
  })
}

test "each ringing of the bell can be answered, whatever is open over the game" {
  (opener, width) = (each("How to play", "Step away", "Your secret role"), each(390, 1280))
  play(() => {
    party = waiting_for_di()
    di = party.game_tab(3)
    di.resize(width, 700)
    di.click(opener)
    for _ in 0..2 {
      party.ring(0)
      wait(2s)
      di.click("I'm still here")
      wait(2s)
      expect not party.has_bell() and not di.is_visible("I'm still here")
    }
  })
}

test "the bell's toast asks again if an answer is lost, and goes when they move" {
  play(() => {
    party = waiting_for_di()
    di = party.game_tab(3)
    party.ring(0)
    wait(2s)
    di.set_network(:offline)
    di.click("I'm still here")
    wait(45s)
    di.set_network(:ok)
    wait(10s)
    expect di.is_visible("I'm still here") and party.has_bell()

    party.play_until(1)
    wait(2s)
    expect not di.is_visible("I'm still here")
  })
}

test "everyone is told that a bell is the last, and dismissing its notice doesn't stop it" {
  set_time_limit(2m)
  button = each("Dismiss", "Go to my move")
  play(() => {
    party = waiting_for_di()
    party.stall()
    tabs = [0, 1, 2, 3].map(seat => party.game_tab(seat))
    tabs[1].click("Ring the bell")
    wait(20.5s)
    for seat, tab in tabs {
      expect tab.texts(role(:timer)) == ["The last bell rings for 40 more seconds."]
      expect tab.is_visible(last_warning) == (seat == 3) and not tab.is_visible("I'm still here")
    }

    tabs[3].click(button)
    wait(41s)
    expect tabs[0].texts(role(:timer)) == ["The last bell has rung."]
    expect not tabs[3].is_visible(last_warning) and tabs[3].is_visible("Make your move now.")
    tabs[0].click("Go on without them")
    expect party.sight(3).is_away()
  })
}

test "a page that missed the quiet between two bells stops offering an answer to the last" {
  play(() => {
    party = waiting_for_di()
    party.ring(0)
    wait(10m)
    di = party.game_tab(3)
    expect di.is_visible("I'm still here")
    di.hide()
    expect party.does_answer_stop_bell(3)
    party.ring(0)
    di.show()
    wait(2s)
    expect di.is_visible(last_warning) and not di.is_visible("I'm still here")
  })
}

// ## The hall

test "someone who is late hears the bell in the hall, and can answer it there" {
  play(() => {
    party = waiting_for_di()
    (cy, di) = (party.hall_tab(2), party.hall_tab(3))
    party.ring(0)
    wait(2s)
    expect di.is_visible("I'm still here") and not cy.is_visible("I'm still here")
    di.click("I'm still here")
    expect not party.has_bell() and di.address() == "/courts/{party.code}"

    party.ring(0)
    wait(2s)
    di.click("Back to my move")
    expect di.is_visible("A summons has come for you") and di.count("I'm still here") == 1
  })
}

test "the last bell's notice leads from the hall to the move, and goes once that's made" {
  play(() => {
    party = waiting_for_di()
    party.stall()
    party.ring(0)
    (di, other_tab) = (party.hall_tab(3), party.hall_tab(3))
    wait(1s)
    di.click("Go to my move")
    expect di.is_visible("A summons has come for you") and other_tab.is_visible(last_warning)

    party.move_truthfully([3])
    wait(2s)
    expect not di.is_visible(last_warning) and not other_tab.is_visible(last_warning)
  })
}

// ## An earlier verdict

test "someone who is still reading the last verdict hears the bell, and isn't taken away" {
  set_time_limit(3m)
  play(() => {
    party = begun_party()
    party.play_until(15)
    (cy, verdict) = (party.game_tab(2), "/courts/{party.code}/games/1")
    party.begin()
    party.move_truthfully([0, 1, 3], game: 2)

    bo = party.game_tab(1)
    cy.click("How to play")
    party.ring(0, game: 2)
    wait(20.5s)
    expect cy.texts(role(:timer)) == ["The bell rings for 40 more seconds."]
    expect not bo.is_visible("I'm still here") and bo.count(role(:timer)) == 0
    cy.click("I'm still here")
    expect not party.has_bell(game: 2) and cy.address() == verdict

    wait(11m - 20.5s)
    party.ring(0, game: 2)
    wait(2s)
    expect cy.is_visible(last_warning) and not bo.is_visible(last_warning)
    expect cy.address() == verdict
    cy.click("Go to my move")
    expect cy.address() == "/courts/{party.code}/games/2"
      and cy.is_visible("A summons has come for you")
  })
}
