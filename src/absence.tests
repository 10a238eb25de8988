// Scenes in which a stand-in plays for someone who is away, and they come back.
import tasks
import test_tabs { css, role }
import server/scenarios { wait }
import ./games
import ./main { play }
import ./parties { Party, begun_party, party_of, waiting_for_di }

with scenarios

test "the court goes on without someone who ignores the bell, and they can come back"
    with test_tabs {
  play(() => {
    party = waiting_for_di()
    (ann, di) = (party.game_tab(0), party.game_tab(3))
    ann.click("Ring the bell")
    wait(20.5s)  // This falls between two of the countdown's ticks.
    expect di.texts(role(:timer)) == ["The bell rings for 40 more seconds."]
    ann.click("Go on without them")
    expect ann.is_visible("The bell is still ringing. Give them their minute.")

    wait(41s)
    ann.click("Go on without them")
    wait(2s)
    expect ann.is_visible("You're carrying Di's letter")
      and ann.is_visible(role(:img, "A stand-in plays for Di"))
    expect not party.has_bell()
    di.click("Take my seat back")
    party.play_until(2)
    wait(2s)
    expect di.is_visible("You're carrying Bo's letter")
  })
}

test "everyone but the last person can step away, and those who have can't hurry them"
    with test_tabs {
  play(() => {
    party = begun_party()
    tab = party.game_tab(1)
    tab.click("Step away")
    tab.click("Let it play")
    expect tab.is_visible("A stand-in is playing for you")
    for seat in [2, 3] { party.set_away(seat, true) }

    expect party.set_away(0, true) fails e
      and e.message == "Nobody else is playing, so the game will wait for you."
    expect party.ring(1) fails e and e.message == "Take your seat back first."
    party.play_until(15)
    expect party.sight(1).ending is not none
  })
}

// Di has missed the bell on the last story, and Ann and Bo have voted since.
fn voting_without_di() -> Party {
  party = begun_party()
  party.play_until(13)
  party.move_truthfully([0, 1, 2])
  party.ring(0)
  wait(1m)
  party.go_on(0)
  expect party.sight(3).phase() is :voting and not party.sight(3).has_moved()

  for seat in 0..2 { party.move(seat, :vote(2)) }
  party
}

test "someone who misses the last story, and comes back in time, casts their own vote"
    with test_tabs {
  play(() => {
    party = voting_without_di()
    (ann, di) = (party.game_tab(0), party.game_tab(3))
    expect ann.is_visible("Waiting for Cy.") and di.title() == "Friday"
    di.click("Take my seat back")
    party.move(2, :vote(0))
    wait(2s)
    expect ann.is_visible("Waiting for Di.") and di.title() == "Your move · Friday"

    di.click("Suspect Bo")
    di.click("Accuse Bo")
    expect party.sight(0).ending?.votes == [2, 2, 0, 1]
    expect di.texts(css(".votes small")).has("Named by Di")
  })
}

test "someone who stays away can't answer the bell or move, and their stand-in votes last" {
  play(() => {
    party = voting_without_di()
    party.ring(0)
    party.answer(3)
    expect party.has_bell()
    expect party.move(3, :vote(1)) fails e and e.message == "Take your seat back first."

    party.move(2, :vote(0))
    expect party.sight(0).ending is not none
  })
}

test "someone who comes back just as the last vote is cast either votes, or is told it's over" {
  first = each(0, 1)
  play(() => {
    party = voting_without_di()
    replies = tasks.map_index(2, i => {
      if i == first {
        party.people[3].post_call(Server.games.set_away(party.code, 1, false))
      } else {
        party.people[2].post_call(Server.games.make_move(party.code, 1, 14, :vote(0)))
      }
    })

    sight = party.sight(3)
    expect replies[first].contains("This game is over.") == (sight.ending is not none)
    expect sight.is_late() == (sight.ending is none) and replies[1 - first].status() < 400
  })
}

test "someone who steps away from the vote for a second keeps it, and can be late for it" {
  play(() => {
    party = begun_party()
    party.play_until(14)
    party.move(0, :vote(2))
    for is_away in [true, false] { party.set_away(3, is_away) }

    party.ring(0)
    party.answer(3)
    expect not party.has_bell()
    party.move(3, :vote(1))
  })
}

test "someone who comes back during a bell gets only what's left of it" {
  time_away = each(50s, 2m)
  play(() => {
    party = begun_party()
    party.set_away(3, true)
    party.move_truthfully([0])
    party.ring(0)
    ends = party.sight(0).bell_ends
    wait(time_away)
    party.set_away(3, false)
    expect party.sight(3).is_late() and party.sight(3).bell_ends == ends

    if time_away < 1m { wait(1m - time_away) }
    party.go_on(0)
    expect party.sight(3).is_away() and party.sight(3).step == 1
  })
}

fn who_has_moved(party: Party) -> List<Text> {
  party.sight(0).faces.filter(face => face.has_moved).map(face => face.name)
}

test "automata move at once, and a person's stand-in waits for those who are present" {
  play(() => {
    party = party_of(["Ann", "Bo"])
    party.add_automata(2)
    party.begin()
    expect who_has_moved(party) == ["Brass Owl", "Tin Herald"]
    party.set_away(1, true)
    expect party.sight(1).note(0, :sender) is none

    party.move_truthfully([0])
    expect party.sight(1).note(0, :sender) is not none
    expect party.sight(0).phase() is :first_leg
      and who_has_moved(party) == ["Brass Owl", "Tin Herald"]
    expect party.sight(1).note(0, :first_courier)?.account.gate is none
  })
}
