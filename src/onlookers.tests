// Scenes about the secrets on a player's screen, which a friend who sits beside them mustn't see
// until the player asks for them.
import test_tabs { BrowserTab, css }
import server/scenarios { TestClient, wait }
import ../share/letters { Gate, Original }
import ../share/sight { Sight }
import ../share/steps { Move, final_step }
import ./main { play }
import ./moves { truthful_move }
import ./parties {
  FixedLots, Lots, Party, begun_party, begun_with_forger, new_court_of, party_of_six,
}

with scenarios, test_tabs

// All that a tab shows, without its address.
fn shown_in(tab: BrowserTab) -> List<Text> { tab.screen().lines()[1..].map(line => Text(line)) }

// Bo and Cy open Ann's letter, and Cy's page follows the game as far as the telling. If he's the
// forger, he changes its gate.
fn cy_at_the_telling(party: Party) -> BrowserTab {
  cy = party.game_tab(2)
  party.move(0, :seal(Original { gate: :rose, wax: 2 }))
  party.play_until(1)
  party.move(1, :open)
  party.play_until(2)
  wait(2s)
  cy.click("Open it")
  if party.forger() == 2 {
    cy.click("Crown Gate")
    cy.click("Forge it and pass it on")
  } else {
    cy.click("Reseal and pass it on")
  }

  party.play_until(3)
  wait(2s)
  expect cy.is_visible("Tell your story")
  cy
}

test "when the telling begins, a forger's screen is an honest courtier's, even after a reload" {
  set_time_limit(2m)
  with Lots, Random = FixedLots {} {
    play(() => {
      forging = begun_with_forger(2)
      honest = new_court_of(forging.people)
      honest.fix_roles(forger: 3)
      honest.begin()
      tabs = [cy_at_the_telling(forging), cy_at_the_telling(honest)]
      innocent = shown_in(tabs[1])
      expect shown_in(tabs[0]) == innocent
      for tab in tabs {
        tab.reload()
        wait(2s)
        expect shown_in(tab) == innocent
      }
    })
  }
}

test "the forger can ask what he forged without losing a lie, and has to ask again next round" {
  set_time_limit(2m)
  with Lots, Random = FixedLots {} {
    play(() => {
      party = begun_with_forger(2)
      cy = cy_at_the_telling(party)
      cy.type("Ann's letter: weight", "4")
      cy.type("Ann's letter: gate", "")
      cy.click("Your secret reminder")
      expect cy.has_text(css(".desk"), "You forged Ann's letter to the Crown Gate.")
      expect cy.value("Ann's letter: weight") == "4" and cy.value("Ann's letter: gate") == ""
      cy.click("Swear to it")

      di = party.game_tab(3)
      di.click("Your secret reminder")
      expect di.texts(css(".reminder p")) == ["You forged nothing in this round."]

      party.play_until(6)
      party.forge(2, :river)
      party.play_until(8)
      wait(2s)
      expect cy.is_visible("Tell your story") and not cy.screen().contains("forged")
      cy.click("Your secret reminder")
      expect cy.has_text(css(".desk"), "You forged Di's letter to the River Gate.")
        and not cy.has_text(css(".desk"), "You forged Ann's")
    })
  }
}

test "the forger is reminded of what they forged, and can go back to the truth" {
  play(() => {
    party = begun_party()
    party.play_until(2)
    forger = party.forger()
    party.forge(forger, :river)
    party.play_until(3)

    tab = party.game_tab(forger)
    sender = ["Cy", "Di", "Ann", "Bo"][forger]
    tab.click("Your secret reminder")
    expect tab.has_text(css(".reminder"), "You forged {sender}'s letter to the River Gate.")
    tab.click("Your own notes")
    expect tab.texts(css(".notes li"))[2].ends_with("You changed the Rose Gate to the River Gate.")
    tab.type("My letter: gate", "raven")
    tab.click("Go back to the truth")
    expect tab.value("My letter: gate") == "rose" and tab.count(css(".untrue")) == 0
  })
}

// What his reminder and his role say of his forgeries, once he has asked for both.
fn forgeries_shown(cy: BrowserTab) -> (List<Text>, List<Text>) {
  wait(2s)
  for control in ["Your secret reminder", "Your secret role"] { cy.click(control) }
  (cy.texts(css(".reminder p")).map(line => Text(line.cut('.').0)), cy.texts(css(".role .muted")))
}

test "the reminder gives each of this round's forgeries, and the role counts the whole game's" {
  set_time_limit(2m)
  with Lots, Random = FixedLots {} {
    play(() => {
      party = begun_with_forger(2)
      cy = party.game_tab(2)
      party.forge_both_letters()
      party.play_until(3)
      expect forgeries_shown(cy)
        == (
          ["You forged Bo's letter to the River Gate", "You forged Ann's letter to the Crown Gate"],
          ["Forged so far: 2 of 2"],
        )

      party.play_until(6)
      party.forge(2, :raven)
      party.play_until(8)
      expect forgeries_shown(cy)
        == (["You forged Di's letter to the Raven Gate"], ["Forged so far: 3 of 2"])
    })
  }
}

// What Cy's screen shows before and after each of his moves, in a game of six. He opens every
// letter, and forges it if he may, but everyone swears to the Rose Gate, so all that's public is
// the same whatever the roles are. He opens his notes before he moves, and all that he can after.
fn screens_of_cy(people: List<TestClient>, forger: Int, accomplice: Int) -> List<List<Text>> {
  party = new_court_of(people)
  party.play_with_accomplice(true)
  party.fix_roles(forger, accomplice: accomplice)
  party.begin()

  cy = party.game_tab(2)
  var screens = List<List<Text>>()
  for _ in 0..final_step {
    wait(1s)
    screens.push(shown_in(cy))
    cy.click("Your own notes")
    if party.sight(2).phase().post().is_courier() {
      party.move(2, :open)
      party.move(2, :pass(if forger == 2 { :crown } else { none }))
    } else {
      party.move(2, rosy_move(party.sight(2)))
    }

    wait(1s)
    screens.push(shown_in(cy))
    for control in cy.texts(css("summary")) { cy.click(control) }
    expect cy.is_visible("You are the forger.") == (forger == 2)
      and cy.is_visible("You are the accomplice.") == (accomplice == 2)
    for seat in [0, 1, 3, 4, 5] { party.move(seat, rosy_move(party.sight(seat))) }
  }

  cy.close()
  screens
}

fn rosy_move(sight: Sight) -> Move {
  var move = truthful_move(sight)
  if edit move is :tell(story) {
    for edit account in story.accounts { account.gate = account.gate.map(_ => Gate.rose) }
  }

  move
}

test "no step shows a role or a forgery unasked, whatever was asked for earlier" {
  set_time_limit(5m)
  with Lots, Random = FixedLots {} {
    play(() => {
      people = party_of_six().people
      honest = screens_of_cy(people, forger: 0, accomplice: 4)
      for (forger, accomplice) in [(2, 4), (0, 2)] {
        for at, screen in screens_of_cy(people, forger, accomplice) { expect screen == honest[at] }
      }
    })
  }
}
