// Scenes about what a friend who sits beside a player can see on their screen.
import test_tabs { BrowserTab, css }
import server/scenarios { wait }
import ../share/letters { Original }
import ./main { play }
import ./parties { FixedLots, Lots, Party, begun_with_forger }

with scenarios, test_tabs

// All that a tab shows, without its address.
fn shown_in(tab: BrowserTab) -> List<Text> { tab.screen().lines()[1..].map(line => Text(line)) }

// Bo and Cy open Ann's letter, and Cy's page follows the game as far as the telling. If he's the
// forger, he changes its gate.
fn cy_at_the_telling(party: Party) -> BrowserTab {
  cy = party.game_tab(2)
  party.move(0, :seal(Original { gate: :rose, wax: 2 }))
  party.play_until(1)
  party.move(1, :open)
  party.play_until(2)
  wait(2s)
  cy.click("Open it")
  if party.forger() == 2 {
    cy.click("Crown Gate")
    cy.click("Forge it and pass it on")
  } else {
    cy.click("Reseal and pass it on")
  }

  party.play_until(3)
  wait(2s)
  expect cy.is_visible("Tell your story")
  cy
}

test "when the telling begins, a forger's screen is an honest courtier's, even after a reload" {
  set_time_limit(2m)
  var screens = List<List<Text>>()
  for forger in [2, 3] {
    with Lots, Random = FixedLots {} {
      play(() => {
        cy = cy_at_the_telling(begun_with_forger(forger))
        screens.push(shown_in(cy))
        cy.reload()
        wait(2s)
        screens.push(shown_in(cy))
      })
    }
  }

  expect screens[2] == screens[0] and screens[3] == screens[1] and screens[1] == screens[0]
}

test "the forger can ask what he forged without losing a lie, and has to ask again next round" {
  set_time_limit(2m)
  with Lots, Random = FixedLots {} {
    play(() => {
      party = begun_with_forger(2)
      cy = cy_at_the_telling(party)
      cy.type("Ann's letter: weight", "4")
      cy.type("Ann's letter: gate", "")
      cy.click("Your secret reminder")
      expect cy.has_text(css(".desk"), "You forged Ann's letter to the Crown Gate.")
      expect cy.value("Ann's letter: weight") == "4" and cy.value("Ann's letter: gate") == ""
      cy.click("Swear to it")

      di = party.game_tab(3)
      di.click("Your secret reminder")
      expect di.texts(css(".reminder p")) == ["You forged nothing in this round."]

      party.play_until(6)
      party.move(2, :open)
      party.move(2, :pass(:river))
      party.play_until(8)
      wait(2s)
      expect cy.is_visible("Tell your story") and not cy.screen().contains("forged")
      cy.click("Your secret reminder")
      expect cy.has_text(css(".desk"), "You forged Di's letter to the River Gate.")
        and not cy.has_text(css(".desk"), "You forged Ann's")
    })
  }
}
