import test_tabs { css }
import server/scenarios { wait }
import ../share/ring { RingSize }
import ./account { joined }
import ./court { Courtier }
import ./main { play }
import ./parties { hall_of, party_of }
import ./seating

fn automata_game(size: RingSize, forger: Seat) -> Game {
  var game = Game(
    List.filled_by(size, seat => Courtier { id: "{seat}", name: "{seat}", is_automaton: true }),
    forger,
  )
  catch_up(edit game)
  game
}

test "automata finish a game, with two forgeries, and only the forger lies" (
  size: RingSize,
  pick: u8,
) {
  forger = Seat(Int(pick) % size)
  sight = automata_game(size, forger).sight(0)
  ending = sight.ending else panic("the game should be over")
  expect ending.forgeries() == 2

  clashes = sight.clashes()
  expect clashes.size >= 2 and clashes.all(((a, b)) => a == forger or b == forger)
  for (a, b) in clashes {
    expect ending.votes[if a == forger { b } else { a }] == forger
  }
}

test "either side can win" {
  var forger_wins = 0
  for _ in 0..100 {
    ending = automata_game(5, 0).ending() else panic("the game should be over")
    if ending.outcome().does_forger_win { forger_wins += 1 }
  }

  expect 15 <= forger_wins <= 60  // Over 1,000 games, the forger won 37%.
}

test "one person can play a whole game with three automata" with scenarios, test_tabs {
  play(() => {
    tab = joined("Ann").open_tab("/")
    tab.click("Open the court")
    expect tab.is_disabled("Begin the game") and tab.is_visible("A game needs 3 more courtiers.")
    for _ in 0..3 { tab.click("Add an automaton") }
    expect tab.texts(css(".ring .name")) == ["Ann", "Brass Owl", "Tin Herald", "Lady Cog"]
    for button in ["Begin the game", "Break the seal", "Burn it, and begin"] { tab.click(button) }
    for ending in ["Ready for round 2", "Ready for round 3", "Suspect Lady Cog"] {
      for button in [
        "Crown Gate",
        "2 drams",
        "Seal and send",
        "Open it",
        "Reseal and pass it on",
        "Pass it on unopened",
        "Swear to it",
        ending,
      ] {
        wait(1s)
        tab.click(button)
      }
    }

    tab.click("Accuse Lady Cog")
    expect tab.is_visible("The verdict")
  })
}

test "only the host adds automata, up to a full ring, and nobody can take one's name"
    with scenarios {
  play(() => {
    party = party_of(["Ann", "Bo"])
    (ann, adding) = (party.people[0], Server.seating.add_automaton(party.code))
    expect party.people[1].send(adding) fails e and e.kind is :forbidden
    for _ in 0..8 { ann.send(adding) }
    expect ann.send(adding) fails e and e.message == "The ring has only 10 seats."
    expect Set.of(hall_of(ann, party.code).seats.map(seat => seat.id)).size == 10
    expect ann.send(Server.account.join("brass owl", "a-password")) fails e and e.code == "taken"
  })
}
