import test_tabs { css }
import server/scenarios { wait }
import ../share/ring { RingSize, Round }
import ./account { joined }
import ./court { Courtier }
import ./game { epoch }
import ./main { play }
import ./moves { lying_move }
import ./parties { hall_of, party_of }
import ./seating

fn automata_game(size: RingSize, forger: Seat, accomplice: Seat? = none) -> Game {
  var game = Game(
    List.filled_by(size, seat => Courtier { id: "{seat}", name: "{seat}", is_automaton: true }),
    forger,
    epoch,
    accomplice: accomplice,
  )
  catch_up(edit game, epoch)
  game
}

test "automata finish a game, with two forgeries, and only the forger lies" (
  size: RingSize,
  pick: u8,
) {
  forger = Seat(Int(pick) % size)
  sight = automata_game(size, forger).sight(0)
  ending = sight.ending else panic("the game should be over")
  expect ending.forgeries() == 2

  pairs = sight.disputing_pairs()
  expect pairs.size >= 2 and pairs.all(((a, b)) => a == forger or b == forger)
  for (a, b) in pairs {
    expect ending.votes[if a == forger { b } else { a }] == forger
  }
}

test "a forger's disputes are all with those on one side of it" {
  for _ in 0..200 {
    pairs = automata_game(7, 3).sight(0).disputing_pairs()
    expect pairs.all(((a, b)) => max(a, b) == 3) or pairs.all(((a, b)) => min(a, b) == 3)
  }
}

test "either side can win" {
  var forger_wins = 0
  for _ in 0..100 {
    ending = automata_game(5, 0).ending() else panic("the game should be over")
    if ending.outcome().does_forger_win { forger_wins += 1 }
  }

  expect 15 <= forger_wins <= 60  // Over 500 games, the forger won 26%.
}

// The letters that this seat lied about, by round and sender, as the verdict shows them.
fn lies_of(sight: Sight, seat: Seat) -> List<(Round, Seat)> {
  ending = sight.ending else panic("the game should be over")
  all_rounds.flat_map(round => Post.all.filter_map(post => {
    sender = ring.sender_to(sight.faces.size, round, seat, post)
    told = sight.stories[round][seat].accounts[Int(post)]
    if told == ending.letters[round][sender].account_at(post) { none } else { (round, sender) }
  }))
}

fn rounds_lied_in(sight: Sight, seat: Seat) -> List<Round> {
  lies = lies_of(sight, seat)
  all_rounds.filter(round => lies.any(lie => lie.0 == round))
}

test "an accomplice lies in two rounds, always at someone's cost but never the forger's" {
  set_time_limit(2m)
  size = each(6..=10)
  for distance in 1..size {
    for _ in 0..12 {
      forger = Seat(Random.below(size))
      accomplice = Seat((forger + distance) % size)
      sight = automata_game(size, forger, accomplice: accomplice).sight(0)
      ending = sight.ending else panic("the game should be over")
      expect ending.forgeries() == 2 and ending.votes[accomplice] != forger
      expect rounds_lied_in(sight, accomplice).size == 2
      for (round, sender) in lies_of(sight, accomplice) {
        trail = sight.trail(round, sender)
        expect not sight.disputes(round, sender).is_empty()
        for dispute in sight.disputes(round, sender) {
          sides = [dispute.earlier, dispute.later].map(post => sight.handler(round, sender, post))
          expect sides.has(accomplice) and not sides.has(forger)
        }

        // Opposite the forger in a ring of six, it has to lie about a letter that it carried.
        expect (trail[0].gate == trail[3].gate) == (size == 6 and distance == 3)
        expect Post.all.all(post => trail[Int(post)].weight <= post.heaviest())
      }

      expect sight.seats()
        .filter(seat => not lies_of(sight, seat).is_empty())
        .all(seat => seat == forger or seat == accomplice)
    }
  }
}

test "either side can win among automata with an accomplice" {
  set_time_limit(2m)
  var forger_wins = 0
  for number in 0..200 {
    ending = automata_game(7, 0, accomplice: Seat(1 + number % 6)).ending()
      else panic("the game should be over")
    if ending.outcome().does_forger_win { forger_wins += 1 }
  }

  expect 150 <= forger_wins <= 190  // Over 500 games, the forger won 86%.
}

test "an accomplice's stand-in makes up the lies that they haven't told" {
  // Before he goes, Ed tells the truth once, or lies once or twice.
  own_lies = each(0, 1, 2)
  var played = game.game_with_accomplice()
  if own_lies == 0 {
    game.play_until(edit played, 3)
    played.make_move(4, 3, :tell(played.sight(4).true_story()), epoch)
  }

  game.play_until(edit played, if own_lies == 2 { 9 } else { 4 })
  played.set_away(4, true)
  while not played.is_over() {
    step = played.sight(0).step
    for seat in [0, 1, 2, 3, 5] { played.make_move(seat, step, lying_move(step, seat), epoch) }

    catch_up(edit played, epoch)
  }

  expect rounds_lied_in(played.sight(0), 4).size == 2 and played.ending()?.votes[4] != 2
}

test "in a hundred games with five automata, every seat helps the forger and each side wins"
    with scenarios {
  set_time_limit(10m)
  play(() => {
    party = party_of(["Ann"])
    party.add_automata(5)
    party.play_with_accomplice(true)

    var accomplices = Set<Int>(), forger_wins = 0
    for number in 1..=100 {
      party.begin()
      party.play_until(15, game: number)
      sight = party.sight(0, game: number)
      ending = sight.ending else panic("the game should be over")
      accomplice = ending.accomplice else panic("the game should have an accomplice")
      expect accomplice != ending.forger
      accomplices.add(accomplice)
      if ending.outcome().does_forger_win { forger_wins += 1 }
      if accomplice == 0 { continue }
      expect rounds_lied_in(sight, accomplice).size >= 2
        and ending.votes[accomplice] != ending.forger
    }

    expect accomplices.size == 6 and 0 < forger_wins < 100
  })
}

test "one person can play a whole game with three automata" with scenarios, test_tabs {
  play(() => {
    tab = joined("Ann").open_tab("/")
    tab.click("Open the court")
    expect tab.is_disabled("Begin the game") and tab.is_visible("A game needs 3 more courtiers.")
    for _ in 0..3 { tab.click("Add an automaton") }
    expect tab.texts(css(".ring .name")) == ["Ann", "Brass Owl", "Tin Herald", "Lady Cog"]
    for button in ["Begin the game", "Break the seal", "Burn it, and begin"] { tab.click(button) }
    for ending in ["Ready for round 2", "Ready for round 3", "Suspect Lady Cog"] {
      for button in [
        "Crown Gate",
        "2 drams",
        "Seal and send",
        "Open it",
        "Reseal and pass it on",
        "Pass it on unopened",
        "Swear to it",
        ending,
      ] {
        wait(1s)
        tab.click(button)
      }
    }

    tab.click("Accuse Lady Cog")
    expect tab.is_visible("The verdict")
  })
}

test "only the host adds automata, up to a full ring, and nobody can take one's name"
    with scenarios {
  play(() => {
    party = party_of(["Ann", "Bo"])
    (ann, adding) = (party.people[0], Server.seating.add_automaton(party.code))
    expect party.people[1].send(adding) fails e and e.kind is :forbidden
    for _ in 0..8 { ann.send(adding) }
    expect ann.send(adding) fails e and e.message == "The ring has only 10 seats."
    expect Set.of(hall_of(ann, party.code).seats.map(seat => seat.id)).size == 10
    expect ann.send(Server.account.join("brass owl", "a-password")) fails e and e.code == "taken"
  })
}
