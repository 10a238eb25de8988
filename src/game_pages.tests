// Scenes of a game, played through the page.
import test_tabs { css, role }
import server/scenarios { wait }
import ../share/letters { Account }
import ./main { play }
import ./account { joined }
import ./parties { Party, begun_party, hall_of, party_of, party_of_four }
import ./games
import ./seating

with scenarios, test_tabs

test "when the host begins, everyone in the hall goes to the game and learns their own role" {
  play(() => {
    party = party_of_four()
    tabs = party.people.map(person => person.open_tab("/courts/{party.code}"))
    expect not tabs[1].is_visible("Begin the game")
    tabs[0].click("Begin the game")
    wait(2s)
    for seat, tab in tabs {
      expect not tab.has_text(css(".desk"), "You are")
      tab.click("Break the seal")
      expect tab.is_visible("You are the forger.") == (seat == party.forger())
      expect tab.is_visible("You are an honest courtier.") == (seat != party.forger())
    }

    tabs[1].visit("/")
    tabs[1].click("Return to the game at Friday")
    expect tabs[1].is_visible("Round 1 of 3")
  })
}

test "a guest who knocks and puts their phone away finds the game when they look again" {
  play(() => {
    Party { code, people } = party_of(["Ann", "Bo", "Cy"])
    tab = joined("Di").open_tab("/courts/{code}")
    tab.click("Knock at the door")
    tab.hide()
    people[0].send(Server.seating.let_in(code, hall_of(people[0], code).door[0].id))
    _ = people[0].send(Server.games.begin(code))
    tab.show()
    wait(2s)
    expect tab.address() == "/courts/{code}/games/1"
  })
}

test "a court's page goes to each game that begins after it was opened, whatever it missed" {
  set_time_limit(2m)
  (opened_before, hidden_before) = each((0, 0), (0, 1), (0, 2), (0, 3), (1, 1), (1, 2), (2, 2))
  play(() => {
    (Party { code, people }, di) = (party_of(["Ann", "Bo", "Cy"]), joined("Di"))
    tab = di.open_tab("/")
    for event in 0..3 {
      if event == opened_before { tab.visit("/courts/{code}") }
      if event == hidden_before { tab.hide() }
      match event {
        0 => di.send(Server.seating.knock(code))
        1 => people[0].send(Server.seating.let_in(code, hall_of(people[0], code).door[0].id))
        else => _ = people[0].send(Server.games.begin(code))
      }

      wait(2s)
    }

    tab.show()
    wait(2s)
    expect tab.address() == "/courts/{code}/games/1"

    // Someone who goes to the hall during a game is left there.
    tab.click("Friday")
    wait(2s)
    expect tab.is_visible("Return to the game")
  })
}

test "a courtier seals a letter, and is told who is still writing" {
  play(() => {
    party = begun_party()
    tab = party.game_tab(2)
    for button in ["Break the seal", "Burn it, and begin"] { tab.click(button) }
    expect tab.texts(css(".route li")) == ["You", "Di", "Ann", "Bo"]
    expect tab.title() == "Your move · Friday" and tab.is_disabled("Seal and send")
    tab.click("Raven Gate")
    tab.click("4 drams")
    tab.click("Seal and send")
    expect tab.is_visible("Waiting for Ann, Bo, and Di.") and tab.title() == "Friday"
    expect party.sight(2).note(0, :sender)?.account == Account { weight: 4, gate: :raven }

    party.play_until(5)
    wait(2s)
    expect tab.texts(css(".route li")) == ["You", "Bo", "Ann", "Di"]
  })
}

test "an honest courier sees the weight, and the gate only once they've opened the letter" {
  play(() => {
    party = begun_party()
    party.play_until(1)
    seat = if party.forger() == 2 { 3 } else { 2 }
    tab = party.game_tab(seat)
    expect tab.texts(css(".scales strong")) == ["{seat} drams"]
    expect not tab.has_text(css(".desk"), "Gate")
    tab.click("Open it")
    expect tab.texts(css(".desk .gate")) == ["Rose Gate"]
    expect tab.texts(css(".scales strong")) == ["{seat + 1} drams"]
    tab.click("Reseal and pass it on")
    expect tab.count(css(".scales")) == 0

    party.play_until(2)
    expect party.game_tab((seat + 1) % 4).texts(css(".scales strong")) == ["{seat + 1} drams"]
  })
}

test "the forger changes a gate once, whatever the network does" {
  play(() => {
    party = begun_party()
    party.play_until(1)
    forger = party.forger()
    tab = party.game_tab(forger)
    tab.click("Open it")
    tab.click("River Gate")
    tab.set_network(each(:ok, :lost_request(1), :lost_reply(1), :repeat(5s)))
    tab.click("Forge it and pass it on")
    wait(45s)
    tab.click("Your secret role")
    expect tab.is_visible("The letter has left your hands")
      and tab.is_visible("Forged so far: 1 of 2")

    party.play_until(3)
    expect party.sight((forger + 2) % 4).note(0, :recipient)?.account
      == Account { weight: (forger + 3) % 4 + 2, gate: :river }
  })
}

test "a press on a screen that's behind doesn't open the next letter" {
  play(() => {
    party = begun_party()
    party.play_until(1)
    tab = party.game_tab(1)
    tab.set_network(:late_request(5s))
    tab.click("Open it")
    party.play_until(2)
    wait(20s)
    expect tab.is_visible("The court has moved on since you saw this.")
    expect party.sight(1).note(0, :second_courier)?.account == Account { weight: 4, gate: none }
  })
}

test "the record moves on to each round's stories, and keeps the earlier ones" {
  play(() => {
    party = begun_party()
    party.play_until(4)
    tab = party.game_tab(0)
    tab.click("Ready for round 2")
    party.play_until(9)
    wait(2s)
    expect tab.texts(css(".trail:nth-child(1) .stops strong")) == ["Ann", "Di", "Cy", "Bo"]
    tab.click("Round 1")
    expect tab.texts(css(".trail:nth-child(1) .stops strong")) == ["Ann", "Bo", "Cy", "Di"]
    expect tab.count(css(".dispute")) == 0
  })
}

fn name_at(seat: Int) -> Text { ["Ann", "Bo", "Cy", "Di"][seat % 4] }

test "the court votes in secret, unmasks the forger, and sees what was forged" {
  play(() => {
    party = begun_party()
    party.play_to_vote(forgeries: 3)
    forger = party.forger()
    (name, tab) = (name_at(forger), party.game_tab((forger + 1) % 4))
    expect tab.count(css(".suspects label")) == 3
      and not tab.is_visible("Suspect {name_at(forger + 1)}")
    tab.click("Suspect {name}")
    tab.click("Accuse {name}")
    for other in [2, 3] { party.move((forger + other) % 4, :vote(forger)) }
    wait(2s)
    expect tab.is_visible("Waiting for {name}.") and tab.count(css(".truth")) == 0

    party.move(forger, :vote((forger + 2) % 4))
    wait(2s)
    expect tab.is_visible("You win") and party.game_tab(forger).is_visible("You lose")
    expect tab.is_visible("The court accused {name}, who had forged 3 letters. The court wins.")
    expect tab.texts(css(".votes strong")) == [copy name, name_at(forger + 2)]
    expect tab.texts(css(".votes b")) == ["3 votes", "1 vote"]
    expect tab.texts(css(".votes small"))[1] == "Named by {name}"
    expect tab.texts(css(".truth")) == ["Forged it to the Raven Gate"]
    expect tab.texts(css("h3:has(.badge)")) == ["{name_at(forger + 3)}'s letter Forged"]
    expect tab.count(css(".trail:first-child .dispute")) == 1
    expect tab.is_visible(role(:img, "{name} was the forger"))

    party.begin()
    wait(2s)
    tab.click("Game 2 has begun. Take your seat")
    expect tab.is_visible("Round 1 of 3")
  })
}

test "after a tied vote, the forger wins only with two forgeries" {
  (forgeries, result, sentence) = each(
    (1, "You lose", "but the forger changed 1 letter and needed 2. The court wins."),
    (2, "You win", "and the forger got away with 2 letters. The forger wins."),
  )

  play(() => {
    party = begun_party()
    party.play_to_vote(forgeries)
    party.play_until(15)
    tab = party.game_tab(party.forger())
    expect tab.is_visible(result) and tab.is_visible("The vote was tied, {sentence}")
  })
}

test "the verdict's record opens on the first round with a forged letter, or else on the last" {
  set_time_limit(2m)
  (forged_rounds, opening) = each(([0, 2][..], "1"), ([1, 2][..], "2"), ([2][..], "3"), ([], "3"))
  play(() => {
    party = begun_party()
    for round in forged_rounds {
      party.play_until(round * 5 + 2)
      party.forge(party.forger(), :raven)
    }

    party.play_until(14)
    (watching, selected) = (party.game_tab(0), css("[role=tab][aria-selected=true]"))
    expect watching.texts(selected)[0].starts_with("Round 3")
    party.play_until(15)
    wait(2s)
    for tab in [watching, party.game_tab(1)] {
      expect tab.texts(selected)[0].starts_with("Round {opening}")
      expect tab.count(css(".trail h3 .badge")) == min(forged_rounds.size, 1)
    }
  })
}

test "the verdict shows up each lie" {
  play(() => {
    party = begun_party()
    party.play_until(13)
    var story = party.sight(0).true_story()
    story.accounts[1] = Account { weight: 2, gate: :rose }
    story.accounts[3].gate = :crown
    party.move(0, :tell(story))
    party.play_until(15)
    expect party.game_tab(1).texts(css(".truth"))
      == ["Really saw the Rose Gate", "Really 4 drams", "Really left it sealed"]
  })
}

test "a hidden tab's title says when it's time to move" {
  play(() => {
    party = begun_party()
    party.move_truthfully([0])
    tab = party.game_tab(0)
    tab.hide()
    party.play_until(1)
    wait(20s)
    expect tab.title() == "Your move · Friday"
  })
}
