// Scenes of courts that play with an accomplice.
import tasks
import test_tabs { css, role }
import server/scenarios { kill, start, wait }
import ./account { joined }
import ./chronicle
import ./games
import ./main { play }
import ./parties {
  FixedLots, Lots, Party, begun_with_accomplice, hall_of, new_court_of, party_of, party_of_four,
  party_of_six, seat_guest,
}
import ./seating

with scenarios

const setting = "Play with an accomplice"

// ## The choice

test "the host chooses an accomplice between games, and the hall says why five can't begin"
    with test_tabs {
  set_time_limit(2m)
  with Lots, Random = FixedLots {} {
    play(() => {
      (Party { code, people }, flo) = (party_of(["Ann", "Bo", "Cy", "Di", "Ed"]), joined("Flo"))
      party = Party { code, people: people + [flo] }
      (ann, turning_off) = (people[0], Server.seating.play_with_accomplice(code, false))
      flo.send(Server.seating.knock(code))
      (host, guest, door) = (party.hall_tab(0), party.hall_tab(1), party.hall_tab(5))
      expect not host.is_checked(setting) and guest.texts(css(".setting p")) == ["{setting} Off"]

      seen_from_door = flo.send(Server.seating.visit(code))
      host.click(setting)
      wait(2s)
      expect people.all(person => hall_of(person, code).plays_with_accomplice)
      expect host.is_checked(setting) and guest.texts(css(".setting p")) == ["{setting} On"]
      expect flo.send(Server.seating.visit(code)) == seen_from_door
        and not door.screen().contains("accomplice")
      for other in [people[1], flo] {
        expect other.send(turning_off) fails e and e.kind is :forbidden
      }

      why = "A game with an accomplice needs at least 6 courtiers"
      expect ann.send(Server.games.begin(code)) fails e and e.message == "{why}."
      expect host.is_disabled("Begin the game")
      for tab in [host, guest] { expect tab.is_visible("{why}, and this court has 5.") }

      host.click("Seat Flo")
      party.fix_roles(forger: 2, accomplice: 4)
      host.click("Begin the game")
      expect ann.send(turning_off) fails e and e.message == "Wait for this game's verdict first."
      host.click("Friday")
      expect host.texts(css(".setting p")) == ["{setting} On"]
        and host.count(css(".setting input")) == 0
      for tab in [host, guest, door] { tab.close() }

      party.play_until(15)
      kill()
      start([])
      again = party.hall_tab(0)
      expect again.is_checked(setting)
      again.click(setting)
      again.click("Begin the game")
      expect again.texts(css("#game-heading .badge")) == ["No accomplice"]
      for seat, person in party.people {
        sight = person.send(Server.games.watch(code, 2))
        expect not sight.has_accomplice and sight.role is not :accomplice(_)
        expect party.sight(seat).has_accomplice and party.sight(seat).ending?.accomplice == 4
      }
    })
  }
}

test "a game that begins just as the setting is turned off has the setting that the hall shows" {
  first = each(0, 1)
  play(() => {
    party = party_of_six()
    (ann, code) = (party.people[0], party.code)
    replies = tasks.map_index(2, i => {
      if i == first {
        ann.post_call(Server.seating.play_with_accomplice(code, false))
      } else {
        ann.post_call(Server.games.begin(code))
      }
    })

    is_on = hall_of(ann, code).plays_with_accomplice
    expect party.sight(0).has_accomplice == is_on
    expect replies[first].contains("Wait for this game's verdict first.") == is_on
  })
}

test "the hall warns everyone while the setting is on and an automaton is seated" with test_tabs {
  play(() => {
    party = party_of_four()
    tabs = [0, 1, 2, 3].map(seat => party.hall_tab(seat))
    for (button, is_warned) in [
      ("Add an automaton", false),
      ("Add an automaton", false),
      (setting, true),
      (setting, false),
      (setting, true),
      ("Remove Brass Owl", true),
      ("Remove Tin Herald", false),
    ] {
      tabs[0].click(button)
      wait(2s)
      expect tabs.all(tab => tab.is_visible("An accomplice easily fools automata.") == is_warned)
    }
  })
}

// ## The role

test "each lot makes a different seat the accomplice, and never the forger's" {
  forger = each(0, 2, 5)
  with Lots, Random = FixedLots {} {
    play(() => {
      people = party_of_six().people
      var drawn = List<Int>()
      for lot in 0..5 {
        party = new_court_of(people)
        party.play_with_accomplice(true)
        party.fix_roles(forger)
        Lots.fix(choices: 5, drawn: lot)
        party.begin()
        sights = party.sights()
        drawn.extend(sights.filter(it => it.role == :accomplice(forger)).map(it => Int(it.my_seat)))
      }

      expect drawn == [0, 1, 2, 3, 4, 5].filter(seat => seat != forger)
    })
  }
}

const names: List<Text> = ["Ann", "Bo", "Cy", "Di", "Ed", "Flo"]

test "all are told that there's an accomplice, and only the accomplice's role names anyone"
    with test_tabs {
  set_time_limit(2m)
  with Lots, Random = FixedLots {} {
    play(() => {
      party = begun_with_accomplice()
      for seat in 0..6 {
        tab = party.game_tab(seat)
        (title, named) = match seat {
          2 => ("You are the forger.", List<Text>())
          4 => ("You are the accomplice.", ["Cy"])
          else => ("You are an honest courtier.", [])
        }

        expect tab.texts(css("#game-heading .badge")) == ["With an accomplice"]
        expect not tab.is_visible(title) and not tab.is_visible("Cy is the forger.")
        for (asking, place) in [("Your secret role", ".role"), ("Break the seal", ".summons")] {
          tab.click(asking)
          expect tab.texts(css("{place} h3")) == [title]
          expect names.filter(name => tab.has_text(css(place), name)) == named
          expect tab.has_text(css(place), "Cy is the forger.") == (seat == 4)
          expect tab.has_text(css(place), "Forged so far") == (seat == 2 and place == ".role")
        }

        tab.close()
      }
    })
  }
}

test "the accomplice's role is hidden again at each step, and they're offered no gate to forge"
    with test_tabs {
  with Lots, Random = FixedLots {} {
    play(() => {
      party = begun_with_accomplice()
      tab = party.game_tab(4)
      tab.click("Your secret role")
      expect tab.is_visible("Cy is the forger.")
      party.play_until(1)
      wait(2s)
      expect not tab.is_visible("Cy is the forger.")
      tab.click("Open it")
      expect tab.is_visible("Reseal and pass it on") and tab.count(css(".desk input")) == 0
    })
  }
}

test "the rules explain the accomplice, and say which advice needs there to be none"
    with test_tabs {
  play(() => {
    tab = joined("Ann").open_tab("/")
    tab.click("How to play")
    expect tab.texts(css(".rules h3"))
      == ["Who wins", "The accomplice", "Advice with no accomplice", "Advice with an accomplice"]
    for promise in ["one side of every dispute", "every forgery will start a dispute"] {
      [advice] = tab.texts(css(".rules p")).filter(text => text.contains(promise))
        else panic("it's said once")
      expect advice.contains("no accomplice")
    }
  })
}

// ## The verdict

test "voters are warned about the accomplice, if there is one" with test_tabs {
  has_accomplice = each(false, true)
  play(() => {
    party = party_of_six()
    party.play_with_accomplice(has_accomplice)
    party.begin()
    party.play_until(14)
    expect party.game_tab(0)
        .has_text(css(".desk"), "Accusing the accomplice is accusing the wrong person.")
      == has_accomplice
  })
}

// Ann and Cy vote for Ed, Di and Flo for Cy, and Ed for Di.
fn cast_votes(party: Party, bos_vote: Int) {
  for seat, suspect in [4, bos_vote, 4, 2, 3, 2] {
    expect party.people[0].send(Server.chronicle.read(party.code)).games.is_empty()
    party.move(seat, :vote(suspect))
  }
}

test "the accomplice wins and loses with the forger, and the verdict and the hall name both"
    with test_tabs {
  set_time_limit(3m)
  (forgeries, bos_vote, do_they_win, account, fate) = each(
    (
      2,
      4,
      true,
      "The court accused the accomplice, Ed, and the forger got away with 2 letters. The forger and the accomplice win.",
      "got away with it",
    ),
    (
      1,
      4,
      false,
      "The court accused the accomplice, Ed, but the forger changed 1 letter and needed 2. The court wins.",
      "forged too little",
    ),
    (
      2,
      2,
      false,
      "The court accused Cy, who had forged 2 letters. The court wins.",
      "was unmasked",
    ),
  )

  with Lots, Random = FixedLots {} {
    play(() => {
      (party, gus) = (begun_with_accomplice(), joined("Gus"))
      party.play_to_vote(forgeries)
      cast_votes(party, bos_vote)
      for seat in 0..6 {
        tab = party.game_tab(seat)
        expect tab.texts(css(".verdict .badge"))
          == [if (seat is 2 | 4) == do_they_win { "You win" } else { "You lose" }]
        expect tab.texts(css(".verdict :is(h2, h3)"))
          == ["Cy was the forger", "Ed was the accomplice"]
        expect tab.is_visible(account) and tab.is_visible(role(:img, "Ed was the accomplice"))
        tab.close()
      }

      seat_guest(party.people[0], party.code, gus)
      standings = gus.send(Server.chronicle.read(party.code)).standings
      expect standings.filter(row => row.wins == 1).map(row => row.name).join(" ")
        == if do_they_win { "Cy Ed" } else { "Ann Bo Di Flo" }
      expect standings.map(row => row.escapes) == [0, 0, if do_they_win { 1 } else { 0 }, 0, 0, 0]

      hall = gus.open_tab("/courts/{party.code}")
      expect hall.texts(css(".past-games strong")) == ["Cy {fate}"]
      expect hall.texts(css(".past-games small")) == ["Game 1 · Ed was the accomplice"]
    })
  }
}
