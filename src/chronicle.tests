import test_tabs { css }
import server/scenarios
import ../share/ring { Seat }
import ./account { joined }
import ./court { Courtier }
import ./main { play }
import ./parties { begun_party, seat_guest }
import ./seating

with scenarios

fn finished(forger: Int, outcome: Outcome, names: [Str], accomplice: Seat? = none) -> FinishedGame {
  FinishedGame {
    number: 1,
    courtiers: names.map(name => Courtier { id: name, name }),
    forger,
    accomplice,
    outcome,
  }
}

test "standings follow people from seat to seat, and give a win to the whole winning side" {
  rows = standings([
    finished(0, :escaped, ["Ann", "Bo", "Cy", "Di"]),
    finished(0, :unmasked, ["Bo", "Ann", "Cy", "Di"]),
    finished(2, :plot_failed, ["Ann", "Ed", "Cy", "Di"]),
  ])

  expect rows.map(row => "{row.name} {row.wins}/{row.games} {row.escapes}")
    == ["Ann 3/3 1", "Bo 0/2 0", "Cy 1/3 0", "Di 2/3 0", "Ed 1/1 0"]
}

test "an accomplice shares the forger's wins and losses, but never wins as forger" {
  names = ["Ann", "Bo", "Cy", "Di", "Ed", "Flo"]
  rows = standings([
    finished(2, :escaped, names, accomplice: 4),
    finished(2, :unmasked, names, accomplice: 0),
    finished(4, :plot_failed, names, accomplice: 0),
  ])

  expect rows.map(row => "{row.name} {row.wins}/{row.games} {row.escapes}")
    == ["Ann 0/3 0", "Bo 2/3 0", "Cy 2/3 1", "Di 2/3 0", "Ed 2/3 0", "Flo 2/3 0"]
}

test "the hall lists a game once it's over, and links to it only for its players" with test_tabs {
  play(() => {
    (party, ed) = (begun_party(), joined("Ed"))
    forger = party.forger()
    for step in [1, 2] {
      party.play_until(step)
      party.forge(forger, :raven)
    }

    party.play_until(14)
    expect party.people[0].send(Server.chronicle.read(party.code))
      == Chronicle { standings: [], games: [] }
    party.play_until(15)
    expect ed.send(Server.chronicle.read(party.code)) fails e and e.kind is :forbidden
    seat_guest(party.people[0], party.code, ed)

    (tab, name) = (party.hall_tab(1), party.sight(0).name_of(forger))
    expect tab.texts(css(".standings tbody td"))[..4] == [copy name, "1", "1", "1"]
    expect tab.texts(css(".standings tbody td"))[5..8] == ["0", "1", "0"]
    expect tab.texts(css(".past-games strong")) == ["{name} got away with it"]
    expect tab.texts(css(".past-games small")) == ["Game 1"]
    expect not ed.open_tab("/courts/{party.code}").is_visible("Read the record of game 1")
    tab.click("Read the record of game 1")
    expect tab.is_visible("{name} was the forger")
  })
}

test "someone who leaves keeps their remark and their standing, but can't read their game"
    with test_tabs {
  set_time_limit(2m)
  play(() => {
    (party, ed) = (begun_party(), joined("Ed"))
    party.play_until(15)
    party.say(1, "Good game")
    party.people[1].send(Server.seating.leave(party.code))
    seat_guest(party.people[0], party.code, ed)

    tab = ed.open_tab("/courts/{party.code}")
    expect tab.texts(css(".remark")) == ["Bo Good game"]
    rows = tab.texts(css(".standings tbody td")).chunks(4)
    expect rows.map(row => "{row[0]} {row[2]}").sorted() == ["Ann 1", "Bo 1", "Cy 1", "Di 1"]

    tab.visit("/courts/{party.code}/games/1")
    expect tab.is_visible("You aren't in that game.")
    expect party.game_tab(1).is_visible("You don't have a seat at that court.")
    tab.visit("/courts/{party.code}/games/2")
    expect tab.is_visible("There's no such game.")
  })
}
