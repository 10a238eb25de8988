// Scenes about how long each late courtier has been quiet.
import tasks
import test_tabs { BrowserTab, css }
import server/scenarios { kill, start, wait }
import ./courts
import ./games
import ./main { play, play_with_wrong_clocks }
import ./moves { lying_move }
import ./parties { Party, begun_party, party_of, waiting_for_di }
import ./talk

with scenarios

// How many minutes each courtier has been quiet, by what Ann is sent.
fn Party.minutes_quiet(self) -> List<Int?> {
  faces = @sight(0).faces
  now = Clock.now()
  faces.map(face => face.quiet_since.map(since => (now - since).ms() / 60_000))
}

test "those who are late have been quiet since the step began, whatever the others do" {
  play(() => {
    party = begun_party()
    wait(2m)
    party.move_truthfully([0, 1])
    party.ring(0)
    wait(1m)
    kill()
    start([])
    expect party.minutes_quiet() == [none, none, 3, 3]

    party.move_truthfully([2, 3])
    wait(1m)
    expect party.minutes_quiet() == [1, 1, 1, 1]
  })
}

test "a step that a stand-in ends starts everyone's time too" {
  is_by_choice = each(false, true)
  play(() => {
    party = waiting_for_di()
    party.ring(0)
    wait(5m)
    if is_by_choice { party.set_away(3, true) } else { party.go_on(0) }

    wait(1m)
    expect party.minutes_quiet() == [1, 1, 1, none]
  })
}

test "opening a letter doesn't restart its courier's time, which would give the opening away" {
  play(() => {
    party = begun_party()
    party.play_until(each(1, 2))
    wait(3m)
    party.move(2, :open)
    expect party.minutes_quiet() == [3, 3, 3, 3]
  })
}

test "a game that was saved with no time for its step shows no quiet times until the next" {
  var game = game_at(5)
  game.step_began = none
  game.carry_out(2, :speak, Now(epoch + 1m))
  expect game.sight(0).faces.all(face => face.quiet_since is none)

  for seat in 0..5 { game.make_move(seat, 5, lying_move(5, seat), epoch + 1h) }
  expect game.sight(0).faces.all(face => face.quiet_since == epoch + 1h)
}

// ## Breaking the quiet

// Ann and Bo have sealed, and Cy and Di have been quiet for three minutes.
fn waiting_for_two() -> Party {
  party = begun_party()
  party.move_truthfully([0, 1])
  wait(3m)
  party
}

type Sign = answer | come_back | speak

test "answering, coming back or speaking restarts that courtier's time alone, for that step" {
  sign = each(Sign.all)
  play(() => {
    party = waiting_for_two()
    party.ring(0)
    match sign {
      :answer => party.answer(2)
      :come_back => for is_away in [true, false] { party.set_away(2, is_away) }
      :speak => party.say(2, "Hm")
    }

    wait(1m)
    kill()
    start([])
    expect party.minutes_quiet() == [none, none, 1, 4]

    party.move_truthfully([2, 3])
    expect party.minutes_quiet() == [0, 0, 0, 0]
  })
}

test "when two answer the bell or speak at once, both are heard" {
  is_speaking = each(false, true)
  play(() => {
    party = waiting_for_two()
    party.ring(0)
    _ = tasks.map(party.people[2..], person => if is_speaking {
      person.post_call(Server.talk.say(party.code, "Here"))
    } else {
      person.post_call(Server.games.answer_bell(party.code, 1))
    })

    expect party.minutes_quiet() == [none, none, 0, 0]
    expect party.has_bell() == is_speaking
  })
}

test "a call that's refused, or that does nothing in this game, restarts no time" {
  play(() => {
    party = waiting_for_two()
    (cy, code) = (party.people[2], party.code)
    expect party.move(2, :ready) fails _
    expect party.go_on(2) fails _
    expect cy.post("/_calls/talk/say", "\{\"code\":\"{code}\",\"words\":\" \"}").status() == 400
    cy.send(Server.talk.say(cy.send(Server.courts.open("Study")), "Hm"))
    party.answer(2)
    party.set_away(2, false)
    expect party.minutes_quiet() == [none, none, 3, 3]
  })
}

test "speaking doesn't put off the last bell, and an answer to that restarts no time" {
  play(() => {
    party = waiting_for_two()
    party.ring(0)
    party.answer(2)
    wait(10m)
    party.say(3, "Hm")
    party.ring(0)
    party.answer(2)
    expect party.sight(0).is_last_bell and party.minutes_quiet() == [none, none, 10, 0]
  })
}

test "a remark still counts once 200 others have pushed it out of the talk" {
  play(() => {
    party = waiting_for_two()
    party.say(3, "Hm")
    for _ in 0..200 { party.say(0, "Hm") }
    expect party.people[0].send(Server.talk.listen(party.code)).all(remark => remark.is_mine)
    expect party.minutes_quiet() == [none, none, 3, 0]
  })
}

// ## The page

fn line_in(tab: BrowserTab) -> Text {
  [line] = tab.texts(css(".waiting-line")) else panic("there should be one line")
  copy line
}

// Ann and Bo move at the start of this step. Returns when it began.
fn Party.leave_two_late(self, step: Step) -> MonotonicTime {
  @play_until(step)
  began = Clock.monotonic()
  @move_truthfully([0, 1])
  began
}

fn wait_until(time: MonotonicTime) { wait(time - Clock.monotonic()) }

test "the line keeps up by itself, through an answered bell and into the next step" with test_tabs {
  set_time_limit(3m)
  play(() => {
    party = begun_party()
    began = party.leave_two_late(0)
    ann = party.game_tab(0)
    wait_until(began + 50s)
    expect line_in(ann) == "Waiting for Cy and Di."
    wait_until(began + 1m + 5s)
    expect line_in(ann) == "Waiting for Cy (quiet for 1 min) and Di (quiet for 1 min)."
    wait_until(began + 3m + 55s)
    expect line_in(ann) == "Waiting for Cy (quiet for 3 min) and Di (quiet for 3 min)."

    bo = party.game_tab(1)
    wait_until(began + 4m)
    ann.click("Ring the bell")
    wait_until(began + 4m + 10s)
    party.answer(2)
    for (time, line) in [
      (4m + 30s, "Waiting for Cy and Di (quiet for 4 min)."),
      (6m + 30s, "Waiting for Cy (quiet for 2 min) and Di (quiet for 6 min)."),
    ] {
      wait_until(began + time)
      expect line_in(ann) == line and line_in(bo) == line
    }

    expect not party.has_bell() and party.sight(0).faces.all(it => not it.has_stand_in)
    for (time, seat) in [(7m, 2), (8m, 3)] {
      wait_until(began + time)
      party.move_truthfully([seat])
    }

    party.move_truthfully([0])
    wait(30s)
    expect line_in(ann) == "Waiting for Bo, Cy, and Di."
  })
}

test "the line counts a courtier's own remark, but not a reload or a refusal" with test_tabs {
  set_time_limit(3m)
  play(() => {
    party = begun_party()
    began = party.leave_two_late(4)
    (ann, cy) = (party.game_tab(0), party.game_tab(2))
    for (time, seat) in [(2m + 30s, 3), (3m, 0)] {
      wait_until(began + time)
      party.say(seat, "Hm")
    }

    wait_until(began + 4m)
    cy.reload()
    wait_until(began + 4m + 5s)
    expect party.ring(2) fails _
    wait_until(began + 5m + 15s)
    expect line_in(ann) == "Waiting for Cy (quiet for 5 min) and Di (quiet for 2 min)."
  })
}

test "the line leaves out someone who is away, and counts from their return" with test_tabs {
  set_time_limit(3m)
  play(() => {
    party = begun_party()
    began = party.leave_two_late(14)
    ann = party.game_tab(0)
    wait_until(began + 30s)
    party.set_away(3, true)
    wait_until(began + 2m + 10s)
    expect line_in(ann) == "Waiting for Cy (quiet for 2 min)."
    wait_until(began + 5m)
    party.set_away(3, false)
    wait_until(began + 5m + 30s)
    expect line_in(ann) == "Waiting for Cy (quiet for 5 min) and Di."
    wait_until(began + 7m + 10s)
    expect line_in(ann) == "Waiting for Cy (quiet for 7 min) and Di (quiet for 2 min)."
  })
}

test "the line is the same after a restart, on a fast clock and in a new page" with test_tabs {
  set_time_limit(3m)
  play_with_wrong_clocks(-1h, () => {
    party = begun_party()
    began = party.leave_two_late(3)
    (ann, closed) = (party.game_tab(0), party.game_tab(1))
    wait_until(began + 2m)
    kill()
    start([])
    wait_until(began + 3m + 20s)
    closed.close()
    bo = party.game_tab(1)
    wait_until(began + 3m + 30s)
    for tab in [ann, bo] {
      expect line_in(tab) == "Waiting for Cy (quiet for 3 min) and Di (quiet for 3 min)."
    }
  })
}

test "each courtier's minute turns within a second, with any clock and from any moment"
    with test_tabs {
  set_time_limit(3m)
  (lag, opened_after) = each((-24h, 21s), (3s, 57.2s), (24h, 40.9s))
  play_with_wrong_clocks(lag, () => {
    party = begun_party()
    began = party.leave_two_late(0)
    wait_until(began + 20s)
    party.say(3, "Hm")
    wait_until(began + opened_after)
    ann = party.game_tab(0)
    for (time, line) in [
      (59s, "Waiting for Cy and Di."),
      (61s, "Waiting for Cy (quiet for 1 min) and Di."),
      (79s, "Waiting for Cy (quiet for 1 min) and Di."),
      (81s, "Waiting for Cy (quiet for 1 min) and Di (quiet for 1 min)."),
    ] {
      wait_until(began + time)
      expect line_in(ann) == line
    }
  })
}

test "nine names fit a phone, each on one line with its time unless it's too long" with test_tabs {
  set_time_limit(3m)
  names = [
    "Ann",
    "Bo",
    "Cy",
    "Di",
    "Ed and Flo",
    "A|B, C",
    "Hal",
    "Ivy",
    "Bartholomew",
    "W".repeat(16),
  ]
  play(() => {
    party = party_of(names.map(name => name[..]))
    party.begin()
    party.move_truthfully([0])
    wait(12m)
    ann = party.game_tab(0)
    ann.resize(each(320, 390), 800)
    wait(1s)
    entries = names[1..].map(name => "{name} (quiet for 12 min)")
    expect line_in(ann) == "Waiting for {entries[..8].join(", ")}, and {entries[8]}."

    heights = ann.bounding_boxes(css(".waiting-line > span")).map(box => box.height)
    expect heights.size == 9 and heights[..8].all(height => height < 30)
    expect not ann.overflows_horizontally(css(".desk"))
  })
}
