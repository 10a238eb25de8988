// Scenes with names, courts and remarks that are written from right to left.
import test_tabs { BrowserTab, css }
import server/scenarios { wait }
import ../share/letters { Account }
import ./account { joined }
import ./main { play }
import ./parties { FixedLots, Lots, Party, new_court_of, party_of }

with scenarios, test_tabs

const sara = "سارة"
const omar = "عمر"
const sarah = "שרה"

// The texts of these elements, from left to right. They have to be on one line.
fn left_to_right(tab: BrowserTab, selector: Str) -> List<Text> {
  (texts, boxes) = (tab.texts(css(selector)), tab.bounding_boxes(css(selector)))
  List
    .filled_by(texts.size, at => (boxes[at].x, copy texts[at]))
    .sorted_by(it => it.0)
    .map(it => it.1)
}

// Whether the first element begins at the left edge of the second.
fn is_leftmost(tab: BrowserTab, part: Str, whole: Str) -> Bool {
  (tab.bounding_box(css(part)).x - tab.bounding_box(css(whole)).x).abs() < 1.0
}

fn begun_with_sara() -> Party {
  party = party_of(["Ann", sara, omar, sarah])
  party.begin()
  party
}

test "a remark follows its speaker's name, and a name that begins it comes before the rest" {
  play(() => {
    party = begun_with_sara()
    party.say(1, "{omar} is the forger")
    party.say(2, "3 drams, I swear")
    ann = party.game_tab(0)
    expect ann.texts(css(".remark")) == ["{sara} {omar} is the forger", "{omar} 3 drams, I swear"]
    for line in [".remark:first-child", ".remark:last-child"] {
      expect is_leftmost(ann, "{line} strong", line)
    }

    expect is_leftmost(ann, ".remark:first-child > bdi > bdi", ".remark:first-child > bdi")
  })
}

test "the names in a remark run the way that its other words do" {
  (words, order) = each(
    ("{sara}, {omar} and Ann lie", [sara, omar, "Ann"]),
    ("Ann, {sara} ثم {omar}", [omar, sara, "Ann"]),
  )

  play(() => {
    party = begun_with_sara()
    party.say(3, words)
    for tab in [party.game_tab(0), party.hall_tab(0)] {
      expect left_to_right(tab, ".remark > bdi > bdi") == order.map(name => Text(name))
      expect is_leftmost(tab, ".remark strong", ".remark")
    }
  })
}

test "a remark runs from right to left only if most of its words do, or else its only name does" {
  play(() => {
    party = party_of(["Ann", omar])
    tab = party.hall_tab(0)
    for (words, direction) in [
      ("hello مرحبا", "ltr"),
      ("مرحبا hello", "ltr"),
      ("hello مرحبا بكم", "rtl"),
      ("{omar}?", "rtl"),
    ] {
      party.say(0, words)
      wait(2s)
      expect tab.texts(css(".remark:last-child > bdi[dir={direction}]")) == [words]
    }
  })
}

test "a court that's named after its host reads as English, and no court's name moves its heading" {
  play(() => {
    host = joined(sara)
    tab = host.open_tab("/")
    tab.click("Open the court")
    expect tab.texts(css("h1")) == ["{sara}'s court"] and is_leftmost(tab, "h1 bdi bdi", "h1")

    // These two characters end an isolated stretch, and reverse all that follows.
    party = new_court_of([host], name: "A\u{2069}\u{202e}B")
    party.add_automata(3)
    party.begin()
    tab.visit("/courts/{party.code}/games/1")
    (name, badge) =
      (tab.bounding_box(css("#game-heading a")), tab.bounding_box(css("#game-heading .badge")))
    expect name.width < 40.0 and badge.x > name.x + name.width + 40.0  // "Game 1" is between them.
  })
}

test "names keep their order in the waiting line, and in the list under the ring" {
  play(() => {
    party = begun_with_sara()
    party.move_truthfully([0])
    ann = party.game_tab(0)
    expect left_to_right(ann, ".waiting-line > span") == ["{sara},", "{omar}, and", "{sarah}."]

    party.play_until(3)
    party.tell_with(3, :recipient, Account { weight: 2, gate: :rose })
    party.play_until(4)
    wait(2s)
    expect ann.texts(css(".dispute-counts li")) == ["{omar} against {sarah}: 1 dispute"]
    expect left_to_right(ann, ".dispute-counts bdi") == [omar, sarah]
  })
}

const names = [sara, omar, sarah, "ليلى", "דוד", "يوسف"]
const court_name = "مجلس"
const remark = "من المزور؟"

// A browser reorders text along with its neighbors, unless it's in a <bdi>. This opens all that's
// folded away, and expects whatever people have typed to be in one wherever it shows.
fn expect_set_apart(tab: BrowserTab) {
  wait(1s)
  for control in tab.texts(css("details:not([open]) > summary")) { tab.press_in(control, "enter") }
  (shown, set_apart) = (tab.texts(css("body"))[0], tab.texts(css("bdi:not(bdi bdi)")).join("|"))
  expect names.any(name => shown.contains(name))
  for typed in names[..] + [court_name, remark] {
    expect (typed, set_apart.count(typed)) == (typed, shown.count(typed))
  }
}

test "on every screen, each name and remark is set apart from the words around it" {
  set_time_limit(5m)
  with Lots, Random = FixedLots {} {
    play(() => {
      people = names.map(name => joined(name))
      code = new_court_of(people[..5], name: court_name).code
      party = Party { code, people }
      party.say(0, remark)
      party.play_with_accomplice(true)

      (host, guest) = (party.hall_tab(0), party.hall_tab(5))
      expect_set_apart(guest)
      guest.click("Knock at the door")
      for tab in [guest, host] { expect_set_apart(tab) }
      host.click("Seat {names[5]}")
      expect_set_apart(guest)
      guest.close()
      host.close()

      party.fix_roles(forger: 2, accomplice: 4)
      party.begin()
      (forger, accomplice) = (party.game_tab(2), party.game_tab(4))
      for button in ["Break the seal", "Burn it, and begin"] {
        accomplice.click(button)
        expect_set_apart(accomplice)
      }

      party.play_until(1)
      expect_set_apart(forger)
      party.move(2, :open)
      expect_set_apart(forger)
      party.move(2, :pass(:crown))
      expect_set_apart(forger)
      party.play_until(3)
      expect_set_apart(forger)

      // With the forgery, these make every kind of dispute.
      party.tell_with(4, :sender, Account { weight: 6, gate: :rose })
      party.tell_with(1, :recipient, Account { weight: 6, gate: :rose })
      party.play_until(4)
      expect_set_apart(forger)

      party.play_until(14)
      wait(1s)
      accomplice.click("Suspect {sara}")
      expect_set_apart(accomplice)
      for seat, suspect in [4, 4, 4, 2, 3, 2] { party.move(seat, :vote(suspect)) }
      expect_set_apart(accomplice)
      for address in ["/courts/{code}", "/", "/account"] {
        accomplice.visit(address)
        expect_set_apart(accomplice)
      }
    })
  }
}
