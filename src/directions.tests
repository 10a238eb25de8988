// Scenes with names, courts and remarks that are written from right to left.
import test_tabs { BrowserTab, css }
import server/scenarios { wait }
import ../share/letters { Account }
import ./games
import ./main { play }
import ./parties { Party, party_of, plain_move }
import ./talk

with scenarios, test_tabs

const sara = "سارة"
const omar = "عمر"
const sarah = "שרה"

// The texts of these elements, from left to right. They have to be on one line.
fn left_to_right(tab: BrowserTab, selector: Str) -> List<Text> {
  (texts, boxes) = (tab.texts(css(selector)), tab.bounding_boxes(css(selector)))
  List
    .filled_by(texts.size, at => (boxes[at].x, copy texts[at]))
    .sorted_by(it => it.0)
    .map(it => it.1)
}

// Whether the first element begins at the left edge of the second.
fn is_leftmost(tab: BrowserTab, part: Str, whole: Str) -> Bool {
  (tab.bounding_box(css(part)).x - tab.bounding_box(css(whole)).x).abs() < 1.0
}

fn begun_with_sara() -> Party {
  party = party_of(["Ann", sara, omar, sarah])
  _ = party.people[0].send(Server.games.begin(party.code))
  party
}

test "a remark follows its speaker's name, and a name that begins it comes before the rest" {
  play(() => {
    party = begun_with_sara()
    party.people[1].send(Server.talk.say(party.code, "{omar} is the forger"))
    party.people[2].send(Server.talk.say(party.code, "3 drams, I swear"))
    ann = party.game_tab(0)
    expect ann.texts(css(".remark")) == ["{sara} {omar} is the forger", "{omar} 3 drams, I swear"]
    for line in [".remark:first-child", ".remark:last-child"] {
      expect is_leftmost(ann, "{line} strong", line)
    }

    expect is_leftmost(ann, ".remark:first-child > bdi > bdi", ".remark:first-child > bdi")
  })
}

test "names keep their order in the waiting line, and in the list under the ring" {
  play(() => {
    party = begun_with_sara()
    party.move(0, plain_move(party.sight(0)))
    ann = party.game_tab(0)
    expect left_to_right(ann, ".waiting-line > span") == ["{sara},", "{omar}, and", "{sarah}."]

    party.play_until(3)
    party.tell_with(3, :recipient, Account { weight: 2, gate: :rose })
    party.play_until(4)
    wait(2s)
    expect ann.texts(css(".clashes li")) == ["{omar} against {sarah}: 1 dispute"]
    expect left_to_right(ann, ".clashes bdi") == [omar, sarah]
  })
}
