// Scenes about which stories are marked, and what the record says of them. In each, Ann's letter
// goes through Bo and Cy to Di.
import test_tabs { css, role }
import server/scenarios
import ../share/letters { Account, Original, Weight }
import ./main { play }
import ./parties { FixedLots, Lots, begun_party, begun_with_accomplice, begun_with_forger }

with scenarios, test_tabs

test "a courier who says that one opening added two drams is in dispute with the sender too" {
  with Lots, Random = FixedLots {} {
    play(() => {
      party = begun_with_forger(2)
      party.move(0, :seal(Original { gate: :rose, wax: 2 }))
      party.play_until(1)
      party.move(1, :open)
      party.play_until(2)
      party.forge(2, :crown)
      party.play_until(3)
      party.tell_with(2, :second_courier, Account { weight: 4, gate: none })
      party.play_until(4)

      tab = party.game_tab(3)
      expect tab.texts(css(".dispute")) == [
        "Too much wax: it left Ann at 2 drams, but reached Cy at 4. One courier can't add that much.",
        "Too much wax: it left Bo at 3 drams, but reached Cy at 4.",
      ]
      expect tab.texts(css(".in-dispute strong")) == ["Ann", "Bo", "Cy"]
      expect tab.texts(role(:tab)) == ["Round 1 2"] and tab.count(css(".thread")) == 2
      expect tab.texts(css(".clashes li"))
        == ["Ann against Cy: 1 dispute", "Bo against Cy: 1 dispute"]
    })
  }
}

table lines_when_di_swears_to(weight: Weight) -> List<Text> {
  2    => ["Ann", "Bo", "Cy"].map(name => "Too little wax: it left {name} at 3 drams, but reached Di at 2.")
  4    => ["Too much wax: it left Cy at 3 drams, but reached Di at 4."]
  5    => [
    "Too much wax: it left Bo at 3 drams, but reached Di at 5. One courier can't add that much.",
    "Too much wax: it left Cy at 3 drams, but reached Di at 5.",
  ]
  6    => [
    "Too much wax: it left Ann at 3 drams, but reached Di at 6. Two couriers can't add that much.",
    "Too much wax: it left Bo at 3 drams, but reached Di at 6. One courier can't add that much.",
    "Too much wax: it left Cy at 3 drams, but reached Di at 6.",
  ]
  else => []
}

test "the further a recipient's weight is out, the further back the disputes reach" {
  set_time_limit(2m)
  weight: Weight = each(2, 3, 4, 5, 6)
  play(() => {
    party = begun_party()
    party.move(0, :seal(Original { gate: :rose, wax: 3 }))
    party.play_until(3)
    party.tell_with(3, :recipient, Account { weight, gate: :rose })
    party.play_until(4)
    tab = party.game_tab(0)
    expect tab.count(css(".trail")) == 4
      and tab.texts(css(".dispute")) == lines_when_di_swears_to(weight)
  })
}

test "gates that differ with no more wax are marked, even if a courier between admits an opening" {
  with Lots, Random = FixedLots {} {
    play(() => {
      party = begun_with_accomplice()
      party.move(0, :seal(Original { gate: :rose, wax: 2 }))
      party.play_until(3)
      party.tell_with(1, :first_courier, Account { weight: 2, gate: :rose })
      party.tell_with(3, :recipient, Account { weight: 2, gate: :crown })
      party.play_until(4)
      expect party.game_tab(0).texts(css(".dispute")) == [
        "Ann and Di name different gates, but by their own weights it gained no wax in between.",
        "Too little wax: it left Bo at 3 drams, but reached Cy at 2.",
        "Too little wax: it left Bo at 3 drams, but reached Di at 2.",
      ]
    })
  }
}

// The page doesn't offer such a weight, but the server takes any story.
test "a weight that no letter could have by then is disputed, even by those whom it fits" {
  play(() => {
    party = begun_party()
    party.move(0, :seal(Original { gate: :rose, wax: 5 }))
    party.play_until(1)
    party.move(1, :open)
    party.play_until(3)
    party.tell_with(0, :sender, Account { weight: 6, gate: :rose })
    party.play_until(4)
    expect party.game_tab(0).texts(css(".dispute")) == [
      "Too little wax: it left Ann at 6 drams, but reached Bo at 5.",
      "Too much wax: Ann and Cy can't both be right, since no letter weighs 6 drams so early on its way.",
      "Too much wax: Ann and Di can't both be right, since no letter weighs 6 drams so early on its way.",
    ]
  })
}
