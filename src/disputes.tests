// Scenes about which stories are marked, and what the record says of them. In round 1, Ann's letter
// goes through Bo and Cy to Di.
import test_tabs { css, role }
import server/scenarios { wait }
import ../share/letters { Account, Original, Weight }
import ./main { play }
import ./parties { FixedLots, Lots, begun_party, begun_with_accomplice, begun_with_forger }

with scenarios, test_tabs

test "stories start as the truth, and the record shows where a lie breaks with the others" {
  play(() => {
    party = begun_party()
    party.play_until(1)
    party.move(1, :open)  // Bo opens Ann's letter, which has one dram.
    party.play_until(3)
    (bo, di) = (party.game_tab(1), party.game_tab(3))
    expect di.is_visible("Ann's letter has reached you")
      and di.texts(css(".scales strong")) == ["2 drams"]
    expect bo.value("Ann's letter: gate") == "rose" and bo.value("Di's letter: gate") == ""
    bo.type("Ann's letter: gate", "")
    bo.type("My letter: gate", "crown")
    bo.type("Cy's letter: weight", "7")
    expect bo.count(css(".untrue")) == 3
    bo.type("Cy's letter: weight", "3")
    bo.click("Swear to it")
    wait(2s)
    expect di.count(css(".trail")) == 0
      and di.count(css(".ring .mark")) == 1
      and di.is_visible(role(:img, "Bo has moved"))

    party.play_until(4)
    wait(2s)
    expect di.texts(css(".trail:nth-child(1) .stops strong")) == ["Ann", "Bo", "Cy", "Di"]
    expect di.texts(css(".trail:nth-child(1) .told")) == [
      "1 dram", "wrote Rose", "1 dram", "left it sealed", "2 drams", "left it sealed",
      "2 drams", "received Rose",
    ]
    expect di.texts(css(".dispute")) == [
      "Too much wax: it left Bo at 1 dram, but reached Cy at 2.",
      "Bo and Ann name different gates, and nobody opened it in between.",
    ]
    expect di.texts(css(".in-dispute strong")) == ["Bo", "Cy", "Bo", "Ann"]
    expect di.texts(css(".dispute-counts li"))
      == ["Bo against Cy: 1 dispute", "Ann against Bo: 1 dispute"]
    expect di.count(css(".thread")) == 2 and di.texts(role(:tab)) == ["Round 1 2"]

    bo.click("Your own notes")
    expect bo.texts(css(".notes li")) == [
      "My letter left at 2 drams, and named the Rose Gate.",
      "Ann's letter came at 1 dram. You opened it, and read the Rose Gate.",
      "Di's letter came at 4 drams. You didn't open it.",
      "Cy's letter arrived at 3 drams, and named the Rose Gate.",
    ]
  })
}

test "a courier who says that one opening added two drams is in dispute with the sender too" {
  with Lots, Random = FixedLots {} {
    play(() => {
      party = begun_with_forger(2)
      party.move(0, :seal(Original { gate: :rose, wax: 2 }))
      party.play_until(1)
      party.move(1, :open)
      party.play_until(2)
      party.forge(2, :crown)
      party.play_until(3)
      party.tell_with(2, :second_courier, Account { weight: 4, gate: none })
      party.play_until(4)

      tab = party.game_tab(3)
      expect tab.texts(css(".dispute")) == [
        "Too much wax: it left Ann at 2 drams, but reached Cy at 4. One courier can't add that much.",
        "Too much wax: it left Bo at 3 drams, but reached Cy at 4.",
      ]
      expect tab.texts(css(".in-dispute strong")) == ["Ann", "Bo", "Cy"]
      expect tab.texts(role(:tab)) == ["Round 1 2"] and tab.count(css(".thread")) == 2
      expect tab.texts(css(".dispute-counts li"))
        == ["Ann against Cy: 1 dispute", "Bo against Cy: 1 dispute"]
    })
  }
}

table lines_when_di_swears_to(weight: Weight) -> List<Text> {
  2    => ["Ann", "Bo", "Cy"].map(name => "Too little wax: it left {name} at 3 drams, but reached Di at 2.")
  4    => ["Too much wax: it left Cy at 3 drams, but reached Di at 4."]
  5    => [
    "Too much wax: it left Bo at 3 drams, but reached Di at 5. One courier can't add that much.",
    "Too much wax: it left Cy at 3 drams, but reached Di at 5.",
  ]
  6    => [
    "Too much wax: it left Ann at 3 drams, but reached Di at 6. Two couriers can't add that much.",
    "Too much wax: it left Bo at 3 drams, but reached Di at 6. One courier can't add that much.",
    "Too much wax: it left Cy at 3 drams, but reached Di at 6.",
  ]
  else => []
}

test "the further a recipient's weight is out, the further back the disputes reach" {
  set_time_limit(2m)
  weight: Weight = each(2, 3, 4, 5, 6)
  play(() => {
    party = begun_party()
    party.move(0, :seal(Original { gate: :rose, wax: 3 }))
    party.play_until(3)
    party.tell_with(3, :recipient, Account { weight, gate: :rose })
    party.play_until(4)
    tab = party.game_tab(0)
    expect tab.count(css(".trail")) == 4
      and tab.texts(css(".dispute")) == lines_when_di_swears_to(weight)
  })
}

test "a letter's disputes follow its own way, even past the ring's first seat" {
  play(() => {
    party = begun_party()
    party.play_until(3)

    // Di's letter really came to Cy from Bo with four drams.
    party.tell_with(2, :recipient, Account { weight: 2, gate: :rose })
    party.play_until(4)
    expect party.game_tab(3).texts(css(".dispute")) == ["Di", "Ann", "Bo"].map(
      name => "Too little wax: it left {name} at 4 drams, but reached Cy at 2."
    )
  })
}

test "each round's tab counts its own disputes, and the ring adds up each pair's" {
  with Lots, Random = FixedLots {} {
    play(() => {
      party = begun_with_forger(2)
      party.forge_both_letters()
      party.play_until(6)
      party.forge(2, :raven)  // Di's letter
      party.play_until(9)

      tab = party.game_tab(0)
      expect tab.texts(role(:tab)) == ["Round 1 2", "Round 2 1"] and tab.count(css(".thread")) == 2
      expect tab.texts(css(".dispute-counts li"))
        == ["Cy against Di: 1 dispute", "Ann against Cy: 2 disputes"]
    })
  }
}

// The page doesn't offer such a weight, but the server takes any story.
test "a weight that no letter could have by then is disputed, even by those whom it fits" {
  play(() => {
    party = begun_party()
    party.move(0, :seal(Original { gate: :rose, wax: 5 }))
    party.play_until(1)
    party.move(1, :open)
    party.play_until(3)
    party.tell_with(0, :sender, Account { weight: 6, gate: :rose })
    party.play_until(4)
    expect party.game_tab(0).texts(css(".dispute")) == [
      "Too little wax: it left Ann at 6 drams, but reached Bo at 5.",
      "Too much wax: Ann and Cy can't both be right, since no letter weighs 6 drams so early on its way.",
      "Too much wax: Ann and Di can't both be right, since no letter weighs 6 drams so early on its way.",
    ]
  })
}

// ## With an accomplice
// Cy is the forger, and Ed is the accomplice unless a scene says otherwise.

test "gates that differ with no more wax are marked, even if a courier between admits an opening" {
  with Lots, Random = FixedLots {} {
    play(() => {
      party = begun_with_accomplice()
      party.move(0, :seal(Original { gate: :rose, wax: 2 }))
      party.play_until(3)
      party.tell_with(1, :first_courier, Account { weight: 2, gate: :rose })
      party.tell_with(3, :recipient, Account { weight: 2, gate: :crown })
      party.play_until(4)
      expect party.game_tab(0).texts(css(".dispute")) == [
        "Ann and Di name different gates, but by their own weights it gained no wax in between.",
        "Too little wax: it left Bo at 3 drams, but reached Cy at 2.",
        "Too little wax: it left Bo at 3 drams, but reached Di at 2.",
      ]
    })
  }
}

test "the accomplice's lie makes a dispute, but not a forgery" {
  with Lots, Random = FixedLots {} {
    play(() => {
      party = begun_with_accomplice()
      party.move(4, :seal(Original { gate: :crown, wax: 1 }))
      party.play_until(2)
      party.move(0, :open)
      party.play_until(3)
      expect party.sight(1).note(0, :recipient)?.account == Account { weight: 2, gate: :crown }
      party.tell_with(4, :sender, Account { weight: 1, gate: :river })
      party.play_until(15)
      expect party.sight(0).ending?.forgeries() == 0

      tab = party.game_tab(3)
      expect tab.texts(css("[aria-selected=true]")) == ["Round 3"]
      tab.click(css("[role=tab]:first-child"))
      expect tab.texts(css(".dispute"))
        == ["Ed and Ann name different gates, and nobody admits opening it in between."]
      expect tab.texts(css(".trail:first-child h3")) == ["Ed's letter"]
      expect tab.texts(css(".truth")) == ["Really saw the Crown Gate"]
      expect tab.count(css(".trail:first-child .stops > li:first-child .truth")) == 1
    })
  }
}

test "a forgery that the accomplice hides has no dispute, but counts and is shown" {
  with Lots, Random = FixedLots {} {
    play(() => {
      party = begun_with_accomplice()
      party.move(1, :seal(Original { gate: :rose, wax: 3 }))
      party.play_until(1)
      party.forge(2, :raven)
      party.play_until(3)
      expect party.sight(4).note(0, :recipient)?.account == Account { weight: 4, gate: :raven }

      tab = party.game_tab(2)
      tab.click("Your secret reminder")
      expect tab.has_text(css(".reminder"), "clash with, unless your accomplice lies about it too.")
      party.tell_with(4, :recipient, Account { weight: 4, gate: :rose })
      party.play_until(4)
      wait(2s)
      expect party.sight(0).disputing_pairs().is_empty()
        and tab.texts(css(".trail h3"))[0] == "Ann's letter"

      party.play_until(15)
      wait(2s)
      expect party.sight(0).ending?.forgeries() == 1
      expect tab.texts(css("[aria-selected=true]")) == ["Round 1"]
        and tab.count(css(".dispute")) == 0
      expect tab.texts(css(".trail:first-child h3")) == ["Bo's letter Forged"]
      expect tab.texts(css(".truth"))
        == ["Forged it to the Raven Gate", "Really saw the Raven Gate"]
    })
  }
}

test "the record doesn't say that a letter stayed sealed, when two liars have hidden its opening" {
  with Lots, Random = FixedLots {} {
    play(() => {
      party = begun_with_accomplice(seat: 3)
      party.play_until(2)
      party.forge(2, :raven)  // Ann's, with one dram
      party.play_until(3)
      party.tell_with(2, :second_courier, Account { weight: 1, gate: none })
      party.tell_with(3, :recipient, Account { weight: 1, gate: :raven })
      party.play_until(4)
      expect party.game_tab(0).texts(css(".dispute"))
        == ["Ann and Di name different gates, and nobody admits opening it in between."]
    })
  }
}
