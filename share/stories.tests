import ./letters { Gate, Weight }

fn read(weight: Weight, gate: Gate) -> Account { Account { weight, gate } }
fn sealed(weight: Weight) -> Account { Account { weight, gate: none } }

test "accounts agree if each opening explains a dram" {
  expect disputes([read(2, :rose), read(2, :rose), sealed(3), read(3, :rose)]).is_empty()
}

test "an opening that nobody admits is a dispute about wax, and not between the readers" {
  expect disputes([read(2, :rose), sealed(2), sealed(3), read(3, :river)])
    == [Dispute { earlier: :first_courier, later: :second_courier, reason: :too_much_wax }]
}

test "a courier whom the wax clears is left out of a dispute about the gate" {
  expect disputes([read(2, :rose), read(2, :rose), sealed(3), read(3, :river)])
    == [Dispute { earlier: :first_courier, later: :recipient, reason: :different_gates }]
}

test "a letter can have several disputes, and can seem to lose wax" {
  expect disputes([read(4, :rose), read(4, :crown), sealed(5), read(3, :crown)]) == [
    Dispute { earlier: :sender, later: :first_courier, reason: :different_gates },
    Dispute { earlier: :sender, later: :recipient, reason: :too_little_wax },
    Dispute { earlier: :first_courier, later: :recipient, reason: :too_little_wax },
    Dispute { earlier: :second_courier, later: :recipient, reason: :too_little_wax },
  ]
}

test "a pair whose wax and gates are both wrong has one dispute, about the wax" {
  (weight, reason) = each((Weight(2), Reason.too_little_wax), (6, :too_much_wax))
  expect disputes([read(3, :rose), sealed(3), sealed(3), read(weight, :crown)])
      .filter(it => it.earlier is :sender)
    == [Dispute { earlier: :sender, later: :recipient, reason }]
}

test "a weight that's too heavy so soon is the reason only where the wax adds up" {
  expect disputes([read(6, :rose), sealed(5), sealed(6), read(6, :crown)])
      .filter(it => it.involves(:sender))
      .map(it => it.reason)
    == [:too_little_wax, :impossible_weight, :impossible_weight]
}

test "a letter's trail takes one account from each of its handlers' stories" {
  // Each seat gives its own number, plus one, as every weight, and a different gate for each post.
  told = List.filled_by(5, seat => {
    weight = Weight(seat + 1)
    Story {
      accounts: [read(weight, :crown), read(weight, :raven), sealed(weight), read(weight, :rose)],
    }
  })

  expect trail(told, 0, 3) == [read(4, :crown), read(5, :raven), sealed(1), read(2, :rose)]
  expect trail(told, 1, 1) == [read(2, :crown), read(1, :raven), sealed(5), read(4, :rose)]
}
