fn accounts(first: Handling, second: Handling) -> List<(Int, Gate?)> {
  letter = Letter { original: Original { gate: :rose, wax: 3 }, first, second }
  Post.all.map(post => (Int(letter.account_at(post).weight), letter.account_at(post).gate))
}

test "couriers who leave a letter sealed learn only its weight" {
  expect accounts(:unopened, :unopened)
    == [(3, some(:rose)), (3, none), (3, none), (3, some(:rose))]
}

test "an honest look adds a dram, which the next hands feel" {
  expect accounts(:opened, :unopened)
    == [(3, some(:rose)), (3, some(:rose)), (4, none), (4, some(:rose))]
}

test "a forgery adds a dram too, and only those who come later read it" {
  expect accounts(:forged(:river), :opened)
    == [(3, some(:rose)), (3, some(:rose)), (4, some(:river)), (5, some(:river))]
  expect accounts(:opened, :forged(:crown))
    == [(3, some(:rose)), (3, some(:rose)), (4, some(:rose)), (5, some(:crown))]
}
