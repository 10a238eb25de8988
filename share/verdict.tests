test "the most votes accuse, even without a majority" {
  expect accused([3, 2, 0, 2, 1]) == 2
  expect accused([1, 0, 0, 1]) is none and accused([]) is none
}

test "the forger wins with two forgeries, unless they're accused" {
  expect outcome(2, [2, 2, 0, 1], each(0, 6)) is :unmasked
  expect outcome(2, [2, 2, 0, 0], 2) is :escaped
  expect outcome(2, [1, 2, 1, 1], 2) is :escaped
  expect outcome(2, [1, 2, 1, 1], 1) is :plot_failed
}
