fn route(size: RingSize, round: Round, sender: Seat) -> List<Int> {
  Post.all.map(post => Int(handler(size, round, sender, post)))
}

test "a letter goes through the next two seats to the third, and backward in the middle round" {
  expect route(5, each(0, 2), 3) == [3, 4, 0, 1]
  expect route(5, 1, 1) == [1, 0, 4, 3]
  expect route(4, 0, 1) == [1, 2, 3, 0]
  expect sender_to(10, 0, 1, :recipient) == 8 and sender_to(10, 1, 9, :first_courier) == 0
}
