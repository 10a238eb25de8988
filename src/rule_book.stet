// The game's rules as the claims state them. These read only what's saved in a game. They call none
// of the code that plays it, not even for the ring or the steps, so a slip there can't hide here.
part of game

// A round has five steps. Its letters are with their senders in the first, and a seat further on in
// each of the next three. So a letter's `place` is 0 for its sender, 1 and 2 for its couriers, and
// 3 for its recipient.
spec fn step_at(round: Round, place: Int) -> Int { round * 5 + place }

// The seat that's this many places on from `seat`, in the direction of that round's letters.
spec fn Game.along(self, round: Round, seat: Int, places: Int) -> Int {
  (if round == 1 { seat - places } else { seat + places }).floor_mod(@players.size)
}

// What `sender` sealed, which is none until they have.
spec fn Game.sealed(self, round: Round, sender: Int) -> Original? {
  @players[sender].rounds[round].original
}

// What was done to `sender`'s letter at this place.
spec fn Game.done_to(self, round: Round, sender: Int, place: Int) -> Handling {
  match place {
    1 => @players[@along(round, sender, 1)].rounds[round].first
    2 => @players[@along(round, sender, 2)].rounds[round].second
    else => :unopened
  }
}

// What a letter weighs as it comes to this place: its own wax, and a dram for each earlier opening.
spec fn Game.weight_on_arrival(self, round: Round, sender: Int, place: Int) -> Int {
  original = @sealed(round, sender) else return 0
  original.wax
    + (if place > 1 and @done_to(round, sender, 1) is not :unopened { 1 } else { 0 })
    + (if place > 2 and @done_to(round, sender, 2) is not :unopened { 1 } else { 0 })
}

// The gate that it names then, which is the latest one to have been written in it.
spec fn Game.gate_on_arrival(self, round: Round, sender: Int, place: Int) -> Gate? {
  original = try @sealed(round, sender)
  if place > 2 and @done_to(round, sender, 2) is :forged(gate) { return gate }
  if place > 1 and @done_to(round, sender, 1) is :forged(gate) { return gate }
  original.gate
}

// A letter's words are read by its sender, by its recipient, and by a courier who opens it.
spec fn Game.words_read(self, round: Round, sender: Int, place: Int) -> Gate? {
  is_left_sealed = 1 <= place <= 2 and @done_to(round, sender, place) is :unopened
  if is_left_sealed { none } else { @gate_on_arrival(round, sender, place) }
}

// Whether `letter` is the one that `sender` sealed, with all that its own couriers did to it.
spec fn Game.is_letter_of(self, round: Round, sender: Int, letter: Letter) -> Bool {
  @sealed(round, sender) == letter.original
    and @done_to(round, sender, 1) == letter.first
    and @done_to(round, sender, 2) == letter.second
}
