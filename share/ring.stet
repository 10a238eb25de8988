// The ring of seats, and the way that letters go around it.
import ./letters { Post }

// A letter passes through four different hands, so a smaller ring couldn't carry one.
pub const min_seats = 4
pub const max_seats = 10

pub fn seats_needed(has_accomplice: Bool) -> Int {
  if has_accomplice { 6 } else { min_seats }
}

pub const round_count = 3

pub type RingSize = Int where min_seats <= it <= max_seats

// Seats are counted clockwise, and both they and rounds are counted from 0.
pub type Seat = Int where 0 <= it < max_seats
pub type Round = Int where 0 <= it < round_count

pub const all_rounds: [Round] = [0, 1, 2]

// The middle round runs backward, so that everyone is watched from both sides.
pub fn is_clockwise(round: Round) -> Bool { round != 1 }

fn seat_ahead(size: RingSize, round: Round, from: Seat, places: Int) -> Seat {
  require from < size and -3 <= places <= 3

  seat = if is_clockwise(round) { from + places } else { from - places }
  if seat < 0 { seat + size } else if seat >= size { seat - size } else { seat }
}

// Who has this post on the way of `sender`'s letter.
pub fn handler(size: RingSize, round: Round, sender: Seat, post: Post) -> Seat {
  require sender < size
  claim result == (if round == 1 { sender - Int(post) } else { sender + Int(post) }).floor_mod(size)

  seat_ahead(size, round, sender, Int(post))
}

// Whose letter it is that `seat` has at this post.
pub fn sender_to(size: RingSize, round: Round, seat: Seat, post: Post) -> Seat {
  require seat < size
  claim result < size and handler(size, round, result, post) == seat

  seat_ahead(size, round, seat, -Int(post))
}

// Nobody handles a letter twice, and no two letters are ever in the same hands.
pub proof fn letters_keep_apart(
  size: RingSize,
  round: Round,
  a: Seat,
  b: Seat,
  post: Post,
  other: Post,
) {
  require a < size and b < size
  claim if post != other {
    handler(size, round, a, post) != handler(size, round, a, other)
  }

  claim if a != b {
    handler(size, round, a, post) != handler(size, round, b, post)
  }
}
