// What the courtiers say about a round, and where their stories can't both be true.
import ./letters { Account, Handling, Letter, Original, Post, max_wax }
import ./ring { RingSize, Round, Seat }

// One courtier's accounts of the four letters that they handled, in the order of their posts.
pub data Story { accounts: [Account; 4] }
  where accounts[0].gate is not none and accounts[3].gate is not none,
    "Name the gate of the letter that you sealed, and of the one that you received."

// The four accounts of one letter, from its sender's to its recipient's.
pub type Trail = [Account; 4]

// `stories` has one for each seat.
pub fn trail(stories: [Story], round: Round, sender: Seat) -> Trail {
  claim every place in 0..4 {
    teller = (if round == 1 { sender - place } else { sender + place }).floor_mod(stories.size)
    result[place] == stories[teller].accounts[place]
  }

  size = RingSize(stories.size)
  told = Post.all.map(post => stories[ring.handler(size, round, sender, post)].accounts[Int(post)])
  [told[0], told[1], told[2], told[3]]
}

// Why two accounts of a letter can't both be true.
pub type Reason =
  | too_little_wax     // It lost wax between them.
  | too_much_wax       // It gained more than a dram for each courier between them.
  | impossible_weight  // No letter could be as heavy as the earlier one says, so soon.
  | different_gates    // Its gate changed, though it gained no wax.

// Two handlers of a letter whose accounts don't agree. `earlier` had it first.
pub data Dispute { earlier: Post, later: Post, reason: Reason }

pub fn Dispute.involves(self, post: Post) -> Bool { @earlier == post or @later == post }

// The drams that a letter gained between leaving one handler and reaching a later one, by their
// own accounts.
fn wax_gained(trail: Trail, earlier: Post, later: Post) -> Int {
  trail[Int(later)].weight - trail[Int(earlier)].weight_after(earlier)
}

// The first reason that applies. What anyone between says doesn't count, since they may be lying.
// Each of them could have added a dram, and one who did could have changed the gate.
fn reason_between(trail: Trail, earlier: Post, later: Post) -> Reason? {
  if Int(earlier) >= Int(later) { return none }

  (first, second) = (trail[Int(earlier)], trail[Int(later)])
  gained = wax_gained(trail, earlier, later)
  couriers_between = Int(later) - Int(earlier) - 1
  if gained < 0 { return :too_little_wax }
  if gained > couriers_between { return :too_much_wax }
  if first.weight > earlier.heaviest() { return :impossible_weight }
  if gained == 0 and (try first.gate) != (try second.gate) { :different_gates } else { none }
}

pub fn disputes(trail: Trail) -> List<Dispute> {
  Post.all.flat_map(earlier => Post.all.filter_map(later => {
    Dispute { earlier, later, reason: try reason_between(trail, earlier, later) }
  }))
}

// ## What the marks promise

spec fn is_honest_and_truthful(letter: Letter, trail: Trail, post: Post) -> Bool {
  trail[Int(post)] == letter.account_at(post) and letter.handling_at(post) is not :forged(_)
}

// Whether there's any letter, whatever the others did to it, of which these two accounts are honest
// and true.
spec fn could_both_be_true(trail: Trail, a: Post, b: Post) -> Bool {
  any letter: Letter {
    is_honest_and_truthful(letter, trail, a) and is_honest_and_truthful(letter, trail, b)
  }
}

// Every Story names these two gates.
spec fn can_be_told(trail: Trail) -> Bool {
  trail[0].gate is not none and trail[3].gate is not none
}

pub proof fn every_dispute_is_marked_once(trail: Trail, a: Post, b: Post) {
  spec marks = disputes(trail).count(it => it.earlier == a and it.later == b)
  spec is_dispute = Int(a) < Int(b) and not could_both_be_true(trail, a, b)
  claim if is_dispute and can_be_told(trail) { marks == 1 }

  // So no lies set two honest and truthful courtiers at odds, and if only the forger lies, the
  // forger is one side of every dispute.
  claim if not is_dispute { marks == 0 }

  if can_be_told(trail) and Int(a) < Int(b) and reason_between(trail, a, b) is none {
    spec letter = likely_letter(trail, a, b)
    prove is_honest_and_truthful(letter, trail, a) and is_honest_and_truthful(letter, trail, b)
  }

  prove if can_be_told(trail) and is_dispute { reason_between(trail, a, b) is not none }
  prove if not is_dispute { reason_between(trail, a, b) is none }
  prove marks == if reason_between(trail, a, b) is none { 0 } else { 1 }
}

// For that proof, a letter that fits two accounts which aren't in dispute. Any wax that it gains
// between them comes from forging it to what the second one read.
spec fn likely_letter(trail: Trail, a: Post, b: Post) -> Letter {
  gate = trail[Int(a)].gate else trail[Int(b)].gate else :rose
  Letter {
    original: Original { gate, wax: min(trail[Int(a)].weight, max_wax) },
    first: likely_handling(trail, a, b, :first_courier),
    second: likely_handling(trail, a, b, :second_courier),
  }
}

spec fn likely_handling(trail: Trail, a: Post, b: Post, post: Post) -> Handling {
  if post == a or post == b {
    return if trail[Int(post)].gate is none { :unopened } else { :opened }
  }

  if Int(post) < Int(a) {
    return if trail[Int(a)].weight > max_wax { :opened } else { :unopened }
  }

  if Int(post) - Int(a) > wax_gained(trail, a, b) {
    :unopened
  } else {
    :forged(trail[Int(b)].gate else :rose)
  }
}

// Everyone but the forger is honest, and gives a true account. The forger says anything at all.
spec fn only_forger_lies(letter: Letter, trail: Trail, forger: Post) -> Bool {
  can_be_told(trail) and every post: Post {
    forger == post or is_honest_and_truthful(letter, trail, post)
  }
}

pub proof fn no_story_hides_a_forgery(letter: Letter, trail: Trail, forger: Post) {
  require only_forger_lies(letter, trail, forger) and letter.is_forged()
  claim not disputes(trail).is_empty()
}
