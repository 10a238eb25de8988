// What the courtiers say about a round, and where their stories can't both be true.
import ./letters { Account, Letter, Post }
import ./ring { RingSize, Round, Seat }

// One courtier's accounts of the four letters that they handled, in the order of their posts.
pub data Story { accounts: [Account; 4] }
  where accounts[0].gate is not none and accounts[3].gate is not none,
    "Name the gate of the letter that you sealed, and of the one that you received."

// The four accounts of one letter, from its sender's to its recipient's.
pub type Trail = [Account; 4]

// `stories` has one for each seat.
pub fn trail(stories: [Story], round: Round, sender: Seat) -> Trail {
  claim every place in 0..4 {
    teller = (if round == 1 { sender - place } else { sender + place }).floor_mod(stories.size)
    result[place] == stories[teller].accounts[place]
  }

  size = RingSize(stories.size)
  told = Post.all.map(post => stories[ring.handler(size, round, sender, post)].accounts[Int(post)])
  [told[0], told[1], told[2], told[3]]
}

pub type Subject = wax | gate

// Two handlers of a letter whose accounts don't agree. `earlier` had it first.
pub data Dispute { earlier: Post, later: Post, subject: Subject }

fn wax_adds_up(trail: Trail, post: Post) -> Bool {
  post is :recipient or trail[Int(post)].weight_after(post) == trail[Int(post) + 1].weight
}

// A gate that changes is only held against its two readers if the wax shows that nobody opened the
// letter between them. Otherwise both may be honest.
fn subject_between(trail: Trail, earlier: Post, later: Post) -> Subject? {
  (from, to) = (Int(earlier), Int(later))
  if to == from + 1 and not wax_adds_up(trail, earlier) { return :wax }

  stayed_sealed = Post.all.all(post => {
    Int(post) < from
      or Int(post) >= to
      or (wax_adds_up(trail, post) and (post == earlier or trail[Int(post)].gate is none))
  })

  if from < to and stayed_sealed and (try trail[from].gate) != (try trail[to].gate) {
    :gate
  } else {
    none
  }
}

pub fn disputes(trail: Trail) -> List<Dispute> {
  Post.all.flat_map(earlier => Post.all.filter_map(later => {
    Dispute { earlier, later, subject: try subject_between(trail, earlier, later) }
  }))
}

spec fn is_honest_and_truthful(letter: Letter, trail: Trail, post: Post) -> Bool {
  trail[Int(post)] == letter.account_at(post) and letter.handling_at(post) is not :forged(_)
}

// This holds whatever the other two handlers did and say, as when they're forger and accomplice.
pub proof fn no_lies_set_the_truthful_at_odds(letter: Letter, trail: Trail, a: Post, b: Post) {
  require is_honest_and_truthful(letter, trail, a) and is_honest_and_truthful(letter, trail, b)
  claim every dispute in disputes(trail) { dispute.earlier != a or dispute.later != b }
}

// Whether there's any letter, whatever the others did to it, of which these two accounts are honest
// and true.
spec fn could_both_be_true(trail: Trail, a: Post, b: Post) -> Bool {
  any letter: Letter {
    is_honest_and_truthful(letter, trail, a) and is_honest_and_truthful(letter, trail, b)
  }
}

pub proof fn every_clash_is_marked_once(trail: Trail, a: Post, b: Post) {
  require trail[0].gate is not none and trail[3].gate is not none
  claim disputes(trail).count(it => it.earlier == a and it.later == b)
    == if Int(a) < Int(b) and not could_both_be_true(trail, a, b) { 1 } else { 0 }
}

// Everyone but the forger is honest, and gives a true account. The forger says anything at all.
spec fn only_forger_lies(letter: Letter, trail: Trail, forger: Post?) -> Bool {
  trail[0].gate is not none and trail[3].gate is not none and every post: Post {
    forger == post or is_honest_and_truthful(letter, trail, post)
  }
}

// `forger` is none if they didn't handle this letter.
pub proof fn the_honest_never_clash(letter: Letter, trail: Trail, forger: Post?) {
  require only_forger_lies(letter, trail, forger)
  claim every dispute in disputes(trail) { forger == dispute.earlier or forger == dispute.later }
}

pub proof fn no_story_hides_a_forgery(letter: Letter, trail: Trail, forger: Post) {
  require only_forger_lies(letter, trail, forger) and letter.is_forged()
  claim not disputes(trail).is_empty()
}
