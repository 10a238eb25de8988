// The stories that an automaton tells when it's the forger or the accomplice.
part of stand_in

// ## Whom a liar blames

// Those who had a letter before the liar did, or those who had it afterward.
type Blame = earlier_hands | later_hands

fn Blame.opposite(self) -> Blame {
  if self is :earlier_hands { :later_hands } else { :earlier_hands }
}

// Someone who has disputes on both sides of their seat is the obvious liar. So the forger and the
// accomplice each keep, where they can, to the side of the ring where their first dispute was.
fn choose_blame(sight: Sight) -> Blame {
  for round in all_rounds[..sight.stories.size] {
    for post in Post.all {
      disputes = sight.disputes(round, sight.sender_to_me(round, post))
      dispute = disputes.first_where(it => it.involves(post)) else continue
      blamed: Blame = if dispute.later == post { :earlier_hands } else { :later_hands }

      // When letters go the other way, neighbors who had them earlier have them later.
      is_same_way = is_clockwise(round) == is_clockwise(sight.round())
      return if is_same_way { blamed } else { blamed.opposite() }
    }
  }

  if coin_toss() { :earlier_hands } else { :later_hands }
}

// ## The forger
// It covers up each letter that it forged, and tells the truth about the others.

fn forgers_story(sight: Sight) -> Story {
  var accounts = sight.true_story().accounts
  blame = choose_blame(sight)
  for post in [Post.first_courier, Post.second_courier] {
    if sight.note(sight.round(), post) is some(note) and note.forged_gate is some(forged) {
      accounts[Int(post)] = cover_story(note.account, forged, blame)
    }
  }

  Story { accounts }
}

fn cover_story(truth: Account, forged: Gate, blame: Blame) -> Account {
  // Denying the opening may mean saying that the letter came a dram heavier. No letter comes to its
  // first courier with more than `max_wax`, so that lie would be plain to all. It's as careful with
  // any heavy letter, whichever courier it was and whomever it blames.
  denies_opening = truth.weight < max_wax and coin_toss()
  match (denies_opening, blame) {
    // The extra dram was there already, or was added later.
    (true, :earlier_hands) => Account { weight: Weight(truth.weight + 1), gate: none }
    (true, :later_hands) => Account { weight: truth.weight, gate: none }

    // The new gate was there already, or was written later.
    (false, :earlier_hands) => Account { weight: truth.weight, gate: forged }
    (false, :later_hands) => truth
  }
}

// ## The accomplice
// It draws suspicion off the forger with a decoy: a sound letter that it makes look forged.

// As many as the forger's forgeries, so that counting disputes doesn't tell the two apart.
const accomplice_lies = 2

fn accomplices_story(sight: Sight, forger: Seat) -> Story {
  if should_lie(sight) { decoy_story(sight, forger) } else { sight.true_story() }
}

// It leaves a lie to chance while there's still a round to spare.
fn should_lie(sight: Sight) -> Bool {
  needed = accomplice_lies - sight.my_lies()
  needed >= round_count - sight.round() or (needed > 0 and coin_toss())
}

// It always gives a false gate, and sometimes a false weight too.
fn decoy_story(sight: Sight, forger: Seat) -> Story {
  post = decoy_post(sight, forger)
  var accounts = sight.true_story().accounts
  edit account = accounts[Int(post)]
  account.gate = one_of(Gate.all.filter(other => account.gate != other))

  // A courier may not have read the real gate, so only a lie about the wax is sure to be disputed.
  if post.is_courier() or coin_toss() { account.weight = decoy_weight(account.weight, post) }
  Story { accounts }
}

// A forgery adds a dram, so a sender says that the letter left a dram lighter, and anyone else that
// it came a dram heavier. If no letter could weigh that, it errs the other way, which is disputed
// just as surely.
fn decoy_weight(truth: Weight, post: Post) -> Weight {
  says_lighter = if post is :sender { truth > 1 } else { truth >= post.heaviest() }
  Weight(if says_lighter { truth - 1 } else { truth + 1 })
}

// Which of its letters is the decoy. A lie can start a dispute with any of a letter's handlers, so
// the forger mustn't be one.
fn decoy_post(sight: Sight, forger: Seat) -> Post {
  match (shares_letter(sight, forger, :sender), shares_letter(sight, forger, :recipient)) {
    // The forger is three seats away in both directions, so they sit opposite in a ring of six. A
    // letter that it carries is never more than two seats away, so it doesn't reach them.
    (true, true) => :second_courier
    (true, false) => :recipient
    (false, true) => :sender
    (false, false) => if choose_blame(sight) is :earlier_hands { :recipient } else { :sender }
  }
}

// Whether `seat` handles the letter that this courtier has at `my_post`.
fn shares_letter(sight: Sight, seat: Seat, my_post: Post) -> Bool {
  sender = sight.sender_to_me(sight.round(), my_post)
  Post.all.any(post => sight.handler(sight.round(), sender, post) == seat)
}
