// How an automaton plays. It's given only its own seat's Sight, so it knows no more than a person
// in that seat would.
import ../share/letters { Account, Gate, Original, Post, Wax, Weight, max_wax }
import ../share/ring { Seat, all_rounds, is_clockwise, round_count }
import ../share/sight { Note, Sight }
import ../share/steps { Move }
import ../share/stories { Story }
import ../share/verdict { forgeries_needed }
import ./game { Game }

// As many as the forger's forgeries, so that counting disputes doesn't tell the two apart.
const accomplice_lies = 2

// Makes every move that's due from a stand-in, which may take the game through several steps.
pub fn catch_up(edit game: Game, now: Moment) {
  // If a stand-in's move were refused, the person whose call set it off would be told why.
  claim succeeds

  // It only adds moves, and only for the seats that it's meant to play.
  claim game.only_stand_ins_moved(old game, now)

  // So a change that was fair before they caught up is still fair.
  claim every was: Game {
    every id: Text {
      if (old game).is_fair_change(was, id, now) { game.is_fair_change(was, id, now) }
    }
  }

  // Nobody's quiet time restarts, unless a new step begins.
  claim game.counts_all_quiet(old game, now)

  // They never hold up a step.
  claim if (old game).waits_only_for_stand_ins() { game.is_further_on(old game) }

  loop {
    invariant game.only_stand_ins_moved(old game, now)
    invariant if (old game).waits_only_for_stand_ins() {
      game.is_further_on(old game) or game.waits_only_for_stand_ins()
    }

    seat = game.waiting_stand_in() else return
    sight = game.sight(seat)
    game.make_move(seat, sight.step, choose_move(sight), now)
  }
}

fn choose_move(sight: Sight) -> Move {
  match sight.phase() {
    :sealing => :seal(Original { gate: one_of(Gate.all), wax: Wax(1 + Random.below(max_wax)) })
    :first_leg | :second_leg => carry(sight)
    :telling => :tell(tell(sight))
    :debating => :ready
    :voting | :over => :vote(suspect(sight))
  }
}

fn one_of<T: Copy + Owned>(choices: [T]) -> T { choices[Random.below(choices.size)] }
fn coin_toss() -> Bool { Random.below(2) == 0 }

// A forger opens letters as often as anyone, and forges the first ones that it opens.
fn carry(sight: Sight) -> Move {
  claim result is :open | :pass(_)
  claim if result is :pass(some(forged)) {
    sight.role is :forger
      and sight.note(sight.round(), sight.phase().post())?.account.gate is some(written)
      and written != forged
  }

  post = sight.phase().post()
  note = sight.note(sight.round(), post) else panic("a courier holds a letter")
  needed = if sight.role is :forger { forgeries_needed - sight.my_forgeries() } else { 0 }
  if note.account.gate is some(gate) {
    return :pass(if needed > 0 { one_of(Gate.all.filter(other => other != gate)) } else { none })
  }

  chances_left = 2 * (round_count - sight.round()) - (if post is :first_courier { 0 } else { 1 })
  if needed >= chances_left or coin_toss() { :open } else { :pass(none) }
}

// Unless it's the accomplice, it tells the truth about every letter that it didn't forge.
fn tell(sight: Sight) -> Story {
  if sight.role is :accomplice(forger) and should_lie(sight) { return decoy_story(sight, forger) }

  var accounts = sight.true_story().accounts
  blames_earlier = should_blame_earlier(sight)
  for post in [Post.first_courier, Post.second_courier] {
    if sight.note(sight.round(), post) is some(note) and note.forged_gate is some(forged) {
      accounts[Int(post)] = cover_story(note.account, forged, blames_earlier)
    }
  }

  Story { accounts }
}

fn should_lie(sight: Sight) -> Bool {
  needed = accomplice_lies - sight.my_lies()
  needed >= round_count - sight.round() or (needed > 0 and coin_toss())
}

// It makes a letter look forged by one of its couriers.
fn decoy_story(sight: Sight, forger: Seat) -> Story {
  post = decoy_post(sight, forger)
  var accounts = sight.true_story().accounts
  edit account = accounts[Int(post)]
  account.gate = one_of(Gate.all.filter(other => account.gate != other))

  // A courier may not have read the real gate, so only a lie about the wax is sure to be disputed.
  if post.is_courier() or coin_toss() {
    extra_wax = if post is :sender { -1 } else { 1 }
    is_possible = 1 <= account.weight + extra_wax <= post.heaviest()
    account.weight = Weight(account.weight + (if is_possible { extra_wax } else { -extra_wax }))
  }

  Story { accounts }
}

// A lie can start a dispute with any of a letter's handlers, so the forger mustn't be one. In a
// ring of six, a forger who sits opposite handles both the letter that it seals and the one that it
// receives.
fn decoy_post(sight: Sight, forger: Seat) -> Post {
  match (shares_letter(sight, forger, :sender), shares_letter(sight, forger, :recipient)) {
    (true, true) => :second_courier
    (true, false) => :recipient
    (false, true) => :sender
    (false, false) => if should_blame_earlier(sight) { :recipient } else { :sender }
  }
}

// Whether `seat` handles the letter that this courtier has at `my_post`.
fn shares_letter(sight: Sight, seat: Seat, my_post: Post) -> Bool {
  sender = sight.sender_to_me(sight.round(), my_post)
  Post.all.any(post => sight.handler(sight.round(), sender, post) == seat)
}

// Disputes on both sides would give a forger away, so it keeps to the side that it began with.
fn should_blame_earlier(sight: Sight) -> Bool {
  for round in all_rounds[..sight.stories.size] {
    for post in Post.all {
      disputes = sight.disputes(round, sight.sender_to_me(round, post))
      dispute = disputes.first_where(it => it.involves(post)) else continue
      is_same_way = is_clockwise(round) == is_clockwise(sight.round())
      return (dispute.later == post) == is_same_way
    }
  }

  coin_toss()
}

// It says that the extra dram, or the new gate, was there before it had the letter or came after.
fn cover_story(truth: Account, forged: Gate, blames_earlier: Bool) -> Account {
  if truth.weight < max_wax and coin_toss() {
    Account {
      weight: if blames_earlier { Weight(truth.weight + 1) } else { truth.weight },
      gate: none,
    }
  } else {
    Account { weight: truth.weight, gate: if blames_earlier { forged } else { truth.gate } }
  }
}

// Whoever has contradicted it is lying, if it's honest, and the best scapegoat if it isn't. Failing
// that, it names whoever is in the most disputes. An accomplice leaves the forger out.
fn suspect(sight: Sight) -> Seat {
  claim result != sight.my_seat and result < sight.faces.size
  claim if sight.role is :accomplice(forger) { result != forger }

  (me, pairs) = (sight.my_seat, sight.disputing_pairs())
  others = sight.seats().filter(seat => seat != me and sight.role != :accomplice(seat))
  ranked = others.map(seat => {
    against_me = pairs.count(pair => pair == (me, seat) or pair == (seat, me))
    (against_me, pairs.count(((a, b)) => a == seat or b == seat), Random.below(1_000), seat)
  })

  (ranked.max() else panic("a ring has other seats")).3
}
