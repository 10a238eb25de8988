// How an automaton plays. It's given only its own seat's Sight, so it knows no more than a person
// in that seat would.
part lies

import ../share/letters { Account, Gate, Original, Post, Wax, Weight, max_wax }
import ../share/ring { Seat, all_rounds, is_clockwise, round_count }
import ../share/sight { Sight }
import ../share/steps { Move }
import ../share/stories { Story }
import ../share/verdict { forgeries_needed }
import ./game { Game }

// Makes every move that's due from a stand-in, which may take the game through several steps.
pub fn catch_up(edit game: Game, now: Moment) {
  // If a stand-in's move were refused, the person whose call set it off would be told why.
  claim succeeds

  // It only adds moves, and only for the seats that it's meant to play.
  claim game.only_stand_ins_moved(old game, now)

  // So a change that was fair before they caught up is still fair.
  claim every was: Game {
    every id: Text {
      if (old game).is_fair_change(was, id, now) { game.is_fair_change(was, id, now) }
    }
  }

  // Nobody's quiet time restarts, unless a new step begins.
  claim game.counts_all_quiet(old game, now)

  // They never hold up a step.
  claim if (old game).waits_only_for_stand_ins() { game.is_further_on(old game) }

  loop {
    invariant game.only_stand_ins_moved(old game, now)
    invariant if (old game).waits_only_for_stand_ins() {
      game.is_further_on(old game) or game.waits_only_for_stand_ins()
    }

    seat = game.waiting_stand_in() else return
    sight = game.sight(seat)
    game.make_move(seat, sight.step, choose_move(sight), now)
  }
}

fn choose_move(sight: Sight) -> Move {
  match sight.phase() {
    :sealing => :seal(Original { gate: one_of(Gate.all), wax: Wax(1 + Random.below(max_wax)) })
    :first_leg | :second_leg => carry(sight)
    :telling => :tell(tell(sight))
    :debating => :ready
    :voting | :over => :vote(suspect(sight))
  }
}

fn one_of<T: Copy + Owned>(choices: [T]) -> T { choices[Random.below(choices.size)] }
fn coin_toss() -> Bool { Random.below(2) == 0 }

// A forger opens letters as often as anyone, and forges the first ones that it opens.
fn carry(sight: Sight) -> Move {
  claim result is :open | :pass(_)
  claim if result is :pass(some(forged)) {
    sight.role is :forger
      and sight.note(sight.round(), sight.phase().post())?.account.gate is some(written)
      and written != forged
  }

  post = sight.phase().post()
  note = sight.note(sight.round(), post) else panic("a courier holds a letter")
  needed = if sight.role is :forger { forgeries_needed - sight.my_forgeries() } else { 0 }
  if note.account.gate is some(gate) {
    return :pass(if needed > 0 { one_of(Gate.all.filter(other => other != gate)) } else { none })
  }

  chances_left = 2 * (round_count - sight.round()) - (if post is :first_courier { 0 } else { 1 })
  if needed >= chances_left or coin_toss() { :open } else { :pass(none) }
}

fn tell(sight: Sight) -> Story {
  match sight.role {
    :honest => sight.true_story()
    :forger => forgers_story(sight)
    :accomplice(forger) => accomplices_story(sight, forger)
  }
}

// Whoever has contradicted it is lying, if it's honest, and the best scapegoat if it isn't. Failing
// that, it names whoever is in the most disputes. An accomplice leaves the forger out.
fn suspect(sight: Sight) -> Seat {
  claim result != sight.my_seat and result < sight.faces.size
  claim if sight.role is :accomplice(forger) { result != forger }

  (me, pairs) = (sight.my_seat, sight.disputing_pairs())
  others = sight.seats().filter(seat => seat != me and sight.role != :accomplice(seat))
  ranked = others.map(seat => {
    against_me = pairs.count(pair => pair == (me, seat) or pair == (seat, me))
    (against_me, pairs.count(((a, b)) => a == seat or b == seat), Random.below(1_000), seat)
  })

  (ranked.max() else panic("a ring has other seats")).3
}
