// A game is a row of steps. In each, everyone makes one move, and the last to do so ends it.
import ./letters { Gate, Original, Post }
import ./ring { Round, Seat, round_count }
import ./stories { Story }

const steps_in_round = 5

// The step at which there's nothing left to do.
pub const final_step = round_count * steps_in_round

pub type Step = Int where 0 <= it <= final_step

// How long those who are late for a step have to answer the bell.
pub const bell_time = 60s

// A bell that's rung this long after its step's first is the last, and can't be answered.
pub const last_bell_after = 10m

// In the last round, the vote takes the debate's place.
pub type Phase = sealing | first_leg | second_leg | telling | debating | voting | over

pub fn phase_of(step: Step) -> Phase {
  if step == final_step { return :over }
  if step == final_step - 1 { :voting } else { Phase.all[step % steps_in_round] }
}

pub fn round_of(step: Step) -> Round { min(step / steps_in_round, round_count - 1) }

// The step during which a round's letters are with the handlers who have this post.
pub fn step_of(round: Round, post: Post) -> Step {
  claim result == round * 5 + Int(post)

  round * steps_in_round + Int(post)
}

// The post of the letter that each courtier holds in this phase.
pub table Phase.post(self) -> Post {
  :sealing    => :sender
  :first_leg  => :first_courier
  :second_leg => :second_courier
  else        => :recipient
}

// Each of these finishes a courtier's step, apart from `open`.
pub type Move =
  | seal(Original)
  | open
  | pass(forged_gate: Gate?)
  | tell(Story)
  | ready
  | vote(suspect: Seat)
