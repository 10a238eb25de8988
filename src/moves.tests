// The moves that a test makes for courtiers when it doesn't care what they do.
import ../share/letters { Account, Original }
import ../share/ring { Seat }
import ../share/sight { Sight }
import ../share/steps { Move, Step, phase_of }
import ../share/stories { Story }

// They seal the Rose Gate with 1 to 5 drams in the order of their seats, pass letters on as they
// are, and vote for seat 2, who votes for seat 0. This needs no Sight, so they swear that every
// letter weighed one dram and that they read the Rose Gate in it, whatever really happened.
pub fn lying_move(step: Step, seat: Seat) -> Move {
  match phase_of(step) {
    :sealing => :seal(Original { gate: :rose, wax: seat % 5 + 1 })
    :first_leg | :second_leg => :pass(none)
    :telling => :tell(Story { accounts: [Account { weight: 1, gate: :rose }; 4] })
    :debating => :ready
    :voting | :over => :vote(if seat == 2 { 0 } else { 2 })
  }
}

// The same, but they tell the truth, and vote for the next seat so that the vote is tied.
pub fn truthful_move(sight: Sight) -> Move {
  match sight.phase() {
    :telling => :tell(sight.true_story())
    :voting | :over => :vote((sight.my_seat + 1) % sight.faces.size)
    else => lying_move(sight.step, sight.my_seat)
  }
}
