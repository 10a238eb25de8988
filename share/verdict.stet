// Who the court accuses, and who wins.
import ./ring { Seat }

// Without this, a forger could win by never forging, since there'd be nothing to find.
pub const forgeries_needed = 2

pub table Outcome | does_forger_win: Bool {
  unmasked        | false
  plot_failed     | false
  escaped         | true
}

pub fn votes_for(votes: [Seat], seat: Seat) -> Int { votes.count(vote => vote == seat) }

// Returns whoever has more votes than anyone else, or none for a tie.
pub fn accused(votes: [Seat]) -> Seat? {
  claim if result is some(seat) {
    every other in votes {
      other == seat or votes.count(it => it == other) < votes.count(it => it == seat)
    }
  } else {
    every seat in votes {
      any other in votes {
        other != seat and votes.count(it => it == other) >= votes.count(it => it == seat)
      }
    }
  }

  copy votes.first_where(seat => {
    votes.all(other => other == seat or votes_for(votes, other) < votes_for(votes, seat))
  })
}

pub fn outcome(forger: Seat, votes: [Seat], forgeries: Int) -> Outcome {
  // A forger whom the court accuses never wins, and nor does one who forged too little.
  claim result.does_forger_win == (accused(votes) != forger and forgeries >= 2)

  if accused(votes) == forger { return :unmasked }
  if forgeries < forgeries_needed { :plot_failed } else { :escaped }
}
