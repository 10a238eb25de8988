// Who the court accuses, and who wins.
import ./ring { Seat }

// Without this, a forger could win by never forging, since there'd be nothing to find.
pub const forgeries_needed = 2

pub table Outcome | does_forger_win: Bool {
  unmasked        | false
  plot_failed     | false
  escaped         | true
}

pub fn votes_for(votes: [Seat], seat: Seat) -> Int { votes.count(vote => vote == seat) }

// Returns whoever has more votes than anyone else, or none for a tie.
pub fn accused(votes: [Seat]) -> Seat? {
  claim if result is some(seat) {
    every other in votes {
      other == seat or votes.count(it => it == other) < votes.count(it => it == seat)
    }
  } else {
    every seat in votes {
      any other in votes {
        other != seat and votes.count(it => it == other) >= votes.count(it => it == seat)
      }
    }
  }

  copy votes.first_where(seat => {
    votes.all(other => other == seat or votes_for(votes, other) < votes_for(votes, seat))
  })
}

pub fn outcome(forger: Seat, votes: [Seat], forgeries: Int) -> Outcome {
  // A forger whom the court accuses never wins, and nor does one who forged too little.
  claim result.does_forger_win == (accused(votes) != forger and forgeries >= 2)

  if accused(votes) == forger { return :unmasked }
  if forgeries < forgeries_needed { :plot_failed } else { :escaped }
}

pub fn Outcome.is_win_for(self, seat: Seat, forger: Seat, accomplice: Seat?) -> Bool {
  claim result
    == if seat != forger and accomplice != seat { self is not :escaped } else { self is :escaped }

  (seat == forger or accomplice == seat) == @does_forger_win
}

// The two never part ways, and no game is won by everyone or by nobody.
pub proof fn the_accomplice_shares_the_forgers_fate(
  ended: Outcome,
  forger: Seat,
  accomplice: Seat,
  other: Seat,
) {
  require other != forger and other != accomplice

  spec forger_wins = ended.is_win_for(forger, forger, accomplice)
  claim ended.is_win_for(accomplice, forger, accomplice) == forger_wins
  claim ended.is_win_for(other, forger, accomplice) != forger_wins
}
