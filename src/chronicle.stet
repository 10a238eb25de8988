// A court's finished games, and who has won most of them.
import fields
import server/backend { User }
import ../share/verdict { Outcome }
import ./access
import ./access { FinishedGame }
import ./state { State }

pub data Standing { id: Text, name: Text, wins: Int = 0, games: Int = 0, escapes: Int = 0 }

pub Standing is fields.Fields

pub data PastGame {
  key number: Int,
  forger: Text,
  accomplice: Text?,
  outcome: Outcome,
  did_i_play: Bool,
}

// The newest game is first.
pub data Chronicle { standings: List<Standing>, games: List<PastGame> }

export query read(user: User, db: State, code: Text) -> Chronicle {
  claim succeeds == access.has_seat(db, user, code)

  finished = access.finished_games(db, user, code)
  games = finished.reversed().map(game => PastGame {
    number: game.number,
    forger: game.courtiers[game.forger].name,
    accomplice: game.accomplice.map(seat => game.courtiers[seat].name),
    outcome: game.outcome,
    did_i_play: game.courtiers.any(courtier => courtier.id == user.id),
  })

  Chronicle { standings: standings(finished), games }
}

fn standings(finished: [FinishedGame]) -> List<Standing> {
  var by_id = Map<Text, Standing>()
  for game in finished {
    for seat, courtier in game.courtiers {
      edit standing =
        by_id.get_or_insert(courtier.id, Standing { id: courtier.id, name: courtier.name })
      standing.games += 1
      if game.outcome.is_win_for(seat, game.forger, game.accomplice) { standing.wins += 1 }
      if seat == game.forger and game.outcome is :escaped { standing.escapes += 1 }
    }
  }

  by_id.values()
}
