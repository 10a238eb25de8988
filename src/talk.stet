// What the courtiers say to one another, during a game and between games.
import server/backend { Tx, User }
import ./access
import ./account
import ./games
import ./state { Remark, State }

pub type Words = state.Words

pub data HeardRemark { key id: Text, speaker: Text, words: Text, is_mine: Bool }

const remarks_kept = 200

// The oldest is first.
export query listen(user: User, db: State, code: Text) -> List<HeardRemark> {
  claim succeeds == access.has_seat(db, user, code)

  access.remarks(db, user, code).map((((_, id), remark)) => HeardRemark {
    id,
    speaker: remark.speaker.name,
    words: remark.words,
    is_mine: remark.speaker.id == user.id,
  })
}

export mutation say(user: User, edit db: State, edit tx: Tx, code: Text, words: Words) {
  earlier = access.remarks(db, user, code)
  db.remarks.insert((code, tx.new_id()), Remark { speaker: account.as_courtier(db, user), words })
  if db.remarks.count_under(code) > remarks_kept { db.remarks.remove(earlier[0].0) }

  // The game keeps when they spoke, since their remark may be dropped before its step ends.
  if access.game_in_play(db, user, code) is some(number) {
    games.submit(edit db, user, tx.now, code, number, :speak)
  }
}
