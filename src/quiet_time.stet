// How long each late courtier has been quiet. That counts from the start of the step, or from when
// they last broke their quiet in it. Everyone sees it, and it only informs.
part of game

// It's none in a step that was saved with no time for its start.
fn Game.quiet_start(self, player: Player) -> Moment? {
  began = try @step_began
  player.last_heard else began
}

// Whether this request restarts its courtier's quiet time.
fn Game.breaks_quiet(self, seat: Seat, request: Request) -> Bool {
  require seat < @players.size

  match request {
    :speak => true

    // Someone else's answer may have just stopped the bell, and this one counts all the same.
    :answer_bell => @first_rung is not none and not @is_last_bell()
    :set_away(is_away) => @players[seat].is_away and not is_away

    // An opening is secret, and after any of the others they aren't late.
    :make_move(_, _) | :ring_bell(_) | :go_on(_) => false
  }
}

// ## Proofs
// Nothing calls these.

// However long anyone has been quiet, a request is refused in the same words, or leaves the same
// bell, the same moves and the same stand-in to move next.
pub proof fn quiet_time_only_informs(a: Game, b: Game, seat: Seat, request: Request, now: Now) {
  require seat < a.players.size and a.only_quiet_times_differ(b)
  claim a.waiting_stand_in() == b.waiting_stand_in()
  claim if a.after(seat, request, now) returns in_a and b.after(seat, request, now) returns in_b {
    identical(in_a.1, in_b.1) and in_a.0.only_quiet_times_differ(in_b.0)
  } by {
    cases request
  }

  if request is :make_move(step, move) { moves_ignore_quiet_time(a, b, seat, step, move, now) }
}

// The search is only short enough if this case is taken by itself.
proof fn moves_ignore_quiet_time(a: Game, b: Game, seat: Seat, step: Step, move: Move, now: Now) {
  require seat < a.players.size and a.only_quiet_times_differ(b)

  spec request = Request.make_move(step, move)
  claim if a.after(seat, request, now) returns in_a and b.after(seat, request, now) returns in_b {
    identical(in_a.1, in_b.1) and in_a.0.only_quiet_times_differ(in_b.0)
  }
}

// This follows from the store's rule of fair play, so it holds for any mutation.
pub proof fn nobody_restarts_anothers_time(was: Game, game: Game, user_id: Str, now: Moment) {
  require game.is_fair_change(was, user_id, now)

  about game.is_fair_change(was, user_id, now)
  claim every seat, player in game.players {
    player.courtier.id == user_id or game.counts_quiet(was, seat, false, now)
  }
}
