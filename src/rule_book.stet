// The game's rules as the claims state them. These read only what's saved in a game. They call none
// of the code that plays it, not even for the ring or the steps, so a slip there can't hide here.
part of game

// A round has five steps. Its letters are with their senders in the first, and a seat further on in
// each of the next three. So a letter's `place` is 0 for its sender, 1 and 2 for its couriers, and
// 3 for its recipient.
spec fn step_at(round: Round, place: Int) -> Int { round * 5 + place }

// The seat that's this many places on from `seat`, in the direction of that round's letters.
spec fn Game.along(self, round: Round, seat: Int, places: Int) -> Int {
  (if round == 1 { seat - places } else { seat + places }).floor_mod(@players.size)
}

// What `sender` sealed, which is none until they have.
spec fn Game.sealed(self, round: Round, sender: Int) -> Original? {
  @players[sender].rounds[round].original
}

// What was done to `sender`'s letter at this place.
spec fn Game.done_to(self, round: Round, sender: Int, place: Int) -> Handling {
  match place {
    1 => @players[@along(round, sender, 1)].rounds[round].first
    2 => @players[@along(round, sender, 2)].rounds[round].second
    else => :unopened
  }
}

// What a letter weighs as it comes to this place: its own wax, and a dram for each earlier opening.
spec fn Game.weight_on_arrival(self, round: Round, sender: Int, place: Int) -> Int {
  original = @sealed(round, sender) else return 0
  original.wax
    + (if place > 1 and @done_to(round, sender, 1) is not :unopened { 1 } else { 0 })
    + (if place > 2 and @done_to(round, sender, 2) is not :unopened { 1 } else { 0 })
}

// The gate that it names then, which is the latest one to have been written in it.
spec fn Game.gate_on_arrival(self, round: Round, sender: Int, place: Int) -> Gate? {
  original = try @sealed(round, sender)
  if place > 2 and @done_to(round, sender, 2) is :forged(gate) { return gate }
  if place > 1 and @done_to(round, sender, 1) is :forged(gate) { return gate }
  original.gate
}

// A letter's words are read by its sender, by its recipient, and by a courier who opens it.
spec fn Game.words_read(self, round: Round, sender: Int, place: Int) -> Gate? {
  is_left_sealed = 1 <= place <= 2 and @done_to(round, sender, place) is :unopened
  if is_left_sealed { none } else { @gate_on_arrival(round, sender, place) }
}

// Whether `letter` is the one that `sender` sealed, with all that its own couriers did to it.
spec fn Game.is_letter_of(self, round: Round, sender: Int, letter: Letter) -> Bool {
  @sealed(round, sender) == letter.original
    and @done_to(round, sender, 1) == letter.first
    and @done_to(round, sender, 2) == letter.second
}

// ## What courtiers are shown

spec fn Game.is_true_role(self, seat: Seat, role: Role) -> Bool {
  match role {
    :honest => seat != @forger and @accomplice != seat
    :forger => seat == @forger
    :accomplice(named) => @accomplice == seat and named == @forger
  }
}

// A handler is told the truth about a letter as soon as it has come to them.
spec fn Game.is_true_note(self, seat: Seat, round: Round, place: Int, note: Note?) -> Bool {
  sender = @along(round, seat, -place)
  if @step < step_at(round, place) or @sealed(round, sender) is none { return note is none }

  note is some(it)
    and it.account.weight == @weight_on_arrival(round, sender, place)
    and it.account.gate == @words_read(round, sender, place)
    and it.forged_gate
      == (if @done_to(round, sender, place) is :forged(gate) { some(gate) } else { none })
}

spec fn Game.are_true_faces(self, faces: [Face]) -> Bool {
  faces.size == @players.size and every seat, player in @players {
    faces[seat].name == player.courtier.name
      and faces[seat].has_moved == (player.steps_done > @step)
      and faces[seat].has_stand_in == (player.is_away or player.courtier.is_automaton)
      and faces[seat].quiet_since == @quiet_since(seat)
  }
}

// A round's stories are shown once all are told, each at its teller's seat and just as they told
// it.
spec fn Game.are_true_stories(self, shown: [List<Story>]) -> Bool {
  shown.size == (@step + 1) / 5 and every round in 0..shown.size {
    shown[round].size == @players.size
      and every seat, player in @players { player.rounds[round].story == shown[round][seat] }
  }
}

spec fn Game.is_true_ending(self, ending: Ending) -> Bool {
  ending.forger == @forger
    and ending.accomplice == @accomplice
    and ending.votes.size == @players.size
    and (every seat, player in @players { player.vote == ending.votes[seat] })
    and ending.letters.size == 3
    and every round: Round {
      ending.letters[round].size == @players.size and every sender in 0..@players.size {
        @is_letter_of(round, sender, ending.letters[round][sender])
      }
    }
}

// ## Moves

// Whether this courtier may make this move, from a screen that showed `step`.
spec fn Game.allows(self, seat: Seat, step: Step, move: Move) -> Bool {
  if step != @step or step == 15 or @players[seat].steps_done != step { return false }
  if @players[seat].is_away and @waits_for_someone_present() { return false }

  (round, place) = (Round(step / 5), step % 5)
  match move {
    :seal(_) => place == 0
    :open | :pass(none) => place == 1 or place == 2
    :pass(some(gate)) => (place == 1 or place == 2)
      and seat == @forger
      and @words_read(round, @along(round, seat, -place), place) is some(written)
      and written != gate
    :tell(_) => place == 3
    :ready => step == 4 or step == 9
    :vote(suspect) => step == 14 and suspect != seat and suspect < @players.size
  }
}

// Whether this game has that move in it, just as the courtier made it.
spec fn Game.records(self, seat: Seat, step: Step, move: Move) -> Bool {
  opaque

  (round, place) = (Round(min(step / 5, 2)), step % 5)
  sender = @along(round, seat, -place)
  match move {
    :seal(original) => @sealed(round, seat) == original
    :open => @done_to(round, sender, place) is :opened
    :pass(none) => @done_to(round, sender, place) is not :forged(_)
    :pass(some(gate)) => @done_to(round, sender, place) == :forged(gate)
    :tell(story) => @players[seat].rounds[round].story == story
    :ready => true
    :vote(suspect) => @players[seat].vote == suspect
  }
}

// Any move but an opening ends the mover's turn. The last turn ends the step, and stops the bell.
spec fn Game.has_taken_turn(self, was: Game, seat: Seat, move: Move) -> Bool {
  is_last = move is not :open and every other in 0..was.players.size {
    other == seat or was.players[other].steps_done > was.step
  }

  @players[seat].steps_done == (if move is :open { was.step } else { was.step + 1 })
    and @players[seat].is_away == was.players[seat].is_away
    and @step == (if is_last { was.step + 1 } else { was.step })
    and @bell_ends == (if is_last { none } else { was.bell_ends })
    and @first_rung == (if is_last { none } else { was.first_rung })
    and every other in 0..was.players.size {
      other == seat or @players[other] == was.players[other]
    }
}

// What one move does to the mover's own deeds.
spec fn only_held_letter_changes(game: Game, seat: Seat, move: Move, moved: Player) -> Bool {
  is_forger = seat == game.forger
  every round: Round {
    (was, deeds) = (game.players[seat].rounds[round], moved.rounds[round])
    holds_first = game.step == step_at(round, 1)
    holds_second = game.step == step_at(round, 2)
    (was.original is none or deeds.original == was.original)
      and is_handled(was.first, deeds.first, move, holds_first, is_forger)
      and is_handled(was.second, deeds.second, move, holds_second, is_forger)
  }
}

spec fn is_handled(
  was: Handling,
  handling: Handling,
  move: Move,
  is_held: Bool,
  is_forger: Bool,
) -> Bool {
  if not is_held { return handling == was }
  if move is :open { return handling is :opened and was is not :forged(_) }
  handling == was or (is_forger and was is :opened and handling is :forged(_))
}

// What one move does to one letter. Only the courier who holds it can change it at all.
spec fn letter_is_treated_fairly(
  was: Game,
  game: Game,
  seat: Seat,
  move: Move,
  round: Round,
  sender: Seat,
) -> Bool {
  opaque

  if was.sealed(round, sender) is none { return true }

  place = was.step - step_at(round, 0)
  is_held = 1 <= place <= 2 and was.along(round, sender, place) == seat
  is_open = was.done_to(round, sender, place) is not :unopened
  added_wax = if is_held and not is_open and move is :open { 1 } else { 0 }

  game.sealed(round, sender) == was.sealed(round, sender)
    and game.weight_on_arrival(round, sender, 3)
      == was.weight_on_arrival(round, sender, 3) + added_wax
    and (game.gate_on_arrival(round, sender, 3) == was.gate_on_arrival(round, sender, 3)
      or (is_held and is_open and seat == was.forger))
}

// ## Absence

// Whether this is a person who is at the table, and hasn't made this step's move.
spec fn Game.is_awaited(self, player: Player) -> Bool {
  not player.is_away and not player.courtier.is_automaton and player.steps_done == @step
}

pub spec fn Game.waits_for_someone_present(self) -> Bool {
  any player in @players { @is_awaited(player) }
}

pub spec fn Game.waits_only_for_stand_ins(self) -> Bool {
  @step < 15
    and not @waits_for_someone_present()
    and any player in @players { player.steps_done == @step }
}

pub spec fn Game.is_further_on(self, was: Game) -> Bool { @step > was.step }

// Whether the bell's minute began ten minutes or more after this step's first bell was rung.
spec fn Game.is_past_answering(self) -> Bool {
  @first_rung is some(first) and @bell_ends is some(ends) and ends - first >= 11m
}

// Whether this courtier is at the table, has made this step's move, and is waiting for the others.
spec fn Game.is_waiting(self, seat: Seat, step: Step) -> Bool {
  step == @step and @players[seat].steps_done > step and not @players[seat].is_away
}

spec fn Game.is_last_person(self, seat: Seat) -> Bool {
  every other, player in @players {
    (other == seat) == (not player.is_away and not player.courtier.is_automaton)
  }
}

spec fn Game.only_absences_differ(self, was: Game) -> Bool {
  identical(self, Game { ..was, players: @players })
    and @players.size == was.players.size
    and every seat, player in @players {
      player == Player { ..was.players[seat], is_away: player.is_away }
    }
}

// ## Quiet time

// When the quiet time that's shown for this seat counts from, if one is.
spec fn Game.quiet_since(self, seat: Int) -> Moment? {
  if not @is_awaited(@players[seat]) or @step_began is none { return none }
  if @players[seat].last_heard is none { @step_began } else { @players[seat].last_heard }
}

// Whether this is a remark, a return, or an answer to a bell that wasn't the last.
spec fn Game.is_sign_of_life(self, seat: Seat, request: Request) -> Bool {
  request is :speak
    or (request is :set_away(false) and @players[seat].is_away)
    or (request is :answer_bell and @first_rung is not none and not @is_past_answering())
}

// Whether this seat's time, if it's late, starts with a new step, and otherwise runs on unless the
// seat was heard.
spec fn Game.counts_quiet(self, was: Game, seat: Int, is_heard: Bool, now: Moment) -> Bool {
  starts_now = @step > was.step or (is_heard and was.step_began is not none)
  not @is_awaited(@players[seat])
    or @quiet_since(seat) == if starts_now { some(now) } else { was.quiet_since(seat) }
}

pub spec fn Game.counts_all_quiet(self, was: Game, now: Moment) -> Bool {
  every seat in 0..@players.size { @counts_quiet(was, seat, false, now) }
}

spec fn Game.only_quiet_times_differ(self, other: Game) -> Bool {
  identical(self, Game { ..other, players: @players, step_began: @step_began })
    and @players.size == other.players.size
    and every seat, player in @players {
      player == Player { ..other.players[seat], last_heard: player.last_heard }
    }
}
