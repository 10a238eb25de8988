// Proves that a game's secrets can't be learned from a sight, from a refusal, or from what a call
// does in public. Nothing calls this code.
part of game

// ## What a courtier is entitled to know

// Everyone sees who is there, who has moved, how long the rest have been quiet and whether there's
// an accomplice, and hears the bell.
spec fn same_in_public(a: Game, b: Game) -> Bool {
  a.step == b.step
    and a.step_began == b.step_began
    and (a.accomplice is none) == (b.accomplice is none)
    and a.bell_ends == b.bell_ends
    and a.first_rung == b.first_rung
    and a.players.size == b.players.size
    and every seat in 0..a.players.size {
      (in_a, in_b) = (a.players[seat], b.players[seat])
      in_a.courtier == in_b.courtier
        and in_a.is_away == in_b.is_away
        and in_a.last_heard == in_b.last_heard
        and (in_a.steps_done > a.step) == (in_b.steps_done > b.step)
    }
}

// A round's stories are heard once they've all been told.
spec fn same_stories_out(a: Game, b: Game) -> Bool {
  every seat in 0..a.players.size {
    every round: Round {
      if a.step >= step_at(round, 4) {
        a.players[seat].rounds[round].story == b.players[seat].rounds[round].story
      }
    }
  }
}

// A handler feels a letter's weight as it comes to them, and knows what they did with it. They read
// its words only if they wrote it, opened it or had it delivered.
spec fn same_to_handler(a: Game, b: Game, seat: Seat, round: Round, place: Int) -> Bool {
  sender = a.along(round, seat, -place)
  a.weight_on_arrival(round, sender, place) == b.weight_on_arrival(round, sender, place)
    and a.done_to(round, sender, place) == b.done_to(round, sender, place)
    and a.words_read(round, sender, place) == b.words_read(round, sender, place)
}

// A courtier knows their own role. Only the accomplice knows anyone else's, and that's the
// forger's.
spec fn same_role(a: Game, b: Game, seat: Seat) -> Bool {
  (seat == a.forger) == (seat == b.forger)
    and (a.accomplice == seat) == (b.accomplice == seat)
    and (a.accomplice != seat or a.forger == b.forger)
}

// Two games that haven't ended, and that agree in all that this courtier is entitled to know. They
// can differ in anything else: who the forger or the accomplice is, other people's wax, words,
// openings and votes, or a story that isn't out yet.
spec fn look_alike(a: Game, b: Game, seat: Seat) -> Bool {
  seat < a.players.size
    and a.step < 15
    and same_in_public(a, b)
    and same_stories_out(a, b)
    and same_role(a, b, seat)
    and every round: Round {
      every post: Post {
        if a.step >= step_at(round, Int(post)) { same_to_handler(a, b, seat, round, Int(post)) }
      }
    }
}

// The same, for anyone who is signed in. Someone who isn't playing is entitled to none of its
// secrets.
pub spec fn look_alike_to(a: Game, b: Game, user_id: Str) -> Bool {
  a.step < 15 and same_in_public(a, b) and every seat in 0..a.players.size {
    if a.players[seat].courtier.id == user_id { look_alike(a, b, Seat(seat)) }
  }
}

pub proof fn seats_are_public(a: Game, b: Game, user_id: Str) {
  require look_alike_to(a, b, user_id)
  claim a.seat_of(user_id) == b.seat_of(user_id)
  claim if a.seat_of(user_id) is some(seat) { look_alike(a, b, seat) }
}

// ## Sights

pub proof fn sight_keeps_every_secret(a: Game, b: Game, seat: Seat) {
  require look_alike(a, b, seat)
  claim if a.sight(seat) returns in_a and b.sight(seat) returns in_b { in_a == in_b }

  // The two parts of a sight that are drawn from secrets agree, and the rest follows.
  prove every round: Round {
    every post: Post { a.note(seat, round, post) == b.note(seat, round, post) }
  }

  prove every round: Round {
    if a.are_stories_out(round) { a.stories(round) == b.stories(round) }
  }
}

// ## Refusals

// The game as this request would leave it, and the refusal if there is one.
pub fn Game.after(self, seat: Seat, request: Request, now: Now) -> (Game, calls.CallError?) {
  require seat < @players.size

  var game = copy self
  game.carry_out(seat, request, now) catch refusal { return (game, refusal) }
  (game, none)
}

spec fn is_answered_alike(a: Game, b: Game, seat: Seat, request: Request, now: Now) -> Bool {
  if a.after(seat, request, now) returns in_a and b.after(seat, request, now) returns in_b {
    identical(in_a.1, in_b.1) and same_in_public(in_a.0, in_b.0)
  }
}

// In two games that look alike to a courtier, whatever they ask is either refused in the same
// words, or is done with the same effect in public.
pub proof fn requests_keep_every_secret(a: Game, b: Game, seat: Seat, request: Request, now: Now) {
  require look_alike(a, b, seat)
  claim is_answered_alike(a, b, seat, request, now)

  // The search is only short enough if each kind is taken by itself.
  match request {
    :make_move(step, move) => moves_keep_every_secret(a, b, seat, step, move, now)
    :ring_bell(_) => { prove is_answered_alike(a, b, seat, request, now) }
    :answer_bell => { prove is_answered_alike(a, b, seat, request, now) }
    :go_on(_) => { prove is_answered_alike(a, b, seat, request, now) }
    :set_away(_) => { prove is_answered_alike(a, b, seat, request, now) }
    :speak => { prove is_answered_alike(a, b, seat, request, now) }
  }
}

proof fn moves_keep_every_secret(a: Game, b: Game, seat: Seat, step: Step, move: Move, now: Now) {
  require look_alike(a, b, seat)
  claim is_answered_alike(a, b, seat, :make_move(step, move), now)

  // This is the one refusal that looks at a letter, and only at what its courier has read.
  prove every round: Round {
    every post: Post {
      if a.step == step_at(round, Int(post)) {
        a.note(seat, round, post) == b.note(seat, round, post)
      }
    }
  }
}

// ## The accomplice
// These don't rest on `same_role`, so they'd fail if it gave anyone too much.

spec fn only_accomplice_differs(a: Game, b: Game) -> Bool {
  a.accomplice is not none
    and b.accomplice is not none
    and identical(b, Game { ..a, accomplice: b.accomplice })
}

// Nobody else is entitled to know which seat it is, not even the forger.
pub proof fn who_helps_goes_unseen(a: Game, b: Game, watcher: Seat) {
  require only_accomplice_differs(a, b) and a.step < 15 and watcher < a.players.size
  require a.accomplice != watcher and b.accomplice != watcher
  claim look_alike(a, b, watcher)
}

// Nor is anyone but the accomplice entitled to know which of the others is the forger.
pub proof fn who_forges_goes_unseen(a: Game, b: Game, watcher: Seat) {
  require identical(b, Game { ..a, forger: b.forger }) and a.step < 15 and watcher < a.players.size
  require a.forger != watcher and b.forger != watcher and a.accomplice != watcher
  claim look_alike(a, b, watcher)
}

// Apart from their role, the accomplice is sent just what an honest courtier in their seat would
// be, and is refused in the same words.
pub proof fn the_accomplice_learns_only_the_forger(
  a: Game,
  b: Game,
  seat: Seat,
  request: Request,
  now: Now,
) {
  require only_accomplice_differs(a, b) and a.step < 15
  require a.accomplice == seat and b.accomplice != seat
  claim if a.sight(seat) returns helping and b.sight(seat) returns honest {
    honest.role is :honest and helping == Sight { ..honest, role: :accomplice(a.forger) }
  }

  claim if a.after(seat, request, now) returns helping
      and b.after(seat, request, now) returns honest {
    identical(helping.1, honest.1)
  } by {
    cases request
  }
}

// ## Other people's choices
// These two also show that `look_alike` doesn't take a secret to be something that others may know.

// Nobody else can tell that a courier has opened a letter, not even by their quiet time.
pub fn an_opening_goes_unseen(was: Game, courier: Seat, watcher: Seat, now: Now) -> ProofOnly<Bool>
    fails nothing {
  proved require courier < was.players.size and watcher < was.players.size and watcher != courier
  claim result

  var opened = copy was
  opened.carry_out(courier, :make_move(was.step, :open), now) catch _ { return proof_only(true) }
  proof this_step_is_hidden(was, opened, watcher)
  proof_only(look_alike(was, opened, watcher))
}

// Until the step ends, nobody else can tell which move a courtier finished their turn with.
pub fn a_choice_goes_unseen(
  was: Game,
  mover: Seat,
  watcher: Seat,
  one: Move,
  another: Move,
  now: Now,
) -> ProofOnly<Bool> fails nothing {
  proved require mover < was.players.size and watcher < was.players.size and watcher != mover
  proved require one is not :open and another is not :open
  claim result

  var a = copy was, b = copy was
  a.carry_out(mover, :make_move(was.step, one), now) catch _ { return proof_only(true) }
  b.carry_out(mover, :make_move(was.step, another), now) catch _ { return proof_only(true) }
  if a.step > was.step { return proof_only(true) }

  proof this_step_is_hidden(a, b, watcher)
  proof_only(look_alike(a, b, watcher))
}

// Games look alike to a watcher if they differ only in what others have done during this step.
proof fn this_step_is_hidden(a: Game, b: Game, watcher: Seat) {
  require watcher < a.players.size and a.step < 15
  require a.forger == b.forger and a.accomplice == b.accomplice
  require same_in_public(a, b)
    and same_stories_out(a, b)
    and a.players[watcher] == b.players[watcher]
  require every seat in 0..a.players.size {
    every round: Round {
      (in_a, in_b) = (a.players[seat].rounds[round], b.players[seat].rounds[round])
      (a.step <= step_at(round, 0) or in_a.original == in_b.original)
        and (a.step <= step_at(round, 1) or in_a.first == in_b.first)
        and (a.step <= step_at(round, 2) or in_a.second == in_b.second)
    }
  }

  claim look_alike(a, b, watcher)

  prove every round: Round {
    every place in 0..4 {
      a.along(round, a.along(round, watcher, -place), place) == watcher
    }
  }
}
