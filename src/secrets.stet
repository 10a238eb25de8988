// What a game lets each courtier see. Nothing else about its letters, stories or votes gets out.
part of game

pub fn Game.sight(self, seat: Seat) -> Sight {
  require seat < @players.size
  claim result.my_seat == seat and result.is_forger == (seat == @forger) and result.step == @step
  claim every round: Round {
    every post: Post {
      @is_true_note(seat, round, Int(post), result.notes[round][Int(post)])
    }
  }

  Sight {
    step: @step,
    faces: @players.map(player => player.face(@step)),
    bell_ends: @bell_ends,
    my_seat: seat,
    is_forger: seat == @forger,
    notes: all_rounds.map(round => Post.all.map(post => @note(seat, round, post))),
    stories: all_rounds.filter(round => @are_stories_out(round)).map(round => @stories(round)),
    ending: @ending(),
  }
}

fn Player.face(self, step: Step) -> Face {
  Face { name: @courtier.name, has_moved: @steps_done > step, has_stand_in: @has_stand_in() }
}

// A note has the letter as it was when it came, so it says nothing of what later hands did.
fn Game.note(self, seat: Seat, round: Round, post: Post) -> Note? {
  require seat < @players.size
  claim @is_true_note(seat, round, Int(post), result)

  if @step < step_of(round, post) { return none }
  letter = try @letter_with(seat, round, post)
  Note { account: letter.account_at(post), forged_gate: letter.handling_at(post).forged_gate() }
}

fn Game.are_stories_out(self, round: Round) -> Bool { @step > step_of(round, :recipient) }

fn Game.stories(self, round: Round) -> List<Story> {
  @players.map(player => player.rounds[round].story).filter_map(story => story)
}

// It's none until every vote is cast.
pub fn Game.ending(self) -> Ending? {
  if not @is_over() { return none }

  Ending {
    forger: @forger,
    votes: @players.map(player => player.vote else panic("everyone has voted")),
    letters: all_rounds.map(round => List.filled_by(@players.size, sender => {
      @letter(round, sender) else panic("every letter has been sealed")
    })),
  }
}

// ## What a sight depends on
// These say what a courtier is entitled to know, without using `sight` or `note`.

// Everyone sees who is there and who has moved. They hear the bell, and the stories once all are
// told.
spec fn same_in_public(a: Game, b: Game) -> Bool {
  a.step == b.step
    and a.bell_ends == b.bell_ends
    and a.players.size == b.players.size
    and every seat in 0..a.players.size {
      (in_a, in_b) = (a.players[seat], b.players[seat])
      in_a.courtier == in_b.courtier
        and in_a.is_away == in_b.is_away
        and (in_a.steps_done > a.step) == (in_b.steps_done > b.step)
        and every round: Round {
          if a.step >= step_at(round, 4) { in_a.rounds[round].story == in_b.rounds[round].story }
        }
    }
}

// A handler feels a letter's weight as it comes to them, and knows what they did with it. They read
// its words only if they wrote it, opened it or had it delivered.
spec fn same_to_handler(a: Game, b: Game, seat: Seat, round: Round, place: Int) -> Bool {
  sender = a.along(round, seat, -place)
  a.weight_on_arrival(round, sender, place) == b.weight_on_arrival(round, sender, place)
    and a.done_to(round, sender, place) == b.done_to(round, sender, place)
    and a.words_read(round, sender, place) == b.words_read(round, sender, place)
}

// Two games that haven't ended, and that agree in all that this courtier is entitled to know. They
// can differ in anything else: who the forger is, other people's wax, words, openings and votes, or
// a story that isn't out yet.
spec fn look_alike(a: Game, b: Game, seat: Seat) -> Bool {
  seat < a.players.size
    and a.step < 15
    and same_in_public(a, b)
    and (seat == a.forger) == (seat == b.forger)
    and every round: Round {
      every post: Post {
        if a.step >= step_at(round, Int(post)) { same_to_handler(a, b, seat, round, Int(post)) }
      }
    }
}

// A courier is told the truth about a letter as soon as it has come to them.
spec fn Game.is_true_note(self, seat: Seat, round: Round, place: Int, note: Note?) -> Bool {
  sender = @along(round, seat, -place)
  if @step < step_at(round, place) or @sealed(round, sender) is none { return note is none }

  note is some(it)
    and it.account.weight == @weight_on_arrival(round, sender, place)
    and it.account.gate == @words_read(round, sender, place)
    and it.forged_gate
      == (if @done_to(round, sender, place) is :forged(gate) { some(gate) } else { none })
}

pub proof fn sight_keeps_every_secret(a: Game, b: Game, seat: Seat) {
  require look_alike(a, b, seat)
  claim if a.sight(seat) returns in_a and b.sight(seat) returns in_b { in_a == in_b }

  // The two parts of a sight that are drawn from secrets agree, and the rest follows.
  prove every round: Round {
    every post: Post { a.note(seat, round, post) == b.note(seat, round, post) }
  }

  prove every round: Round {
    if a.are_stories_out(round) { a.stories(round) == b.stories(round) }
  }
}
