// What a game lets each courtier see. Nothing else about its letters, stories or votes gets out.
part of game

pub fn Game.sight(self, seat: Seat) -> Sight {
  require seat < @players.size
  claim result.my_seat == seat and @is_true_role(seat, result.role) and result.step == @step
  claim result.has_accomplice == (@accomplice is not none)
  claim @are_true_faces(result.faces) and result.bell_ends == @bell_ends
  claim result.is_last_bell == @is_past_answering()
  claim @are_true_stories(result.stories)
  claim if result.ending is some(ending) {
    @step == 15 and @is_true_ending(ending)
  } else {
    @step < 15
  }

  claim every round: Round {
    every post: Post {
      @is_true_note(seat, round, Int(post), result.notes[round][Int(post)])
    }
  }

  Sight {
    step: @step,
    faces: @players.map(player => @face(player)),
    bell_ends: @bell_ends,
    is_last_bell: @is_last_bell(),
    has_accomplice: @accomplice is not none,
    my_seat: seat,
    role: @role(seat),
    notes: all_rounds.map(round => Post.all.map(post => @note(seat, round, post))),
    stories: all_rounds.filter(round => @are_stories_out(round)).map(round => @stories(round)),
    ending: @ending(),
  }
}

fn Game.role(self, seat: Seat) -> Role {
  if seat == @forger { return :forger }
  if @accomplice == seat { :accomplice(@forger) } else { :honest }
}

fn Game.face(self, player: Player) -> Face {
  Face {
    name: player.courtier.name,
    has_moved: player.steps_done > @step,
    has_stand_in: player.has_stand_in(),
    quiet_since: if player.is_late(@step) { @quiet_start(player) } else { none },
  }
}

// A note has the letter as it was when it came, so it says nothing of what later hands did.
fn Game.note(self, seat: Seat, round: Round, post: Post) -> Note? {
  require seat < @players.size
  claim @is_true_note(seat, round, Int(post), result)

  if @step < step_of(round, post) { return none }
  letter = try @letter_with(seat, round, post)
  Note { account: letter.account_at(post), forged_gate: letter.handling_at(post).forged_gate() }
}

fn Game.are_stories_out(self, round: Round) -> Bool { @step > step_of(round, :recipient) }

fn Game.stories(self, round: Round) -> List<Story> {
  claim if @step >= step_at(round, 4) {
    result.size == @players.size
      and every seat, player in @players { player.rounds[round].story == result[seat] }
  }

  @players.map(player => player.rounds[round].story).filter_map(story => story)
}

// It's none until every vote is cast.
pub fn Game.ending(self) -> Ending? {
  claim (result is none) == (@step < 15)
  claim if result is some(ending) { @is_true_ending(ending) }

  if not @is_over() { return none }

  Ending {
    forger: @forger,
    accomplice: @accomplice,
    votes: @players.map(player => player.vote else panic("everyone has voted")),
    letters: all_rounds.map(round => List.filled_by(@players.size, sender => {
      @letter(round, sender) else panic("every letter has been sealed")
    })),
  }
}
