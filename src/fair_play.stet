// What has to be true of every saved game, and of every change to one. None of this calls the code
// that makes moves, so a mistake there can't hide here too.
part of game

fn only_forger_forges(players: [Player], forger: Seat) -> Bool {
  every seat in 0..players.size {
    seat == forger
      or players[seat].rounds.all(
        deeds => deeds.first is not :forged(_) and deeds.second is not :forged(_)
      )
  }
}

// The limit is written out, so that a slip in ring.stet's own can't move this one too.
fn may_be_accomplice(accomplice: Seat?, forger: Seat, ring_size: Int) -> Bool {
  seat = accomplice else return true
  ring_size >= 6 and seat < ring_size and seat != forger
}

// A player is never behind the game or more than a move ahead, and their deeds match their steps.
// In a round, those are sealing, carrying one letter, carrying another, and telling a story.
fn Player.is_in_step(self, step: Step) -> Bool {
  step <= @steps_done <= step + 1
    and (@last_heard is none or @steps_done == step)
    and (@vote is not none) == (@steps_done == final_step)
    and every round in 0..round_count {
      (deeds, done) = (@rounds[round], @steps_done - step_of(round, :sender))
      (deeds.original is not none) == (done >= 1)
        and (deeds.first is not :forged(_) or done >= 2)
        and (deeds.second is not :forged(_) or done >= 3)
        and (deeds.story is not none) == (done >= 4)
    }
}

// Whether it begins now with this ring and this setting, and no person has done anything yet.
pub fn Game.begins_with(self, seats: [Courtier], has_accomplice: Bool, now: Moment) -> Bool {
  (@accomplice is not none) == has_accomplice
    and @step_began == now
    and @bell_ends is none
    and @first_rung is none
    and @players.size == seats.size
    and every seat in 0..seats.size {
      (player, courtier) = (@players[seat], seats[seat])
      player.courtier == courtier and (courtier.is_automaton or player == Player { courtier })
    }
}

// Whether `user_id` may turn `was` into this game, at that time.
pub fn Game.may_follow(self, was: Game, user_id: Str, now: Moment) -> Bool {
  claim result == @is_fair_change(was, user_id, now)

  @follows(was, user_id)
    and @stand_ins_wait(was)
    and @replaces_fairly(was, user_id, now)
    and @rings_fairly(was, user_id, now)
    and @dates_step_truly(was, now)
}

// The same, for claims. A proof about a whole mutation is only quick if it needn't look inside.
pub spec fn Game.is_fair_change(self, was: Game, user_id: Str, now: Moment) -> Bool {
  opaque

  @follows(was, user_id)
    and @stand_ins_wait(was)
    and @replaces_fairly(was, user_id, now)
    and @rings_fairly(was, user_id, now)
    and @dates_step_truly(was, now)
}

// Whether nothing has been taken back, and only `user_id` and the stand-ins have moved.
fn Game.follows(self, was: Game, user_id: Str) -> Bool {
  @forger == was.forger
    and @accomplice == was.accomplice
    and @step >= was.step
    and @players.size == was.players.size
    and every seat in 0..@players.size {
      (earlier, player) = (was.players[seat], @players[seat])
      player.keeps_past(earlier)
        and (player == earlier or earlier.courtier.id == user_id or player.has_stand_in())
    }
}

// Whether no move has been made for someone who is away, ahead of a person who is present.
fn Game.stand_ins_wait(self, was: Game) -> Bool {
  every seat in 0..min(@players.size, was.players.size) {
    player = @players[seat]
    not player.is_away
      or player.steps_done == was.players[seat].steps_done
      or @players.all(other => {
        other.is_away or other.courtier.is_automaton or other.steps_done >= player.steps_done
      })
  }
}

// Whether everyone who has just been marked as away chose that, or was late for the bell.
fn Game.replaces_fairly(self, was: Game, user_id: Str, now: Moment) -> Bool {
  has_bell_ended = was.bell_ends is some(ends) and ends <= now
  every seat in 0..min(@players.size, was.players.size) {
    earlier = was.players[seat]
    earlier.is_away
      or not @players[seat].is_away
      or earlier.courtier.id == user_id
      or (has_bell_ended and earlier.steps_done == was.step)
  }
}

// Whether a new bell gives a full minute, and a bell stops only with its step or for someone late.
// Nobody can stop the last one, or put it off by changing when the first was rung.
fn Game.rings_fairly(self, was: Game, user_id: Str, now: Moment) -> Bool {
  if @step > was.step { return @bell_ends is none and @first_rung is none }

  match (was.bell_ends, @bell_ends) {
    (none, some(ends)) => ends == now + 60s and @first_rung == (was.first_rung else now)
    (some(ends), none) => @first_rung == was.first_rung
      and not (was.first_rung is some(first) and ends - first >= 11m)
      and was.players.any(player => {
        player.courtier.id == user_id and player.steps_done == was.step and not player.is_away
      })
    else => @bell_ends == was.bell_ends and @first_rung == was.first_rung
  }
}

// Whether a new step begins now, and an old one keeps its start. Changing that would change
// everyone's quiet time.
fn Game.dates_step_truly(self, was: Game, now: Moment) -> Bool {
  if @step > was.step { @step_began == now } else { @step_began == was.step_began }
}

// Whether `was` turns into this game by stand-ins' moves alone, made at that time.
pub spec fn Game.only_stand_ins_moved(self, was: Game, now: Moment) -> Bool {
  opaque

  @forger == was.forger
    and @accomplice == was.accomplice
    and @step >= was.step
    and @bell_ends == (if @step == was.step { was.bell_ends } else { none })
    and @first_rung == (if @step == was.step { was.first_rung } else { none })
    and @dates_step_truly(was, now)
    and @stand_ins_wait(was)
    and @players.size == was.players.size
    and every seat in 0..@players.size {
      (earlier, player) = (was.players[seat], @players[seat])
      player.keeps_past(earlier)
        and player.is_away == earlier.is_away
        and (player == earlier or earlier.is_away or earlier.courtier.is_automaton)
    }
}

// A fair change is still fair once the stand-ins have caught up with it.
pub proof fn stand_ins_keep_it_fair(
  changed: Game,
  caught_up: Game,
  was: Game,
  user_id: Str,
  now: Moment,
) {
  require caught_up.only_stand_ins_moved(changed, now) and changed.is_fair_change(was, user_id, now)

  about caught_up.only_stand_ins_moved(changed, now), changed.is_fair_change(was, user_id, now)
  claim caught_up.is_fair_change(was, user_id, now)
}

fn Player.keeps_past(self, was: Player) -> Bool {
  @courtier == was.courtier
    and @steps_done >= was.steps_done
    and (was.vote is none or @vote == was.vote)
    and every round in 0..round_count {
      (earlier, deeds) = (was.rounds[round], @rounds[round])
      done = was.steps_done - step_of(round, :sender)
      (done < 1 or deeds.original == earlier.original)
        and keeps_handling(earlier.first, deeds.first, is_passed: done >= 2)
        and keeps_handling(earlier.second, deeds.second, is_passed: done >= 3)
        and (done < 4 or deeds.story == earlier.story)
    }
}

// Wax can't be scraped off, and a letter that's been passed on is out of reach.
fn keeps_handling(was: Handling, handling: Handling, is_passed: Bool) -> Bool {
  handling == was or (not is_passed and handling is not :unopened)
}
