// What keeps a game going when someone has wandered off. A courtier who is waiting rings the bell.
// If a minute passes and nobody answers it, stand-ins take over for those who are late. So that
// nobody can stall for ever, a step's last bell can't be answered. Someone can also choose to step
// away, and either way they can come back.
part of game

pub fn Game.ring_bell(edit self, seat: Seat, step: Step, now: Now) {
  require seat < @players.size
  claim succeeds == (old self).is_waiting(seat, step)
  claim @is_fair_change(old self, @players[seat].courtier.id, now)
  claim identical(self, Game { ..old self, bell_ends: @bell_ends, first_rung: @first_rung })

  // Ringing it again neither shortens the minute nor stretches it, nor makes that bell the last.
  claim if succeeds and old @bell_ends is none {
    @bell_ends == now + 60s
      and @first_rung == (old @first_rung else now)
      and @is_past_answering() == (old @first_rung is some(first) and now - first >= 10m)
  } else {
    identical(self, old self)
  }

  @check_waiting(seat, step)
  if @bell_ends is not none { return }
  @bell_ends = now + bell_time
  if @first_rung is none { @first_rung = now }
}

fn Game.is_last_bell(self) -> Bool {
  claim result == @is_past_answering()

  (some(first), some(ends)) = (@first_rung, @bell_ends) else return false
  ends - first >= last_bell_after + bell_time
}

// Someone who is only thinking can answer for ten minutes, so the bell can't be used to rush a
// vote.
pub fn Game.answer_bell(edit self, seat: Seat) {
  require seat < @players.size
  claim identical(self, Game { ..old self, bell_ends: @bell_ends })
  claim every now: Moment { @is_fair_change(old self, @players[seat].courtier.id, now) }
  spec may_answer = (old self).is_awaited(old @players[seat]) and not (old self).is_past_answering()
  claim @bell_ends == if may_answer { none } else { old @bell_ends }

  if @players[seat].is_late(@step) and not @is_last_bell() { @bell_ends = none }
}

pub fn Game.go_on(edit self, seat: Seat, step: Step, now: Moment) {
  require seat < @players.size
  claim succeeds
    == ((old self).is_waiting(seat, step) and old @bell_ends is some(end) and end <= now)
  claim @only_absences_differ(old self)
  claim @is_fair_change(old self, @players[seat].courtier.id, now)
  claim every other, was in old @players {
    @players[other].is_away == (was.is_away or (succeeds and was.steps_done == step))
  }

  @check_waiting(seat, step)
  ends = @bell_ends else fail calls.invalid("Ring the bell first, and give them a minute.")
  if now < ends {
    fail calls.invalid("The bell is still ringing. Give them their minute.")
  }

  @players = @players.map(player => Player {
    ..player,
    is_away: player.is_away or player.steps_done == step,
  })
}

fn Game.check_waiting(self, seat: Seat, step: Step) {
  @check_step(step)
  if @players[seat].is_away { fail calls.invalid("Take your seat back first.") }
  if not @has_moved(seat) { fail calls.invalid("Make your own move first.") }
}

// One person always stays, or the stand-ins would play out the whole game in an instant.
pub fn Game.set_away(edit self, seat: Seat, is_away: Bool) {
  require seat < @players.size
  claim succeeds == (@step < 15 and not (is_away and (old self).is_last_person(seat)))
  claim every now: Moment { @is_fair_change(old self, @players[seat].courtier.id, now) }
  claim @only_absences_differ(old self)
  claim every other, was in old @players {
    @players[other].is_away == if succeeds and other == seat { is_away } else { was.is_away }
  }

  if @is_over() { fail calls.invalid("This game is over.") }

  is_last = not @players[seat].has_stand_in() and @players.count(it => not it.has_stand_in()) == 1
  if is_away and is_last {
    fail calls.invalid("Nobody else is playing, so the game will wait for you.")
  }

  @players[seat].is_away = is_away
}
