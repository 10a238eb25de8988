// One game, from the first seal to the verdict. Its fields are private, since most are secret.
part absence
part fair_play
part player_view
part quiet_time
part rule_book
part secrecy

import calls
import server/backend { Now }
import server/store
import ../share/letters { Gate, Handling, Letter, Original, Post }
import ../share/ring { Round, Seat, all_rounds, max_seats, min_seats, round_count }
import ../share/sight { Ending, Face, Note, Role, Sight }
import ../share/steps {
  Move, Step, bell_time, final_step, last_bell_after, phase_of, round_of, step_of,
}
import ../share/stories { Story }
import ./court { Courtier }

// What one courtier did in one round.
data Deeds {
  original: Original? = none,
  first: Handling = :unopened,
  second: Handling = :unopened,
  story: Story? = none,
}

// Everything that a courtier does is kept in their own Player, so no move touches another's.
data Player {
  courtier: Courtier,
  is_away: Bool = false,
  steps_done: Step = 0,
  rounds: [Deeds; round_count] = [Deeds {}; round_count],
  vote: Seat? = none,
  last_heard: Moment? = none,  // when they last broke their quiet, until they make this step's move
}

// `players` is by seat.
pub type Game {
  players: List<Player>,
  forger: Seat,
  step: Step = 0,
  bell_ends: Moment? = none,
  first_rung: Moment? = none,  // when this step's first bell was rung
  accomplice: Seat? = none,
  step_began: Moment? = none,  // none only in a step that was saved before this was kept
}
  where min_seats <= players.size <= max_seats
    and forger < players.size
    and players.all(player => player.is_in_step(step))
    and only_forger_forges(players, forger)
    and may_be_accomplice(accomplice, forger, players.size)

pub Game is store.Row

pub fn Game.new(
  courtiers: [Courtier],
  forger: Seat,
  now: Moment,
  accomplice: Seat? = none,
) -> Game {
  claim result.forger == forger and result.accomplice == accomplice

  players = courtiers.map(courtier => Player { courtier })
  Game { players, forger, accomplice, step_began: now }
}

pub fn Game.is_over(self) -> Bool {
  claim result == (@step == 15)

  @step == final_step
}

pub fn Game.courtiers(self) -> List<Courtier> { @players.map(player => player.courtier) }

pub fn Game.seat_of(self, id: Str) -> Seat? {
  claim (result is none) == every player in @players { player.courtier.id != id }
  claim if result is some(seat) { seat < @players.size and @players[seat].courtier.id == id }

  Seat(try @players.find_where(player => player.courtier.id == id))
}

fn Player.has_stand_in(self) -> Bool { @courtier.is_automaton or @is_away }

fn Player.is_late(self, step: Step) -> Bool { not @has_stand_in() and @steps_done == step }

// Someone who is away moves last, so that they can still come back and make the move themselves.
fn Game.is_held_back(self, player: Player) -> Bool {
  player.is_away and @players.any(other => other.is_late(@step))
}

// A seat that the server plays, and that should move now.
pub fn Game.waiting_stand_in(self) -> Seat? {
  if @is_over() { return none }
  Seat(try @players.find_where(player => {
    player.has_stand_in() and player.steps_done == @step and not @is_held_back(player)
  }))
}

fn Game.has_moved(self, seat: Seat) -> Bool { @players[seat].steps_done > @step }

// Puts a letter together from the deeds of its sender and its couriers. It's none until it's
// sealed.
fn Game.letter(self, round: Round, sender: Seat) -> Letter? {
  require sender < @players.size
  claim (result is none) == (@sealed(round, sender) is none)
  claim if result is some(letter) { @is_letter_of(round, sender, letter) }

  first_courier = ring.handler(@players.size, round, sender, :first_courier)
  second_courier = ring.handler(@players.size, round, sender, :second_courier)
  Letter {
    original: try @players[sender].rounds[round].original,
    first: @players[first_courier].rounds[round].first,
    second: @players[second_courier].rounds[round].second,
  }
}

// The letter that `seat` handles at this post.
fn Game.letter_with(self, seat: Seat, round: Round, post: Post) -> Letter? {
  @letter(round, ring.sender_to(@players.size, round, seat, post))
}

// Everything that a courtier can ask of a game. The proofs in secrecy.stet cover each case.
pub type Request =
  | make_move(Step, Move)
  | ring_bell(Step)
  | answer_bell
  | go_on(Step)
  | set_away(Bool)
  | speak

pub fn Game.carry_out(edit self, seat: Seat, request: Request, now: Now) {
  require seat < @players.size
  claim if fails { identical(self, old self) }
  claim if succeeds { @is_fair_change(old self, @players[seat].courtier.id, now) }
  claim if request is :speak { succeeds and @only_quiet_times_differ(old self) }
  claim if succeeds {
    every other in 0..@players.size {
      @counts_quiet(
        old self,
        other,
        other == seat and (old self).is_sign_of_life(seat, request),
        now,
      )
    }
  }

  is_heard = @breaks_quiet(seat, request)
  match request {
    :make_move(step, move) => @make_move(seat, step, move, now)
    :ring_bell(step) => @ring_bell(seat, step, now)
    :answer_bell => @answer_bell(seat)
    :go_on(step) => @go_on(seat, step, now)
    :set_away(is_away) => @set_away(seat, is_away)
    :speak => {}
  }

  if is_heard and @players[seat].is_late(@step) { @players[seat].last_heard = now }
}

// `step` is the one that the courtier saw. Without it, a press on an old screen could open a letter
// that they haven't seen yet.
pub fn Game.make_move(edit self, seat: Seat, step: Step, move: Move, now: Moment) {
  require seat < @players.size
  claim succeeds == (old self).allows(seat, step, move)
  claim if fails { identical(self, old self) }
  claim if succeeds {
    @records(seat, step, move) and @has_taken_turn(old self, seat, move)
  }

  claim @follows(old self, @players[seat].courtier.id)
  claim @is_fair_change(old self, @players[seat].courtier.id, now)
  claim if succeeds {
    every round: Round {
      every sender in 0..@players.size {
        letter_is_treated_fairly(old self, self, seat, move, round, sender)
      }
    }
  }

  @check_step(step)
  if @has_moved(seat) { fail calls.invalid("You've already made your move.") }
  if @is_held_back(@players[seat]) { fail calls.invalid("Take your seat back first.") }

  @players[seat] = @player_after(seat, move)
  if @players.all(player => player.steps_done > step) {
    @step += 1
    @step_began = now
    @bell_ends = none
    @first_rung = none
  }
}

fn Game.check_step(self, step: Step) {
  if @is_over() { fail calls.invalid("This game is over.") }
  if step != @step {
    fail calls.invalid("The court has moved on since you saw this.")
  }
}

fn Game.player_after(self, seat: Seat, move: Move) -> Player {
  require seat < @players.size and not @has_moved(seat) and not @is_over()
  claim if succeeds { only_held_letter_changes(self, seat, move, result) }

  var player = copy @players[seat]
  edit deeds = player.rounds[round_of(@step)]
  match (phase_of(@step), move) {
    (:sealing, :seal(original)) => deeds.original = original
    (:first_leg, :open) => deeds.first = :opened
    (:second_leg, :open) => deeds.second = :opened
    (:first_leg, :pass(some(gate))) => deeds.first = @forgery(seat, :first_courier, gate)
    (:second_leg, :pass(some(gate))) => deeds.second = @forgery(seat, :second_courier, gate)
    (:first_leg | :second_leg, :pass(none)) | (:debating, :ready) => {}
    (:telling, :tell(story)) => deeds.story = story
    (:voting, :vote(suspect)) => player.vote = @checked_vote(seat, suspect)
    else => fail calls.invalid("That can't be done at this point in the game.")
  }

  if move is not :open {
    player.steps_done = @step + 1
    player.last_heard = none
  }

  player
}

// The gate is compared last, so that nobody can learn a sealed letter's words by being refused.
fn Game.forgery(self, seat: Seat, post: Post, gate: Gate) -> Handling {
  if seat != @forger {
    fail calls.forbidden("Only the forger can change a letter's gate.")
  }

  letter = @letter_with(seat, round_of(@step), post) else panic("every letter has been sealed")
  if letter.handling_at(post) is :unopened { fail calls.invalid("Open the letter first.") }
  if letter.gate_at(post) == gate { fail calls.invalid("The letter already names that gate.") }
  :forged(gate)
}

fn Game.checked_vote(self, seat: Seat, suspect: Seat) -> Seat {
  if suspect == seat { fail calls.invalid("You can't vote for yourself.") }
  if suspect >= @players.size { fail calls.invalid("Nobody sits there.") }
  suspect
}
