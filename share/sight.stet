// All that one courtier may know of a game.
import ./letters { Account, Gate, Letter, Post }
import ./ring { Round, Seat, all_rounds }
import ./steps { Phase, Step, phase_of, round_of }
import ./stories { Dispute, Story, Trail }
import ./verdict { Outcome }

// What everyone can see of a courtier. `quiet_since` is none unless they're late, and also in a
// step that was saved with no time for its start.
pub data Face { name: Text, has_moved: Bool, has_stand_in: Bool, quiet_since: Moment? }

// Whether the court is waiting for their move. It doesn't wait for someone who is away.
pub fn Face.is_late(self) -> Bool { not @has_moved and not @has_stand_in }

// It's none until they've been quiet for a whole minute.
pub fn Face.minutes_quiet(self, now: Moment) -> Int? {
  quiet = now - (try @quiet_since)
  if quiet >= 1m { quiet.ms() / 60_000 } else { none }
}

// The accomplice knows who the forger is, but the forger doesn't know who helps them.
pub type Role = honest | forger | accomplice(forger: Seat)

// A courtier's own memory of a letter that came to them.
pub data Note { account: Account, forged_gate: Gate? }

// The truth, which comes out with the verdict. `votes` is by seat, and `letters` by round and then
// by sender.
pub data Ending { forger: Seat, accomplice: Seat?, votes: List<Seat>, letters: List<List<Letter>> }

pub data Sight {
  step: Step,
  faces: List<Face>,  // by seat
  bell_ends: Moment?,
  is_last_bell: Bool,
  has_accomplice: Bool,
  my_seat: Seat,
  role: Role,
  notes: List<List<Note?>>,    // by round and then by post, and none for a letter that hasn't come
  stories: List<List<Story>>,  // by round and then by seat, for the rounds that all have told
  ending: Ending?,
}

pub fn Sight.phase(self) -> Phase { phase_of(@step) }
pub fn Sight.round(self) -> Round { round_of(@step) }
pub fn Sight.note(self, round: Round, post: Post) -> Note? { @notes[round][Int(post)] }
pub fn Sight.has_moved(self) -> Bool { @faces[@my_seat].has_moved }
pub fn Sight.is_late(self) -> Bool { @ending is none and @faces[@my_seat].is_late() }
pub fn Sight.is_away(self) -> Bool { @faces[@my_seat].has_stand_in }
pub fn Sight.seats(self) -> List<Seat> { List.filled_by(@faces.size, seat => Seat(seat)) }
pub fn Sight.names(self) -> List<Text> { @faces.map(face => face.name) }
pub fn Sight.name_of(self, seat: Seat) -> Text { @faces[seat].name }

// Whose letter this courtier has at that post.
pub fn Sight.sender_to_me(self, round: Round, post: Post) -> Seat {
  ring.sender_to(@faces.size, round, @my_seat, post)
}

pub fn Sight.handler(self, round: Round, sender: Seat, post: Post) -> Seat {
  ring.handler(@faces.size, round, sender, post)
}

pub fn Sight.letter_title(self, round: Round, post: Post) -> Text {
  if post is :sender { "My letter" } else { "{@name_of(@sender_to_me(round, post))}'s letter" }
}

// What the court was told about a letter, in a round whose stories are out.
pub fn Sight.trail(self, round: Round, sender: Seat) -> Trail {
  stories.trail(@stories[round], round, sender)
}

pub fn Sight.disputes(self, round: Round, sender: Seat) -> List<Dispute> {
  stories.disputes(@trail(round, sender))
}

// The two seats in each dispute so far.
pub fn Sight.disputing_pairs(self) -> List<(Seat, Seat)> {
  var pairs = List<(Seat, Seat)>()
  for round in 0..@stories.size {
    for sender in 0..@faces.size {
      for dispute in @disputes(round, sender) {
        pairs.push(
          (@handler(round, sender, dispute.earlier), @handler(round, sender, dispute.later))
        )
      }
    }
  }

  pairs
}

pub fn Sight.my_forgeries(self) -> Int {
  @notes.sum(round => round.count(note => note?.forged_gate is not none))
}

// How many of the stories that this courtier has told the court were untrue.
pub fn Sight.my_lies(self) -> Int {
  all_rounds[..@stories.size].count(round => @stories[round][@my_seat] != @true_story_of(round))
}

pub fn Sight.true_story(self) -> Story { @true_story_of(@round()) }

// A round's letters as they really came to this courtier, who must have had all four.
fn Sight.true_story_of(self, round: Round) -> Story {
  noted = @notes[round].filter_map(note => note?.account)
  Story { accounts: [noted[0], noted[1], noted[2], noted[3]] }
}

pub fn Ending.forgeries(self) -> Int {
  @letters.sum(round => round.count(letter => letter.is_forged()))
}

pub fn Ending.outcome(self) -> Outcome {
  spec delivered = @letters.sum(round => round.count(letter => letter.is_forged()))
  claim (result is :unmasked) == (verdict.accused(@votes) == @forger)
  claim result.does_forger_win == (result is not :unmasked and delivered >= 2)

  verdict.outcome(@forger, @votes, @forgeries())
}
