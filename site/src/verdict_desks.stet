// The vote, and what comes of it.
import avatar { Avatar }
import icons { Icon }
import locale
import ../../share/ring { Seat }
import ../../share/sight { Ending, Sight }
import ../../share/steps { Move }
import ../../share/verdict { forgeries_needed }
import ./layout { Seal }
import ./typed_text { WithNames }

pub view VotingDesk(sight: Sight, on.move: Move) {
  var suspect: Seat? = none

  <hgroup>
    <h2>"Who is the forger?"</h2>
    <p>
      "All three rounds are in the record below. Talk first, since a vote is final, and a tie accuses nobody."
      if sight.has_accomplice { " Accusing the accomplice is accusing the wrong person." }
    </p>
  </hgroup>
  <fieldset class="tiles suspects" aria-label="Suspects">
    for seat, face in sight.faces key seat {
      if seat == sight.my_seat { continue }
      <label>
        <input
          type="radio"
          name="suspect"
          aria-label="Suspect {face.name}"
          checked={@suspect == seat}
          on.change={@suspect = Seat(seat)}
        />
        <Avatar name={face.name} aria-hidden="true"/>
        <strong><bdi>{face.name}</bdi></strong>
      </label>
    }
  </fieldset>
  <footer>
    <button
      class="primary"
      disabled={@suspect is none}
      on.click={if @suspect is some(seat) { await on.move(:vote(seat)) }}
    >
      <Icon name={icons.gavel}/>
      if @suspect is some(seat) {
        <span>"Accuse " <bdi>{sight.name_of(seat)}</bdi></span>
      } else {
        "Accuse"
      }
    </button>
  </footer>
}

// `children` says where to go next.
pub view Verdict(sight: Sight, ending: Ending, children: view()) {
  live did_i_win = ending.outcome().is_win_for(sight.my_seat, ending.forger, ending.accomplice)
  live suspects = sight.seats()
    .filter(seat => ending.votes.has(seat))
    .sorted_by(seat => -verdict.votes_for(ending.votes, seat))

  <div class="card desk">
    <div class="verdict">
      <Seal/>
      <p class="badge" class.success={@did_i_win}>
        if @did_i_win { "You win" } else { "You lose" }
      </p>
      <h2><bdi>{sight.name_of(ending.forger)}</bdi> " was the forger"</h2>
      if ending.accomplice is some(seat) {
        <h3><bdi>{sight.name_of(seat)}</bdi> " was the accomplice"</h3>
      }
      <p><WithNames text={account_of(sight, ending)} names={sight.names()}/></p>
    </div>
    <ul class="list votes">
      for seat in @suspects { <Tally sight={sight} ending={ending} seat={seat}/> }
    </ul>
    <footer>children()</footer>
  </div>
}

fn account_of(sight: Sight, ending: Ending) -> Text {
  forged = ending.forgeries().with_noun("letter", "letters")
  vote = match verdict.accused(ending.votes) {
    some(seat) if ending.accomplice == seat =>
      "The court accused the accomplice, {sight.name_of(seat)}"
    some(seat) => "The court accused {sight.name_of(seat)}"
    none => "The vote was tied"
  }

  winners = if ending.accomplice is none {
    "The forger wins"
  } else {
    "The forger and the accomplice win"
  }

  match ending.outcome() {
    :unmasked => "{vote}, who had forged {forged}. The court wins."
    :plot_failed =>
      "{vote}, but the forger changed {forged} and needed {forgeries_needed}. The court wins."
    :escaped => "{vote}, and the forger got away with {forged}. {winners}."
  }
}

view Tally(sight: Sight, ending: Ending, seat: Seat) {
  live voters =
    sight.seats().filter(voter => ending.votes[voter] == seat).map(voter => sight.name_of(voter))

  <li>
    <Avatar name={sight.name_of(seat)} aria-hidden="true"/>
    <div>
      <strong><bdi>{sight.name_of(seat)}</bdi></strong>
      <small>"Named by " <WithNames text={locale.list(@voters)} names={@voters}/></small>
    </div>
    <b>{@voters.size.with_noun("vote", "votes")}</b>
  </li>
}
