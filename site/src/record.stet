// The record of each round: what the court was told, and the courtier's own notes.
import icons { Icon }
import widgets/tabs
import ../../share/letters { Account, Letter, Post }
import ../../share/ring { Round, Seat, all_rounds }
import ../../share/sight { Note, Sight }
import ../../share/stories { Dispute, Trail }
import ./letter_parts { Drops, GateName, drams }
import ./typed_text { WithNames }

// Its caller starts it over when there are new stories, and at the verdict.
pub view Record(sight: Sight) {
  var round = opening_round(sight)
  live senders = if @round < sight.stories.size { suspect_first(sight, @round) } else { [] }

  <div class="card stack record">
    <tabs.Tabs
      id="rounds"
      aria-label="Rounds"
      items={all_rounds.filter(it => it <= sight.round())}
      selected={@round}
      on.select={@round = value}
    >
      view label(it) { <RoundLabel sight={sight} round={it}/> }
    </tabs.Tabs>
    <tabs.Panel id="rounds" class="stack">
      if not @senders.is_empty() {
        <h2>
          if sight.ending is none {
            "What the court was told"
          } else {
            "What was told, and what was true"
          }
        </h2>
        <ol class="trails">
          for sender in @senders {
            <LetterTrail sight={sight} round={@round} sender={sender}/>
          }
        </ol>
      }

      // They close at each move, or a forgery would appear in notes that were left open.
      <Notes key={(sight.step, sight.has_moved())} sight={sight} round={@round}/>
    </tabs.Panel>
  </div>
}

// That's the round of the latest stories, unless the verdict has shown a forgery.
fn opening_round(sight: Sight) -> Round {
  latest = Round(max(0, sight.stories.size - 1))
  ending = sight.ending else return latest
  Round(ending.letters.find_where(round => round.any(letter => letter.is_forged())) else latest)
}

// An accomplice's lie can leave a forged letter with no dispute.
fn suspect_first(sight: Sight, round: Round) -> List<Seat> {
  sight.seats().sorted_by(sender => {
    is_forged = sight.ending is some(ending) and ending.letters[round][sender].is_forged()
    not is_forged and sight.disputes(round, sender).is_empty()
  })
}

view RoundLabel(sight: Sight, round: Round) {
  "Round {round + 1}"
  if round < sight.stories.size {
    count = sight.seats().sum(sender => sight.disputes(round, sender).size)
    if count > 0 {
      " " <span class="badge danger" title="Disputes">{count}</span>
    }
  }
}

view LetterTrail(sight: Sight, round: Round, sender: Seat) {
  live trail = sight.trail(round, sender)
  live disputes = sight.disputes(round, sender)
  live names = Post.all.map(post => sight.name_of(sight.handler(round, sender, post)))
  live letter = sight.ending.map(ending => ending.letters[round][sender])

  <li class="trail">
    <h3>
      <bdi>{@names[0]}</bdi> "'s letter "
      if @letter?.is_forged() == true { <span class="badge danger">"Forged"</span> }
    </h3>
    <ol class="stops">
      for post in Post.all {
        <li class.in-dispute={@disputes.any(it => it.involves(post))}>
          <strong><bdi>{@names[Int(post)]}</bdi></strong>
          <Told account={@trail[Int(post)]} post={post}/>
          if @letter is some(real) {
            <Truth letter={real} post={post} told={@trail[Int(post)]}/>
          }
        </li>
      }
    </ol>
    for dispute in @disputes key (dispute.earlier, dispute.later) {
      <p class="dispute">
        <Icon name={icons.triangle_alert}/>
        <span>
          <WithNames text={describe(dispute, @trail, @names, sight.has_accomplice)} names={@names}/>
        </span>
      </p>
    }
  </li>
}

view Told(account: Account, post: Post) {
  <span class="told">"{drams(account.weight)} " <Drops count={account.weight}/></span>
  <span class="told">
    match post {
      :sender => "wrote "
      :recipient => "received "
      else => if account.gate is none { "left it sealed" } else { "opened it: " }
    }
    if account.gate is some(gate) { <GateName gate={gate} is_short={true}/> }
  </span>
}

// Says only what the story left out or got wrong.
view Truth(letter: Letter, post: Post, told: Account) {
  live real = letter.account_at(post)

  if @real.weight != told.weight { <span class="truth">"Really {drams(@real.weight)}"</span> }
  if letter.handling_at(post) is :forged(gate) {
    <span class="truth">"Forged it to the {gate.title}"</span>
  } else if @real.gate != told.gate {
    <span class="truth">
      if @real.gate is some(gate) { "Really saw the {gate.title}" } else { "Really left it sealed" }
    </span>
  }
}

fn describe(dispute: Dispute, trail: Trail, names: [Text], has_accomplice: Bool) -> Text {
  Dispute { earlier, later, reason } = dispute
  (first, second) = (trail[Int(earlier)], trail[Int(later)])
  (first_name, second_name) = (names[Int(earlier)], names[Int(later)])
  between = trail[Int(earlier) + 1..Int(later)]
  weights = "it left {first_name} at {drams(first.weight_after(earlier))}, but reached {second_name} at {second.weight}."
  match reason {
    :too_little_wax => "Too little wax: {weights}"
    :too_much_wax => "Too much wax: {weights}{beyond_limit(between.size)}"
    :impossible_weight => "Too much wax: {first_name} and {second_name} can't both be right, since no letter weighs {drams(first.weight)} so early on its way."
    :different_gates => {
      is_said_sealed = between.all(it => it == Account { weight: second.weight, gate: none })
      "{first_name} and {second_name} name different gates, {why_no_forgery(is_said_sealed, has_accomplice)} in between."
    }
  }
}

table beyond_limit(couriers: Int) -> Str {
  0    => ""
  1    => " One courier can't add that much."
  else => " Two couriers can't add that much."
}

// `is_said_sealed` is whether all the stories between agree that it stayed sealed, at that weight.
// Even then, two liars can hide an opening's dram.
table why_no_forgery(is_said_sealed: Bool, has_accomplice: Bool) -> Str {
  true  | false => "and nobody opened it"
  true  | true  => "and nobody admits opening it"
  false | _     => "but by their own weights it gained no wax"
}

view Notes(sight: Sight, round: Round) {
  <details class="notes">
    <summary><Icon name={icons.notebook_pen}/>"Your own notes"</summary>
    if sight.note(round, :sender) is none {
      <p class="muted">"You haven't handled a letter in this round yet."</p>
    }
    <ul>
      for post in Post.all {
        note = sight.note(round, post) else continue
        <li>
          <strong><WithNames text={sight.letter_title(round, post)} names={sight.names()}/></strong>
          " {recollection(note, post)}"
        </li>
      }
    </ul>
  </details>
}

fn recollection(note: Note, post: Post) -> Text {
  weight = drams(note.account.weight)
  gate = note.account.gate else return "came at {weight}. You didn't open it."
  if note.forged_gate is some(forged) {
    return "came at {weight}. You changed the {gate.title} to the {forged.title}."
  }

  match post {
    :sender => "left at {weight}, and named the {gate.title}."
    :recipient => "arrived at {weight}, and named the {gate.title}."
    else => "came at {weight}. You opened it, and read the {gate.title}."
  }
}
