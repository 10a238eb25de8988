// Tells a courtier their role, and what they've forged. Friends may be sitting side by side, so
// each shows only when asked for, by a control that everyone has.
import icons { Icon }
import ../../share/letters { Post }
import ../../share/sight { Sight }
import ../../share/verdict { forgeries_needed }
import ./letter_parts { Envelope }
import ./typed_text { WithNames }

// This comes before a game's first move.
pub view Summons(sight: Sight, on.accept) {
  var is_open = false

  <hgroup>
    <h2>"A summons has come for you"</h2>
    <p>"It holds your secret role. Open it where nobody else can see your screen."</p>
  </hgroup>
  if @is_open {
    <div class="paper summons"><RoleText sight={sight}/></div>
  } else {
    <Envelope weight={4}/>
  }
  <footer>
    <button class="primary" on.click={if @is_open { on.accept() } else { @is_open = true }}>
      if @is_open { "Burn it, and begin" } else { "Break the seal" }
    </button>
  </footer>
}

pub view RoleReminder(sight: Sight) {
  <details class="card role">
    <summary><Icon name={icons.venetian_mask}/>"Your secret role"</summary>
    <RoleText sight={sight}/>
    if sight.role is :forger {
      <p class="muted">"Forged so far: {sight.my_forgeries()} of {forgeries_needed}"</p>
    }
  </details>
}

// For someone who is telling their story.
pub view ForgeryReminder(sight: Sight) {
  live forgeries =
    Post.all.filter_map(post => (post, try sight.note(sight.round(), post)?.forged_gate))

  <details class="reminder">
    <summary><Icon name={icons.eye}/>"Your secret reminder"</summary>
    if @forgeries.is_empty() { <p>"You forged nothing in this round."</p> }
    for (post, gate) in @forgeries key post {
      <p>
        "You forged "
        <WithNames text={sight.letter_title(sight.round(), post)} names={sight.names()}/>
        " to the {gate.title}. No story admits that, but yours decides whose it will clash with"
        if sight.has_accomplice { ", unless your accomplice lies about it too." } else { "." }
      </p>
    }
  </details>
}

view RoleText(sight: Sight) {
  match sight.role {
    :forger => {
      <h3>"You are the forger."</h3>
      <p>
        "Open the letters that you carry, and change their gates. To win, forge {forgeries_needed} and survive the vote."
      </p>
      if sight.has_accomplice {
        <p>"You have an accomplice who knows you, but you aren't told who."</p>
      }
    }
    :accomplice(forger) => {
      <h3>"You are the accomplice."</h3>
      <p><strong><bdi>{sight.name_of(forger)}</bdi> " is the forger."</strong></p>
      <p>
        "They aren't told who you are. You can't change a gate, so lie to draw suspicion off them. You win only if they do."
      </p>
    }
    :honest => {
      <h3>"You are an honest courtier."</h3>
      <p>
        "Watch the wax, compare everyone's stories, and vote out the forger after the third round."
      </p>
      if sight.has_accomplice { <p>"Beware of their accomplice, who may lie for them."</p> }
    }
  }
}
