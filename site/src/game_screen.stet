// A game as one of its players sees it.
import icons { Icon }
import ../../share/ring { round_count }
import ../../share/sight { Sight }
import ../../share/steps { Phase }
import ../../share/verdict { forgeries_needed }
import ../../src/games
import ../../src/seating
import ./absence_notices { StepAwayButton }
import ./desk { Desk }
import ./layout { Shell }
import ./record { Record }
import ./ring_drawing { GameRing }
import ./talk_panel { TalkPanel }
import ./verdict_desks { Verdict }

view GameScreen(code: Text, number: Int) at "/courts/{code}/games/{number}" in Shell {
  live visit = await Server.seating.visit(code)
  live sight = await Server.games.watch(code, number)
  live is_my_move = @sight.ending is none and not @sight.has_moved()

  <title>
    {if @is_my_move { "Your move · {@visit.name}" } else { @visit.name }}
  </title>
  <main class="flow game">
    <header>
      <hgroup>
        <p><a href="/courts/{code}">{@visit.name}</a> " · Game {number}"</p>
        <h1>
          if @sight.ending is none {
            "Round {@sight.round() + 1} of {round_count}"
          } else {
            "The verdict"
          }
        </h1>
      </hgroup>
      if @sight.ending is none { <Progress sight={@sight}/> }
    </header>
    if @sight.ending is none { <Role sight={@sight}/> }
    <div class="game-board">
      <div class="stack">
        if @sight.ending is some(ending) {
          <Verdict sight={@sight} ending={ending}>
            if @visit.hall?.game_in_play is some(next) {
              <a class="button primary" href="/courts/{code}/games/{next}">
                "Game {next} has begun. Take your seat"
              </a>
            } else {
              <a class="button" href="/courts/{code}">"Back to the hall, to play again"</a>
            }
          </Verdict>
        } else {
          <Desk key={@sight.step} code={code} number={number} sight={@sight}/>
        }
        <Record key={@sight.stories.size} sight={@sight}/>
      </div>
      <aside class="stack">
        <div class="card ring-card">
          <GameRing sight={@sight}/>
          if @sight.ending is none and not @sight.is_away() {
            <StepAwayButton code={code} number={number}/>
          }
        </div>
        <TalkPanel code={code}/>
      </aside>
    </div>
  </main>
}

table phase_title(phase: Phase) -> Str {
  :sealing         => "Seal"
  :first_leg       => "Carry"
  :second_leg      => "Carry again"
  :telling         => "Tell"
  :debating        => "Debate"
  :voting or :over => "Vote"
}

view Progress(sight: Sight) {
  live last = if sight.round() == round_count - 1 { Phase.voting } else { Phase.debating }

  <ol class="progress" aria-label="This round's steps">
    for phase in [Phase.sealing, :first_leg, :second_leg, :telling, @last] {
      <li aria-current={if phase == sight.phase() { "step" }}>
        {phase_title(phase)}
      </li>
    }
  </ol>
}

// Friends may be sitting side by side, so this starts folded, and looks the same for both roles.
view Role(sight: Sight) {
  <details class="card role">
    <summary><Icon name={icons.venetian_mask}/>"Your secret role"</summary>
    if sight.is_forger {
      <p>
        <strong>"You are the forger."</strong>
        " Open the letters that you carry and change their gates. To win, forge {forgeries_needed} and survive the vote."
      </p>
      <p class="muted">"Forged so far: {sight.my_forgeries()} of {forgeries_needed}"</p>
    } else {
      <p>
        <strong>"You are an honest courtier."</strong>
        " Watch the wax, compare everyone's stories, and vote out the forger after the third round."
      </p>
    }
  </details>
}
