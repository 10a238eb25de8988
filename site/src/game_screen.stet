// A game as one of its players sees it.
import tab
import ../../share/ring { round_count }
import ../../share/sight { Sight }
import ../../share/steps { Phase }
import ../../src/games
import ../../src/seating
import ./absence_notices { DistantBell, StepAwayButton }
import ./desk { Desk }
import ./layout { Shell }
import ./record { Record }
import ./ring_drawing { GameRing }
import ./secret_role { RoleReminder }
import ./talk_panel { TalkPanel }
import ./typed_text { Phrase }
import ./verdict_desks { Verdict }

view GameScreen(code: Text, number: Int) at "/courts/{code}/games/{number}" in Shell {
  live visit = await Server.seating.visit(code)
  live sight = await Server.games.watch(code, number)
  live step = @sight.step

  // They may have scrolled down to the record, or to the talk.
  task show_new_step {
    restart on @step

    Window.scroll_into_view("game-heading")
  }

  // A hidden tab doesn't follow changes, and its title should still say when to come back.
  task check_while_hidden {
    run while not tab.visible and @sight.ending is none

    loop {
      await sleep(15s)
      Server.refresh()
    }
  }

  <title>
    {if @sight.is_late() { "Your move · {@visit.name}" } else { @visit.name }}
  </title>
  <main class="flow game">
    <header id="game-heading">
      <hgroup>
        <p>
          <a href="/courts/{code}"><Phrase text={@visit.name} names={[copy @visit.host_name]}/></a>
          " · Game {number} "
          <span class="badge" class.primary={@sight.has_accomplice}>
            if @sight.has_accomplice { "With an accomplice" } else { "No accomplice" }
          </span>
        </p>
        <h1>
          if @sight.ending is none {
            "Round {@sight.round() + 1} of {round_count}"
          } else {
            "The verdict"
          }
        </h1>
      </hgroup>
      if @sight.ending is none { <Progress sight={@sight}/> }
    </header>
    if @sight.ending is not none and @visit.hall?.game_in_play is some(next_game) {
      <DistantBell code={code} number={next_game}/>
    }
    <div class="game-board">
      <div class="stack">
        if @sight.ending is some(ending) {
          <Verdict sight={@sight} ending={ending}>
            <WayOn code={code} next_game={@visit.hall?.game_in_play}/>
          </Verdict>
        } else {
          <Desk key={@sight.step} code={code} number={number} sight={@sight}/>
        }
        <Record key={(@sight.stories.size, @sight.ending is none)} sight={@sight}/>
      </div>
      <aside class="stack">
        if @sight.ending is none { <RoleReminder key={@step} sight={@sight}/> }
        <div class="card ring-card">
          <GameRing sight={@sight}/>
          if @sight.ending is none and not @sight.is_away() {
            <StepAwayButton code={code} number={number}/>
          }
        </div>
        <TalkPanel code={code} names={@sight.names()}/>
      </aside>
    </div>
  </main>
}

view WayOn(code: Str, next_game: Int?) {
  if next_game is some(number) {
    <a class="button primary" href="/courts/{code}/games/{number}">
      "Game {number} has begun. Take your seat"
    </a>
  } else {
    <a class="button" href="/courts/{code}">"Back to the hall, to play again"</a>
  }
}

table phase_title(phase: Phase) -> Str {
  :sealing         => "Seal"
  :first_leg       => "Carry"
  :second_leg      => "Carry again"
  :telling         => "Tell"
  :debating        => "Debate"
  :voting or :over => "Vote"
}

view Progress(sight: Sight) {
  live last = if sight.round() == round_count - 1 { Phase.voting } else { Phase.debating }

  <ol class="progress" aria-label="This round's steps">
    for phase in [Phase.sealing, :first_leg, :second_leg, :telling, @last] {
      <li aria-current={if phase == sight.phase() { "step" }}>
        {phase_title(phase)}
      </li>
    }
  </ol>
}
