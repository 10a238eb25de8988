// The courtier's own part of the screen, which has whatever they need for their next move.
import icons { Icon }
import ../../share/sight { Sight }
import ../../share/steps { Move }
import ../../src/games
import ./absence_notices { AwayDesk, BellPull, BellWarning }
import ./letter_desks { CourierDesk, SealingDesk }
import ./secret_role { Summons }
import ./story_desk { StoryDesk }
import ./verdict_desks { VotingDesk }
import ./waiting_line { WaitingLine }

pub view Desk(code: Str, number: Int, sight: Sight) {
  if sight.is_away() {
    <AwayDesk code={code} number={number}/>
  } else if sight.has_moved() {
    <div class="card desk">
      <Waiting sight={sight}/>
      <BellPull code={code} number={number} sight={sight}/>
    </div>
  } else {
    <div class="card desk">
      <NextMove
        sight={sight}
        on.move={await Server.games.make_move(code, number, sight.step, value)}
      />
    </div>

    // This follows the desk, so that it doesn't move their buttons.
    if sight.bell_ends is some(ends) {
      <BellWarning
        code={code}
        number={number}
        ends={ends}
        is_last={sight.is_last_bell}
        on.go_to_move={Window.scroll_into_view("game-heading")}
      />
    }
  }
}

view NextMove(sight: Sight, on.move: Move) {
  var knows_role = sight.step > 0

  match sight.phase() {
    :sealing if not @knows_role => <Summons sight={sight} on.accept={@knows_role = true}/>
    :sealing => <SealingDesk sight={sight} on.move={await on.move(value)}/>
    :first_leg | :second_leg => {
      note = sight.note(sight.round(), sight.phase().post()) else panic("a courier holds a letter")
      <CourierDesk sight={sight} note={note} on.move={await on.move(value)}/>
    }
    :telling => <StoryDesk sight={sight} on.move={await on.move(value)}/>
    :debating => <DebateDesk sight={sight} on.move={await on.move(value)}/>
    :voting => <VotingDesk sight={sight} on.move={await on.move(value)}/>
    :over => {}
  }
}

view DebateDesk(sight: Sight, on.move: Move) {
  <hgroup>
    <h2>"Compare your stories"</h2>
    <p>
      "They're set side by side below. Where two can't both be true, one of those courtiers is lying. Talk it over."
    </p>
  </hgroup>
  <footer>
    <button class="primary" on.click={await on.move(:ready)}>
      "Ready for round {sight.round() + 2}"
    </button>
  </footer>
}

view Waiting(sight: Sight) {
  <div class="waiting">
    <Icon name={icons.hourglass}/>
    <h2>
      match sight.phase() {
        :sealing => "Your letter is sealed"
        :first_leg | :second_leg => "The letter has left your hands"
        :telling => "Your story is sworn"
        :debating => "You're ready"
        :voting | :over => "Your vote is cast"
      }
    </h2>
    <WaitingLine faces={sight.faces}/>
  </div>
}
