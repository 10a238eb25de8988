// The bell, and what a courtier sees while a stand-in plays for them.
import icons { Icon }
import router
import widgets/dialog
import widgets/toasts
import ../../share/sight { Sight }
import ../../src/games
import ./server_clock { server_time }

// For a courtier who has moved, and is waiting for the rest.
pub view BellPull(code: Str, number: Int, sight: Sight) {
  <div class="row bell-pull">
    if sight.bell_ends is some(ends) {
      <Countdown key={ends.ms()} ends={ends} is_last={sight.is_last_bell}/>
      <button class="small" on.click={await Server.games.go_on(code, number, sight.step)}>
        "Go on without them"
      </button>
    } else {
      <span class="muted">"Has someone wandered off?"</span>
      <button class="small" on.click={await Server.games.ring_bell(code, number, sight.step)}>
        <Icon name={icons.bell}/>"Ring the bell"
      </button>
    }
  </div>
}

// For a courtier who is late. It asks in a toast, since nothing else can be seen and pressed
// wherever they've scrolled to and whatever dialog is open.
pub view BellWarning(
  code: Str,
  number: Int,
  ends: Moment,
  is_last: Bool,
  children: view(),
  on.go_to_move,
) {
  task ask_for_answer {
    run while not is_last

    // The answer takes this view away, so the loop only goes round if that didn't arrive.
    loop {
      // Someone who dismisses the toast is there too, so that counts as an answer.
      _ = await toasts.show_with_button(
        "The bell is ringing. Answer it or move, or a stand-in may play for you.",
        "I'm still here",
        kind: :warning,
        duration: 0s,
      )
      await Server.games.answer_bell(code, number) catch error {
        toasts.show(error.message, kind: :error)
      }
    }
  }

  task ask_for_move {
    run while is_last

    if await toasts.show_with_button(
      "This is the last bell. Make your move now, or a stand-in may play for you.",
      "Go to my move",
      kind: :warning,
      duration: 0s,
    ) {
      await on.go_to_move()
    }
  }

  <div class="alert warning row">
    <Countdown key={ends.ms()} ends={ends} is_last={is_last}/>
    if is_last { <strong>"Make your move now."</strong> }
    children()
  </div>
}

// The same, for a player who is on another of the court's screens. `number` is the game in play.
pub view DistantBell(code: Str, number: Int) {
  live sight = Server.games.watch(code, number)

  if @sight is some(sight) and sight.is_late() and sight.bell_ends is some(ends) {
    <BellWarning
      code={code}
      number={number}
      ends={ends}
      is_last={sight.is_last_bell}
      on.go_to_move={router.push("/courts/{code}/games/{number}")}
    >
      <a class="button small end" href="/courts/{code}/games/{number}">"Back to my move"</a>
    </BellWarning>
  }
}

view Countdown(ends: Moment, is_last: Bool) {
  live clock = server_time()
  live seconds = @clock.now.map(now => (ends - now).ms().ceil_div(1_000))
  live bell = if is_last { "The last bell" } else { "The bell" }

  <span role="timer">
    match @seconds {
      none => "{@bell} is ringing."
      some(seconds)
        if seconds > 0 => "{@bell} rings for {seconds.with_noun("more second", "more seconds")}."
      some(_) if is_last => "The last bell has rung."
      some(_) => "Nobody has answered the bell."
    }
  </span>
}

pub view AwayDesk(code: Str, number: Int) {
  <div class="card waiting">
    <Icon name={icons.bot}/>
    <h2>"A stand-in is playing for you"</h2>
    <p>"It moves last in each step. Your notes show what it has done with your letters."</p>
    <button class="primary" on.click={await Server.games.set_away(code, number, false)}>
      "Take my seat back"
    </button>
  </div>
}

pub view StepAwayButton(code: Str, number: Int) {
  <button
    class="small ghost"
    on.click={
      detail = "It will make your moves, and may vote for you, until you come back."
      if await dialog.confirm("Let a stand-in play?", detail: detail, accept: "Let it play") {
        await Server.games.set_away(code, number, true)
      }
    }
  >
    "Step away"
  </button>
}
