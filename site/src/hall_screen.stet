// A court between games. Those who aren't seated get only its door.
import browser
import icons { Icon }
import router
import widgets/dialog
import widgets/toasts
import ../../share/ring { seats_needed }
import ../../src/courts
import ../../src/games
import ../../src/seating { Hall, Visit }
import ./absence_notices { DistantBell }
import ./chronicle_section { ChronicleSection }
import ./layout { Seal, Shell }
import ./ring_drawing { HallRing }
import ./seating_lists { DoorList, SeatList }
import ./talk_panel { TalkPanel }
import ./typed_text { Phrase }
import ../../src/chronicle

view CourtScreen(code: Text) at "/courts/{code}" in Shell {
  live visit = await Server.seating.visit(code)
  live game_in_play = @visit.hall?.game_in_play

  // Someone who comes to the hall during a game has chosen to, so only a new game calls them away.
  var game_on_arrival = @game_in_play
  task go_to_new_game {
    restart on @game_in_play

    if @game_in_play is some(number) and @game_on_arrival != number {
      router.push("/courts/{code}/games/{number}")
    }
  }

  <title>{@visit.name}</title>
  if @visit.hall is some(hall) {
    <GreatHall code={code} name={@visit.name} host_name={@visit.host_name} hall={hall}/>
  } else {
    <Door code={code} visit={@visit}/>
  }
}

view Door(code: Str, visit: Visit) {
  <main class="notice">
    <Seal/>
    <h1><Phrase text={visit.name} names={[copy visit.host_name]}/></h1>
    if visit.has_knocked {
      <p role="status">"You've knocked. " <bdi>{visit.host_name}</bdi> " will seat you."</p>
      <button on.click={await Server.seating.leave(code)}>"Stop waiting"</button>
    } else {
      <p>
        <bdi>{visit.host_name}</bdi> " is hosting. Knock, and they can give you a seat in the ring."
      </p>
      <button class="primary" on.click={await Server.seating.knock(code)}>
        "Knock at the door"
      </button>
    }
  </main>
}

view GreatHall(code: Str, name: Str, host_name: Str, hall: Hall) {
  live my_seat = hall.seats.find_where(courtier => courtier.id == hall.my_id)
    else panic("only someone who is seated is given the hall")
  live names = hall.seats.map(courtier => courtier.name)
  live chronicle = Server.chronicle.read(code)

  <main class="flow">
    <header>
      <h1><Phrase text={name} names={[Text(host_name)]}/></h1>
      if hall.is_host {
        <CloseButton code={code}/>
      } else if hall.game_in_play is none {
        <LeaveButton code={code}/>
      }
    </header>
    if hall.game_in_play is some(number) { <DistantBell code={code} number={number}/> }
    <div class="columns">
      <div class="stack">
        <Invitation code={code}/>
        if not hall.door.is_empty() { <DoorList code={code} hall={hall}/> }
        <SeatList code={code} hall={hall}/>
      </div>
      <div class="stack">
        <div class="card stack">
          <HallRing names={@names} my_seat={@my_seat}/>
          <AccompliceSetting code={code} hall={hall}/>
          <NextGame code={code} hall={hall} host_name={host_name}/>
        </div>
        <TalkPanel code={code} names={@names}/>
      </div>
    </div>
    if @chronicle is some(chronicle) and not chronicle.games.is_empty() {
      <ChronicleSection code={code} chronicle={chronicle}/>
    }
  </main>
}

view AccompliceSetting(code: Str, hall: Hall) {
  live is_on =
    Server.seating.play_with_accomplice.pending_for(code)?.is_on else hall.plays_with_accomplice

  <div class="setting">
    if hall.is_host and hall.game_in_play is none {
      <label>
        <input
          type="checkbox"
          role="switch"
          checked={@is_on}
          on.change={Server.seating.play_with_accomplice(code, checked)}
        />
        "Play with an accomplice"
      </label>
    } else {
      <p>
        "Play with an accomplice "
        <span class="badge" class.primary={@is_on}>
          if @is_on { "On" } else { "Off" }
        </span>
      </p>
    }
    <small class="muted">"A second liar, who wins with the forger."</small>
  </div>
  if @is_on and hall.seats.any(courtier => courtier.is_automaton) {
    <p class="alert warning" role="status">"An accomplice easily fools automata."</p>
  }
}

view NextGame(code: Str, hall: Hall, host_name: Str) {
  live needed = seats_needed(hall.plays_with_accomplice)
  live missing = @needed - hall.seats.size

  <div class="next-game">
    if hall.game_in_play is some(number) {
      <a class="button primary" href="/courts/{code}/games/{number}">"Return to the game"</a>
    } else {
      if hall.is_host {
        <button
          class="primary"
          disabled={@missing > 0}
          on.click={_ = await Server.games.begin(code)}
        >
          "Begin the game"
        </button>
      }
      if @missing > 0 and hall.plays_with_accomplice {
        <p class="muted">
          "A game with an accomplice needs at least {@needed} courtiers, and this court has {hall.seats.size}."
        </p>
      } else if @missing > 0 {
        <p class="muted">"A game needs {@missing.with_noun("more courtier", "more courtiers")}."</p>
      } else if not hall.is_host {
        <p class="muted">"Waiting for " <bdi>{host_name}</bdi> " to begin."</p>
      }
    }
  </div>
}

view Invitation(code: Str) {
  action copy_link() {
    skip if running

    if await Clipboard.write("{window.origin}/courts/{code}") {
      toasts.show("The link is copied.", kind: :success)
    } else {
      toasts.show("This browser wouldn't copy it. Give them the code instead.", kind: :warning)
    }
  }

  <div class="card row">
    <div><p class="muted">"Friends join with this code"</p><p class="court-code">{code}</p></div>
    <button class="end" on.click={copy_link()}><Icon name={icons.link}/>"Copy link"</button>
  </div>
}

view CloseButton(code: Str) {
  <button
    class="ghost"
    on.click={
      detail = "Its games and its talk will be gone for everyone."
      if await dialog.confirm(
        "Close this court?",
        detail: detail,
        accept: "Close it",
        is_destructive: true,
      ) {
        await Server.courts.close(code)
        router.replace("/")
      }
    }
  >
    "Close the court"
  </button>
}

view LeaveButton(code: Str) {
  <button
    class="ghost"
    on.click={
      if await dialog.confirm("Give up your seat?", accept: "Leave") {
        await Server.seating.leave(code)
        router.replace("/")
      }
    }
  >
    "Leave the court"
  </button>
}
