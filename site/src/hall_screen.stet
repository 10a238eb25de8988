// A court between games. Those who aren't seated get only its door.
import browser
import icons { Icon }
import router
import widgets/dialog
import widgets/toasts
import ../../share/ring { max_seats }
import ../../src/courts
import ../../src/seating { Hall, Visit }
import ./layout { Seal, Shell }
import ./ring_drawing { Ring }
import ./seating_lists { DoorList, SeatList }

view CourtScreen(code: Text) at "/courts/{code}" in Shell {
  live visit = await Server.seating.visit(code)

  <title>{@visit.name}</title>
  if @visit.hall is some(hall) {
    <GreatHall code={code} name={@visit.name} hall={hall}/>
  } else {
    <Door code={code} visit={@visit}/>
  }
}

view Door(code: Str, visit: Visit) {
  <main class="notice">
    <Seal/>
    <h1>{visit.name}</h1>
    if visit.has_knocked {
      <p role="status">"You've knocked. {visit.host_name} will seat you."</p>
      <button on.click={await Server.seating.leave(code)}>"Stop waiting"</button>
    } else {
      <p>"{visit.host_name} is hosting. Knock, and they can give you a seat in the ring."</p>
      <button class="primary" on.click={await Server.seating.knock(code)}>
        "Knock at the door"
      </button>
    }
  </main>
}

view GreatHall(code: Str, name: Str, hall: Hall) {
  live my_seat = hall.seats.find_where(courtier => courtier.id == hall.my_id) else 0

  <main class="flow">
    <header>
      <h1>{name}</h1>
      if hall.is_host { <CloseButton code={code}/> } else { <LeaveButton code={code}/> }
    </header>
    <div class="columns">
      <div class="card stack">
        <Ring names={hall.seats.map(courtier => courtier.name)} my_seat={@my_seat}>
          <strong class="seat-count">{hall.seats.size}</strong>
          <span class="muted">"of {max_seats} seats"</span>
        </Ring>
      </div>
      <div class="stack">
        <Invitation code={code}/>
        if not hall.door.is_empty() { <DoorList code={code} hall={hall}/> }
        <SeatList code={code} hall={hall}/>
      </div>
    </div>
  </main>
}

view Invitation(code: Str) {
  action copy_link() {
    skip if running

    if await Clipboard.write("{window.origin}/courts/{code}") {
      toasts.show("The link is copied.", kind: :success)
    } else {
      toasts.show("This browser wouldn't copy it. Give them the code instead.", kind: :warning)
    }
  }

  <div class="card row">
    <div><p class="muted">"Friends join with this code"</p><p class="court-code">{code}</p></div>
    <button class="end" on.click={copy_link()}><Icon name={icons.link}/>"Copy link"</button>
  </div>
}

view CloseButton(code: Str) {
  <button
    class="ghost"
    on.click={
      detail = "Its games and its talk will be gone for everyone."
      if await dialog.confirm(
        "Close this court?",
        detail: detail,
        accept: "Close it",
        is_destructive: true,
      ) {
        await Server.courts.close(code)
        router.replace("/")
      }
    }
  >
    "Close the court"
  </button>
}

view LeaveButton(code: Str) {
  <button
    class="ghost"
    on.click={
      if await dialog.confirm("Give up your seat?", accept: "Leave") {
        await Server.seating.leave(code)
        router.replace("/")
      }
    }
  >
    "Leave the court"
  </button>
}
