// Who is seated and who is waiting, with the host's buttons for each.
import icons { Icon }
import extra/sortable { Sortable }
import ../../share/ring { max_seats }
import ../../src/court { Courtier }
import ../../src/seating { Hall }

pub view DoorList(code: Str, hall: Hall) {
  <div class="card stack door">
    <h2>"At the door"</h2>
    <ul class="list">
      for guest in hall.door {
        <li>
          <div><bdi>{guest.name}</bdi></div>
          if hall.is_host {
            <button
              class="small ghost"
              aria-label="Turn {guest.name} away"
              on.click={await Server.seating.dismiss(code, guest.id)}
            >
              "Turn away"
            </button>
            <button
              class="small primary"
              disabled={hall.game_in_play is not none}
              aria-label="Seat {guest.name}"
              on.click={await Server.seating.let_in(code, guest.id)}
            >
              "Seat"
            </button>
          }
        </li>
      }
    </ul>
  </div>
}

pub view SeatList(code: Str, hall: Hall) {
  live may_arrange = hall.is_host and hall.game_in_play is none

  <div class="card stack seats">
    <hgroup>
      <h2>"Seats"</h2>
      <p>
        if @may_arrange { "Clockwise. Drag to choose who sits by whom." } else { "Clockwise." }
      </p>
    </hgroup>
    if @may_arrange {
      <SeatSorter code={code} hall={hall}/>
      <div class="row">
        <button
          disabled={hall.seats.size >= max_seats}
          on.click={await Server.seating.add_automaton(code)}
        >
          <Icon name={icons.bot}/>"Add an automaton"
        </button>
        <small class="muted">
          "It fills a seat, and may be the forger"
          if hall.plays_with_accomplice { " or the accomplice." } else { "." }
        </small>
      </div>
    } else {
      <ul class="list">
        for courtier in hall.seats { <li><SeatName courtier={courtier} hall={hall}/></li> }
      </ul>
    }
  </div>
}

view SeatSorter(code: Str, hall: Hall) {
  // A row stays where it was dropped while the move is being saved.
  live seats = {
    var shown = copy hall.seats
    for call in Server.seating.move_seat.pending {
      place = shown.find_where(courtier => courtier.id == call.args.id) else continue
      moved = shown.remove(place)
      shown.insert(shown.find_where(it => call.args.before_id == it.id) else shown.size, moved)
    }

    shown
  }

  <Sortable
    items={@seats}
    id={courtier => courtier.id}
    name={courtier => courtier.name}
    label="Seats"
    on.move={Server.seating.move_seat(code, value.id, value.before)}
  >
    view row(courtier) {
      <SeatName courtier={courtier} hall={hall}/>
      if courtier.id != hall.host_id {
        <button
          class="icon small ghost"
          aria-label="Remove {courtier.name}"
          on.click={await Server.seating.dismiss(code, courtier.id)}
        >
          <Icon name={icons.x}/>
        </button>
      }
    }
  </Sortable>
}

view SeatName(courtier: Courtier, hall: Hall) {
  <div class="row seat-name">
    <bdi>{courtier.name}</bdi>
    if courtier.is_automaton { <span class="badge">"Automaton"</span> }
    if courtier.id == hall.host_id { <span class="badge">"Host"</span> }
  </div>
}
