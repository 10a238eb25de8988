// A court is a group of friends who play together. It lasts from one game to the next.
import calls
import ../share/ring { max_seats }

pub type CourtName = Text
  where not it.is_blank() and it.char_count() <= 40, "Enter a name of up to 40 characters."

// A person's `id` is their account's, and an automaton's is its name.
pub data Courtier { key id: Text, name: Text, is_automaton: Bool = false }

// There's one for every seat but the host's.
pub const automaton_names: [Str] = [
  "Brass Owl", "Tin Herald", "Lady Cog", "Sir Sprocket", "Copper Fox", "Iron Abbot", "Dame Ratchet",
  "Pewter Page", "Lord Pendulum",
]

const max_at_door = 20

pub data Court {
  name: CourtName,
  host: Courtier,
  seats: List<Courtier>,      // in clockwise order
  door: List<Courtier> = [],  // those who have knocked, and are waiting for the host
  game_count: Size = 0,       // Games are numbered from 1, so this is also the latest one's number.
  opened_at: Moment,
  plays_with_accomplice: Bool = false,
} where seats.size <= max_seats

pub fn Court.is_seated(self, id: Str) -> Bool { @seats.any(courtier => courtier.id == id) }
pub fn Court.is_at_door(self, id: Str) -> Bool { @door.any(courtier => courtier.id == id) }

// The same court, with this person neither seated nor waiting.
pub fn Court.without(self, id: Str) -> Court {
  // The store's rules use this too, so only these claims would notice if it removed anyone else.
  claim result == Court { ..self, seats: result.seats, door: result.door }
  claim every courtier in @seats { result.seats.has(courtier) == (courtier.id != id) }
  claim every guest in @door { result.door.has(guest) == (guest.id != id) }

  // It adds nobody, and keeps the others in their order.
  claim result.seats == @seats.filter(it => it.id != id)
  claim result.door == @door.filter(it => it.id != id)

  Court {
    ..self,
    seats: @seats.filter(courtier => courtier.id != id),
    door: @door.filter(courtier => courtier.id != id),
  }
}

pub fn Court.knock(edit self, guest: Courtier) {
  if @is_seated(guest.id) or @is_at_door(guest.id) { return }
  if @door.size >= max_at_door {
    fail calls.invalid("Too many people are waiting at this door.")
  }

  @door.push(guest)
}

pub fn Court.let_in(edit self, id: Str) {
  if @is_seated(id) { return }
  place = @door.find_where(guest => guest.id == id)
    else fail calls.invalid("They're no longer at the door.")
  @check_room()
  @seats.push(@door.remove(place))
}

pub fn Court.add_automaton(edit self) {
  @check_room()
  name =
    automaton_names.first_where(it => not @is_seated(it)) else panic("there's one for each seat")
  @seats.push(Courtier { id: name, name, is_automaton: true })
}

fn Court.check_room(self) {
  if @seats.size >= max_seats { fail calls.invalid("The ring has only {max_seats} seats.") }
}

// Puts a courtier just before another, or else last.
pub fn Court.move_seat(edit self, id: Str, before_id: Str?) {
  place = @seats.find_where(courtier => courtier.id == id)
    else fail calls.invalid("They've left the court.")
  moved = @seats.remove(place)
  @seats.insert(@seats.find_where(courtier => before_id == courtier.id) else @seats.size, moved)
}
