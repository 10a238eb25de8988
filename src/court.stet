// A court is a group of friends who play together. It lasts from one game to the next.
import ../share/ring { max_seats }

pub type CourtName = Text
  where not it.is_blank() and it.char_count() <= 40, "Enter a name of up to 40 characters."

// `id` is their account's.
pub data Courtier { key id: Text, name: Text }

// `seats` is in clockwise order.
pub data Court { name: CourtName, host: Courtier, seats: List<Courtier>, opened_at: Moment }
  where seats.size <= max_seats

pub fn Court.is_seated(self, id: Str) -> Bool { @seats.any(courtier => courtier.id == id) }
