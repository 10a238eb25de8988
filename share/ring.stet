// The ring of seats, and the way that letters go around it.

// A letter passes through four different hands, so a smaller ring couldn't carry one.
pub const min_seats = 4
pub const max_seats = 10
