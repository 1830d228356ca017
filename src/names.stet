const name_bytes = ascii_set_where(c => c is 'a'..='z' | '0'..='9' | '-' | '_')

// The name of a team, a flight or a closure.
pub type Name = Text where 1 <= it.size <= 64 and it.skip(0, name_bytes) == it.size

// A team's name, and its name for the flight.
pub type FlightId = (Name, Name)
