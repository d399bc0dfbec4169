// A release of birds from one place at one time, as it's stored. It's either one loft's training
// flight or the club's race.
import ./landmark { Landmark }
import ./ranking { Meters, Milliseconds }
import ./wind { Wind }

pub const max_entries_per_loft = 10

pub type Kind = training(owner: Text) | race

// Until it's flown, its birds are those whose bookings name it.
pub data Release { kind: Kind, site: Landmark, at: Moment, outcome: Outcome? = none }

// This is saved whole at the release, and so holds what hasn't happened yet.
pub data Outcome { wind: Wind, flights: List<Flight> }

// It has its own copy of the names, as a result outlasts its bird and its loft.
pub data Entry { owner: Text, loft_name: Text, bird_id: Text, bird_name: Text, meters: Meters }

// The bird landed `ms` after the release, or gave up then if it isn't clocked.
pub data Flight { entry: Entry, ms: Milliseconds, is_clocked: Bool }
