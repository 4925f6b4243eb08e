// Reads times as suppliers write them. written_times.go answers the port, with Go's time.Parse.
//
// The answer says only what the text says. It's never an instant, since only the airport's clock
// can tell which instant a local time is.

// A clock's reading, in minutes since it showed 1970-01-01 00:00. It's in the years 0 to 9999.
pub type Wall = Int where -1_036_120_320 <= it < 4_223_371_680

// A clock's reading with no date, in minutes since midnight.
pub type TimeOfDay = Int where 0 <= it < 1440

// Minutes ahead of universal time. It's less than a day either way.
pub type Offset = Int where -1440 < it < 1440

pub data Written {
  wall: Wall,
  offset: Offset? = none,
  abbreviation: Text? = none,  // In capitals. UTC and GMT count as offsets instead.
}

pub type Flaw = unknown_layout | has_seconds | wrong_weekday | two_offsets

// A clock alone will only do for an arrival, so only there are its seconds the flaw.
pub type Reading = time(Written) | clock(TimeOfDay) | clock_with_seconds | flawed(Flaw)

pub port GoTime {
  parse(texts: [Text]) readonly -> List<Reading>
    guarded claim result.size == texts.size
}
