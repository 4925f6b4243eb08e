// What several modules' tests share.
import time
import ./airports { Airports }
import ./clocks
import ./trips { Event, Flight }
import ./written_times { Written }

pub const table_json: Str = embed "../examples/airports.json"

pub fn sample_airports() -> Airports {
  airports.read(table_json) catch e { panic("the sample table is bad: {e.message}") }
}

// Turns "2027-03-10 19:05" into minutes since 1970.
pub fn minutes(text: Str) -> Int {
  moment = time.parse("{text.replace(" ", "T")}:00Z") else panic("a test has a bad time")
  moment.seconds() / 60
}

// Reads an event such as "LHR 03-10 19:05", in 2027.
fn event(text: Str) -> Event {
  known = sample_airports()
  airport = known.by_code.get(text[..3]) else panic("a test has an unknown airport")
  written = Written { wall: minutes("2027-{text[4..]}") }
  local = clocks.resolve(airport.clock, written) catch _ { panic("a test has a doubtful time") }
  Event { airport, time: local }
}

pub fn flight(departure: Str, arrival: Str, number: Str = "XX1") -> Flight {
  Flight { number, departure: event(departure), arrival: event(arrival) }
}
