// What several modules' tests share.
import time
import ./airports { Airports }

pub const table_json: Str = embed "../examples/airports.json"

pub fn sample_airports() -> Airports {
  airports.read(table_json) catch e { panic("the sample table is bad: {e.message}") }
}

// Turns "2027-03-10 19:05" into minutes since 1970.
pub fn minutes(text: Str) -> Int {
  moment = time.parse("{text.replace(" ", "T")}:00Z") else panic("a test has a bad time")
  moment.seconds() / 60
}
