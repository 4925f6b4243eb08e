// What several modules' tests share.
import time

// Turns "2027-03-10 19:05" into minutes since 1970.
pub fn minutes(text: Str) -> Int {
  moment = time.parse("{text.replace(" ", "T")}:00Z") else panic("a test has a bad time")
  moment.seconds() / 60
}
