// These tests call the real Go code.
import time

fn read(text: Str) -> Reading { GoTime.parse([text])[0] }

const wall = 30_078_425  // 2027-03-10 19:05

test "every layout gives the same clock reading" {
  text = each(
    "2027-03-10T19:05",
    "2027-03-10 19:05:00",
    "2027-03-10t19:05:00.000",
    "  2027/03/10   7:05 pm ",
    "10 Mar 2027 7:05:00PM",
    "Wed, 10 March 2027, 19:05",
    "10-mar-2027 19:05",
    "10MAR2027 19:05",
    "Mar 10, 2027, 07:05 PM",
    "wed March 10 2027 19:05",
  )
  expect read(text) == :time(Written { wall })
}

test "an offset is reported, and doesn't move the clock" {
  (zone, offset) = each(
    ("Z", 0),
    (" UTC", 0),
    (" +0000 gmt", 0),
    ("-05:00", -300),
    (" +0545", 345),
    (" +04", 240),
    (" GMT+3", 180),
    (" UTC-3:30", -210),
    ("-24:60", -1500),
  )
  expect read("2027-03-10T19:05:00{zone}") == :time(Written { wall, offset })
}

test "an abbreviation never becomes universal time" {
  name = each("EST", "IST", "XYZ", "ChST", "MESZ", "AMT", "PMST")
  expect read("2027-03-10 19:05 {name}")
    == :time(Written { wall, abbreviation: name.upper_ascii() })
}

test "an offset and an abbreviation are both reported" {
  expect read("2027-03-10 7:05 PM -0500 {each("EST", "(EST)")}")
    == :time(Written { wall, offset: -300, abbreviation: "EST" })
}

test "12 AM is midnight and 12 PM is noon" {
  expect read("1970-01-01 12:00 AM") == :time(Written { wall: 0 })
  expect read("1970-01-01 12:00 PM") == :time(Written { wall: 720 })
}

test "what would take a guess isn't read" {
  text = each(
    "",
    "19:05",
    "2027-03-10",
    "03/10/2027 19:05",
    "10 Mar 27 19:05",
    "2027-02-29 19:05",
    "2027-03-10 24:00",
    "2027-03-10 19:05 PM",
    "2027-03-10 19:05 +25:00",
    "2027-03-10 19:05 +:",
    "2027-03-10 19:05 EST-5",
  )
  expect read(text) == :flawed(:unknown_layout)
}

expect read("2027-03-10 19:05:30") == :flawed(:has_seconds)
expect read("2027-03-10 19:05:00.5") == :flawed(:has_seconds)
expect read("Thu, 10 Mar 2027 19:05") == :flawed(:wrong_weekday)
expect read("2027-03-10 19:05 +0200 UTC") == :flawed(:two_offsets)

test "Go reads what Stet's calendar writes" (minutes: Wall) {
  written = time.format(Moment.from_seconds(minutes * 60))
  expect read(written) == :time(Written { wall: minutes, offset: 0 })
}

test "any ending gets an answer" (ending: Text) {
  expect GoTime.parse([ending, "2027-03-10 19:05{ending}"]).size == 2
}
