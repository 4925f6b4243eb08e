// These tests call the real Go code.
import time
import ./helpers

fn read(text: Str) -> Reading { GoTime.parse([text])[0] }

const wall = 30_078_425  // 2027-03-10 19:05

test "every layout gives the same clock reading" {
  text = each(
    "2027-03-10T19:05",
    "2027-03-10 19:05:00",
    "2027-03-10t19:05:00.000",
    "  2027/03/10   7:05 pm ",
    "10 Mar 2027 7:05:00PM",
    "Wed, 10 March 2027, 19:05",
    "10-mar-2027 19:05",
    "10MAR2027 19:05",
    "Mar 10, 2027, 07:05 PM",
    "wed March 10 2027 19:05",
  )
  expect read(text) == :time(Written { wall })
}

test "an offset is reported, and doesn't move the clock" {
  (zone, offset) = each(
    ("Z", 0),
    (" UTC", 0),
    (" +0000 gmt", 0),
    ("-05:00", -300),
    (" +0545", 345),
    (" +04", 240),
    (" GMT+3", 180),
    (" UTC-3:30", -210),
    ("-23:59", -1439),
  )
  expect read("2027-03-10T19:05:00{zone}") == :time(Written { wall, offset })
}

test "an abbreviation never becomes universal time" {
  name = each("EST", "IST", "XYZ", "ChST", "MESZ", "AMT", "PMST")
  expect read("2027-03-10 19:05 {name}")
    == :time(Written { wall, abbreviation: name.upper_ascii() })
}

test "an offset and an abbreviation are both reported" {
  expect read("2027-03-10 7:05 PM -0500 {each("EST", "(EST)")}")
    == :time(Written { wall, offset: -300, abbreviation: "EST" })
}

test "12 AM is midnight and 12 PM is noon" {
  expect read("1970-01-01 12:00 AM") == :time(Written { wall: 0 })
  expect read("1970-01-01 12:00 PM") == :time(Written { wall: 720 })
}

test "what would take a guess isn't read" {
  text = each(
    "",
    "2027-03-10",
    "03/10/2027 19:05",
    "10 Mar 27 19:05",
    "2027-02-29 19:05",
    "2027-03-10 24:00",
    "2027-03-10 19:05 PM",
    "2027-03-10 0:30 PM",
    "2027-03-10 00:30:00 PM",
    "2027-03-10 19:05 -04:60",
    "2027-03-10 19:05 -24:60",
    "2027-03-10 19:05 +25:00",
    "2027-03-10 19:05 +:",
    "2027-03-10 19:05+1:",
    "2027-03-10 19:05 EST-5",
  )
  expect read(text) == :flawed(:unknown_layout)
}

expect read("2027-03-10 19:05:30") == :flawed(:has_seconds)
expect read("2027-03-10 19:05:00.5") == :flawed(:has_seconds)
expect read("2027-03-10 19:05:00.0000000001") == :flawed(:has_seconds)
expect read("Thu, 10 Mar 2027 19:05") == :flawed(:wrong_weekday)
expect read("2027-03-10 19:05 +0200 UTC") == :flawed(:two_offsets)

test "a time with several faults gets the first, in the order of read's cases" {
  (text, flaw) = each<(Str, Flaw)>(
    ("Thu, 2027-02-30 19:05:30 +0200 UTC", :unknown_layout),
    ("Thu, 2027-03-10 19:05:30+2 UTC", :unknown_layout),
    ("Thu, 2027-03-10 19:05:30 +0200 +03 UTC", :unknown_layout),
    ("Thu, 2027-03-10 19:05:30 +2500 UTC", :has_seconds),
    ("Thu, 2027-03-10 19:05 +2500 UTC", :wrong_weekday),
    ("Thu, 2027-03-10 19:05 +0200 UTC", :wrong_weekday),
    ("Wed, 2027-03-10 19:05 +2500 UTC", :unknown_layout),
    ("Wed, 2027-03-10 19:05 +0200 UTC", :two_offsets),
  )
  expect read(text) == :flawed(flaw)
}

test "a clock alone is read in every layout" {
  text = each("19:05", "19:05:00", "19:05:00.000", "7:05 PM", " 07:05pm ", "7:05:00\u{a0} PM")
  expect read(text) == :clock(19 * 60 + 5)
}

test "a clock without a date isn't read with anything else" {
  text = each(
    "19:05 GMT",
    "19:05Z",
    "19:05+1",
    "19:05 -05:00",
    "7:05 PM EST",
    "19:05:30 GMT",
    "19:05:00,0",
    "19: 05",
    "T19:05",
    "Wed 19:05",
    "1905",
    "7 PM",
    "24:00:30",
  )
  expect read(text) == :flawed(:unknown_layout)
}

expect read(each("19:05:30", "7:05:01 PM", "19:05:00.0000000001")) == :clock_with_seconds

// time.Parse lets some numbers run past their range, so these tests try every one.

// Expects each text to be read as the time beside it, or to be refused if that's none.
fn expect_readings(cases: [(Text, Written?)]) {
  for at, reading in GoTime.parse(cases.map(((text, _)) => text)) {
    (text, meant) = cases[at]
    expected: Reading = if meant is some(time) { :time(time) } else { :flawed(:unknown_layout) }
    expect (text, reading) == (text, expected)
  }
}

table hour_of_day(half: Str, hour: Int) -> Int? {
  ""    | 0..=23 => hour
  " AM" | 0..=11 => hour
  " AM" | 12     => 0
  " PM" | 1..=11 => hour + 12
  " PM" | 12     => 12
  _     | _      => none
}

test "a clock is read only if its hour and minute are in range" {
  (half, width, seconds) = (each("", " AM", " PM"), each(1, 2), each("", ":00"))
  var cases = List<(Text, Written?)>()
  for hour in 0..100 {
    for minute in 0..100 {
      meant = if minute < 60 { hour_of_day(half, hour) } else { none }
      cases.push(
        (
          "1970-01-01 {hour.zero_pad(width)}:{minute.zero_pad(2)}{seconds}{half}",
          meant.map(hours => Written { wall: hours * 60 + minute }),
        )
      )
    }
  }

  expect_readings(cases)
}

test "a clock alone is read only if its hour and minute are in range" {
  (half, width, seconds) = (each("", " AM", " PM"), each(1, 2), each("", ":00"))
  texts = List.filled_by(
    10_000,
    at => "{(at / 100).zero_pad(width)}:{(at % 100).zero_pad(2)}{seconds}{half}",
  )
  for at, reading in GoTime.parse(texts) {
    expected: Reading = if at % 100 < 60 and hour_of_day(half, at / 100) is some(hour) {
      :clock(hour * 60 + at % 100)
    } else {
      :flawed(:unknown_layout)
    }

    expect (texts[at], reading) == (texts[at], expected)
  }
}

test "an offset is read only if its hours and minutes are in range" {
  (sign, direction) = each(("+", 1), ("-", -1), ("GMT-", -1))
  (width, colon) = each((2, ":"), (2, ""), (1, ":"))
  var cases = List<(Text, Written?)>()
  for hours in 0..100 {
    for minutes in 0..100 {
      text = "2027-03-10 19:05 {sign}{hours.zero_pad(width)}{colon}{minutes.zero_pad(2)}"
      offset = direction * (hours * 60 + minutes)
      cases.push((text, if hours < 24 and minutes < 60 { Written { wall, offset } } else { none }))
    }
  }

  expect_readings(cases)
}

test "a time with a day marker is never read, whatever is before and after the marker" {
  date = each("2027-03-10T", "Wed, 10 Mar 2027 ", "Thu, 10 Mar 2027 ", "")
  clock = each("19:05", "7:05 PM", "19:05:00", "19:05:00.000", "19:05:30")
  var cases = List<(Text, Written?)>()
  for before in ["", " ", "\u{a0}", "Z", " UT", " GMT ", " BST", "+01:00", " +0100 "] {
    for after in ["", " ", "Z", " UTC", "BST", " (BST)", " day", " +01", " (+01)"] {
      for marker in ["+", "-"].flat_map(sign => List.filled_by(10, days => "{sign}{days}")) {
        cases.push(("{date}{clock}{before}{marker}{after}", none))
      }
    }
  }

  expect_readings(cases)
}

test "an offset of one digit is read if it can't be a day marker" {
  (sign, direction) = each(("+", 1), ("-", -1))
  var cases = List<(Text, Written?)>()
  for layout in ["GMT<s><h>", " gmt<s><h>", " UTC<s><h>", "<s>0<h>", "<s><h>:00"] {
    for hours in 0..10 {
      zone = layout.replace("<s>", sign).replace("<h>", "{hours}")
      cases.push(("2027-03-10 19:05{zone}", Written { wall, offset: direction * hours * 60 }))
    }
  }

  expect_readings(cases)
}

// Writes an offset as in "+0545", or as tzdata abbreviates it, which leaves out minutes of 00.
fn digits_of(offset: Int, is_abbreviated: Bool = false) -> Text {
  hours = "{if offset < 0 { "-" } else { "+" }}{(offset.abs() / 60).zero_pad(2)}"
  if is_abbreviated and offset % 60 == 0 { hours } else { hours + (offset.abs() % 60).zero_pad(2) }
}

test "a number after an offset is read exactly when it gives that offset, in every zone" {
  (open, close) = each(("", ""), ("(", ")"))
  is_abbreviated = each(true, false)
  offsets = List.filled_by(26 * 4 + 1, quarter => quarter * 15 - 12 * 60)
  var cases = List<(Text, Written?)>()
  for offset in offsets {
    for other in offsets {
      zone = "{digits_of(offset)} {open}{digits_of(other, is_abbreviated)}{close}"
      meant = if other == offset { Written { wall, offset } } else { none }
      cases.push(("2027-03-10 19:05:00 {zone}", meant))
    }
  }

  expect_readings(cases)
}

test "a time is read as if a number that repeats its offset weren't there" {
  start = each("2027-03-10T19:05", "Thu, 10 Mar 2027 7:05 PM", "2027-03-10 19:05:30", "19:05")
  offset = each("+04", " +04:00", " +4:00", " GMT+4")
  name = each("", " GST", " (GST)", " UTC")
  expect read("{start}{offset} {each("+04", "(+0400)")}{name}") == read("{start}{offset}{name}")
}

test "any other number after a zone is in no known layout" {
  zone = each(
    "+0400 +4",
    "+0400 +040",
    "+0400 +04:00",
    "+0400 04",
    "+0400+04",
    "+0400(+04)",
    "+0400 (+04",
    "+0400 +04)",
    "+0400 +04 +04",
    "+0400 +05",
    "+0400 +0360",
    "+0360 +04",
    "+2400 +24",
    "(+04)",
    "GST +04",
    "+0400 GST (+04)",
  )
  expect read("2027-03-10 {each("19:05", "19:05:30")} {zone}") == :flawed(:unknown_layout)
}

test "a date is read only if it's in the calendar, in every layout" {
  layout = each(
    "<Y>-<M>-<D>",
    "<Y>/<M>/<D>",
    "<d> <m> <Y>",
    "<d> <month> <Y>",
    "<D>-<m>-<Y>",
    "<D><m><Y>",
    "<m> <d>, <Y>",
    "<month> <d>, <Y>",
    "<m> <D> <Y>",
    "<month> <D> <Y>",
  )
  (year, february) = each((2027, 28), (2028, 29), (2100, 28))
  names = "January February March April May June July August September October November December"
  var cases = List<(Text, Written?)>(), midnight = helpers.minutes("{year}-01-01 00:00")
  for at, name in names.words().list() {
    days = [31, february, 31, 30, 31, 30, 31, 31, 30, 31, 30, 31][at]
    for day in 0..=32 {
      date = layout
        .replace("<Y>", "{year}")
        .replace("<M>", (at + 1).zero_pad(2))
        .replace("<m>", name[..3])
        .replace("<month>", name)
        .replace("<D>", day.zero_pad(2))
        .replace("<d>", "{day}")
      meant = Written { wall: midnight + (day - 1) * 1440 }
      cases.push(("{date} 00:00", if 1 <= day <= days { meant } else { none }))
    }

    midnight += days * 1440
  }

  expect_readings(cases)
}

test "Go reads what Stet's calendar writes" (minutes: Wall) {
  written = time.format(Moment.from_seconds(minutes * 60))
  expect read(written) == :time(Written { wall: minutes, offset: 0 })
}

test "any ending gets an answer" (ending: Text) {
  expect GoTime.parse([ending, "2027-03-10 19:05{ending}"]).size == 2
}
