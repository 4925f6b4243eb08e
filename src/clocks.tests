import ./helpers { minutes }

fn new_york() -> List<Period> {
  spring = minutes("2027-03-14 07:00")
  fall = minutes("2027-11-07 06:00")
  [
    Period { offset: -300, abbreviation: "EST", from: minutes("2026-11-01 06:00"), until: spring },
    Period { offset: -240, abbreviation: "EDT", from: spring, until: fall },
    Period { offset: -300, abbreviation: "EST", from: fall, until: minutes("2028-03-12 07:00") },
  ]
}

fn offset_at(wall: Str, offset: Offset? = none, abbreviation: Text? = none) -> Int {
  resolve(new_york(), Written { wall: minutes(wall), offset, abbreviation }).offset
}

test "a time with no zone gets the offset that's in force" {
  expect offset_at("2027-03-14 01:59") == -300
  expect offset_at("2027-03-14 03:00") == -240
  expect offset_at("2027-11-07 00:59") == -240
  expect offset_at("2027-11-07 02:00") == -300
}

test "the hour that spring skips is refused" {
  expect offset_at(each("2027-03-14 02:00", "2027-03-14 02:59")) fails :skipped
  expect offset_at("2027-03-14 02:30", abbreviation: each("EST", "EDT")) fails :skipped
}

test "the hour that fall repeats needs its zone" {
  wall = each("2027-11-07 01:00", "2027-11-07 01:59")
  expect offset_at(wall) fails :repeated
  expect offset_at(wall, abbreviation: "EDT") == -240
  expect offset_at(wall, abbreviation: "EST") == -300
  expect offset_at(wall, offset: -300) == -300
}

test "a zone that the table doesn't confirm is refused" {
  wall = "2027-07-01 12:00"
  expect offset_at(wall, abbreviation: each("EST", "XYZ")) fails :wrong_zone(_)
  expect offset_at(wall, offset: each(0, -300)) fails :wrong_zone(_)
  expect offset_at(wall, offset: -240, abbreviation: "EST") fails :wrong_zone(_)
  expect offset_at(wall, offset: -300, abbreviation: "EDT") fails :wrong_zone(_)
  expect offset_at(wall, offset: -240, abbreviation: "EDT") == -240
}

test "one abbreviation means different offsets at different airports" {
  offset = each(330, 60, 120)  // India, Ireland and Israel
  clock = [Period { offset, abbreviation: "IST" }]
  expect resolve(clock, Written { wall: 0, abbreviation: "IST" }).instant() == -offset
}

test "a time outside the table is refused" {
  expect offset_at(each("2026-10-01 12:00", "9999-12-31 23:59")) fails :not_in_table
  expect resolve([Period { offset: 0, from: 1 }], Written { wall: 0 }) fails :not_in_table
  expect resolve([], Written { wall: 0 }) fails :not_in_table
}

// When a flight that leaves at this universal time lands, if its arrival is a clock such as
// "06:30".
fn landing(leaves: Str, shown: Str, clock: [Period]) -> LocalTime {
  resolve_after(clock, minutes(leaves), minutes("1970-01-01 {shown}"))
}

fn local(wall: Str, offset: Offset) -> LocalTime { LocalTime { wall: minutes(wall), offset } }

test "a clock alone is its first showing, strictly after leaving" {
  (leaves, lands) = each(
    ("2027-03-10 16:59", "2027-03-10 12:00"),
    ("2027-03-10 17:00", "2027-03-11 12:00"),
    ("2027-03-10 17:01", "2027-03-11 12:00"),
  )
  expect landing(leaves, "12:00", new_york()) == local(lands, -300)
}

test "a clock alone gets the offset that's in force on landing" {
  (leaves, lands, offset) = each(
    ("2027-03-14 01:00", "2027-03-14 01:59", -300),
    ("2027-03-14 01:00", "2027-03-14 03:00", -240),
    ("2027-03-13 17:30", "2027-03-14 12:00", -240),
    ("2027-11-07 01:00", "2027-11-07 00:59", -240),
    ("2027-11-07 01:00", "2027-11-07 02:00", -300),
    ("2027-11-06 16:00", "2027-11-07 12:00", -300),
  )
  expect landing(leaves, lands[11..], new_york()) == local(lands, offset)
}

test "a clock alone that's skipped in flight is refused, and isn't put off for a day" {
  shown = each("02:00", "02:59")
  expect landing(each("2027-03-14 01:00", "2027-03-14 06:59"), shown, new_york()) fails :skipped
  expect landing("2027-03-14 07:00", shown, new_york()) == local("2027-03-15 {shown}", -240)
}

test "a clock alone that's repeated is refused, unless only one showing is after leaving" {
  expect landing("2027-11-07 01:00", each("01:00", "01:59"), new_york()) fails :repeated
  expect landing("2027-11-07 05:29", "01:30", new_york()) fails :repeated
  expect landing(each("2027-11-07 05:30", "2027-11-07 06:29"), "01:30", new_york())
    == local("2027-11-07 01:30", -300)
  expect landing("2027-11-07 06:30", "01:30", new_york()) == local("2027-11-08 01:30", -300)
}

test "a clock alone is refused unless the table covers the whole flight" {
  leaves = each("2026-10-01 12:00", "2026-11-01 05:59", "2028-03-12 06:00", "2029-01-01 00:00")
  expect landing(leaves, "12:00", new_york()) fails :not_in_table
  expect landing("2026-11-01 06:00", "12:00", new_york()) == local("2026-11-01 12:00", -300)

  no_summer = [new_york()[0], new_york()[2]]
  expect landing("2027-03-14 06:00", "12:00", no_summer) fails :not_in_table
  expect landing("2027-03-14 06:00", "12:00", []) fails :not_in_table
}

test "a clock alone can't leave the calendar" {
  honolulu = [Period { offset: -600 }]
  expect landing("0000-01-01 00:00", "23:59", honolulu) fails :not_in_table
  expect landing("0000-01-01 00:00", "00:00", honolulu) == local("0000-01-01 00:00", -600)
  expect landing("9999-12-31 23:59", "23:59", honolulu) == local("9999-12-31 23:59", -600)
  expect landing("9999-12-31 23:59", "00:00", honolulu) fails :not_in_table
}

// A slow model, which watches the clock a minute at a time.

type Watched = lands(LocalTime) | doubted(Doubt)

fn wall_at(clock: [Period], instant: Int) -> Int? {
  period = try clock.first_where(period => {
    (period.from else instant) <= instant < (period.until else (instant + 1))
  })

  instant + period.offset
}

fn watch(clock: [Period], leaves: Int, time_of_day: Int) -> Watched {
  var now = leaves
  loop {
    before = wall_at(clock, now) else return :doubted(:not_in_table)
    now += 1
    wall = wall_at(clock, now) else return :doubted(:not_in_table)
    for passed in before + 1..wall {
      if passed.floor_mod(1440) == time_of_day { return :doubted(:skipped) }
    }

    if wall.floor_mod(1440) != time_of_day { continue }
    for later in now + 1..now + 2880 {
      if wall_at(clock, later) == wall { return :doubted(:repeated) }
    }

    return :lands(LocalTime { wall, offset: wall - now })
  }
}

// The times are whole hours or a minute off, so that they often meet a period's end.
type Hours = Int where -23 <= it <= 23
type Nudge = Int where -1 <= it <= 1

data Stretch { hours: Hours, offset: Hours, is_missing: Bool }

test "a clock alone agrees with watching any clock, however wildly it changes" (
  stretches: [Stretch; 4],
  last_offset: Hours,
  leaves: (Hours, Nudge),
  shown: (Hours, Nudge),
) {
  var clock = List<Period>(), from = -12 * 60
  for Stretch { hours, offset, is_missing } in stretches {
    until = from + (hours.abs() + 1) * 60
    if not (is_missing and hours < 0) { clock.push(Period { offset: offset * 60, from, until }) }
    from = until
  }

  clock.push(Period { offset: last_offset * 60, from })
  (instant, time_of_day) =
    ((leaves.0 + 10) * 60 + leaves.1, (shown.0 * 60 + shown.1).floor_mod(1440))
  found: Watched = :lands(resolve_after(clock, instant, time_of_day)) catch doubt {
    :doubted(doubt)
  }

  expect found == watch(clock, instant, time_of_day)
}

expect offset_text(-210) == "-03:30"
expect offset_text(-30) == "-00:30"
expect offset_text(0) == "+00:00"
