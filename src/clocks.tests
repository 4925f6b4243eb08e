import ./helpers { minutes }

fn new_york() -> List<Period> {
  spring = minutes("2027-03-14 07:00")
  fall = minutes("2027-11-07 06:00")
  [
    Period { offset: -300, abbreviation: "EST", from: minutes("2026-11-01 06:00"), until: spring },
    Period { offset: -240, abbreviation: "EDT", from: spring, until: fall },
    Period { offset: -300, abbreviation: "EST", from: fall, until: minutes("2028-03-12 07:00") },
  ]
}

fn offset_at(wall: Str, offset: Offset? = none, abbreviation: Text? = none) -> Int {
  resolve(new_york(), Written { wall: minutes(wall), offset, abbreviation }).offset
}

test "a time with no zone gets the offset that's in force" {
  expect offset_at("2027-03-14 01:59") == -300
  expect offset_at("2027-03-14 03:00") == -240
  expect offset_at("2027-11-07 00:59") == -240
  expect offset_at("2027-11-07 02:00") == -300
}

test "the hour that spring skips is refused" {
  expect offset_at(each("2027-03-14 02:00", "2027-03-14 02:59")) fails :skipped
  expect offset_at("2027-03-14 02:30", abbreviation: each("EST", "EDT")) fails :skipped
}

test "the hour that fall repeats needs its zone" {
  wall = each("2027-11-07 01:00", "2027-11-07 01:59")
  expect offset_at(wall) fails :repeated
  expect offset_at(wall, abbreviation: "EDT") == -240
  expect offset_at(wall, abbreviation: "EST") == -300
  expect offset_at(wall, offset: -300) == -300
}

test "a zone that the table doesn't confirm is refused" {
  wall = "2027-07-01 12:00"
  expect offset_at(wall, abbreviation: each("EST", "XYZ")) fails :wrong_zone(_)
  expect offset_at(wall, offset: each(0, -300)) fails :wrong_zone(_)
  expect offset_at(wall, offset: -240, abbreviation: "EST") fails :wrong_zone(_)
  expect offset_at(wall, offset: -300, abbreviation: "EDT") fails :wrong_zone(_)
  expect offset_at(wall, offset: -240, abbreviation: "EDT") == -240
}

test "one abbreviation means different offsets at different airports" {
  offset = each(330, 60, 120)  // India, Ireland and Israel
  clock = [Period { offset, abbreviation: "IST" }]
  expect resolve(clock, Written { wall: 0, abbreviation: "IST" }).instant() == -offset
}

test "a time outside the table is refused" {
  expect offset_at(each("2026-10-01 12:00", "9999-12-31 23:59")) fails :not_in_table
  expect resolve([Period { offset: 0, from: 1 }], Written { wall: 0 }) fails :not_in_table
  expect resolve([], Written { wall: 0 }) fails :not_in_table
}

expect offset_text(-210) == "-03:30"
expect offset_text(-30) == "-00:30"
expect offset_text(0) == "+00:00"
