import ./helpers { minutes, table_json }

test "the sample table is read" {
  airports = read(table_json)
  heathrow = airports.by_code.get("LHR") else panic("it's in the table")
  expect (heathrow.code, heathrow.city, heathrow.min_connection) == ("LHR", "LON", 75)
  expect heathrow.transfers == Map.of_pairs([("LGW", 180)])
  expect heathrow.position == Position { latitude: 51.47, longitude: -0.45 }
  expect heathrow.clock[1] == Period {
    offset: 60,
    abbreviation: "BST",
    from: minutes("2027-03-28 01:00"),
    until: minutes("2027-10-31 01:00"),
  }

  delhi = airports.by_code.get("DEL") else panic("it's in the table")
  expect (delhi.city, delhi.clock) == ("DEL", [Period { offset: 330, abbreviation: "IST" }])
}

test "every offset under a day reads back" (offset: Offset) {
  expect parse_offset(clocks.offset_text(offset)) == offset
}

expect parse_offset(each("", "5", "05:00", " 05:00", "+5:00", "+05:60", "+-5:00", "+é:00")) is none
expect parse_offset(each("+24:00", "-24:00", "+24:59", "-25:00", "+99:00")) is none

fn complaint(source: Str) -> Text {
  _ = read(source) catch e { return e.message }
  "none"
}

fn clock_complaint(periods: Str) -> Text {
  complaint(`{"AAA": {"min_connection": 0, "clock": [` + periods + "]}}")
}

test "a clock has one offset at a time, and its periods may come in any order" {
  early = `{"offset": "+01:00", "until": "2027-01-01T00:00:00Z"}`
  late = `{"offset": "+02:00", "from": "2027-01-01T00:00:00Z"}`
  overlap = "AAA: two periods of its clock overlap"
  expect clock_complaint("{late}, {early}") == "none"
  expect clock_complaint("{early.replace("00:00Z", "01:00Z")}, {late}") == overlap
  expect clock_complaint("{late}, {late}") == overlap
  expect clock_complaint("{early}, {early}") == overlap
  expect clock_complaint("") == "AAA: its clock has no periods"
}

test "a bad period is refused" {
  expect clock_complaint(`{"offset": "EST"}`) == `AAA: "EST" isn't an offset like -05:00`
  expect clock_complaint(`{"offset": "+01:00", "from": "2027-01-01T00:00:01Z"}`)
    == "AAA: 2027-01-01T00:00:01.000Z isn't on a whole minute"
  expect clock_complaint(
    `{"offset": "+01:00", "from": "2027-01-01T00:00:00Z", "until": "2027-01-01T00:00:00Z"}`
  ) == "AAA: a period of its clock doesn't end after it begins"
}

test "a slip in the table is refused, since it could hide a minimum" {
  (before, after, expected) = each(
    (`"min_connection": 45,`, "", "DUB.min_connection: is needed"),
    (`: 45`, ": -45", "DUB.min_connection: must be at least 0"),
    (`"transfers"`, `"transfer"`, "JFK.transfer: "),
    (`"DXB": {`, `"DUB": {`, "twice"),
    (`"DXB": {`, `"dxb": {`, `"dxb": must be capital letters or digits`),
    (`{"EWR": 200}`, `{"LGA": 200}`, `JFK: "LGA" isn't another airport in the table`),
    (`{"EWR": 200}`, `{"JFK": 200}`, `JFK: "JFK" isn't another airport in the table`),
  )
  expect complaint(table_json.replace(before, after)).contains(expected)
}

test "each of the sample's airports has a position" {
  expect read(table_json).by_code.all((_, airport) => airport.position is not none)
}

fn table_with(position: Str) -> Text {
  `{"AAA": {"min_connection": 0, "clock": [{"offset": "+00:00"}], "position": ` + position + "}}"
}

fn degrees(latitude: Str, longitude: Str) -> Text {
  "\{\"latitude\": {latitude}, \"longitude\": {longitude}}"
}

test "a position may be at either end of its ranges" {
  (latitude, longitude) = (each(-90, 0, 90), each(-180, 0, 180))
  airports = read(table_with(degrees("{latitude}", "{longitude}")))
  expect airports.by_code.get("AAA")?.position
    == Position { latitude: F64(latitude), longitude: F64(longitude) }
}

test "a position past its ranges is refused" {
  expect complaint(table_with(degrees(each("90.000001", "-90.000001"), "0")))
    == "AAA.position.latitude: must be from -90 to 90"
  expect complaint(table_with(degrees("0", each("180.000001", "-180.000001"))))
    == "AAA.position.longitude: must be from -180 to 180"
}

test "a position that isn't two numbers is refused, by its airport's name" {
  bad = each(`"40"`, `"NaN"`, "NaN", "Infinity", "-Infinity", "1e999", "null", "true", "[40]")
  expect complaint(table_with(degrees(bad, "0"))).starts_with("AAA.position.latitude: ")
  expect complaint(table_with(degrees("0", bad))).starts_with("AAA.position.longitude: ")
  expect complaint(table_with(bad)).starts_with("AAA.position: ")
}

test "a position needs both of its fields, once, and has no others" {
  (position, expected) = each(
    (`{"latitude": 1}`, "AAA.position.longitude: is needed"),
    (`{"longitude": 1}`, "AAA.position.latitude: is needed"),
    (`{"latitude": 1, "latitude": 2, "longitude": 1}`, "AAA.position.latitude: appears twice"),
    (`{"latitude": 1, "longitude": 1, "height": 1}`, "AAA.position.height: "),
  )
  expect complaint(table_with(position)).starts_with(expected)
}

test "a table that isn't JSON is refused, even if its positions are good" {
  expect complaint(table_with(degrees("0", each("0,", "0 /* east */")))).starts_with("must be JSON")
}
