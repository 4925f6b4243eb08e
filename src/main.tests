// These tests run the real main and the real Go code, on a simulated machine.
import json
import server/scenarios { CommandResult, run_command, start_command, write_file }
import ./helpers { table_json }

const sample_offers: Str = embed "../examples/offers.json"
const sample_report: Str = embed "../examples/report.txt"

fn with_tool(scene: fn()) {
  scenarios.run(main, autostart: false, files: [("table", table_json), ("none", "[]")], scene)
}

fn expect_report(offers: [Text], expected: Str, airports: Str = table_json) {
  with_tool(() => {
    write_file("table", airports)
    expect run_command("--airports table", input: "[{offers.join(", ")}]")
      == CommandResult { stdout: "{expected}\n" }
  })
}

// Returns the sample table with these entries too.
fn table_with(entries: [Str]) -> Text { "\{{entries.join(", ")}, {table_json[1..]}" }

// Puts a time such as "03-10 18:30" in 2027, and leaves any other as it is.
fn with_year(time: Str) -> Text {
  if time.bytes is [_, _, '-', _, _, ' ', ..] { "2027-{time}" } else { time }
}

fn flight_json(flight: Str) -> Text {
  [number, from, departs, to, arrives] = flight.split_text(" | ").list() else panic("it has five")
  json.object()
    .put("number", number)
    .put("from", from)
    .put("departs", with_year(departs))
    .put("to", to)
    .put("arrives", with_year(arrives))
    .finish()
}

fn flights_json(flights: [Str]) -> Text {
  "[{flights.map(flight => flight_json(flight)).join(", ")}]"
}

// Writes an offer. Each flight is like `ba112` below. The price and any `more` fields are put in
// the JSON as they are, so that a test can write them as a careless supplier would.
fn offer_json(
  price: Str,
  out: [Str],
  back: [Str] = [],
  currency: Str = "USD",
  more: Str = "",
) -> Text {
  var text = "\{\"currency\": \"{currency}\", \"price\": {price}, \"flights\": {flights_json(out)}"
  if not back.is_empty() { text.add(", \"return\": {flights_json(back)}") }
  if not more.is_empty() { text.add(", {more}") }
  text + "}"
}

const ba112 = "BA112 | JFK | 03-10 18:30 | LHR | 03-11 06:30"
const aa100 = "AA100 | JFK | 03-10 18:30 | LHR | 03-11 06:15"
const ba117 = "BA117 | LHR | 03-17 11:00 | JFK | 03-17 15:00"
const ei151 = "EI151 | LHR | 03-17 20:00 | DUB | 03-17 21:20"
const ei105 = "EI105 | DUB | 03-18 08:00 | JFK | 03-18 11:30"
const ei104 = "EI104 | JFK | 03-10 11:00 | DUB | 03-10 22:00"
const ei152 = "EI152 | DUB | 03-11 06:30 | LHR | 03-11 07:55"
const acme_a1 = `"supplier": "Acme", "id": "A1"`

test "the example is printed as text" with scenarios {
  with_tool(() => {
    expect run_command("--airports table", input: sample_offers)
      == CommandResult { stdout: sample_report }
  })
}

test "no offers is no error" with scenarios {
  with_tool(() => {
    expect run_command("--airports table none")
      == CommandResult { stdout: "0 offers: 0 kept, 0 invalid, 0 merged, 0 beaten\n" }
  })
}

test "a supplier can't forge a line of the report" with scenarios {
  (fake, escaped) = ("x\nFAKE\x1b[2J", `"x\nFAKE\u001b[2J"`)
  offer = each(
    offer_json("412.5", [ei104, ei152], more: "\"supplier\": {escaped}"),
    offer_json("412.5", [ei104, ei152], more: "\"id\": {escaped}"),
    offer_json("412.5", ["{fake} | JFK | 03-10 11:00 | DUB | 03-10 22:00", ei152]),
    offer_json("412.5", ["EI104 | JFK | 03-10 11:00 | {fake} | 03-10 22:00", ei152]),
    offer_json("412.5", ["EI104 | JFK | 03-10 {fake} | DUB | 03-10 22:00", ei152]),
  )
  with_tool(() => {
    ran = run_command("--airports table", input: "[{offer}]")
    expect ran.stdout.contains("FAKE")
    expect not ran.stdout.contains("\nFAKE") and not ran.stdout.contains("\x1b")
  })
}

test "results and removals are printed as JSON" with scenarios {
  dearer = offer_json("430", [ei104, ei152], more: acme_a1)
  cheaper = offer_json("412.5", [ei104, ei152], more: acme_a1)
  input = "[{dearer}, 7, {cheaper}]"
  expected = """
    \{"results":[\{"offer":\{"number":3,"supplier":"Acme","id":"A1"},
    "market":\{"date":"2027-03-10","from":"NYC","to":"LON","currency":"USD"},
    "price":412.500,"minutes":955,"stops":1,"flights":[\{"number":"EI104",
    "departure":\{"airport":"JFK","date":"2027-03-10","clock":"11:00","offset":"-05:00",
    "day_marker":0},
    "arrival":\{"airport":"DUB","date":"2027-03-10","clock":"22:00","offset":"+00:00",
    "day_marker":0},"minutes":360},\{"number":"EI152",
    "departure":\{"airport":"DUB","date":"2027-03-11","clock":"06:30","offset":"+00:00",
    "day_marker":1},
    "arrival":\{"airport":"LHR","date":"2027-03-11","clock":"07:55","offset":"+00:00",
    "day_marker":1},"minutes":85}],
    "layovers":[\{"minutes":510,"changes_airport":false,"is_overnight":true}],
    "other_offers":[\{"offer":\{"number":1,"supplier":"Acme","id":"A1"},"price":430.000}]}],
    "removed":[\{"offer":\{"number":1,"supplier":"Acme","id":"A1"},"kind":"merged","in_favor_of":3,
    "reason":"#3 has the same flights for 412.50 instead of 430.00 USD"},
    \{"offer":\{"number":2},"kind":"invalid","reason":"the offer is malformed: must be an object"}]}
    """
  with_tool(() => {
    expect run_command("--json --airports table {each("", "-")}", input: input)
      == CommandResult { stdout: "{expected.replace("\n", "")}\n" }
  })
}

test "input that can't be used at all gives 2, and prints no results" with scenarios {
  (arguments, input, message) = each(
    ("--airports x none", "", `"x": no such file or folder`),
    ("--airports table x", "", `"x": no such file or folder`),
    ("--airports none none", "", "the airport table: "),
    ("--airports table", "", "the offers aren't a JSON list: "),
    ("--airports table", `{}`, "the offers aren't a JSON list: "),
    ("--airports table", "[7, ", "the offers aren't a JSON list: "),
    ("none", "", "--airports"),
  )
  with_tool(() => {
    ran = run_command(arguments, input: input)
    expect (ran.exit_code, ran.stdout) == (2, "")
    expect ran.stderr.starts_with("flightfilter: ") and ran.stderr.contains(message)
  })
}

test "a reader that goes away ends the tool with 141" with scenarios {
  with_tool(() => {
    process = start_command("--airports table none")
    process.close_output()
    expect process.wait_for_exit(1m) == 141
  })
}

test "a Latin-1 byte in a supplier's name costs nobody an offer" with scenarios {
  (before, after) = sample_offers.cut_text("Skyway")
  input = concat([before, "Caf", [0xe9], after else panic("it's in the sample")])
  with_tool(() => {
    expect run_command("--airports table", input: input)
      == CommandResult { stdout: sample_report.replace("Skyway S7", "Caf\u{fffd} S7") }
  })
}

test "a value that isn't JSON costs only its own offer" with scenarios {
  (before, after) = each(
    ("310", "NaN"),
    ("C1", "C\t1"),
    ("C1", `C\1`),
    ("310", "310 USD"),
    ("310", ""),
    ("310", "1,310.50"),
    (": 310", "; 310"),
    ("310, ", "310,\u{a0}"),
  )
  with_tool(() => {
    ran = run_command("--airports table", input: sample_offers.replace(before, after))
    expect ran.exit_code == 0 and ran.stdout.contains("\n  #6: the offer is malformed: ")
    expect ran.stdout.lines().filter(line => not line.starts_with("  #6"))
      == sample_report.lines().filter(line => not line.starts_with("  #6"))
  })
}

// Whether an offer's quotes, brackets and commas make one value. Its strings are written as s.
fn is_one_value(marks: Str) -> Bool {
  end = marks.find_in(ascii_set("]}")) else return marks == "v"
  start = marks.bytes[..end].find_last_where(byte => byte is '[' | '{') else return false
  allowed: List<Text> = match (marks[start], marks[end]) {
    ('[', ']') => ["", "s", "v"]
    ('{', '}') => ["", "s", "ss", "sv"]
    else => return false
  }

  marks[start + 1..end].split(',').all(part => allowed.has(part))
    and is_one_value("{marks[..start]}v{marks[end + 1..]}")
}

// Whether it would be a JSON list if each string, word and offer in it were a good one. An offer
// may have a stray byte beside it, or a colon before it. One damaged byte can't make an error
// message or a name without quotes, so offer_list.tests draws those.
fn has_sound_punctuation(input: [u8]) -> Bool {
  var tokens = List<Text>(), at = 0
  while at < input.size {
    start = at
    at += 1
    if input[start] == '"' {
      while input.get(at) is some(byte) and byte != '"' {
        at += if byte == '\\' { 2 } else { 1 }
      }

      tokens.push(if at < input.size { `"s"` } else { "unclosed" })
      at += 1
    } else if "[]\{},: \t\r\n".bytes.has(input[start]) {
      tokens.push(input[start..at].utf8_lossy())
    } else {
      while input.get(at) is some(byte) and not "[]\{},: \t\r\n\"".bytes.has(byte) { at += 1 }
      is_stray = input[start..at].all(byte => byte >= 0x80 or byte is 0x0b | 0x0c)
      tokens.push(if is_stray { "stray" } else { "true" })
    }
  }

  var list = "", offer = "", depth = 0
  for token in tokens {
    if token is "[" | "\{" { depth += 1 }
    if token.is_blank() or (depth == 1 and token == "stray") { continue }
    if depth < 2 {
      list.add(token)
    } else if token is `"s"` | "[" | "]" | "\{" | "}" | "," {
      offer.add(token.replace(`"`, ""))
    }

    if token is "]" | "}" { depth -= 1 }
    if depth == 1 and not offer.is_empty() {
      if not is_one_value(replace(edit offer, "")) { return false }
      list.add("null")
    }
  }

  json.try_decode<List<json.RawJson>>(list.replace(":null", "null")) is not none
}

// Stet's own damage to inputs leaves out tests that call Go.
test "damaged offers are refused or accounted for" (position: u16, new_byte: u8?) with scenarios {
  var input = copy sample_offers.bytes
  index = Int(position) % input.size
  if new_byte is some(byte) { input[index] = byte } else { _ = input.remove(index) }
  with_tool(() => {
    ran = run_command("--airports table", input: input)
    if has_sound_punctuation(input) {
      expect ran.exit_code == 0 and ran.stdout.contains("\n14 offers: ")
    } else {
      expect (ran.exit_code, ran.stdout) == (2, "")
    }
  })
}

test "the calendar's first and last minutes, at the highest price" with scenarios {
  longest = "X | HND | 0000-01-01 00:00 | HNL | 9999-12-31 23:59"
  input = "[{offer_json("9223372036854775.807", [longest])}]"
  with_tool(() => {
    expect run_command("--airports table", input: input).stdout.lines()[..2] == [
      "TYO to HNL on 0000-01-01, in USD",
      "  9223372036854775.807 USD, 87658218h59m, nonstop  HND 00:00 -> HNL 23:59+3652424  #1",
    ]
  })
}

test "each fault in an offer is given its own reason" with scenarios {
  unknown_layout = "isn't a real date and time in a known layout"
  (flights, reason) = each<(List<Str>, Str)>(
    (["EI104 | JFK | 03-10 0:30 PM | DUB | 03-10 22:00", ei152], unknown_layout),
    (["EI104 | JFK | 03-10 11:00 -04:60 | DUB | 03-10 22:00", ei152], unknown_layout),
    (
      ["EI104 | JFK | 03-10 11:00:30 | DUB | 03-10 22:00", ei152],
      `"2027-03-10 11:00:30" isn't on a whole minute`,
    ),
    (
      ["EI104 | JFK | Thu 2027-03-10 11:00 | DUB | 03-10 22:00", ei152],
      "names the wrong day of the week",
    ),
    (
      ["EI104 | JFK | 03-10 11:00 -05:00 UTC | DUB | 03-10 22:00", ei152],
      "gives both universal time and another offset",
    ),
    (
      ["EI104 | JFK | 11-07 01:30 | DUB | 03-10 22:00", ei152],
      "happens twice at JFK, whose clocks go back, and doesn't say which it means",
    ),
    (
      ["EI104 | XXX | 03-10 11:00 | DUB | 03-10 22:00", ei152],
      `the airport "XXX" isn't in the table`,
    ),
    (
      ["EI104 | DUB | 03-10 11:00 | DUB | 03-10 22:00", ei152],
      "EI104 lands at the airport that it leaves from",
    ),
    (
      [ei104, "EI152 | DUB | 03-11 06:30 | LHR | 03-11 06:30"],
      "EI152 doesn't land after it leaves",
    ),
    (
      [ei104, "EI152 | LGW | 03-11 06:30 | LHR | 03-11 07:55"],
      "it lands at DUB and goes on from LGW, with no transfer in the table",
    ),
    ([], "the offer has no flights"),
  )
  offer = offer_json("412.5", flights, more: acme_a1)
  with_tool(() => {
    lines = run_command("--airports table", input: "[{offer}]").stdout.lines().map(line => "{line}")
    expect lines[1].starts_with("  #1 Acme A1: ") and lines[1].ends_with(reason)
    expect lines[3] == "1 offer: 0 kept, 1 invalid, 0 merged, 0 beaten"
  })
}

test "a flight number with no airline code keeps its digits" with scenarios {
  offers = ["1007", "107"].map(number => {
    offer_json("412.5", ["{number} | JFK | 03-10 11:00 | DUB | 03-10 22:00", ei152])
  })

  with_tool(() => {
    printed = run_command("--airports table", input: "[{offers.join(", ")}]").stdout
    expect printed.contains("6h00m 1007 JFK") and printed.contains("6h00m 107 JFK")
    expect printed.ends_with("2 offers: 2 kept, 0 invalid, 0 merged, 0 beaten\n")
  })
}

test "a one-minute flight to London goes, and the real ones stay" with scenarios {
  offers = [
    offer_json("498", ["BA112 | JFK | 03-10 18:30 | LHR | 03-11 06:30"]),
    offer_json("480", ["VS4 | JFK | 03-10 18:30 | LHR | 03-10 23:31"]),
    offer_json("650", ["AA100 | JFK | 03-10 18:30 | LHR | 03-11 06:15"]),
  ]
  expected = """
    NYC to LON on 2027-03-10, in USD
      498.00 USD, 7h00m, nonstop  JFK 18:30 -> LHR 06:30+1  #1
        7h00m BA112 JFK 18:30 -> LHR 06:30+1

      650.00 USD, 6h45m, nonstop  JFK 18:30 -> LHR 06:15+1  #3
        6h45m AA100 JFK 18:30 -> LHR 06:15+1

    Removed
      #2: VS4 takes 0h01m from JFK to LHR, and needs at least 4h38m

    3 offers: 2 kept, 1 invalid, 0 merged, 0 beaten
    """
  expect_report(offers, expected)
}

test "exactly the least time passes, and no time at all keeps its own reason" with scenarios {
  offers = [
    offer_json("90", ["EI152 | DUB | 03-10 06:30 | LHR | 03-10 06:53"]),
    offer_json("80", ["EI154 | DUB | 03-10 07:30 | LHR | 03-10 07:52"]),
    offer_json("70", ["EI156 | DUB | 03-10 08:30 | LHR | 03-10 08:30"]),
  ]
  expected = """
    DUB to LON on 2027-03-10, in USD
      90.00 USD, 0h23m, nonstop  DUB 06:30 -> LHR 06:53  #1
        0h23m EI152 DUB 06:30 -> LHR 06:53

    Removed
      #2: EI154 takes 0h22m from DUB to LHR, and needs at least 0h23m
      #3: EI156 doesn't land after it leaves

    3 offers: 1 kept, 2 invalid, 0 merged, 0 beaten
    """
  expect_report(offers, expected)
}

test "each flight is judged alone, however slow the rest of its trip is" with scenarios {
  first = "EI104 | JFK | 03-10 17:00 | DUB | 03-11 04:30"
  offers = [
    offer_json("300", [first, "EI152 | DUB | 03-11 06:30 | LHR | 03-11 06:45"]),
    offer_json("365", [first, "EI152 | DUB | 03-11 06:30 | LHR | 03-11 07:55"]),
  ]
  expected = """
    NYC to LON on 2027-03-10, in USD
      365.00 USD, 9h55m, 1 stop  JFK 17:00 -> LHR 07:55+1  #2
        6h30m EI104 JFK 17:00 -> DUB 04:30+1
        2h00m wait at DUB
        1h25m EI152 DUB 06:30+1 -> LHR 07:55+1

    Removed
      #1: EI152 takes 0h15m from DUB to LHR, and needs at least 0h23m

    2 offers: 1 kept, 1 invalid, 0 merged, 0 beaten
    """
  expect_report(offers, expected)
}

test "a flight is judged by its real minutes as the clocks change" with scenarios {
  offers = [
    offer_json("60", ["EI190 | DUB | 03-28 00:50 | LHR | 03-28 02:05"]),
    offer_json("75", ["EI192 | DUB | 03-28 00:50 | LHR | 03-28 03:05"]),
  ]
  expected = """
    DUB to LON on 2027-03-28, in USD
      75.00 USD, 1h15m, nonstop  DUB 00:50 -> LHR 03:05  #2
        1h15m EI192 DUB 00:50 -> LHR 03:05

    Removed
      #1: EI190 takes 0h15m from DUB to LHR, and needs at least 0h23m

    2 offers: 1 kept, 1 invalid, 0 merged, 0 beaten
    """
  expect_report(offers, expected)
}

test "a flight across the date line is measured the short way" with scenarios {
  real = offer_json("730", ["JL74 | HND | 03-13 00:30 | HNL | 03-12 12:30"])
  quick = offer_json("700", ["NH186 | HND | 03-13 00:30 | HNL | 03-12 10:30"])
  removed = `"removed":[{"offer":{"number":2},"kind":"invalid",`
    + `"reason":"NH186 takes 5h00m from HND to HNL, and needs at least 5h10m"}]}`
  with_tool(() => {
    printed = run_command("--airports table --json", input: "[{real}, {quick}]").stdout
    expect printed.starts_with(`{"results":[{"offer":{"number":1},`)
    expect printed.ends_with("{removed}\n")
  })
}

test "a one-minute flight passes if its airport has no position" with scenarios {
  offer = offer_json("480", ["UA14 | EWR | 03-10 18:30 | LHR | 03-10 23:31"])
  with_tool(() => {
    newark = `"position": {"latitude": 40.69, "longitude": -74.17},`
    write_file("table", table_json.replace(newark, ""))
    expect run_command("--airports table", input: "[{offer}]").stdout.lines()[1]
      == "  480.00 USD, 0h01m, nonstop  EWR 18:30 -> LHR 23:31  #1"
  })
}

test "a bad position gives 2, and names its airport" with scenarios {
  (before, after) = each(("40.64", "90.5"), (`, "longitude": -73.78`, ""))
  with_tool(() => {
    write_file("table", table_json.replace(before, after))
    ran = run_command("--airports table none")
    expect (ran.exit_code, ran.stdout) == (2, "")
    expect ran.stderr.starts_with("flightfilter: the airport table: JFK.position.")
  })
}

test "in JSON, a return result ends with its return" with scenarios {
  short_connection = "EI105 | DUB | 03-17 21:50 | JFK | 03-18 11:30"
  offers = [
    offer_json("640", [ba112], [ei151, ei105]),
    offer_json("655", [ba112], [ei151, ei105]),
    offer_json("498", [ba112]),
    offer_json("500", [ba112], [ei151, short_connection]),
  ]
  market = `"market":{"date":"2027-03-10","from":"NYC","to":"LON","currency":"USD"}`
  outbound = """
    "minutes":420,"stops":0,"flights":[\{"number":"BA112",
    "departure":\{"airport":"JFK","date":"2027-03-10","clock":"18:30","offset":"-05:00",
    "day_marker":0},
    "arrival":\{"airport":"LHR","date":"2027-03-11","clock":"06:30","offset":"+00:00",
    "day_marker":1},"minutes":420}],"layovers":[]
    """
  expected = """
    \{"results":[\{"offer":\{"number":3},{market},"price":498.000,{outbound},"other_offers":[]},
    \{"offer":\{"number":1},{market},"price":640.000,{outbound},
    "other_offers":[\{"offer":\{"number":2},"price":655.000}],
    "return":\{"date":"2027-03-17","from":"LON","to":"NYC","stay_minutes":9450,"minutes":1170,
    "stops":1,"flights":[\{"number":"EI151",
    "departure":\{"airport":"LHR","date":"2027-03-17","clock":"20:00","offset":"+00:00",
    "day_marker":0},
    "arrival":\{"airport":"DUB","date":"2027-03-17","clock":"21:20","offset":"+00:00",
    "day_marker":0},"minutes":80},\{"number":"EI105",
    "departure":\{"airport":"DUB","date":"2027-03-18","clock":"08:00","offset":"+00:00",
    "day_marker":1},
    "arrival":\{"airport":"JFK","date":"2027-03-18","clock":"11:30","offset":"-04:00",
    "day_marker":1},"minutes":450}],
    "layovers":[\{"minutes":640,"changes_airport":false,"is_overnight":true}]}}],
    "removed":[\{"offer":\{"number":2},"kind":"merged","in_favor_of":1,
    "reason":"#1 has the same flights for 640.00 instead of 655.00 USD"},
    \{"offer":\{"number":4},"kind":"invalid",
    "reason":"on the return, the connection at DUB has 0h30m, and needs 0h45m"}]}
    """
  with_tool(() => {
    expect run_command("--json --airports table", input: "[{offers.join(", ")}]")
      == CommandResult { stdout: "{expected.replace("\n", "")}\n" }
  })
}

test "return trips compete on five counts, and only with those that come back that day"
    with scenarios {
  offers = [
    offer_json("700", [ba112], [ba117]),
    offer_json("750", [aa100], ["AA101 | LHR | 03-17 10:00 | JFK | 03-17 15:00"]),
    offer_json("750", [aa100], ["UA15 | LHR | 03-17 12:00 | EWR | 03-17 17:05"]),
    offer_json("990", [ba112], ["BA117 | LHR | 03-16 11:00 | JFK | 03-16 15:00"]),
    offer_json("700", [ba112], ["VS3 | LHR | 03-17 09:00 | JFK | 03-17 13:00"]),
  ]
  expected = """
    NYC to LON on 2027-03-10, back LON to NYC on 2027-03-16, in USD
      990.00 USD; out 7h00m, nonstop; back 8h00m, nonstop  #4
        out JFK 18:30 -> LHR 06:30+1
          7h00m BA112 JFK 18:30 -> LHR 06:30+1
        stay 5d 4h30m
        back LHR 11:00 -> JFK 15:00
          8h00m BA117 LHR 11:00 -> JFK 15:00

    NYC to LON on 2027-03-10, back LON to NYC on 2027-03-17, in USD
      700.00 USD; out 7h00m, nonstop; back 8h00m, nonstop  #1
        out JFK 18:30 -> LHR 06:30+1
          7h00m BA112 JFK 18:30 -> LHR 06:30+1
        stay 6d 4h30m
        back LHR 11:00 -> JFK 15:00
          8h00m BA117 LHR 11:00 -> JFK 15:00

      700.00 USD; out 7h00m, nonstop; back 8h00m, nonstop  #5
        out JFK 18:30 -> LHR 06:30+1
          7h00m BA112 JFK 18:30 -> LHR 06:30+1
        stay 6d 2h30m
        back LHR 09:00 -> JFK 13:00
          8h00m VS3 LHR 09:00 -> JFK 13:00

      750.00 USD; out 6h45m, nonstop; back 9h00m, nonstop  #2
        out JFK 18:30 -> LHR 06:15+1
          6h45m AA100 JFK 18:30 -> LHR 06:15+1
        stay 6d 3h45m
        back LHR 10:00 -> JFK 15:00
          9h00m AA101 LHR 10:00 -> JFK 15:00

    Removed
      #3: #2 (750.00 USD; out 6h45m, nonstop; back 9h00m, nonstop) beats it (750.00 USD; out 6h45m, nonstop; back 9h05m, nonstop)

    5 offers: 4 kept, 0 invalid, 0 merged, 1 beaten
    """
  expect_report(offers, expected)
}

test "a stay needs its minimum connection or its transfer, in real minutes" with scenarios {
  offers = [
    offer_json("900", [ba112], ["BA1 | LHR | 03-11 07:45 | JFK | 03-11 10:45"]),
    offer_json("500", [ba112], ["BA3 | LHR | 03-11 07:44 | JFK | 03-11 10:44"]),
    offer_json("500", [ba112], ["BA5 | LHR | 03-11 04:30 | JFK | 03-11 07:30"]),
    offer_json("500", [ba112], ["BA7 | LGW | 03-11 09:29 | JFK | 03-11 12:29"]),
    offer_json("900", [ba112], ["BA9 | LGW | 03-11 09:30 | JFK | 03-11 12:30"]),
    offer_json(
      "800",
      ["BA112 | JFK | 03-26 18:30 | LHR | 03-27 05:30"],
      ["BA11 | LHR | 03-28 06:30 | JFK | 03-28 09:30"],
    ),
  ]
  expected = """
    NYC to LON on 2027-03-10, back LON to NYC on 2027-03-11, in USD
      900.00 USD; out 7h00m, nonstop; back 8h00m, nonstop  #1
        out JFK 18:30 -> LHR 06:30+1
          7h00m BA112 JFK 18:30 -> LHR 06:30+1
        stay 1h15m
        back LHR 07:45 -> JFK 10:45
          8h00m BA1 LHR 07:45 -> JFK 10:45

      900.00 USD; out 7h00m, nonstop; back 8h00m, nonstop  #5
        out JFK 18:30 -> LHR 06:30+1
          7h00m BA112 JFK 18:30 -> LHR 06:30+1
        stay 3h00m
        back LGW 09:30 -> JFK 12:30
          8h00m BA9 LGW 09:30 -> JFK 12:30

    NYC to LON on 2027-03-26, back LON to NYC on 2027-03-28, in USD
      800.00 USD; out 7h00m, nonstop; back 8h00m, nonstop  #6
        out JFK 18:30 -> LHR 05:30+1
          7h00m BA112 JFK 18:30 -> LHR 05:30+1
        stay 1d 0h00m
        back LHR 06:30 -> JFK 09:30
          8h00m BA11 LHR 06:30 -> JFK 09:30

    Removed
      #2: the stay has 1h14m, and needs 1h15m
      #3: the return leaves 2h00m before the outbound lands
      #4: the stay has 2h59m, and needs 3h00m

    6 offers: 3 kept, 3 invalid, 0 merged, 0 beaten
    """
  expect_report(offers, expected)
}

test "a return may leave from anywhere that can be reached in time, and end anywhere"
    with scenarios {
  offers = [
    offer_json("880", [ba112], ["EI105 | DUB | 03-17 11:00 | JFK | 03-17 14:30"]),
    offer_json("700", [ba112], [ba117]),
    offer_json("600", [ba112], ["AI101 | DEL | 03-11 17:36 | JFK | 03-11 22:36"]),
    offer_json("1400", [ba112], ["AI103 | DEL | 03-11 17:37 | JFK | 03-11 22:37"]),
    offer_json("950", [ba112], ["EK2 | LHR | 03-17 13:40 | DXB | 03-18 00:40"]),
  ]
  expected = """
    NYC to LON on 2027-03-10, back DEL to NYC on 2027-03-11, in USD
      1400.00 USD; out 7h00m, nonstop; back 15h30m, nonstop  #4
        out JFK 18:30 -> LHR 06:30+1
          7h00m BA112 JFK 18:30 -> LHR 06:30+1
        stay 5h37m
        back DEL 17:37 -> JFK 22:37
          15h30m AI103 DEL 17:37 -> JFK 22:37

    NYC to LON on 2027-03-10, back DUB to NYC on 2027-03-17, in USD
      880.00 USD; out 7h00m, nonstop; back 7h30m, nonstop  #1
        out JFK 18:30 -> LHR 06:30+1
          7h00m BA112 JFK 18:30 -> LHR 06:30+1
        stay 6d 4h30m
        back DUB 11:00 -> JFK 14:30
          7h30m EI105 DUB 11:00 -> JFK 14:30

    NYC to LON on 2027-03-10, back LON to DXB on 2027-03-17, in USD
      950.00 USD; out 7h00m, nonstop; back 7h00m, nonstop  #5
        out JFK 18:30 -> LHR 06:30+1
          7h00m BA112 JFK 18:30 -> LHR 06:30+1
        stay 6d 7h10m
        back LHR 13:40 -> DXB 00:40+1
          7h00m EK2 LHR 13:40 -> DXB 00:40+1

    NYC to LON on 2027-03-10, back LON to NYC on 2027-03-17, in USD
      700.00 USD; out 7h00m, nonstop; back 8h00m, nonstop  #2
        out JFK 18:30 -> LHR 06:30+1
          7h00m BA112 JFK 18:30 -> LHR 06:30+1
        stay 6d 4h30m
        back LHR 11:00 -> JFK 15:00
          8h00m BA117 LHR 11:00 -> JFK 15:00

    Removed
      #3: the stay has 5h36m, and needs 5h37m

    5 offers: 4 kept, 1 invalid, 0 merged, 0 beaten
    """
  expect_report(offers, expected)
}

test "a fault in either direction removes the whole offer" with scenarios {
  offers = [
    offer_json(
      "500",
      [ba112],
      [
        "EI151 | LHR | 03-17 09:00 | DUB | 03-17 10:20",
        "EI105 | DUB | 03-17 10:50 | JFK | 03-17 14:20",
      ],
    ),
    offer_json("510", [ba112], ["BA117 | LHR | 03-17 11:00 | JFK | 03-17 15:00 EST"]),
    offer_json("520", [ba112], ["VS3 | LHR | 03-17 11:00 | JFK | 03-17 07:01"]),
    offer_json(
      "530",
      ["VS4 | JFK | 03-10 18:30 | LHR | 03-10 23:31"],
      [
        "EI151 | LHR | 03-17 09:00 | DUB | 03-17 10:20",
        "EI105 | DUB | 03-17 10:50 | JFK | 03-17 14:20",
      ],
    ),
    offer_json("540", [ba112], ["BA5 | LHR | 03-11 04:30 | JFK | 03-10 23:30"]),
    offer_json("498", [ba112], more: `"return": null`),
    offer_json("499", [ba112], more: `"return": []`),
    offer_json("820", [ba112], [ba117]),
  ]
  expected = """
    NYC to LON on 2027-03-10, in USD
      498.00 USD, 7h00m, nonstop  JFK 18:30 -> LHR 06:30+1  #6
        7h00m BA112 JFK 18:30 -> LHR 06:30+1
        also 499.00 from #7

    NYC to LON on 2027-03-10, back LON to NYC on 2027-03-17, in USD
      820.00 USD; out 7h00m, nonstop; back 8h00m, nonstop  #8
        out JFK 18:30 -> LHR 06:30+1
          7h00m BA112 JFK 18:30 -> LHR 06:30+1
        stay 6d 4h30m
        back LHR 11:00 -> JFK 15:00
          8h00m BA117 LHR 11:00 -> JFK 15:00

    Removed
      #1: on the return, the connection at DUB has 0h30m, and needs 0h45m
      #2: on the return, "2027-03-17 15:00 EST" doesn't match the zone at JFK, which is then -04:00 EDT
      #3: on the return, VS3 takes 0h01m from LHR to JFK, and needs at least 4h38m
      #4: VS4 takes 0h01m from JFK to LHR, and needs at least 4h38m
      #5: on the return, BA5 doesn't land after it leaves
      #7: #6 has the same flights for 498.00 instead of 499.00 USD

    8 offers: 2 kept, 5 invalid, 1 merged, 0 beaten
    """
  expect_report(offers, expected)
}

test "each direction counts its own days, across the date line" with scenarios {
  offers = [
    offer_json(
      "1100",
      ["JL74 | HND | 03-13 00:30 | HNL | 03-12 12:30"],
      ["JL73 | HNL | 03-12 16:00 | HND | 03-13 19:30"],
    ),
    offer_json(
      "1200",
      ["JL74 | HND | 03-13 00:30 | HNL | 03-12 12:30"],
      ["JL71 | HNL | 03-19 23:50 | HND | 03-21 03:20"],
    ),
  ]
  expected = """
    TYO to HNL on 2027-03-13, back HNL to TYO on 2027-03-12, in USD
      1100.00 USD; out 7h00m, nonstop; back 8h30m, nonstop  #1
        out HND 00:30 -> HNL 12:30-1
          7h00m JL74 HND 00:30 -> HNL 12:30-1
        stay 3h30m
        back HNL 16:00 -> HND 19:30+1
          8h30m JL73 HNL 16:00 -> HND 19:30+1

    TYO to HNL on 2027-03-13, back HNL to TYO on 2027-03-19, in USD
      1200.00 USD; out 7h00m, nonstop; back 8h30m, nonstop  #2
        out HND 00:30 -> HNL 12:30-1
          7h00m JL74 HND 00:30 -> HNL 12:30-1
        stay 7d 11h20m
        back HNL 23:50 -> HND 03:20+2
          8h30m JL71 HNL 23:50 -> HND 03:20+2

    2 offers: 2 kept, 0 invalid, 0 merged, 0 beaten
    """
  expect_report(offers, expected)
}

test "the same flights divided elsewhere are another trip, and a loop is never beaten"
    with scenarios {
  offers = [
    offer_json(
      "600",
      [
        "EI104 | JFK | 03-10 17:00 | DUB | 03-11 04:20",
        "EI152 | DUB | 03-11 06:30 | LHR | 03-11 07:55",
      ],
      ["BA177 | LHR | 03-11 13:00 | JFK | 03-11 16:00"],
    ),
    offer_json(
      "610",
      ["EI104 | JFK | 03-10 17:00 | DUB | 03-11 04:20"],
      [
        "EI152 | DUB | 03-11 06:30 | LHR | 03-11 07:55",
        "BA177 | LHR | 03-11 13:00 | JFK | 03-11 16:00",
      ],
    ),
    offer_json("620", [
      "EI104 | JFK | 03-10 17:00 | DUB | 03-11 04:20",
      "EI152 | DUB | 03-11 06:30 | LHR | 03-11 07:55",
      "BA177 | LHR | 03-11 13:00 | JFK | 03-11 16:00",
    ]),
    offer_json(
      "700",
      [ba112],
      [
        "EI152 | LHR | 03-17 08:00 | DUB | 03-17 09:20",
        "EI230 | DUB | 03-17 11:00 | LGW | 03-17 12:25",
      ],
    ),
    offer_json(
      "650",
      [aa100],
      [
        "EI152 | LHR | 03-17 08:00 | DUB | 03-17 09:20",
        "EI230 | DUB | 03-17 11:00 | LGW | 03-17 12:25",
      ],
    ),
  ]
  expected = """
    NYC to DUB on 2027-03-10, back DUB to NYC on 2027-03-11, in USD
      610.00 USD; out 6h20m, nonstop; back 14h30m, 1 stop  #2
        out JFK 17:00 -> DUB 04:20+1
          6h20m EI104 JFK 17:00 -> DUB 04:20+1
        stay 2h10m
        back DUB 06:30 -> JFK 16:00
          1h25m EI152 DUB 06:30 -> LHR 07:55
          5h05m wait at LHR
          8h00m BA177 LHR 13:00 -> JFK 16:00

    NYC to LON on 2027-03-10, back LON to NYC on 2027-03-11, in USD
      600.00 USD; out 9h55m, 1 stop; back 8h00m, nonstop  #1
        out JFK 17:00 -> LHR 07:55+1
          6h20m EI104 JFK 17:00 -> DUB 04:20+1
          2h10m wait at DUB
          1h25m EI152 DUB 06:30+1 -> LHR 07:55+1
        stay 5h05m
        back LHR 13:00 -> JFK 16:00
          8h00m BA177 LHR 13:00 -> JFK 16:00

    NYC to LON on 2027-03-10, back LON to LON on 2027-03-17, in USD
      650.00 USD; out 6h45m, nonstop; back 4h25m, 1 stop  #5
        out JFK 18:30 -> LHR 06:15+1
          6h45m AA100 JFK 18:30 -> LHR 06:15+1
        stay 6d 1h45m
        back LHR 08:00 -> LGW 12:25
          1h20m EI152 LHR 08:00 -> DUB 09:20
          1h40m wait at DUB
          1h25m EI230 DUB 11:00 -> LGW 12:25

      700.00 USD; out 7h00m, nonstop; back 4h25m, 1 stop  #4
        out JFK 18:30 -> LHR 06:30+1
          7h00m BA112 JFK 18:30 -> LHR 06:30+1
        stay 6d 1h30m
        back LHR 08:00 -> LGW 12:25
          1h20m EI152 LHR 08:00 -> DUB 09:20
          1h40m wait at DUB
          1h25m EI230 DUB 11:00 -> LGW 12:25

    NYC to NYC on 2027-03-10, in USD
      620.00 USD, 23h00m, 2 stops  JFK 17:00 -> JFK 16:00+1  #3
        6h20m EI104 JFK 17:00 -> DUB 04:20+1
        2h10m wait at DUB
        1h25m EI152 DUB 06:30+1 -> LHR 07:55+1
        5h05m wait at LHR
        8h00m BA177 LHR 13:00+1 -> JFK 16:00+1

    5 offers: 5 kept, 0 invalid, 0 merged, 0 beaten
    """
  expect_report(offers, expected)
}

test "a one-way offer neither merges nor competes with a return, and comes first" with scenarios {
  offers = [offer_json("400", [ba112], [ba117]), offer_json("498", [ba112])]
  expected = """
    NYC to LON on 2027-03-10, in USD
      498.00 USD, 7h00m, nonstop  JFK 18:30 -> LHR 06:30+1  #2
        7h00m BA112 JFK 18:30 -> LHR 06:30+1

    NYC to LON on 2027-03-10, back LON to NYC on 2027-03-17, in USD
      400.00 USD; out 7h00m, nonstop; back 8h00m, nonstop  #1
        out JFK 18:30 -> LHR 06:30+1
          7h00m BA112 JFK 18:30 -> LHR 06:30+1
        stay 6d 4h30m
        back LHR 11:00 -> JFK 15:00
          8h00m BA117 LHR 11:00 -> JFK 15:00

    2 offers: 2 kept, 0 invalid, 0 merged, 0 beaten
    """
  expect_report(offers, expected)
}

// None of these has a position.
const wider_table = table_with([
  `"ATL": {"min_connection": 40, "clock": [{"offset": "-05:00"}]}`,
  `"BHM": {"min_connection": 30, "clock": [{"offset": "-06:00"}]}`,
  `"LAX": {"min_connection": 60, "clock": [{"offset": "-08:00"}]}`,
  `"SYD": {"min_connection": 60, "clock": [{"offset": "+11:00"}]}`,
])

test "an arrival that's only a clock may be that day or the next, and earlier by the clock"
    with scenarios {
  offers = [
    offer_json("520", ["BA112 | JFK | 03-10 18:30 | LHR | 06:30"]),
    offer_json("480", ["BA178 | JFK | 03-10 08:00 | LHR | 20:10"]),
    offer_json("90", ["DL9 | ATL | 03-10 10:00 | BHM | 09:55"]),
  ]
  expected = """
    ATL to BHM on 2027-03-10, in USD
      90.00 USD, 0h55m, nonstop  ATL 10:00 -> BHM 09:55  #3
        0h55m DL9 ATL 10:00 -> BHM 09:55

    NYC to LON on 2027-03-10, in USD
      480.00 USD, 7h10m, nonstop  JFK 08:00 -> LHR 20:10  #2
        7h10m BA178 JFK 08:00 -> LHR 20:10

      520.00 USD, 7h00m, nonstop  JFK 18:30 -> LHR 06:30+1  #1
        7h00m BA112 JFK 18:30 -> LHR 06:30+1

    3 offers: 3 kept, 0 invalid, 0 merged, 0 beaten
    """
  expect_report(offers, expected, wider_table)
}

test "an arrival that's only a clock merges with the same one in full" with scenarios {
  offers = [
    offer_json("520", ["BA112 | JFK | 03-10 18:30 | LHR | 03-11 06:30"]),
    offer_json("498.5", ["BA112 | JFK | 03-10 18:30 | LHR | 6:30 am"]),
    offer_json("510", ["BA112 | JFK | 03-10 18:30 | LHR | 06:30:00"]),
    offer_json("540", ["VS4 | JFK | 03-10 19:00 | LHR | 7:15 AM"]),
  ]
  expected = """
    NYC to LON on 2027-03-10, in USD
      498.50 USD, 7h00m, nonstop  JFK 18:30 -> LHR 06:30+1  #2
        7h00m BA112 JFK 18:30 -> LHR 06:30+1
        also 510.00 from #3
        also 520.00 from #1

    Removed
      #1: #2 has the same flights for 498.50 instead of 520.00 USD
      #3: #2 has the same flights for 498.50 instead of 510.00 USD
      #4: #2 (498.50 USD, 7h00m, nonstop) beats it (540.00 USD, 7h15m, nonstop)

    4 offers: 1 kept, 0 invalid, 2 merged, 1 beaten
    """
  expect_report(offers, expected)
}

test "an arrival that's only a clock may be the day before, or two days later" with scenarios {
  offers = [
    offer_json("730", ["JL74 | HND | 03-01 00:30 | HNL | 12:30"]),
    offer_json("1100", ["QF12 | LAX | 02-27 22:30 | SYD | 8:30 AM"]),
  ]
  expected = """
    LAX to SYD on 2027-02-27, in USD
      1100.00 USD, 15h00m, nonstop  LAX 22:30 -> SYD 08:30+2  #2
        15h00m QF12 LAX 22:30 -> SYD 08:30+2

    TYO to HNL on 2027-03-01, in USD
      730.00 USD, 7h00m, nonstop  HND 00:30 -> HNL 12:30-1  #1
        7h00m JL74 HND 00:30 -> HNL 12:30-1

    2 offers: 2 kept, 0 invalid, 0 merged, 0 beaten
    """
  expect_report(offers, expected, wider_table)
}

test "an arrival that's only a clock counts for the connection and the stay" with scenarios {
  offers = [
    offer_json("365", [
      "EI104 | JFK | 03-10 11:00 | DUB | 22:00",
      "EI152 | DUB | 03-11 06:30 | LHR | 07:55",
    ]),
    offer_json("300", [
      "EI106 | JFK | 03-10 18:00 | DUB | 06:00",
      "EI152 | DUB | 03-11 06:30 | LHR | 07:55",
    ]),
    offer_json(
      "820",
      ["BA112 | JFK | 03-10 18:30 | LHR | 06:30"],
      ["BA183 | LHR | 03-12 21:00 | JFK | 00:00"],
    ),
    offer_json(
      "700",
      ["BA112 | JFK | 03-10 18:30 | LHR | 06:30"],
      ["BA117 | LHR | 03-11 07:44 | JFK | 10:44"],
    ),
  ]
  expected = """
    NYC to LON on 2027-03-10, in USD
      365.00 USD, 15h55m, 1 stop  JFK 11:00 -> LHR 07:55+1  #1
        6h00m EI104 JFK 11:00 -> DUB 22:00
        8h30m overnight wait at DUB
        1h25m EI152 DUB 06:30+1 -> LHR 07:55+1

    NYC to LON on 2027-03-10, back LON to NYC on 2027-03-12, in USD
      820.00 USD; out 7h00m, nonstop; back 8h00m, nonstop  #3
        out JFK 18:30 -> LHR 06:30+1
          7h00m BA112 JFK 18:30 -> LHR 06:30+1
        stay 1d 14h30m
        back LHR 21:00 -> JFK 00:00+1
          8h00m BA183 LHR 21:00 -> JFK 00:00+1

    Removed
      #2: the connection at DUB has 0h30m, and needs 0h45m
      #4: the stay has 1h14m, and needs 1h15m

    4 offers: 2 kept, 2 invalid, 0 merged, 0 beaten
    """
  expect_report(offers, expected)
}

test "an arrival that's only a clock and too quick isn't tried a day later" with scenarios {
  offers = [
    offer_json("100", ["VS4 | JFK | 03-10 18:30 | LHR | 23:31"]),
    offer_json("200", ["VS6 | JFK | 03-10 18:30 | LHR | 23:30"]),
    offer_json("300", ["VS8 | JFK | 03-10 18:30 | LHR | 04:07"]),
    offer_json("400", ["VS10 | JFK | 03-10 18:30 | LHR | 04:08"]),
  ]
  expected = """
    NYC to LON on 2027-03-10, in USD
      200.00 USD, 24h00m, nonstop  JFK 18:30 -> LHR 23:30+1  #2
        24h00m VS6 JFK 18:30 -> LHR 23:30+1

      400.00 USD, 4h38m, nonstop  JFK 18:30 -> LHR 04:08+1  #4
        4h38m VS10 JFK 18:30 -> LHR 04:08+1

    Removed
      #1: VS4 takes 0h01m from JFK to LHR, and needs at least 4h38m
      #3: VS8 takes 4h37m from JFK to LHR, and needs at least 4h38m

    4 offers: 2 kept, 2 invalid, 0 merged, 0 beaten
    """
  expect_report(offers, expected)
}

test "only an arrival may be a clock alone, and only with nothing after it" with scenarios {
  offers = [
    offer_json("500", ["BA112 | JFK | 18:30 | LHR | 03-11 06:30"]),
    offer_json("500", ["BA112 | JFK | 03-10 18:30 | LHR | 06:30 GMT"]),
    offer_json("500", ["BA112 | JFK | 03-10 18:30 | LHR | 06:30+1"]),
    offer_json("500", ["BA112 | JFK | 03-10 18:30 | LHR | 24:00"]),
    offer_json("500", ["BA112 | JFK | 03-10 18:30 | LHR | 0630"]),
    offer_json("500", ["BA112 | JFK | 03-10 18:30 | LHR | 06:30:15"]),
    offer_json(
      "500",
      ["BA112 | JFK | 03-10 18:30 | LHR | 06:30"],
      ["BA117 | LHR | 11:00 | JFK | 14:00"],
    ),
    offer_json("520", ["BA112 | JFK | 03-10 18:30 | LHR | 06:30"]),
  ]
  expected = """
    NYC to LON on 2027-03-10, in USD
      520.00 USD, 7h00m, nonstop  JFK 18:30 -> LHR 06:30+1  #8
        7h00m BA112 JFK 18:30 -> LHR 06:30+1

    Removed
      #1: "18:30" isn't a real date and time in a known layout
      #2: "06:30 GMT" isn't a real date and time in a known layout
      #3: "06:30+1" isn't a real date and time in a known layout
      #4: "24:00" isn't a real date and time in a known layout
      #5: "0630" isn't a real date and time in a known layout
      #6: "06:30:15" isn't on a whole minute
      #7: on the return, "11:00" isn't a real date and time in a known layout

    8 offers: 1 kept, 7 invalid, 0 merged, 0 beaten
    """
  expect_report(offers, expected)
}

test "in JSON, an arrival that's only a clock has its date" with scenarios {
  offer = offer_json("520", ["BA112 | JFK | 2026-12-31 18:30 | LHR | 06:30"])
  expected = """
    \{"results":[\{"offer":\{"number":1},
    "market":\{"date":"2026-12-31","from":"NYC","to":"LON","currency":"USD"},
    "price":520.000,"minutes":420,"stops":0,"flights":[\{"number":"BA112",
    "departure":\{"airport":"JFK","date":"2026-12-31","clock":"18:30","offset":"-05:00",
    "day_marker":0},
    "arrival":\{"airport":"LHR","date":"2027-01-01","clock":"06:30","offset":"+00:00",
    "day_marker":1},"minutes":420}],"layovers":[],"other_offers":[]}],"removed":[]}
    """
  with_tool(() => {
    expect run_command("--json --airports table", input: "[{offer}]")
      == CommandResult { stdout: "{expected.replace("\n", "")}\n" }
  })
}

test "an arrival that's only a clock is never guessed, and is quoted as written" with scenarios {
  offers = [
    offer_json("500", ["BA183 | LHR | 03-13 23:00 | JFK | 2:30 am"]),
    offer_json("500", ["BA183 | LHR | 11-06 22:00 | JFK | 01:30:00"]),
    offer_json("500", ["EK1 | DXB | 2026-10-01 08:00 | LHR | 12:30"]),
    offer_json("500", ["EK1 | DXB | 2028-03-26 02:00 | LHR | 06:30"]),
    offer_json("500", ["EK510 | DXB | 9999-12-31 22:00 | DEL | 02:45"]),
    offer_json("600", ["BA183 | LHR | 03-13 23:00 | JFK | 03:00"]),
  ]
  expected = """
    LON to NYC on 2027-03-13, in USD
      600.00 USD, 8h00m, nonstop  LHR 23:00 -> JFK 03:00+1  #6
        8h00m BA183 LHR 23:00 -> JFK 03:00+1

    Removed
      #1: "2:30 am" never happens at JFK, whose clocks skip it
      #2: "01:30:00" happens twice at JFK, whose clocks go back, and doesn't say which it means
      #3: "12:30" is outside the dates that the table covers for LHR
      #4: "06:30" is outside the dates that the table covers for LHR
      #5: "02:45" is outside the dates that the table covers for DEL

    6 offers: 1 kept, 5 invalid, 0 merged, 0 beaten
    """
  expect_report(offers, expected)
}

test "a price whose point could mark thousands is removed, and the true fare stays" with scenarios {
  ba114 = "BA114 | JFK | 03-10 18:30 | LHR | 03-11 06:30"
  offers = [
    offer_json(`"1.234"`, [ba112], currency: "EUR"),
    offer_json("600", [ba114], currency: "EUR"),
    offer_json("1.200", [ba114], currency: "EUR"),
    offer_json(`"1234.567"`, [ba114], currency: "EUR"),
    offer_json(`"89.500"`, [ba112], currency: "JPY"),
    offer_json(`"145.255"`, [ba112], currency: "kwd"),
    offer_json(`"145.250"`, [ba112], currency: "KWD"),
  ]
  expected = """
    NYC to LON on 2027-03-10, in EUR
      600.00 EUR, 7h00m, nonstop  JFK 18:30 -> LHR 06:30+1  #2
        7h00m BA114 JFK 18:30 -> LHR 06:30+1
        also 1234.567 from #4

    NYC to LON on 2027-03-10, in KWD
      145.25 KWD, 7h00m, nonstop  JFK 18:30 -> LHR 06:30+1  #7
        7h00m BA112 JFK 18:30 -> LHR 06:30+1
        also 145.255 from #6

    Removed
      #1: the offer is malformed: price: its point could mark thousands
      #3: the offer is malformed: price: its point could mark thousands
      #4: #2 has the same flights for 600.00 instead of 1234.567 EUR
      #5: the offer is malformed: price: its point could mark thousands
      #6: #7 has the same flights for 145.25 instead of 145.255 KWD

    7 offers: 2 kept, 3 invalid, 2 merged, 0 beaten
    """
  expect_report(offers, expected)
}

test "a next-day marker isn't taken for an offset, and the true trip stays" with scenarios {
  first = "EI152 | DUB | 06-10 07:00 | LHR | 06-10 08:20"
  offers = [
    offer_json("400", [first, "BA175 | LHR | 06-10 12:00+1 | JFK | 15:00"]),
    offer_json("450", [first, "BA177 | LHR | 06-10 13:00 | JFK | 16:00"]),
  ]
  expected = """
    DUB to NYC on 2027-06-10, in USD
      450.00 USD, 14h00m, 1 stop  DUB 07:00 -> JFK 16:00  #2
        1h20m EI152 DUB 07:00 -> LHR 08:20
        4h40m wait at LHR
        8h00m BA177 LHR 13:00 -> JFK 16:00

    Removed
      #1: "2027-06-10 12:00+1" isn't a real date and time in a known layout

    2 offers: 1 kept, 1 invalid, 0 merged, 0 beaten
    """
  expect_report(offers, expected)
}

test "an offset of one digit needs GMT or UTC directly before it" with scenarios {
  offers = [
    offer_json("500", ["BA175 | LHR | 06-10 12:00+01 | JFK | 06-10 15:00"]),
    offer_json("510", ["BA175 | LHR | 06-10 12:00 +1:00 | JFK | 06-10 15:00"]),
    offer_json("520", ["BA175 | LHR | 06-10 12:00 GMT+1 | JFK | 06-10 15:00 utc-4"]),
    offer_json("400", ["BA175 | LHR | 06-10 12:00 +1 BST | JFK | 06-10 15:00"]),
    offer_json("400", ["BA175 | LHR | 06-10 12:00+2 | JFK | 06-10 15:00"]),
    offer_json("400", ["BA175 | LHR | 06-10 12:00 | JFK | 06-10 15:00 -4"]),
  ]
  expected = """
    LON to NYC on 2027-06-10, in USD
      500.00 USD, 8h00m, nonstop  LHR 12:00 -> JFK 15:00  #1
        8h00m BA175 LHR 12:00 -> JFK 15:00
        also 510.00 from #2
        also 520.00 from #3

    Removed
      #2: #1 has the same flights for 500.00 instead of 510.00 USD
      #3: #1 has the same flights for 500.00 instead of 520.00 USD
      #4: "2027-06-10 12:00 +1 BST" isn't a real date and time in a known layout
      #5: "2027-06-10 12:00+2" isn't a real date and time in a known layout
      #6: "2027-06-10 15:00 -4" isn't a real date and time in a known layout

    6 offers: 1 kept, 3 invalid, 2 merged, 0 beaten
    """
  expect_report(offers, expected)
}

test "a zone's abbreviation may be a number, if it gives the same offset" with scenarios {
  airports = table_with([
    `"KTM": {"min_connection": 60, "clock": [{"offset": "+05:45", "abbreviation": "+0545"}]}`,
  ])
  offers = [
    offer_json("300", ["FZ573 | DXB | 03-10 10:00 +0400 (+04) | KTM | 03-10 16:00"]),
    offer_json("310", [
      "FZ573 | DXB | 03-10 10:00:00 +0400 +04 | KTM | 03-10 16:00:00 +0545 +0545",
    ]),
    offer_json("200", ["FZ573 | DXB | 03-10 10:00 +0400 (+05) | KTM | 03-10 16:00"]),
    offer_json("200", ["FZ573 | DXB | 03-10 10:00 +0500 (+05) | KTM | 03-10 16:00"]),
    offer_json("200", ["FZ573 | DXB | 03-10 10:00 +0400 (+4) | KTM | 03-10 16:00"]),
  ]
  expected = """
    DXB to KTM on 2027-03-10, in USD
      300.00 USD, 4h15m, nonstop  DXB 10:00 -> KTM 16:00  #1
        4h15m FZ573 DXB 10:00 -> KTM 16:00
        also 310.00 from #2

    Removed
      #2: #1 has the same flights for 300.00 instead of 310.00 USD
      #3: "2027-03-10 10:00 +0400 (+05)" isn't a real date and time in a known layout
      #4: "2027-03-10 10:00 +0500 (+05)" doesn't match the zone at DXB, which is then +04:00 GST
      #5: "2027-03-10 10:00 +0400 (+4)" isn't a real date and time in a known layout

    5 offers: 1 kept, 3 invalid, 1 merged, 0 beaten
    """
  expect_report(offers, expected, airports)
}

test "a flight with a number in Cyrillic is listed once" with scenarios {
  offers = [
    offer_json("520", ["СУ 123 | JFK | 03-10 18:30 | LHR | 03-11 06:30"]),
    offer_json("510", ["СУ 0123 | JFK | 03-10 18:30 | LHR | 03-11 06:30"]),
    offer_json("500", ["су 123 | JFK | 03-10 18:30 | LHR | 03-11 06:30"]),
    offer_json("500", ["SU 123 | JFK | 03-10 18:30 | LHR | 03-11 06:30"]),
    offer_json("500", ["5н 0010 | JFK | 03-10 18:30 | LHR | 03-11 06:30"]),
  ]
  expected = """
    NYC to LON on 2027-03-10, in USD
      500.00 USD, 7h00m, nonstop  JFK 18:30 -> LHR 06:30+1  #3
        7h00m СУ123 JFK 18:30 -> LHR 06:30+1
        also 510.00 from #2
        also 520.00 from #1

      500.00 USD, 7h00m, nonstop  JFK 18:30 -> LHR 06:30+1  #4
        7h00m SU123 JFK 18:30 -> LHR 06:30+1

      500.00 USD, 7h00m, nonstop  JFK 18:30 -> LHR 06:30+1  #5
        7h00m 5Н10 JFK 18:30 -> LHR 06:30+1

    Removed
      #1: #3 has the same flights for 500.00 instead of 520.00 USD
      #2: #3 has the same flights for 500.00 instead of 510.00 USD

    5 offers: 3 kept, 0 invalid, 2 merged, 0 beaten
    """
  expect_report(offers, expected)
}

test "a bad offer whose end is clear costs only itself" with scenarios {
  offers = [
    offer_json("500", [ba112]),
    `{'price': 400, 'flights': []}`,
    `{"price": 400, flights: []}`,
    "Service Unavailable",
    "\u{a0}{offer_json("520", [ba112])}",
    offer_json("510", [ba112]),
  ]
  expected = """
    NYC to LON on 2027-03-10, in USD
      500.00 USD, 7h00m, nonstop  JFK 18:30 -> LHR 06:30+1  #1
        7h00m BA112 JFK 18:30 -> LHR 06:30+1
        also 510.00 from #6

    Removed
      #2: the offer is malformed: must be JSON, but has a syntax error at byte 1
      #3: the offer is malformed: must be JSON, but has a syntax error at byte 15
      #4: the offer is malformed: must be JSON, but has a syntax error at byte 0
      #5: the offer is malformed: must be JSON, but has a syntax error at byte 0
      #6: #1 has the same flights for 500.00 instead of 510.00 USD

    6 offers: 1 kept, 4 invalid, 1 merged, 0 beaten
    """
  expect_report(offers, expected)
}

test "a byte-order mark before an offer costs nothing" with scenarios {
  input = sample_offers.replace(`{"supplier": "Skyway"`, "\u{feff}\{\"supplier\": \"Skyway\"")
  expect input != sample_offers
  with_tool(() => {
    expect run_command("--airports table", input: input) == CommandResult { stdout: sample_report }
  })
}

test "no comma between two offers stops the run, even if one of them is bad" with scenarios {
  (good, bad) = (offer_json("500", [ba112]), "Service Unavailable")
  input = each("[{good}, {bad}, {good} {good}]", "[{bad} {good}]", "[{good} {bad}]")
  with_tool(() => {
    ran = run_command("--airports table", input: input)
    expect (ran.exit_code, ran.stdout) == (2, "")
    expect ran.stderr.starts_with("flightfilter: the offers aren't a JSON list: ")
  })
}
