// These tests run the real main and the real Go code, on a simulated machine. This file has their
// helpers, and the tests of the command itself. end_to_end/ has a file for each other subject.
import json
import server/scenarios { CommandResult, run_command, start_command, write_file }
import ./helpers { table_json }

pub const sample_offers: Str = embed "../examples/offers.json"
pub const sample_report: Str = embed "../examples/report.txt"

pub fn with_tool(scene: fn()) {
  scenarios.run(main, autostart: false, files: [("table", table_json), ("none", "[]")], scene)
}

pub fn expect_report(offers: [Text], expected: Str, airports: Str = table_json) {
  with_tool(() => {
    write_file("table", airports)
    expect run_command("--airports table", input: "[{offers.join(", ")}]")
      == CommandResult { stdout: "{expected}\n" }
  })
}

// Returns the sample table with these entries too.
pub fn table_with(entries: [Str]) -> Text { "\{{entries.join(", ")}, {table_json[1..]}" }

// Puts a time such as "03-10 18:30" in 2027, and leaves any other as it is.
fn with_year(time: Str) -> Text {
  if time.bytes is [_, _, '-', _, _, ' ', ..] { "2027-{time}" } else { time }
}

fn flight_json(flight: Str) -> Text {
  [number, from, departs, to, arrives] = flight.split_text(" | ").list() else panic("it has five")
  json.object()
    .put("number", number)
    .put("from", from)
    .put("departs", with_year(departs))
    .put("to", to)
    .put("arrives", with_year(arrives))
    .finish()
}

pub fn flights_json(flights: [Str]) -> Text {
  "[{flights.map(flight => flight_json(flight)).join(", ")}]"
}

// Writes an offer. Each flight is like `ba112` below. The price and any `more` fields are put in
// the JSON as they are, so that a test can write them as a careless supplier would.
pub fn offer_json(
  price: Str,
  out: [Str],
  back: [Str] = [],
  currency: Str = "USD",
  more: Str = "",
) -> Text {
  var text = "\{\"currency\": \"{currency}\", \"price\": {price}, \"flights\": {flights_json(out)}"
  if not back.is_empty() { text.add(", \"return\": {flights_json(back)}") }
  if not more.is_empty() { text.add(", {more}") }
  text + "}"
}

pub const ba112 = "BA112 | JFK | 03-10 18:30 | LHR | 03-11 06:30"
pub const aa100 = "AA100 | JFK | 03-10 18:30 | LHR | 03-11 06:15"
pub const ba117 = "BA117 | LHR | 03-17 11:00 | JFK | 03-17 15:00"
pub const ei104 = "EI104 | JFK | 03-10 11:00 | DUB | 03-10 22:00"
pub const ei152 = "EI152 | DUB | 03-11 06:30 | LHR | 03-11 07:55"
pub const acme_a1 = `"supplier": "Acme", "id": "A1"`

test "the example is printed as text" with scenarios {
  with_tool(() => {
    expect run_command("--airports table", input: sample_offers)
      == CommandResult { stdout: sample_report }
  })
}

test "no offers is no error" with scenarios {
  with_tool(() => {
    expect run_command("--airports table none")
      == CommandResult { stdout: "0 offers: 0 kept, 0 invalid, 0 merged, 0 beaten\n" }
  })
}

test "a supplier can't forge a line of the report" with scenarios {
  (fake, escaped) = ("x\nFAKE\x1b[2J", `"x\nFAKE\u001b[2J"`)
  offer = each(
    offer_json("412.5", [ei104, ei152], more: "\"supplier\": {escaped}"),
    offer_json("412.5", [ei104, ei152], more: "\"id\": {escaped}"),
    offer_json("412.5", ["{fake} | JFK | 03-10 11:00 | DUB | 03-10 22:00", ei152]),
    offer_json("412.5", ["EI104 | JFK | 03-10 11:00 | {fake} | 03-10 22:00", ei152]),
    offer_json("412.5", ["EI104 | JFK | 03-10 {fake} | DUB | 03-10 22:00", ei152]),
  )
  with_tool(() => {
    ran = run_command("--airports table", input: "[{offer}]")
    expect ran.stdout.contains("FAKE")
    expect not ran.stdout.contains("\nFAKE") and not ran.stdout.contains("\x1b")
  })
}

test "input that can't be used at all gives 2, and prints no results" with scenarios {
  (arguments, input, message) = each(
    ("--airports x none", "", `"x": no such file or folder`),
    ("--airports table x", "", `"x": no such file or folder`),
    ("--airports none none", "", "the airport table: "),
    ("--airports table", "", "the offers aren't a JSON list: "),
    ("--airports table", `{}`, "the offers aren't a JSON list: "),
    ("--airports table", "[7, ", "the offers aren't a JSON list: "),
    ("none", "", "--airports"),
  )
  with_tool(() => {
    ran = run_command(arguments, input: input)
    expect (ran.exit_code, ran.stdout) == (2, "")
    expect ran.stderr.starts_with("flightfilter: ") and ran.stderr.contains(message)
  })
}

test "a reader that goes away ends the tool with 141" with scenarios {
  with_tool(() => {
    process = start_command("--airports table none")
    process.close_output()
    expect process.wait_for_exit(1m) == 141
  })
}

test "a bad position gives 2, and names its airport" with scenarios {
  (before, after) = each(("40.64", "90.5"), (`, "longitude": -73.78`, ""))
  with_tool(() => {
    write_file("table", table_json.replace(before, after))
    ran = run_command("--airports table none")
    expect (ran.exit_code, ran.stdout) == (2, "")
    expect ran.stderr.starts_with("flightfilter: the airport table: JFK.position.")
  })
}

test "periods that overlap by a minute give 2, and name their airport" with scenarios {
  summer = `"IST", "from": "2027-03-28T`
  message = "flightfilter: the airport table: DUB: two periods of its clock overlap\n"
  with_tool(() => {
    write_file("table", table_json.replace("{summer}01:00", "{summer}00:59"))
    expect run_command("--airports table", input: "[{offer_json("500", [ba112])}]")
      == CommandResult { exit_code: 2, stderr: message }
  })
}
