// Compares the whole report with a slow model. The model begins from the true instants, writes them
// as a supplier might, and shares no code with the program.
import ./helpers { minutes, table_json }
import ./text_report

table Route    | codes: Str {
  nonstop      | "JFK LHR"
  from_newark  | "EWR LHR"
  via_dublin   | "JFK DUB DUB LHR"
  two_stops    | "JFK DUB DUB LHR LHR LGW"
  via_london   | "JFK LHR LGW DUB"
  doubles_back | "JFK LHR LGW DUB DUB LHR"
  to_dublin    | "JFK DUB"
  no_transfer  | "JFK DUB LGW LHR"
}

type Style = bare | offset | abbreviation | unknown_zone
type Choice = Int where 0 <= it <= 2
type Pace = Int where 0 <= it <= 4
type Wait = Int where 0 <= it <= 3

// There are few choices, so that offers often tie or share their flights.
data Draft { route: Route, start: Choice, pace: Pace, wait: Wait, price: Choice, style: Style }

fn Draft.codes(self) -> List<Str> { @route.codes.words().list() }

fn Draft.stops(self) -> Int { @codes().size / 2 - 1 }

// From JFK to LHR, half of 556 is just enough, and 277 is a minute short.
fn Draft.flight_minutes(self) -> Int { [1140, 1141, 600, 556, 277][@pace] / (@stops() + 1) }

// The longest can end at 01:59, a minute short of being overnight.
fn Draft.wait_minutes(self) -> Int { [44, 75, 180, 690][@wait] }

// Returns the instants of the departures and arrivals. New York's clocks change at 07:00.
fn Draft.instants(self) -> List<Int> {
  var instants: List<Int> = [minutes("2027-03-14 04:59") + [0, 120, 121][@start]]
  for at in 1..@codes().size {
    instants.push(instants[at - 1] + if at % 2 == 1 { @flight_minutes() } else { @wait_minutes() })
  }

  instants
}

fn Draft.length(self) -> Int { @instants()[@codes().size - 1] - @instants()[0] }

fn zone_at(code: Str, instant: Int) -> (Int, Str, Str) {
  if code != "JFK" and code != "EWR" { return (0, "Z", "GMT") }
  if instant < minutes("2027-03-14 07:00") { (-5, "-05:00", "EST") } else { (-4, "-04:00", "EDT") }
}

// Returns a time such as "2027-03-14T01:59".
fn Draft.local(self, at: Int) -> Text {
  instant = @instants()[at]
  time.format(Moment.from_seconds(instant * 60 + zone_at(@codes()[at], instant).0 * 3600))[..16]
}

fn Draft.day_of_month(self, at: Int) -> Int { @local(at)[8..10].to_int() else panic("it's a day") }

fn Draft.written(self, at: Int) -> Text {
  (_, offset, abbreviation) = zone_at(@codes()[at], @instants()[at])
  @local(at) + match @style {
    :bare => ""
    :offset => offset
    :abbreviation => " {abbreviation}"
    :unknown_zone => " XST"
  }
}

fn Draft.json(self) -> Text {
  var flights = List<Text>()
  for at in 0..@codes().size by 2 {
    flights.push(
      json.object()
        .put("number", "XX{at}")
        .put("from", @codes()[at])
        .put("departs", @written(at))
        .put("to", @codes()[at + 1])
        .put("arrives", @written(at + 1))
        .finish()
    )
  }

  `{"currency": "USD", "price": ` + "{@price + 1}, \"flights\": [{flights.join(",")}]}"
}

// The great circles between the sample's positions, rounded up.
fn kilometers(from: Str, to: Str) -> Int {
  match "{from} {to}" {
    "JFK LHR" => 5541
    "EWR LHR" => 5563
    "JFK DUB" => 5104
    "DUB LHR" => 450
    "LGW DUB" => 485
    "LHR LGW" | "LGW LHR" => 40
    else => panic("no route has that flight")
  }
}

fn Draft.is_too_quick(self) -> Bool {
  @codes().chunks(2).any(ends => kilometers(ends[0], ends[1]) > 20 * @flight_minutes())
}

fn Draft.is_valid(self, has_positions: Bool) -> Bool {
  if has_positions and @is_too_quick() { return false }
  @style != :unknown_zone and match @route {
    :nonstop | :from_newark | :to_dublin => true
    :via_dublin => @wait_minutes() >= 45
    :two_stops => @wait_minutes() >= 75
    :via_london | :doubles_back => @wait_minutes() >= 180
    :no_transfer => false
  }
}

fn Draft.beats(self, other: Draft) -> Bool {
  gains = [other.price - @price, other.length() - @length(), other.stops() - @stops()]
  @route.codes.ends_with("DUB") == other.route.codes.ends_with("DUB")
    and @day_of_month(0) == other.day_of_month(0)
    and gains.all(gain => gain >= 0)
    and gains.any(gain => gain > 0)
}

fn Draft.has_flights_of(self, other: Draft) -> Bool {
  @route == other.route and @instants() == other.instants()
}

// Returns none for a result.
fn expected_removal(drafts: [Draft], at: Int, has_positions: Bool) -> RemovalKind? {
  draft = drafts[at]
  if not draft.is_valid(has_positions) { return :invalid }
  for other_at, other in drafts {
    is_earlier = (other.price, other_at) < (draft.price, at)
    if other.is_valid(has_positions) and other.has_flights_of(draft) and is_earlier {
      return :merged
    }
  }

  if drafts.any(other => other.is_valid(has_positions) and other.beats(draft)) {
    :beaten
  } else {
    none
  }
}

// Whether the wait that begins with the event at `at` is overnight. Every wait is on GMT.
fn Draft.is_overnight(self, at: Int) -> Bool {
  instants = @instants()
  night_minutes = List
    .filled_by(instants[at + 1] - instants[at], waited => instants[at] + waited)
    .count(minute => minute % 1440 / 60 is not 6..=21)
  night_minutes >= 240
}

fn Draft.changes_airport(self, at: Int) -> Bool { @codes()[at] != @codes()[at + 1] }

fn Draft.heading(self) -> Text {
  city = if @route.codes.ends_with("DUB") { "DUB" } else { "LON" }
  "NYC to {city} on {@local(0)[..10]}, in USD"
}

fn Draft.printed_event(self, at: Int) -> Text {
  days = @day_of_month(at) - @day_of_month(0)
  "{@codes()[at]} {@local(at)[11..]}{["", "+1", "+2", "+3"][days]}"
}

fn hours(length: Int) -> Text { "{length / 60}h{length % 60 / 10}{length % 10}m" }

fn Draft.printed_legs(self) -> Text {
  var text = ""
  for at in 0..@codes().size - 1 {
    text.add("    {hours(@instants()[at + 1] - @instants()[at])} ")
    if at % 2 == 0 {
      text.add("XX{at} {@printed_event(at)} -> {@printed_event(at + 1)}\n")
      continue
    }

    (from, to) = (@codes()[at], @codes()[at + 1])
    text.add(if @is_overnight(at) { "overnight wait" } else { "wait" })
    text.add(
      if @changes_airport(at) {
        ", with an airport change from {from} to {to}\n"
      } else {
        " at {from}\n"
      }
    )
  }

  text
}

// Returns the text report as far as its removals.
fn expected_results(drafts: [Draft], has_positions: Bool) -> Text {
  var order = List.filled_by(drafts.size, at => at)
  order.sort_by(at => (drafts[at].price, drafts[at].length(), drafts[at].stops()))
  var kept = order.filter(at => expected_removal(drafts, at, has_positions) is none)
  kept.sort_by(at => (drafts[at].day_of_month(0), drafts[at].heading()))

  var text = ""
  for at in kept {
    draft = drafts[at]
    if not text.contains(draft.heading()) { text.add("{draft.heading()}\n") }
    stops = ["nonstop", "1 stop", "2 stops"][draft.stops()]
    text.add(
      "  {draft.price + 1}.00 USD, {hours(draft.length())}, {stops}  {draft.printed_event(0)}"
    )
    text.add(" -> {draft.printed_event(draft.codes().size - 1)}  #{at + 1}\n{draft.printed_legs()}")
    for other in order {
      if other != at
          and drafts[other].is_valid(has_positions)
          and drafts[other].has_flights_of(draft) {
        text.add("    also {drafts[other].price + 1}.00 from #{other + 1}\n")
      }
    }

    text.add("\n")
  }

  text
}

fn expect_as_modeled(drafts: [Draft], has_positions: Bool) {
  lines = table_json.lines().filter(line => has_positions or not line.contains("position"))
  known = airports.read(lines.join("\n"))
  outcome = Report.of(known, Inbox.read(drafts.map(draft => draft.json())))
  kept = outcome.results.map(listed => listed.offer.number)
  expect (kept + outcome.removed.map(removal => removal.offer.number)).sorted()
    == List.filled_by(drafts.size, at => at + 1)

  expect outcome.removed.map(removal => removal.offer.number).is_sorted()
  printed = text_report.render(outcome)
  removals_start = printed.find_bytes("Removed\n") else printed.find_bytes("{drafts.size} offer")
  expect printed[..removals_start else panic("it has a summary")]
    == expected_results(drafts, has_positions)

  for removal in outcome.removed {
    draft = drafts[removal.offer.number - 1]
    expect expected_removal(drafts, removal.offer.number - 1, has_positions) == removal.kind
    expect (removal.in_favor_of is none) == (removal.kind == :invalid)
    other = removal.in_favor_of else continue
    if removal.kind == :merged { expect drafts[other - 1].has_flights_of(draft) }
    if removal.kind == :beaten { expect kept.has(other) and drafts[other - 1].beats(draft) }
  }

  for listed in outcome.results {
    draft = drafts[listed.offer.number - 1]
    expect expected_removal(drafts, listed.offer.number - 1, has_positions) is none
    expect (listed.price.units, listed.minutes, listed.stops)
      == ((draft.price + 1) * 1000, draft.length(), draft.stops())
    expect listed.layovers == List.filled_by(draft.stops(), stop => Layover {
      minutes: draft.wait_minutes(),
      changes_airport: draft.changes_airport(2 * stop + 1),
      is_overnight: draft.is_overnight(2 * stop + 1),
    })

    expect listed.other_offers.size + 1
      == drafts.count(other => other.is_valid(has_positions) and other.has_flights_of(draft))
    for at, event in listed.flights.flat_map(flight => [flight.departure, flight.arrival]) {
      expect "{event.airport} {event.date}T{event.clock}" == "{draft.codes()[at]} {draft.local(at)}"
      expect event.day_marker == draft.day_of_month(at) - draft.day_of_month(0)
    }
  }
}

test "the report agrees with the model" (drafts: List<Draft>) {
  expect_as_modeled(drafts, has_positions: true)
  expect_as_modeled(drafts, has_positions: false)
}

// Among others, a trip with a long wait is nearly always beaten, and its wait isn't shown.
test "each kind of trip, by itself, agrees with the model" {
  (route, start, pace, wait) = (each(Route.all), each(0..3), each(0..5), each(0..4))
  expect_as_modeled([Draft { route, start, pace, wait, price: 0, style: :bare }], each(true, false))
}
