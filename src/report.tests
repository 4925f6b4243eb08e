// Compares the whole report with a slow model. The model begins from the true instants, writes them
// as a supplier might, and shares no code with the program.
import ./helpers { minutes, table_json }
import ./json_report
import ./text_report

table Route    | codes: Str                | least_wait: Int? {
  nonstop      | "JFK LHR"                 | 0
  from_newark  | "EWR LHR"                 | 0
  via_dublin   | "JFK DUB DUB LHR"         | 45
  two_stops    | "JFK DUB DUB LHR LHR LGW" | 75
  via_london   | "JFK LHR LGW DUB"         | 180
  doubles_back | "JFK LHR LGW DUB DUB LHR" | 180
  to_dublin    | "JFK DUB"                 | 0
  no_transfer  | "JFK DUB LGW LHR"         | none
}

table BackRoute | codes: Str        | least_wait: Int? {
  nonstop       | "LHR JFK"         | 0
  from_gatwick  | "LGW JFK"         | 0
  via_dublin    | "LHR DUB DUB JFK" | 45
  from_dublin   | "DUB JFK"         | 0
  from_new_york | "JFK LHR"         | 0
  loops         | "LGW DUB DUB LHR" | 45
}

table PriceStyle | layout: Str {
  whole          | "N"
  cents          | "N.00"
  quoted         | `"N.0"`
  exponent       | "N.000e0"
  thousands      | "N.000"
}

type Style =
  | bare
  | offset
  | abbreviation
  | unknown_zone
  | timetable
  | gmt_hours
  | like_marker
  | numeric_name

type Choice = Int where 0 <= it <= 2
type Pace = Int where 0 <= it <= 4
type Wait = Int where 0 <= it <= 3
type Stay = Int where 0 <= it <= 11

// There are few choices, so that offers often tie or share their flights.
data Draft {
  route: Route,
  start: Choice,
  pace: Pace,
  wait: Wait,
  price: Choice,
  style: Style,
  back: BackDraft? = none,
  price_style: PriceStyle = :whole,
}

data BackDraft { route: BackRoute, stay: Stay, pace: Pace, wait: Wait, style: Style }

// An outbound or a return, which leaves at the instant `start`.
data Direction { route: Text, least_wait: Int?, start: Int, pace: Pace, wait: Wait, style: Style }

// New York's clocks change at 07:00.
const first_start = minutes("2027-03-14 04:59")
const next_week = minutes("2027-03-21 23:59")

fn Draft.out(self) -> Direction {
  start = first_start + [0, 120, 121][@start]
  Direction {
    route: @route.codes,
    least_wait: @route.least_wait,
    start,
    pace: @pace,
    wait: @wait,
    style: @style,
  }
}

// The first three leave on each side of a midnight. The others are about as short as a stay may be.
fn Draft.directions(self) -> List<Direction> {
  BackDraft { route, stay, pace, wait, style } = @back else return [@out()]
  start = if stay < 3 {
    next_week + [0, -600, 1][stay]
  } else {
    @out().end() + [-1, 44, 45, 74, 75, 179, 180, 277, 278][stay - 3]
  }

  [@out(), Direction { route: route.codes, least_wait: route.least_wait, start, pace, wait, style }]
}

fn Direction.codes(self) -> List<Str> { @route.words().list() }

fn Direction.last(self) -> Int { @codes().size - 1 }

fn Direction.stops(self) -> Int { @codes().size / 2 - 1 }

// From JFK to LHR, half of 556 is just enough, and 277 is a minute short.
fn Direction.flight_minutes(self) -> Int { [1140, 1141, 600, 556, 277][@pace] / (@stops() + 1) }

// The longest can end at 01:59, a minute short of being overnight.
fn Direction.wait_minutes(self) -> Int { [44, 75, 180, 690][@wait] }

// Returns the instants of the departures and arrivals.
fn Direction.instants(self) -> List<Int> {
  var instants: List<Int> = [@start]
  for at in 1..@codes().size {
    instants.push(instants[at - 1] + if at % 2 == 1 { @flight_minutes() } else { @wait_minutes() })
  }

  instants
}

fn Direction.end(self) -> Int { @instants()[@last()] }

fn Direction.length(self) -> Int { @end() - @start }

fn zone_at(code: Str, instant: Int) -> (Int, Str, Str) {
  if code != "JFK" and code != "EWR" { return (0, "Z", "GMT") }
  if instant < minutes("2027-03-14 07:00") { (-5, "-05:00", "EST") } else { (-4, "-04:00", "EDT") }
}

// Returns a time such as "2027-03-14T01:59".
fn Direction.local(self, at: Int) -> Text {
  instant = @instants()[at]
  time.format(Moment.from_seconds(instant * 60 + zone_at(@codes()[at], instant).0 * 3600))[..16]
}

fn Direction.day_of_month(self, at: Int) -> Int {
  @local(at)[8..10].to_int() else panic("it's a day")
}

// A timetable gives an arrival's clock alone. No flight here lasts a day, so it means the same.
fn Direction.written(self, at: Int) -> Text {
  if @style == :timetable and at % 2 == 1 { return @local(at)[11..] }
  (ahead, offset, abbreviation) = zone_at(@codes()[at], @instants()[at])
  one_digit = if ahead < 0 { "{ahead}" } else { "+{ahead}" }
  @local(at) + match @style {
    :bare | :timetable => ""
    :offset => offset
    :abbreviation => " {abbreviation}"
    :unknown_zone => " XST"
    :gmt_hours => " GMT{one_digit}"
    :like_marker => one_digit
    :numeric_name => if ahead == 0 { " +0000 +00" } else { " {offset} ({offset[..3]})" }
  }
}

// Suppliers who write times differently may also spell a flight's number differently.
fn Direction.json(self) -> Text {
  var flights = List<Text>()
  for at in 0..@codes().size by 2 {
    flights.push(
      json.object()
        .put("number", "{["СУ", "су 0", "Су-00"][Int(@style) % 3]}{at}")
        .put("from", @codes()[at])
        .put("departs", @written(at))
        .put("to", @codes()[at + 1])
        .put("arrives", @written(at + 1))
        .finish()
    )
  }

  "[{flights.join(",")}]"
}

fn Draft.json(self) -> Text {
  back = @directions().get(1).map(direction => ", \"return\": {direction.json()}") else ""
  price = @price_style.layout.replace("N", "{@price + 1}")
  `{"currency": "USD", "price": ` + "{price}, \"flights\": {@out().json()}{back}}"
}

// The great circles between the sample's positions, rounded up.
fn kilometers(from: Str, to: Str) -> Int {
  if from == to { return 0 }
  match "{min(from, to)} {max(from, to)}" {
    "JFK LHR" => 5541
    "JFK LGW" => 5569
    "EWR LHR" => 5563
    "DUB JFK" => 5104
    "DUB LHR" => 450
    "DUB LGW" => 485
    "LGW LHR" => 40
    else => panic("no draft has that pair")
  }
}

fn Direction.is_too_quick(self) -> Bool {
  @codes().chunks(2).any(ends => kilometers(ends[0], ends[1]) > 20 * @flight_minutes())
}

fn Direction.is_valid(self, has_positions: Bool) -> Bool {
  if has_positions and @is_too_quick() { return false }
  if @style is :unknown_zone | :like_marker { return false }
  @least_wait is some(least) and @wait_minutes() >= least
}

table min_connection(code: Str) -> Int {
  "LHR" => 75
  "JFK" => 60
  "LGW" => 50
  else  => 45
}

fn Draft.is_valid(self, has_positions: Bool) -> Bool {
  if @price_style == :thousands { return false }
  if not @directions().all(direction => direction.is_valid(has_positions)) { return false }
  [out, back] = @directions() else return true
  (from, to, stay) = (out.codes()[out.last()], back.codes()[0], back.start - out.end())
  if has_positions and kilometers(from, to) > 20 * stay { return false }
  if "{from} {to}" is "LHR LGW" | "LGW LHR" and stay < 180 { return false }
  stay >= min_connection(from) and stay >= min_connection(to)
}

table city(code: Str) -> Str {
  "JFK" or "EWR" => "NYC"
  "LHR" or "LGW" => "LON"
  else           => "DUB"
}

// Returns the local date of leaving and the two cities.
fn Direction.market(self) -> (Text, Text, Text) {
  (@local(0)[..10], city(@codes()[0]), city(@codes()[@last()]))
}

fn Draft.market(self) -> List<(Text, Text, Text)> {
  @directions().map(direction => direction.market())
}

fn Draft.counts(self) -> List<Int> {
  var counts: List<Int> = [@price]
  for direction in @directions() { counts.extend([direction.length(), direction.stops()]) }
  counts
}

fn Draft.beats(self, other: Draft) -> Bool {
  if @market() != other.market() or @market().any(((_, from, to)) => from == to) { return false }
  (ours, theirs) = (@counts(), other.counts())
  gains = List.filled_by(ours.size, at => theirs[at] - ours[at])
  gains.all(gain => gain >= 0) and gains.any(gain => gain > 0)
}

fn Draft.flights(self) -> List<(Text, List<Int>)> {
  @directions().map(direction => (direction.route, direction.instants()))
}

fn Draft.has_flights_of(self, other: Draft) -> Bool { @flights() == other.flights() }

// Returns none for a result.
fn expected_removal(drafts: [Draft], at: Int, has_positions: Bool) -> RemovalKind? {
  draft = drafts[at]
  if not draft.is_valid(has_positions) { return :invalid }
  for other_at, other in drafts {
    is_earlier = (other.price, other_at) < (draft.price, at)
    if other.is_valid(has_positions) and other.has_flights_of(draft) and is_earlier {
      return :merged
    }
  }

  if drafts.any(other => other.is_valid(has_positions) and other.beats(draft)) {
    :beaten
  } else {
    none
  }
}

// Whether the wait that begins with the event at `at` is overnight. Every wait is on GMT.
fn Direction.is_overnight(self, at: Int) -> Bool {
  instants = @instants()
  night_minutes = List
    .filled_by(instants[at + 1] - instants[at], waited => instants[at] + waited)
    .count(minute => minute % 1440 / 60 is not 6..=21)
  night_minutes >= 240
}

fn Direction.changes_airport(self, at: Int) -> Bool { @codes()[at] != @codes()[at + 1] }

fn Draft.heading(self) -> Text {
  routes = @market().map(((date, from, to)) => "{from} to {to} on {date}")
  "{routes.join(", back ")}, in USD"
}

fn Direction.printed_event(self, at: Int) -> Text {
  days = @day_of_month(at) - @day_of_month(0)
  "{@codes()[at]} {@local(at)[11..]}{["", "+1", "+2", "+3"][days]}"
}

fn hours(length: Int) -> Text { "{length / 60}h{length % 60 / 10}{length % 10}m" }

fn Direction.printed_legs(self, indent: Str) -> Text {
  var text = ""
  for at in 0..@codes().size - 1 {
    text.add("{indent}{hours(@instants()[at + 1] - @instants()[at])} ")
    if at % 2 == 0 {
      text.add("СУ{at} {@printed_event(at)} -> {@printed_event(at + 1)}\n")
      continue
    }

    (from, to) = (@codes()[at], @codes()[at + 1])
    text.add(if @is_overnight(at) { "overnight wait" } else { "wait" })
    text.add(
      if @changes_airport(at) {
        ", with an airport change from {from} to {to}\n"
      } else {
        " at {from}\n"
      }
    )
  }

  text
}

fn Direction.printed_counts(self) -> Text {
  "{hours(@length())}, {["nonstop", "1 stop", "2 stops"][@stops()]}"
}

fn Direction.printed_span(self) -> Text { "{@printed_event(0)} -> {@printed_event(@last())}" }

fn Draft.printed(self, number: Int) -> Text {
  (price, out) = ("  {@price + 1}.00 USD", @out())
  [_, back] = @directions()
    else return "{price}, {out.printed_counts()}  {out.printed_span()}  #{number}\n{out.printed_legs("    ")}"

  stay = back.start - out.end()
  "{price}; out {out.printed_counts()}; back {back.printed_counts()}  #{number}\n"
    + "    out {out.printed_span()}\n{out.printed_legs("      ")}"
    + "    stay {stay / 1440}d {hours(stay % 1440)}\n".replace(" 0d", "")
    + "    back {back.printed_span()}\n{back.printed_legs("      ")}"
}

// Returns the text report as far as its removals.
fn expected_results(drafts: [Draft], has_positions: Bool) -> Text {
  var order = List.filled_by(drafts.size, at => at)
  order.sort_by(at => drafts[at].counts())
  var kept = order.filter(at => expected_removal(drafts, at, has_positions) is none)
  kept.sort_by(at => drafts[at].market())

  var text = ""
  for at in kept {
    draft = drafts[at]
    if not text.lines().has(draft.heading()) { text.add("{draft.heading()}\n") }
    text.add(draft.printed(at + 1))
    for other in order {
      if other != at
          and drafts[other].is_valid(has_positions)
          and drafts[other].has_flights_of(draft) {
        text.add("    also {drafts[other].price + 1}.00 from #{other + 1}\n")
      }
    }

    text.add("\n")
  }

  text
}

fn Direction.expect_shown(self, row: DirectionRow) {
  expect (row.minutes, Int(row.stops)) == (@length(), @stops())
  expect row.layovers == List.filled_by(@stops(), stop => Layover {
    minutes: @wait_minutes(),
    changes_airport: @changes_airport(2 * stop + 1),
    is_overnight: @is_overnight(2 * stop + 1),
  })

  for at, event in row.flights.flat_map(flight => [flight.departure, flight.arrival]) {
    expect "{event.airport} {event.date}T{event.clock}" == "{@codes()[at]} {@local(at)}"
    expect event.day_marker == @day_of_month(at) - @day_of_month(0)
  }
}

// The JSON has a direction's date and cities in `route`, and the rest of it in `fields`.
fn Direction.expect_in_json(self, route: json.Node, fields: json.Node) {
  expect (route.at("date").text(), route.at("from").text(), route.at("to").text()) == @market()
  @expect_shown(fields.decode<DirectionRow>())
}

fn Draft.expect_in_json(self, listed: json.Node) {
  expect listed.at("price").decode<Price>().units == (@price + 1) * 1000
  @out().expect_in_json(listed.at("market"), listed)
  expect (listed.get("return") is none) == (@back is none)
  [out, back] = @directions() else return
  back.expect_in_json(listed.at("return"), listed.at("return"))
  expect listed.at("return").at("stay_minutes").int() == back.start - out.end()
}

fn expect_as_modeled(drafts: [Draft], has_positions: Bool) {
  lines = table_json.lines().filter(line => has_positions or not line.contains("position"))
  known = airports.read(lines.join("\n"))
  outcome = Report.of(known, Inbox.read(drafts.map(draft => draft.json())))
  kept = outcome.results.map(listed => listed.offer.number)
  expect (kept + outcome.removed.map(removal => removal.offer.number)).sorted()
    == List.filled_by(drafts.size, at => at + 1)

  expect outcome.removed.map(removal => removal.offer.number).is_sorted()
  printed = text_report.render(outcome)
  removals_start = printed.find_bytes("Removed\n") else printed.find_bytes("{drafts.size} offer")
  expect printed[..removals_start else panic("it has a summary")]
    == expected_results(drafts, has_positions)

  for removal in outcome.removed {
    draft = drafts[removal.offer.number - 1]
    expect expected_removal(drafts, removal.offer.number - 1, has_positions) == removal.kind
    expect (removal.in_favor_of is none) == (removal.kind == :invalid)
    other = removal.in_favor_of else continue
    if removal.kind == :merged { expect drafts[other - 1].has_flights_of(draft) }
    if removal.kind == :beaten { expect kept.has(other) and drafts[other - 1].beats(draft) }
  }

  in_json = json.parse(json_report.render(outcome))
  for at, listed in outcome.results {
    draft = drafts[listed.offer.number - 1]
    draft.expect_in_json(in_json.at("results").item(at))
    expect expected_removal(drafts, listed.offer.number - 1, has_positions) is none
    expect listed.price.units == (draft.price + 1) * 1000
    expect listed.other_offers.size + 1
      == drafts.count(other => other.is_valid(has_positions) and other.has_flights_of(draft))
    draft.out().expect_shown(listed.out)
    expect (listed.back is none) == (draft.back is none)
    shown = listed.back else continue
    back = draft.directions()[1]
    back.expect_shown(shown.direction)
    expect listed.market.back.map(route => ("{route.date}", route.from, route.to)) == back.market()
    expect shown.stay_minutes == back.start - draft.out().end()
  }
}

test "the report agrees with the model" (drafts: List<Draft>) {
  one_way = drafts.map(draft => Draft { ..draft, back: none })
  expect_as_modeled(one_way, has_positions: true)
  expect_as_modeled(one_way, has_positions: false)
}

test "the report agrees with the model when some offers have a return" (
  drafts: List<Draft>,
  has_positions: Bool,
) {
  expect_as_modeled(drafts, has_positions)
}

// A return trip that's valid and in the one market, as few of the others are.
data Pairing {
  price: Choice,
  out_stops: Bool,
  out_pace: Choice,
  back_stops: Bool,
  back_pace: Choice,
}

fn Pairing.draft(self) -> Draft {
  // With these paces and waits, a trip that stops can be quicker than one that doesn't.
  back_route: BackRoute = if @back_stops { :via_dublin } else { :nonstop }
  back = BackDraft { route: back_route, stay: 0, pace: @back_pace, wait: 1, style: :bare }
  route: Route = if @out_stops { :via_dublin } else { :nonstop }
  Draft { route, start: 0, pace: @out_pace, wait: 1, price: @price, style: :bare, back }
}

test "return trips in one market agree with the model" (pairings: List<Pairing>) {
  expect_as_modeled(pairings.map(pairing => pairing.draft()), has_positions: true)
}

test "a price whose point could mark thousands beats and merges with nothing" (
  pairings: List<(Pairing, PriceStyle)>,
) {
  drafts = pairings.map(((pairing, price_style)) => Draft { ..pairing.draft(), price_style })
  expect_as_modeled(drafts, has_positions: true)
}

test "each kind of stay, by itself, agrees with the model" {
  route: Route = each(:nonstop, :two_stops, :to_dublin)
  back = BackDraft { route: each(BackRoute.all), stay: each(0..12), pace: 0, wait: 3, style: :bare }
  draft = Draft { route, start: 0, pace: 0, wait: 1, price: 0, style: :bare, back }
  expect_as_modeled([draft], each(true, false))
}

// Among others, a trip with a long wait is nearly always beaten, and its wait isn't shown.
test "each kind of trip, by itself, agrees with the model" {
  (route, start, pace, wait) = (each(Route.all), each(0..3), each(0..5), each(0..4))
  expect_as_modeled([Draft { route, start, pace, wait, price: 0, style: :bare }], each(true, false))
}

test "each kind of return trip from a timetable agrees with the model, and merges with its twin" {
  (route, back_route, pace) = (each(Route.all), each(BackRoute.all), each(0, 3, 4))
  back = BackDraft { route: back_route, stay: 0, pace, wait: 3, style: :timetable }
  bare = Draft { route, start: 0, pace, wait: 3, price: 0, style: :timetable, back }
  in_full = Draft { ..bare, style: :offset, back: BackDraft { ..back, style: :offset } }
  expect_as_modeled([bare, in_full], has_positions: true)
}
