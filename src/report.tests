// Compares the whole report with a slow model. The model begins from the true instants, writes them
// as a supplier might, and shares no code with the program.
import ./helpers { minutes, sample_airports }

table Route   | codes: Str {
  nonstop     | "JFK LHR"
  from_newark | "EWR LHR"
  via_dublin  | "JFK DUB DUB LHR"
  two_stops   | "JFK DUB DUB LHR LHR LGW"
  via_london  | "JFK LHR LGW DUB"
  to_dublin   | "JFK DUB"
  no_transfer | "JFK DUB LGW LHR"
}

type Style = bare | offset | abbreviation | unknown_zone
type Choice = Int where 0 <= it <= 2

// There are few choices, so that offers often tie or share their flights.
data Draft { route: Route, start: Choice, pace: Choice, wait: Choice, price: Choice, style: Style }

fn Draft.codes(self) -> List<Str> { @route.codes.words().list() }

fn Draft.stops(self) -> Int { @codes().size / 2 - 1 }

fn Draft.wait_minutes(self) -> Int { [44, 75, 180][@wait] }

// Returns the instants of the departures and arrivals. New York's clocks change at 07:00.
fn Draft.instants(self) -> List<Int> {
  var instants: List<Int> = [minutes("2027-03-14 04:59") + [0, 120, 121][@start]]
  for at in 1..@codes().size {
    flight_minutes = [1140, 1141, 600][@pace] / (@stops() + 1)
    instants.push(instants[at - 1] + if at % 2 == 1 { flight_minutes } else { @wait_minutes() })
  }

  instants
}

fn Draft.length(self) -> Int { @instants()[@codes().size - 1] - @instants()[0] }

fn zone_at(code: Str, instant: Int) -> (Int, Str, Str) {
  if code != "JFK" and code != "EWR" { return (0, "Z", "GMT") }
  if instant < minutes("2027-03-14 07:00") { (-5, "-05:00", "EST") } else { (-4, "-04:00", "EDT") }
}

// Returns a time such as "2027-03-14T01:59".
fn Draft.local(self, at: Int) -> Text {
  instant = @instants()[at]
  time.format(Moment.from_seconds(instant * 60 + zone_at(@codes()[at], instant).0 * 3600))[..16]
}

fn Draft.day_of_month(self, at: Int) -> Int { @local(at)[8..10].to_int() else panic("it's a day") }

fn Draft.written(self, at: Int) -> Text {
  (_, offset, abbreviation) = zone_at(@codes()[at], @instants()[at])
  @local(at) + match @style {
    :bare => ""
    :offset => offset
    :abbreviation => " {abbreviation}"
    :unknown_zone => " XST"
  }
}

fn Draft.json(self) -> Text {
  var flights = List<Text>()
  for at in 0..@codes().size by 2 {
    flights.push(
      json.object()
        .put("number", "XX{at}")
        .put("from", @codes()[at])
        .put("departs", @written(at))
        .put("to", @codes()[at + 1])
        .put("arrives", @written(at + 1))
        .finish()
    )
  }

  `{"currency": "USD", "price": ` + "{@price + 1}, \"flights\": [{flights.join(",")}]}"
}

fn Draft.is_valid(self) -> Bool {
  @style != :unknown_zone and match @route {
    :nonstop | :from_newark | :to_dublin => true
    :via_dublin => @wait_minutes() >= 45
    :two_stops => @wait_minutes() >= 75
    :via_london => @wait_minutes() >= 180
    :no_transfer => false
  }
}

fn Draft.beats(self, other: Draft) -> Bool {
  gains = [other.price - @price, other.length() - @length(), other.stops() - @stops()]
  @route.codes.ends_with("DUB") == other.route.codes.ends_with("DUB")
    and @day_of_month(0) == other.day_of_month(0)
    and gains.all(gain => gain >= 0)
    and gains.any(gain => gain > 0)
}

fn Draft.has_flights_of(self, other: Draft) -> Bool {
  @route == other.route and @instants() == other.instants()
}

// Returns none for a result.
fn expected_removal(drafts: [Draft], at: Int) -> RemovalKind? {
  draft = drafts[at]
  if not draft.is_valid() { return :invalid }
  for other_at, other in drafts {
    is_earlier = (other.price, other_at) < (draft.price, at)
    if other.is_valid() and other.has_flights_of(draft) and is_earlier { return :merged }
  }

  if drafts.any(other => other.is_valid() and other.beats(draft)) { :beaten } else { none }
}

test "the report agrees with the model" (drafts: List<Draft>) {
  outcome = Report.of(sample_airports(), Inbox.read(drafts.map(draft => draft.json())))
  kept = outcome.results.map(listed => listed.offer.number)
  expect (kept + outcome.removed.map(removal => removal.offer.number)).sorted()
    == List.filled_by(drafts.size, at => at + 1)

  for removal in outcome.removed {
    draft = drafts[removal.offer.number - 1]
    expect expected_removal(drafts, removal.offer.number - 1) == removal.kind
    expect (removal.in_favor_of is none) == (removal.kind == :invalid)
    other = removal.in_favor_of else continue
    if removal.kind == :merged { expect drafts[other - 1].has_flights_of(draft) }
    if removal.kind == :beaten { expect kept.has(other) and drafts[other - 1].beats(draft) }
  }

  for listed in outcome.results {
    draft = drafts[listed.offer.number - 1]
    expect expected_removal(drafts, listed.offer.number - 1) is none
    expect (listed.price.units, listed.minutes, listed.stops)
      == ((draft.price + 1) * 1000, draft.length(), draft.stops())
    expect listed.layovers.all(layover => layover.minutes == draft.wait_minutes())
    expect listed.other_offers.size + 1
      == drafts.count(other => other.is_valid() and other.has_flights_of(draft))
    for at, event in listed.flights.flat_map(flight => [flight.departure, flight.arrival]) {
      expect "{event.airport} {event.date}T{event.clock}" == "{draft.codes()[at]} {draft.local(at)}"
      expect event.day_marker == draft.day_of_month(at) - draft.day_of_month(0)
    }
  }
}
