// Lays out a report for people to read.
import printf
import ./clocks { minutes_per_day }
import ./ranking { Market, Route }
import ./reasons { counts_text, duration_text, label_text, price_text }
import ./report { DirectionRow, EventRow, FlightRow, RemovalKind, Report, Result }
import ./trips { Layover }

fn marker_text(days: Int) -> Text {
  // Only the first day goes unmarked. Any other marker has a sign, and reads back as its days.
  claim result.is_empty() == (days == 0)
  claim if days != 0 { result[0] is '+' | '-' and parsed_int(result) == days }

  if days == 0 { "" } else if days > 0 { "+{days}" } else { "{days}" }
}

// Writes an event as in "LHR 06:30+1".
fn event_text(event: EventRow) -> Text {
  "{event.airport} {event.clock}{marker_text(event.day_marker)}"
}

fn span_text(first: FlightRow, last: FlightRow) -> Text {
  "{event_text(first.departure)} -> {event_text(last.arrival)}"
}

fn layover_text(layover: Layover, before: FlightRow, after: FlightRow) -> Text {
  wait = if layover.is_overnight { "overnight wait" } else { "wait" }
  place = if layover.changes_airport {
    ", with an airport change from {before.arrival.airport} to {after.departure.airport}"
  } else {
    " at {before.arrival.airport}"
  }

  "{duration_text(layover.minutes)} {wait}{place}"
}

// Writes a stay as in "6d 4h30m".
fn stay_text(minutes: Int) -> Text {
  (days, rest) = (minutes / minutes_per_day, duration_text(minutes % minutes_per_day))
  if days == 0 { rest } else { "{days}d {rest}" }
}

fn direction_span(direction: DirectionRow) -> Text {
  span_text(direction.flights[0], direction.flights[direction.flights.size - 1])
}

fn add_legs(edit lines: List<Text>, indent: Str, direction: DirectionRow) {
  for at, flight in direction.flights {
    lines.push(
      "{indent}{duration_text(flight.minutes)} {flight.number} {span_text(flight, flight)}"
    )
    if direction.layovers.get(at) is some(layover) {
      lines.push("{indent}{layover_text(layover, flight, direction.flights[at + 1])}")
    }
  }
}

// Adds a direction of a return trip, under its name.
fn add_direction(edit lines: List<Text>, name: Str, direction: DirectionRow) {
  lines.push("    {name} {direction_span(direction)}")
  add_legs(edit lines, "      ", direction)
}

fn result_lines(listed: Result) -> List<Text> {
  back_counts = listed.back.map(back => back.direction.counts())
  counts = counts_text(listed.price, listed.market.currency, listed.out.counts(), back_counts)
  var lines = List<Text>()
  if listed.back is some(back) {
    lines.push("  {counts}  {label_text(listed.offer)}")
    add_direction(edit lines, "out", listed.out)
    lines.push("    stay {stay_text(back.stay_minutes)}")
    add_direction(edit lines, "back", back.direction)
  } else {
    lines.push("  {counts}  {direction_span(listed.out)}  {label_text(listed.offer)}")
    add_legs(edit lines, "    ", listed.out)
  }

  for quote in listed.other_offers {
    lines.push("    also {price_text(quote.price)} from {label_text(quote.offer)}")
  }

  lines
}

fn route_text(route: Route) -> Text { "{route.from} to {route.to} on {route.date}" }

fn heading(market: Market) -> Text {
  back = market.back.map(route => ", back {route_text(route)}") else ""
  "{route_text(market.out)}{back}, in {market.currency}"
}

fn summary(outcome: Report) -> Text {
  total = outcome.results.size + outcome.removed.size
  kept = outcome.results.size.with_commas()
  removals = RemovalKind.all.map(kind => {
    "{outcome.removed.count(removal => removal.kind == kind).with_commas()} {kind.name}"
  })

  "{total.with_noun("offer", "offers")}: {kept} kept, {removals.join(", ")}"
}

pub fn render(outcome: Report) -> Text {
  var lines = List<Text>()
  for at, listed in outcome.results {
    market = listed.market
    if at == 0 or market != outcome.results[at - 1].market { lines.push(heading(market)) }

    lines.append(result_lines(listed))
    lines.push("")
  }

  if not outcome.removed.is_empty() {
    lines.push("Removed")
    for removal in outcome.removed {
      lines.push("  {label_text(removal.offer)}: {removal.reason}")
    }

    lines.push("")
  }

  lines.push(summary(outcome))

  // A supplier's name mustn't be able to forge a line, or to drive the terminal.
  var text = ""
  for line in lines { text.add("{printf.replace_control_chars(line)}\n") }
  text
}
