// Lays out a report for people to read.
import printf
import ./reasons { counts_text, duration_text, label_text, price_text }
import ./report { EventRow, FlightRow, RemovalKind, Report, Result }
import ./trips { Layover }

fn marker_text(days: Int) -> Text {
  // Only the first day goes unmarked. Any other marker has a sign, and reads back as its days.
  claim result.is_empty() == (days == 0)
  claim if days != 0 { result[0] is '+' | '-' and parsed_int(result) == days }

  if days == 0 { "" } else if days > 0 { "+{days}" } else { "{days}" }
}

// Writes an event as in "LHR 06:30+1".
fn event_text(event: EventRow) -> Text {
  "{event.airport} {event.clock}{marker_text(event.day_marker)}"
}

fn span_text(first: FlightRow, last: FlightRow) -> Text {
  "{event_text(first.departure)} -> {event_text(last.arrival)}"
}

fn layover_text(layover: Layover, before: FlightRow, after: FlightRow) -> Text {
  wait = if layover.is_overnight { "overnight wait" } else { "wait" }
  place = if layover.changes_airport {
    ", with an airport change from {before.arrival.airport} to {after.departure.airport}"
  } else {
    " at {before.arrival.airport}"
  }

  "{duration_text(layover.minutes)} {wait}{place}"
}

fn result_lines(listed: Result) -> List<Text> {
  flights = listed.flights
  counts = counts_text(listed.price, listed.market.currency, listed.minutes, listed.stops)
  span = span_text(flights[0], flights[flights.size - 1])
  var lines: List<Text> = ["  {counts}  {span}  {label_text(listed.offer)}"]
  for at, flight in flights {
    lines.push("    {duration_text(flight.minutes)} {flight.number} {span_text(flight, flight)}")
    if listed.layovers.get(at) is some(layover) {
      lines.push("    {layover_text(layover, flight, flights[at + 1])}")
    }
  }

  for quote in listed.other_offers {
    lines.push("    also {price_text(quote.price)} from {label_text(quote.offer)}")
  }

  lines
}

fn summary(outcome: Report) -> Text {
  total = outcome.results.size + outcome.removed.size
  kept = outcome.results.size.with_commas()
  removals = RemovalKind.all.map(kind => {
    "{outcome.removed.count(removal => removal.kind == kind).with_commas()} {kind.name}"
  })

  "{total.with_noun("offer", "offers")}: {kept} kept, {removals.join(", ")}"
}

pub fn render(outcome: Report) -> Text {
  var lines = List<Text>()
  for at, listed in outcome.results {
    market = listed.market
    if at == 0 or market != outcome.results[at - 1].market {
      lines.push("{market.from} to {market.to} on {market.date}, in {market.currency}")
    }

    lines.append(result_lines(listed))
    lines.push("")
  }

  if not outcome.removed.is_empty() {
    lines.push("Removed")
    for removal in outcome.removed {
      lines.push("  {label_text(removal.offer)}: {removal.reason}")
    }

    lines.push("")
  }

  lines.push(summary(outcome))

  // A supplier's name mustn't be able to forge a line, or to drive the terminal.
  var text = ""
  for line in lines { text.add("{printf.replace_control_chars(line)}\n") }
  text
}
