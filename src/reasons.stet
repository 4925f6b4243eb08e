// Words the reason for each removal, so that a supplier could act on it.
import json
import ./clocks { Doubt }
import ./offers { Label, Offer, Price, Problem }
import ./trips { DirectionCounts, Impossible, ShortStay }
import ./written_times { Flaw }

// Writes an offer's label as in "#3 Acme A-17".
pub fn label_text(label: Label) -> Text {
  var text = "#{label.number}"
  if label.supplier is some(supplier) { text.add(" {supplier}") }
  if label.id is some(id) { text.add(" {id}") }
  text
}

// Shows two decimal places, or three if the third matters.
pub fn price_text(price: Price) -> Text {
  text = price.text()
  text.strip_suffix("0") else text
}

pub fn duration_text(minutes: Int) -> Text {
  require minutes >= 0

  "{minutes / 60}h{(minutes % 60).zero_pad(2)}m"
}

// Writes one direction's counts, as in "8h00m, nonstop".
fn direction_text(counts: DirectionCounts) -> Text {
  stops = if counts.stops == 0 { "nonstop" } else { counts.stops.with_noun("stop", "stops") }
  "{duration_text(counts.minutes)}, {stops}"
}

// Writes the counts on which trips compete, as in "412.50 USD, 8h00m, nonstop", or with a return,
// "820.00 USD; out 7h00m, nonstop; back 8h00m, nonstop".
pub fn counts_text(
  price: Price,
  currency: Str,
  out: DirectionCounts,
  back: DirectionCounts?,
) -> Text {
  cost = "{price_text(price)} {currency}"
  match back {
    none => "{cost}, {direction_text(out)}"
    some(counts) => "{cost}; out {direction_text(out)}; back {direction_text(counts)}"
  }
}

fn offer_counts(offer: Offer) -> Text {
  counts_text(
    offer.price,
    offer.currency,
    offer.out.counts(),
    offer.back.map(trip => trip.counts()),
  )
}

pub fn merged(offer: Offer, cheapest: Offer) -> Text {
  prices = if offer.price == cheapest.price {
    "at the same price"
  } else {
    "for {price_text(cheapest.price)} instead of {price_text(offer.price)} {offer.currency}"
  }

  "#{cheapest.label.number} has the same flights {prices}"
}

pub fn beaten(offer: Offer, winner: Offer) -> Text {
  "#{winner.label.number} ({offer_counts(winner)}) beats it ({offer_counts(offer)})"
}

pub fn invalid(problem: Problem) -> Text {
  match problem {
    :malformed(message) => "the offer is malformed: {message}"
    :unknown_airport(code) => "the airport {json.quote(code)} isn't in the table"
    :unreadable_time(written, flaw) => "{json.quote(written)} {flaw_text(flaw)}"
    :doubtful_time(written, code, doubt) => "{json.quote(written)} {doubt_text(code, doubt)}"
    :impossible(why) => impossible_text(why)
    :on_return(fault) => "on the return, {invalid(fault)}"
    :short_stay(stay) => short_stay_text(stay)
  }
}

fn short_stay_text(stay: ShortStay) -> Text {
  if stay.minutes < 0 {
    "the return leaves {duration_text(-stay.minutes)} before the outbound lands"
  } else {
    "the stay has {duration_text(stay.minutes)}, and needs {duration_text(stay.needed)}"
  }
}

table flaw_text(flaw: Flaw) -> Str {
  :unknown_layout => "isn't a real date and time in a known layout"
  :has_seconds    => "isn't on a whole minute"
  :wrong_weekday  => "names the wrong day of the week"
  :two_offsets    => "gives both universal time and another offset"
}

fn doubt_text(code: Str, doubt: Doubt) -> Text {
  match doubt {
    :not_in_table => "is outside the dates that the table covers for {code}"
    :skipped => "never happens at {code}, whose clocks skip it"
    :repeated => "happens twice at {code}, whose clocks go back, and doesn't say which it means"
    :wrong_zone(period) => {
      name = period.abbreviation.map(abbreviation => " {abbreviation}") else ""
      "doesn't match the zone at {code}, which is then {clocks.offset_text(period.offset)}{name}"
    }
  }
}

fn impossible_text(why: Impossible) -> Text {
  match why {
    :no_flights => "the offer has no flights"
    :goes_nowhere(flight) => "{flight} lands at the airport that it leaves from"
    :lands_too_soon(flight) => "{flight} doesn't land after it leaves"
    :no_transfer(from, to) =>
      "it lands at {from} and goes on from {to}, with no transfer in the table"
    :short_connection(from, to, minutes, minimum) => {
      place = if from == to { "at {from}" } else { "from {from} to {to}" }
      if minutes < 0 {
        "the connection {place} leaves {duration_text(-minutes)} before the flight to it lands"
      } else {
        "the connection {place} has {duration_text(minutes)}, and needs {duration_text(minimum)}"
      }
    }
    :too_quick(flight, from, to, minutes, least) => {
      takes = "{flight} takes {duration_text(minutes)} from {from} to {to}"
      "{takes}, and needs at least {duration_text(least)}"
    }
  }
}
