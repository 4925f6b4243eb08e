// What the command prints: the results, and a reason for each removal.
import json { Json }
import time
import ./airports { Airports }
import ./clocks
import ./offers { Inbox, Label, Offer, Price, Rejection }
import ./ranking { Market, Ranking }
import ./reasons
import ./report_rules as rules
import ./trips { Event, Layover, Trip }

pub data Report is Json { results: List<Result>, removed: List<Removal> }

pub data Result is Json {
  offer: Label,
  market: Market,
  price: Price,
  minutes: Int,
  stops: Int,
  flights: List<FlightRow>,
  layovers: List<Layover>,
  other_offers: List<Quote>,
}

pub data FlightRow is Json { number: Text, departure: EventRow, arrival: EventRow, minutes: Int }

pub data EventRow is Json {
  airport: Text,
  date: time.Date,
  clock: Text,
  offset: Text,
  day_marker: Int,
}

pub data Quote is Json { offer: Label, price: Price }

pub type RemovalKind = invalid | merged | beaten

// `in_favor_of` is the number of the offer that this one was merged into or beaten by.
pub data Removal is Json { offer: Label, kind: RemovalKind, in_favor_of: Int?, reason: Text }

fn event_row(trip: Trip, event: Event) -> EventRow {
  claim rules.shows_event(result, trip, event)

  EventRow {
    airport: event.airport.code,
    date: event.time.date(),
    clock: clocks.clock_text(event.time.wall.floor_mod(clocks.minutes_per_day)),
    offset: clocks.offset_text(event.time.offset),
    day_marker: trip.day_marker(event),
  }
}

fn result_of(offer: Offer, take other_offers: List<Quote>) -> Result {
  claim rules.shows_offer(result, offer) and result.other_offers == old other_offers

  // The minutes still add up, and the connections are still long enough, as they're reported.
  claim rules.adds_up(result)
  claim every known: Airports {
    if trips.follows_table(known, offer.trip) { rules.meets_minimums(known, result) }
  }

  trip = offer.trip
  flights = trip.flights.map(flight => FlightRow {
    number: flight.number,
    departure: event_row(trip, flight.departure),
    arrival: event_row(trip, flight.arrival),
    minutes: flight.minutes(),
  })

  Result {
    offer: offer.label,
    market: ranking.market(offer),
    price: offer.price,
    minutes: trip.minutes,
    stops: trip.stops(),
    flights,
    layovers: trip.layovers,
    other_offers,
  }
}

// Returns, for each ranked offer, the ones that were merged into it.
fn merged_quotes(ranked: Ranking) -> List<List<Quote>> {
  claim result.size == ranked.offers.size
  claim every into, quotes in result { rules.are_merged_into(quotes, ranked, into) }

  var quotes = List.filled(ranked.offers.size, List<Quote>())
  for at, offer in ranked.offers {
    if ranked.verdicts[at] is :merged(into) {
      quotes[into].push(Quote { offer: offer.label, price: offer.price })
    }
  }

  quotes
}

fn invalid_removal(rejection: Rejection) -> Removal {
  reason = reasons.invalid(rejection.problem)
  Removal { offer: rejection.label, kind: :invalid, in_favor_of: none, reason }
}

fn lost_to(other: Offer, offer: Offer, kind: RemovalKind, reason: Str) -> Removal {
  Removal { offer: offer.label, kind, in_favor_of: other.label.number, reason }
}

// Results are in order of market and then of price. Removals are in the file's order.
fn assemble(ranked: Ranking, rejected: [Rejection]) -> Report {
  // The results are exactly the listed offers.
  claim every listed in result.results {
    any at in 0..ranked.offers.size { rules.is_result_for(listed, ranked, at) }
  }

  claim every at, verdict in ranked.verdicts {
    if verdict is :listed {
      any listed in result.results { rules.is_result_for(listed, ranked, at) }
    }
  }

  // Each removal is of a rejected offer, or names the offer that this one really lost to.
  claim every removal in result.removed {
    (any rejection in rejected { rules.is_removal_of(removal, rejection) })
      or any at in 0..ranked.offers.size { rules.is_removal_for(removal, ranked, at) }
  }

  // No offer is lost or repeated.
  claim result.results.size + result.removed.size == ranked.offers.size + rejected.size
  claim every number: Int {
    rules.count_numbered(result.results, result.removed, number)
      == ranked.offers.count(offer => offer.label.number == number)
        + rejected.count(rejection => rejection.label.number == number)
  }

  var results = List<Result>()
  var removed = rejected.map(rejection => invalid_removal(rejection))
  quotes = merged_quotes(ranked)
  for at, offer in ranked.offers {
    invariant results.size + removed.size == at + rejected.size
    invariant every listed in results {
      any done in 0..at { rules.is_result_for(listed, ranked, done) }
    }

    invariant every done in 0..at {
      if ranked.verdicts[done] is :listed {
        any listed in results { rules.is_result_for(listed, ranked, done) }
      }
    }

    invariant every removal in removed {
      (any rejection in rejected { rules.is_removal_of(removal, rejection) })
        or any done in 0..at { rules.is_removal_for(removal, ranked, done) }
    }

    invariant every number: Int {
      rules.count_numbered(results, removed, number)
        == ranked.offers[..at].count(done => done.label.number == number)
          + rejected.count(rejection => rejection.label.number == number)
    }

    match ranked.verdicts[at] {
      :listed => results.push(result_of(offer, quotes[at]))
      :merged(into) => {
        cheapest = ranked.offers[into]
        removed.push(lost_to(cheapest, offer, :merged, reasons.merged(offer, cheapest)))
      }
      :beaten(index) => {
        winner = ranked.offers[index]
        removed.push(lost_to(winner, offer, :beaten, reasons.beaten(offer, winner)))
      }
    }
  }

  results.sort_by(listed => listed.market)
  removed.sort_by(removal => removal.offer.number)
  Report { results, removed }
}

pub fn Report.of(known: Airports, inbox: Inbox) -> Report {
  // Each offer in the file appears once, as a result or as a removal.
  claim result.results.size + result.removed.size == inbox.offers.size
  claim every number in 1..=inbox.offers.size {
    rules.count_numbered(result.results, result.removed, number) == 1
  }

  batch = offers.check_all(known, inbox)
  ranked = Ranking.of(take batch.valid)
  assemble(ranked, batch.rejected)
}
