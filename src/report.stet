// What the command prints: the results, and a reason for each removal.
part proofs/report

import json { Json }
import time
import ./airports { Airports }
import ./checking { Batch }
import ./clocks
import ./decoding { FlightEntry, Inbox, Readings }
import ./offer_rules
import ./offers { Label, Offer, Price, Rejection }
import ./ranking { Market, Ranking }
import ./reasons
import ./report_rules as rules
import ./trips { DirectionCounts, Event, Layover, Trip }

pub data Report { results: List<Result>, removed: List<Removal> }

pub data Result {
  offer: Label,
  market: Market,
  price: Price,
  out: DirectionRow,
  back: Return?,
  other_offers: List<Quote>,
}

pub data Return { stay_minutes: Int, direction: DirectionRow }

// An outbound or a return. Its date and cities are in its result's market.
pub data DirectionRow is Json {
  minutes: Int,
  stops: Size,
  flights: List<FlightRow>,
  layovers: List<Layover>,
}

pub fn DirectionRow.counts(self) -> DirectionCounts {
  DirectionCounts { minutes: @minutes, stops: @stops }
}

pub data FlightRow is Json { number: Text, departure: EventRow, arrival: EventRow, minutes: Int }

pub data EventRow is Json {
  airport: Text,
  date: time.Date,
  clock: Text,
  offset: Text,
  day_marker: Int,
}

pub data Quote is Json { offer: Label, price: Price }

pub type RemovalKind = invalid | merged | beaten

// `in_favor_of` is the number of the offer that this one was merged into or beaten by.
pub data Removal is Json { offer: Label, kind: RemovalKind, in_favor_of: Int?, reason: Text }

fn event_row(trip: Trip, event: Event) -> EventRow {
  claim rules.shows_event(result, trip, event)

  EventRow {
    airport: event.airport.code,
    date: event.time.date(),
    clock: clocks.clock_text(event.time.wall.floor_mod(clocks.minutes_per_day)),
    offset: clocks.offset_text(event.time.offset),
    day_marker: trip.day_marker(event),
  }
}

fn flight_rows(trip: Trip) -> List<FlightRow> {
  claim rules.shows_flights(result, trip)

  trip.flights.map(flight => FlightRow {
    number: flight.number,
    departure: event_row(trip, flight.departure),
    arrival: event_row(trip, flight.arrival),
    minutes: flight.minutes(),
  })
}

fn direction_row(trip: Trip) -> DirectionRow {
  claim rules.shows_direction(result, trip)

  DirectionRow {
    minutes: trip.minutes,
    stops: trip.stops(),
    flights: flight_rows(trip),
    layovers: trip.layovers,
  }
}

fn result_of(offer: Offer, take other_offers: List<Quote>) -> Result {
  claim rules.shows_offer(result, offer) and result.other_offers == old other_offers

  Result {
    offer: offer.label,
    market: ranking.market(offer),
    price: offer.price,
    out: direction_row(offer.out),
    back: offer.back.map(trip => {
      Return { stay_minutes: offer.out.stay_before(trip), direction: direction_row(trip) }
    }),
    other_offers,
  }
}

// Returns, for each ranked offer, the ones that were merged into it.
fn merged_quotes(ranked: Ranking) -> List<List<Quote>> {
  claim result.size == ranked.offers.size
  claim every into, quotes in result { rules.are_merged_into(quotes, ranked, into) }

  var quotes = List.filled(ranked.offers.size, List<Quote>())
  for at, offer in ranked.offers {
    if ranked.verdicts[at] is :merged(into) {
      quotes[into].push(Quote { offer: offer.label, price: offer.price })
    }
  }

  quotes
}

fn invalid_removal(rejection: Rejection) -> Removal {
  claim rules.is_removal_of(result, rejection)

  reason = reasons.invalid(rejection.problem)
  Removal { offer: rejection.label, kind: :invalid, in_favor_of: none, reason }
}

fn lost_to(other: Offer, offer: Offer, kind: RemovalKind, reason: Str) -> Removal {
  Removal { offer: offer.label, kind, in_favor_of: other.label.number, reason }
}

// Results are in order of market and then of price. Removals are in the file's order.
fn assemble(ranked: Ranking, rejected: [Rejection]) -> Report {
  // The results are exactly the listed offers.
  claim rules.are_listed(result.results, ranked) and rules.shows_all_listed(result.results, ranked)

  // Each removal is of a rejected offer, or names the offer that this one really lost to.
  claim rules.are_rejected_or_lost(result.removed, ranked, rejected)

  // No offer is lost or repeated.
  claim result.results.size + result.removed.size == ranked.offers.size + rejected.size
  claim every number: Int {
    rules.count_numbered(result.results, result.removed, number)
      == ranked.offers.count(offer => offer.label.number == number)
        + rejected.count(rejection => rejection.label.number == number)
  }

  var results = List<Result>()
  var removed = rejected.map(rejection => invalid_removal(rejection))
  quotes = merged_quotes(ranked)
  for at, offer in ranked.offers {
    // Each removal so far is of a rejected offer, or of one that lost.
    invariant every removal in removed {
      (any rejection in rejected { rules.is_removal_of(removal, rejection) })
        or any done in 0..at { rules.is_removal_for(removal, ranked, done) }
    }

    invariant every number: Int {
      rules.count_numbered(results, removed, number)
        == ranked.offers[..at].count(done => done.label.number == number)
          + rejected.count(rejection => rejection.label.number == number)
    }

    match ranked.verdicts[at] {
      :listed => results.push(result_of(offer, quotes[at]))
      :merged(into) => {
        cheapest = ranked.offers[into]
        removed.push(lost_to(cheapest, offer, :merged, reasons.merged(offer, cheapest)))
      }
      :beaten(index) => {
        winner = ranked.offers[index]
        removed.push(lost_to(winner, offer, :beaten, reasons.beaten(offer, winner)))
      }
    }
  }

  results.sort_with((a, b) => a.market.is_before(b.market))
  removed.sort_by(removal => removal.offer.number)
  Report { results, removed }
}

pub fn Report.of(known: Airports, take inbox: Inbox) -> Report {
  spec supplied = old inbox

  // Each offer in the file appears once, as a result or as a removal.
  claim result.results.size + result.removed.size == supplied.offers.size
  claim every number in 1..=supplied.offers.size {
    rules.count_numbered(result.results, result.removed, number) == 1
  }

  // Each result is an offer that can be flown, as its supplier gave it. Its flights are listed
  // once, at their lowest price.
  claim every listed in result.results {
    any offer: Offer {
      offer_rules.is_as_supplied(known, supplied, offer)
        and rules.shows_offer(listed, offer)
        and rules.is_sole_and_cheapest(known, supplied, offer, result.results)
    }
  }

  claim every listed in result.results {
    rules.adds_up(listed) and rules.meets_minimums(known, listed)
  }

  // No result has a flight that's quicker than its least time.
  claim every listed in result.results { rules.meets_least_times(known, listed) }

  // No result's stay is shorter than it needs.
  claim every listed in result.results { rules.meets_stay(known, listed) }

  // A flight whose arrival is only a clock lands after it leaves, with its airport's clock showing
  // that time.
  claim every listed in result.results { rules.meets_clocks(known, supplied, listed) }

  // An offer is called invalid exactly when it is.
  claim every removal in result.removed {
    (removal.kind == :invalid) == not offer_rules.is_valid(known, supplied, removal.offer.number)
  }

  // Any other removal names the same flights at no higher price, or a result that beats it.
  claim every removal in result.removed {
    removal.kind == :invalid or rules.names_true_winner(known, supplied, removal, result.results)
  }

  // Whichever valid offer I'd have taken, some result is no worse.
  claim every number in 1..=supplied.offers.size {
    if offer_rules.is_valid(known, supplied, number) {
      any offer: Offer {
        offer.label.number == number
          and offer_rules.is_as_supplied(known, supplied, offer)
          and any listed in result.results { rules.stands_in_for(listed, offer) }
      }
    }
  }

  // No result beats another.
  claim every a in result.results {
    every b in result.results { not rules.beats(a, b) }
  }

  Batch { valid, rejected } = checking.check_all(known, inbox)
  drop(inbox)  // Keeping it would add half again to the peak memory.
  spec batch = Batch { valid, rejected }
  ranked = Ranking.of(valid)
  proof valid_offers_are_ranked(known, supplied, batch, ranked)
  outcome = assemble(ranked, rejected)
  proof results_are_true(known, supplied, ranked, outcome.results)
  proof removals_are_true(known, supplied, ranked, rejected, outcome)
  proof only_invalid_offers_are_called_so(known, supplied, ranked, rejected, outcome.removed)
  proof no_result_beats_another(ranked, outcome.results)
  proof every_offer_has_stand_in(known, ranked, outcome.results)
  outcome
}
