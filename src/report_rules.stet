// The terms in which report.stet claims that the report is true. None of this runs.
import ./airports { Airports }
import ./clocks { LocalTime }
import ./decoding { FlightEntry, Inbox, Readings }
import ./offer_rules
import ./offers { Offer, Rejection }
import ./ranking { Ranking, Route }
import ./report { DirectionRow, EventRow, FlightRow, Quote, Removal, Result }
import ./trips { Event, Flight, Trip }

// Whether the row has the event's own airport, date, clock and offset, and its marker counts the
// days from the trip's first to that date.
pub spec fn shows_event(row: EventRow, trip: Trip, event: Event) -> Bool {
  row.airport == event.airport.code
    and row.date.day_number() == event.time.wall.floor_div(1440)
    and clocks.spells_minutes(row.clock, event.time.wall.floor_mod(1440))
    and clocks.spells_offset(row.offset, event.time.offset)
    and row.day_marker == row.date.day_number() - ranking.first_day(trip)
}

pub spec fn shows_flight(row: FlightRow, trip: Trip, flight: Flight) -> Bool {
  row.number == flight.number
    and shows_event(row.departure, trip, flight.departure)
    and shows_event(row.arrival, trip, flight.arrival)
    and row.minutes == trips.elapsed(flight.departure, flight.arrival)
}

pub spec fn shows_flights(rows: [FlightRow], trip: Trip) -> Bool {
  rows.size == trip.flights.size
    and every at, row in rows { shows_flight(row, trip, trip.flights[at]) }
}

spec fn is_route_of(route: Route, trip: Trip) -> Bool {
  route.date.day_number() == ranking.first_day(trip)
    and route.from == ranking.origin(trip)
    and route.to == ranking.destination(trip)
}

// Whether all that the row says is the direction's own.
pub spec fn shows_direction(row: DirectionRow, trip: Trip) -> Bool {
  row.minutes == trip.minutes
    and row.stops == trip.flights.size - 1
    and row.layovers == trip.layovers
    and shows_flights(row.flights, trip)
}

// The real minutes from the outbound's landing to the return's leaving.
spec fn stay_between(out: Trip, back: Trip) -> Int {
  trips.elapsed(out.flights[out.flights.size - 1].arrival, back.flights[0].departure)
}

pub spec fn is_in_market_of(listed: Result, offer: Offer) -> Bool {
  market = listed.market
  market.currency == offer.currency
    and is_route_of(market.out, offer.out)
    and match (market.back, offer.back) {
      (some(route), some(trip)) => is_route_of(route, trip)
      (none, none) => true
      else => false
    }
}

// Whether all that the result says about the offer is the offer's own.
pub spec fn shows_offer(listed: Result, offer: Offer) -> Bool {
  listed.offer == offer.label
    and is_in_market_of(listed, offer)
    and listed.price == offer.price
    and shows_direction(listed.out, offer.out)
    and match (listed.back, offer.back) {
      (some(back), some(trip)) =>
        shows_direction(back.direction, trip) and back.stay_minutes == stay_between(offer.out, trip)
      (none, none) => true
      else => false
    }
}

// The outbound, and then any return.
pub spec fn directions(listed: Result) -> [DirectionRow] {
  if listed.back is some(back) { [listed.out, back.direction] } else { [listed.out] }
}

pub spec fn total_minutes(row: DirectionRow) -> Int {
  row.flights.sum(flight => flight.minutes) + row.layovers.sum(wait => wait.minutes)
}

pub spec fn adds_up(listed: Result) -> Bool {
  every row in directions(listed) { total_minutes(row) == row.minutes }
}

// Whether each wait, as it's reported, meets what the table asks at the airports beside it.
pub spec fn has_long_enough_waits(known: Airports, row: DirectionRow) -> Bool {
  row.flights.size == row.layovers.size + 1 and every at, wait in row.layovers {
    (lands, leaves) = (row.flights[at].arrival.airport, row.flights[at + 1].departure.airport)
    known.by_code.get(lands) is some(from)
      and known.by_code.get(leaves) is some(to)
      and wait.minutes >= from.min_connection
      and wait.minutes >= to.min_connection
      and (lands == leaves
        or (from.transfers.get(leaves) is some(needed) and wait.minutes >= needed))
  }
}

pub spec fn meets_minimums(known: Airports, listed: Result) -> Bool {
  every row in directions(listed) { has_long_enough_waits(known, row) }
}

// Whether each flight, as it's reported, takes at least the least time between the table's
// airports.
pub spec fn has_slow_enough_flights(known: Airports, row: DirectionRow) -> Bool {
  every flight in row.flights {
    known.by_code.get(flight.departure.airport) is some(from)
      and known.by_code.get(flight.arrival.airport) is some(to)
      and not trips.is_too_quick(from, to, flight.minutes)
  }
}

pub spec fn meets_least_times(known: Airports, listed: Result) -> Bool {
  every row in directions(listed) { has_slow_enough_flights(known, row) }
}

// Whether the stay, as it's reported, meets what the table asks of the airports beside it.
pub spec fn meets_stay(known: Airports, listed: Result) -> Bool {
  back = listed.back else return true
  listed.out.flights.last() is some(lands)
    and back.direction.flights.first() is some(leaves)
    and known.by_code.get(lands.arrival.airport) is some(from)
    and known.by_code.get(leaves.departure.airport) is some(to)
    and trips.is_long_enough_stay(from, to, back.stay_minutes)
}

// Whether the flight, as it's reported, lands after it leaves, when its airport's clock shows this.
pub spec fn lands_at(known: Airports, row: FlightRow, time_of_day: Int) -> Bool {
  row.minutes > 0
    and clocks.spells_minutes(row.arrival.clock, time_of_day)
    and known.by_code.get(row.arrival.airport) is some(airport)
    and any local: LocalTime {
      clocks.keeps(airport.clock, local)
        and local.wall == row.arrival.date.day_number() * 1440 + time_of_day
        and clocks.spells_offset(row.arrival.offset, local.offset)
    }
}

pub spec fn lands_at_its_clocks(
  known: Airports,
  readings: Readings,
  entries: [FlightEntry],
  row: DirectionRow,
) -> Bool {
  row.flights.size == entries.size and every at, entry in entries {
    if readings.get(entry.arrives) is some(:clock(shown)) {
      lands_at(known, row.flights[at], shown)
    }
  }
}

// Whether each of the result's arrivals that was only a clock is reported at that clock.
pub spec fn meets_clocks(known: Airports, inbox: Inbox, listed: Result) -> Bool {
  inbox.offers.get(listed.offer.number - 1) is some(:entry(_, entry))
    and every at, row in directions(listed) {
      lands_at_its_clocks(known, inbox.readings, if at == 0 { entry.out } else { entry.back }, row)
    }
}

pub spec fn is_quote_for(quote: Quote, offer: Offer) -> Bool {
  quote.offer == offer.label and quote.price == offer.price
}

// Whether the quotes are those of the offers that were merged into the one at `into`.
pub spec fn are_merged_into(quotes: [Quote], ranked: Ranking, into: Int) -> Bool {
  (every quote in quotes {
    any at, offer in ranked.offers {
      ranked.verdicts[at] is :merged(target) and target == into and is_quote_for(quote, offer)
    }
  })
    and quotes.size
      == ranked.verdicts.count(verdict => verdict is :merged(target) and target == into)
}

// Whether the offer at `at` is listed, and this is its result.
pub spec fn is_result_for(listed: Result, ranked: Ranking, at: Int) -> Bool {
  0 <= at < ranked.offers.size
    and ranked.verdicts[at] is :listed
    and shows_offer(listed, ranked.offers[at])
    and are_merged_into(listed.other_offers, ranked, at)
}

pub spec fn are_listed(results: [Result], ranked: Ranking) -> Bool {
  every listed in results {
    any at in 0..ranked.offers.size { is_result_for(listed, ranked, at) }
  }
}

pub spec fn shows_all_listed(results: [Result], ranked: Ranking) -> Bool {
  every at, verdict in ranked.verdicts {
    if verdict is :listed {
      any listed in results { is_result_for(listed, ranked, at) }
    }
  }
}

// Whether the offer at `at` lost, and the removal says how and to which other.
pub spec fn is_removal_for(removal: Removal, ranked: Ranking, at: Int) -> Bool {
  0 <= at < ranked.offers.size
    and removal.offer == ranked.offers[at].label
    and match ranked.verdicts[at] {
      :listed => false
      :merged(into) =>
        removal.kind == :merged and removal.in_favor_of == ranked.offers[into].label.number
      :beaten(winner) =>
        removal.kind == :beaten and removal.in_favor_of == ranked.offers[winner].label.number
    }
}

pub spec fn is_removal_of(removal: Removal, rejection: Rejection) -> Bool {
  removal.offer == rejection.label and removal.kind == :invalid and removal.in_favor_of is none
}

pub spec fn are_rejected_or_lost(
  removed: [Removal],
  ranked: Ranking,
  rejected: [Rejection],
) -> Bool {
  every removal in removed {
    (any rejection in rejected { is_removal_of(removal, rejection) })
      or any at in 0..ranked.offers.size { is_removal_for(removal, ranked, at) }
  }
}

pub spec fn count_numbered(results: [Result], removed: [Removal], number: Int) -> Int {
  results.count(listed => listed.offer.number == number)
    + removed.count(removal => removal.offer.number == number)
}

spec fn is_no_slower(row: DirectionRow, minutes: Int, stops: Int) -> Bool {
  row.minutes <= minutes and row.stops <= stops
}

// Whether a traveler who wanted the offer would be no worse off with the result.
pub spec fn stands_in_for(listed: Result, offer: Offer) -> Bool {
  is_in_market_of(listed, offer)
    and listed.price <= offer.price
    and is_no_slower(listed.out, offer.out.minutes, offer.out.flights.size - 1)
    and match (listed.back, offer.back) {
      (some(back), some(trip)) => is_no_slower(back.direction, trip.minutes, trip.flights.size - 1)
      (none, none) => true
      else => false
    }
}

spec fn is_no_worse(a: Result, b: Result) -> Bool {
  (ours, theirs) = (directions(a), directions(b))
  a.price <= b.price and every at in 0..min(ours.size, theirs.size) {
    is_no_slower(ours[at], theirs[at].minutes, theirs[at].stops)
  }
}

// Whether a reader of the report would see that one result beats the other.
pub spec fn beats(a: Result, b: Result) -> Bool {
  a.market == b.market
    and a.market.out.from != a.market.out.to
    and not (a.market.back is some(back) and back.from == back.to)
    and is_no_worse(a, b)
    and not is_no_worse(b, a)
}

// Whether the removal is of `loser`, and `winner` really does what it says.
pub spec fn is_true_of(removal: Removal, loser: Offer, winner: Offer, results: [Result]) -> Bool {
  removal.offer == loser.label
    and removal.in_favor_of == winner.label.number
    and match removal.kind {
      :invalid => false
      :merged => ranking.same_flights(winner, loser)
        and winner.price <= loser.price
        and winner.label != loser.label
      :beaten => ranking.is_better(winner, loser)
        and any listed in results { shows_offer(listed, winner) }
    }
}

pub spec fn names_true_winner(
  known: Airports,
  inbox: Inbox,
  removal: Removal,
  results: [Result],
) -> Bool {
  any loser: Offer {
    any winner: Offer {
      offer_rules.is_as_supplied(known, inbox, loser)
        and offer_rules.is_as_supplied(known, inbox, winner)
        and is_true_of(removal, loser, winner, results)
    }
  }
}

// Whether any other valid offer for the same flights costs no less, and isn't a result too.
pub spec fn is_sole_and_cheapest(
  known: Airports,
  inbox: Inbox,
  offer: Offer,
  results: [Result],
) -> Bool {
  every other: Offer {
    if offer_rules.is_as_supplied(known, inbox, other) and ranking.same_flights(offer, other) {
      offer.price <= other.price
        and (other.label == offer.label or every listed in results { listed.offer != other.label })
    }
  }
}
