// The terms in which report.stet claims that the report is true. None of this runs.
import ./airports { Airports }
import ./clocks
import ./offers { Offer }
import ./ranking
import ./report { EventRow, FlightRow, Result }
import ./trips { Event, Flight, Trip }

// Whether the row has the event's own airport, date, clock and offset, and its marker counts the
// days from the trip's first to that date.
pub spec fn shows_event(row: EventRow, trip: Trip, event: Event) -> Bool {
  row.airport == event.airport.code
    and row.date.day_number() == event.time.wall.floor_div(1440)
    and clocks.spells_minutes(row.clock, event.time.wall.floor_mod(1440))
    and clocks.spells_offset(row.offset, event.time.offset)
    and row.day_marker == row.date.day_number() - ranking.first_day(trip)
}

pub spec fn shows_flight(row: FlightRow, trip: Trip, flight: Flight) -> Bool {
  row.number == flight.number
    and shows_event(row.departure, trip, flight.departure)
    and shows_event(row.arrival, trip, flight.arrival)
    and row.minutes == trips.elapsed(flight.departure, flight.arrival)
}

pub spec fn is_in_market_of(listed: Result, offer: Offer) -> Bool {
  listed.market.currency == offer.currency
    and listed.market.from == ranking.origin(offer.trip)
    and listed.market.to == ranking.destination(offer.trip)
    and listed.market.date.day_number() == ranking.first_day(offer.trip)
}

// Whether all that the result says about the offer is the offer's own.
pub spec fn shows_offer(listed: Result, offer: Offer) -> Bool {
  trip = offer.trip
  listed.offer == offer.label
    and is_in_market_of(listed, offer)
    and listed.price == offer.price
    and listed.minutes == trip.minutes
    and listed.stops == trip.flights.size - 1
    and listed.layovers == trip.layovers
    and listed.flights.size == trip.flights.size
    and every at, row in listed.flights { shows_flight(row, trip, trip.flights[at]) }
}

pub spec fn adds_up(listed: Result) -> Bool {
  listed.flights.sum(row => row.minutes) + listed.layovers.sum(wait => wait.minutes)
    == listed.minutes
}

// Whether each wait, as it's reported, meets what the table asks at the airports beside it.
pub spec fn meets_minimums(known: Airports, listed: Result) -> Bool {
  listed.flights.size == listed.layovers.size + 1 and every at, wait in listed.layovers {
    (lands, leaves) = (listed.flights[at].arrival.airport, listed.flights[at + 1].departure.airport)
    known.by_code.get(lands) is some(from)
      and known.by_code.get(leaves) is some(to)
      and wait.minutes >= from.min_connection
      and wait.minutes >= to.min_connection
      and (lands == leaves
        or (from.transfers.get(leaves) is some(needed) and wait.minutes >= needed))
  }
}
