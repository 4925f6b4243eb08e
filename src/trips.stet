// Joins flights into a trip, if a traveler could make every connection.
import json { Json }
import ./airports { Airport, Airports, Minutes }
import ./clocks { LocalTime, minutes_per_day }
import ./positions
import ./written_times { Wall }

// A departure or an arrival.
pub data Event { airport: Frozen<Airport>, time: LocalTime }

pub data Flight { number: Text, departure: Event, arrival: Event }

pub data Layover is Json { minutes: Int, changes_airport: Bool, is_overnight: Bool }

// What one direction competes on.
pub data DirectionCounts is Ordered { minutes: Int, stops: Size }

pub fn DirectionCounts.is_no_worse_than(self, other: DirectionCounts) -> Bool {
  @minutes <= other.minutes and @stops <= other.stops
}

// Why flights don't make a trip. Airports are given by their codes.
pub type Impossible =
  | no_flights
  | goes_nowhere(flight: Text)
  | lands_too_soon(flight: Text)
  | no_transfer(from: Text, to: Text)
  | short_connection(from: Text, to: Text, minutes: Int, minimum: Minutes)
  | too_quick(flight: Text, from: Text, to: Text, minutes: Int, least: Int)

// A return that leaves too soon. `minutes` is negative if it leaves before the outbound lands.
pub data ShortStay { minutes: Int, needed: Int }

// One direction of an offer. Each layover follows the flight that has the same index.
pub type Trip {
  pub readonly flights: List<Flight>,
  pub readonly layovers: List<Layover>,
  pub readonly minutes: Int,
}
  claim @flights.size == @layovers.size + 1
  claim @minutes == elapsed(@flights[0].departure, @flights[@layovers.size].arrival)
  // Flight and layover minutes add up exactly to the trip's length.
  claim @flights.sum(flight => flight.minutes()) + @layovers.sum(wait => wait.minutes) == @minutes
  claim every flight in @flights { can_fly(flight) }
  claim every at, layover in @layovers {
    is_wait_between(layover, @flights[at].arrival, @flights[at + 1].departure)
      and can_connect(@flights[at].arrival, @flights[at + 1].departure)
  }

// The minutes that really pass between two events, whatever their clocks show.
pub spec fn elapsed(first: Event, second: Event) -> Int {
  (second.time.wall - first.time.wall) - (second.time.offset - first.time.offset)
}

// Whether a flight of these minutes is under its least time. It has none without both positions.
pub spec fn is_too_quick(from: Airport, to: Airport, minutes: Int) -> Bool {
  from.position is some(start)
    and to.position is some(end)
    and minutes < positions.least_minutes(start, end)
}

pub spec fn can_fly(flight: Flight) -> Bool {
  minutes = elapsed(flight.departure, flight.arrival)
  flight.departure.airport.code != flight.arrival.airport.code
    and minutes > 0
    and not is_too_quick(flight.departure.airport, flight.arrival.airport, minutes)
}

// Whether the flight is too quick, and `why` has its number, airports, minutes and least time.
pub spec fn blames_for_speed(why: Impossible, flight: Flight) -> Bool {
  (from, to) = (flight.departure.airport, flight.arrival.airport)
  why is :too_quick(number, from_code, to_code, minutes, least)
    and (number, from_code, to_code) == (flight.number, from.code, to.code)
    and minutes == elapsed(flight.departure, flight.arrival)
    and 0 < minutes < least
    and is_too_quick(from, to, least - 1)
    and not is_too_quick(from, to, least)
}

pub spec fn can_connect(arrival: Event, departure: Event) -> Bool {
  wait = elapsed(arrival, departure)
  wait >= arrival.airport.min_connection
    and wait >= departure.airport.min_connection
    and (arrival.airport.code == departure.airport.code
      or (arrival.airport.transfers.get(departure.airport.code) is some(needed) and wait >= needed))
}

// Whether a stay of these minutes is long enough. Unlike a connection, it needs no transfer.
pub spec fn is_long_enough_stay(from: Airport, to: Airport, minutes: Int) -> Bool {
  minutes >= from.min_connection
    and minutes >= to.min_connection
    and (if from.transfers.get(to.code) is some(needed) { minutes >= needed } else { true })
    and not is_too_quick(from, to, minutes)
}

pub spec fn can_stay(outbound: Flight, back: Flight) -> Bool {
  (lands, leaves) = (outbound.arrival, back.departure)
  is_long_enough_stay(lands.airport, leaves.airport, elapsed(lands, leaves))
}

// Whether the event is at one of the table's airports, at a time that its clock really shows.
pub spec fn is_in_table(known: Airports, event: Event) -> Bool {
  known.by_code.get(event.airport.code) is some(airport)
    and identical(airport, event.airport)
    and clocks.keeps(airport.clock, event.time)
}

pub spec fn follows_table(known: Airports, trip: Trip) -> Bool {
  every flight in trip.flights {
    is_in_table(known, flight.departure) and is_in_table(known, flight.arrival)
  }
}

pub spec fn is_wait_between(layover: Layover, arrival: Event, departure: Event) -> Bool {
  layover.minutes == elapsed(arrival, departure)
    and layover.changes_airport == (arrival.airport.code != departure.airport.code)
    and layover.is_overnight == takes_in_a_night(arrival.time.wall, departure.time.wall)
}

// Whether there are four hours from `start` to `end` that lie between 22:00 and 06:00 of one night.
spec fn takes_in_a_night(start: Int, end: Int) -> Bool {
  any day: Int { night_minutes(start, end, day) >= 4 * 60 }
}

spec fn night_minutes(start: Int, end: Int, day: Int) -> Int {
  min(end, (day + 1) * 1440 + 6 * 60) - max(start, day * 1440 + 22 * 60)
}

pub fn Flight.minutes(self) -> Int {
  claim result == elapsed(@departure, @arrival)

  @arrival.time.instant() - @departure.time.instant()
}

fn Flight.check_least_time(self) {
  claim succeeds
    == not is_too_quick(@departure.airport, @arrival.airport, elapsed(@departure, @arrival))

  (from, to) = (@departure.airport, @arrival.airport)
  start = from.position else return
  end = to.position else return
  least = positions.least_minutes(start, end)
  if @minutes() < least {
    fail Impossible.too_quick(@number, from.code, to.code, @minutes(), least)
  }
}

// Returns none if the table has no way from one airport to the other.
fn minimum_connection(from: Airport, to: Airport) -> Minutes? {
  transfer = if from.code == to.code { 0 } else { try from.transfers.get(to.code) }
  max(transfer, max(from.min_connection, to.min_connection))
}

const night_start = 22 * 60
const night_length = 8 * 60
const overnight_minimum = 4 * 60

// Whether a wait has at least four hours between 22:00 and 06:00 of one night.
fn is_overnight(start: Wall, end: Wall) -> Bool {
  claim result == takes_in_a_night(start, end)

  // I'm warned of any wait that lasts all night or a whole day, and of none that's all in daytime.
  claim if end - start >= 1440 { result }
  claim every day: Int {
    if start <= day * 1440 and end >= day * 1440 + 6 * 60 { result }
  }

  claim every day: Int {
    if start >= day * 1440 + 6 * 60 and end <= day * 1440 + 22 * 60 { not result }
  }

  // Find the first night that still has four hours left at the start.
  last_chance = night_start + night_length - overnight_minimum
  day = (start - last_chance).ceil_div(minutes_per_day)
  first_night = end - max(start, day * minutes_per_day + night_start)
  prove (first_night >= overnight_minimum) == (night_minutes(start, end, day) >= 240)
  first_night >= overnight_minimum
}

fn connect(arrival: Event, departure: Event) -> Layover {
  claim succeeds == can_connect(arrival, departure)
  claim if succeeds { is_wait_between(result, arrival, departure) }

  from = arrival.airport
  to = departure.airport
  minimum = minimum_connection(from, to) else fail Impossible.no_transfer(from.code, to.code)
  minutes = departure.time.instant() - arrival.time.instant()
  if minutes < minimum {
    fail Impossible.short_connection(from.code, to.code, minutes, minimum)
  }

  Layover {
    minutes,
    changes_airport: from.code != to.code,
    is_overnight: is_overnight(arrival.time.wall, departure.time.wall),
  }
}

pub fn Trip.of(flights: [Flight]) -> Trip {
  // No trip that can be flown is refused.
  claim succeeds
    == (flights.size > 0
      and (every flight in flights { can_fly(flight) })
      and every at in 1..flights.size {
        can_connect(flights[at - 1].arrival, flights[at].departure)
      })

  claim if succeeds { identical(result.flights, flights) }

  // A trip is refused as too quick only if one of its own flights is.
  claim if fails why and why is :too_quick(_, _, _, _, _) {
    any flight in flights { blames_for_speed(why, flight) }
  }

  if flights.is_empty() { fail Impossible.no_flights }
  for flight in flights {
    if flight.departure.airport.code == flight.arrival.airport.code {
      fail Impossible.goes_nowhere(flight.number)
    }

    if flight.minutes() <= 0 { fail Impossible.lands_too_soon(flight.number) }
  }

  var layovers = List<Layover>()
  for at in 1..flights.size {
    invariant flights[..at].sum(flight => flight.minutes()) + layovers.sum(wait => wait.minutes)
      == elapsed(flights[0].departure, flights[at - 1].arrival)

    layovers.push(connect(flights[at - 1].arrival, flights[at].departure))
  }

  // This comes last, so that positions don't change the reason of a trip that has another fault.
  for flight in flights { flight.check_least_time() }

  minutes = flights[flights.size - 1].arrival.time.instant() - flights[0].departure.time.instant()
  Trip { flights: copy flights, layovers, minutes }
}

pub fn Trip.departure(self) -> read Event { @flights[0].departure }

pub fn Trip.arrival(self) -> read Event { @flights[@flights.size - 1].arrival }

pub fn Trip.stops(self) -> Size { @layovers.size }

pub fn Trip.counts(self) -> DirectionCounts {
  DirectionCounts { minutes: @minutes, stops: @stops() }
}

// Returns the real minutes from this trip's landing to the return's leaving.
pub fn Trip.stay_before(self, back: Trip) -> Int {
  claim result == elapsed(@flights[@flights.size - 1].arrival, back.flights[0].departure)

  back.departure().time.instant() - @arrival().time.instant()
}

fn minimum_stay(from: Airport, to: Airport) -> Int {
  needed = max(from.transfers.get(to.code) else 0, max(from.min_connection, to.min_connection))
  start = from.position else return needed
  end = to.position else return needed
  max(needed, positions.least_minutes(start, end))
}

pub fn Trip.check_stay_before(self, back: Trip) {
  claim succeeds == can_stay(@flights[@flights.size - 1], back.flights[0])

  // I'm never sold a return that leaves before I've landed.
  claim if succeeds {
    elapsed(@flights[@flights.size - 1].arrival, back.flights[0].departure) >= 0
  }

  minutes = @stay_before(back)
  needed = minimum_stay(@arrival().airport, back.departure().airport)
  if minutes < needed { fail ShortStay { minutes, needed } }
}

// Returns the next-day marker for an event: how many days its local date is after the one on which
// the trip leaves. It can be negative after the date line.
pub fn Trip.day_marker(self, event: Event) -> Int {
  // Counted from the local midnight that begins the trip's first day, the event is on that day.
  claim {
    leaves = @flights[0].departure.time.wall
    midnight = leaves - leaves.floor_mod(1440)
    midnight + result * 1440 <= event.time.wall < midnight + (result + 1) * 1440
  }

  event.time.day() - @departure().time.day()
}
