// Reads suppliers' offers, and checks each one against the table of airports.
import json { Json }
import ./airports { Airports }
import ./clocks { Doubt, LocalTime }
import ./decoding { FlightEntry, Inbox, OfferEntry, Readings, label_of }
import ./trips { Event, Flight, Impossible, ShortStay, Trip }
import ./written_times { Flaw }
import ./spelling { normal_code, normal_flight_number }

// Some currencies have three decimal places.
pub type Amount = Decimal(3)

// A free trip is a supplier's mistake, and would beat the real ones.
pub type Price = Amount where it > 0

// `number` is the offer's place in the file, from 1. Suppliers' own ids may clash or be missing.
pub data Label is Json { number: Int, supplier: Text?, id: Text? }

// An offer has one direction or two: the outbound, `out`, and any return, `back`. Its price covers
// both. Each type that's made from an offer has its directions under the same two names.
pub data Offer { label: Label, price: Price, currency: Text, out: Trip, back: Trip? }

// Why an offer isn't a valid trip.
pub type Problem =
  | malformed(Text)
  | unknown_airport(Text)
  | unreadable_time(written: Text, Flaw)
  | doubtful_time(written: Text, airport: Text, Doubt)
  | impossible(Impossible)
  | on_return(Problem)
  | short_stay(ShortStay)

pub data Rejection { label: Label, problem: Problem }

pub data Batch { valid: List<Offer>, rejected: List<Rejection> }

// What a supplier means by an airport and a time there, or none if that's in doubt. For an arrival,
// `leaves` is when its flight does.
pub spec fn meant_event(
  known: Airports,
  readings: Readings,
  code: Str,
  text: Str,
  leaves: LocalTime?,
) -> Event? {
  airport = try known.by_code.get(normal_code(code))
  time = match (try readings.get(text)) {
    :time(written) => try clocks.meaning(airport.clock, written)
    :clock(shown) => try clocks.meaning_after(airport.clock, (try leaves).instant(), shown)
    :clock_with_seconds | :flawed(_) => return none
  }

  Event { airport, time }
}

pub spec fn meant_flight(known: Airports, readings: Readings, entry: FlightEntry) -> Flight? {
  departure = try meant_event(known, readings, entry.from, entry.departs, leaves: none)
  arrival = try meant_event(known, readings, entry.to, entry.arrives, leaves: departure.time)
  Flight { number: normal_flight_number(entry.number), departure, arrival }
}

// Whether no time is in doubt, and a traveler could take each flight and make each connection.
pub spec fn can_be_flown(known: Airports, readings: Readings, entries: [FlightEntry]) -> Bool {
  opaque

  entries.size > 0
    and (every entry in entries {
      meant_flight(known, readings, entry) is some(flight) and trips.can_fly(flight)
    })
    and every at in 1..entries.size {
      meant_flight(known, readings, entries[at - 1]) is some(inbound)
        and meant_flight(known, readings, entries[at]) is some(onward)
        and trips.can_connect(inbound.arrival, onward.departure)
    }
}

// Whether each direction that the offer has can be flown, with a long enough stay between them.
pub spec fn can_be_taken(known: Airports, readings: Readings, entry: OfferEntry) -> Bool {
  opaque

  can_be_flown(known, readings, entry.out)
    and (entry.back.size == 0
      or (can_be_flown(known, readings, entry.back)
        and meant_flight(known, readings, entry.out[entry.out.size - 1]) is some(inbound)
        and meant_flight(known, readings, entry.back[0]) is some(onward)
        and trips.can_stay(inbound, onward)))
}

// Whether the trip has just the supplier's flights, with each time on its own airport's clock.
pub spec fn is_meant(
  known: Airports,
  readings: Readings,
  entries: [FlightEntry],
  trip: Trip,
) -> Bool {
  trip.flights.size == entries.size and every at, entry in entries {
    meant_flight(known, readings, entry) is some(flight) and identical(trip.flights[at], flight)
  }
}

spec fn has_flight_to_blame(
  known: Airports,
  readings: Readings,
  entries: [FlightEntry],
  why: Impossible,
) -> Bool {
  any entry in entries {
    meant_flight(known, readings, entry) is some(flight) and trips.blames_for_speed(why, flight)
  }
}

// Whether a problem that says "too quick" blames a flight of the direction that it names.
spec fn is_fair_about_speed(
  known: Airports,
  readings: Readings,
  entry: OfferEntry,
  problem: Problem,
) -> Bool {
  match problem {
    :impossible(why) if why is :too_quick(_, _, _, _, _) =>
      has_flight_to_blame(known, readings, entry.out, why)
    :on_return(:impossible(why)) if why is :too_quick(_, _, _, _, _) =>
      has_flight_to_blame(known, readings, entry.back, why)
    else => true
  }
}

// For an arrival, `leaves` is when its flight does, which lets it be a clock alone.
fn check_event(
  airports: Airports,
  readings: Readings,
  written_code: Str,
  text: Str,
  leaves: LocalTime?,
) -> Event {
  claim succeeds == (meant_event(airports, readings, written_code, text, leaves) is not none)
  claim if succeeds {
    identical(meant_event(airports, readings, written_code, text, leaves), some(result))
  }

  claim if succeeds { trips.is_in_table(airports, result) }

  code = normal_code(written_code)
  airport = airports.by_code.get(code) else fail Problem.unknown_airport(written_code)
  reading = readings.get(text) else panic("every time was sent to Go")
  time = match (reading, leaves) {
    (:time(written), _) => clocks.resolve(airport.clock, written)
    (:clock(shown), some(start)) => clocks.resolve_after(airport.clock, start.instant(), shown)
    (:clock_with_seconds, some(_)) => fail Problem.unreadable_time(text, :has_seconds)
    (:clock(_) | :clock_with_seconds, none) => fail Problem.unreadable_time(text, :unknown_layout)
    (:flawed(flaw), _) => fail Problem.unreadable_time(text, flaw)
  } catch Doubt(doubt) {
    fail Problem.doubtful_time(text, code, doubt)
  }

  Event { airport, time }
}

fn check_flight(airports: Airports, readings: Readings, entry: FlightEntry) -> Flight {
  claim succeeds == (meant_flight(airports, readings, entry) is not none)
  claim if succeeds {
    identical(meant_flight(airports, readings, entry), some(result))
  }

  claim if succeeds {
    trips.is_in_table(airports, result.departure) and trips.is_in_table(airports, result.arrival)
  }

  departure = check_event(airports, readings, entry.from, entry.departs, leaves: none)
  arrival = check_event(airports, readings, entry.to, entry.arrives, leaves: departure.time)
  Flight { number: normal_flight_number(entry.number), departure, arrival }
}

fn check_trip(airports: Airports, readings: Readings, entries: [FlightEntry]) -> Trip {
  claim succeeds == can_be_flown(airports, readings, entries)
  claim if succeeds { is_meant(airports, readings, entries, result) }
  claim if succeeds { trips.follows_table(airports, result) }
  claim if fails :impossible(why) and why is :too_quick(_, _, _, _, _) {
    has_flight_to_blame(airports, readings, entries, why)
  }

  flights = entries.map(entry => check_flight(airports, readings, entry))
  Trip.of(flights) catch why { fail Problem.impossible(why) }
}

fn check_return(
  airports: Airports,
  readings: Readings,
  outbound: Trip,
  entries: [FlightEntry],
) -> Trip {
  back = check_trip(airports, readings, entries) catch problem { fail Problem.on_return(problem) }
  outbound.check_stay_before(back) catch stay { fail Problem.short_stay(stay) }
  back
}

// Whether the offer has the entry's own price and flights, and a return only if the entry has one.
pub spec fn is_made_from(
  known: Airports,
  readings: Readings,
  entry: OfferEntry,
  offer: Offer,
) -> Bool {
  opaque

  offer.price == entry.price
    and offer.currency == entry.currency.upper_ascii()
    and is_meant(known, readings, entry.out, offer.out)
    and if offer.back is some(back) {
      is_meant(known, readings, entry.back, back)
    } else {
      entry.back.size == 0
    }
}

// Whether both directions keep to the table's clocks, and the stay to its minimums.
pub spec fn follows_table(known: Airports, offer: Offer) -> Bool {
  flights = offer.out.flights
  trips.follows_table(known, offer.out)
    and if offer.back is some(back) {
      trips.follows_table(known, back)
        and trips.can_stay(flights[flights.size - 1], back.flights[0])
    } else {
      true
    }
}

// Fails with the first fault of the outbound, the return and the stay, in that order.
fn check_offer(airports: Airports, readings: Readings, label: Label, entry: OfferEntry) -> Offer {
  claim succeeds == can_be_taken(airports, readings, entry)
  claim if succeeds {
    result.label == label and is_made_from(airports, readings, entry, result)
  }

  claim if succeeds { follows_table(airports, result) }
  claim if fails problem { is_fair_about_speed(airports, readings, entry, problem) }

  out = check_trip(airports, readings, entry.out)
  back = if entry.back.is_empty() {
    none
  } else {
    some(check_return(airports, readings, out, entry.back))
  }

  Offer { label, price: entry.price, currency: entry.currency.upper_ascii(), out, back }
}

// Whether the offer with this number is well formed and can be taken.
pub spec fn is_valid(known: Airports, inbox: Inbox, number: Int) -> Bool {
  opaque

  inbox.offers.get(number - 1) is some(:entry(_, entry))
    and can_be_taken(known, inbox.readings, entry)
}

// Whether the offer is a valid one from the inbox, with its supplier's own price and flights.
pub spec fn is_as_supplied(known: Airports, inbox: Inbox, offer: Offer) -> Bool {
  is_valid(known, inbox, offer.label.number)
    and inbox.offers[offer.label.number - 1] is :entry(label, entry)
    and offer.label == label
    and is_made_from(known, inbox.readings, entry, offer)
}

// Whether the label is that of an offer in the inbox that isn't valid.
pub spec fn is_invalid(known: Airports, inbox: Inbox, label: Label) -> Bool {
  inbox.offers.get(label.number - 1) is some(offer)
    and label_of(offer) == label
    and not is_valid(known, inbox, label.number)
}

pub spec fn Batch.count_numbered(self, number: Int) -> Int {
  @valid.count(offer => offer.label.number == number)
    + @rejected.count(rejection => rejection.label.number == number)
}

pub spec fn have_distinct_numbers(offers: [Offer]) -> Bool {
  every a in 0..offers.size {
    every b in 0..offers.size { a == b or offers[a].label.number != offers[b].label.number }
  }
}

// Apart from check_all, this is found without looking into how an offer is checked.
proof fn one_more_is_as_supplied(known: Airports, inbox: Inbox, offers: List<Offer>, offer: Offer) {
  require every done in offers { is_as_supplied(known, inbox, done) }
  require is_as_supplied(known, inbox, offer)
  claim every done in offers + [offer] { is_as_supplied(known, inbox, done) }
}

pub fn check_all(airports: Airports, inbox: Inbox) -> Batch {
  // Each offer is valid or rejected, once.
  claim result.valid.size + result.rejected.size == inbox.offers.size
  claim every number in 1..=inbox.offers.size { result.count_numbered(number) == 1 }
  claim have_distinct_numbers(result.valid)

  claim every offer in result.valid {
    is_as_supplied(airports, inbox, offer) and follows_table(airports, offer)
  }

  // An offer that can be taken is never rejected, whatever is wrong with the others.
  claim every rejection in result.rejected { is_invalid(airports, inbox, rejection.label) }

  // An offer is rejected as too quick only if one of its own flights is.
  claim every rejection in result.rejected {
    rejection.problem is :malformed(_)
      or (inbox.offers.get(rejection.label.number - 1) is some(:entry(_, entry))
        and is_fair_about_speed(airports, inbox.readings, entry, rejection.problem))
  }

  var batch = Batch { valid: [], rejected: [] }
  for at, offer in inbox.offers {
    invariant every done in batch.valid { done.label.number <= at }
    invariant every done in batch.valid { is_as_supplied(airports, inbox, done) }
    invariant every done in batch.valid { follows_table(airports, done) }

    invariant every done in batch.rejected { is_invalid(airports, inbox, done.label) }
    invariant every done in batch.rejected {
      done.problem is :malformed(_)
        or (inbox.offers.get(done.label.number - 1) is some(:entry(_, entry))
          and is_fair_about_speed(airports, inbox.readings, entry, done.problem))
    }

    invariant every number in 1..=inbox.offers.size {
      batch.count_numbered(number) == if number <= at { 1 } else { 0 }
    }

    match offer {
      :rejected(rejection) => batch.rejected.push(rejection)
      :entry(label, entry) => {
        valid = check_offer(airports, inbox.readings, label, entry) catch problem {
          batch.rejected.push(Rejection { label, problem })
          continue
        }

        proof one_more_is_as_supplied(airports, inbox, batch.valid, valid)
        batch.valid.push(valid)
      }
    }
  }

  batch
}
