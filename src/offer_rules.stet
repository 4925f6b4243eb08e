// What makes an offer valid. These are the terms of checking.stet's claims, and none of this runs.
import ./airports { Airports }
import ./clocks { LocalTime }
import ./decoding { FlightEntry, Inbox, OfferEntry, Readings, label_of }
import ./offers { Label, Offer, Problem, Rejection }
import ./spelling { normal_code, normal_flight_number }
import ./trips { Event, Flight, Impossible, Trip }

// What a supplier means by an airport and a time there, or none if that's in doubt. For an arrival,
// `leaves` is when its flight does.
pub spec fn meant_event(
  known: Airports,
  readings: Readings,
  code: Str,
  text: Str,
  leaves: LocalTime?,
) -> Event? {
  airport = try known.by_code.get(normal_code(code))
  time = match (try readings.get(text)) {
    :time(written) => try clocks.meaning(airport.clock, written)
    :clock(shown) => try clocks.meaning_after(airport.clock, (try leaves).instant(), shown)
    :clock_with_seconds | :flawed(_) => return none
  }

  Event { airport, time }
}

pub spec fn meant_flight(known: Airports, readings: Readings, entry: FlightEntry) -> Flight? {
  departure = try meant_event(known, readings, entry.from, entry.departs, leaves: none)
  arrival = try meant_event(known, readings, entry.to, entry.arrives, leaves: departure.time)
  Flight { number: normal_flight_number(entry.number), departure, arrival }
}

// Whether no time is in doubt, and a traveler could take each flight and make each connection.
pub spec fn can_be_flown(known: Airports, readings: Readings, entries: [FlightEntry]) -> Bool {
  opaque

  entries.size > 0
    and (every entry in entries {
      meant_flight(known, readings, entry) is some(flight) and trips.can_fly(flight)
    })
    and every at in 1..entries.size {
      meant_flight(known, readings, entries[at - 1]) is some(inbound)
        and meant_flight(known, readings, entries[at]) is some(onward)
        and trips.can_connect(inbound.arrival, onward.departure)
    }
}

// Whether each direction that the offer has can be flown, with a long enough stay between them.
pub spec fn can_be_taken(known: Airports, readings: Readings, entry: OfferEntry) -> Bool {
  opaque

  can_be_flown(known, readings, entry.out)
    and (entry.back.size == 0
      or (can_be_flown(known, readings, entry.back)
        and meant_flight(known, readings, entry.out[entry.out.size - 1]) is some(inbound)
        and meant_flight(known, readings, entry.back[0]) is some(onward)
        and trips.can_stay(inbound, onward)))
}

// Whether the offer with this number is well formed and can be taken.
pub spec fn is_valid(known: Airports, inbox: Inbox, number: Int) -> Bool {
  opaque

  inbox.offers.get(number - 1) is some(:entry(_, entry))
    and can_be_taken(known, inbox.readings, entry)
}

// Whether the label is that of an offer in the inbox that isn't valid.
pub spec fn is_invalid(known: Airports, inbox: Inbox, label: Label) -> Bool {
  inbox.offers.get(label.number - 1) is some(offer)
    and label_of(offer) == label
    and not is_valid(known, inbox, label.number)
}

// Whether the trip has just the supplier's flights, with each time on its own airport's clock.
pub spec fn is_meant(
  known: Airports,
  readings: Readings,
  entries: [FlightEntry],
  trip: Trip,
) -> Bool {
  trip.flights.size == entries.size and every at, entry in entries {
    meant_flight(known, readings, entry) is some(flight) and identical(trip.flights[at], flight)
  }
}

// Whether the offer has the entry's own price and flights, and a return only if the entry has one.
pub spec fn is_made_from(
  known: Airports,
  readings: Readings,
  entry: OfferEntry,
  offer: Offer,
) -> Bool {
  opaque

  offer.price == entry.price
    and offer.currency == entry.currency.upper_ascii()
    and is_meant(known, readings, entry.out, offer.out)
    and if offer.back is some(back) {
      is_meant(known, readings, entry.back, back)
    } else {
      entry.back.size == 0
    }
}

// Whether the offer is a valid one from the inbox, with its supplier's own price and flights.
pub spec fn is_as_supplied(known: Airports, inbox: Inbox, offer: Offer) -> Bool {
  opaque

  is_valid(known, inbox, offer.label.number)
    and inbox.offers[offer.label.number - 1] is :entry(label, entry)
    and offer.label == label
    and is_made_from(known, inbox.readings, entry, offer)
}

// is_as_supplied is opaque, so the prover doesn't see at once that it holds of an offer's copy.
pub proof fn copy_is_as_supplied(known: Airports, inbox: Inbox, offer: Offer, twin: Offer) {
  require identical(offer, twin), is_as_supplied(known, inbox, offer)
  claim is_as_supplied(known, inbox, twin) by {
    unfold is_as_supplied(known, inbox, offer)  // Each part of this is then known,
    unfold is_as_supplied(known, inbox, twin)   // and is the same as that part of this.
  }
}

// Whether both directions keep to the table's clocks, and the stay to its minimums.
pub spec fn follows_table(known: Airports, offer: Offer) -> Bool {
  flights = offer.out.flights
  trips.follows_table(known, offer.out)
    and if offer.back is some(back) {
      trips.follows_table(known, back)
        and trips.can_stay(flights[flights.size - 1], back.flights[0])
    } else {
      true
    }
}

// Whether one of the flights is too quick, in just the way that `why` says.
pub spec fn has_flight_to_blame(
  known: Airports,
  readings: Readings,
  entries: [FlightEntry],
  why: Impossible,
) -> Bool {
  opaque

  any entry in entries {
    meant_flight(known, readings, entry) is some(flight) and trips.blames_for_speed(why, flight)
  }
}

// Whether a problem that says "too quick" blames a flight of the direction that it names.
pub spec fn is_fair_about_speed(
  known: Airports,
  readings: Readings,
  entry: OfferEntry,
  problem: Problem,
) -> Bool {
  opaque

  match problem {
    :impossible(why) if why is :too_quick(_, _, _, _, _) =>
      has_flight_to_blame(known, readings, entry.out, why)
    :on_return(:impossible(why)) if why is :too_quick(_, _, _, _, _) =>
      has_flight_to_blame(known, readings, entry.back, why)
    else => true
  }
}

// Whether the rejection says "too quick" only if one of its own offer's flights is.
pub spec fn blames_speed_fairly(known: Airports, inbox: Inbox, rejection: Rejection) -> Bool {
  rejection.problem is :malformed(_)
    or (inbox.offers.get(rejection.label.number - 1) is some(:entry(_, entry))
      and is_fair_about_speed(known, inbox.readings, entry, rejection.problem))
}

pub spec fn have_distinct_numbers(offers: [Offer]) -> Bool {
  every a in 0..offers.size {
    every b in 0..offers.size { a == b or offers[a].label.number != offers[b].label.number }
  }
}
