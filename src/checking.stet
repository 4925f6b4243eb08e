// Checks each decoded offer against the table of airports.
part proofs/checking

import ./airports { Airports }
import ./clocks { Doubt, LocalTime }
import ./decoding { Decoded, FlightEntry, Inbox, OfferEntry, Readings }
import ./offer_rules as rules
import ./offers { Label, Offer, Problem, Rejection }
import ./spelling { normal_code, normal_flight_number }
import ./trips { Event, Flight, Trip }

// For an arrival, `leaves` is when its flight does, which lets it be a clock alone.
fn check_event(
  airports: Airports,
  readings: Readings,
  written_code: Str,
  text: Str,
  leaves: LocalTime?,
) -> Event {
  claim succeeds == (rules.meant_event(airports, readings, written_code, text, leaves) is not none)
  claim if succeeds {
    identical(rules.meant_event(airports, readings, written_code, text, leaves), some(result))
  }

  claim if succeeds { trips.is_in_table(airports, result) }

  code = normal_code(written_code)
  airport = airports.by_code.get(code) else fail Problem.unknown_airport(written_code)
  reading = readings.get(text) else panic("every time was sent to Go")
  time = match (reading, leaves) {
    (:time(written), _) => clocks.resolve(airport.clock, written)
    (:clock(shown), some(start)) => clocks.resolve_after(airport.clock, start.instant(), shown)
    (:clock_with_seconds, some(_)) => fail Problem.unreadable_time(text, :has_seconds)
    (:clock(_) | :clock_with_seconds, none) => fail Problem.unreadable_time(text, :unknown_layout)
    (:flawed(flaw), _) => fail Problem.unreadable_time(text, flaw)
  } catch Doubt(doubt) {
    fail Problem.doubtful_time(text, code, doubt)
  }

  Event { airport, time }
}

fn check_flight(airports: Airports, readings: Readings, entry: FlightEntry) -> Flight {
  claim succeeds == (rules.meant_flight(airports, readings, entry) is not none)
  claim if succeeds {
    identical(rules.meant_flight(airports, readings, entry), some(result))
  }

  claim if succeeds {
    trips.is_in_table(airports, result.departure) and trips.is_in_table(airports, result.arrival)
  }

  departure = check_event(airports, readings, entry.from, entry.departs, leaves: none)
  arrival = check_event(airports, readings, entry.to, entry.arrives, leaves: departure.time)
  Flight { number: normal_flight_number(entry.number), departure, arrival }
}

fn check_trip(airports: Airports, readings: Readings, entries: [FlightEntry]) -> Trip {
  claim succeeds == rules.can_be_flown(airports, readings, entries)
  claim if succeeds { rules.is_meant(airports, readings, entries, result) }
  claim if succeeds { trips.follows_table(airports, result) }
  claim if fails :impossible(why) and why is :too_quick(_, _, _, _, _) {
    rules.has_flight_to_blame(airports, readings, entries, why)
  }

  claim if fails problem { problem is not :on_return(_) }

  flights = entries.map(entry => check_flight(airports, readings, entry))
  Trip.of(flights) catch why { fail Problem.impossible(why) }
}

fn check_return(
  airports: Airports,
  readings: Readings,
  outbound: Trip,
  entries: [FlightEntry],
) -> Trip {
  back = check_trip(airports, readings, entries) catch problem { fail Problem.on_return(problem) }
  outbound.check_stay_before(back) catch stay { fail Problem.short_stay(stay) }
  back
}

// Fails with the first fault of the outbound, the return and the stay, in that order.
fn check_offer(airports: Airports, readings: Readings, label: Label, entry: OfferEntry) -> Offer {
  claim succeeds == rules.can_be_taken(airports, readings, entry)
  claim if succeeds {
    result.label == label and rules.is_made_from(airports, readings, entry, result)
  }

  claim if succeeds { rules.follows_table(airports, result) }
  claim if fails problem {
    rules.is_fair_about_speed(airports, readings, entry, problem)
  }

  out = check_trip(airports, readings, entry.out)
  back = if entry.back.is_empty() {
    none
  } else {
    some(check_return(airports, readings, out, entry.back))
  }

  Offer { label, price: entry.price, currency: entry.currency.upper_ascii(), out, back }
}

// Checks one offer of the inbox, and fails with its Rejection. Its claims are all that check_all's
// proof needs to know about an offer, so that proof doesn't have to look into the checks above.
fn check_one(airports: Airports, inbox: Inbox, at: Size) -> Offer {
  proved require at < inbox.offers.size
  claim if succeeds {
    result.label.number == at + 1
      and rules.is_as_supplied(airports, inbox, result)
      and rules.follows_table(airports, result)
  }

  claim if fails rejection {
    rejection.label.number == at + 1
      and rules.is_invalid(airports, inbox, rejection.label)
      and rules.blames_speed_fairly(airports, inbox, rejection)
  }

  match inbox.offers[at] {
    :rejected(rejection) => fail rejection
    :entry(label, entry) => {
      offer = check_offer(airports, inbox.readings, label, entry) catch problem {
        rejection = Rejection { label, problem }
        proof failed_entry_is_invalid(airports, inbox, entry, rejection)
        fail rejection
      }

      proof passed_entry_is_as_supplied(airports, inbox, entry, offer)
      offer
    }
  }
}

pub data Batch { valid: List<Offer>, rejected: List<Rejection> }

pub spec fn Batch.count_numbered(self, number: Int) -> Int {
  @valid.count(offer => offer.label.number == number)
    + @rejected.count(rejection => rejection.label.number == number)
}

pub fn check_all(airports: Airports, inbox: Inbox) -> Batch {
  // Each offer is valid or rejected, once.
  claim result.valid.size + result.rejected.size == inbox.offers.size
  claim every number in 1..=inbox.offers.size { result.count_numbered(number) == 1 }
  claim rules.have_distinct_numbers(result.valid)

  claim every offer in result.valid {
    rules.is_as_supplied(airports, inbox, offer) and rules.follows_table(airports, offer)
  }

  // An offer that can be taken is never rejected, whatever is wrong with the others.
  claim every rejection in result.rejected { rules.is_invalid(airports, inbox, rejection.label) }

  // An offer is rejected as too quick only if one of its own flights is.
  claim every rejection in result.rejected { rules.blames_speed_fairly(airports, inbox, rejection) }

  var batch = Batch { valid: [], rejected: [] }
  for at in 0..inbox.offers.size {
    invariant every done in batch.valid { done.label.number <= at }

    // Each offer so far is as check_one claimed.
    invariant every done in batch.valid { rules.is_as_supplied(airports, inbox, done) }
    invariant every done in batch.valid { rules.follows_table(airports, done) }
    invariant every done in batch.rejected { rules.is_invalid(airports, inbox, done.label) }
    invariant every done in batch.rejected { rules.blames_speed_fairly(airports, inbox, done) }
    invariant every number in 1..=inbox.offers.size {
      batch.count_numbered(number) == if number <= at { 1 } else { 0 }
    }

    offer = check_one(airports, inbox, at) catch rejection {
      batch.rejected.push(rejection)
      continue
    }

    spec before = batch.valid
    spec added = offer
    batch.valid.push(offer)

    // This only keeps the proof short.
    proof one_more_is_as_supplied(airports, inbox, before, added, batch.valid)
  }

  batch
}
