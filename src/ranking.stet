// Decides which valid offers are worth showing.
import ./offers { Offer }
import ./trips { Flight }

// `into` is an index in the same Ranking.
pub type Verdict = listed | merged(into: Size)

// The offers, cheapest first, each with its verdict at the same index.
pub type Ranking { pub readonly offers: List<Offer>, pub readonly verdicts: List<Verdict> }
  claim @verdicts.size == @offers.size
  // Every removal has a true reason.
  claim every at in 0..@offers.size { is_justified(@offers, @verdicts, at) }
  // The same flights are listed once.
  claim every a in 0..@offers.size {
    every b in 0..a {
      if same_flights(@offers[a], @offers[b]) { @verdicts[a] is :merged(_) }
    }
  }

spec fn is_justified(offers: [Offer], verdicts: [Verdict], at: Int) -> Bool {
  match verdicts[at] {
    :listed => true
    :merged(into) => into < at
      and verdicts[into] is not :merged(_)
      and same_flights(offers[into], offers[at])
      and offers[into].price <= offers[at].price
  }
}

// Prices in different currencies can't be compared, so those offers stay apart.
spec fn same_flights(a: Offer, b: Offer) -> Bool {
  a.currency == b.currency
    and a.trip.flights.map(flight => flight_key(flight))
      == b.trip.flights.map(flight => flight_key(flight))
}

data FlightKey { number: Text, from: Text, departs: Int, to: Text, arrives: Int }
data OfferKey { currency: Text, flights: List<FlightKey> }

fn flight_key(flight: Flight) -> FlightKey {
  FlightKey {
    number: flight.number,
    from: flight.departure.airport.code,
    departs: flight.departure.time.instant(),
    to: flight.arrival.airport.code,
    arrives: flight.arrival.time.instant(),
  }
}

fn offer_key(offer: Offer) -> OfferKey {
  flights = offer.trip.flights.map(flight => flight_key(flight))
  OfferKey { currency: offer.currency, flights }
}

// Returns, for each key, the index at which it first appears.
fn first_appearances(keys: [OfferKey]) -> List<Size> {
  claim result.size == keys.size
  claim every at, first in result { first <= at and keys[first] == keys[at] }
  claim every a in 0..keys.size {
    every b in 0..keys.size {
      if keys[a] == keys[b] { result[a] == result[b] }
    }
  }

  var seen = Map<OfferKey, Size>(), firsts = List<Size>()
  for at, key in keys {
    invariant every known, first in seen { first < at and keys[first] == known }
    invariant firsts.size == at and every done in 0..at { seen.get(keys[done]) == firsts[done] }

    firsts.push(seen.get_or_insert(key, at))
  }

  firsts
}

pub fn Ranking.of(take offers: List<Offer>) -> Ranking {
  claim is_permutation(result.offers, old offers)

  offers.sort_by(offer => (offer.price, offer.trip.minutes, offer.trip.stops()))
  firsts = first_appearances(offers.map(offer => offer_key(offer)))
  var verdicts = List<Verdict>()
  for at, first in firsts {
    verdicts.push(if first == at { :listed } else { :merged(first) })
  }

  Ranking { offers, verdicts }
}
