// Decides which valid offers are worth showing.
import json { Json }
import time
import ./airports { Airports }
import ./offers { Amount, Offer }
import ./trips { Event, Flight, Trip }

// `into` and `winner` are indexes in the same Ranking.
pub type Verdict = listed | merged(into: Size) | beaten(winner: Size)

// The offers, cheapest first, each with its verdict at the same index.
pub type Ranking { pub readonly offers: List<Offer>, pub readonly verdicts: List<Verdict> }
  claim @verdicts.size == @offers.size
  // Every removal has a true reason.
  claim every at in 0..@offers.size { is_justified(@offers, @verdicts, at) }
  // The same flights are listed once.
  claim every a in 0..@offers.size {
    every b in 0..a {
      if same_flights(@offers[a], @offers[b]) { @verdicts[a] is :merged(_) }
    }
  }
  // No result is beaten by another.
  claim is_unbeaten(@offers, @verdicts)

spec fn is_justified(offers: [Offer], verdicts: [Verdict], at: Int) -> Bool {
  match verdicts[at] {
    :listed => true
    :merged(into) => into < at
      and verdicts[into] is not :merged(_)
      and same_flights(offers[into], offers[at])
      and offers[into].price <= offers[at].price
    :beaten(winner) =>
      winner < at and verdicts[winner] is :listed and is_better(offers[winner], offers[at])
  }
}

spec fn is_unbeaten(offers: [Offer], verdicts: [Verdict]) -> Bool {
  every a in 0..verdicts.size {
    every b in 0..verdicts.size {
      if verdicts[a] is :listed and verdicts[b] is :listed { not is_better(offers[a], offers[b]) }
    }
  }
}

// These don't call the methods that `market` does, so that a slip in one of those is caught.
pub spec fn origin(trip: Trip) -> Text { trip.flights[0].departure.airport.city }

pub spec fn destination(trip: Trip) -> Text {
  trip.flights[trip.flights.size - 1].arrival.airport.city
}

pub spec fn first_day(trip: Trip) -> Int { trip.flights[0].departure.time.wall.floor_div(1440) }

pub spec fn share_market(a: Offer, b: Offer) -> Bool {
  a.currency == b.currency
    and origin(a.trip) == origin(b.trip)
    and destination(a.trip) == destination(b.trip)
    and first_day(a.trip) == first_day(b.trip)
}

pub spec fn is_better(a: Offer, b: Offer) -> Bool {
  (x, y) = (a.trip, b.trip)
  share_market(a, b)
    and origin(x) != destination(x)
    and a.price <= b.price
    and x.minutes <= y.minutes
    and x.flights.size <= y.flights.size
    and (a.price < b.price or x.minutes < y.minutes or x.flights.size < y.flights.size)
}

// Prices in different currencies can't be compared, so those offers stay apart.
pub spec fn same_flights(a: Offer, b: Offer) -> Bool {
  (xs, ys) = (a.trip.flights, b.trip.flights)
  a.currency == b.currency and xs.size == ys.size and every at in 0..xs.size {
    xs[at].number == ys[at].number
      and same_event(xs[at].departure, ys[at].departure)
      and same_event(xs[at].arrival, ys[at].arrival)
  }
}

spec fn same_event(a: Event, b: Event) -> Bool {
  a.airport.code == b.airport.code and a.time.wall - a.time.offset == b.time.wall - b.time.offset
}

data FlightKey { number: Text, from: Text, departs: Int, to: Text, arrives: Int }
data OfferKey { currency: Text, flights: List<FlightKey> }

fn flight_key(flight: Flight) -> FlightKey {
  FlightKey {
    number: flight.number,
    from: flight.departure.airport.code,
    departs: flight.departure.time.instant(),
    to: flight.arrival.airport.code,
    arrives: flight.arrival.time.instant(),
  }
}

fn offer_key(offer: Offer) -> OfferKey {
  flights = offer.trip.flights.map(flight => flight_key(flight))
  OfferKey { currency: offer.currency, flights }
}

proof fn keys_match_flights(a: Offer, b: Offer) {
  claim (offer_key(a) == offer_key(b)) == same_flights(a, b)
}

// Returns, for each key, the index at which it first appears.
fn first_appearances(keys: [OfferKey]) -> List<Size> {
  claim result.size == keys.size
  claim every at, first in result { first <= at and keys[first] == keys[at] }
  claim every a in 0..keys.size {
    every b in 0..keys.size {
      if keys[a] == keys[b] { result[a] == result[b] }
    }
  }

  var seen = Map<OfferKey, Size>(), firsts = List<Size>()
  for at, key in keys {
    invariant every known, first in seen { first < at and keys[first] == known }
    invariant firsts.size == at and every done in 0..at { seen.get(keys[done]) == firsts[done] }

    firsts.push(seen.get_or_insert(key, at))
  }

  firsts
}

// Trips compete only with others in their market. `from` and `to` are cities.
pub data Market is Json, Ordered { date: time.Date, from: Text, to: Text, currency: Text }

pub fn market(offer: Offer) -> Market {
  Market {
    date: offer.trip.departure().time.date(),
    from: offer.trip.departure().airport.city,
    to: offer.trip.arrival().airport.city,
    currency: offer.currency,
  }
}

data Score { market: Market, price: Amount, minutes: Int, stops: Size }

fn score(offer: Offer) -> Score {
  trip = offer.trip
  Score { market: market(offer), price: offer.price, minutes: trip.minutes, stops: trip.stops() }
}

fn Score.beats(self, other: Score) -> Bool {
  // Trips that end where they began may visit different places, so they don't compete.
  @market == other.market
    and @market.from != @market.to
    and @price <= other.price
    and @minutes <= other.minutes
    and @stops <= other.stops
    and (@price, @minutes, @stops) != (other.price, other.minutes, other.stops)
}

// For each market and number of stops, the index of the quickest result so far. If any result so
// far beats a later offer then one of these does, so the others needn't be looked at.
type Leaders = Map<(Market, Int), Size>

fn Score.leader_key(self) -> (Market, Int) { (@market, @stops) }

fn find_winner(scores: [Score], leaders: Leaders, candidate: Score) -> Size? {
  proved require every key, leader in leaders {
    leader < scores.size and key == scores[leader].leader_key()
  }

  claim if result is some(winner) {
    scores[winner].beats(candidate) and any _, leader in leaders { leader == winner }
  }

  claim if result is none {
    every _, leader in leaders { not scores[leader].beats(candidate) }
  }

  for stops in 0..candidate.stops + 1 {
    // No leader with fewer stops beats the candidate.
    invariant every _, leader in leaders {
      if scores[leader].stops < stops { not scores[leader].beats(candidate) }
    }

    leader = leaders.get((candidate.market, stops)) else continue
    if scores[leader].beats(candidate) { return leader }
  }

  none
}

spec fn comes_before(a: Score, b: Score) -> Bool {
  a.price < b.price
    or (a.price == b.price
      and (a.minutes < b.minutes or (a.minutes == b.minutes and a.stops <= b.stops)))
}

// Whether the leader beats every later offer that this result does.
spec fn has_leader(scores: [Score], leaders: Leaders, listed: Score) -> Bool {
  leaders.get(listed.leader_key()) is some(leader)
    and (scores[leader].minutes < listed.minutes
      or (scores[leader].minutes == listed.minutes and scores[leader].price <= listed.price))
}

spec fn is_sound(scores: [Score], firsts: [Size], verdicts: [Verdict], at: Int) -> Bool {
  match verdicts[at] {
    :listed => firsts[at] == at
    :merged(into) => firsts[at] == into and into != at
    :beaten(winner) => firsts[at] == at
      and winner < at
      and verdicts[winner] is :listed
      and scores[winner].beats(scores[at])
  }
}

spec fn none_beaten(scores: [Score], verdicts: [Verdict]) -> Bool {
  every a in 0..verdicts.size {
    every b in 0..verdicts.size {
      if verdicts[a] is :listed and verdicts[b] is :listed { not scores[a].beats(scores[b]) }
    }
  }
}

// `firsts` has, for each offer, the index of the first one for the same flights.
fn judge(scores: [Score], firsts: [Size]) -> List<Verdict> {
  proved require firsts.size == scores.size
  proved require every b in 0..scores.size {
    every a in 0..b { comes_before(scores[a], scores[b]) }
  }

  claim result.size == scores.size
  claim every at in 0..scores.size { is_sound(scores, firsts, result, at) }
  claim none_beaten(scores, result)

  var leaders: Leaders = Map(), verdicts = List<Verdict>()
  for at, candidate in scores {
    invariant verdicts.size == at
    invariant every key, leader in leaders {
      leader < at and verdicts[leader] is :listed and key == scores[leader].leader_key()
    }

    invariant every done in 0..at { is_sound(scores, firsts, verdicts, done) }
    invariant every done in 0..at {
      if verdicts[done] is :listed and scores[done].market.from != scores[done].market.to {
        has_leader(scores, leaders, scores[done])
      }
    }

    invariant none_beaten(scores, verdicts)

    if firsts[at] != at {
      verdicts.push(:merged(firsts[at]))
    } else if find_winner(scores, leaders, candidate) is some(winner) {
      verdicts.push(:beaten(winner))
    } else {
      verdicts.push(:listed)
      leaders[candidate.leader_key()] = at
    }
  }

  verdicts
}

pub fn Ranking.of(take offers: List<Offer>) -> Ranking {
  claim is_permutation(result.offers, old offers)

  // In this order, whatever beats an offer comes before it.
  offers.sort_by(offer => (offer.price, offer.trip.minutes, offer.trip.stops()))
  prove every a in offers {
    every b in offers { (offer_key(a) == offer_key(b)) == same_flights(a, b) }
  } by {
    keys_match_flights(a, b)
  }

  firsts = first_appearances(offers.map(offer => offer_key(offer)))
  verdicts = judge(offers.map(offer => score(offer)), firsts)
  Ranking { offers, verdicts }
}

// Every other offer for a result's flights costs no less, and is merged into that result.
pub proof fn same_flights_are_merged_into_result(ranking: Ranking, at: Size, other: Size) {
  require at < ranking.offers.size, other < ranking.offers.size, ranking.verdicts[at] is :listed
  require same_flights(ranking.offers[at], ranking.offers[other])
  claim other == at or (ranking.verdicts[other] is :merged(into) and into == at)
  claim ranking.offers[at].price <= ranking.offers[other].price
}

// The harm that removals must never do: whichever offer a traveler would have taken, there's a
// result between the same cities on the same day that costs no more, takes no longer and stops no
// more often.
pub proof fn nobody_is_worse_off(known: Airports, ranking: Ranking, at: Size) {
  require at < ranking.offers.size
  require every offer in ranking.offers { trips.follows_table(known, offer.trip) }
  claim any kept in 0..ranking.offers.size {
    ranking.verdicts[kept] is :listed and can_replace(ranking.offers[kept], ranking.offers[at])
  }

  first = if ranking.verdicts[at] is :merged(into) { into } else { at }
  stand_in = if ranking.verdicts[first] is :beaten(winner) { winner } else { first }
  same_flights_share_market(known, ranking.offers[first], ranking.offers[at])

  // That result is found by following the offer's reasons: at most one merge, and then one defeat.
  prove can_replace(ranking.offers[stand_in], ranking.offers[at])
}

// A trip that ends where it began is taken for the places on its way, so only its flights will do.
pub spec fn can_replace(a: Offer, b: Offer) -> Bool {
  share_market(a, b)
    and a.price <= b.price
    and a.trip.minutes <= b.trip.minutes
    and a.trip.flights.size <= b.trip.flights.size
    and (origin(b.trip) != destination(b.trip) or same_flights(a, b))
}

// Merging looks only at codes and instants. It's the table that gives a code one city, and an
// instant one local date.
proof fn same_flights_share_market(known: Airports, a: Offer, b: Offer) {
  require trips.follows_table(known, a.trip), trips.follows_table(known, b.trip), same_flights(a, b)
  claim share_market(a, b)
}
