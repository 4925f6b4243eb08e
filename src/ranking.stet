// Decides which valid offers are worth showing.
import json { Json }
import time
import ./airports { Airports }
import ./fronts { Front, Leader }
import ./offer_rules
import ./offers { Amount, Offer }
import ./trips { DirectionCounts, Event, Flight, Trip }

// `into` and `winner` are indexes in the same Ranking.
pub type Verdict = listed | merged(into: Size) | beaten(winner: Size)

// The offers, cheapest first, each with its verdict at the same index.
pub type Ranking { pub readonly offers: List<Offer>, pub readonly verdicts: List<Verdict> }
  claim @verdicts.size == @offers.size
  // Every removal has a true reason.
  claim every at in 0..@offers.size { is_justified(@offers, @verdicts, at) }
  // The same flights are listed once.
  claim every a in 0..@offers.size {
    every b in 0..a {
      if same_flights(@offers[a], @offers[b]) { @verdicts[a] is :merged(_) }
    }
  }
  // No result is beaten by another.
  claim is_unbeaten(@offers, @verdicts)

spec fn is_justified(offers: [Offer], verdicts: [Verdict], at: Int) -> Bool {
  match verdicts[at] {
    :listed => true
    :merged(into) => into < at
      and verdicts[into] is not :merged(_)
      and same_flights(offers[into], offers[at])
      and offers[into].price <= offers[at].price
    :beaten(winner) =>
      winner < at and verdicts[winner] is :listed and is_better(offers[winner], offers[at])
  }
}

spec fn is_unbeaten(offers: [Offer], verdicts: [Verdict]) -> Bool {
  every a in 0..verdicts.size {
    every b in 0..verdicts.size {
      if verdicts[a] is :listed and verdicts[b] is :listed { not is_better(offers[a], offers[b]) }
    }
  }
}

// These don't call the methods that `market` does, so that a slip in one of those is caught.
pub spec fn origin(trip: Trip) -> Text { trip.flights[0].departure.airport.city }

pub spec fn destination(trip: Trip) -> Text {
  trip.flights[trip.flights.size - 1].arrival.airport.city
}

pub spec fn first_day(trip: Trip) -> Int { trip.flights[0].departure.time.wall.floor_div(1440) }

spec fn share_route(x: Trip, y: Trip) -> Bool {
  origin(x) == origin(y) and destination(x) == destination(y) and first_day(x) == first_day(y)
}

pub spec fn share_market(a: Offer, b: Offer) -> Bool {
  a.currency == b.currency and share_route(a.out, b.out) and match (a.back, b.back) {
    (some(x), some(y)) => share_route(x, y)
    (none, none) => true
    else => false
  }
}

// Whether either direction ends in the city where it began.
pub spec fn has_loop(offer: Offer) -> Bool {
  origin(offer.out) == destination(offer.out)
    or (offer.back is some(back) and origin(back) == destination(back))
}

spec fn is_no_slower(x: Trip, y: Trip) -> Bool {
  x.minutes <= y.minutes and x.flights.size <= y.flights.size
}

// Whether `a` is in the market of `b`, and no worse on any of its three or five counts.
pub spec fn is_no_worse(a: Offer, b: Offer) -> Bool {
  share_market(a, b)
    and a.price <= b.price
    and is_no_slower(a.out, b.out)
    and if a.back is some(x) and b.back is some(y) { is_no_slower(x, y) } else { true }
}

pub spec fn is_better(a: Offer, b: Offer) -> Bool {
  is_no_worse(a, b) and not is_no_worse(b, a) and not has_loop(b)
}

// Prices in different currencies can't be compared, so those offers stay apart.
pub spec fn same_flights(a: Offer, b: Offer) -> Bool {
  a.currency == b.currency and same_trip(a.out, b.out) and match (a.back, b.back) {
    (some(x), some(y)) => same_trip(x, y)
    (none, none) => true
    else => false
  }
}

spec fn same_trip(x: Trip, y: Trip) -> Bool {
  (xs, ys) = (x.flights, y.flights)
  xs.size == ys.size and every at in 0..xs.size {
    xs[at].number == ys[at].number
      and same_event(xs[at].departure, ys[at].departure)
      and same_event(xs[at].arrival, ys[at].arrival)
  }
}

spec fn same_event(a: Event, b: Event) -> Bool {
  a.airport.code == b.airport.code and a.time.wall - a.time.offset == b.time.wall - b.time.offset
}

data FlightKey { number: Text, from: Text, departs: Int, to: Text, arrives: Int }
data OfferKey { currency: Text, out: List<FlightKey>, back: List<FlightKey>? }

fn flight_key(flight: Flight) -> FlightKey {
  FlightKey {
    number: flight.number,
    from: flight.departure.airport.code,
    departs: flight.departure.time.instant(),
    to: flight.arrival.airport.code,
    arrives: flight.arrival.time.instant(),
  }
}

fn trip_key(trip: Trip) -> List<FlightKey> { trip.flights.map(flight => flight_key(flight)) }

fn offer_key(offer: Offer) -> OfferKey {
  back = offer.back.map(trip => trip_key(trip))
  OfferKey { currency: offer.currency, out: trip_key(offer.out), back }
}

proof fn keys_match_flights(a: Offer, b: Offer) {
  claim (offer_key(a) == offer_key(b)) == same_flights(a, b)
}

// Returns, for each key, the index at which it first appears.
fn first_appearances(keys: [OfferKey]) -> List<Size> {
  claim result.size == keys.size
  claim every at, first in result { first <= at and keys[first] == keys[at] }
  claim every a in 0..keys.size {
    every b in 0..keys.size {
      if keys[a] == keys[b] { result[a] == result[b] }
    }
  }

  var seen = Map<OfferKey, Size>(), firsts = List<Size>()
  for at, key in keys {
    invariant every known, first in seen { first < at and keys[first] == known }
    invariant firsts.size == at and every done in 0..at { seen.get(keys[done]) == firsts[done] }

    firsts.push(seen.get_or_insert(key, at))
  }

  firsts
}

// The local date on which a direction leaves, and its two cities.
pub data Route is Json, Ordered { date: time.Date, from: Text, to: Text }

fn route(trip: Trip) -> Route {
  Route {
    date: trip.departure().time.date(),
    from: trip.departure().airport.city,
    to: trip.arrival().airport.city,
  }
}

fn Route.is_loop(self) -> Bool { @from == @to }

// Trips compete only with others in their market.
pub data Market { out: Route, back: Route?, currency: Text }

// The order of the report. Where the outbounds and currencies tie, one way comes first.
pub fn Market.is_before(self, other: Market) -> Bool {
  if @out != other.out { return @out < other.out }
  if @currency != other.currency { return @currency < other.currency }
  other_back = other.back else return false
  back = @back else return true
  back < other_back
}

pub fn market(offer: Offer) -> Market {
  back = offer.back.map(trip => route(trip))
  Market { out: route(offer.out), back, currency: offer.currency }
}

// Trips that end where they began may visit different places, so they don't compete.
fn Market.has_contest(self) -> Bool {
  not @out.is_loop() and not (@back is some(back) and back.is_loop())
}

// What offers compete on, in the order that sorts a market.
data Counts is Ordered { price: Amount, out: DirectionCounts, back: DirectionCounts }

// A market's offers all have a return or all lack one, so those that lack one tie on it.
const no_return = DirectionCounts { minutes: 0, stops: 0 }

fn counts(offer: Offer) -> Counts {
  back = if offer.back is some(trip) { trip.counts() } else { no_return }
  Counts { price: offer.price, out: offer.out.counts(), back }
}

data Score { market: Market, counts: Counts }

fn score(offer: Offer) -> Score { Score { market: market(offer), counts: counts(offer) } }

fn Score.beats(self, other: Score) -> Bool {
  (ours, theirs) = (@counts, other.counts)
  ours.price <= theirs.price
    and ours.out.is_no_worse_than(theirs.out)
    and ours.back.is_no_worse_than(theirs.back)
    and ours != theirs
    and @market == other.market
    and @market.has_contest()
}

// For each market and number of outbound stops, and then for each number of return stops, the
// quickest results so far. If any result so far beats a later offer then one of these does, so the
// others needn't be looked at.
type Leaders = Map<(Market, Int), Map<Int, Front>>

fn Score.leader_key(self) -> (Market, Int) { (@market, @counts.out.stops) }

fn Score.as_leader(self, index: Size) -> Leader {
  Leader { index, out: @counts.out.minutes, back: @counts.back.minutes }
}

// Whether each leader is in the front for its own market and stops, with its own minutes.
spec fn are_well_filed(scores: [Score], leaders: Leaders) -> Bool {
  every key, by_back_stops in leaders {
    every back_stops, front in by_back_stops {
      every leader in front.leaders {
        leader.index < scores.size
          and scores[leader.index].leader_key() == key
          and scores[leader.index].counts.back.stops == back_stops
          and scores[leader.index].as_leader(leader.index) == leader
      }
    }
  }
}

spec fn is_leader(scores: [Score], leaders: Leaders, at: Int) -> Bool {
  0 <= at < scores.size
    and leaders.get(scores[at].leader_key()) is some(by_back_stops)
    and by_back_stops.get(scores[at].counts.back.stops) is some(front)
    and front.leaders.has(scores[at].as_leader(at))
}

// Whether `a` belongs in the same front as `b`, and is as quick in both directions.
spec fn covers(a: Score, b: Score) -> Bool {
  a.leader_key() == b.leader_key()
    and a.counts.back.stops == b.counts.back.stops
    and a.counts.out.minutes <= b.counts.out.minutes
    and a.counts.back.minutes <= b.counts.back.minutes
}

fn find_winner(scores: [Score], leaders: Leaders, candidate: Score) -> Size? {
  proved require are_well_filed(scores, leaders)
  proved require every at in 0..scores.size {
    if is_leader(scores, leaders, at) { scores[at].counts.price <= candidate.counts.price }
  }

  claim if result is some(winner) {
    is_leader(scores, leaders, winner) and scores[winner].beats(candidate)
  }

  claim if result is none {
    every at in 0..scores.size {
      if is_leader(scores, leaders, at) { not scores[at].beats(candidate) }
    }
  }

  for stops in 0..candidate.counts.out.stops + 1 {
    // No leader with fewer outbound stops beats the candidate.
    invariant every at in 0..scores.size {
      if is_leader(scores, leaders, at) and scores[at].counts.out.stops < stops {
        not scores[at].beats(candidate)
      }
    }

    by_back_stops = leaders.get((candidate.market, stops)) else continue
    for _, front in by_back_stops {
      invariant every back_stops, done in by_back_stops {
        _rest.has(back_stops)
          or every leader in done.leaders { not scores[leader.index].beats(candidate) }
      }

      leader = front.quickest_back(candidate.counts.out.minutes) else continue
      if scores[leader.index].beats(candidate) { return leader.index }
    }
  }

  none
}

fn add_leader(scores: [Score], edit leaders: Leaders, index: Size) {
  proved require index < scores.size and are_well_filed(scores, leaders)
  proved require every at in 0..scores.size {
    if is_leader(scores, leaders, at) and covers(scores[at], scores[index]) {
      covers(scores[index], scores[at])
    }
  }

  claim are_well_filed(scores, leaders) and is_leader(scores, leaders, index)
  claim every at in 0..scores.size {
    if is_leader(scores, leaders, at) { at == index or is_leader(scores, old leaders, at) }
  }

  claim every at in 0..scores.size {
    if is_leader(scores, old leaders, at) {
      is_leader(scores, leaders, at) or covers(scores[index], scores[at])
    }
  }

  listed = scores[index]
  edit by_back_stops = leaders.get_or_insert(listed.leader_key(), Map())
  edit front = by_back_stops.get_or_insert(listed.counts.back.stops, Front.new())
  front.add(listed.as_leader(index))
}

spec fn is_sound(scores: [Score], firsts: [Size], verdicts: [Verdict], at: Int) -> Bool {
  match verdicts[at] {
    :listed => firsts[at] == at
    :merged(into) => firsts[at] == into and into != at
    :beaten(winner) => firsts[at] == at
      and winner < at
      and verdicts[winner] is :listed
      and scores[winner].beats(scores[at])
  }
}

spec fn none_beaten(scores: [Score], verdicts: [Verdict]) -> Bool {
  every a in 0..verdicts.size {
    every b in 0..verdicts.size {
      if verdicts[a] is :listed and verdicts[b] is :listed { not scores[a].beats(scores[b]) }
    }
  }
}

// `firsts` has, for each offer, the index of the first one for the same flights.
fn judge(scores: [Score], firsts: [Size]) -> List<Verdict> {
  proved require firsts.size == scores.size
  proved require every b in 0..scores.size {
    every a in 0..b { scores[a].counts <= scores[b].counts }
  }

  claim result.size == scores.size
  claim every at in 0..scores.size { is_sound(scores, firsts, result, at) }
  claim none_beaten(scores, result)

  var leaders: Leaders = Map(), verdicts = List<Verdict>()
  for at, candidate in scores {
    invariant verdicts.size == at
    invariant every leader in 0..scores.size {
      if is_leader(scores, leaders, leader) { leader < at and verdicts[leader] is :listed }
    }

    // Each result has a leader that beats every later offer that it does.
    invariant every done in 0..at {
      if verdicts[done] is :listed and scores[done].market.has_contest() {
        any leader in 0..at {
          is_leader(scores, leaders, leader) and covers(scores[leader], scores[done])
        }
      }
    }

    invariant none_beaten(scores, verdicts)

    if firsts[at] != at {
      verdicts.push(:merged(firsts[at]))
    } else if find_winner(scores, leaders, candidate) is some(winner) {
      verdicts.push(:beaten(winner))
    } else {
      verdicts.push(:listed)
      if candidate.market.has_contest() { add_leader(scores, edit leaders, at) }
    }
  }

  verdicts
}

pub fn Ranking.of(take offers: List<Offer>) -> Ranking {
  claim is_permutation(result.offers, old offers)

  // In this order, whatever beats an offer comes before it.
  offers.sort_by(offer => counts(offer))
  prove every a in offers {
    every b in offers { (offer_key(a) == offer_key(b)) == same_flights(a, b) }
  } by {
    keys_match_flights(a, b)
  }

  firsts = first_appearances(offers.map(offer => offer_key(offer)))
  verdicts = judge(offers.map(offer => score(offer)), firsts)
  Ranking { offers, verdicts }
}

// Every other offer for a result's flights costs no less, and is merged into that result.
pub proof fn same_flights_are_merged_into_result(ranking: Ranking, at: Size, other: Size) {
  require at < ranking.offers.size, other < ranking.offers.size, ranking.verdicts[at] is :listed
  require same_flights(ranking.offers[at], ranking.offers[other])
  claim other == at or (ranking.verdicts[other] is :merged(into) and into == at)
  claim ranking.offers[at].price <= ranking.offers[other].price
}

// The harm that removals must never do: whichever offer a traveler would have taken, there's a
// result between the same cities on the same day that costs no more, takes no longer and stops no
// more often, in either direction.
pub proof fn nobody_is_worse_off(known: Airports, ranking: Ranking, at: Size) {
  require at < ranking.offers.size
  require every offer in ranking.offers { offer_rules.follows_table(known, offer) }
  claim any kept in 0..ranking.offers.size {
    ranking.verdicts[kept] is :listed and can_replace(ranking.offers[kept], ranking.offers[at])
  }

  first = if ranking.verdicts[at] is :merged(into) { into } else { at }
  stand_in = if ranking.verdicts[first] is :beaten(winner) { winner } else { first }
  same_flights_share_market(known, ranking.offers[first], ranking.offers[at])

  // That result is found by following the offer's reasons: at most one merge, and then one defeat.
  prove can_replace(ranking.offers[stand_in], ranking.offers[at])
}

// A trip that ends where it began is taken for the places on its way, so only its flights will do.
pub spec fn can_replace(a: Offer, b: Offer) -> Bool {
  is_no_worse(a, b) and (not has_loop(b) or same_flights(a, b))
}

// Merging looks only at codes and instants. It's the table that gives a code one city, and an
// instant one local date.
proof fn same_flights_share_market(known: Airports, a: Offer, b: Offer) {
  require offer_rules.follows_table(known, a),
    offer_rules.follows_table(known, b),
    same_flights(a, b)
  claim share_market(a, b)
}
