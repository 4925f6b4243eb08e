import ./helpers { flight }
import ./offers { Label, Price }
import ./trips { Trip }

fn offer(price: Price, flights: [Flight], currency: Str = "USD") -> Offer {
  out = Trip.of(flights) catch _ { panic("a test has an impossible trip") }
  Offer { label: Label { number: 0, supplier: none, id: none }, price, currency, out, back: none }
}

fn nonstop(number: Str = "BA1") -> List<Flight> {
  [flight("LHR 03-10 10:00", "JFK 03-10 13:00", number)]
}

// Returns the verdicts in the order of the offers, as in "listed, merged 1", counting from 1.
fn verdicts(take offers: List<Offer>) -> Text {
  for at in 0..offers.size { offers[at].label.number = at + 1 }
  ranking = Ranking.of(offers)
  var words: List<Text> = List.filled(ranking.offers.size, "")
  for at, verdict in ranking.verdicts {
    words[ranking.offers[at].label.number - 1] = match verdict {
      :listed => "listed"
      :merged(into) => "merged {ranking.offers[into].label.number}"
      :beaten(winner) => "beaten {ranking.offers[winner].label.number}"
    }
  }

  words.join(", ")
}

expect verdicts([]) == ""

test "offers for the same flights merge into the cheapest, or the first of those" {
  expect verdicts([offer(500, nonstop()), offer(400, nonstop()), offer(400, nonstop())])
    == "merged 2, listed, merged 2"
}

test "another number, time, airport or currency makes another result" {
  other = each(
    offer(400, nonstop("VS1")),
    offer(400, nonstop(), "EUR"),
    offer(400, [flight("LHR 03-10 11:00", "JFK 03-10 14:00", "BA1")]),
    offer(400, [flight("LGW 03-10 10:00", "JFK 03-10 13:00", "BA1")]),
    offer(400, [flight("LHR 03-10 10:00", "EWR 03-10 13:00", "BA1")]),
  )
  expect verdicts([offer(400, nonstop()), other]) == "listed, listed"
}

// A trip with one stop that takes as long as `nonstop`, if it lands at 13:00.
fn via_dublin(lands: Str) -> List<Flight> {
  [flight("LHR 03-10 10:00", "DUB 03-10 11:00"), flight("DUB 03-10 11:45", "JFK 03-10 {lands}")]
}

test "being worse on any one count is enough to be beaten" {
  worse = each(
    offer(400.001, nonstop("VS1")),
    offer(400, [flight("LGW 03-10 10:00", "EWR 03-10 13:01")]),
    offer(400, via_dublin("13:00")),
  )
  expect verdicts([worse, offer(400, nonstop())]) == "beaten 2, listed"
}

test "being better on any one count is enough to be kept" {
  expect verdicts([offer(400, nonstop()), offer(399, via_dublin("20:00"))]) == "listed, listed"
  expect verdicts([offer(400, nonstop()), offer(900, via_dublin("12:59"))]) == "listed, listed"
  expect verdicts([offer(900, nonstop()), offer(400, via_dublin("12:59"))]) == "listed, listed"
}

test "a bargain doesn't remove a trip that it can't replace" {
  bargain = each(
    offer(1, nonstop("VS1"), "EUR"),
    offer(1, [flight("LHR 03-10 10:00", "DUB 03-10 11:00")]),
    offer(1, [flight("DUB 03-10 10:00", "JFK 03-10 12:00")]),
    offer(1, [flight("LHR 03-11 10:00", "JFK 03-11 12:00")]),
  )
  expect verdicts([offer(400, nonstop()), bargain]) == "listed, listed"
}

test "loops, which end in the city where they began, don't remove each other" {
  short = [
    flight("LHR 03-10 10:00", "DUB 03-10 11:00"),
    flight("DUB 03-10 18:00", "LHR 03-10 19:00"),
  ]
  long = nonstop() + [flight("JFK 03-17 18:00", "LHR 03-18 06:00")]
  expect verdicts([offer(90, short), offer(700, long)]) == "listed, listed"
}

test "a trip competes at its lowest price, and the winner is always a result" {
  expect verdicts([offer(500, nonstop()), offer(400, nonstop("VS1")), offer(300, nonstop())])
    == "merged 3, beaten 3, listed"
  expect verdicts([offer(500, nonstop("AA1")), offer(400, nonstop("VS1")), offer(300, nonstop())])
    == "beaten 3, beaten 3, listed"
}

// Flies from the first airport to the last on a day in March, by way of Dublin if it stops.
fn trip(
  from: Str,
  to: Str,
  day: Int,
  lands: Str,
  stops: Bool = false,
  number: Str = "XX1",
) -> Trip {
  (start, end) = ("{from} 03-{day} 01:00", "{to} 03-{day} {lands}")
  flights: List<Flight> = if stops {
    [flight(start, "DUB 03-{day} 11:00", number), flight("DUB 03-{day} 12:00", end)]
  } else {
    [flight(start, end, number)]
  }

  Trip.of(flights) catch _ { panic("a test has an impossible trip") }
}

fn out(lands: Str = "14:00", stops: Bool = false, number: Str = "XX1") -> Trip {
  trip("JFK", "LHR", 10, lands, stops, number)
}

fn home(lands: Str = "14:00", stops: Bool = false, number: Str = "XX1") -> Trip {
  trip("LHR", "JFK", 17, lands, stops, number)
}

fn both(price: Price, outbound: Trip, back: Trip, currency: Str = "USD") -> Offer {
  Offer { ..offer(price, outbound.flights, currency), back }
}

test "return offers merge only if both directions are the same" {
  expect verdicts([both(500, out(), home()), both(400, out(), home())]) == "merged 2, listed"
  other = each(
    both(400, out(number: "XX2"), home()),
    both(400, out(), home(number: "XX2")),
    both(400, out(), home(), "EUR"),
    offer(400, out().flights),
    offer(400, out().flights + home().flights),
  )
  expect verdicts([both(400, out(), home()), other]) == "listed, listed"
}

test "any one of the five counts is enough to lose by, or to be kept for" {
  (outbound, back) = each(
    (out("14:01"), home()),
    (out(stops: true), home()),
    (out(), home("14:01")),
    (out(), home(stops: true)),
  )
  best = both(400, out(), home())
  expect verdicts([both(400, outbound, back), best]) == "beaten 2, listed"
  expect verdicts([both(399.999, outbound, back), best]) == "listed, listed"
  expect verdicts([both(400.001, out(number: "XX2"), home()), best]) == "beaten 2, listed"
}

test "totals don't decide it" {
  expect verdicts([both(400, out(), home()), both(900, out("13:59"), home("23:00"))])
    == "listed, listed"
  expect verdicts([both(400, out(), home()), both(900, out("23:00"), home("13:59"))])
    == "listed, listed"
  expect verdicts([both(400, out(stops: true), home()), both(900, out(), home(stops: true))])
    == "listed, listed"
}

test "a result still beats others after a later one is quicker in one direction" {
  expect verdicts([
    both(100, out("15:00"), home("15:00")),
    both(200, out("14:00"), home("16:00")),
    both(300, out("16:00"), home("14:00")),
    both(400, out("15:30"), home("15:30")),
  ]) == "listed, listed, listed, beaten 1"
}

test "of several winners, one with the fewest outbound stops is named" {
  expect verdicts([
    both(100, out(stops: true), home()),
    both(200, out(), home(stops: true)),
    both(300, out(stops: true), home(stops: true)),
  ]) == "listed, listed, beaten 2"
}

test "a bargain doesn't remove a return trip in another market" {
  bargain = each(
    offer(1, out().flights),
    both(1, out(), home(), "EUR"),
    both(1, trip("JFK", "LHR", 11, "14:00"), home()),
    both(1, trip("JFK", "DUB", 10, "14:00"), home()),
    both(1, trip("DUB", "LHR", 10, "14:00"), home()),
    both(1, out(), trip("LHR", "JFK", 18, "14:00")),
    both(1, out(), trip("DUB", "JFK", 17, "14:00")),
    both(1, out(), trip("LHR", "DUB", 17, "14:00")),
  )
  expect verdicts([both(400, out(), home()), bargain]) == "listed, listed"
  expect verdicts([offer(400, out().flights), both(1, out(), home())]) == "listed, listed"
}

test "a return trip with a direction that ends where it began is merged, but never beaten" {
  (outbound, back, slower_outbound, slower_back) = each(
    (trip("LGW", "LHR", 10, "14:00"), home(), trip("LGW", "LHR", 10, "15:00"), home("15:00")),
    (out(), trip("LHR", "LGW", 17, "14:00"), out("15:00"), trip("LHR", "LGW", 17, "15:00")),
  )
  expect verdicts([
    both(100, outbound, back),
    both(200, slower_outbound, slower_back),
    both(300, outbound, back),
  ]) == "listed, listed, merged 1"
}

test "markets go by the outbound and the currency, and then one way first, and then by the return" {
  markets = [
    both(1, out(), home(), "EUR"),
    offer(1, out().flights),
    both(1, out(), trip("LHR", "JFK", 16, "14:00")),
    both(1, out(), trip("DUB", "JFK", 17, "14:00")),
    both(1, out(), trip("LHR", "DUB", 17, "14:00")),
    both(1, out(), home()),
    offer(1, trip("JFK", "DUB", 11, "14:00").flights, "EUR"),
  ].map(each_offer => market(each_offer))
  (a, b) = (each(0..7), each(0..7))
  expect markets[a].is_before(markets[b]) == (a < b)
}
