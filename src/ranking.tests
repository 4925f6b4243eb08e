import ./helpers { flight }
import ./offers { Label, Price }
import ./trips { Trip }

fn offer(price: Price, flights: [Flight], currency: Str = "USD") -> Offer {
  trip = Trip.of(flights) catch _ { panic("a test has an impossible trip") }
  Offer { label: Label { number: 0, supplier: none, id: none }, price, currency, trip, back: none }
}

fn nonstop(number: Str = "BA1") -> List<Flight> {
  [flight("LHR 03-10 10:00", "JFK 03-10 13:00", number)]
}

// Returns the verdicts in the order of the offers, as in "listed, merged 1", counting from 1.
fn verdicts(take offers: List<Offer>) -> Text {
  for at in 0..offers.size { offers[at].label.number = at + 1 }
  ranking = Ranking.of(offers)
  var words: List<Text> = List.filled(ranking.offers.size, "")
  for at, verdict in ranking.verdicts {
    words[ranking.offers[at].label.number - 1] = match verdict {
      :listed => "listed"
      :merged(into) => "merged {ranking.offers[into].label.number}"
      :beaten(winner) => "beaten {ranking.offers[winner].label.number}"
    }
  }

  words.join(", ")
}

expect verdicts([]) == ""

test "offers for the same flights merge into the cheapest, or the first of those" {
  expect verdicts([offer(500, nonstop()), offer(400, nonstop()), offer(400, nonstop())])
    == "merged 2, listed, merged 2"
}

test "another number, time, airport or currency makes another result" {
  other = each(
    offer(400, nonstop("VS1")),
    offer(400, nonstop(), "EUR"),
    offer(400, [flight("LHR 03-10 11:00", "JFK 03-10 14:00", "BA1")]),
    offer(400, [flight("LGW 03-10 10:00", "JFK 03-10 13:00", "BA1")]),
    offer(400, [flight("LHR 03-10 10:00", "EWR 03-10 13:00", "BA1")]),
  )
  expect verdicts([offer(400, nonstop()), other]) == "listed, listed"
}

// A trip with one stop that takes as long as `nonstop`, if it lands at 13:00.
fn via_dublin(lands: Str) -> List<Flight> {
  [flight("LHR 03-10 10:00", "DUB 03-10 11:00"), flight("DUB 03-10 11:45", "JFK 03-10 {lands}")]
}

test "being worse on any one count is enough to be beaten" {
  worse = each(
    offer(400.001, nonstop("VS1")),
    offer(400, [flight("LGW 03-10 10:00", "EWR 03-10 13:01")]),
    offer(400, via_dublin("13:00")),
  )
  expect verdicts([worse, offer(400, nonstop())]) == "beaten 2, listed"
}

test "being better on any one count is enough to be kept" {
  expect verdicts([offer(400, nonstop()), offer(399, via_dublin("20:00"))]) == "listed, listed"
  expect verdicts([offer(400, nonstop()), offer(900, via_dublin("12:59"))]) == "listed, listed"
  expect verdicts([offer(900, nonstop()), offer(400, via_dublin("12:59"))]) == "listed, listed"
}

test "a bargain doesn't remove a trip that it can't replace" {
  bargain = each(
    offer(1, nonstop("VS1"), "EUR"),
    offer(1, [flight("LHR 03-10 10:00", "DUB 03-10 11:00")]),
    offer(1, [flight("DUB 03-10 10:00", "JFK 03-10 12:00")]),
    offer(1, [flight("LHR 03-11 10:00", "JFK 03-11 12:00")]),
  )
  expect verdicts([offer(400, nonstop()), bargain]) == "listed, listed"
}

test "round trips don't remove each other" {
  short = [
    flight("LHR 03-10 10:00", "DUB 03-10 11:00"),
    flight("DUB 03-10 18:00", "LHR 03-10 19:00"),
  ]
  long = nonstop() + [flight("JFK 03-17 18:00", "LHR 03-18 06:00")]
  expect verdicts([offer(90, short), offer(700, long)]) == "listed, listed"
}

test "a trip competes at its lowest price, and the winner is always a result" {
  expect verdicts([offer(500, nonstop()), offer(400, nonstop("VS1")), offer(300, nonstop())])
    == "merged 3, beaten 3, listed"
  expect verdicts([offer(500, nonstop("AA1")), offer(400, nonstop("VS1")), offer(300, nonstop())])
    == "beaten 3, beaten 3, listed"
}
