import ./helpers { flight }
import ./offers { Label, Price }
import ./trips { Trip }

fn offer(price: Price, flights: [Flight], currency: Str = "USD") -> Offer {
  trip = Trip.of(flights) catch _ { panic("a test has an impossible trip") }
  Offer { label: Label { number: 0, supplier: none, id: none }, price, currency, trip }
}

fn nonstop(number: Str = "BA1") -> List<Flight> {
  [flight("LHR 03-10 10:00", "JFK 03-10 13:00", number)]
}

// Returns the verdicts in the order of the offers, as in "listed, merged 1", counting from 1.
fn verdicts(take offers: List<Offer>) -> Text {
  for at in 0..offers.size { offers[at].label.number = at + 1 }
  ranking = Ranking.of(offers)
  var words: List<Text> = List.filled(ranking.offers.size, "")
  for at, verdict in ranking.verdicts {
    words[ranking.offers[at].label.number - 1] = match verdict {
      :listed => "listed"
      :merged(into) => "merged {ranking.offers[into].label.number}"
    }
  }

  words.join(", ")
}

expect verdicts([]) == ""

test "offers for the same flights merge into the cheapest, or the first of those" {
  expect verdicts([offer(500, nonstop()), offer(400, nonstop()), offer(400, nonstop())])
    == "merged 2, listed, merged 2"
}

test "another number, time, airport or currency makes another result" {
  other = each(
    offer(400, nonstop("VS1")),
    offer(400, nonstop(), "EUR"),
    offer(400, [flight("LHR 03-10 11:00", "JFK 03-10 14:00", "BA1")]),
    offer(400, [flight("LGW 03-10 10:00", "JFK 03-10 13:00", "BA1")]),
    offer(400, [flight("LHR 03-10 10:00", "EWR 03-10 13:00", "BA1")]),
  )
  expect verdicts([offer(400, nonstop()), other]) == "listed, listed"
}
