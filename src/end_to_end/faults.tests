// The reason that each fault in an offer gets.
import server/scenarios { run_command }
import ../main {
  acme_a1, ba112, ba117, ei104, ei152, expect_report, flights_json, offer_json, with_tool,
}

test "each fault in an offer is given its own reason" with scenarios {
  unknown_layout = "isn't a real date and time in a known layout"
  (flights, reason) = each<(List<Str>, Str)>(
    (["EI104 | JFK | 03-10 0:30 PM | DUB | 03-10 22:00", ei152], unknown_layout),
    (["EI104 | JFK | 03-10 11:00 -04:60 | DUB | 03-10 22:00", ei152], unknown_layout),
    (
      ["EI104 | JFK | 03-10 11:00:30 | DUB | 03-10 22:00", ei152],
      `"2027-03-10 11:00:30" isn't on a whole minute`,
    ),
    (
      ["EI104 | JFK | Thu 2027-03-10 11:00 | DUB | 03-10 22:00", ei152],
      "names the wrong day of the week",
    ),
    (
      ["EI104 | JFK | 03-10 11:00 -05:00 UTC | DUB | 03-10 22:00", ei152],
      "gives both universal time and another offset",
    ),
    (
      ["EI104 | JFK | 11-07 01:30 | DUB | 03-10 22:00", ei152],
      "happens twice at JFK, whose clocks go back, and doesn't say which it means",
    ),
    (
      ["EI104 | XXX | 03-10 11:00 | DUB | 03-10 22:00", ei152],
      `the airport "XXX" isn't in the table`,
    ),
    (
      ["EI104 | DUB | 03-10 11:00 | DUB | 03-10 22:00", ei152],
      "EI104 lands at the airport that it leaves from",
    ),
    (
      [ei104, "EI152 | DUB | 03-11 06:30 | LHR | 03-11 06:30"],
      "EI152 doesn't land after it leaves",
    ),
    (
      [ei104, "EI152 | LGW | 03-11 06:30 | LHR | 03-11 07:55"],
      "it lands at DUB and goes on from LGW, with no transfer in the table",
    ),
    ([], "the offer has no flights"),
  )
  offer = offer_json("412.5", flights, more: acme_a1)
  with_tool(() => {
    lines = run_command("--airports table", input: "[{offer}]").stdout.lines().map(line => "{line}")
    expect lines[1].starts_with("  #1 Acme A1: ") and lines[1].ends_with(reason)
    expect lines[3] == "1 offer: 0 kept, 1 invalid, 0 merged, 0 beaten"
  })
}

test "a malformed offer keeps its label, and a misspelled return is ignored" with scenarios {
  lacks_to = `{"supplier": "Acme", "id": "A3", "price": 400, "currency": "USD", "flights": [`
    + `{"number": "BA112", "from": "JFK", "departs": "2027-03-10 18:30",`
    + ` "arrives": "2027-03-11 06:30"}]}`
  offers = [
    offer_json("5E+2", [ba112], more: `"supplier": "Acme", "id": 12.10`),
    offer_json(`"5E+2"`, [ba112], more: `"supplier": "Acme", "id": 2`),
    lacks_to,
    offer_json("400", [ba112], currency: "dollars", more: `"supplier": null, "id": "A4"`),
    offer_json("400", ["BA112 | xxx | 03-10 18:30 | LHR | 03-11 06:30"]),
    offer_json("400", ["BA1 | LHR | 03-10 10:00 | LHR | 03-10 12:00"]),
    offer_json("400", []),
    `{"price": "1.234", "currency": "EUR", "flights": 7}`,
    offer_json("820", [ba112], more: "\"returns\": {flights_json([ba117])}"),
  ]
  expected = """
    NYC to LON on 2027-03-10, in USD
      500.00 USD, 7h00m, nonstop  JFK 18:30 -> LHR 06:30+1  #1 Acme 12.10
        7h00m BA112 JFK 18:30 -> LHR 06:30+1
        also 820.00 from #9

    Removed
      #2 Acme 2: the offer is malformed: price: isn't valid
      #3 Acme A3: the offer is malformed: flights[0].to: is needed
      #4 A4: the offer is malformed: currency: must be three letters
      #5: the airport "xxx" isn't in the table
      #6: BA1 lands at the airport that it leaves from
      #7: the offer has no flights
      #8: the offer is malformed: price: its point could mark thousands
      #9: #1 has the same flights for 500.00 instead of 820.00 USD

    9 offers: 1 kept, 7 invalid, 1 merged, 0 beaten
    """
  expect_report(offers, expected)
}
