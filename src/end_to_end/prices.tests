// How prices are read.
import server/scenarios
import ../main { ba112, expect_report, offer_json }

test "a price whose point could mark thousands is removed, and the true fare stays" with scenarios {
  ba114 = "BA114 | JFK | 03-10 18:30 | LHR | 03-11 06:30"
  offers = [
    offer_json(`"1.234"`, [ba112], currency: "EUR"),
    offer_json("600", [ba114], currency: "EUR"),
    offer_json("1.200", [ba114], currency: "EUR"),
    offer_json(`"1234.567"`, [ba114], currency: "EUR"),
    offer_json(`"89.500"`, [ba112], currency: "JPY"),
    offer_json(`"145.255"`, [ba112], currency: "kwd"),
    offer_json(`"145.250"`, [ba112], currency: "KWD"),
  ]
  expected = """
    NYC to LON on 2027-03-10, in EUR
      600.00 EUR, 7h00m, nonstop  JFK 18:30 -> LHR 06:30+1  #2
        7h00m BA114 JFK 18:30 -> LHR 06:30+1
        also 1234.567 from #4

    NYC to LON on 2027-03-10, in KWD
      145.25 KWD, 7h00m, nonstop  JFK 18:30 -> LHR 06:30+1  #7
        7h00m BA112 JFK 18:30 -> LHR 06:30+1
        also 145.255 from #6

    Removed
      #1: the offer is malformed: price: its point could mark thousands
      #3: the offer is malformed: price: its point could mark thousands
      #4: #2 has the same flights for 600.00 instead of 1234.567 EUR
      #5: the offer is malformed: price: its point could mark thousands
      #6: #7 has the same flights for 145.25 instead of 145.255 KWD

    7 offers: 2 kept, 3 invalid, 2 merged, 0 beaten
    """
  expect_report(offers, expected)
}
