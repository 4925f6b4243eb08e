// Arrivals that are only a clock.
import server/scenarios
import ../main { expect_report, offer_json, table_with }

// None of these has a position.
const wider_table = table_with([
  `"ATL": {"min_connection": 40, "clock": [{"offset": "-05:00"}]}`,
  `"BHM": {"min_connection": 30, "clock": [{"offset": "-06:00"}]}`,
  `"LAX": {"min_connection": 60, "clock": [{"offset": "-08:00"}]}`,
  `"SYD": {"min_connection": 60, "clock": [{"offset": "+11:00"}]}`,
])

test "an arrival that's only a clock may be that day or the next, and earlier by the clock"
    with scenarios {
  offers = [
    offer_json("520", ["BA112 | JFK | 03-10 18:30 | LHR | 06:30"]),
    offer_json("480", ["BA178 | JFK | 03-10 08:00 | LHR | 20:10"]),
    offer_json("90", ["DL9 | ATL | 03-10 10:00 | BHM | 09:55"]),
  ]
  expected = """
    ATL to BHM on 2027-03-10, in USD
      90.00 USD, 0h55m, nonstop  ATL 10:00 -> BHM 09:55  #3
        0h55m DL9 ATL 10:00 -> BHM 09:55

    NYC to LON on 2027-03-10, in USD
      480.00 USD, 7h10m, nonstop  JFK 08:00 -> LHR 20:10  #2
        7h10m BA178 JFK 08:00 -> LHR 20:10

      520.00 USD, 7h00m, nonstop  JFK 18:30 -> LHR 06:30+1  #1
        7h00m BA112 JFK 18:30 -> LHR 06:30+1

    3 offers: 3 kept, 0 invalid, 0 merged, 0 beaten
    """
  expect_report(offers, expected, wider_table)
}

test "an arrival that's only a clock may be the day before, or two days later" with scenarios {
  offers = [
    offer_json("730", ["JL74 | HND | 03-01 00:30 | HNL | 12:30"]),
    offer_json("1100", ["QF12 | LAX | 02-27 22:30 | SYD | 8:30 AM"]),
  ]
  expected = """
    LAX to SYD on 2027-02-27, in USD
      1100.00 USD, 15h00m, nonstop  LAX 22:30 -> SYD 08:30+2  #2
        15h00m QF12 LAX 22:30 -> SYD 08:30+2

    TYO to HNL on 2027-03-01, in USD
      730.00 USD, 7h00m, nonstop  HND 00:30 -> HNL 12:30-1  #1
        7h00m JL74 HND 00:30 -> HNL 12:30-1

    2 offers: 2 kept, 0 invalid, 0 merged, 0 beaten
    """
  expect_report(offers, expected, wider_table)
}

test "an arrival that's only a clock merges with the same one in full" with scenarios {
  offers = [
    offer_json("520", ["BA112 | JFK | 03-10 18:30 | LHR | 03-11 06:30"]),
    offer_json("498.5", ["BA112 | JFK | 03-10 18:30 | LHR | 6:30 am"]),
    offer_json("510", ["BA112 | JFK | 03-10 18:30 | LHR | 06:30:00"]),
    offer_json("540", ["VS4 | JFK | 03-10 19:00 | LHR | 7:15 AM"]),
  ]
  expected = """
    NYC to LON on 2027-03-10, in USD
      498.50 USD, 7h00m, nonstop  JFK 18:30 -> LHR 06:30+1  #2
        7h00m BA112 JFK 18:30 -> LHR 06:30+1
        also 510.00 from #3
        also 520.00 from #1

    Removed
      #1: #2 has the same flights for 498.50 instead of 520.00 USD
      #3: #2 has the same flights for 498.50 instead of 510.00 USD
      #4: #2 (498.50 USD, 7h00m, nonstop) beats it (540.00 USD, 7h15m, nonstop)

    4 offers: 1 kept, 0 invalid, 2 merged, 1 beaten
    """
  expect_report(offers, expected)
}

test "an arrival that's only a clock counts for the connection and the stay" with scenarios {
  offers = [
    offer_json("365", [
      "EI104 | JFK | 03-10 11:00 | DUB | 22:00",
      "EI152 | DUB | 03-11 06:30 | LHR | 07:55",
    ]),
    offer_json("300", [
      "EI106 | JFK | 03-10 18:00 | DUB | 06:00",
      "EI152 | DUB | 03-11 06:30 | LHR | 07:55",
    ]),
    offer_json(
      "820",
      ["BA112 | JFK | 03-10 18:30 | LHR | 06:30"],
      ["BA183 | LHR | 03-12 21:00 | JFK | 00:00"],
    ),
    offer_json(
      "700",
      ["BA112 | JFK | 03-10 18:30 | LHR | 06:30"],
      ["BA117 | LHR | 03-11 07:44 | JFK | 10:44"],
    ),
  ]
  expected = """
    NYC to LON on 2027-03-10, in USD
      365.00 USD, 15h55m, 1 stop  JFK 11:00 -> LHR 07:55+1  #1
        6h00m EI104 JFK 11:00 -> DUB 22:00
        8h30m overnight wait at DUB
        1h25m EI152 DUB 06:30+1 -> LHR 07:55+1

    NYC to LON on 2027-03-10, back LON to NYC on 2027-03-12, in USD
      820.00 USD; out 7h00m, nonstop; back 8h00m, nonstop  #3
        out JFK 18:30 -> LHR 06:30+1
          7h00m BA112 JFK 18:30 -> LHR 06:30+1
        stay 1d 14h30m
        back LHR 21:00 -> JFK 00:00+1
          8h00m BA183 LHR 21:00 -> JFK 00:00+1

    Removed
      #2: the connection at DUB has 0h30m, and needs 0h45m
      #4: the stay has 1h14m, and needs 1h15m

    4 offers: 2 kept, 2 invalid, 0 merged, 0 beaten
    """
  expect_report(offers, expected)
}

test "an arrival that's only a clock and too quick isn't tried a day later" with scenarios {
  offers = [
    offer_json("100", ["VS4 | JFK | 03-10 18:30 | LHR | 23:31"]),
    offer_json("200", ["VS6 | JFK | 03-10 18:30 | LHR | 23:30"]),
    offer_json("300", ["VS8 | JFK | 03-10 18:30 | LHR | 04:07"]),
    offer_json("400", ["VS10 | JFK | 03-10 18:30 | LHR | 04:08"]),
  ]
  expected = """
    NYC to LON on 2027-03-10, in USD
      200.00 USD, 24h00m, nonstop  JFK 18:30 -> LHR 23:30+1  #2
        24h00m VS6 JFK 18:30 -> LHR 23:30+1

      400.00 USD, 4h38m, nonstop  JFK 18:30 -> LHR 04:08+1  #4
        4h38m VS10 JFK 18:30 -> LHR 04:08+1

    Removed
      #1: VS4 takes 0h01m from JFK to LHR, and needs at least 4h38m
      #3: VS8 takes 4h37m from JFK to LHR, and needs at least 4h38m

    4 offers: 2 kept, 2 invalid, 0 merged, 0 beaten
    """
  expect_report(offers, expected)
}

test "only an arrival may be a clock alone, and only with nothing after it" with scenarios {
  offers = [
    offer_json("500", ["BA112 | JFK | 18:30 | LHR | 03-11 06:30"]),
    offer_json("500", ["BA112 | JFK | 03-10 18:30 | LHR | 06:30 GMT"]),
    offer_json("500", ["BA112 | JFK | 03-10 18:30 | LHR | 06:30+1"]),
    offer_json("500", ["BA112 | JFK | 03-10 18:30 | LHR | 24:00"]),
    offer_json("500", ["BA112 | JFK | 03-10 18:30 | LHR | 0630"]),
    offer_json("500", ["BA112 | JFK | 03-10 18:30 | LHR | 06:30:15"]),
    offer_json(
      "500",
      ["BA112 | JFK | 03-10 18:30 | LHR | 06:30"],
      ["BA117 | LHR | 11:00 | JFK | 14:00"],
    ),
    offer_json("520", ["BA112 | JFK | 03-10 18:30 | LHR | 06:30"]),
  ]
  expected = """
    NYC to LON on 2027-03-10, in USD
      520.00 USD, 7h00m, nonstop  JFK 18:30 -> LHR 06:30+1  #8
        7h00m BA112 JFK 18:30 -> LHR 06:30+1

    Removed
      #1: "18:30" isn't a real date and time in a known layout
      #2: "06:30 GMT" isn't a real date and time in a known layout
      #3: "06:30+1" isn't a real date and time in a known layout
      #4: "24:00" isn't a real date and time in a known layout
      #5: "0630" isn't a real date and time in a known layout
      #6: "06:30:15" isn't on a whole minute
      #7: on the return, "11:00" isn't a real date and time in a known layout

    8 offers: 1 kept, 7 invalid, 0 merged, 0 beaten
    """
  expect_report(offers, expected)
}

test "an arrival that's only a clock is never guessed, and is quoted as written" with scenarios {
  offers = [
    offer_json("500", ["BA183 | LHR | 03-13 23:00 | JFK | 2:30 am"]),
    offer_json("500", ["BA183 | LHR | 11-06 22:00 | JFK | 01:30:00"]),
    offer_json("500", ["EK1 | DXB | 2026-10-01 08:00 | LHR | 12:30"]),
    offer_json("500", ["EK1 | DXB | 2028-03-26 02:00 | LHR | 06:30"]),
    offer_json("500", ["EK510 | DXB | 9999-12-31 22:00 | DEL | 02:45"]),
    offer_json("600", ["BA183 | LHR | 03-13 23:00 | JFK | 03:00"]),
  ]
  expected = """
    LON to NYC on 2027-03-13, in USD
      600.00 USD, 8h00m, nonstop  LHR 23:00 -> JFK 03:00+1  #6
        8h00m BA183 LHR 23:00 -> JFK 03:00+1

    Removed
      #1: "2:30 am" never happens at JFK, whose clocks skip it
      #2: "01:30:00" happens twice at JFK, whose clocks go back, and doesn't say which it means
      #3: "12:30" is outside the dates that the table covers for LHR
      #4: "06:30" is outside the dates that the table covers for LHR
      #5: "02:45" is outside the dates that the table covers for DEL

    6 offers: 1 kept, 5 invalid, 0 merged, 0 beaten
    """
  expect_report(offers, expected)
}
