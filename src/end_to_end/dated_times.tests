// Times that are written with a date.
import server/scenarios { run_command }
import ../main { expect_report, offer_json, table_with, with_tool }

test "the calendar's first and last minutes, at the highest price" with scenarios {
  longest = "X | HND | 0000-01-01 00:00 | HNL | 9999-12-31 23:59"
  input = "[{offer_json("9223372036854775.807", [longest])}]"
  with_tool(() => {
    expect run_command("--airports table", input: input).stdout.lines()[..2] == [
      "TYO to HNL on 0000-01-01, in USD",
      "  9223372036854775.807 USD, 87658218h59m, nonstop  HND 00:00 -> HNL 23:59+3652424  #1",
    ]
  })
}

test "a next-day marker isn't taken for an offset, and the true trip stays" with scenarios {
  first = "EI152 | DUB | 06-10 07:00 | LHR | 06-10 08:20"
  offers = [
    offer_json("400", [first, "BA175 | LHR | 06-10 12:00+1 | JFK | 15:00"]),
    offer_json("450", [first, "BA177 | LHR | 06-10 13:00 | JFK | 16:00"]),
  ]
  expected = """
    DUB to NYC on 2027-06-10, in USD
      450.00 USD, 14h00m, 1 stop  DUB 07:00 -> JFK 16:00  #2
        1h20m EI152 DUB 07:00 -> LHR 08:20
        4h40m wait at LHR
        8h00m BA177 LHR 13:00 -> JFK 16:00

    Removed
      #1: "2027-06-10 12:00+1" isn't a real date and time in a known layout

    2 offers: 1 kept, 1 invalid, 0 merged, 0 beaten
    """
  expect_report(offers, expected)
}

test "an offset of one digit needs GMT or UTC directly before it" with scenarios {
  offers = [
    offer_json("500", ["BA175 | LHR | 06-10 12:00+01 | JFK | 06-10 15:00"]),
    offer_json("510", ["BA175 | LHR | 06-10 12:00 +1:00 | JFK | 06-10 15:00"]),
    offer_json("520", ["BA175 | LHR | 06-10 12:00 GMT+1 | JFK | 06-10 15:00 utc-4"]),
    offer_json("400", ["BA175 | LHR | 06-10 12:00 +1 BST | JFK | 06-10 15:00"]),
    offer_json("400", ["BA175 | LHR | 06-10 12:00+2 | JFK | 06-10 15:00"]),
    offer_json("400", ["BA175 | LHR | 06-10 12:00 | JFK | 06-10 15:00 -4"]),
  ]
  expected = """
    LON to NYC on 2027-06-10, in USD
      500.00 USD, 8h00m, nonstop  LHR 12:00 -> JFK 15:00  #1
        8h00m BA175 LHR 12:00 -> JFK 15:00
        also 510.00 from #2
        also 520.00 from #3

    Removed
      #2: #1 has the same flights for 500.00 instead of 510.00 USD
      #3: #1 has the same flights for 500.00 instead of 520.00 USD
      #4: "2027-06-10 12:00 +1 BST" isn't a real date and time in a known layout
      #5: "2027-06-10 12:00+2" isn't a real date and time in a known layout
      #6: "2027-06-10 15:00 -4" isn't a real date and time in a known layout

    6 offers: 1 kept, 3 invalid, 2 merged, 0 beaten
    """
  expect_report(offers, expected)
}

test "a zone's abbreviation may be a number, if it gives the same offset" with scenarios {
  airports = table_with([
    `"KTM": {"min_connection": 60, "clock": [{"offset": "+05:45", "abbreviation": "+0545"}]}`,
  ])
  offers = [
    offer_json("300", ["FZ573 | DXB | 03-10 10:00 +0400 (+04) | KTM | 03-10 16:00"]),
    offer_json("310", [
      "FZ573 | DXB | 03-10 10:00:00 +0400 +04 | KTM | 03-10 16:00:00 +0545 +0545",
    ]),
    offer_json("200", ["FZ573 | DXB | 03-10 10:00 +0400 (+05) | KTM | 03-10 16:00"]),
    offer_json("200", ["FZ573 | DXB | 03-10 10:00 +0500 (+05) | KTM | 03-10 16:00"]),
    offer_json("200", ["FZ573 | DXB | 03-10 10:00 +0400 (+4) | KTM | 03-10 16:00"]),
  ]
  expected = """
    DXB to KTM on 2027-03-10, in USD
      300.00 USD, 4h15m, nonstop  DXB 10:00 -> KTM 16:00  #1
        4h15m FZ573 DXB 10:00 -> KTM 16:00
        also 310.00 from #2

    Removed
      #2: #1 has the same flights for 300.00 instead of 310.00 USD
      #3: "2027-03-10 10:00 +0400 (+05)" isn't a real date and time in a known layout
      #4: "2027-03-10 10:00 +0500 (+05)" doesn't match the zone at DXB, which is then +04:00 GST
      #5: "2027-03-10 10:00 +0400 (+4)" isn't a real date and time in a known layout

    5 offers: 1 kept, 3 invalid, 1 merged, 0 beaten
    """
  expect_report(offers, expected, airports)
}

test "a time is read in any layout, and one in doubt says why" with scenarios {
  offers = [
    offer_json("500", ["BA112 | JFK | Wed, 10 Mar 2027 6:30 PM EST | LHR | 2027-03-11T06:30:00Z"]),
    offer_json("510", [
      "BA112 | JFK | March 10, 2027 18:30 -0500 (EST) | LHR | 11MAR2027 06:30 GMT",
    ]),
    offer_json("520", ["BA112 | JFK | 2027/03/10 18:30 GMT-5 | LHR | 11-Mar-2027 6:30 am"]),
    offer_json("400", ["BA112 | JFK | Thu, 10 Mar 2027 18:30 | LHR | 03-11 06:30"]),
    offer_json("400", ["BA112 | JFK | 03-10 18:30 -05:00 UTC | LHR | 03-11 06:30"]),
    offer_json("400", ["BA112 | JFK | 03-10 18:30 XYZ | LHR | 03-11 06:30"]),
    offer_json("400", ["BA112 | JFK | 03/10/2027 18:30 | LHR | 03-11 06:30"]),
    offer_json("400", ["BA112 | JFK | 03-10 18:30:15 -25:00 | LHR | 03-11 06:30"]),
    offer_json("400", ["BA112 | JFK | 03-10 18:30:15-5 | LHR | 03-11 06:30"]),
    offer_json("400", ["BA112 | JFK | 03-14 02:30 | LHR | 03-14 14:00"]),
    offer_json("400", ["BA112 | JFK | 11-07 01:30 | LHR | 11-07 13:00"]),
    offer_json("400", ["BA112 | JFK | 2026-10-01 18:30 | LHR | 2026-10-02 06:30"]),
    offer_json("600", ["BA112 | JFK | 11-07 01:30 EDT | LHR | 11-07 13:00"]),
    offer_json("610", ["BA112 | JFK | 11-07 01:30 EST | LHR | 11-07 13:00"]),
  ]
  expected = """
    NYC to LON on 2027-03-10, in USD
      500.00 USD, 7h00m, nonstop  JFK 18:30 -> LHR 06:30+1  #1
        7h00m BA112 JFK 18:30 -> LHR 06:30+1
        also 510.00 from #2
        also 520.00 from #3

    NYC to LON on 2027-11-07, in USD
      600.00 USD, 7h30m, nonstop  JFK 01:30 -> LHR 13:00  #13
        7h30m BA112 JFK 01:30 -> LHR 13:00

      610.00 USD, 6h30m, nonstop  JFK 01:30 -> LHR 13:00  #14
        6h30m BA112 JFK 01:30 -> LHR 13:00

    Removed
      #2: #1 has the same flights for 500.00 instead of 510.00 USD
      #3: #1 has the same flights for 500.00 instead of 520.00 USD
      #4: "Thu, 10 Mar 2027 18:30" names the wrong day of the week
      #5: "2027-03-10 18:30 -05:00 UTC" gives both universal time and another offset
      #6: "2027-03-10 18:30 XYZ" doesn't match the zone at JFK, which is then -05:00 EST
      #7: "03/10/2027 18:30" isn't a real date and time in a known layout
      #8: "2027-03-10 18:30:15 -25:00" isn't on a whole minute
      #9: "2027-03-10 18:30:15-5" isn't a real date and time in a known layout
      #10: "2027-03-14 02:30" never happens at JFK, whose clocks skip it
      #11: "2027-11-07 01:30" happens twice at JFK, whose clocks go back, and doesn't say which it means
      #12: "2026-10-01 18:30" is outside the dates that the table covers for JFK

    14 offers: 3 kept, 9 invalid, 2 merged, 0 beaten
    """
  expect_report(offers, expected)
}
