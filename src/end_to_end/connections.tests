// Waits between flights, and changes of airport.
import server/scenarios
import ../main { ba112, expect_report, offer_json }

test "a change of airport needs its transfer, and may be overnight" with scenarios {
  offers = [
    offer_json("400", [ba112, "EI231 | LGW | 03-11 09:30 | DUB | 03-11 10:55"]),
    offer_json("300", [ba112, "EI229 | LGW | 03-11 09:29 | DUB | 03-11 10:54"]),
    offer_json("350", [
      "BA178 | JFK | 03-10 08:00 | LHR | 03-10 20:00",
      "EI239 | LGW | 03-11 02:00 | DUB | 03-11 03:25",
    ]),
    offer_json("360", [
      "BA178 | JFK | 03-10 08:00 | LHR | 03-10 20:00",
      "EI237 | LGW | 03-11 01:59 | DUB | 03-11 03:24",
    ]),
    offer_json("200", [
      "EI104 | JFK | 03-10 11:00 | DUB | 03-10 22:00",
      "EK16 | LGW | 03-11 13:40 | DXB | 03-12 00:40",
    ]),
    offer_json("200", [ba112, "EI151 | LHR | 03-11 06:00 | DUB | 03-11 07:20"]),
  ]
  expected = """
    NYC to DUB on 2027-03-10, in USD
      350.00 USD, 14h25m, 1 stop  JFK 08:00 -> DUB 03:25+1  #3
        7h00m BA178 JFK 08:00 -> LHR 20:00
        6h00m overnight wait, with an airport change from LHR to LGW
        1h25m EI239 LGW 02:00+1 -> DUB 03:25+1

      360.00 USD, 14h24m, 1 stop  JFK 08:00 -> DUB 03:24+1  #4
        7h00m BA178 JFK 08:00 -> LHR 20:00
        5h59m wait, with an airport change from LHR to LGW
        1h25m EI237 LGW 01:59+1 -> DUB 03:24+1

      400.00 USD, 11h25m, 1 stop  JFK 18:30 -> DUB 10:55+1  #1
        7h00m BA112 JFK 18:30 -> LHR 06:30+1
        3h00m wait, with an airport change from LHR to LGW
        1h25m EI231 LGW 09:30+1 -> DUB 10:55+1

    Removed
      #2: the connection from LHR to LGW has 2h59m, and needs 3h00m
      #5: it lands at DUB and goes on from LGW, with no transfer in the table
      #6: the connection at LHR leaves 0h30m before the flight to it lands

    6 offers: 3 kept, 3 invalid, 0 merged, 0 beaten
    """
  expect_report(offers, expected)
}
