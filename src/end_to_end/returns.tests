// Offers that have a return.
import server/scenarios
import ../main { aa100, ba112, ba117, expect_report, offer_json }

test "a one-way offer neither merges nor competes with a return, and comes first" with scenarios {
  offers = [offer_json("400", [ba112], [ba117]), offer_json("498", [ba112])]
  expected = """
    NYC to LON on 2027-03-10, in USD
      498.00 USD, 7h00m, nonstop  JFK 18:30 -> LHR 06:30+1  #2
        7h00m BA112 JFK 18:30 -> LHR 06:30+1

    NYC to LON on 2027-03-10, back LON to NYC on 2027-03-17, in USD
      400.00 USD; out 7h00m, nonstop; back 8h00m, nonstop  #1
        out JFK 18:30 -> LHR 06:30+1
          7h00m BA112 JFK 18:30 -> LHR 06:30+1
        stay 6d 4h30m
        back LHR 11:00 -> JFK 15:00
          8h00m BA117 LHR 11:00 -> JFK 15:00

    2 offers: 2 kept, 0 invalid, 0 merged, 0 beaten
    """
  expect_report(offers, expected)
}

test "return trips compete on five counts, and only with those that come back that day"
    with scenarios {
  offers = [
    offer_json("700", [ba112], [ba117]),
    offer_json("750", [aa100], ["AA101 | LHR | 03-17 10:00 | JFK | 03-17 15:00"]),
    offer_json("750", [aa100], ["UA15 | LHR | 03-17 12:00 | EWR | 03-17 17:05"]),
    offer_json("990", [ba112], ["BA117 | LHR | 03-16 11:00 | JFK | 03-16 15:00"]),
    offer_json("700", [ba112], ["VS3 | LHR | 03-17 09:00 | JFK | 03-17 13:00"]),
  ]
  expected = """
    NYC to LON on 2027-03-10, back LON to NYC on 2027-03-16, in USD
      990.00 USD; out 7h00m, nonstop; back 8h00m, nonstop  #4
        out JFK 18:30 -> LHR 06:30+1
          7h00m BA112 JFK 18:30 -> LHR 06:30+1
        stay 5d 4h30m
        back LHR 11:00 -> JFK 15:00
          8h00m BA117 LHR 11:00 -> JFK 15:00

    NYC to LON on 2027-03-10, back LON to NYC on 2027-03-17, in USD
      700.00 USD; out 7h00m, nonstop; back 8h00m, nonstop  #1
        out JFK 18:30 -> LHR 06:30+1
          7h00m BA112 JFK 18:30 -> LHR 06:30+1
        stay 6d 4h30m
        back LHR 11:00 -> JFK 15:00
          8h00m BA117 LHR 11:00 -> JFK 15:00

      700.00 USD; out 7h00m, nonstop; back 8h00m, nonstop  #5
        out JFK 18:30 -> LHR 06:30+1
          7h00m BA112 JFK 18:30 -> LHR 06:30+1
        stay 6d 2h30m
        back LHR 09:00 -> JFK 13:00
          8h00m VS3 LHR 09:00 -> JFK 13:00

      750.00 USD; out 6h45m, nonstop; back 9h00m, nonstop  #2
        out JFK 18:30 -> LHR 06:15+1
          6h45m AA100 JFK 18:30 -> LHR 06:15+1
        stay 6d 3h45m
        back LHR 10:00 -> JFK 15:00
          9h00m AA101 LHR 10:00 -> JFK 15:00

    Removed
      #3: #2 (750.00 USD; out 6h45m, nonstop; back 9h00m, nonstop) beats it (750.00 USD; out 6h45m, nonstop; back 9h05m, nonstop)

    5 offers: 4 kept, 0 invalid, 0 merged, 1 beaten
    """
  expect_report(offers, expected)
}

test "the same flights divided elsewhere are another trip, and a loop is never beaten"
    with scenarios {
  offers = [
    offer_json(
      "600",
      [
        "EI104 | JFK | 03-10 17:00 | DUB | 03-11 04:20",
        "EI152 | DUB | 03-11 06:30 | LHR | 03-11 07:55",
      ],
      ["BA177 | LHR | 03-11 13:00 | JFK | 03-11 16:00"],
    ),
    offer_json(
      "610",
      ["EI104 | JFK | 03-10 17:00 | DUB | 03-11 04:20"],
      [
        "EI152 | DUB | 03-11 06:30 | LHR | 03-11 07:55",
        "BA177 | LHR | 03-11 13:00 | JFK | 03-11 16:00",
      ],
    ),
    offer_json("620", [
      "EI104 | JFK | 03-10 17:00 | DUB | 03-11 04:20",
      "EI152 | DUB | 03-11 06:30 | LHR | 03-11 07:55",
      "BA177 | LHR | 03-11 13:00 | JFK | 03-11 16:00",
    ]),
    offer_json(
      "700",
      [ba112],
      [
        "EI152 | LHR | 03-17 08:00 | DUB | 03-17 09:20",
        "EI230 | DUB | 03-17 11:00 | LGW | 03-17 12:25",
      ],
    ),
    offer_json(
      "650",
      [aa100],
      [
        "EI152 | LHR | 03-17 08:00 | DUB | 03-17 09:20",
        "EI230 | DUB | 03-17 11:00 | LGW | 03-17 12:25",
      ],
    ),
  ]
  expected = """
    NYC to DUB on 2027-03-10, back DUB to NYC on 2027-03-11, in USD
      610.00 USD; out 6h20m, nonstop; back 14h30m, 1 stop  #2
        out JFK 17:00 -> DUB 04:20+1
          6h20m EI104 JFK 17:00 -> DUB 04:20+1
        stay 2h10m
        back DUB 06:30 -> JFK 16:00
          1h25m EI152 DUB 06:30 -> LHR 07:55
          5h05m wait at LHR
          8h00m BA177 LHR 13:00 -> JFK 16:00

    NYC to LON on 2027-03-10, back LON to NYC on 2027-03-11, in USD
      600.00 USD; out 9h55m, 1 stop; back 8h00m, nonstop  #1
        out JFK 17:00 -> LHR 07:55+1
          6h20m EI104 JFK 17:00 -> DUB 04:20+1
          2h10m wait at DUB
          1h25m EI152 DUB 06:30+1 -> LHR 07:55+1
        stay 5h05m
        back LHR 13:00 -> JFK 16:00
          8h00m BA177 LHR 13:00 -> JFK 16:00

    NYC to LON on 2027-03-10, back LON to LON on 2027-03-17, in USD
      650.00 USD; out 6h45m, nonstop; back 4h25m, 1 stop  #5
        out JFK 18:30 -> LHR 06:15+1
          6h45m AA100 JFK 18:30 -> LHR 06:15+1
        stay 6d 1h45m
        back LHR 08:00 -> LGW 12:25
          1h20m EI152 LHR 08:00 -> DUB 09:20
          1h40m wait at DUB
          1h25m EI230 DUB 11:00 -> LGW 12:25

      700.00 USD; out 7h00m, nonstop; back 4h25m, 1 stop  #4
        out JFK 18:30 -> LHR 06:30+1
          7h00m BA112 JFK 18:30 -> LHR 06:30+1
        stay 6d 1h30m
        back LHR 08:00 -> LGW 12:25
          1h20m EI152 LHR 08:00 -> DUB 09:20
          1h40m wait at DUB
          1h25m EI230 DUB 11:00 -> LGW 12:25

    NYC to NYC on 2027-03-10, in USD
      620.00 USD, 23h00m, 2 stops  JFK 17:00 -> JFK 16:00+1  #3
        6h20m EI104 JFK 17:00 -> DUB 04:20+1
        2h10m wait at DUB
        1h25m EI152 DUB 06:30+1 -> LHR 07:55+1
        5h05m wait at LHR
        8h00m BA177 LHR 13:00+1 -> JFK 16:00+1

    5 offers: 5 kept, 0 invalid, 0 merged, 0 beaten
    """
  expect_report(offers, expected)
}

test "a stay needs its minimum connection or its transfer, in real minutes" with scenarios {
  offers = [
    offer_json("900", [ba112], ["BA1 | LHR | 03-11 07:45 | JFK | 03-11 10:45"]),
    offer_json("500", [ba112], ["BA3 | LHR | 03-11 07:44 | JFK | 03-11 10:44"]),
    offer_json("500", [ba112], ["BA5 | LHR | 03-11 04:30 | JFK | 03-11 07:30"]),
    offer_json("500", [ba112], ["BA7 | LGW | 03-11 09:29 | JFK | 03-11 12:29"]),
    offer_json("900", [ba112], ["BA9 | LGW | 03-11 09:30 | JFK | 03-11 12:30"]),
    offer_json(
      "800",
      ["BA112 | JFK | 03-26 18:30 | LHR | 03-27 05:30"],
      ["BA11 | LHR | 03-28 06:30 | JFK | 03-28 09:30"],
    ),
  ]
  expected = """
    NYC to LON on 2027-03-10, back LON to NYC on 2027-03-11, in USD
      900.00 USD; out 7h00m, nonstop; back 8h00m, nonstop  #1
        out JFK 18:30 -> LHR 06:30+1
          7h00m BA112 JFK 18:30 -> LHR 06:30+1
        stay 1h15m
        back LHR 07:45 -> JFK 10:45
          8h00m BA1 LHR 07:45 -> JFK 10:45

      900.00 USD; out 7h00m, nonstop; back 8h00m, nonstop  #5
        out JFK 18:30 -> LHR 06:30+1
          7h00m BA112 JFK 18:30 -> LHR 06:30+1
        stay 3h00m
        back LGW 09:30 -> JFK 12:30
          8h00m BA9 LGW 09:30 -> JFK 12:30

    NYC to LON on 2027-03-26, back LON to NYC on 2027-03-28, in USD
      800.00 USD; out 7h00m, nonstop; back 8h00m, nonstop  #6
        out JFK 18:30 -> LHR 05:30+1
          7h00m BA112 JFK 18:30 -> LHR 05:30+1
        stay 1d 0h00m
        back LHR 06:30 -> JFK 09:30
          8h00m BA11 LHR 06:30 -> JFK 09:30

    Removed
      #2: the stay has 1h14m, and needs 1h15m
      #3: the return leaves 2h00m before the outbound lands
      #4: the stay has 2h59m, and needs 3h00m

    6 offers: 3 kept, 3 invalid, 0 merged, 0 beaten
    """
  expect_report(offers, expected)
}

test "a return may leave from anywhere that can be reached in time, and end anywhere"
    with scenarios {
  offers = [
    offer_json("880", [ba112], ["EI105 | DUB | 03-17 11:00 | JFK | 03-17 14:30"]),
    offer_json("700", [ba112], [ba117]),
    offer_json("600", [ba112], ["AI101 | DEL | 03-11 17:36 | JFK | 03-11 22:36"]),
    offer_json("1400", [ba112], ["AI103 | DEL | 03-11 17:37 | JFK | 03-11 22:37"]),
    offer_json("950", [ba112], ["EK2 | LHR | 03-17 13:40 | DXB | 03-18 00:40"]),
  ]
  expected = """
    NYC to LON on 2027-03-10, back DEL to NYC on 2027-03-11, in USD
      1400.00 USD; out 7h00m, nonstop; back 15h30m, nonstop  #4
        out JFK 18:30 -> LHR 06:30+1
          7h00m BA112 JFK 18:30 -> LHR 06:30+1
        stay 5h37m
        back DEL 17:37 -> JFK 22:37
          15h30m AI103 DEL 17:37 -> JFK 22:37

    NYC to LON on 2027-03-10, back DUB to NYC on 2027-03-17, in USD
      880.00 USD; out 7h00m, nonstop; back 7h30m, nonstop  #1
        out JFK 18:30 -> LHR 06:30+1
          7h00m BA112 JFK 18:30 -> LHR 06:30+1
        stay 6d 4h30m
        back DUB 11:00 -> JFK 14:30
          7h30m EI105 DUB 11:00 -> JFK 14:30

    NYC to LON on 2027-03-10, back LON to DXB on 2027-03-17, in USD
      950.00 USD; out 7h00m, nonstop; back 7h00m, nonstop  #5
        out JFK 18:30 -> LHR 06:30+1
          7h00m BA112 JFK 18:30 -> LHR 06:30+1
        stay 6d 7h10m
        back LHR 13:40 -> DXB 00:40+1
          7h00m EK2 LHR 13:40 -> DXB 00:40+1

    NYC to LON on 2027-03-10, back LON to NYC on 2027-03-17, in USD
      700.00 USD; out 7h00m, nonstop; back 8h00m, nonstop  #2
        out JFK 18:30 -> LHR 06:30+1
          7h00m BA112 JFK 18:30 -> LHR 06:30+1
        stay 6d 4h30m
        back LHR 11:00 -> JFK 15:00
          8h00m BA117 LHR 11:00 -> JFK 15:00

    Removed
      #3: the stay has 5h36m, and needs 5h37m

    5 offers: 4 kept, 1 invalid, 0 merged, 0 beaten
    """
  expect_report(offers, expected)
}

test "a fault in either direction removes the whole offer" with scenarios {
  offers = [
    offer_json(
      "500",
      [ba112],
      [
        "EI151 | LHR | 03-17 09:00 | DUB | 03-17 10:20",
        "EI105 | DUB | 03-17 10:50 | JFK | 03-17 14:20",
      ],
    ),
    offer_json("510", [ba112], ["BA117 | LHR | 03-17 11:00 | JFK | 03-17 15:00 EST"]),
    offer_json("520", [ba112], ["VS3 | LHR | 03-17 11:00 | JFK | 03-17 07:01"]),
    offer_json(
      "530",
      ["VS4 | JFK | 03-10 18:30 | LHR | 03-10 23:31"],
      [
        "EI151 | LHR | 03-17 09:00 | DUB | 03-17 10:20",
        "EI105 | DUB | 03-17 10:50 | JFK | 03-17 14:20",
      ],
    ),
    offer_json("540", [ba112], ["BA5 | LHR | 03-11 04:30 | JFK | 03-10 23:30"]),
    offer_json("498", [ba112], more: `"return": null`),
    offer_json("499", [ba112], more: `"return": []`),
    offer_json("820", [ba112], [ba117]),
  ]
  expected = """
    NYC to LON on 2027-03-10, in USD
      498.00 USD, 7h00m, nonstop  JFK 18:30 -> LHR 06:30+1  #6
        7h00m BA112 JFK 18:30 -> LHR 06:30+1
        also 499.00 from #7

    NYC to LON on 2027-03-10, back LON to NYC on 2027-03-17, in USD
      820.00 USD; out 7h00m, nonstop; back 8h00m, nonstop  #8
        out JFK 18:30 -> LHR 06:30+1
          7h00m BA112 JFK 18:30 -> LHR 06:30+1
        stay 6d 4h30m
        back LHR 11:00 -> JFK 15:00
          8h00m BA117 LHR 11:00 -> JFK 15:00

    Removed
      #1: on the return, the connection at DUB has 0h30m, and needs 0h45m
      #2: on the return, "2027-03-17 15:00 EST" doesn't match the zone at JFK, which is then -04:00 EDT
      #3: on the return, VS3 takes 0h01m from LHR to JFK, and needs at least 4h38m
      #4: VS4 takes 0h01m from JFK to LHR, and needs at least 4h38m
      #5: on the return, BA5 doesn't land after it leaves
      #7: #6 has the same flights for 498.00 instead of 499.00 USD

    8 offers: 2 kept, 5 invalid, 1 merged, 0 beaten
    """
  expect_report(offers, expected)
}

test "each direction counts its own days, across the date line" with scenarios {
  offers = [
    offer_json(
      "1100",
      ["JL74 | HND | 03-13 00:30 | HNL | 03-12 12:30"],
      ["JL73 | HNL | 03-12 16:00 | HND | 03-13 19:30"],
    ),
    offer_json(
      "1200",
      ["JL74 | HND | 03-13 00:30 | HNL | 03-12 12:30"],
      ["JL71 | HNL | 03-19 23:50 | HND | 03-21 03:20"],
    ),
  ]
  expected = """
    TYO to HNL on 2027-03-13, back HNL to TYO on 2027-03-12, in USD
      1100.00 USD; out 7h00m, nonstop; back 8h30m, nonstop  #1
        out HND 00:30 -> HNL 12:30-1
          7h00m JL74 HND 00:30 -> HNL 12:30-1
        stay 3h30m
        back HNL 16:00 -> HND 19:30+1
          8h30m JL73 HNL 16:00 -> HND 19:30+1

    TYO to HNL on 2027-03-13, back HNL to TYO on 2027-03-19, in USD
      1200.00 USD; out 7h00m, nonstop; back 8h30m, nonstop  #2
        out HND 00:30 -> HNL 12:30-1
          7h00m JL74 HND 00:30 -> HNL 12:30-1
        stay 7d 11h20m
        back HNL 23:50 -> HND 03:20+2
          8h30m JL71 HNL 23:50 -> HND 03:20+2

    2 offers: 2 kept, 0 invalid, 0 merged, 0 beaten
    """
  expect_report(offers, expected)
}
