// How flight numbers are spelled, and so which offers merge.
import server/scenarios { run_command }
import ../main { ei152, expect_report, offer_json, with_tool }

test "a flight number with no airline code keeps its digits" with scenarios {
  offers = ["1007", "107"].map(number => {
    offer_json("412.5", ["{number} | JFK | 03-10 11:00 | DUB | 03-10 22:00", ei152])
  })

  with_tool(() => {
    printed = run_command("--airports table", input: "[{offers.join(", ")}]").stdout
    expect printed.contains("6h00m 1007 JFK") and printed.contains("6h00m 107 JFK")
    expect printed.ends_with("2 offers: 2 kept, 0 invalid, 0 merged, 0 beaten\n")
  })
}

test "a flight with a number in Cyrillic is listed once" with scenarios {
  offers = [
    offer_json("520", ["СУ 123 | JFK | 03-10 18:30 | LHR | 03-11 06:30"]),
    offer_json("510", ["СУ 0123 | JFK | 03-10 18:30 | LHR | 03-11 06:30"]),
    offer_json("500", ["су 123 | JFK | 03-10 18:30 | LHR | 03-11 06:30"]),
    offer_json("500", ["SU 123 | JFK | 03-10 18:30 | LHR | 03-11 06:30"]),
    offer_json("500", ["5н 0010 | JFK | 03-10 18:30 | LHR | 03-11 06:30"]),
  ]
  expected = """
    NYC to LON on 2027-03-10, in USD
      500.00 USD, 7h00m, nonstop  JFK 18:30 -> LHR 06:30+1  #3
        7h00m СУ123 JFK 18:30 -> LHR 06:30+1
        also 510.00 from #2
        also 520.00 from #1

      500.00 USD, 7h00m, nonstop  JFK 18:30 -> LHR 06:30+1  #4
        7h00m SU123 JFK 18:30 -> LHR 06:30+1

      500.00 USD, 7h00m, nonstop  JFK 18:30 -> LHR 06:30+1  #5
        7h00m 5Н10 JFK 18:30 -> LHR 06:30+1

    Removed
      #1: #3 has the same flights for 500.00 instead of 520.00 USD
      #2: #3 has the same flights for 500.00 instead of 510.00 USD

    5 offers: 3 kept, 0 invalid, 2 merged, 0 beaten
    """
  expect_report(offers, expected)
}

test "a flight number is printed in its one spelling" with scenarios {
  offers = [
    offer_json("500", ["u2 0008 | JFK | 03-10 18:30 | LHR | 03-11 06:30"]),
    offer_json("500", ["U2-8 |  jfk  | 03-10 18:30 | LHR | 03-11 06:30"]),
    offer_json("500", ["9W 0012 | JFK | 03-10 18:30 | LHR | 03-11 06:30"]),
    offer_json("500", ["BAW012A | JFK | 03-10 18:30 | LHR | 03-11 06:30"]),
    offer_json("500", ["0117 | JFK | 03-10 18:30 | LHR | 03-11 06:30"]),
    offer_json("500", ["BA117 | JFK | 03-10 18:30 | LHR | 03-11 06:30"]),
    offer_json("500", ["Aeroflot 0123 | JFK | 03-10 18:30 | LHR | 03-11 06:30"]),
    offer_json("500", ["007AB | JFK | 03-10 18:30 | LHR | 03-11 06:30"]),
  ]
  expected = """
    NYC to LON on 2027-03-10, in USD
      500.00 USD, 7h00m, nonstop  JFK 18:30 -> LHR 06:30+1  #1
        7h00m U28 JFK 18:30 -> LHR 06:30+1
        also 500.00 from #2

      500.00 USD, 7h00m, nonstop  JFK 18:30 -> LHR 06:30+1  #3
        7h00m 9W12 JFK 18:30 -> LHR 06:30+1

      500.00 USD, 7h00m, nonstop  JFK 18:30 -> LHR 06:30+1  #4
        7h00m BAW12A JFK 18:30 -> LHR 06:30+1

      500.00 USD, 7h00m, nonstop  JFK 18:30 -> LHR 06:30+1  #5
        7h00m 117 JFK 18:30 -> LHR 06:30+1

      500.00 USD, 7h00m, nonstop  JFK 18:30 -> LHR 06:30+1  #6
        7h00m BA117 JFK 18:30 -> LHR 06:30+1

      500.00 USD, 7h00m, nonstop  JFK 18:30 -> LHR 06:30+1  #7
        7h00m AEROFLOT123 JFK 18:30 -> LHR 06:30+1

      500.00 USD, 7h00m, nonstop  JFK 18:30 -> LHR 06:30+1  #8
        7h00m 007AB JFK 18:30 -> LHR 06:30+1

    Removed
      #2: #1 has the same flights at the same price

    8 offers: 7 kept, 0 invalid, 1 merged, 0 beaten
    """
  expect_report(offers, expected)
}
