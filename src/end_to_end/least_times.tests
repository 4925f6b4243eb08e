// Flights that are too quick to be true.
import server/scenarios { run_command, write_file }
import ../helpers { table_json }
import ../main { expect_report, offer_json, with_tool }

test "a one-minute flight to London goes, and the real ones stay" with scenarios {
  offers = [
    offer_json("498", ["BA112 | JFK | 03-10 18:30 | LHR | 03-11 06:30"]),
    offer_json("480", ["VS4 | JFK | 03-10 18:30 | LHR | 03-10 23:31"]),
    offer_json("650", ["AA100 | JFK | 03-10 18:30 | LHR | 03-11 06:15"]),
  ]
  expected = """
    NYC to LON on 2027-03-10, in USD
      498.00 USD, 7h00m, nonstop  JFK 18:30 -> LHR 06:30+1  #1
        7h00m BA112 JFK 18:30 -> LHR 06:30+1

      650.00 USD, 6h45m, nonstop  JFK 18:30 -> LHR 06:15+1  #3
        6h45m AA100 JFK 18:30 -> LHR 06:15+1

    Removed
      #2: VS4 takes 0h01m from JFK to LHR, and needs at least 4h38m

    3 offers: 2 kept, 1 invalid, 0 merged, 0 beaten
    """
  expect_report(offers, expected)
}

test "exactly the least time passes, and no time at all keeps its own reason" with scenarios {
  offers = [
    offer_json("90", ["EI152 | DUB | 03-10 06:30 | LHR | 03-10 06:53"]),
    offer_json("80", ["EI154 | DUB | 03-10 07:30 | LHR | 03-10 07:52"]),
    offer_json("70", ["EI156 | DUB | 03-10 08:30 | LHR | 03-10 08:30"]),
  ]
  expected = """
    DUB to LON on 2027-03-10, in USD
      90.00 USD, 0h23m, nonstop  DUB 06:30 -> LHR 06:53  #1
        0h23m EI152 DUB 06:30 -> LHR 06:53

    Removed
      #2: EI154 takes 0h22m from DUB to LHR, and needs at least 0h23m
      #3: EI156 doesn't land after it leaves

    3 offers: 1 kept, 2 invalid, 0 merged, 0 beaten
    """
  expect_report(offers, expected)
}

test "each flight is judged alone, however slow the rest of its trip is" with scenarios {
  first = "EI104 | JFK | 03-10 17:00 | DUB | 03-11 04:30"
  offers = [
    offer_json("300", [first, "EI152 | DUB | 03-11 06:30 | LHR | 03-11 06:45"]),
    offer_json("365", [first, "EI152 | DUB | 03-11 06:30 | LHR | 03-11 07:55"]),
  ]
  expected = """
    NYC to LON on 2027-03-10, in USD
      365.00 USD, 9h55m, 1 stop  JFK 17:00 -> LHR 07:55+1  #2
        6h30m EI104 JFK 17:00 -> DUB 04:30+1
        2h00m wait at DUB
        1h25m EI152 DUB 06:30+1 -> LHR 07:55+1

    Removed
      #1: EI152 takes 0h15m from DUB to LHR, and needs at least 0h23m

    2 offers: 1 kept, 1 invalid, 0 merged, 0 beaten
    """
  expect_report(offers, expected)
}

test "a flight is judged by its real minutes as the clocks change" with scenarios {
  offers = [
    offer_json("60", ["EI190 | DUB | 03-28 00:50 | LHR | 03-28 02:05"]),
    offer_json("75", ["EI192 | DUB | 03-28 00:50 | LHR | 03-28 03:05"]),
  ]
  expected = """
    DUB to LON on 2027-03-28, in USD
      75.00 USD, 1h15m, nonstop  DUB 00:50 -> LHR 03:05  #2
        1h15m EI192 DUB 00:50 -> LHR 03:05

    Removed
      #1: EI190 takes 0h15m from DUB to LHR, and needs at least 0h23m

    2 offers: 1 kept, 1 invalid, 0 merged, 0 beaten
    """
  expect_report(offers, expected)
}

test "a flight across the date line is measured the short way" with scenarios {
  real = offer_json("730", ["JL74 | HND | 03-13 00:30 | HNL | 03-12 12:30"])
  quick = offer_json("700", ["NH186 | HND | 03-13 00:30 | HNL | 03-12 10:30"])
  removed = `"removed":[{"offer":{"number":2},"kind":"invalid",`
    + `"reason":"NH186 takes 5h00m from HND to HNL, and needs at least 5h10m"}]}`
  with_tool(() => {
    printed = run_command("--airports table --json", input: "[{real}, {quick}]").stdout
    expect printed.starts_with(`{"results":[{"offer":{"number":1},`)
    expect printed.ends_with("{removed}\n")
  })
}

test "a one-minute flight passes if its airport has no position" with scenarios {
  offer = offer_json("480", ["UA14 | EWR | 03-10 18:30 | LHR | 03-10 23:31"])
  with_tool(() => {
    newark = `"position": {"latitude": 40.69, "longitude": -74.17},`
    write_file("table", table_json.replace(newark, ""))
    expect run_command("--airports table", input: "[{offer}]").stdout.lines()[1]
      == "  480.00 USD, 0h01m, nonstop  EWR 18:30 -> LHR 23:31  #1"
  })
}
