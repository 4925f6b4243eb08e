// A bad offer in the list, and what it costs the others.
import server/scenarios { CommandResult, run_command, write_file }
import ../main { ba112, expect_report, offer_json, sample_offers, sample_report, with_tool }

test "a bad offer whose end is clear costs only itself" with scenarios {
  offers = [
    offer_json("500", [ba112]),
    `{'price': 400, 'flights': []}`,
    `{"price": 400, flights: []}`,
    "Service Unavailable",
    "\u{a0}{offer_json("520", [ba112])}",
    offer_json("510", [ba112]),
  ]
  expected = """
    NYC to LON on 2027-03-10, in USD
      500.00 USD, 7h00m, nonstop  JFK 18:30 -> LHR 06:30+1  #1
        7h00m BA112 JFK 18:30 -> LHR 06:30+1
        also 510.00 from #6

    Removed
      #2: the offer is malformed: must be JSON, but has a syntax error at byte 1
      #3: the offer is malformed: must be JSON, but has a syntax error at byte 15
      #4: the offer is malformed: must be JSON, but has a syntax error at byte 0
      #5: the offer is malformed: must be JSON, but has a syntax error at byte 0
      #6: #1 has the same flights for 500.00 instead of 510.00 USD

    6 offers: 1 kept, 4 invalid, 1 merged, 0 beaten
    """
  expect_report(offers, expected)
}

test "a value that isn't JSON costs only its own offer" with scenarios {
  (before, after) = each(
    ("310", "NaN"),
    ("C1", "C\t1"),
    ("C1", `C\1`),
    ("310", "310 USD"),
    ("310", ""),
    ("310", "1,310.50"),
    (": 310", "; 310"),
    ("310, ", "310,\u{a0}"),
  )
  with_tool(() => {
    ran = run_command("--airports table", input: sample_offers.replace(before, after))
    expect ran.exit_code == 0 and ran.stdout.contains("\n  #6: the offer is malformed: ")
    expect ran.stdout.lines().filter(line => not line.starts_with("  #6"))
      == sample_report.lines().filter(line => not line.starts_with("  #6"))
  })
}

test "a Latin-1 byte in a supplier's name costs nobody an offer" with scenarios {
  (before, after) = sample_offers.cut_text("Skyway")
  input = concat([before, "Caf", [0xe9], after else panic("it's in the sample")])
  with_tool(() => {
    expect run_command("--airports table", input: input)
      == CommandResult { stdout: sample_report.replace("Skyway S7", "Caf\u{fffd} S7") }
  })
}

test "a byte-order mark before an offer costs nothing" with scenarios {
  input = sample_offers.replace(`{"supplier": "Skyway"`, "\u{feff}\{\"supplier\": \"Skyway\"")
  expect input != sample_offers
  with_tool(() => {
    expect run_command("--airports table", input: input) == CommandResult { stdout: sample_report }
  })
}

test "no comma between two offers stops the run, even if one of them is bad" with scenarios {
  (good, bad) = (offer_json("500", [ba112]), "Service Unavailable")
  input = each(
    "[{good}, {bad}, {good} {good}]",
    "[{bad} {good}]",
    "[{good} {bad}]",
    "[\n{bad} {good},\n{good}\n]\n",
  )
  with_tool(() => {
    ran = run_command("--airports table", input: input)
    expect (ran.exit_code, ran.stdout) == (2, "")
    expect ran.stderr.starts_with("flightfilter: the offers aren't a JSON list: ")
  })
}

test "error messages among the offers in a file cost only themselves" with scenarios {
  offers = [
    "\u{feff}" + offer_json("500", [ba112], more: `"supplier": "Acme"`),
    `Error: {"code": 503, "retry": [1, 2]}`,
    "[Errno 111] Connection refused",
    `{"price": NaN, "supplier": "Cheapo"}`,
    "null",
    offer_json("510", [ba112], more: `"supplier": "Skyway, [Ltd]"`),
  ]
  expected = """
    NYC to LON on 2027-03-10, in USD
      500.00 USD, 7h00m, nonstop  JFK 18:30 -> LHR 06:30+1  #1 Acme
        7h00m BA112 JFK 18:30 -> LHR 06:30+1
        also 510.00 from #6 Skyway, [Ltd]

    Removed
      #2: the offer is malformed: must be JSON, but has a syntax error at byte 0
      #3: the offer is malformed: must be JSON, but has a syntax error at byte 1
      #4: the offer is malformed: must be JSON, which doesn't allow NaN or Infinity (send null or a string), but has one at byte 10
      #5: the offer is malformed: is null
      #6 Skyway, [Ltd]: #1 has the same flights for 500.00 instead of 510.00 USD

    6 offers: 1 kept, 4 invalid, 1 merged, 0 beaten
    """
  with_tool(() => {
    write_file("offers", "[\n{offers.join(",\n")}\n]\n")
    expect run_command("--airports table offers") == CommandResult { stdout: "{expected}\n" }
  })
}
