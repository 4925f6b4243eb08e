// The report as JSON.
import server/scenarios { CommandResult, run_command }
import ../main { acme_a1, ba112, ei104, ei152, offer_json, with_tool }

// `expected` is one line of JSON, which may be broken into several.
fn expect_json(offers: [Text], expected: Str) {
  with_tool(() => {
    expect run_command("--json --airports table", input: "[{offers.join(", ")}]")
      == CommandResult { stdout: "{expected.replace("\n", "")}\n" }
  })
}

test "results and removals are printed as JSON" with scenarios {
  dearer = offer_json("430", [ei104, ei152], more: acme_a1)
  cheaper = offer_json("412.5", [ei104, ei152], more: acme_a1)
  input = "[{dearer}, 7, {cheaper}]"
  expected = """
    \{"results":[\{"offer":\{"number":3,"supplier":"Acme","id":"A1"},
    "market":\{"date":"2027-03-10","from":"NYC","to":"LON","currency":"USD"},
    "price":412.500,"minutes":955,"stops":1,"flights":[\{"number":"EI104",
    "departure":\{"airport":"JFK","date":"2027-03-10","clock":"11:00","offset":"-05:00",
    "day_marker":0},
    "arrival":\{"airport":"DUB","date":"2027-03-10","clock":"22:00","offset":"+00:00",
    "day_marker":0},"minutes":360},\{"number":"EI152",
    "departure":\{"airport":"DUB","date":"2027-03-11","clock":"06:30","offset":"+00:00",
    "day_marker":1},
    "arrival":\{"airport":"LHR","date":"2027-03-11","clock":"07:55","offset":"+00:00",
    "day_marker":1},"minutes":85}],
    "layovers":[\{"minutes":510,"changes_airport":false,"is_overnight":true}],
    "other_offers":[\{"offer":\{"number":1,"supplier":"Acme","id":"A1"},"price":430.000}]}],
    "removed":[\{"offer":\{"number":1,"supplier":"Acme","id":"A1"},"kind":"merged","in_favor_of":3,
    "reason":"#3 has the same flights for 412.50 instead of 430.00 USD"},
    \{"offer":\{"number":2},"kind":"invalid","reason":"the offer is malformed: must be an object"}]}
    """
  with_tool(() => {
    expect run_command("--json --airports table {each("", "-")}", input: input)
      == CommandResult { stdout: "{expected.replace("\n", "")}\n" }
  })
}

test "in JSON, a return result ends with its return" with scenarios {
  ei151 = "EI151 | LHR | 03-17 20:00 | DUB | 03-17 21:20"
  ei105 = "EI105 | DUB | 03-18 08:00 | JFK | 03-18 11:30"
  short_connection = "EI105 | DUB | 03-17 21:50 | JFK | 03-18 11:30"
  offers = [
    offer_json("640", [ba112], [ei151, ei105]),
    offer_json("655", [ba112], [ei151, ei105]),
    offer_json("498", [ba112]),
    offer_json("500", [ba112], [ei151, short_connection]),
  ]
  market = `"market":{"date":"2027-03-10","from":"NYC","to":"LON","currency":"USD"}`
  outbound = """
    "minutes":420,"stops":0,"flights":[\{"number":"BA112",
    "departure":\{"airport":"JFK","date":"2027-03-10","clock":"18:30","offset":"-05:00",
    "day_marker":0},
    "arrival":\{"airport":"LHR","date":"2027-03-11","clock":"06:30","offset":"+00:00",
    "day_marker":1},"minutes":420}],"layovers":[]
    """
  expected = """
    \{"results":[\{"offer":\{"number":3},{market},"price":498.000,{outbound},"other_offers":[]},
    \{"offer":\{"number":1},{market},"price":640.000,{outbound},
    "other_offers":[\{"offer":\{"number":2},"price":655.000}],
    "return":\{"date":"2027-03-17","from":"LON","to":"NYC","stay_minutes":9450,"minutes":1170,
    "stops":1,"flights":[\{"number":"EI151",
    "departure":\{"airport":"LHR","date":"2027-03-17","clock":"20:00","offset":"+00:00",
    "day_marker":0},
    "arrival":\{"airport":"DUB","date":"2027-03-17","clock":"21:20","offset":"+00:00",
    "day_marker":0},"minutes":80},\{"number":"EI105",
    "departure":\{"airport":"DUB","date":"2027-03-18","clock":"08:00","offset":"+00:00",
    "day_marker":1},
    "arrival":\{"airport":"JFK","date":"2027-03-18","clock":"11:30","offset":"-04:00",
    "day_marker":1},"minutes":450}],
    "layovers":[\{"minutes":640,"changes_airport":false,"is_overnight":true}]}}],
    "removed":[\{"offer":\{"number":2},"kind":"merged","in_favor_of":1,
    "reason":"#1 has the same flights for 640.00 instead of 655.00 USD"},
    \{"offer":\{"number":4},"kind":"invalid",
    "reason":"on the return, the connection at DUB has 0h30m, and needs 0h45m"}]}
    """
  expect_json(offers, expected)
}

test "in JSON, an arrival that's only a clock has its date" with scenarios {
  offer = offer_json("520", ["BA112 | JFK | 2026-12-31 18:30 | LHR | 06:30"])
  expected = """
    \{"results":[\{"offer":\{"number":1},
    "market":\{"date":"2026-12-31","from":"NYC","to":"LON","currency":"USD"},
    "price":520.000,"minutes":420,"stops":0,"flights":[\{"number":"BA112",
    "departure":\{"airport":"JFK","date":"2026-12-31","clock":"18:30","offset":"-05:00",
    "day_marker":0},
    "arrival":\{"airport":"LHR","date":"2027-01-01","clock":"06:30","offset":"+00:00",
    "day_marker":1},"minutes":420}],"layovers":[],"other_offers":[]}],"removed":[]}
    """
  expect_json([offer], expected)
}

test "in JSON, each direction has its own layovers, and each currency its market" with scenarios {
  offers = [
    offer_json(
      "700",
      [ba112, "EI231 | LGW | 03-11 09:30 | DUB | 03-11 10:55"],
      [
        "EI184 | DUB | 03-17 20:00 | LHR | 03-17 21:20",
        "BA117 | LHR | 03-18 08:00 | JFK | 03-18 12:00",
      ],
      more: `"supplier": "Acme", "id": "R1"`,
    ),
    offer_json(
      "700",
      [ba112, "EI231 | LGW | 03-11 09:30 | DUB | 03-11 10:55"],
      [
        "EI184 | DUB | 03-17 20:00 | LHR | 03-17 21:20",
        "BA175 | LHR | 03-18 09:00 | JFK | 03-18 13:00",
      ],
      more: `"supplier": "Skyway"`,
    ),
    offer_json("450", [ba112]),
    offer_json("450", [ba112], currency: "eur"),
  ]
  expected = """
    \{"results":[\{"offer":\{"number":1,"supplier":"Acme","id":"R1"},
    "market":\{"date":"2027-03-10","from":"NYC","to":"DUB","currency":"USD"},"price":700.000,
    "minutes":685,"stops":1,"flights":[\{"number":"BA112",
    "departure":\{"airport":"JFK","date":"2027-03-10","clock":"18:30","offset":"-05:00",
    "day_marker":0},
    "arrival":\{"airport":"LHR","date":"2027-03-11","clock":"06:30","offset":"+00:00",
    "day_marker":1},"minutes":420},\{"number":"EI231",
    "departure":\{"airport":"LGW","date":"2027-03-11","clock":"09:30","offset":"+00:00",
    "day_marker":1},
    "arrival":\{"airport":"DUB","date":"2027-03-11","clock":"10:55","offset":"+00:00",
    "day_marker":1},"minutes":85}],
    "layovers":[\{"minutes":180,"changes_airport":true,"is_overnight":false}],"other_offers":[],
    "return":\{"date":"2027-03-17","from":"DUB","to":"NYC","stay_minutes":9185,"minutes":1200,
    "stops":1,"flights":[\{"number":"EI184",
    "departure":\{"airport":"DUB","date":"2027-03-17","clock":"20:00","offset":"+00:00",
    "day_marker":0},
    "arrival":\{"airport":"LHR","date":"2027-03-17","clock":"21:20","offset":"+00:00",
    "day_marker":0},"minutes":80},\{"number":"BA117",
    "departure":\{"airport":"LHR","date":"2027-03-18","clock":"08:00","offset":"+00:00",
    "day_marker":1},
    "arrival":\{"airport":"JFK","date":"2027-03-18","clock":"12:00","offset":"-04:00",
    "day_marker":1},"minutes":480}],
    "layovers":[\{"minutes":640,"changes_airport":false,"is_overnight":true}]}},
    \{"offer":\{"number":4},
    "market":\{"date":"2027-03-10","from":"NYC","to":"LON","currency":"EUR"},"price":450.000,
    "minutes":420,"stops":0,"flights":[\{"number":"BA112",
    "departure":\{"airport":"JFK","date":"2027-03-10","clock":"18:30","offset":"-05:00",
    "day_marker":0},
    "arrival":\{"airport":"LHR","date":"2027-03-11","clock":"06:30","offset":"+00:00",
    "day_marker":1},"minutes":420}],
    "layovers":[],"other_offers":[]},
    \{"offer":\{"number":3},
    "market":\{"date":"2027-03-10","from":"NYC","to":"LON","currency":"USD"},"price":450.000,
    "minutes":420,"stops":0,"flights":[\{"number":"BA112",
    "departure":\{"airport":"JFK","date":"2027-03-10","clock":"18:30","offset":"-05:00",
    "day_marker":0},
    "arrival":\{"airport":"LHR","date":"2027-03-11","clock":"06:30","offset":"+00:00",
    "day_marker":1},"minutes":420}],
    "layovers":[],"other_offers":[]}],
    "removed":[\{"offer":\{"number":2,"supplier":"Skyway"},"kind":"beaten","in_favor_of":1,
    "reason":"#1 (700.00 USD; out 11h25m, 1 stop; back 20h00m, 1 stop) beats it (700.00 USD; out 11h25m, 1 stop; back 21h00m, 1 stop)"}]}
    
    """
  expect_json(offers, expected)
}
