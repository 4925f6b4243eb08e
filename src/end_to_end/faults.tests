// The reason that each fault in an offer gets.
import server/scenarios { run_command }
import ../main { acme_a1, ei104, ei152, offer_json, with_tool }

test "each fault in an offer is given its own reason" with scenarios {
  unknown_layout = "isn't a real date and time in a known layout"
  (flights, reason) = each<(List<Str>, Str)>(
    (["EI104 | JFK | 03-10 0:30 PM | DUB | 03-10 22:00", ei152], unknown_layout),
    (["EI104 | JFK | 03-10 11:00 -04:60 | DUB | 03-10 22:00", ei152], unknown_layout),
    (
      ["EI104 | JFK | 03-10 11:00:30 | DUB | 03-10 22:00", ei152],
      `"2027-03-10 11:00:30" isn't on a whole minute`,
    ),
    (
      ["EI104 | JFK | Thu 2027-03-10 11:00 | DUB | 03-10 22:00", ei152],
      "names the wrong day of the week",
    ),
    (
      ["EI104 | JFK | 03-10 11:00 -05:00 UTC | DUB | 03-10 22:00", ei152],
      "gives both universal time and another offset",
    ),
    (
      ["EI104 | JFK | 11-07 01:30 | DUB | 03-10 22:00", ei152],
      "happens twice at JFK, whose clocks go back, and doesn't say which it means",
    ),
    (
      ["EI104 | XXX | 03-10 11:00 | DUB | 03-10 22:00", ei152],
      `the airport "XXX" isn't in the table`,
    ),
    (
      ["EI104 | DUB | 03-10 11:00 | DUB | 03-10 22:00", ei152],
      "EI104 lands at the airport that it leaves from",
    ),
    (
      [ei104, "EI152 | DUB | 03-11 06:30 | LHR | 03-11 06:30"],
      "EI152 doesn't land after it leaves",
    ),
    (
      [ei104, "EI152 | LGW | 03-11 06:30 | LHR | 03-11 07:55"],
      "it lands at DUB and goes on from LGW, with no transfer in the table",
    ),
    ([], "the offer has no flights"),
  )
  offer = offer_json("412.5", flights, more: acme_a1)
  with_tool(() => {
    lines = run_command("--airports table", input: "[{offer}]").stdout.lines().map(line => "{line}")
    expect lines[1].starts_with("  #1 Acme A1: ") and lines[1].ends_with(reason)
    expect lines[3] == "1 offer: 0 kept, 1 invalid, 0 merged, 0 beaten"
  })
}
