import ./helpers { flight, minutes }

// A trip that lands at Heathrow at 09:00, and goes on from `departure`.
fn via_london(departure: Str) -> Trip {
  Trip.of([flight("DUB 03-10 07:30", "LHR 03-10 09:00"), flight(departure, "DXB 03-12 06:00")])
}

test "a trip's minutes are real ones, across a clock change" {
  trip = Trip.of([
    flight("LHR 03-13 18:00", "JFK 03-13 21:00"),
    flight("JFK 03-14 08:00", "HNL 03-14 13:00"),
  ])
  expect trip.flights.map(each_flight => each_flight.minutes()) == [480, 660]
  expect trip.layovers == [Layover { minutes: 600, changes_airport: false, is_overnight: true }]
  expect (trip.minutes, trip.stops()) == (1740, 1)
}

test "a connection needs the airport's minimum, and no more" {
  expect via_london("LHR 03-10 10:15").layovers[0].minutes == 75
  expect via_london("LHR 03-10 10:14") fails :short_connection("LHR", "LHR", 74, 75)
  expect via_london("LHR 03-10 08:00") fails :short_connection("LHR", "LHR", -60, 75)
}

test "a clock change can make a connection too short" {
  expect Trip.of([
    flight("HNL 03-13 11:00", "JFK 03-14 01:45"),
    flight("JFK 03-14 03:15", "LHR 03-14 14:00"),
  ]) fails :short_connection("JFK", "JFK", 30, 60)
}

test "a change of airport needs a transfer in the table, and its time" {
  expect via_london("LGW 03-10 12:00").layovers
    == [Layover { minutes: 180, changes_airport: true, is_overnight: false }]
  expect via_london("LGW 03-10 11:59") fails :short_connection("LHR", "LGW", 179, 180)
  expect via_london("DEL 03-11 12:00") fails :no_transfer("LHR", "DEL")
}

test "a quick transfer doesn't undercut either airport's minimum" {
  (first, second) = each((90, 30), (30, 90))
  transfers: Map<Text, Minutes> = Map.of_pairs([("B", 10)])
  from = Airport { code: "A", city: "A", clock: [], min_connection: first, transfers }
  to = Airport { code: "B", city: "A", clock: [], min_connection: second }
  expect minimum_connection(from, to) == 90
  expect minimum_connection(to, from) is none
}

test "a flight has to take time and go somewhere" {
  expect Trip.of([]) fails :no_flights
  expect Trip.of([flight("LHR 03-10 09:00", "LHR 03-10 10:00")]) fails :goes_nowhere("XX1")
  expect Trip.of([flight("LHR 03-10 09:00", "DXB 03-10 13:00")]) fails :lands_too_soon("XX1")
}

test "a flight needs its least time, and no more" {
  expect Trip.of([flight("DUB 03-10 06:30", "LHR 03-10 06:53")]).minutes == 23
  expect Trip.of([flight("DUB 03-10 06:30", "LHR 03-10 06:52")]) fails :too_quick(
    "XX1",
    "DUB",
    "LHR",
    22,
    23,
  )
}

test "a flight has no least time if either airport has no position" {
  var hop = flight("JFK 03-10 18:30", "LHR 03-10 23:31")
  (from_lacks, to_lacks) = each((true, false), (false, true), (true, true))
  if from_lacks {
    hop.departure.airport.edit_value(airport => airport.position = none)
  }

  if to_lacks {
    hop.arrival.airport.edit_value(airport => airport.position = none)
  }

  expect Trip.of([hop]).minutes == 1
}

test "a trip with another fault keeps that reason" {
  hop = flight("DUB 03-10 08:59", "LHR 03-10 09:00")
  expect Trip.of([hop, flight("LHR 03-10 12:00", "DUB 03-10 12:00", "XX2")]) fails :lands_too_soon(
    "XX2"
  )
  expect Trip.of([hop, flight("LHR 03-10 10:00", "DUB 03-10 12:00")]) fails :short_connection(
    "LHR",
    "LHR",
    60,
    75,
  )
}

test "day markers follow the local calendars" {
  (departure, arrival, marker) = each(
    ("LHR 03-10 18:00", "JFK 03-10 23:59", 0),  // It's already March 11 in universal time.
    ("LHR 03-10 18:00", "JFK 03-11 00:00", 1),
    ("HND 03-10 00:30", "HNL 03-09 12:30", -1),
    ("HNL 03-10 23:30", "HND 03-12 03:30", 2),
    ("JFK 12-30 23:00", "LHR 12-31 11:00", 1),
  )
  trip = Trip.of([flight(departure, arrival)])
  expect trip.day_marker(trip.departure()) == 0
  expect trip.day_marker(trip.arrival()) == marker
}

test "an overnight wait has four hours of one night" {
  (start, end, expected) = each(
    ("10 23:30", "11 00:30", false),
    ("11 00:30", "11 07:00", true),
    ("10 18:00", "11 01:59", false),
    ("10 18:00", "11 02:00", true),
    ("11 02:00", "11 06:00", true),
    ("11 02:01", "11 23:00", false),
    ("11 03:00", "12 02:00", true),
  )
  expect is_overnight(minutes("2027-03-{start}"), minutes("2027-03-{end}")) == expected
}

test "overnight agrees with a count of the minutes" (start: i16, length: u16) {
  end = Int(start) + length % 3000
  var run = 0, longest_run = 0
  for minute in Int(start)..end {
    hour = minute.floor_mod(1440) / 60
    run = if hour >= 22 or hour < 6 { run + 1 } else { 0 }
    longest_run = max(longest_run, run)
  }

  expect is_overnight(start, end) == (longest_run >= 240)
}

test "a night's hours are counted on the local clock, even as it changes" {
  (lands, leaves, real_minutes, expected) =
    each(("03-14 01:00", "03-14 05:00", 180, true), ("11-06 23:00", "11-07 02:59", 299, false))
  trip =
    Trip.of([flight("HNL 03-01 11:00", "JFK {lands}"), flight("JFK {leaves}", "LHR 12-01 14:00")])
  expect trip.layovers
    == [Layover { minutes: real_minutes, changes_airport: false, is_overnight: expected }]
}

// Checks the stay between a flight that lands at `arrival` and one that leaves at `departure`.
fn checked_stay(arrival: Str, departure: Str) -> Int {
  outbound = Trip.of([flight("EWR 03-01 11:00", arrival)])
  back = Trip.of([flight(departure, "EWR 12-01 11:00")])
  outbound.check_stay_before(back)
  outbound.stay_before(back)
}

test "a stay needs the largest of the minimums, the transfer and the least time, and no more" {
  (arrival, too_soon, in_time, needed) = each(
    ("LHR 03-11 06:30", "LHR 03-11 07:44", "LHR 03-11 07:45", 75),
    ("LHR 03-11 06:30", "DUB 03-11 07:44", "DUB 03-11 07:45", 75),  // The first's minimum.
    ("DUB 03-11 06:30", "LHR 03-11 07:44", "LHR 03-11 07:45", 75),  // The second's.
    ("LHR 03-11 06:30", "LGW 03-11 09:29", "LGW 03-11 09:30", 180),
    ("LHR 03-11 06:30", "DEL 03-11 17:36", "DEL 03-11 17:37", 337),
    ("LHR 03-28 00:30", "LHR 03-28 02:44", "LHR 03-28 02:45", 75),  // The clocks go forward.
  )
  expect checked_stay(arrival, in_time) == needed
  expect checked_stay(arrival, too_soon) fails ShortStay { minutes: needed - 1, needed }
}

test "a return can't leave before the outbound lands, whatever the local clocks show" {
  expect checked_stay("LHR 03-11 06:30", "DXB 03-11 08:30") fails ShortStay { minutes: -120, .. }
  expect checked_stay("HND 03-13 00:30", "HNL 03-12 12:30") == 420
}

test "a stay counts only the transfer that goes its way, and a least time only with two positions" {
  transfers: Map<Text, Minutes> = Map.of_pairs([("B", 50)])
  position = positions.Position { latitude: 51.47, longitude: -0.45 }
  from = Airport { code: "A", city: "A", clock: [], min_connection: 0, transfers, position }
  to = Airport { code: "B", city: "B", clock: [], min_connection: 10 }
  expect (minimum_stay(from, to), minimum_stay(to, from), minimum_stay(from, from)) == (50, 10, 0)
}

test "rounding never gives a stay at one airport a least time" {
  for hundredths in -9000..=9000 {
    position = positions.Position { latitude: F64(hundredths) / 100.0, longitude: -0.45 }
    airport = Airport { code: "A", city: "A", clock: [], min_connection: 0, position }
    expect minimum_stay(airport, airport) == 0
  }
}
