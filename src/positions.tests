import math { pi }

fn at(latitude: Latitude, longitude: Longitude) -> Position { Position { latitude, longitude } }

test "a least time is the same in both directions" {
  (from, to, expected) = each(
    (at(40.64, -73.78), at(51.47, -0.45), 278),    // JFK and LHR
    (at(53.42, -6.27), at(51.47, -0.45), 23),      // DUB and LHR
    (at(35.55, 139.78), at(21.32, -157.92), 310),  // HND and HNL, across the date line
    (at(0.0, 179.5), at(0.0, -179.5), 6),
    (at(89.0, 0.0), at(89.0, 180.0), 12),
    (at(90.0, 0.0), at(-90.0, 0.0), 1001),
    (at(51.47, -0.45), at(51.47, -0.45), 0),
  )
  expect least_minutes(from, to) == expected and least_minutes(to, from) == expected
}

test "a meter past each 20 km takes another minute" {
  for minutes in 1..=1000 {
    for (extra_km, expected) in [(-0.001, minutes), (0.001, minutes + 1)] {
      degrees = (F64(minutes * 20) + extra_km) / (6371.0 * pi) * 180.0
      expect least_minutes(at(0.0, 0.0), at(0.0, degrees)) == expected
      expect least_minutes(at(-90.0, 30.0), at(degrees - 90.0, -45.0)) == expected
    }
  }
}

test "opposite places are half of the way around, at every latitude" {
  for hundredths in -9000..=9000 {
    latitude = F64(hundredths) / 100.0
    expect least_minutes(at(latitude, -73.78), at(-latitude, 106.22)) == 1001
  }
}

fn unit_vector(place: Position) -> [F64; 3] {
  (north, east) = (place.latitude * pi / 180.0, place.longitude * pi / 180.0)
  [north.cos() * east.cos(), north.cos() * east.sin(), north.sin()]
}

// The straight line through the earth, which grows with the great circle.
fn chord_km(from: Position, to: Position) -> F64 {
  (a, b) = (unit_vector(from), unit_vector(to))
  6371.0 * ((a[0] - b[0]).powi(2) + (a[1] - b[1]).powi(2) + (a[2] - b[2]).powi(2)).sqrt()
}

// The chord of an arc that's flown at 20 km a minute, as far as the other side of the earth.
fn reach_km(minutes: Int) -> F64 {
  2.0 * 6371.0 * min(F64(minutes * 20) / (2.0 * 6371.0), pi / 2.0).sin()
}

fn expect_just_enough(from: Position, to: Position) {
  least = least_minutes(from, to)
  millimeter = 1e-6
  expect 0 <= least <= 1001
  expect reach_km(least - 1) - millimeter < chord_km(from, to) < reach_km(least) + millimeter
}

test "the least time reaches the airport, and a minute less doesn't" (
  from: Position,
  to: Position,
) {
  expect_just_enough(from, to)
}

// Generated positions lean toward zero and the ends of the ranges.
test "so it is between places all over the globe" {
  places = List.filled_by(300, n => at(F64(n * 37 % 181 - 90), F64(n * 101 % 361 - 180)))
  for from in places {
    for to in places { expect_just_enough(from, to) }
  }
}
