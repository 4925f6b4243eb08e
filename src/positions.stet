// Where airports are, and how quickly a flight could get from one to another.
import json { Json }

pub type Latitude = F64 where -90.0 <= it <= 90.0, "must be from -90 to 90"
pub type Longitude = F64 where -180.0 <= it <= 180.0, "must be from -180 to 180"

// In degrees, with north and east positive.
pub data Position is Json { latitude: Latitude, longitude: Longitude }

const earth_radius_km = 6371.0
const km_per_minute = 20.0

// The usual formulas end in asin or acos, and rounding can take those out of range for places that
// are close together or opposite. This one has an answer for every pair.
fn great_circle_km(from: Position, to: Position) -> F64 {
  (start, end) = (from.latitude.to_radians(), to.latitude.to_radians())
  turn = (to.longitude - from.longitude).to_radians()
  east = end.cos() * turn.sin()
  north = start.cos() * end.sin() - start.sin() * end.cos() * turn.cos()
  up = start.sin() * end.sin() + start.cos() * end.cos() * turn.cos()
  east.hypot(north).atan2(up) * earth_radius_km
}

// A flight's least time: a minute for each 20 km of the great circle, rounded up.
pub fn least_minutes(from: Position, to: Position) -> Int {
  minutes = (great_circle_km(from, to) / km_per_minute).ceil()
  minutes.to_int() else panic("a distance on the earth is finite")
}
