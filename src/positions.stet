// Where an airport is.
import json { Json }

pub type Latitude = F64 where -90.0 <= it <= 90.0, "must be from -90 to 90"
pub type Longitude = F64 where -180.0 <= it <= 180.0, "must be from -180 to 180"

// In degrees, with north and east positive.
pub data Position is Json { latitude: Latitude, longitude: Longitude }
