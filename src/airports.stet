// The supplied table of airports. README.md describes its format.
import json { Json }
import ./clocks { Period }
import ./json_errors
import ./positions { Position }
import ./written_times { Offset }

pub type Minutes = Int where 0 <= it

pub data Airport {
  code: Text,
  city: Text,
  clock: List<Period>,
  min_connection: Minutes,
  transfers: Map<Text, Minutes> = Map(),  // The time to allow for a change to each other airport.
  position: Position? = none,
}

pub type Airports { pub readonly by_code: Map<Text, Frozen<Airport>> }
  claim every code, airport in @by_code {
    airport.code == code and clocks.is_in_order(airport.clock)
  }

pub data BadTable { message: Text }

type Code = Text where is_code(it), "must be capital letters or digits"

fn is_code(text: Str) -> Bool {
  not text.is_empty() and text.bytes.all(byte => byte is 'A'..='Z' | '0'..='9')
}

data AirportEntry is Json {
  city: Code?,
  clock: List<PeriodEntry>,
  min_connection: Minutes,
  transfers: Map<Text, Minutes> = Map(),
  position: Position??,  // This tells a null, which is a slip, from a missing field.
}

data PeriodEntry is Json { offset: Text, abbreviation: Text?, from: Moment?, until: Moment? }

// Reads an offset such as "-05:00".
fn parse_offset(text: Str) -> Offset? {
  [sign, _, _, ':', _, _] = text.bytes else return none
  hours = try text.bytes[1..3].parse_digits(10)
  minutes = try text.bytes[4..].parse_digits(10)
  if sign is not ('+' | '-') or hours > 23 or minutes > 59 { return none }
  size = Int(hours) * 60 + Int(minutes)
  if sign == '-' { -size } else { size }
}

fn whole_minutes(code: Str, end: Moment?) -> Int? {
  moment = try end
  if moment.micros() % 60_000_000 != 0 {
    fail BadTable { message: "{code}: {moment} isn't on a whole minute" }
  }

  moment.micros() / 60_000_000
}

fn read_period(code: Str, entry: PeriodEntry) -> Period {
  claim if succeeds { clocks.is_forward(result) }

  offset = parse_offset(entry.offset)
    else fail BadTable { message: "{code}: {json.quote(entry.offset)} isn't an offset like -05:00" }
  from = whole_minutes(code, entry.from)
  until = whole_minutes(code, entry.until)
  if from is some(start) and until is some(end) and end <= start {
    fail BadTable { message: "{code}: a period of its clock doesn't end after it begins" }
  }

  Period { offset, abbreviation: entry.abbreviation.map(name => name.upper_ascii()), from, until }
}

fn ends_before(first: Period, second: Period) -> Bool {
  first.until is some(end) and second.from is some(start) and end <= start
}

fn read_clock(code: Str, entries: [PeriodEntry]) -> List<Period> {
  claim if succeeds { result.size == entries.size and clocks.is_in_order(result) }

  if entries.is_empty() {
    fail BadTable { message: "{code}: its clock has no periods" }
  }

  var clock = entries.map(entry => read_period(code, entry))
  clock.sort_by(period => period.from else Int.min_value())
  for at in 1..clock.size {
    if not ends_before(clock[at - 1], clock[at]) {
      fail BadTable { message: "{code}: two periods of its clock overlap" }
    }
  }

  clock
}

fn read_position(code: Str, entry: AirportEntry) -> Position? {
  supplied = try entry.position
  supplied else fail BadTable { message: "{code}.position: is null" }
}

spec fn has_limits_of(airport: Airport, code: Text, entry: AirportEntry) -> Bool {
  airport.min_connection == entry.min_connection
    and identical(airport.transfers, entry.transfers)
    and airport.city == (entry.city else code)
    and identical(airport.position, entry.position else none)
}

fn check_entries(entries: Map<Text, AirportEntry>) -> Airports {
  // The table has just the airports that were supplied, each with its own minimums, city and
  // position.
  claim if succeeds {
    every code, _ in result.by_code { entries.has(code) }
  }

  claim if succeeds {
    every code, entry in entries {
      result.by_code.get(code) is some(airport) and has_limits_of(airport, code, entry)
    }
  }

  var airports = Map<Text, Frozen<Airport>>()
  for code, entry in entries {
    if not is_code(code) {
      fail BadTable { message: "{json.quote(code)}: must be capital letters or digits" }
    }

    for other, _ in entry.transfers {
      if other == code or not entries.has(other) {
        fail BadTable { message: "{code}: {json.quote(other)} isn't another airport in the table" }
      }
    }

    airports[code] = Frozen.of(Airport {
      code,
      city: entry.city else code,
      clock: read_clock(code, entry.clock),
      min_connection: entry.min_connection,
      transfers: entry.transfers,
      position: read_position(code, entry),
    })
  }

  Airports { by_code: airports }
}

// A bare NaN or Infinity is a syntax error, which names no airport. In quotes, it's out of range.
fn describe_slip(source: [u8], error: json.Error) -> Text {
  if error.cause == :not_json {
    _ = json.decode_strict<Map<Text, AirportEntry>>(json.make_strict(source, :text)) catch e {
      if e.path.contains(".position") { return json_errors.describe(e) }
    }
  }

  json_errors.describe(error)
}

pub fn read(source: [u8]) -> Airports {
  entries = json.decode_strict<Map<Text, AirportEntry>>(source) catch e {
    fail BadTable { message: describe_slip(source, e) }
  }

  check_entries(entries)
}
