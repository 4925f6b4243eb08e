// An airport's clock, and the rule that checks a written time against it.
import time
import ./written_times { Offset, TimeOfDay, Wall, Written }

// A stretch of time in which a clock keeps one offset. Its ends are in minutes since 1970 in
// universal time. It includes `from` but not `until`, and an end that's none is open.
pub data Period {
  offset: Offset,
  abbreviation: Text? = none,
  from: Int? = none,
  until: Int? = none,
}

// Whether each period ends before any later one begins, so that an instant has only one offset.
pub spec fn has_no_overlap(clock: [Period]) -> Bool {
  every later in 0..clock.size {
    every earlier in 0..later {
      clock[earlier].until is some(end) and clock[later].from is some(start) and end <= start
    }
  }
}

pub spec fn is_forward(period: Period) -> Bool {
  if period.from is some(start) and period.until is some(end) { start < end } else { true }
}

pub spec fn is_in_order(clock: [Period]) -> Bool {
  has_no_overlap(clock) and every period in clock { is_forward(period) }
}

// A reading of an airport's clock, with the offset that was in force.
pub data LocalTime { wall: Wall, offset: Offset }

pub const minutes_per_day = 1440

// Returns the minutes since 1970 in universal time.
pub fn LocalTime.instant(self) -> Int { @wall - @offset }

// Returns the local date, as days since 1970.
pub fn LocalTime.day(self) -> Int { @wall.floor_div(minutes_per_day) }

pub fn LocalTime.date(self) -> time.Date {
  claim result.day_number() * 1440 <= @wall < (result.day_number() + 1) * 1440

  time.Date.from_day_number(@day())
}

// Whether someone who reads the text as "HH:MM" gets this many minutes.
pub spec fn spells_minutes(text: [u8], minutes: Int) -> Bool {
  text is [a, b, ':', c, d]
    and a.is_digit()
    and b.is_digit()
    and c is '0'..='5'
    and d.is_digit()
    and (Int(a) - 48) * 600 + (Int(b) - 48) * 60 + (Int(c) - 48) * 10 + (Int(d) - 48) == minutes
}

pub spec fn spells_offset(text: [u8], offset: Int) -> Bool {
  text.first() == (if offset < 0 { '-' } else { '+' }) and spells_minutes(text[1..], offset.abs())
}

// Writes minutes as in "19:05".
pub fn clock_text(minutes: Int) -> Text {
  require 0 <= minutes < minutes_per_day
  claim spells_minutes(result, minutes)

  "{(minutes / 60).zero_pad(2)}:{(minutes % 60).zero_pad(2)}"
}

// Writes an offset as in "-05:00".
pub fn offset_text(offset: Offset) -> Text {
  claim spells_offset(result, offset)

  sign = if offset < 0 { "-" } else { "+" }
  "{sign}{clock_text(offset.abs())}"
}

// Why a written time isn't one instant at its airport.
pub type Doubt = not_in_table | skipped | repeated | wrong_zone(expected: Period)

// Whether the clock shows `wall` at some instant of the period.
fn Period.shows(self, wall: Int) -> Bool {
  instant = wall - @offset
  if @from is some(from) and instant < from { return false }
  if @until is some(until) and instant >= until { return false }
  true
}

// Whether all that the supplier wrote about the zone is true of the period.
fn Period.confirms(self, written: Written) -> Bool {
  if written.offset is some(offset) and offset != @offset { return false }
  written.abbreviation is none or written.abbreviation == @abbreviation
}

// Whether the clock jumps over `wall` as the period ends.
fn Period.ends_by_skipping(self, wall: Int, clock: [Period]) -> Bool {
  change = @until else return false
  next = clock.first_where(period => period.from == change) else return false
  wall - next.offset < change <= wall - @offset
}

spec fn includes(period: Period, instant: Int) -> Bool {
  (period.from else instant) <= instant < (period.until else (instant + 1))
}

// Whether the supplier could have meant a time in this period.
pub spec fn could_mean(written: Written, period: Period) -> Bool {
  includes(period, written.wall - period.offset)
    and (written.offset else period.offset) == period.offset
    and (written.abbreviation is none or written.abbreviation == period.abbreviation)
}

// The time that was meant, or none if there's no such time or more than one.
pub spec fn meaning(clock: [Period], written: Written) -> LocalTime? {
  if clock.count(period => could_mean(written, period)) != 1 { return none }
  meant = try clock.first_where(period => could_mean(written, period))
  LocalTime { wall: written.wall, offset: meant.offset }
}

// Whether the clock really shows this time, with this offset.
pub spec fn keeps(clock: [Period], local: LocalTime) -> Bool {
  any period in clock {
    period.offset == local.offset and includes(period, local.wall - local.offset)
  }
}

// Finds the one instant that a written time can mean on this clock.
pub fn resolve(clock: [Period], written: Written) -> LocalTime {
  claim succeeds == (clock.count(period => could_mean(written, period)) == 1)
  claim if succeeds { result.wall == written.wall }
  claim if succeeds {
    every period in clock {
      if could_mean(written, period) { result.offset == period.offset }
    }
  }

  claim succeeds == (meaning(clock, written) is not none)
  claim if succeeds { meaning(clock, written) == result and keeps(clock, result) }

  // No time is taken for universal time at an airport that never keeps it.
  claim if succeeds and result.offset == 0 { clock.any(period => period.offset == 0) }

  wall = written.wall
  meant = clock.filter(period => period.shows(wall) and period.confirms(written))
  if meant.size == 1 { return LocalTime { wall, offset: meant[0].offset } }
  if meant.size > 1 { fail Doubt.repeated }
  if clock.first_where(period => period.shows(wall)) is some(period) {
    fail Doubt.wrong_zone(period)
  }

  if clock.any(period => period.ends_by_skipping(wall, clock)) { fail Doubt.skipped }
  fail Doubt.not_in_table
}

spec fn is_known_at(clock: [Period], instant: Int) -> Bool {
  any period in clock { includes(period, instant) }
}

// The minutes until a clock that shows `wall`, and never changes, shows this time of day.
spec fn minutes_until(wall: Int, time_of_day: Int) -> Int { (time_of_day - wall).floor_mod(1440) }

// The first instant after `leaves` at which the period shows this time of day, if it lasts.
spec fn next_showing(period: Period, leaves: Int, time_of_day: Int) -> Int {
  start = max(period.from else leaves, leaves + 1)
  start + minutes_until(start + period.offset, time_of_day)
}

// Whether the clocks jump over this time of day, at a change after `leaves` and by `lands`.
spec fn is_skipped(clock: [Period], leaves: Int, lands: Int, time_of_day: Int) -> Bool {
  any before in clock {
    any after in clock {
      before.until is some(change)
        and after.from == change
        and leaves < change <= lands
        and minutes_until(change + before.offset, time_of_day) < after.offset - before.offset
    }
  }
}

// Whether the clocks go back after the instant `lands`, and show the same date and time again.
spec fn is_repeated(clock: [Period], lands: Int, wall: Int) -> Bool {
  any period in clock {
    wall - period.offset > lands and includes(period, wall - period.offset)
  }
}

// The arrival that a clock alone means, or none if that's in doubt.
pub spec fn meaning_after(clock: [Period], leaves: Int, time_of_day: Int) -> LocalTime? {
  first =
    try clock.first_where(period => includes(period, next_showing(period, leaves, time_of_day)))
  lands = next_showing(first, leaves, time_of_day)
  wall = lands + first.offset
  if not (every instant in leaves..lands { is_known_at(clock, instant) }) { return none }
  if is_skipped(clock, leaves, lands, time_of_day) or is_repeated(clock, lands, wall) {
    return none
  }

  LocalTime { wall: try Wall.of(wall), offset: first.offset }
}

// Finds the first time after the instant `leaves` that the clock shows this time of day. It's in
// doubt if the clocks skip it on the way, if they go back and show it again, or if the table
// doesn't say what they show until then.
pub fn resolve_after(clock: [Period], leaves: Int, time_of_day: TimeOfDay) -> LocalTime {
  proved require is_in_order(clock)
  claim succeeds == (meaning_after(clock, leaves, time_of_day) is not none)
  claim if succeeds { meaning_after(clock, leaves, time_of_day) == result }

  // I land after I leave, with the airport's clock showing that time.
  claim if succeeds {
    result.instant() > leaves
      and result.wall.floor_mod(1440) == time_of_day
      and keeps(clock, result)
  }

  // I'm never kept in the air past an earlier showing of it.
  claim if succeeds {
    every period in clock {
      every instant in leaves + 1..result.instant() {
        if includes(period, instant) { (instant + period.offset).floor_mod(1440) != time_of_day }
      }
    }
  }

  var reached = leaves  // The clock is known from `leaves` until here, and hasn't shown it.
  for at, period in clock {
    invariant reached == leaves or (reached > leaves and at > 0 and clock[at - 1].until == reached)
    invariant every done in clock[..at] {
      done.until is some(end) and end <= reached and end <= next_showing(done, leaves, time_of_day)
    }

    invariant every instant in leaves..reached { is_known_at(clock, instant) }
    invariant not is_skipped(clock, leaves, reached, time_of_day)

    if period.until is some(until) and until <= reached { continue }
    if period.from is some(from) and from > reached { break }

    earliest = max(reached, leaves + 1) + period.offset
    wall = earliest + (time_of_day - earliest).floor_mod(minutes_per_day)
    if period.shows(wall) {
      if clock.any(later => later.offset < period.offset and later.shows(wall)) {
        fail Doubt.repeated
      }

      in_calendar = Wall.of(wall) else fail Doubt.not_in_table
      return LocalTime { wall: in_calendar, offset: period.offset }
    }

    if period.ends_by_skipping(wall, clock) { fail Doubt.skipped }
    reached = period.until else panic("a period with no end shows every later time")
  }

  fail Doubt.not_in_table
}
