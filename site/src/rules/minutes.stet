// The pacer counts in whole minutes. Its day runs from 4:00 to 4:00, so that an evening's work can
// go on past midnight.
import json { Json }

pub const minutes_in_day = 1440
const first_hour = 4

// A time of day, as the minutes since 4:00.
pub type Minute = Int where 0 <= it <= minutes_in_day

// Returns the minute at which a clock shows this time.
pub fn at(hour: Int, minute: Int) -> Minute {
  ((hour - first_hour) * 60 + minute).floor_mod(minutes_in_day)
}

// Returns the hour and the minute that a clock shows.
pub fn on_clock(minute: Minute) -> (Int, Int) {
  claim at(result.0, result.1) == minute % minutes_in_day

  ((minute / 60 + first_hour) % 24, minute % 60)
}

// The minutes from `start` up to `end`, which isn't one of them.
pub data Span { start: Minute, end: Minute } where start < end
pub Span is Json

pub fn Span.length(self) -> Int { @end - @start }

pub fn Span.has(self, minute: Int) -> Bool { @start <= minute < @end }

expect at(4, 0) == 0 and at(9, 30) == 330
expect at(0, 30) > at(23, 30)
expect on_clock(at(0, 30)) == (0, 30)
