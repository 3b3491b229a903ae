// The clock counts whole minutes, so the shares that people read add up exactly, with no rounding.

// The end of a span that's still going on. It's in the year 9575.
pub const forever = 4_000_000_000

pub const minutes_a_day = 24 * 60

// A point in time, counted from the start of 1970.
pub type Minute = Int where 0 <= it <= forever

// It includes the minute `from`, and stops just before `to`.
pub data Span { from: Minute, to: Minute } where from < to

pub fn Span.between(from: Minute, to: Minute) -> Span? {
  if from < to { Span { from, to } } else { none }
}

pub fn Span.length(self) -> Int { @to - @from }
pub fn Span.has(self, minute: Int) -> Bool { @from <= minute < @to }
pub fn Span.overlaps(self, other: Span) -> Bool { @from < other.to and other.from < @to }
pub fn Span.contains(self, other: Span) -> Bool { @from <= other.from and other.to <= @to }

pub fn Span.minutes_within(self, other: Span) -> Int {
  max(0, min(@to, other.to) - max(@from, other.from))
}

pub fn minute_of(moment: Moment) -> Minute { (moment.seconds() / 60).clamp(0, forever) }
pub fn moment_of(minute: Minute) -> Moment { Moment.from_seconds(minute * 60) }

// Allowances are in hours, so a length of time is shown in hours too, however many days it is.
pub fn in_hours(length: Int) -> Text {
  (hours, rest) = (length / 60, length % 60)
  if hours == 0 { return "{rest}m" }
  if rest == 0 { "{hours.with_commas()}h" } else { "{hours.with_commas()}h {rest}m" }
}

expect in_hours(0) == "0m" and in_hours(59) == "59m" and in_hours(60) == "1h"
expect in_hours(60_005) == "1,000h 5m"
expect minute_of(Moment.epoch() + 119s) == 1
