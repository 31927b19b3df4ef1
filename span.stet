// Minutes on the ship's clock, and stretches of them.

pub module

pub const minutes_per_hour = 60
pub const minutes_per_day = 24 * minutes_per_hour
pub const minutes_per_week = 7 * minutes_per_day

// About two million years, so that a window around any calendar date is far from either end.
const horizon = 1 << 40

// A count of minutes from the start of 1970.
pub type Minute = Int where -horizon <= it <= horizon

// The minutes from `start` up to, but not including, `end`.
pub data Span { start: Minute, end: Minute } where start < end

pub const all_time: Span = Span { start: -horizon, end: horizon }

// The code and its claims both use the methods below, so each is claimed in terms of minutes.
pub spec fn Span.has(self, minute: Int) -> Bool { @start <= minute < @end }

pub fn Span.length(self) -> Int {
  claim every minute: Int { @has(minute) == (0 <= minute - @start < result) }

  @end - @start
}

pub fn Span.overlaps(self, other: Span) -> Bool {
  claim result == any minute: Int { @has(minute) and other.has(minute) }

  spec first = max(@start, other.start)
  prove if @start < other.end and other.start < @end { @has(first) and other.has(first) }
  @start < other.end and other.start < @end
}

pub fn Span.contains(self, other: Span) -> Bool {
  claim result == every minute: Int { @has(minute) or not other.has(minute) }

  prove other.has(other.start) and other.has(other.end - 1)
  @start <= other.start and other.end <= @end
}

pub fn Span.intersection(self, other: Span) -> Span? {
  claim every minute: Int {
    (result is some(both) and both.has(minute)) == (@has(minute) and other.has(minute))
  }

  if not @overlaps(other) { return none }
  Span { start: max(@start, other.start), end: min(@end, other.end) }
}
