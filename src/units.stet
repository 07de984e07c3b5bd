// The units that the keeper works in.
import time

// A length, exact to the millimetre.
pub type Metres = Decimal(3)

// A height above chart datum. The range is far beyond any real tide, and keeps sums small.
pub type Level = Metres where -100 <= it <= 100

// Plans are made in whole minutes, which are counted from the start of 1970 in UTC.
pub type Minute = Int

// Returns the minute that `moment` falls in.
pub fn minute_of(moment: Moment) -> Minute {
  claim 60 * result <= moment.seconds() < 60 * result + 60

  moment.seconds().floor_div(60)
}

pub fn moment_of(minute: Minute) -> Moment { Moment.epoch() + 1m * minute }

// Returns the time of day in UTC, as in 14:05.
pub fn clock_time(minute: Minute) -> Text {
  time_of_day = time.time_of_day(moment_of(minute))
  "{time_of_day.hour.zero_pad(2)}:{time_of_day.minute.zero_pad(2)}"
}

// Returns the date and the time in UTC, to the second.
pub fn timestamp(moment: Moment) -> Text { "{time.Timestamp.of(moment.round_down(1s))}" }

// The minutes from `start` up to, but not including, `end`.
pub data Span { start: Minute, end: Minute }

pub fn Span.has(self, minute: Minute) -> Bool { @start <= minute < @end }

// Returns the longest stretches of this span whose minutes all pass a test.
pub fn Span.stretches_where(self, passes: pure fn(Minute) -> Bool) -> List<Span> {
  claim every minute in @start..@end {
    result.any(stretch => stretch.has(minute)) == passes(minute)
  }

  var stretches = List<Span>(), from = @start
  for minute in @start..@end {
    invariant @start <= from <= minute
    invariant every stretch in stretches { stretch.end <= from }
    invariant every earlier in from..minute { passes(earlier) }
    invariant every earlier in @start..from {
      stretches.any(stretch => stretch.has(earlier)) == passes(earlier)
    }

    if passes(minute) { continue }
    if from < minute { stretches.push(Span { start: from, end: minute }) }
    from = minute + 1
  }

  if from < @end { stretches.push(Span { start: from, end: @end }) }
  stretches
}

pub fn Span.overlaps(self, other: Span) -> Bool {
  // Unless one is empty, they overlap just when they have a minute in common.
  claim if @start < @end and other.start < other.end {
    result == (max(@start, other.start) < min(@end, other.end))
  }

  @start < other.end and other.start < @end
}

// Returns the time that's kept for something which began at `start` and isn't known to be over. It
// gets `minutes` more each time that they run out.
pub fn renewed_span(start: Minute, minutes: Int, now: Minute) -> Span {
  require minutes > 0
  claim result.start == min(start, now) and now < result.end <= now + minutes
  claim result.end >= result.start + minutes
  claim if start <= now < start + minutes { result.end == start + minutes }

  from = min(start, now)
  Span { start: from, end: now + minutes - (now - from) % minutes }
}

pub fn Span.text(self) -> Text { "{clock_time(@start)}-{clock_time(@end)}" }

expect minute_of(moment_of(90) + 59s) == 90
expect timestamp(moment_of(90) + 1.5s) == "1970-01-01T01:30:01Z"
expect Span { start: 65, end: 24 * 60 + 1 }.text() == "01:05-00:01"
