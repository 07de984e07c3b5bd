// The supplied tide table, and the depth of water that it predicts on the bar.
import csv
import error
import ./units { Level, Metres, Minute, Span }

// A straight line between rows that are further apart, such as high and low water, would promise
// water that isn't there.
const max_minutes_between_rows = 60

data Row is csv.Csv { time: Moment, height_m: Level }

// The predicted height of the tide at each minute from `first` on.
pub data Table { first: Minute, heights: List<Metres> }

// Reads a table from CSV, and fills in the minutes between its rows along straight lines.
pub fn Table.parse(text: Str) -> Table {
  rows = csv.decode<Row>(text, ',') catch e { fail error.other("{e}") }
  if rows.size < 2 { fail error.other("a tide table needs at least two rows") }
  if rows.first_where(row => row.time != row.time.round_down(1m)) is some(row) {
    fail error.other("{row.time} isn't on a whole minute")
  }

  var heights: List<Metres> = [rows[0].height_m]
  for i in 1..rows.size {
    (from, to) = (rows[i - 1], rows[i])
    minutes = (to.time - from.time) / 1m
    if not (1 <= minutes <= max_minutes_between_rows) {
      fail error.other(
        "{to.time} isn't 1 to {max_minutes_between_rows} minutes after the row above"
      )
    }

    for step in 1..=minutes {
      heights.push(between(from.height_m, to.height_m, step, minutes))
    }
  }

  Table { first: units.minute_of(rows[0].time), heights }
}

// Returns the height that's `step` of `steps` along the way from one height to another, rounded
// down.
fn between(from: Metres, to: Metres, step: Int, steps: Int) -> Metres {
  require 0 <= step <= steps and steps > 0
  claim min(from, to) <= result <= max(from, to)

  from + Metres.units(((to - from).units * step).floor_div(steps))
}

pub fn Table.last(self) -> Minute { @first + @heights.size - 1 }

// Returns none for a time that the table doesn't cover.
pub fn Table.height_at(self, moment: Moment) -> Metres? {
  // On the minute it's that minute's height, and after that it's on the way to the next.
  claim if result is some(found) {
    at = units.minute_of(moment) - @first
    @heights.get(at) is some(from)
      and if moment.seconds().floor_mod(60) == 0 {
        found == from
      } else {
        @heights.get(at + 1) is some(to) and min(from, to) <= found <= max(from, to)
      }
  }

  claim if @first <= units.minute_of(moment) < @first + @heights.size - 1 { result is not none }

  minute = units.minute_of(moment)
  seconds = moment.seconds().floor_mod(60)
  height = try @heights.get(minute - @first)
  if seconds == 0 { return height }
  between(height, try @heights.get(minute + 1 - @first), seconds, 60)
}

// The water on the bar: its charted depth, plus the table's height, plus the gauges' correction.
pub data Water { table: read Table, bar_depth: Metres, correction: Metres }

// The table covers every minute of `span`, and its end, and the water is deeper than `needed` at
// each.
pub spec fn Water.is_deeper_than(self, needed: Metres, span: Span) -> Bool {
  @table.first <= span.start <= span.end < @table.first + @table.heights.size
    and every i in span.start - @table.first..=span.end - @table.first {
      @bar_depth + @table.heights[i] + @correction > needed
    }
}

// Returns the least depth from the start of `span` to its end, or none unless the table covers it.
pub fn Water.least_depth(self, span: Span) -> Metres? {
  if not (@table.first <= span.start <= span.end <= @table.last()) { return none }
  lowest = try @table.heights[span.start - @table.first..span.end - @table.first + 1].min()
  @bar_depth + lowest + @correction
}

pub fn Water.exceeds(self, needed: Metres, span: Span) -> Bool {
  claim result == @is_deeper_than(needed, span)

  @least_depth(span) is some(depth) and depth > needed
}

// Returns the longest stretches of `period` that stay deeper than `needed`, leaving out those that
// are shorter than `min_minutes`.
pub fn Water.windows(self, needed: Metres, period: Span, min_minutes: Int) -> List<Span> {
  windows = period.stretches_where(start => @exceeds(needed, Span { start, end: start + 1 }))
  windows.filter(window => window.end - window.start >= min_minutes)
}
