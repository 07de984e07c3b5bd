// What the tide gauges have measured, and the correction to the table that follows from it.
import json { Json }
import ./site { Site }
import ./tide { Table }
import ./units { Level, Metres }

// What a gauge answers: the level above the table's datum, and when it was measured.
pub data Reading is Json { time: Moment, level_m: Level }

// How far above the table a gauge found the tide.
pub data Residual { time: Moment, height: Metres }

pub table Fault | message: Str {
  in_future     | "its reading is dated in the future"
  outside_table | "the tide table doesn't cover its reading"
  too_high      | "its reading is too far above the table to believe"
}

pub type Gauges { pub readonly latest: Map<Text, Residual> = Map() }

pub fn Gauges.new() -> Gauges { Gauges {} }

// Keeps a reading, unless a later one is known. One that's far below the table is believed, since
// that errs on the safe side.
pub fn Gauges.record(
  edit self,
  name: Str,
  reading: Reading,
  harbour: Site,
  tides: Table,
  now: Moment,
) {
  claim succeeds
    == (reading.time - now <= 1m
      and tides.height_at(reading.time) is some(expected)
      and reading.level_m - expected <= harbour.max_surge_m)
  claim if succeeds
      and not ((old @latest).get(name) is some(was)
        and reading.time < was.time
        and was.time - now <= 1m) {
    @latest.get(name) is some(kept)
      and kept.time == reading.time
      and tides.height_at(reading.time) is some(expected)
      and expected + kept.height == reading.level_m
  } else {
    identical(self, old self)
  }

  claim every other: Text {
    other == name or @latest.get(other) == (old @latest).get(other)
  }

  if site.is_in_future(reading.time, now) { fail Fault.in_future }
  predicted = tides.height_at(reading.time) else fail Fault.outside_table
  height = reading.level_m - predicted
  if height > harbour.max_surge_m { fail Fault.too_high }

  if @latest.get(name) is some(known) and site.supersedes(known.time, reading.time, now) { return }
  @latest[name] = Residual { time: reading.time, height }
}

// Returns what to add to the table: the lowest of the gauges' residuals. A stale gauge still
// counts, or its going silent would seem to raise the tide.
pub fn Gauges.correction(self) -> Metres? {
  claim (result is none) == @latest.is_empty()
  claim if result is some(lowest) {
    every _, residual in @latest { lowest <= residual.height }
      and any _, residual in @latest { lowest == residual.height }
  }

  @latest.values().map(residual => residual.height).min()
}

pub fn Gauges.is_stale(self, name: Str, harbour: Site, now: Moment) -> Bool {
  not (@latest.get(name) is some(residual) and harbour.is_fresh(residual.time, now))
}

pub fn Gauges.are_all_fresh(self, harbour: Site, now: Moment) -> Bool {
  claim result == every gauge in harbour.gauges {
    @latest.get(gauge.name) is some(residual)
      and -1m <= now - residual.time <= harbour.stale_after_s
  }

  harbour.gauges.all(gauge => not @is_stale(gauge.name, harbour, now))
}
