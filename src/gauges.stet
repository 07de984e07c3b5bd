// What the tide gauges have measured, and the correction to the table that follows from it.
import ./site { Site }
import ./tide { Table }
import ./units { Level, Metres }

// What a gauge answers: the level above the table's datum, and when it was measured.
pub data Reading { time: Moment, level_m: Level }

// How far above the table a gauge found the tide.
pub data Residual { time: Moment, height: Metres }

// A gauge's readings since its level last changed.
pub data Run {
  level: Level,
  first_predicted: Metres,  // the table's height at the first of them
  residual: Residual,       // the least of their heights, with the time of the latest
  is_stuck: Bool,
}

pub table Fault | message: Str {
  in_future     | "its reading is dated in the future"
  outside_table | "the tide table doesn't cover its reading"
  too_high      | "its reading is too far above the table to believe"
}

pub type Gauges {
  // These outlast a restart.
  pub readonly runs: Map<Text, Run>,
  // This has only the gauges that have been read since the keeper started.
  pub readonly latest: Map<Text, Residual> = Map(),
}
  claim every name, residual in @latest { @runs.get(name)?.residual == residual }

pub fn Gauges.new(take runs: Map<Text, Run> = Map()) -> Gauges { Gauges { runs } }

// Keeps a reading, unless a later one is known. One that's far below the table is believed, since
// that errs on the safe side.
pub fn Gauges.record(
  edit self,
  name: Str,
  reading: Reading,
  harbour: Site,
  tides: Table,
  now: Moment,
) {
  claim succeeds
    == (reading.time - now <= 1m
      and tides.height_at(reading.time) is some(expected)
      and reading.level_m - expected <= harbour.max_surge_m)
  claim @has_taken_in(old self, name, reading, harbour, tides, now)
  claim every other: Text {
    other == name
      or (@latest.get(other) == (old @latest).get(other)
        and @runs.get(other) == (old @runs).get(other))
  }

  if site.is_in_future(reading.time, now) { fail Fault.in_future }
  predicted = tides.height_at(reading.time) else fail Fault.outside_table
  residual = Residual { time: reading.time, height: reading.level_m - predicted }
  is_outdated =
    @runs.get(name) is some(known) and site.supersedes(known.residual.time, reading.time, now)

  var run = Run { level: reading.level_m, first_predicted: predicted, residual, is_stuck: false }
  if not is_outdated and edit @runs.get(name) is some(last) and last.level == reading.level_m {
    // The ebb can make a repeat too high to believe, but it still shows that the gauge is stuck.
    if (predicted - last.first_predicted).abs() > harbour.stuck_after_m { last.is_stuck = true }
    height = min(residual.height, last.residual.height)
    run = Run { ..last, residual: Residual { ..residual, height } }
  }

  if residual.height > harbour.max_surge_m { fail Fault.too_high }
  if is_outdated { return }
  @latest[name] = run.residual
  @runs[name] = run
}

// All that a reading does to what's known of its gauge.
pub spec fn Gauges.has_taken_in(
  self,
  before: Gauges,
  name: Str,
  reading: Reading,
  harbour: Site,
  tides: Table,
  now: Moment,
) -> Bool {
  is_outdated = before.runs.get(name) is some(known)
    and reading.time < known.residual.time
    and known.residual.time - now <= 1m
  if is_outdated or reading.time - now > 1m { return identical(self, before) }
  expected = tides.height_at(reading.time) else return identical(self, before)
  surge = reading.level_m.units - expected.units
  is_believed = surge <= harbour.max_surge_m.units
  is_kept = @latest.get(name)?.time == reading.time

  if before.runs.get(name) is some(was) and was.level == reading.level_m {
    drift = (expected.units - was.first_predicted.units).abs()
    @runs.get(name) is some(run)
      and (run.level, run.first_predicted) == (was.level, was.first_predicted)
      and run.is_stuck == (was.is_stuck or drift > harbour.stuck_after_m.units)
      and if is_believed {
        is_kept and run.residual.height.units == min(surge, was.residual.height.units)
      } else {
        run.residual == was.residual and identical(@latest, before.latest)
      }
  } else if is_believed {
    @runs.get(name) is some(run)
      and (run.level, run.first_predicted, run.is_stuck) == (reading.level_m, expected, false)
      and is_kept
      and run.residual.height.units == surge
  } else {
    identical(self, before)
  }
}

// Returns what to add to the table: the lowest of the gauges' residuals. A stale gauge still
// counts, or its going silent would seem to raise the tide.
pub fn Gauges.correction(self) -> Metres? {
  claim (result is none) == @latest.is_empty()
  claim if result is some(lowest) {
    every _, residual in @latest { lowest <= residual.height }
      and any _, residual in @latest { lowest == residual.height }
  }

  @latest.values().map(residual => residual.height).min()
}

pub fn Gauges.is_stuck(self, name: Str) -> Bool { @runs.get(name)?.is_stuck == true }

pub fn Gauges.is_stale(self, name: Str, harbour: Site, now: Moment) -> Bool {
  @is_stuck(name)
    or not (@latest.get(name) is some(residual) and harbour.is_fresh(residual.time, now))
}

pub fn Gauges.are_all_fresh(self, harbour: Site, now: Moment) -> Bool {
  claim result == every gauge in harbour.gauges {
    @latest.get(gauge.name) is some(residual)
      and -1m <= now - residual.time <= harbour.stale_after_s
      and @runs.get(gauge.name)?.is_stuck == false
  }

  harbour.gauges.all(gauge => not @is_stale(gauge.name, harbour, now))
}
