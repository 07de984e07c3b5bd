import ./fleet { Phase }
import ./samples
import ./tide { Table }

// Returns the start and the load of Alder's best crossing.
fn plan(tides: Table, now: Minute, state: Phase, load: Int, busy: Span? = none) -> (Minute, Int)? {
  (harbour, barge) = (samples.harbour(), samples.barge("Alder"))
  report = samples.report(units.moment_of(now), state, load)
  departure = Departure {
    harbour,
    water: Water { table: tides, bar_depth: 1, correction: 0 },
    barge,
    report,
    direction: state.awaits else panic("this phase needs no crossing"),
    now: report.time,
  }

  crossing = try departure.best_crossing(span => not (busy is some(taken) and taken.overlaps(span)))
  (crossing.start, crossing.load_t)
}

test "with plenty of water, a barge leaves as soon as it's full" {
  expect plan(samples.flat_tide(4), 0, :loading, 0) == (60, 1000)
  expect plan(samples.flat_tide(4), 0, :loading, 1000) == (0, 1000)
  expect plan(samples.flat_tide(4), 0, :loaded, 300) == (0, 300)
}

test "shallow water limits the load, with the reserve to spare" {
  // 3 m of water, less the margin and the reserve, is a draft of under 2.45 m.
  expect plan(samples.flat_tide(2), 0, :loading, 0) == (44, 724)
}

test "on the ebb, a barge leaves part-loaded sooner than wait for the next tide" {
  // At minute 186, when it's across, the tide is 1.895 m, which allows a draft of under 2.345 m.
  expect plan(samples.daily_tide(), 120, :loading, 0) == (161, 672)
}

test "if the ebb allows next to nothing, a barge fills up for the next tide" {
  expect plan(samples.daily_tide(), 250, :loading, 0) == (572, 1000)
}

test "a barge that misses the tide waits for the next, and an empty one needs less of it" {
  expect plan(samples.daily_tide(), 140, :loaded, 1000) == (572, 1000)
  expect plan(samples.daily_tide(), 300, :outside, 0) == (448, 0)
}

test "the reserve is given up to catch a tide, but never the margin" {
  expect plan(samples.daily_tide(), 126, :loaded, 1000) == (126, 1000)
  expect plan(samples.flat_tide(2.501), 0, :loaded, 1000) == (0, 1000)
  expect plan(samples.flat_tide(2.5), 0, :loaded, 1000) is none
}

test "a crossing goes before or after other traffic" {
  expect plan(samples.flat_tide(4), 0, :loaded, 1000, Span { start: 25, end: 50 }) == (0, 1000)
  expect plan(samples.flat_tide(4), 0, :loaded, 1000, Span { start: 24, end: 50 }) == (50, 1000)
}

test "nothing is planned past the end of the table, or for a barge that could carry nothing" {
  tides = samples.flat_tide(4)
  expect plan(tides, tides.last() - 25, :loaded, 1000) is not none
  expect plan(tides, tides.last() - 24, :loaded, 1000) is none
  expect plan(samples.flat_tide(0.501), 0, :loading, 0) is none
}
