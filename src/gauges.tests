import ./mornings { Morning, bar_at, report, tide_at }
import ./samples
import ./scenes { small_morning }

const noon = units.moment_of(720)

fn Gauges.hear(edit self, name: Str, level: Level, measured: Moment = noon, now: Moment = noon) {
  reading = Reading { time: measured, level_m: level }
  @record(name, reading, samples.harbour(), samples.flat_tide(3), now)
}

test "the gauge that's furthest below the table sets the correction" {
  var gauges = Gauges.new()
  expect gauges.correction() is none
  gauges.hear("bar", 3.4)
  expect gauges.correction() == 0.4
  gauges.hear("quay", 2.8)
  expect gauges.correction() == -0.2
}

test "every gauge has to be fresh, and a stale one still counts in the correction" {
  var gauges = Gauges.new()
  gauges.hear("bar", 3.4)
  expect not gauges.are_all_fresh(samples.harbour(), noon)
  gauges.hear("quay", 2.8, noon - 10m)
  expect gauges.are_all_fresh(samples.harbour(), noon)
  expect not gauges.are_all_fresh(samples.harbour(), noon + 1s)
  expect gauges.correction() == -0.2
}

test "a reading that can't be right is refused" {
  var gauges = Gauges.new()
  expect gauges.hear("bar", 4.001) fails Fault.too_high
  expect gauges.hear("bar", 3, noon + 2m) fails Fault.in_future
  expect gauges.hear("bar", 3, noon - 24h) fails Fault.outside_table
  expect gauges.correction() is none
}

test "an older reading is ignored, unless the clock was set back" {
  var gauges = Gauges.new()
  gauges.hear("bar", 2)
  gauges.hear("bar", 3, noon - 1m)
  expect gauges.correction() == -1
  gauges.hear("bar", 3, noon - 1h, noon - 1h)
  expect gauges.correction() == 0
}

// ## A gauge that sticks

const stuck = "gauge bar is stuck, so nobody gets new advice."

// The gauge has read 3 m on each minute, while the table fell from there by a centimetre a minute.
fn with_bar_stuck() -> Morning {
  var morning = small_morning(samples.sloping_tide(3, -0.01))
  for minute in 0..=16 {
    expect morning.step(minute, [bar_at(minute, 3)]).has("WARNING: {stuck}") == (minute == 16)
    expect morning.subject.known.gauges.correction() == 0
  }

  morning
}

test "a gauge that sticks on the ebb adds no water, and stops advice until it moves" {
  var morning = with_bar_stuck()
  for minute in 17..90 {
    _ = morning.step(minute, [bar_at(minute, 3), report("Alder", minute, :queued, 0)])
  }

  news = [bar_at(90, 3), report("Alder", 90, :loaded, 1000)]
  expect morning.step(90, news).is_empty()
  morning.restart()
  expect morning.step(90, news).has("WARNING: {stuck}") and morning.subject.notes.notices.is_empty()

  expect morning.step(91, [bar_at(91, 2.09)]).has("CLEARED: {stuck}")
  expect morning.subject.known.gauges.correction() == 0
    and morning.subject.notes.notices["Alder"].content == :no_window
}

test "a gauge that sticks on the flood still takes water away" {
  var morning = small_morning(samples.sloping_tide(2, 0.01))
  for minute in 0..=20 {
    expect morning.step(minute, [bar_at(minute, 2)]).has("WARNING: {stuck}") == (minute == 16)
    expect morning.subject.known.gauges.correction() == Metres.units(-10 * minute)
  }
}

test "on a flat table, a gauge that reads the same all day is never stuck" {
  var morning = small_morning(samples.flat_tide(3))
  for minute in 0..24 * 60 {
    expect not morning.step(minute, [bar_at(minute, 3)]).any(line => line.contains("gauge"))
  }
}

test "a restart forgets neither where a gauge's run began, nor its difference from the table" {
  var morning = small_morning(samples.sloping_tide(3, -0.01))
  for minute in [0, 8, 15, 16] {
    morning.skip_to(minute)
    morning.restart()
    expect morning.step(minute, [bar_at(minute, 3)]).has("WARNING: {stuck}") == (minute == 16)
    expect morning.subject.known.gauges.correction() == 0
  }
}

test "another level that's refused or out of order doesn't free a stuck gauge" {
  var morning = with_bar_stuck()
  morning.skip_to(17)
  if each(false, true) { morning.restart() }
  _ = morning.step(17, [each(bar_at(17, 9), bar_at(19, 2.81), bar_at(15, 2.85))])
  expect morning.subject.known.gauges.is_stuck("bar")
}

test "a gauge stays stuck when the table comes back to where it was" {
  tides = samples.daily_tide()
  var morning = small_morning(tides)
  for minute in [660, 720, 780] {
    _ = morning.step(minute, [bar_at(minute, tides.heights[660])])
  }

  _ = morning.step(780, [report("Alder", 780, :outside, 0)])
  expect morning.subject.known.gauges.is_stuck("bar") and morning.subject.notes.notices.is_empty()
}

test "a repeat that's too high to believe still shows that its gauge is stuck" {
  var morning = small_morning(samples.sloping_tide(3, -0.01))
  for minute in 0..=16 {
    expect morning.step(minute, [bar_at(minute, 3.9)]).has("WARNING: {stuck}") == (minute == 16)
  }
}

test "a stuck gauge counts for nothing once it's out of the site file" {
  var morning = with_bar_stuck()
  morning.harbour = Site { ..morning.harbour, gauges: [samples.harbour().gauges[1]] }
  morning.skip_to(17)
  morning.restart()
  lines = morning.step(17, [tide_at(17, 2.93)[1], report("Alder", 17, :outside, 0)])
  expect lines[0].starts_with("Alder #1 LEAVE NOW")
    and morning.subject.known.gauges.correction() == 0.1
}
