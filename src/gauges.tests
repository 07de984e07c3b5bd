import ./samples

const noon = units.moment_of(720)

fn Gauges.hear(edit self, name: Str, level: Level, measured: Moment = noon, now: Moment = noon) {
  reading = Reading { time: measured, level_m: level }
  @record(name, reading, samples.harbour(), samples.flat_tide(3), now)
}

test "the gauge that's furthest below the table sets the correction" {
  var gauges = Gauges.new()
  expect gauges.correction() is none
  gauges.hear("bar", 3.4)
  expect gauges.correction() == 0.4
  gauges.hear("quay", 2.8)
  expect gauges.correction() == -0.2
}

test "every gauge has to be fresh, and a stale one still counts in the correction" {
  var gauges = Gauges.new()
  gauges.hear("bar", 3.4)
  expect not gauges.are_all_fresh(samples.harbour(), noon)
  gauges.hear("quay", 2.8, noon - 10m)
  expect gauges.are_all_fresh(samples.harbour(), noon)
  expect not gauges.are_all_fresh(samples.harbour(), noon + 1s)
  expect gauges.correction() == -0.2
}

test "a reading that can't be right is refused" {
  var gauges = Gauges.new()
  expect gauges.hear("bar", 4.001) fails Fault.too_high
  expect gauges.hear("bar", 3, noon + 2m) fails Fault.in_future
  expect gauges.hear("bar", 3, noon - 24h) fails Fault.outside_table
  expect gauges.correction() is none
}

test "an older reading is ignored, unless the clock was set back" {
  var gauges = Gauges.new()
  gauges.hear("bar", 2)
  gauges.hear("bar", 3, noon - 1m)
  expect gauges.correction() == -1
  gauges.hear("bar", 3, noon - 1h, noon - 1h)
  expect gauges.correction() == 0
}
