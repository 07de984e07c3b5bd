const nine = units.minute_of(Moment.from_seconds(1_803_891_600))  // on 2027-03-01

fn typed(line: Str, now: Minute = nine) -> Closure { Closure.parse(line.words().list(), now) }

fn stamp(minute: Minute) -> Text { units.timestamp(units.moment_of(minute)) }

test "FROM is the nearest such minute, and UNTIL the first after it" {
  (times, from, until) = each(
    ("now 09:01", "03-01T09:00", "03-01T09:01"),
    ("08:30 09:30", "03-01T08:30", "03-01T09:30"),
    ("21:00 01:00", "03-01T21:00", "03-02T01:00"),
    ("21:01 09:01", "02-28T21:01", "03-01T09:01"),
    ("10:00 10:00", "03-01T10:00", "03-02T10:00"),
    ("2027-03-03T06:00:00Z 07:00", "03-03T06:00", "03-03T07:00"),
    ("2027-03-01T11:00:00+01:30 2027-04-01T00:00:00.000Z", "03-01T09:30", "04-01T00:00"),
  )
  closure = typed("{times} x")
  expect stamp(closure.from) == "2027-{from}:00Z"
  expect closure.until is some(end) and stamp(end) == "2027-{until}:00Z"
}

expect typed("now on thick  fog") == Closure { from: nine, until: none, reason: "thick fog" }
expect typed("now on fog\u{1b}[A").reason == "fog\u{fffd}[A"

test "a closure that's incomplete, malformed or over is refused" {
  (line, fault): (Str, Fault) = each(
    ("", Fault.incomplete),
    ("10:00 11:00", Fault.incomplete),
    ("24:00 01:00 x", Fault.bad_from),
    ("9:30 11:00 x", Fault.bad_from),
    ("+9:30 11:00 x", Fault.bad_from),
    ("10:00:00 11:00 x", Fault.bad_from),
    ("on on x", Fault.bad_from),
    ("2027-02-30T10:00:00Z on x", Fault.bad_from),
    ("now now x", Fault.bad_until),
    ("now 10:60 x", Fault.bad_until),
    ("now 2027-03-01T10:00:30Z x", Fault.bad_until),
    ("now 2027-03-01T10:00:00.000000001Z x", Fault.bad_until),
    ("9999-12-31T23:00:00Z 00:00 x", Fault.too_far),
    ("11:00 2027-03-01T10:00:00Z x", Fault.backwards),
    ("10:00 2027-03-01T10:00:00Z x", Fault.backwards),
    ("21:01 23:00 x", Fault.over),
    ("08:00 09:00 x", Fault.over),
  )
  refusal: Fault? = {
    _ = typed(line)
    none
  } catch e {
    e
  }

  expect refusal == fault
}

test "at any hour, times of day mean what a search of the minutes finds" (times: [u16; 3]) {
  now = nine + times[0]
  (first, second) = (Int(times[1]) % 1440, Int(times[2]) % 1440)
  var from = 0
  for minute in now - 1440..now + 1440 {
    if minute % 1440 == first and (minute - now).abs() <= (from - now).abs() { from = minute }
  }

  var until = from + 1
  while until % 1440 != second { until += 1 }

  line = "{units.clock_time(first)} {units.clock_time(second)} x"
  if until > now {
    expect typed(line, now) == Closure { from, until, reason: "x" }
  } else {
    expect typed(line, now) fails :over
  }
}

test "a closure with no end is planned an hour at a time from its start" {
  (now, end) = each((0, 160), (100, 160), (159, 160), (160, 220), (1000, 1060))
  expect Closure { from: 100, until: none, reason: "fog" }.as_planned(now)
    == Span { start: 100, end }
}

test "each closure ends by itself, and its number isn't used again" {
  var closures = Closures.new()
  for line in ["now 10:00 x", "now on x", "11:00 12:00 x", "now 10:00 x"] {
    _ = closures.add(typed(line))
  }

  expect closures.end(3) and not closures.end(3)
  expect closures.end_past(nine + 59).is_empty() and closures.end_past(nine + 60) == [1, 4]
  expect closures.end_past(nine + 9999).is_empty() and closures.add(typed("now on x")) == 5
  expect closures.standing.keys() == [2, 5]
}
