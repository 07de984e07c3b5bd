import ./mornings { Morning, departure, inbound_at, nine, outbound_at, withdrawal }
import ./samples

// ## Reading and numbering closures

fn typed(line: Str, now: Minute = nine) -> Closure { Closure.parse(line.words().list(), now) }

fn stamp(minute: Minute) -> Text { units.timestamp(units.moment_of(minute)) }

test "FROM is the nearest such minute, and UNTIL the first after it" {
  (times, from, until) = each(
    ("now 09:01", "03-01T09:00", "03-01T09:01"),
    ("08:30 09:30", "03-01T08:30", "03-01T09:30"),
    ("21:00 01:00", "03-01T21:00", "03-02T01:00"),
    ("21:01 09:01", "02-28T21:01", "03-01T09:01"),
    ("10:00 10:00", "03-01T10:00", "03-02T10:00"),
    ("2027-03-03T06:00:00Z 07:00", "03-03T06:00", "03-03T07:00"),
    ("2027-03-01T11:00:00+01:30 2027-04-01T00:00:00.000Z", "03-01T09:30", "04-01T00:00"),
  )
  closure = typed("{times} x")
  expect stamp(closure.from) == "2027-{from}:00Z"
  expect closure.until is some(end) and stamp(end) == "2027-{until}:00Z"
}

expect typed("now on thick  fog") == Closure { from: nine, until: none, reason: "thick fog" }
expect typed("now on fog\u{1b}[A").reason == "fog\u{fffd}[A"

test "a closure that's incomplete, malformed or over is refused" {
  (line, fault): (Str, Fault) = each(
    ("", Fault.incomplete),
    ("10:00 11:00", Fault.incomplete),
    ("24:00 01:00 x", Fault.bad_from),
    ("9:30 11:00 x", Fault.bad_from),
    ("+9:30 11:00 x", Fault.bad_from),
    ("10:00:00 11:00 x", Fault.bad_from),
    ("on on x", Fault.bad_from),
    ("2027-02-30T10:00:00Z on x", Fault.bad_from),
    ("now now x", Fault.bad_until),
    ("now 10:60 x", Fault.bad_until),
    ("now 2027-03-01T10:00:30Z x", Fault.bad_until),
    ("now 2027-03-01T10:00:00.000000001Z x", Fault.bad_until),
    ("9999-12-31T23:00:00Z 00:00 x", Fault.too_far),
    ("11:00 2027-03-01T10:00:00Z x", Fault.backwards),
    ("10:00 2027-03-01T10:00:00Z x", Fault.backwards),
    ("21:01 23:00 x", Fault.over),
    ("08:00 09:00 x", Fault.over),
  )
  refusal: Fault? = {
    _ = typed(line)
    none
  } catch e {
    e
  }

  expect refusal == fault
}

test "at any hour, times of day mean what a search of the minutes finds" (times: [u16; 3]) {
  now = nine + times[0]
  (first, second) = (Int(times[1]) % 1440, Int(times[2]) % 1440)
  var from = 0
  for minute in now - 1440..now + 1440 {
    if minute % 1440 == first and (minute - now).abs() <= (from - now).abs() { from = minute }
  }

  var until = from + 1
  while until % 1440 != second { until += 1 }

  line = "{units.clock_time(first)} {units.clock_time(second)} x"
  if until > now {
    expect typed(line, now) == Closure { from, until, reason: "x" }
  } else {
    expect typed(line, now) fails :over
  }
}

test "a closure with no end is planned an hour at a time from its start" {
  (now, end) = each((0, 160), (100, 160), (159, 160), (160, 220), (1000, 1060))
  expect Closure { from: 100, until: none, reason: "fog" }.as_planned(now)
    == Span { start: 100, end }
}

test "each closure ends by itself, and its number isn't used again" {
  var closures = Closures.new()
  for line in ["now 10:00 x", "now on x", "11:00 12:00 x", "now 10:00 x"] {
    _ = closures.add(typed(line))
  }

  expect closures.end(3) and not closures.end(3)
  expect closures.end_past(nine + 59).is_empty() and closures.end_past(nine + 60) == [1, 4]
  expect closures.end_past(nine + 9999).is_empty() and closures.add(typed("now on x")) == 5
  expect closures.standing.keys() == [2, 5]
}

// ## Advice

test "a booking may end as a closure begins" {
  var morning = Morning()
  expect morning.enter("close 09:25 10:00 tanker") == [
    "Closure 1: the channel is closed from 2027-03-01T09:25:00Z until 2027-03-01T10:00:00Z (tanker).",
  ]
  expect morning.report("A", :loaded) == [departure("A #1", "09:05", "09:25")]
}

test "a barge that can't be across in time is sent as the closure ends" {
  var morning = Morning()
  _ = morning.enter("close 09:24 10:00 tanker")
  expect morning.report("A", :loaded) == [outbound_at("A #1", "10:00")]
  expect morning.wait_until("09:59").is_empty()
  expect morning.wait_until("10:00")
    == ["Closure 1 has ended.", departure("A #2", "10:05", "10:25")]
}

test "a barge leaves part-loaded ahead of a long closure, and fills up through a short one" {
  (command, advice) = each(
    ("close 10:10 11:30 tanker", "750 t, and expect to cross outbound at 09:45"),
    ("close 10:10 10:20 ferry", "1000 t, and expect to cross outbound at 10:20"),
  )
  var morning = Morning()
  expect morning.report("A", :loading)
    == ["A #1 KEEP LOADING up to 1000 t, and expect to cross outbound at 10:00."]
  expect morning.enter(command)[1..] == [withdrawal("A #2", 1), "A #3 KEEP LOADING up to {advice}."]
}

test "a closure until further notice puts bookings off by the hour, until it's opened" {
  var morning = Morning()
  expect morning.enter("close now on thick fog") == [
    "Closure 1: the channel is closed from 2027-03-01T09:00:00Z until further notice (thick fog).",
  ]
  expect morning.report("A", :loaded) == [outbound_at("A #1", "10:00")]
  expect morning.wait_until("10:00") == [withdrawal("A #2", 1), outbound_at("A #3", "11:00")]
  expect morning.wait_until("10:10").is_empty()
  morning.restart()
  expect morning.poll()[1..] == [outbound_at("A #5", "11:00")]
  expect morning.wait_until("10:20").is_empty()
  expect morning.enter("open 1") == ["Closure 1 has ended.", departure("A #6", "10:25", "10:45")]
  morning.restart()
  _ = morning.poll()
  expect morning.enter("close 12:00 13:00 x")[0].starts_with("Closure 2: ")
}

test "closures that overlap each stand by themselves" {
  var morning = Morning()
  _ = morning.enter("close now 10:00 tanker")
  _ = morning.enter("close 09:30 10:30 divers")
  expect morning.report("A", :loaded) == [outbound_at("A #1", "10:30")]
  _ = morning.wait_until("09:10")
  if each(true, false) {
    expect morning.enter("open 1") == ["Closure 1 has ended."]
    expect morning.enter("open 1") == ["There's no closure 1."]
  } else {
    expect morning.enter("open 2") == ["Closure 2 has ended.", outbound_at("A #2", "10:00")]
  }
}

test "a closure withdraws advice while the gauge is stale, and its end doesn't bring that back" {
  var morning = Morning()
  _ = morning.report("A", :loading)
  morning.is_gauge_silent = true
  _ = morning.wait_until("09:15")
  expect morning.enter("close 10:00 11:00 tanker")[1..] == [withdrawal("A #2", 1)]
  expect morning.enter("open 1") == ["Closure 1 has ended."]
  expect morning.enter("ack A 1")[0].starts_with("A can't acknowledge #1")
}

test "a barge whose LEAVE NOW a closure withdrew still has its time when that ends" {
  var morning = Morning()
  _ = morning.report("A", :loaded)
  expect morning.enter("close now on fog")[1] == withdrawal("A #2", 1)
  _ = morning.report("A", :queued)
  _ = morning.enter("open 1")
  expect morning.report("B", :outside) == [inbound_at("B #5", "09:25")]
}

test "a closure that outlasts the plan stops the loading" {
  var morning = Morning()
  _ = morning.enter("close now 9999-12-31T23:59:00Z wreck")
  expect morning.report("A", :loading)[0].starts_with("A #1 WAIT, and load no more")
  expect morning.enter("open 1")[1].starts_with("A #2 KEEP LOADING up to 1000 t")
}

// ## A barge that can't be called back

const a_in_closure = "barge A may be in the channel during closure 1."

test "a barge that's under way is warned of, and still has the channel when the closure ends" {
  var morning = Morning()
  expect morning.report("A", :loaded) == [departure("A #1", "09:05", "09:25")]
  _ = morning.wait_until("09:02")
  _ = morning.report("A", :outbound)
  expect morning.report("B", :outside) == [inbound_at("B #2", "09:25")]
  _ = morning.wait_until("09:05")
  expect morning.enter("close 09:10 09:40 ferry")[1..]
    == [withdrawal("B #3", 2), inbound_at("B #4", "09:40"), "WARNING: {a_in_closure}"]
  _ = morning.wait_until("09:06")
  expect morning.enter("open 1")
    == ["Closure 1 has ended.", inbound_at("B #5", "09:25"), "CLEARED: {a_in_closure}"]
  expect not morning.wait_until("09:24").any(line => line.contains("LEAVE NOW"))
}

test "a barge that's overdue in the channel is warned of once its time runs into a closure" {
  var morning = Morning()
  _ = morning.report("A", :inbound)
  expect morning.enter("close 09:20 10:00 tanker").size == 1
  expect morning.wait_until("09:19").is_empty()
  expect morning.wait_until("09:20") == ["WARNING: {a_in_closure}"]
  expect morning.report("A", :queued).has("CLEARED: {a_in_closure}")
}

test "so is one that was told to leave and went silent, until it's declared clear" {
  var morning = Morning()
  _ = morning.report("A", :loaded)
  morning.silence("A")
  expect morning.enter("close 09:40 10:00 tanker").size == 1
  expect not morning.wait_until("09:24").has("WARNING: {a_in_closure}")
  expect morning.wait_until("09:25").has("WARNING: {a_in_closure}")
  expect morning.enter("clear A").has("CLEARED: {a_in_closure}")
}

// ## Another hour

test "when fog gets another hour, all the barges choose again in the queue's order" {
  var morning = Morning(samples.ebb_from(120), ["A", "B", "C", "D"])
  _ = morning.enter("close now on fog")
  expect morning.report("D", :loaded) == [outbound_at("D #1", "10:00")]
  expect morning.report("A", :outside) == [inbound_at("A #2", "10:25")]
  expect morning.report("B", :outside) == [inbound_at("B #3", "10:50")]
  expect morning.report("C", :outside) == [inbound_at("C #4", "11:15")]
  expect morning.wait_until("09:59").is_empty()
  expect morning.wait_until("10:00") == [
    withdrawal("D #5", 1),
    withdrawal("A #6", 2),
    withdrawal("B #7", 3),
    withdrawal("C #8", 4),
    outbound_at("D #9", "11:00"),
    inbound_at("A #10", "11:25"),
    inbound_at("B #11", "11:50"),
    inbound_at("C #12", "12:15"),
  ]
}

// A is booked for 11:30 by #1.
fn with_divers_down() -> Morning {
  var morning = Morning()
  _ = morning.enter("close now 11:30 divers")
  expect morning.report("A", :loaded) == [outbound_at("A #1", "11:30")]
  morning
}

test "a booking beyond the fog stands when that's entered, and is withdrawn on each hour" {
  var morning = with_divers_down()
  _ = morning.wait_until("09:10")
  expect morning.enter("close now on fog").size == 1
  expect morning.wait_until("10:09").is_empty()
  expect morning.wait_until("10:10") == [withdrawal("A #2", 1), outbound_at("A #3", "11:30")]
  expect morning.wait_until("11:09").is_empty()
  expect morning.wait_until("11:10") == [withdrawal("A #4", 3), outbound_at("A #5", "12:10")]
}

test "neither a closure's start, nor an hour that's over as it's entered, is another hour" {
  (from, last_quiet, due) = each(("08:01", "10:00", "10:01"), ("09:20", "10:19", "10:20"))
  var morning = with_divers_down()
  morning.minute += 1
  expect morning.enter("close {from} on fog").size == 1
  expect morning.wait_until(last_quiet).is_empty()
  expect morning.wait_until(due)[0] == withdrawal("A #2", 1)
}

test "an hour that's given while the keeper is held up still withdraws the bookings" {
  var morning = with_divers_down()
  _ = morning.enter("close now on fog")
  morning.minute += 67
  expect morning.poll() == [withdrawal("A #2", 1), outbound_at("A #3", "11:30")]
}

test "opening the channel saves the bookings only if it's before the hour" {
  var morning = with_divers_down()
  _ = morning.enter("close now on fog")
  is_in_time = each(true, false)
  morning.minute += if is_in_time { 59 } else { 60 }
  lines = morning.enter("open 2")[1..] + morning.wait_until("11:29")
  expect lines
    == if is_in_time { [] } else { [withdrawal("A #2", 1), outbound_at("A #3", "11:30")] }
}

test "another hour withdraws KEEP LOADING too, and while the gauge is stale" {
  var morning = with_divers_down()
  expect morning.report("B", :loading)[0].starts_with("B #2 KEEP LOADING")
  _ = morning.enter("close now on fog")
  morning.is_gauge_silent = true
  _ = morning.wait_until("09:59")
  expect morning.wait_until("10:00") == [withdrawal("A #3", 1), withdrawal("B #4", 2)]
}

test "another hour says nothing to a barge that has no crossing to be had" {
  var morning = Morning(samples.flat_tide(2))
  _ = morning.enter("close now on fog")
  expect morning.report("A", :loaded)[0].starts_with("A #1 WAIT, and load no more")
  expect morning.wait_until("10:01").is_empty()
}

// ## Commands

test "a command that's refused changes nothing, and uses no number" {
  (command, reply) = each(
    ("close", "The channel can't be closed: it takes FROM, UNTIL and REASON."),
    ("close 10:00 11:00", "The channel can't be closed: it takes FROM, UNTIL and REASON."),
    ("close 21:01 23:00 x", "The channel can't be closed: UNTIL isn't later than the present."),
    ("close 08:00 09:00 x", "The channel can't be closed: UNTIL isn't later than the present."),
    ("close 24:00 01:00 x", "The channel can't be closed: FROM must be"),
    (
      "close 11:00 2027-03-01T10:00:00Z x",
      "The channel can't be closed: UNTIL isn't later than FROM.",
    ),
    ("close now 2027-03-01T10:00:30Z x", "The channel can't be closed: UNTIL must be"),
    ("open 2", "There's no closure 2."),
    ("open", "That isn't a command."),
    ("open 1 2", "That isn't a command."),
  )
  var morning = Morning()
  _ = morning.enter("close 08:30 09:30 x")
  expect morning.report("A", :loaded) == [outbound_at("A #1", "09:30")]
  before = morning.subject.record()
  expect morning.enter(command) is [line] and line.starts_with(reply)
  expect morning.subject.record() == before
}

test "a closure that ran out while the keeper was stopped is said to have ended, once" {
  var morning = Morning()
  _ = morning.enter("close 09:10 09:20 ferry")
  morning.minute += 30
  morning.restart()
  expect morning.poll() == ["Closure 1 has ended."]
  morning.restart()
  expect morning.poll().is_empty()
}
