import ./fleet { Phase }
import ./mornings { Morning, bar_at, report, tide_at }
import ./samples
import ./scenes { with_alder_loading }

test "the board shows the tide, each barge's windows, the notices and the plan" {
  var morning = Morning.silent(samples.daily_tide())
  _ = morning.step(
    0,
    tide_at(0, 3.8) + [report("Alder", 0, :loading, 500), report("Birch", 0, :outside, 0)],
  )
  _ = morning.step(0, [:command("ack Alder 1")])
  expect morning.board().lines().first_items(20).join("\n") == """
    Plan at 2027-03-01T09:00:00Z, with times in UTC
    The tide is running 0.200 m below the table.
    WARNING: barge Cedar has no recent report, so it gets no new advice.

    Barge  State     Load    Draft  Windows as it is                   Windows when full
    Alder  loading  500 t  2.000 m  09:00-12:17 17:43-00:17 05:43-...  09:00-11:18 18:42-23:18 06:42-...
    Birch  outside    0 t  1.000 m  09:00-13:21 16:39-01:21 04:39-...  09:00-11:18 18:42-23:18 06:42-...
    Cedar  unknown

    Alder #1 KEEP LOADING up to 1000 t, and expect to cross outbound at 09:30. (acknowledged)
    Birch #2 LEAVE NOW inbound: set off before 09:05, and be across by 09:25. (UNACKNOWLEDGED)

    09:00-09:30  Alder loads up to 1000 t
    09:00-09:25  Birch crosses inbound (booked)
    09:30-10:30  Birch loads up to 1000 t
    09:30-09:55  Alder crosses outbound (booked)
    10:30-11:20  NO BARGE AT THE DREDGER
    10:30-10:55  Birch crosses outbound
    10:55-11:20  Alder crosses inbound
    11:20-11:50  Alder loads up to 494 t
    """
}

// ## The plan

// Returns the board's loadings, crossings and gaps, in order.
fn Morning.plan(edit self) -> List<Text> {
  @board().lines().filter(line => line.get(2) == ':').map(line => copy line)
}

test "while the dredger is stopped, the plan's loading, crossing and gap move on" {
  var morning = Morning(samples.flat_tide(3), ["A"])
  morning.silence("A")
  var lines = List<Text>()
  for minute in 0..=5 {
    if minute > 0 { morning.pass(60) }
    morning.hear_report("A", :loading, 900)
    lines.append(morning.poll())
    if minute == 0 { _ = morning.enter("ack A 1") }
  }

  expect lines == ["A #1 KEEP LOADING up to 1000 t, and expect to cross outbound at 09:06."]
  expect morning.plan().first_items(3) == [
    "09:05-09:11  A loads up to 1000 t",
    "09:11-11:01  NO BARGE AT THE DREDGER",
    "09:11-09:36  A crosses outbound",
  ]
}

test "the plan doesn't load a barge that has been told to wait" {
  var morning = Morning(samples.flat_tide(2), ["A"])
  morning.silence("A")
  _ = morning.enter("close now 10:00 tanker")
  morning.hear_report("A", :loading, 740)
  expect morning.poll() == ["A #1 WAIT, and expect to cross outbound at 10:00 with at most 740 t."]
  morning.hear_report("A", :loading, 730)
  expect morning.poll().is_empty()
  expect morning.plan().first_items(2)
    == ["09:00-11:50  NO BARGE AT THE DREDGER", "10:00-10:25  A crosses outbound (booked)"]
}

test "a barge that's back at the bar isn't kept behind those that have yet to load" {
  var morning = Morning(samples.flat_tide(3), ["A", "B", "C", "D", "E", "F"], 1500)
  _ = morning.report("A", :loading)
  plan = morning.plan()
  expect plan.filter(line => line.contains("crosses")).first_items(8) == [
    "09:40-10:05  A crosses outbound (booked)",
    "10:20-10:45  B crosses outbound",
    "11:00-11:25  C crosses outbound",
    "11:40-12:05  D crosses outbound",
    "12:05-12:30  A crosses inbound",
    "12:30-12:55  E crosses outbound",
    "12:55-13:20  B crosses inbound",
    "13:20-13:45  F crosses outbound",
  ]

  expect plan.any(line => line.starts_with("13:00-13:40  A loads"))
  three = plan.find_where(line => line >= "15:00") else panic("the plan covers a day")
  expect not plan[..three].any(line => line.contains("NO BARGE"))
}

// ## Announcing a shortage

test "a shortage is announced once, and again when it has moved by a quarter of an hour" {
  var morning = with_alder_loading()
  var announced = List<Text>()

  // Cedar is too deep to cross, so it's up to Birch to take over from Alder.
  for (minute, birch) in [
    (0, Phase.queued),
    (1, Phase.at_sea),
    (2, Phase.at_sea),
    (3, Phase.queued),
  ] {
    _ = morning.step(minute, [
      report("Birch", minute, birch, 0),
      report("Cedar", minute, :loaded, 1300),
    ])
    _ = morning.board()
    announced.append(morning.subject.take_lines())
  }

  expect announced == [
    "PLAN: the dredger will be without a barge from 11:00 until 11:50.",
    "PLAN: the dredger will be without a barge from 10:00 until 10:50.",
    "PLAN: the dredger will be without a barge from 11:00 until 11:50.",
  ]
}

test "the dredger is without a barge while its only one is overdue in the channel" {
  var morning = Morning.silent(samples.flat_tide(3))
  for (minute, gap) in [(0, "09:00 until 09:20"), (62, "10:02 until 10:20")] {
    _ = morning.step(minute, tide_at(minute, 3) + [report("Alder", minute, :inbound, 0)])
    _ = morning.board()
    expect morning.subject.take_lines() == ["PLAN: the dredger will be without a barge from {gap}."]
  }
}

test "a shortage with no end is announced, and so is its passing" {
  var morning = Morning(samples.flat_tide(3), ["A", "B", "C"])
  _ = morning.report("A", :loading)
  for (level_mm, announced) in [
    (3000, ""),
    (400, "PLAN: the dredger will be without a barge from 09:00 on."),
    (3000, "PLAN: no long wait for a barge lies ahead."),
  ] {
    _ = morning.step(0, [bar_at(0, Metres.units(level_mm))])
    _ = morning.board()
    expect morning.subject.take_lines().join("\n") == announced
  }
}

// ## Closures

fn Morning.listed_closures(edit self) -> List<Text> {
  @board().lines().filter(line => line.starts_with("Closure")).map(line => copy line)
}

test "the windows leave out closed time, and what's then too short to book" {
  (command, windows) = each(
    ("close 09:25 10:00 tanker", "09:00-09:25 10:00-..."),
    ("close 09:24 10:00 tanker", "10:00-..."),
    ("close 07:30 on fog", "09:30-..."),
    ("close 21:00 on fog", "09:00-21:00 22:00-..."),
    ("close now 09:00 wreck", "none"),
  )
  var morning = Morning()
  _ = morning.enter(command)
  _ = morning.report("A", :loaded)
  expect morning.board()
    .words()
    .list()
    .join(" ")
    .contains("A loaded 1000 t 3.000 m {windows} {windows} B")
}

test "the board lists each closure until it ends, however far off, and after a restart" {
  var morning = Morning()
  replies = [
    "now 09:01 ferry",
    "now on thick fog",
    "21:00 01:00 x",
    "2027-03-03T06:00:00Z 07:00 x",
  ].map(words => morning.enter("close {words}")[0])
  expect morning.listed_closures() == replies
  _ = morning.wait_until("10:10")
  morning.restart()
  _ = morning.poll()
  expect morning.listed_closures() == replies[1..]
}
