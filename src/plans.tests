// The plan on the board, from 09:00 on 2027-03-01.
import ./gauges { Reading }
import ./mornings { Morning }
import ./samples
import ./units { Metres }

// Returns the board's loadings, crossings and gaps, in order.
fn Morning.plan(edit self) -> List<Text> {
  @board().lines().filter(line => line.get(2) == ':').map(line => copy line)
}

test "while the dredger is stopped, the plan's loading, crossing and gap move on" {
  var morning = Morning(samples.flat_tide(3), ["A"])
  morning.silence("A")
  var lines = List<Text>()
  for minute in 0..=5 {
    if minute > 0 { morning.pass(60) }
    morning.hear_report("A", :loading, 900)
    lines.append(morning.poll())
    if minute == 0 { _ = morning.enter("ack A 1") }
  }

  expect lines == ["A #1 KEEP LOADING up to 1000 t, and expect to cross outbound at 09:06."]
  expect morning.plan().first_items(3) == [
    "09:05-09:11  A loads up to 1000 t",
    "09:11-11:01  NO BARGE AT THE DREDGER",
    "09:11-09:36  A crosses outbound",
  ]
}

test "the plan doesn't load a barge that has been told to wait" {
  var morning = Morning(samples.flat_tide(2), ["A"])
  morning.silence("A")
  _ = morning.enter("close now 10:00 tanker")
  morning.hear_report("A", :loading, 740)
  expect morning.poll() == ["A #1 WAIT, and expect to cross outbound at 10:00 with at most 740 t."]
  morning.hear_report("A", :loading, 730)
  expect morning.poll().is_empty()
  expect morning.plan().first_items(2)
    == ["09:00-11:50  NO BARGE AT THE DREDGER", "10:00-10:25  A crosses outbound (booked)"]
}

test "a barge that's back at the bar isn't kept behind those that have yet to load" {
  var morning = Morning(samples.flat_tide(3), ["A", "B", "C", "D", "E", "F"], 1500)
  _ = morning.report("A", :loading)
  plan = morning.plan()
  expect plan.filter(line => line.contains("crosses")).first_items(8) == [
    "09:40-10:05  A crosses outbound (booked)",
    "10:20-10:45  B crosses outbound",
    "11:00-11:25  C crosses outbound",
    "11:40-12:05  D crosses outbound",
    "12:05-12:30  A crosses inbound",
    "12:30-12:55  E crosses outbound",
    "12:55-13:20  B crosses inbound",
    "13:20-13:45  F crosses outbound",
  ]

  expect plan.any(line => line.starts_with("13:00-13:40  A loads"))
  three = plan.find_where(line => line >= "15:00") else panic("the plan covers a day")
  expect not plan[..three].any(line => line.contains("NO BARGE"))
}

test "a shortage with no end is announced, and so is its passing" {
  var morning = Morning(samples.flat_tide(3), ["A", "B", "C"])
  _ = morning.report("A", :loading)
  for (level_mm, announced) in [
    (3000, ""),
    (400, "PLAN: the dredger will be without a barge from 09:00 on."),
    (3000, "PLAN: no long wait for a barge lies ahead."),
  ] {
    _ = morning.hear(:reading("bar", Reading {
      time: morning.now(),
      level_m: Metres.units(level_mm),
    }))

    _ = morning.revise()
    _ = morning.board()
    expect morning.subject.take_lines().join("\n") == announced
  }
}
