// A barge that's loading in shallow water, from 09:00 on 2027-03-01.
import ./fleet { Report }
import ./gauges { Reading }
import ./mornings { Morning, bar_at, moment, report }
import ./samples
import ./scenes { small_morning }
import ./tide { Table }
import ./units { Metres }

// It's 1 m until 10:00, 1.6 m from 11:00 until 12:00, and 1 m again from 13:00. So 524 t can cross
// with the reserve, and 549 t without.
fn shallow_tide() -> Table {
  heights = List.filled_by(3000, minute => {
    1 + Metres.units(10 * min(minute - 60, 240 - minute).clamp(0, 60))
  })

  Table { first: 0, heights }
}

// A only reports and acknowledges when the test says so.
fn alone(tides: Table) -> Morning {
  var morning = Morning(tides, ["A"])
  morning.silence("A")
  morning
}

fn notices_in(lines: [Text]) -> List<Text> { lines.filter(line => line.starts_with("A #")) }

// Returns A's notices up to 11:00, each after its time. It loads only under KEEP LOADING, stops at
// its limit, and goes on reporting `loading`.
fn obedient_notices(first_load_t: Int, report_s: Int, answer_s: Int) -> List<Text> {
  var morning = alone(shallow_tide())
  var notices = List<Text>(), load_kg = 1000 * first_load_t, limit_t = 0, told_at = 0
  for seconds in 0..=7200 by 15 {
    if seconds % report_s == 0 { morning.hear_report("A", :loading, load_kg / 1000) }
    loop {
      if seconds == told_at + answer_s { _ = morning.hear(:command("ack A {notices.size}")) }
      told = notices_in(morning.poll())
      words = (told.last() else break).words().list()
      limit_t = if words[2] == "KEEP" { words[6].to_int() else panic("it has a limit") } else { 0 }
      told_at = seconds
      notices.append(told.map(line => "{units.clock_time(morning.minute)} {line}"))
    }

    load_kg = max(load_kg, min(load_kg + 4167, 1000 * limit_t))
    morning.pass(15)
  }

  notices
}

test "a barge that stops at its limit, and still reports loading, crosses with that" {
  (report_s, answer_s) = each((60, 0), (120, 0), (60, 45))
  expect obedient_notices(510, report_s, answer_s) == [
    "09:00 A #1 KEEP LOADING up to 524 t, and expect to cross outbound at 11:00.",
    "09:0{report_s / 60} A #2 WAIT, and expect to cross outbound at 11:00 with at most 524 t.",
    "11:00 A #3 LEAVE NOW outbound with at most 524 t: set off before 11:05, and be across by 11:25.",
  ]
}

type PartLoad = Int where 0 <= it <= 524

test "on unchanged water, a barge that does as it's told is given one limit, and crosses" (
  load_t: PartLoad,
  report_pace: u8,
) {
  notices = obedient_notices(load_t, 15 * (1 + Int(report_pace) % 36), 0)
  expect notices.size <= 3 and notices.all(line => line.contains(" 524 t"))
  expect notices.last() is some(last) and last.starts_with("11:00") and last.contains("LEAVE NOW")
}

test "what a silent barge may have loaded ends its crossing, and never raises its KEEP LOADING" {
  var morning = alone(shallow_tide())
  morning.hear_report("A", :loading, 510)
  notices = notices_in(morning.poll() + morning.wait_until("09:03"))
  expect notices.filter(line => line.contains("KEEP LOADING"))
    == ["A #1 KEEP LOADING up to 524 t, and expect to cross outbound at 11:00."]
  expect notices.last() is some(last) and last.contains("there's no crossing to be had")
}

test "a barge that has less aboard than was supposed goes on loading, short of the reserve" {
  var morning = alone(shallow_tide())
  morning.hear_report("A", :loading, 510)
  expect notices_in(morning.poll() + morning.wait_until("09:02")).last()
    == "A #2 WAIT, and expect to cross outbound at 10:59 with at most 544 t."
  morning.hear_report("A", :loading, 510)
  expect morning.poll().is_empty()
  morning.hear_report("A", :loading, 400)
  expect morning.poll() == ["A #3 KEEP LOADING up to 524 t, and expect to cross outbound at 11:00."]
}

// There's water for 824 t. A has reported 799 t, and acknowledged that it's to leave with that.
fn with_a_leaving_part_loaded() -> Morning {
  var morning = alone(samples.flat_tide(2.15))
  morning.hear_report("A", :loading, 799)
  expect morning.poll()[0].starts_with("A #1 LEAVE NOW outbound with at most 799 t")
  expect morning.enter("ack A 1").is_empty()
  morning
}

test "an acknowledged limit outlasts an extension, but not a report of more" {
  var morning = with_a_leaving_part_loaded()
  expect morning.wait_until("09:03").is_empty()
  expect morning.enter("extend A 5")
    == ["A #2 LEAVE NOW outbound with at most 799 t: set off before 09:10, and be across by 09:30."]

  (until, reason) =
    each(("09:04", "its window has closed"), ("09:10", "the time to set off has passed"))
  var lines = morning.wait_until(until)
  if until == "09:04" {
    morning.hear_report("A", :loading, 830)
    lines.append(morning.poll())
  }

  expect notices_in(lines)[0] == "A #3 WITHDRAWN: #2, as {reason}. Don't load or set off."
}

// ## Which limit counts

// Returns whether A is left with no crossing, when nothing more is heard of it until `clock`.
fn Morning.has_no_crossing_by(edit self, clock: Str) -> Bool {
  (@poll() + @wait_until(clock)).any(line => line.contains("there's no crossing to be had"))
}

// A has reported 690 t, and has acknowledged that it's to load up to 724 t.
fn with_a_loading() -> Morning {
  var morning = alone(samples.flat_tide(2))
  morning.hear_report("A", :loading, 690)
  expect morning.poll()[0].starts_with("A #1 KEEP LOADING up to 724 t")
  expect morning.enter("ack A 1").is_empty()
  morning
}

fn Morning.measure(edit self, level_m: Metres) -> List<Text> {
  @is_gauge_silent = true
  _ = @hear(:reading("bar", Reading { time: @now(), level_m }))
  notices_in(@poll())
}

table Upset     | ends_the_limit: Bool {
  withdrawal    | false
  greater_load  | true
  another_state | true
  restart       | true
}

test "a limit outlasts its notice, but not a greater load, another state or a restart" {
  var morning = with_a_loading()
  upset = each(Upset.all)
  match upset {
    :withdrawal => expect morning.enter("close now 09:30 tanker")[1].contains("WITHDRAWN: #1")
    :greater_load => morning.hear_report("A", :loading, 725)
    :another_state => morning.hear_report("A", :loaded, 690)
    :restart => {
      morning.restart()
      _ = morning.poll()
    }
  }

  morning.hear_report("A", :loading, 690)
  expect morning.has_no_crossing_by("09:06") == upset.ends_the_limit
}

test "a limit that's acknowledged while the barge is loaded doesn't count once it's loading again" {
  var morning = alone(samples.flat_tide(2.15))
  morning.hear_report("A", :loaded, 799)
  expect morning.poll()[0].starts_with("A #1 LEAVE NOW outbound with at most 799 t")
  expect morning.enter("ack A 1").is_empty()
  morning.hear_report("A", :loading, 799)
  expect morning.poll().is_empty() and morning.wait_until("09:01").is_empty()
  expect morning.wait_until("09:02") == [
    "A #2 WITHDRAWN: #1, as its window has closed. Don't load or set off.",
    "A #3 WAIT, and load no more: there's no crossing to be had in the next 24 hours.",
  ]
}

test "a higher limit counts before it's acknowledged" {
  var morning = with_a_loading()
  expect morning.measure(2.3)[0].starts_with("A #2 KEEP LOADING up to 874 t")
  _ = morning.measure(2)
  expect morning.has_no_crossing_by("09:06")
}

test "a lower limit only counts once it's acknowledged" {
  var morning = with_a_loading()
  expect morning.measure(1.94)[1].ends_with("with at most 690 t.")
  is_acknowledged = each(false, true)
  if is_acknowledged { _ = morning.enter("ack A 3") }
  expect morning.has_no_crossing_by("09:04") == not is_acknowledged
}

test "a barge that has stopped is given the time to load up to a higher limit" {
  var morning = with_a_loading()
  _ = morning.enter("close now 09:08 tanker")
  _ = morning.wait_until("09:06")
  morning.hear_report("A", :loading, 724)
  _ = morning.wait_until("09:07")
  expect morning.measure(2.3)
    == ["A #5 KEEP LOADING up to 874 t, and expect to cross outbound at 09:16."]
}

// ## A barge that's told to leave while it's loading

// There's water for 824 t, which the dredger would pass in 91 seconds.
fn with_alder_at_its_limit() -> Morning {
  var morning = small_morning(samples.flat_tide(2.15))
  news = [bar_at(0, 2.15), report("Alder", 0, :loading, 799), report("Birch", 0, :at_sea, 0)]
  expect morning.step(0, news) == [
    "Alder #1 LEAVE NOW outbound with at most 799 t: set off before 09:05, and be across by 09:25.",
  ]
  morning
}

test "a skipper who acknowledges LEAVE NOW is taken to have stopped loading at its limit" {
  var morning = with_alder_at_its_limit()
  _ = morning.step(0, [:command("ack Alder 1")])
  for minute in 1..5 { expect morning.step(minute, []).is_empty() }
  expect morning.step(5, [])[0].contains("WITHDRAWN: #1, as the time to set off has passed")
}

test "loading is taken to go on while LEAVE NOW is unacknowledged" {
  var morning = with_alder_at_its_limit()
  expect morning.step(2, [])[0].contains("WITHDRAWN: #1, as its window has closed")
}

test "a load over the limit, or a deep draft, counts whatever was acknowledged" {
  var morning = with_alder_at_its_limit()
  _ = morning.step(0, [:command("ack Alder 1")])
  (load_t, draft_mm, withdrawn_at) = each((830, 2660, 2), (800, 2600, 4), (799, 2650, 2))
  draft_m = Metres.units(draft_mm)
  latest = Report { time: moment(2), state: :loading, load_t, draft_m }
  for minute in 2..=withdrawn_at {
    lines = morning.step(minute, [:answer("Alder", :sound(latest))])
    expect lines.any(line => line.contains("#1, as its window has closed"))
      == (minute == withdrawn_at)
  }
}
