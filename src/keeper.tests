import ./fleet { Fragment, Phase, Report }
import ./mornings { Morning, bar_at, moment, report, tide_at }
import ./samples
import ./units { Metres }

// Alder is loading on advice #1, which is to fill up. The others are queued.
fn with_alder_loading() -> Morning {
  var morning = Morning.silent(samples.flat_tide(3))
  reports: List<Event> = [
    report("Alder", 0, :loading, 0),
    report("Birch", 0, :queued, 0),
    report("Cedar", 0, :queued, 0),
  ]
  expect morning.step(0, tide_at(0, 3) + reports)
    == ["Alder #1 KEEP LOADING up to 1000 t, and expect to cross outbound at 10:00."]
  morning
}

test "a skipper hears of the withdrawal, and then of the advice that takes its place" {
  var morning = with_alder_loading()
  expect morning.step(1, tide_at(1, 2)) == [
    "Alder #2 WITHDRAWN: #1, as its window has closed. Don't load or set off.",
    "Alder #3 KEEP LOADING up to 724 t, and expect to cross outbound at 09:44.",
  ]
}

test "each barge is told its own turn in the channel" {
  var morning = with_alder_loading()
  expect morning.step(1, [report("Birch", 1, :loaded, 900), report("Cedar", 1, :outside, 0)]) == [
    "Birch #2 LEAVE NOW outbound with at most 900 t: set off before 09:06, and be across by 09:26.",
    "Cedar #3 WAIT, and expect to cross inbound at 09:26.",
  ]
}

test "a notice is repeated until a report or the operator acknowledges it" {
  var morning = with_alder_loading()
  expect morning.step(1, []).is_empty()
  expect morning.step(2, []) == [
    "UNACKNOWLEDGED: Alder #1 KEEP LOADING up to 1000 t, and expect to cross outbound at 10:00.",
  ]
  expect morning.step(3, []).is_empty()
  answer = each(report("Alder", 3, :loading, 50, 1), Event.command("ack Alder #1"))
  expect morning.step(3, [answer]) == ["Alder acknowledged #1."]
  expect morning.step(9, []).is_empty()
}

test "a skipper who acknowledges withdrawn advice is told what stands" {
  var morning = with_alder_loading()
  _ = morning.step(1, tide_at(1, 0.4))
  expect morning.step(1, [:command("ack Alder 1")]) == [
    "Alder can't acknowledge #1, which doesn't stand. The standing notice is #3 WAIT, and load no "
      + "more: there's no crossing to be had in the next 24 hours.",
  ]
}

test "a mistyped command is answered, and changes nothing" {
  var morning = with_alder_loading()
  expect morning.step(0, [:command(" ")]).is_empty()
  expect morning.step(0, [:command("ack Elm 1")]) == ["There's no barge named Elm."]
  expect morning.step(0, [:command(each("ack Alder", "ack Alder one", "go"))])[0]
    .starts_with("That isn't a command.")
  expect morning.subject.notes.is_awaiting_skipper("Alder")
}

test "setting off counts as acknowledging the advice to leave" {
  var morning = with_alder_loading()
  _ = morning.step(1, [report("Birch", 1, :loaded, 900)])
  expect morning.step(2, [report("Birch", 2, :outside, 0), :command("ack Alder 1")]) == [
    "Alder acknowledged #1.",
    "Birch #3 LEAVE NOW inbound: set off before 09:07, and be across by 09:27.",
  ]
}

test "advice to leave is withdrawn if the clock is set back to before its window" {
  tides = samples.daily_tide()
  var morning = Morning.silent(tides)
  news = tide_at(563, tides.heights[563]) + [report("Alder", 563, :loaded, 1000)]

  // The keeper's clock is nine minutes fast, and the tide is still 10 cm short.
  expect morning.step(572, news)[0].starts_with("Alder #1 LEAVE NOW")
  expect morning.step(563, []).first_items(2) == [
    "Alder #2 WITHDRAWN: #1, as its window has closed. Don't load or set off.",
    "Alder #3 WAIT, and expect to cross outbound at 18:32 with at most 1000 t.",
  ]
}

test "the board shows the tide, each barge's windows, the notices and the plan" {
  var morning = Morning.silent(samples.daily_tide())
  _ = morning.step(
    0,
    tide_at(0, 3.8) + [report("Alder", 0, :loading, 500), report("Birch", 0, :outside, 0)],
  )
  _ = morning.step(0, [:command("ack Alder 1")])
  expect morning.board().lines().first_items(20).join("\n") == """
    Plan at 2027-03-01T09:00:00Z, with times in UTC
    The tide is running 0.200 m below the table.
    WARNING: barge Cedar has no recent report, so it gets no new advice.

    Barge  State     Load    Draft  Windows as it is                   Windows when full
    Alder  loading  500 t  2.000 m  09:00-12:17 17:43-00:17 05:43-...  09:00-11:18 18:42-23:18 06:42-...
    Birch  outside    0 t  1.000 m  09:00-13:21 16:39-01:21 04:39-...  09:00-11:18 18:42-23:18 06:42-...
    Cedar  unknown

    Alder #1 KEEP LOADING up to 1000 t, and expect to cross outbound at 09:30. (acknowledged)
    Birch #2 LEAVE NOW inbound: set off before 09:05, and be across by 09:25. (UNACKNOWLEDGED)

    09:00-09:30  Alder loads up to 1000 t
    09:00-09:25  Birch crosses inbound (booked)
    09:30-10:30  Birch loads up to 1000 t
    09:30-09:55  Alder crosses outbound (booked)
    10:30-11:20  NO BARGE AT THE DREDGER
    10:30-10:55  Birch crosses outbound
    10:55-11:20  Alder crosses inbound
    11:20-11:50  Alder loads up to 494 t
    """
}

test "a shortage is announced once, and again when it has moved by a quarter of an hour" {
  var morning = with_alder_loading()
  var announced = List<Text>()

  // Cedar is too deep to cross, so it's up to Birch to take over from Alder.
  for (minute, birch) in [
    (0, Phase.queued),
    (1, Phase.at_sea),
    (2, Phase.at_sea),
    (3, Phase.queued),
  ] {
    _ = morning.step(minute, [
      report("Birch", minute, birch, 0),
      report("Cedar", minute, :loaded, 1300),
    ])
    _ = morning.board()
    announced.append(morning.subject.take_lines())
  }

  expect announced == [
    "PLAN: the dredger will be without a barge from 11:00 until 11:50.",
    "PLAN: the dredger will be without a barge from 10:00 until 10:50.",
    "PLAN: the dredger will be without a barge from 11:00 until 11:50.",
  ]
}

test "the dredger is without a barge while its only one is overdue in the channel" {
  var morning = Morning.silent(samples.flat_tide(3))
  for (minute, gap) in [(0, "09:00 until 09:20"), (62, "10:02 until 10:20")] {
    _ = morning.step(minute, tide_at(minute, 3) + [report("Alder", minute, :inbound, 0)])
    _ = morning.board()
    expect morning.subject.take_lines() == ["PLAN: the dredger will be without a barge from {gap}."]
  }
}

test "a source's trouble is printed once, and so is its end" {
  var morning = with_alder_loading()
  silence = Event.no_answer(:barge("Birch"), "timed out")
  expect morning.warnings_after(1, [silence]) == ["WARNING: barge Birch: timed out."]
  expect morning.warnings_after(2, [silence]).is_empty()
  expect morning.warnings_after(3, [report("Birch", 3, :queued, 0), tide_at(3, 9)[0]]) == [
    "CLEARED: barge Birch: timed out.",
    "WARNING: gauge bar: its reading is too far above the table to believe.",
  ]
}

test "stale gauges and silent barges are named" {
  var morning = with_alder_loading()
  news: List<Event> = [
    tide_at(11, 3)[0],
    report("Alder", 11, :loading, 180),
    report("Birch", 11, :queued, 0),
  ]
  expect morning.warnings_after(11, news) == [
    "WARNING: gauge quay is stale, so nobody gets new advice.",
    "WARNING: barge Cedar has no recent report, so it gets no new advice.",
  ]
}

test "a barge in the channel is watched, though its advice has ended" {
  var morning = with_alder_loading()
  _ = morning.step(1, [report("Birch", 1, :loaded, 1000)])
  expect morning.warnings_after(2, [report("Birch", 2, :outbound, 1000)]).is_empty()
  expect morning.warnings_after(3, tide_at(3, 2.5) + [report("Cedar", 3, :inbound, 0)]) == [
    "WARNING: barge Birch is in the channel, and may have less than its margin.",
    "WARNING: barge Cedar is in the channel, and is overdue or wasn't told to leave.",
  ]
}

test "a barge that's short of water is warned of, even if its draft sensor reads low" {
  var morning = with_alder_loading()
  full = Report { time: moment(1), state: :outbound, load_t: 1000, draft_m: 1 }
  expect morning.warnings_after(1, tide_at(1, 2) + [Event.answer("Birch", :sound(full))])
    .has("WARNING: barge Birch is in the channel, and may have less than its margin.")
}

test "the end of the tide table is announced a day ahead" {
  var morning = with_alder_loading()
  warning = "WARNING: the tide table ends at 2027-03-05T08:59:00Z."
  expect not morning.warnings_after(3 * 24 * 60 - 1, []).has(warning)
  expect morning.warnings_after(3 * 24 * 60, []).has(warning)
}

// ## A barge that goes silent

// Birch has acknowledged that it's to set off before minute 6, and be across by 26. Cedar has
// acknowledged that it's next, the other way.
fn with_birch_sent() -> Morning {
  var morning = with_alder_loading()
  _ = morning.step(1, [
    report("Alder", 1, :queued, 0),
    report("Birch", 1, :loaded, 900),
    report("Cedar", 1, :outside, 0),
  ])
  expect morning.step(1, [:command("ack Birch 3"), :command("ack Cedar 4")])
    == ["Birch acknowledged #3.", "Cedar acknowledged #4."]
  morning
}

// Returns the first of these minutes in which Cedar, who acknowledges everything, is told to leave.
fn Morning.sends_cedar(edit self, from: Minute, until: Minute) -> Minute? {
  for minute in from..until {
    var lines = @step(minute, tide_at(minute, 3) + [report("Cedar", minute, :outside, 0)])
    lines.append(@step(minute, [:command("ack Cedar {@subject.notes.notices["Cedar"].number}")]))
    if lines.any(line => line.starts_with("Cedar") and line.contains("LEAVE NOW")) { return minute }
  }

  none
}

test "a barge that's told to leave and goes silent keeps the channel until it's reported clear" {
  var morning = with_birch_sent()
  last_heard = each(1, 5, 6)
  _ = morning.step(last_heard, [report("Birch", last_heard, :loaded, 900)])
  if each(false, true) {
    morning.skip_to(7)
    morning.restart()
  }

  expect morning.sends_cedar(7, 80) is none
  lines = morning.step(80, [report("Birch", 80, each(Phase.at_sea, Phase.queued), 0)])
  expect lines[0].ends_with("LEAVE NOW inbound: set off before 10:25, and be across by 10:45.")
}

test "a barge that was reported across, or to have stayed, holds nobody up by going silent" {
  var morning = with_birch_sent()
  (minute, state) = each((4, Phase.at_sea), (22, Phase.at_sea), (7, Phase.loaded))
  _ = morning.step(minute, [report("Birch", minute, state, 900)])
  expect morning.sends_cedar(minute, 80) == 26
}

test "an old report that's served again doesn't account for a barge" {
  var morning = with_birch_sent()
  _ = morning.step(25, [report("Birch", 2, :loaded, 900)])
  expect morning.sends_cedar(25, 80) is none
}

test "a silent barge gives up the channel once it's out of the site file and its time is over" {
  var morning = with_birch_sent()
  morning.harbour = Site { ..morning.harbour, barges: [samples.barge("Cedar")] }
  morning.skip_to(7)
  morning.restart()
  expect morning.sends_cedar(7, 80) == 26
}

test "the operator is told which silent barge is keeping the channel" {
  var morning = with_birch_sent()
  warning = "barge Birch was told to leave, and isn't known to be clear, so nobody else is sent."
  expect not morning.warnings_after(25, []).has("WARNING: {warning}")
  expect morning.warnings_after(26, []) == ["WARNING: {warning}"]
  expect morning.warnings_after(27, [report("Birch", 27, :at_sea, 0)]).has("CLEARED: {warning}")
}

// ## A barge whose clock is fast

test "a barge that's in the channel keeps others out, even if its report is dated in the future" {
  var morning = with_alder_loading()
  lines = morning.step(1, [report("Alder", 1, :queued, 0), report("Birch", 3, :outbound, 900)])
  expect lines.has("WARNING: barge Birch: its report is dated in the future.")
  expect morning.sends_cedar(1, 30) is none

  // It takes a report that can be believed to free the channel.
  _ = morning.step(30, [report("Birch", 32, :at_sea, 0)])
  expect morning.sends_cedar(30, 31) is none
  _ = morning.step(31, [report("Birch", 31, :at_sea, 0)])
  expect morning.subject.notes.advice_for("Cedar")?.action == :leave_now
}

test "a report that's dated in the future acknowledges nothing, and keeps no later news out" {
  var morning = with_birch_sent()
  _ = morning.step(6, [])
  _ = morning.step(7, [report("Birch", 9, :outbound, 900, 5)])
  expect morning.subject.notes.is_awaiting_skipper("Birch")
  expect morning.step(8, [report("Birch", 8, :outbound, 900, 5)]).has("Birch acknowledged #5.")
}

// ## A barge whose answer is faulty

fn birch_outbound(minute: Minute?) -> Event {
  time = minute.map(at => moment(at))
  :answer("Birch", :faulty(Fragment { state: :outbound, time }, "its draft is null"))
}

test "a faulty answer from the channel counts as of its own time, or else the present" {
  var morning = with_alder_loading()
  (dated, counted): (Minute?, Minute) = each((some(3), 3), (some(6), 6), (some(7), 5), (none, 5))
  expect morning.step(5, [birch_outbound(dated)]).has("WARNING: barge Birch: its draft is null.")
  for (minute, state) in [(counted - 1, Phase.outbound), (counted, Phase.at_sea)] {
    _ = morning.step(6, [report("Birch", minute, :at_sea, 0)])
    expect morning.subject.known.fleet.sightings["Birch"].report.state == state
  }
}

test "a faulty answer that's older than a report of the same state is only warned of" {
  var morning = with_alder_loading()
  _ = morning.step(5, [report("Birch", 5, :outbound, 0)])
  before = morning.subject.record()
  expect morning.warnings_after(6, [birch_outbound(4)])
    == ["WARNING: barge Birch: its draft is null."]
  expect morning.subject.record() == before
}

test "a barge whose answer has no load or draft is watched by those that it last reported" {
  var morning = with_birch_sent()
  expect morning.warnings_after(2, tide_at(2, 2.3) + [birch_outbound(2)])
    .has("WARNING: barge Birch is in the channel, and may have less than its margin.")
}

// ## A gauge that sticks

fn small_morning(tides: Table) -> Morning {
  Morning.silent(tides, samples.harbour_of(["Alder", "Birch"]))
}

const stuck = "gauge bar is stuck, so nobody gets new advice."

// The gauge has read 3 m on each minute, while the table fell from there by a centimetre a minute.
fn with_bar_stuck() -> Morning {
  var morning = small_morning(samples.sloping_tide(3, -0.01))
  for minute in 0..=16 {
    expect morning.step(minute, [bar_at(minute, 3)]).has("WARNING: {stuck}") == (minute == 16)
    expect morning.subject.known.gauges.correction() == 0
  }

  morning
}

test "a gauge that sticks on the ebb adds no water, and stops advice until it moves" {
  var morning = with_bar_stuck()
  for minute in 17..90 {
    _ = morning.step(minute, [bar_at(minute, 3), report("Alder", minute, :queued, 0)])
  }

  news = [bar_at(90, 3), report("Alder", 90, :loaded, 1000)]
  expect morning.step(90, news).is_empty()
  morning.restart()
  expect morning.step(90, news).has("WARNING: {stuck}") and morning.subject.notes.notices.is_empty()

  expect morning.step(91, [bar_at(91, 2.09)]).has("CLEARED: {stuck}")
  expect morning.subject.known.gauges.correction() == 0
    and morning.subject.notes.notices["Alder"].content == :no_window
}

test "a gauge that sticks on the flood still takes water away" {
  var morning = small_morning(samples.sloping_tide(2, 0.01))
  for minute in 0..=20 {
    expect morning.step(minute, [bar_at(minute, 2)]).has("WARNING: {stuck}") == (minute == 16)
    expect morning.subject.known.gauges.correction() == Metres.units(-10 * minute)
  }
}

test "on a flat table, a gauge that reads the same all day is never stuck" {
  var morning = small_morning(samples.flat_tide(3))
  for minute in 0..24 * 60 {
    expect not morning.step(minute, [bar_at(minute, 3)]).any(line => line.contains("gauge"))
  }
}

test "a restart forgets neither where a gauge's run began, nor its difference from the table" {
  var morning = small_morning(samples.sloping_tide(3, -0.01))
  for minute in [0, 8, 15, 16] {
    morning.skip_to(minute)
    morning.restart()
    expect morning.step(minute, [bar_at(minute, 3)]).has("WARNING: {stuck}") == (minute == 16)
    expect morning.subject.known.gauges.correction() == 0
  }
}

test "another level that's refused or out of order doesn't free a stuck gauge" {
  var morning = with_bar_stuck()
  morning.skip_to(17)
  if each(false, true) { morning.restart() }
  _ = morning.step(17, [each(bar_at(17, 9), bar_at(19, 2.81), bar_at(15, 2.85))])
  expect morning.subject.known.gauges.is_stuck("bar")
}

test "a gauge stays stuck when the table comes back to where it was" {
  tides = samples.daily_tide()
  var morning = small_morning(tides)
  for minute in [660, 720, 780] {
    _ = morning.step(minute, [bar_at(minute, tides.heights[660])])
  }

  _ = morning.step(780, [report("Alder", 780, :outside, 0)])
  expect morning.subject.known.gauges.is_stuck("bar") and morning.subject.notes.notices.is_empty()
}

test "a repeat that's too high to believe still shows that its gauge is stuck" {
  var morning = small_morning(samples.sloping_tide(3, -0.01))
  for minute in 0..=16 {
    expect morning.step(minute, [bar_at(minute, 3.9)]).has("WARNING: {stuck}") == (minute == 16)
  }
}

test "a stuck gauge counts for nothing once it's out of the site file" {
  var morning = with_bar_stuck()
  morning.harbour = Site { ..morning.harbour, gauges: [samples.harbour().gauges[1]] }
  morning.skip_to(17)
  morning.restart()
  lines = morning.step(17, [tide_at(17, 2.93)[1], report("Alder", 17, :outside, 0)])
  expect lines[0].starts_with("Alder #1 LEAVE NOW")
    and morning.subject.known.gauges.correction() == 0.1
}

// ## A barge that's told to leave while it's loading

// There's water for 824 t, which the dredger would pass in 91 seconds.
fn with_alder_at_its_limit() -> Morning {
  var morning = small_morning(samples.flat_tide(2.15))
  news = [bar_at(0, 2.15), report("Alder", 0, :loading, 799), report("Birch", 0, :at_sea, 0)]
  expect morning.step(0, news) == [
    "Alder #1 LEAVE NOW outbound with at most 799 t: set off before 09:05, and be across by 09:25.",
  ]
  morning
}

test "a skipper who acknowledges LEAVE NOW is taken to have stopped loading at its limit" {
  var morning = with_alder_at_its_limit()
  _ = morning.step(0, [:command("ack Alder 1")])
  for minute in 1..5 { expect morning.step(minute, []).is_empty() }
  expect morning.step(5, [])[0].contains("WITHDRAWN: #1, as the time to set off has passed")
}

test "loading is taken to go on while LEAVE NOW is unacknowledged" {
  var morning = with_alder_at_its_limit()
  expect morning.step(2, [])[0].contains("WITHDRAWN: #1, as its window has closed")
}

test "a load over the limit, or a deep draft, counts whatever was acknowledged" {
  var morning = with_alder_at_its_limit()
  _ = morning.step(0, [:command("ack Alder 1")])
  (load_t, draft_mm, withdrawn_at) = each((830, 2660, 2), (800, 2600, 4), (799, 2650, 2))
  draft_m = Metres.units(draft_mm)
  latest = Report { time: moment(2), state: :loading, load_t, draft_m }
  for minute in 2..=withdrawn_at {
    lines = morning.step(minute, [:answer("Alder", :sound(latest))])
    expect lines.any(line => line.contains("#1, as its window has closed"))
      == (minute == withdrawn_at)
  }
}

// ## Declaring a barge clear

// Returns what's printed for these events. Birch is outside, and acknowledges everything.
fn Morning.beside_birch(edit self, minute: Minute, events: [Event]) -> List<Text> {
  var lines = @step(minute, events + [bar_at(minute, 3), report("Birch", minute, :outside, 0)])
  while @subject.notes.is_awaiting_skipper("Birch") {
    lines.append(@step(minute, [:command("ack Birch {@subject.notes.notices["Birch"].number}")]))
  }

  lines
}

fn Morning.is_birch_sent(self) -> Bool { @subject.notes.advice_for("Birch")?.action == :leave_now }

const declared = "Alder is declared clear of the channel."

// Alder was told at minute 0 to be across by 25, and hasn't been heard since.
fn with_alder_silent(until: Minute) -> Morning {
  var morning = small_morning(samples.flat_tide(3))
  expect morning.beside_birch(0, [report("Alder", 0, :loaded, 1000)])[0].ends_with("by 09:25.")
  for minute in 1..=until { _ = morning.beside_birch(minute, []) }
  morning
}

test "a silent barge that's declared clear keeps nobody out, even after a restart" {
  var morning = with_alder_silent(30)
  lines = morning.beside_birch(30, [:command("clear Alder")])
  expect lines[0] == declared and morning.is_birch_sent()
  expect lines.any(line => line.starts_with("CLEARED: barge Alder was told to leave"))
  expect morning.subject.notes.is_awaiting_skipper("Alder")

  morning.skip_to(31)
  morning.restart()
  _ = morning.beside_birch(31, [
    :command("ack Alder {morning.subject.notes.notices["Alder"].number}"),
  ])
  expect morning.is_birch_sent() and morning.subject.notes.advice_for("Alder") is none
  expect morning.subject.bulletin.warned_of
    == ["barge Alder has no recent report, so it gets no new advice"]
}

test "a declaration that's refused says why, and changes nothing" {
  (minute, name, reply) = each(
    (10, "Alder", "Alder can't be declared clear: its latest report is fresh."),
    (20, "Alder", "Alder can't be declared clear: its time to be across hasn't come."),
    (24, "Alder", "Alder can't be declared clear: its time to be across hasn't come."),
    (20, "Birch", "Birch can't be declared clear: it isn't keeping anyone out of the channel."),
    (30, "Elm", "There's no barge named Elm."),
    (
      30,
      "",
      `That isn't a command. Type "ack BARGE NUMBER", "clear BARGE", "close FROM UNTIL REASON", "open NUMBER", "extend BARGE MINUTES" or "plan".`,
    ),
  )
  var morning = with_alder_silent(minute)
  before = morning.subject.record()
  expect morning.step(minute, [:command("clear {name}")]) == [reply]
    and morning.subject.record() == before
}

test "a barge can be declared clear as soon as its time has come, and only once" {
  var morning = with_alder_silent(24)
  lines = morning.step(25, [:command("clear Alder"), :command("clear Alder")])
  expect lines[0] == declared and lines[1].ends_with("it isn't keeping anyone out of the channel.")
}

test "a barge that's declared clear stays so through repeats of its report, until there's news" {
  var morning = small_morning(samples.flat_tide(3))
  faulty = Fragment { state: :outbound, time: moment(0) }
  repeat =
    each(report("Alder", 0, :outbound, 1000), Event.answer("Alder", :faulty(faulty, "no draft")))
  for minute in 0..30 {
    _ = morning.beside_birch(minute, [repeat])
    if minute == 5 {
      expect morning.step(5, [:command("clear Alder")])[0].ends_with("is fresh.")
    }
  }

  expect morning.beside_birch(30, [:command("clear Alder")])[0] == declared
  expect morning.is_birch_sent()
    and not morning.subject.bulletin.warned_of.any(line => line.contains("channel"))
  if each(false, true) { morning.restart() }
  _ = morning.beside_birch(31, [repeat])
  expect morning.is_birch_sent()

  (dated, state) = each((31, Phase.outbound), (1, Phase.outbound), (0, Phase.inbound))
  lines = morning.beside_birch(31, [report("Alder", dated, state, 1000)])
  expect lines[0].contains("as another barge is in the channel") and not morning.is_birch_sent()
}

test "declaring one barge clear frees nothing that another holds" {
  var morning = with_birch_sent()
  _ = morning.step(2, [report("Alder", 2, :inbound, 0)])
  (first, second) = each(("Alder", "Birch"), ("Birch", "Alder"))
  expect morning.step(30, [:command("clear {first}")])[0].contains("is declared clear")
  expect morning.sends_cedar(30, 65) is none
  _ = morning.step(65, [:command("clear {second}")])
  expect morning.subject.notes.advice_for("Cedar")?.action == :leave_now
}
