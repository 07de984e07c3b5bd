import ./events { Event }
import ./mornings { Morning, departure, moment, outbound_at, report, tide_at }
import ./samples
import ./scenes { sends_cedar, with_alder_loading, with_birch_sent }
import ./units { Minute }

fn report_at(minute: Minute, state: Phase, acknowledged: Int? = none) -> Report {
  samples.report(units.moment_of(minute), state, 400, acknowledged)
}

fn Fleet.hear(edit self, report: Report) -> Intake {
  @record("Alder", :sound(report), units.moment_of(100))
}

test "a barge's phase is timed from the first report of it" {
  var fleet = Fleet.new()
  for report in [report_at(80, :loaded), report_at(90, :outbound), report_at(95, :outbound)] {
    _ = fleet.hear(report)
  }

  expect fleet.sightings["Alder"]
    == Sighting { report: report_at(95, :outbound), since: units.moment_of(90) }
}

test "a report that's out of order or from the future changes nothing" {
  var fleet = Fleet.new()
  _ = fleet.hear(report_at(90, :outbound))
  expect fleet.hear(report_at(89, :loaded, 7)) == Intake { fate: :older }
  expect fleet.hear(report_at(102, :at_sea)) == Intake { fate: :ahead }
  expect fleet.sightings["Alder"].report.state == :outbound
}

test "an acknowledgement that each report repeats is passed on once" {
  var fleet = Fleet.new()
  expect fleet.hear(report_at(90, :loaded, 7)).acknowledged == 7
  expect fleet.hear(report_at(91, :loaded, 7)).acknowledged is none
  expect fleet.hear(report_at(92, :loaded, 9)).acknowledged == 9
}

test "loading is taken to go on after a report, until the barge is full" {
  (barge, harbour) = (samples.barge("Alder"), samples.harbour())
  expect report_at(0, :loading).load_at(units.moment_of(6), barge, harbour) == 500
  expect report_at(0, :loading).load_at(units.moment_of(600), barge, harbour) == 1000
  expect report_at(0, :loaded).load_at(units.moment_of(6), barge, harbour) == 400
}

test "the draft is the deeper of what's measured and what the load explains" {
  barge = samples.barge("Alder")
  deep = Report { ..report_at(0, :loading), draft_m: 2 }
  expect deep.draft_with(500, barge) == 2.2 and deep.tonnes_below(2.2, barge) == 499
  shallow = Report { ..report_at(0, :loading), draft_m: 0 }
  expect shallow.draft_with(500, barge) == 2 and shallow.tonnes_below(2, barge) == 499
}

// ## A barge whose clock is fast

test "a barge that's in the channel keeps others out, even if its report is dated in the future" {
  var morning = with_alder_loading()
  lines = morning.step(1, [report("Alder", 1, :queued, 0), report("Birch", 3, :outbound, 900)])
  expect lines.has("WARNING: barge Birch: its report is dated in the future.")
  expect sends_cedar(edit morning, 1, 30) is none

  // It takes a report that can be believed to free the channel.
  _ = morning.step(30, [report("Birch", 32, :at_sea, 0)])
  expect sends_cedar(edit morning, 30, 31) is none
  _ = morning.step(31, [report("Birch", 31, :at_sea, 0)])
  expect morning.subject.notes.advice_for("Cedar")?.action == :leave_now
}

test "a report that's dated in the future acknowledges nothing, and keeps no later news out" {
  var morning = with_birch_sent()
  _ = morning.step(6, [])
  _ = morning.step(7, [report("Birch", 9, :outbound, 900, 5)])
  expect morning.subject.notes.is_awaiting_skipper("Birch")
  expect morning.step(8, [report("Birch", 8, :outbound, 900, 5)]).has("Birch acknowledged #5.")
}

// ## A barge whose answer is faulty

fn birch_outbound(minute: Minute?) -> Event {
  time = minute.map(at => moment(at))
  :answer("Birch", :faulty(Fragment { state: :outbound, time }, "its draft is null"))
}

test "a faulty answer from the channel counts as of its own time, or else the present" {
  var morning = with_alder_loading()
  (dated, counted): (Minute?, Minute) = each((some(3), 3), (some(6), 6), (some(7), 5), (none, 5))
  expect morning.step(5, [birch_outbound(dated)]).has("WARNING: barge Birch: its draft is null.")
  for (minute, state) in [(counted - 1, Phase.outbound), (counted, Phase.at_sea)] {
    _ = morning.step(6, [report("Birch", minute, :at_sea, 0)])
    expect morning.subject.known.fleet.sightings["Birch"].report.state == state
  }
}

test "a faulty answer that's older than a report of the same state is only warned of" {
  var morning = with_alder_loading()
  _ = morning.step(5, [report("Birch", 5, :outbound, 0)])
  before = morning.subject.record()
  expect morning.warnings_after(6, [birch_outbound(4)])
    == ["WARNING: barge Birch: its draft is null."]
  expect morning.subject.record() == before
}

test "a barge whose answer has no load or draft is watched by those that it last reported" {
  var morning = with_birch_sent()
  expect morning.warnings_after(2, tide_at(2, 2.3) + [birch_outbound(2)])
    .has("WARNING: barge Birch is in the channel, and may have less than its margin.")
}

// ## A barge whose clock goes back

// Returns what's printed when B answers, with its clock five minutes back.
fn Morning.hear_backdated(edit self, state: Phase, is_faulty: Bool = false) -> List<Text> {
  time = @now() - 5m
  answer: Event = if is_faulty {
    :answer("B", :faulty(Fragment { state, time }, "its draft is null"))
  } else {
    :answer("B", :sound(Report { time, state, load_t: 0, draft_m: 1 }))
  }

  @hear(answer) + @poll()
}

// It's 09:00:30, and B was last reported in that state at 09:00.
fn with_b_last(state: Phase) -> Morning {
  var morning = Morning()
  _ = morning.report("B", state)
  morning.silence("B")
  morning.pass(30)
  morning
}

const set_back = "barge B: its clock has gone back, as its answer is dated before its last report."

test "a barge that enters the channel with its clock set back is warned of, and keeps others out" {
  var morning = with_b_last(:at_sea)
  is_faulty = each(false, true)
  expect morning.hear_backdated(:inbound, is_faulty).has("WARNING: {set_back}")
  expect morning.board().contains("B      inbound")
  _ = morning.subject.take_lines()

  morning.pass(30)
  expect morning.hear_backdated(:inbound, is_faulty).is_empty()
  expect morning.report("A", :loaded) == [outbound_at("A #1", "09:20")]
  var lines = List<Text>()
  for _ in 0..27 {
    morning.pass(30)
    lines.append(morning.hear_backdated(:inbound, is_faulty))
  }

  expect lines == ["CLEARED: {set_back}"]
  morning.pass(30)
  expect morning.hear_backdated(:queued).has(departure("A #2", "09:20", "09:40"))
}

test "any other earlier-dated answer is ignored" {
  (known, answered) = each(
    (Phase.inbound, Phase.inbound),
    (Phase.inbound, Phase.queued),
    (Phase.at_sea, Phase.outside),
  )
  var morning = with_b_last(known)
  before = morning.subject.record().fleet.sightings["B"]
  expect morning.hear_backdated(answered).is_empty()
  expect morning.subject.record().fleet.sightings["B"] == before
}

test "a barge that was declared clear is only put back by an earlier answer of the other direction" {
  var morning = with_b_last(:outbound)
  _ = morning.wait_until("09:11")
  expect morning.enter("clear B")[0] == "B is declared clear of the channel."
  state = each(Phase.outbound, Phase.inbound)
  _ = morning.hear(:answer("B", :sound(Report {
    time: morning.now() - 1h,
    state,
    load_t: 0,
    draft_m: 1,
  })))

  expect morning.report("A", :loaded)[0].contains("LEAVE NOW") == (state == :outbound)
}
