// Who the keeper takes to be in the channel, and for how long, from 09:00 on 2027-03-01.
import ./events { Event }
import ./fleet { Fragment, Phase, Report }
import ./mornings { Morning, departure, inbound_at, outbound_at }
import ./samples

// ## A barge whose clock goes back

// Returns what's printed when B answers, with its clock five minutes back.
fn Morning.hear_backdated(edit self, state: Phase, is_faulty: Bool = false) -> List<Text> {
  time = @now() - 5m
  answer: Event = if is_faulty {
    :answer("B", :faulty(Fragment { state, time }, "its draft is null"))
  } else {
    :answer("B", :sound(Report { time, state, load_t: 0, draft_m: 1 }))
  }

  @hear(answer) + @poll()
}

// It's 09:00:30, and B was last reported in that state at 09:00.
fn with_b_last(state: Phase) -> Morning {
  var morning = Morning()
  _ = morning.report("B", state)
  morning.silence("B")
  morning.pass(30)
  morning
}

const set_back = "barge B: its clock has gone back, as its answer is dated before its last report."

test "a barge that enters the channel with its clock set back is warned of, and keeps others out" {
  var morning = with_b_last(:at_sea)
  is_faulty = each(false, true)
  expect morning.hear_backdated(:inbound, is_faulty).has("WARNING: {set_back}")
  expect morning.board().contains("B      inbound")
  _ = morning.subject.take_lines()

  morning.pass(30)
  expect morning.hear_backdated(:inbound, is_faulty).is_empty()
  expect morning.report("A", :loaded) == [outbound_at("A #1", "09:20")]
  var lines = List<Text>()
  for _ in 0..27 {
    morning.pass(30)
    lines.append(morning.hear_backdated(:inbound, is_faulty))
  }

  expect lines == ["CLEARED: {set_back}"]
  morning.pass(30)
  expect morning.hear_backdated(:queued).has(departure("A #2", "09:20", "09:40"))
}

test "any other earlier-dated answer is ignored" {
  (known, answered) = each(
    (Phase.inbound, Phase.inbound),
    (Phase.inbound, Phase.queued),
    (Phase.at_sea, Phase.outside),
  )
  var morning = with_b_last(known)
  before = morning.subject.record().fleet.sightings["B"]
  expect morning.hear_backdated(answered).is_empty()
  expect morning.subject.record().fleet.sightings["B"] == before
}

test "a barge that was declared clear is only put back by an earlier answer of the other direction" {
  var morning = with_b_last(:outbound)
  _ = morning.wait_until("09:11")
  expect morning.enter("clear B")[0] == "B is declared clear of the channel."
  state = each(Phase.outbound, Phase.inbound)
  _ = morning.hear(:answer("B", :sound(Report {
    time: morning.now() - 1h,
    state,
    load_t: 0,
    draft_m: 1,
  })))

  expect morning.report("A", :loaded)[0].contains("LEAVE NOW") == (state == :outbound)
}

// ## A barge that's on time

// A was told to be across by 09:25, and has reported `outbound` since 09:00:50. The ebb
// means that a full barge has to be across before 10:00.
fn with_a_under_way() -> Morning {
  var morning = Morning(samples.ebb_from(10), ["A", "B", "C"])
  for name in ["A", "B"] { morning.states[name] = :loaded }
  expect morning.report("C", :outside) == [
    departure("A #1", "09:05", "09:25"),
    outbound_at("B #2", "09:25"),
    inbound_at("C #3", "09:50"),
  ]
  morning.pass(50)
  expect morning.report("A", :outbound).is_empty()
  morning
}

test "a barge that's across in time costs the next one nothing" {
  var morning = with_a_under_way()
  expect morning.wait_until("09:20").is_empty()
  morning.pass(20)
  expect morning.report("A", :at_sea).is_empty() and morning.wait_until("09:24").is_empty()
  expect morning.wait_until("09:25") == [departure("B #4", "09:30", "09:50")]
}

test "a barge that's still in the channel keeps others out from its time to be across" {
  var morning = with_a_under_way()
  expect morning.wait_until("09:24").is_empty()
  lines = morning.wait_until("09:25")
  expect lines[0]
    == "B #4 WITHDRAWN: #2, as another barge is in the channel. Don't load or set off."
  expect not (lines + morning.wait_until("09:30")).any(line => line.contains("LEAVE NOW"))
}

test "a barge that's on time is only warned of for what lies within its time" {
  var morning = with_a_under_way()
  _ = morning.enter("close 09:25 12:00 tanker")
  expect not morning.wait_until("09:24").any(line => line.contains("barge A"))
  expect morning.wait_until("09:25").has("WARNING: barge A may be in the channel during closure 1.")
}

test "a barge that sets off late, or the other way, gets one passage after another" {
  var morning = Morning()
  _ = morning.report("A", :loaded)
  expect morning.report("B", :loaded) == [outbound_at("B #2", "09:25")]
  (seen_at, state, withdrawn_at) =
    each(("09:06", Phase.outbound, "09:06"), ("09:01", Phase.inbound, "09:21"))
  _ = morning.wait_until(seen_at)
  lines = morning.report("A", state) + morning.wait_until(withdrawn_at)
  expect lines.any(line => line.contains("#2, as another barge is in the channel"))
}

// ## A barge that's overdue

test "an overdue barge keeps the channel for another passage" {
  barge = samples.barge("Alder")
  report = samples.report(units.moment_of(90), :outbound, 400)
  crossing = Sighting { report, since: report.time }
  expect passages_so_far(crossing, barge, units.moment_of(109)) == Span { start: 90, end: 110 }
  expect passages_so_far(crossing, barge, units.moment_of(110)) == Span { start: 90, end: 130 }
}

test "lapsed advice is put down to a barge that's under way, but not to one that's only silent" {
  var morning = Morning()
  _ = morning.report("A", :loaded)
  expect morning.report("B", :loaded) == [outbound_at("B #2", "09:25")]
  morning.silence("A")
  morning.minute += 30
  is_under_way = each(false, true)
  if is_under_way { morning.hear_report("A", :outbound, 1000) }
  reason = if is_under_way { "another barge is in the channel" } else { "the time to set off" }
  expect morning.revise().any(line => line.contains("#2, as {reason}"))
}
