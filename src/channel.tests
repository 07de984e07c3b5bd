// Who the keeper takes to be in the channel, and for how long, from 09:00 on 2027-03-01.
import ./fleet { Phase }
import ./mornings { Morning, departure, inbound_at, outbound_at, report }
import ./samples
import ./scenes { sends_cedar, with_birch_sent }

// ## A barge that's on time

// A was told to be across by 09:25, and has reported `outbound` since 09:00:50. The ebb
// means that a full barge has to be across before 10:00.
fn with_a_under_way() -> Morning {
  var morning = Morning(samples.ebb_from(10), ["A", "B", "C"])
  for name in ["A", "B"] { morning.states[name] = :loaded }
  expect morning.report("C", :outside) == [
    departure("A #1", "09:05", "09:25"),
    outbound_at("B #2", "09:25"),
    inbound_at("C #3", "09:50"),
  ]
  morning.pass(50)
  expect morning.report("A", :outbound).is_empty()
  morning
}

test "a barge that's across in time costs the next one nothing" {
  var morning = with_a_under_way()
  expect morning.wait_until("09:20").is_empty()
  morning.pass(20)
  expect morning.report("A", :at_sea).is_empty() and morning.wait_until("09:24").is_empty()
  expect morning.wait_until("09:25") == [departure("B #4", "09:30", "09:50")]
}

test "a barge that's still in the channel keeps others out from its time to be across" {
  var morning = with_a_under_way()
  expect morning.wait_until("09:24").is_empty()
  lines = morning.wait_until("09:25")
  expect lines[0]
    == "B #4 WITHDRAWN: #2, as another barge is in the channel. Don't load or set off."
  expect not (lines + morning.wait_until("09:30")).any(line => line.contains("LEAVE NOW"))
}

test "a barge that's on time is only warned of for what lies within its time" {
  var morning = with_a_under_way()
  _ = morning.enter("close 09:25 12:00 tanker")
  expect not morning.wait_until("09:24").any(line => line.contains("barge A"))
  expect morning.wait_until("09:25").has("WARNING: barge A may be in the channel during closure 1.")
}

test "a barge that sets off late, or the other way, gets one passage after another" {
  var morning = Morning()
  _ = morning.report("A", :loaded)
  expect morning.report("B", :loaded) == [outbound_at("B #2", "09:25")]
  (seen_at, state, withdrawn_at) =
    each(("09:06", Phase.outbound, "09:06"), ("09:01", Phase.inbound, "09:21"))
  _ = morning.wait_until(seen_at)
  lines = morning.report("A", state) + morning.wait_until(withdrawn_at)
  expect lines.any(line => line.contains("#2, as another barge is in the channel"))
}

// ## A barge that's overdue

test "an overdue barge keeps the channel for another passage" {
  barge = samples.barge("Alder")
  report = samples.report(units.moment_of(90), :outbound, 400)
  crossing = Sighting { report, since: report.time }
  expect passages_so_far(crossing, barge, units.moment_of(109)) == Span { start: 90, end: 110 }
  expect passages_so_far(crossing, barge, units.moment_of(110)) == Span { start: 90, end: 130 }
}

test "lapsed advice is put down to a barge that's under way, but not to one that's only silent" {
  var morning = Morning()
  _ = morning.report("A", :loaded)
  expect morning.report("B", :loaded) == [outbound_at("B #2", "09:25")]
  morning.silence("A")
  morning.minute += 30
  is_under_way = each(false, true)
  if is_under_way { morning.hear_report("A", :outbound, 1000) }
  reason = if is_under_way { "another barge is in the channel" } else { "the time to set off" }
  expect morning.revise().any(line => line.contains("#2, as {reason}"))
}

// ## A barge that goes silent

test "a barge that's told to leave and goes silent keeps the channel until it's reported clear" {
  var morning = with_birch_sent()
  last_heard = each(1, 5, 6)
  _ = morning.step(last_heard, [report("Birch", last_heard, :loaded, 900)])
  if each(false, true) {
    morning.skip_to(7)
    morning.restart()
  }

  expect sends_cedar(edit morning, 7, 80) is none
  lines = morning.step(80, [report("Birch", 80, each(Phase.at_sea, Phase.queued), 0)])
  expect lines[0].ends_with("LEAVE NOW inbound: set off before 10:25, and be across by 10:45.")
}

test "a barge that was reported across, or to have stayed, holds nobody up by going silent" {
  var morning = with_birch_sent()
  (minute, state) = each((4, Phase.at_sea), (22, Phase.at_sea), (7, Phase.loaded))
  _ = morning.step(minute, [report("Birch", minute, state, 900)])
  expect sends_cedar(edit morning, minute, 80) == 26
}

test "an old report that's served again doesn't account for a barge" {
  var morning = with_birch_sent()
  _ = morning.step(25, [report("Birch", 2, :loaded, 900)])
  expect sends_cedar(edit morning, 25, 80) is none
}

test "a silent barge gives up the channel once it's out of the site file and its time is over" {
  var morning = with_birch_sent()
  morning.harbour = site.Site { ..morning.harbour, barges: [samples.barge("Cedar")] }
  morning.skip_to(7)
  morning.restart()
  expect sends_cedar(edit morning, 7, 80) == 26
}

test "the operator is told which silent barge is keeping the channel" {
  var morning = with_birch_sent()
  warning = "barge Birch was told to leave, and isn't known to be clear, so nobody else is sent."
  expect not morning.warnings_after(25, []).has("WARNING: {warning}")
  expect morning.warnings_after(26, []) == ["WARNING: {warning}"]
  expect morning.warnings_after(27, [report("Birch", 27, :at_sea, 0)]).has("CLEARED: {warning}")
}
