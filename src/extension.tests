// Types `extend`, from 09:00 on 2027-03-01, and reads what the keeper prints.
import ./fleet { Phase }
import ./gauges { Reading }
import ./mornings { Morning, departure, inbound_at, outbound_at, withdrawal }
import ./samples
import ./tide { Table }

// It's 09:03, and A has acknowledged #1.
fn with_a_sent(tides: Table = samples.flat_tide(3)) -> Morning {
  var morning = Morning(tides, ["A", "B", "C", "D"])
  expect morning.report("A", :loaded) == [departure("A #1", "09:05", "09:25")]
  expect morning.wait_until("09:03").is_empty()
  morning
}

fn with_a_extended() -> Morning {
  var morning = with_a_sent()
  expect morning.enter("extend A 10") == [departure("A #2", "09:15", "09:35")]
  morning
}

// ## More time

test "a barge that's given more time crosses in it, with no withdrawal or warning" {
  var morning = with_a_extended()
  board = morning.board()
  expect board.contains(departure("A #2", "09:15", "09:35")) and not board.contains("#1")
  expect board.contains("09:00-09:35  A crosses outbound (booked)")
  _ = morning.subject.take_lines()

  expect morning.wait_until("09:12").is_empty() and morning.report("A", :outbound).is_empty()
  expect morning.wait_until("09:32").is_empty() and morning.report("A", :at_sea).is_empty()
  expect morning.wait_until("10:00").is_empty()
}

test "an extension lapses at its own time" {
  var morning = with_a_extended()
  expect morning.wait_until("09:14").is_empty()
  expect morning.wait_until("09:15")[0]
    == "A #3 WITHDRAWN: #2, as the time to set off has passed. Don't load or set off."
}

test "an extension can be extended, from the times that it gave" {
  var morning = Morning()
  _ = morning.report("A", :outside)
  _ = morning.wait_until("09:01")
  expect morning.enter("extend A 1")
    == ["A #2 LEAVE NOW inbound: set off before 09:06, and be across by 09:26."]
  expect morning.wait_until("09:05").is_empty()
  expect morning.enter("extend A 30")
    == ["A #3 LEAVE NOW inbound: set off before 09:36, and be across by 09:56."]
}

test "an extension is repeated until it's acknowledged, by its own number" {
  var morning = with_a_sent()
  _ = morning.hear(:command("extend A 10"))
  morning.minute += 1
  expect morning.revise().is_empty()
  morning.minute += 1
  expect morning.revise() == ["UNACKNOWLEDGED: {departure("A #2", "09:15", "09:35")}"]
  expect morning.hear(:command("ack A 1"))[0].starts_with("A can't acknowledge #1")
  expect morning.hear(:command("ack A 2")) == ["A acknowledged #2."]
}

test "the next barge is booked behind an extension, even after a restart" {
  var morning = with_a_extended()
  _ = morning.wait_until("09:04")
  expect morning.report("B", :outside) == [inbound_at("B #3", "09:35")]
  morning.states["A"] = :queued
  morning.restart()
  expect morning.poll()[2..] == [inbound_at("B #6", "09:35")]
}

test "a barge that goes silent on an extension is overdue at the new time, and not before" {
  var morning = with_a_extended()
  _ = morning.report("B", :outside)
  morning.silence("A")
  expect morning.wait_until("09:34")
    .all(line => not line.contains("B #") and not line.contains("told"))
  expect morning.enter("clear A")[0].ends_with("its time to be across hasn't come.")
  expect morning.wait_until("09:35").has(inbound_at("B #6", "10:10"))
}

test "a closure that overlaps only the added time withdraws an extension" {
  var morning = with_a_extended()
  expect morning.enter("close 09:34 10:00 tanker")[1] == withdrawal("A #3", 2)
}

// ## Refusals

fn Morning.check_refused(edit self, minutes: Str, reason: Str, name: Str = "A") {
  before = @subject.record()
  expect @hear(:command("extend {name} {minutes}"))
    == ["{name} can't be given more time: {reason}."]
  expect @subject.record() == before
}

const none_stands = "no LEAVE NOW stands for it"
const shallow = "it wouldn't have enough water"
const taken = "another barge has the channel for some of that time"

test "a mistyped extension changes nothing, and uses no number" {
  var morning = with_a_sent()
  for minutes in ["0", "31", "2.5", "ten", "-5", "1e1", "99999999999999999999"] {
    morning.check_refused(minutes, "MINUTES must be a whole number from 1 to 30")
  }

  morning.check_refused("5", none_stands, "B")
  expect morning.enter("extend Z 5") == ["There's no barge named Z."]
  for command in ["extend", "extend A", "extend A 5 please"] {
    expect morning.enter(command) is [help]
      and help.starts_with("That isn't a command.")
      and help.contains(`"extend BARGE MINUTES"`)
  }

  expect morning.enter("extend A {each("5", "05", "+5")}") == [departure("A #2", "09:10", "09:30")]
}

test "a booking that isn't LEAVE NOW can't be extended" {
  var morning = Morning()
  _ = morning.enter("close now 09:30 tanker")
  expect morning.report("A", :loaded) == [outbound_at("A #1", "09:30")]
  morning.minute += each(0, 30)
  morning.check_refused("5", none_stands)
}

test "advice isn't saved as it lapses, or once the clock is set back to before it" {
  var morning = with_a_sent()
  morning.minute += each(2, -4)
  morning.check_refused("10", none_stands)
  expect morning.revise()[0].starts_with("A #2 WITHDRAWN: #1")
  morning.check_refused("10", none_stands)
}

test "a barge that has just been reported elsewhere gets no more time" {
  var morning = with_a_sent()
  morning.hear_report("A", each(Phase.queued, Phase.outbound, Phase.outside), 0)
  morning.check_refused("10", "it's no longer waiting for that crossing")
}

test "a skipper has to acknowledge one notice before it's extended" {
  var morning = with_a_sent()
  _ = morning.hear(:command("extend A 10"))
  morning.check_refused("10", "its skipper hasn't acknowledged the standing notice")
  _ = morning.hear(:command("ack A 2"))
  expect morning.enter("extend A 10") == [departure("A #3", "09:25", "09:45")]
}

test "there's no more time while the gauge, or the barge's report, is stale" {
  var morning = with_a_extended()
  is_gauge = each(true, false)
  if is_gauge { morning.is_gauge_silent = true } else { morning.silence("A") }
  _ = morning.wait_until("09:14")
  morning.check_refused(
    "1",
    if is_gauge { "a gauge is stale or stuck" } else { "it has no recent report" },
  )
}

test "a barge that has gone over its limit isn't told that limit again" {
  var morning = with_a_sent()
  morning.hear_report("A", :loaded, 1001)
  expect morning.revise().is_empty()
  morning.check_refused("1", "it has reported more than its load limit")
}

test "an extension may reach the last minute that has water" {
  var morning = with_a_sent(samples.sloping_tide(3, -0.01))
  morning.check_refused("25", shallow)
  expect morning.enter("extend A 24") == [departure("A #2", "09:29", "09:49")]
}

test "a reading that has only just come in counts against an extension" {
  var morning = with_a_sent()
  _ = morning.hear(:reading("bar", Reading { time: morning.now(), level_m: 2.5 }))
  morning.check_refused("1", shallow)
}

test "a barge that's loading isn't given an extension that would be withdrawn at once" {
  var morning = Morning(samples.flat_tide(2.15))
  morning.hear_report("A", :loading, 799)
  expect morning.revise()[0].starts_with("A #1 LEAVE NOW outbound with at most 799 t")
  _ = morning.hear(:command("ack A 1"))

  // It's no longer taken to have stopped at its limit.
  for state in [Phase.loaded, Phase.loading] { morning.hear_report("A", state, 799) }
  morning.minute += 3
  morning.check_refused("10", shallow)

  morning.hear_report("A", each(Phase.loading, Phase.loaded), 790)
  expect morning.hear(:command("extend A 10")) + morning.revise()
    == ["A #2 LEAVE NOW outbound with at most 799 t: set off before 09:15, and be across by 09:35."]
}

test "an extension may end as a closure begins" {
  var morning = with_a_sent()
  _ = morning.enter("close 09:35 {each("09:36", "on")} tanker")
  morning.check_refused(each("11", "30"), "its crossing would run into a closure")
  expect morning.enter("extend A 10") == [departure("A #2", "09:15", "09:35")]
}

test "an extension may end as another barge's booking begins, and takes none of it" {
  var morning = with_a_sent()
  morning.silence("B")
  morning.hear_report("B", :loading, 500)
  expect morning.revise()[0].ends_with("expect to cross outbound at 09:33.")
  morning.check_refused("9", taken)
  expect morning.enter("extend A 8") == [departure("A #3", "09:13", "09:33")]
}

test "there's no more time once another barge is reported in the channel" {
  var morning = with_a_sent()
  morning.hear_report("B", :inbound, 0)
  morning.check_refused("1", taken)
}
