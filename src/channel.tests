// Who the keeper takes to be in the channel, and for how long, from 09:00 on 2027-03-01.
import ./fleet { Fragment, Phase, Report }
import ./keeper { Event }
import ./mornings { Morning, departure, outbound_at }

// ## A barge whose clock goes back

// Returns what's printed when B answers, with its clock five minutes back.
fn Morning.hear_backdated(edit self, state: Phase, is_faulty: Bool = false) -> List<Text> {
  time = @now() - 5m
  answer: Event = if is_faulty {
    :fragment("B", Fragment { state, time }, "its draft is null")
  } else {
    :report("B", Report { time, state, load_t: 0, draft_m: 1 })
  }

  @hear(answer) + @poll()
}

// It's 09:00:30, and B was last reported in that state at 09:00.
fn with_b_last(state: Phase) -> Morning {
  var morning = Morning()
  _ = morning.report("B", state)
  morning.states.swap_remove("B")
  morning.pass(30)
  morning
}

const set_back = "barge B: its clock has gone back, as its answer is dated before its last report."

test "a barge that enters the channel with its clock set back is warned of, and keeps others out" {
  var morning = with_b_last(:at_sea)
  is_faulty = each(false, true)
  expect morning.hear_backdated(:inbound, is_faulty).has("WARNING: {set_back}")
  expect morning.board().contains("B      inbound")
  _ = morning.subject.take_lines()

  morning.pass(30)
  expect morning.hear_backdated(:inbound, is_faulty).is_empty()
  expect morning.report("A", :loaded) == [outbound_at("A #1", "09:20")]
  var lines = List<Text>()
  for _ in 0..27 {
    morning.pass(30)
    lines.append(morning.hear_backdated(:inbound, is_faulty))
  }

  expect lines == ["CLEARED: {set_back}"]
  morning.pass(30)
  expect morning.hear_backdated(:queued).has(departure("A #2", "09:20", "09:40"))
}

test "any other earlier-dated answer is ignored" {
  (known, answered) = each(
    (Phase.inbound, Phase.inbound),
    (Phase.inbound, Phase.queued),
    (Phase.at_sea, Phase.outside),
  )
  var morning = with_b_last(known)
  before = morning.subject.record().fleet.sightings["B"]
  expect morning.hear_backdated(answered).is_empty()
  expect morning.subject.record().fleet.sightings["B"] == before
}

test "a barge that was declared clear is only put back by an earlier answer of the other direction" {
  var morning = with_b_last(:outbound)
  _ = morning.wait_until("09:11")
  expect morning.enter("clear B")[0] == "B is declared clear of the channel."
  state = each(Phase.outbound, Phase.inbound)
  _ = morning.hear(:report("B", Report { time: morning.now() - 1h, state, load_t: 0, draft_m: 1 }))
  expect morning.report("A", :loaded)[0].contains("LEAVE NOW") == (state == :outbound)
}
