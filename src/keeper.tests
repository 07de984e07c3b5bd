import ./mornings { Morning, report, tide_at }
import ./samples
import ./scenes { with_alder_loading }

test "a skipper hears of the withdrawal, and then of the advice that takes its place" {
  var morning = with_alder_loading()
  expect morning.step(1, tide_at(1, 2)) == [
    "Alder #2 WITHDRAWN: #1, as its window has closed. Don't load or set off.",
    "Alder #3 KEEP LOADING up to 724 t, and expect to cross outbound at 09:44.",
  ]
}

test "each barge is told its own turn in the channel" {
  var morning = with_alder_loading()
  expect morning.step(1, [report("Birch", 1, :loaded, 900), report("Cedar", 1, :outside, 0)]) == [
    "Birch #2 LEAVE NOW outbound with at most 900 t: set off before 09:06, and be across by 09:26.",
    "Cedar #3 WAIT, and expect to cross inbound at 09:26.",
  ]
}

test "a notice is repeated until a report or the operator acknowledges it" {
  var morning = with_alder_loading()
  expect morning.step(1, []).is_empty()
  expect morning.step(2, []) == [
    "UNACKNOWLEDGED: Alder #1 KEEP LOADING up to 1000 t, and expect to cross outbound at 10:00.",
  ]
  expect morning.step(3, []).is_empty()
  answer = each(report("Alder", 3, :loading, 50, 1), Event.command("ack Alder #1"))
  expect morning.step(3, [answer]) == ["Alder acknowledged #1."]
  expect morning.step(9, []).is_empty()
}

test "a skipper who acknowledges withdrawn advice is told what stands" {
  var morning = with_alder_loading()
  _ = morning.step(1, tide_at(1, 0.4))
  expect morning.step(1, [:command("ack Alder 1")]) == [
    "Alder can't acknowledge #1, which doesn't stand. The standing notice is #3 WAIT, and load no "
      + "more: there's no crossing to be had in the next 24 hours.",
  ]
}

test "a mistyped command is answered, and changes nothing" {
  var morning = with_alder_loading()
  expect morning.step(0, [:command(" ")]).is_empty()
  expect morning.step(0, [:command("ack Elm 1")]) == ["There's no barge named Elm."]
  expect morning.step(0, [:command(each("ack Alder", "ack Alder one", "go"))])[0]
    .starts_with("That isn't a command.")
  expect morning.subject.notes.is_awaiting_skipper("Alder")
}

test "setting off counts as acknowledging the advice to leave" {
  var morning = with_alder_loading()
  _ = morning.step(1, [report("Birch", 1, :loaded, 900)])
  expect morning.step(2, [report("Birch", 2, :outside, 0), :command("ack Alder 1")]) == [
    "Alder acknowledged #1.",
    "Birch #3 LEAVE NOW inbound: set off before 09:07, and be across by 09:27.",
  ]
}

test "advice to leave is withdrawn if the clock is set back to before its window" {
  tides = samples.daily_tide()
  var morning = Morning.silent(tides)
  news = tide_at(563, tides.heights[563]) + [report("Alder", 563, :loaded, 1000)]

  // The keeper's clock is nine minutes fast, and the tide is still 10 cm short.
  expect morning.step(572, news)[0].starts_with("Alder #1 LEAVE NOW")
  expect morning.step(563, []).first_items(2) == [
    "Alder #2 WITHDRAWN: #1, as its window has closed. Don't load or set off.",
    "Alder #3 WAIT, and expect to cross outbound at 18:32 with at most 1000 t.",
  ]
}
