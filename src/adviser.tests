import ./desks { Desk }
import ./fleet { Phase }
import ./mornings { Morning, inbound_at, outbound_at, withdrawal }
import ./samples
import ./units { Metres }

fn Desk.skip_to(edit self, minute: Minute) { @now = units.moment_of(minute) }

fn Desk.measure(edit self, level: Metres) {
  @note_level(level)
  @think()
}

fn Desk.sight(edit self, name: Str, state: Phase, load_t: Int) {
  @note_report(name, samples.report(@now, state, load_t))
  @think()
}

fn Desk.confirm(edit self, name: Str) {
  expect @notes.acknowledge(name, @notes.notices[name].number) == :accepted
  @think()
}

fn Desk.says(self, name: Str) -> Text {
  match (@notes.notices.get(name) else return "nothing").content {
    :advice(advice) => "{advice.action} {advice.crossing.load_t} t at {advice.crossing.start}"
    :no_window => "no window"
    :withdrawal(withdrawal) => "withdrawn: {withdrawal.reason}"
  }
}

// Alder has begun to load, and its skipper has confirmed the advice to fill up.
fn loading() -> Desk {
  var desk = Desk {}
  desk.measure(3)
  desk.sight("Alder", :loading, 0)
  expect desk.says("Alder") == "keep_loading 1000 t at 60"
  desk.confirm("Alder")
  desk
}

test "a barge is told to load, and then to leave, and its advice ends once it's under way" {
  var desk = loading()
  desk.skip_to(60)
  desk.sight("Alder", :loading, 1000)
  desk.measure(3)
  expect desk.says("Alder") == "leave_now 1000 t at 60"
  desk.sight("Alder", :outbound, 1000)
  expect desk.says("Alder") == "nothing"
}

test "the loading limit follows the measured tide down and up, but not every ripple" {
  var desk = loading()
  desk.measure(2)
  expect desk.says("Alder") == "keep_loading 724 t at 44"
  number = desk.notes.next_number
  for level in [Metres.units(1960), Metres.units(2040)] { desk.measure(level) }
  expect desk.notes.next_number == number
  desk.measure(2.3)
  expect desk.says("Alder") == "keep_loading 874 t at 53"
}

test "a barge that has reached its limit is told to wait for its turn" {
  var desk = loading()
  desk.sight("Birch", :outside, 0)
  desk.sight("Alder", :loading, 1000)
  expect desk.says("Birch") == "leave_now 0 t at 0" and desk.says("Alder") == "wait 1000 t at 25"
}

test "a stopped dredger puts a departure off when it's due, and no sooner" {
  var desk = loading()
  for (minute, advice) in [(59, "keep_loading 1000 t at 60"), (60, "keep_loading 1000 t at 90")] {
    desk.skip_to(minute)
    desk.sight("Alder", :loading, 500)
    desk.measure(3)
    expect desk.says("Alder") == advice
  }
}

test "advice to leave is withdrawn when the window closes" {
  var desk = Desk {}
  desk.measure(3)
  desk.sight("Alder", :loaded, 1000)
  expect desk.says("Alder") == "leave_now 1000 t at 0"
  desk.measure(2.5)
  expect desk.says("Alder") == "no window"

  // The skipper may not have heard, so the channel stays Alder's.
  desk.sight("Birch", :outside, 0)
  expect desk.says("Birch") == "wait 0 t at 25"
}

test "stale gauges stop new advice, but not withdrawals" {
  var desk = loading()
  desk.skip_to(11)
  desk.sight("Birch", :outside, 0)
  expect desk.says("Birch") == "nothing" and desk.says("Alder") == "keep_loading 1000 t at 60"
  desk.skip_to(60)
  desk.sight("Alder", :loaded, 1000)
  expect desk.says("Alder") == "keep_loading 1000 t at 60"
  desk.skip_to(65)
  desk.think()
  expect desk.says("Alder") == "withdrawn: missed"
}

test "a barge whose report is stale gets no new advice" {
  var desk = loading()
  desk.skip_to(60)
  desk.measure(3)
  expect desk.says("Alder") == "keep_loading 1000 t at 60"
}

test "a barge isn't told to leave until its skipper has acknowledged" {
  var desk = loading()
  desk.measure(2)
  desk.skip_to(46)
  desk.sight("Alder", :loaded, 724)
  desk.measure(2)
  expect desk.says("Alder") == "wait 724 t at 44"
  desk.confirm("Alder")
  expect desk.says("Alder") == "leave_now 724 t at 46"
}

test "a skipper who misses a departure has to answer before getting another" {
  var desk = Desk {}
  desk.measure(3)
  desk.sight("Alder", :loaded, 1000)
  desk.skip_to(5)
  desk.think()
  expect desk.says("Alder") == "withdrawn: missed"
  desk.confirm("Alder")
  expect desk.says("Alder") == "leave_now 1000 t at 5"
}

test "a barge that enters the channel unadvised displaces those that were booked" {
  var desk = loading()
  desk.sight("Birch", :loaded, 1000)
  desk.sight("Cedar", :inbound, 0)
  expect desk.says("Birch") == "wait 1000 t at 20"
  desk.sight("Alder", :outbound, 10)
  expect desk.says("Alder") == "withdrawn: barge_moved"
}

test "advice to leave is withdrawn aloud from a barge that goes back to the queue" {
  var desk = Desk {}
  desk.measure(3)
  desk.sight("Alder", :loaded, 1000)
  desk.sight("Alder", :queued, 0)
  expect desk.says("Alder") == "withdrawn: barge_moved"
}

test "a barge that was once reported overfull isn't told to load beyond its capacity" {
  var desk = Desk {}
  desk.measure(3)
  desk.sight("Birch", :outside, 0)
  for (load, advice) in [
    (1150, "wait 1150 t at 25"),
    (1050, "wait 1150 t at 25"),
    (900, "keep_loading 1000 t at 25"),
  ] {
    desk.sight("Alder", :loading, load)
    expect desk.says("Alder") == advice
  }
}

test "a barge that overshot its limit, and has the water, is told to leave with what it has" {
  var desk = loading()
  desk.measure(2)
  expect desk.says("Alder") == "keep_loading 724 t at 44"
  desk.skip_to(45)
  desk.sight("Alder", :loaded, 740)
  desk.sight("Birch", :outside, 0)
  desk.measure(2)
  desk.confirm("Alder")
  expect desk.says("Alder") == "leave_now 740 t at 44"
}

// ## The queue

test "the barge whose window ends first chooses first, but takes nobody's booking" {
  is_ebbing = each(true, false)
  var morning = if is_ebbing { Morning(samples.ebb_from(60)) } else { Morning() }
  _ = morning.enter("close now 09:30 tanker")
  expect morning.report("A", :outside) == [inbound_at("A #1", "09:30")]
  _ = morning.wait_until("09:01")
  expect morning.report("B", :loaded) == [outbound_at("B #2", "09:55")]
  expect morning.wait_until("09:02").is_empty()

  lines = morning.enter("close 09:30 10:10 divers")
  expect lines[1..3] == [withdrawal("A #3", 1), withdrawal("B #4", 2)]
  expect lines[3..]
    == if is_ebbing {
      [outbound_at("B #5", "10:10"), inbound_at("A #6", "10:35")]
    } else {
      [inbound_at("A #5", "10:10"), outbound_at("B #6", "10:35")]
    }
}

test "while the gauge is stale, the plan has the barges in the order in which they'd choose" {
  var morning = Morning(samples.ebb_from(60))
  morning.is_gauge_silent = true
  _ = morning.wait_until("09:15")
  _ = morning.enter("close now 10:10 tanker")
  _ = morning.report("A", :outside)
  _ = morning.report("B", :loaded)
  expect morning.board()
    .contains("10:10-10:35  B crosses outbound\n10:35-11:00  A crosses inbound\n")
}
