// Mornings that the tests of several subjects start from. Nothing is polled in them.
import ./events { Event }
import ./mornings { Morning, report, tide_at }
import ./samples
import ./tide { Table }
import ./units { Minute }

// Alder is loading on advice #1, which is to fill up. The others are queued.
pub fn with_alder_loading() -> Morning {
  var morning = Morning.silent(samples.flat_tide(3))
  reports: List<Event> = [
    report("Alder", 0, :loading, 0),
    report("Birch", 0, :queued, 0),
    report("Cedar", 0, :queued, 0),
  ]
  expect morning.step(0, tide_at(0, 3) + reports)
    == ["Alder #1 KEEP LOADING up to 1000 t, and expect to cross outbound at 10:00."]
  morning
}

// Birch has acknowledged that it's to set off before minute 6, and be across by 26. Cedar has
// acknowledged that it's next, the other way.
pub fn with_birch_sent() -> Morning {
  var morning = with_alder_loading()
  _ = morning.step(1, [
    report("Alder", 1, :queued, 0),
    report("Birch", 1, :loaded, 900),
    report("Cedar", 1, :outside, 0),
  ])
  expect morning.step(1, [:command("ack Birch 3"), :command("ack Cedar 4")])
    == ["Birch acknowledged #3.", "Cedar acknowledged #4."]
  morning
}

// Returns the first of these minutes in which Cedar, who acknowledges everything, is told to leave.
pub fn sends_cedar(edit morning: Morning, from: Minute, until: Minute) -> Minute? {
  for minute in from..until {
    var lines = morning.step(minute, tide_at(minute, 3) + [report("Cedar", minute, :outside, 0)])
    lines.append(morning.step(minute, [
      :command("ack Cedar {morning.subject.notes.notices["Cedar"].number}"),
    ]))
    if lines.any(line => line.starts_with("Cedar") and line.contains("LEAVE NOW")) { return minute }
  }

  none
}

// This one has just the gauge at the bar, and Alder and Birch.
pub fn small_morning(tides: Table) -> Morning {
  Morning.silent(tides, samples.harbour_of(["Alder", "Birch"]))
}
