import ./adviser
import ./fleet { Fleet }
import ./gauges { Gauges, Reading }
import ./samples
import ./tide { Table }
import ./units { Metres }

// Returns the plan at minute 0, for barges that have just reported these phases and loads.
fn plan(tides: Table, barges: [(Str, Phase, Int)], surge: Metres = 0) -> Outlook {
  (harbour, now) = (samples.harbour(), Moment.epoch())
  var gauges = Gauges.new(), fleet = Fleet.new(), notes = Book.new()
  for gauge in harbour.gauges {
    reading = Reading { time: now, level_m: tides.heights[0] + surge }
    gauges.record(gauge.name, reading, harbour, tides, now)
  }

  for (name, state, load_t) in barges {
    _ = fleet.record(name, Report { time: now, state, load_t, draft_m: 1 }, now)
  }

  facts = Situation { harbour, tides, gauges, fleet, now }
  _ = adviser.revise(edit notes, facts)
  forecast(facts, notes)
}

fn Outlook.first_gaps(self) -> Text { @gaps.first_items(2).map(gap => gap.text()).join(" ") }

test "one barge leaves the dredger idle for each trip to sea" {
  // It loads for an hour. Two bookings of 25 minutes and an hour at sea then take 110 minutes.
  expect plan(samples.flat_tide(4), [("Alder", :loading, 0)]).first_gaps()
    == "01:00-02:50 03:50-05:40"
}

test "the first gap ends when a barge that's away gets back" {
  (state, gap) = each(
    (Phase.inbound, "00:00-00:20"),
    (Phase.outside, "00:00-00:25"),
    (Phase.at_sea, "00:00-01:25"),
    (Phase.outbound, "00:00-01:45"),
    (Phase.loaded, "00:00-01:50"),
  )
  expect plan(samples.flat_tide(4), [("Alder", state, 0)]).gaps[0].text() == gap
}

const whole_fleet: [(Str, Phase, Int); 3] = [
  ("Alder", :loading, 0),
  ("Birch", :queued, 0),
  ("Cedar", :queued, 0),
]

test "three barges keep the dredger busy while there's water" {
  expect plan(samples.flat_tide(4), whole_fleet).gaps.is_empty()
}

test "low water leaves the dredger idle, and for longer when the tide runs below the table" {
  expected = plan(samples.daily_tide(), whole_fleet)
  lower = plan(samples.daily_tide(), whole_fleet, -0.5)
  expect expected.gaps.any(gap => gap.has(9 * 60))
  expect lower.gaps.sum(gap => gap.end - gap.start) > expected.gaps.sum(gap => gap.end - gap.start)
}

test "with no barge to count on, or no water, the whole day is a gap" {
  day = [Span { start: 0, end: 1440 }]
  expect plan(samples.flat_tide(4), []).gaps == day
  expect plan(samples.flat_tide(0), whole_fleet).gaps == day
}

test "the plan never has two barges in the channel, or at the dredger" (
  second: Phase,
  third: Phase,
  load_t: u8,
  surge_cm: i8,
) {
  barges: [(Str, Phase, Int); 3] = [
    ("Alder", :loading, Int(load_t)),
    ("Birch", if second == :loading { :queued } else { second }, 0),
    ("Cedar", if third == :loading { :queued } else { third }, 0),
  ]
  outlook = plan(samples.daily_tide(), barges, Metres.units(Int(surge_cm) * 7))
  for spans in [
    outlook.passages.map(each => each.crossing.span()),
    outlook.loadings.map(each => each.span),
  ] {
    for i, span in spans { expect not spans[..i].any(earlier => earlier.overlaps(span)) }
  }
}
