import ./closures { Closure, Closures }
import ./desks { Desk }
import ./knowledge { Knowledge }
import ./samples
import ./site { Site }
import ./tide { Table }
import ./units { Metres }

// Returns the plan at `minute`, for barges that have reported these phases and loads since
// minute 0. If the dredger is then stopped, it's the plan at the end of that stoppage.
fn plan(
  tides: Table,
  barges: [(Str, Phase, Int)],
  surge: Metres = 0,
  minute: Minute = 0,
  closures: Closures = Closures.new(),
  stoppage: Duration = 0s,
  harbour: Site = samples.harbour(),
) -> Outlook {
  first = units.moment_of(minute)
  var desk = Desk { known: Knowledge(harbour, tides, closures: closures) }
  for now in [first, first + stoppage] {
    desk.now = now
    desk.note_level(tides.heights[units.minute_of(now)] + surge)
    for (name, state, load_t) in barges {
      for time in [Moment.epoch(), now] {
        desk.note_report(name, Report { time, state, load_t, draft_m: 1 })
      }
    }

    desk.think()
  }

  forecast(desk.facts(), desk.notes)
}

fn Outlook.first_gaps(self) -> Text { @gaps.first_items(2).map(gap => gap.text()).join(" ") }

test "one barge leaves the dredger idle for each trip to sea" {
  // It loads for an hour. Two bookings of 25 minutes and an hour at sea then take 110 minutes.
  expect plan(samples.flat_tide(4), [("Alder", :loading, 0)]).first_gaps()
    == "01:00-02:50 03:50-05:40"
}

test "the first gap ends when a barge that's away gets back" {
  (state, gap) = each(
    (Phase.inbound, "00:00-00:20"),
    (Phase.outside, "00:00-00:25"),
    (Phase.at_sea, "00:00-01:25"),
    (Phase.outbound, "00:00-01:45"),
    (Phase.loaded, "00:00-01:50"),
  )
  expect plan(samples.flat_tide(4), [("Alder", state, 0)]).gaps[0].text() == gap
}

const whole_fleet: [(Str, Phase, Int); 3] = [
  ("Alder", :loading, 0),
  ("Birch", :queued, 0),
  ("Cedar", :queued, 0),
]

test "three barges keep the dredger busy while there's water" {
  expect plan(samples.flat_tide(4), whole_fleet).gaps.is_empty()
}

test "low water leaves the dredger idle, and for longer when the tide runs below the table" {
  expected = plan(samples.daily_tide(), whole_fleet)
  lower = plan(samples.daily_tide(), whole_fleet, -0.5)
  expect expected.gaps.any(gap => gap.has(9 * 60))
  expect lower.gaps.sum(gap => gap.end - gap.start) > expected.gaps.sum(gap => gap.end - gap.start)
}

test "with no barge to count on, or no water, the whole day is a gap" {
  day = [Span { start: 0, end: 1440 }]
  expect plan(samples.flat_tide(4), []).gaps == day
  expect plan(samples.flat_tide(0), whole_fleet).gaps == day
}

fn Outlook.first_loadings(self) -> Text {
  @loadings.first_items(2).map(loading => "{loading.barge} {loading.span.text()}").join(", ")
}

// Returns when the barge first crosses, and whether that's its booking.
fn Outlook.first_crossing(self, name: Str) -> (Minute, Bool)? {
  passage = try @passages.first_where(each => each.barge == name)
  (passage.crossing.start, passage.is_booked)
}

test "two barges that both report loading take turns at the dredger" {
  outlook = plan(samples.flat_tide(4), [("Alder", :loading, 100), ("Birch", :loading, 100)])
  expect outlook.first_loadings() == "Alder 00:00-00:54, Birch 00:54-01:48"
  expect outlook.gaps[0].text() == "01:48-02:44"

  // Birch is booked for 01:19, when it will be only half full.
  expect outlook.first_crossing("Birch") == (108, false)
}

test "at a changeover, the barge that's due to leave first is filled first" {
  outlook = plan(samples.flat_tide(4), [("Alder", :loading, 0), ("Birch", :loading, 900)])
  expect outlook.first_loadings() == "Birch 00:00-00:06, Alder 00:06-01:06"
}

test "a barge that waits for the dredger keeps its booking if it can be filled in time" {
  var tides = samples.flat_tide(4)
  for minute in 0..200 { tides.heights[minute] = 0 }
  outlook = plan(tides, [("Alder", :loading, 100), ("Birch", :loading, each(100, 1000))])
  expect outlook.first_crossing("Birch") == (225, true)
}

type Load = Int where 0 <= it <= 1100

test "the plan never has two barges in the channel or at the dredger, or outruns the dredger" (
  second: Phase?,
  third: Phase?,
  loads: [Load; 3],
  surge_cm: i8,
) {
  barges: [(Str, Phase, Int); 3] = [
    ("Alder", :loading, loads[0]),
    ("Birch", second else :loading, loads[1]),
    ("Cedar", third else :loading, loads[2]),
  ]
  outlook = plan(samples.daily_tide(), barges, Metres.units(Int(surge_cm) * 7))
  for spans in [
    outlook.passages.map(each => each.crossing.span()),
    outlook.loadings.map(each => each.span),
  ] {
    for i, span in spans { expect not spans[..i].any(earlier => earlier.overlaps(span)) }
  }

  // A barge leaves with no more than it had, and what the dredger has had the time to add.
  for (name, state, load_t) in barges {
    if state != :loading { continue }
    crossing = outlook.passages.first_where(each => each.barge == name)?.crossing else continue
    turns = outlook.loadings.filter(each => each.barge == name and each.span.end <= crossing.start)
    minutes = turns.sum(turn => turn.span.end - turn.span.start)
    expect crossing.load_t <= load_t + (minutes * 1000).ceil_div(60)
  }
}

test "however long the dredger has been stopped, no loading in the plan outruns it" (
  others: [Phase?; 2],
  loads: [Load; 3],
  minute: u8,
  stoppage_s: u16,
) {
  barges = List.filled_by(3, i => {
    (
      whole_fleet[i].0,
      if i == 0 { Phase.loading } else { others[i - 1] else :loading },
      Int(loads[i]),
    )
  })

  stoppage = 1s * (Int(stoppage_s) % 4000)
  now = units.moment_of(minute) + stoppage
  outlook = plan(samples.daily_tide(), barges, minute: Int(minute), stoppage: stoppage)
  for (name, state, load_t) in barges {
    first = outlook.passages.first_where(each => each.barge == name) else continue
    for Loading { span, up_to_t, .. } in outlook.loadings.filter(each => each.barge == name) {
      had = if state == :loading and span.start < first.crossing.start { load_t } else { 0 }
      spent = units.moment_of(span.end) - max(units.moment_of(span.start), now)
      expect up_to_t <= had + (spent.seconds() * 1000).ceil_div(3600)
    }
  }
}

test "a queued barge isn't loaded in the part of this minute that has gone" {
  barges: [(Str, Phase, Int); 3] = [
    ("Alder", :loading, 994),
    ("Birch", :loading, 1000),
    ("Cedar", :queued, 0),
  ]
  outlook = plan(samples.daily_tide(), barges, stoppage: 4s)
  expect outlook.loadings[0]
    == Loading { barge: "Cedar", span: Span { start: 0, end: 60 }, up_to_t: 999 }
}

test "the plan never loads a barge before it could be back, however late it is" (
  states: [Phase; 3],
  minutes_in_state: u8,
) {
  now = Int(minutes_in_state)
  barges: [(Str, Phase, Int); 3] = [
    ("Alder", states[0], 0),
    ("Birch", states[1], 0),
    ("Cedar", states[2], 0),
  ]
  outlook = plan(samples.flat_tide(4), barges, minute: now)

  // A barge in the channel is given one passage of 20 minutes after another.
  across = (now / 20 + 1) * 20
  for (name, state, _) in barges {
    soonest = match state {
      :queued | :loading => now
      :inbound => across
      :outside => now + 20
      :at_sea => max(now, 60) + 20
      :outbound => across + 60 + 20
      :loaded => now + 20 + 60 + 20
    }

    expect outlook.loadings.first_where(each => each.barge == name) is some(first)
      and first.span.start >= soonest
  }
}

// Returns when the barge could have asked for a crossing, and when it could have
// set off. It began the plan either queued or outside.
fn Outlook.asked_and_ready(self, passage: Passage) -> (Minute, Minute) {
  start = passage.crossing.start
  if passage.crossing.direction == :outbound {
    loading = @loadings.last_where(each => each.barge == passage.barge and each.span.start < start)
    return loading.map(each => (each.span.start, each.span.end)) else (0, 0)
  }

  last = @passages.last_where(each => each.barge == passage.barge and each.crossing.start < start)
  at_bar = last.map(each => each.crossing.end + 60) else 0
  (at_bar, at_bar)
}

type Rate = Int where 500 <= it <= 4000

test "in the plan, no crossing waits for one that could only be booked later" (
  rate: Rate,
  are_outside: [Bool; 7],
  count: u8,
) {
  names = ["A", "B", "C", "D", "E", "F", "G"][..2 + Int(count) % 6]
  harbour = Site {
    ..samples.harbour(),
    loading_t_per_hour: rate,
    barges: names.map(name => samples.barge(name)),
  }

  barges: List<(Str, Phase, Int)> = List.filled_by(names.size, i => {
    (names[i], if are_outside[i] { Phase.outside } else { Phase.queued }, 0)
  })

  outlook = plan(samples.flat_tide(4), barges, harbour: harbour)
  for passage in outlook.passages {
    (asked, ready) = outlook.asked_and_ready(passage)
    rivals = outlook.passages.filter(
      other => other != passage and outlook.asked_and_ready(other).0 <= asked
    )
    for start in ready..passage.crossing.start {
      expect rivals.any(other => other.crossing.start < start + 25 and start < other.crossing.end)
    }
  }
}

fn closed(spans: [(Minute, Minute?)]) -> Closures {
  var closures = Closures.new()
  for (from, until) in spans { _ = closures.add(Closure { from, until, reason: "tanker" }) }
  closures
}

test "the gaps show what a closure costs the dredger" {
  outlook = plan(samples.flat_tide(3), whole_fleet[..2], closures: closed([(70, 150)]))
  expect outlook.passages.first_items(3).map(each => each.crossing.span().text())
    == ["00:45-01:10", "02:30-02:55", "02:55-03:20"]
  expect outlook.gaps[0].text() == "01:45-03:20"
  expect plan(samples.flat_tide(3), whole_fleet[..2]).gaps[0].text() == "02:00-02:50"
}

test "the plan has no crossing in a closure" (states: [Phase; 3], times: [(u16, u8?); 3]) {
  barges = List.filled_by(3, i => (whole_fleet[i].0, states[i], 500))
  spans = times.map(((start, minutes)) => {
    from = Int(start) % 1500
    (from, minutes.map(length => from + 1 + length))
  })

  for passage in plan(samples.daily_tide(), barges, closures: closed(spans)).passages {
    for (from, until) in spans {
      expect passage.crossing.end <= from or passage.crossing.start >= (until else (from + 60))
    }
  }
}
