// What the barges have reported, and what follows for their loads and their drafts.
import json { Json }
import ./rules
import ./site { Barge, Length, Site, Tonnes }
import ./units { Metres }

pub type Direction = outbound | inbound

// The stages of a barge's round. `next` is the first crossing that it has yet to begin, and
// `awaits` is that one if the barge needs advice for it.
pub table Phase | next: Direction | awaits: Direction? | makes: Direction? {
  queued        | :outbound       | none               | none  // inside the bar and empty
  loading       | :outbound       | :outbound          | none
  loaded        | :outbound       | :outbound          | none
  outbound      | :inbound        | none               | :outbound
  at_sea        | :inbound        | none               | none
  outside       | :inbound        | :inbound           | none  // back at the bar and empty
  inbound       | :outbound       | none               | :inbound
}

// A sound answer from a barge. `acknowledged` is the last notice that its skipper has confirmed.
pub data Report is Json {
  time: Moment,
  state: Phase,
  load_t: Tonnes,
  draft_m: Length,
  acknowledged: Int? = none,
}

// What can be believed of a faulty answer that puts its barge in the channel.
pub data Fragment {
  state: Phase,
  time: Moment? = none,
  load_t: Tonnes? = none,
  draft_m: Length? = none,
} where state is :outbound | :inbound

pub type Answer = sound(Report) | faulty(Fragment, fault: Text)

fn Answer.state(self) -> Phase {
  match self {
    :sound(report) => report.state
    :faulty(fragment, _) => fragment.state
  }
}

fn Answer.time(self) -> Moment? {
  match self {
    :sound(report) => report.time
    :faulty(fragment, _) => fragment.time
  }
}

// What becomes of an answer, sound or faulty, goes by its date. An entry is one that puts its barge
// in the channel. If its date can't be believed it's kept all the same, as of the present, since to
// ignore it could send another barge to meet this one. Only a sound answer that's current
// acknowledges anything. Where `is_clock_back` is none, the answer doesn't show either way.
pub table Fate    | is_kept: Bool | is_redated: Bool | is_clock_back: Bool? {
  current         | true          | false            | false
  older           | false         | false            | none   // dated before the known report
  backdated_entry | true          | true             | true   // older, and in another state
  ahead           | false         | false            | false  // dated over a minute ahead
  entry_ahead     | true          | true             | false
  undated_entry   | true          | true             | none
}

// What became of an answer, and the acknowledgement in it, if that's new.
pub data Intake { fate: Fate, acknowledged: Int? = none }

// A barge's latest report, and when it was first reported in that phase.
pub data Sighting {
  report: Report,
  since: Moment,
  // The operator has said that it's clear of the channel, whatever this report says.
  is_declared_clear: Bool = false,
}

pub fn Sighting.is_in_channel(self) -> Bool {
  @report.state.makes is not none and not @is_declared_clear
}

pub type Fleet { pub readonly sightings: Map<Text, Sighting> = Map() }

pub Fleet is Json

pub fn Fleet.new() -> Fleet { Fleet {} }

pub fn Fleet.record(edit self, name: Str, answer: Answer, now: Moment) -> Intake {
  claim rules.has_taken_in(answer, (old @sightings).get(name), @sightings.get(name), now)
  claim if not result.fate.is_kept { identical(self, old self) }
  claim every other: Text {
    other == name or @sightings.get(other) == (old @sightings).get(other)
  }

  // It says when an answer is refused for being dated ahead, and makes up no acknowledgement.
  claim (result.fate is :ahead | :entry_ahead)
    == (rules.time_of(answer) is some(own) and own - now > 1m)
  claim result.acknowledged is none
    or (answer is :sound(report) and result.acknowledged == report.acknowledged)

  last = @sightings.get(name)?.report
  fate = fate_of(answer, last, now)
  if not fate.is_kept { return Intake { fate } }

  kept = answer.as_report(fate, last, now)
  is_news = kept.acknowledged != last?.acknowledged
  @keep(name, kept)
  Intake { fate, acknowledged: if is_news { kept.acknowledged } else { none } }
}

fn fate_of(answer: Answer, last: Report?, now: Moment) -> Fate {
  is_entry = answer.state().makes is not none
  time = answer.time() else return :undated_entry
  if site.is_in_future(time, now) {
    if is_entry { :entry_ahead } else { :ahead }
  } else if last is some(known) and site.supersedes(known.time, time, now) {
    if is_entry and known.state != answer.state() { :backdated_entry } else { :older }
  } else {
    :current
  }
}

// Returns the report that's kept for this answer. The last report supplies what can't be believed.
fn Answer.as_report(self, fate: Fate, last: Report?, now: Moment) -> Report {
  time = if not fate.is_redated and @time() is some(own) { own } else { now }
  acknowledged = last?.acknowledged
  match self {
    :sound(report) => if fate.is_redated { Report { ..report, time, acknowledged } } else { report }
    :faulty(fragment, _) => Report {
      time,
      state: fragment.state,
      // With nothing to go by, the barge is taken to be empty, and to draw what its build gives.
      load_t: fragment.load_t else last?.load_t else 0,
      draft_m: fragment.draft_m else last?.draft_m else 0,
      acknowledged,
    }
  }
}

fn Fleet.keep(edit self, name: Str, report: Report) {
  var since = report.time, is_declared_clear = false
  if @sightings.get(name) is some(known) and known.report.state == report.state {
    since = min(since, known.since)
    is_declared_clear = known.is_declared_clear and known.report.time == report.time
  }

  @sightings[name] = Sighting { report, since, is_declared_clear }
}

pub fn Fleet.declare_clear(edit self, name: Str) {
  if edit @sightings.get(name) is some(sighting) { sighting.is_declared_clear = true }
}

// Returns the barge's sighting if it's recent enough to plan by.
pub fn Fleet.fresh_sighting(self, name: Str, harbour: Site, now: Moment) -> Sighting? {
  sighting = try @sightings.get(name)
  if harbour.is_fresh(sighting.report.time, now) { sighting } else { none }
}

// Returns the load at `moment`, supposing that a barge that was loading has gone on at the
// dredger's full rate.
pub fn Report.load_at(self, moment: Moment, barge: Barge, harbour: Site) -> Tonnes {
  claim @load_t <= result <= max(@load_t, barge.capacity_t)
  claim if @state == :loading and moment > @time {
    // It's all that the dredger can have added, to the next tonne, unless the barge is full.
    excess = 3600 * (result - @load_t) - (moment - @time).seconds() * harbour.loading_t_per_hour
    excess < 3600 and (excess >= 0 or result >= barge.capacity_t)
  } else {
    result == @load_t
  }

  if @state != :loading or moment <= @time or @load_t >= barge.capacity_t { return @load_t }
  added = ((moment - @time).seconds() * harbour.loading_t_per_hour).ceil_div(3600)
  min(@load_t + added, barge.capacity_t)
}

// Returns the draft that the barge will have once it holds `tonnes`. Wet mud and a list make a
// barge sit deeper than its load explains, so this goes by the load or by the measured draft,
// whichever gives more.
pub fn Report.draft_with(self, tonnes: Tonnes, barge: Barge) -> Metres {
  require tonnes >= @load_t
  claim result >= @draft_m
  claim (result - @draft_m).units * barge.capacity_t
    >= (barge.full_draft_m - barge.empty_draft_m).units * (tonnes - @load_t)
  claim (result - barge.empty_draft_m).units * barge.capacity_t
    >= (barge.full_draft_m - barge.empty_draft_m).units * tonnes

  max(barge.empty_draft_m + barge.sinkage(tonnes), @draft_m + barge.sinkage(tonnes - @load_t))
}

// Returns the most tonnes at which the barge's draft stays below `draft`.
pub fn Report.tonnes_below(self, draft: Metres, barge: Barge) -> Int {
  min(
    barge.tonnes_within(draft - barge.empty_draft_m),
    @load_t + barge.tonnes_within(draft - @draft_m),
  )
}
