// What the barges have reported, and what follows for their loads, their drafts and the channel.
import json { Json }
import ./site { Barge, Length, Site, Tonnes }
import ./units { Metres, Minute, Span }

pub type Direction = outbound | inbound

// The stages of a barge's round. `next` is the first crossing that it has yet to begin, and
// `awaits` is that one if the barge needs advice for it.
pub table Phase | next: Direction | awaits: Direction? | makes: Direction? {
  queued        | :outbound       | none               | none  // inside the bar and empty
  loading       | :outbound       | :outbound          | none
  loaded        | :outbound       | :outbound          | none
  outbound      | :inbound        | none               | :outbound
  at_sea        | :inbound        | none               | none
  outside       | :inbound        | :inbound           | none  // back at the bar and empty
  inbound       | :outbound       | none               | :inbound
}

// What a barge answers. `acknowledged` is the last notice that its skipper has confirmed.
pub data Report is Json {
  time: Moment,
  state: Phase,
  load_t: Tonnes,
  draft_m: Length,
  acknowledged: Int? = none,
}

// What can be believed of a faulty answer that puts its barge in the channel.
pub data Fragment {
  state: Phase,
  time: Moment? = none,
  load_t: Tonnes? = none,
  draft_m: Length? = none,
} where state is :outbound | :inbound

// A barge's latest report, and when it was first reported in that phase.
pub data Sighting {
  report: Report,
  since: Moment,
  // The operator has said that it's clear of the channel, whatever this report says.
  is_declared_clear: Bool = false,
}

pub fn Sighting.is_in_channel(self) -> Bool {
  @report.state.makes is not none and not @is_declared_clear
}

pub data DatedInFuture {}

pub type Fleet { pub readonly sightings: Map<Text, Sighting> = Map() }

pub Fleet is Json

pub fn Fleet.new() -> Fleet { Fleet {} }

// Keeps a report, unless a later one is known. Returns the acknowledgement in it, if that's new.
pub fn Fleet.record(edit self, name: Str, report: Report, now: Moment) -> Int? {
  claim succeeds == (report.time - now <= 1m)
  claim if succeeds
      and not ((old @sightings).get(name) is some(was)
        and report.time < was.report.time
        and was.report.time - now <= 1m) {
    @sightings.get(name)?.report == report
  } else {
    identical(self, old self)
  }

  claim every other: Text {
    other == name or @sightings.get(other) == (old @sightings).get(other)
  }

  claim if succeeds { result is none or result == report.acknowledged }

  if site.is_in_future(report.time, now) { fail DatedInFuture {} }

  var acknowledged = report.acknowledged
  if @sightings.get(name) is some(known) {
    if site.supersedes(known.report.time, report.time, now) { return none }
    if known.report.acknowledged == acknowledged { acknowledged = none }
  }

  @keep(name, report)
  acknowledged
}

// Returns whether the barge's known report is later than an answer that's dated `time`.
pub fn Fleet.knows_later(self, name: Str, time: Moment, now: Moment) -> Bool {
  @sightings.get(name) is some(known) and site.supersedes(known.report.time, time, now)
}

// Returns whether an answer puts its barge in the channel, though it's dated before a report that
// has it elsewhere. Its date can't be believed, since to ignore it could send another to meet it.
pub fn Fleet.is_backdated_entry(self, name: Str, state: Phase, time: Moment, now: Moment) -> Bool {
  state.makes is not none
    and @knows_later(name, time, now)
    and @sightings.get(name)?.report.state != state
}

// Keeps a fragment as a report that acknowledges nothing new, unless a later one has that state.
// It's dated now if its own time can't be believed, and the last report supplies any missing
// figures.
pub fn Fleet.record_fragment(edit self, name: Str, fragment: Fragment, now: Moment) {
  last = @sightings.get(name)?.report
  var time = now
  if fragment.time is some(own)
      and not site.is_in_future(own, now)
      and not @is_backdated_entry(name, fragment.state, own, now) {
    if @knows_later(name, own, now) { return }
    time = own
  }

  @keep(name, Report {
    time,
    state: fragment.state,
    // With nothing to go by, the barge is taken to be empty, and to draw what its build gives.
    load_t: fragment.load_t else last?.load_t else 0,
    draft_m: fragment.draft_m else last?.draft_m else 0,
    acknowledged: last?.acknowledged,
  })
}

fn Fleet.keep(edit self, name: Str, report: Report) {
  var since = report.time, is_declared_clear = false
  if @sightings.get(name) is some(known) and known.report.state == report.state {
    since = min(since, known.since)
    is_declared_clear = known.is_declared_clear and known.report.time == report.time
  }

  @sightings[name] = Sighting { report, since, is_declared_clear }
}

pub fn Fleet.declare_clear(edit self, name: Str) {
  if edit @sightings.get(name) is some(sighting) { sighting.is_declared_clear = true }
}

// Returns the barge's sighting if it's recent enough to plan by.
pub fn Fleet.fresh_sighting(self, name: Str, harbour: Site, now: Moment) -> Sighting? {
  sighting = try @sightings.get(name)
  if harbour.is_fresh(sighting.report.time, now) { sighting } else { none }
}

// Returns the load at `moment`, supposing that a barge that was loading has gone on at the
// dredger's full rate.
pub fn Report.load_at(self, moment: Moment, barge: Barge, harbour: Site) -> Tonnes {
  claim @load_t <= result <= max(@load_t, barge.capacity_t)
  claim if @state == :loading and moment > @time {
    // It's all that the dredger can have added, to the next tonne, unless the barge is full.
    excess = 3600 * (result - @load_t) - (moment - @time).seconds() * harbour.loading_t_per_hour
    excess < 3600 and (excess >= 0 or result >= barge.capacity_t)
  } else {
    result == @load_t
  }

  if @state != :loading or moment <= @time or @load_t >= barge.capacity_t { return @load_t }
  added = ((moment - @time).seconds() * harbour.loading_t_per_hour).ceil_div(3600)
  min(@load_t + added, barge.capacity_t)
}

// Returns the draft that the barge will have once it holds `tonnes`. Wet mud and a list make a
// barge sit deeper than its load explains, so this goes by the load or by the measured draft,
// whichever gives more.
pub fn Report.draft_with(self, tonnes: Tonnes, barge: Barge) -> Metres {
  require tonnes >= @load_t
  claim result >= @draft_m
  claim (result - @draft_m).units * barge.capacity_t
    >= (barge.full_draft_m - barge.empty_draft_m).units * (tonnes - @load_t)
  claim (result - barge.empty_draft_m).units * barge.capacity_t
    >= (barge.full_draft_m - barge.empty_draft_m).units * tonnes

  max(barge.empty_draft_m + barge.sinkage(tonnes), @draft_m + barge.sinkage(tonnes - @load_t))
}

// Returns the most tonnes at which the barge's draft stays below `draft`.
pub fn Report.tonnes_below(self, draft: Metres, barge: Barge) -> Int {
  min(
    barge.tonnes_within(draft - barge.empty_draft_m),
    @load_t + barge.tonnes_within(draft - @draft_m),
  )
}

// Returns the time for which a barge that's in the channel keeps others out. Until it's reported
// clear, however late that is, it's given one more passage each time that one runs out.
pub fn Sighting.time_in_channel(self, barge: Barge, now: Moment) -> Span? {
  claim (result is none) == (@is_declared_clear or @report.state is not :outbound | :inbound)
  claim if result is some(span) { span.start <= units.minute_of(now) < span.end }
  claim if result is some(span) {
    span.start == min(units.minute_of(@since), units.minute_of(now))
      and span.start + barge.passage_min <= span.end <= units.minute_of(now) + barge.passage_min
  }

  if not @is_in_channel() { return none }
  units.renewed_span(units.minute_of(@since), barge.passage_min, units.minute_of(now))
}
