// Everything that the keeper knows at one moment, apart from what it has advised.
import ./book { Clearance }
import ./closures { Closures }
import ./fleet { Fleet, Report }
import ./gauges { Gauges }
import ./knowledge { Knowledge }
import ./limits { Limits }
import ./planner { Departure }
import ./site { Barge, Site }
import ./tide { Table, Water }
import ./units { Metres, Minute, Span }

pub type Situation {
  pub readonly harbour: read Site,
  pub readonly tides: read Table,
  pub readonly gauges: read Gauges,
  pub readonly fleet: read Fleet,
  pub readonly closures: read Closures,
  pub readonly limits: read Limits,
  pub readonly now: Moment,
}
  claim @limits.are_kept_by(@fleet)

pub fn Situation.new(known: Knowledge, now: Moment) -> Situation {
  Situation {
    harbour: known.harbour,
    tides: known.tides,
    gauges: known.gauges,
    fleet: known.fleet,
    closures: known.closures,
    limits: known.limits,
    now,
  }
}

pub fn Situation.minute(self) -> Minute {
  claim 60 * result <= @now.seconds() < 60 * result + 60

  units.minute_of(@now)
}

// Until a gauge has been read, this is the table as supplied. No advice is given on that.
pub fn Situation.water(self) -> Water {
  claim every _, residual in @gauges.latest { result.correction <= residual.height }
  claim result.bar_depth == @harbour.bar_depth_m and identical(result.table, @tides)

  Water { table: @tides, bar_depth: @harbour.bar_depth_m, correction: @gauges.correction() else 0 }
}

// Returns the stretches of `period` that have water for that draft, and are long enough to book.
pub fn Situation.windows(self, barge: Barge, draft: Metres, period: Span) -> List<Span> {
  @water().windows(draft + @harbour.margin_m, period, @harbour.leeway_min + barge.passage_min)
}

pub fn Situation.has_fresh_gauges(self) -> Bool {
  claim result == every gauge in @harbour.gauges {
    @gauges.latest.get(gauge.name) is some(residual)
      and -1m <= @now - residual.time <= @harbour.stale_after_s
      and @gauges.runs.get(gauge.name)?.is_stuck == false
  }

  @gauges.are_all_fresh(@harbour, @now)
}

pub fn Situation.has_fresh_report(self, name: Str) -> Bool {
  claim result
    == (@fleet.sightings.get(name) is some(sighting)
      and -1m <= @now - sighting.report.time <= @harbour.stale_after_s)

  @fleet.fresh_sighting(name, @harbour, @now) is not none
}

// Returns none unless the barge is one of the site's, and was last reported needing a crossing.
pub fn Situation.departure_of(self, name: Str) -> Departure? {
  claim (result is not none)
    == (@harbour.barges.any(each => each.name == name)
      and @fleet.sightings.get(name)?.report.state is some(:loading | :loaded | :outside))

  // It's that barge, with its own latest report, in this harbour's water, now.
  claim if result is some(found) {
    found.barge.name == name
      and (any each in @harbour.barges { identical(each, found.barge) })
      and @fleet.sightings.get(name)?.report == found.report
      and (found.direction == :inbound) == (found.report.state == :outside)
      and identical(found.harbour, @harbour)
      and identical(found.water, @water())
      and found.now == @now
      and found.agreed_limit == @limits.by_barge.get(name)
  }

  barge = try @harbour.barges.first_where(each => each.name == name)
  report = (try @fleet.sightings.get(name)).report
  direction = try report.state.awaits
  agreed_limit = @limits.by_barge.get(name)
  Departure { ..@departure_upon(barge, report), direction, now: @now, agreed_limit }
}

// Returns the departure of a barge that has only just made this report. An agreed limit bounds
// what's supposed to have been loaded since a report, so it has no bearing on this one.
pub fn Situation.departure_upon(self, barge: Barge, report: Report) -> Departure {
  direction = report.state.next
  Departure { harbour: @harbour, water: @water(), barge, report, direction, now: report.time }
}

pub fn Situation.is_closed(self, span: Span) -> Bool { @closures.overlap(span, @minute()) }

// Returns whether another barge is in the channel, with or without advice, and may be during
// `span`.
pub fn Situation.is_blocked(self, name: Str, span: Span, clearances: [Clearance]) -> Bool {
  claim result == any other in @harbour.barges {
    other.name != name
      and @time_in_channel(other, clearances) is some(taken)
      and taken.start < span.end
      and span.start < taken.end
  }

  @harbour.barges.any(other => {
    other.name != name
      and @time_in_channel(other, clearances) is some(taken)
      and taken.overlaps(span)
  })
}

// Returns the time for which a barge that's in the channel keeps others out. One that set off as it
// was last told to isn't overdue, and gets no further passage, before its time to be across.
pub fn Situation.time_in_channel(self, barge: Barge, clearances: [Clearance]) -> Span? {
  claim (result is not none) == (@fleet.sightings.get(barge.name)?.is_in_channel() == true)
  claim if result is some(span) { span.start <= @minute() < span.end }
  claim if result is some(span)
      and @fleet.sightings.get(barge.name) is some(seen)
      and seen.time_in_channel(barge, @now) is some(passages) {
    span.start == passages.start
      and span.end
        == if clearances.last_where(each => each.barge == barge.name) is some(told)
            and told.direction == seen.report.state.makes
            and told.leave_by is some(leave_by)
            and seen.since.seconds() < 60 * leave_by
            and @now.seconds() < 60 * told.span.end {
              min(passages.end, told.span.end)
            } else {
              passages.end
            }
  }

  sighting = try @fleet.sightings.get(barge.name)
  renewed = try sighting.time_in_channel(barge, @now)
  held = clearances.last_where(each => each.barge == barge.name) else return renewed
  if held.was_kept_to(sighting) and @minute() < held.span.end {
    Span { ..renewed, end: min(renewed.end, held.span.end) }
  } else {
    renewed
  }
}

// Returns whether a barge that was told to leave can be located by its reports alone. One that has
// been taken out of the site file will send no more, and isn't waited for.
pub fn Situation.accounts_for(self, held: Clearance) -> Bool {
  (@fleet.sightings.get(held.barge) is some(sighting) and held.is_settled_by(sighting.report))
    or not @harbour.barges.any(barge => barge.name == held.barge)
}
