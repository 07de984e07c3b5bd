// Everything that the keeper knows at one moment, apart from what it has advised.
import ./closures { Closures }
import ./fleet { Fleet, Report }
import ./gauges { Gauges }
import ./knowledge { Knowledge }
import ./limits { Limits }
import ./planner { Departure }
import ./site { Barge, Site }
import ./tide { Table, Water }
import ./units { Metres, Minute, Span }

pub type Situation {
  pub readonly harbour: read Site,
  pub readonly tides: read Table,
  pub readonly gauges: read Gauges,
  pub readonly fleet: read Fleet,
  pub readonly closures: read Closures,
  pub readonly limits: read Limits,
  pub readonly now: Moment,
}
  claim @limits.are_kept_by(@fleet)

pub fn Situation.new(known: Knowledge, now: Moment) -> Situation {
  Situation {
    harbour: known.harbour,
    tides: known.tides,
    gauges: known.gauges,
    fleet: known.fleet,
    closures: known.closures,
    limits: known.limits,
    now,
  }
}

pub fn Situation.minute(self) -> Minute {
  claim 60 * result <= @now.seconds() < 60 * result + 60

  units.minute_of(@now)
}

// Until a gauge has been read, this is the table as supplied. No advice is given on that.
pub fn Situation.water(self) -> Water {
  claim every _, residual in @gauges.latest { result.correction <= residual.height }
  claim result.bar_depth == @harbour.bar_depth_m and identical(result.table, @tides)

  Water { table: @tides, bar_depth: @harbour.bar_depth_m, correction: @gauges.correction() else 0 }
}

// Returns the stretches of `period` that have water for that draft, and are long enough to book.
pub fn Situation.windows(self, barge: Barge, draft: Metres, period: Span) -> List<Span> {
  @water().windows(draft + @harbour.margin_m, period, @harbour.leeway_min + barge.passage_min)
}

pub fn Situation.has_fresh_gauges(self) -> Bool {
  claim result == every gauge in @harbour.gauges {
    @gauges.latest.get(gauge.name) is some(residual)
      and -1m <= @now - residual.time <= @harbour.stale_after_s
      and @gauges.runs.get(gauge.name)?.is_stuck == false
  }

  @gauges.are_all_fresh(@harbour, @now)
}

pub fn Situation.has_fresh_report(self, name: Str) -> Bool {
  claim result
    == (@fleet.sightings.get(name) is some(sighting)
      and -1m <= @now - sighting.report.time <= @harbour.stale_after_s)

  @fleet.fresh_sighting(name, @harbour, @now) is not none
}

// Returns none unless the barge is one of the site's, and was last reported needing a crossing.
pub fn Situation.departure_of(self, name: Str) -> Departure? {
  claim (result is not none)
    == (@harbour.barges.any(each => each.name == name)
      and @fleet.sightings.get(name)?.report.state is some(:loading | :loaded | :outside))

  // It's that barge, with its own latest report, in this harbour's water, now.
  claim if result is some(found) {
    found.barge.name == name
      and (any each in @harbour.barges { identical(each, found.barge) })
      and @fleet.sightings.get(name)?.report == found.report
      and (found.direction == :inbound) == (found.report.state == :outside)
      and identical(found.harbour, @harbour)
      and identical(found.water, @water())
      and found.now == @now
      and found.agreed_limit == @limits.by_barge.get(name)
  }

  barge = try @harbour.barges.first_where(each => each.name == name)
  report = (try @fleet.sightings.get(name)).report
  direction = try report.state.awaits
  agreed_limit = @limits.by_barge.get(name)
  Departure { ..@departure_upon(barge, report), direction, now: @now, agreed_limit }
}

// Returns the departure of a barge that has only just made this report. An agreed limit bounds
// what's supposed to have been loaded since a report, so it has no bearing on this one.
pub fn Situation.departure_upon(self, barge: Barge, report: Report) -> Departure {
  direction = report.state.next
  Departure { harbour: @harbour, water: @water(), barge, report, direction, now: report.time }
}

pub fn Situation.is_closed(self, span: Span) -> Bool { @closures.overlap(span, @minute()) }
