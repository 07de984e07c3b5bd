// Chooses when one barge should cross, and with how much aboard.
import ./book { Crossing }
import ./fleet { Direction, Report }
import ./site { Barge, Site, Tonnes }
import ./tide { Water }
import ./units { Metres, Minute, Span }

// How far ahead the keeper looks, in minutes.
pub const horizon = 24 * 60

// A barge that needs a crossing, and all that bears on it apart from other traffic.
pub data Departure {
  harbour: read Site,
  water: Water,
  barge: read Barge,
  report: Report,
  direction: Direction,
  now: Moment,
  agreed_limit: Tonnes? = none,  // where its loading is taken to stop
} where report.load_t <= (agreed_limit else report.load_t)

pub fn Departure.aboard(self) -> Tonnes {
  claim if @agreed_limit is some(limit) {
    result == min(@report.load_at(@now, @barge, @harbour), limit)
  } else {
    result == @report.load_at(@now, @barge, @harbour)
  }

  load = @report.load_at(@now, @barge, @harbour)
  if @agreed_limit is some(limit) { min(load, limit) } else { load }
}

pub fn Departure.can_take_more(self) -> Bool {
  @report.state == :loading and @report.load_t < @barge.capacity_t
}

// Returns the most that the barge can have aboard by `start`. If it has stopped at its limit, it
// can only go on from now.
pub fn Departure.loadable_by(self, start: Minute) -> Tonnes {
  then = max(@now, units.moment_of(start))
  resumed = Report { ..@report, time: @now, load_t: @aboard() }
  min(@report.load_at(then, @barge, @harbour), resumed.load_at(then, @barge, @harbour))
}

pub fn Departure.crossing_at(self, start: Minute, load_t: Tonnes) -> Crossing {
  leave_by = start + @harbour.leeway_min
  Crossing { direction: @direction, start, leave_by, end: leave_by + @barge.passage_min, load_t }
}

// Raises a crossing's limit to what's aboard, if the barge has gone over it.
pub fn Departure.with_all_aboard(self, crossing: Crossing) -> Crossing {
  claim if @keeps_margin(crossing) { @keeps_margin(result) }

  Crossing { ..crossing, load_t: max(crossing.load_t, @aboard()) }
}

// Returns the depth that the water has to exceed, with `load_t` aboard or more if there already is.
pub fn Departure.depth_needed(self, load_t: Tonnes) -> Metres {
  // A barge that's loaded right up to its limit still has its whole margin.
  claim (result - @harbour.margin_m - @barge.empty_draft_m).units * @barge.capacity_t
    >= (@barge.full_draft_m - @barge.empty_draft_m).units * load_t

  // So does one that's over its limit already, or that sits deeper than its load explains.
  claim result >= @report.draft_with(max(load_t, @aboard()), @barge) + @harbour.margin_m

  @report.draft_with(max(load_t, @aboard()), @barge) + @harbour.margin_m
}

// The rule for a crossing: however late the barge sets off, it has water all the way.
pub spec fn Departure.keeps_margin(self, crossing: Crossing) -> Bool {
  crossing.end >= crossing.leave_by + @barge.passage_min
    and @water.is_deeper_than(@depth_needed(crossing.load_t), crossing.span())
}

pub spec fn Departure.lies_ahead(self, crossing: Crossing) -> Bool {
  crossing.direction == @direction and units.minute_of(@now) <= crossing.start < crossing.leave_by
}

pub fn Departure.has_water_for(self, crossing: Crossing) -> Bool {
  claim result == @keeps_margin(crossing)

  // Whatever the sums on loads say, the hull as it was last measured doesn't touch.
  claim if result {
    @water.is_deeper_than(@report.draft_m + @harbour.margin_m, crossing.span())
  }

  crossing.end >= crossing.leave_by + @barge.passage_min
    and @water.exceeds(@depth_needed(crossing.load_t), crossing.span())
}

pub fn Departure.leaves_reserve(self, crossing: Crossing) -> Bool {
  @water.exceeds(@depth_needed(crossing.load_t) + @harbour.reserve_m, crossing.span())
}

// Returns how well a crossing uses the barge, as loads or tonnes for each minute of its round. This
// is what weighs leaving part-loaded on the ebb against filling up and waiting for the next tide.
pub fn Departure.worth(self, crossing: Crossing) -> F64 {
  until_start = max(crossing.start - units.minute_of(@now), 0)
  round = F64(until_start + 2 * @barge.passage_min + @barge.at_sea_min)
  if @report.state != :loading { return 1.0 / round }

  loading_so_far = 60.0 * F64(@aboard()) / F64(@harbour.loading_t_per_hour)
  F64(crossing.load_t) / (loading_so_far + round)
}

// The reserve is given up only for a gain like that of catching a tide.
const gain_worth_the_reserve = 1.25

// Returns the crossing that uses the barge best, or none if there's none within the horizon.
pub fn Departure.best_crossing(self, can_book: pure fn(Span) -> Bool) -> Crossing? {
  claim if result is some(crossing) { @keeps_margin(crossing) and can_book(crossing.span()) }
  claim if result is some(crossing) { @lies_ahead(crossing) }
  claim if result is some(crossing) { crossing.load_t <= max(@barge.capacity_t, @report.load_t) }

  roomy = @search(@harbour.reserve_m, max(@barge.capacity_t, @aboard()), can_book)
  tight = @search(0, @aboard(), can_book) else return roomy
  if roomy is some(usual) and @worth(tight) < @worth(usual) * gain_worth_the_reserve {
    usual
  } else {
    tight
  }
}

// Tries each minute in turn, with as much aboard as the dredger, the water and `max_load` allow.
fn Departure.search(
  self,
  reserve: Metres,
  max_load: Tonnes,
  can_book: pure fn(Span) -> Bool,
) -> Crossing? {
  claim if result is some(crossing) { @keeps_margin(crossing) and can_book(crossing.span()) }
  claim if result is some(crossing) { @lies_ahead(crossing) and crossing.load_t <= max_load }

  is_loading = @report.state == :loading
  if is_loading and max_load == 0 { return none }

  first = units.minute_of(@now)
  var best: Crossing? = none
  for start in first..first + horizon {
    span = @crossing_at(start, 0).span()
    depth = @water.least_depth(span) else continue
    floatable = @report.tonnes_below(depth - @harbour.margin_m - reserve, @barge)
    load = min(min(floatable, @loadable_by(start)), max_load)
    if load < @aboard() or (is_loading and load == 0) { continue }

    crossing = @crossing_at(start, load)
    if not (@has_water_for(crossing) and can_book(span)) { continue }
    if not (best is some(earlier) and @worth(earlier) >= @worth(crossing)) { best = crossing }

    // A later start could carry no more.
    if not is_loading or load == max_load { break }
  }

  best
}
