// The rolling plan. It plays the next 24 hours forward from the standing advice, with the adviser's
// own planner, to see when the dredger will have a barge. Nothing in it is advice.
import ./adviser
import ./book { Advice, Book, Crossing }
import ./fleet { Direction, Phase, Report }
import ./planner { Departure }
import ./site { Barge }
import ./situation { Situation }
import ./units { Minute, Span }

pub data Loading { barge: Text, span: Span, up_to_t: Int }
pub data Passage { barge: Text, crossing: Crossing, is_booked: Bool }

pub data Outlook {
  period: Span,
  loadings: List<Loading>,
  passages: List<Passage>,
  gaps: List<Span>,  // when the dredger has no barge
}

pub fn forecast(facts: Situation, notes: Book) -> Outlook {
  claim result.period.start == facts.minute() and result.period.end == facts.minute() + 24 * 60

  // A minute is in a gap exactly when the plan has no barge loading in it.
  claim every minute in result.period.start..result.period.end {
    result.gaps.any(gap => gap.start <= minute < gap.end)
      == not result.loadings.any(each => each.span.start <= minute < each.span.end)
  }

  // The dredger loads one barge at a time.
  claim take_turns(result.loadings)

  period = Span { start: facts.minute(), end: facts.minute() + planner.horizon }
  var play = Play { facts, notes, berth_free_at: period.start }
  for barge in in_booked_order(adviser.queue(facts), notes) { play.begin(barge) }
  play.run_until(period.end)

  loadings = play.loadings.filter(loading => loading.span.start < period.end)
  passages = play.passages.filter(passage => passage.crossing.start < period.end)
  gaps = period.stretches_where(minute => not loadings.any(each => each.span.has(minute)))
  Outlook { period, loadings, passages, gaps }
}

pub spec fn take_turns(loadings: [Loading]) -> Bool {
  every i, loading in loadings {
    every earlier in 0..i { loadings[earlier].span.end <= loading.span.start }
  }
}

// At a changeover two barges may report loading, and the one that's due to leave first is filled
// first.
fn in_booked_order(barges: [Barge], notes: Book) -> List<Barge> {
  barges.sorted_by(barge => notes.advice_for(barge.name)?.crossing.start else Int.max_value())
}

// An empty barge reaches the bar from the sea, or the dredger from the bar.
data Arrival { barge: Barge, place: Place, minute: Minute }
type Place = bar | dredger

type Play {
  facts: Situation,
  notes: read Book,
  berth_free_at: Minute,
  arrivals: List<Arrival> = [],
  loadings: List<Loading> = [],
  passages: List<Passage> = [],
}
  claim take_turns(@loadings)
  claim every loading in @loadings { loading.span.end <= @berth_free_at }

// Takes a barge from where it was last reported to its next arrival. One that has gone silent isn't
// counted on.
fn Play.begin(edit self, barge: Barge) {
  sighting = @facts.fleet.fresh_sighting(barge.name, @facts.harbour, @facts.now) else return
  now = @facts.minute()
  since = units.minute_of(sighting.since)
  across = @facts.time_in_channel(barge, @notes.clearances)?.end else now
  advice = @notes.advice_for(barge.name)
  match sighting.report.state {
    :queued => @arrivals.push(Arrival { barge, place: :dredger, minute: now })
    :outbound => @cross(barge, :outbound, across)
    :inbound => @cross(barge, :inbound, across)
    :at_sea =>
      @arrivals.push(Arrival { barge, place: :bar, minute: max(since + barge.at_sea_min, now) })
    :loading => @finish_loading(barge, sighting.report, advice)
    :loaded | :outside => @depart(barge, sighting.report, @facts.now, advice?.crossing)
  }
}

// A barge gets no more mud once it's told to wait or leave, and none while another has the dredger.
fn Play.finish_loading(edit self, barge: Barge, report: Report, advice: Advice?) {
  booked = advice?.crossing
  if advice?.action is some(:wait | :leave_now) {
    @depart(barge, Report { ..report, state: :loaded }, @facts.now, booked)
  } else if @berth_free_at <= @facts.minute()
      or report.load_t >= (booked?.load_t else barge.capacity_t) {
    @depart(barge, report, @facts.now, booked)
  } else {
    time = units.moment_of(@berth_free_at)
    @depart(barge, Report { ..report, time }, time, booked)
  }
}

// Barges take the channel in the order in which they could book it. On a tie, the one that has
// waited longer goes first, which also keeps the queue for the dredger in order.
fn Play.run_until(edit self, end: Minute) {
  while @arrivals.find_min_by(arrival => (@books_at(arrival), arrival.minute)) is some(first) {
    ready = @books_at(@arrivals[first])
    Arrival { barge, place, .. } = @arrivals.remove(first)
    if ready >= end { continue }

    state: Phase = if place == :bar { :outside } else { :loading }
    time = max(units.moment_of(ready), @facts.now)
    @depart(barge, Report { time, state, load_t: 0, draft_m: barge.empty_draft_m }, time, none)
  }
}

// A barge books its crossing on reaching the bar, or as it begins loading.
fn Play.books_at(self, arrival: Arrival) -> Minute {
  if arrival.place == :bar { arrival.minute } else { max(arrival.minute, @berth_free_at) }
}

// Adds a barge's loading, if any, and its crossing. A barge with no window drops out of the plan.
fn Play.depart(edit self, barge: Barge, report: Report, now: Moment, booked: Crossing?) {
  harbour = @facts.harbour
  departure = Departure {
    harbour,
    water: @facts.water(),
    barge,
    report,
    direction: report.state.next,
    now,
    agreed_limit: @facts.limits.by_barge.get(barge.name),
  }

  // If it can't be filled in time for its booking, the adviser will think again when that's due,
  // and so the plan does now.
  is_loading = report.state == :loading
  is_booked =
    booked is some(kept) and not (is_loading and departure.loadable_by(kept.start) < kept.load_t)
  chosen = if is_booked {
    booked
  } else {
    departure.best_crossing(span => @is_free(barge.name, span))
  }

  crossing = chosen else return

  if is_loading and departure.aboard() < crossing.load_t {
    seconds = ((crossing.load_t - departure.aboard()) * 3600).ceil_div(harbour.loading_t_per_hour)
    filled = (now.seconds() + seconds).ceil_div(60)
    span = Span {
      start: max(units.minute_of(now), @berth_free_at),
      end: min(filled, crossing.start),
    }

    if span.start < span.end {
      @loadings.push(Loading { barge: barge.name, span, up_to_t: crossing.load_t })
      @berth_free_at = span.end
    }
  }

  @passages.push(Passage { barge: barge.name, crossing, is_booked })
  @cross(barge, crossing.direction, crossing.end)
}

// Adds the arrival that follows a crossing which ends at `across`.
fn Play.cross(edit self, barge: Barge, direction: Direction, across: Minute) {
  @arrivals.push(match direction {
    :outbound => Arrival { barge, place: :bar, minute: across + barge.at_sea_min }
    :inbound => Arrival { barge, place: :dredger, minute: across }
  })
}

fn Play.is_free(self, name: Str, span: Span) -> Bool {
  not @passages.any(passage => passage.crossing.span().overlaps(span))
    and adviser.is_free(span, @notes, name, @facts)
}
