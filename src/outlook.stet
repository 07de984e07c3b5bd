// The rolling plan. It plays the next 24 hours forward from the standing advice, with the adviser's
// own planner, to see when the dredger will have a barge. Nothing in it is advice.
import ./adviser
import ./book { Book, Crossing }
import ./channel
import ./fleet { Direction, Phase, Report }
import ./planner { Departure }
import ./site { Barge }
import ./situation { Situation }
import ./units { Minute, Span }

pub data Loading { barge: Text, span: Span, up_to_t: Int }
pub data Passage { barge: Text, crossing: Crossing, is_booked: Bool }

pub data Outlook {
  period: Span,
  loadings: List<Loading>,
  passages: List<Passage>,
  gaps: List<Span>,  // when the dredger has no barge
}

pub fn forecast(facts: Situation, notes: Book) -> Outlook {
  claim result.period.start == facts.minute() and result.period.end == facts.minute() + 24 * 60

  // A minute is in a gap exactly when the plan has no barge loading in it.
  claim every minute in result.period.start..result.period.end {
    result.gaps.any(gap => gap.start <= minute < gap.end)
      == not result.loadings.any(each => each.span.start <= minute < each.span.end)
  }

  // The dredger loads one barge at a time.
  claim take_turns(result.loadings)

  period = Span { start: facts.minute(), end: facts.minute() + planner.horizon }
  var play = Play { facts, notes, berth_free_at: period.start }
  for barge in in_booked_order(adviser.queue(facts), notes) { play.begin(barge) }
  play.run_until(period.end)

  loadings = play.loadings.filter(loading => loading.span.start < period.end)
  passages = play.passages.filter(passage => passage.crossing.start < period.end)
  gaps = period.stretches_where(minute => not loadings.any(each => each.span.has(minute)))
  Outlook { period, loadings, passages, gaps }
}

pub spec fn take_turns(loadings: [Loading]) -> Bool {
  every i, loading in loadings {
    every earlier in 0..i { loadings[earlier].span.end <= loading.span.start }
  }
}

// At a changeover two barges may report loading, and the one that's due to leave first is filled
// first.
fn in_booked_order(barges: [Barge], notes: Book) -> List<Barge> {
  barges.sorted_by(barge => notes.advice_for(barge.name)?.crossing.start else Int.max_value())
}

// An empty barge reaches the bar from the sea, or the dredger from the bar.
data Arrival { barge: Barge, place: Place, minute: Minute }
type Place = bar | dredger

type Play {
  facts: Situation,
  notes: read Book,
  berth_free_at: Minute,
  arrivals: List<Arrival> = [],
  loadings: List<Loading> = [],
  passages: List<Passage> = [],
}
  claim take_turns(@loadings)
  claim every loading in @loadings { loading.span.end <= @berth_free_at }

// Takes a barge from where it was last reported to its next arrival. One that has gone silent isn't
// counted on.
fn Play.begin(edit self, barge: Barge) {
  sighting = @facts.fleet.fresh_sighting(barge.name, @facts.harbour, @facts.now) else return
  now = @facts.minute()
  since = units.minute_of(sighting.since)
  across = channel.time_under_way(barge, @notes.clearances, @facts)?.end else now
  match sighting.report.state {
    :queued => @arrivals.push(Arrival { barge, place: :dredger, minute: now })
    :outbound => @arrive_after(barge, :outbound, across)
    :inbound => @arrive_after(barge, :inbound, across)
    :at_sea =>
      @arrivals.push(Arrival { barge, place: :bar, minute: max(since + barge.at_sea_min, now) })
    :loading | :loaded | :outside => @follow_advice(barge)
  }
}

// Plans the crossing that a barge needs now. It gets no more mud once it's told to wait or leave,
// and none while another has the dredger.
fn Play.follow_advice(edit self, barge: Barge) {
  facts = @facts
  present = facts.departure_of(barge.name) else panic("it was reported needing a crossing")
  report = present.report
  advice = @notes.advice_for(barge.name)
  booked = advice?.crossing
  wants_more = report.state == :loading and report.load_t < (booked?.load_t else barge.capacity_t)

  departure = if report.state == :loading and advice?.action is some(:wait | :leave_now) {
    facts.departure_upon(barge, Report { ..report, time: facts.now, state: :loaded })
  } else if wants_more and @berth_free_at > facts.minute() {
    facts.departure_upon(barge, Report { ..report, time: units.moment_of(@berth_free_at) })
  } else {
    present
  }

  @depart(departure, booked)
}

// Barges take the channel in the order in which they could book it. On a tie, the one that has
// waited longer goes first, which also keeps the queue for the dredger in order.
fn Play.run_until(edit self, end: Minute) {
  while @arrivals.find_min_by(arrival => (@books_at(arrival), arrival.minute)) is some(first) {
    ready = @books_at(@arrivals[first])
    Arrival { barge, place, .. } = @arrivals.remove(first)
    if ready >= end { continue }

    state: Phase = if place == :bar { :outside } else { :loading }
    time = max(units.moment_of(ready), @facts.now)
    empty = Report { time, state, load_t: 0, draft_m: barge.empty_draft_m }
    @depart(@facts.departure_upon(barge, empty), none)
  }
}

// A barge books its crossing on reaching the bar, or as it begins loading.
fn Play.books_at(self, arrival: Arrival) -> Minute {
  if arrival.place == :bar { arrival.minute } else { max(arrival.minute, @berth_free_at) }
}

// Takes a barge to its next arrival. One with no window drops out of the plan.
fn Play.depart(edit self, departure: Departure, booked: Crossing?) {
  passage = @choose_passage(departure, booked) else return
  crossing = passage.crossing
  @load_for(departure, crossing)
  @passages.push(passage)
  @arrive_after(departure.barge, crossing.direction, crossing.end)
}

// If a barge can't be filled in time for its booking, the adviser will think again when that's due,
// and so the plan does now.
fn Play.choose_passage(self, departure: Departure, booked: Crossing?) -> Passage? {
  name = departure.barge.name
  if booked is some(kept)
      and (departure.report.state != :loading or departure.loadable_by(kept.start) >= kept.load_t) {
    return Passage { barge: name, crossing: kept, is_booked: true }
  }

  crossing = try departure.best_crossing(span => @can_plan(name, span))
  Passage { barge: name, crossing, is_booked: false }
}

// Gives a barge the dredger until it has the load for its crossing, if it's short of that.
fn Play.load_for(edit self, departure: Departure, crossing: Crossing) {
  if departure.report.state != :loading or departure.aboard() >= crossing.load_t { return }

  tonnes = crossing.load_t - departure.aboard()
  seconds = (tonnes * 3600).ceil_div(departure.harbour.loading_t_per_hour)
  filled = (departure.now.seconds() + seconds).ceil_div(60)
  span = Span {
    start: max(units.minute_of(departure.now), @berth_free_at),
    end: min(filled, crossing.start),
  }

  if span.start < span.end {
    @loadings.push(Loading { barge: departure.barge.name, span, up_to_t: crossing.load_t })
    @berth_free_at = span.end
  }
}

// Adds the arrival that follows a crossing which ends at `across`.
fn Play.arrive_after(edit self, barge: Barge, direction: Direction, across: Minute) {
  @arrivals.push(match direction {
    :outbound => Arrival { barge, place: :bar, minute: across + barge.at_sea_min }
    :inbound => Arrival { barge, place: :dredger, minute: across }
  })
}

fn Play.can_plan(self, name: Str, span: Span) -> Bool {
  not @passages.any(passage => passage.crossing.span().overlaps(span))
    and channel.can_book(name, span, @notes, @facts)
}
