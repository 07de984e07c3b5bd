// Brings the book into line with the situation. It withdraws the advice that no longer holds, and
// then gives or revises advice for each barge that needs a crossing.
import ./book { Action, Advice, Book, Clearance, Crossing, Notice, Reason }
import ./channel
import ./planner { Departure }
import ./rules { adds_no_advice }
import ./site { Barge, Tonnes }
import ./situation { Situation }
import ./units { Minute, Span }

// Returns the notices that it issued, with their barges. A withdrawal is among them even if new
// advice follows it at once. If a closure has just got another hour, every booking is withdrawn,
// so that all the barges choose again in the queue's order.
pub fn revise(
  edit notes: Book,
  facts: Situation,
  is_closure_renewed: Bool,
) -> List<(Text, Notice)> {
  // Every crossing that's advised, whether just now or earlier, is safe by the latest news.
  claim holds_only_safe_advice(notes, facts)
  claim rules.keeps_afloat(notes, facts) and rules.keeps_apart(notes, facts) by {
    safe_advice_does_no_harm(notes, facts)
  }

  claim rules.avoids_closures(notes, facts)
  claim if is_closure_renewed { rules.keeps_no_booking(old notes, notes) }
  claim rules.sets_workable_limits(old notes, notes, facts)
  claim rules.forgets_no_barge(old notes, notes, facts)
  claim rules.clears_each_departure(old notes, notes, facts)
  claim rules.waits_for_skippers(old notes, notes, facts)
  claim rules.drops_nothing_in_silence(old notes, notes, facts)
  claim book.revives_nothing(old notes, notes)

  // While a gauge is stale, the only new notices are withdrawals.
  claim if not facts.has_fresh_gauges() { adds_no_advice(old notes, notes) }
  claim rules.advises_no_silent_barge(old notes, notes, facts)

  // No notice is issued that the caller doesn't hear of.
  claim every name, notice in notes.notices {
    notice.number < old notes.next_number or result.has((name, notice))
  }

  // Nor does it hear of any advice that doesn't stand.
  claim every (name, notice) in result {
    notice.content is :withdrawal(_) or notes.notices.get(name) == notice
  }

  notes.drop_past_clearances(facts.minute(), held => channel.is_accounted_for(held, facts))
  first_withdrawal = notes.next_number
  withdraw_outdated(edit notes, facts, is_closure_renewed)
  withdrawals = notes.notices_from(first_withdrawal)
  if not facts.has_fresh_gauges() { return withdrawals }

  first_advice = notes.next_number
  for barge in queue(facts) {
    invariant notes.next_number >= first_advice
    invariant every name, notice in notes.notices {
      if first_withdrawal <= notice.number < first_advice { withdrawals.has((name, notice)) }
    }

    if facts.has_fresh_report(barge.name) { advise(edit notes, barge.name, facts) }
  }

  withdrawals + notes.notices_from(first_advice)
}

pub spec fn holds_only_safe_advice(notes: Book, facts: Situation) -> Bool {
  every name, notice in notes.notices {
    if notice.content is :advice(advice) {
      may_stand(name, advice.crossing, notes, facts) and not is_early(advice, facts)
    }
  }
}

spec fn may_stand(name: Str, crossing: Crossing, notes: Book, facts: Situation) -> Bool {
  is_safe(name, crossing, facts)
    and not channel.meets_barge_under_way(name, crossing.span(), notes.clearances, facts)
    and (facts.minute() < crossing.start or every held in notes.clearances { held.barge == name })
}

// The barge still has time to set off, has water for the crossing, and won't meet a closure.
pub spec fn is_safe(name: Str, crossing: Crossing, facts: Situation) -> Bool {
  facts.departure_of(name) is some(departure)
    and departure.direction == crossing.direction
    and facts.minute() < crossing.leave_by < crossing.end
    and departure.keeps_margin(crossing)
    and rules.is_outside_closures(crossing, facts)
}

proof fn safe_advice_does_no_harm(notes: Book, facts: Situation) {
  require holds_only_safe_advice(notes, facts)
  claim rules.keeps_afloat(notes, facts)
  claim rules.keeps_apart(notes, facts)

  prove every name, notice in notes.notices {
    if notice.content is :advice(advice) { rules.can_cross(name, advice.crossing, facts) }
  } by {
    if notice.content is :advice(advice) { safe_crossing_floats(name, advice.crossing, facts) }
  }
}

pub proof fn safe_crossing_floats(name: Str, crossing: Crossing, facts: Situation) {
  require is_safe(name, crossing, facts)
  claim rules.can_cross(name, crossing, facts)

  departure = facts.departure_of(name) else return
  load = max(crossing.load_t, departure.aboard())
  needed = departure.depth_needed(crossing.load_t).units - facts.harbour.margin_m.units
  prove every depth: Int {
    if depth > needed { rules.floats(departure.barge, departure.report, load, depth) }
  }
}

// ## Withdrawing

fn withdraw_outdated(edit notes: Book, facts: Situation, is_closure_renewed: Bool) {
  claim holds_only_safe_advice(notes, facts) and adds_no_advice(old notes, notes)
  claim rules.waits_for_skippers(old notes, notes, facts)
  claim rules.drops_nothing_in_silence(old notes, notes, facts)
  claim notes.clearances == old notes.clearances and book.revives_nothing(old notes, notes)
  claim if is_closure_renewed {
    every _, notice in notes.notices { notice.content is not :advice(_) }
  }

  names = notes.notices.keys()
  for at, name in names {
    invariant adds_no_advice(old notes, notes)
    invariant every other, notice in notes.notices {
      if notice.content is :advice(advice) {
        names[at..].has(other)
          or (may_stand(other, advice.crossing, notes, facts)
            and not is_early(advice, facts)
            and not is_closure_renewed)
      }
    }

    review(edit notes, name, facts, is_closure_renewed)
  }
}

fn review(edit notes: Book, name: Str, facts: Situation, is_closure_renewed: Bool) {
  advice = notes.advice_for(name) else {
    if facts.departure_of(name) is none { notes.withdraw(name, :barge_moved) }
    return
  }

  if has_set_off(name, advice, facts) {
    notes.forget_notice(name)
  } else if is_closure_renewed {
    notes.withdraw(name, :channel_closed)
  } else if objection(name, advice, notes, facts) is some(reason) {
    notes.withdraw(name, reason)
  }
}

// A slow report may first show the barge on the other side.
fn has_set_off(name: Str, advice: Advice, facts: Situation) -> Bool {
  advice.action == :leave_now
    and facts.fleet.sightings.get(name) is some(sighting)
    and sighting.report.state.next != advice.crossing.direction
}

// Returns whether the advice sends a barge out before the time whose water was checked, as it
// can once the clock has been set back.
fn is_early(advice: Advice, facts: Situation) -> Bool {
  advice.action == :leave_now and facts.minute() < advice.crossing.start
}

// Returns why advice can no longer stand, if it can't. The skipper is given the first reason that
// applies, so a lapse is told before another barge that's only unaccounted for.
fn objection(name: Str, advice: Advice, notes: Book, facts: Situation) -> Reason? {
  claim if result is none {
    may_stand(name, advice.crossing, notes, facts) and not is_early(advice, facts)
  }

  if is_early(advice, facts) { return :window_closed }

  crossing = advice.crossing
  (span, now) = (crossing.span(), facts.minute())
  departure = facts.departure_of(name) else return :barge_moved
  if departure.direction != crossing.direction { return :barge_moved }
  if facts.is_closed(span) { return :channel_closed }
  if not departure.has_water_for(crossing) { return :window_closed }
  if channel.meets_barge_under_way(name, span, notes.clearances, facts) { return :channel_blocked }
  if now >= crossing.leave_by { return :missed }
  if channel.meets_barge_told_to_leave(name, span, notes.clearances, now) {
    return :channel_blocked
  }

  none
}

// ## Advising

// Returns the barges in the order in which they choose their crossings.
pub fn queue(facts: Situation) -> List<Barge> {
  barges = facts.harbour.barges
  ends = barges.map(barge => first_window_end(barge, facts) else Int.max_value())
  List.filled_by(barges.size, at => at).sorted_by(at => ends[at]).map(at => barges[at])
}

// This goes by water alone, and by what the barge has reported aboard. Returns none if it needs no
// crossing, has no window, or has one that outlasts the plan.
fn first_window_end(barge: Barge, facts: Situation) -> Minute? {
  report = (try facts.departure_of(barge.name)).report
  period = Span { start: facts.minute(), end: facts.minute() + planner.horizon }
  windows = facts.windows(barge, report.draft_with(report.load_t, barge), period)
  end = (try windows.first()).end
  if end < period.end { end } else { none }
}

// A booking that still holds is only changed for this much gain, since each change has to be
// acknowledged.
const gain_worth_a_change = 1.03

fn advise(edit notes: Book, name: Str, facts: Situation) {
  claim if holds_only_safe_advice(old notes, facts) { holds_only_safe_advice(notes, facts) }
  claim rules.sets_workable_limits(old notes, notes, facts)
  claim rules.clears_each_departure(old notes, notes, facts)
  claim rules.waits_for_skippers(old notes, notes, facts)
  claim every other, _ in old notes.notices { notes.notices.has(other) }
  claim every held in old notes.clearances { notes.clearances.has(held) }
  claim book.revives_nothing(old notes, notes)
  claim every other, notice in notes.notices {
    (old notes).notices.get(other) == notice
      or (other == name and notice.number >= old notes.next_number)
  }

  departure = facts.departure_of(name) else return
  standing = notes.advice_for(name)
  if standing?.action == :leave_now or has_missed_in_silence(notes, name) { return }

  crossing = choose_crossing(notes, name, departure, facts) else {
    if notes.notices.get(name)?.content != :no_window { notes.advise_no_window(name) }
    return
  }

  advice = advice_on(crossing, notes, name, departure, facts)
  if standing == advice { return }

  notes.advise(name, advice)
  proof sending_blocks_nobody(old notes, notes, name, advice.crossing, facts)
}

// Returns what to tell a barge whose booking is to be `crossing`.
fn advice_on(
  crossing: Crossing,
  notes: Book,
  name: Str,
  departure: Departure,
  facts: Situation,
) -> Advice {
  proved require identical(facts.departure_of(name), some(departure))
  proved require notes.advice_for(name)?.crossing == crossing
    or is_open(crossing, notes, name, departure, facts)
  proved require if departure.can_take_more() { crossing.load_t <= departure.barge.capacity_t }
  claim notes.has_room_for(name, result.crossing.span())
  claim if holds_only_safe_advice(notes, facts) { may_stand(name, result.crossing, notes, facts) }
  claim notes.advice_for(name) == result or rules.can_be_obeyed(name, result, facts)
  claim if result.action == :leave_now {
    result.crossing.start <= facts.minute() and not notes.is_awaiting_skipper(name)
  }

  if crossing.start <= facts.minute() and not notes.is_awaiting_skipper(name) {
    laden = departure.with_all_aboard(crossing)
    return Advice {
      action: :leave_now,
      crossing: with_full_leeway(laden, notes, name, departure, facts),
    }
  }

  prove if departure.can_take_more() and departure.leaves_reserve(crossing) {
    rules.may_load_for(name, crossing, facts)
  } by {
    limit_leaves_reserve(name, crossing, facts)
  }

  Advice { action: action_until(crossing, notes.advice_for(name), departure), crossing }
}

// A barge that's told to leave isn't in the channel yet, so its clearance changes nobody's time
// there.
proof fn sending_blocks_nobody(
  before: Book,
  after: Book,
  name: Str,
  crossing: Crossing,
  facts: Situation,
) {
  require facts.departure_of(name) is not none
  require after.clearances == before.clearances
    or after.clearances == before.clearances + [Clearance(name, crossing)]
  claim every barge in facts.harbour.barges {
    channel.time_under_way(barge, after.clearances, facts)
      == channel.time_under_way(barge, before.clearances, facts)
  }
}

proof fn limit_leaves_reserve(name: Str, crossing: Crossing, facts: Situation) {
  require facts.departure_of(name) is some(found)
    and crossing.load_t <= found.barge.capacity_t
    and found.leaves_reserve(crossing)
  claim rules.may_load_for(name, crossing, facts)

  departure = facts.departure_of(name) else return
  needed = departure.depth_needed(crossing.load_t).units - facts.harbour.margin_m.units
  prove every depth: Int {
    if depth > needed {
      rules.floats(departure.barge, departure.report, crossing.load_t, depth)
    }
  }
}

// A skipper who missed a departure and hasn't answered since would only tie up the channel again.
fn has_missed_in_silence(notes: Book, name: Str) -> Bool {
  notes.notices.get(name) is some(notice)
    and notice.content is :withdrawal(withdrawal)
    and withdrawal.reason == :missed
    and not notice.is_acknowledged
}

// The crossing could be booked afresh, given that `departure` is that barge's.
spec fn is_open(
  crossing: Crossing,
  notes: Book,
  name: Str,
  departure: Departure,
  facts: Situation,
) -> Bool {
  notes.has_room_for(name, crossing.span())
    and if identical(facts.departure_of(name), some(departure)) {
      may_stand(name, crossing, notes, facts)
    }
}

// Returns the barge's booking, unless it has none that suits it or there's a clearly better one.
fn choose_crossing(notes: Book, name: Str, departure: Departure, facts: Situation) -> Crossing? {
  claim if result is some(chosen) {
    notes.advice_for(name)?.crossing == chosen or is_open(chosen, notes, name, departure, facts)
  }

  claim if result is some(chosen) and departure.can_take_more() {
    chosen.load_t <= departure.barge.capacity_t
  }

  best = departure.best_crossing(span => channel.can_book(name, span, notes, facts))
  standing = notes.advice_for(name) else return best
  booked = standing.crossing

  // A booking that was made for an overfull barge is no limit to load up to.
  if departure.can_take_more() and booked.load_t > departure.barge.capacity_t { return best }

  expected = Crossing { ..booked, load_t: expected_load(standing, departure) }
  if best is some(other)
      and departure.worth(other) > departure.worth(expected) * gain_worth_a_change {
    other
  } else {
    booked
  }
}

// Slow loading is only held against a booking once it's due, or a stopped dredger would bring a
// change every few minutes. But a barge that has to wait gets no nearer to its limit.
fn expected_load(standing: Advice, departure: Departure) -> Tonnes {
  booked = standing.crossing
  if booked.start <= units.minute_of(departure.now) { return departure.aboard() }
  is_waiting = action_until(booked, standing, departure) == :wait
  if is_waiting { min(booked.load_t, departure.aboard()) } else { booked.load_t }
}

// A ripple doesn't end a KEEP LOADING that stands, but a new one has to leave the whole reserve.
fn action_until(crossing: Crossing, standing: Advice?, departure: Departure) -> Action {
  has_room = departure.can_take_more() and departure.report.load_t < crossing.load_t
  is_told_already = standing == Advice { action: :keep_loading, crossing }
  if has_room and (is_told_already or departure.leaves_reserve(crossing)) {
    :keep_loading
  } else {
    :wait
  }
}

// Moves a booking that has already begun up to now, if water and traffic allow, so that the skipper
// isn't left with seconds to set off in.
fn with_full_leeway(
  crossing: Crossing,
  notes: Book,
  name: Str,
  departure: Departure,
  facts: Situation,
) -> Crossing {
  claim result == crossing
    or (result.start == facts.minute() and is_open(result, notes, name, departure, facts))
  claim result.load_t == crossing.load_t

  moved = departure.crossing_at(facts.minute(), crossing.load_t)
  if departure.has_water_for(moved) and channel.can_book(name, moved.span(), notes, facts) {
    moved
  } else {
    crossing
  }
}
