// The rules in NOTES.md, for the claims of the adviser and the keeper. They're stated on the site,
// the table, the readings and the reports themselves, so that a slip in the code that applies a
// rule can't change the rule too. The part event_rules has those on what a single event may do.
part event_rules

import ./book { Advice, Book, Clearance, Crossing, Notice }
import ./closures { Closure, Closures }
import ./events { Event }
import ./fleet { Answer, Direction, Fleet, Phase, Report, Sighting }
import ./gauges { Gauges }
import ./knowledge { Knowledge }
import ./limits { Limits }
import ./site { Barge, Tonnes }
import ./situation { Situation }
import ./units { Minute, Span }
import ./wording

// ## Water

// Each barge that has advice is waiting for that crossing, can still set off, and will float.
// One that's told to leave may go this minute, so its crossing has to include this minute.
pub spec fn keeps_afloat(notes: Book, facts: Situation) -> Bool {
  every name, notice in notes.notices {
    if notice.content is :advice(advice) {
      can_cross(name, advice.crossing, facts)
        and (advice.action != :leave_now or advice.crossing.start <= facts.minute())
    }
  }
}

pub spec fn can_cross(name: Str, crossing: Crossing, facts: Situation) -> Bool {
  facts.now.seconds() < 60 * crossing.leave_by
    and facts.fleet.sightings.get(name) is some(sighting)
    and is_waiting_to_go(sighting.report, crossing.direction)
    and any barge in facts.harbour.barges {
      barge.name == name and clears_the_bar(barge, sighting.report, crossing, facts)
    }
}

spec fn is_waiting_to_go(report: Report, direction: Direction) -> Bool {
  if direction == :outbound { report.state is :loading | :loaded } else { report.state == :outside }
}

// By every gauge, at every minute from the earliest start to the latest finish, there's more water
// than the barge draws plus the margin. A skipper who has agreed to a limit is trusted to keep to
// it, unless the report is over it.
pub spec fn clears_the_bar(
  barge: Barge,
  report: Report,
  crossing: Crossing,
  facts: Situation,
) -> Bool {
  unchecked = report.load_at(facts.now, barge, facts.harbour)
  aboard = if facts.limits.by_barge.get(barge.name) is some(limit) and report.load_t <= limit {
    min(unchecked, limit)
  } else {
    unchecked
  }

  crossing.leave_by + barge.passage_min <= crossing.end
    and floats_throughout(barge, report, max(crossing.load_t, aboard), crossing, 0, facts)
}

spec fn floats_throughout(
  barge: Barge,
  report: Report,
  load: Int,
  crossing: Crossing,
  reserve_mm: Int,
  facts: Situation,
) -> Bool {
  (first, last) = (crossing.start - facts.tides.first, crossing.end - facts.tides.first)
  spare = facts.harbour.bar_depth_m.units - facts.harbour.margin_m.units - reserve_mm
  0 <= first <= last < facts.tides.heights.size and every _, residual in facts.gauges.latest {
    every i in first..=last {
      floats(barge, report, load, spare + facts.tides.heights[i].units + residual.height.units)
    }
  }
}

// With that load the barge draws less than `depth_mm`, both by its build and by its measured draft.
pub spec fn floats(barge: Barge, report: Report, load: Int, depth_mm: Int) -> Bool {
  range = barge.full_draft_m.units - barge.empty_draft_m.units
  range * load < (depth_mm - barge.empty_draft_m.units) * barge.capacity_t
    and range * (load - report.load_t) < (depth_mm - report.draft_m.units) * barge.capacity_t
}

// ## Loads

// No barge is told to load beyond its capacity or into the reserve, or to leave with less than it
// has reported aboard.
pub spec fn sets_workable_limits(before: Book, after: Book, facts: Situation) -> Bool {
  every name, notice in after.notices {
    if before.notices.get(name) != notice and notice.content is :advice(advice) {
      can_be_obeyed(name, advice, facts)
    }
  }
}

pub spec fn can_be_obeyed(name: Str, advice: Advice, facts: Situation) -> Bool {
  limit = advice.crossing.load_t
  match advice.action {
    :keep_loading => may_load_for(name, advice.crossing, facts)
    :leave_now =>
      facts.fleet.sightings.get(name) is some(sighting) and sighting.report.load_t <= limit
    :wait => true
  }
}

pub spec fn may_load_for(name: Str, crossing: Crossing, facts: Situation) -> Bool {
  (limit, reserve_mm) = (crossing.load_t, facts.harbour.reserve_m.units)
  facts.fleet.sightings.get(name) is some(sighting) and any barge in facts.harbour.barges {
    barge.name == name
      and limit <= barge.capacity_t
      and floats_throughout(barge, sighting.report, limit, crossing, reserve_mm, facts)
  }
}

// Loading is taken to stop at a limit that has just been acknowledged, or else where it was, but
// only while the barge is reported loading with no more than that.
pub spec fn follows_agreements(was: Limits, before: Book, after: Book, known: Knowledge) -> Bool {
  every name: Text {
    is_just_acknowledged = before.notices.get(name)?.is_acknowledged == false
      and after.notices.get(name)?.is_acknowledged == true
    earlier = was.by_barge.get(name)
    agreed = if is_just_acknowledged { limit_in(before, name) else earlier } else { earlier }
    is_kept = agreed is some(limit)
      and known.fleet.sightings.get(name) is some(sighting)
      and sighting.report.state == :loading
      and sighting.report.load_t <= limit
    known.limits.by_barge.get(name) == if is_kept { agreed } else { none }
  }
}

// Where loading was taken to stop, a higher limit counts at once, and a lower one doesn't.
pub spec fn follows_higher_limits(before: Limits, after: Limits, notes: Book) -> Bool {
  every name: Text {
    was = before.by_barge.get(name)
    is_raised = was is some(agreed) and limit_in(notes, name) is some(limit) and limit > agreed
    after.by_barge.get(name) == if is_raised { limit_in(notes, name) } else { was }
  }
}

spec fn limit_in(notes: Book, name: Str) -> Tonnes? {
  if notes.notices.get(name)?.content is some(:advice(advice))
      and advice.crossing.direction == :outbound {
    advice.crossing.load_t
  } else {
    none
  }
}

// ## The channel

// Once a barge's booking has begun, no other holds a clearance, or is reported in the channel
// without having been declared clear since.
pub spec fn keeps_apart(notes: Book, facts: Situation) -> Bool {
  every name, notice in notes.notices {
    if notice.content is :advice(advice) and advice.crossing.start <= facts.minute() {
      has_channel_alone(name, notes, facts)
    }
  }
}

spec fn has_channel_alone(name: Str, notes: Book, facts: Situation) -> Bool {
  (every held in notes.clearances { held.barge == name }) and every other in facts.harbour.barges {
    other.name == name
      or facts.fleet.sightings.get(other.name)?.report.state is not some(:outbound | :inbound)
      or facts.fleet.sightings.get(other.name)?.is_declared_clear == true
  }
}

// A clearance lasts until its time is over and its barge is accounted for.
pub spec fn forgets_no_barge(before: Book, after: Book, facts: Situation) -> Bool {
  every held in before.clearances {
    after.clearances.has(held)
      or (held.span.end <= facts.minute() and is_accounted_for(held, facts))
  }
}

spec fn is_accounted_for(held: Clearance, facts: Situation) -> Bool {
  (held.direction is some(direction) and has_set_off(held.barge, direction, facts))
    or (facts.fleet.sightings.get(held.barge) is some(sighting)
      and sighting.report.time.seconds() >= 60 * (held.leave_by else held.span.end) + 60)
    or every barge in facts.harbour.barges { barge.name != held.barge }
}

spec fn has_set_off(name: Str, direction: Direction, facts: Situation) -> Bool {
  facts.fleet.sightings.get(name) is some(sighting)
    and (direction == :outbound) == (sighting.report.state is :outbound | :at_sea | :outside)
}

// The barge is keeping others out, its report is stale, and each time to be across by has come.
pub spec fn may_be_declared_clear(name: Str, notes: Book, facts: Situation) -> Bool {
  latest = facts.fleet.sightings.get(name)
  is_in_channel =
    latest?.report.state is some(:outbound | :inbound) and latest?.is_declared_clear == false
  is_missing = any held in notes.clearances {
    held.barge == name and not is_accounted_for(held, facts)
  }

  (is_in_channel or is_missing)
    and not (latest is some(sighting)
      and -1m <= facts.now - sighting.report.time <= facts.harbour.stale_after_s)
    and every held in notes.clearances { held.barge != name or held.span.end <= facts.minute() }
}

// A barge is only told to leave once its booking has begun, and then it holds a clearance.
pub spec fn clears_each_departure(before: Book, after: Book, facts: Situation) -> Bool {
  every name, notice in after.notices {
    if before.notices.get(name) != notice and departure_in(notice) is some(crossing) {
      crossing.start <= facts.minute()
        and any held in after.clearances { is_held_for(held, name, crossing) }
    }
  }
}

spec fn is_held_for(held: Clearance, name: Str, crossing: Crossing) -> Bool {
  held.barge == name
    and held.span == crossing.span()
    and held.direction == crossing.direction
    and held.leave_by == crossing.leave_by
}

spec fn departure_in(notice: Notice) -> Crossing? {
  if notice.content is :advice(advice) and advice.action == :leave_now {
    advice.crossing
  } else {
    none
  }
}

// ## Extensions

// The only change is that this barge's advice to leave, which was acknowledged and hadn't lapsed,
// has been replaced by safe advice whose two times are that much later.
pub spec fn is_extension(
  before: Book,
  after: Book,
  name: Str,
  minutes: Int,
  facts: Situation,
) -> Bool {
  earlier = before.notices.get(name) else return false
  latest = after.notices.get(name) else return false
  was = departure_in(earlier) else return false
  longer = departure_in(latest) else return false
  1 <= minutes <= 30
    and earlier.is_acknowledged
    and facts.now.seconds() < 60 * was.leave_by
    and latest.number == before.next_number
    and not latest.is_acknowledged
    and (longer.direction, longer.load_t, longer.start) == (was.direction, was.load_t, was.start)
    and longer.leave_by == was.leave_by + minutes
    and longer.end == was.end + minutes
    and may_be_sent(name, longer, after, facts)
    and replaces_clearance(before, after, name, was, longer)
    and every other: Text {
      other == name or after.notices.get(other) == before.notices.get(other)
    }
}

// All that the rules ask of new advice to leave, apart from what every Book claims.
pub spec fn may_be_sent(name: Str, crossing: Crossing, notes: Book, facts: Situation) -> Bool {
  facts.has_fresh_gauges()
    and facts.has_fresh_report(name)
    and crossing.start <= facts.minute()
    and can_cross(name, crossing, facts)
    and can_be_obeyed(name, Advice { action: :leave_now, crossing }, facts)
    and has_channel_alone(name, notes, facts)
    and is_outside_closures(crossing, facts)
}

pub spec fn replaces_clearance(
  before: Book,
  after: Book,
  name: Str,
  was: Crossing,
  longer: Crossing,
) -> Bool {
  (any held in after.clearances { is_held_for(held, name, longer) })
    and (every held in before.clearances {
      after.clearances.has(held) or is_held_for(held, name, was)
    })
    and every held in after.clearances {
      before.clearances.has(held) or is_held_for(held, name, longer)
    }
}

// ## Closures

pub spec fn avoids_closures(notes: Book, facts: Situation) -> Bool {
  every _, notice in notes.notices {
    if notice.content is :advice(advice) { is_outside_closures(advice.crossing, facts) }
  }
}

pub spec fn is_outside_closures(crossing: Crossing, facts: Situation) -> Bool {
  every _, closure in facts.closures.standing {
    not is_closed_by(closure, crossing.span(), facts.minute())
  }
}

pub spec fn is_closed_by(closure: Closure, span: Span, now: Minute) -> Bool {
  closure.from < span.end and span.start < (closure.until else end_of_hour(closure, now))
}

// One that's until further notice has its first hour, and each later one that has begun.
spec fn end_of_hour(closure: Closure, now: Minute) -> Int {
  closure.from + 60 * (1 + max(now - closure.from, 0) / 60)
}

// `due` is the first minute after `now` in which a closure gets another hour, if any will.
pub spec fn is_next_renewal(due: Minute?, closures: Closures, now: Minute) -> Bool {
  (every _, closure in closures.standing {
    if closure.until is none { due is some(first) and first <= end_of_hour(closure, now) }
  })
    and if due is some(first) {
      any _, closure in closures.standing {
        closure.until is none and first == end_of_hour(closure, now)
      }
    }
}

pub spec fn keeps_no_booking(before: Book, after: Book) -> Bool {
  every _, notice in after.notices {
    if notice.content is :advice(_) { notice.number >= before.next_number }
  }
}

// However long a closure turns out to last, a barge that's told to leave is across before it
// begins.
pub spec fn sends_nobody_into_a_closure(notes: Book, facts: Situation) -> Bool {
  every _, notice in notes.notices {
    if departure_in(notice) is some(crossing) {
      every _, closure in facts.closures.standing { facts.minute() < crossing.end <= closure.from }
    }
  }
}

// ## Notices

pub spec fn adds_no_advice(before: Book, after: Book) -> Bool {
  every name, notice in after.notices {
    notice.content is :withdrawal(_) or before.notices.get(name) == notice
  }
}

// Apart from withdrawals, a barge only gets a notice while its latest report is recent.
pub spec fn advises_no_silent_barge(before: Book, after: Book, facts: Situation) -> Bool {
  every name, notice in after.notices {
    notice.content is :withdrawal(_)
      or before.notices.get(name) == notice
      or (facts.fleet.sightings.get(name) is some(sighting)
        and facts.now - sighting.report.time <= facts.harbour.stale_after_s)
  }
}

// No notice has changed, but for being acknowledged.
pub spec fn says_the_same(before: Book, after: Book) -> Bool {
  every name: Text {
    after.notices.get(name)?.content == before.notices.get(name)?.content
      and after.notices.get(name)?.number == before.notices.get(name)?.number
  }
}

// A notice ends only when another replaces it, or its barge sets off as it was told to.
pub spec fn drops_nothing_in_silence(before: Book, after: Book, facts: Situation) -> Bool {
  every name, notice in before.notices {
    after.notices.has(name) or was_acted_on(name, notice, facts)
  }
}

spec fn was_acted_on(name: Str, notice: Notice, facts: Situation) -> Bool {
  departure_in(notice) is some(crossing) and has_set_off(name, crossing.direction, facts)
}

// A skipper who owed an acknowledgement still owes one, and hasn't been told to leave since.
// Setting off when told to counts as one.
pub spec fn waits_for_skippers(before: Book, after: Book, facts: Situation) -> Bool {
  every name, owed in before.notices {
    owed.is_acknowledged
      or was_acted_on(name, owed, facts)
      or (after.notices.get(name) is some(latest)
        and not latest.is_acknowledged
        and (latest == owed or departure_in(latest) is none))
  }
}
