// Who has the channel, and when. A barge keeps others out in three ways:
// - It's booked. The book sees to it that bookings don't overlap.
// - It was told to leave, and so holds a clearance until it's accounted for.
// - It's under way, which is to say reported in the channel, with or without advice.
import ./book { Book, Clearance }
import ./fleet { Sighting }
import ./site { Barge }
import ./situation { Situation }
import ./units { Minute, Span }

// Returns whether the channel is open during `span`, and no other barge has any of that time.
pub fn can_book(name: Str, span: Span, notes: Book, facts: Situation) -> Bool {
  notes.has_room_for(name, span)
    and not meets_barge_told_to_leave(name, span, notes.clearances, facts.minute())
    and not meets_barge_under_way(name, span, notes.clearances, facts)
    and not facts.is_closed(span)
}

// Returns the barges that can't be called back, each with a time for which it keeps others out. One
// may be under way and have been told to leave, even more than once, so it may be listed again.
pub fn holders(clearances: [Clearance], facts: Situation) -> List<(Text, Span)> {
  var found = clearances.map(held => (copy held.barge, time_held(held, facts.minute())))
  for barge in facts.harbour.barges {
    if time_under_way(barge, clearances, facts) is some(span) { found.push((barge.name, span)) }
  }

  found
}

// ## Told to leave

// Returns whether another barge that was told to leave may be in the channel during `span`, even if
// it should have been across by now.
pub fn meets_barge_told_to_leave(
  name: Str,
  span: Span,
  clearances: [Clearance],
  now: Minute,
) -> Bool {
  // While another barge has a clearance, nobody has the present minute.
  claim if span.start <= now < span.end { result == clearances.any(held => held.barge != name) }

  clearances.any(held => held.barge != name and time_held(held, now).overlaps(span))
}

// A clearance gets its whole time again, each time that runs out.
fn time_held(held: Clearance, now: Minute) -> Span {
  units.renewed_span(held.span.start, max(held.span.end - held.span.start, 1), now)
}

// Returns whether a barge that was told to leave can be located by its reports alone. One that has
// been taken out of the site file will send no more, and isn't waited for.
pub fn is_accounted_for(held: Clearance, facts: Situation) -> Bool {
  (facts.fleet.sightings.get(held.barge) is some(sighting) and held.is_settled_by(sighting.report))
    or not facts.harbour.barges.any(barge => barge.name == held.barge)
}

// ## Under way

// Returns whether another barge is reported in the channel, and may be there during `span`.
pub fn meets_barge_under_way(
  name: Str,
  span: Span,
  clearances: [Clearance],
  facts: Situation,
) -> Bool {
  claim result == any other in facts.harbour.barges {
    other.name != name
      and time_under_way(other, clearances, facts) is some(taken)
      and taken.start < span.end
      and span.start < taken.end
  }

  facts.harbour.barges.any(other => {
    other.name != name
      and time_under_way(other, clearances, facts) is some(taken)
      and taken.overlaps(span)
  })
}

// Returns the time for which a barge that's under way keeps others out. One that set off as it was
// last told to isn't overdue, and gets no further passage, before its time to be across.
pub fn time_under_way(barge: Barge, clearances: [Clearance], facts: Situation) -> Span? {
  claim (result is not none) == (facts.fleet.sightings.get(barge.name)?.is_in_channel() == true)
  claim if result is some(span) { span.start <= facts.minute() < span.end }
  claim if result is some(span)
      and facts.fleet.sightings.get(barge.name) is some(seen)
      and passages_so_far(seen, barge, facts.now) is some(passages) {
    span.start == passages.start
      and span.end
        == if clearances.last_where(each => each.barge == barge.name) is some(told)
            and told.direction == seen.report.state.makes
            and told.leave_by is some(leave_by)
            and seen.since.seconds() < 60 * leave_by
            and facts.now.seconds() < 60 * told.span.end {
              min(passages.end, told.span.end)
            } else {
              passages.end
            }
  }

  sighting = try facts.fleet.sightings.get(barge.name)
  renewed = try passages_so_far(sighting, barge, facts.now)
  held = clearances.last_where(each => each.barge == barge.name) else return renewed
  if held.was_kept_to(sighting) and facts.minute() < held.span.end {
    Span { ..renewed, end: min(renewed.end, held.span.end) }
  } else {
    renewed
  }
}

// Returns the whole passages that a barge has begun since it was first reported in the channel,
// whatever it was told. Another begins each time that one runs out.
fn passages_so_far(sighting: Sighting, barge: Barge, now: Moment) -> Span? {
  claim (result is none)
    == (sighting.is_declared_clear or sighting.report.state is not :outbound | :inbound)
  claim if result is some(span) { span.start <= units.minute_of(now) < span.end }
  claim if result is some(span) {
    span.start == min(units.minute_of(sighting.since), units.minute_of(now))
      and span.start + barge.passage_min <= span.end <= units.minute_of(now) + barge.passage_min
  }

  if not sighting.is_in_channel() { return none }
  units.renewed_span(units.minute_of(sighting.since), barge.passage_min, units.minute_of(now))
}
