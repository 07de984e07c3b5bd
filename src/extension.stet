// Gives a skipper who has been told to leave more time to set off.
import ./adviser
import ./book { Book, Crossing, Notice }
import ./channel
import ./rules
import ./situation { Situation }

pub table Refusal | reason: Str {
  wrong_minutes   | "MINUTES must be a whole number from 1 to 30"
  not_leaving     | "no LEAVE NOW stands for it"
  barge_moved     | "it's no longer waiting for that crossing"
  unacknowledged  | "its skipper hasn't acknowledged the standing notice"
  stale_gauge     | "a gauge is stale or stuck"
  stale_report    | "it has no recent report"
  over_limit      | "it has reported more than its load limit"
  channel_closed  | "its crossing would run into a closure"
  too_shallow     | "it wouldn't have enough water"
  channel_taken   | "another barge has the channel for some of that time"
}

// Returns the new notice. It's advice to leave like any other, and has to meet the same rules.
pub fn grant(edit notes: Book, name: Str, digits: Str, facts: Situation) -> Notice {
  claim if fails { identical(notes, old notes) }
  claim if succeeds {
    digits.to_int() is some(added)
      and rules.is_extension(old notes, notes, name, added, facts)
      and notes.notices.get(name) == result
  }

  minutes = digits.to_int() else fail Refusal.wrong_minutes
  if not (1 <= minutes <= 30) { fail Refusal.wrong_minutes }
  crossing = standing_departure(notes, name, facts) else fail Refusal.not_leaving
  departure = facts.departure_of(name) else fail Refusal.barge_moved
  if departure.direction != crossing.direction { fail Refusal.barge_moved }
  if notes.is_awaiting_skipper(name) { fail Refusal.unacknowledged }
  if not facts.has_fresh_gauges() { fail Refusal.stale_gauge }
  if not facts.has_fresh_report(name) { fail Refusal.stale_report }
  if departure.report.load_t > crossing.load_t { fail Refusal.over_limit }

  longer = crossing.extended_by(minutes)
  if facts.is_closed(longer.span()) { fail Refusal.channel_closed }
  if not departure.has_water_for(longer) { fail Refusal.too_shallow }
  if not channel.can_book(name, longer.span(), notes, facts) { fail Refusal.channel_taken }

  proof adviser.safe_crossing_floats(name, longer, facts)
  prove rules.may_be_sent(name, longer, notes, facts)
  notes.extend(name, crossing, minutes)
  prove rules.replaces_clearance(old notes, notes, name, crossing, longer)
  prove rules.may_be_sent(name, longer, notes, facts)
  notes.notices[name]
}

// Returns the crossing on which the barge may set off now. Advice that the clock has left behind is
// still in the book until the next revision.
fn standing_departure(notes: Book, name: Str, facts: Situation) -> Crossing? {
  advice = try notes.advice_for(name)
  is_due = advice.crossing.start <= facts.minute() < advice.crossing.leave_by
  if advice.action == :leave_now and is_due { advice.crossing } else { none }
}
