// Takes the operator's word that a silent barge is clear of the channel.
import ./book { Book }
import ./channel
import ./knowledge { Knowledge }
import ./rules
import ./situation { Situation }
import ./units

pub table Refusal | reason: Str {
  not_in_the_way  | "it isn't keeping anyone out of the channel"
  fresh_report    | "its latest report is fresh"
  too_soon        | "its time to be across hasn't come"
}

// Frees the channel of that barge, whether it was reported there or told to leave.
pub fn accept(edit known: Knowledge, edit notes: Book, name: Str, now: Moment) {
  if refusal(name, notes, Situation(known, now)) is some(reason) { fail reason }

  known.declare_clear(name)
  notes.drop_past_clearances(units.minute_of(now), held => held.barge == name)
}

fn refusal(name: Str, notes: Book, facts: Situation) -> Refusal? {
  claim (result is none) == rules.may_be_declared_clear(name, notes, facts)

  has_time_left =
    notes.clearances.any(held => held.barge == name and held.span.end > facts.minute())
  is_missing =
    notes.clearances.any(held => held.barge == name and not channel.is_accounted_for(held, facts))
  is_in_channel = facts.fleet.sightings.get(name)?.is_in_channel() == true
  if not (has_time_left or is_missing or is_in_channel) { return :not_in_the_way }
  if facts.has_fresh_report(name) { return :fresh_report }
  if has_time_left { :too_soon } else { none }
}
