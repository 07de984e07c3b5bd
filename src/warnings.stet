// What the operator should know about, apart from the advice. A warning's words stay the same for
// as long as it lasts, which is how the keeper tells a new one from one that it has printed.
import ./book { Book }
import ./channel
import ./planner
import ./site { Barge }
import ./situation { Situation }
import ./units { Span }

pub fn current(facts: Situation, notes: Book) -> List<Text> {
  var warnings = List<Text>()
  for gauge in facts.harbour.gauges {
    if facts.gauges.is_stuck(gauge.name) {
      warnings.push("gauge {gauge.name} is stuck, so nobody gets new advice")
    } else if facts.gauges.is_stale(gauge.name, facts.harbour, facts.now) {
      warnings.push("gauge {gauge.name} is stale, so nobody gets new advice")
    }
  }

  for barge in facts.harbour.barges { warnings.append(about_barge(barge, facts, notes)) }
  warnings.append(about_closures(facts, notes))

  if facts.tides.last() < facts.minute() + planner.horizon {
    warnings.push("the tide table ends at {units.timestamp(units.moment_of(facts.tides.last()))}")
  }

  warnings
}

fn about_barge(barge: Barge, facts: Situation, notes: Book) -> List<Text> {
  var warnings = List<Text>()
  if not facts.has_fresh_report(barge.name) {
    warnings.push("barge {barge.name} has no recent report, so it gets no new advice")
  }

  if notes.clearances.any(held => held.barge == barge.name and not held.span.has(facts.minute())) {
    warnings.push(
      "barge {barge.name} was told to leave, and isn't known to be clear, so nobody else is sent"
    )
  }

  sighting = facts.fleet.sightings.get(barge.name) else return warnings
  passage = channel.time_under_way(barge, notes.clearances, facts) else return warnings
  if not notes.clearances.any(held => held.barge == barge.name) {
    warnings.push("barge {barge.name} is in the channel, and is overdue or wasn't told to leave")
  }

  rest = Span { start: facts.minute(), end: passage.end }
  draft = sighting.report.draft_with(sighting.report.load_t, barge)
  if not facts.water().exceeds(draft + facts.harbour.margin_m, rest) {
    warnings.push("barge {barge.name} is in the channel, and may have less than its margin")
  }

  warnings
}

fn about_closures(facts: Situation, notes: Book) -> List<Text> {
  holders = channel.holders(notes.clearances, facts)
  var warnings = Set<Text>()
  for number, closure in facts.closures.standing {
    for (name, span) in holders {
      if span.overlaps(closure.as_planned(facts.minute())) {
        warnings.add("barge {name} may be in the channel during closure {number}")
      }
    }
  }

  warnings.keys()
}
