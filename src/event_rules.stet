// The rules on what one event may do to the keeper, before any revision follows it.
part of rules

// ## Readings

// What's known of a gauge only changes by that gauge's own reading.
pub spec fn takes_in_readings(event: Event, before: Situation, after: Gauges) -> Bool {
  every name: Text {
    if event is :reading(gauge, reading) and gauge == name {
      after.has_taken_in(before.gauges, name, reading, before.harbour, before.tides, before.now)
    } else {
      after.latest.get(name) == before.gauges.latest.get(name)
        and after.runs.get(name) == before.gauges.runs.get(name)
    }
  }
}

// An unchanging level never raises the correction.
pub spec fn gains_no_water_by_a_repeat(event: Event, before: Gauges, after: Gauges) -> Bool {
  if event is :reading(name, reading)
      and before.runs.get(name)?.level == reading.level_m
      and before.correction() is some(earlier) {
    after.correction() is some(correction) and correction <= earlier
  }
}

// ## Answers

// What's known of a barge only changes by that barge's own answer, or by `clear`.
pub spec fn takes_in_answers(event: Event, notes: Book, before: Situation, after: Fleet) -> Bool {
  every name: Text {
    (was, latest) = (before.fleet.sightings.get(name), after.sightings.get(name))
    if event is :answer(barge, answer) and barge == name {
      has_taken_in(answer, was, latest, before.now)
    } else {
      latest == was or (accepts_clear(event, name, notes, before) and latest is not none)
    }
  }
}

// A barge that says it's in the channel is taken to be there, whatever its clock says, and whatever
// else is wrong with its answer.
pub spec fn hides_no_barge(event: Event, after: Fleet) -> Bool {
  if event is :answer(name, answer) and state_of(answer) is :outbound | :inbound {
    after.sightings.get(name)?.report.state == state_of(answer)
  }
}

// All that an answer does to its barge's report. One from the channel whose date can't be believed
// counts as of the present. Any other is kept with its own date, unless that's ahead or outdated.
pub spec fn has_taken_in(answer: Answer, was: Sighting?, latest: Sighting?, now: Moment) -> Bool {
  own = time_of(answer)
  is_ahead = own is some(time) and time - now > 1m
  is_outdated = own is some(time)
    and was is some(known)
    and time < known.report.time
    and known.report.time - now <= 1m
  is_misdated = own is none or is_ahead or (is_outdated and was?.report.state != state_of(answer))

  if state_of(answer) is :outbound | :inbound and is_misdated {
    is_kept_as_of(answer, now, latest) and latest?.report.acknowledged == was?.report.acknowledged
  } else if is_ahead or is_outdated {
    latest == was
  } else {
    is_kept_as_of(answer, own else now, latest)
      and if answer is :sound(report) { latest?.report == report }
  }
}

spec fn is_kept_as_of(answer: Answer, time: Moment, latest: Sighting?) -> Bool {
  latest?.report is some(kept)
    and (kept.time, kept.state) == (time, state_of(answer))
    and if answer is :sound(report) {
      (kept.load_t, kept.draft_m) == (report.load_t, report.draft_m)
    }
}

spec fn state_of(answer: Answer) -> Phase {
  match answer {
    :sound(report) => report.state
    :faulty(fragment, _) => fragment.state
  }
}

pub spec fn time_of(answer: Answer) -> Moment? {
  match answer {
    :sound(report) => report.time
    :faulty(fragment, _) => fragment.time
  }
}

// Only the operator, or the barge's own report with that number, can acknowledge a notice.
pub spec fn invents_no_acknowledgement(event: Event, before: Book, after: Book) -> Bool {
  every name, notice in before.notices {
    after.notices.get(name) == notice
      or event is :command(_)
      or (event is :answer(barge, :sound(report))
        and barge == name
        and report.acknowledged == notice.number)
  }
}

// ## Declaring a barge clear

// A declaration leaves the barge's report as it was, and lasts until one with another time or state
// is kept.
pub spec fn follows_declarations(
  event: Event,
  notes: Book,
  before: Situation,
  after: Fleet,
) -> Bool {
  every name, sighting in after.sightings {
    earlier = before.fleet.sightings.get(name)
    if accepts_clear(event, name, notes, before) {
      earlier is some(was) and sighting == Sighting { ..was, is_declared_clear: true }
    } else {
      sighting.is_declared_clear
        == (earlier is some(was)
          and was.is_declared_clear
          and (was.report.time, was.report.state) == (sighting.report.time, sighting.report.state))
    }
  }
}

// No clearance is added. Only an accepted `clear` ends any, and it ends all those of its own barge.
pub spec fn frees_only_the_declared(
  event: Event,
  before: Book,
  after: Book,
  facts: Situation,
) -> Bool {
  (every held in after.clearances { before.clearances.has(held) })
    and every held in before.clearances {
      after.clearances.has(held) == not accepts_clear(event, held.barge, before, facts)
    }
}

spec fn accepts_clear(event: Event, name: Str, notes: Book, facts: Situation) -> Bool {
  event is :command(line)
    and line.words().list() is ["clear", named]
    and named == name
    and (any barge in facts.harbour.barges { barge.name == name })
    and may_be_declared_clear(name, notes, facts)
}

// ## Extending

pub spec fn is_order_to_extend(event: Event) -> Bool {
  event is :command(line) and line.words().list() is ["extend", ..]
}

// The event is an `extend` that has been carried out, and its notice is among the lines to print.
pub spec fn has_extended(
  event: Event,
  before: Book,
  after: Book,
  facts: Situation,
  lines: [Text],
) -> Bool {
  event is :command(line)
    and line.words().list() is ["extend", name, digits]
    and digits.to_int() is some(minutes)
    and is_extension(before, after, name, minutes, facts)
    and after.notices.get(name) is some(notice)
    and lines.has(wording.notice_line(name, notice))
}

// ## Closing and opening

// Only `open` with its own number ends a closure, and nothing alters one. A new one has a number
// that has never been used.
pub spec fn follows_closure_orders(event: Event, before: Closures, after: Closures) -> Bool {
  after.next_number >= before.next_number
    and (every number, closure in before.standing {
      if is_order_to_open(event, number) {
        not after.standing.has(number)
      } else {
        after.standing.get(number) == closure
      }
    })
    and every number, _ in after.standing {
      before.standing.has(number) or (event is :command(_) and number == before.next_number)
    }
}

spec fn is_order_to_open(event: Event, number: Int) -> Bool {
  event is :command(line) and line.words().list() is ["open", digits] and digits.to_int() == number
}
