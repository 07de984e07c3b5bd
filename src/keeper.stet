// The keeper's whole state. It's told what has happened and what time it is, and gathers the lines
// to print. It uses no ports.
part commands

import json { Json }
import ./adviser
import ./board
import ./book { Book }
import ./bulletin { Bulletin }
import ./closures { Closure, Closures }
import ./declaration
import ./events { Event }
import ./extension
import ./fleet { Answer, Fleet }
import ./gauges { Gauges, Reading, Run }
import ./knowledge { Knowledge }
import ./outlook
import ./rules
import ./site { Site }
import ./situation { Situation }
import ./tide { Table }
import ./troubles { Troubles }
import ./units { Minute }
import ./warnings
import ./wording

// What has to outlast a restart: the numbers that have been used, who may be in the channel, how
// long each gauge has kept its level, and when the channel is closed.
pub data Record {
  notes: Book,
  fleet: Fleet,
  gauge_runs: Map<Text, Run> = Map(),
  closures: Closures = Closures.new(),
}

pub Record is Json { is_saved = true }

pub fn Record.new() -> Record { Record { notes: Book.new(), fleet: Fleet.new() } }

pub type Keeper {
  pub readonly known: Knowledge,
  pub readonly notes: Book,
  // When a closure will next get another hour, as of the last revision. No booking outlasts a
  // restart, so this isn't saved.
  next_renewal: Minute? = none,
  troubles: Troubles = Troubles.new(),
  pub readonly bulletin: Bulletin = Bulletin.new(),
  is_plan_wanted: Bool = false,
}
  // No advice stands until every gauge has been read, so a rule about the readings covers them all.
  claim (every gauge in @known.harbour.gauges { @known.gauges.latest.has(gauge.name) })
    or every _, notice in @notes.notices { notice.content is :withdrawal(_) }
  claim every method {
    identical(@known.harbour, old @known.harbour) and identical(@known.tides, old @known.tides)
  }
  claim every method { book.revives_nothing(old @notes, @notes) }
  claim every method except [think] { @next_renewal == old @next_renewal }
  claim every method except [think] {
    rules.follows_agreements(old @known.limits, old @notes, @notes, @known)
  }
  claim every method except [think, handle, obey, record_answer, acknowledge] {
    identical(@known.limits, old @known.limits)
  }
  claim every method except [think, handle, obey, extend] {
    rules.says_the_same(old @notes, @notes)
  }
  claim every method except [think, handle, obey, extend, declare_clear] {
    @notes.clearances == old @notes.clearances
  }
  claim every method except [think, handle, obey, close_channel, end_closure] {
    identical(@known.closures, old @known.closures)
  }

// Nobody was watching the tide since the record was saved, so any advice in it is withdrawn.
pub fn Keeper.start(take harbour: Site, take tides: Table, record: Record, now: Moment) -> Keeper {
  claim every _, notice in result.notes.notices { notice.content is :withdrawal(_) }
  claim book.revives_nothing(record.notes, result.notes)
  claim every name, notice in result.notes.notices {
    notice.number < record.notes.next_number
      or result.bulletin.lines.has(wording.notice_line(name, notice))
  }

  // It still knows who may be in the channel and which gauges may be stuck, but has yet to read
  // any.
  claim result.notes.clearances == record.notes.clearances
    and identical(result.known.fleet, record.fleet)
  claim identical(result.known.gauges.runs, record.gauge_runs)
    and result.known.gauges.latest.is_empty()
  claim identical(result.known.harbour, old harbour) and identical(result.known.tides, old tides)

  claim identical(result.known.closures, record.closures)
    and result.known.limits.by_barge.is_empty()

  // A restart lets no skipper off an acknowledgement.
  claim every name: Text {
    if record.notes.is_awaiting_skipper(name) { result.notes.is_awaiting_skipper(name) }
  }

  var notes = copy record.notes
  notes.withdraw_all(:restarted)
  withdrawals = notes.notices_from(record.notes.next_number)

  known = Knowledge(harbour, tides, Gauges(record.gauge_runs), record.fleet, record.closures)
  var keeper = Keeper { known, notes }
  keeper.bulletin.tell(withdrawals, now)
  keeper
}

pub fn Keeper.record(self) -> Record {
  claim identical(result.notes, @notes) and identical(result.fleet, @known.fleet)
  claim identical(result.gauge_runs, @known.gauges.runs)
    and identical(result.closures, @known.closures)

  Record {
    notes: @notes,
    fleet: @known.fleet,
    gauge_runs: @known.gauges.runs,
    closures: @known.closures,
  }
}

// Takes in one event. What follows from it is left to `think`, which can do so for many at once.
pub fn Keeper.handle(edit self, event: Event, now: Moment) {
  spec before = Situation(old @known, now)
  claim rules.takes_in_readings(event, before, @known.gauges)
  claim rules.gains_no_water_by_a_repeat(event, before.gauges, @known.gauges)
  claim rules.takes_in_answers(event, old @notes, before, @known.fleet)
  claim rules.hides_no_barge(event, @known.fleet)
  claim rules.follows_declarations(event, old @notes, before, @known.fleet)
  claim rules.follows_closure_orders(event, before.closures, @known.closures)
  claim rules.invents_no_acknowledgement(event, old @notes, @notes)

  // Only an extension changes anyone's advice, and one that's refused changes nothing.
  claim rules.has_extended(event, old @notes, @notes, Situation(@known, now), @bulletin.lines)
    or (rules.says_the_same(old @notes, @notes)
      and rules.frees_only_the_declared(event, old @notes, @notes, before)
      and if rules.is_order_to_extend(event) {
        identical(self, Keeper { ..old self, bulletin: @bulletin })
          and @bulletin.differs_only_in_lines(old @bulletin)
      })

  match event {
    :reading(name, reading) => @record_reading(name, reading, now)
    :answer(name, answer) => @record_answer(name, answer, now)
    :no_answer(source, reason) => @troubles.note_fault(source, reason)
    :command(line) => @obey(line, now)
  }
}

fn Keeper.record_reading(edit self, name: Str, reading: Reading, now: Moment) {
  @known.gauges.record(name, reading, @known.harbour, @known.tides, now) catch fault {
    return @troubles.note_fault(:gauge(name), fault.message)
  }

  @troubles.note_no_fault(:gauge(name))
}

fn Keeper.record_answer(edit self, name: Str, answer: Answer, now: Moment) {
  intake = @known.record_answer(name, answer, now)
  @troubles.note_answer(name, answer, intake.fate)
  if intake.acknowledged is some(number) { @acknowledge(name, number) }
}

// Revises the advice for all that has happened, and for the time that has passed.
pub fn Keeper.think(edit self, now: Moment) {
  claim rules.keeps_afloat(@notes, Situation(@known, now))
  claim rules.keeps_apart(@notes, Situation(@known, now))
  claim rules.avoids_closures(@notes, Situation(@known, now))
  claim rules.sends_nobody_into_a_closure(@notes, Situation(@known, now))
  claim rules.sets_workable_limits(old @notes, @notes, Situation(@known, now))
  claim rules.clears_each_departure(old @notes, @notes, Situation(@known, now))
  claim rules.forgets_no_barge(old @notes, @notes, Situation(@known, now))
  claim rules.waits_for_skippers(old @notes, @notes, Situation(@known, now))
  claim if not Situation(@known, now).has_fresh_gauges() {
    rules.adds_no_advice(old @notes, @notes)
  }

  claim rules.advises_no_silent_barge(old @notes, @notes, Situation(@known, now))
  claim identical(@known.gauges, old @known.gauges) and identical(@known.fleet, old @known.fleet)
  claim rules.follows_higher_limits(old @known.limits, @known.limits, @notes)

  // No booking outlasts the hour that any closure had at the last revision.
  claim rules.is_next_renewal(@next_renewal, @known.closures, units.minute_of(now))
  claim if old @next_renewal is some(due) and 60 * due <= now.seconds() {
    rules.keeps_no_booking(old @notes, @notes)
  }

  // The only change to the closures is that those whose UNTIL has come are gone.
  claim @known.closures.next_number == old @known.closures.next_number
  claim every number: Int {
    was = (old @known.closures).standing.get(number)
    if was?.until is some(end) and 60 * end <= now.seconds() {
      not @known.closures.standing.has(number)
    } else {
      @known.closures.standing.get(number) == was
    }
  }

  // There's a line to print for each change to what a skipper is told.
  claim rules.drops_nothing_in_silence(old @notes, @notes, Situation(@known, now))
  claim every name, notice in @notes.notices {
    notice.number < old @notes.next_number or @bulletin.lines.has(wording.notice_line(name, notice))
  }

  minute = units.minute_of(now)
  for number in @known.closures.end_past(minute) { @bulletin.say(wording.closure_ended(number)) }

  is_closure_renewed = @next_renewal is some(due) and due <= minute
  @next_renewal = @known.closures.next_renewal(minute)

  facts = Situation(@known, now)
  notices = adviser.revise(edit @notes, facts, is_closure_renewed)
  @known.raise_limits(@notes)
  @bulletin.tell(notices, now)
  @bulletin.remind(@notes, @known.harbour, now)
  @bulletin.warn(@troubles.warnings() + warnings.current(Situation(@known, now), @notes))
}

// Rolls the plan forward, and returns the board that shows it.
pub fn Keeper.replan(edit self, now: Moment) -> Text {
  facts = Situation(@known, now)
  plan = outlook.forecast(facts, @notes)
  @bulletin.announce_shortage(plan)

  text = board.render(facts, @notes, plan, @bulletin.warned_of)
  if replace(edit @is_plan_wanted, false) {
    for line in text.lines() { @bulletin.say(line) }
  }

  text
}

// Returns what there is to print since the last call.
pub fn Keeper.take_lines(edit self) -> List<Text> { @bulletin.take_lines() }
