// The book of notices: what each skipper was last told, and who has the channel when. Its fields
// can only be changed here, so its claims hold whatever the planner asks for.
import json { Json }
import ./fleet { Direction, Report, Sighting }
import ./site { Tonnes }
import ./units { Minute, Span }

// The barge sets off from `start` on and before `leave_by`, with at most `load_t` aboard, and has
// the channel to itself until `end`.
pub data Crossing {
  direction: Direction,
  start: Minute,
  leave_by: Minute,
  end: Minute,
  load_t: Tonnes,
}

pub fn Crossing.span(self) -> Span {
  claim result.start == @start and result.end == @end

  Span { start: @start, end: @end }
}

pub fn Crossing.extended_by(self, minutes: Int) -> Crossing {
  Crossing { ..self, leave_by: @leave_by + minutes, end: @end + minutes }
}

// Each of these books the channel, but only `leave_now` lets a barge enter it.
pub type Action = keep_loading | wait | leave_now

pub data Advice { action: Action, crossing: Crossing }

pub table Reason  | text: Str {
  window_closed   | "its window has closed"
  channel_blocked | "another barge is in the channel"
  missed          | "the time to set off has passed"
  barge_moved     | "the barge is no longer waiting for that crossing"
  restarted       | "the keeper was restarted"
  channel_closed  | "the channel is closed"
}

pub data Withdrawal { number: Int, reason: Reason }
pub type Content = advice(Advice) | no_window | withdrawal(Withdrawal)
pub data Notice { number: Int, content: Content, is_acknowledged: Bool = false }

pub fn Notice.advice(self) -> Advice? {
  if @content is :advice(advice) { advice } else { none }
}

// A barge was told to leave. It may be under way before it hears of a withdrawal, so this time
// stays its own whatever becomes of the advice, and so does more until a report accounts for it.
pub data Clearance {
  barge: Text,
  span: Span,
  // These two are only missing from a record that an earlier release saved.
  direction: Direction? = none,
  leave_by: Minute? = none,
}

pub fn Clearance.new(barge: Str, crossing: Crossing) -> Clearance {
  Clearance {
    barge,
    span: crossing.span(),
    direction: crossing.direction,
    leave_by: crossing.leave_by,
  }
}

// Returns whether the barge's report shows that it has set off, or was made too late for it to set
// off afterwards. Its clock may be a minute fast, so the minute of `leave_by` isn't late enough.
pub fn Clearance.is_settled_by(self, report: Report) -> Bool {
  (@direction is some(direction) and report.state.next != direction)
    or units.minute_of(report.time) > (@leave_by else @span.end)
}

// Returns whether the barge is making this crossing, and was first reported on it in time.
pub fn Clearance.was_kept_to(self, sighting: Sighting) -> Bool {
  @direction == sighting.report.state.makes
    and @leave_by is some(last)
    and units.minute_of(sighting.since) < last
}

pub type Book {
  // The latest notice to each barge, which replaces all earlier ones.
  pub readonly notices: Map<Text, Notice> = Map(),
  pub readonly clearances: List<Clearance> = [],
  pub readonly next_number: Int = 1,
}
  // No two barges are booked in the channel at once.
  // allow(slow-guard): there's one notice for each barge.
  claim every a, first in @notices {
    every b, second in @notices {
      if a != b and first.content is :advice(one) and second.content is :advice(other) {
        one.crossing.end <= other.crossing.start or other.crossing.end <= one.crossing.start
      }
    }
  }
  // Nor is one booked while another may be there on advice that was since withdrawn.
  // allow(slow-guard): a clearance is only kept until its barge is accounted for.
  claim every barge, notice in @notices {
    every held in @clearances {
      if held.barge != barge and notice.content is :advice(advice) {
        advice.crossing.end <= held.span.start or held.span.end <= advice.crossing.start
      }
    }
  }
  claim every _, notice in @notices { notice.number < @next_number }
  claim every method { revives_nothing(old self, self) }
  // No acknowledgement ends a clearance, and no notice but one that puts a longer in its place.
  claim every method except [drop_past_clearances, extend] {
    every held in old @clearances { @clearances.has(held) }
  }

pub Book is Json

// Each notice either stood before, saying the same, or has a number that had never been used.
pub spec fn revives_nothing(before: Book, after: Book) -> Bool {
  after.next_number >= before.next_number and every barge, notice in after.notices {
    notice.number >= before.next_number
      or (before.notices.get(barge) is some(earlier)
        and earlier.number == notice.number
        and earlier.content == notice.content)
  }
}

pub fn Book.new() -> Book { Book {} }

pub fn Book.advice_for(self, barge: Str) -> Advice? {
  claim if @notices.get(barge)?.content is some(:advice(advice)) {
    result == advice
  } else {
    result is none
  }

  (try @notices.get(barge)).advice()
}

// Returns the standing notices from that number on, with their barges, in the order of issue.
pub fn Book.notices_from(self, number: Int) -> List<(Text, Notice)> {
  claim every barge, notice in @notices { notice.number < number or result.has((barge, notice)) }
  claim every (barge, notice) in result {
    notice.number >= number and @notices.get(barge) == notice
  }

  recent = @notices.filter_map((barge, notice) => if notice.number >= number {
    (copy barge, notice)
  } else {
    none
  })

  recent.sorted_by(((_, notice)) => notice.number)
}

pub fn Book.is_awaiting_skipper(self, barge: Str) -> Bool {
  claim result == (@notices.get(barge)?.is_acknowledged == false)

  @notices.get(barge) is some(notice) and not notice.is_acknowledged
}

// Returns whether no other barge is booked for any of this time, or was told to leave in it.
pub fn Book.has_room_for(self, barge: Str, span: Span) -> Bool {
  @clearances.all(held => held.barge == barge or not held.span.overlaps(span))
    and @notices.all((other, notice) => {
      other == barge
        or not (notice.content is :advice(advice) and advice.crossing.span().overlaps(span))
    })
}

pub fn Book.advise(edit self, barge: Str, advice: Advice) {
  proved require @has_room_for(barge, advice.crossing.span())

  // No barge is told to leave while its skipper has a notice to acknowledge.
  proved require advice.action != :leave_now or not @is_awaiting_skipper(barge)
  claim if advice.action == :leave_now { @clearances.has(Clearance(barge, advice.crossing)) }

  if advice.action == :leave_now { @clearances.push(Clearance(barge, advice.crossing)) }

  @notices[barge] = Notice { number: @next_number, content: :advice(advice) }
  @next_number += 1
}

// Replaces the advice to leave on `crossing`. Its clearance is replaced too, or the barge would be
// overdue at the earlier time.
pub fn Book.extend(edit self, barge: Str, crossing: Crossing, minutes: Int) {
  proved require @has_room_for(barge, crossing.extended_by(minutes).span())
  proved require not @is_awaiting_skipper(barge)

  replaced = Clearance(barge, crossing)
  @clearances.retain(held => held != replaced)
  @advise(barge, Advice { action: :leave_now, crossing: crossing.extended_by(minutes) })
}

pub fn Book.advise_no_window(edit self, barge: Str) {
  @notices[barge] = Notice { number: @next_number, content: :no_window }
  @next_number += 1
}

// Withdraws whatever the barge was last advised, by a notice that has to be acknowledged in turn.
pub fn Book.withdraw(edit self, barge: Str, reason: Reason) {
  claim @advice_for(barge) is none

  notice = @notices.get(barge) else return
  if notice.content is :withdrawal(_) { return }
  withdrawal = Withdrawal { number: notice.number, reason }
  @notices[barge] = Notice { number: @next_number, content: :withdrawal(withdrawal) }
  @next_number += 1
}

pub fn Book.withdraw_all(edit self, reason: Reason) {
  claim every _, notice in @notices { notice.content is :withdrawal(_) }
  claim every name: Text {
    if (old self).is_awaiting_skipper(name) { @is_awaiting_skipper(name) }
  }

  barges = @notices.keys()
  for at, barge in barges {
    invariant every other, notice in @notices {
      barges[at..].has(other) or notice.content is :withdrawal(_)
    }

    @withdraw(barge, reason)
  }
}

// Forgets a notice that the barge has acted on.
pub fn Book.forget_notice(edit self, barge: Str) { @notices.swap_remove(barge) }

pub fn Book.drop_past_clearances(
  edit self,
  now: Minute,
  is_accounted_for: pure fn(Clearance) -> Bool,
) {
  claim every held in old @clearances {
    @clearances.has(held) == not (held.span.end <= now and is_accounted_for(held))
  }

  @clearances.retain(held => held.span.end > now or not is_accounted_for(held))
}

pub type Receipt = accepted | repeated | not_current

pub fn Book.acknowledge(edit self, barge: Str, number: Int) -> Receipt {
  // An acknowledgement never changes what anyone is advised, and one of anything but the barge's
  // latest notice changes nothing at all.
  claim every name: Text { @advice_for(name) == (old self).advice_for(name) }
  claim (result == :not_current) == ((old @notices).get(barge)?.number != number)
  claim if result == :not_current {
    identical(self, old self)
  } else {
    not @is_awaiting_skipper(barge)
  }

  edit notice = @notices.get(barge) else return :not_current
  if notice.number != number { return :not_current }
  if notice.is_acknowledged { return :repeated }
  notice.is_acknowledged = true
  :accepted
}
