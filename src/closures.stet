// The times for which the operator has closed the channel.
import json { Json }
import printf
import time
import ./rules
import ./units { Minute, Span }

// With no `until`, it lasts until further notice.
pub data Closure { from: Minute, until: Minute?, reason: Text }

// A closure with no end is planned this much at a time, so that loading goes on.
const renewal_min = 60

pub fn Closure.as_planned(self, now: Minute) -> Span {
  end = @until else return units.renewed_span(@from, renewal_min, max(now, @from))
  Span { start: @from, end }
}

fn Closure.has_run_out(self, now: Minute) -> Bool { @until is some(end) and end <= now }

pub type Closures {
  // Those that haven't ended, by number.
  pub readonly standing: Map<Int, Closure> = Map(),
  pub readonly next_number: Int = 1,
}
  claim every number, _ in @standing { number < @next_number }

pub Closures is Json

pub fn Closures.new() -> Closures { Closures {} }

// Returns the closure's number.
pub fn Closures.add(edit self, take closure: Closure) -> Int {
  number = @next_number
  @standing[number] = closure
  @next_number += 1
  number
}

// Returns false if no closure with that number stands.
pub fn Closures.end(edit self, number: Int) -> Bool {
  stood = @standing.has(number)
  @standing.retain((other, _) => other != number)
  stood
}

// Ends the closures whose time has run out, and returns their numbers.
pub fn Closures.end_past(edit self, now: Minute) -> List<Int> {
  claim every number: Int {
    was = (old @standing).get(number)
    @standing.get(number) == if was?.until is some(end) and end <= now { none } else { was }
  }

  past = @standing.keys().filter(number => @standing[number].has_run_out(now))
  @standing.retain((_, closure) => not closure.has_run_out(now))
  past
}

pub fn Closures.overlap(self, span: Span, now: Minute) -> Bool {
  claim result == any _, closure in @standing { rules.is_closed_by(closure, span, now) }

  @standing.any((_, closure) => closure.as_planned(now).overlaps(span))
}

// Returns when a closure that's until further notice will next get another hour.
pub fn Closures.next_renewal(self, now: Minute) -> Minute? {
  claim rules.is_next_renewal(result, self, now)

  endless = @standing.values().filter(closure => closure.until is none)
  endless.map(closure => closure.as_planned(now).end).min()
}

// ## Reading what the operator types

pub table Fault | message: Str {
  incomplete    | "it takes FROM, UNTIL and REASON"
  bad_from      | "FROM must be now, HH:MM or an RFC 3339 time on a whole minute"
  bad_until     | "UNTIL must be on, HH:MM or an RFC 3339 time on a whole minute"
  too_far       | "UNTIL is past the year 9999"
  backwards     | "UNTIL isn't later than FROM"
  over          | "UNTIL isn't later than the present"
}

const day = 24 * 60

// Reads the words FROM UNTIL REASON.
pub fn Closure.parse(words: [Str], now: Minute) -> Closure {
  claim if succeeds and result.until is some(end) { end > result.from and end > now }

  if words.size < 3 { fail Fault.incomplete }
  from = parse_from(words[0], now) else fail Fault.bad_from
  reason = printf.replace_control_chars(words[2..].join(" "))
  if words[1] == "on" { return Closure { from, until: none, reason } }

  until = parse_minute(words[1], after: from) else fail Fault.bad_until
  if units.moment_of(until).ms() > time.max_millis { fail Fault.too_far }
  if until <= from { fail Fault.backwards }
  if until <= now { fail Fault.over }
  Closure { from, until, reason }
}

// A time of day means the nearest such minute, or the later on a tie.
fn parse_from(word: Str, now: Minute) -> Minute? {
  if word == "now" { now } else { parse_minute(word, after: now - day / 2) }
}

// Reads an RFC 3339 time on a whole minute, or HH:MM as the first such minute that follows `after`.
fn parse_minute(word: Str, after: Minute) -> Minute? {
  if word.size == "HH:MM".size {
    clock = try time.TimeOfDay.parse(word)
    first = after + 1
    return first + (60 * clock.hour + clock.minute - first).floor_mod(day)
  }

  stamp = time.Timestamp.parse(word) catch _ { return none }
  minute = units.minute_of(stamp.moment())
  if stamp == time.Timestamp.of(units.moment_of(minute)) { minute } else { none }
}
