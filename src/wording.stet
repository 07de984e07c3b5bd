// The words of the notices to skippers, and of the replies to the operator. The reason for a
// withdrawal or a refusal is in the table that lists its cases.
import ./book { Advice, Notice, Receipt }
import ./closures { Closure }
import ./declaration
import ./extension
import ./units { clock_time }

// ## Notices

pub const stopped = "STOPPED: all advice is withdrawn, as nobody is watching the tide."

pub const held_up =
  "HELD UP: rely on no advice, as the keeper is waiting for its output to be read."

pub fn notice_line(barge: Str, notice: Notice) -> Text {
  "{barge} #{notice.number} {content(notice)}"
}

fn content(notice: Notice) -> Text {
  match notice.content {
    :advice(advice) => instruction(advice)
    :no_window => "WAIT, and load no more: there's no crossing to be had in the next 24 hours."
    :withdrawal(withdrawal) =>
      "WITHDRAWN: #{withdrawal.number}, as {withdrawal.reason.text}. Don't load or set off."
  }
}

fn instruction(advice: Advice) -> Text {
  crossing = advice.crossing
  booking = "to cross {crossing.direction} at {clock_time(crossing.start)}"
  limit = if crossing.direction == :outbound { " with at most {crossing.load_t} t" } else { "" }
  match advice.action {
    :keep_loading => "KEEP LOADING up to {crossing.load_t} t, and expect {booking}."
    :wait => "WAIT, and expect {booking}{limit}."
    :leave_now => "LEAVE NOW {crossing.direction}{limit}: set off before "
      + "{clock_time(crossing.leave_by)}, and be across by {clock_time(crossing.end)}."
  }
}

// ## Replies

pub const help = `That isn't a command. Type "ack BARGE NUMBER", "clear BARGE", `
  + `"close FROM UNTIL REASON", "open NUMBER", "extend BARGE MINUTES" or "plan".`

// `latest` is the barge's standing notice, if it has one.
pub fn receipt_line(barge: Str, number: Int, receipt: Receipt, latest: Notice?) -> Text {
  match receipt {
    :accepted => "{barge} acknowledged #{number}."
    :repeated => "{barge} had already acknowledged #{number}."
    :not_current => {
      notice = latest else return "{barge} has no standing notice, so #{number} is ignored."
      standing = "#{notice.number} {content(notice)}"
      "{barge} can't acknowledge #{number}, which doesn't stand. The standing notice is {standing}"
    }
  }
}

pub fn no_such_barge(name: Str) -> Text { "There's no barge named {name}." }

pub fn extension_refused(name: Str, refusal: extension.Refusal) -> Text {
  "{name} can't be given more time: {refusal.reason}."
}

pub fn declared_clear(name: Str) -> Text { "{name} is declared clear of the channel." }

pub fn declaration_refused(name: Str, refusal: declaration.Refusal) -> Text {
  "{name} can't be declared clear: {refusal.reason}."
}

pub fn closure_line(number: Int, closure: Closure) -> Text {
  from = units.timestamp(units.moment_of(closure.from))
  until = closure.until.map(end => units.timestamp(units.moment_of(end))) else "further notice"
  "Closure {number}: the channel is closed from {from} until {until} ({closure.reason})."
}

pub fn closure_ended(number: Int) -> Text { "Closure {number} has ended." }

pub fn closure_refused(fault: closures.Fault) -> Text {
  "The channel can't be closed: {fault.message}."
}

pub fn no_such_closure(number: Int) -> Text { "There's no closure {number}." }
