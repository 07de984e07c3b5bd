// The words in which skippers are told things.
import ./book { Advice, Notice, Receipt }
import ./closures { Closure }
import ./units { clock_time }

pub const stopped = "STOPPED: all advice is withdrawn, as nobody is watching the tide."

pub const held_up =
  "HELD UP: rely on no advice, as the keeper is waiting for its output to be read."

pub const help = `That isn't a command. Type "ack BARGE NUMBER", "clear BARGE", `
  + `"close FROM UNTIL REASON", "open NUMBER", "extend BARGE MINUTES" or "plan".`

pub fn notice_line(barge: Str, notice: Notice) -> Text {
  "{barge} #{notice.number} {content(notice)}"
}

fn content(notice: Notice) -> Text {
  match notice.content {
    :advice(advice) => instruction(advice)
    :no_window => "WAIT, and load no more: there's no crossing to be had in the next 24 hours."
    :withdrawal(withdrawal) =>
      "WITHDRAWN: #{withdrawal.number}, as {withdrawal.reason.text}. Don't load or set off."
  }
}

fn instruction(advice: Advice) -> Text {
  crossing = advice.crossing
  booking = "to cross {crossing.direction} at {clock_time(crossing.start)}"
  limit = if crossing.direction == :outbound { " with at most {crossing.load_t} t" } else { "" }
  match advice.action {
    :keep_loading => "KEEP LOADING up to {crossing.load_t} t, and expect {booking}."
    :wait => "WAIT, and expect {booking}{limit}."
    :leave_now => "LEAVE NOW {crossing.direction}{limit}: set off before "
      + "{clock_time(crossing.leave_by)}, and be across by {clock_time(crossing.end)}."
  }
}

// `latest` is the barge's standing notice, if it has one.
pub fn receipt_line(barge: Str, number: Int, receipt: Receipt, latest: Notice?) -> Text {
  match receipt {
    :accepted => "{barge} acknowledged #{number}."
    :repeated => "{barge} had already acknowledged #{number}."
    :not_current => {
      notice = latest else return "{barge} has no standing notice, so #{number} is ignored."
      standing = "#{notice.number} {content(notice)}"
      "{barge} can't acknowledge #{number}, which doesn't stand. The standing notice is {standing}"
    }
  }
}

pub fn no_such_barge(name: Str) -> Text { "There's no barge named {name}." }

pub fn closure_line(number: Int, closure: Closure) -> Text {
  from = units.timestamp(units.moment_of(closure.from))
  until = closure.until.map(end => units.timestamp(units.moment_of(end))) else "further notice"
  "Closure {number}: the channel is closed from {from} until {until} ({closure.reason})."
}

pub fn closure_ended(number: Int) -> Text { "Closure {number} has ended." }
