// The keeper's whole state. It's told what has happened and what time it is, and gathers the lines
// to print. It uses no ports.
import ./adviser
import ./book { Book, Notice }
import ./fleet { Fleet, Report }
import ./gauges { Gauges, Reading }
import ./site { Site }
import ./situation { Situation }
import ./tide { Table }
import ./wording

pub type Event =
  | reading(gauge: Text, Reading)
  | report(barge: Text, Report)
  | command(Text)  // a line that the operator typed

pub type Keeper {
  harbour: Site,
  tides: Table,
  gauges: Gauges = Gauges.new(),
  fleet: Fleet = Fleet.new(),
  pub readonly notes: Book = Book.new(),
  // When each barge's notice was last printed.
  told_at: Map<Text, Moment> = Map(),
  lines: List<Text> = [],
}

pub fn Keeper.new(take harbour: Site, take tides: Table) -> Keeper { Keeper { harbour, tides } }

// Takes in one event. What follows from it is left to `think`, which can do so for many at once.
pub fn Keeper.handle(edit self, event: Event, now: Moment) {
  match event {
    :reading(name, reading) => @gauges.record(name, reading, @harbour, @tides, now) catch fault {
      @lines.push("WARNING: gauge {name}: {fault.message}.")
    }
    :report(name, report) => @record_report(name, report, now)
    :command(line) => @obey(line)
  }
}

fn Keeper.record_report(edit self, name: Str, report: Report, now: Moment) {
  acknowledged = @fleet.record(name, report, now) catch _ {
    return @lines.push("WARNING: barge {name}: its report is dated in the future.")
  }

  if acknowledged is some(number) { @acknowledge(name, number) }
}

fn Keeper.obey(edit self, line: Str) {
  match line.words().list() {
    [] => {}
    ["ack", name, digits] if digits.trim_prefix("#").to_int() is some(number) =>
      @acknowledge(name, number)
    else => @lines.push("That isn't a command. Type: ack BARGE NUMBER")
  }
}

fn Keeper.acknowledge(edit self, name: Str, number: Int) {
  if not @is_barge(name) { return @lines.push("There's no barge named {name}.") }
  receipt = @notes.acknowledge(name, number)
  @lines.push(wording.receipt_line(name, number, receipt, @notes.notices.get(name)))
}

fn Keeper.is_barge(self, name: Str) -> Bool { @harbour.barges.any(barge => barge.name == name) }

// Revises the advice for all that has happened, and for the time that has passed.
pub fn Keeper.think(edit self, now: Moment) {
  facts = Situation { harbour: @harbour, tides: @tides, gauges: @gauges, fleet: @fleet, now }
  for (name, notice) in adviser.revise(edit @notes, facts) { @tell(name, notice, now) }
  @remind(now)
}

fn Keeper.tell(edit self, name: Str, notice: Notice, now: Moment) {
  @lines.push(wording.notice_line(name, notice))
  @told_at[name] = now
}

fn Keeper.remind(edit self, now: Moment) {
  for barge in @harbour.barges {
    notice = @notes.notices.get(barge.name) else continue
    was_just_told =
      @told_at.get(barge.name) is some(then) and 0s <= now - then < @harbour.remind_after_s
    if notice.is_acknowledged or was_just_told { continue }
    @lines.push("UNACKNOWLEDGED: {wording.notice_line(barge.name, notice)}")
    @told_at[barge.name] = now
  }
}

// Returns what there is to print since the last call.
pub fn Keeper.take_lines(edit self) -> List<Text> { replace(edit @lines, []) }
