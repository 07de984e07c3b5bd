// The lines that are waiting to be printed. It remembers what has been said, so that a notice is
// only repeated when that's due, and a warning or a shortage only when it changes.
import ./board { Shortage }
import ./book { Book, Notice }
import ./outlook { Outlook }
import ./site { Site }
import ./wording

pub type Bulletin {
  pub readonly lines: List<Text> = [],
  pub readonly warned_of: List<Text> = [],
  // When each barge's notice was last printed.
  told_at: Map<Text, Moment> = Map(),
  announced_shortage: Shortage? = none,
}

pub fn Bulletin.new() -> Bulletin { Bulletin {} }

pub spec fn Bulletin.differs_only_in_lines(self, other: Bulletin) -> Bool {
  identical(self, Bulletin { ..other, lines: @lines })
}

pub fn Bulletin.say(edit self, take line: Text) { @lines.push(line) }

pub fn Bulletin.tell(edit self, notices: [(Text, Notice)], now: Moment) {
  claim every (name, notice) in notices { @lines.has(wording.notice_line(name, notice)) }

  for (name, notice) in notices {
    @lines.push(wording.notice_line(name, notice))
    @told_at[name] = now
  }
}

pub fn Bulletin.remind(edit self, notes: Book, harbour: Site, now: Moment) {
  claim every line in old @lines { @lines.has(line) }

  for barge in harbour.barges {
    notice = notes.notices.get(barge.name) else continue
    was_just_told =
      @told_at.get(barge.name) is some(then) and 0s <= now - then < harbour.remind_after_s
    if notice.is_acknowledged or was_just_told { continue }
    @lines.push("UNACKNOWLEDGED: {wording.notice_line(barge.name, notice)}")
    @told_at[barge.name] = now
  }
}

// Prints each warning when it begins, and when it ends.
pub fn Bulletin.warn(edit self, take current: List<Text>) {
  claim every line in old @lines { @lines.has(line) }

  for warning in @warned_of {
    if not current.has(warning) { @lines.push("CLEARED: {warning}.") }
  }

  for warning in current {
    if not @warned_of.has(warning) { @lines.push("WARNING: {warning}.") }
  }

  @warned_of = current
}

pub fn Bulletin.announce_shortage(edit self, plan: Outlook) {
  shortage = board.next_shortage(plan)
  if board.is_old_news(@announced_shortage, shortage, plan.period.start) { return }
  @lines.push(board.shortage_line(shortage))
  @announced_shortage = shortage
}

pub fn Bulletin.take_lines(edit self) -> List<Text> { replace(edit @lines, []) }
