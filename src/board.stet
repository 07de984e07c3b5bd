// The rolling plan as people read it.
import unicode
import ./book { Book }
import ./outlook { Outlook }
import ./site { Barge }
import ./situation { Situation }
import ./units { Metres, Minute, Span }
import ./wording

pub fn render(facts: Situation, notes: Book, plan: Outlook, warnings: [Text]) -> Text {
  header = "Plan at {units.timestamp(units.moment_of(facts.minute()))}, with times in UTC\n{tide_line(facts)}\n"
  sections = [
    header + warnings.map(warning => "WARNING: {warning}.\n").join(""),
    closure_list(facts),
    barge_table(facts, plan.period),
    notice_list(facts, notes),
    schedule(plan),
  ]
  sections.filter(section => not section.is_empty()).join("\n")
}

fn tide_line(facts: Situation) -> Text {
  correction =
    facts.gauges.correction() else return "No gauge has been read, so the table is uncorrected."
  side = if correction < 0 { "below" } else { "above" }
  "The tide is running {correction.abs()} m {side} the table."
}

fn closure_list(facts: Situation) -> Text {
  facts.closures.standing
    .map((number, closure) => "{wording.closure_line(number, closure)}\n")
    .join("")
}

fn barge_table(facts: Situation, period: Span) -> Text {
  open = period.stretches_where(start => not facts.is_closed(Span { start, end: start + 1 }))
  var rows: List<List<Text>> = [
    ["Barge", "State", "Load", "Draft", "Windows as it is", "Windows when full"],
  ]
  for barge in facts.harbour.barges {
    sighting = facts.fleet.sightings.get(barge.name) else {
      rows.push([barge.name, "unknown"])
      continue
    }

    report = sighting.report
    draft = report.draft_with(report.load_t, barge)
    full_draft = report.draft_with(max(barge.capacity_t, report.load_t), barge)
    rows.push([
      barge.name,
      report.state.name,
      "{report.load_t} t",
      "{draft} m",
      windows(facts, barge, draft, open, period),
      windows(facts, barge, full_draft, open, period),
    ])
  }

  unicode.format_table(rows, [:left, :left, :right, :right])
}

fn windows(facts: Situation, barge: Barge, draft: Metres, open: [Span], period: Span) -> Text {
  spans = open.flat_map(stretch => facts.windows(barge, draft, stretch))
  if spans.is_empty() { "none" } else { spans.map(span => span_text(span, period)).join(" ") }
}

// What reaches the end of the plan may go on beyond it, so it's shown with no end.
fn span_text(span: Span, period: Span) -> Text {
  if span.end < period.end { span.text() } else { "{units.clock_time(span.start)}-..." }
}

fn notice_list(facts: Situation, notes: Book) -> Text {
  lines = facts.harbour.barges.filter_map(barge => {
    notice = try notes.notices.get(barge.name)
    mark = if notice.is_acknowledged { "acknowledged" } else { "UNACKNOWLEDGED" }
    "{wording.notice_line(barge.name, notice)} ({mark})\n"
  })

  lines.join("")
}

fn schedule(plan: Outlook) -> Text {
  var entries: List<(Span, Text)> = plan.gaps.map(gap => (gap, copy "NO BARGE AT THE DREDGER"))
  for loading in plan.loadings {
    entries.push((loading.span, "{loading.barge} loads up to {loading.up_to_t} t"))
  }

  for passage in plan.passages {
    booked = if passage.is_booked { " (booked)" } else { "" }
    entries.push(
      (passage.crossing.span(), "{passage.barge} crosses {passage.crossing.direction}{booked}")
    )
  }

  entries.sort_by(((span, _)) => span.start)
  unicode.format_table(entries.map(((span, what)) => [span_text(span, plan.period), what]), [])
}

// Shorter gaps, and smaller changes to one, are on the board but aren't announced.
const minutes_worth_announcing = 15

// The next long stretch with no barge at the dredger. It has no end if it outlasts the plan.
pub data Shortage { start: Minute, end: Minute? }

pub fn next_shortage(plan: Outlook) -> Shortage? {
  gap = try plan.gaps.first_where(each => each.end - each.start >= minutes_worth_announcing)
  Shortage { start: gap.start, end: if gap.end < plan.period.end { gap.end } else { none } }
}

// Returns whether a shortage is much the same as the one that was last announced.
pub fn is_old_news(announced: Shortage?, latest: Shortage?, now: Minute) -> Bool {
  (some(was), some(is_now)) = (announced, latest) else return announced == latest
  is_close(max(was.start, now), is_now.start) and is_close(was.end, is_now.end)
}

fn is_close(first: Minute?, second: Minute?) -> Bool {
  (some(a), some(b)) = (first, second) else return first == second
  (a - b).abs() < minutes_worth_announcing
}

pub fn shortage_line(shortage: Shortage?) -> Text {
  Shortage { start, end } = shortage else return "PLAN: no long wait for a barge lies ahead."
  until = if end is some(minute) { "until {units.clock_time(minute)}" } else { "on" }
  "PLAN: the dredger will be without a barge from {units.clock_time(start)} {until}."
}
