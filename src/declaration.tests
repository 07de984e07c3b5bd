// Types `clear`, and reads what the keeper prints.
import ./events { Event }
import ./fleet { Fragment, Phase }
import ./mornings { Morning, bar_at, moment, report }
import ./samples
import ./scenes { sends_cedar, small_morning, with_birch_sent }
import ./units { Minute }

// Returns what's printed for these events. Birch is outside, and acknowledges everything.
fn Morning.beside_birch(edit self, minute: Minute, events: [Event]) -> List<Text> {
  var lines = @step(minute, events + [bar_at(minute, 3), report("Birch", minute, :outside, 0)])
  while @subject.notes.is_awaiting_skipper("Birch") {
    lines.append(@step(minute, [:command("ack Birch {@subject.notes.notices["Birch"].number}")]))
  }

  lines
}

fn Morning.is_birch_sent(self) -> Bool { @subject.notes.advice_for("Birch")?.action == :leave_now }

const declared = "Alder is declared clear of the channel."

// Alder was told at minute 0 to be across by 25, and hasn't been heard since.
fn with_alder_silent(until: Minute) -> Morning {
  var morning = small_morning(samples.flat_tide(3))
  expect morning.beside_birch(0, [report("Alder", 0, :loaded, 1000)])[0].ends_with("by 09:25.")
  for minute in 1..=until { _ = morning.beside_birch(minute, []) }
  morning
}

test "a silent barge that's declared clear keeps nobody out, even after a restart" {
  var morning = with_alder_silent(30)
  lines = morning.beside_birch(30, [:command("clear Alder")])
  expect lines[0] == declared and morning.is_birch_sent()
  expect lines.any(line => line.starts_with("CLEARED: barge Alder was told to leave"))
  expect morning.subject.notes.is_awaiting_skipper("Alder")

  morning.skip_to(31)
  morning.restart()
  _ = morning.beside_birch(31, [
    :command("ack Alder {morning.subject.notes.notices["Alder"].number}"),
  ])
  expect morning.is_birch_sent() and morning.subject.notes.advice_for("Alder") is none
  expect morning.subject.bulletin.warned_of
    == ["barge Alder has no recent report, so it gets no new advice"]
}

test "a declaration that's refused says why, and changes nothing" {
  (minute, name, reply) = each(
    (10, "Alder", "Alder can't be declared clear: its latest report is fresh."),
    (20, "Alder", "Alder can't be declared clear: its time to be across hasn't come."),
    (24, "Alder", "Alder can't be declared clear: its time to be across hasn't come."),
    (20, "Birch", "Birch can't be declared clear: it isn't keeping anyone out of the channel."),
    (30, "Elm", "There's no barge named Elm."),
    (
      30,
      "",
      `That isn't a command. Type "ack BARGE NUMBER", "clear BARGE", "close FROM UNTIL REASON", "open NUMBER", "extend BARGE MINUTES" or "plan".`,
    ),
  )
  var morning = with_alder_silent(minute)
  before = morning.subject.record()
  expect morning.step(minute, [:command("clear {name}")]) == [reply]
    and morning.subject.record() == before
}

test "a barge can be declared clear as soon as its time has come, and only once" {
  var morning = with_alder_silent(24)
  lines = morning.step(25, [:command("clear Alder"), :command("clear Alder")])
  expect lines[0] == declared and lines[1].ends_with("it isn't keeping anyone out of the channel.")
}

test "a barge that's declared clear stays so through repeats of its report, until there's news" {
  var morning = small_morning(samples.flat_tide(3))
  faulty = Fragment { state: :outbound, time: moment(0) }
  repeat =
    each(report("Alder", 0, :outbound, 1000), Event.answer("Alder", :faulty(faulty, "no draft")))
  for minute in 0..30 {
    _ = morning.beside_birch(minute, [repeat])
    if minute == 5 {
      expect morning.step(5, [:command("clear Alder")])[0].ends_with("is fresh.")
    }
  }

  expect morning.beside_birch(30, [:command("clear Alder")])[0] == declared
  expect morning.is_birch_sent()
    and not morning.subject.bulletin.warned_of.any(line => line.contains("channel"))
  if each(false, true) { morning.restart() }
  _ = morning.beside_birch(31, [repeat])
  expect morning.is_birch_sent()

  (dated, state) = each((31, Phase.outbound), (1, Phase.outbound), (0, Phase.inbound))
  lines = morning.beside_birch(31, [report("Alder", dated, state, 1000)])
  expect lines[0].contains("as another barge is in the channel") and not morning.is_birch_sent()
}

test "declaring one barge clear frees nothing that another holds" {
  var morning = with_birch_sent()
  _ = morning.step(2, [report("Alder", 2, :inbound, 0)])
  (first, second) = each(("Alder", "Birch"), ("Birch", "Alder"))
  expect morning.step(30, [:command("clear {first}")])[0].contains("is declared clear")
  expect sends_cedar(edit morning, 30, 65) is none
  _ = morning.step(65, [:command("clear {second}")])
  expect morning.subject.notes.advice_for("Cedar")?.action == :leave_now
}
