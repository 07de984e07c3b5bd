// A morning at the keeper, from 09:00 on 2027-03-01, for the tests that read what it prints.
import json
import ./events { Event }
import ./fleet { Phase }
import ./gauges { Reading }
import ./keeper { Keeper, Record }
import ./samples
import ./site { Site, Tonnes }
import ./tide { Table }
import ./units { Metres, Minute }

const nine = units.minute_of(Moment.from_seconds(1_803_891_600))

// The gauge agrees with the table, the barges keep reporting, and skippers acknowledge at once.
pub type Morning {
  harbour: Site,
  tides: Table,
  pub subject: Keeper,
  pub minute: Minute = nine,
  pub second: Int = 0,
  pub states: Map<Text, Phase>,
  pub is_gauge_silent: Bool = false,
}

pub fn Morning.new(
  heights: Table = samples.flat_tide(3),
  names: [Str] = ["A", "B"],
  loading_t_per_hour: Tonnes = 1000,
) -> Morning {
  tides = Table { ..heights, first: nine }
  harbour = Site { ..samples.harbour_of(names), loading_t_per_hour }
  subject = Keeper.start(harbour, tides, Record.new(), units.moment_of(nine))
  states = Map.of(names, name => (copy name, Phase.queued))
  var morning = Morning { harbour, tides, subject, states }
  _ = morning.poll()
  morning
}

pub fn Morning.now(self) -> Moment { units.moment_of(@minute) + 1s * @second }

pub fn Morning.pass(edit self, seconds: Int) {
  @minute += (@second + seconds) / 60
  @second = (@second + seconds) % 60
}

// Returns what's printed, apart from the receipts for the skippers' acknowledgements.
pub fn Morning.poll(edit self) -> List<Text> {
  time = @now()
  level_m = @tides.heights[@minute - nine]
  if not @is_gauge_silent {
    @subject.handle(:reading("bar", Reading { time: units.moment_of(@minute), level_m }), time)
  }

  var printed = List<Text>()
  loop {
    for name, state in @states {
      load_t = if state is :loaded | :outbound { 1000 } else { 0 }
      acknowledged = @subject.notes.notices.get(name)?.number
      @subject.handle(
        :answer(name, :sound(samples.report(time, state, load_t, acknowledged))),
        time,
      )
    }

    @subject.think(time)
    lines = @subject.take_lines()
    if lines.is_empty() { return printed }
    printed.append(lines.filter(line => not line.contains(" acknowledged #")))
  }
}

pub fn Morning.enter(edit self, command: Str) -> List<Text> {
  @subject.handle(:command(command), @now())
  @poll()
}

pub fn Morning.report(edit self, name: Str, state: Phase) -> List<Text> {
  @states[name] = state
  @poll()
}

// From now on the barge only reports and acknowledges when the test says so.
pub fn Morning.silence(edit self, name: Str) { @states.swap_remove(name) }

// Returns the reply to an event that no revision or acknowledgement has followed yet.
pub fn Morning.hear(edit self, event: Event) -> List<Text> {
  @subject.handle(event, @now())
  @subject.take_lines()
}

pub fn Morning.hear_report(edit self, name: Str, state: Phase, load_t: Int) {
  _ = @hear(:answer(name, :sound(samples.report(@now(), state, load_t))))
}

pub fn Morning.revise(edit self) -> List<Text> {
  @subject.think(@now())
  @subject.take_lines()
}

pub fn Morning.wait_until(edit self, clock: Str) -> List<Text> {
  var printed = List<Text>()
  while units.clock_time(@minute) != clock {
    @pass(60 - @second)
    printed.append(@poll())
  }

  printed
}

pub fn Morning.restart(edit self) -> List<Text> {
  saved = json.decode<Record>(json.encode(@subject.record()))
  @subject = Keeper.start(@harbour, @tides, saved, @now())
  @poll()
}

pub fn Morning.board(edit self) -> Text { @subject.replan(@now()) }

pub fn withdrawal(notice: Str, number: Int) -> Text {
  "{notice} WITHDRAWN: #{number}, as the channel is closed. Don't load or set off."
}

pub fn outbound_at(notice: Str, clock: Str) -> Text {
  "{notice} WAIT, and expect to cross outbound at {clock} with at most 1000 t."
}

pub fn inbound_at(notice: Str, clock: Str) -> Text {
  "{notice} WAIT, and expect to cross inbound at {clock}."
}

pub fn departure(notice: Str, leave_by: Str, end: Str) -> Text {
  "{notice} LEAVE NOW outbound with at most 1000 t: set off before {leave_by}, and be across by {end}."
}
