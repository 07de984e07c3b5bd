// A morning at the keeper, from 09:00 on 2027-03-01, for the tests that read what it prints. A test
// can have the sources polled for it, or give each event itself.
import json
import ./events { Event }
import ./fleet { Phase }
import ./gauges { Reading }
import ./keeper { Keeper, Record }
import ./samples
import ./site { Site, Tonnes }
import ./tide { Table }
import ./units { Metres, Minute }

pub const nine = units.minute_of(Moment.from_seconds(1_803_891_600))

pub type Morning {
  pub harbour: Site,  // what the site file will say at a restart
  tides: Table,
  pub subject: Keeper,
  pub minute: Minute = nine,
  pub second: Int = 0,
  // What a poll finds.
  pub states: Map<Text, Phase> = Map(),
  pub is_gauge_silent: Bool = true,
}

// The keeper has heard nothing yet, and every source is silent.
pub fn Morning.silent(heights: Table, harbour: Site = samples.harbour()) -> Morning {
  tides = Table { ..heights, first: nine }
  Morning { harbour, tides, subject: Keeper.start(harbour, tides, Record.new(), moment(0)) }
}

// The gauge agrees with the table, the barges keep reporting, and skippers acknowledge at once.
pub fn Morning.new(
  heights: Table = samples.flat_tide(3),
  names: [Str] = ["A", "B"],
  loading_t_per_hour: Tonnes = 1000,
) -> Morning {
  var morning = Morning.silent(heights, Site { ..samples.harbour_of(names), loading_t_per_hour })
  morning.states = Map.of(names, name => (copy name, Phase.queued))
  morning.is_gauge_silent = false
  _ = morning.poll()
  morning
}

// ## The clock

// Here, and for the events below, a minute is counted from 09:00.
pub fn moment(minute: Minute) -> Moment { units.moment_of(nine + minute) }

pub fn Morning.skip_to(edit self, minute: Minute) {
  @minute = nine + minute
  @second = 0
}

pub fn Morning.now(self) -> Moment { units.moment_of(@minute) + 1s * @second }

pub fn Morning.pass(edit self, seconds: Int) {
  @minute += (@second + seconds) / 60
  @second = (@second + seconds) % 60
}

// ## Polling

// Returns what's printed, apart from the receipts for the skippers' acknowledgements.
pub fn Morning.poll(edit self) -> List<Text> {
  time = @now()
  minute = @minute - nine
  if not @is_gauge_silent {
    @subject.handle(bar_at(minute, @tides.heights[minute]), time)
  }

  var printed = List<Text>()
  loop {
    for name, state in @states {
      load_t = if state is :loaded | :outbound { 1000 } else { 0 }
      acknowledged = @subject.notes.notices.get(name)?.number
      @subject.handle(
        :answer(name, :sound(samples.report(time, state, load_t, acknowledged))),
        time,
      )
    }

    lines = @revise()
    if lines.is_empty() { return printed }
    printed.append(lines.filter(line => not line.contains(" acknowledged #")))
  }
}

pub fn Morning.enter(edit self, command: Str) -> List<Text> {
  @subject.handle(:command(command), @now())
  @poll()
}

pub fn Morning.report(edit self, name: Str, state: Phase) -> List<Text> {
  @states[name] = state
  @poll()
}

// From now on the barge only reports and acknowledges when the test says so.
pub fn Morning.silence(edit self, name: Str) { @states.swap_remove(name) }

pub fn Morning.wait_until(edit self, clock: Str) -> List<Text> {
  var printed = List<Text>()
  while units.clock_time(@minute) != clock {
    @pass(60 - @second)
    printed.append(@poll())
  }

  printed
}

// ## Single events

pub fn bar_at(minute: Minute, level_m: Metres) -> Event {
  :reading("bar", Reading { time: moment(minute), level_m })
}

// Both gauges read that level.
pub fn tide_at(minute: Minute, level_m: Metres) -> List<Event> {
  [bar_at(minute, level_m), :reading("quay", Reading { time: moment(minute), level_m })]
}

pub fn report(
  name: Str,
  minute: Minute,
  state: Phase,
  load_t: Int,
  acknowledged: Int? = none,
) -> Event {
  :answer(name, :sound(samples.report(moment(minute), state, load_t, acknowledged)))
}

// Returns the reply to an event that no revision or acknowledgement has followed yet.
pub fn Morning.hear(edit self, event: Event) -> List<Text> {
  @subject.handle(event, @now())
  @subject.take_lines()
}

pub fn Morning.hear_report(edit self, name: Str, state: Phase, load_t: Int) {
  _ = @hear(:answer(name, :sound(samples.report(@now(), state, load_t))))
}

pub fn Morning.revise(edit self) -> List<Text> {
  @subject.think(@now())
  @subject.take_lines()
}

// Returns what's printed for these events, which all happen at that minute, and for their revision.
pub fn Morning.step(edit self, minute: Minute, events: [Event]) -> List<Text> {
  @skip_to(minute)
  for event in events { @subject.handle(event, @now()) }
  @revise()
}

// Returns just the warnings that begin or end at these events.
pub fn Morning.warnings_after(edit self, minute: Minute, events: [Event]) -> List<Text> {
  @step(minute, events).filter(line => line.starts_with("WARNING") or line.starts_with("CLEARED"))
}

// What the new keeper has to say comes out with its first revision.
pub fn Morning.restart(edit self) {
  saved = json.decode<Record>(json.encode(@subject.record()))
  @subject = Keeper.start(@harbour, @tides, saved, @now())
}

// ## What's printed

pub fn Morning.board(edit self) -> Text { @subject.replan(@now()) }

pub fn withdrawal(notice: Str, number: Int) -> Text {
  "{notice} WITHDRAWN: #{number}, as the channel is closed. Don't load or set off."
}

pub fn outbound_at(notice: Str, clock: Str) -> Text {
  "{notice} WAIT, and expect to cross outbound at {clock} with at most 1000 t."
}

pub fn inbound_at(notice: Str, clock: Str) -> Text {
  "{notice} WAIT, and expect to cross inbound at {clock}."
}

pub fn departure(notice: Str, leave_by: Str, end: Str) -> Text {
  "{notice} LEAVE NOW outbound with at most 1000 t: set off before {leave_by}, and be across by {end}."
}
