// Gives the keeper any events, in any order, while a listener checks what it prints.
import random
import ./events { Event }
import ./fleet { Fragment, Phase, Report }
import ./gauges { Reading }
import ./keeper { Keeper, Record }
import ./listener { Listener }
import ./samples
import ./site { Barge, Site }
import ./units { Metres }

// No two barges are alike here, so that one can't be taken for another unnoticed.
fn harbour() -> Site {
  birch = Barge { ..samples.barge("Birch"), capacity_t: 700, full_draft_m: 2.6, passage_min: 35 }
  cedar = Barge { ..samples.barge("Cedar"), empty_draft_m: 1.4, full_draft_m: 3.3, passage_min: 3 }
  Site { ..samples.harbour(), bar_depth_m: 0.8, barges: [samples.barge("Alder"), birch, cedar] }
}

const tides = samples.daily_tide()

table Name | text: Str {
  alder    | "Alder"
  birch    | "Birch"
  cedar    | "Cedar"
}

type Gauge = bar | quay

type Step =
  | measure(Gauge, level_cm: u8)
  | jam(Gauge)  // it repeats its level, until it's next measured
  | sight(Name, Phase, load_tens: u8, draft: u8)
  | backdate(Name, Phase, seconds: u8, is_faulty: Bool)
  | kill_radio(Name, last: Phase?, minutes: u8)  // its source then repeats its last report
  | clear(Name)
  | extend(Name, minutes: u8)
  | close(minutes_ahead: i8, minutes: u8?)
  | open(closures_ago: u8)
  | acknowledge(Name, notices_ago: u8)
  | poll(silent: Name?)  // every other source answers as it did before
  | pass(minutes: u8, seconds: u8)
  | restart

type Run {
  subject: Keeper,
  listener: Listener,
  jammed: Set<Gauge> = Set(),
  radio_dead_until: Map<Name, Moment> = Map(),
  declarations: Int = 0,
}

fn Run.before_any_report(minute: Int) -> Run {
  Run {
    subject: Keeper.start(harbour(), tides, Record.new(), units.moment_of(minute)),
    listener: Listener(harbour(), tides, 60 * minute),
  }
}

fn Run.new(minute: Int) -> Run {
  var run = Run.before_any_report(minute)
  run.play(:poll(none))
  run.play(:sight(:alder, :loaded, 90, 0))
  run
}

fn Run.now(self) -> Moment { Moment.from_seconds(@listener.seconds) }

fn Run.measure(edit self, gauge: Gauge, surge_mm: Int) {
  minute = @listener.minute()
  level_m = if @jammed.has(gauge) {
    Metres.units(@listener.last_level(gauge.name))
  } else {
    tides.heights[minute] + Metres.units(surge_mm)
  }

  @listener.measure(gauge.name, level_m.units)
  @subject.handle(:reading(gauge.name, Reading { time: units.moment_of(minute), level_m }), @now())
}

fn Run.sight(edit self, name: Name, sent: Report) {
  is_dead = @radio_dead_until.get(name) is some(end) and @now() < end
  report = if is_dead { @listener.latest_report(name.text) else return } else { sent }
  @listener.see(name.text, report)
  @subject.handle(:answer(name.text, :sound(report)), @now())
}

// The answer is dated before the barge's known report, so its acknowledgement mustn't count.
fn Run.backdate(edit self, name: Str, state: Phase, seconds: Int, is_faulty: Bool) {
  known = @listener.latest_report(name) else return
  report = Report { ..known, time: known.time - 1s * (1 + seconds), state }
  is_in_channel = state is :outbound | :inbound
  if is_in_channel and state != known.state {
    @listener.see(name, Report { ..report, time: @now() })
  }

  answer: Event = if is_faulty and is_in_channel {
    :answer(name, :faulty(Fragment { state, time: report.time }, "it has no load"))
  } else {
    :answer(name, :sound(Report { ..report, acknowledged: @listener.latest_number(name) }))
  }

  @subject.handle(answer, @now())
  expect @subject.take_lines().is_empty()
}

fn Run.play(edit self, step: Step) {
  time = @now()
  match step {
    :measure(gauge, level_cm) => {
      @jammed.swap_remove(gauge)
      @measure(gauge, 10 * Int(level_cm) - 1600)
    }
    :jam(gauge) => @jammed.add(gauge)
    :sight(name, state, load_tens, draft) => {
      draft_m = Metres.units(1000 + 10 * Int(draft))
      @sight(name, Report { time, state, load_t: Int(load_tens) % 110 * 10, draft_m })
    }
    :backdate(name, state, seconds, is_faulty) => @backdate(name.text, state, seconds, is_faulty)
    :kill_radio(name, last, minutes) => {
      if last is some(state) { @sight(name, Report { time, state, load_t: 0, draft_m: 1 }) }
      @radio_dead_until[name] = time + 1m * Int(minutes)
    }
    :clear(name) => {
      @subject.handle(:command("clear {name.text}"), time)
      is_accepted = @subject.take_lines() == ["{name.text} is declared clear of the channel."]
      expect is_accepted == @listener.declare_clear(name.text)
      if is_accepted { @declarations += 1 }
    }
    :extend(name, minutes) => {
      @subject.handle(:command("extend {name.text} {minutes}"), time)
      lines = @subject.take_lines()
      expect lines.size == 1
      @listener.check_extension(name.text, minutes, lines[0])
    }
    :close(minutes_ahead, minutes) => {
      from = @listener.minute() + minutes_ahead
      until = minutes.map(length => from + length)
      end = until.map(minute => units.timestamp(units.moment_of(minute))) else "on"
      @subject.handle(:command("close {units.clock_time(from)} {end} tanker"), time)
      is_accepted = @listener.close(from, until)
      reply = if is_accepted { "Closure {@listener.last_closure}: " } else { "The channel can't" }
      expect @subject.take_lines() is [line] and line.starts_with(reply)
    }
    :open(closures_ago) => {
      number = @listener.last_closure - Int(closures_ago) % 4
      @subject.handle(:command("open {number}"), time)
      reply = if @listener.open(number) {
        "Closure {number} has ended."
      } else {
        "There's no closure {number}."
      }

      expect @subject.take_lines() == [reply]
    }
    :acknowledge(name, notices_ago) => {
      number = @listener.latest_number(name.text) - Int(notices_ago) % 3
      @subject.handle(:command("ack {name.text} {number}"), time)
    }
    :poll(silent) => {
      for gauge in Gauge.all { @measure(gauge, @listener.surge(gauge.name)) }
      for name in Name.all {
        report = @listener.latest_report(name.text) else continue
        if name != silent { @sight(name, Report { ..report, time }) }
      }
    }
    :pass(minutes, seconds) => @listener.seconds += Int(minutes) % 16 * 60 + Int(seconds) % 60
    :restart => {
      @subject = Keeper.start(harbour(), tides, @subject.record(), time)
      @listener.note_restart()
    }
  }

  @subject.think(@now())
  @listener.check(@subject.take_lines())
}

test "whatever happens, what's printed keeps the rules" (start: u16, steps: List<Step>) {
  var run = Run(Int(start) % 1440)
  for step in steps { run.play(step) }
}

// Most sources answer and most skippers acknowledge, so that bookings last until they're due.
fn likely_step(edit rng: random.Rng) -> Step {
  name = Name.all[rng.below(3)]
  (a, b) = (u8(rng.below(256)), u8(rng.below(256)))
  match rng.below(116) {
    0 => :restart
    1..=6 => :measure(Gauge.all[rng.below(2)], 127 + a / 2)
    7..=11 => :sight(name, :loading, a, b / 2)
    12..=15 => :sight(name, :loaded, a, b)
    16..=19 => :sight(name, :outside, 0, b / 4)
    20..=24 => :sight(name, Phase.all[rng.below(7)], a, b)
    25..=27 => :acknowledge(name, a)
    28..=54 => :acknowledge(name, 0)
    55..=66 => :poll(:birch)
    67..=78 => :poll(none)
    100 => :jam(Gauge.all[rng.below(2)])
    101..=102 => :kill_radio(name, if b < 128 { :inbound } else { none }, a / 3)
    103..=115 => :clear(name)
    else => :pass(a % 8, b)
  }
}

test "what's printed keeps the rules through a whole tide of events" (seed: u64) {
  set_time_limit(120s)
  var rng = random.new(seed)
  var run = Run(rng.below(1440))
  for _ in 0..600 { run.play(likely_step(edit rng)) }
}

test "such a run gives the listener plenty to check" {
  var rng = random.new(1), run = Run(0)
  for _ in 0..1200 { run.play(likely_step(edit rng)) }
  expect run.listener.last_number > 100 and run.listener.departures > 10
  expect run.declarations > 3
}

test "what's printed keeps the rules while barges' clocks go back" (seed: u64) {
  set_time_limit(120s)
  var rng = random.new(seed)
  var run = Run(rng.below(1440))
  for _ in 0..40 {
    for _ in 0..8 { run.play(likely_step(edit rng)) }
    (name, state) = (Name.all[rng.below(3)], Phase.all[rng.below(7)])
    run.play(:backdate(name, state, u8(rng.below(256)), rng.below(2) == 0))
  }
}

// Barges set off when they're told to, some late, and stay in the channel for about their passage.
test "a barge under way keeps others out, and is warned of, for just as long as it should" (
  seed: u64,
) {
  set_time_limit(120s)
  var rng = random.new(seed)
  var run = Run(rng.below(1440))
  for _ in 0..8 {
    run.play(:poll(none))
    for name in Name.all {
      run.play(
        :sight(name, if rng.below(2) == 0 { :loaded } else { :outside }, u8(rng.below(100)), 0)
      )
      run.play(:acknowledge(name, 0))
    }

    sent = Name.all.first_where(name => run.listener.may_leave(name.text)) else {
      run.play(:pass(15, 0))
      continue
    }

    last = run.listener.latest_report(sent.text) else panic("it has just reported")
    run.play(:pass(u8(rng.below(7)), u8(rng.below(60))))
    state: Phase = if last.state == :loaded { :outbound } else { :inbound }
    run.play(:sight(sent, state, u8(last.load_t / 10), 0))
    for _ in 0..rng.below(25) {
      run.play(:pass(u8(rng.below(4)), u8(rng.below(60))))
      run.play(if rng.below(4) == 0 { likely_step_with_closures(edit rng) } else { :poll(none) })
    }
  }
}

fn likely_step_with_closures(edit rng: random.Rng) -> Step {
  match rng.below(100) {
    0..=1 => :close(i8(rng.below(80) - 20), u8(rng.below(50)))
    2 => :close(i8(rng.below(120) - 70), none)
    3..=9 => :open(u8(rng.below(4)))
    else => likely_step(edit rng)
  }
}

test "what's printed keeps the rules while the channel is closed and opened" (seed: u64) {
  set_time_limit(120s)
  var rng = random.new(seed)
  var run = Run(rng.below(1440))
  for _ in 0..600 { run.play(likely_step_with_closures(edit rng)) }
}

test "such runs close bookings out and reorder the queue, and still send barges" {
  listeners = List.filled_by(5, seed => {
    var rng = random.new(u64(seed)), run = Run(0)
    for _ in 0..1200 { run.play(likely_step_with_closures(edit rng)) }
    run.listener
  })

  expect listeners.sum(each => each.bookings_closed_out) > 25
  expect listeners.sum(each => each.turns_out_of_site_order) > 25
  expect listeners.sum(each => each.departures) > 10
}

// The runs above seldom leave a closure standing for an hour.
fn after_long_fog(seed: u64) -> Listener {
  var rng = random.new(seed)
  var run = Run(rng.below(1440))
  for _ in 0..2 {
    run.play(:close(i8(rng.below(200) - 120), none))
    for _ in 0..150 { run.play(likely_step(edit rng)) }
  }

  run.listener
}

test "what's printed keeps the rules through hours of fog" (seed: u64) {
  set_time_limit(120s)
  _ = after_long_fog(seed)
}

test "such fog withdraws bookings that lie beyond its hour" {
  listeners = List.filled_by(10, seed => after_long_fog(u64(seed)))
  expect listeners.sum(each => each.bookings_beyond_the_hour) > 10
}

// One barge at a time needs the channel, as there's no more time if another is booked right behind.
fn after_extensions(seed: u64) -> Listener {
  var rng = random.new(seed)
  var run = Run(rng.below(1440))
  for _ in 0..15 {
    for closures_ago in 0..4 { run.play(:open(u8(closures_ago))) }
    for _ in 0..4 { run.play(:pass(15, 0)) }
    for gauge in Gauge.all { run.play(:measure(gauge, u8(150 + rng.below(20)))) }
    for other in Name.all { run.play(:sight(other, :at_sea, 0, 0)) }
    name = Name.all[rng.below(3)]
    state = [Phase.loading, Phase.loaded, Phase.outside][rng.below(3)]
    run.play(:sight(name, state, u8(rng.below(110)), 0))
    for _ in 0..12 {
      run.play(likely_step_with_closures(edit rng))
      if rng.below(2) == 0 { run.play(:acknowledge(name, 0)) }
      if rng.below(3) == 0 { run.play(:extend(name, u8(rng.below(33)))) }
    }
  }

  run.listener
}

test "what's printed keeps the rules while skippers keep asking for more time" (seed: u64) {
  set_time_limit(120s)
  _ = after_extensions(seed)
}

// These have a hold of over an hour, inbound bookings that follow heavier ones, and a LEAVE NOW
// that's given after its booking began.
test "the listener follows the runs that once misled it" {
  seeds: [u64; 4] = [235996576, 117611391742662, 12063392631855833991, 16955030006963090892]
  for seed in seeds { _ = after_extensions(seed) }
}

test "many such skippers are given it" {
  expect List.filled_by(10, seed => after_extensions(u64(seed)).extensions).sum() > 20
}

type Seconds = Int where 0 <= it < 60

// These barges are sent with next to no water to spare, which the runs above seldom manage.
test "a barge that's sent while loading keeps its advice for just as long as it has the water" (
  start: u8,
  load_tens: u8,
  turns: [(Seconds, Bool, Step?); 8],
) {
  minute = 100 + Int(start) % 70
  var run = Run.before_any_report(minute)
  load_t = 500 + Int(load_tens) % 45 * 10

  // The ebb will leave 4 cm beyond the margin, when a booking from now ends.
  run.measure(:bar, 740 + 2 * load_t - tides.heights[minute + 25].units)
  run.measure(:quay, run.listener.surge("bar"))
  run.play(:sight(:alder, :loading, u8(load_t / 10), 0))
  expect run.listener.departures == 1

  for (seconds, acknowledges, other) in turns {
    run.play(:pass(0, u8(seconds)))
    if acknowledges { run.play(:acknowledge(:alder, 0)) }
    if other is some(step) { run.play(step) }
  }
}

// Alder loads while the tide is too low to fill it, and is seldom heard from. Its reports stay near
// its limit, so that what it's supposed to have aboard decides the advice.
test "a barge is taken to stop at the limit that it acknowledged, for just as long as it may be" (
  seed: u64,
) {
  set_time_limit(120s)
  var rng = random.new(seed)
  var run = Run.before_any_report(rng.below(1440))
  upsets: [Step; 3] = [:restart, :sight(:alder, :loaded, 40, 0), :extend(:alder, 2)]
  for _ in 0..200 {
    match rng.below(20) {
      0..=3 => for gauge in Gauge.all { run.play(:measure(gauge, u8(rng.below(20)))) }
      4..=6 => {
        load_tens = max(run.listener.latest_limit("Alder") / 10 + 1 - rng.below(6), 0)
        run.play(:sight(:alder, :loading, u8(load_tens), 0))
      }
      7..=11 => run.play(:acknowledge(:alder, 0))
      12 => run.play(upsets[rng.below(upsets.size)])
      else => run.play(:pass(u8(rng.below(3)), u8(rng.below(60))))
    }
  }
}
