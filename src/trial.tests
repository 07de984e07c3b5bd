// Trials of the whole keeper against a simulated harbour. Its skippers know only what's printed,
// and its physics are written out here in floats, apart from the keeper's own sums.
import math
import ./fleet { Phase, Report }
import ./gauges { Reading }
import ./keeper { Keeper, Record }
import ./samples
import ./tide { Table }
import ./units { Metres, Minute }

fn start_keeper(
  tides: Table,
  record: Record = Record.new(),
  now: Moment = Moment.epoch(),
) -> Keeper {
  Keeper.start(samples.harbour(), tides, record, now)
}

data Weather {
  surge: F64,                       // the most that the tide departs from the table, over a day
  answer_min: Int = 0,              // how long a skipper takes to acknowledge
  set_off_min: Int = 0,             // and to set off
  has_gauge_outages: Bool = false,  // one gauge is down for an hour in every five
}

// What goes wrong each time that a barge is told to leave.
data Mishap {
  late_min: Int = 0,    // it sets off this much later, whatever it's told meanwhile
  slow_min: Int = 0,    // its passage takes this much longer
  silent_min: Int = 0,  // it can't be polled for this long from when it sets off
}

data Boat {
  name: Text,
  mishap: Mishap = Mishap {},
  silent_until: Minute = 0,
  state: Phase = :queued,
  since: Minute = 0,
  load: F64 = 0.0,
  limit: F64 = 0.0,
  leaves_at: Minute? = none,
  unanswered: (Int, Minute)? = none,  // a notice's number, and when it was heard
  acknowledged: Int? = none,
}

// Wet mud makes it sit a little deeper than the site file says.
fn Boat.draft(self) -> F64 { 1.0 + @load * 0.0021 }

fn Boat.enter(edit self, state: Phase, minute: Minute) {
  self = Boat { ..self, state, since: minute, leaves_at: none, limit: 0.0 }
}

fn Boat.is_dawdling(self) -> Bool { @mishap.late_min > 0 and @leaves_at is not none }

fn Boat.hear(edit self, line: Str, minute: Minute, weather: Weather) {
  rest = line.strip_prefix("{@name} #") else return
  words = rest.words().list()
  @unanswered = (words[0].to_int() else panic("a notice has a number"), minute)
  if @is_dawdling() { return }
  @limit = if words[1] == "KEEP" {
    words[5].to_float() else panic("a limit is a number")
  } else {
    0.0
  }

  @leaves_at = if words[1] == "LEAVE" { minute + weather.set_off_min } else { none }
}

type Trial {
  weather: Weather,
  subject: Keeper = start_keeper(samples.daily_tide()),
  boats: List<Boat> = [Boat { name: "Alder" }, Boat { name: "Birch" }, Boat { name: "Cedar" }],
  delivered: F64 = 0.0,
  notices: Int = 0,
}

fn Trial.tide(self, minute: Minute) -> F64 {
  turns = math.tau * F64(minute) / 720.0
  2.0 + 2.0 * turns.cos() + @weather.surge * (turns / 4.0).sin()
}

fn metres(length: F64) -> Metres {
  Metres.from_float(length, :half_even) else panic("it's small")
}

fn Trial.report(edit self, minute: Minute) {
  now = units.moment_of(minute)
  reading = Reading { time: now, level_m: metres(@tide(minute)) }
  @subject.handle(:reading("bar", reading), now)
  is_down = @weather.has_gauge_outages and minute % 300 >= 240
  if not is_down { @subject.handle(:reading("quay", reading), now) }

  for edit boat in @boats {
    if minute < boat.silent_until { continue }
    if boat.unanswered is some((number, heard))
        and minute >= heard + @weather.answer_min
        and not boat.is_dawdling() {
      boat.acknowledged = number
    }

    report = Report {
      time: now,
      state: boat.state,
      load_t: boat.load.round().to_int() else panic("it's small"),
      draft_m: metres(boat.draft()),
      acknowledged: boat.acknowledged,
    }

    @subject.handle(:report(boat.name, report), now)
  }

  @subject.think(now)
  for line in @subject.take_lines() {
    if line.words().get(1) is some(word) and word.starts_with("#") { @notices += 1 }
    for edit boat in @boats { boat.hear(line, minute, @weather) }
  }
}

fn Trial.work(edit self, minute: Minute) {
  var is_berth_free = not @boats.any(boat => boat.state == :loading)
  for edit boat in @boats {
    if boat.leaves_at == minute {
      boat.enter(if boat.state == :outside { :inbound } else { :outbound }, minute)
      boat.silent_until = minute + boat.mishap.silent_min
    }

    elapsed = minute + 1 - boat.since
    match boat.state {
      :queued if is_berth_free => {
        boat.enter(:loading, minute)
        is_berth_free = false
      }
      :loading if boat.load < boat.limit => boat.load = min(boat.load + 1000.0 / 60.0, boat.limit)
      :loading if boat.load > 0.0 and boat.leaves_at is none => boat.state = :loaded
      :outbound if elapsed > 20 + boat.mishap.slow_min => {
        @delivered += replace(edit boat.load, 0.0)
        boat.enter(:at_sea, minute)
      }
      :at_sea if elapsed > 60 => boat.enter(:outside, minute)
      :inbound if elapsed > 20 + boat.mishap.slow_min => boat.enter(:queued, minute)
      else => {}
    }
  }
}

fn Trial.run_two_days(edit self) {
  for minute in 0..2 * 24 * 60 {
    @report(minute)
    @work(minute)

    crossing = @boats.filter(boat => boat.state is :outbound | :inbound)
    expect crossing.size <= 1

    // The surge moves by up to 3 cm in a passage, which no forecast here sees. The margin is 50.
    // No water was promised to a barge for the time by which it's late.
    for boat in crossing.filter(each => minute < each.since - each.mishap.late_min + 20) {
      expect 1.0 + @tide(minute) - boat.draft() > 0.46
    }
  }
}

test "no barge touches or meets another, and the mud keeps moving" {
  weather = each(
    Weather { surge: 0.0 },
    Weather { surge: -0.5 },
    Weather { surge: 0.5, answer_min: 2, set_off_min: 4 },
    Weather { surge: -0.5, answer_min: 1, set_off_min: 2, has_gauge_outages: true },
  )
  var trial = Trial { weather }
  trial.run_two_days()

  // A full barge can cross for about five hours in twelve, in which three can make five trips.
  expect trial.delivered > 16_000.0
}

test "no barge meets one that's late or silent, and the mud keeps moving" {
  mishap = each(
    Mishap { late_min: 8 },
    Mishap { slow_min: 25 },
    Mishap { silent_min: 45 },
    Mishap { slow_min: 25, silent_min: 60 },
  )
  var trial = Trial { weather: Weather { surge: -0.3, set_off_min: 2 } }
  trial.boats[1].mishap = mishap
  trial.run_two_days()
  expect trial.delivered > 16_000.0
}

// ## Any events, in any order

type Name = alder | birch | cedar

type Step =
  | measure(is_bar: Bool, level_cm: u8)
  | sight(Name, Phase, load_tens: u8)
  | acknowledge(Name, notices_ago: u8)
  | pass(minutes: u8)
  | restart

fn Name.text(self) -> Str {
  match self {
    :alder => "Alder"
    :birch => "Birch"
    :cedar => "Cedar"
  }
}

// What someone who read all that's printed would know.
type Listener {
  levels: Map<Bool, (F64, Minute)> = Map(),
  drafts: Map<Text, F64> = Map(),
  latest: Map<Text, (Int, Text)> = Map(),  // each barge's last notice and its line
  unanswered: Set<Text> = Set(),
  departures: List<(Text, Minute, Minute)> = [],
  last_number: Int = 0,
}

// A barge that sets off when it's told to has thereby answered.
fn Listener.see(edit self, name: Str, state: Phase, load_t: Int) {
  @drafts[name] = 1.0 + F64(load_t) / 500.0
  went = if state is :outbound | :at_sea | :outside { "outbound" } else { "inbound" }
  if @latest.get(name) is some((_, line)) and line.contains("LEAVE NOW {went}") {
    @unanswered.swap_remove(name)
  }
}

fn Listener.check(edit self, line: Str, minute: Minute) {
  words = line.words().list()
  name = words[0]
  if words[1] == "acknowledged" {
    expect words[2] == "#{@latest[name].0}."
    @unanswered.swap_remove(name)
  }

  number = words[1].strip_prefix("#")?.to_int() else return
  expect number == @last_number + 1
  if words[2] != "WITHDRAWN:" {
    expect @levels.size == 2 and @levels.all((_, (_, measured)) => minute - measured <= 10)
  }

  if words[2] == "LEAVE" {
    expect not @unanswered.has(name)
    expect @levels.all((_, (level, _)) => 1.0 + level > @drafts[name] + 0.5)
    across = words[words.size - 1]
    length =
      List.filled_by(26, n => n).first_where(n => "{units.clock_time(minute + n)}." == across)
    expect length is some(minutes) and minutes > 20
    expect @departures.all(((other, _, end)) => other == name or end <= minute)
    @departures.push((name, minute, minute + (length else 0)))
  }

  @last_number = number
  @latest[name] = (number, line)
  @unanswered.add(name)
}

test "whatever happens, what's printed keeps the rules" (steps: List<Step>) {
  var subject = start_keeper(samples.flat_tide(3))
  var listener = Listener {}, minute = 0
  opening: List<Step> = [:measure(true, 150), :measure(false, 150), :sight(:alder, :loaded, 90)]
  for step in opening + steps {
    if step is :pass(minutes) { minute += Int(minutes) % 16 }
    now = units.moment_of(minute)
    match step {
      :measure(is_bar, level_cm) => {
        level_m = Metres.units(1400 + 10 * Int(level_cm))
        listener.levels[is_bar] = (1.4 + F64(level_cm) / 100.0, minute)
        subject.handle(
          :reading(if is_bar { "bar" } else { "quay" }, Reading { time: now, level_m }),
          now,
        )
      }
      :sight(name, state, load_tens) => {
        load_t = Int(load_tens) % 110 * 10
        listener.see(name.text(), state, load_t)
        subject.handle(:report(name.text(), Report { time: now, state, load_t, draft_m: 1 }), now)
      }
      :acknowledge(name, notices_ago) => {
        number = (listener.latest.get(name.text())?.0 else 0) - Int(notices_ago) % 3
        subject.handle(:command("ack {name.text()} {number}"), now)
      }
      :pass(_) => {}
      :restart => subject = start_keeper(samples.flat_tide(3), subject.record(), now)
    }

    subject.think(now)
    for line in subject.take_lines() { listener.check(line, minute) }
  }
}
