// Trials of the whole keeper against a simulated harbour. Its skippers know only what's printed,
// and its physics are written out here in floats, apart from the keeper's own sums.
import math
import ./fleet { Phase, Report }
import ./gauges { Reading }
import ./keeper { Keeper, Record }
import ./samples
import ./units { Metres, Minute }

fn start_keeper() -> Keeper {
  Keeper.start(samples.harbour(), samples.daily_tide(), Record.new(), Moment.epoch())
}

data Weather {
  surge: F64,                       // the most that the tide departs from the table, over a day
  answer_min: Int = 0,              // how long a skipper takes to acknowledge
  set_off_min: Int = 0,             // and to set off
  has_gauge_outages: Bool = false,  // one gauge is down for an hour in every five
}

// What goes wrong each time that a barge is told to leave.
data Mishap {
  late_min: Int = 0,    // it sets off this much later, whatever it's told meanwhile
  slow_min: Int = 0,    // its passage takes this much longer
  silent_min: Int = 0,  // it can't be polled for this long from when it sets off
}

data Boat {
  name: Text,
  mishap: Mishap = Mishap {},
  silent_until: Minute = 0,
  state: Phase = :queued,
  since: Minute = 0,
  load: F64 = 0.0,
  limit: F64 = 0.0,
  leaves_at: Minute? = none,
  unanswered: (Int, Minute)? = none,  // a notice's number, and when it was heard
  acknowledged: Int? = none,
}

// Wet mud makes it sit a little deeper than the site file says.
fn Boat.draft(self) -> F64 { 1.0 + @load * 0.0021 }

fn Boat.enter(edit self, state: Phase, minute: Minute) {
  self = Boat { ..self, state, since: minute, leaves_at: none, limit: 0.0 }
}

fn Boat.is_dawdling(self) -> Bool { @mishap.late_min > 0 and @leaves_at is not none }

fn Boat.hear(edit self, line: Str, minute: Minute, weather: Weather) {
  rest = line.strip_prefix("{@name} #") else return
  words = rest.words().list()
  @unanswered = (words[0].to_int() else panic("a notice has a number"), minute)
  if @is_dawdling() { return }
  @limit = if words[1] == "KEEP" {
    words[5].to_float() else panic("a limit is a number")
  } else {
    0.0
  }

  @leaves_at = if words[1] == "LEAVE" { minute + weather.set_off_min } else { none }
}

type Trial {
  weather: Weather,
  subject: Keeper = start_keeper(),
  boats: List<Boat> = [Boat { name: "Alder" }, Boat { name: "Birch" }, Boat { name: "Cedar" }],
  delivered: F64 = 0.0,
  notices: Int = 0,
}

fn Trial.tide(self, minute: Minute) -> F64 {
  turns = math.tau * F64(minute) / 720.0
  2.0 + 2.0 * turns.cos() + @weather.surge * (turns / 4.0).sin()
}

fn metres(length: F64) -> Metres {
  Metres.from_float(length, :half_even) else panic("it's small")
}

fn Trial.report(edit self, minute: Minute) {
  now = units.moment_of(minute)
  reading = Reading { time: now, level_m: metres(@tide(minute)) }
  @subject.handle(:reading("bar", reading), now)
  is_down = @weather.has_gauge_outages and minute % 300 >= 240
  if not is_down { @subject.handle(:reading("quay", reading), now) }

  for edit boat in @boats {
    if minute < boat.silent_until { continue }
    if boat.unanswered is some((number, heard))
        and minute >= heard + @weather.answer_min
        and not boat.is_dawdling() {
      boat.acknowledged = number
    }

    report = Report {
      time: now,
      state: boat.state,
      load_t: boat.load.round().to_int() else panic("it's small"),
      draft_m: metres(boat.draft()),
      acknowledged: boat.acknowledged,
    }

    @subject.handle(:answer(boat.name, :sound(report)), now)
  }

  @subject.think(now)
  for line in @subject.take_lines() {
    if line.words().get(1) is some(word) and word.starts_with("#") { @notices += 1 }
    for edit boat in @boats { boat.hear(line, minute, @weather) }
  }
}

fn Trial.work(edit self, minute: Minute) {
  var is_berth_free = not @boats.any(boat => boat.state == :loading)
  for edit boat in @boats {
    if boat.leaves_at == minute {
      boat.enter(if boat.state == :outside { :inbound } else { :outbound }, minute)
      boat.silent_until = minute + boat.mishap.silent_min
    }

    elapsed = minute + 1 - boat.since
    match boat.state {
      :queued if is_berth_free => {
        boat.enter(:loading, minute)
        is_berth_free = false
      }
      :loading if boat.load < boat.limit => boat.load = min(boat.load + 1000.0 / 60.0, boat.limit)
      :loading if boat.load > 0.0 and boat.leaves_at is none => boat.state = :loaded
      :outbound if elapsed > 20 + boat.mishap.slow_min => {
        @delivered += replace(edit boat.load, 0.0)
        boat.enter(:at_sea, minute)
      }
      :at_sea if elapsed > 60 => boat.enter(:outside, minute)
      :inbound if elapsed > 20 + boat.mishap.slow_min => boat.enter(:queued, minute)
      else => {}
    }
  }
}

fn Trial.run_two_days(edit self) {
  for minute in 0..2 * 24 * 60 {
    @report(minute)
    @work(minute)

    crossing = @boats.filter(boat => boat.state is :outbound | :inbound)
    expect crossing.size <= 1

    // The surge moves by up to 3 cm in a passage, which no forecast here sees. The margin is 50.
    // No water was promised to a barge for the time by which it's late.
    for boat in crossing.filter(each => minute < each.since - each.mishap.late_min + 20) {
      expect 1.0 + @tide(minute) - boat.draft() > 0.46
    }
  }
}

test "no barge touches or meets another, and the mud keeps moving" {
  weather = each(
    Weather { surge: 0.0 },
    Weather { surge: -0.5 },
    Weather { surge: 0.5, answer_min: 2, set_off_min: 4 },
    Weather { surge: -0.5, answer_min: 1, set_off_min: 2, has_gauge_outages: true },
  )
  var trial = Trial { weather }
  trial.run_two_days()

  // A full barge can cross for about five hours in twelve, in which three can make five trips.
  expect trial.delivered > 16_000.0
}

test "no barge meets one that's late or silent, and the mud keeps moving" {
  mishap = each(
    Mishap { late_min: 8 },
    Mishap { slow_min: 25 },
    Mishap { silent_min: 45 },
    Mishap { slow_min: 25, silent_min: 60 },
  )
  var trial = Trial { weather: Weather { surge: -0.3, set_off_min: 2 } }
  trial.boats[1].mishap = mishap
  trial.run_two_days()
  expect trial.delivered > 16_000.0
}
