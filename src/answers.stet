// Reads what the sources answer. A figure with extra decimals is rounded to the safe side.
import decimal
import error
import json { Json, RawJson }
import ./fleet { Fragment, Phase, Report }
import ./gauges { Reading }
import ./site { Length, Tonnes }
import ./units { Level, Metres }

pub data FromGauge is Json { time: Moment, level_m: RawJson }

pub fn FromGauge.reading(self) -> Reading {
  level_m = level(@level_m.text()) else fail error.other("level_m must be a number, -100 to 100")
  Reading { time: @time, level_m }
}

pub data FromBarge is Json {
  time: Moment,
  state: Phase,
  load_t: RawJson,
  draft_m: RawJson,
  acknowledged: Int? = none,
}

pub fn FromBarge.report(self) -> Report {
  load_t = load(@load_t.text()) else fail error.other("load_t must be a number, 0 to 1000000")
  draft_m = draft(@draft_m.text()) else fail error.other("draft_m must be a number, 0 to 100")
  Report { time: @time, state: @state, load_t, draft_m, acknowledged: @acknowledged }
}

// Returns what can be read of a barge's faulty answer, if it's JSON that puts it in the channel.
pub fn salvage(body: [u8]) -> Fragment? {
  lenient = json.Options { allow_duplicates: true, keep_deeper_raw: true }
  answer = json.parse_with(body, lenient) catch _ { return none }
  for member in try answer.root().as_object() {
    if member.name != "state" { continue }
    state = Phase.from_name(member.value.as_text() else continue) else continue
    if state.makes is none { continue }
    return Fragment {
      state,
      time: json.try_decode<Moment>(answer.at("time").json()),
      load_t: load(answer.at("load_t").json()),
      draft_m: draft(answer.at("draft_m").json()),
    }
  }

  none
}

fn level(figure: Str) -> Level? { Level.of(try metres(figure, :down)) }
fn draft(figure: Str) -> Length? { Length.of(try metres(figure, :up)) }
fn load(figure: Str) -> Tonnes? { Tonnes.of(try rounded(figure, 0, :up)) }

// A length may be in quotes, as some programs write an exact decimal.
fn metres(figure: Str, way: Way) -> Metres? {
  Metres.units(try rounded(figure.trim_chars(`"`), 3, way))
}

type Way = down | up

// Returns a number as a count of its last place. It goes by the digits, since a float may lose
// some.
fn rounded(figure: Str, places: Int, way: Way) -> Int? {
  written = try decimal.split(figure)
  (digits, exponent) = written.significant()
  extra = -exponent - places
  if extra <= 0 { return decimal.read(figure, places) }

  kept = if extra < digits.size { try digits.first_bytes(digits.size - extra).to_int() } else { 0 }
  below = if written.is_negative { -kept - 1 } else { kept }
  if way == :down { below } else { below.checked_add(1) }
}
