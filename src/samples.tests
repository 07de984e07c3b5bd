// The site, the reports and the tides that the tests share. Their clock starts at minute 0.
import math
import ./fleet { Phase, Report }
import ./site { Barge, Gauge, Site }
import ./tide { Table }
import ./units { Metres, Minute }

// It draws 1 m empty, and 2 mm more for each tonne.
pub fn barge(name: Str) -> Barge {
  Barge {
    name,
    url: "http://barge.example",
    capacity_t: 1000,
    empty_draft_m: 1,
    full_draft_m: 3,
    passage_min: 20,
    at_sea_min: 60,
  }
}

// A full barge needs a tide of over 2.5 m, and an empty one over 0.5 m. Filling one takes an hour.
pub fn harbour() -> Site {
  Site {
    bar_depth_m: 1,
    margin_m: 0.5,
    loading_t_per_hour: 1000,
    gauges: [
      Gauge { name: "bar", url: "http://bar.example" },
      Gauge { name: "quay", url: "http://quay.example" },
    ],
    barges: [barge("Alder"), barge("Birch"), barge("Cedar")],
  }
}

// Just the gauge at the bar, and these barges.
pub fn harbour_of(names: [Str]) -> Site {
  whole = harbour()
  Site { ..whole, gauges: copy whole.gauges[..1], barges: names.map(name => barge(name)) }
}

// A report whose draft is just what its load explains.
pub fn report(time: Moment, state: Phase, load_t: Int, acknowledged: Int? = none) -> Report {
  Report { time, state, load_t, draft_m: 1 + barge("Alder").sinkage(load_t), acknowledged }
}

const four_days = 4 * 24 * 60

pub fn flat_tide(height: Metres) -> Table {
  Table { first: 0, heights: List.filled(four_days, height) }
}

// Moves by `step` each minute, for three hours.
pub fn sloping_tide(from: Metres, step: Metres) -> Table {
  Table { first: 0, heights: List.filled_by(181, minute => from + step * minute) }
}

// Stands at 3 m until that minute, and then falls a centimetre a minute to 2 m.
pub fn ebb_from(start: Minute) -> Table {
  heights = List.filled_by(3000, minute => 3 - Metres.units(10 * (minute - start).clamp(0, 100)))
  Table { first: 0, heights }
}

// Swings between 4 m at minute 0 and 0 m six hours later.
pub fn daily_tide() -> Table {
  heights = List.filled_by(four_days, minute => {
    height = 2.0 + 2.0 * (math.tau * F64(minute) / 720.0).cos()
    Metres.from_float(height, :half_even) else panic("a tide is a few metres")
  })

  Table { first: 0, heights }
}
