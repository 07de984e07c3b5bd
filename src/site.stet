// What the operator says about the bar, the dredger, the gauges and the barges.
import json { Json }
import system
import time
import ./units { Level, Metres }

// The ranges here are far beyond any real site. They catch a wrong unit, and keep sums small.
pub type Tonnes = Int where 0 <= it <= 1_000_000
pub type Length = Metres where 0 <= it <= 100
pub type Minutes = Int where 1 <= it <= 1440

// A name is typed in commands and printed in advice, so it's kept to one plain word.
pub type Name = Text where is_name(it), "must be a word of letters, digits, - and _"

fn is_name(text: Str) -> Bool {
  not text.is_empty() and text.bytes.all(b => b.is_letter() or b.is_digit() or b is '-' | '_')
}

pub data Gauge { name: Name, url: system.Setting }

pub data Barge {
  name: Name,
  url: system.Setting,
  capacity_t: Tonnes,
  empty_draft_m: Length,
  full_draft_m: Length,
  passage_min: Minutes,  // from setting off until it's clear of the channel, either way
  at_sea_min: Minutes,   // from leaving the channel until it's back outside, empty
}
  where capacity_t > 0, "capacity_t must be above 0",
    empty_draft_m < full_draft_m, "full_draft_m must be above empty_draft_m"

pub data Site {
  bar_depth_m: Level,
  margin_m: Length,
  // Plans leave this much on top of the margin, so that a ripple on a gauge doesn't undo them.
  reserve_m: Length = 0.05,
  // A gauge that reads further above the table than this is taken to be faulty.
  max_surge_m: Length = 1,
  // A gauge whose level stays the same while the table moves by more than this is stuck.
  stuck_after_m: Length = 0.15,
  loading_t_per_hour: Tonnes,
  // How long a skipper has to set off.
  leeway_min: Minutes = 5,
  poll_s: time.Seconds = 30s,
  stale_after_s: time.Seconds = 10m,
  remind_after_s: time.Seconds = 2m,
  gauges: List<Gauge>,
  barges: List<Barge>,
}
  where loading_t_per_hour > 0, "loading_t_per_hour must be above 0",
    0s < poll_s < stale_after_s, "poll_s must be above 0 and below stale_after_s",
    remind_after_s > 0s, "remind_after_s must be above 0",
    not gauges.is_empty() and not barges.is_empty(), "needs a gauge and a barge",
    are_distinct(gauges.map(gauge => gauge.name)), "two gauges have the same name",
    are_distinct(barges.map(barge => barge.name)), "two barges have the same name"

pub Site is Json

fn are_distinct(names: [Text]) -> Bool { Set.of(names).size == names.size }

// Returns whether a reading or a report that was made at `made` can still be relied on. One that's
// dated ahead of the keeper's clock, by more than clocks usually differ, can't.
pub fn Site.is_fresh(self, made: Moment, now: Moment) -> Bool {
  now - made <= @stale_after_s and not is_in_future(made, now)
}

pub fn is_in_future(made: Moment, now: Moment) -> Bool { made - now > 1m }

// Returns whether what's known is later than what has just arrived. After the keeper's clock is set
// back, what's known may lie in the future, and mustn't keep newer news out.
pub fn supersedes(known: Moment, arrived: Moment, now: Moment) -> Bool {
  known > arrived and not is_in_future(known, now)
}

// Returns how much deeper `tonnes` more sink the barge, rounded up.
pub fn Barge.sinkage(self, tonnes: Int) -> Metres {
  claim result.units * @capacity_t >= (@full_draft_m - @empty_draft_m).units * tonnes

  Metres.units(((@full_draft_m - @empty_draft_m).units * tonnes).ceil_div(@capacity_t))
}

// Returns the most tonnes that sink the barge by less than `room`.
pub fn Barge.tonnes_within(self, room: Metres) -> Int {
  ((room.units - 1) * @capacity_t).floor_div((@full_draft_m - @empty_draft_m).units)
}
