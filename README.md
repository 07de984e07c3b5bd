# Tidal Barge Window Keeper

Keeps a dredger supplied with barges that have to cross a shallow bar. It polls tide gauges and barges, corrects a tide table by what the gauges measure, and tells each skipper to keep loading, wait or leave now. It withdraws advice when a window closes, and keeps a 24-hour plan that shows when the dredger will have no barge.

## Try it
The demo plays a harbour for ten minutes. After 20 seconds its tide drops a metre below the table.

    stet build
    python3 demo/harbour.py tmp/demo &
    sleep 1
    tmp/main --site tmp/demo/site.json --tides tmp/demo/tides.csv --state tmp/demo/state

It prints lines like these, each after the time. All times are in UTC.

    Alder #1 KEEP LOADING up to 1000 t, and expect to cross outbound at 05:41.
    Birch #2 LEAVE NOW inbound: set off before 05:21, and be across by 05:41.
    PLAN: the dredger will be without a barge from 07:12 until 08:02.
    Alder #3 WITHDRAWN: #1, as its window has closed. Don't load or set off.
    Alder #4 KEEP LOADING up to 829 t, and expect to cross outbound at 05:41.

A barge's latest notice replaces all its earlier ones, and only LEAVE NOW lets it cross. Type `ack Alder 4` to acknowledge a notice for a skipper. Type `plan` to see each barge's windows and the plan, which are also kept in board.txt in the state folder. Ctrl-C withdraws all advice and stops the keeper.

It exits with 0 after a signal, 1 if it can't write its state or its output, and 2 if it can't start.

## What it reads
Lengths are in metres, with up to three decimals, and loads in whole tonnes. Heights are above chart datum.

**The tide table** is CSV with the columns `time` (RFC 3339) and `height_m`. Its rows are in order, on whole minutes, and at most an hour apart. Heights between them are taken along a straight line, so closer rows are safer.

**The site file** is JSON, and the demo writes one to start from.

| Field | Default | Meaning |
|-|-|-|
| `bar_depth_m` | | The charted depth of the bar, which is negative if it dries |
| `margin_m` | | The water that has to be left under a barge |
| `reserve_m` | 0.05 | What plans leave on top of that, so that a ripple doesn't undo them |
| `max_surge_m` | 1 | A reading that's further above the table than this is refused |
| `loading_t_per_hour` | | How fast the dredger loads |
| `leeway_min` | 5 | How long a skipper has to set off |
| `poll_s` | 30 | The pause between polls of each source |
| `stale_after_s` | 600 | The age beyond which a reading or a report is stale |
| `remind_after_s` | 120 | How often an unacknowledged notice is repeated |
| `gauges` | | Each has a `name` and a `url` |
| `barges` | | Each has a `name`, `url`, `capacity_t`, `empty_draft_m`, `full_draft_m`, `passage_min` (from setting off until it's clear of the channel) and `at_sea_min` (from then until it's back at the bar) |

**A gauge and a barge** answer a GET of their URL with JSON:

    {"time": "2027-03-01T09:00:00Z", "level_m": 3.12}
    {"time": "2027-03-01T09:00:00Z", "state": "loading", "load_t": 600, "draft_m": 2.2, "acknowledged": 4}

A barge's `state` goes round `queued`, `loading`, `loaded`, `outbound`, `at_sea`, `outside` and `inbound`. `acknowledged` is optional, and is the last notice that its skipper has confirmed.

## What's proved
- After each revision, every advised crossing has more water than the barge's draft plus the margin, at every minute from its earliest start to its latest finish. That goes by the table as corrected by the lowest gauge, and a draft that's no less than the measured one, or than the loading limit implies.
- No two barges are booked in the channel at once. Nor is one booked in a time for which another was told to leave, even if that was withdrawn.
- While any gauge is stale, a revision issues nothing but withdrawals.
- A notice that has been withdrawn or replaced never stands again, and an acknowledgement never changes anyone's advice.
- No barge is told to leave while its latest notice is unacknowledged.
- The plan's gaps are exactly the minutes in which it has no barge loading.

## What's only tested
- That advice is given at all, and is good: the choice of load and time, and the loadings that the plan foresees.
- What the proofs start from: reading the table, comparing a gauge with it, matching reports to barges, estimating the load since a report, and how long a barge that's reported in the channel keeps others out.
- That what's printed is what was decided, and the reminders and warnings.
- Polling, signals, and the record that carries notices over a kill or a power cut. The record is checked each time it's read.

Among the tests are two-day trials in a simulated harbour, whose skippers do what's printed. The built program is run with 100 barges and a ten-year table.

NOTES.md has the decisions that were made where the spec is silent.
