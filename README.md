# Tidal Barge Window Keeper

Keeps a dredger supplied with barges that have to cross a shallow bar. It polls tide gauges and barges, corrects a tide table by what the gauges measure, and tells each skipper to keep loading, wait or leave now. It withdraws advice when a window closes, and keeps a 24-hour plan that shows when the dredger will have no barge.

## Try it
The demo plays a harbour for ten minutes. After 20 seconds its tide drops a metre below the table.

    stet build
    python3 demo/harbour.py tmp/demo &
    sleep 1
    tmp/main --site tmp/demo/site.json --tides tmp/demo/tides.csv --state tmp/demo/state

It prints lines like these, each after the time. All times are in UTC.

    Alder #1 KEEP LOADING up to 1000 t, and expect to cross outbound at 05:41.
    Birch #2 LEAVE NOW inbound: set off before 05:21, and be across by 05:41.
    PLAN: the dredger will be without a barge from 07:12 until 08:02.
    Alder #3 WITHDRAWN: #1, as its window has closed. Don't load or set off.
    Alder #4 KEEP LOADING up to 829 t, and expect to cross outbound at 05:41.

A barge's latest notice replaces all its earlier ones, and only LEAVE NOW lets it cross. Type `ack Alder 4` to acknowledge a notice for a skipper. Type `extend Birch 10` to give one ten more minutes to set off. Type `clear Alder` to declare a silent barge clear of the channel. Type `close 09:25 10:00 tanker` to close the channel, and `open 1` to end that closure early. Type `plan` to see each barge's windows and the plan, which are also kept in board.txt in the state folder. Ctrl-C withdraws all advice and stops the keeper.

If its output isn't read for five seconds, the board says HELD UP in place of any advice, until the keeper can go on. A board that can't be updated is removed. A kill, or a disk that refuses even that, leaves the last board up, so check the time at its top.

It exits with 0 after a signal, 1 if it can't write its state or its output, and 2 if it can't start.

## Loading limits
Every new KEEP LOADING leaves the whole reserve. A barge that has more aboard than that allows, or may have, is told to wait, and crosses if it still has its margin.

Between reports, a barge that's `loading` is supposed to fill at the dredger's full rate. Once its skipper acknowledges a limit, in any outbound advice, it's taken to stop there, even after that notice is replaced or withdrawn. A higher limit counts at once, and a lower one when it's acknowledged. A report of a greater load or another state ends this, and so does a restart. A measured draft always counts.

## Giving a skipper more time
`extend BARGE MINUTES` replaces the barge's standing LEAVE NOW with one whose two times are each 1 to 30 minutes later. Its direction and load limit stay the same. The new notice is acknowledged, repeated and lapses like any other, and can be extended again.

    extend Alder 10
    Alder #2 LEAVE NOW outbound with at most 1000 t: set off before 09:15, and be across by 09:35.

That's new advice, so it has to meet the same rules. It's refused with the reason, and nothing changes, if:
- No LEAVE NOW stands for the barge, or its skipper hasn't acknowledged it yet. Type `ack` first.
- A gauge is stale or stuck, or the barge's report is stale.
- The barge has reported more than its load limit.
- The longer crossing would be short of water, or run into a closure or another barge's time. Fewer minutes may still fit. But no barge is put back to make room, so there's no more time if another is booked right behind.

## Closing the channel
`close FROM UNTIL REASON` keeps every booking, leeway included, out of that time. Advice that overlaps it is withdrawn at once, even while a gauge is stale.

    close 09:25 10:00 tanker
    Closure 1: the channel is closed from 2027-03-01T09:25:00Z until 2027-03-01T10:00:00Z (tanker).

- FROM is `now`, HH:MM, or an RFC 3339 time on a whole minute. HH:MM is the nearest such minute, past or future, or the later on a tie, so give the date for anything over 12 hours ahead.
- UNTIL is HH:MM, meaning the first such minute after FROM, or such an RFC 3339 time, or `on` for until further notice. It has to be later than both FROM and the present.
- REASON is one or more words.

A closure ends at its UNTIL, or by `open NUMBER`, even before it has begun. Only `open` ends an `on` closure. So that loading goes on, that's planned as lasting an hour, and gets another each time one runs out. Every standing booking is then withdrawn, even one beyond that hour, and the barges choose again in the order given below. Closures may overlap, and outlast a stop or a kill. The board lists them, and its windows and plan leave them out.

A barge that's under way can't be called back. There's a warning while one that's reported in the channel, or was told to leave, may be there during a closure. A keeper that's starting gives its first advice before it reads any command, so a LEAVE NOW may come out before you can type `close`.

When several barges need a crossing, closure or not, the one whose first window ends soonest chooses first, going by water alone and what it has reported aboard. None takes another's standing booking.

## What it reads
Lengths are in metres, with up to three decimals, and loads in whole tonnes. Heights are above chart datum.

**The tide table** is CSV with the columns `time` (RFC 3339) and `height_m`. Its rows are in order, on whole minutes, and at most an hour apart. Heights between them are taken along a straight line, so closer rows are safer.

**The site file** is JSON, and the demo writes one to start from.

| Field | Default | Meaning |
|-|-|-|
| `bar_depth_m` | | The charted depth of the bar, which is negative if it dries |
| `margin_m` | | The water that has to be left under a barge |
| `reserve_m` | 0.05 | What plans leave on top of that, so that a ripple doesn't undo them |
| `max_surge_m` | 1 | A reading that's further above the table than this is refused |
| `stuck_after_m` | 0.15 | How far the table can move while a gauge keeps one level, before that gauge is stuck |
| `loading_t_per_hour` | | How fast the dredger loads |
| `leeway_min` | 5 | How long a skipper has to set off |
| `poll_s` | 30 | The pause between polls of each source |
| `stale_after_s` | 600 | The age beyond which a reading or a report is stale |
| `remind_after_s` | 120 | How often an unacknowledged notice is repeated |
| `gauges` | | Each has a `name` and a `url` |
| `barges` | | Each has a `name`, `url`, `capacity_t`, `empty_draft_m`, `full_draft_m`, `passage_min` (from setting off until it's clear of the channel) and `at_sea_min` (from then until it's back at the bar) |

**A gauge and a barge** answer a GET of their URL with JSON:

    {"time": "2027-03-01T09:00:00Z", "level_m": 3.12}
    {"time": "2027-03-01T09:00:00Z", "state": "loading", "load_t": 600, "draft_m": 2.2, "acknowledged": 4}

A barge's `state` goes round `queued`, `loading`, `loaded`, `outbound`, `at_sea`, `outside` and `inbound`. `acknowledged` is optional, and is the last notice that its skipper has confirmed. An answer may have extra decimals. Its level is rounded down and its draft up to the millimetre, and its load up to the tonne, before their ranges are checked.

## When a source goes wrong
**A gauge that repeats its level** may lower its difference from the table, but never raises it. It's stuck once the table has moved by more than `stuck_after_m` since the first of those readings. It then counts as stale, even after a restart, until a reading with another level is accepted. That has two limits:
- A gauge that flickers, even by a millimetre, is never found to be stuck. On the ebb, up to `max_surge_m` of water that isn't there is believed.
- One that was already stuck when it was first read is believed at that first difference, which may be as much as `max_surge_m`, until the table has moved by more than `stuck_after_m`. Advice that was given by then isn't withdrawn for it.

Either can send a barge aground. A second gauge that works prevents that, and a smaller `max_surge_m` limits it.

**A barge whose answer is faulty** is warned of. If the answer is JSON, and its `state` is `outbound` or `inbound`, the barge is in the channel, whatever else is wrong or missing. That counts as of the answer's own time if that's sound, and else as of the present, and acknowledges nothing. Only a sound report, or `clear`, takes the barge out again. Any other faulty answer, or silence, leaves a barge where it was. That includes an answer that has a bare `NaN`, as Python writes, or is cut short, or comes with an HTTP error status, even if it says `inbound`. Another barge could then be sent to meet it.

**A barge whose clock goes back** is still seen to enter the channel. An answer of `outbound` or `inbound`, sound or faulty, that's dated before its known report counts as of the present, acknowledges nothing, and brings a warning about its clock. It's ignored if the known report has that same state, and so is every other earlier-dated answer. So the barge may keep others out until its clock has caught up.

**A barge that's overdue** keeps others out for one passage after another. One that was told to leave, and reported setting off in time, isn't overdue before its time to be across. Until then it costs nobody a later booking, and warnings about it look no further.

**A barge whose radio is dead** keeps others out for as long as it may be in the channel. An operator who can see that it isn't types `clear BARGE`. That's accepted only if the barge is keeping others out, its latest report is stale, and any time that it was told to be across by has come. The barge then keeps nobody out, even after a restart. Its old report changes nothing if it's polled again, and a later-dated one counts as usual. It still gets no advice while its report is stale, and still owes any acknowledgement.

`clear` is no help if the source keeps repeating `outbound` or `inbound` with no sound time. Each repeat counts as of the present, so the report is never stale, and one that comes after a `clear` undoes it. Mend or stop the source, or take the barge out of the site file.

## Other limits
- An answer that isn't UTF-8, even in a field that the keeper doesn't use, isn't JSON. It's warned of, but leaves its barge where it was, even if it says `inbound`.
- The record has no checksum. One that has lost a field may be accepted, so a closure can vanish without a word.
- An extension that isn't used still holds the channel. A barge that's reported across early keeps the rest of its time, and `clear` is refused.
- Ctrl-D, or any other end of standard input, ends the commands without a word. The keeper goes on advising, but takes no `close` or `ack` until it's restarted.
- Closures go by the keeper's clock. Setting that back to before a closure began lifts it, with no warning, and a LEAVE NOW may follow.
- A keeper that's suspended, as by Ctrl-Z, leaves its last board up, LEAVE NOW included, until it's resumed.

## What's proved
The keeper revises its advice after each batch of news, and on the minute. The rules on advice hold after each revision, whatever it has heard. A *booking* is the time in the channel that a KEEP LOADING, WAIT or LEAVE NOW sets aside for a barge, from its earliest start to its latest finish. Most of the claims are in src/rules.stet and src/keeper.stet.

**Water and load**
- At every minute of a booking, there's more water than the barge's draft plus the margin. The water is the bar's depth plus the table, corrected by the gauge that's lowest against it.
- That draft is the deeper of what the site file and the measured draft give at the load limit, or at what the dredger can have put aboard by now, if that's more. Loading is taken to stop at an acknowledged limit, which is set, raised and ended just as "Loading limits" says.
- Every new KEEP LOADING leaves the whole reserve at its limit, throughout its booking. One that already stands is only proved to keep the margin.
- No barge is told to load beyond its capacity, or to leave with a limit below the load that it has reported by then.

**The channel**
- No two barges are booked at once. Nor is one booked in a time for which another was told to leave, even if that was withdrawn.
- A barge is only told to leave once its booking has begun.
- Once a booking has begun, it doesn't stand while another barge holds the channel, or was last reported in it and hasn't been declared clear.
- A barge that's told to leave holds the channel until its booking is over and it's accounted for. That takes a report that it has set off, a report from at least a minute after its time to set off ran out, a `clear`, or its removal from the site file.
- A `clear` takes effect on just the three conditions above, and only for the barge that it names. It changes no notice or report, and lasts until a report with another time or state is kept.

**Notices**
- A booking only stands while there's still time to set off, and the barge was last reported waiting for that crossing.
- While any gauge is stale or stuck, every new notice is a withdrawal. So is every new notice to a barge whose report is stale.
- No barge is told to leave while its latest notice is unacknowledged. Setting off when told to counts as acknowledging. A report can only acknowledge its own barge's notice, by number.
- A notice that has been withdrawn or replaced never stands again. Only a revision, an `extend` or a restart changes anyone's advice.
- Every new notice that stands is queued for printing. A notice only ends in silence when its barge sets off as it was told to.

**Extensions**
- An `extend` either changes nothing and uses no number, or replaces that barge's LEAVE NOW, which was acknowledged and hadn't lapsed.
- The new notice has the next number, the same direction and limit, and both times later by the 1 to 30 minutes that were typed. It meets the rules for water, load, the channel, closures and staleness, by what had been heard when it was typed.
- The barge then holds the channel for the longer time. No other barge's notice or time changes.

**Closures**
- No booking overlaps a closure, and no LEAVE NOW stands while one is in force. An `on` closure counts until the end of its present hour, or of its first if it hasn't begun.
- When an `on` closure gets another hour, no earlier booking stands.
- A closure is kept as it was read, under a number that has never been used. It ends only at its UNTIL, or by `open` with its own number. Its end changes no other closure, and takes the channel from no barge that holds it.

**Readings and reports**
- Each source's latest reading or report is kept under its own name. "Latest" goes by the time in the answer, and not by when it arrived. One that's dated over a minute ahead is left out, and so is a reading that's too high or outside the table.
- A barge whose answer puts it in the channel is taken to be there, whatever that answer's date, and even if nothing else was read of it. Such an answer is only ignored if a later report has the same state.
- A reading that repeats its gauge's level never raises the correction. A gauge becomes stuck, and stops being so, just as described above.

**Restarts and the plan**
- The record is saved after each revision, before its lines are printed.
- A start withdraws all the advice in the record. It keeps the closures and their numbers, who holds the channel, who owes an acknowledgement, and how long each gauge has kept one level.
- The plan covers 24 hours, and never has two barges loading at once. Its gaps are exactly the minutes in which it has none.

The proofs stop at what the keeper is told. They don't cover a wrong table, reading or report, a lost answer, or a surge that grows during a passage. Nor do they cover the water under a barge that's late, or what a barge does without reporting it, such as loading past an acknowledged limit, or setting off late or unadvised. They don't show that the keeper never crashes.

They also don't show that safe advice is left standing.

## What's only tested
- That advice is given at all, and is good: the choice of load and time, the order in which barges choose, that a window is only said to have closed when the water is short, that a barge that's on time costs nobody a later booking, and that the channel is only said to be closed for a booking that a closure overlaps, or when one gets another hour.
- That the plan is a fair forecast: which loadings it has, that the dredger can keep up with them, even after a stoppage, the order in which its crossings take the channel, and that its crossings overlap neither each other nor a closure.
- Reading the site file, the table and the answers, including their rounding and what's salvaged from a faulty one, and which source each URL's answer is put down to. A reading between two minutes is proved to be compared with a height between theirs, but which height is only tested.
- That an earlier-dated faulty answer with the known state is ignored.
- Reading a typed `close`: which times it means, and that a sound one is accepted.
- That an `extend` is granted whenever the rules allow it, and that a refusal gives the right reason.
- That every new notice has to be acknowledged, and that a typed `ack` acknowledges only the notice that it names.
- The wording of each line, with its times and limit, that lines reach the output and in order, and the reminders and warnings.
- The board, with its windows, and that it's taken down when the keeper stops or is held up.
- Polling, passing every event on, revising on the minute, signals, and the file that carries the record over a kill or a power cut.

Among the tests are two-day trials in a simulated harbour, whose skippers do what's printed, some with a barge that's late, slow or silent. Generated tests play events in any order on a moving tide, with stuck gauges, dead radios, clocks that go back, closures and extensions, and check by their own sums the limit and times in the advice that's printed, and all that's left standing. The built program is run with 100 barges, 1,000 closures, 1,000 `extend`s and a ten-year table.

## What's checked as it runs
The site file, the table and each source's answer are refused if they're malformed or out of range, apart from a barge's word that it's in the channel. The record is refused if its bookings overlap, or it would use the number of a standing notice or closure again.

NOTES.md has the decisions that were made where the spec is silent.
