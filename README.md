# Tidal Barge Window Keeper

This program keeps a dredger supplied with barges. The barges carry its mud out to sea across a shallow bar, one at a time, and a heavier load needs a higher tide. The real tide often departs from the tide table, so a plan that was safe an hour ago may now put a barge aground.

The keeper polls the tide gauges and the barges, and corrects the table by what the gauges measure. It prints advice for each skipper, which is to keep loading, wait or leave now, and withdraws that advice when it stops being safe. It also keeps a 24-hour plan that shows when the dredger will have no barge. An operator runs it in a terminal, passes the advice on to the skippers, and types commands. All its times are in UTC.

## Try it
The demo plays a harbour with two gauges and three barges for ten minutes, and writes the two files that the keeper needs. Run these commands from the top of the project. You need Stet and Python 3.

```sh
stet build
rm -rf tmp/demo
python3 demo/harbour.py tmp/demo &
sleep 2
tmp/main --site tmp/demo/site.json --tides tmp/demo/tides.csv --state tmp/demo/state
```

The keeper prints the first three of these lines at once. Twenty seconds later the tide drops a metre below the table, and it prints the rest. Your lines will be the same, but their times will follow your clock.

```text
2027-03-01T09:00:10Z Alder #1 KEEP LOADING up to 1000 t, and expect to cross outbound at 09:36.
2027-03-01T09:00:10Z Birch #2 LEAVE NOW inbound: set off before 09:05, and be across by 09:25.
2027-03-01T09:00:10Z PLAN: the dredger will be without a barge from 13:01 until 13:51.
2027-03-01T09:00:30Z Alder #3 WITHDRAWN: #1, as its window has closed. Don't load or set off.
2027-03-01T09:00:30Z Alder #4 KEEP LOADING up to 724 t, and expect to cross outbound at 09:25.
2027-03-01T09:00:30Z PLAN: the dredger will be without a barge from 10:48 until 11:38.
```

Now type `ack Alder 4` to acknowledge the new limit for Alder's skipper, and `plan` to see the whole plan. Press Ctrl-C to withdraw all the advice and stop the keeper. The demo stops by itself.

## Run it at your own site
The keeper needs a site file, a tide table, and a folder in which to keep its state. It makes the folder if that's missing.

    tmp/main --site site.json --tides tides.csv --state state

Lengths are in metres, with up to three decimals, and loads are in whole tonnes. Heights are above chart datum. The keeper reads the two files only when it starts, so restart it after you change either.

### The site file
The site file describes the bar, the dredger, the gauges and the barges. This is a whole one, with one gauge and two barges.

```json
{
  "bar_depth_m": 1,
  "margin_m": 0.5,
  "loading_t_per_hour": 1000,
  "gauges": [{"name": "bar", "url": "http://gauge.example/bar"}],
  "barges": [
    {
      "name": "Alder", "url": "http://barge.example/alder", "capacity_t": 1000,
      "empty_draft_m": 1, "full_draft_m": 3, "passage_min": 20, "at_sea_min": 60
    },
    {
      "name": "Birch", "url": "http://barge.example/birch", "capacity_t": 700,
      "empty_draft_m": 1, "full_draft_m": 2.6, "passage_min": 25, "at_sea_min": 60
    }
  ]
}
```

A field that has no default is required.

| Field | Default | Meaning |
|-|-|-|
| `bar_depth_m` | | The charted depth of the bar, which is negative if it dries |
| `margin_m` | | The water that has to be left under a barge |
| `reserve_m` | 0.05 | What plans leave on top of that, so that a ripple doesn't undo them |
| `max_surge_m` | 1 | A reading that's further above the table than this is refused |
| `stuck_after_m` | 0.15 | How far the table can move while a gauge keeps one level, before that gauge is stuck |
| `loading_t_per_hour` | | How fast the dredger loads |
| `leeway_min` | 5 | How long a skipper has to set off |
| `poll_s` | 30 | The pause between polls of each source |
| `stale_after_s` | 600 | The age beyond which a reading or a report is stale |
| `remind_after_s` | 120 | How often an unacknowledged notice is repeated |
| `gauges` | | Each has a `name` and a `url` |
| `barges` | | Each has a `name`, `url`, `capacity_t`, `empty_draft_m`, `full_draft_m`, `passage_min` (from setting off until it's clear of the channel) and `at_sea_min` (from then until it's back at the bar) |

### The tide table
The tide table is a CSV file. This is a whole one for half a day. Yours has to cover the present and should reach at least a day ahead, since the keeper predicts nothing beyond its end, and warns of that a day before.

```csv
time,height_m
2027-03-01T09:00:00Z,4.0
2027-03-01T10:00:00Z,3.7
2027-03-01T11:00:00Z,3.0
2027-03-01T12:00:00Z,2.0
2027-03-01T13:00:00Z,1.0
2027-03-01T14:00:00Z,0.3
2027-03-01T15:00:00Z,0.0
2027-03-01T16:00:00Z,0.3
2027-03-01T17:00:00Z,1.0
2027-03-01T18:00:00Z,2.0
2027-03-01T19:00:00Z,3.0
2027-03-01T20:00:00Z,3.7
2027-03-01T21:00:00Z,4.0
```

The times are in RFC 3339. The rows have to be in order, on whole minutes, and at most an hour apart. Heights between them are taken along a straight line, so closer rows are safer.

### The gauges and the barges
Each gauge and each barge has to answer a GET of its URL with JSON. The first line here is a gauge's reading, and the second is a barge's report.

    {"time": "2027-03-01T09:00:00Z", "level_m": 3.12}
    {"time": "2027-03-01T09:00:00Z", "state": "loading", "load_t": 600, "draft_m": 2.2, "acknowledged": 4}

A barge's `state` goes round `queued`, `loading`, `loaded`, `outbound`, `at_sea`, `outside` and `inbound`. It's in the channel while it's `outbound` or `inbound`. `acknowledged` is optional, and is the last notice that its skipper has confirmed. An answer may have extra decimals. Its level is rounded down and its draft up to the millimetre, and its load up to the tonne, before their ranges are checked.

### The state folder
The keeper saves what has to outlast a restart in record.json. It won't start on a record that it can't read, or beside another keeper that uses the same folder. A stop or a restart withdraws all advice.

The file board.txt is the *board*, which shows the warnings, the closures, each barge's windows and latest notice, and the plan. If the keeper's output isn't read for five seconds, the board says HELD UP in place of any advice, until the keeper can go on. A board that can't be updated is removed.

The keeper exits with 0 after a signal, with 1 if it can't write its state or its output, and with 2 if it can't start.

## What it advises
Each piece of advice is a numbered *notice*, and a barge's latest notice replaces all its earlier ones.
- KEEP LOADING gives the most that the barge may load, and the time at which it should expect to cross.
- WAIT tells it to load no more. It gives the time of its crossing, or says that there's none to be had.
- LEAVE NOW is the only notice that lets it cross. It lapses if the barge doesn't set off in time.
- WITHDRAWN takes an earlier notice back, and says why.

A notice takes effect at once, and is repeated until its skipper acknowledges it. Advice to cross sets aside a *booking*, which is the barge's time in the channel, from its earliest start to its latest finish. A *window* is a stretch of time in which there's enough water for the barge.

When several barges need a crossing, the one whose first window ends soonest chooses first, going by water alone and what it has reported aboard. None takes another's standing booking.

### How much water there is
The keeper finds the gauge whose latest reading is lowest against the table, and adds that difference to the whole table. While any gauge is stale, nobody gets new advice, since that gauge may be the one that would have read low. To work on without a broken gauge, take it out of the site file. A barge whose own report is stale gets no new advice either.

### How much a barge has aboard
Every new KEEP LOADING leaves the whole reserve. A barge that has more aboard than that allows, or may have, is told to wait, and crosses if it still has its margin.

Between reports, a barge that's `loading` is supposed to fill at the dredger's full rate. Once its skipper acknowledges a limit, in any outbound advice, it's taken to stop there, even after that notice is replaced or withdrawn. A higher limit counts at once, and a lower one counts when it's acknowledged. A restart ends this. So does a report of a greater load or of any state but `loading`, even while the barge's LEAVE NOW stands. A measured draft always counts.

## Commands
Type these while the keeper runs.

| Command | What it does |
|-|-|
| `ack BARGE NUMBER` | It acknowledges a notice for that barge's skipper. |
| `plan` | It prints the board. |
| `extend BARGE MINUTES` | It gives a skipper more time to set off. |
| `close FROM UNTIL REASON` | It closes the channel, as for a ship or for fog. |
| `open NUMBER` | It ends that closure. |
| `clear BARGE` | It declares a silent barge clear of the channel. |

### Giving a skipper more time
`extend` replaces the barge's standing LEAVE NOW with one whose two times are each 1 to 30 minutes later. Its direction and load limit stay the same. The new notice is acknowledged, is repeated and lapses like any other, and can be extended again.

    extend Alder 10
    Alder #2 LEAVE NOW outbound with at most 1000 t: set off before 09:15, and be across by 09:35.

That's new advice, so it has to meet the same rules. In these cases it's refused with the reason, and nothing changes:
- No LEAVE NOW stands for the barge, or its skipper hasn't acknowledged it yet. Type `ack` first.
- A gauge is stale or stuck, or the barge's report is stale.
- The barge has reported more than its load limit.
- The longer crossing would be short of water, or would run into a closure or another barge's time. Fewer minutes may still fit.

### Closing the channel
`close` keeps every booking, leeway included, out of the time that you give. Advice that overlaps it is withdrawn at once, even while a gauge is stale.

    close 09:25 10:00 tanker
    Closure 1: the channel is closed from 2027-03-01T09:25:00Z until 2027-03-01T10:00:00Z (tanker).

- FROM is `now`, HH:MM, or an RFC 3339 time on a whole minute. HH:MM is the nearest such minute, past or future, or the later on a tie, so give the date for anything over 12 hours ahead.
- UNTIL is HH:MM, meaning the first such minute after FROM, or such an RFC 3339 time, or `on` for until further notice. It has to be later than both FROM and the present.
- REASON is one or more words.

A closure ends at its UNTIL, or by `open NUMBER`, even before it has begun. Only `open` ends an `on` closure. So that loading goes on, that's planned as lasting an hour, and gets another each time one runs out. Every standing booking is then withdrawn, even one beyond that hour, and the barges choose again in the usual order. Closures may overlap, and outlast a stop or a kill. The board lists them, and its windows and plan leave them out.

A barge that's under way can't be called back. There's a warning while one that's reported in the channel, or was told to leave, may be there during a closure.

### Declaring a barge clear
A barge whose radio is dead keeps others out for as long as it may be in the channel. If you can see that it isn't there, type `clear`. That's accepted only if the barge is keeping others out, its latest report is stale, and any time that it was told to be across by has come.

The barge then keeps nobody out, even after a restart. Its old report changes nothing if it's polled again, and a later-dated one counts as usual. It still gets no advice while its report is stale, and still owes any acknowledgement.

## When a source goes wrong
The keeper prints a WARNING when a trouble begins, and CLEARED when it ends.

**A gauge that repeats its level** may lower its difference from the table, but never raises it. It's stuck once the table has moved by more than `stuck_after_m` since the first of those readings. It then counts as stale, even after a restart, until a reading with another level is accepted.

**A barge whose answer is faulty** is warned of. If the answer is JSON, and its `state` is `outbound` or `inbound`, the barge is in the channel, whatever else is wrong or missing. That counts as of the answer's own time if that's sound, and else as of the present, and it acknowledges nothing. Only a sound report, or `clear`, takes the barge out again. Any other faulty answer, or silence, leaves a barge where it was.

**A barge whose clock goes back** is still seen to enter the channel. An answer of `outbound` or `inbound`, sound or faulty, that's dated before its known report counts as of the present, acknowledges nothing, and brings a warning about its clock. It's ignored if the known report has that same state, and so is every other earlier-dated answer. So the barge may keep others out until its clock has caught up.

**A barge that's overdue** keeps others out for one passage after another. One that was told to leave, and reported setting off in time, isn't overdue before its time to be across. Until then it costs nobody a later booking, and warnings about it look no further.

## Where it falls short
These can send a barge aground:
- A gauge that flickers, even by a millimetre, is never found to be stuck. On the ebb, up to `max_surge_m` of water that isn't there is believed. A second gauge that works prevents that, and a smaller `max_surge_m` limits it.
- A gauge that was already stuck when it was first read is believed at that first difference, which may be as much as `max_surge_m`, until the table has moved by more than `stuck_after_m`. Advice that was given by then isn't withdrawn for it. The same two remedies apply.
- A surge that grows during a passage has only the margin to cover it.
- No water is kept for a barge beyond its booking. One that's late or slow has only the margin, so `passage_min` should be the slowest passage.

These can send a barge to meet another, or into a closure:
- Some answers leave their barge where it was, even if they say `inbound`, and only bring a warning. They're those that have a bare `NaN`, as Python writes, or are cut short, or come with an HTTP error status, or aren't UTF-8, even in a field that the keeper doesn't use.
- The record has no checksum. One that has a changed number or a lost field may be accepted, so a closure can vanish without a word.
- Closures go by the keeper's clock. Setting that back to before a closure began lifts it, with no warning, and a LEAVE NOW may follow.
- A keeper that's starting gives its first advice before it reads any command, so a LEAVE NOW may come out before you can type `close`.
- Ctrl-D, or any other end of standard input, ends the commands without a word. The keeper goes on advising, but takes no `close` or `ack` until it's restarted.

These can leave old advice on the board, so check the time at its top:
- A kill leaves the last board up, and so does a disk that refuses to remove it.
- A keeper that's suspended, as by Ctrl-Z, leaves its last board up, LEAVE NOW included, until it's resumed.

These cost time:
- No barge is put back to make room for an extension, so there's no more time if another is booked right behind.
- An extension that isn't used still holds the channel. A barge that's reported across early keeps the rest of its time, and `clear` is refused.
- `clear` is no help if the source keeps repeating `outbound` or `inbound` with no sound time. Each repeat counts as of the present, so the report is never stale, and one that comes after a `clear` undoes it. Mend or stop the source, or take the barge out of the site file.

## What's proved
Stet's compiler proves the rules below for every input, when you run `stet prove`. The keeper revises its advice after each batch of news, and on the minute. The rules on advice hold after each revision, whatever it has heard.

**Water and load**
- At every minute of a booking, there's more water than the barge's draft plus the margin. The water is the bar's depth plus the table, corrected by the gauge that's lowest against it.
- That draft is the deeper of what the site file and the measured draft give at the load limit, or at what the dredger can have put aboard by now, if that's more. Loading is taken to stop at an acknowledged limit, which is set, raised and ended just as "How much a barge has aboard" says.
- Every new KEEP LOADING leaves the whole reserve at its limit, throughout its booking. One that already stands is only proved to keep the margin.
- No barge is told to load beyond its capacity, or to leave with a limit below the load that it has reported by then.

**The channel**
- No two barges are booked at once. Nor is one booked in a time for which another was told to leave, even if that was withdrawn.
- A barge is only told to leave once its booking has begun.
- Once a booking has begun, it doesn't stand while another barge holds the channel, or was last reported in it and hasn't been declared clear.
- A barge that's told to leave holds the channel until its booking is over and it's accounted for. That takes a report that it has set off, a report from at least a minute after its time to set off ran out, a `clear`, or its removal from the site file.
- A `clear` takes effect on just the three conditions that are given above, and only for the barge that it names. It changes no notice or report, and lasts until a report with another time or state is kept.

**Notices**
- A booking only stands while there's still time to set off, and the barge was last reported waiting for that crossing.
- While any gauge is stale or stuck, every new notice is a withdrawal. So is every new notice to a barge whose report is stale.
- No barge is told to leave while its latest notice is unacknowledged. Setting off when told to counts as acknowledging. A report can only acknowledge its own barge's notice, by number.
- A notice that has been withdrawn or replaced never stands again. Only a revision, an `extend` or a restart changes anyone's advice.
- Every new notice that stands is queued for printing. A notice only ends in silence when its barge sets off as it was told to.

**Extensions**
- An `extend` either changes nothing and uses no number, or replaces that barge's LEAVE NOW, which was acknowledged and hadn't lapsed.
- The new notice has the next number, the same direction and limit, and both times later by the 1 to 30 minutes that were typed. It meets the rules for water, load, the channel, closures and staleness, by what had been heard when it was typed.
- The barge then holds the channel for the longer time. No other barge's notice or time changes.

**Closures**
- No booking overlaps a closure, and no LEAVE NOW stands while one is in force. An `on` closure counts until the end of its present hour, or of its first if it hasn't begun.
- When an `on` closure gets another hour, no earlier booking stands.
- A closure is kept as it was read, under a number that has never been used. It ends only at its UNTIL, or by `open` with its own number. Its end changes no other closure, and takes the channel from no barge that holds it.

**Readings and reports**
- Each source's latest reading or report is kept under its own name. "Latest" goes by the time in the answer, and not by when it arrived. One that's dated over a minute ahead is left out, and so is a reading that's too high or outside the table.
- A barge whose answer puts it in the channel is taken to be there, whatever that answer's date, and even if nothing else was read of it. Such an answer is ignored just when a later report has the same state, and a repeat of a report that was declared clear doesn't undo that.
- A reading that repeats its gauge's level never raises the correction. A gauge becomes stuck, and stops being so, just as described above.

**Restarts and the plan**
- The record is saved after each revision, before its lines are printed.
- A start withdraws all the advice in the record. It keeps the closures and their numbers, who holds the channel, who owes an acknowledgement, and how long each gauge has kept one level.
- The plan covers 24 hours, and never has two barges loading at once. Its gaps are exactly the minutes in which it has none.

The proofs stop at what the keeper is told. They don't cover a wrong table, reading or report, a lost answer, or a surge that grows during a passage. Nor do they cover the water under a barge that's late, or what a barge does without reporting it, such as loading past an acknowledged limit, or setting off late or unadvised. They don't show that the keeper never crashes, or that safe advice is left standing.

## What's only tested
`stet test --scripts` runs the tests. They check the following on examples and on generated inputs, and none of it is proved.
- Advice is given, and is good. That covers the choice of load and time, and the order in which barges choose. A window is only said to have closed when the water is short, and a barge that's on time costs nobody a later booking. The channel is only said to be closed for a booking that a closure overlaps, or when one gets another hour.
- The plan is a fair forecast. It has the right loadings, and the dredger can keep up with them, even after a stoppage. Its crossings take the channel in the right order, and overlap neither each other nor a closure.
- The site file, the table and the answers are read correctly. That includes their rounding, what's salvaged from a faulty answer, and which source each URL's answer is put down to. A reading between two minutes is proved to be compared with a height between theirs, but which height is only tested.
- A typed `close` means the times that it should, and a sound one is accepted.
- An `extend` is granted whenever the rules allow it, and a refusal gives the right reason.
- Every new notice has to be acknowledged, and a typed `ack` acknowledges only the notice that it names.
- Each line has the right words, times and limit, and the lines reach the output in order. Reminders and warnings come when they should.
- The board shows the right windows, and is taken down when the keeper stops or is held up.
- The keeper polls every source, passes every event on, revises on the minute and stops on a signal. Its record file outlasts a kill or a power cut.

Among the tests are two-day trials in a simulated harbour, whose skippers do what's printed, some with a barge that's late, slow or silent. Generated tests play events in any order on a moving tide, with stuck gauges, dead radios, clocks that go back, closures and extensions, and check by their own sums the limit and times in the advice that's printed, and all that's left standing. The built program is run with 100 barges, 1,000 closures, 1,000 `extend`s and a ten-year table. It's also run on the demo and the two files that are shown above.

## What's checked as it runs
The site file, the table and each source's answer are refused if they're malformed or out of range, apart from a barge's word that it's in the channel. The record is refused if its bookings overlap, or if it would use the number of a standing notice or closure again.

## Changing the program
NOTES.md has the rules that must always hold, and the finer ones that this page leaves out. Start reading the code at src/keeper.stet, which takes in each event and revises the advice. Most of what's proved is stated in src/rules.stet and src/event_rules.stet. A module's tests are in the .tests file of the same name, and most of them drive the keeper by src/mornings.tests.
