# Reviews

## 2027-01-08, of e5964b7
I found one bug. I saw no panic or lost data, and nothing wrong in `extend` or in the fog's new hour.

The cases below use the ticket's site: a 1 m bar, a 0.5 m margin, and barges of 1000 t that draw 1 m empty and 3 m full, with `passage_min` 20. Unless one says otherwise, the table is flat at 3 m, the one gauge agrees with it, and skippers acknowledge at once. Each was seen in the built program.

### Bug: a barge that's on time can cost the next one its booking, and its tide
**Input.** The table is 3 m until 12:08, falls a centimetre a minute to 2 m, and stays there. `poll_s` is 1. The keeper starts at 11:58:02, with A and B `loaded` and C `outside`:

    11:58:02 A #1 LEAVE NOW outbound with at most 1000 t: set off before 12:03, and be across by 12:23.
    11:58:02 B #2 WAIT, and expect to cross outbound at 12:23 with at most 1000 t.
    11:58:02 C #3 WAIT, and expect to cross inbound at 12:48.

A reports `outbound` from 11:58:50, and `at_sea` from 12:18:20.

**The right answer.** #2 stands, and B is told to leave at 12:23. A set off in time, took 19½ of its 20 minutes, and was across over four minutes before B's booking. NOTES.md has a barge keep others out "one passage at a time", but A never used up its first. The ticket also objects to a full barge losing its tide to an empty one.

**What it did.** It took A to be overdue after 19 minutes and 10 seconds, and C ended up with B's time:

    12:18:00 B #4 WITHDRAWN: #2, as another barge is in the channel. Don't load or set off.
    12:18:00 B #5 WAIT, and load no more: there's no crossing to be had in the next 24 hours.
    12:18:00 C #6 WAIT, and expect to cross inbound at 12:38.
    12:18:20 C #7 WAIT, and expect to cross inbound at 12:23.
    12:23:00 C #8 LEAVE NOW inbound: set off before 12:28, and be across by 12:48.

The same happened with the default `poll_s`, when A set off at 11:58:20 and took 19 minutes and 50 seconds. With `poll_s` 1, a start at 11:58:10 and 19½ minutes, B left at 12:23 as it should.

**How often.** I played two days second by second in a test, with three barges that were never late, and polls every 30 s. Passages of 18 minutes brought no such withdrawal, those of 19½ brought 16 in 55 crossings, and those of 20 brought 28 in 55. There were also warnings that an on-time barge "may have less than its margin". The tonnage over the two days didn't fall, so the usual cost is needless notices and a changed order.

### Gaps for the owner to decide on
README.md or NOTES.md names each of these, so I don't count them as bugs.

These can send two barges to meet, or one aground:
1. **A barge whose clock goes back is ignored, with no warning.** B reported `at_sea`, and then kept answering `inbound`, dated five minutes back. The board kept `at_sea`, and A was told to leave. Should an answer from the channel count, or be warned of, even if it's dated before the last?
2. **An answer that's only nearly JSON hides its barge.** B answered `inbound` with `"draft_m": NaN`, and in another run with a skipper's name in Latin-1, in a field that the keeper doesn't use. Each was warned of, but A was told to leave. Should a barge whose answers can't be read close the channel?
3. **A lone gauge that flickers, or was stuck when first read, is believed.** It gave 3.000 and 3.001 in turn while the table fell to 2.1 m, and a full barge was told to leave with 0.1 m under it by the table. A gauge that read 3.000 from the start did the same. Should a site with one gauge have a smaller `max_surge_m` by default?
4. **A record that has lost a field is accepted.** With `closures` deleted from record.json, a fog closure was gone without a word, and A was told to leave. Should the record have a checksum?

These cost time, or a tide:

5. **An extension can leave a skipper with less time than before.** On the ebb, A last reported `loading` with 800 t, and had acknowledged LEAVE NOW until 12:09. `extend A 5` was granted at 12:04:01. The new notice wasn't acknowledged, no new report came, and it was withdrawn at 12:04:34, as loading was supposed to have gone on. Should the limit that was acknowledged go on counting?
6. **An extension that isn't used still holds the channel.** After `extend A 30`, A reported `at_sea` at 12:03. B had to wait until 12:58, and `clear A` was refused. Should a barge that's reported across give up the rest of its time?
7. **`extend` is refused whenever a barge is booked right behind,** even for one minute. That's the open question in NOTES.md.
8. **A source that keeps answering `inbound` with no time closes the channel,** and `clear` is refused, as its report is always fresh.

### What else I tried
- **Commands:** odd MINUTES, names and spacing, bytes that aren't UTF-8, several extensions and acknowledgements at once, and closures at impossible times and in the years 0 and 9999.
- **Fog:** another hour on the real clock with four barges, and then a kill, a restart and `open`.
- **Answers:** extreme exponents, a byte-order mark, 12 MB, 5,000 levels of nesting, dates from the year 0 to 9999, a source that drips bytes, and URLs with paths and queries.
- **Files:** tables that are cut short, doubled or oddly written, misspelt site fields, an empty record, links, a second keeper, and a state folder that's removed while in use.
- **Size:** 100 barges. The slowest case was a two-day closure, which took 1.2 s to reach the board.

I didn't try setting the keeper's own clock back, a power cut or HTTPS.

## 2027-01-08, of b4a3260
I looked where the review above didn't: at loading on a shallow tide, the plan against what then happens, the clock, the terminal and HTTPS. I found three more bugs. I saw no panic or lost data, and no advice that broke the margin. The code hasn't changed since that review, so its bug is still open.

The site is the same as above, with a dredger that loads 1000 t an hour, and the default `poll_s` and `reserve_m`. Each case was seen in the built program, except where it says *played*. That means the keeper's own modules, unchanged, run on a simulated clock with skippers who do what's printed.

### Bug 1: a barge that has stopped at its limit is told to load more, until it has no crossing
**Input.** The table is 1 m until 14:22, rises a centimetre a minute to 1.6 m at 15:22, holds until 16:22, and falls again. So 524 t can cross with the reserve, and 549 t without. A reports `loading` with 510 t, and makes a new report each minute. It loads only under KEEP LOADING, stops at the limit, and goes on reporting `loading`. Its notices are acknowledged at once.

    13:22:16 A #1 KEEP LOADING up to 524 t, and expect to cross outbound at 15:22.
    13:23:16 A #2 WAIT, and expect to cross outbound at 15:22 with at most 524 t.

**The right answer.** A is never told to load beyond 524 t, and crosses at 15:22. The water hasn't changed, and NOTES.md says that the reserve is given up "only to carry what's aboard, and never to load more". Supposing that loading went on may be a reason to withdraw advice, but not to order more mud.

**What it did.** It raised the limit seven times, and A obeyed:

    13:24:00 A #3 KEEP LOADING up to 537 t, and expect to cross outbound at 15:20.
    13:24:16 A #4 WITHDRAWN: #3, as its window has closed. Don't load or set off.
    13:24:16 A #5 KEEP LOADING up to 541 t, and expect to cross outbound at 15:21.
    ...
    13:29:17 A #19 KEEP LOADING up to 549 t, and expect to cross outbound at 15:22.
    13:29:47 A #20 WITHDRAWN: #19, as its window has closed. Don't load or set off.
    13:29:47 A #21 WAIT, and load no more: there's no crossing to be had in the next 24 hours.

A then had 549 t aboard, which leaves 2 mm of the 50 mm reserve, and #21 still stood when I stopped at 13:41. In another run, with high water seven minutes off and acknowledgements that took 45 s, the whole window passed with no LEAVE NOW.

**How far it goes.**
- It doesn't need old reports. With every answer dated at its poll, it happened at 4000 t an hour. Played at 1000 t an hour, with acknowledgements that took 20 s, A got 522 notices and missed the tide.
- Played for two days, with three barges, a tide of 0.6 to 2.2 m and reports every two minutes, it brought 3,926 notices and moved 2,288 t. Barges that reported `loaded` on reaching their limits got 121 notices and moved 15,782 t.
- Reporting `loaded` doesn't always prevent it. Played with reports every two minutes, such a barge was still taken from 524 t to 545 t, though it then crossed.

### Bug 2: when the dredger falls behind, the plan has it load faster than it can
**Input.** The table is flat at 3 m. At 13:22 A reports `loading` with 700 t, and is booked for 13:40 with 996 t. The dredger then stops, and A's fresh reports stay at 700 t.

**The right answer.** The plan's loading ends later as the minutes pass, and so does the gap after it. At 13:39 there are 296 t to go, which takes 18 minutes. README.md says of the plan's loadings "that the dredger can keep up with them", and the spec has the plan show when the dredger will be without a barge. NOTES.md lets the *booking* stand until it's due, but where two barges are loading, the plan already "shows a later crossing for one that can't be filled in time".

**What it did.** At 13:39 the board still said this, with no warning:

    13:39-13:40  A loads up to 996 t
    13:40-15:30  NO BARGE AT THE DREDGER

A minute later, with nothing new reported, the gap became 13:58 to 15:48. The error is as long as the stoppage. Played with a stop of 40 minutes, the plan loaded 690 t in one minute, and had both ends of the gap 40 minutes early.

### Bug 3: with barges queued, the plan announces a shortage that never comes
**Input.** The table is flat at 3 m, and the dredger loads 1500 t an hour. At 13:22 A reports `loading` with 0 t, and B to F report `queued`.

**The right answer.** There's no gap in the first eight hours. A is back at the bar at 15:28, before E or F has begun loading or can book, and NOTES.md gives the channel to "whoever books it first". Played with every barge on time, A came in between C's crossing and D's, and the dredger was never without a barge in those hours.

**What it did.** It printed "PLAN: the dredger will be without a barge from 17:22 until 18:12." The board kept A outside until 17:47, behind the crossings of D, E and F, none of which was booked. Played, that gap stayed in the plan for over two hours. This is the mildest of the three, as the plan is only a forecast, but nothing had happened that it couldn't foresee.

### More gaps for the owner to decide on
1. **Ctrl-D ends the commands without a word.** The keeper went on advising, but `close now on fog` then got no reply, and a LEAVE NOW stood. Neither README.md nor NOTES.md mentions it. Should the end of a terminal's input be warned of?
2. **Setting the clock back lifts a closure that's in force.** Played, `close now on fog` at 10:00 and a clock set back to 09:01 brought LEAVE NOW at once, with no warning. NOTES.md has closures go by the keeper's clock. Should one that has begun stay in force?
3. **A keeper that's suspended, as by Ctrl-Z, leaves LEAVE NOW on the board.** It withdrew that as soon as it was resumed on a lower tide. README.md warns of this only for a kill or a failing disk. Should the board say when it expires?
4. **An acknowledged WAIT doesn't count as having stopped loading,** though an acknowledged LEAVE NOW does. On a tide of 0.6 to 2.2 m, a barge that was waiting at its limit of 790 t lost its booking once its report was 90 s old. That's as NOTES.md says, and it's one way into bug 1. Should any limit that's acknowledged count?

### What else I tried
- **Sources:** HTTPS with a trusted and an untrusted certificate, gzip, redirects, errors that carry forged notices or terminal codes, and a key in a URL, which wasn't printed. With 99 barges hanging on the gauge's own host, a withdrawal still came within a second.
- **The process:** closed or full standard streams, a signal during the first poll, and a `clear` across a kill, with reports dated to the nanosecond.
- **Played:** two-day runs with noisy gauges, slow dredgers, slow skippers and one to six barges. Also 250 random runs on extreme sites, with the clock jumping both ways, restarts and commands, looking for a panic or a slow plan.

I didn't try a power cut. As the issue asked, I didn't check what README.md calls proved.
