# Reviews

## 2027-01-08, of e5964b7
I found one bug. I saw no panic or lost data, and nothing wrong in `extend` or in the fog's new hour.

The cases below use the ticket's site: a 1 m bar, a 0.5 m margin, and barges of 1000 t that draw 1 m empty and 3 m full, with `passage_min` 20. Unless one says otherwise, the table is flat at 3 m, the one gauge agrees with it, and skippers acknowledge at once. Each was seen in the built program.

### Bug: a barge that's on time can cost the next one its booking, and its tide
**Input.** The table is 3 m until 12:08, falls a centimetre a minute to 2 m, and stays there. `poll_s` is 1. The keeper starts at 11:58:02, with A and B `loaded` and C `outside`:

    11:58:02 A #1 LEAVE NOW outbound with at most 1000 t: set off before 12:03, and be across by 12:23.
    11:58:02 B #2 WAIT, and expect to cross outbound at 12:23 with at most 1000 t.
    11:58:02 C #3 WAIT, and expect to cross inbound at 12:48.

A reports `outbound` from 11:58:50, and `at_sea` from 12:18:20.

**The right answer.** #2 stands, and B is told to leave at 12:23. A set off in time, took 19½ of its 20 minutes, and was across over four minutes before B's booking. NOTES.md has a barge keep others out "one passage at a time", but A never used up its first. The ticket also objects to a full barge losing its tide to an empty one.

**What it did.** It took A to be overdue after 19 minutes and 10 seconds, and C ended up with B's time:

    12:18:00 B #4 WITHDRAWN: #2, as another barge is in the channel. Don't load or set off.
    12:18:00 B #5 WAIT, and load no more: there's no crossing to be had in the next 24 hours.
    12:18:00 C #6 WAIT, and expect to cross inbound at 12:38.
    12:18:20 C #7 WAIT, and expect to cross inbound at 12:23.
    12:23:00 C #8 LEAVE NOW inbound: set off before 12:28, and be across by 12:48.

The same happened with the default `poll_s`, when A set off at 11:58:20 and took 19 minutes and 50 seconds. With `poll_s` 1, a start at 11:58:10 and 19½ minutes, B left at 12:23 as it should.

**How often.** I played two days second by second in a test, with three barges that were never late, and polls every 30 s. Passages of 18 minutes brought no such withdrawal, those of 19½ brought 16 in 55 crossings, and those of 20 brought 28 in 55. There were also warnings that an on-time barge "may have less than its margin". The tonnage over the two days didn't fall, so the usual cost is needless notices and a changed order.

### Gaps for the owner to decide on
README.md or NOTES.md names each of these, so I don't count them as bugs.

These can send two barges to meet, or one aground:
1. **A barge whose clock goes back is ignored, with no warning.** B reported `at_sea`, and then kept answering `inbound`, dated five minutes back. The board kept `at_sea`, and A was told to leave. Should an answer from the channel count, or be warned of, even if it's dated before the last?
2. **An answer that's only nearly JSON hides its barge.** B answered `inbound` with `"draft_m": NaN`, and in another run with a skipper's name in Latin-1, in a field that the keeper doesn't use. Each was warned of, but A was told to leave. Should a barge whose answers can't be read close the channel?
3. **A lone gauge that flickers, or was stuck when first read, is believed.** It gave 3.000 and 3.001 in turn while the table fell to 2.1 m, and a full barge was told to leave with 0.1 m under it by the table. A gauge that read 3.000 from the start did the same. Should a site with one gauge have a smaller `max_surge_m` by default?
4. **A record that has lost a field is accepted.** With `closures` deleted from record.json, a fog closure was gone without a word, and A was told to leave. Should the record have a checksum?

These cost time, or a tide:

5. **An extension can leave a skipper with less time than before.** On the ebb, A last reported `loading` with 800 t, and had acknowledged LEAVE NOW until 12:09. `extend A 5` was granted at 12:04:01. The new notice wasn't acknowledged, no new report came, and it was withdrawn at 12:04:34, as loading was supposed to have gone on. Should the limit that was acknowledged go on counting?
6. **An extension that isn't used still holds the channel.** After `extend A 30`, A reported `at_sea` at 12:03. B had to wait until 12:58, and `clear A` was refused. Should a barge that's reported across give up the rest of its time?
7. **`extend` is refused whenever a barge is booked right behind,** even for one minute. That's the open question in NOTES.md.
8. **A source that keeps answering `inbound` with no time closes the channel,** and `clear` is refused, as its report is always fresh.

### What else I tried
- **Commands:** odd MINUTES, names and spacing, bytes that aren't UTF-8, several extensions and acknowledgements at once, and closures at impossible times and in the years 0 and 9999.
- **Fog:** another hour on the real clock with four barges, and then a kill, a restart and `open`.
- **Answers:** extreme exponents, a byte-order mark, 12 MB, 5,000 levels of nesting, dates from the year 0 to 9999, a source that drips bytes, and URLs with paths and queries.
- **Files:** tables that are cut short, doubled or oddly written, misspelt site fields, an empty record, links, a second keeper, and a state folder that's removed while in use.
- **Size:** 100 barges. The slowest case was a two-day closure, which took 1.2 s to reach the board.

I didn't try setting the keeper's own clock back, a power cut or HTTPS.
