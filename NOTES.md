# Notes

## What must always hold
1. No barge is advised to cross unless the predicted depth exceeds its draft plus the margin for the whole passage. Advice that stops meeting that, or whose time to set off has passed, is withdrawn.
2. No barge is told to load into the reserve.
3. No two barges are advised to be in the channel at once. None is told to leave while another is reported there, even by a last JSON answer of any date, or was told to leave and isn't accounted for, unless the operator has since declared that barge clear.
4. While a gauge is stale or stuck, nobody gets new advice. An unchanging level never raises the correction.
5. Withdrawn advice never comes back, whatever is acknowledged, and even after a restart.
6. No barge is told to leave while its skipper has a change to acknowledge.
7. No advised crossing overlaps a closure, and no LEAVE NOW stands while one is in force. An `on` closure counts for as long as it's planned to last, and no booking that was made before it got another hour stands after that.
8. A closure ends only at its UNTIL, or by `open` with its own number, even across a restart. No closure's number is used twice.
9. Neither declaring a barge clear nor ending a closure revives any advice. The first frees nothing that another barge holds, and the second nothing that a barge or another closure holds.
10. An extension never changes a barge's direction or its load limit. It's new advice to leave, so the rules above hold of it too. One that's refused changes nothing, and uses no notice number.
11. The plan loads one barge at a time, never faster than the dredger can, and shows every stretch in which it has no barge loading.

## Other rules
These are the ones that SPEC.md and README.md don't give.

### Gauges
- A gauge is stale until it has been read since the keeper started. While one is stale, standing advice is still checked against the last readings, and can be withdrawn. But LEAVE NOW is new advice, so a barge that was waiting isn't sent across.
- A gauge's run of one level goes on across a silence, a restart, or a reading that's refused or ignored. It's measured from the height that the table gave when it began, even if there's a new table. A repeat that's refused as too high can still show that the gauge is stuck.

### Barges' answers
- A barge that has never reported is taken to be clear of the channel.
- `acknowledged` in a report counts only when it changes, so a notice can't be acknowledged before it's issued.
- If a faulty answer's load or draft can't be read, the board and the warning of shallow water go by the last that the barge gave, or else take it to be empty. Such an answer can show that the barge has set off as told, which ends that notice as usual.
- The warning that a barge's clock has gone back lasts until one of its answers is dated no earlier than the report that's kept, or until a restart.

### Loads and bookings
- A barge is loaded, and sent, so as to carry the most tonnes for each minute of its round. On the ebb that can mean leaving part-loaded. One that has gone over its limit, or even its capacity, is sent with what it has aboard, if there's water for that.
- A booking that still holds is changed only for a gain of over 3%. Slow loading counts against it only once it's due.
- The reserve is given up if there's no crossing with it, or for a gain of 25%, such as catching a tide. That's only to carry what's aboard, or is supposed to be. A KEEP LOADING that already stands isn't withdrawn when the water drops by less than the reserve.
- A limit that's acknowledged while the barge's latest report has a greater load, or any state but `loading`, isn't taken to stop its loading. Nor is one whose notice is acknowledged for a second time.
- A barge that has stopped at its limit, and is then given a higher one, is booked with the time to load the rest. If its report is several minutes old, the higher limit can then bring that booking forward.
- If several barges report `loading`, each is advised as if it had the dredger to itself, which errs on the deep side, and is put off if it isn't ready when that falls due.
- Neither direction comes first in the channel. Among barges that choose together, those with no window, or one that outlasts the plan, come last, and ties go by the site file. A window that's too short for a booking doesn't count.
- A booking lasts the leeway plus the passage, plus any extensions, which leave its start where it was. All of it counts as time on the bar, even the minutes that are past.
- A skipper whose advice has lapsed gets no more until the withdrawal is acknowledged.

### The channel
- A barge that was told to leave keeps its time in the channel, even if the advice was never acknowledged. Until it's accounted for, it gets as long again, extensions included, each time that runs out. If it reports that it stayed, the next is sent once its booking ends, even if its skipper hasn't acknowledged the withdrawal.
- A barge that's reported in the channel keeps others out whether or not it was advised. It set off in time if it was first reported there before its time to set off, going the way that its last LEAVE NOW said, even if that was withdrawn. It has no advice left to withdraw, so there's a warning if its water falls short, by the readings since the keeper started.
- If the keeper's clock is set back to before a booking's start, its LEAVE NOW is withdrawn. A barge that holds the channel keeps it until the clock reaches the end of its booking again.
- Declaring a barge clear leaves a booking that it's waiting for as its own, and the board goes on showing the state that it last reported. A later-dated report ends the declaration, even if it's from before that was typed.

### Extensions and closures
- An `extend` is judged by what was heard before it. News that arrives just behind it can withdraw the new notice at once, and the barge then keeps the longer time in the channel.
- MINUTES may be written as `05` or `+5`, and an unknown barge is answered as such, whatever MINUTES is.
- HH:MM has two digits on each side. An RFC 3339 time may have an offset, and is answered in UTC. An UNTIL past the year 9999 is refused, as it can't be written. `open` without one number gets the help line.
- A booking may end as a closure begins, or begin as one ends. If a closure overlaps advice that has also lost its water, been blocked or lapsed, the closure is the reason that's given. A `close` and its `open` that arrive together, before any revision, withdraw nothing.
- An `on` closure's hours are counted from its start, and those that ran out before it was entered withdraw nothing. Another hour withdraws bookings even while a gauge is stale, but leaves a notice that there's no crossing to be had. It's given by the clock, so an `open` that's read once it has begun doesn't save the bookings.
- A barge that's under way doesn't prevent a closure. It's warned of while the time for which it keeps others out overlaps one, even if the closure withdrew its LEAVE NOW, or it's across early but still holds its time.
- A closure that ran out while the keeper was stopped is said to have ended when it starts. One that has ended doesn't come back if the clock is set back.

### The plan
- The plan leaves out a barge whose report is stale. It supposes that one barge follows another at the dredger with no delay, and that advice will be given and taken on time, even while a gauge is stale. It also supposes that an overdue or silent barge will have left the channel by the end of the time that it now holds, and that one that's overdue at sea is about to reach the bar. A phase is timed from the first report of it, even across a silence or a restart.
- Waiting barges that have no booking take the channel in the order in which they'd choose. Later crossings take it in the order in which they'd be booked: an outbound one when its barge begins loading, and an inbound one when its barge reaches the bar. In the same minute, a barge that had to queue for the dredger goes first.
- Several barges that report `loading` are filled in the order of their bookings. If one can't be filled in time for its booking, the plan shows the loading and the crossing that it can make, as not booked, though its notice stands until it's due. One that has been told to wait or leave keeps its booking in the plan, and gets no more mud.
- The next gap of 15 minutes or more is announced, and again when it moves by that much. The board shows every gap.
