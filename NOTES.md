# Notes

## What must always hold
1. No barge is advised to cross unless the predicted depth exceeds its draft plus the margin for the whole passage. Advice that stops meeting that, or whose time to set off has passed, is withdrawn.
2. No two barges are advised to be in the channel at once. None is told to leave while another is reported there, or was told to leave and isn't accounted for, unless the operator has since declared that barge clear.
3. While a gauge is stale or stuck, nobody gets new advice. An unchanging level never raises the correction.
4. Withdrawn advice never comes back, whatever is acknowledged, and even after a restart.
5. No barge is told to leave while its skipper has a change to acknowledge.
6. The plan loads one barge at a time, and shows every stretch in which it has no barge loading at the dredger.
7. Declaring a barge clear frees nothing that another holds, and revives no advice.
8. No advised crossing overlaps a closure, and no "leave now" stands while one is in force. One that's until further notice counts for as long as it's planned to last.
9. A closure ends only at its UNTIL, or by `open` with its own number, even across a restart. No closure's number is used twice.
10. Ending a closure revives no advice, and frees nothing that a barge or another closure holds.
11. An extension never changes a barge's direction or its load limit. It's new advice to leave, so the rules above hold of it too.
12. A refused extension changes nothing, and uses no notice number.
13. No booking that was made before an `on` closure got another hour stands after it.
14. No barge is told to load into the reserve.
15. Nobody is told to leave while another barge's last JSON answer, whatever its date, puts it in the channel, unless that barge has been declared clear.
16. The plan never loads faster than the dredger can.

## Other rules
- Advice is printed, for someone or something to pass on to the skipper.
- The table is corrected by adding the lowest of the gauges' latest differences from it, unchanged for the next 24 hours. A surge that grows during a passage has only the margin to cover it.
- A reading that's refused or ignored doesn't end a gauge's run of one level. But a repeat that's refused as too high can still show that the gauge is stuck.
- A run goes on across a silence or a restart, and is measured from the height that the table gave when it began, even if there's a new table. After a restart, every gauge has to be read again before there's any advice.
- One stale gauge stops new advice, since it may be the one that would have read low. To work on without a broken gauge, take it out of the site file.
- While a gauge is stale, standing advice is still checked against the last readings, and can still be withdrawn. But "leave now" is new advice, so a barge that was waiting isn't sent across.
- A change takes effect whether or not it's acknowledged, and is repeated until it is. Setting off when told to leave counts as acknowledging that.
- No water is kept for a barge beyond its booking. One that's late or slow has only the margin, so `passage_min` should be the slowest passage.
- A barge is loaded, and sent, so as to carry the most tonnes for each minute of its round. On the ebb that can mean leaving part-loaded.
- The channel goes to whoever books it first, in either direction, and no barge takes another's standing booking. Barges that ask together choose in the order in which their first windows end, by water alone and what they've reported aboard. Those with no window, or one that outlasts the plan, come last, and ties go by the site file. A window that's too short for a booking doesn't count. The plan uses the same order for waiting barges that have no booking.
- A booking lasts the leeway plus the passage, plus any extensions, which leave its start where it was. All of it counts as time on the bar, even the minutes that are past.
- A booking that still holds is changed only for a gain of over 3%. Slow loading counts against it only once it's due.
- The reserve is given up if there's no crossing with it, or for a gain of 25%, such as catching a tide. That's only to carry what's aboard, or is supposed to be, so such a barge is told to wait. A "keep loading" that already stands isn't withdrawn when the water drops by less than the reserve.
- A barge that reports `loading` is taken to have gone on loading at the full rate since that report. But once its skipper acknowledges a limit, in any outbound advice, loading is taken to stop there, even after that notice is replaced or withdrawn. A later notice with a higher limit raises that figure at once, and a lower one counts when it's acknowledged. A measured draft always counts.
- That figure ends with a restart, or a report of a greater load or of any state but `loading`, even while its "leave now" stands. A limit that's acknowledged while the latest report is such a one sets no figure, and nor does acknowledging a notice for a second time.
- A barge that has stopped at its limit, and is then given a higher one, is booked with the time to load the rest. If its report is several minutes old, the higher figure can then bring that booking forward.
- A barge that has gone over its limit, or even its capacity, is sent with what it has aboard, if there's water for that.
- Advice lapses when its time to set off runs out, and can't be extended from that moment on. That skipper gets no more until the withdrawal is acknowledged.
- An extension puts nobody back. Waiting barges are booked end to end, so `extend` is refused whenever one is next in line.
- An `extend` is judged by what was heard before it. News that arrives just behind it can withdraw the new notice at once, and the barge then keeps the longer time in the channel.
- MINUTES may be written as `05` or `+5`. An unknown barge is answered as such, whatever MINUTES is.
- A barge that was told to leave keeps its time in the channel, even if the advice is withdrawn or was never acknowledged. It gets as long again, extensions included, each time that runs out, until it's declared clear, or a report accounts for it: one that shows it has set off, or is dated at least a minute after its time to set off ran out. If it reports that it stayed, the next is sent once its booking ends, even if its skipper hasn't acknowledged the withdrawal.
- If the keeper's clock is set back to before a booking's start, its "leave now" is withdrawn. A barge that holds the channel keeps it until the clock reaches the end of its booking again.
- A barge that's reported in the channel keeps others out until it's reported or declared clear, one passage at a time, whether or not it was advised. But if it was first reported there before its time to set off, going the way that its last "leave now" said, its time doesn't run past its time to be across until that has come. That holds even if the advice was withdrawn. One that has never reported is taken to be clear of it.
- A declaration ends with any later-dated report, even one from before it was typed, and also with a report of the same date that gives another state.
- Declaring a barge clear leaves its notice as it is, so a booking that it's waiting for stays its own until that lapses or is withdrawn. The board goes on showing the state that it last reported.
- A barge that's under way has no advice to withdraw. If it's reported in the channel and its water falls short, by the readings since the keeper started, there's a warning.
- A barge whose report is stale gets no new advice, and is left out of the plan.
- A gauge that has never been read is stale. A reading or a report is refused if it's dated over a minute ahead, and ignored if a later one is known. But an answer that puts its barge in the channel, sound or faulty, is ignored only if a later report has that same state.
- The warning that a barge's clock has gone back lasts until one of its answers is dated no earlier than the report that's kept, or until a restart. Till then its other earlier-dated answers are ignored, even one that says it's across.
- If a faulty answer's load or draft can't be read, the board and the warning of shallow water go by the last that the barge gave, or else take it to be empty. The answer's `acknowledged` is ignored, but it can show that the barge has set off as told, which ends that notice as usual.
- An answer that's only nearly JSON, as with a bare `NaN` or one that's cut short, or that comes with an HTTP error status, leaves its barge where it was, even if it says `inbound`.
- A source that keeps repeating `outbound` or `inbound` with no sound time is never stale, so `clear` is refused, or undone by the next poll.
- `acknowledged` in a report counts only when it changes, so a notice can't be acknowledged before it's issued.
- A booking may end as a closure begins, or begin as one ends. Advice that a closure overlaps is withdrawn at once, even while a gauge is stale.
- A closure that's until further notice is planned as lasting an hour from its start, and gets another hour each time that runs out. Hours that ran out before it was entered withdraw nothing.
- Another hour withdraws "keep loading" too, and does so even while a gauge is stale. A notice that there's no crossing to be had is no booking, and stands. The hour is given by the clock, so an `open` that's read once it has begun doesn't save the bookings.
- A barge that's under way doesn't prevent a closure. It's warned of while the time for which it keeps others out overlaps one. That includes a barge whose "leave now" the closure withdrew, or that's across early but still holds its time.
- If a closure overlaps advice that has also lost its water, been blocked or lapsed, the closure is the reason that's given. A `close` and its `open` that arrive together, before any revision, withdraw nothing.
- HH:MM has two digits on each side. An RFC 3339 time may have an offset, and is answered in UTC. An UNTIL past the year 9999 is refused, as it can't be written. `open` without one number gets the help line.
- Closures go by the keeper's clock. One that ran out while the keeper was stopped is said to have ended when it starts, and one that has ended doesn't come back if the clock is set back.
- Nothing is predicted beyond the tide table, and its end is warned of a day ahead. A new table or site file takes a restart.
- A stop or a restart withdraws all advice. The keeper won't start on a record that it can't read, or beside another that uses the same state folder. The record has no checksum, so a changed number or a lost field may go unnoticed.
- The plan supposes that one barge follows another at the dredger with no delay, and that advice will be given and taken on time, even while a gauge is stale. It also supposes that an overdue or silent barge will have left the channel by the end of the time that it now holds, and that one that's overdue at sea is about to reach the bar. A phase is timed from the first report of it, even across a silence or a restart.
- In the plan, other crossings that aren't booked take the channel in the order in which they would be: an outbound one when its barge begins loading, and an inbound one when its barge reaches the bar. In the same minute, a barge that had to queue for the dredger goes first.
- If several barges report `loading`, each is advised as if it had the dredger to itself, which errs on the deep side, and is put off if it isn't ready when that falls due. The plan fills them one at a time, in the order of their bookings.
- If a barge can't be filled in time for its booking, the plan shows the loading and the crossing that it can make, as not booked. Its notice still stands until it's due. One that has been told to wait or leave keeps its booking in the plan, and gets no more mud.
- The next gap of 15 minutes or more is announced, and again when it moves by that much. The board shows every gap.
