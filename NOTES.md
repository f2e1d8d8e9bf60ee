# Notes

## Rules that must always hold
The known limits in README.md say where the board can still fall short of these.

1. The predicted speeds never add up to more than our connection can carry.
2. I'm never told that pausing the others will speed up a download that's shown as "at its limit" or "slow source".
3. Bytes that are fetched again after a restart count against the allowance again, and a restart gives nothing back. Switching between a download's temporary and final names never charges one file's bytes twice, and never hides a retry that grows while the board is open.
4. Nothing is promised for movie night, or "within the allowance", unless in its forecast it's ready in time and the allowance doesn't run out.
5. No plan is offered that asks anybody to pause for nothing. Once it's kept, its pauses stand as agreed.
6. Closing the board, or a crash, doesn't lose the list, the month's usage, the kept plan or who's waiting to resume, and doesn't count anything twice.
7. A plan that has just been kept is "On track", for the time that it promised. It's never "On track" unless, from the current sizes and usage, and with the paused downloads resuming as planned, its download is in time and the allowance lasts.
8. A download that reached more than an even share only once the kept plan had paused others is never predicted to keep it beside them.
9. `c` never takes a download off the list unless it says "done", and never changes the month's usage or touches a file.
10. No more is taken to have arrived in the free hours, on trust in a `$` pause, than the line could carry in them.

## Other rules that a user would notice
**Measuring**
- The board looks once a second. A speed is the average of the last 15 seconds, and takes 3 seconds to appear.
- A download that writes in bursts, at steady gaps of up to a minute, is measured over its last two gaps from its third write on. It's "stopped" after two gaps with no write, or 15 seconds if that's longer. Gaps are steady if the longer is less than twice the shorter. Growth at up to three looks in a row is one write, so writes that are under 2 seconds apart may not be told apart.
- The line is full from 90% of its speed. A download is at its limit from 90% of the listed one. It has a slow source if the line isn't full, or if it gets under three quarters of the fastest download's speed. A slow source that happens to match an even share can't be seen, so list its limit.
- A done download that's cleared, dropped or given another file still counts in the line's speed, for as long as it would have on the list.
- One that says "can't look" gets the reason, and no preview time.
- A file is also found under its name with .part, .crdownload or .partial added. It's done when it loses that ending or reaches its expected size, and stays done if it's moved away.
- If there's a file under more than one of those names, all count in the line's speed. The row follows the one that grew last, or a temporary one that has grown in the last 5 seconds, and is measured afresh when it changes files. It doesn't turn to a copy that's still being made. Files that the board hasn't seen grow go by their dates.
- If the row's file is moved away, the row returns to one that was left behind, which costs nothing and wasn't thrown away. A file that has gone is remembered until another takes its name, and was thrown away once another has grown after it.
- One that's written again without growing shows "can't measure" until a minute passes with no write, or its size changes. That starts at once if it looks complete, or has just been made larger than the line could have made it, and otherwise when it would be "stopped". Meanwhile it has no percentage, speed or finishing time. A write is a later date on the file. The board forgets those when it's closed, so on opening, such a file looks done or stopped unless it has been written since.
- One that keeps growing past its expected size is "over size" until its size is edited. Until its speed is known, it says "measuring" and is left out too, unless it's known to have lost its temporary ending. If it's the kept plan's download and was done, the verdict stands meanwhile.

**Counting**
- A file can be listed only once, even under another name. If two names that were listed turn out to be one file, only the first is measured and counted, and the other says so.
- What a file holds when it's listed isn't counted, even if it was listed before.
- A file that shrinks or is replaced without restarting, as README.md defines that, has kept its beginning, and only what grows from there counts.
- A file that was only away, as on an unplugged drive, isn't replaced. Telling that takes the date on which it was created. Where the disk keeps none, or the board may not open the file, one that comes back is taken to be new, and a replacement while the board is closed can be missed.
- Growth looks like a copy if the file is no larger than another of the download's, and has filled over 25% faster than the line's listed speed. Unless it's whole at once, it's allowed an extra second for that. Such growth is held back, and never charged once it has reached the other's size. It's charged after all if it slows to the line's speed, or if it stands still or passes the other's size and the line could have carried it with 10 seconds to spare.
- The bytes of a file that was created while the board was closed are spread from then, unless it filled faster than the line, as a copy does.
- A `$` pause is trusted if its download said "paused" at the last look, and it ends after the file's last write. What arrived then fills the free hours up to that write first, from the last look or the file's creation, at the line's listed speed. Such downloads share that room, and the rest is spread over the metered hours, if there were any. A download still counts as having said "paused" while it's measured on opening, unless it grows. A board that an earlier version saved doesn't know who said so.
- The allowance renews at local midnight, on the month's last day if it's too short for the renewal day.
- It renews once for each month, so setting the clock back and putting it right loses no usage. A clock that jumps ahead is believed without asking. If that takes it past the renewal by mistake, the count starts again early, and doesn't renew until that date has passed or the usage is typed in. Meanwhile the gauge says "won't renew: correct the usage with s", and any time at which the allowance runs out is on the row below.
- A GB is 1,000 MB. "mb/s" is refused, since it could mean bits or bytes. Sizes stop at 1,000 TB.

**Even shares**

The downloads that their sources hold back are served first, so a preview never asks for a pause to give one more of the line. The others share the rest evenly, and what a slower source can't use goes to the others. A held-back download can't count on more than an even share in three cases:
- **The measurements are in doubt,** as README.md lists, or a download is previewed as starting. It's then cut to an even share among those that are running. In that preview, it shares the line evenly with the new one.
- **The kept plan has a download paused or waiting,** and this one's speed, up to its listed limit, is above an even share with nothing paused. It then says "running", that speed is the most that it's predicted to get, and it shares the line evenly with whoever runs beside it. A plan may ask for pauses so that it keeps that speed, and believes no more of its source. That share counts each paused or waiting download at what its source is believed to supply, even while it's left out. The exception is one that was held back above that share when the plan was kept, which keeps its status and its measured speed. One that's paused or waiting when a new plan is kept goes by what it said for the earlier one, and a plan that an earlier version saved knows this only of its own download and those that it paused.
- **The kept plan has yet to start a download,** which lasts through that one's pause and its wait. It counts as previewed as starting, and another that's above an even share says "running", with no exception.

**Forecasts and plans**
- Times are rounded up to a minute. Once movie night begins, the board plans for the next one.
- Unless the kept plan has it paused or waiting, a download that's stopped or has no file gets no finishing time, and isn't taken to resume. Selecting it previews starting it now. A preview names each unfinished download that it leaves out.
- When the allowance runs out, the line is taken to stop until the next free hours or the renewal. Using its last byte, or leaving less than the next second needs, counts as running out.
- But while it's used up and a listed file is still growing in metered hours, the screen says that we're fetching beyond it, and every download is judged by its measured speed, in a plan too. For that, a file is growing until it would be "stopped", is done or is gone, unless its latest bytes came in the free hours.
- A plan's allowance counts what the other downloads fetch once its pauses end.
- A plan pauses the chosen download itself only if pausing all the others isn't enough. Among the others, those nearest their end are spared first.
- If the allowance renews before movie night, a pause that saves data ends then, unless the new month needs it too.
- If a pause makes a download at its limit finish sooner by leaving it allowance, the board says that this is the reason.
- Pauses that are tried with Space last for good in the preview, are added to the kept ones, and aren't saved.

**A kept plan**
- `k` keeps the plan on show in place of any kept one. With none on show, or while pauses are being tried, it says why it can't until the next key. `x` forgets who's waiting too.
- The plan's download, its movie night and its pauses stand, whatever is later selected, measured or set. A `$` pause covers the hours that the settings now call metered, until its stated time.
- A `‖` pause lasts until the plan's download is really done, and is back for those who are still waiting if that turns out not to be done after all. While that has no finishing time ("can't look", "can't measure" or "over size"), a paused download's time is "not known".
- When a pause ends, also at the start of the free hours, while the board is closed or because another plan is kept, its download is waiting to resume. So is the plan's own, once it's stopped or has no file. The wait lasts until it's done, or the board has seen it write over 15 seconds without being "stopped".
- The panel's speeds follow the plan too. In what follows it, a download stands still during its pause, even if it's growing, and one that's waiting resumes at once. Previews count both as running.
- Through its pause and its wait, a source is believed to supply what it did when the plan was kept, up to its listed limit and to what the plan's preview allowed it. A new plan takes that belief over. Sources that are only believed to hold their downloads back are served first if the line has room for them all beside the measured ones, and otherwise share the rest.
- Meanwhile it shows "paused" if it isn't growing during its pause, and "running" where its measured speed would say that its source holds it back and the belief doesn't. One that says "can't look", "can't measure" or "over size" is still left out.
- While a source is believed, a full line's measured speed counts only if the line holds back a download that's judged by its own measurements. Otherwise the line carries what the plan's preview took it to, or more if more is measured. That figure is dropped if it's under 90% of the listed speed, as when a faster one is typed.
- The reminders are "Pause … now" while a download grows during its pause, and "Resume … now" while it's waiting and isn't growing. With none due, the next step is shown, if there is one. A download that says "measuring", "can't look" or "can't measure" is in none of them.
- "Off track" gives each reason. An allowance that's used up hasn't lasted, unless it already was when the plan was kept.
- Until the plan's download is done, the verdict names the downloads that are left out, and "On track" says that it depends on any reminder that's due. After that, a reminder to resume is no condition, and one to pause is a condition on the allowance alone, if there is one. So are the downloads that are left out, unless the allowance is used up already.
- A download that finished while the board was closed was done at its file's last write, or on opening if the file's date isn't from that time.
- A newly listed download has no pause. Dropping or clearing one takes it out of the plan, and giving it another file is like dropping it.
- The plan ends once its download is done or out of it, no unfinished download has a pause left, and nobody is waiting.

**Clearing**
- `c` asks no question. The key help shows "c clear done" only while there's a row to clear, and at other times `c` changes nothing.
- The selection stays on its download, or moves to the next one that's left, or to the last if none follows.
- Until the next key, the board says "Cleared Cat's songs.zip." for one, or "Cleared 2 downloads." for several.

**The screen**
- From 40 columns up, each row shows its owner, up to six characters, and its Finishes and Preview. Below 80, Speed, then Done, then Status are dropped as needed to leave 8 columns for the file, which then gets what is left. At exactly 40, six double-width characters and two full dates are a column too many, and the name gives way.
- A kept plan's lines are above the list, and a list of names in them is cut to four, and to 60 columns. The panel gives way to both, and if it's short of room, it shows only the preview.

**Saving**
- Edits, clearing, restarts, new and missing files, and every change to the kept plan are saved at once, and progress every 10 seconds and on leaving. An idle board saves every quarter of an hour.
- Only one board can be open on a folder, and a damaged board.json is reported and left alone.
