# Notes

## Rules that must always hold
1. The predicted speeds never add up to more than our connection can carry.
2. I'm never told that pausing the others will speed up a download that's shown as "at its limit" or "slow source".
3. Bytes that are fetched again after a restart count against the allowance again, and a restart gives nothing back.
4. If the board says that some pauses get my download ready for movie night, then in its forecast it's ready in time and the allowance doesn't run out.
5. No plan is offered that asks anybody to pause for nothing. Once it's kept, its pauses stand as agreed.
6. Closing the board, or a crash, doesn't lose the list, the month's usage, the kept plan or who's waiting to resume, and doesn't count anything twice.
7. Nothing is promised "within the allowance" unless its forecast keeps within it.
8. A kept plan is never "On track" unless, from the current sizes and usage, and with the paused downloads resuming as planned, its download is in time and the allowance lasts.
9. A download that reached more than an even share only once the kept plan had paused others is never predicted to keep it beside them.
10. `c` never takes a download off the list unless it says "done".
11. Clearing never changes the month's usage, or touches a file.
12. No more is taken to have arrived in the free hours, on trust in a `$` pause, than the line could carry in them.
13. A plan that has just been kept is "On track", for the time that it promised.
14. Switching between a download's temporary and final names never charges one file's bytes twice, and never hides a retry that grows while the board is open.

## Other rules that a user would notice
**Measuring**
- A speed is the average of the last 15 seconds, and takes 3 seconds to appear.
- A download that writes in bursts, at steady gaps of up to a minute, is measured over its last two gaps from its third write on. It's "stopped" after two gaps with no write, or 15 seconds if that's longer.
- Gaps are steady if the longer is less than twice the shorter. The board looks once a second, and growth at up to three looks in a row is one write, so writes that are under 2 seconds apart may not be told apart.
- The line is full from 90% of its speed, and the forecast then shares out what it's measured to carry.
- A download is at its limit from 90% of the listed one. It has a slow source if the line isn't full, or if it gets under three quarters of the fastest download's speed. A slow source that happens to match an even share can't be seen, so list its limit.
- Such a download keeps its measured speed, up to its listed limit, whenever it runs. But while any download is being measured, or the line is measured over 5% above its listed speed, or has no room for all such downloads, it gets no more than an even share with nothing paused. While a download is previewed as starting, it gets no more than an even share among those that are running, and shares the line evenly with the new one.
- Unless the kept plan has it paused or waiting, a download that's stopped or has no file gets no finishing time and takes none of the line. Selecting it previews starting it now. A preview names each unfinished download that it leaves out.
- One that says "can't look" gets the reason, and no promise or preview time.
- A file is also found under its name with .part, .crdownload or .partial added. It's done when it loses that ending or reaches its expected size, and stays done if it's moved away.
- If there's a file under more than one of those names, each is counted by itself, and all count in the line's speed. The row follows the one that grew last, or a temporary one that has grown in the last 5 seconds, and is measured afresh when it changes files. It doesn't turn to a copy that's still being made. Files that the board hasn't seen grow go by their dates.
- If the row's file is moved away, the row returns to one that was left behind, which costs nothing and wasn't thrown away. A file that has gone is remembered until another takes its name, and was thrown away once another has grown after it.
- One that's written again without growing shows "can't measure" until a minute passes with no write, or its size changes. That starts at once if it looks complete, or has just been made larger than the line could have made it. Otherwise it starts when the file would be "stopped", so steady bursts are still measured. Meanwhile it has no percentage, speed, finishing time or promise, and other previews name it as left out. Its size is charged once, when it appears.
- A write is a later date on the file. The board doesn't remember those from before it was closed, so on opening, such a file looks done or stopped unless it has been written since.
- One that keeps growing past its expected size is "over size", and is left out of the forecast until its size is edited. Until its speed is known, it says "measuring" and is left out too, unless it's known to have lost its temporary ending. If it's the kept plan's download and was done, the verdict stands meanwhile.

**Counting**
- A file can be listed only once, even under another name. If two names that were listed turn out to be one file, only the first is measured and counted, and the other says so.
- What a file holds when it's listed isn't counted. Dropping a download refunds nothing.
- A file has restarted if it shrinks or is replaced, and the line could have carried its new size in the time since the last look plus 10 seconds. If it couldn't have, the beginning was kept, and only what grows from there counts. So a large file that suddenly replaces a download, which may be a copy, counts only beyond the old size.
- Growth looks like a copy if the file is no larger than another of the download's, and has filled over 25% faster than the line's listed speed. Unless it's whole at once, it's allowed an extra second for that. Such growth is held back, and never charged once it has reached the other's size. It's charged after all if it slows to the line's speed, or if it stands still or passes the other's size and the line could have carried it with 10 seconds to spare.
- A file that was only away, as on an unplugged drive, isn't replaced. Telling that takes the date on which it was created. Where the disk keeps none, or the board may not open the file, one that comes back is taken to be new.
- What arrived while the board was closed is spread evenly from the last look to the file's last write, to split it between free and metered hours. A file that was created in that time starts then, unless it filled faster than the line, as a copy does. A restart in that time is missed if the same file was emptied and has grown back to its old size, or if it was replaced and there's no date to show it.
- But if a download said "paused" at the last look, with a `$` pause that ends after its last write, what arrived fills the free hours before that write first, at the line's listed speed. Such downloads share that room, and the rest is spread over the metered hours. A file that was created in that time still starts then, and one whose whole time was free costs nothing. A download still counts as having said "paused" while it's measured on opening, unless it grows. A board that an earlier version saved doesn't know who said so.
- The allowance renews at local midnight, on the month's last day if it's too short for the renewal day.
- It renews once for each month, so setting the clock back and putting it right loses no usage. A clock that jumps ahead is believed without asking. If that takes it past the renewal by mistake, the count starts again early, and doesn't renew until that date has passed or the usage is typed in. Meanwhile the gauge says "won't renew" in place of its usual words, and any time at which the allowance runs out is on the row below.
- A GB is 1,000 MB. "mb/s" is refused, since it could mean bits or bytes. Sizes stop at 1,000 TB.

**Forecasts and plans**
- The downloads that don't keep their measured speed share the rest of the line evenly, apart from what their limits can't use. The forecast looks a year ahead, and times are rounded up to a minute.
- When the allowance runs out, the line is taken to stop until the next free hours or the renewal.
- But while it's used up and a listed file is still growing in metered hours, the screen says that we're fetching beyond it, and every download is judged by its measured speed. The forecast and tried pauses then don't stop the line before the renewal. A plan uses the same speeds, and still fetches nothing in this month's metered hours.
- For that, a file is growing until it would be "stopped", is done or is gone, unless its latest bytes came in the free hours.
- Using the allowance's last byte, or leaving less than the next second needs, counts as running out.
- The board pauses nothing itself. It only looks at the files, and people pause their own downloads.
- A plan has to keep within the allowance until the first renewal after movie night, counting what the other downloads fetch once its pauses end. One that someone has paused outside a kept plan is "stopped", and isn't taken to resume.
- A plan pauses the chosen download itself only if pausing all the others isn't enough. Among the others, those nearest their end are spared first.
- If the allowance renews before movie night, a pause that saves data ends then, unless the new month needs it too.
- A pause can still make a download at its limit finish sooner by leaving it allowance. The board says that this is the reason.
- Once movie night begins, the board plans for the next one.
- Pauses that are tried with Space last for good in the preview, are added to the kept ones, and aren't saved.

**A kept plan**
- `k` keeps the plan on show in place of any kept one. With no plan on show, or while pauses are being tried, it changes nothing, and says why until the next key. `x` forgets the plan, and who's waiting.
- Its download, its movie night and its pauses stand, whatever is later selected, measured or set. A `‖` pause lasts until that download is really done. A `$` pause covers the hours that the settings now call metered, until its stated time.
- A download that's paused for one with no finishing time ("can't look", "can't measure" or "over size") stands still, and its time is "not known".
- If the plan's download turns out not to be done after all, the `‖` pauses are back for those who are still waiting.
- When a pause ends, also at the start of the free hours, while the board is closed or because another plan is kept, its download is waiting to resume. So is the plan's own, once it's stopped or has no file. The wait lasts until it's done, or the board has seen it write over 15 seconds without being "stopped".
- Finishes, the chart, the panel's speeds and "runs out" follow the plan. In them a download stands still during its pause, even if it's growing, and one that's waiting resumes at once. Previews start afresh, and count both as running.
- Through its pause and its wait, a source is believed to supply what it did when the plan was kept, up to its listed limit and to what the plan's preview allowed it. A new plan takes that belief over. One that says "can't look", "can't measure" or "over size" is still left out.
- Meanwhile it shows "paused" if it isn't growing during its pause, and "running" where its measured speed would say that its source holds it back and the belief doesn't.
- While the plan has a download paused or waiting, another that would say "at its limit" or "slow source" says "running" if its speed, up to its listed limit, is above an even share with nothing paused. That speed is then the most that it's predicted to get, and it shares the line evenly with whoever runs beside it. A plan may ask for pauses so that it keeps that speed, and believes no more of its source.
- The exception is one that said "at its limit" or "slow source" when the plan was kept, at a speed that's above that share too. One that's paused or waiting when a new plan is kept goes by what it said for the earlier one. A plan that an earlier version saved knows this only of its own download and those that it paused.
- That even share counts each paused or waiting download at what its source is believed to supply, even while it's left out. What a slower source can't use of its share goes to the others.
- The other downloads that are measured to be held back by their sources keep their speed first, so a preview never asks for a pause to give one more of the line. Those that are only believed to be keep theirs if the line has room for them all, and otherwise share the rest.
- While a source is believed, a full line's measured speed counts only if the line holds back a download that's judged by its own measurements. Otherwise the line carries what the plan's preview took it to, or more if more is measured. That figure is dropped if it's under 90% of the listed speed, as when a faster one is typed.
- A download that wasn't running when its plan was kept counts as "previewed as starting" through its pause and its wait. Meanwhile another that's above an even share says "running", whatever it said when the plan was kept.
- The reminders are "Pause … now" while a download grows during its pause, and "Resume … now" while it's waiting and isn't growing. With none due, the next step is shown, if there is one. A download that says "measuring", "can't look" or "can't measure" is in none of them.
- The plan is "On track" if its download is ready by the plan's movie night, or was done by then, and the allowance lasts until the first renewal after that night. "Off track" gives each reason. Until that download is done, both name the downloads that are left out.
- Until the plan's download is done, "On track" says that it depends on any reminder that's due. After that, a reminder to resume is no condition, and one to pause is a condition on the allowance alone, if there is one. So are the downloads that are left out, unless the allowance is used up already.
- A download that finished while the board was closed was done at its file's last write, or on opening if the file's date isn't from that time.
- An allowance that's used up hasn't lasted, unless it already was when the plan was kept.
- A newly listed download has no pause. Dropping one, or giving it another file, takes it out of the plan. For the plan's own, that ends the pauses and the verdict.
- Clearing a download takes it out of the plan too, but ends nobody else's pause or wait. For the plan's own, it ends only the verdict, and the `$` pauses stand.
- The plan ends once its download is done or out of it, no unfinished download has a pause left, and nobody is waiting.

**Clearing**
- `c` takes every download that says "done" off the list, with no question. A complete one that says "can't look" stays. A cleared file can be listed again, like any other.
- Every other row stays, in its order, with its measured speed and any pause that's being tried on it. The selection stays on its download, or moves to the next one that's left, or to the last if none follows.
- A done download that's cleared, dropped or given another file still counts in the line's measured speed, for as long as it would have on the list.
- Until the next key, the board says "Cleared Cat's songs.zip." for one, or "Cleared 2 downloads." for several.
- The key help shows "c clear done" only while there's a row to clear. At other times `c` changes nothing.

**The screen**
- From 40 columns up, each row shows its owner, up to six characters, and its Finishes and Preview. Below 80, Speed, then Done, then Status are dropped as needed to leave 8 columns for the file, which then gets what is left. At exactly 40, six double-width characters and two full dates are a column too many, and the name gives way.
- A kept plan's lines are above the list, and the panel gives way to both. If it's short of room, it shows only the preview. A list of names there is cut to four, and to 60 columns.

**Saving**
- Edits, clearing, restarts, new and missing files, and every change to the kept plan are saved at once, and progress every 10 seconds and on leaving. An idle board saves every quarter of an hour. Only one board can be open on a folder, and a damaged board.json is reported and left alone.
