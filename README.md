# Whose download finishes when

A family download board for the terminal. It watches files grow, tells a slow source from a full line, and predicts when each download finishes as they share the line, speed up after one another and run into the monthly allowance. For the selected download, it previews the pauses that get it ready by movie night without using the allowance up. Keep that plan, and the board reminds people when to pause and resume, and says whether it's on track. It only looks at the files, so people pause their own downloads.

    Line      ███████████ 9 MB/s of 9 MB/s, full
    Allowance ███░░░░░░░░ 100 GB of 300 GB, renews 1 Feb 00:00

    Who    File             Done     Speed Status       Finishes       Preview
    Ann    film.mkv           0%    4 MB/s full line    20:20          18:41
    Ben    game.iso           0%    4 MB/s full line    20:43        ‖ 20:43
    Cat    songs.zip          0%    1 MB/s at its limit 20:20          20:20

    ╭ Ann's film.mkv, for movie night at 19:30 ──────────────────────────────╮
    │20 MB of 48 GB. It's held back by the full line.                        │
    │With no pauses: 4 MB/s until 20:20.                                     │
    │Ready by 18:41, within the allowance, if you:                           │
    │‖ pause Ben's game.iso until it's ready                                 │
    ╰────────────────────────────────────────────────────────────────────────╯

## Running it

    stet build
    tmp/main ~/Downloads ~/.download-board

The first folder is where the downloads arrive, and the second is where the board keeps its list. The first run asks for the line's speed, the allowance, any free hours and movie night.

| Key | What it does |
|-|-|
| Up, Down | Choose the download to get ready |
| a, e, d | Add, edit or drop a download: its owner, file, expected size and speed limit |
| c | Clear every download that says "done" off the list. The files and the month's usage stay |
| Space, Esc | Try pausing the selected download, and undo those pauses |
| k, x | Keep the plan on show, and forget the kept plan |
| p | Chart the preview's speeds, or go back to the forecast's |
| s | Change the settings, or correct the month's usage |
| q | Quit |

A green time is before movie night. In the preview, `‖` marks a pause that frees the line, and `$` one that saves data.

While a plan is kept, Finishes, the chart and "runs out" follow it, and its paused downloads keep their times. The preview starts afresh, so `k` can replace a plan that has gone off track. The plan ends by itself once its download is done and everyone has resumed. Dropping the plan's own download with `d` ends all the pauses, even once it's done. Clearing it with `c` ends the verdict, but keeps the `$` pauses.

    Pause Ben's game.iso now
    On track: Ann's film.mkv is ready by 18:41, if Ben pauses now.
    The times follow the kept plan, for movie night at 19:30.

The board can't know how the line will be shared once the paused downloads resume. So while the plan has one paused or waiting, another that would be "at its limit" or a "slow source" at more than an even share says "running". That speed is the most that it's predicted to get, and beside the others it gets an even share. If it already said so above an even share when the plan was kept, it keeps its status and whatever speed is measured, except while the plan has a download that has yet to start. This is one rule, and it can be wrong either way: a download may hold on to more than an even share and be early, or lose a speed that it's taken to keep and be late. The times are put right once the others have resumed and it has been measured beside them.

The board sees only the listed files' sizes and dates. Streaming looks like a slow source and isn't counted, so correct the usage from your provider's meter now and then. A large restart that's fetched under another name and moved into place counts only beyond its old size.

Growth counts under a download's final name and its temporary ones alike, unless it's a copy of its other file. The board never reads them, so it takes a file that's no larger than the other, and fills faster than the line, for a copy. It can't tell the two apart in these cases:
- **A copy is charged like a retry** while it's no faster than the line, which can include its first moment, or if it pauses within its first 10 seconds' worth of the line. So is one that's made while the board is closed, unless the file's dates show how quickly it filled.
- **A retry is taken for a copy,** up to the other file's size, if it's made that large at once, or if the line is over a quarter faster than its listed speed.

If a download says "paused" under a `$` pause when the board is closed, and its last write is before that pause ends, what it fetches meanwhile is taken to have come in the free hours, as far as the line could carry it in them. This trusts the pause: if someone ran it in metered hours anyway, the usage is too low until it's corrected. Anything else that arrives while the board is closed is spread evenly up to its last write.

If the computer's clock has been ahead of the next renewal day, the count won't start again on that day, and the gauge says "won't renew: correct the usage with s". Until that's done, forecasts and plans still assume that renewal.

A downloader that makes its file full size at the start shows "can't measure" while it's writing, whatever size was typed for it. Once it's paused and a minute has passed with no write, such a download looks done, or nearly done if its size was typed too high.

## What's proved
The proofs are about the board's count and its forecast for the year ahead. They don't cover drawing the screen, or rule out a crash. REVIEWS.md lists the known bugs.

They take what the board believes as given, and it can be wrong:
- **What's left to fetch** is the expected size less the file's size. So a file that's made full size at the start looks done or nearly done while it isn't being written. One that has reached its expected size says "done" once it stands still, even if it's only paused.
- **The line** carries its listed speed, or what it's measured to carry when it's full. It's proved only that the forecast never assumes more than the listed speed.
- **A download that's "at its limit" or has a "slow source"** keeps its measured speed, up to its listed limit. That's proved unless a download is being measured or has yet to start, or the line is measured over 5% above its listed speed, or has no room for all such downloads. It then gets no more than an even share, which is only tested.
- **One that says "stopped", "no file", "over size" or "can't measure"** fetches nothing.
- **One that says "no allowance"** will run as fast as the line and its listed limit allow, even if it was slow or stopped before.
- **One that a kept plan has paused or waiting** has the source that it had in the plan's preview. That overrides what's measured, and the even share above.

**Speeds and times**
- At no moment do the speeds in the forecast, or in any preview, add up to more than the line's capacity.
- A finishing time is the second in which the predicted speeds have brought the last byte. It's never sooner than the download's source allows.
- Downloads that keep their speed are served first. Once its pauses are over, any other finishes at least as soon as an even share of the rest would bring it, unless its source is slower or the allowance runs out first.
- When the line is shared out at any one moment, pausing some downloads never slows another.
- A download that's shown as "at its limit" or "slow source" is forecast to finish just when its source can have sent it, unless the allowance runs out first or the kept plan pauses it. No preview gives it more speed than its source's, and none finishes it sooner except in those two cases. No plan has others pause to free the line for it.

**The allowance**
- Unless a download has had a second file, each look counts what its file has grown, or all of it if it's new or has restarted. That holds on opening a saved board too. A restart means that the file shrank or was replaced, and that the line could have carried its new size in the time since the last look plus 10 seconds. So the restart of a large file that's made full size at once isn't counted.
- If it has, each file that the board knows is counted from where it was, under whichever name it has now. So one that's unchanged costs nothing, and growth that the line could have carried counts in full. That leaves out a file with bytes held back as a copy's, each of which is later counted once or not at all. Which growth is a copy is only tested.
- Those bytes are taken to have arrived between the last look and the file's last write, or up to now if the file's date isn't from that time. They're charged in full if all that time was in this month's metered hours, and not at all if it was all free.
- The downloads whose `$` pause is trusted are never given more of the free hours' room, by any one's last write, than there is. Working out that room from the calendar and the line's speed, and charging the rest, are only tested.
- No look charges a byte twice, even for a file with two names. Over several looks that isn't proved, and a file that's counted under one listed name can be charged again under another.
- Only a renewal or a typed figure lowers the month's usage. Adding, editing, dropping or clearing downloads, trying pauses and changing the settings otherwise leave it alone.
- The forecast starts from the board's own usage and sizes, and never fetches more in metered hours than a month allows.
- If it would use the allowance up, it says that it runs out. When it says so, less than a second's worth is left by the end of those metered hours.
- While the board says that we're fetching beyond the allowance, the forecast and tried pauses ignore the allowance until it renews. A plan never does. The board says that only if none is left.

**Plans**
- In the preview of any plan that's offered, the whole download arrives by movie night, and the allowance isn't used up before the first renewal after that night.
- When a plan is found, each of its pauses is needed. With any one lifted, or cut short at the next renewal, the download would be late or the allowance would run out.
- "No pause gets it there in time" is said only if its source, or the whole line, couldn't carry it by then.
- After every key and every look, a plan that's shown keeps its promise for the current list and selection.
- A download that says "can't look" or "can't measure" is never taken to be running, and selecting it brings no plan.

**A kept plan**
- After every key and every look, "On track" has a forecast behind it, from the current sizes and usage, with the plan's pauses and the resuming after them. Its speeds bring the whole download by the plan's movie night, unless that was done by then, and don't use the allowance up before the first renewal after that night. A download that says "over size" or "can't measure" doesn't count as done.
- The forecast has just the pauses that are left in the kept plan.
- A download that's paused or waiting stays in the forecast, with the speed that the plan saved for it up to its listed limit, as long as it has bytes left to fetch and the board can look at it and measure it. But it gets nothing while it's paused for one that has no finishing time.
- While the plan has a download paused or waiting, no download is served ahead of the others, or shown as "at its limit" or "slow source", with a predicted speed above an even share with nothing paused. The exception is one that the saved plan has down as held back by its source. One that says "running" because it's above that share is never predicted to beat its measured speed or its listed limit.
- `k` changes nothing unless a plan is on show. `x` changes nothing but the kept plan.

**Clearing**
- `c` takes off just the downloads that the board has judged to be done and can look at. A file that it takes to be past its size is judged so only once it has been measured to stand still. The others stay in their order, with their measurements and their tried pauses.
- Clearing uses no files, so it can't touch one.

## What's only tested
- That the rows which `c` clears are those that say "done", where the selection goes, that the others' kept pauses and waits stand, and that the line's speed and the others' statuses and times don't change when a done download leaves the list.
- That a plan which has just been kept is "On track", with the very forecast that its preview had. Drawn speeds, limits and earlier plans check it.
- That the saved plan is the one that was on show, and the times at which its download was done, a pause or a wait begins or ends, and the plan is over. So are the reminders, the reasons for "Off track", and that a plan which would work is "On track". A model that goes a second at a time checks the verdict.
- That a download whose source held it back when the plan was kept keeps its speed just if that was above an even share, and that one with no more than an even share keeps its status. So is that a "running" one gets no more than those beside it. Drawn speeds check those in the forecast, every preview and every tried pause.
- That Space previews the pauses that were tried, that a paused download stands still, the exact finishing times of downloads that speed up after one another, and the exact second at which the allowance runs out. A model that goes a second at a time checks the last three.
- That a plan is found when a simple one exists, so "no pauses were found" can be wrong. The search gives each download at most one pause of each kind, starting now.
- That the screen's plan has no needless pause, and its "no pause gets it there" is still true, after later keys and looks.
- The dates of the free hours, the renewals and movie night, against the clock on the wall. So is the split of bytes that arrived partly in the free hours or partly last month, and which pauses are trusted. A model that goes an hour at a time checks the charge for those.
- Finding the files, their sizes and their dates, choosing which of a download's files its row follows, measuring speeds, noticing that a file is written without growing, judging what holds a download back, and telling whether a file is still growing beyond the allowance.
- That the usage is just what was fetched over many looks, as files are retried, renamed, copied and deleted under a download's names. Drawn steps check it.
- The forms, and the screen's words and chart.
- Saving, on a simulated machine with kills, power cuts and disk faults, also in the middle of a save, and with two copies at once. All that's proved there is that a changed list, setting, count or kept plan is never taken to be saved already.
