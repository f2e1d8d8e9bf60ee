# Whose download finishes when

This is a download board for the terminal, for a family that shares one connection. Several people are waiting for large downloads, and each wants to know when theirs will be done.

The board watches the files grow, and tells a slow source from a full line. It predicts when each download will finish, as they speed up after one another and run into the monthly allowance. It also shows which pauses would get one of them ready by movie night without using the allowance up. If you keep that plan, it reminds people when to pause and resume, and says whether the plan is on track. It only looks at the files, so people pause their own downloads.

## Running it

Build the board, and give it two folders. The first is where the downloads arrive, and the second is where the board keeps its list.

    stet build
    tmp/main ~/Downloads ~/.download-board

### An example

You can try the board without downloading anything. Paste this into a shell in the project's folder, after `stet build`. It makes two files grow at about 5 MB/s each for ten minutes, and they take next to no room on the disk. It needs GNU's `truncate` and `date`, which Linux has.

    mkdir -p tmp/demo/downloads
    (
      cd tmp/demo/downloads
      for tick in $(seq 6000); do
        if [ -e ../ben-pauses ]; then
          truncate -s +1040KB film.mkv
        else
          truncate -s +520KB film.mkv game.iso
        fi
        sleep 0.1
      done
    ) &
    date -d '+2 hours' +%H:%M

The last line prints the time in two hours, which will be movie night. The screens below began at 17:30, so there it's 19:30. Your times will follow your own clock, and your speeds may differ a little. Now open the board.

    tmp/main tmp/demo/downloads tmp/demo/board

1. The first run asks about your connection. Type `10 MB/s`, Tab, `300 GB`, Tab and `100 GB`. Press Tab three more times to reach "Movie night", and Ctrl-U to empty it. Type the time that was printed, and press Enter.
2. Press `a` to add a download. Type `Ann`, Tab, `film.mkv`, Tab and `54 GB`, and press Enter.
3. Add another in the same way, with `Ben`, `game.iso` and `72 GB`.
4. Press Up to select Ann's, and give the board 15 seconds to measure the speeds.

Ann's film would be an hour late, but the panel shows that it's in time if Ben pauses.

    Whose download finishes when                                     Sat 9 Jan 17:30
    Line      ███████████ 10.1 MB/s of 10 MB/s, full
    Allowance ███░░░░░░░░ 100 GB of 300 GB, renews 1 Feb 00:00

    Who    File             Done     Speed Status       Finishes       Preview
    Ann    film.mkv           0%    5 MB/s full line    20:30          19:01
    Ben    game.iso           0%    5 MB/s full line    21:00        ‖ 21:00

    Predicted speeds with no pauses
    Ann     ▄▄▄▄▄▄▄▄▄▄▄▄▄▄▄▄▄▄▄▄▄▄▄▄▄▄▄▄▄▄▄▄▄▄▄▄▄▄▄▄▄▄▄▄▄▄▄▄▄▄▄▄▄▄▄▄▄▄▄▄▄
    Ben     ▄▄▄▄▄▄▄▄▄▄▄▄▄▄▄▄▄▄▄▄▄▄▄▄▄▄▄▄▄▄▄▄▄▄▄▄▄▄▄▄▄▄▄▄▄▄▄▄▄▄▄▄▄▄▄▄▄▄▄▄▄██████████
        now ────────────────────────────────────────▲ movie night ─────────── 21:00

    ╭ Ann's film.mkv, for movie night at 19:30 ────────────────────────────────────╮
    │101 MB of 54 GB. It's held back by the full line.                             │
    │With no pauses: 5 MB/s until 20:30.                                           │
    │Ready by 19:01, within the allowance, if you:                                 │
    │‖ pause Ben's game.iso until it's ready                                       │
    ╰──────────────────────────────────────────────────────────────────────────────╯
    p chart  k keep plan  a add  e edit  d drop  space try pause  s settings  q quit

Press `k` to keep that plan. The board now reminds Ben, and Finishes follows the plan.

    Pause Ben's game.iso now
    On track: Ann's film.mkv is ready by 19:01, if Ben pauses now.
    The times follow the kept plan, for movie night at 19:30.
    Who    File             Done     Speed Status       Finishes       Preview
    Ann    film.mkv           0%    5 MB/s full line    19:01          19:01
    Ben    game.iso           0%    5 MB/s full line    21:00        ‖ 21:00

Run this in a second terminal, in the same folder. It stops Ben's file, and gives Ann's the whole line.

    touch tmp/demo/ben-pauses

After 20 seconds, the board has seen the pause, and says what comes next.

    Next: resume Ben's game.iso at 19:01
    On track: Ann's film.mkv is ready by 19:01.
    The times follow the kept plan, for movie night at 19:30.
    Who    File             Done     Speed Status       Finishes       Preview
    Ann    film.mkv           0% 10.1 MB/s full line    19:01          19:01
    Ben    game.iso           0%     0 B/s paused       21:00        ‖ 21:00

Press `q` to quit, and then stop the files and remove them.

    kill $!
    rm -r tmp/demo

### The keys and the screen

| Key | What it does |
|-|-|
| Up, Down | Choose the download to get ready |
| a, e, d | Add, edit or drop a download: its owner, file, expected size and speed limit |
| c | Clear every download that says "done" off the list. The files and the month's usage stay |
| Space, Esc | Try pausing the selected download, and undo those pauses |
| k, x | Keep the plan on show, and forget the kept plan |
| p | Chart the preview's speeds, or go back to the forecast's |
| s | Change the settings, or correct the month's usage |
| q | Quit |

A green time is before movie night. In the preview, `‖` marks a pause that frees the line, and `$` marks one that saves data.

While a plan is kept, Finishes, the chart and "runs out" follow it, and its paused downloads keep their times. The preview starts afresh, so `k` can replace a plan that has gone off track. The plan ends by itself once its download is done and everyone has resumed.

Dropping the plan's own download with `d` ends the verdict and all the pauses, even once it's done. Clearing it with `c` ends the verdict, but keeps the `$` pauses.

NOTES.md has the finer rules.

## Known limits

**The month's usage can be wrong,** so correct it from your provider's meter now and then.
- The board sees only the listed files, so streaming isn't counted, and it makes the downloads look like slow sources.
- A restart is missed if the new file is made full size at once, or if the file is emptied and regrows past its old size while the board is closed.
- A large restart that's fetched under another name and moved into place counts only beyond its old size.
- Bytes that the board couldn't see arriving, under an unknown name or in a folder that was away, are free or charged by the moment when they appear.
- A file that was fetched earlier is charged in full if it's moved into place after it's listed.
- A file that's charged under one listed name is charged again if it's then linked to a name that's higher in the list.
- If the downloads folder is replaced by a copy while the board is closed, its files can be charged again.
- A copy from one of a download's names to another is charged like a retry while it's no faster than the line, which can include its first moment, or if it pauses within its first 10 seconds' worth of the line.
- So is such a copy that's made while the board is closed, unless the file's dates show how quickly it filled.
- A retry is taken for a copy, up to the other file's size, if it's made that large at once, or if the line is over a quarter faster than its listed speed.
- What arrives while the board is closed is spread evenly up to the file's last write, so a download in the free hours can be partly charged, above all if its file has the server's date, as wget gives it.
- A download that said "paused" under a `$` pause at closing is trusted to have waited for the free hours, so the usage is too low if someone ran it in metered hours anyway.
- If the computer's clock has been ahead of the next renewal day, the count won't start again until you correct the usage, as the gauge says, though forecasts and plans still assume that renewal.

**A row can say the wrong thing.**
- A file that's made full size at the start says "can't measure" while it's written, and looks done or nearly done once it has been paused for a minute.
- Such a file also hides its use of the line, so the others look like slow sources, and none of it is charged if it was listed after it began.
- A file that has passed a size that was typed too low says "done" after a 15-second stall, which ends a plan for it and lets `c` clear it.
- A download that finished below its expected size goes back to "stopped" if its file then grows a little, as when it's tagged, or is moved away and leaves an older .part behind.
- A download that begins and ends below its expected size while the board is closed says "stopped", and its plan goes on holding the others for it.
- A download that gets just what another's limit leaves of a full line can say "slow source", and be told that no pause gets it there in time.
- Once the allowance stops the line, the board forgets that a source was slow or stopped, and promises it as much speed as the line and its listed limit allow.

**A plan can go wrong.**
- The board can't know how the line will be shared once paused downloads resume, so a download may hold on to more than an even share and be early, or lose a speed that it's taken to keep and be late.
- A plan that starts a download can be late if another that's at its limit keeps more than an even share. With Ben at his limit of 3.9 MB/s and two others paused as asked, 36 GB was promised in 91 minutes, and then went "Off track" at 100.
- A kept plan vanishes, as if it had succeeded, when its download starts as a full-size file.
- A later write to the plan's finished file, even a `touch`, moves the time at which it was done, and can put the plan off track.

**The screen has three known faults.**
- A tried pause says "The allowance would last." when none is left, unless a file is growing beyond it.
- Beside a kept plan on a small screen, a step with long names can be cut off before "only in the free hours", so that it reads as an order to run those downloads.
- A download can't be edited to another name of its own file, such as a hard link, since the board says that it's already there.

## What's proved
The proofs are about the board's count and its forecast for the year ahead. They don't cover drawing the screen, or rule out a crash.

They take what the board believes as given, though the limits above show that it can be wrong. It believes these things:
- **What's left to fetch** is the expected size less the file's size. A file that has reached its expected size is done once it stands still, even if it's only paused.
- **The line** carries its listed speed, or what it's measured to carry when it's full. It's proved only that the forecast never assumes more than the listed speed.
- **A download that's "at its limit" or has a "slow source"** keeps its measured speed, up to its listed limit. That's proved unless a download is being measured or has yet to start, or the line is measured over 5% above its listed speed, or has no room for all such downloads. It then gets no more than an even share, which is only tested.
- **One that says "stopped", "no file", "over size" or "can't measure"** fetches nothing.
- **One that says "no allowance"** will run as fast as the line and its listed limit allow.
- **One that a kept plan has paused or waiting** has the source that it had in the plan's preview. That overrides what's measured, and the even share above.

**Speeds and times**
- At no moment do the speeds in the forecast, or in any preview, add up to more than the line's capacity.
- A finishing time is the second in which the predicted speeds have brought the last byte. It's never sooner than the download's source allows.
- Downloads that keep their speed are served first. Once its pauses are over, any other finishes at least as soon as an even share of the rest would bring it, unless its source is slower or the allowance runs out first.
- When the line is shared out at any one moment, pausing some downloads never slows another.
- A download that's shown as "at its limit" or "slow source" is forecast to finish just when its source can have sent it, unless the allowance runs out first or the kept plan pauses it. No preview gives it more speed than its source's, and none finishes it sooner except in those two cases. No plan has others pause to free the line for it.

**The allowance**
- Unless a download has had a second file, each look counts what its file has grown, or all of it if it's new or has restarted. That holds on opening a saved board too. A restart means that the file shrank or was replaced, and that the line could have carried its new size in the time since the last look plus 10 seconds.
- If it has, each file that the board knows is counted from where it was, under whichever name it has now. So one that's unchanged costs nothing, and growth that the line could have carried counts in full. That leaves out a file with bytes held back as a copy's, each of which is later counted once or not at all. Which growth is a copy is only tested.
- Those bytes are taken to have arrived between the last look and the file's last write, or up to now if the file's date isn't from that time. They're charged in full if all that time was in this month's metered hours, and not at all if it was all free.
- The downloads whose `$` pause is trusted are never given more of the free hours' room, by any one's last write, than there is. Working out that room from the calendar and the line's speed, and charging the rest, are only tested.
- No look charges a byte twice, even for a file with two names. Over several looks that isn't proved.
- Only a renewal or a typed figure lowers the month's usage. Adding, editing, dropping or clearing downloads, trying pauses and changing the settings otherwise leave it alone.
- The forecast starts from the board's own usage and sizes, and never fetches more in metered hours than a month allows.
- If it would use the allowance up, it says that it runs out. When it says so, less than a second's worth is left by the end of those metered hours.
- While the board says that we're fetching beyond the allowance, the forecast and tried pauses ignore the allowance until it renews. A plan never does. The board says that only if none is left.

**Plans**
- In the preview of any plan that's offered, the whole download arrives by movie night, and the allowance isn't used up before the first renewal after that night.
- When a plan is found, each of its pauses is needed. With any one lifted, or cut short at the next renewal, the download would be late or the allowance would run out.
- "No pause gets it there in time" is said only if its source, or the whole line, couldn't carry it by then.
- After every key and every look, a plan that's shown keeps its promise for the current list and selection.
- A download that says "can't look" or "can't measure" is never taken to be running, and selecting it brings no plan.

**A kept plan**
- After every key and every look, "On track" has a forecast behind it, from the current sizes and usage, with the plan's pauses and the resuming after them. Its speeds bring the whole download by the plan's movie night, unless that was done by then, and don't use the allowance up before the first renewal after that night. A download that says "over size" or "can't measure" doesn't count as done.
- The forecast has just the pauses that are left in the kept plan.
- A download that's paused or waiting stays in the forecast, with the speed that the plan saved for it up to its listed limit, as long as it has bytes left to fetch and the board can look at it and measure it. But it gets nothing while it's paused for one that has no finishing time.
- While the plan has a download paused or waiting, no download is served ahead of the others, or shown as "at its limit" or "slow source", with a predicted speed above an even share with nothing paused. The exception is one that the saved plan has down as held back by its source. One that says "running" because it's above that share is never predicted to beat its measured speed or its listed limit.
- `k` changes nothing unless a plan is on show. `x` changes nothing but the kept plan.

**Clearing**
- `c` takes off just the downloads that the board has judged to be done and can look at. A file that it takes to be past its size is judged so only once it has been measured to stand still. The others stay in their order, with their measurements and their tried pauses.
- Clearing uses no files, so it can't touch one.

## What's only tested
Tests check all of these, but no proof does.

**Measuring and counting**
- The board finds the files, their sizes and their dates, and chooses which of a download's files its row follows.
- It measures speeds, notices that a file is written without growing, judges what holds a download back, and tells whether a file is still growing beyond the allowance.
- The usage is just what was fetched over many looks, as files are retried, renamed, copied and deleted under a download's names. Random steps check it.
- The dates of the free hours, the renewals and movie night agree with the clock on the wall.
- Bytes that arrived partly in the free hours or partly last month are split rightly, and the right pauses are trusted. A model that goes an hour at a time checks the charge for those pauses.

**Forecasts and plans**
- Space previews the pauses that were tried.
- A paused download stands still, downloads that speed up after one another finish at just the right times, and the allowance runs out in just the right second. A model that goes a second at a time checks these.
- A plan is found when a simple one exists. The search gives each download at most one pause of each kind, starting now, so "no pauses were found" can be wrong.
- After later keys and looks, the screen's plan still has no needless pause, and its "no pause gets it there" is still true.

**A kept plan**
- A plan that has just been kept is the one that was on show. It's "On track", with the very forecast that its preview had. Random speeds, limits and earlier plans check it.
- The board gets the times right at which the plan's download was done, a pause or a wait begins or ends, and the plan is over.
- The reminders and the reasons for "Off track" are right, and a plan that would work is "On track". A model that goes a second at a time checks the verdict.
- A download whose source held it back when the plan was kept keeps its speed just if that was above an even share, and one with no more than an even share keeps its status. A "running" one gets no more than those beside it. Random speeds check these in the forecast, every preview and every tried pause.

**Clearing, the screen and saving**
- The rows that `c` clears are those that the screen shows as "done", the selection goes to the right row, and the others' kept pauses and waits stand.
- The line's speed and the others' statuses and times don't change when a done download leaves the list.
- The forms, and the screen's words and chart, are as they should be.
- Saving survives kills, power cuts and disk faults on a simulated machine, also in the middle of a save, and with two copies at once. All that's proved there is that a changed list, setting, count or kept plan is never taken to be saved already.
