# Whose download finishes when

A family download board for the terminal. It watches files grow, tells a slow source from a full line, and predicts when each download finishes as they share the line, speed up after one another and run into the monthly allowance. For the selected download, it previews the pauses that get it ready by movie night without using the allowance up. It only looks at the files, so people pause their own downloads.

    Line      ███████████ 9 MB/s of 9 MB/s, full
    Allowance ███░░░░░░░░ 100 GB of 300 GB, renews 1 Feb 00:00

    Who    File             Done     Speed Status       Finishes       Preview
    Ann    film.mkv           0%    4 MB/s full line    20:20          18:41
    Ben    game.iso           0%    4 MB/s full line    20:43        ‖ 20:43
    Cat    songs.zip          0%    1 MB/s at its limit 20:20          20:20

    ╭ Ann's film.mkv, for movie night at 19:30 ──────────────────────────────╮
    │20 MB of 48 GB. It's held back by the full line.                        │
    │With no pauses: 4 MB/s until 20:20.                                     │
    │Ready by 18:41, within the allowance, if you:                           │
    │‖ pause Ben's game.iso until it's ready                                 │
    ╰────────────────────────────────────────────────────────────────────────╯

## Running it

    stet build
    tmp/main ~/Downloads ~/.download-board

The first folder is where the downloads arrive, and the second is where the board keeps its list. The first run asks for the line's speed, the allowance, any free hours and movie night.

| Key | What it does |
|-|-|
| Up, Down | Choose the download to get ready |
| a, e, d | Add, edit or drop a download: its owner, file, expected size and speed limit |
| Space, Esc | Try pausing the selected download, and undo those pauses |
| p | Chart the preview's speeds, or go back to the ones with no pauses |
| s | Change the settings, or correct the month's usage |
| q | Quit |

A green time is before movie night. In the preview, `‖` marks a pause that frees the line, and `$` one that saves data.

The board sees only the listed files' sizes. Streaming looks like a slow source and isn't counted, so correct the usage from your provider's meter now and then. A downloader that makes its file full size at the start can't be measured.

## What's proved
- The speeds in the forecast and in every preview add up to no more than the line's capacity.
- A download that's shown as "at its limit" or "slow source" gets all that the board believes its source can supply when nothing is paused. No preview gives it more speed than that.
- No forecast finishes a download sooner than the speed that it assumes for its source allows.
- A plan never has others pause to free the line for a download that already gets its source's limit.
- When a file is taken to have restarted (NOTES.md says when), all of its bytes are counted again, and a restart never lowers the count. Counted bytes are charged in full if the time since the last look was all metered, and not at all if it was all free. Working out which it was is only tested.

## What's checked on every call
A plan is offered only after its own forecast has the download ready in time, without the allowance running out.

## What's only tested
- The finishing times and when the allowance runs out, against a model that goes a second at a time.
- That each pause in a plan is needed, and that a plan is found when a simple one exists.
- Measuring speeds, judging what holds a download back, the calendar of free hours and renewals, and the screen.
- Saving, on a simulated machine with kills, power cuts, a full disk and two copies at once.
