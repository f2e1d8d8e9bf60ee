# Reviews

## 9 January 2027, of 0bfc27c
I ran the built program on a terminal, with real files: growing, restarted, linked, moved and full-size ones, replaced folders, odd names, a second board, a kill with a plan kept, a board.json cut short, screens down to 1 by 1, and 100 downloads. I cleared a scrolled list, an only row, and a row beside a kept plan. In tests that aren't committed, I kept 1,828 drawn plans, and had a family follow the reminders of 300 more, a second at a time. All 300 ended in time and within the allowance. Nothing panicked or was slow, and `c` did what its ticket says.

Unless a case says otherwise, it's Saturday afternoon, the line is 10 MB/s, 100 GB of 300 GB is used, and there are no free hours.

### Bugs, worst first
**1. A full-size file is promised for movie night if its size was typed a little high.**
- Input: movie night is in 30 minutes. List film.mkv as "47 GB". Its downloader makes it 46.98 GB at once, and then writes inside it every second. Wait 20 seconds, and press `k`.
- Right: "can't measure" and no promise. README.md says so of any downloader that makes its file full size at the start. NOTES.md speaks only of a file with "at least its expected size", but people round sizes. The line needs 78 minutes for this one.
- Seen: "99%", "stopped", and "Ready by 14:41, within the allowance, if you: start it now", at 14:40. After `k`, "On track: Ann's film.mkv is ready by 14:41, if Ann resumes now."

**2. A plan that starts a download can be "Off track" the moment that it's kept.**
- Input: 295 GB is used, the free hours are 00:00-06:00, and movie night is Sun 19:30. Ben's game.iso (200 GB) grows at 8 MB/s, and says "slow source". Ann's film.mkv (100 GB) has no file yet. Select hers. The board says "Ready by Sun 05:34, within the allowance", if both run only in the free hours. Press `k`.
- Right: "On track", for the time that was just promised, since nothing has changed. NOTES.md gives Ben no more than an even share while a download is "previewed as starting", and says that Ann's counts as that through its pause and its wait. If he's meant to keep 8 MB/s, then this plan shouldn't have been offered.
- Seen: at once, "Off track: Ann's film.mkv isn't ready until Mon 02:12, and the allowance runs out at Sun 19:39." Her 5 MB/s in the free hours has become 1.9 MB/s. It stays so after Ben pauses as asked. Of the 1,828 drawn plans, 4 were off track at once, and in 127 the chosen download's time changed with `k`.

**3. One file is charged twice if it gains a name that's higher in the list.**
- Input: list films/film.mkv and then film.mkv, each as 2 GB, before either exists. Let film.mkv arrive, and then hard-link it as films/film.mkv, as a media library does.
- Right: 102 GB used, since 2 GB was fetched. NOTES.md says that if two listed names turn out to be one file, only one is counted.
- Seen: 102 GB, and then 104 GB once it's linked. A symbolic link does the same.

**4. A tried pause says "The allowance would last." when none is left.**
- Input: 300 GB of 300 GB is used, and the only download is unfinished and isn't growing. Press Space.
- Right: "The allowance is already used up.", as it says while a file grows beyond the allowance.
- Seen: "The allowance would last.", below a gauge that says "none left until 1 Feb 00:00".

### For the owner to decide
These look deliberate, or are gaps that README.md or NOTES.md names. I saw each one, and each could hurt.
- **Should a restart of a full-size file count?** A 40 GB file that's made full size, deleted and made again is charged 40 GB in all. SPEC.md says that bytes fetched again count again. A restart is also missed if the file is emptied and regrows past its old size while the board is closed: 30 MB was fetched, and 10 MB charged.
- **Should the board remember a slow source once the allowance stops the line?** Ann's 100 GB was measured at 1 MB/s. With the allowance used up and her file still, it says "no allowance", and is promised "Ready by Sun 05:34" from one night's free hours, which would bring 22 GB. A download that had been "stopped" gets a finishing time and half the line, and is asked to pause. NOTES.md doesn't mention "no allowance".
- **Should an unfinished download say "done", now that `c` clears it unasked?** A .part file that has passed a size typed too low says so after a 15-second stall, and that ends a plan kept for it. It says so on opening too, while it's still growing. So does a full-size file that's paused for a minute. `c` took off all three, and what the first two fetch afterwards isn't counted.
- **Should a download in the free hours be charged because its file has the server's date?** wget gives it that. The board was closed at 00:01, 40 GB arrived by 02:00, and it was opened at 14:42. It charged 23.7 GB. With the file's own date, it charged nothing.
- **Should a file that was fetched earlier be charged when it's moved in?** A 30 GB file that was older than its listing was renamed into place, and all 30 GB was charged.
- **Should a finished download stay done?** One that had lost its .part ending below its expected size then grew by 4 kB, as when it's tagged, and went back to "stopped" and "start it now". So did one that was moved away and left an older .part behind, and that 60 MB was charged as a restart.
