# Reviews
Bugs 1 and 2 of each review have since been fixed, and the others stand. Also settled are the questions about a `$` plan with the board closed, about "done" on opening, and about the charge for an older .part that's left behind.

## 9 January 2027, of 0bfc27c
I ran the built program on a terminal, with real files: growing, restarted, linked, moved and full-size ones, replaced folders, odd names, a second board, a kill with a plan kept, a board.json cut short, screens down to 1 by 1, and 100 downloads. I cleared a scrolled list, an only row, and a row beside a kept plan. In tests that aren't committed, I kept 1,828 drawn plans, and had a family follow the reminders of 300 more, a second at a time. All 300 ended in time and within the allowance. Nothing panicked or was slow, and `c` did what its ticket says.

Unless a case says otherwise, it's Saturday afternoon, the line is 10 MB/s, 100 GB of 300 GB is used, and there are no free hours.

### Bugs, worst first
**1. A full-size file is promised for movie night if its size was typed a little high.**
- Input: movie night is in 30 minutes. List film.mkv as "47 GB". Its downloader makes it 46.98 GB at once, and then writes inside it every second. Wait 20 seconds, and press `k`.
- Right: "can't measure" and no promise. README.md says so of any downloader that makes its file full size at the start. NOTES.md speaks only of a file with "at least its expected size", but people round sizes. The line needs 78 minutes for this one.
- Seen: "99%", "stopped", and "Ready by 14:41, within the allowance, if you: start it now", at 14:40. After `k`, "On track: Ann's film.mkv is ready by 14:41, if Ann resumes now."

**2. A plan that starts a download can be "Off track" the moment that it's kept.**
- Input: 295 GB is used, the free hours are 00:00-06:00, and movie night is Sun 19:30. Ben's game.iso (200 GB) grows at 8 MB/s, and says "slow source". Ann's film.mkv (100 GB) has no file yet. Select hers. The board says "Ready by Sun 05:34, within the allowance", if both run only in the free hours. Press `k`.
- Right: "On track", for the time that was just promised, since nothing has changed. NOTES.md gives Ben no more than an even share while a download is "previewed as starting", and says that Ann's counts as that through its pause and its wait. If he's meant to keep 8 MB/s, then this plan shouldn't have been offered.
- Seen: at once, "Off track: Ann's film.mkv isn't ready until Mon 02:12, and the allowance runs out at Sun 19:39." Her 5 MB/s in the free hours has become 1.9 MB/s. It stays so after Ben pauses as asked. Of the 1,828 drawn plans, 4 were off track at once, and in 127 the chosen download's time changed with `k`.

**3. One file is charged twice if it gains a name that's higher in the list.**
- Input: list films/film.mkv and then film.mkv, each as 2 GB, before either exists. Let film.mkv arrive, and then hard-link it as films/film.mkv, as a media library does.
- Right: 102 GB used, since 2 GB was fetched. NOTES.md says that if two listed names turn out to be one file, only one is counted.
- Seen: 102 GB, and then 104 GB once it's linked. A symbolic link does the same.

**4. A tried pause says "The allowance would last." when none is left.**
- Input: 300 GB of 300 GB is used, and the only download is unfinished and isn't growing. Press Space.
- Right: "The allowance is already used up.", as it says while a file grows beyond the allowance.
- Seen: "The allowance would last.", below a gauge that says "none left until 1 Feb 00:00".

### For the owner to decide
These look deliberate, or are gaps that README.md or NOTES.md names. I saw each one, and each could hurt.
- **Should a restart of a full-size file count?** A 40 GB file that's made full size, deleted and made again is charged 40 GB in all. SPEC.md says that bytes fetched again count again. A restart is also missed if the file is emptied and regrows past its old size while the board is closed: 30 MB was fetched, and 10 MB charged.
- **Should the board remember a slow source once the allowance stops the line?** Ann's 100 GB was measured at 1 MB/s. With the allowance used up and her file still, it says "no allowance", and is promised "Ready by Sun 05:34" from one night's free hours, which would bring 22 GB. A download that had been "stopped" gets a finishing time and half the line, and is asked to pause. NOTES.md doesn't mention "no allowance".
- **Should an unfinished download say "done", now that `c` clears it unasked?** A .part file that has passed a size typed too low says so after a 15-second stall, and that ends a plan kept for it. It says so on opening too, while it's still growing. So does a full-size file that's paused for a minute. `c` took off all three, and what the first two fetch afterwards isn't counted.
- **Should a download in the free hours be charged because its file has the server's date?** wget gives it that. The board was closed at 00:01, 40 GB arrived by 02:00, and it was opened at 14:42. It charged 23.7 GB. With the file's own date, it charged nothing.
- **Should a file that was fetched earlier be charged when it's moved in?** A 30 GB file that was older than its listing was renamed into place, and all 30 GB was charged.
- **Should a finished download stay done?** One that had lost its .part ending below its expected size then grew by 4 kB, as when it's tagged, and went back to "stopped" and "start it now". So did one that was moved away and left an older .part behind, and that 60 MB was charged as a restart.

## 9 January 2027, second review, of a86dd66
The code is as it was in the first review, so I looked elsewhere. I ran the built program on a terminal, with real files: retried and canceled downloads, a copied folder, a folder that was away, file dates from 1906 to 2445, six `TZ` settings, a closed terminal, a suspended board, a deleted board folder, board.json listed as a download, keys under a dialog, long names, and 100 growing downloads with little allowance (5% of a core). In tests that aren't committed, I closed the board overnight, and took 24,000 drawn steps of keys, extreme settings, file changes, clock jumps and reopening. Nothing panicked or was slow.

Unless a case says otherwise, it's Saturday afternoon, the line is 10 MB/s, 100 GB of 300 GB is used, and there are no free hours.

### Bugs, worst first
In the first three the board follows the letter of NOTES.md on a file's names and on replaced files, but the usage that results is wrong.

**1. A retry under the final name is neither seen nor charged.**
- Input: list film.mkv as 600 MB. Make an empty film.mkv beside film.mkv.part, as Firefox does, and let the .part stop at 50 MB. After 20 seconds, fetch all 600 MB into the empty film.mkv, as `wget -c` would.
- Right: it runs, is then "done", and 650 MB is charged. SPEC.md and rule 3 say that bytes fetched again count again.
- Seen: "8%", "stopped", "start it now" and 50 MB charged, both while it grew and once it was complete. It was noticed only when I deleted the .part. With no empty file, a retry that began 7 seconds after the .part's last write was missed too.

**2. Canceling a second download of a file charges the whole of the first.**
- Input: film.mkv (40 GB) is listed and "done". film.mkv.crdownload appears beside it, grows for 4 seconds and is deleted. film.mkv isn't touched.
- Right: about 40 MB is charged, which is all that was fetched.
- Seen: 140 GB used, "Restarts threw away 40 GB", and "6.6 GB/s of 10 MB/s, so is its speed set too low?"

**3. Copying the downloads folder while the board is closed charges its files again.**
- Input: list a finished film.mkv (500 MB) and a stopped game.iso.part (400 MB). Quit, put a `cp -a` copy of the folder in its place, as when moving to a new disk, and open the board 50 seconds later.
- Right: nothing is charged. The sizes are the same, and both files were last written before the board was closed. Rule 6 says that closing counts nothing twice.
- Seen: 900 MB charged, and "It's done. Restarts threw away 500 MB."

**4. A kept plan vanishes when its download starts as a full-size file.**
- Input: movie night is in two hours. List film.mkv as 40 GB, with no file yet, and keep its plan, "start it now". Its downloader makes it 40 GB at once, and then writes inside it every second.
- Right: the plan stays, and is "Off track: Ann's film.mkv has no finishing time." NOTES.md ends a plan only once its download is done, and README.md says that "can't measure" doesn't count as done.
- Seen: 8 seconds later the row says "can't measure", and the plan and its verdict are gone, as they are after a success.

**5. Beside a kept plan, a step can lose the words that make it a pause.**
- Input: on 80 by 24, with 200 GB used and free hours, list six downloads with names of 37 to 60 characters, and grow four of them. Keep a plan that has `$` pauses, and select a stopped download.
- Right: each step says what to do, since `k` keeps that plan.
- Seen: "Ready by 16:56, within the allowance, if you: • start it now", and then "$ run Ann's The.Lord.of.the.Rings.The.Two.Towers.2002.Extended.2160p.mkv, …". The other names and "only in the free hours" are cut off, so it reads as an order to run the download that has to pause.

**6. A download can't be edited to another name of its own file.**
- Input: Ann's film.mkv is the only row. Hard-link it as films/film.mkv, press `e`, and type that name.
- Right: it's accepted, since the file would still be listed once.
- Seen: "That file can't be listed: it's already there as Ann's."

### For the owner to decide
These look deliberate, or are gaps that README.md or NOTES.md names. I saw each one, and each could hurt.
- **Should following a `$` plan with the board closed use up the allowance?** With 254 GB used, Ben was paused until the free hours of 00:00-06:00. The board was closed at 19:00, he fetched 215 GB in those hours, and it was opened at 08:00. It spread them from 19:00, and said "351 GB of 300 GB" and "Off track: the allowance is used up". The real usage was still 254 GB.
- **Is a download slow when it gets just what another's limit leaves it?** Ann runs at her limit of 6 MB/s with 11 GB to go, and Ben gets the other 4 MB/s of a full line for his 54 GB. He's told "Its source is slow" and, for a movie night in 2 hours, "No pause gets it there in time", with a time 3 h 45 min away. If only the line holds him back, he needs 1 h 48 min with no pause.
- **Should bytes that the board couldn't see be charged by the moment when they appear?** 480 MB arrived as film.mkv.!qB, nearly all in metered hours, and was renamed just after the free hours began. Nothing was charged. 500 MB that was written in the free hours, while the folder was away as a network share can be, was all charged when it came back after them. A deleted 500 MB file that was fetched again under another name, to 600 MB, was charged 100 MB.
- **Should a listed full-size file hide its use of the line and the allowance?** Cat's 40 GB was listed after it began, so none of it is charged. Beside it Ann gets 5 MB/s, and the line has "room to spare". She's told "Its source is slow", "No pause gets it there in time" and "That's if no more of Cat's t.iso is fetched", though pausing Cat is what might get her there.
- **Should a download that began and ended while the board was closed be done?** Ann's was listed as 600 MB with no file, and its plan paused Ben. It arrived as a .part, and was renamed at 95% of that size. On opening it was "stopped", with "Resume Ann's film.mkv now", and Ben was still held for it.
- **Should a later write undo "was done at"?** Ann's was done at 15:00, for movie night at 15:01, and Ben's `$` pause kept the plan going. After one `touch` of her file, the verdict settled at "Off track: Ann's film.mkv wasn't done until 15:02."
