// What the screen shows, and what each key does.
import ./board { Listing, Settings }
import ./calendar { MovieNight }
import ./helpers { at, clock }
import ./household { Child, World, Write, gb, mb, plain_settings }
import ./view_tests/family { Family, clear, down, escape, home }
import ./view_tests/screen_text { panel, reminder, row, says, verdict }
import ./view_tests/situations {
  GrowthRate, Rate, Running, ann_and_ben, anns_is_done, end_of_week, film, game, keeping, maps,
  ready_at_seven, saving_data, songs, watched_until, with_free_hours,
}

test "the board says when to pause and when to resume, whatever is selected" {
  var family = keeping()
  expect reminder(family.press(each("", down, " "))) == "Pause Ben's game.iso now"
  expect reminder(family.fetch([10, 0], seconds: 20)) == "Next: resume Ben's game.iso at 19:00"
  expect reminder(family.reopen("09 18:00", [10, 0])) == ""
  expect reminder(family.fetch([10, 0], seconds: 5)) == "Next: resume Ben's game.iso at 19:00"
  _ = family.reopen("09 18:59", [10, 0])
  expect reminder(family.fetch([10, 0], seconds: 60)) == "Resume Ben's game.iso now"
  _ = family.reopen("09 19:20", [0, 0])
  expect reminder(family.fetch([0, 0], seconds: 5)) == "Resume Ben's game.iso now"
  expect reminder(family.fetch([0, 10], seconds: 5)) == ""
  expect not says(family.fetch([0, 10], seconds: 15), "kept plan")
}

test "a download that saves data is reminded at each end of the free hours" {
  var family = saving_data()
  var shown = family.fetch([10, 0], seconds: 20)
  expect row(shown, "Ann").contains("full line 19:00")
    and row(shown, "Ben").contains("paused Mon 01:00")
  expect shown.contains("renews 1 Feb")

  _ = family.reopen("09 23:59", [10, 0])
  shown = family.fetch([0, 0], seconds: 59)
  expect row(shown, "Ann").ends_with("done") and row(shown, "Ben").ends_with("paused Mon 01:00")
  expect reminder(shown) == "Next: resume Ben's game.iso at Sun 00:00"
  expect reminder(family.fetch([0, 0], seconds: 1)) == "Resume Ben's game.iso now"
  expect reminder(family.fetch([0, 10], seconds: 20)) == "Next: pause Ben's game.iso at 06:00"

  _ = family.reopen("10 05:59", [0, 10])
  expect reminder(family.fetch([0, 10], seconds: 120)) == "Pause Ben's game.iso now"

  // The second night is enough.
  _ = family.reopen("11 00:00", [0, 0])
  shown = family.fetch([0, 10], seconds: 20)
  expect reminder(shown) == "" and says(shown, "for movie night at 9 Jan 19:30.")
  expect not says(family.reopen("11 02:00", [0, 10]), "kept plan")
}

test "a pause and a wait can be due together" {
  var family = keeping()
  expect reminder(family.fetch([0, 10], seconds: 20))
    == "Pause Ben's game.iso now; Resume Ann's film.mkv now"
}

test "a pause for a download with no finishing time has no time to resume" {
  var family = keeping()
  _ = family.press("e\t\t{clear}1 MB\r")
  expect reminder(family.fetch([10, 0], seconds: 20))
    == "Next: resume Ben's game.iso once Ann's film.mkv is done"
}

test "after x there's no reminder, and after the plan's download is dropped there's one to resume" {
  var forgotten = keeping(), dropped = keeping()
  _ = forgotten.fetch([10, 0], seconds: 20)
  _ = dropped.fetch([10, 0], seconds: 20)
  expect reminder(forgotten.press("x")) == ""
  expect reminder(dropped.press("dy")) == "Resume Ben's game.iso now"
}

test "a download that can't be looked at or measured gets no reminder, and is left out" {
  var family = keeping()
  _ = family.fetch([10, 0], seconds: 20)

  // It's paused, or else waiting.
  _ = family.press(each("", "s\t\t\t\t\t{clear}22:00\rk"))
  is_unreadable = each(false, true)
  shown = family.lose_sight_of_ben(is_unreadable)
  expect row(shown, "Ben").ends_with(if is_unreadable { "can't look" } else { "can't measure" })
  expect reminder(shown) == "" and panel(shown).contains("no more of Ben's game.iso")
}

test "a plan that's followed is on track, also after a kill" {
  var family = keeping()
  expect verdict(family.press()) == "On track: Ann's film.mkv is ready by 19:00, if Ben pauses now."
  expect verdict(family.fetch([10, 0], seconds: 20)) == ready_at_seven
  _ = family.reopen("09 18:00", [10, 0])
  shown = family.fetch([10, 0], seconds: 5)
  expect verdict(shown) == ready_at_seven and row(shown, "Ben").contains("paused 21:00")
  expect verdict(family.press(each("x", "dy"))) == ""
}

test "a plan that's ignored goes off track" {
  var family = keeping()
  _ = family.reopen("09 17:59", [5, 5])
  expect verdict(family.fetch([5, 5], seconds: 60))
    == "On track: Ann's film.mkv is ready by 19:15, if Ben pauses now."

  // Another second at half speed makes it late.
  _ = family.reopen("09 18:29", [5, 5])
  expect verdict(family.fetch([5, 5], seconds: 60)).starts_with("On track")
  expect verdict(family.fetch([5, 5], seconds: 1)).starts_with("Off track")

  _ = family.reopen("09 18:39", [5, 5])
  expect verdict(family.fetch([5, 5], seconds: 60))
    == "Off track: Ann's film.mkv isn't ready until 19:35."
  expect family.board().used == 42 * gb
  expect verdict(family.press("s\t\t250 GB\r"))
    == "Off track: Ann's film.mkv isn't ready until 19:35, and the allowance runs out at 20:04."
}

test "a source that slows down puts the plan off track" {
  var family = keeping()
  (speed, status, anns, bens) =
    each((6, "running", "20:00", "22:00"), (4, "slow source", "21:15", "23:15"))
  shown = family.fetch([speed, 0], seconds: 20)
  expect row(shown, "Ann").ends_with("{status} {anns}")
    and row(shown, "Ben").ends_with("paused {bens}")
  expect verdict(shown) == "Off track: Ann's film.mkv isn't ready until {anns}."
  expect panel(shown).contains("No pause gets it there in time.")
  before = family.board()
  expect says(family.press("k"), "no plan to keep") and family.board() == before
}

test "corrected usage puts the plan off track, and a new one gets it back" {
  var family = keeping(used: 150 * gb)
  _ = family.fetch([10, 0], seconds: 20)
  var shown = family.press("s\t\t200 GB\r")
  expect verdict(shown)
    == "Off track: the allowance runs out at 20:17, though Ann's film.mkv is ready by 19:00."
  expect panel(shown).contains("$ pause Ben's game.iso until 1 Feb 00:00")
  shown = family.press("k")
  expect verdict(shown) == ready_at_seven and row(shown, "Ben").contains("paused 1 Feb 02:00")
  expect reminder(shown) == "Next: resume Ben's game.iso at 1 Feb 00:00"
}

test "a download that was done while the board was closed is judged by its last write" {
  var prompt = keeping(), late = keeping()
  expect verdict(prompt.reopen("10 12:00", [10, 0]))
    == "On track: Ann's film.mkv was done at 9 Jan 19:00."
  expect verdict(prompt.reopen("10 13:00", [0, 0]))
    == "On track: Ann's film.mkv was done at 9 Jan 19:00."
  expect verdict(late.reopen("09 21:00", [5, 0]))
    == "Off track: Ann's film.mkv wasn't done until 20:30."
}

test "the plan goes by its own movie night" {
  var family = keeping()
  _ = family.reopen("09 19:31", [5, 0])
  expect verdict(family.fetch([10, 0], seconds: 5)).starts_with("Off track")
  expect verdict(family.press("s\t\t\t\t\t{clear}23:00\r")).starts_with("Off track")
}

test "a plan whose download can't be forecast is off track" {
  var family = keeping()
  is_unreadable = each(false, true)
  _ = family.press("{down}k")
  expect verdict(family.lose_sight_of_ben(is_unreadable))
    == "Off track: Ben's game.iso has no finishing time."

  var past_size = keeping()
  expect verdict(past_size.press("e\t\t{clear}1 MB\r"))
    == "Off track: Ann's film.mkv has no finishing time."
}

test "the verdict names the downloads that are left out" {
  var family = keeping(ann_and_ben + [Running { left: 9, speed: 0 }])
  expect verdict(family.fetch([10, 0, 0], seconds: 20))
    == ready_at_seven + " That's if no more of Cat's songs.zip is fetched."
}

test "an allowance that's used up hasn't lasted, unless the plan was kept with none left" {
  var family = saving_data()
  _ = family.reopen("10 00:10", [10, 0])
  _ = family.fetch([0, 10], seconds: 20)
  expect verdict(family.press("s\t\t300 GB\r"))
    .starts_with("Off track: the allowance is used up, though")

  line = Settings { ..with_free_hours(), movie_night: MovieNight { weekday: 7, at: clock(19, 30) } }
  var beyond = keeping([Running { left: 18, speed: 1 }], line, used: 300 * gb)
  expect verdict(beyond.press())
    == "On track: Ann's film.mkv is ready by Sun 05:00, if Ann pauses now."

  // Nothing keeps a new download to the free hours.
  beyond.world.sizes["maps.bin"] = 0
  expect verdict(beyond.press("aDad\tmaps.bin\t1 GB\r"))
    .starts_with("Off track: the allowance is used up")
}

test "a download that's done doesn't depend on a reminder to resume" {
  var family = anns_is_done()
  shown = family.press()
  expect reminder(shown) == "Resume Ben's game.iso now"
  expect verdict(shown) == "On track: Ann's film.mkv was done at 19:00."
}

test "once the plan's download is done, only the allowance depends on a reminder to pause" {
  var family = saving_data()
  _ = family.reopen("09 19:01", [10, 0])
  shown = family.fetch([0, 10], seconds: 20)
  expect reminder(shown) == "Pause Ben's game.iso now"
  expect verdict(shown)
    == "On track: Ann's film.mkv was done at 19:00, and the allowance lasts if Ben pauses now."
}

test "whichever reminders are due, a verdict depends on just those that can still change it" {
  // Ben's saves data. Cat's does too if it's large, and otherwise only makes way.
  cat = Running { left: each(30, 252), speed: 3 }
  downloads = [Running { left: 54, speed: 3 }, Running { left: 252, speed: 3 }, cat]
  var family = keeping(downloads, with_free_hours(), used: 200 * gb)
  has_allowance = each(true, false)
  if not has_allowance { _ = family.press("s\t{clear}\r") }
  (time, is_done) = each(("09 18:00", false), ("09 19:01", true), ("10 00:10", true))
  _ = family.reopen(time, [10, 0, 0])
  shown = family.fetch([0, each(0, 5), each(0, 5)], seconds: 5)

  pausing = ["Ben", "Cat"].filter(owner => row(shown, "Pause ").contains(owner))
  condition = match pausing {
    [] if not is_done => ", if Ann resumes now"
    _ if not is_done => ", if the reminders are followed now"
    [only] if has_allowance => ", and the allowance lasts if {only} pauses now"
    [_, _] if has_allowance =>
      ", and the allowance lasts if the reminders to pause are followed now"
    else => ""
  }

  expect verdict(shown)
    .starts_with("On track: Ann's film.mkv {if is_done { "was done" } else { "is" }}")

  // The plan counts on the 9 MB/s that filled the line, unless more is measured.
  ready = if is_done { "19:00" } else if pausing.size == 2 { "19:01" } else { "19:07" }
  expect verdict(shown).ends_with("{ready}{condition}.")
}

fn Family.selected_file(self) -> Text { @files()[@state().selected] }

test "c clears the downloads that are done, and the others carry on" {
  var family = end_of_week()
  expect family.press(down).contains("c clear done")
  shown = family.press("c")
  expect family.files() == ["game.iso", "film.mkv"] and family.selected_file() == "game.iso"
  expect row(shown, "Ben").starts_with("Ben game.iso 0% 5 MB/s full line 19:00")
  expect row(shown, "Ann").starts_with("Ann film.mkv 0% 5 MB/s full line 18:30")
  expect family.board().used == 100 * gb and not says(shown, "c clear done")
}

test "a selection that's cleared moves to the next download that's left, or to the last" {
  (listed, index, file) = each(
    ([maps, game, songs, film], 2, "film.mkv"),
    ([maps, game, songs, film], 0, "game.iso"),
    ([maps, game, film, songs], 3, "film.mkv"),
  )

  var family = end_of_week(listed)
  shown = family.press(down.repeat(index) + "c")
  expect family.selected_file() == file and shown.contains("{file}, for movie night")
}

test "c can clear the only row" {
  var family = end_of_week([songs])
  shown = family.press("c")
  expect shown.contains("Cleared Cat's songs.zip.")
    and shown.contains("Nothing is listed yet. Press a to add a download.")
}

test "the board says what was cleared until the next key" {
  var family = end_of_week()
  family.session.resize((each(40, 80), 24))
  expect family.press("{down}c").contains("Cleared 2 downloads.")
  for _ in 0..5 {
    family.session.advance(1s)
    expect family.fetch([0, 5, 0, 5], seconds: 1).contains("Cleared 2 downloads.")
  }

  expect not family.press(each(down, "c", "z", "a")).contains("Cleared")
}

test "what was cleared takes the place of a refusal to keep a plan" {
  var family = end_of_week([songs])
  expect says(family.press("k"), "no plan to keep")
  shown = family.press("c")
  expect says(shown, "Cleared") and not says(shown, "no plan to keep")
}

test "c leaves every download that doesn't say it's done, however complete it is" {
  rows = [
    ("nearly.bin", some(990), "99% 0 B/s stopped"),
    ("absent.bin", none, "no file"),
    ("big.bin", some(1_000), "over size"),
    ("full.bin", some(1_000), "can't measure"),
    ("locked.bin", some(1_000), "100% can't look"),
  ]

  var family = end_of_week([])
  for (file, size, _) in rows {
    if size is some(megabytes) { family.world.sizes[file] = megabytes * mb }
    _ = family.press("aDad\t{file}\t1 GB\r")
  }

  // One file grows past its size, and another is written without growing.
  family.world.unreadable["locked.bin"] = "it's busy"
  before = family.write([("big.bin", 1 * mb), ("full.bin", 0)], seconds: 5)
  for (file, _, status) in rows { expect row(before, "Dad    {file}").contains(status) }
  board = family.board()
  expect not says(before, "c clear done")
  expect family.press("c") == before and family.board() == board

  family.world.sizes["songs.zip"] = 1 * gb
  _ = family.press("aCat\tsongs.zip\t1 GB\r")
  expect row(family.press("c"), "Cat") == "" and family.board() == board
}

test "a pause that's being tried outlasts c" {
  var family = end_of_week()
  expect row(family.press("{down} "), "Ann    film.mkv").ends_with("18:30 18:00")
  shown = family.press("c")
  expect row(shown, "Ben").ends_with("‖ paused") and row(shown, "Ann").ends_with("18:30 18:00")
}

test "a cleared file can be listed again, and nothing is counted twice" {
  var family = end_of_week()
  _ = family.press("{down}c")
  _ = family.reopen("09 17:31", [0, 0, 0, 0])
  expect family.files() == ["game.iso", "film.mkv"]
  _ = family.press("aCat\tsongs.zip\t1 GB\r")
  expect row(family.fetch([0, 0, 0, 0], seconds: 5), "Cat") == "Cat songs.zip 100% done"
  expect family.board().used == 100 * gb
}

test "in a form, c is an ordinary letter" {
  var family = end_of_week()
  expect says(family.press("acc"), "Whose cc ")
  _ = family.press(escape)
  expect family.files() == ["maps.zip", "game.iso", "songs.zip", "film.mkv"]
}

test "clearing another download leaves the kept plan as it was" {
  listed = [
    songs,
    Listing { ..film, expected: 54_100 * mb },
    Listing { ..game, expected: 72_100 * mb },
  ]

  var family = end_of_week(listed)
  _ = family.press("{down}k")
  _ = family.fetch([0, 10, 0], seconds: 20)
  kept = family.board().kept
  shown = family.press("c")
  expect family.files() == ["film.mkv", "game.iso"] and family.board().kept == kept
  expect verdict(shown) == ready_at_seven and row(shown, "Ben").contains("paused 21:00")
}

test "clearing the plan's own download ends the verdict, and nobody's wait" {
  var family = anns_is_done()
  shown = family.press("c")
  expect family.files() == ["game.iso"] and verdict(shown) == ""
  expect reminder(shown) == "Resume Ben's game.iso now"
  _ = family.fetch([0, 10], seconds: 16)
  expect family.board().kept is none
}

test "a pause that saves data stands after the plan's own download is cleared" {
  var family = saving_data()
  _ = family.reopen("09 19:01", [10, 0])
  _ = family.fetch([0, 0], seconds: 5)
  _ = family.press("c")
  expect family.files() == ["game.iso"]
  if each(false, true) {
    _ = family.reopen("09 19:02", [0, 0])
    _ = family.fetch([0, 0], seconds: 5)
  }

  shown = family.press()
  expect row(shown, "Ben").contains("paused Mon 01:00") and shown.contains("renews 1 Feb")
  expect reminder(shown) == "Next: resume Ben's game.iso at Sun 00:00"
  expect reminder(family.fetch([0, 10], seconds: 5)) == "Pause Ben's game.iso now"

  // Listing the file again doesn't put it back in the plan.
  relisted = family.press("aAnn\tfilm.mkv\t90 GB\r")
  expect family.board().role_of(1) is none and verdict(relisted) == ""
}

test "c leaves the plan's own download while a pause still waits for it to be really done" {
  var family = keeping()
  _ = family.press("e\t\t{clear}1 MB\r")
  shown = family.reopen("09 17:31", [0, 0])
  expect row(shown, "Ann").ends_with("measuring") and not says(shown, "c clear done")
  expect family.press("c") == shown

  is_growing = each(true, false)
  _ = family.fetch([if is_growing { 10 } else { 0 }, 0], seconds: 3)
  later = family.press("c")
  expect family.files().has("film.mkv") == is_growing
  expect row(later, "Ben").contains(if is_growing { "paused" } else { "stopped" })
}

test "a cleared download has no pause when it's listed again" {
  var family = keeping()
  family.world.sizes["game.iso"] = family.world.listings[1].expected
  _ = family.fetch([0, 0], seconds: 1)
  _ = family.press("caBen\tgame.iso\t90 GB\r")
  expect family.board().role_of(1) is none and family.board().aimed_at() == 0
}

// Each download that doesn't say "done", with its speed, status and finishing time.
fn unfinished_rows(shown: Str) -> List<Text> {
  lines = shown.lines()
  header = lines.find_where(line => line.starts_with("Who ")) else return []
  before_preview = lines[header].cut_text("  Preview").0.size
  rows = lines[header + 1..].first_items(3).filter(line => line.contains("% "))
  rows
    .filter(line => not line.contains(" done"))
    .map(line => line.first_bytes(before_preview).trim_end())
}

test "whatever plan is kept, c changes nothing for the downloads that stay" (
  speeds: [Rate; 3],
  is_done: [Bool; 3],
  chosen: Child,
  selected: Child,
  is_short_of_data: Bool,
) {
  downloads = [
    Running { left: 18, speed: 3 },
    Running { left: 54, speed: 3 },
    Running { left: 90, speed: 3 },
  ]

  used = if is_short_of_data { 200 * gb } else { 0 }
  var family = watched_until("16:30", downloads, with_free_hours(), used)
  _ = family.press(down.repeat(chosen) + "k" + home + down.repeat(selected))
  for i, listing in copy family.world.listings {
    if is_done[i] { family.world.sizes[listing.file] = listing.expected }
  }

  before = family.fetch(List.filled_by(3, i => if is_done[i] { 0 } else { speeds[i] }), seconds: 20)
  files = family.files()
  usage = family.board().used
  after = family.press("c")

  staying = [0, 1, 2].filter(i => not is_done[i])
  expect family.files() == staying.map(i => files[i]) and family.board().used == usage
  expect unfinished_rows(before).size == staying.size
  expect unfinished_rows(after) == unfinished_rows(before) and reminder(after) == reminder(before)
  if (staying.first_where(i => i >= selected) else staying.last()) is some(next) {
    expect family.selected_file() == files[next]
  }
}

test "a plan's download that was done past its size keeps its time while it's measured again" {
  var family = anns_is_done()
  _ = family.press("e\t\t{clear}50 GB\r")
  done = verdict(family.fetch([0, 0], seconds: 20))
  expect row(family.reopen("09 20:00", [0, 0]), "Ann").ends_with("measuring")
  for _ in 0..5 { expect verdict(family.fetch([0, 0], seconds: 1)) == done }
  expect done == "On track: Ann's film.mkv was done at 19:00."
}

// The line's gauge, and Ann's and Ben's rows.
fn line_and_rows(shown: Str) -> List<Text> {
  ["Line", "Ann", "Ben"].map(start => row(shown, start))
}

test "clearing or dropping a download that has just finished doesn't make the others slow" {
  listed = [film, game, Listing { ..songs, expected: 66 * mb }]
  world = World.of(at("2027-01-09 17:30"), plain_settings(), listed)
  var family = Family.new(world, world.open())
  _ = family.write(listed.map(listing => (listing.file, 3_300_000)), seconds: 20)
  halves: List<Write> = [("film.mkv", 4_950_000), ("game.iso", 4_950_000)]
  _ = family.write(halves, seconds: 2)

  var still_listed = Family.new(family.world, family.state())
  expect row(family.press(each("c", "{down}{down}dy{home}")), "Cat") == ""
  for _ in 0..20 {
    shown = family.write(halves)
    expect line_and_rows(shown) == line_and_rows(still_listed.write(halves))
    expect shown.contains("9.9 MB/s of 10 MB/s") and not shown.contains("slow source")
  }
}

type Removal = cleared | dropped | given_another_file
type Moments = Int where 0 <= it <= 16

test "however soon a done download leaves the list, the line and the others are as if it hadn't" (
  before: [GrowthRate; 3],
  after: [Rate; 2],
  seconds_done: Moments,
  removal: Removal,
) {
  downloads = List.filled_by(3, i => Running { left: [18, 36, 0][i], speed: before[i] })
  var family = watched_until("17:30", downloads), still_listed = watched_until("17:30", downloads)
  speeds = [after[0], after[1], 0]
  for second in 0..=17 {
    if second == seconds_done {
      _ = family.press(match removal {
        :cleared => "c"
        :dropped => "{down}{down}dy{home}"
        :given_another_file => "{down}{down}e\t{clear}later.zip\r{home}"
      })
    }

    (state, usual) = (family.state().outlook, still_listed.state().outlook)
    expect state.diagnosis.traffic == usual.diagnosis.traffic
    expect state.diagnosis.statuses[..2] == usual.diagnosis.statuses[..2]
    expect state.forecast.finishes[..2] == usual.forecast.finishes[..2]
    _ = family.fetch(speeds, seconds: 1)
    _ = still_listed.fetch(speeds, seconds: 1)
  }
}

// Ann's was done at 19:00, Ben is waiting to resume, and Cat's is stopped.
fn done_beside_a_stopped_one() -> Family {
  var family = keeping(ann_and_ben + [Running { left: 9, speed: 0 }])
  _ = family.reopen("09 19:01", [10, 0, 0])
  _ = family.fetch([0, 0, 0], seconds: 5)
  family
}

test "a download that's done doesn't depend on one that's left out" {
  var family = done_beside_a_stopped_one()
  done = "On track: Ann's film.mkv was done at 19:00."
  expect verdict(family.press("s\t{clear}\r")) == done
  expect verdict(family.press("s\t300 GB\r"))
    == "{done} The allowance lasts if no more of Cat's songs.zip is fetched."
}

test "whatever is left out, a verdict depends on it only for what can still change" {
  var family = keeping(ann_and_ben + [Running { left: 9, speed: 0 }])
  (time, speed, is_done) =
    each(("09 18:00", 10, false), ("09 19:01", 10, true), ("09 21:00", 5, true))
  _ = family.reopen(time, [speed, 0, 0])
  (cats_keys, cats_speed) =
    each(("", 0), ("e\t\t{clear}1 MB\r", 1), ("e\t{clear}new/songs.zip\r", 0))
  _ = family.press("{down}{down}{cats_keys}")
  _ = family.fetch([0, 0, cats_speed], seconds: 5)

  (allowance, used, once_done) = each(
    ("", 100, ""),
    ("300 GB", 100, "The allowance lasts if"),
    ("300 GB", 290, "The allowance lasts that long if"),
    ("300 GB", 300, ""),
  )

  said = verdict(family.press("s\t{clear}{allowance}\t{used} GB\r"))

  // One that only the allowance has stopped isn't left out.
  if used == 300 and cats_keys == "" { return }
  start = if is_done { once_done } else { "That's if" }
  expect (said.cut_text(". ").1 else "")
    == if start == "" { "" } else { "{start} no more of Cat's songs.zip is fetched." }
}
