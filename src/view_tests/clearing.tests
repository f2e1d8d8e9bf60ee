// Clearing the finished downloads with c.
import ../board { Listing }
import ../helpers { at }
import ../household { Child, World, Write, gb, mb, plain_settings }
import ./family { Family, clear, down, escape, home }
import ./screen_text { reminder, row, says, verdict }
import ./situations {
  GrowthRate, Rate, Running, anns_is_done, end_of_week, film, game, keeping, maps, ready_at_seven,
  saving_data, songs, watched_until, with_free_hours,
}

type Removal = cleared | dropped | given_another_file
type Moments = Int where 0 <= it <= 16

fn Family.selected_file(self) -> Text { @files()[@state().selected] }

// Each download that doesn't say "done", with its speed, status and finishing time.
fn unfinished_rows(shown: Str) -> List<Text> {
  lines = shown.lines()
  header = lines.find_where(line => line.starts_with("Who ")) else return []
  before_preview = lines[header].cut_text("  Preview").0.size
  rows = lines[header + 1..].first_items(3).filter(line => line.contains("% "))
  rows
    .filter(line => not line.contains(" done"))
    .map(line => line.first_bytes(before_preview).trim_end())
}

// The line's gauge, and Ann's and Ben's rows.
fn line_and_rows(shown: Str) -> List<Text> {
  ["Line", "Ann", "Ben"].map(start => row(shown, start))
}

test "c clears the downloads that are done, and the others carry on" {
  var family = end_of_week()
  expect family.press(down).contains("c clear done")
  shown = family.press("c")
  expect family.files() == ["game.iso", "film.mkv"] and family.selected_file() == "game.iso"
  expect row(shown, "Ben").starts_with("Ben game.iso 0% 5 MB/s full line 19:00")
  expect row(shown, "Ann").starts_with("Ann film.mkv 0% 5 MB/s full line 18:30")
  expect family.board().used == 100 * gb and not says(shown, "c clear done")
}

test "a selection that's cleared moves to the next download that's left, or to the last" {
  (listed, index, file) = each(
    ([maps, game, songs, film], 2, "film.mkv"),
    ([maps, game, songs, film], 0, "game.iso"),
    ([maps, game, film, songs], 3, "film.mkv"),
  )

  var family = end_of_week(listed)
  shown = family.press(down.repeat(index) + "c")
  expect family.selected_file() == file and shown.contains("{file}, for movie night")
}

test "c can clear the only row" {
  var family = end_of_week([songs])
  shown = family.press("c")
  expect shown.contains("Cleared Cat's songs.zip.")
    and shown.contains("Nothing is listed yet. Press a to add a download.")
}

test "the board says what was cleared until the next key" {
  var family = end_of_week()
  family.session.resize((each(40, 80), 24))
  expect family.press("{down}c").contains("Cleared 2 downloads.")
  for _ in 0..5 {
    family.session.advance(1s)
    expect family.fetch([0, 5, 0, 5], seconds: 1).contains("Cleared 2 downloads.")
  }

  expect not family.press(each(down, "c", "z", "a")).contains("Cleared")
}

test "what was cleared takes the place of a refusal to keep a plan" {
  var family = end_of_week([songs])
  expect says(family.press("k"), "no plan to keep")
  shown = family.press("c")
  expect says(shown, "Cleared") and not says(shown, "no plan to keep")
}

test "c leaves every download that doesn't say it's done, however complete it is" {
  rows = [
    ("nearly.bin", some(990), "99% 0 B/s stopped"),
    ("absent.bin", none, "no file"),
    ("big.bin", some(1_000), "over size"),
    ("full.bin", some(1_000), "can't measure"),
    ("locked.bin", some(1_000), "100% can't look"),
  ]

  var family = end_of_week([])
  for (file, size, _) in rows {
    if size is some(megabytes) { family.world.sizes[file] = megabytes * mb }
    _ = family.press("aDad\t{file}\t1 GB\r")
  }

  // One file grows past its size, and another is written without growing.
  family.world.unreadable["locked.bin"] = "it's busy"
  before = family.write([("big.bin", 1 * mb), ("full.bin", 0)], seconds: 5)
  for (file, _, status) in rows { expect row(before, "Dad    {file}").contains(status) }
  board = family.board()
  expect not says(before, "c clear done")
  expect family.press("c") == before and family.board() == board

  family.world.sizes["songs.zip"] = 1 * gb
  _ = family.press("aCat\tsongs.zip\t1 GB\r")
  expect row(family.press("c"), "Cat") == "" and family.board() == board
}

test "a pause that's being tried outlasts c" {
  var family = end_of_week()
  expect row(family.press("{down} "), "Ann    film.mkv").ends_with("18:30 18:00")
  shown = family.press("c")
  expect row(shown, "Ben").ends_with("‖ paused") and row(shown, "Ann").ends_with("18:30 18:00")
}

test "a cleared file can be listed again, and nothing is counted twice" {
  var family = end_of_week()
  _ = family.press("{down}c")
  _ = family.reopen("09 17:31", [0, 0, 0, 0])
  expect family.files() == ["game.iso", "film.mkv"]
  _ = family.press("aCat\tsongs.zip\t1 GB\r")
  expect row(family.fetch([0, 0, 0, 0], seconds: 5), "Cat") == "Cat songs.zip 100% done"
  expect family.board().used == 100 * gb
}

test "in a form, c is an ordinary letter" {
  var family = end_of_week()
  expect says(family.press("acc"), "Whose cc ")
  _ = family.press(escape)
  expect family.files() == ["maps.zip", "game.iso", "songs.zip", "film.mkv"]
}

test "clearing another download leaves the kept plan as it was" {
  listed = [
    songs,
    Listing { ..film, expected: 54_100 * mb },
    Listing { ..game, expected: 72_100 * mb },
  ]

  var family = end_of_week(listed)
  _ = family.press("{down}k")
  _ = family.fetch([0, 10, 0], seconds: 20)
  kept = family.board().kept
  shown = family.press("c")
  expect family.files() == ["film.mkv", "game.iso"] and family.board().kept == kept
  expect verdict(shown) == ready_at_seven and row(shown, "Ben").contains("paused 21:00")
}

test "clearing the plan's own download ends the verdict, and nobody's wait" {
  var family = anns_is_done()
  shown = family.press("c")
  expect family.files() == ["game.iso"] and verdict(shown) == ""
  expect reminder(shown) == "Resume Ben's game.iso now"
  _ = family.fetch([0, 10], seconds: 16)
  expect family.board().kept is none
}

test "a pause that saves data stands after the plan's own download is cleared" {
  var family = saving_data()
  _ = family.reopen("09 19:01", [10, 0])
  _ = family.fetch([0, 0], seconds: 5)
  _ = family.press("c")
  expect family.files() == ["game.iso"]
  if each(false, true) {
    _ = family.reopen("09 19:02", [0, 0])
    _ = family.fetch([0, 0], seconds: 5)
  }

  shown = family.press()
  expect row(shown, "Ben").contains("paused Mon 01:00") and shown.contains("renews 1 Feb")
  expect reminder(shown) == "Next: resume Ben's game.iso at Sun 00:00"
  expect reminder(family.fetch([0, 10], seconds: 5)) == "Pause Ben's game.iso now"

  // Listing the file again doesn't put it back in the plan.
  relisted = family.press("aAnn\tfilm.mkv\t90 GB\r")
  expect family.board().role_of(1) is none and verdict(relisted) == ""
}

test "once the plan's own download is done, d ends a pause that saves data, and c doesn't" {
  (keys, reminded, gauge) = each(
    ("dy", "Resume Ben's game.iso now", "runs out 20:18 (kept plan)"),
    ("c", "Next: resume Ben's game.iso at Sun 00:00", "renews 1 Feb 00:00"),
  )

  var family = saving_data()
  _ = family.reopen("09 19:00", [10, 0])
  expect row(family.fetch([0, 0], seconds: 60), "Ann").ends_with("done")
  shown = family.press(keys)
  expect reminder(shown) == reminded and row(shown, "Allowance").ends_with(gauge)
  expect verdict(shown) == "" and says(shown, "The times follow what's left of the kept plan.")
}

test "c leaves the plan's own download while a pause still waits for it to be really done" {
  var family = keeping()
  _ = family.press("e\t\t{clear}1 MB\r")
  shown = family.reopen("09 17:31", [0, 0])
  expect row(shown, "Ann").ends_with("measuring") and not says(shown, "c clear done")
  expect family.press("c") == shown

  is_growing = each(true, false)
  _ = family.fetch([if is_growing { 10 } else { 0 }, 0], seconds: 3)
  later = family.press("c")
  expect family.files().has("film.mkv") == is_growing
  expect row(later, "Ben").contains(if is_growing { "paused" } else { "stopped" })
}

test "a cleared download has no pause when it's listed again" {
  var family = keeping()
  family.world.sizes["game.iso"] = family.world.listings[1].expected
  _ = family.fetch([0, 0], seconds: 1)
  _ = family.press("caBen\tgame.iso\t90 GB\r")
  expect family.board().role_of(1) is none and family.board().aimed_at() == 0
}

test "whatever plan is kept, c changes nothing for the downloads that stay" (
  speeds: [Rate; 3],
  is_done: [Bool; 3],
  chosen: Child,
  selected: Child,
  is_short_of_data: Bool,
) {
  downloads = [
    Running { left: 18, speed: 3 },
    Running { left: 54, speed: 3 },
    Running { left: 90, speed: 3 },
  ]

  used = if is_short_of_data { 200 * gb } else { 0 }
  var family = watched_until("16:30", downloads, with_free_hours(), used)
  _ = family.press(down.repeat(chosen) + "k" + home + down.repeat(selected))
  for i, listing in copy family.world.listings {
    if is_done[i] { family.world.sizes[listing.file] = listing.expected }
  }

  before = family.fetch(List.filled_by(3, i => if is_done[i] { 0 } else { speeds[i] }), seconds: 20)
  files = family.files()
  usage = family.board().used
  after = family.press("c")

  staying = [0, 1, 2].filter(i => not is_done[i])
  expect family.files() == staying.map(i => files[i]) and family.board().used == usage
  expect unfinished_rows(before).size == staying.size
  expect unfinished_rows(after) == unfinished_rows(before) and reminder(after) == reminder(before)
  if (staying.first_where(i => i >= selected) else staying.last()) is some(next) {
    expect family.selected_file() == files[next]
  }
}

test "clearing or dropping a download that has just finished doesn't make the others slow" {
  listed = [film, game, Listing { ..songs, expected: 66 * mb }]
  world = World.of(at("2027-01-09 17:30"), plain_settings(), listed)
  var family = Family.new(world, world.open())
  _ = family.write(listed.map(listing => (listing.file, 3_300_000)), seconds: 20)
  halves: List<Write> = [("film.mkv", 4_950_000), ("game.iso", 4_950_000)]
  _ = family.write(halves, seconds: 2)

  var still_listed = Family.new(family.world, family.state())
  expect row(family.press(each("c", "{down}{down}dy{home}")), "Cat") == ""
  for _ in 0..20 {
    shown = family.write(halves)
    expect line_and_rows(shown) == line_and_rows(still_listed.write(halves))
    expect shown.contains("9.9 MB/s of 10 MB/s") and not shown.contains("slow source")
  }
}

test "however soon a done download leaves the list, the line and the others are as if it hadn't" (
  before: [GrowthRate; 3],
  after: [Rate; 2],
  seconds_done: Moments,
  removal: Removal,
) {
  downloads = List.filled_by(3, i => Running { left: [18, 36, 0][i], speed: before[i] })
  var family = watched_until("17:30", downloads), still_listed = watched_until("17:30", downloads)
  speeds = [after[0], after[1], 0]
  for second in 0..=17 {
    if second == seconds_done {
      _ = family.press(match removal {
        :cleared => "c"
        :dropped => "{down}{down}dy{home}"
        :given_another_file => "{down}{down}e\t{clear}later.zip\r{home}"
      })
    }

    (state, usual) = (family.state().outlook, still_listed.state().outlook)
    expect state.diagnosis.traffic == usual.diagnosis.traffic
    expect state.diagnosis.statuses[..2] == usual.diagnosis.statuses[..2]
    expect state.forecast.finishes[..2] == usual.forecast.finishes[..2]
    _ = family.fetch(speeds, seconds: 1)
    _ = still_listed.fetch(speeds, seconds: 1)
  }
}
