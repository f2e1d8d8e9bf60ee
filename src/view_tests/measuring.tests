// Files that are hard to measure: those that are written in bursts, made full size at the start,
// past their size or unreadable.
import ../board { Listing, Settings }
import ../calendar { MovieNight }
import ../helpers { at, clock }
import ../household { Write, gb, mb, plain_settings }
import ./family { Family, clear, down, home }
import ./screen_text { panel, row, says }
import ./situations {
  Gigabytes, GrowthRate, Rate, Running, downloading, end_of_week, film, watched_until,
}

type PreviewKind = in_time | too_slow | short_of_data | tried
type Seconds = Int where 1 <= it <= 70
type WriteGap = Int where 1 <= it <= 30
type Interruption = reopened | listed_again | slept | lost_sight | stood_still

const ann_about_to_start = [Running { left: 48, speed: 0 }, Running { left: 9, speed: 5 }]
const bens_write: Write = ("game.iso", 5 * mb)

// The board has just been opened on Ann's file, which is listed as 1 GB and holds these MB.
fn opened_on(megabytes: Int) -> Family {
  var family = end_of_week([Listing { ..film, expected: 1 * gb }])
  family.world.sizes["film.mkv"] = megabytes * mb
  _ = family.reopen("09 17:31", [0])
  family
}

test "a download that writes in bursts has a steady speed, until they cease" {
  var family = watched_until("12:00", [Running { left: 3, speed: 0 }])
  for second in 0..=100 {
    shown = family.fetch([if second % 20 == 0 { 16 } else { 0 }], seconds: 1)
    if second >= 40 {
      expect row(shown, "Ann").contains("800 kB/s slow source 13:03")
    }
  }

  expect row(family.fetch([0], seconds: 45), "Ann").contains("0 B/s stopped")
}

test "a file that grows in steady steps is measured, though it's written every second" {
  var family = watched_until("17:30", [Running { left: 3, speed: 0 }])
  _ = family.press("e\t\t{clear}2.88 GB\r")
  for second in 0..=100 {
    shown = family.write([("film.mkv", if second % 20 == 0 { 16 * mb } else { 0 })])
    if second >= 40 { expect row(shown, "Ann").contains("800 kB/s slow source") }
  }
}

test "a file that's made full size and then filled in can't be measured, until the writes cease" {
  var family = watched_until("12:00", ann_about_to_start)
  used = family.board().used
  _ = family.write([("film.mkv", 48 * gb), bens_write])
  for _ in 0..70 {
    shown = family.write([("film.mkv", 0), bens_write])
    expect row(shown, "Ann") == "Ann film.mkv can't measure"
    expect shown.contains("5 MB/s of 10 MB/s")
    expect not panel(shown).contains("done") and not panel(shown).contains("Ready by")
  }

  expect panel(family.press(down)).ends_with("That's if no more of Ann's film.mkv is fetched.")
  for _ in 1..60 {
    expect row(family.write([bens_write]), "Ann").ends_with("can't measure")
  }

  expect row(family.write([bens_write]), "Ann") == "Ann film.mkv 100% done"
  expect family.board().used == used + 48 * gb + 131 * 5 * mb
}

test "a file that grows to its size, and isn't written again, is done at once" {
  var family = watched_until("12:00", ann_about_to_start)
  _ = family.write([("film.mkv", 48 * gb - 1), bens_write])
  _ = family.write([("film.mkv", 0), bens_write])
  expect row(family.write([("film.mkv", 1), bens_write]), "Ann") == "Ann film.mkv 100% done"

  // Some downloaders then give it the server's date.
  family.world.modified["film.mkv"] = at("2020-01-01 00:00")
  expect row(family.write([bens_write]), "Ann") == "Ann film.mkv 100% done"
}

test "a full-size file is done just when it hasn't been written for a minute" (
  pauses: [Seconds; 3],
  extra_gb: Rate,
  preview: PreviewKind,
) {
  var family = watched_until("12:00", ann_about_to_start)

  _ = family.press(
    down + match preview {
      :in_time => ""
      :too_slow => "e\t\t{clear}900 GB\r"
      :short_of_data => "s\t{clear}50 GB\r"
      :tried => " "
    }
  )

  _ = family.write([("film.mkv", (48 + extra_gb) * gb), bens_write])
  for pause in pauses {
    for second in 0..pause {
      shown = family.write(if second == 0 { [("film.mkv", 0), bens_write] } else { [bens_write] })
      expect row(shown, "Ann")
        == if second < 60 { "Ann film.mkv can't measure" } else { "Ann film.mkv 100% done" }
      expect panel(shown).contains("no more of Ann's film.mkv") == (second < 60)
    }
  }
}

test "a file that's made nearly as large as it's listed, and then filled in, can't be measured" {
  line = Settings { ..plain_settings(), movie_night: MovieNight { at: clock(18) } }
  var family = watched_until("17:30", [Running { left: 47, speed: 0 }], line, used: 100 * gb)
  _ = family.write([("film.mkv", 46_980 * mb)])
  _ = family.write([("film.mkv", 0)], seconds: 20)
  expect row(family.press(), "Ann") == "Ann film.mkv can't measure"
  expect not panel(family.press()).contains("Ready by")
  expect says(family.press("k"), "no plan to keep") and family.board().kept is none
  expect family.board().used == 100 * gb + 46_980 * mb
}

test "whatever its size, a file that's written without growing gets no time and no promise" (
  size: Gigabytes,
  speed: Rate,
  gap: WriteGap,
  is_kept: Bool,
) {
  // It's made that large at once, unless it had been growing at that speed.
  var family = watched_until("17:30", [Running { left: 47, speed }], plain_settings())
  if is_kept { _ = family.press("k") }
  if speed == 0 { _ = family.write([("film.mkv", size * gb)]) }
  used = family.board().used
  for second in 0..35 {
    shown = if second % gap == 0 {
      family.write([("film.mkv", 0)])
    } else {
      family.fetch([0], seconds: 1)
    }

    // One that was growing keeps its speed until it has stopped for 15 seconds.
    if speed > 0 and second < 14 { continue }
    expect row(shown, "Ann") == "Ann film.mkv can't measure" and shown.contains(" 0 B/s of 10 MB/s")
    expect not says(shown, "Ready by") and not says(shown, "On track")
  }

  expect family.board().used == used
}

test "on opening, a file that's past its size isn't done until it has been measured" {
  var family = opened_on(2_000)
  used = family.board().used
  expect row(family.press("c"), "Ann") == "Ann film.mkv 100% measuring"
  (speed, status) = each((5, "5 MB/s over size"), (0, "done"))
  expect row(family.fetch([speed], seconds: 3), "Ann") == "Ann film.mkv 100% {status}"
  expect family.board().used == used + 3 * speed * mb
}

test "on opening, a file of just its expected size is done at once" {
  var family = opened_on(1_000)
  expect row(family.press(), "Ann") == "Ann film.mkv 100% done"
}

test "whatever interrupts its measuring, a growing file is never done, and all of it is counted" (
  interruptions: [Interruption; 3],
  speed: GrowthRate,
) {
  var family = opened_on(2_000), used = family.board().used
  for interruption in interruptions {
    match interruption {
      :reopened => if edit family.screen.app is some(state) { family.world.reopen(edit state) }
      :listed_again => _ = family.press("dyaAnn\tfilm.mkv\t1 GB\r")
      :slept => family.world.now += 1h
      :lost_sight => if edit family.screen.app is some(state) {
        state.measure(family.world.now, _ => :unreadable("it's busy"))
      }
      :stood_still => _ = family.fetch([0], seconds: 16)
    }

    for _ in 0..4 {
      expect not row(family.fetch([speed], seconds: 1), "Ann").ends_with("done")
      _ = family.press("c")
      used += speed * mb
      expect family.files() == ["film.mkv"] and family.board().used == used
    }
  }
}

test "a download that can't be looked at gets the reason, and no promise" {
  var family = downloading([4, 4, 1])
  edit state = family.screen.app else panic("the board is set up")
  state.measure(family.world.now, file => {
    if file == "film.mkv" {
      :unreadable("it isn't an ordinary file")
    } else {
      family.world.look(file)
    }
  })

  expect row(family.press(), "Ann") == "Ann film.mkv 0% can't look"
  expect panel(family.press()) == "Can't look at it: it isn't an ordinary file."
  expect row(family.press("{down} {home}"), "Ann") == "Ann film.mkv 0% can't look"
  expect not panel(family.press()).contains("Ready by")
}
