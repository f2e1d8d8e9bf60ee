// What's forecast once the allowance is used up.
import ../board { Settings }
import ../calendar { MovieNight }
import ../helpers { clock }
import ../household { gb, plain_settings }
import ./family { down, home }
import ./screen_text { panel, row }
import ./situations { Gigabytes, Rate, Running, watched_until, with_free_hours }

test "downloads that still move with the allowance used up finish by their measured speeds" {
  downloads = [Running { left: 36, speed: 5 }, Running { left: 54, speed: 5 }]
  var family = watched_until("12:00", downloads, used: 300 * gb)
  shown = family.press(each("", down))
  expect row(shown, "Ann") == "Ann film.mkv 0% 5 MB/s full line 14:00"
  expect row(shown, "Ben") == "Ben game.iso 0% 5 MB/s full line 14:30"
  expect shown.contains("fetching beyond the allowance")
    and not shown.contains("within the allowance")
}

test "a slow source is still slow with the allowance used up" {
  var family = watched_until("12:00", [Running { left: 36, speed: 1 }], with_free_hours(), 300 * gb)
  expect row(family.press(), "Ann") == "Ann film.mkv 0% 1 MB/s slow source 22:00"
  expect panel(family.press()).contains("No pause gets it there in time.")
}

test "beyond the allowance, a tried pause has its time, and says that none is left" {
  downloads = [Running { left: 36, speed: 5 }, Running { left: 72, speed: 5 }]
  var family = watched_until("17:30", downloads, used: 300 * gb)
  expect panel(family.press("{down} {home}")).ends_with(
    "Ready by 18:30, 1 h 0 min sooner. That's in time. The allowance is already used up."
  )
}

test "with the allowance used up and no file growing, the line is taken to have stopped" {
  var family = watched_until("12:00", [Running { left: 36, speed: 0 }], with_free_hours(), 300 * gb)
  expect row(family.press(), "Ann") == "Ann film.mkv 0% 0 B/s no allowance Sun 01:00"
  expect not family.press().contains("beyond the allowance")
}

test "beyond the allowance, a plan waits for the free hours, and has the source's speed there" {
  line = Settings { ..with_free_hours(), movie_night: MovieNight { weekday: 7, at: clock(19, 30) } }
  var family = watched_until("12:00", [Running { left: 18, speed: 1 }], line, 300 * gb)
  expect row(family.press(), "Ann").ends_with("slow source 17:00 $ Sun 05:00")
  expect panel(family.press()).contains("Ready by Sun 05:00, within the allowance, if you: $ run")
}

test "while a file grows beyond the allowance, the times are those of a line with no allowance" (
  drawn: [(Gigabytes, Rate); 3],
  tried: [Bool; 3],
  has_free_hours: Bool,
) {
  downloads = drawn.map(((left, speed)) => Running { left, speed })
  if downloads.all(download => download.speed == 0) { return }
  line = Settings {
    ..if has_free_hours { with_free_hours() } else { plain_settings() },
    movie_night: MovieNight { weekday: 7, at: clock(19, 30) },
  }

  var beyond = watched_until("12:00", downloads, line, 300 * gb)
  var unlimited = watched_until("12:00", downloads, Settings { ..line, allowance: none })
  keys = tried.map(is_paused => if is_paused { " {down}" } else { down }).join("")
  shown = beyond.press(keys)
  _ = unlimited.press(keys)
  (state, usual) = (beyond.state(), unlimited.state())
  expect state.outlook.diagnosis == usual.outlook.diagnosis
  expect state.outlook.forecast.finishes == usual.outlook.forecast.finishes
  if state.preview is :tried(played, _) {
    expect played.finishes == usual.preview.forecast()?.finishes
  }

  // None is left, so only the free hours are within it.
  expect shown.contains("fetching beyond the allowance")
  if panel(shown).contains("within the allowance") or panel(shown).contains("would last") {
    played = state.preview.forecast() else panic("a promise has a forecast")
    expect played.stretches.all(each => each.is_free or each.start >= state.outlook.renewal)
  }
}
