// When a download that its source holds back keeps more than an even share of the line.
import json
import zone { Zone }
import ../app { App }
import ../board { Board, Settings }
import ../calendar { FreeHours, MovieNight }
import ../helpers { clock }
import ../household { Write, gb, mb, plain_settings }
import ./family { Family, clear, down, home }
import ./screen_text { chart, panel, reminder, row, verdict }
import ./situations { Running, ann_and_ben, keeping, watched_until }

const above_an_even_share = [
  Running { left: 36, speed: 5, limit: 5 },
  Running { left: 60, speed: 4 },
]

const saved_with_a_plan = """
  \{"settings": \{"capacity": 10000000, "allowance": 300000000000, "renewal_day": 1,
    "movie_night": \{"at": "19:30:00"}},
  "downloads": [
    \{"listing": \{"owner": "Ann", "file": "film.mkv", "expected": 54100000000},
      "progress": \{"looked_at": "2027-01-09T17:30:00Z", "is_missing": false,
        "last_seen": \{"size": 100000000, "inode": 0, "is_partial": false},
        "is_renamed": false, "discarded": 0}},
    \{"listing": \{"owner": "Ben", "file": "game.iso", "expected": 72100000000},
      "progress": \{"looked_at": "2027-01-09T17:30:00Z", "is_missing": false,
        "last_seen": \{"size": 100000000, "inode": 1, "is_partial": false},
        "is_renamed": false, "discarded": 0}}],
  "used": 0, "used_at": "2027-01-09T17:30:00Z",
  "kept": \{"aim": \{"file": "film.mkv", "movie_night": "2027-01-09T19:30:00Z"}, "roles": \{
    "film.mkv": \{"source": \{"limit": 10000000, "keeps_speed": false, "is_guess": false},
      "makes_way": false, "must_resume": false},
    "game.iso": \{"source": \{"limit": 10000000, "keeps_speed": false, "is_guess": false},
      "makes_way": true, "must_resume": true}}}}
  """

fn slower_line() -> Settings { Settings { ..plain_settings(), capacity: 9 * mb } }

fn expect_ann_to_need_bens_pause(shown: Str) {
  expect row(shown, "Ann").ends_with("8 MB/s running 19:23 19:23")
  expect row(shown, "Ben").ends_with("paused 21:23 ‖ 21:23")
  expect verdict(shown) == "On track: Ann's film.mkv is ready by 19:23."
  expect reminder(shown) == "Next: resume Ben's game.iso at 19:23"
  expect not panel(shown).contains("no pause")
    and panel(shown).ends_with(
      "Ready by 19:23, within the allowance, if you: ‖ pause Ben's game.iso until it's ready"
    )
}

fn free_evening() -> Settings {
  Settings {
    ..plain_settings(),
    free_hours: FreeHours { from: clock(18), until: clock(22) },
    movie_night: MovieNight { at: clock(20, 5) },
  }
}

fn Family.expect_ben_to_save_data(edit self) {
  expect panel(@press()).ends_with(
    "if you: $ run Ben's game.iso only in the free hours until 1 Feb 00:00, to save data"
  )
}

test "a download at its limit keeps a speed that's above an even share" {
  var family = watched_until("17:25", above_an_even_share, slower_line())
  expect row(family.press(), "Ann") == "Ann film.mkv 0% 5 MB/s at its limit 19:25 19:25"
  expect row(family.press(), "Ben") == "Ben game.iso 0% 4 MB/s full line 20:23 20:23"
  expect panel(family.press()).ends_with("Ready by 19:25, within the allowance, with no pauses.")
  expect panel(family.press("{down} {home}")).contains("Ready by 19:25, which is no sooner.")
}

test "a download at its limit can make way for another, and then has its speed back" {
  var family = watched_until("17:25", above_an_even_share, slower_line())
  shown = family.press(down)
  expect panel(shown).ends_with(
    "Ready by 19:17, within the allowance, if you: ‖ pause Ann's film.mkv until it's ready"
  )
  expect row(shown, "Ann").ends_with("19:25 ‖ 21:17")
}

test "on a line that runs right at its speed, a download at its limit keeps its time" {
  line = Settings { ..slower_line(), movie_night: MovieNight { at: clock(19, 37) } }
  var family = watched_until("17:30", above_an_even_share, line, used: 100 * gb)
  _ = family.press("k")
  bens = each(4_000_000, 4_300_000)
  for second in 0..40 {
    wander = if second % 4 < 2 { 50_000 } else { -50_000 }
    shown = family.write([("film.mkv", 5 * mb), ("game.iso", bens + wander)])
    expect verdict(shown) == "On track: Ann's film.mkv is ready by 19:30."
    expect family.state().outlook.forecast.stretches.all(each => each.speeds.sum() <= 9 * mb)
  }
}

test "the preview of starting a download has even shares" {
  stopped = Running { left: 9, speed: 0 }
  var family = watched_until("17:25", above_an_even_share + [stopped], slower_line())
  shown = family.press(down + down)

  // Each has 3 MB/s until Cat's is done, and then Ann's last 27 GB come at 4.5.
  expect row(shown, "Cat").ends_with("stopped 18:15") and row(shown, "Ann").ends_with("19:25 19:55")
}

test "a plan that starts a download gives it the time that its preview did" {
  var family =
    watched_until("17:25", above_an_even_share + [Running { left: 9, speed: 0 }], slower_line())
  expect row(family.press("{down}{down}k"), "Cat").ends_with("stopped 18:15 18:15")
  expect family.waiting() == ["Cat"]
}

test "beside a download that the plan starts, one above an even share has its preview's time" {
  var family =
    watched_until("17:25", above_an_even_share + [Running { left: 9, speed: 0 }], slower_line())
  expect row(family.press("{down}{down}k"), "Ann").ends_with("5 MB/s running 19:55 19:55")
  expect row(family.fetch([5, 3, 1], seconds: 20), "Ann").contains("at its limit")
}

test "a source that's measured to be slow keeps its speed beside one that's believed to be" {
  downloads = [Running { left: 45, speed: 6 }, Running { left: 72, speed: 8, limit: 8 }]
  var family = keeping(downloads, Settings { ..plain_settings(), capacity: 14 * mb })
  shown = family.fetch([7, 0], seconds: 20)
  expect row(shown, "Ann").ends_with("slow source 19:18 19:18")
  expect row(shown, "Ben").contains("paused 21:48") and panel(shown).ends_with("with no pauses.")
}

test "a source that's believed to be slow has its speed back from one that its pause sped up" {
  var family = keeping([Running { left: 54, speed: 6 }, Running { left: 36, speed: 4 }])
  shown = family.fetch([8, 0], seconds: 20)
  expect row(shown, "Ann").ends_with("running 19:23 19:23")
  expect row(shown, "Ben").contains("paused 21:53") and panel(shown).ends_with("until it's ready")
}

test "a speed that a pause made possible isn't promised without the pause" {
  limit: Int? = each(none, some(8))
  var family = keeping([Running { ..ann_and_ben[0], limit }, ann_and_ben[1]])
  expect_ann_to_need_bens_pause(family.fetch([8, 0], seconds: 20))
  expect_ann_to_need_bens_pause(family.press("k"))
  _ = family.reopen("09 17:40", [8, 0])
  expect_ann_to_need_bens_pause(family.fetch([8, 0], seconds: 5))
}

test "the verdict doesn't count on a pause's speed once the pause is over" {
  var family = keeping([ann_and_ben[0], Running { left: 252, speed: 5 }], free_evening(), 200 * gb)
  family.expect_ben_to_save_data()
  expect verdict(family.press()).starts_with("On track: Ann's film.mkv is ready by 20:00")
  shown = family.fetch([8, 0], seconds: 20)
  expect verdict(shown) == "Off track: Ann's film.mkv isn't ready until 20:12."
  expect chart(shown, "Ann") == "▇▄"
  expect panel(shown).contains(
    "Ready by 19:23, within the allowance, if you: ‖ pause Ben's game.iso until it's ready"
  )
  expect verdict(family.press("k")) == "On track: Ann's film.mkv is ready by 19:23."
}

test "with the plan forgotten, the speed that its pause made possible is a slow source's" {
  var family = keeping()
  _ = family.fetch([8, 0], seconds: 20)
  shown = family.press("x")
  expect row(shown, "Ann").ends_with("slow source 19:23 19:23")
  expect row(shown, "Ben").ends_with("stopped")
}

test "a download that was at its limit when the plan was kept goes on keeping its speed" {
  downloads = [Running { left: 33, speed: 0 }, Running { left: 252, speed: 0 }]
  var family = watched_until("17:29", downloads, free_evening(), used: 200 * gb)
  _ = family.press("e\t\t\t5.5 MB/s\r")
  anns: Write = ("film.mkv", 5_500_000)
  as_before = "5.5 MB/s at its limit 19:09 19:09"
  expect row(family.write([anns, ("game.iso", 4_400_000)], seconds: 60), "Ann").ends_with(as_before)
  _ = family.press("k")
  family.expect_ben_to_save_data()
  expect row(family.write([anns], seconds: 20), "Ann").ends_with(as_before)
  _ = family.press(each("", "k"))
  _ = family.reopen("09 17:31", [5, 0])
  expect row(family.write([anns], seconds: 5), "Ann").ends_with("at its limit 19:10 19:10")
}

test "one that the plan neither pauses nor is for keeps it too, while anyone is paused or waiting" {
  cat = Running { left: 36, speed: 4, limit: 4 }
  downloads = [Running { left: 18, speed: 3 }, Running { left: 252, speed: 3 }, cat]
  var family = keeping(downloads, free_evening(), used: 200 * gb)
  family.expect_ben_to_save_data()
  _ = family.fetch([6, 0, 4], seconds: 20)
  _ = family.reopen("09 17:31", [6, 0, 4])
  _ = family.fetch([6, 0, 4], seconds: 5)
  shown = family.press(each("", "k", "dy"))
  expect family.board().kept is not none and row(shown, "Cat").contains("at its limit")
}

test "a source that was slow when the plan was kept doesn't keep what the pause gained it" {
  var family = keeping(
    [Running { left: 18, speed: 3 }, Running { left: 252, speed: 7 }],
    free_evening(),
    used: 200 * gb,
  )

  family.expect_ben_to_save_data()
  expect row(family.press(), "Ann").contains("slow source 19:10")

  // It has 8 MB/s until 18:00, and then 5.
  expect row(family.fetch([8, 0], seconds: 20), "Ann").contains("running 18:12")
}

test "a tried pause can keep up a speed that a kept pause made possible" {
  var family = keeping([ann_and_ben[0], Running { left: 252, speed: 5 }], free_evening(), 200 * gb)
  _ = family.fetch([8, 0], seconds: 20)
  expect panel(family.press("{down} {home}")).contains("Ready by 19:23, 49 min sooner.")
}

test "a download that's waiting is believed to have at most the speed that a pause gave it" {
  var family = keeping()
  _ = family.fetch([8, 0], seconds: 20)
  _ = family.press("k")
  expect row(family.fetch([0, 0], seconds: 20), "Ann").ends_with("stopped 19:23 19:23")
  expect panel(family.press()).ends_with("‖ pause Ben's game.iso until it's ready")
}

test "a speed is the pause's doing even while the paused download is left out" {
  var family = keeping([Running { ..ann_and_ben[0], limit: 10 }, ann_and_ben[1]])
  _ = family.fetch([10, 0], seconds: 20)
  expect row(family.lose_sight_of_ben(each(false, true)), "Ann").contains("running 19:00")
}

test "a download is judged by its speed again once nobody is paused or waiting" {
  var family = keeping()
  _ = family.fetch([8, 0], seconds: 20)
  expect row(family.press("s\t\t\t\t\t{clear}22:00\rk"), "Ann").contains("running 20:30")
  expect row(family.fetch([7, 1], seconds: 14), "Ann").contains("running")
  expect row(family.fetch([7, 1], seconds: 1), "Ann").contains("slow source 19:39")
}

test "a plan that an earlier version saved still opens, and is followed" {
  var family = watched_until("17:30", ann_and_ben)
  saved = json.decode_saved<Board>(saved_with_a_plan)
  family.screen.app =
    App.new(saved, Zone.new_utc(), family.world.now, file => family.world.look(file))
  expect_ann_to_need_bens_pause(family.fetch([8, 0], seconds: 20))
}

test "a download that's running at a speed that a pause gave it says that it may not keep it" {
  var family = keeping(used: 100 * gb)
  shown = family.fetch([8, 0], seconds: 20)
  expect row(shown, "Ann").contains("running")
  expect panel(shown).contains("With nothing paused, it may not keep this speed.")
}

test "a download that's running through its pause says what's believed of its source" {
  var family = keeping(used: 100 * gb)
  _ = family.fetch([8, 2], seconds: 20)
  shown = family.press(down)
  expect row(shown, "Ben").contains("running")
  expect panel(shown).contains("Its source is believed to be as fast as when the plan was kept.")
}

test "a download that's running beside one that has yet to start says that it may slow down" {
  downloads = [Running { left: 18, speed: 0 }, Running { left: 72, speed: 8 }]
  var family = watched_until("17:30", downloads, used: 100 * gb)
  expect row(family.press("e\t{clear}new/film.mkv\r"), "Ann").contains("no file")
  shown = family.press("k{down}")
  expect row(shown, "Ben").contains("running")
  expect panel(shown).contains("It may not keep this speed beside one that has yet to start.")
}
