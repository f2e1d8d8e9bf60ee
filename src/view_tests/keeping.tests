// Keeping a plan: the times that follow it, and how its pauses and waits begin and end.
import ../board { Settings }
import ../calendar { MovieNight }
import ../helpers { clock }
import ../household { gb, mb }
import ./family { clear, down }
import ./screen_text { chart, panel, row, says, verdict }
import ./situations {
  Running, ann_and_ben, anns_is_done, keeping, saving_data, watched_until, with_free_hours,
}

fn sunday_night() -> Settings {
  Settings { ..with_free_hours(), movie_night: MovieNight { weekday: 7, at: clock(19, 30) } }
}

test "k keeps the plan on show, in place of any other, and x forgets it" {
  var family = keeping()
  first = family.board().kept
  expect first?.aim?.file == "film.mkv" and first?.roles.get("game.iso")?.makes_way == true

  // It stands whatever is selected or set.
  shown = family.press("{down}s\t\t\t\t\t{clear}22:00\r")
  expect family.board().kept == first and says(shown, "movie night at 19:30.")

  // Ben's needs no pauses now.
  expect says(family.press("k"), "movie night at 22:00.")
  expect family.board().kept?.aim?.file == "game.iso"
  expect not says(family.press("x"), "kept plan") and family.board().kept is none
}

test "with no plan on show, k changes nothing, and says why until the next key" {
  (keys, reason) = each(
    (" ", "Tried pauses can't be kept."),
    ("e\t\t{clear}900 GB\r", "since no pause gets it there in time."),
    ("s\t\t299 GB\r", "since none was found within the allowance."),
    ("e\t\t{clear}100 MB\r", "since this download is done."),
    ("e\t\t{clear}1 MB\r", "since the board can't tell when this download finishes."),
    ("dydy", "since nothing is listed."),
  )

  var family = keeping()
  _ = family.press(keys)
  before = family.board()
  expect says(family.press("k"), reason) and family.board() == before
  expect not says(family.press("p"), reason)
}

test "Finishes, the chart and the panel follow the kept plan, and previews start afresh" {
  var family = watched_until("17:30", ann_and_ben)
  expect row(family.press(), "Ann").ends_with("20:30 19:00")
  expect row(family.press(), "Ben").ends_with("21:00 ‖ 21:00")
  shown = family.press("k")
  expect row(shown, "Ann").ends_with("19:00 19:00") and row(shown, "Ben").ends_with("21:00 ‖ 21:00")
  expect says(shown, "The times follow the kept plan") and says(shown, "speeds with the kept plan")
  expect chart(shown, "Ann") == "█" and chart(shown, "Ben") == "█"
  expect panel(family.press(down))
    .contains("With the kept plan: waits until 19:00, then 10 MB/s until 21:00. Ready by 19:30")
}

test "a plan that starts a download beside a slow source is on track for the time it promised" {
  downloads = [Running { left: 100, speed: 0 }, Running { left: 200, speed: 8 }]
  var family = watched_until("17:30", downloads, sunday_night())
  shown = family.press("s\t\t295 GB\re\t{clear}new/film.mkv\r")
  expect row(shown, "Ann").contains("no file") and row(shown, "Ben").contains("slow source")
  expect panel(shown).contains("Ready by Sun 05:34, within the allowance")

  promise = "On track: Ann's film.mkv is ready by Sun 05:34"
  expect verdict(family.press("k")) == "{promise}, if Ben pauses now."
  for _ in 0..20 {
    expect verdict(family.fetch([0, 0], seconds: 1)).starts_with(promise)
  }

  _ = family.reopen("09 17:40", [0, 0])
  for _ in 0..5 {
    expect verdict(family.fetch([0, 0], seconds: 1)) == "{promise}."
  }
}

test "a plan that pauses all that fills the line still counts on what the line was seen to carry" {
  var family = watched_until("17:30", [Running { left: 180, speed: 9 }], sunday_night(), 200 * gb)
  expect panel(family.press()).contains("Ready by Sun 05:34")
  expect verdict(family.press("k")).starts_with("On track: Ann's film.mkv is ready by Sun 05:34")
  expect verdict(family.fetch([0], seconds: 20)).ends_with("ready by Sun 05:34.")
}

test "a plan with no second to spare is on track, though k comes after the look that made it" {
  var family = watched_until("18:00", [Running { left: 54, speed: 10 }])
  expect panel(family.press()).contains("Ready by 19:30")
  family.world.now += 1s
  expect verdict(family.press("k")) == "On track: Ann's film.mkv is ready by 19:30."
}

test "a plan doesn't hold the line to its old speed once a faster one is listed" {
  var family = watched_until("17:30", [Running { left: 180, speed: 9 }], sunday_night(), 200 * gb)
  _ = family.press("ks{clear}20 MB/s\r")
  expect family.state().outlook.line.capacity == 20 * mb
}

test "a paused download keeps its time while its speed falls, and isn't left out" {
  var family = keeping()
  for _ in 0..20 {
    shown = family.fetch([10, 0], seconds: 1)
    expect row(shown, "Ann").ends_with("19:00 19:00")
      and row(shown, "Ben").ends_with("21:00 ‖ 21:00")
    expect not shown.contains("slow source")
  }

  expect row(family.press(), "Ben") == "Ben game.iso 0% 0 B/s paused 21:00 ‖ 21:00"
  expect not says(family.press(), "no more of")
  expect row(family.press("x"), "Ben") == "Ben game.iso 0% 0 B/s stopped"
  expect row(family.reopen("09 17:31", [10, 0]), "Ben").contains("measuring")
  expect row(family.fetch([10, 0], seconds: 5), "Ben") == "Ben game.iso 0% 0 B/s stopped"
}

test "a download that's paused alone keeps its time too" {
  var family = keeping(
    [Running { left: 180, speed: 10 }],
    Settings { ..with_free_hours(), movie_night: MovieNight { weekday: 7, at: clock(19, 30) } },
    used: 200 * gb,
  )

  for _ in 0..20 {
    expect row(family.fetch([0], seconds: 1), "Ann").ends_with("Sun 05:00 $ Sun 05:00")
  }
}

test "a paused download's source is believed to be as slow as it was, also after reopening" {
  var family = keeping([Running { left: 63, speed: 8 }, Running { left: 18, speed: 2 }])
  for is_reopened in [false, true] {
    if is_reopened { _ = family.reopen("09 17:40", [10, 0]) }
    shown = family.fetch([10, 0], seconds: 20)
    expect row(shown, "Ann").contains("full line 19:15")
      and row(shown, "Ben").contains("paused 21:45")
  }

  // A listed limit still holds.
  expect row(family.press("{down}e\t\t\t1 MB/s\r"), "Ben").contains("paused Sun 00:15")
}

test "a pause for a download that's left out has no end in sight" {
  var family = keeping()
  _ = family.press("e\t\t{clear}1 MB\r")
  shown = family.fetch([10, 0], seconds: 20)
  expect row(shown, "Ann").ends_with("over size")
    and row(shown, "Ben").ends_with("paused not known")
}

test "when its pause ends, a download waits until it has run for 15 seconds" {
  var family = anns_is_done()
  for _ in 0..20 {
    expect row(family.fetch([0, 0], seconds: 1), "Ben").ends_with("stopped 21:01")
  }

  _ = family.reopen("09 19:20", [0, 0])
  expect row(family.fetch([0, 0], seconds: 5), "Ben").ends_with("stopped 21:21")

  // A false start isn't enough, though its speed lingers.
  _ = family.fetch([0, 10], seconds: 5)
  _ = family.fetch([0, 0], seconds: 20)
  _ = family.fetch([0, 10], seconds: 14)
  expect family.waiting() == ["Ben"]
  _ = family.fetch([0, 10], seconds: 1)
  expect family.board().kept is none
}

test "a download that writes in bursts can resume too" {
  var family = anns_is_done()
  gap = each(5, 20, 60)
  for _ in 0..4 {
    _ = family.fetch([0, 50], seconds: 1)
    _ = family.fetch([0, 0], seconds: gap - 1)
  }

  expect family.board().kept is none
}

test "a pause lasts until its download is really done" {
  var family = keeping()
  _ = family.fetch([10, 0], seconds: 20)
  match each("is late", "grows past its size", "is being filled") {
    "is late" => _ = family.reopen("09 20:00", [1, 0])
    "grows past its size" => {
      _ = family.press("e\t\t{clear}1 MB\r")
      expect row(family.reopen("09 17:31", [0, 0]), "Ben").contains("measuring")
      expect family.waiting() == []
      _ = family.fetch([10, 0], seconds: 5)
    }
    else => {
      family.world.sizes["film.mkv"] = family.world.listings[0].expected
      _ = family.fetch([0, 0], seconds: 1)
      family.world.write("film.mkv", 0)
    }
  }

  expect row(family.fetch([0, 0], seconds: 5), "Ben").contains("paused")
}

test "the plan's own download waits once it's stopped or has no file" {
  var family = keeping()
  _ = family.fetch([10, 0], seconds: 20)
  expect row(family.fetch([0, 0], seconds: 60), "Ann").ends_with("stopped 19:01 19:01")
  expect family.waiting() == ["Ann"]
  expect row(family.fetch([5, 0], seconds: 14), "Ann").contains("running 19:02")
  expect row(family.fetch([5, 0], seconds: 1), "Ann").contains("slow source 20:31")
  family.world.sizes = Map.of_pairs([("other", 0), ("game.iso", 100 * mb)])
  expect row(family.fetch([0, 0], seconds: 1), "Ann").contains("no file 19:02")
}

test "a pause that comes and goes while the board is closed leaves its download waiting" {
  var family = saving_data()
  _ = family.reopen("10 00:10", [10, 0])
  _ = family.fetch([0, 10], seconds: 20)
  expect family.waiting() == []
  _ = family.reopen("10 05:00", [0, 10])
  expect family.waiting() == []
  _ = family.reopen("11 00:10", [0, 0])
  expect family.waiting() == ["Ben"]
}

test "keeping another plan leaves those that it releases waiting" {
  var family = keeping()
  _ = family.fetch([10, 0], seconds: 20)
  shown = family.press("s\t\t\t\t\t{clear}22:00\rk")
  expect family.waiting() == ["Ben"] and row(shown, "Ben").contains("stopped 21:00")
  _ = family.fetch([5, 5], seconds: 15)
  expect family.waiting() == [] and family.board().kept is not none
}

test "dropping the plan's download, or giving it another file, ends the pauses" {
  var family = keeping(used: each(0, 200) * gb)
  _ = family.fetch([10, 0], seconds: 20)
  shown = family.press(each("dy", "e\t{clear}other.mkv\r"))
  expect family.waiting() == ["Ben"] and row(shown, "Ben").contains("stopped 19:31")
  expect family.board().aimed_at() is none
}

test "a download that's listed again, or given another file, has no pause" {
  var family = keeping()
  _ = family.press(down + each("dyaBen\tgame.iso\t72 GB\r", "e\t{clear}a\re\t{clear}game.iso\r"))
  expect row(family.fetch([10, 0], seconds: 20), "Ben").contains("stopped")
  expect family.board().role_of(1) is none and family.board().aimed_at() == 0

  // With nobody to wait for, the plan is over when its download is done.
  _ = family.reopen("09 19:10", [10, 0])
  expect family.board().kept is none
}
