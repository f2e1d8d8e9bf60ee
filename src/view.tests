// What the screen shows, and what each key does.
import json
import ./board { Listing, Settings }
import ./calendar { FreeHours, MovieNight }
import ./helpers { at, clock }
import ./household { Child, World, Write, gb, mb, plain_settings }
import ./view_tests/family { Family, clear, down, escape, home }
import ./view_tests/screen_text { chart, panel, reminder, row, says, verdict }
import ./view_tests/situations {
  GrowthRate, Rate, Running, ann_and_ben, anns_is_done, end_of_week, film, game, keeping, maps,
  ready_at_seven, saving_data, songs, watched_until, with_free_hours,
}

const above_an_even_share = [
  Running { left: 36, speed: 5, limit: 5 },
  Running { left: 60, speed: 4 },
]

fn slower_line() -> Settings { Settings { ..plain_settings(), capacity: 9 * mb } }

test "a download at its limit keeps a speed that's above an even share" {
  var family = watched_until("17:25", above_an_even_share, slower_line())
  expect row(family.press(), "Ann") == "Ann film.mkv 0% 5 MB/s at its limit 19:25 19:25"
  expect row(family.press(), "Ben") == "Ben game.iso 0% 4 MB/s full line 20:23 20:23"
  expect panel(family.press()).ends_with("Ready by 19:25, within the allowance, with no pauses.")
  expect panel(family.press("{down} {home}")).contains("Ready by 19:25, which is no sooner.")
}

test "a download at its limit can make way for another, and then has its speed back" {
  var family = watched_until("17:25", above_an_even_share, slower_line())
  shown = family.press(down)
  expect panel(shown).ends_with(
    "Ready by 19:17, within the allowance, if you: ‖ pause Ann's film.mkv until it's ready"
  )
  expect row(shown, "Ann").ends_with("19:25 ‖ 21:17")
}

test "the preview of starting a download has even shares" {
  stopped = Running { left: 9, speed: 0 }
  var family = watched_until("17:25", above_an_even_share + [stopped], slower_line())
  shown = family.press(down + down)

  // Each has 3 MB/s until Cat's is done, and then Ann's last 27 GB come at 4.5.
  expect row(shown, "Cat").ends_with("stopped 18:15") and row(shown, "Ann").ends_with("19:25 19:55")
}

test "k keeps the plan on show, in place of any other, and x forgets it" {
  var family = keeping()
  first = family.board().kept
  expect first?.aim?.file == "film.mkv" and first?.roles.get("game.iso")?.makes_way == true

  // It stands whatever is selected or set.
  shown = family.press("{down}s\t\t\t\t\t{clear}22:00\r")
  expect family.board().kept == first and says(shown, "movie night at 19:30.")

  // Ben's needs no pauses now.
  expect says(family.press("k"), "movie night at 22:00.")
  expect family.board().kept?.aim?.file == "game.iso"
  expect not says(family.press("x"), "kept plan") and family.board().kept is none
}

test "with no plan on show, k changes nothing, and says why until the next key" {
  (keys, reason) = each(
    (" ", "Tried pauses can't be kept."),
    ("e\t\t{clear}900 GB\r", "since no pause gets it there in time."),
    ("s\t\t299 GB\r", "since none was found within the allowance."),
    ("e\t\t{clear}100 MB\r", "since this download is done."),
    ("e\t\t{clear}1 MB\r", "since the board can't tell when this download finishes."),
    ("dydy", "since nothing is listed."),
  )

  var family = keeping()
  _ = family.press(keys)
  before = family.board()
  expect says(family.press("k"), reason) and family.board() == before
  expect not says(family.press("p"), reason)
}

test "Finishes, the chart and the panel follow the kept plan, and previews start afresh" {
  var family = watched_until("17:30", ann_and_ben)
  expect row(family.press(), "Ann").ends_with("20:30 19:00")
  expect row(family.press(), "Ben").ends_with("21:00 ‖ 21:00")
  shown = family.press("k")
  expect row(shown, "Ann").ends_with("19:00 19:00") and row(shown, "Ben").ends_with("21:00 ‖ 21:00")
  expect says(shown, "The times follow the kept plan") and says(shown, "speeds with the kept plan")
  expect chart(shown, "Ann") == "█" and chart(shown, "Ben") == "█"
  expect panel(family.press(down))
    .contains("With the kept plan: waits until 19:00, then 10 MB/s until 21:00. Ready by 19:30")
}

test "a paused download keeps its time while its speed falls, and isn't left out" {
  var family = keeping()
  for _ in 0..20 {
    shown = family.fetch([10, 0], seconds: 1)
    expect row(shown, "Ann").ends_with("19:00 19:00")
      and row(shown, "Ben").ends_with("21:00 ‖ 21:00")
    expect not shown.contains("slow source")
  }

  expect row(family.press(), "Ben") == "Ben game.iso 0% 0 B/s paused 21:00 ‖ 21:00"
  expect not says(family.press(), "no more of")
  expect row(family.press("x"), "Ben") == "Ben game.iso 0% 0 B/s stopped"
  expect row(family.reopen("09 17:31", [10, 0]), "Ben").contains("measuring")
  expect row(family.fetch([10, 0], seconds: 5), "Ben") == "Ben game.iso 0% 0 B/s stopped"
}

test "a download that's paused alone keeps its time too" {
  var family = keeping(
    [Running { left: 180, speed: 10 }],
    Settings { ..with_free_hours(), movie_night: MovieNight { weekday: 7, at: clock(19, 30) } },
    used: 200 * gb,
  )

  for _ in 0..20 {
    expect row(family.fetch([0], seconds: 1), "Ann").ends_with("Sun 05:00 $ Sun 05:00")
  }
}

test "a paused download's source is believed to be as slow as it was, also after reopening" {
  var family = keeping([Running { left: 63, speed: 8 }, Running { left: 18, speed: 2 }])
  for is_reopened in [false, true] {
    if is_reopened { _ = family.reopen("09 17:40", [10, 0]) }
    shown = family.fetch([10, 0], seconds: 20)
    expect row(shown, "Ann").contains("full line 19:15")
      and row(shown, "Ben").contains("paused 21:45")
  }

  // A listed limit still holds.
  expect row(family.press("{down}e\t\t\t1 MB/s\r"), "Ben").contains("paused Sun 00:15")
}

test "a source that's measured to be slow keeps its speed beside one that's believed to be" {
  downloads = [Running { left: 45, speed: 6 }, Running { left: 72, speed: 8, limit: 8 }]
  var family = keeping(downloads, Settings { ..plain_settings(), capacity: 14 * mb })
  shown = family.fetch([7, 0], seconds: 20)
  expect row(shown, "Ann").ends_with("slow source 19:18 19:18")
  expect row(shown, "Ben").contains("paused 21:48") and panel(shown).ends_with("with no pauses.")
}

test "a source that's believed to be slow has its speed back from one that its pause sped up" {
  var family = keeping([Running { left: 54, speed: 6 }, Running { left: 36, speed: 4 }])
  shown = family.fetch([8, 0], seconds: 20)
  expect row(shown, "Ann").ends_with("running 19:23 19:23")
  expect row(shown, "Ben").contains("paused 21:53") and panel(shown).ends_with("until it's ready")
}

test "a pause for a download that's left out has no end in sight" {
  var family = keeping()
  _ = family.press("e\t\t{clear}1 MB\r")
  shown = family.fetch([10, 0], seconds: 20)
  expect row(shown, "Ann").ends_with("over size")
    and row(shown, "Ben").ends_with("paused not known")
}

test "when its pause ends, a download waits until it has run for 15 seconds" {
  var family = anns_is_done()
  for _ in 0..20 {
    expect row(family.fetch([0, 0], seconds: 1), "Ben").ends_with("stopped 21:01")
  }

  _ = family.reopen("09 19:20", [0, 0])
  expect row(family.fetch([0, 0], seconds: 5), "Ben").ends_with("stopped 21:21")

  // A false start isn't enough, though its speed lingers.
  _ = family.fetch([0, 10], seconds: 5)
  _ = family.fetch([0, 0], seconds: 20)
  _ = family.fetch([0, 10], seconds: 14)
  expect family.waiting() == ["Ben"]
  _ = family.fetch([0, 10], seconds: 1)
  expect family.board().kept is none
}

test "a download that writes in bursts can resume too" {
  var family = anns_is_done()
  gap = each(5, 20, 60)
  for _ in 0..4 {
    _ = family.fetch([0, 50], seconds: 1)
    _ = family.fetch([0, 0], seconds: gap - 1)
  }

  expect family.board().kept is none
}

test "a pause lasts until its download is really done" {
  var family = keeping()
  _ = family.fetch([10, 0], seconds: 20)
  match each("is late", "grows past its size", "is being filled") {
    "is late" => _ = family.reopen("09 20:00", [1, 0])
    "grows past its size" => {
      _ = family.press("e\t\t{clear}1 MB\r")
      expect row(family.reopen("09 17:31", [0, 0]), "Ben").contains("measuring")
      expect family.waiting() == []
      _ = family.fetch([10, 0], seconds: 5)
    }
    else => {
      family.world.sizes["film.mkv"] = family.world.listings[0].expected
      _ = family.fetch([0, 0], seconds: 1)
      family.world.write("film.mkv", 0)
    }
  }

  expect row(family.fetch([0, 0], seconds: 5), "Ben").contains("paused")
}

test "the plan's own download waits once it's stopped or has no file" {
  var family = keeping()
  _ = family.fetch([10, 0], seconds: 20)
  expect row(family.fetch([0, 0], seconds: 60), "Ann").ends_with("stopped 19:01 19:01")
  expect family.waiting() == ["Ann"]
  expect row(family.fetch([5, 0], seconds: 14), "Ann").contains("running 19:02")
  expect row(family.fetch([5, 0], seconds: 1), "Ann").contains("slow source 20:31")
  family.world.sizes = Map.of_pairs([("other", 0), ("game.iso", 100 * mb)])
  expect row(family.fetch([0, 0], seconds: 1), "Ann").contains("no file 19:02")
}

test "a plan that starts a download gives it the time that its preview did" {
  var family =
    watched_until("17:25", above_an_even_share + [Running { left: 9, speed: 0 }], slower_line())
  expect row(family.press("{down}{down}k"), "Cat").ends_with("stopped 18:15 18:15")
  expect family.waiting() == ["Cat"]
}

test "keeping another plan leaves those that it releases waiting" {
  var family = keeping()
  _ = family.fetch([10, 0], seconds: 20)
  shown = family.press("s\t\t\t\t\t{clear}22:00\rk")
  expect family.waiting() == ["Ben"] and row(shown, "Ben").contains("stopped 21:00")
  _ = family.fetch([5, 5], seconds: 15)
  expect family.waiting() == [] and family.board().kept is not none
}

test "dropping the plan's download, or giving it another file, ends the pauses" {
  var family = keeping(used: each(0, 200) * gb)
  _ = family.fetch([10, 0], seconds: 20)
  shown = family.press(each("dy", "e\t{clear}other.mkv\r"))
  expect family.waiting() == ["Ben"] and row(shown, "Ben").contains("stopped 19:31")
  expect family.board().aimed_at() is none
}

test "a download that's listed again, or given another file, has no pause" {
  var family = keeping()
  _ = family.press(down + each("dyaBen\tgame.iso\t72 GB\r", "e\t{clear}a\re\t{clear}game.iso\r"))
  expect row(family.fetch([10, 0], seconds: 20), "Ben").contains("stopped")
  expect family.board().role_of(1) is none and family.board().aimed_at() == 0

  // With nobody to wait for, the plan is over when its download is done.
  _ = family.reopen("09 19:10", [10, 0])
  expect family.board().kept is none
}

test "a pause that comes and goes while the board is closed leaves its download waiting" {
  var family = saving_data()
  _ = family.reopen("10 00:10", [10, 0])
  _ = family.fetch([0, 10], seconds: 20)
  expect family.waiting() == []
  _ = family.reopen("10 05:00", [0, 10])
  expect family.waiting() == []
  _ = family.reopen("11 00:10", [0, 0])
  expect family.waiting() == ["Ben"]
}

test "the board says when to pause and when to resume, whatever is selected" {
  var family = keeping()
  expect reminder(family.press(each("", down, " "))) == "Pause Ben's game.iso now"
  expect reminder(family.fetch([10, 0], seconds: 20)) == "Next: resume Ben's game.iso at 19:00"
  expect reminder(family.reopen("09 18:00", [10, 0])) == ""
  expect reminder(family.fetch([10, 0], seconds: 5)) == "Next: resume Ben's game.iso at 19:00"
  _ = family.reopen("09 18:59", [10, 0])
  expect reminder(family.fetch([10, 0], seconds: 60)) == "Resume Ben's game.iso now"
  _ = family.reopen("09 19:20", [0, 0])
  expect reminder(family.fetch([0, 0], seconds: 5)) == "Resume Ben's game.iso now"
  expect reminder(family.fetch([0, 10], seconds: 5)) == ""
  expect not says(family.fetch([0, 10], seconds: 15), "kept plan")
}

test "a download that saves data is reminded at each end of the free hours" {
  var family = saving_data()
  var shown = family.fetch([10, 0], seconds: 20)
  expect row(shown, "Ann").contains("full line 19:00")
    and row(shown, "Ben").contains("paused Mon 01:00")
  expect shown.contains("renews 1 Feb")

  _ = family.reopen("09 23:59", [10, 0])
  shown = family.fetch([0, 0], seconds: 59)
  expect row(shown, "Ann").ends_with("done") and row(shown, "Ben").ends_with("paused Mon 01:00")
  expect reminder(shown) == "Next: resume Ben's game.iso at Sun 00:00"
  expect reminder(family.fetch([0, 0], seconds: 1)) == "Resume Ben's game.iso now"
  expect reminder(family.fetch([0, 10], seconds: 20)) == "Next: pause Ben's game.iso at 06:00"

  _ = family.reopen("10 05:59", [0, 10])
  expect reminder(family.fetch([0, 10], seconds: 120)) == "Pause Ben's game.iso now"

  // The second night is enough.
  _ = family.reopen("11 00:00", [0, 0])
  shown = family.fetch([0, 10], seconds: 20)
  expect reminder(shown) == "" and says(shown, "for movie night at 9 Jan 19:30.")
  expect not says(family.reopen("11 02:00", [0, 10]), "kept plan")
}

test "a pause and a wait can be due together" {
  var family = keeping()
  expect reminder(family.fetch([0, 10], seconds: 20))
    == "Pause Ben's game.iso now; Resume Ann's film.mkv now"
}

test "a pause for a download with no finishing time has no time to resume" {
  var family = keeping()
  _ = family.press("e\t\t{clear}1 MB\r")
  expect reminder(family.fetch([10, 0], seconds: 20))
    == "Next: resume Ben's game.iso once Ann's film.mkv is done"
}

test "after x there's no reminder, and after the plan's download is dropped there's one to resume" {
  var forgotten = keeping(), dropped = keeping()
  _ = forgotten.fetch([10, 0], seconds: 20)
  _ = dropped.fetch([10, 0], seconds: 20)
  expect reminder(forgotten.press("x")) == ""
  expect reminder(dropped.press("dy")) == "Resume Ben's game.iso now"
}

test "a download that can't be looked at or measured gets no reminder, and is left out" {
  var family = keeping()
  _ = family.fetch([10, 0], seconds: 20)

  // It's paused, or else waiting.
  _ = family.press(each("", "s\t\t\t\t\t{clear}22:00\rk"))
  is_unreadable = each(false, true)
  shown = family.lose_sight_of_ben(is_unreadable)
  expect row(shown, "Ben").ends_with(if is_unreadable { "can't look" } else { "can't measure" })
  expect reminder(shown) == "" and panel(shown).contains("no more of Ben's game.iso")
}

test "a plan that's followed is on track, also after a kill" {
  var family = keeping()
  expect verdict(family.press()) == "On track: Ann's film.mkv is ready by 19:00, if Ben pauses now."
  expect verdict(family.fetch([10, 0], seconds: 20)) == ready_at_seven
  _ = family.reopen("09 18:00", [10, 0])
  shown = family.fetch([10, 0], seconds: 5)
  expect verdict(shown) == ready_at_seven and row(shown, "Ben").contains("paused 21:00")
  expect verdict(family.press(each("x", "dy"))) == ""
}

test "a plan that's ignored goes off track" {
  var family = keeping()
  _ = family.reopen("09 17:59", [5, 5])
  expect verdict(family.fetch([5, 5], seconds: 60))
    == "On track: Ann's film.mkv is ready by 19:15, if Ben pauses now."

  // Another second at half speed makes it late.
  _ = family.reopen("09 18:29", [5, 5])
  expect verdict(family.fetch([5, 5], seconds: 60)).starts_with("On track")
  expect verdict(family.fetch([5, 5], seconds: 1)).starts_with("Off track")

  _ = family.reopen("09 18:39", [5, 5])
  expect verdict(family.fetch([5, 5], seconds: 60))
    == "Off track: Ann's film.mkv isn't ready until 19:35."
  expect family.board().used == 42 * gb
  expect verdict(family.press("s\t\t250 GB\r"))
    == "Off track: Ann's film.mkv isn't ready until 19:35, and the allowance runs out at 20:04."
}

test "a source that slows down puts the plan off track" {
  var family = keeping()
  (speed, status, anns, bens) =
    each((6, "running", "20:00", "22:00"), (4, "slow source", "21:15", "23:15"))
  shown = family.fetch([speed, 0], seconds: 20)
  expect row(shown, "Ann").ends_with("{status} {anns}")
    and row(shown, "Ben").ends_with("paused {bens}")
  expect verdict(shown) == "Off track: Ann's film.mkv isn't ready until {anns}."
  expect panel(shown).contains("No pause gets it there in time.")
  before = family.board()
  expect says(family.press("k"), "no plan to keep") and family.board() == before
}

test "corrected usage puts the plan off track, and a new one gets it back" {
  var family = keeping(used: 150 * gb)
  _ = family.fetch([10, 0], seconds: 20)
  var shown = family.press("s\t\t200 GB\r")
  expect verdict(shown)
    == "Off track: the allowance runs out at 20:17, though Ann's film.mkv is ready by 19:00."
  expect panel(shown).contains("$ pause Ben's game.iso until 1 Feb 00:00")
  shown = family.press("k")
  expect verdict(shown) == ready_at_seven and row(shown, "Ben").contains("paused 1 Feb 02:00")
  expect reminder(shown) == "Next: resume Ben's game.iso at 1 Feb 00:00"
}

test "a download that was done while the board was closed is judged by its last write" {
  var prompt = keeping(), late = keeping()
  expect verdict(prompt.reopen("10 12:00", [10, 0]))
    == "On track: Ann's film.mkv was done at 9 Jan 19:00."
  expect verdict(prompt.reopen("10 13:00", [0, 0]))
    == "On track: Ann's film.mkv was done at 9 Jan 19:00."
  expect verdict(late.reopen("09 21:00", [5, 0]))
    == "Off track: Ann's film.mkv wasn't done until 20:30."
}

test "the plan goes by its own movie night" {
  var family = keeping()
  _ = family.reopen("09 19:31", [5, 0])
  expect verdict(family.fetch([10, 0], seconds: 5)).starts_with("Off track")
  expect verdict(family.press("s\t\t\t\t\t{clear}23:00\r")).starts_with("Off track")
}

test "a plan whose download can't be forecast is off track" {
  var family = keeping()
  is_unreadable = each(false, true)
  _ = family.press("{down}k")
  expect verdict(family.lose_sight_of_ben(is_unreadable))
    == "Off track: Ben's game.iso has no finishing time."

  var past_size = keeping()
  expect verdict(past_size.press("e\t\t{clear}1 MB\r"))
    == "Off track: Ann's film.mkv has no finishing time."
}

test "the verdict names the downloads that are left out" {
  var family = keeping(ann_and_ben + [Running { left: 9, speed: 0 }])
  expect verdict(family.fetch([10, 0, 0], seconds: 20))
    == ready_at_seven + " That's if no more of Cat's songs.zip is fetched."
}

test "an allowance that's used up hasn't lasted, unless the plan was kept with none left" {
  var family = saving_data()
  _ = family.reopen("10 00:10", [10, 0])
  _ = family.fetch([0, 10], seconds: 20)
  expect verdict(family.press("s\t\t300 GB\r"))
    .starts_with("Off track: the allowance is used up, though")

  line = Settings { ..with_free_hours(), movie_night: MovieNight { weekday: 7, at: clock(19, 30) } }
  var beyond = keeping([Running { left: 18, speed: 1 }], line, used: 300 * gb)
  expect verdict(beyond.press())
    == "On track: Ann's film.mkv is ready by Sun 05:00, if Ann pauses now."

  // Nothing keeps a new download to the free hours.
  beyond.world.sizes["maps.bin"] = 0
  expect verdict(beyond.press("aDad\tmaps.bin\t1 GB\r"))
    .starts_with("Off track: the allowance is used up")
}

fn expect_ann_to_need_bens_pause(shown: Str) {
  expect row(shown, "Ann").ends_with("8 MB/s running 19:23 19:23")
  expect row(shown, "Ben").ends_with("paused 21:23 ‖ 21:23")
  expect verdict(shown) == "On track: Ann's film.mkv is ready by 19:23."
  expect reminder(shown) == "Next: resume Ben's game.iso at 19:23"
  expect not panel(shown).contains("no pause")
    and panel(shown).ends_with(
      "Ready by 19:23, within the allowance, if you: ‖ pause Ben's game.iso until it's ready"
    )
}

test "a speed that a pause made possible isn't promised without the pause" {
  limit: Int? = each(none, some(8))
  var family = keeping([Running { ..ann_and_ben[0], limit }, ann_and_ben[1]])
  expect_ann_to_need_bens_pause(family.fetch([8, 0], seconds: 20))
  expect_ann_to_need_bens_pause(family.press("k"))
  _ = family.reopen("09 17:40", [8, 0])
  expect_ann_to_need_bens_pause(family.fetch([8, 0], seconds: 5))
}

fn free_evening() -> Settings {
  Settings {
    ..plain_settings(),
    free_hours: FreeHours { from: clock(18), until: clock(22) },
    movie_night: MovieNight { at: clock(20, 5) },
  }
}

fn Family.expect_ben_to_save_data(edit self) {
  expect panel(@press()).ends_with(
    "if you: $ run Ben's game.iso only in the free hours until 1 Feb 00:00, to save data"
  )
}

test "the verdict doesn't count on a pause's speed once the pause is over" {
  var family = keeping([ann_and_ben[0], Running { left: 252, speed: 5 }], free_evening(), 200 * gb)
  family.expect_ben_to_save_data()
  expect verdict(family.press()).starts_with("On track: Ann's film.mkv is ready by 20:00")
  shown = family.fetch([8, 0], seconds: 20)
  expect verdict(shown) == "Off track: Ann's film.mkv isn't ready until 20:12."
  expect chart(shown, "Ann") == "▇▄"
  expect panel(shown).contains(
    "Ready by 19:23, within the allowance, if you: ‖ pause Ben's game.iso until it's ready"
  )
  expect verdict(family.press("k")) == "On track: Ann's film.mkv is ready by 19:23."
}

test "with the plan forgotten, the speed that its pause made possible is a slow source's" {
  var family = keeping()
  _ = family.fetch([8, 0], seconds: 20)
  shown = family.press("x")
  expect row(shown, "Ann").ends_with("slow source 19:23 19:23")
  expect row(shown, "Ben").ends_with("stopped")
}

test "a download that was at its limit when the plan was kept goes on keeping its speed" {
  downloads = [Running { left: 33, speed: 0 }, Running { left: 252, speed: 0 }]
  var family = watched_until("17:29", downloads, free_evening(), used: 200 * gb)
  _ = family.press("e\t\t\t5.5 MB/s\r")
  anns: Write = ("film.mkv", 5_500_000)
  as_before = "5.5 MB/s at its limit 19:09 19:09"
  expect row(family.write([anns, ("game.iso", 4_400_000)], seconds: 60), "Ann").ends_with(as_before)
  _ = family.press("k")
  family.expect_ben_to_save_data()
  expect row(family.write([anns], seconds: 20), "Ann").ends_with(as_before)
  _ = family.press(each("", "k"))
  _ = family.reopen("09 17:31", [5, 0])
  expect row(family.write([anns], seconds: 5), "Ann").ends_with("at its limit 19:10 19:10")
}

test "one that the plan neither pauses nor is for keeps it too, while anyone is paused or waiting" {
  cat = Running { left: 36, speed: 4, limit: 4 }
  downloads = [Running { left: 18, speed: 3 }, Running { left: 252, speed: 3 }, cat]
  var family = keeping(downloads, free_evening(), used: 200 * gb)
  family.expect_ben_to_save_data()
  _ = family.fetch([6, 0, 4], seconds: 20)
  _ = family.reopen("09 17:31", [6, 0, 4])
  _ = family.fetch([6, 0, 4], seconds: 5)
  shown = family.press(each("", "k", "dy"))
  expect family.board().kept is not none and row(shown, "Cat").contains("at its limit")
}

test "a source that was slow when the plan was kept doesn't keep what the pause gained it" {
  var family = keeping(
    [Running { left: 18, speed: 3 }, Running { left: 252, speed: 7 }],
    free_evening(),
    used: 200 * gb,
  )

  family.expect_ben_to_save_data()
  expect row(family.press(), "Ann").contains("slow source 19:10")

  // It has 8 MB/s until 18:00, and then 5.
  expect row(family.fetch([8, 0], seconds: 20), "Ann").contains("running 18:12")
}

test "a tried pause can keep up a speed that a kept pause made possible" {
  var family = keeping([ann_and_ben[0], Running { left: 252, speed: 5 }], free_evening(), 200 * gb)
  _ = family.fetch([8, 0], seconds: 20)
  expect panel(family.press("{down} {home}")).contains("Ready by 19:23, 49 min sooner.")
}

test "a download that's waiting is believed to have at most the speed that a pause gave it" {
  var family = keeping()
  _ = family.fetch([8, 0], seconds: 20)
  _ = family.press("k")
  expect row(family.fetch([0, 0], seconds: 20), "Ann").ends_with("stopped 19:23 19:23")
  expect panel(family.press()).ends_with("‖ pause Ben's game.iso until it's ready")
}

test "a speed is the pause's doing even while the paused download is left out" {
  var family = keeping([Running { ..ann_and_ben[0], limit: 10 }, ann_and_ben[1]])
  _ = family.fetch([10, 0], seconds: 20)
  expect row(family.lose_sight_of_ben(each(false, true)), "Ann").contains("running 19:00")
}

test "a download is judged by its speed again once nobody is paused or waiting" {
  var family = keeping()
  _ = family.fetch([8, 0], seconds: 20)
  expect row(family.press("s\t\t\t\t\t{clear}22:00\rk"), "Ann").contains("running 20:30")
  expect row(family.fetch([7, 1], seconds: 14), "Ann").contains("running")
  expect row(family.fetch([7, 1], seconds: 1), "Ann").contains("slow source 19:39")
}

const saved_with_a_plan = """
  \{"settings": \{"capacity": 10000000, "allowance": 300000000000, "renewal_day": 1,
    "movie_night": \{"at": "19:30:00"}},
  "downloads": [
    \{"listing": \{"owner": "Ann", "file": "film.mkv", "expected": 54100000000},
      "progress": \{"looked_at": "2027-01-09T17:30:00Z", "is_missing": false,
        "last_seen": \{"size": 100000000, "inode": 0, "is_partial": false},
        "is_renamed": false, "discarded": 0}},
    \{"listing": \{"owner": "Ben", "file": "game.iso", "expected": 72100000000},
      "progress": \{"looked_at": "2027-01-09T17:30:00Z", "is_missing": false,
        "last_seen": \{"size": 100000000, "inode": 1, "is_partial": false},
        "is_renamed": false, "discarded": 0}}],
  "used": 0, "used_at": "2027-01-09T17:30:00Z",
  "kept": \{"aim": \{"file": "film.mkv", "movie_night": "2027-01-09T19:30:00Z"}, "roles": \{
    "film.mkv": \{"source": \{"limit": 10000000, "keeps_speed": false, "is_guess": false},
      "makes_way": false, "must_resume": false},
    "game.iso": \{"source": \{"limit": 10000000, "keeps_speed": false, "is_guess": false},
      "makes_way": true, "must_resume": true}}}}
  """

test "a plan that an earlier version saved still opens, and is followed" {
  var family = watched_until("17:30", ann_and_ben)
  saved = json.decode_saved<Board>(saved_with_a_plan)
  family.screen.app =
    App.new(saved, Zone.new_utc(), family.world.now, file => family.world.look(file))
  expect_ann_to_need_bens_pause(family.fetch([8, 0], seconds: 20))
}

test "a download that's done doesn't depend on a reminder to resume" {
  var family = anns_is_done()
  shown = family.press()
  expect reminder(shown) == "Resume Ben's game.iso now"
  expect verdict(shown) == "On track: Ann's film.mkv was done at 19:00."
}

test "once the plan's download is done, only the allowance depends on a reminder to pause" {
  var family = saving_data()
  _ = family.reopen("09 19:01", [10, 0])
  shown = family.fetch([0, 10], seconds: 20)
  expect reminder(shown) == "Pause Ben's game.iso now"
  expect verdict(shown)
    == "On track: Ann's film.mkv was done at 19:00, and the allowance lasts if Ben pauses now."
}

test "whichever reminders are due, a verdict depends on just those that can still change it" {
  // Ben's saves data. Cat's does too if it's large, and otherwise only makes way.
  cat = Running { left: each(30, 252), speed: 3 }
  downloads = [Running { left: 54, speed: 3 }, Running { left: 252, speed: 3 }, cat]
  var family = keeping(downloads, with_free_hours(), used: 200 * gb)
  has_allowance = each(true, false)
  if not has_allowance { _ = family.press("s\t{clear}\r") }
  (time, is_done) = each(("09 18:00", false), ("09 19:01", true), ("10 00:10", true))
  _ = family.reopen(time, [10, 0, 0])
  shown = family.fetch([0, each(0, 5), each(0, 5)], seconds: 5)

  pausing = ["Ben", "Cat"].filter(owner => row(shown, "Pause ").contains(owner))
  condition = match pausing {
    [] if not is_done => ", if Ann resumes now"
    _ if not is_done => ", if the reminders are followed now"
    [only] if has_allowance => ", and the allowance lasts if {only} pauses now"
    [_, _] if has_allowance =>
      ", and the allowance lasts if the reminders to pause are followed now"
    else => ""
  }

  expect verdict(shown)
    .starts_with("On track: Ann's film.mkv {if is_done { "was done" } else { "is" }}")

  // The plan counts on the 9 MB/s that filled the line, unless more is measured.
  ready = if is_done { "19:00" } else if pausing.size == 2 { "19:01" } else { "19:07" }
  expect verdict(shown).ends_with("{ready}{condition}.")
}

fn Family.selected_file(self) -> Text { @files()[@state().selected] }

test "c clears the downloads that are done, and the others carry on" {
  var family = end_of_week()
  expect family.press(down).contains("c clear done")
  shown = family.press("c")
  expect family.files() == ["game.iso", "film.mkv"] and family.selected_file() == "game.iso"
  expect row(shown, "Ben").starts_with("Ben game.iso 0% 5 MB/s full line 19:00")
  expect row(shown, "Ann").starts_with("Ann film.mkv 0% 5 MB/s full line 18:30")
  expect family.board().used == 100 * gb and not says(shown, "c clear done")
}

test "a selection that's cleared moves to the next download that's left, or to the last" {
  (listed, index, file) = each(
    ([maps, game, songs, film], 2, "film.mkv"),
    ([maps, game, songs, film], 0, "game.iso"),
    ([maps, game, film, songs], 3, "film.mkv"),
  )

  var family = end_of_week(listed)
  shown = family.press(down.repeat(index) + "c")
  expect family.selected_file() == file and shown.contains("{file}, for movie night")
}

test "c can clear the only row" {
  var family = end_of_week([songs])
  shown = family.press("c")
  expect shown.contains("Cleared Cat's songs.zip.")
    and shown.contains("Nothing is listed yet. Press a to add a download.")
}

test "the board says what was cleared until the next key" {
  var family = end_of_week()
  family.session.resize((each(40, 80), 24))
  expect family.press("{down}c").contains("Cleared 2 downloads.")
  for _ in 0..5 {
    family.session.advance(1s)
    expect family.fetch([0, 5, 0, 5], seconds: 1).contains("Cleared 2 downloads.")
  }

  expect not family.press(each(down, "c", "z", "a")).contains("Cleared")
}

test "what was cleared takes the place of a refusal to keep a plan" {
  var family = end_of_week([songs])
  expect says(family.press("k"), "no plan to keep")
  shown = family.press("c")
  expect says(shown, "Cleared") and not says(shown, "no plan to keep")
}

test "c leaves every download that doesn't say it's done, however complete it is" {
  rows = [
    ("nearly.bin", some(990), "99% 0 B/s stopped"),
    ("absent.bin", none, "no file"),
    ("big.bin", some(1_000), "over size"),
    ("full.bin", some(1_000), "can't measure"),
    ("locked.bin", some(1_000), "100% can't look"),
  ]

  var family = end_of_week([])
  for (file, size, _) in rows {
    if size is some(megabytes) { family.world.sizes[file] = megabytes * mb }
    _ = family.press("aDad\t{file}\t1 GB\r")
  }

  // One file grows past its size, and another is written without growing.
  family.world.unreadable["locked.bin"] = "it's busy"
  before = family.write([("big.bin", 1 * mb), ("full.bin", 0)], seconds: 5)
  for (file, _, status) in rows { expect row(before, "Dad    {file}").contains(status) }
  board = family.board()
  expect not says(before, "c clear done")
  expect family.press("c") == before and family.board() == board

  family.world.sizes["songs.zip"] = 1 * gb
  _ = family.press("aCat\tsongs.zip\t1 GB\r")
  expect row(family.press("c"), "Cat") == "" and family.board() == board
}

test "a pause that's being tried outlasts c" {
  var family = end_of_week()
  expect row(family.press("{down} "), "Ann    film.mkv").ends_with("18:30 18:00")
  shown = family.press("c")
  expect row(shown, "Ben").ends_with("‖ paused") and row(shown, "Ann").ends_with("18:30 18:00")
}

test "a cleared file can be listed again, and nothing is counted twice" {
  var family = end_of_week()
  _ = family.press("{down}c")
  _ = family.reopen("09 17:31", [0, 0, 0, 0])
  expect family.files() == ["game.iso", "film.mkv"]
  _ = family.press("aCat\tsongs.zip\t1 GB\r")
  expect row(family.fetch([0, 0, 0, 0], seconds: 5), "Cat") == "Cat songs.zip 100% done"
  expect family.board().used == 100 * gb
}

test "in a form, c is an ordinary letter" {
  var family = end_of_week()
  expect says(family.press("acc"), "Whose cc ")
  _ = family.press(escape)
  expect family.files() == ["maps.zip", "game.iso", "songs.zip", "film.mkv"]
}

test "clearing another download leaves the kept plan as it was" {
  listed = [
    songs,
    Listing { ..film, expected: 54_100 * mb },
    Listing { ..game, expected: 72_100 * mb },
  ]

  var family = end_of_week(listed)
  _ = family.press("{down}k")
  _ = family.fetch([0, 10, 0], seconds: 20)
  kept = family.board().kept
  shown = family.press("c")
  expect family.files() == ["film.mkv", "game.iso"] and family.board().kept == kept
  expect verdict(shown) == ready_at_seven and row(shown, "Ben").contains("paused 21:00")
}

test "clearing the plan's own download ends the verdict, and nobody's wait" {
  var family = anns_is_done()
  shown = family.press("c")
  expect family.files() == ["game.iso"] and verdict(shown) == ""
  expect reminder(shown) == "Resume Ben's game.iso now"
  _ = family.fetch([0, 10], seconds: 16)
  expect family.board().kept is none
}

test "a pause that saves data stands after the plan's own download is cleared" {
  var family = saving_data()
  _ = family.reopen("09 19:01", [10, 0])
  _ = family.fetch([0, 0], seconds: 5)
  _ = family.press("c")
  expect family.files() == ["game.iso"]
  if each(false, true) {
    _ = family.reopen("09 19:02", [0, 0])
    _ = family.fetch([0, 0], seconds: 5)
  }

  shown = family.press()
  expect row(shown, "Ben").contains("paused Mon 01:00") and shown.contains("renews 1 Feb")
  expect reminder(shown) == "Next: resume Ben's game.iso at Sun 00:00"
  expect reminder(family.fetch([0, 10], seconds: 5)) == "Pause Ben's game.iso now"

  // Listing the file again doesn't put it back in the plan.
  relisted = family.press("aAnn\tfilm.mkv\t90 GB\r")
  expect family.board().role_of(1) is none and verdict(relisted) == ""
}

test "c leaves the plan's own download while a pause still waits for it to be really done" {
  var family = keeping()
  _ = family.press("e\t\t{clear}1 MB\r")
  shown = family.reopen("09 17:31", [0, 0])
  expect row(shown, "Ann").ends_with("measuring") and not says(shown, "c clear done")
  expect family.press("c") == shown

  is_growing = each(true, false)
  _ = family.fetch([if is_growing { 10 } else { 0 }, 0], seconds: 3)
  later = family.press("c")
  expect family.files().has("film.mkv") == is_growing
  expect row(later, "Ben").contains(if is_growing { "paused" } else { "stopped" })
}

test "a cleared download has no pause when it's listed again" {
  var family = keeping()
  family.world.sizes["game.iso"] = family.world.listings[1].expected
  _ = family.fetch([0, 0], seconds: 1)
  _ = family.press("caBen\tgame.iso\t90 GB\r")
  expect family.board().role_of(1) is none and family.board().aimed_at() == 0
}

// Each download that doesn't say "done", with its speed, status and finishing time.
fn unfinished_rows(shown: Str) -> List<Text> {
  lines = shown.lines()
  header = lines.find_where(line => line.starts_with("Who ")) else return []
  before_preview = lines[header].cut_text("  Preview").0.size
  rows = lines[header + 1..].first_items(3).filter(line => line.contains("% "))
  rows
    .filter(line => not line.contains(" done"))
    .map(line => line.first_bytes(before_preview).trim_end())
}

test "whatever plan is kept, c changes nothing for the downloads that stay" (
  speeds: [Rate; 3],
  is_done: [Bool; 3],
  chosen: Child,
  selected: Child,
  is_short_of_data: Bool,
) {
  downloads = [
    Running { left: 18, speed: 3 },
    Running { left: 54, speed: 3 },
    Running { left: 90, speed: 3 },
  ]

  used = if is_short_of_data { 200 * gb } else { 0 }
  var family = watched_until("16:30", downloads, with_free_hours(), used)
  _ = family.press(down.repeat(chosen) + "k" + home + down.repeat(selected))
  for i, listing in copy family.world.listings {
    if is_done[i] { family.world.sizes[listing.file] = listing.expected }
  }

  before = family.fetch(List.filled_by(3, i => if is_done[i] { 0 } else { speeds[i] }), seconds: 20)
  files = family.files()
  usage = family.board().used
  after = family.press("c")

  staying = [0, 1, 2].filter(i => not is_done[i])
  expect family.files() == staying.map(i => files[i]) and family.board().used == usage
  expect unfinished_rows(before).size == staying.size
  expect unfinished_rows(after) == unfinished_rows(before) and reminder(after) == reminder(before)
  if (staying.first_where(i => i >= selected) else staying.last()) is some(next) {
    expect family.selected_file() == files[next]
  }
}

test "a plan's download that was done past its size keeps its time while it's measured again" {
  var family = anns_is_done()
  _ = family.press("e\t\t{clear}50 GB\r")
  done = verdict(family.fetch([0, 0], seconds: 20))
  expect row(family.reopen("09 20:00", [0, 0]), "Ann").ends_with("measuring")
  for _ in 0..5 { expect verdict(family.fetch([0, 0], seconds: 1)) == done }
  expect done == "On track: Ann's film.mkv was done at 19:00."
}

// The line's gauge, and Ann's and Ben's rows.
fn line_and_rows(shown: Str) -> List<Text> {
  ["Line", "Ann", "Ben"].map(start => row(shown, start))
}

test "clearing or dropping a download that has just finished doesn't make the others slow" {
  listed = [film, game, Listing { ..songs, expected: 66 * mb }]
  world = World.of(at("2027-01-09 17:30"), plain_settings(), listed)
  var family = Family.new(world, world.open())
  _ = family.write(listed.map(listing => (listing.file, 3_300_000)), seconds: 20)
  halves: List<Write> = [("film.mkv", 4_950_000), ("game.iso", 4_950_000)]
  _ = family.write(halves, seconds: 2)

  var still_listed = Family.new(family.world, family.state())
  expect row(family.press(each("c", "{down}{down}dy{home}")), "Cat") == ""
  for _ in 0..20 {
    shown = family.write(halves)
    expect line_and_rows(shown) == line_and_rows(still_listed.write(halves))
    expect shown.contains("9.9 MB/s of 10 MB/s") and not shown.contains("slow source")
  }
}

type Removal = cleared | dropped | given_another_file
type Moments = Int where 0 <= it <= 16

test "however soon a done download leaves the list, the line and the others are as if it hadn't" (
  before: [GrowthRate; 3],
  after: [Rate; 2],
  seconds_done: Moments,
  removal: Removal,
) {
  downloads = List.filled_by(3, i => Running { left: [18, 36, 0][i], speed: before[i] })
  var family = watched_until("17:30", downloads), still_listed = watched_until("17:30", downloads)
  speeds = [after[0], after[1], 0]
  for second in 0..=17 {
    if second == seconds_done {
      _ = family.press(match removal {
        :cleared => "c"
        :dropped => "{down}{down}dy{home}"
        :given_another_file => "{down}{down}e\t{clear}later.zip\r{home}"
      })
    }

    (state, usual) = (family.state().outlook, still_listed.state().outlook)
    expect state.diagnosis.traffic == usual.diagnosis.traffic
    expect state.diagnosis.statuses[..2] == usual.diagnosis.statuses[..2]
    expect state.forecast.finishes[..2] == usual.forecast.finishes[..2]
    _ = family.fetch(speeds, seconds: 1)
    _ = still_listed.fetch(speeds, seconds: 1)
  }
}

test "on a line that runs right at its speed, a download at its limit keeps its time" {
  line = Settings { ..slower_line(), movie_night: MovieNight { at: clock(19, 37) } }
  var family = watched_until("17:30", above_an_even_share, line, used: 100 * gb)
  _ = family.press("k")
  bens = each(4_000_000, 4_300_000)
  for second in 0..40 {
    wander = if second % 4 < 2 { 50_000 } else { -50_000 }
    shown = family.write([("film.mkv", 5 * mb), ("game.iso", bens + wander)])
    expect verdict(shown) == "On track: Ann's film.mkv is ready by 19:30."
    expect family.state().outlook.forecast.stretches.all(each => each.speeds.sum() <= 9 * mb)
  }
}

fn sunday_night() -> Settings {
  Settings { ..with_free_hours(), movie_night: MovieNight { weekday: 7, at: clock(19, 30) } }
}

test "a plan that starts a download beside a slow source is on track for the time it promised" {
  downloads = [Running { left: 100, speed: 0 }, Running { left: 200, speed: 8 }]
  var family = watched_until("17:30", downloads, sunday_night())
  shown = family.press("s\t\t295 GB\re\t{clear}new/film.mkv\r")
  expect row(shown, "Ann").contains("no file") and row(shown, "Ben").contains("slow source")
  expect panel(shown).contains("Ready by Sun 05:34, within the allowance")

  promise = "On track: Ann's film.mkv is ready by Sun 05:34"
  expect verdict(family.press("k")) == "{promise}, if Ben pauses now."
  for _ in 0..20 {
    expect verdict(family.fetch([0, 0], seconds: 1)).starts_with(promise)
  }

  _ = family.reopen("09 17:40", [0, 0])
  for _ in 0..5 {
    expect verdict(family.fetch([0, 0], seconds: 1)) == "{promise}."
  }
}

test "a plan that pauses all that fills the line still counts on what the line was seen to carry" {
  var family = watched_until("17:30", [Running { left: 180, speed: 9 }], sunday_night(), 200 * gb)
  expect panel(family.press()).contains("Ready by Sun 05:34")
  expect verdict(family.press("k")).starts_with("On track: Ann's film.mkv is ready by Sun 05:34")
  expect verdict(family.fetch([0], seconds: 20)).ends_with("ready by Sun 05:34.")
}

test "a plan with no second to spare is on track, though k comes after the look that made it" {
  var family = watched_until("18:00", [Running { left: 54, speed: 10 }])
  expect panel(family.press()).contains("Ready by 19:30")
  family.world.now += 1s
  expect verdict(family.press("k")) == "On track: Ann's film.mkv is ready by 19:30."
}

test "beside a download that the plan starts, one above an even share has its preview's time" {
  var family =
    watched_until("17:25", above_an_even_share + [Running { left: 9, speed: 0 }], slower_line())
  expect row(family.press("{down}{down}k"), "Ann").ends_with("5 MB/s running 19:55 19:55")
  expect row(family.fetch([5, 3, 1], seconds: 20), "Ann").contains("at its limit")
}

test "a plan doesn't hold the line to its old speed once a faster one is listed" {
  var family = watched_until("17:30", [Running { left: 180, speed: 9 }], sunday_night(), 200 * gb)
  _ = family.press("ks{clear}20 MB/s\r")
  expect family.state().outlook.line.capacity == 20 * mb
}

// Ann's was done at 19:00, Ben is waiting to resume, and Cat's is stopped.
fn done_beside_a_stopped_one() -> Family {
  var family = keeping(ann_and_ben + [Running { left: 9, speed: 0 }])
  _ = family.reopen("09 19:01", [10, 0, 0])
  _ = family.fetch([0, 0, 0], seconds: 5)
  family
}

test "a download that's done doesn't depend on one that's left out" {
  var family = done_beside_a_stopped_one()
  done = "On track: Ann's film.mkv was done at 19:00."
  expect verdict(family.press("s\t{clear}\r")) == done
  expect verdict(family.press("s\t300 GB\r"))
    == "{done} The allowance lasts if no more of Cat's songs.zip is fetched."
}

test "whatever is left out, a verdict depends on it only for what can still change" {
  var family = keeping(ann_and_ben + [Running { left: 9, speed: 0 }])
  (time, speed, is_done) =
    each(("09 18:00", 10, false), ("09 19:01", 10, true), ("09 21:00", 5, true))
  _ = family.reopen(time, [speed, 0, 0])
  (cats_keys, cats_speed) =
    each(("", 0), ("e\t\t{clear}1 MB\r", 1), ("e\t{clear}new/songs.zip\r", 0))
  _ = family.press("{down}{down}{cats_keys}")
  _ = family.fetch([0, 0, cats_speed], seconds: 5)

  (allowance, used, once_done) = each(
    ("", 100, ""),
    ("300 GB", 100, "The allowance lasts if"),
    ("300 GB", 290, "The allowance lasts that long if"),
    ("300 GB", 300, ""),
  )

  said = verdict(family.press("s\t{clear}{allowance}\t{used} GB\r"))

  // One that only the allowance has stopped isn't left out.
  if used == 300 and cats_keys == "" { return }
  start = if is_done { once_done } else { "That's if" }
  expect (said.cut_text(". ").1 else "")
    == if start == "" { "" } else { "{start} no more of Cat's songs.zip is fetched." }
}
