// "On track" and "Off track", and what they depend on.
import ../board { Settings }
import ../calendar { MovieNight }
import ../helpers { clock }
import ../household { gb }
import ./family { Family, clear, down, home }
import ./screen_text { panel, reminder, row, says, verdict }
import ./situations {
  Running, ann_and_ben, anns_is_done, keeping, ready_at_seven, saving_data, watched_until,
  with_free_hours,
}

// Ann's was done at 19:00, Ben is waiting to resume, and Cat's is stopped.
fn done_beside_a_stopped_one() -> Family {
  var family = keeping(ann_and_ben + [Running { left: 9, speed: 0 }])
  _ = family.reopen("09 19:01", [10, 0, 0])
  _ = family.fetch([0, 0, 0], seconds: 5)
  family
}

test "a plan that's followed is on track, also after a kill" {
  var family = keeping()
  expect verdict(family.press()) == "On track: Ann's film.mkv is ready by 19:00, if Ben pauses now."
  expect verdict(family.fetch([10, 0], seconds: 20)) == ready_at_seven
  _ = family.reopen("09 18:00", [10, 0])
  shown = family.fetch([10, 0], seconds: 5)
  expect verdict(shown) == ready_at_seven and row(shown, "Ben").contains("paused 21:00")
  expect verdict(family.press(each("x", "dy"))) == ""
}

test "a plan that's ignored goes off track" {
  var family = keeping()
  _ = family.reopen("09 17:59", [5, 5])
  expect verdict(family.fetch([5, 5], seconds: 60))
    == "On track: Ann's film.mkv is ready by 19:15, if Ben pauses now."

  // Another second at half speed makes it late.
  _ = family.reopen("09 18:29", [5, 5])
  expect verdict(family.fetch([5, 5], seconds: 60)).starts_with("On track")
  expect verdict(family.fetch([5, 5], seconds: 1)).starts_with("Off track")

  _ = family.reopen("09 18:39", [5, 5])
  expect verdict(family.fetch([5, 5], seconds: 60))
    == "Off track: Ann's film.mkv isn't ready until 19:35."
  expect family.board().used == 42 * gb
  expect verdict(family.press("s\t\t250 GB\r"))
    == "Off track: Ann's film.mkv isn't ready until 19:35, and the allowance runs out at 20:04."
}

test "a source that slows down puts the plan off track" {
  var family = keeping()
  (speed, status, anns, bens) =
    each((6, "running", "20:00", "22:00"), (4, "slow source", "21:15", "23:15"))
  shown = family.fetch([speed, 0], seconds: 20)
  expect row(shown, "Ann").ends_with("{status} {anns}")
    and row(shown, "Ben").ends_with("paused {bens}")
  expect verdict(shown) == "Off track: Ann's film.mkv isn't ready until {anns}."
  expect panel(shown).contains("No pause gets it there in time.")
  before = family.board()
  expect says(family.press("k"), "no plan to keep") and family.board() == before
}

test "corrected usage puts the plan off track, and a new one gets it back" {
  var family = keeping(used: 150 * gb)
  _ = family.fetch([10, 0], seconds: 20)
  var shown = family.press("s\t\t200 GB\r")
  expect verdict(shown)
    == "Off track: the allowance runs out at 20:17, though Ann's film.mkv is ready by 19:00."
  expect panel(shown).contains("$ pause Ben's game.iso until 1 Feb 00:00")
  shown = family.press("k")
  expect verdict(shown) == ready_at_seven and row(shown, "Ben").contains("paused 1 Feb 02:00")
  expect reminder(shown) == "Next: resume Ben's game.iso at 1 Feb 00:00"
}

test "a download that was done while the board was closed is judged by its last write" {
  var prompt = keeping(), late = keeping()
  expect verdict(prompt.reopen("10 12:00", [10, 0]))
    == "On track: Ann's film.mkv was done at 9 Jan 19:00."
  expect verdict(prompt.reopen("10 13:00", [0, 0]))
    == "On track: Ann's film.mkv was done at 9 Jan 19:00."
  expect verdict(late.reopen("09 21:00", [5, 0]))
    == "Off track: Ann's film.mkv wasn't done until 20:30."
}

test "the plan goes by its own movie night" {
  var family = keeping()
  _ = family.reopen("09 19:31", [5, 0])
  expect verdict(family.fetch([10, 0], seconds: 5)).starts_with("Off track")
  expect verdict(family.press("s\t\t\t\t\t{clear}23:00\r")).starts_with("Off track")
}

test "a plan whose download can't be forecast is off track" {
  var family = keeping()
  is_unreadable = each(false, true)
  _ = family.press("{down}k")
  expect verdict(family.lose_sight_of_ben(is_unreadable))
    == "Off track: Ben's game.iso has no finishing time."

  var past_size = keeping()
  expect verdict(past_size.press("e\t\t{clear}1 MB\r"))
    == "Off track: Ann's film.mkv has no finishing time."
}

test "the verdict names the downloads that are left out" {
  var family = keeping(ann_and_ben + [Running { left: 9, speed: 0 }])
  expect verdict(family.fetch([10, 0, 0], seconds: 20))
    == ready_at_seven + " That's if no more of Cat's songs.zip is fetched."
}

test "the verdict and the panel each have their own words for a long list that's left out" {
  var family = watched_until("17:30", [Running { left: 36, speed: 10 }], used: 100 * gb)
  family.session.resize((80, 34))
  for number in 1..=5 {
    family.world.sizes["{number}.iso"] = 0
    _ = family.press("aBen\t{number}.iso\t1 GB\r")
  }

  _ = family.fetch([10], seconds: 5)
  shown = family.press("{home}k")
  first = "That's if no more of Ben's 1.iso, Ben's 2.iso, Ben's 3.iso"
  expect verdict(shown).ends_with("{first} and 2 more is fetched.")
  expect panel(shown).ends_with("{first} and 2 others is fetched.")
}

test "an allowance that's used up hasn't lasted, unless the plan was kept with none left" {
  var family = saving_data()
  _ = family.reopen("10 00:10", [10, 0])
  _ = family.fetch([0, 10], seconds: 20)
  expect verdict(family.press("s\t\t300 GB\r"))
    .starts_with("Off track: the allowance is used up, though")

  line = Settings { ..with_free_hours(), movie_night: MovieNight { weekday: 7, at: clock(19, 30) } }
  var beyond = keeping([Running { left: 18, speed: 1 }], line, used: 300 * gb)
  expect verdict(beyond.press())
    == "On track: Ann's film.mkv is ready by Sun 05:00, if Ann pauses now."

  // Nothing keeps a new download to the free hours.
  beyond.world.sizes["maps.bin"] = 0
  expect verdict(beyond.press("aDad\tmaps.bin\t1 GB\r"))
    .starts_with("Off track: the allowance is used up")
}

test "a plan's download that was done past its size keeps its time while it's measured again" {
  var family = anns_is_done()
  _ = family.press("e\t\t{clear}50 GB\r")
  done = verdict(family.fetch([0, 0], seconds: 20))
  expect row(family.reopen("09 20:00", [0, 0]), "Ann").ends_with("measuring")
  for _ in 0..5 { expect verdict(family.fetch([0, 0], seconds: 1)) == done }
  expect done == "On track: Ann's film.mkv was done at 19:00."
}

test "a plan's download that was done stays so while the board can't look at it" {
  var family = anns_is_done()
  family.world.unreadable["film.mkv"] = "it's busy"
  shown = family.fetch([0, 0], seconds: 20)
  expect row(shown, "Ann") == "Ann film.mkv 100% can't look"
  expect verdict(shown) == "On track: Ann's film.mkv was done at 19:00."
  expect reminder(shown) == "Resume Ben's game.iso now"
  expect says(family.press("k"), "since this download is done.")
}

test "a download that's done doesn't depend on a reminder to resume" {
  var family = anns_is_done()
  shown = family.press()
  expect reminder(shown) == "Resume Ben's game.iso now"
  expect verdict(shown) == "On track: Ann's film.mkv was done at 19:00."
}

test "once the plan's download is done, only the allowance depends on a reminder to pause" {
  var family = saving_data()
  _ = family.reopen("09 19:01", [10, 0])
  shown = family.fetch([0, 10], seconds: 20)
  expect reminder(shown) == "Pause Ben's game.iso now"
  expect verdict(shown)
    == "On track: Ann's film.mkv was done at 19:00, and the allowance lasts if Ben pauses now."
}

test "whichever reminders are due, a verdict depends on just those that can still change it" {
  // Ben's saves data. Cat's does too if it's large, and otherwise only makes way.
  cat = Running { left: each(30, 252), speed: 3 }
  downloads = [Running { left: 54, speed: 3 }, Running { left: 252, speed: 3 }, cat]
  var family = keeping(downloads, with_free_hours(), used: 200 * gb)
  has_allowance = each(true, false)
  if not has_allowance { _ = family.press("s\t{clear}\r") }
  (time, is_done) = each(("09 18:00", false), ("09 19:01", true), ("10 00:10", true))
  _ = family.reopen(time, [10, 0, 0])
  shown = family.fetch([0, each(0, 5), each(0, 5)], seconds: 5)

  pausing = ["Ben", "Cat"].filter(owner => row(shown, "Pause ").contains(owner))
  condition = match pausing {
    [] if not is_done => ", if Ann resumes now"
    _ if not is_done => ", if the reminders are followed now"
    [only] if has_allowance => ", and the allowance lasts if {only} pauses now"
    [_, _] if has_allowance =>
      ", and the allowance lasts if the reminders to pause are followed now"
    else => ""
  }

  expect verdict(shown)
    .starts_with("On track: Ann's film.mkv {if is_done { "was done" } else { "is" }}")

  // The plan counts on the 9 MB/s that filled the line, unless more is measured.
  ready = if is_done { "19:00" } else if pausing.size == 2 { "19:01" } else { "19:07" }
  expect verdict(shown).ends_with("{ready}{condition}.")
}

test "a download that's done doesn't depend on one that's left out" {
  var family = done_beside_a_stopped_one()
  done = "On track: Ann's film.mkv was done at 19:00."
  expect verdict(family.press("s\t{clear}\r")) == done
  expect verdict(family.press("s\t300 GB\r"))
    == "{done} The allowance lasts if no more of Cat's songs.zip is fetched."
}

test "whatever is left out, a verdict depends on it only for what can still change" {
  var family = keeping(ann_and_ben + [Running { left: 9, speed: 0 }])
  (time, speed, is_done) =
    each(("09 18:00", 10, false), ("09 19:01", 10, true), ("09 21:00", 5, true))
  _ = family.reopen(time, [speed, 0, 0])
  (cats_keys, cats_speed) =
    each(("", 0), ("e\t\t{clear}1 MB\r", 1), ("e\t{clear}new/songs.zip\r", 0))
  _ = family.press("{down}{down}{cats_keys}")
  _ = family.fetch([0, 0, cats_speed], seconds: 5)

  (allowance, used, once_done) = each(
    ("", 100, ""),
    ("300 GB", 100, "The allowance lasts if"),
    ("300 GB", 290, "The allowance lasts that long if"),
    ("300 GB", 300, ""),
  )

  said = verdict(family.press("s\t{clear}{allowance}\t{used} GB\r"))

  // One that only the allowance has stopped isn't left out.
  if used == 300 and cats_keys == "" { return }
  start = if is_done { once_done } else { "That's if" }
  expect (said.cut_text(". ").1 else "")
    == if start == "" { "" } else { "{start} no more of Cat's songs.zip is fetched." }
}
