// What the panel says of the plan for the selected download, and of tried pauses.
import ../board { Settings }
import ../household { gb, mb, plain_settings }
import ./family { clear, down, escape, home }
import ./screen_text { panel, row }
import ./situations { Running, downloading, keeping, watched_until }

test "the preview names the pauses that get the selected download ready" {
  var family = downloading([4, 4, 1])
  expect panel(family.press())
    == "20 MB of 48 GB. It's held back by the full line. "
      + "With no pauses: 4 MB/s until 20:20. "
      + "Ready by 18:41, within the allowance, if you: ‖ pause Ben's game.iso until it's ready"
  expect panel(family.press(down)).ends_with("‖ pause Ann's film.mkv until it's ready")
}

test "no pause is offered for a download that's at its limit or has a slow source" {
  var limited = downloading([4, 4, 1]), slow = downloading([2, 6, 1])
  expect panel(limited.press(down + down))
    == "5 MB of 12 GB. It's at its limit, so no pause speeds it up. "
      + "With no pauses: 1 MB/s until 20:20. "
      + "No pause gets it there in time. With the line to itself it would take until 20:20."
  expect panel(slow.press()).ends_with("With the line to itself it would take until 23:40.")
}

test "a download that would take over a year says so, whatever is paused" {
  downloads = [Running { left: 1_000, speed: 0 }, Running { left: 36, speed: 5 }]
  var family = watched_until("17:29", downloads, Settings { ..plain_settings(), allowance: none })
  shown = family.write([("film.mkv", 10_000), ("game.iso", 5 * mb)], seconds: 60)
  expect row(shown, "Ann").ends_with("10 kB/s slow source over a year")
  expect panel(shown)
    .ends_with("No pause gets it there in time. With the line to itself it would take over a year.")
  expect panel(family.press("{down} {home}")).ends_with("It would take over a year.")
}

test "with little allowance, the others are kept to the free hours" {
  var family = downloading([4, 4, 1], used: 250 * gb)
  expect panel(family.press()).ends_with(
    "$ run Ben's game.iso and Cat's songs.zip only in the free hours until 1 Feb 00:00, to save data"
  )
}

test "with too little allowance, the download isn't promised until a night has come between" {
  var family = downloading([4, 4, 1], used: 260 * gb)
  expect panel(family.press()).contains("no pauses were found")
  expect panel(family.press("s\t\t\t\t\t{clear}Sun 19:30\r"))
    .contains("$ run Ann's film.mkv only in the free hours until Sun 19:30, to save data")
}

test "a pause that only saves this month's data ends at the renewal" {
  var family = downloading([4, 4, 1], used: 250 * gb)

  // The allowance renews on Monday, there are no free hours, and movie night is on Friday.
  expect panel(family.press("s\t\t\t{clear}11\t{clear}\t{clear}Fri 19:30\r"))
    .ends_with("$ pause Ben's game.iso and Cat's songs.zip until Mon 00:00, to save data")
}

test "a step for many downloads names a few, and marks the rest in the list" {
  var family = downloading([4, 4, 1])
  for number in 1..=6 {
    family.world.sizes["{number}.iso"] = 0
    _ = family.press("aDad\t{number}.iso\t900 GB\r")
  }

  shown = family.press(home)
  expect panel(shown)
    .contains("$ run Dad's 1.iso, Dad's 2.iso, Dad's 3.iso and 3 more with this mark only")
  expect shown.lines().count(line => line.starts_with("Dad") and line.contains(" $ ")) == 6
}

test "a download that has stopped is previewed as if it started now" {
  var family = downloading([0, 0, 1])
  expect panel(family.press()).ends_with(
    "Ready by 18:41, within the allowance, if you: • start it now "
      + "That's if no more of Ben's game.iso is fetched."
  )
}

test "once a plan's pause has been made, the promise says that it depends on it" {
  var family = downloading([8, 0, 1])
  expect panel(family.press()).ends_with(
    "Ready by 18:40, within the allowance, with no pauses. That's if no more of Ben's game.iso is fetched."
  )
}

test "a promise either allows for an unfinished download or names it" {
  state = each("running", "stopped", "no file", "over size", "done")
  var family = downloading(if state is "running" | "over size" { [4, 4, 1] } else { [8, 0, 1] })
  if state == "no file" {
    _ = family.press("{down}e\t{clear}later/game.iso\r{home}")
  } else if state == "over size" {
    _ = family.press("{down}e\t\t{clear}1 MB\r{home}")
  } else if state == "done" {
    family.world.sizes["other.iso"] = 60 * gb
    _ = family.press("{down}e\t{clear}other.iso\r{home}")
  }

  shown = family.press(each("", "{down}{down} {home}"))
  expect row(shown, "Ben").contains(if state == "running" { "full line" } else { state })
  expect panel(shown).contains("Ready by")
  expect panel(shown).contains("no more of Ben's") == (state is not "running" | "done")
}

test "a finished download needs no advice, and a restart is mentioned" {
  var family = downloading([4, 4, 1])
  expect panel(family.press("e\t\t{clear}20 MB\r")) == "20 MB of 20 MB. It's done."
  family.world.sizes["film.mkv"] = 0
  family.session.advance(1s)
  expect panel(family.press()).contains("Restarts threw away 20 MB.")
}

test "Space tries a pause, and Esc goes back to the board's own plan" {
  var family = downloading([4, 4, 1])
  shown = family.press(" {down}")
  expect row(shown, "Ann").ends_with("20:20 ‖ paused")
    and row(shown, "Ben").ends_with("20:43 19:06")
  expect panel(shown)
    .ends_with("Ready by 19:06, 1 h 37 min sooner. That's in time. The allowance would last.")
  expect panel(family.press(escape)).contains("if you:")
}

test "a pause that's tried gains nothing for a download at its limit" {
  var family = downloading([4, 4, 1])
  expect panel(family.press(" {down} {down}"))
    .contains("Ready by 20:20, which is no sooner. That's too late.")
}

test "if a pause only saves allowance for a download at its limit, it says so" {
  var family = downloading([4, 4, 1], used: 280 * gb)
  expect panel(family.press(" {down} {down}")).contains("sooner (more allowance is left for it).")
  expect panel(family.press(escape) + family.press(" "))
    .contains("The allowance would run out by 17:38.")
}

test "a pause that's tried is in time up to the minute of movie night, and no later" {
  var family = downloading([4, 4, 1])
  _ = family.press(" {down}")
  expect panel(family.press("s\t\t\t\t\t{clear}19:06\r")).contains("That's in time.")
  expect panel(family.press("s\t\t\t\t\t{clear}19:05\r")).contains("That's too late.")
}

test "a pause that's tried is judged by the allowance of movie night's month, and the gauge by this one" {
  var family = downloading([4, 4, 1])

  // The allowance renews tonight, and Ben's game uses up the next one.
  _ = family.press("{down}e\t\t{clear}900 GB\r{home} ")
  shown = family.press("s\t{clear}400 GB\t\t{clear}10\r")
  expect panel(shown).contains("The allowance would last.") and shown.contains("renews Sun 00:00")
  expect panel(family.press("s\t\t\t\t\t{clear}Fri 19:30\r"))
    .contains("The allowance would run out by Sun")
}

test "tried pauses are added to the kept ones" {
  slow = Running { left: 18, speed: 2 }
  var family = keeping([Running { left: 54, speed: 7 }, slow, Running { left: 9, speed: 1 }])
  expect row(family.press(), "Ann").contains("full line 19:10")
  expect row(family.press(), "Ben").contains("slow source 21:40")

  // Cat's is paused too. Ben's comes no faster, but its pause is shorter.
  shown = family.press("{down}{down} {home}{down}")
  expect row(shown, "Ann").ends_with("19:10 19:00")
  expect panel(shown).contains(
    "Trying a pause of Cat's songs.zip, on top of the kept plan. "
      + "Ready by 21:30, 10 min sooner (its own pause ends sooner)."
  )
}
