// The kept plan's reminders to pause and to resume.
import ./family { clear, down }
import ./screen_text { panel, reminder, row, says }
import ./situations { keeping, saving_data }

test "the board says when to pause and when to resume, whatever is selected" {
  var family = keeping()
  expect reminder(family.press(each("", down, " "))) == "Pause Ben's game.iso now"
  expect reminder(family.fetch([10, 0], seconds: 20)) == "Next: resume Ben's game.iso at 19:00"
  expect reminder(family.reopen("09 18:00", [10, 0])) == ""
  expect reminder(family.fetch([10, 0], seconds: 5)) == "Next: resume Ben's game.iso at 19:00"
  _ = family.reopen("09 18:59", [10, 0])
  expect reminder(family.fetch([10, 0], seconds: 60)) == "Resume Ben's game.iso now"
  _ = family.reopen("09 19:20", [0, 0])
  expect reminder(family.fetch([0, 0], seconds: 5)) == "Resume Ben's game.iso now"
  expect reminder(family.fetch([0, 10], seconds: 5)) == ""
  expect not says(family.fetch([0, 10], seconds: 15), "kept plan")
}

test "a download that saves data is reminded at each end of the free hours" {
  var family = saving_data()
  var shown = family.fetch([10, 0], seconds: 20)
  expect row(shown, "Ann").contains("full line 19:00")
    and row(shown, "Ben").contains("paused Mon 01:00")
  expect shown.contains("renews 1 Feb")

  _ = family.reopen("09 23:59", [10, 0])
  shown = family.fetch([0, 0], seconds: 59)
  expect row(shown, "Ann").ends_with("done") and row(shown, "Ben").ends_with("paused Mon 01:00")
  expect reminder(shown) == "Next: resume Ben's game.iso at Sun 00:00"
  expect reminder(family.fetch([0, 0], seconds: 1)) == "Resume Ben's game.iso now"
  expect reminder(family.fetch([0, 10], seconds: 20)) == "Next: pause Ben's game.iso at 06:00"

  _ = family.reopen("10 05:59", [0, 10])
  expect reminder(family.fetch([0, 10], seconds: 120)) == "Pause Ben's game.iso now"

  // The second night is enough.
  _ = family.reopen("11 00:00", [0, 0])
  shown = family.fetch([0, 10], seconds: 20)
  expect reminder(shown) == "" and says(shown, "for movie night at 9 Jan 19:30.")
  expect not says(family.reopen("11 02:00", [0, 10]), "kept plan")
}

test "a pause and a wait can be due together" {
  var family = keeping()
  expect reminder(family.fetch([0, 10], seconds: 20))
    == "Pause Ben's game.iso now; Resume Ann's film.mkv now"
}

test "a pause for a download with no finishing time has no time to resume" {
  var family = keeping()
  _ = family.press("e\t\t{clear}1 MB\r")
  expect reminder(family.fetch([10, 0], seconds: 20))
    == "Next: resume Ben's game.iso once Ann's film.mkv is done"
}

test "after x there's no reminder, and after the plan's download is dropped there's one to resume" {
  var forgotten = keeping(), dropped = keeping()
  _ = forgotten.fetch([10, 0], seconds: 20)
  _ = dropped.fetch([10, 0], seconds: 20)
  expect reminder(forgotten.press("x")) == ""
  expect reminder(dropped.press("dy")) == "Resume Ben's game.iso now"
}

test "a download that can't be looked at or measured gets no reminder, and is left out" {
  var family = keeping()
  _ = family.fetch([10, 0], seconds: 20)

  // It's paused, or else waiting.
  _ = family.press(each("", "s\t\t\t\t\t{clear}22:00\rk"))
  is_unreadable = each(false, true)
  shown = family.lose_sight_of_ben(is_unreadable)
  expect row(shown, "Ben").ends_with(if is_unreadable { "can't look" } else { "can't measure" })
  expect reminder(shown) == "" and panel(shown).contains("no more of Ben's game.iso")
}
