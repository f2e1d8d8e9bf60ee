// The gauges of the line and the allowance.
import ../board { Settings }
import ../calendar { FreeHours }
import ../helpers { clock }
import ../household { gb, plain_settings }
import ./family { Family }
import ./screen_text { row }
import ./situations { Running, ann_and_ben, downloading, keeping, watched_until }

const wont_renew = "won't renew: correct the usage with s"

// The board was saved with the clock this far ahead, and is open again at the right time.
fn after_clock_was_ahead(days: Int, used: Size) -> Family {
  var family = watched_until("17:30", [ann_and_ben[0]])
  family.world.now += 24h * days
  _ = family.fetch([0], seconds: 1)
  _ = family.press("s\t\t{used} B\r")
  _ = family.reopen("09 17:31", [0])
  family
}

test "the gauges say when the line is full and when the allowance runs out" {
  var busy = downloading([4, 4, 1], used: 291 * gb), quiet = downloading([1, 1, 1])
  expect busy.press().contains("9 MB/s of 9 MB/s, full") and busy.press().contains("runs out 17:17")
  expect quiet.press().contains("3 MB/s of 9 MB/s, room to spare")
}

test "the line's gauge doubts the listed speed only when it's far exceeded" {
  (speed, said) = each((15, "so is its speed set too low?"), (12, "full"))
  var family = watched_until("17:30", [Running { left: 36, speed }], used: 100 * gb)
  expect row(family.press(), "Line").ends_with("{speed} MB/s of 10 MB/s, {said}")
  expect row(family.press(), "Ann").contains("full line 18:30")
}

test "the allowance's gauge says if there's no limit, or if the hours are free now" {
  (line, said) = each(
    (Settings { ..plain_settings(), allowance: none }, "no limit, 100 GB used this month"),
    (
      Settings { ..plain_settings(), free_hours: FreeHours { from: clock(17), until: clock(18) } },
      "100 GB of 300 GB, renews 1 Feb 00:00, free now",
    ),
  )

  var family = watched_until("17:30", [Running { left: 36, speed: 10 }], line, used: 100 * gb)
  expect row(family.press(), "Allowance").ends_with(said)
}

test "the gauge says when the allowance runs out with the kept plan" {
  var family = keeping(used: 150 * gb)
  expect family.press("s\t\t260 GB\r").contains("runs out 18:37 (kept plan)")
  var saving = keeping(used: 200 * gb)
  expect saving.press().contains("renews 1 Feb") and saving.press("x").contains("runs out 20:17")
}

test "after the clock was far ahead, the gauge gives no renewal until the usage is typed in" {
  var family = after_clock_was_ahead(400, used: 100 * gb)
  expect row(family.press(), "Allowance").ends_with("100 GB of 300 GB, {wont_renew}")
  expect row(family.press("s\t\t100 GB\r"), "Allowance").ends_with("renews 1 Feb 00:00")
}

test "the gauge says that the count won't renew just if it then doesn't" {
  (used, usual) =
    each((100, "renews 1 Feb"), (290, "runs out 17:48"), (300, "none left until 1 Feb"))
  var family = after_clock_was_ahead(each(0, 22, 23, 31, 400), used * gb)
  shown = family.press()
  _ = family.reopen("31 23:59", [0])
  _ = family.fetch([0], seconds: 61)
  has_renewed = family.board().used == 0
  expect row(shown, "Allowance").contains(if has_renewed { usual } else { wont_renew })
  expect has_renewed or not row(shown, "Allowance").contains("1 Feb")

  // That doesn't hide the warning that it runs out.
  expect shown.contains("runs out 17:48") == (used == 290)
}

test "if the count won't renew, the time at which the allowance runs out is on the row below" {
  var family = watched_until("17:29", [Running { left: 36, speed: 10 }])
  family.world.now += 24h * 400
  _ = family.press("s\t\t293.4 GB\r")
  _ = family.reopen("09 17:29", [0])
  shown = family.fetch([10], seconds: 60)
  expect row(shown, "Allowance").ends_with("294 GB of 300 GB, {wont_renew}")
  gauge = shown.lines().find_where(line => line.starts_with("Allowance")) else panic("{shown}")
  expect shown.lines()[gauge + 1].trim() == "It runs out 17:40."
}
