// The list and the chart, and how they fit on a small screen.
import ../board { Listing }
import ../household { gb }
import ./family { clear, down, home }
import ./screen_text { chart, panel, reminder, row, says, table_rows, verdict }
import ./situations { Running, ann_and_ben, downloading, keeping, watched_until }

test "each download shows its speed, what holds it back and when it finishes" {
  var family = downloading([4, 4, 1])
  expect row(family.press(), "Ann") == "Ann film.mkv 0% 4 MB/s full line 20:20 18:41"
  expect row(family.press(), "Ben") == "Ben game.iso 0% 4 MB/s full line 20:43 ‖ 20:43"
  expect row(family.press(), "Cat") == "Cat songs.zip 0% 1 MB/s at its limit 20:20 20:20"
}

test "a download that isn't moving has no finishing time" {
  var family = downloading([2, 0, 1])
  expect row(family.press(), "Ann") == "Ann film.mkv 0% 2 MB/s slow source 23:40"
  expect row(family.press(), "Ben") == "Ben game.iso 0% 0 B/s stopped"
}

test "the chart shows one download speeding up after another, with or without the pauses" {
  var family = downloading([4, 4, 1])
  expect chart(family.press(), "Ann") == "▄" and chart(family.press(), "Ben") == "▄█"
  expect family.press().contains("▲ movie night")
  expect chart(family.press("p"), "Ann") == "█" and chart(family.press(), "Cat") == "▁"
  expect panel(family.press(down)).contains("4 MB/s until 20:20, then 9 MB/s until 20:43.")
}

test "a screen of any size can be drawn" (columns: u8, rows: u8, has_dialog: Bool, is_kept: Bool) {
  var family = downloading([4, 4, 1], used: 250 * gb)
  if is_kept { _ = family.press("k") }
  family.session.resize((Int(columns), Int(rows) / 4))
  _ = family.press(if has_dialog { "s" } else { "p" })
}

test "a narrow screen shows whose download finishes when" {
  var family =
    watched_until("12:00", [Running { left: 48, speed: 5 }, Running { left: 60, speed: 5 }])
  family.session.resize((each(40, 60), 24))
  shown = family.press()
  expect row(shown, "Ann").ends_with("14:40 14:40") and row(shown, "Ben").ends_with("15:00 15:00")
  expect row(family.press("e{clear}山田太郎次郎\r"), "山田太郎次郎").ends_with("14:40 14:40")
}

test "from 40 columns up, each row has its owner and the same times as on a wide screen" {
  var family = downloading([4, 4, 1], used: 250 * gb)
  _ = family.press("s\t\t\t{clear}28\t{clear}\r")
  (owner, start) =
    each(("Robert", "Robert"), ("Charlotte", "Charlo"), ("山田太郎次郎", "山田太郎次郎"))

  _ = family.press("e{clear}{owner}\r")
  family.session.resize((200, 24))
  times = table_rows(family.press()).map(line => {
    copy (line.cut_text("full line ").1 else line.cut_text("at its limit ").1 else panic("{line}"))
  })

  // That's as long as the times get.
  expect times[1] == "28 Jan 02:10 $ 28 Jan 02:05"
  for columns in 40..80 {
    family.session.resize((columns, 24))
    rows = table_rows(family.press())
    expect rows.size == 3

    // Twelve columns of name, these times, their gaps and the scroll bar's column take 41.
    first = if columns == 40 and start == "山田太郎次郎" { "山田太郎次…" } else { start }
    for i, name in [first, "Ben", "Cat"] {
      expect rows[i].starts_with(name) and rows[i].ends_with(times[i])
    }
  }
}

test "from 40 columns up, the reminders and the verdict are whole, beside every download's row" {
  var family =
    keeping([ann_and_ben[0], ann_and_ben[1], Running { left: 9, speed: 0 }], used: 200 * gb)
  _ = family.fetch([0, 10, 0], seconds: 20)
  _ = family.press("s\t\t290 GB\r" + each("", down, " {down} "))
  for columns in 40..=80 {
    family.session.resize((columns, 24))
    shown = family.press()
    expect reminder(shown) == "Pause Ben's game.iso now; Resume Ann's film.mkv now"
    expect verdict(shown)
      == "Off track: Ann's film.mkv isn't ready until 1 Feb 02:27, and the allowance runs out at 17:47. "
        + "That's if no more of Cat's songs.zip is fetched."
    expect table_rows(shown).map(line => line[..3]) == ["Ann", "Ben", "Cat"]
  }
}

test "long lists of names are cut short, and the rest of a reminder isn't" {
  var family = watched_until("17:30", [ann_and_ben[0]])
  (padding, names) = each(
    ("", "Dad's 1, Dad's 2, Dad's 3, Dad's 4 and 5 more"),
    (" long".repeat(40), "Dad's 1{" long".repeat(8)} … and 8 more"),
  )

  for number in 1..=9 {
    file = "{number}{padding}"
    family.world.listings.push(Listing { owner: "Dad", file, expected: 900 * gb })
    family.world.sizes[file] = 0
    _ = family.press("aDad\t{file}\t900 GB\r")
  }

  _ = family.fetch([1; 10], seconds: 20)
  family.session.resize((40, 24))
  shown = family.press("{home}k")
  expect says(shown, "Pause {names} now")
  expect verdict(shown)
    == "On track: Ann's film.mkv is ready by 19:01, if the reminders are followed now."
  expect row(shown, "Ann").contains("19:01")
}

test "a panel that's short of room beside a kept plan keeps its preview" {
  var family = downloading([4, 4, 1], used: 250 * gb)
  family.session.resize((40, 24))
  expect panel(family.press("k"))
    == "Ready by 18:29, within the allowance, if you: "
      + "$ run Ben's game.iso and Cat's songs.zip only in the free hours until 1 Feb 00:00, to save data"
}
