// The forms, and adding, editing and dropping downloads.
import ../household { World, gb, mb }
import ./family { Family, clear, down, escape }
import ./screen_text { row }
import ./situations { downloading }

fn first_run() -> Family { Family.new(World.new(), none) }

test "the first run asks about the connection" {
  var family = first_run()
  expect family.press().contains("describe your connection")
  shown = family.press("72 Mbit/s\t300 GB\t120 GB\t\t0:00-6:00\r")
  expect shown.contains("0 B/s of 9 MB/s")
    and shown.contains("120 GB of 300 GB, renews 1 Feb 00:00")
  expect family.board().settings == household.settings()
}

test "canceling the first form quits" {
  var family = first_run()
  _ = family.press(escape)
  expect family.session.has_quit() and family.screen.app is none
}

test "a mistake keeps the form open, with the cursor in that field" {
  var family = first_run()
  expect family.press("9 MB/s\t300\t\t\r").contains("Write an amount")
  expect family.press(" GB\r").contains("0 B of 300 GB")
}

test "the settings keep the month's count, unless a new one is typed" {
  var family = downloading([4, 4, 1])
  _ = family.press("s{clear}20 MB/s\r")
  expect family.board().settings.capacity == 20 * mb and family.board().used == 100 * gb + 45 * mb
  _ = family.press("s\t\t7 GB\r")
  expect family.board().used == 7 * gb
}

test "what a file already holds when it's added isn't counted" {
  var family = downloading([0, 0, 0])
  family.world.sizes["dad/maps.bin"] = 1 * gb
  shown = family.press("aDad\tdad/maps.bin\t4 GB\r")
  expect row(shown, "Dad").starts_with("Dad maps.bin 25% measuring")
  family.session.advance(1s)
  _ = family.press()
  expect family.board().used == 100 * gb
}

test "a file can't be listed twice, even by its temporary name" {
  var family = downloading([4, 4, 1])
  expect family.press("aDad\tgame.iso{each("", ".part")}\t4 GB\r")
    .contains("already there as Ben's")
  expect family.board().downloads.size == 3
}

test "editing a download keeps its measurements, unless its file changes" {
  var family = downloading([4, 4, 1])
  expect row(family.press("e\t\t{clear}40 MB\r"), "Ann").starts_with("Ann film.mkv 50% 4 MB/s")
  expect row(family.press("e\t{clear}other.mkv\r"), "Ann") == "Ann other.mkv 0% no file 17:01"
}

test "a download is dropped only after y, and what it used still counts" {
  var family = downloading([4, 4, 1])
  expect family.press("{down}d").contains("Ben's game.iso stays on the disk")
  expect row(family.press(escape), "Ben") != ""
  expect row(family.press("dy"), "Ben") == ""
  expect family.press("dydy").contains("Nothing is listed")
  expect family.board().used == 100 * gb + 45 * mb
}

test "no keys move the selection off the list" (choices: List<u8>) {
  var family = downloading([4, 4, 1])
  _ = family.press()
  for choice in choices.first_items(30) {
    events = family.session.active_events()
    family.session.send_event(events[choice % events.size])
    _ = family.press()
    state = family.screen.app else panic("the board stays set up")
    expect state.watches.size == state.board.downloads.size
    expect state.selected < max(state.watches.size, 1)
  }
}
