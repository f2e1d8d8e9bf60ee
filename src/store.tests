// These tests run the real main on a simulated machine, with its own disk and terminal.
import extra/tui
import server/scenarios { HostProcess, becomes_true, start_command, wait, write_file }
import ./main

fn screen(process: HostProcess) -> Text {
  var pane = tui.Pane.new(80, 24, 0)
  _ = pane.push(process.terminal_output().bytes)
  pane.frame(0).text()
}

fn shows(process: HostProcess, text: Str) -> Bool {
  becomes_true(3s, () => screen(process).contains(text))
}

fn open_board() -> HostProcess { start_command("in board", has_terminal: true) }

fn film_has(kilobytes: Int) {
  write_file("in/film.mkv", List.filled(kilobytes * 1_000, u8(0)))
}

// Describes the line and lists an empty file, with 100 kB of the allowance used.
fn set_up() -> HostProcess {
  film_has(0)
  process = open_board()
  process.type_text("10 kB/s\t900 kB\t100 kB\raAnn\tfilm.mkv\t90 kB\r")
  expect shows(process, "measuring")
  process
}

test "however the board stops, it loses nothing and counts nothing twice" with scenarios {
  scenarios.run(main.main, autostart: false, () => {
    first = set_up()
    film_has(20)
    expect shows(first, "120 kB of 900 kB")
    wait(each(0s, 15s))
    match each("quit", "hangup", "kill") {
      "quit" => first.type_text("q")
      "hangup" => first.signal(:hup)
      else => first.signal(:kill)
    }

    expect first.wait_for_exit(5s) is not none
    film_has(30)
    expect shows(open_board(), "130 kB of 900 kB")
  })
}

test "a restart while the board is closed counts again" with scenarios {
  scenarios.run(main.main, autostart: false, () => {
    first = set_up()
    film_has(20)
    expect shows(first, "120 kB of 900 kB")
    first.type_text("q")
    expect first.wait_for_exit(5s) == 0
    film_has(15)
    expect shows(open_board(), "135 kB of 900 kB")
  })
}

test "the list and the usage survive a power cut" with scenarios {
  scenarios.run(main.main, autostart: false, () => {
    _ = set_up()
    film_has(20)
    wait(each(2s, 15s))
    scenarios.power_loss()
    film_has(30)
    second = open_board()
    expect shows(second, "130 kB of 900 kB") and shows(second, "film.mkv")
  })
}

test "only one of two copies that start together gets the board" with scenarios {
  scenarios.run(main.main, autostart: false, () => {
    film_has(0)
    copies = [open_board(), open_board()]
    wait(2s)
    expect copies.count(process => process.exit_code() is none) == 1
    expect copies.count(process => screen(process).contains("already open")) == 1
  })
}

test "a full disk is reported, and the save is tried again" with scenarios {
  scenarios.run(main.main, autostart: false, () => {
    process = set_up()
    scenarios.set_disk_fault(:full)
    process.type_text("s\t\t7 kB\r")
    expect shows(process, "Not saved")
    scenarios.set_disk_fault(:ok)
    wait(11s)
    expect not screen(process).contains("Not saved")
    process.signal(:kill)
    expect process.wait_for_exit(5s) is not none
    expect shows(open_board(), "7 kB of 900 kB")
  })
}

test "a damaged board is reported and left alone" with scenarios {
  scenarios.run(main.main, autostart: false, () => {
    film_has(0)
    write_file("board/board.json", "shopping list")
    process = open_board()
    expect process.wait_for_exit(5s) == 1 and screen(process).contains("can't read board.json")
    expect scenarios.read_file("board/board.json") == "shopping list"
  })
}

test "the first settings are saved at once" with scenarios {
  scenarios.run(main.main, autostart: false, () => {
    film_has(0)
    open_board().type_text("10 kB/s\r")
    expect becomes_true(1s, () => scenarios.read_file("board/board.json") is not none)
  })
}

test "a crash just after a restart doesn't forget what was thrown away" with scenarios {
  scenarios.run(main.main, autostart: false, () => {
    first = set_up()
    film_has(20)
    expect shows(first, "120 kB of 900 kB")
    film_has(5)
    expect shows(first, "125 kB of 900 kB")
    wait(100ms)
    first.signal(:kill)
    expect first.wait_for_exit(5s) is not none
    expect shows(open_board(), "125 kB of 900 kB")
  })
}

test "a crash just after a file is deleted doesn't forget what it had fetched" with scenarios {
  scenarios.run(main.main, autostart: false, () => {
    first = set_up()
    film_has(20)
    expect shows(first, "120 kB of 900 kB")
    scenarios.main_host().edit_disk((edit disk) => { _ = disk.files.swap_remove("in/film.mkv") })
    expect shows(first, "no file")
    wait(100ms)
    first.signal(:kill)
    expect first.wait_for_exit(5s) is not none
    expect shows(open_board(), "120 kB of 900 kB")
  })
}

test "a restart that's found on opening is saved at once" with scenarios {
  scenarios.run(main.main, autostart: false, () => {
    first = set_up()
    film_has(20)
    expect shows(first, "120 kB of 900 kB")
    first.type_text("q")
    expect first.wait_for_exit(5s) == 0
    film_has(5)
    second = open_board()
    expect shows(second, "125 kB of 900 kB")
    wait(100ms)
    second.signal(:kill)
    expect second.wait_for_exit(5s) is not none
    film_has(30)
    expect shows(open_board(), "150 kB of 900 kB")
  })
}

// The simulated machine starts at 09:00.
test "a crash after an idle night doesn't move later bytes into the free hours" with scenarios {
  scenarios.run(main.main, autostart: false, () => {
    first = set_up()
    first.type_text("s\t\t\t\t10:00-16:00\r")
    wait(1s)
    scenarios.move_clock(8h)
    wait(15s)
    scenarios.power_loss()
    film_has(30)
    expect shows(open_board(), "130 kB of 900 kB")
  })
}

test "a failure in the middle of a save loses nothing and counts nothing twice" with scenarios {
  scenarios.run(main.main, autostart: false, () => {
    first = set_up()
    film_has(20)
    expect shows(first, "120 kB of 900 kB")

    wait(6s)
    expect not (scenarios.read_file("board/board.json") else "").contains("120000")

    // This has a regular save, and the one on leaving.
    simulate(() => {
      wait(5s)
      first.type_text("q")
      _ = first.wait_for_exit(5s)
    })

    expect first.wait_for_exit(1m) is not none
    film_has(30)
    second = open_board()
    expect shows(second, "130 kB of 900 kB") and shows(second, "film.mkv")
  })
}

test "keeping and forgetting a plan are saved at once" with scenarios {
  scenarios.run(main.main, autostart: false, () => {
    var process = set_up()
    for (key, is_kept) in [("k", true), ("x", false)] {
      process.type_text(key)
      wait(100ms)
      process.signal(:kill)
      expect process.wait_for_exit(5s) is not none
      process = open_board()
      expect shows(process, "film.mkv") and screen(process).contains("kept plan") == is_kept
    }
  })
}

const saved_without_a_plan = """
  \{"settings": \{"capacity": 10000, "allowance": 900000, "renewal_day": 1,
    "movie_night": \{"at": "19:30:00"}},
  "downloads": [\{"listing": \{"owner": "Ann", "file": "film.mkv", "expected": 90000},
    "progress": \{"looked_at": "2027-03-01T08:59:00Z", "is_missing": false,
      "last_seen": \{"size": 0, "inode": 9977884, "is_partial": false},
      "is_renamed": false, "discarded": 0}}],
  "used": 100000, "used_at": "2027-03-01T08:59:00Z"}
  """

test "a board that was saved before plans could be kept still opens" with scenarios {
  scenarios.run(main.main, autostart: false, () => {
    film_has(20)
    write_file("board/board.json", saved_without_a_plan)
    process = open_board()
    expect shows(process, "20 kB of 90 kB") and shows(process, "120 kB of 900 kB")
    expect not screen(process).contains("kept plan")
  })
}

test "a crash doesn't forget who's waiting to resume" with scenarios {
  scenarios.run(main.main, autostart: false, () => {
    first = set_up()
    write_file("in/game.iso", "")

    // Ben's is too large for the allowance, so the plan pauses it until the renewal.
    first.type_text("aBen\tgame.iso\t5 MB\r\x1b[Hk")
    expect shows(first, "kept plan")
    wait(5s)
    expect shows(first, "paused") and shows(first, "Resume Ann's film.mkv now")

    first.type_text("dy")
    expect shows(first, "Resume Ben's game.iso now")
    wait(100ms)
    if each(true, false) { first.signal(:kill) } else { scenarios.power_loss() }
    expect first.wait_for_exit(5s) is not none

    second = open_board()
    wait(3s)
    expect shows(second, "Resume Ben's game.iso now")

    // The end of the wait is saved at once too.
    var kilobytes = 0
    while screen(second).contains("kept plan") {
      kilobytes += 1
      expect kilobytes < 200
      write_file("in/game.iso", List.filled(kilobytes * 1_000, u8(0)))
      wait(100ms)
    }

    expect not (scenarios.read_file("board/board.json") else "kept").contains("kept")
  })
}

test "clearing is saved at once, and leaves the files and the usage alone" with scenarios {
  scenarios.run(main.main, autostart: false, () => {
    first = set_up()
    write_file("in/songs.zip", "")
    first.type_text("aCat\tsongs.zip\t5 B\r")
    expect shows(first, "0 B of 5 B")
    write_file("in/songs.zip", "la la")
    film_has(20)
    expect shows(first, "120 kB of 900 kB") and shows(first, "c clear done")
    first.type_text("c")
    wait(100ms)
    used = saved_board().used
    expect used == 120_005
    if each(true, false) { first.signal(:kill) } else { scenarios.power_loss() }
    expect first.wait_for_exit(5s) is not none

    second = open_board()
    expect shows(second, "film.mkv") and not screen(second).contains("songs.zip")
    expect scenarios.read_file("in/songs.zip") == "la la"
    second.type_text("aCat\tsongs.zip\t5 B\r")
    expect shows(second, "5 B of 5 B. It's done.")
    wait(15s)
    expect saved_board().downloads.size == 2 and saved_board().used == used
  })
}

fn saved_board() -> Board {
  text = scenarios.read_file("board/board.json") else panic("the board has been saved")
  json.decode_saved<Board>(text) catch e { panic("{e}") }
}
