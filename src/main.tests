// These tests run the real main on a fake terminal. Time is simulated, so waiting takes no time.
import sockets { FakeSignals }
import system { FakeDisk, FakeEnv, FakeLog, FakeStdin, FakeStdout }
import unix { FakeTerminal }
import extra/tui

fn disk_with_downloads() -> FakeDisk {
  var disk = FakeDisk.new()
  disk.files["in/film.mkv"] = []
  disk
}

with Env = FakeEnv { vars: Map(), arguments: ["in", "board"] },
  Fs, Disk, FileInfo, FileControl = disk_with_downloads(),
  Log = FakeLog.new(),
  Signals = FakeSignals.new(),
  Stdin = FakeStdin { input: [], stays_open: true },
  Stdout, Console = FakeStdout.new(),
  Terminal = FakeTerminal.new()

// Only changes are sent to the terminal, so this plays them all, up to when the screen was closed.
fn last_screen() -> Text {
  var pane = tui.Pane.new(80, 24, 0)
  _ = pane.push(Stdout.out.cut_bytes("\x1b[?1049l").0)
  pane.frame(0).text()
}

test "q quits, and the terminal is put back" {
  // If the q were lost, the program would rightly keep running.
  run_as_written()
  Stdin.after(1s, "9 MB/s\r")
  Stdin.after(2s, "q")
  expect main() == 0 and Terminal.mode is :normal
  expect last_screen().contains("Nothing is listed")
}

test "Ctrl-C isn't a success" {
  run_as_written()
  Stdin.after(1s, "\x03")
  expect main() == 130
}

test "the terminal is put back after SIGTERM" {
  run_as_written()  // If the signal were lost, the program would rightly keep running.
  Signals.after(1s, :term)
  _ = main()
  expect Terminal.mode is :normal and Signals.exit_signal == :term
}

test "it says so if there's no terminal" {
  Terminal.attached = false
  expect main() == 1 and Log.lines.any(line => line.contains("can't use the terminal"))
}

test "it says so if the downloads folder isn't there" {
  Env.arguments = [each("typo", "in/film.mkv"), "board"]
  expect main() == 1 and Log.lines.any(line => line.contains("has to be a folder"))
}
