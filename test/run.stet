// Types into the built program, PROGRAM, on a terminal of its own, while real files grow.
//
// Whole screens are tested in src/view_tests/.
import exec
import io
import net
import settings
import tasks
import extra/tui

// `screen` is a terminal emulator, on which the program's output is played.
type Board { terminal: net.ConnId, screen: tui.Pane }

fn Board.wait_for(edit self, text: Str) {
  deadline = Clock.monotonic() + 60s
  while not @screen.frame(0).text().contains(text) {
    output = tasks.limit_waits(deadline - Clock.monotonic(), () => @terminal.next()) catch _ {
      none
    }

    _ = @screen.push(output else panic("it didn't show {text}, but {@screen.frame(0).text()}"))
  }
}

fn Board.press(edit self, keys: Str, expected: Str) {
  @terminal.add(keys.bytes)
  @wait_for(expected)
}

// Opens the board, does the steps and quits.
fn with_board<E>(steps: fn(edit Board) fails E) {
  program = settings.program("PROGRAM") else panic("PROGRAM isn't set")
  options = exec.Start {
    input: :terminal,
    output: :terminal,
    rows: 24,
    columns: 80,
    input_permit: exec.any_input(),
  }

  :started(child) = exec.start("{program} in board", options) else panic("it didn't start")
  terminal = Exec.stream(child, :input) else panic("it has no terminal")
  var board = Board { terminal, screen: tui.Pane.new(80, 24, 0) }
  board.wait_for("Whose download")
  steps(edit board)
  board.terminal.add("q".bytes)

  // Read to the end, since it can't end while the terminal's buffer is full.
  while tasks.limit_waits(60s, () => board.terminal.next()) is not none {}
  if not exec.wait_for_end(child) is :exited(0) { panic("it didn't end cleanly") }
}

fn main() {
  io.make_folders("in")
  film = io.open_to_write("in/film.mkv.part")
  with_board((edit board) => {
    board.press("1 MB/s\t9 GB\t\r", "Nothing is listed")
    board.press("aAnn\tfilm.mkv\t5 MB\r", "Ann's film.mkv")
    film.resize(3_000_000)
    board.wait_for("3 MB of 9 GB")

    // The download starts again, and turns out a little smaller than expected.
    film.resize(1_000_000)
    board.wait_for("4 MB of 9 GB")
    film.resize(4_900_000)
    io.rename("in/film.mkv.part", "in/film.mkv")
    board.wait_for("It's done. Restarts threw away 3 MB.")
  })

  // It remembers, and a file that was only away costs nothing. That needs a disk that dates files.
  io.save("in/maps.bin", List.filled(2_000_000, u8(0)))
  with_board((edit board) => {
    board.wait_for("7.9 MB of 9 GB")
    board.press("aDad\tmaps.bin\t9 MB\r", "2 MB of 9 MB")
    io.rename("in/maps.bin", "maps.bin")
    board.wait_for("no file")
    io.rename("maps.bin", "in/maps.bin")
    board.wait_for("stopped")
    board.wait_for("7.9 MB of 9 GB")
  })

  // A browser leaves its file behind, and another downloader starts again under the final name.
  io.save("in/atlas.bin.part", List.filled(1_000_000, u8(0)))
  if tasks.sleep(11s) is not :woke { panic("it was stopped") }
  with_board((edit board) => {
    board.press("aDad\tatlas.bin\t8 MB\r", "1 MB of 8 MB")
    io.save("in/atlas.bin", List.filled(3_000_000, u8(0)))
    board.wait_for("3 MB of 8 MB")
    board.wait_for("10.9 MB of 9 GB")
  })

  // A downloader makes its file full size, and then fills it in.
  torrent = io.open_to_write("in/torrent.iso")
  with_board((edit board) => {
    board.press("aCat\ttorrent.iso\t2 MB\r", "0 B of 2 MB")
    torrent.resize(2_000_000)
    board.wait_for("2 MB of 2 MB. It's done.")
    if tasks.sleep(2s) is not :woke { panic("it was stopped") }
    torrent.write_at(0, "first".bytes)
    board.wait_for("can't measure")
    board.wait_for("12.9 MB of 9 GB")
  })

  // A second download of the film is canceled, and then the atlas's old .part grows again.
  with_board((edit board) => {
    io.save("in/film.mkv.crdownload", List.filled(500_000, u8(0)))
    board.wait_for("500 kB of 5 MB")
    io.remove("in/film.mkv.crdownload")
    board.wait_for("It's done. Restarts threw away 3 MB.")
    board.wait_for("13.4 MB of 9 GB")
    io.open_to_write("in/atlas.bin.part").resize(1_500_000)
    board.press("\x1b[B\x1b[B", "1.5 MB of 8 MB")
    board.wait_for("13.9 MB of 9 GB")
  })

  // It still answers with far more downloads than a family has.
  with_board((edit board) => {
    for number in 1..=100 {
      io.save("in/{number}.iso.part", "", durable: false)
      board.press("aBen\t{number}.iso\t{number}0 MB\r", "Ben's {number}.iso, for movie night")
    }

    // It keeps a plan for one of them, on a line that's fast enough at any time of day.
    board.press("s\x151 GB/s\t\x15\r", "no limit")
    board.wait_for("start it now")
    board.press("k", "Resume Ben's 100.iso now")
  })

  with_board((edit board) => {
    board.wait_for("Resume Ben's 100.iso now")
    board.press("x", "k keep plan  a add")
  })

  // One key clears all but the last of them, with the film and the torrent, and the files stay.
  for number in 1..100 {
    io.rename("in/{number}.iso.part", "in/{number}.iso", durable: false)
  }

  with_board((edit board) => {
    board.wait_for("c clear done")
    board.press("c", "Cleared 101 downloads.")
    board.wait_for("100.iso")
  })

  for number in 1..100 {
    if not io.exists("in/{number}.iso") { panic("{number}.iso is gone") }
  }
}
