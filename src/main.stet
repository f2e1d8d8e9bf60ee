// download-board DOWNLOADS BOARD
//
// Shows the family's downloads on the terminal until someone quits.
import cli
import io
import screen_io { ScreenIo }
import system
import terminal
import zone
import extra/term_ui as ui
import ./app { App }
import ./files
import ./store { Store }
import ./view { Screen }

// Predicts when each download will finish.
data Options {
  downloads: cli.File,  // the folder that the downloads arrive in
  board: cli.File,      // a folder for the board's list and settings, made if it's missing
}

Options is cli.Cli { downloads as "DOWNLOADS", board as "BOARD" }

// How long the program has to finish after a signal such as SIGTERM.
const time_to_stop = 5s

type Failure { message: LogLine }

type State { screen: Screen, store: Store }

// The board carries on after a failure, and the save is tried again.
fn autosave(edit state: State) {
  is_regular_turn = ui.every("save", store.save_interval)
  current = state.screen.app else return
  if not state.store.should_save(current.board, current.edits, is_regular_turn) { return }
  state.store.save(current.board) catch e {
    state.screen.warning = "Not saved: {e}"
    return
  }

  state.screen.warning = none
}

fn run_on_screen(edit state: State, downloads: Path) -> ui.Ending {
  (ending, received) = terminal.full_screen(time_to_stop, screen => with ScreenIo = screen.io() {
    ui.run(edit state, (edit draft, edit provider) => with ui.View = edit provider {
      view.show(edit draft.screen, Clock.now(), file => files.look(downloads, file))
      autosave(edit draft)
    })
  })

  // If a signal stopped the program, it exits by that signal once main has returned.
  if received is some(signal) { Signals.exit_with_signal(signal) }
  ending
}

fn run(downloads: Path, folder: Path) -> ui.Ending {
  local = zone.local(system.time_zone()) catch e { fail Failure { message: "{e}" } }
  found = io.stat(downloads) catch e { fail Failure { message: "{e}" } }
  if found?.kind != :folder {
    fail Failure { message: "DOWNLOADS has to be a folder that exists" }
  }

  // Two boards on one folder would save over each other's edits.
  _lock = {
    io.make_folders(folder)
    io.lock("{folder}/", 0s)
  } catch e {
    fail Failure { message: if e.reason is :busy { "that board is already open" } else { "{e}" } }
  }

  kept = Store.open(folder) catch e { fail Failure { message: "can't read board.json: {e}" } }
  opened =
    kept.saved.map(saved => App.new(saved, local, Clock.now(), file => files.look(downloads, file)))
  var state = State { screen: Screen.new(local, opened), store: kept }
  ending = run_on_screen(edit state, downloads) catch e {
    fail Failure { message: "can't use the terminal: {e}" }
  }

  if state.screen.app is some(last) {
    state.store.save(last.board) catch e { fail Failure { message: "can't save the board: {e}" } }
  }

  ending
}

fn main() -> u8 {
  options = cli.read<Options>("download-board") catch e { return cli.report(e) }
  ending = run(options.downloads.path(), options.board.path()) catch failure {
    return io.report(1, "download-board: {failure.message}")
  }

  match ending {
    :quit => 0
    :interrupted => 130  // as a shell reports Ctrl-C
  }
}
