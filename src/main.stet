// download-board DOWNLOADS
//
// Shows the family's downloads on the terminal until someone quits.
import cli
import io
import screen_io { ScreenIo }
import system
import terminal
import zone
import extra/term_ui as ui
import ./files
import ./view { Screen }

// Predicts when each download will finish.
data Options {
  downloads: cli.File,  // the folder that the downloads arrive in
}

Options is cli.Cli { downloads as "DOWNLOADS" }

// How long the program has to finish after a signal such as SIGTERM.
const time_to_stop = 5s

// Takes over the terminal, runs the view until it ends, and then puts the terminal back.
fn run_on_screen(edit state: Screen, downloads: Path) -> ui.Ending {
  (ending, received) = terminal.full_screen(time_to_stop, screen => with ScreenIo = screen.io() {
    ui.run(edit state, (edit draft, edit provider) => with ui.View = edit provider {
      view.show(edit draft, Clock.now(), file => files.look(downloads, file))
    })
  })

  // If a signal stopped the program, it exits by that signal once main has returned.
  if received is some(signal) { Signals.exit_with_signal(signal) }
  ending
}

fn main() -> u8 {
  options = cli.read<Options>("download-board") catch e { return cli.report(e) }
  local = zone.local(system.time_zone()) catch e { return io.report(1, "download-board: {e}") }
  var state = Screen.new(local, none)
  ending = run_on_screen(edit state, options.downloads.path()) catch e {
    return io.report(1, "download-board: can't use the terminal: {e}")
  }

  match ending {
    :quit => 0
    :interrupted => 130  // as a shell reports Ctrl-C
  }
}
