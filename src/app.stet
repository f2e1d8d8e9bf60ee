// The open board, and what people can do to it. There are no ports here, so the caller says what
// time it is and how to look at a file.
import zone { Zone }
import ./board { Board, Settings }
import ./files { Finding }
import ./meter { Meter }
import ./outlook { Outlook, Watch }
import ./time_text

pub type App {
  pub readonly zone: Zone,
  pub readonly board: Board,
  // There's one for each download.
  pub readonly watches: List<Watch>,
  pub readonly outlook: Outlook,
}

pub fn App.new(take state: Board, take local: Zone, now: Moment, look: fn(Str) -> Finding) -> App {
  watches = List.filled(state.downloads.size, Watch {})
  var app = App {
    outlook: Outlook.new(state, watches, local, now),
    zone: local,
    board: state,
    watches,
  }

  app.measure(now, look)
  app
}

// Looks at every file, and makes a new forecast.
pub fn App.measure(edit self, now: Moment, look: fn(Str) -> Finding) {
  @board.advance(@zone, now)
  for index in 0..@watches.size {
    finding = look(@board.downloads[index].listing.file)
    fetched = match finding {
      :found(file, modified) => @board.observe(index, file, modified, @zone, now)
      :missing => @board.observe(index, none, now, @zone, now)
      :unreadable(reason) => {
        // The file may well be unchanged, so this mustn't look like a restart.
        @watches[index].meter = Meter.new()
        @watches[index].problem = reason
        continue
      }
    }

    @watches[index].meter.record(now, fetched)
    @watches[index].problem = none
  }

  @predict(now)
}

// `used` replaces the board's own count, which misses whatever else the family does online.
pub fn App.change_settings(edit self, settings: Settings, used: Size?, now: Moment) {
  @board.advance(@zone, now)
  @board.settings = settings
  if used is some(bytes) { @board.used = bytes }
  @predict(now)
}

// Puts a time from the forecast into words.
pub fn App.when(self, seconds: Int) -> Text { time_text.when(@zone, @outlook.now, seconds) }

fn App.predict(edit self, now: Moment) { @outlook = Outlook.new(@board, @watches, @zone, now) }
