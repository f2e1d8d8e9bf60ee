// A family in front of the board. A Session runs the view with no terminal.
import zone { Zone }
import extra/term_ui as ui
import ../app { App }
import ../board { Board }
import ../helpers { at }
import ../household { World, Write, mb }
import ../view { Screen }

pub const escape = "\x1b"
pub const down = "\x1b[B"
pub const home = "\x1b[H"
pub const clear = "\x15"  // Ctrl-U empties a field.

pub data Family { world: World, screen: Screen, session: ui.Session }

// With no board, it's the first run.
pub fn Family.new(take world: World, take opened: App?) -> Family {
  Family { world, screen: Screen.new(Zone.new_utc(), opened), session: ui.Session.new((80, 24)) }
}

// Returns the text on the screen after these keys.
pub fn Family.press(edit self, keys: Str = "") -> Text {
  @session.send_keys(keys)
  frame = @session.render((edit provider) => with ui.View = edit provider {
    view.show(edit @screen, @world.now, file => @world.look(file))
  })

  frame.text()
}

// Each second, these files are written and gain these bytes, and then the board looks. Returns the
// screen.
pub fn Family.write(edit self, writes: [Write], seconds: Int = 1) -> Text {
  edit state = @screen.app else panic("the board is set up")
  @world.watch(edit state, writes, seconds)
  @press()
}

// The same for the listed files, with speeds in MB/s.
pub fn Family.fetch(edit self, speeds: [Int], seconds: Int) -> Text {
  @write(@world.writes_at(speeds), seconds)
}

// The board is killed, and the files grow at these speeds until it's opened at `time`.
pub fn Family.reopen(edit self, time: Str, speeds: [Int]) -> Text {
  opening = at("2027-01-{time}")
  for i, listing in copy @world.listings {
    if speeds[i] == 0 { continue }
    left = listing.expected - @world.sizes[listing.file]
    seconds = min((opening - @world.now).seconds(), left.ceil_div(speeds[i] * mb))
    @world.sizes[listing.file] += min(left, seconds * speeds[i] * mb)
    @world.modified[listing.file] = @world.now + 1s * seconds
  }

  @world.now = opening
  opened = household.reopened(@state(), opening, file => @world.look(file))
  @screen = Screen.new(Zone.new_utc(), opened)
  @press()
}

pub fn Family.state(self) -> App { @screen.app else panic("the board is set up") }

pub fn Family.board(self) -> Board { @state().board }

pub fn Family.files(self) -> List<Text> {
  @board().downloads.map(download => download.listing.file)
}

// The owners of the downloads that are waiting to resume.
pub fn Family.waiting(self) -> List<Text> {
  state = @state()
  state.rows()
    .filter(
      i => state.board.role_of(i)?.must_resume == true and not state.outlook.readings[i].is_paused
    )
    .map(i => state.board.downloads[i].listing.owner)
}

// Ben's file can't be looked at or can't be measured, while Ann's has the whole line.
pub fn Family.lose_sight_of_ben(edit self, is_unreadable: Bool) -> Text {
  if is_unreadable {
    @world.unreadable["game.iso"] = "it's busy"
  } else {
    @world.sizes["game.iso"] = @world.listings[1].expected
  }

  @write([("film.mkv", 10 * mb), ("game.iso", 0)], seconds: 2)
}
