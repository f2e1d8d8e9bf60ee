// A family for the tests: three children on a line of 9 MB/s, on a Saturday at 17:00.
import json
import zone { Zone }
import ./app { App }
import ./board { Board, Download, Listing, Settings }
import ./calendar { FreeHours, MovieNight }
import ./file_record { FileRecord, FileState, FoundFile }
import ./files { Finding }
import ./helpers { at, clock }

pub const mb = 1_000_000
pub const gb = 1_000_000_000

// Ann, Ben or Cat, by their place in `listings`.
pub type Child = Int where 0 <= it <= 2

pub fn settings() -> Settings {
  Settings {
    capacity: 9 * mb,
    allowance: 300 * gb,
    free_hours: FreeHours { from: clock(0), until: clock(6) },
    movie_night: MovieNight { at: clock(19, 30) },
  }
}

pub fn listings() -> List<Listing> {
  [
    Listing { owner: "Ann", file: "film.mkv", expected: 48 * gb },
    Listing { owner: "Ben", file: "game.iso", expected: 60 * gb },
    Listing { owner: "Cat", file: "songs.zip", expected: 12 * gb, limit: 1 * mb },
  ]
}

// A line of 10 MB/s with no free hours.
pub fn plain_settings() -> Settings {
  Settings { ..settings(), capacity: 10 * mb, free_hours: none }
}

// The clock, what's listed, and the size of each file on the disk.
pub data World {
  now: Moment,
  settings: Settings,
  listings: List<Listing>,
  sizes: Map<Text, Int>,
  // When each was last written, unless that was long ago.
  modified: Map<Text, Moment> = Map(),
  // The files that can't be looked at, each with the reason.
  unreadable: Map<Text, Text> = Map(),
}

pub fn World.new() -> World { World.of(at("2027-01-09 17:00"), settings(), listings()) }

// Each file starts empty.
pub fn World.of(now: Moment, line: Settings, take listed: List<Listing>) -> World {
  World {
    now,
    settings: line,
    sizes: Map.of(listed, listing => (listing.file, 0)),
    listings: listed,
  }
}

pub fn one_file(file: FileState, modified: Moment) -> Finding {
  :found([FoundFile { state: file, modified }])
}

pub fn World.look(self, file: Str) -> Finding {
  if @unreadable.get(file) is some(reason) { return :unreadable(reason) }
  size = @sizes.get(file) else return :missing
  inode = @sizes.keys().find_where(name => name == file) else panic("it has a size")
  one_file(FileState { size, inode }, @modified.get(file) else Moment.epoch())
}

// A write of no bytes fills in a part of the file that's already there.
pub fn World.write(edit self, file: Str, bytes: Int) {
  @sizes.get_or_insert(file, 0) += bytes
  @modified[file] = @now
}

pub fn World.open(self, used: Size = 100 * gb) -> App {
  downloads = List.filled_by(@listings.size, inode => {
    Download.new(@listings[inode], FileRecord.new(FileState { size: 0, inode }, @now))
  })

  state = Board { settings: @settings, downloads, used, used_at: @now }
  App.new(state, Zone.new_utc(), @now, file => @look(file))
}

// A file, and the bytes that a write adds to it.
pub type Write = (Text, Int)

// Each second, these files are written and gain these bytes, and then the board looks.
pub fn World.watch(edit self, edit watching: App, writes: [Write], seconds: Int) {
  for _ in 0..seconds {
    @now += 1s
    for (file, bytes) in writes { @write(file, bytes) }
    watching.measure(@now, file => @look(file))
  }
}

// A second's writes to the listed files at these MB/s. One with a speed of 0 isn't written.
pub fn World.writes_at(self, speeds: [Int]) -> List<Write> {
  writes: List<Write> = List.filled_by(@listings.size, i => (@listings[i].file, speeds[i] * mb))
  writes.filter(((_, bytes)) => bytes > 0)
}

pub fn World.fetch(edit self, edit watching: App, speeds: [Int], seconds: Int = 5) {
  @watch(edit watching, @writes_at(speeds), seconds)
}

// Saves the board as JSON, and opens what that reads back as.
pub fn reopened(state: App, now: Moment, look: fn(Str) -> Finding) -> App {
  saved = json.decode_saved<Board>(json.encode(state.board)) catch e { panic("{e}") }
  expect saved == state.board
  App.new(saved, Zone.new_utc(), now, look)
}

pub fn World.reopen(self, edit state: App) { state = reopened(state, @now, file => @look(file)) }
