import ./belief { Belief }
import ./board { Listing }
import ./calendar { FreeHours, MovieNight }
import ./file_record { FileState }
import ./helpers { at, clock }
import ./kept_plan { KeptPlan }
import ./sharing { Source }
import ./units { Amount }

// Has one empty file, free hours from midnight until 06:00, and 1,000 bytes used.
fn board_at(start: Str) -> Board {
  settings = Settings {
    capacity: 1_000,
    allowance: 5_000,
    free_hours: FreeHours { from: clock(0), until: clock(6) },
    movie_night: MovieNight { at: clock(19, 30) },
  }

  download = Download.new(
    Listing { owner: "Ann", file: "film.mkv", expected: 9_000 },
    FileRecord.new(FileState { size: 0, inode: 1 }, at(start)),
  )

  Board { settings, downloads: [download], used: 1_000, used_at: at(start) }
}

fn Board.see(edit self, size: Amount, now: Str, modified: Str? = none) {
  advance(edit self, Zone.new_utc(), at(now))
  @see_file(FileState { size, inode: 1 }, at(modified else now), at(now))
}

fn Board.see_file(edit self, file: FileState, modified: Moment, now: Moment) {
  var room = FreeRoom.new()
  _ = observe(edit self, 0, [FoundFile { state: file, modified }], edit room, Zone.new_utc(), now)
}

test "bytes that are fetched again count against the allowance again" {
  var board = board_at("2027-01-09 12:00")
  board.see(800, "2027-01-09 12:01")
  board.see(100, "2027-01-09 12:02")
  board.see(800, "2027-01-09 12:03")
  expect board.used == 1_000 + 800 + 800 and board.allowance_left() == 2_400
}

test "the free hours cost nothing, even for a restart" {
  var board = board_at("2027-01-09 01:00")
  board.see(800, "2027-01-09 01:01")
  board.see(100, "2027-01-09 01:02")
  expect board.used == 1_000
}

test "what arrived while the board was closed is spread over that time" {
  var board = board_at("2027-01-09 22:00")
  board.see(990, "2027-01-10 08:00")
  expect board.used == 1_000 + 397  // Four hours and a second, out of ten hours and a second.
}

test "a file that stopped growing before the free hours gets none of them" {
  var board = board_at("2027-01-09 22:00")
  board.see(990, "2027-01-10 08:00", modified: "2027-01-09 23:30")
  expect board.used == 1_990
}

test "a file that was begun after the free hours gets none of them" {
  var board = board_at("2027-01-09 22:00")
  file = FileState { size: 990, inode: 2, created: at("2027-01-10 07:00") }
  now = at("2027-01-10 08:00")
  board.see_file(file, now, now)
  expect board.used == 1_990
}

test "a file that was copied into place in the free hours didn't all arrive then" {
  var board = board_at("2027-01-09 22:00")
  copied = at("2027-01-10 02:00")
  file = FileState { size: 90_000, inode: 2, created: copied }
  board.see_file(file, copied, at("2027-01-10 08:00"))
  expect board.used == 1_000 + 44_997  // Two hours, out of four hours and a second.
}

test "a file's date is ignored if it's in the past or the future" {
  var board = board_at("2027-01-09 12:00")
  board.see(500, "2027-01-09 12:01", modified: each("2020-01-01 03:00", "2099-01-01 03:00"))
  expect board.used == 1_500
}

test "the count starts again at the renewal, without last month's bytes" {
  var board = board_at("2027-01-31 12:00")
  board.see(500, "2027-02-01 12:00", modified: "2027-01-31 13:00")
  expect board.used == 0
  board.see(700, "2027-02-01 12:01")
  expect board.used == 200
}

test "setting the clock back loses no usage" {
  var board = board_at("2027-02-01 12:00")
  board.see(500, "2027-01-31 12:00")
  expect board.used == 1_500
}

test "a clock that's set back past the renewal and then put right doesn't renew again" {
  var board = board_at("2027-02-10 12:00")
  board.see(0, each("2027-01-31 12:00", "1970-01-02 00:00"))
  board.see(0, "2027-02-10 12:05")
  expect board.used == 1_000
  board.see(0, "2027-03-01 00:00")
  expect board.used == 0
}

test "going over the allowance leaves none, and not less than none" {
  var board = board_at("2027-01-09 12:00")
  board.see(9_000, "2027-01-09 12:01")
  expect board.used == 10_000 and board.allowance_left() == 0
}

// At the last look, its download said "paused" under a pause that saves data until `end`.
fn trusting(start: Str, end: Str) -> Board {
  role = Role {
    ..Role.new(Belief.measured(Source { limit: 1_000 })),
    saves_data_until: at(end),
    is_saving_data: true,
  }

  Board {
    ..board_at(start),
    kept: KeptPlan { aim: none, roles: Map.of_pairs([("film.mkv", role)]) },
  }
}

test "a pause isn't trusted for a file that was written once it had ended" {
  var board = trusting("2027-01-09 22:00", end: "2027-01-10 08:00")
  (modified, charged) = each(("2027-01-10 07:59", 0), ("2027-01-10 08:00", 397))
  board.see(990, "2027-01-10 09:00", modified)
  expect board.used == 1_000 + charged
}

test "a trusted file has only the free hours since it was created" {
  var board = trusting("2027-01-09 22:00", end: "2027-02-01 00:00")
  (created, charged) = each(("05:00", 0), ("05:50", 300_000), ("06:30", 900_000))
  file = FileState { size: 900_000, inode: 2, created: at("2027-01-10 {created}") }
  board.see_file(file, at("2027-01-10 07:00"), at("2027-01-10 08:00"))
  expect board.used == 1_000 + charged
}

test "what a trusted file can't have fetched in the free hours is split at the renewal" {
  var board = trusting("2027-01-31 22:00", end: "2027-03-01 00:00")
  board.see(21_600_000 + 990, "2027-02-01 08:00")
  expect board.used == 496  // Two hours and a second, out of four hours and a second.
}
