// The lines, downloads and starting points that several features' tests share.
import ../board { Listing, Settings }
import ../helpers { at }
import ../household { World, gb, mb, plain_settings }
import ./family { Family }
import ./screen_text { row }

pub type Gigabytes = Int where 1 <= it <= 90
pub type Rate = Int where 0 <= it <= 6
pub type GrowthRate = Int where 1 <= it <= 6

pub fn with_free_hours() -> Settings { Settings { ..household.settings(), capacity: 10 * mb } }

// It has `left` GB to fetch, and its speed and its listed limit are in MB/s.
pub data Running { left: Int, speed: Int, limit: Int? = none }

pub const ann_and_ben = [Running { left: 54, speed: 5 }, Running { left: 72, speed: 5 }]

// The household's three downloads have been running at these speeds, in MB/s.
pub fn downloading(speeds: [Int; 3], used: Size = 100 * gb) -> Family {
  var world = World.new(), opened = world.open(used)
  world.fetch(edit opened, speeds)
  Family.new(world, opened)
}

// At this time on Saturday, the board has been watching Ann's download, and any of Ben's and Cat's.
pub fn watched_until(
  time: Str,
  downloads: [Running],
  line: Settings = plain_settings(),
  used: Size = 0,
) -> Family {
  seconds = 20
  listings = List.filled_by(downloads.size, i => Listing {
    ..household.listings()[i],
    expected: downloads[i].left * gb + downloads[i].speed * mb * seconds,
    limit: downloads[i].limit.map(limit => limit * mb),
  })

  var world = World.of(at("2027-01-09 {time}") - 1s * seconds, line, listings)
  var opened = world.open(used)
  world.fetch(edit opened, downloads.map(download => download.speed), seconds)
  Family.new(world, opened)
}

// The plan for Ann's download is kept at 17:30.
pub fn keeping(
  downloads: [Running] = ann_and_ben,
  line: Settings = plain_settings(),
  used: Size = 0,
) -> Family {
  var family = watched_until("17:30", downloads, line, 0)
  _ = family.press("s\t\t{used} B\rk")
  expect family.board().kept is not none
  family
}

// Ben's has been paused since the plan was kept, and at 19:00 Ann's is done.
pub fn anns_is_done() -> Family {
  var family = keeping()
  _ = family.reopen("09 18:59", [10, 0])
  _ = family.fetch([10, 0], seconds: 59)
  expect row(family.press(), "Ben").contains("paused") and family.waiting() == []
  _ = family.fetch([10, 0], seconds: 1)
  family
}

// Ben's runs only in the free hours until 1 Feb.
pub fn saving_data() -> Family {
  keeping([ann_and_ben[0], Running { left: 252, speed: 5 }], with_free_hours(), used: 200 * gb)
}

pub const ready_at_seven = "On track: Ann's film.mkv is ready by 19:00."

// These are complete before the board is opened.
pub const maps = Listing { owner: "Ann", file: "maps.zip", expected: 2 * gb }
pub const songs = Listing { owner: "Cat", file: "songs.zip", expected: 1 * gb }

// These have 36 and 18 GB left after 20 seconds at 5 MB/s.
pub const game = Listing { owner: "Ben", file: "game.iso", expected: 36_100 * mb }
pub const film = Listing { owner: "Ann", file: "film.mkv", expected: 18_100 * mb }

// It's 17:30, 100 GB is used, and the unfinished downloads have been measured at 5 MB/s.
pub fn end_of_week(listed: [Listing] = [maps, game, songs, film]) -> Family {
  var world = World.of(at("2027-01-09 17:30") - 20s, plain_settings(), listed)
  speeds = listed.map(listing => if listing == maps or listing == songs { 0 } else { 5 })
  for i, listing in listed {
    if speeds[i] == 0 { world.sizes[listing.file] = listing.expected }
  }

  var opened = world.open()
  world.fetch(edit opened, speeds, seconds: 20)
  opened.change_settings(plain_settings(), 100 * gb, world.now)
  Family.new(world, opened)
}
