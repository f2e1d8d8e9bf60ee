// What's charged for downloads that were paused to save data when the board was closed.
import ../helpers { at }
import ../household { gb }
import ./family { Family }
import ./screen_text { row, verdict }
import ./situations { Running, keeping, with_free_hours }

type Load = Int where 0 <= it <= 250
type HoursClosed = Int where 1 <= it <= 40

// It's 19:00, Ann's is done, and 254 GB is used. The others run only in the free hours, and have
// been going at these speeds.
fn at_bedtime(speeds: [Int]) -> Family {
  large = List.filled(speeds.size, Running { left: 252, speed: 10 / (speeds.size + 1) })
  ann = Running { left: 54, speed: large[0].speed }
  var family = keeping([ann] + large, with_free_hours(), used: 200 * gb)
  _ = family.reopen("09 18:59", [10] + large.map(_ => 0))
  _ = family.fetch([10] + large.map(_ => 0), seconds: 40)
  _ = family.fetch([10] + speeds, seconds: 20)
  _ = family.press("s\t\t254 GB\r")
  family
}

// While the board is closed, the file gains these GB, and is last written at `time`.
fn Family.arrive(edit self, file: Str, gigabytes: Int, time: Moment) {
  @world.sizes[file] += gigabytes * gb
  @world.modified[file] = time
}

test "a download that was paused to save data is trusted to have used the free hours" {
  var family = at_bedtime([0])
  expect row(family.press(), "Ben").contains("paused")
  (gigabytes, time, used) = each((215, "05:59", 254), (240, "06:40", 278))
  family.arrive("game.iso", gigabytes, at("2027-01-10 {time}"))
  shown = family.reopen("10 08:00", [0, 0])
  expect family.board().used == used * gb and verdict(shown).starts_with("On track")
}

test "two downloads that were paused to save data share the free hours" {
  var family = at_bedtime([0, 0])
  for file in ["game.iso", "songs.zip"] { family.arrive(file, 120, at("2027-01-10 06:40")) }
  _ = family.reopen("10 08:00", [0, 0, 0])
  expect family.board().used == 278 * gb
}

test "a download that was still growing at closing, or had no kept pause, isn't trusted" {
  (speed, keys) = each((1, ""), (0, "x"))
  var family = at_bedtime([speed])
  _ = family.press(keys)
  family.arrive("game.iso", 215, at("2027-01-10 05:59"))
  _ = family.reopen("10 08:00", [0, 0])
  expect family.board().used / gb == 254 + 97
}

test "paused downloads are charged just what the free hours before their last writes can't hold" (
  arrivals: [(Load, HoursClosed); 2],
) {
  var family = at_bedtime([0, 0])
  for i, (gigabytes, hours) in arrivals {
    family.arrive(["game.iso", "songs.zip"][i], gigabytes, family.world.now + 1h * hours - 1s)
  }

  // Each free hour carries 36 GB, which go first to the download that stopped first.
  var left = arrivals.map(((gigabytes, hours)) => (hours, gigabytes)).sorted()
  for hour in 0..40 {
    var room = if (19 + hour) % 24 < 6 { 36 } else { 0 }
    for edit arrival in left {
      carried = if hour < arrival.0 { min(arrival.1, room) } else { 0 }
      arrival.1 -= carried
      room -= carried
    }
  }

  _ = family.reopen("11 12:00", [0, 0, 0])
  expect family.board().used == (254 + left.sum(arrival => arrival.1)) * gb
}

test "a glance at the board doesn't lose the trust in a pause, unless it finds the file growing" {
  var family = at_bedtime([0])
  _ = family.reopen("09 19:01", [0, 0])
  speed = each(0, 1)
  expect row(family.fetch([0, speed], seconds: 1), "Ben").contains("measuring")
  family.arrive("game.iso", 215, at("2027-01-10 05:59"))
  _ = family.reopen("10 08:00", [0, 0])
  expect family.board().used / gb == 254 + speed * 97
}
