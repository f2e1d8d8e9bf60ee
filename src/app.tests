import time
import ./calendar { MovieNight }
import ./file_record { FileState }
import ./helpers { at, clock }
import ./household { Child, World, gb, mb, one_file }
import ./status { Status }

test "finishing times come from the measured speeds" {
  var world = World.new(), app = world.open()
  world.fetch(edit app, [4, 4, 1])
  expect app.outlook.diagnosis.statuses == [:full_line, :full_line, :at_limit]

  // Ann and Cat finish together, and Ben then has the whole line for his last 12 GB.
  expect app.outlook.forecast.finishes == [some(11_995), some(11_995 + 1_334), some(11_995)]
  expect app.board.used == 100 * gb + 45 * mb
}

test "a restart costs allowance, and doesn't upset the measured speed" {
  var world = World.new(), app = world.open()
  world.fetch(edit app, [4, 4, 1])
  world.sizes["film.mkv"] = 0
  world.fetch(edit app, [4, 4, 1])
  expect app.board.used == 100 * gb + 90 * mb and app.watches[0].meter.speed() == 4 * mb
  expect app.outlook.transfers[0].remaining == 48 * gb - 20 * mb
}

test "a file that can't be looked at for a while isn't counted again" {
  var world = World.new(), app = world.open()
  world.fetch(edit app, [4, 4, 1])
  app.measure(world.now, _ => :unreadable("the disk is busy"))
  expect app.watches[0].problem == "the disk is busy" and app.outlook.forecast.finishes[0] is none
  world.fetch(edit app, [4, 4, 1])
  expect app.board.used == 100 * gb + 90 * mb and app.watches[0].problem is none
}

test "with the allowance used up, the forecast waits for the free hours" {
  var world = World.new(), app = world.open(used: 300 * gb)
  world.fetch(edit app, [0, 0, 0])
  expect app.outlook.diagnosis.statuses.all(status => status is :out_of_data)
  expect app.outlook.forecast.finishes[0] == 7 * 3_600 - 5 + 12_000
}

test "the line is taken to work beyond the allowance only while a file grows in metered hours" {
  var world = World { ..World.new(), now: at("2027-01-09 05:59") }, app = world.open(used: 300 * gb)
  world.fetch(edit app, [4, 4, 1], seconds: 60)
  world.fetch(edit app, [0, 0, 0], seconds: 1)
  expect not app.outlook.is_beyond_allowance
  world.fetch(edit app, [0, 0, 0], seconds: 20)
  world.fetch(edit app, [4, 0, 0], seconds: 1)
  expect app.outlook.diagnosis.statuses == [:measuring, :stopped, :stopped]
  match each("stops", "finishes", "is deleted") {
    "stops" => world.fetch(edit app, [0, 0, 0], seconds: 15)
    "finishes" => {
      world.sizes["film.mkv"] = 48 * gb
      world.fetch(edit app, [0, 0, 0], seconds: 1)
    }
    else =>
      app.measure(world.now, file => if file == "film.mkv" { :missing } else { world.look(file) })
  }

  expect not app.outlook.is_beyond_allowance and app.outlook.diagnosis.statuses[1] is :out_of_data
}

test "a file that's written in bursts is still growing beyond the allowance between them" {
  var world = World.new(), app = world.open(used: 300 * gb)
  for second in 1..=120 {
    world.fetch(edit app, [if second % 30 == 1 { 16 } else { 0 }, 0, 0], seconds: 1)
    if second > 60 { expect app.outlook.is_beyond_allowance }
  }
}

test "going beyond this month's allowance doesn't stop next month's from running out" {
  listing = Listing { owner: "Ann", file: "film.mkv", expected: 900 * gb }
  var world = World.of(at("2027-01-31 23:00"), household.plain_settings(), [listing])
  var app = world.open(used: 300 * gb)
  world.fetch(edit app, [10])
  expect app.outlook.forecast.phases(0)[0].end == 3_595 + 30_000
  expect app.outlook.forecast.runs_out == 3_595 + 30_000
}

test "a file that was filled in while the board was closed can't be measured for the rest of that minute" {
  var world = World.new(), app = world.open()
  world.sizes["film.mkv"] = 48 * gb
  world.fetch(edit app, [0, 0, 0])
  world.now += 1h
  world.write("film.mkv", 0)
  seconds = each(0, 59, 60)
  world.now += 1s * seconds
  world.reopen(edit app)
  expect app.outlook.diagnosis.statuses[0]
    == if seconds < 60 { Status.being_filled } else { :finished }
  expect app.board.used == 148 * gb
}

test "a complete file that's copied to its final name is done" {
  var world = World.new(), app = world.open()
  for inode in [7, 7, 8] {
    world.now += 1s
    modified = at("2027-01-09 17:00") + if inode == 7 { 1s } else { 3s }
    app.measure(world.now, file => {
      if file == "film.mkv" {
        one_file(FileState { size: 48 * gb, inode }, modified)
      } else {
        :missing
      }
    })

    expect app.outlook.diagnosis.statuses[0] is :finished
  }
}

test "a deleted file has to be fetched from the start, unless it was complete" {
  var world = World.new(), app = world.open()
  world.sizes["songs.zip"] = 12 * gb
  world.fetch(edit app, [4, 4, 0])
  app.measure(world.now, _ => :missing)
  expect app.outlook.transfers.map(transfer => transfer.remaining) == [48 * gb, 60 * gb, 0]
}

type Rate = Int where 0 <= it <= 12

test "whatever is measured, no pause speeds up a download that's shown as held back by its source" (
  speeds: [Rate; 3],
  tried: [Bool; 3],
  chosen: Bool,
) {
  var world = World.new(), app = world.open(used: 0)
  world.fetch(edit app, [speeds[0], speeds[1], speeds[2]], seconds: 3)
  for i, is_paused in tried {
    app.select(i)
    if is_paused { app.toggle_pause() }
  }

  app.select(if chosen { 0 } else { 2 })
  played = app.preview.forecast() else return
  expect played.stretches.all(stretch => stretch.speeds.sum() <= 9 * mb)
  for i, status in app.outlook.diagnosis.statuses {
    if not status.is_source_bound() { continue }
    before = app.outlook.forecast.stretches[0].speeds[i]
    expect before <= speeds[i] * mb
    expect played.stretches.all(stretch => stretch.speeds[i] <= before)
    expect (played.finishes[i] else Size.largest()) >= (app.outlook.forecast.finishes[i] else 0)
  }
}

type Share = Int where 0 <= it <= 6

test "a download that its source holds back has its measured speed whenever it runs" (
  drawn: [(Share, Bool); 3],
  tried: [Bool; 3],
  chosen: Child,
) {
  speeds: List<Int> = drawn.map(((speed, _)) => speed)
  listings = List.filled_by(3, i => Listing {
    ..household.listings()[i],
    limit: if drawn[i].1 and speeds[i] > 0 { some(speeds[i] * mb) } else { none },
  })

  line = Settings { ..household.settings(), capacity: max(speeds.sum(), 1) * mb + each(0, 3) * mb }
  var world = World.of(at("2027-01-09 17:00"), line, listings), app = world.open()
  world.fetch(edit app, speeds, seconds: 3)
  for i, is_paused in tried {
    app.select(i)
    if is_paused { app.toggle_pause() }
  }

  // The preview of starting a download has even shares.
  app.select(chosen)
  var stretches = copy app.outlook.forecast.stretches
  if app.preview.forecast() is some(played) and (speeds[chosen] > 0 or app.is_trying_pauses()) {
    stretches.extend(played.stretches)
  }

  for i, status in app.outlook.diagnosis.statuses {
    if not status.is_source_bound() { continue }
    expect stretches[0].speeds[i] == speeds[i] * mb
    expect stretches.all(stretch => stretch.speeds[i] == 0 or stretch.speeds[i] == speeds[i] * mb)
  }
}

// These are in tenths of a second, so that the writes needn't fall on the looks.
type Gap = Int where 20 <= it <= 600
type Delay = Int where 1 <= it <= 300
type WriteCount = Int where 3 <= it <= 5

test "whatever it did before, a file that's written at steady gaps shows its speed until it stops" (
  before: [Share; 8],
  delay: Delay,
  gap: Gap,
  writes: WriteCount,
) {
  listing = Listing { owner: "Ann", file: "film.mkv", expected: 48 * gb }
  var world = World.of(at("2027-01-09 12:00"), household.plain_settings(), [listing])
  var app = world.open()
  for speed in before { world.fetch(edit app, [speed], seconds: 1) }
  world.fetch(edit app, [0], seconds: 1)

  // It fetches 800 kB/s.
  first = world.now + 100ms * delay
  last = first + 100ms * gap * (writes - 1)
  stop = last + max(100ms * gap * 2, 15s)
  var now = world.now, size = world.sizes[listing.file], modified = world.now - 1s, written = 0
  while now < stop + 2s {
    now += 1s
    if written < writes and first + 100ms * gap * written <= now {
      modified = first + 100ms * gap * written
      size += 80_000 * gap
      written += 1
    }

    app.measure(now, _ => one_file(FileState { size, inode: 0 }, modified))
    if written < 3 { continue }
    expect app.outlook.diagnosis.statuses[0]
      == if now < stop { Status.slow_source } else { :stopped }
    if now < stop { expect 640_000 <= app.outlook.transfers[0].limit <= 960_000 }
  }
}

test "after the clock was far ahead, typing the usage gets the renewals going again" {
  var world = World.new(), app = world.open()
  app.measure(world.now + 24h * 900, file => world.look(file))
  app.change_settings(household.settings(), 7 * gb, world.now)
  app.measure(world.now + 1s, file => world.look(file))
  expect app.board.used == 7 * gb
  app.measure(world.now + 24h * 31, file => world.look(file))
  expect app.board.used == 0
}

test "a file can't be listed again by a link, or by another spelling that the disk accepts" {
  var world = World.new(), app = world.open()
  again = Listing { owner: "Dad", file: "GAME.iso", expected: 60 * gb }
  expect app.add(again, world.now, file => world.look(file.lower_ascii())) fails Unlistable {
    reason: "it's already there as Ben's",
  }

  expect app.board.downloads.size == 3
}

test "a file that was listed under two names before it appeared is counted once" {
  var world = World.new(), app = world.open()
  for name in ["maps.bin", "MAPS.bin"] {
    app.add(Listing { owner: "Dad", file: name, expected: 1 * gb }, world.now, _ => :missing)
  }

  world.sizes["maps.bin"] = 5 * mb
  app.measure(world.now + 1s, file => world.look(file.lower_ascii()))
  expect app.board.used == 100 * gb + 5 * mb
  expect app.watches[4].problem == "it's already there as Dad's"

  // Either of them can be dropped, and the other carries on from there.
  app.select(each(3, 4))
  app.remove_selected(world.now + 1s)
  world.sizes["maps.bin"] = 7 * mb
  app.measure(world.now + 2s, file => world.look(file.lower_ascii()))
  expect app.board.used == 100 * gb + 7 * mb and app.watches[3].problem is none
}

test "a new file can be listed though it has the inode of one that was deleted" {
  var world = World.new(), app = world.open()
  new = Listing { owner: "Dad", file: "maps.bin", expected: 1 * gb }
  app.add(new, world.now, file => if file == new.file { world.look("game.iso") } else { :missing })
  expect app.board.downloads.size == 4
}

test "files on two drives aren't taken for one because they have the same inode" {
  var world = World.new(), app = world.open()
  new = Listing { owner: "Dad", file: "drive/maps.bin", expected: 1 * gb }
  app.add(new, world.now, file => {
    created = world.now - if file == new.file { 1h } else { 2h }
    one_file(FileState { size: 0, inode: 12, created }, world.now)
  })

  expect app.board.downloads.size == 4
}

type Hours = Int where 1 <= it <= 30

type Event =
  | fetch([Rate; 3])
  | restart(Child)
  | edit_size(Child)
  | try_pause(Child)
  | change_speed
  | type_usage(Rate)
  | sit_idle(Hours)
  | reopen

type Events = List<Event> where it.size <= 20

// The household's free hours are from midnight until 06:00.
fn is_metered(moment: Moment) -> Bool { time.time_of_day(moment).hour >= 6 }

test "the month's usage matches the provider's meter, whatever the family does" (events: Events) {
  var world = World { ..World.new(), now: at("2027-01-30 22:30") }, app = world.open()
  var meter = 100 * gb
  for event in events {
    match event {
      :fetch(speeds) => {
        world.fetch(edit app, [speeds[0], speeds[1], speeds[2]], seconds: 1)
        if is_metered(world.now) { meter += speeds.sum() * mb }
      }
      :restart(child) => {
        world.sizes[household.listings()[child].file] = 0
        app.measure(world.now, file => world.look(file))
      }
      :edit_size(child) => {
        app.select(child)
        listing = Listing { ..household.listings()[child], expected: 5 * mb }
        app.change_selected(listing, world.now, file => world.look(file))
      }
      :try_pause(child) => {
        app.select(child)
        app.toggle_pause()
      }
      :change_speed =>
        app.change_settings(Settings { ..household.settings(), capacity: 20 * mb }, none, world.now)
      :type_usage(gigabytes) => {
        meter = gigabytes * gb
        app.change_settings(household.settings(), meter, world.now)
      }
      :sit_idle(hours) => {
        if time.date(world.now + 1h * hours).month != time.date(world.now).month { meter = 0 }
        world.now += 1h * hours
        app.measure(world.now, file => world.look(file))
      }
      :reopen => world.reopen(edit app)
    }

    expect app.board.used == meter
  }
}

// Follows the plan on the screen by the clock on the wall, which the proofs know nothing of. It's
// Saturday 30 January, so from Monday on, movie night is in the next month's allowance.
fn expect_kept_promise(app: App, weekday: Int) {
  :planned(played, _) = app.preview else return
  movie_night = at("2027-01-30 19:30") + 24h * (weekday - 6).floor_mod(7)
  var arrived = 0, january = app.board.used, february = 0
  for stretch in played.stretches {
    var moment = app.outlook.now + 1s * stretch.start
    while moment < app.outlook.now + 1s * stretch.end {
      next = min(moment.round_down(30m) + 30m, app.outlook.now + 1s * stretch.end)
      seconds = (next - moment).seconds()
      if moment < movie_night { arrived += stretch.speeds[app.selected] * seconds }
      charged = if is_metered(moment) { stretch.speeds.sum() * seconds } else { 0 }
      if moment < at("2027-02-01 00:00") {
        january += charged
      } else if moment < at("2027-03-01 00:00") {
        february += charged
      }

      moment = next
    }
  }

  download = app.board.downloads[app.selected]
  monthly = app.board.settings.allowance else panic("the household has one")
  expect download.followed.size() + arrived >= download.listing.expected

  // A line that's cut off leaves less than a second's worth.
  most = monthly - app.board.settings.capacity
  expect january <= most
  expect february <= most or movie_night < at("2027-02-01 00:00")
}

test "a plan's promise holds by the calendar, on either side of the renewal" {
  var world = World { ..World.new(), now: at("2027-01-30 17:00") }, app = world.open()
  world.fetch(edit app, [4, 4, 1])

  weekday = each(1..=7)
  settings = Settings {
    ..household.settings(),
    allowance: each(50, 100, 300) * gb,
    movie_night: MovieNight { weekday, at: clock(19, 30) },
  }

  app.change_settings(settings, each(0, 45) * gb, world.now)

  // Ben's game would use up either month's allowance if nothing held it back.
  app.select(1)
  larger = Listing { ..household.listings()[1], expected: 900 * gb }
  app.change_selected(larger, world.now, file => world.look(file))
  app.select(0)
  is_short = weekday == 6 and (settings.allowance else 0) - app.board.used < 48 * gb
  expect (app.preview is :planned(_, _)) == not is_short
  expect_kept_promise(app, weekday)
}
