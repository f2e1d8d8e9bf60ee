import ./household { World, gb, mb }

test "finishing times come from the measured speeds" {
  var world = World.new(), app = world.open()
  world.fetch(edit app, [4, 4, 1])
  expect app.outlook.diagnosis.statuses == [:full_line, :full_line, :at_limit]

  // Ann and Cat finish together, and Ben then has the whole line for his last 12 GB.
  expect app.outlook.forecast.finishes == [some(11_995), some(11_995 + 1_334), some(11_995)]
  expect app.board.used == 100 * gb + 45 * mb
}

test "a restart costs allowance, and doesn't upset the measured speed" {
  var world = World.new(), app = world.open()
  world.fetch(edit app, [4, 4, 1])
  world.sizes["film.mkv"] = 0
  world.fetch(edit app, [4, 4, 1])
  expect app.board.used == 100 * gb + 90 * mb and app.watches[0].meter.speed() == 4 * mb
  expect app.outlook.transfers[0].remaining == 48 * gb - 20 * mb
}

test "a file that can't be looked at for a while isn't counted again" {
  var world = World.new(), app = world.open()
  world.fetch(edit app, [4, 4, 1])
  app.measure(world.now, _ => :unreadable("the disk is busy"))
  expect app.watches[0].problem == "the disk is busy" and app.outlook.forecast.finishes[0] is none
  world.fetch(edit app, [4, 4, 1])
  expect app.board.used == 100 * gb + 90 * mb and app.watches[0].problem is none
}

test "with the allowance used up, the forecast waits for the free hours" {
  var world = World.new(), app = world.open(used: 300 * gb)
  world.fetch(edit app, [0, 0, 0])
  expect app.outlook.diagnosis.statuses.all(status => status is :out_of_data)
  expect app.outlook.forecast.finishes[0] == 7 * 3_600 - 5 + 12_000
}

test "a deleted file has to be fetched from the start, unless it was complete" {
  var world = World.new(), app = world.open()
  world.sizes["songs.zip"] = 12 * gb
  world.fetch(edit app, [4, 4, 0])
  app.measure(world.now, _ => :missing)
  expect app.outlook.transfers.map(transfer => transfer.remaining) == [48 * gb, 60 * gb, 0]
}

type Rate = Int where 0 <= it <= 12

test "whatever is measured, no pause speeds up a download that's shown as held back by its source" (
  speeds: [Rate; 3],
  tried: [Bool; 3],
  chosen: Bool,
) {
  var world = World.new(), app = world.open(used: 0)
  world.fetch(edit app, [speeds[0], speeds[1], speeds[2]], seconds: 3)
  for i, is_paused in tried {
    app.select(i)
    if is_paused { app.toggle_pause() }
  }

  app.select(if chosen { 0 } else { 2 })
  played = app.preview.forecast() else return
  expect played.stretches.all(stretch => stretch.speeds.sum() <= 9 * mb)
  for i, status in app.outlook.diagnosis.statuses {
    if not status.is_source_bound { continue }
    before = app.outlook.forecast.stretches[0].speeds[i]
    expect before <= speeds[i] * mb
    expect played.stretches.all(stretch => stretch.speeds[i] <= before)
    expect (played.finishes[i] else Size.largest()) >= (app.outlook.forecast.finishes[i] else 0)
  }
}

test "after the clock was far ahead, typing the usage gets the renewals going again" {
  var world = World.new(), app = world.open()
  app.measure(world.now + 24h * 900, file => world.look(file))
  app.change_settings(household.settings(), 7 * gb, world.now)
  app.measure(world.now + 1s, file => world.look(file))
  expect app.board.used == 7 * gb
  app.measure(world.now + 24h * 31, file => world.look(file))
  expect app.board.used == 0
}

test "a file can't be listed again by a link, or by another spelling that the disk accepts" {
  var world = World.new(), app = world.open()
  again = Listing { owner: "Dad", file: "GAME.iso", expected: 60 * gb }
  expect app.add(again, world.now, file => world.look(file.lower_ascii())) fails Unlistable {
    reason: "it's already there as Ben's",
  }

  expect app.board.downloads.size == 3
}

test "a new file can be listed though it has the inode of one that was deleted" {
  var world = World.new(), app = world.open()
  new = Listing { owner: "Dad", file: "maps.bin", expected: 1 * gb }
  app.add(new, world.now, file => if file == new.file { world.look("game.iso") } else { :missing })
  expect app.board.downloads.size == 4
}
