// The last minutes of a month, with a minute of free hours and then movie night.
import ./app { App }
import ./board { Listing, Settings }
import ./calendar { FreeHours, MovieNight }
import ./helpers { at, clock }
import ./household { Child, World, mb }
import ./sharing { Source }

const capacity = 12 * mb
const allowance = 4_000 * mb

fn is_free(now: Moment) -> Bool { at("2027-01-31 23:56") <= now < at("2027-01-31 23:57") }

type Rate = Int where 0 <= it <= 8
type Hundreds = Int where 1 <= it <= 25
type Event = fetch([Rate; 3]) | keep(Child) | leave(Hundreds) | reopen

// What the family agreed, as they read it off the screen.
data Agreement {
  chosen: Size,
  makes_way: List<Bool>,
  saves_data_until: List<Moment>,
  was_used_up: Bool,
}

// Follows the agreement a second at a time, with the sources that the board believes in. Returns
// true if its download is in time and the allowance lasts.
fn works_out(agreed: Agreement, state: App, world: World) -> Bool {
  var left: List<Int> = world.listings.map(listing => listing.expected - world.sizes[listing.file])
  var now = world.now, used = state.board.used
  while now < at("2027-02-01 00:00") {
    if now == at("2027-01-31 23:58") and left[agreed.chosen] > 0 { return false }
    sources = List.filled_by(left.size, i => {
      is_paused = (agreed.makes_way[i] and left[agreed.chosen] > 0)
        or (now < agreed.saves_data_until[i] and not is_free(now))
      if is_paused or left[i] <= 0 {
        Source { limit: 0 }
      } else {
        state.outlook.transfers[i].source()
      }
    })

    for i, speed in sharing.speeds(state.outlook.line.capacity, sources) {
      left[i] -= speed
      if not is_free(now) { used += speed }
    }

    now += 1s
  }

  // A plan that began with none left can only keep to the free hours.
  used < allowance or (agreed.was_used_up and used == state.board.used)
}

test "whatever the family does, a plan is on track just if following it from now would work" (
  sizes: [Hundreds; 3],
  first: [Rate; 3],
  left: Hundreds,
  events: [Event; 8],
) {
  line = Settings {
    capacity,
    allowance,
    free_hours: FreeHours { from: clock(23, 56), until: clock(23, 57) },
    movie_night: MovieNight { at: clock(23, 58) },
  }

  listings = List.filled_by(3, i => {
    Listing { ..household.listings()[i], expected: sizes[i] * 100 * mb, limit: none }
  })

  var world = World.of(at("2027-01-31 23:55"), line, listings), state = world.open()
  var agreement: Agreement? = none
  start: List<Event> = [:fetch(first), :leave(left), :keep(0)]
  for event in start + events[..] {
    match event {
      :fetch(rates) => for _ in 0..17 {
        speeds = List.filled_by(3, i => {
          min(rates[i], (listings[i].expected - world.sizes[listings[i].file]) / mb)
        })

        world.fetch(edit state, speeds, seconds: 1)
      }
      :leave(hundreds) => state.change_settings(line, allowance - hundreds * 100 * mb, world.now)
      :keep(chosen) => {
        state.select(chosen)
        :planned(_, pauses) = copy state.preview else continue
        agreement = Agreement {
          chosen,
          makes_way: pauses.map(pause => pause.makes_way),
          saves_data_until: pauses.map(pause => world.now + 1s * pause.saves_data_until),
          was_used_up: state.board.used >= allowance,
        }

        state.keep_plan()
      }
      :reopen => {
        kept = copy state.board.kept
        world.reopen(edit state)
        expect state.board.kept == kept
      }
    }

    expect state.outlook.forecast.stretches.all(stretch => stretch.speeds.sum() <= capacity)

    agreed = agreement else continue
    statuses = state.outlook.diagnosis.statuses
    if state.verdict is none {
      expect statuses[agreed.chosen] is :finished
      continue
    }

    expect (state.verdict is some(:on_track(_))) == works_out(agreed, state, world)

    // Nobody who's paused, nor the plan's own download, is left out.
    for i, status in statuses {
      is_saving = world.now < agreed.saves_data_until[i] and not is_free(world.now)
      is_making_way = agreed.makes_way[i] and statuses[agreed.chosen] is not :finished
      if i == agreed.chosen or is_saving or is_making_way { expect not status.is_left_out() }
    }
  }
}

test "a plan that has just been kept is on track, with the times of its preview" (
  drawn: [(Hundreds, Rate); 3],
  left: Hundreds,
  chosen: Child,
) {
  speeds: List<Int> = drawn.map(((_, speed)) => speed)
  listings = List.filled_by(3, i => {
    Listing { ..household.listings()[i], expected: drawn[i].0 * 4_000 * mb, limit: none }
  })

  line = Settings {
    ..household.settings(),
    capacity: max(speeds.sum(), 1) * mb,
    movie_night: MovieNight { weekday: each(6, 7), at: clock(19, 30) },
  }

  var world = World.of(at("2027-01-09 17:00"), line, listings)
  var state = world.open(used: (300 - left * 10) * 1_000 * mb)
  world.fetch(edit state, speeds, seconds: 3)
  state.select(chosen)
  :planned(played, _) = copy state.preview else return
  state.keep_plan()
  expect state.verdict is some(:on_track(_))
  expect state.outlook.forecast == played
}

type Stint = Int where 1 <= it <= 17
type Slack = Int where -2 <= it <= 3

// The downloads run at these speeds for some seconds, and then the plan for one of them is kept.
data Round { speeds: [Rate; 3], seconds: Stint, chosen: Child, is_reopened: Bool }

test "whatever was measured or kept before, keeping a plan changes nothing that it promised" (
  drawn: [(Hundreds, Bool); 3],
  rounds: [Round; 3],
  slack: Slack,
  left: Hundreds,
  is_tonight: Bool,
) {
  // The first speeds fill a little more or less than the line, and are any listed limits.
  first = rounds[0].speeds
  listings = List.filled_by(3, i => Listing {
    ..household.listings()[i],
    expected: drawn[i].0 * 4_000 * mb,
    limit: if drawn[i].1 and first[i] > 0 { some(first[i] * mb) } else { none },
  })

  line = Settings {
    ..household.settings(),
    capacity: max(first.sum(), 2) * mb + slack * 400_000,
    movie_night: MovieNight { weekday: if is_tonight { 6 } else { 7 }, at: clock(19, 30) },
  }

  var world = World.of(at("2027-01-09 17:00"), line, listings)
  var state = world.open(used: (300 - left * 10) * 1_000 * mb)
  for round in rounds {
    if round.is_reopened { world.reopen(edit state) }
    world.fetch(edit state, round.speeds.map(speed => speed), round.seconds)
    for chosen in 0..3 {
      var trial = copy state
      trial.select(chosen)
      :planned(played, _) = copy trial.preview else continue
      trial.keep_plan()
      expect trial.verdict == some(:on_track(played.finishes[chosen] else panic("it's promised")))
      expect trial.outlook.is_beyond_allowance or trial.outlook.forecast == played
    }

    state.select(round.chosen)
    state.keep_plan()
  }
}
