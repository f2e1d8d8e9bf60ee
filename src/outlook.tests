// What's predicted from speeds that are measured while the kept plan has others paused.
import ./app { App }
import ./board { Listing, Settings }
import ./calendar { FreeHours, MovieNight }
import ./helpers { at, clock }
import ./household { Child, World, gb, mb }

type Rate = Int where 1 <= it <= 6
type Gain = Int where -1 <= it <= 4

// Its speed before the plan is kept, and what it gains if the plan lets it run, in MB/s. Any listed
// limit is the higher of its two speeds.
data Drawn { speed: Rate, gain: Gain, has_limit: Bool }

fn Drawn.later_speed(self) -> Int { max(@speed + @gain, 1) }

fn Drawn.limit(self) -> Int? {
  if @has_limit { max(@speed, @later_speed()) * mb } else { none }
}

// The forecast, each download's preview, and the preview of trying each one's pause.
fn every_forecast(shown: App) -> List<Forecast> {
  var state = copy shown, forecasts: List<Forecast> = [shown.outlook.forecast]
  for i in 0..state.watches.size {
    state.select(i)
    if state.preview.forecast() is some(played) { forecasts.push(played) }
    state.toggle_pause()
    if state.preview.forecast() is some(played) { forecasts.push(played) }
    state.clear_pauses()
  }

  forecasts
}

test "a download keeps more than an even share just if it had that before the others paused" (
  drawn: [Drawn; 3],
  large: Child,
  has_spare_room: Bool,
  is_reopened: Bool,
) {
  // One download is too large for the allowance, so the plan has it wait for the free hours.
  capacity = (drawn.sum(child => child.speed) + if has_spare_room { 2 } else { 0 }) * mb
  line = Settings {
    capacity,
    allowance: 100 * gb,
    free_hours: FreeHours { from: clock(18), until: clock(22) },
    movie_night: MovieNight { at: clock(19, 30) },
  }

  listings = List.filled_by(3, i => Listing {
    ..household.listings()[i],
    expected: if i == large { 900 * gb } else { 20 * gb },
    limit: drawn[i].limit(),
  })

  var world = World.of(at("2027-01-09 17:00"), line, listings), state = world.open(used: 0)
  world.fetch(edit state, drawn.map(child => child.speed), seconds: 3)
  state.select(if large == 0 { 1 } else { 0 })
  :planned(_, pauses) = copy state.preview else return
  said = copy state.outlook.diagnosis.statuses
  state.keep_plan()

  is_paused = pauses.map(pause => pause.makes_way or pause.saves_data_until > 0)
  speeds = List.filled_by(3, i => if is_paused[i] { 0 } else { drawn[i].later_speed() })
  if is_reopened { world.reopen(edit state) }
  world.fetch(edit state, speeds, seconds: 16)
  var forgotten = copy state
  forgotten.forget_plan(world.now)
  would_say = forgotten.outlook.diagnosis.statuses

  // What each source would supply with nothing paused.
  wants = List.filled_by(3, i => {
    if is_paused[i] and said[i].is_source_bound() { return drawn[i].speed * mb }
    if would_say[i].is_source_bound() { speeds[i] * mb } else { drawn[i].limit() else capacity }
  })

  forecasts = every_forecast(state)
  for i, status in state.outlook.diagnosis.statuses {
    if not would_say[i].is_source_bound() { continue }
    room = state.outlook.line.capacity
    is_above_share = wants.sum(want => min(want, speeds[i] * mb)) > room
    was_above_share = wants.sum(want => min(want, drawn[i].speed * mb)) > room
    transfer = state.outlook.transfers[i]
    if not is_above_share or (said[i].is_source_bound() and was_above_share) {
      expect status == would_say[i] and transfer.keeps_speed
      continue
    }

    // Whoever runs beside it gets as much as it does, or else all that their source supplies.
    for played in forecasts {
      for stretch in played.stretches {
        for other, speed in stretch.speeds {
          expect speed == 0 or speed >= min(stretch.speeds[i], state.outlook.transfers[other].limit)
        }
      }
    }

    expect status.label() == "running" and transfer.limit == speeds[i] * mb
  }
}
