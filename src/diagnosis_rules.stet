// The terms that the claims about a diagnosis use.
part of diagnosis

pub spec fn Diagnosis.covers(self, count: Int) -> Bool {
  @statuses.size == count
    and @limits.size == count
    and @even_limits.size == count
    and @keeps_speed.size == count
    and every i in 0..count { @even_limits[i] <= @limits[i] }
}

// The status is true to what's known of the download's file.
spec fn is_true_to(status: Status, reading: Reading) -> Bool {
  (status is :cant_look(_, _)) == (reading.problem is not none)
    and (status.completion() is :being_filled) == reading.is_being_filled
    and (if reading.believed() is none and (reading.is_missing or reading.remaining == 0) {
      not status.is_in_forecast()
    })
    and (if status.completion() is :finished {
      reading.remaining == 0 and (reading.speed == 0 or not reading.is_past_size)
    })
    and if status.completion() is :past_size | :maybe_finished { reading.is_past_size }
}

// A download has any source that's believed of it, and isn't left out for standing still. Any other
// is served first just if it's shown as held back by its source, and gets nothing if it's left out.
spec fn Diagnosis.has_right_source(self, index: Int, reading: Reading) -> Bool {
  require 0 <= index < @statuses.size and @covers(@statuses.size)

  status = @statuses[index]
  match reading.believed() {
    some(believed) => @limits[index] == believed.limit
      and (if @keeps_speed[index] { believed.keeps_speed })
      and (if status.is_source_bound() { @keeps_speed[index] })
      and (status.is_in_forecast() or status is :past_size | :maybe_finished)
    none => @keeps_speed[index] == status.is_source_bound()
      and (status.is_in_forecast() or @limits[index] == 0)
      and status is not :paused | :waiting | :waiting_for_file | :running_on_belief
  }
}

// What the downloads that keep their speed take of the line together.
pub spec fn Diagnosis.reserved(self) -> Int {
  require @keeps_speed.size == @limits.size

  range_list(0, @limits.size).sum(i => if @keeps_speed[i] { @limits[i] } else { 0 })
}

// Nothing is being measured or has yet to start, and the line isn't above its listed speed, or else
// is at most 5% above it and has room for the downloads that are measured to be held back.
spec fn Diagnosis.is_beyond_doubt(self, readings: [Reading], capacity: Int) -> Bool {
  require @statuses.size == readings.size

  held_back = range_list(0, readings.size).sum(i => {
    is_held_back = @statuses[i].is_source_bound() or @statuses[i] is :running_on_belief
    if is_held_back { held_back_speed(readings[i]) } else { 0 }
  })

  not @statuses.has(:measuring)
    and not readings.any(reading => reading.is_starting())
    and (@traffic.total <= capacity
      or (@traffic.total * 100 <= capacity * 105 and held_back <= capacity))
}

// It's judged by its measurements, and shown as held back by its source.
spec fn is_held_back(status: Status, reading: Reading) -> Bool {
  status.is_source_bound() and reading.believed() is none
}

// Its measured speed, up to its listed limit.
spec fn held_back_speed(reading: Reading) -> Int {
  speed = reading.speed else 0
  min(speed, reading.listed_limit else speed)
}

// A speed is put down to the kept plan only while that has a download paused or waiting, and it's
// then the most that the download gets. One yields to a start only if there's one to come.
spec fn Diagnosis.doubts_only_with_cause(self, readings: [Reading], capacity: Int) -> Bool {
  require @covers(readings.size)

  every i, reading in readings {
    match @statuses[i] {
      :running_on_a_pause => readings.any(other => other.is_away())
        and reading.believed() is none
        and reading.speed is some(speed)
        and @limits[i] == min(speed, reading.listed_limit else capacity)
      :running_before_a_start =>
        readings.any(other => other.is_starting()) and reading.believed() is none
      else => true
    }
  }
}

// While a download is paused or waiting, one that's shown as held back by its source has no more
// than an even share with nothing paused, or was already held back when the plan was kept.
spec fn Diagnosis.counts_on_no_pause(self, readings: [Reading]) -> Bool {
  require @covers(readings.size)

  if readings.any(reading => reading.is_away()) {
    every i, reading in readings {
      if is_held_back(@statuses[i], reading) {
        @resumed_demand(readings, @limits[i]) <= @capacity or reading.was_held_back_above(0)
      }
    }
  }
}

// What the downloads would take with nothing paused, if none might go faster than `speed`.
pub spec fn Diagnosis.resumed_demand(self, readings: [Reading], speed: Int) -> Int {
  require @limits.size == readings.size

  range_list(0, readings.size).sum(i => min(readings[i].limit_on_resuming() else @limits[i], speed))
}

// If the measurements are beyond doubt, `even_share.allot` has no reason to cut a speed.
proof fn held_back_speeds_fit(
  found: Diagnosis,
  readings: [Reading],
  measured: [Measured],
  allotted: [Allotment],
  capacity: Int,
) {
  require found.statuses.size == readings.size == measured.size == allotted.size
  require found.traffic.total >= readings.sum(reading => reading.speed else 0)
  require found.capacity >= min(found.traffic.total, capacity)
  require every i, each in allotted {
    if each.status.is_source_bound() {
      measured[i].supply <= held_back_speed(readings[i])
        and (found.statuses[i].is_source_bound() or found.statuses[i] is :running_on_belief)
    }
  }

  require every i, each in measured {
    if each.status is :measuring { found.statuses[i] is :measuring }
  }

  claim if found.is_beyond_doubt(readings, capacity) {
    not measured.any(each => each.status is :measuring)
      and even_share.held_back_supply(measured, allotted) <= found.capacity
  }

  prove even_share.held_back_supply(measured, allotted)
    <= readings.sum(reading => reading.speed else 0)
}
