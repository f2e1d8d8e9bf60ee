// What the downloads' speeds, taken together, show of the line.
import ./reading { Reading }
import ./status { Status }
import ./units { Capacity, Speed }

// A line or a listed limit counts as reached from here, since some of it goes on overhead.
pub const reached_percent = 90

// A line that runs right at its listed speed is measured at up to this much of it.
const wander_percent = 105

pub data Traffic {
  total: Int,
  fastest: Size,
  is_full: Bool,
  // It's too far above the listed speed for the measurements to be believed as they are.
  is_overfull: Bool,
}

// `rowless` has the speeds that were measured on the line, but belong to no reading.
pub fn Traffic.new(capacity: Capacity, readings: [Reading], rowless: [Size]) -> Traffic {
  claim result.total == readings.sum(reading => reading.speed else 0) + rowless.sum()

  speeds: List<Size> = readings.map(reading => reading.speed else 0)
  total = speeds.sum() + rowless.sum()
  Traffic {
    total,
    fastest: max(speeds.max() else 0, rowless.max() else 0),
    is_full: reaches(total, reached_percent, capacity),
    is_overfull: i128(total) * 100 > i128(capacity) * wander_percent,
  }
}

// Returns what the line is taken to carry. `line_when_kept` is what the kept plan took it to, if
// that was less than its listed speed.
pub fn Traffic.usable_speed(
  self,
  capacity: Capacity,
  readings: [Reading],
  measured: [Status],
  line_when_kept: Speed?,
) -> Speed {
  claim min(@total, capacity) <= result <= capacity

  if shows_the_line(readings, measured) {
    return if @is_full { min(@total, capacity) } else { capacity }
  }

  // A speed that wouldn't fill the line was measured before a faster one was listed.
  seen = line_when_kept else return capacity
  if reaches(seen, reached_percent, capacity) { min(max(seen, @total), capacity) } else { capacity }
}

// As one download pauses or finishes, its falling speed passes for that of a slower line. That
// would move the times of those that are paused or waiting.
fn shows_the_line(readings: [Reading], statuses: [Status]) -> Bool {
  for i, reading in readings {
    if reading.believed() is none and statuses[i] is :full_line { return true }
  }

  readings.all(reading => reading.believed() is none)
}

pub fn reaches(speed: Int, percent: Int, whole: Int) -> Bool {
  i128(speed) * 100 >= i128(whole) * percent
}
