// Says what holds each download back, and so how fast it could go if it had the line to itself.
import ./sharing
import ./units { Amount, Capacity, Speed }

// A line or a listed limit counts as reached from here, since some of it goes on overhead.
const reached_percent = 90

// Downloads that only the line holds back get about the same speed. So on a full line, one that
// gets less than this much of the fastest one's is held back by its source.
const even_share_percent = 75

pub data Reading {
  // This is 0 for a file that has its full size.
  remaining: Amount,
  // It has its full size, but is still being written.
  is_being_filled: Bool = false,
  // It's larger than expected, and its downloader hasn't said that it's complete.
  is_past_size: Bool = false,
  is_missing: Bool = false,
  // This is none until it has been measured.
  speed: Size?,
  listed_limit: Capacity? = none,
}

pub table Status | label: Str      | is_running: Bool | is_source_bound: Bool {
  finished       | "done"          | false            | false
  being_filled   | "can't measure" | false            | false
  past_size      | "over size"     | false            | false
  missing        | "no file"       | false            | false
  stopped        | "stopped"       | false            | false
  measuring      | "measuring"     | true             | false
  out_of_data    | "no allowance"  | true             | false
  at_limit       | "at its limit"  | true             | true
  slow_source    | "slow source"   | true             | true
  full_line      | "full line"     | true             | false
}

// The measured speeds, taken together.
pub data Traffic { total: Int, fastest: Size, is_full: Bool }

pub data Diagnosis {
  traffic: Traffic,
  // What the forecast may share out. A full line has shown what it really carries.
  capacity: Speed,
  statuses: List<Status>,
  // The most that each download's source is believed to supply, or 0 if it isn't running.
  limits: List<Speed>,
  // The same, but none that its source holds back has more than an even share.
  even_limits: List<Speed>,
}

// `is_cut_off` means that the allowance is used up and these aren't free hours.
pub fn diagnose(capacity: Capacity, readings: [Reading], is_cut_off: Bool) -> Diagnosis {
  claim result.capacity <= capacity
  claim result.statuses.size == readings.size and result.limits.size == readings.size
  claim result.even_limits.size == readings.size
  claim every i in 0..readings.size { result.even_limits[i] <= result.limits[i] }

  claim every i, reading in readings {
    (result.statuses[i] is :being_filled) == reading.is_being_filled
      and if reading.is_missing { not result.statuses[i].is_running }
  }

  // The line has room for the whole limit of every download that's shown as held back by its
  // source, so the forecast has nothing more to give one.
  claim range_list(0, readings.size)
      .sum(i => if result.statuses[i].is_source_bound { result.limits[i] } else { 0 })
    <= result.capacity

  // That limit is its measured speed, up to the listed one, unless the measurements are in doubt.
  claim if not result.statuses.has(:measuring) and result.traffic.total <= capacity {
    every i, reading in readings {
      if result.statuses[i].is_source_bound {
        reading.speed is some(speed)
          and result.limits[i] == min(speed, reading.listed_limit else speed)
      }
    }
  }

  traffic = traffic_of(capacity, readings)
  usable: Speed = if traffic.is_full { min(traffic.total, capacity) } else { capacity }
  statuses = readings.map(reading => status_of(reading, traffic, is_cut_off))
  supplied = List.filled_by(readings.size, i => supply_of(readings[i], statuses[i], capacity))

  share = sharing.fair_share(usable, supplied)
  even_limits: List<Speed> = List.filled_by(readings.size, i => {
    if statuses[i].is_source_bound { min(supplied[i], share) } else { supplied[i] }
  })

  // A download that's being measured may yet slow the others, and speeds that add up to more than
  // the line can't all be kept.
  is_in_doubt = statuses.has(:measuring) or traffic.total > capacity
  prove range_list(0, readings.size)
      .sum(i => if statuses[i].is_source_bound { supplied[i] } else { 0 })
    <= readings.sum(reading => reading.speed else 0)
  limits = if is_in_doubt { even_limits } else { supplied }
  Diagnosis { traffic, capacity: usable, statuses, limits, even_limits }
}

fn traffic_of(capacity: Capacity, readings: [Reading]) -> Traffic {
  claim result.total == readings.sum(reading => reading.speed else 0)

  speeds: List<Size> = readings.map(reading => reading.speed else 0)
  total = speeds.sum()
  Traffic {
    total,
    fastest: speeds.max() else 0,
    is_full: reaches(total, reached_percent, capacity),
  }
}

fn status_of(reading: Reading, traffic: Traffic, is_cut_off: Bool) -> Status {
  if reading.is_being_filled { return :being_filled }
  if reading.is_past_size and reading.speed is some(1..) { return :past_size }
  if reading.remaining == 0 { return :finished }
  if reading.is_missing { return :missing }
  if is_cut_off { return :out_of_data }

  speed = reading.speed else return :measuring
  if speed == 0 { return :stopped }
  if reading.listed_limit is some(limit) and reaches(speed, reached_percent, limit) {
    return :at_limit
  }

  if traffic.is_full and reaches(speed, even_share_percent, traffic.fastest) { return :full_line }
  :slow_source
}

fn supply_of(reading: Reading, status: Status, capacity: Capacity) -> Speed {
  most = reading.listed_limit else capacity
  if not status.is_running { return 0 }
  if status.is_source_bound and reading.speed is some(speed) { min(speed, most) } else { most }
}

fn reaches(speed: Int, percent: Int, whole: Int) -> Bool {
  i128(speed) * 100 >= i128(whole) * percent
}
