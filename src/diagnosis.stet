// Says what holds each download back, and so how fast it could go if it had the line to itself.
import ./belief { Belief }
import ./even_share { Allotment, Measured }
import ./reading { Reading }
import ./sharing { Source }
import ./status { Status }
import ./traffic { Traffic, reached_percent, reaches }
import ./units { Capacity, Speed }

part diagnosis_rules

// Downloads that only the line holds back get about the same speed. So on a full line, one that
// gets less than this much of the fastest one's is held back by its source.
const even_share_percent = 75

pub data Diagnosis {
  traffic: Traffic,
  // What the forecast may share out. A full line has shown what it really carries.
  capacity: Speed,
  statuses: List<Status>,
  // The most that each download's source is taken to supply, or 0 if it isn't in the forecast.
  limits: List<Speed>,
  // The same, but none that its source holds back has more than an even share.
  even_limits: List<Speed>,
  // Which downloads get their limits before the others share the line.
  keeps_speed: List<Bool>,
}

// `is_cut_off` means that the allowance is used up and these aren't free hours. `rowless` and
// `line_when_kept` are for Traffic.
pub fn diagnose(
  capacity: Capacity,
  readings: [Reading],
  is_cut_off: Bool,
  rowless: [Size] = [],
  line_when_kept: Speed? = none,
) -> Diagnosis {
  proved require every reading in readings { reading.has_fit_standing() }

  claim result.capacity <= capacity and result.covers(readings.size)
  claim every i, reading in readings { is_true_to(result.statuses[i], reading) }
  claim every i, reading in readings { result.has_right_source(i, reading) }

  // The line has room for the whole limit of every download that's shown as held back by its
  // source, so the forecast has nothing more to give one.
  claim result.reserved() <= result.capacity

  // That limit is its measured speed, up to the listed one, unless the measurements are in doubt.
  claim if result.is_beyond_doubt(readings, capacity) {
    every i, reading in readings {
      if is_held_back(result.statuses[i], reading) {
        reading.speed is not none and result.limits[i] == held_back_speed(reading)
      }
    }
  }

  claim result.doubts_only_with_cause(readings, capacity)
  claim result.counts_on_no_pause(readings)

  traffic = Traffic.new(capacity, readings, rowless)
  statuses = readings.map(reading => status_of(reading, traffic, is_cut_off))
  line = traffic.usable_speed(capacity, readings, statuses, line_when_kept)
  measured = List.filled_by(readings.size, i => {
    Measured { status: statuses[i], supply: supply_of(readings[i], statuses[i], capacity) }
  })

  allotted = even_share.allot(line, traffic.is_overfull, readings, measured)
  found = Diagnosis.new(traffic, line, readings, allotted)
  proof held_back_speeds_fit(found, readings, measured, allotted, capacity)

  // Proving this part first keeps the proof quick.
  prove if found.is_beyond_doubt(readings, capacity) {
    every i, reading in readings {
      if reading.believed() is none { found.limits[i] == measured[i].supply }
    }
  }

  found
}

// Settles who's served first, and what each row says.
fn Diagnosis.new(
  traffic: Traffic,
  line: Speed,
  readings: [Reading],
  allotted: [Allotment],
) -> Diagnosis {
  proved require readings.size == allotted.size
    and even_share.kept_by_measurement(readings, allotted) <= line

  claim result.reserved() <= line
  claim every i, each in allotted {
    result.limits[i] == each.source.limit
      and (result.statuses[i] == each.status
        or (readings[i].believed() is not none
          and result.statuses[i] is :paused | :waiting | :waiting_for_file | :running_on_belief))
  }

  claim every speed: Speed {
    result.resumed_demand(readings, speed) == even_share.resumed_demand(readings, allotted, speed)
  }

  // The others may have sped up since the plan was kept, and what's measured comes first. So the
  // sources that are only believed to keep their speed do so if the line has room for them all.
  asked = allotted.sum(each => if each.source.keeps_speed { each.source.limit } else { 0 })
  keeps_speed = List.filled_by(readings.size, i => {
    allotted[i].source.keeps_speed and (readings[i].believed() is none or asked <= line)
  })

  Diagnosis {
    traffic,
    capacity: line,
    statuses: List.filled_by(readings.size, i => {
      shown_status(readings[i], allotted[i].status, keeps_speed[i])
    }),
    limits: allotted.map(each => each.source.limit),
    even_limits: allotted.map(each => each.even_limit),
    keeps_speed,
  }
}

// A download whose source is believed has statuses of its own.
fn shown_status(reading: Reading, measured: Status, keeps_speed: Bool) -> Status {
  if reading.believed() is none { return measured }
  if reading.is_paused and (reading.is_missing or reading.speed == 0) { return :paused }
  match measured {
    :stopped => :waiting
    :missing => :waiting_for_file
    // A pause may be credited with speeding it up, so it mustn't be shown as at its source's limit.
    :at_limit | :slow_source if not keeps_speed => :running_on_belief
    else => measured
  }
}

// Judges a download by its measurements alone.
fn status_of(reading: Reading, traffic: Traffic, is_cut_off: Bool) -> Status {
  claim result is not :running_on_a_pause | :running_before_a_start
  claim if result.is_source_bound() { reading.speed is not none }

  completion = reading.completion()
  if reading.problem is some(reason) { return :cant_look(reason, completion) }
  match completion {
    :being_filled => return :being_filled
    :past_size => return :past_size
    :maybe_finished => return :maybe_finished
    :finished => return :finished
    :unfinished => {}
  }

  if reading.is_missing { return :missing }
  if is_cut_off { return :out_of_data }

  speed = reading.speed else return :measuring
  if speed == 0 { return :stopped }
  if reading.listed_limit is some(limit) and reaches(speed, reached_percent, limit) {
    return :at_limit
  }

  if traffic.is_full and reaches(speed, even_share_percent, traffic.fastest) { return :full_line }
  :slow_source
}

fn supply_of(reading: Reading, status: Status, capacity: Capacity) -> Speed {
  most = reading.listed_limit else capacity
  if not status.is_in_forecast() { return 0 }
  shows_its_source =
    status.is_source_bound() or status is :running_on_a_pause | :running_before_a_start
  if shows_its_source and reading.speed is some(speed) { min(speed, most) } else { most }
}

// What to believe of a download's source if a plan is kept now.
pub fn belief_in(reading: Reading, status: Status, capacity: Capacity) -> Belief {
  if not status.is_in_forecast() { return Belief.guessed(reading.listed_limit else capacity) }
  keeps_speed = status.is_source_bound() or status is :running_before_a_start
  Belief.measured(Source { limit: supply_of(reading, status, capacity), keeps_speed })
}
