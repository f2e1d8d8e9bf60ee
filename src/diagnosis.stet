// Says what holds each download back, and so how fast it could go if it had the line to itself.
import ./belief { Belief }
import ./reading { Reading }
import ./sharing { Source }
import ./status { Status }
import ./traffic { Traffic, reached_percent, reaches }
import ./units { Capacity, Speed }

// Downloads that only the line holds back get about the same speed. So on a full line, one that
// gets less than this much of the fastest one's is held back by its source.
const even_share_percent = 75

pub data Diagnosis {
  traffic: Traffic,
  // What the forecast may share out. A full line has shown what it really carries.
  capacity: Speed,
  statuses: List<Status>,
  // The most that each download's source is believed to supply, or 0 if it isn't running.
  limits: List<Speed>,
  // The same, but none that its source holds back has more than an even share.
  even_limits: List<Speed>,
  // Which downloads get their limits before the others share the line.
  keeps_speed: List<Bool>,
}

pub spec fn Diagnosis.covers(self, count: Int) -> Bool {
  @statuses.size == count
    and @limits.size == count
    and @even_limits.size == count
    and @keeps_speed.size == count
    and every i in 0..count { @even_limits[i] <= @limits[i] }
}

// What the downloads that keep their speed take of the line together.
pub spec fn Diagnosis.reserved(self) -> Int {
  require @keeps_speed.size == @limits.size

  range_list(0, @limits.size).sum(i => if @keeps_speed[i] { @limits[i] } else { 0 })
}

// What the downloads would take with nothing paused, if none might go faster than `speed`.
pub spec fn Diagnosis.resumed_demand(self, readings: [Reading], speed: Int) -> Int {
  require @limits.size == readings.size

  range_list(0, readings.size).sum(i => min(readings[i].limit_on_resuming() else @limits[i], speed))
}

// Its measured speed, up to its listed limit.
spec fn held_back_speed(reading: Reading) -> Int {
  speed = reading.speed else 0
  min(speed, reading.listed_limit else speed)
}

// `is_cut_off` means that the allowance is used up and these aren't free hours. `rowless` has the
// speeds that were measured on the line, but belong to no reading. `line_when_kept` is what the
// kept plan took the line to carry, if that was less than its listed speed.
pub fn diagnose(
  capacity: Capacity,
  readings: [Reading],
  is_cut_off: Bool,
  rowless: [Size] = [],
  line_when_kept: Speed? = none,
) -> Diagnosis {
  claim result.capacity <= capacity
  claim result.covers(readings.size)
  claim every i, status in result.statuses { result.keeps_speed[i] == status.is_source_bound() }

  claim every i, reading in readings {
    (result.statuses[i] is :cant_look(_, _)) == (reading.problem is not none)
      and (result.statuses[i].completion() is :being_filled) == reading.is_being_filled
      and (if reading.is_missing or reading.remaining == 0 {
        not result.statuses[i].is_in_forecast()
      })
      and (if result.statuses[i].completion() is :finished { reading.remaining == 0 })
      and (if result.statuses[i].completion() is :finished and reading.is_past_size {
        reading.speed == 0
      })
      and (if result.statuses[i].completion() is :past_size | :maybe_finished {
        reading.is_past_size
      })
      and (if not result.statuses[i].is_in_forecast() and reading.believed() is none {
        result.limits[i] == 0
      })
  }

  // The line has room for the whole limit of every download that's shown as held back by its
  // source, so the forecast has nothing more to give one.
  claim range_list(0, readings.size)
      .sum(i => if result.statuses[i].is_source_bound() { result.limits[i] } else { 0 })
    <= result.capacity

  // That limit is its measured speed, up to the listed one, unless the measurements are in doubt.
  spec is_about_full = result.traffic.total * 100 <= capacity * 105
    and range_list(0, readings.size).sum(i => {
      if result.statuses[i].is_source_bound() { held_back_speed(readings[i]) } else { 0 }
    }) <= capacity

  claim if not result.statuses.has(:measuring)
      and not readings.any(other => other.is_starting())
      and (result.traffic.total <= capacity or is_about_full) {
    every i, reading in readings {
      if result.statuses[i].is_source_bound() {
        reading.speed is some(speed)
          and result.limits[i] == min(speed, reading.listed_limit else speed)
      }
    }
  }

  // A speed is put down to the kept plan only while that has a download paused or waiting. It's
  // then the most that the download gets.
  claim every i, reading in readings {
    if result.statuses[i] is :running_on_a_pause {
      readings.any(other => other.is_away())
        and reading.believed() is none
        and reading.speed is some(speed)
        and result.limits[i] == min(speed, reading.listed_limit else capacity)
    }
  }

  // Meanwhile, one that's shown as held back by its source has no more than an even share with
  // nothing paused, or was already held back when the plan was kept.
  claim if readings.any(other => other.is_away()) {
    every i, reading in readings {
      if result.statuses[i].is_source_bound() and reading.believed() is none {
        result.resumed_demand(readings, result.limits[i]) <= result.capacity
          or reading.was_held_back_above(0)
      }
    }
  }

  traffic = Traffic.new(capacity, readings, rowless)
  measured = readings.map(reading => status_of(reading, traffic, is_cut_off))
  usable = traffic.usable_speed(capacity, readings, measured, line_when_kept)
  supplied = List.filled_by(readings.size, i => supply_of(readings[i], measured[i], capacity))
  resumed_share = share_once_resumed(usable, readings, supplied)
  statuses: List<Status> = List.filled_by(readings.size, i => {
    is_sped_up = measured[i].is_source_bound()
      and readings[i].believed() is none
      and resumed_share is some(even)
      and supplied[i] > even
      and not readings[i].was_held_back_above(even)
    if is_sped_up { :running_on_a_pause } else { measured[i] }
  })

  even_limits = cut_to_even_share(usable, statuses, supplied)
  reserved = held_back_total(statuses, supplied)
  prove reserved <= readings.sum(reading => reading.speed else 0)
  prove every i in 0..readings.size {
    if statuses[i].is_source_bound() { supplied[i] <= held_back_speed(readings[i]) }
  }

  // A download that's being measured or has yet to start may slow the others, and speeds that add
  // up to more than the line can't all be kept.
  is_in_doubt = statuses.has(:measuring)
    or readings.any(other => other.is_starting())
    or traffic.is_overfull
    or reserved > usable
  limits = if is_in_doubt { even_limits } else { supplied }
  keeps_speed = statuses.map(status => status.is_source_bound())
  found = Diagnosis { traffic, capacity: usable, statuses, limits, even_limits, keeps_speed }
  prove if resumed_share is some(even) {
    every speed in 0..=even { found.resumed_demand(readings, speed) <= usable }
  }

  found
}

// Returns the limits, with no more than an even share for a download that its source holds back.
fn cut_to_even_share(capacity: Speed, statuses: [Status], limits: [Speed]) -> List<Speed> {
  require statuses.size == limits.size

  claim result.size == limits.size
  claim every i, limit in limits {
    if statuses[i].is_source_bound() { result[i] <= limit } else { result[i] == limit }
  }

  claim range_list(0, limits.size)
      .sum(i => if statuses[i].is_source_bound() { result[i] } else { 0 })
    <= capacity

  share = sharing.fair_share(capacity, limits)
  List.filled_by(limits.size, i => {
    if statuses[i].is_source_bound() { min(limits[i], share) } else { limits[i] }
  })
}

// Adds up the limits of the downloads that their sources hold back.
fn held_back_total(statuses: [Status], limits: [Speed]) -> Int {
  claim result == range_list(0, limits.size)
    .sum(i => if statuses[i].is_source_bound() { limits[i] } else { 0 })

  List.filled_by(limits.size, i => if statuses[i].is_source_bound() { limits[i] } else { 0 }).sum()
}

// Returns an even share with nothing paused, or none if the kept plan has nobody paused or waiting.
fn share_once_resumed(capacity: Speed, readings: [Reading], supplied: [Speed]) -> Speed? {
  if not readings.any(reading => reading.is_away()) { return none }
  limits: List<Speed> =
    List.filled_by(readings.size, i => { readings[i].limit_on_resuming() else supplied[i] })

  sharing.fair_share(capacity, limits)
}

// Puts what's believed of a source in place of what was measured.
pub fn Diagnosis.with_beliefs(self, readings: [Reading]) -> Diagnosis {
  proved require @covers(readings.size) and @reserved() <= @capacity
  proved require every i, status in @statuses { @keeps_speed[i] == status.is_source_bound() }

  claim result.covers(readings.size) and result.capacity == @capacity

  // There's still room for the whole limit of every download that's shown as held back by its
  // source.
  claim result.reserved() <= @capacity
  claim every i, status in result.statuses {
    if status.is_source_bound() { result.keeps_speed[i] }
  }

  claim every i, reading in readings {
    match reading.believed() {
      none => result.limits[i] == @limits[i]
        and result.keeps_speed[i] == result.statuses[i].is_source_bound()
        and (result.statuses[i] == @statuses[i]
          or (result.statuses[i] is :running_before_a_start
            and @keeps_speed[i]
            and readings.any(other => other.is_starting())))
      some(belief) => result.limits[i] == belief.limit
        and (belief.keeps_speed or not result.keeps_speed[i])
        and (result.statuses[i].is_in_forecast()
          or (result.statuses[i] == @statuses[i] and @statuses[i] is not :stopped | :missing))
    }
  }

  limits = List.filled_by(readings.size, i => readings[i].believed()?.limit else @limits[i])

  // The preview of starting a download shares the line evenly, and so its kept plan has to.
  most_kept: Speed? = if readings.any(other => other.is_starting()) {
    sharing.fair_share(@capacity, limits)
  } else {
    none
  }

  wanted = List.filled_by(readings.size, i => {
    (readings[i].believed()?.keeps_speed else @keeps_speed[i])
      and limits[i] <= (most_kept else limits[i])
  })

  // The others may have sped up since the plan was kept, and what's measured comes first.
  asked = List.filled_by(readings.size, i => if wanted[i] { limits[i] } else { 0 })
  has_room = asked.sum() <= @capacity
  keeps_speed = List.filled_by(readings.size, i => {
    wanted[i] and (readings[i].believed() is none or has_room)
  })

  Diagnosis {
    ..self,
    statuses: List.filled_by(readings.size, i => {
      believed_status(readings[i], @statuses[i], keeps_speed[i])
    }),
    limits,
    even_limits: List.filled_by(
      readings.size,
      i => readings[i].believed()?.limit else @even_limits[i],
    ),
    keeps_speed,
  }
}

fn believed_status(reading: Reading, measured: Status, keeps_speed: Bool) -> Status {
  if reading.believed() is none {
    return if measured.is_source_bound() and not keeps_speed {
      :running_before_a_start
    } else {
      measured
    }
  }

  if reading.is_paused and (reading.is_missing or reading.speed == 0) { return :paused }
  match measured {
    :stopped => :waiting
    :missing => :waiting_for_file
    // A pause may be credited with speeding it up, so it mustn't be shown as at its source's limit.
    :at_limit | :slow_source if not keeps_speed => :running_on_belief
    else => measured
  }
}

// What to believe of a download's source if a plan is kept now.
pub fn belief_in(reading: Reading, status: Status, capacity: Capacity) -> Belief {
  if not status.is_in_forecast() { return Belief.guessed(reading.listed_limit else capacity) }
  keeps_speed = status.is_source_bound() or status is :running_before_a_start
  Belief.measured(Source { limit: supply_of(reading, status, capacity), keeps_speed })
}

fn status_of(reading: Reading, traffic: Traffic, is_cut_off: Bool) -> Status {
  completion = reading.completion()
  if reading.problem is some(reason) { return :cant_look(reason, completion) }
  match completion {
    :being_filled => return :being_filled
    :past_size => return :past_size
    :maybe_finished => return :maybe_finished
    :finished => return :finished
    :unfinished => {}
  }

  if reading.is_missing { return :missing }
  if is_cut_off { return :out_of_data }

  speed = reading.speed else return :measuring
  if speed == 0 { return :stopped }
  if reading.listed_limit is some(limit) and reaches(speed, reached_percent, limit) {
    return :at_limit
  }

  if traffic.is_full and reaches(speed, even_share_percent, traffic.fastest) { return :full_line }
  :slow_source
}

fn supply_of(reading: Reading, status: Status, capacity: Capacity) -> Speed {
  most = reading.listed_limit else capacity
  if not status.is_in_forecast() { return 0 }
  shows_its_source =
    status.is_source_bound() or status is :running_on_a_pause | :running_before_a_start
  if shows_its_source and reading.speed is some(speed) { min(speed, most) } else { most }
}
