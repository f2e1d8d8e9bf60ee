// A download that its source holds back is served first, at its measured speed. This decides when
// it can't count on more than an even share of the line.
import ./reading { Reading }
import ./sharing { Source }
import ./status { Status }
import ./units { Speed }

// A download as it's judged by its measurements alone. `supply` is the most that its source is then
// taken to supply.
pub data Measured { status: Status, supply: Speed }

// How a download is to share the line. `even_limit` is its limit if the shares have to be even.
pub data Allotment { status: Status, source: Source, even_limit: Speed }

// There are three reasons to doubt a speed, and each has its own even share.
data EvenShares {
  // With nothing paused, or none if nobody is paused or waiting. A speed that's above this may be
  // the pauses' doing.
  once_resumed: Speed?,
  // Among the downloads as they're measured. A speed is cut to this if the measurements are in
  // doubt.
  as_measured: Speed,
  is_in_doubt: Bool,
  // Beside a download that the kept plan has yet to start, or none if there's no such download. The
  // preview of starting it shared the line evenly, so a speed that's above this isn't served first.
  once_started: Speed? = none,
}

// `line` is what the line is taken to carry.
pub fn allot(
  line: Speed,
  is_overfull: Bool,
  readings: [Reading],
  measured: [Measured],
) -> List<Allotment> {
  require readings.size == measured.size

  claim result.size == readings.size and kept_by_measurement(readings, result) <= line
  claim every i in 0..readings.size { result[i].is_fit_for(readings[i], measured[i], readings) }

  // No speed is cut without a reason.
  claim if not is_overfull
      and not measured.any(each => each.status is :measuring)
      and not readings.any(reading => reading.is_starting())
      and held_back_supply(measured, result) <= line {
    every i, reading in readings {
      if reading.believed() is none { result[i].source.limit == measured[i].supply }
    }
  }

  // No speed that the pauses may have made possible is served first.
  claim if readings.any(reading => reading.is_away()) {
    every i, reading in readings {
      if reading.believed() is none and result[i].source.keeps_speed {
        resumed_demand(readings, result, result[i].source.limit) <= line
          or reading.was_held_back_above(0)
      }
    }
  }

  shares = EvenShares.new(line, is_overfull, readings, measured)
  allotted = List.filled_by(readings.size, i => shares.allot(readings[i], measured[i]))
  prove kept_by_measurement(readings, allotted)
    <= if shares.is_in_doubt {
      sharing.demand(measured.map(each => each.supply), shares.as_measured)
    } else {
      held_back_total(readings, measured, shares.once_resumed)
    }

  prove if shares.once_resumed is some(even) {
    every speed in 0..=even { resumed_demand(readings, allotted, speed) <= line }
  }

  allotted
}

fn EvenShares.allot(self, reading: Reading, measured: Measured) -> Allotment {
  Measured { status, supply } = measured
  if reading.believed() is some(source) {
    keeps_speed = source.keeps_speed and @fits_once_started(source.limit)
    return Allotment { status, source: Source { ..source, keeps_speed }, even_limit: source.limit }
  }

  shared = Allotment { status, source: Source { limit: supply }, even_limit: supply }
  if not status.is_source_bound() { return shared }
  if is_sped_up(reading, supply, @once_resumed) {
    return Allotment { ..shared, status: :running_on_a_pause }
  }

  even_limit = min(supply, @as_measured)
  limit = if @is_in_doubt { even_limit } else { supply }
  keeps_speed = @fits_once_started(limit)
  Allotment {
    status: if keeps_speed { status } else { :running_before_a_start },
    source: Source { limit, keeps_speed },
    even_limit,
  }
}

fn EvenShares.fits_once_started(self, speed: Speed) -> Bool { speed <= (@once_started else speed) }

// It's above an even share with nothing paused, and wasn't before the pauses.
fn is_sped_up(reading: Reading, supply: Speed, once_resumed: Speed?) -> Bool {
  even = once_resumed else return false
  supply > even and reading.believed() is none and not reading.was_held_back_above(even)
}

fn EvenShares.new(
  line: Speed,
  is_overfull: Bool,
  readings: [Reading],
  measured: [Measured],
) -> EvenShares {
  once_resumed = share_once_resumed(line, readings, measured)
  is_any_starting = readings.any(reading => reading.is_starting())

  // A download that's being measured or has yet to start may slow the others, and speeds that add
  // up to more than the line can't all be kept.
  is_in_doubt = measured.any(each => each.status is :measuring)
    or is_any_starting
    or is_overfull
    or held_back_total(readings, measured, once_resumed) > line
  as_measured = sharing.fair_share(line, measured.map(each => each.supply))
  shares = EvenShares { once_resumed, as_measured, is_in_doubt }
  if not is_any_starting { return shares }

  limits = List.filled_by(readings.size, i => shares.allot(readings[i], measured[i]).source.limit)
  EvenShares { ..shares, once_started: sharing.fair_share(line, limits) }
}

fn share_once_resumed(line: Speed, readings: [Reading], measured: [Measured]) -> Speed? {
  if not readings.any(reading => reading.is_away()) { return none }
  limits: List<Speed> =
    List.filled_by(readings.size, i => readings[i].limit_on_resuming() else measured[i].supply)

  sharing.fair_share(line, limits)
}

// Adds up the speeds of the downloads that their sources hold back, unless the pauses sped them up.
fn held_back_total(readings: [Reading], measured: [Measured], once_resumed: Speed?) -> Int {
  speeds = List.filled_by(readings.size, i => {
    is_held_back = measured[i].status.is_source_bound()
      and not is_sped_up(readings[i], measured[i].supply, once_resumed)
    if is_held_back { measured[i].supply } else { 0 }
  })

  speeds.sum()
}

// A believed source keeps its limit. A measured one's status changes only for a reason that holds.
spec fn Allotment.is_fit_for(self, reading: Reading, measured: Measured, all: [Reading]) -> Bool {
  if reading.believed() is some(believed) {
    return @status == measured.status
      and @source.limit == @even_limit == believed.limit
      and if @source.keeps_speed { believed.keeps_speed }
  }

  @source.keeps_speed == @status.is_source_bound()
    and @even_limit <= @source.limit <= measured.supply
    and if @status != measured.status {
      measured.status.is_source_bound() and match @status {
        :running_on_a_pause =>
          @source.limit == measured.supply and all.any(other => other.is_away())
        :running_before_a_start => all.any(other => other.is_starting())
        else => false
      }
    }
}

// What the downloads that are measured to keep their speed take of the line.
pub spec fn kept_by_measurement(readings: [Reading], allotted: [Allotment]) -> Int {
  require readings.size == allotted.size

  range_list(0, readings.size).sum(i => {
    is_kept = allotted[i].source.keeps_speed and readings[i].believed() is none
    if is_kept { allotted[i].source.limit } else { 0 }
  })
}

// What's measured of the downloads that are still taken to be held back by their sources.
pub spec fn held_back_supply(measured: [Measured], allotted: [Allotment]) -> Int {
  require measured.size == allotted.size

  range_list(0, measured.size)
    .sum(i => if allotted[i].status.is_source_bound() { measured[i].supply } else { 0 })
}

pub spec fn resumed_demand(readings: [Reading], allotted: [Allotment], speed: Int) -> Int {
  require readings.size == allotted.size

  range_list(0, readings.size)
    .sum(i => min(readings[i].limit_on_resuming() else allotted[i].source.limit, speed))
}
