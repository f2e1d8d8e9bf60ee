// How downloads share the line. Each gets the same speed, except that one whose source can't supply
// that much takes only what it can, and leaves the rest to the others.
//
// `limits` has the most that each source can supply. A download that's paused has a limit of 0.
import ./units { Speed }

// What the downloads take together if none may go faster than `level`.
pub spec fn demand(limits: [Speed], level: Int) -> Int { limits.sum(limit => min(limit, level)) }

// Returns the speed of a download that only the line holds back.
pub fn fair_share(capacity: Speed, limits: [Speed]) -> Speed {
  claim result <= capacity and demand(limits, result) <= capacity

  // The line isn't wasted: one more byte a second for each wouldn't fit.
  claim result == capacity or demand(limits, result + 1) > capacity

  var low: Speed = 0, high = capacity
  while low < high {
    // A share of `low` always fits.
    invariant low <= high <= capacity and demand(limits, low) <= capacity

    // Nothing above `high` does.
    invariant high == capacity or demand(limits, high + 1) > capacity

    middle = (low + high + 1) / 2
    if limits.sum(limit => min(limit, middle)) <= capacity {
      low = middle
    } else {
      high = middle - 1
    }
  }

  low
}

pub fn speeds(capacity: Speed, limits: [Speed]) -> List<Speed> {
  claim result.size == limits.size
  claim result.sum() <= capacity
  claim every i in 0..limits.size { result[i] == min(limits[i], fair_share(capacity, limits)) }

  // A download gets any speed that its source supplies and that the line could give to all.
  claim every i in 0..limits.size {
    every speed: Speed {
      if speed <= limits[i] and demand(limits, speed) <= capacity { result[i] >= speed }
    }
  }

  share = fair_share(capacity, limits)
  limits.map(limit => min(limit, share))
}

// Whichever other downloads are paused, one that was at its source's limit keeps the same speed,
// and no download that's still running slows down.
pub proof fn pauses_never_speed_up_a_limited_download(
  capacity: Speed,
  limits: [Speed],
  with_pauses: [Speed],
  running: Size,
) {
  require with_pauses.size == limits.size and running < limits.size
  require every i in 0..limits.size { with_pauses[i] == limits[i] or with_pauses[i] == 0 }
  require with_pauses[running] == limits[running]

  claim speeds(capacity, with_pauses)[running] >= speeds(capacity, limits)[running]
  claim if speeds(capacity, limits)[running] == limits[running] {
    speeds(capacity, with_pauses)[running] == limits[running]
  }
}

pub proof fn lower_limits_never_lower_the_share(capacity: Speed, lower: [Speed], limits: [Speed]) {
  require lower.size == limits.size
  require every i in 0..limits.size { lower[i] <= limits[i] }

  claim fair_share(capacity, lower) >= fair_share(capacity, limits)
}
