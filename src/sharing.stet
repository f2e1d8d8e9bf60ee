// How downloads share the line. Those that keep their speed are served first. The others get the
// same speed as each other, except that one whose source can't supply that much takes only what it
// can, and leaves the rest.
import ./units { Speed }

pub data Source {
  // The most that it can supply. A download that's paused has a limit of 0.
  limit: Speed,
  keeps_speed: Bool = false,
}

// What the downloads take together if none may go faster than `level`.
pub spec fn demand(limits: [Speed], level: Int) -> Int { limits.sum(limit => min(limit, level)) }

// What `other` takes from the line before `own` can have `speed`.
pub spec fn taken_before(own: Source, speed: Int, other: Source) -> Int {
  if other.keeps_speed == own.keeps_speed {
    min(other.limit, speed)
  } else if other.keeps_speed {
    other.limit
  } else {
    0
  }
}

// Returns the speed of a download that only the line holds back.
pub fn fair_share(capacity: Speed, limits: [Speed]) -> Speed {
  claim result <= capacity and demand(limits, result) <= capacity

  // The line isn't wasted: one more byte a second for each wouldn't fit.
  claim result == capacity or demand(limits, result + 1) > capacity

  if limits.sum() <= capacity { return capacity }

  var low: Speed = 0, high = capacity
  while low < high {
    // A share of `low` always fits.
    invariant low <= high <= capacity and demand(limits, low) <= capacity

    // Nothing above `high` does.
    invariant high == capacity or demand(limits, high + 1) > capacity

    middle = (low + high + 1) / 2
    if limits.sum(limit => min(limit, middle)) <= capacity {
      low = middle
    } else {
      high = middle - 1
    }
  }

  low
}

pub fn speeds(capacity: Speed, sources: [Source]) -> List<Speed> {
  claim result.size == sources.size
  claim result.sum() <= capacity
  claim every i in 0..sources.size { result[i] <= sources[i].limit }

  // A download gets just the speeds that its source supplies and that the line has room for.
  claim every i in 0..sources.size {
    every speed: Speed {
      if 0 < speed <= sources[i].limit {
        (result[i] >= speed)
          == (sources.sum(other => taken_before(sources[i], speed, other)) <= capacity)
      }
    }
  }

  kept: List<Speed> = sources.map(source => if source.keeps_speed { source.limit } else { 0 })
  others: List<Speed> = sources.map(source => if source.keeps_speed { 0 } else { source.limit })
  kept_share = fair_share(capacity, kept)
  share = fair_share(max(capacity - kept.sum(), 0), others)
  prove demand(kept, kept_share) <= kept.sum()
  prove sources.sum(
    source => min(source.limit, if source.keeps_speed { kept_share } else { share })
  ) == demand(kept, kept_share) + demand(others, share)

  prove every own in sources {
    every speed: Speed {
      sources.sum(other => taken_before(own, speed, other))
        == if own.keeps_speed { demand(kept, speed) } else { kept.sum() + demand(others, speed) }
    }
  } by {
    room_is_a_demand(sources, kept, others, own, speed)
  }

  prove every speed: Speed {
    (if kept_share < speed { demand(kept, kept_share + 1) <= demand(kept, speed) })
      and (if speed <= kept_share { demand(kept, speed) <= demand(kept, kept_share) })
      and (if share < speed { demand(others, share + 1) <= demand(others, speed) })
      and (if speed <= share { demand(others, speed) <= demand(others, share) })
  }

  prove every i in 0..sources.size {
    every speed: Speed {
      demand(kept, speed) >= min(kept[i], speed) and demand(others, speed) >= min(others[i], speed)
    }
  }

  sources.map(source => min(source.limit, if source.keeps_speed { kept_share } else { share }))
}

proof fn room_is_a_demand(
  sources: [Source],
  kept: [Speed],
  others: [Speed],
  own: Source,
  speed: Speed,
) {
  require kept.size == sources.size and others.size == sources.size
  require every i, source in sources {
    kept[i] == (if source.keeps_speed { source.limit } else { 0 })
      and others[i] == source.limit - kept[i]
  }

  claim if own.keeps_speed {
    sources.sum(other => taken_before(own, speed, other)) == demand(kept, speed)
  }

  claim if not own.keeps_speed {
    sources.sum(other => taken_before(own, speed, other)) == kept.sum() + demand(others, speed)
  }
}

// Whichever other downloads are paused, one that was at its source's limit keeps the same speed,
// and no download that's still running slows down.
//
// No other proof uses this. It stays since no other claim says the second part, and since it
// doesn't use `taken_before`, so it would catch a mistake that `speeds` and its claims had in
// common.
pub proof fn pauses_never_speed_up_a_limited_download(
  capacity: Speed,
  sources: [Source],
  with_pauses: [Source],
  running: Size,
) {
  require with_pauses.size == sources.size and running < sources.size
  require every i in 0..sources.size { with_pauses[i] == sources[i] or with_pauses[i].limit == 0 }
  require with_pauses[running] == sources[running]

  claim speeds(capacity, with_pauses)[running] >= speeds(capacity, sources)[running]
  claim if speeds(capacity, sources)[running] == sources[running].limit {
    speeds(capacity, with_pauses)[running] == sources[running].limit
  }
}
