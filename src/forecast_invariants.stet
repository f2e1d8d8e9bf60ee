// What's true of a Playback between its steps, and why each step keeps it true.
part of forecast

spec fn Playback.is_sound(self, capacity: Int, transfers: [Transfer]) -> Bool {
  is_within_limits(transfers, @remaining, @forecast.finishes, @now)
    and (every stretch in @forecast.stretches { is_possible(stretch.speeds, capacity, transfers) })
    and (every stretch in @forecast.stretches { stretch.start < stretch.end <= @now })
    and (every i, finish in @forecast.finishes {
      (finish is none) == (@remaining[i] > 0) and (finish else 0) <= @now
    })
    and (@forecast.runs_out else 0) <= @now
    and @forecast.is_in_order()
    and @is_tallied(transfers)
}

spec fn is_within_limits(
  transfers: [Transfer],
  remaining: [Amount],
  finishes: [Time?],
  now: Int,
) -> Bool {
  remaining.size == transfers.size
    and finishes.size == transfers.size
    and every i in 0..transfers.size {
      is_within_limit(transfers[i], remaining[i], finishes[i], now)
    }
}

// No more has arrived, by now or by its finish, than the source could have sent.
spec fn is_within_limit(transfer: Transfer, remaining: Int, finish: Time?, now: Int) -> Bool {
  transfer.remaining - remaining <= transfer.limit * now
    and if finish is some(at) { transfer.remaining <= transfer.limit * at }
}

// Each transfer has what the stretches so far have brought it.
spec fn Playback.is_tallied(self, transfers: [Transfer]) -> Bool {
  @forecast.finishes.size == transfers.size
    and @remaining.size == transfers.size
    and every i, finish in @forecast.finishes {
      is_tally(@forecast.stretches, i, transfers[i].remaining, @remaining[i], finish, @now)
    }
}

spec fn is_tally(
  stretches: [Stretch],
  index: Int,
  bytes: Int,
  remaining: Int,
  finish: Time?,
  now: Int,
) -> Bool {
  match finish {
    some(at) => at <= now and arrives_at(stretches, index, bytes, at)
    none => received_by(stretches, index, now) == bytes - remaining
  }
}

proof fn nothing_arrives_after_the_end(stretches: [Stretch], index: Int, now: Int, later: Int) {
  require now <= later and every stretch in stretches { stretch.end <= now }

  claim received_by(stretches, index, later) == received_by(stretches, index, now)
}

proof fn a_stretch_keeps_the_tally(
  stretches: [Stretch],
  next: Stretch,
  index: Int,
  bytes: Int,
  remaining: Int,
  finish: Time?,
) {
  require 0 <= index < next.speeds.size and next.start < next.end
  require every stretch in stretches { stretch.end <= next.start }
  require is_tally(stretches, index, bytes, remaining, finish, next.start)
    and (finish is none) == (remaining > 0)
  require next.speeds[index] == 0 or next.speeds[index] * (next.end - 1 - next.start) < remaining

  spec left = max(remaining - next.speeds[index] * (next.end - next.start), 0)
  claim is_tally(
    stretches + [next],
    index,
    bytes,
    left,
    if next.speeds[index] > 0 and left == 0 { some(next.end) } else { finish },
    next.end,
  )

  nothing_arrives_after_the_end(stretches, index, next.start, next.end)
  nothing_arrives_after_the_end(stretches, index, next.start, next.end - 1)
}
