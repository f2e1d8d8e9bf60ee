// What's true of a Playback between its steps, and why each step keeps it true.
part of forecast

spec fn Playback.has_played(self, count: Int, line: Line, transfers: [Transfer]) -> Bool {
  0 <= count <= line.periods.size
    and @now == end_of(line.periods, count)
    and @is_sound(line.capacity, transfers)
    and @is_in_balance(line, count)
}

spec fn Playback.is_sound(self, capacity: Int, transfers: [Transfer]) -> Bool {
  @is_consistent()
    and is_within_limits(transfers, @remaining, @forecast.finishes, @now)
    and (every stretch in @forecast.stretches { is_possible(stretch.speeds, capacity, transfers) })
    and @forecast.is_in_order()
    and @is_tallied(transfers)
    and @is_on_pace(capacity, transfers)
}

// Just the transfers with nothing left have finished, and nothing has happened after `now`.
spec fn Playback.is_consistent(self) -> Bool {
  @forecast.finishes.size == @remaining.size
    and (every i, finish in @forecast.finishes {
      (finish is none) == (@remaining[i] > 0) and (finish else 0) <= @now
    })
    and (every stretch in @forecast.stretches { stretch.start < stretch.end <= @now })
    and (@forecast.runs_out else 0) <= @now
}

spec fn is_within_limits(
  transfers: [Transfer],
  remaining: [Amount],
  finishes: [Time?],
  now: Int,
) -> Bool {
  remaining.size == transfers.size
    and finishes.size == transfers.size
    and every i in 0..transfers.size {
      is_within_limit(transfers[i], remaining[i], finishes[i], now)
    }
}

// No more has arrived, by now or by its finish, than the source could have sent.
spec fn is_within_limit(transfer: Transfer, remaining: Int, finish: Time?, now: Int) -> Bool {
  transfer.remaining - remaining <= transfer.limit * now
    and if finish is some(at) { transfer.remaining <= transfer.limit * at }
}

// Each transfer has what the stretches so far have brought it.
spec fn Playback.is_tallied(self, transfers: [Transfer]) -> Bool {
  @forecast.finishes.size == transfers.size
    and @remaining.size == transfers.size
    and every i, finish in @forecast.finishes {
      is_tally(@forecast.stretches, i, transfers[i].remaining, @remaining[i], finish, @now)
    }
}

spec fn is_tally(
  stretches: [Stretch],
  index: Int,
  bytes: Int,
  remaining: Int,
  finish: Time?,
  now: Int,
) -> Bool {
  match finish {
    some(at) => at <= now and arrives_at(stretches, index, bytes, at)
    none => received_by(stretches, index, now) == bytes - remaining
  }
}

proof fn nothing_arrives_after_the_end(stretches: [Stretch], index: Int, now: Int, later: Int) {
  require now <= later and every stretch in stretches { stretch.end <= now }

  claim received_by(stretches, index, later) == received_by(stretches, index, now)
}

proof fn a_stretch_keeps_the_tally(
  stretches: [Stretch],
  next: Stretch,
  index: Int,
  bytes: Int,
  remaining: Int,
  finish: Time?,
) {
  require 0 <= index < next.speeds.size and next.start < next.end
  require every stretch in stretches { stretch.end <= next.start }
  require is_tally(stretches, index, bytes, remaining, finish, next.start)
    and (finish is none) == (remaining > 0)
  require next.speeds[index] == 0 or next.speeds[index] * (next.end - 1 - next.start) < remaining

  spec left = max(remaining - next.speeds[index] * (next.end - next.start), 0)
  claim is_tally(
    stretches + [next],
    index,
    bytes,
    left,
    if next.speeds[index] > 0 and left == 0 { some(next.end) } else { finish },
    next.end,
  )

  nothing_arrives_after_the_end(stretches, index, next.start, next.end)
}

// No transfer has fallen behind a speed that there's room for.
spec fn Playback.is_on_pace(self, capacity: Int, transfers: [Transfer]) -> Bool {
  @forecast.finishes.size == transfers.size
    and @remaining.size == transfers.size
    and every i in 0..transfers.size {
      every speed: Speed {
        if has_room_for(capacity, transfers, i, speed) { @has_kept_up(speed, transfers[i], i) }
      }
    }
}

spec fn Playback.has_kept_up(self, speed: Int, transfer: Transfer, index: Int) -> Bool {
  require 0 <= index < @remaining.size and index < @forecast.finishes.size

  if @forecast.finishes[index] is some(at) {
    return @forecast.is_as_fast_as(speed, transfer, at, @now)
  }

  start = resumes_at(transfer, @forecast.finishes) else @now
  seconds = min(@now, @forecast.runs_out else @now) - start
  @remaining[index] <= transfer.remaining - speed * max(seconds, 0)
}

// The transfer is unfinished, and no pause holds it.
spec fn is_free_to_run(transfer: Transfer, index: Int, remaining: [Amount], now: Int) -> Bool {
  (remaining.get(index) else 0) > 0
    and now >= transfer.saves_data_until
    and if transfer.waits_for is some(other) { remaining.get(other) == 0 }
}

// From `before` to `self`, the transfer moved at `rate`.
spec fn Playback.has_moved(self, before: Playback, index: Int, rate: Int) -> Bool {
  require 0 <= index < @remaining.size == before.remaining.size

  @remaining[index] == max(before.remaining[index] - rate * (@now - before.now), 0)
    and (rate == 0 or rate * (@now - 1 - before.now) < before.remaining[index])
}

// Whatever had finished or run out by `before.now` stays so, and the rest happens no sooner.
spec fn Playback.continues(self, before: Playback) -> Bool {
  before.now <= @now
    and @forecast.finishes.size == before.forecast.finishes.size
    and (every i, finish in before.forecast.finishes {
      @forecast.finishes[i] == finish or (finish is none and @forecast.finishes[i] == @now)
    })
    and if before.forecast.runs_out is none {
      (@forecast.runs_out else @now) >= before.now
    } else {
      @forecast.runs_out == before.forecast.runs_out
    }
}

proof fn a_step_keeps_up(
  before: Playback,
  after: Playback,
  transfer: Transfer,
  index: Int,
  speed: Speed,
  rate: Speed,
) {
  require before.is_consistent()
    and after.is_consistent()
    and after.continues(before)
    and before.now < after.now
  require 0 <= index < after.remaining.size and after.has_moved(before, index, rate)
  require not (before.now < transfer.saves_data_until < after.now)
    or (after.forecast.runs_out else after.now) <= before.now
    or speed == 0
    or before.remaining[index] == 0
  require rate >= speed
    or not is_free_to_run(transfer, index, before.remaining, before.now)
    or (after.forecast.runs_out else after.now) <= before.now
  require before.has_kept_up(speed, transfer, index)

  claim after.has_kept_up(speed, transfer, index)
}

proof fn a_step_keeps_the_pace(
  before: Playback,
  after: Playback,
  capacity: Int,
  transfers: [Transfer],
  speeds: [Speed],
) {
  require before.is_consistent()
    and after.is_consistent()
    and after.continues(before)
    and before.now < after.now
  require before.is_on_pace(capacity, transfers) and speeds.size == transfers.size
  require every i, speed in speeds { after.has_moved(before, i, speed) }
  require (after.forecast.runs_out else after.now) <= before.now
    or (is_generous(speeds, capacity, transfers, before.remaining, before.now)
      and every i, transfer in transfers {
        transfer.limit == 0
          or before.remaining[i] == 0
          or not (before.now < transfer.saves_data_until < after.now)
      })

  claim after.is_on_pace(capacity, transfers)

  prove every i in 0..transfers.size {
    every speed: Speed {
      if has_room_for(capacity, transfers, i, speed) { after.has_kept_up(speed, transfers[i], i) }
    }
  } by {
    a_step_keeps_up(before, after, transfers[i], i, speed, speeds[i])
  }
}

// Each transfer that's free to run gets at least any speed that there's room for.
spec fn is_generous(
  speeds: [Speed],
  capacity: Int,
  transfers: [Transfer],
  remaining: [Amount],
  now: Int,
) -> Bool {
  speeds.size == transfers.size and every i in 0..transfers.size {
    every speed: Speed {
      if is_free_to_run(transfers[i], i, remaining, now)
          and has_room_for(capacity, transfers, i, speed) {
        speeds[i] >= speed
      }
    }
  }
}

// Since `start`, which is in the same period, the allowance has paid for just what was fetched.
spec fn Playback.has_paid_since(self, start: Playback, period: Period, capacity: Int) -> Bool {
  if period.is_free or period.is_overrun or start.allowance_left is none {
    return @allowance_left == start.allowance_left and @forecast.runs_out == start.forecast.runs_out
  }

  left = @allowance_left else return false
  spent = fetched_by(@forecast.stretches, @now) - fetched_by(start.forecast.stretches, start.now)
  unspent = (start.allowance_left else 0) - spent
  spent >= 0
    and left <= unspent
    and (if @forecast.runs_out is none { left == unspent and (left > 0 or spent == 0) })
    and (if @forecast.runs_out != start.forecast.runs_out { unspent < capacity })
}

// `allowance_left` is what the stretches leave after `count` periods, or less once it has run out.
spec fn Playback.is_in_balance(self, line: Line, count: Int) -> Bool {
  require 0 <= count <= line.periods.size

  allowance = line.allowance else return @allowance_left is none and @forecast.runs_out is none
  left = @allowance_left else return false
  unspent = left_after(allowance, line.periods, @forecast.stretches, count)
  left <= unspent
    and (left == unspent or @forecast.runs_out is not none)
    and @forecast.minds_allowance(line, count)
    and @forecast.raises_no_false_alarm(line, count)
}

proof fn nothing_is_fetched_after_the_end(stretches: [Stretch], now: Int, later: Int) {
  require now <= later and every stretch in stretches { stretch.end <= now }

  claim fetched_by(stretches, later) == fetched_by(stretches, now)
}

proof fn extending_keeps_what_was_fetched(
  earlier: Forecast,
  later: Forecast,
  time: Int,
  until: Int,
) {
  require later.extends(earlier, time) and until <= time
  require every stretch in later.stretches { stretch.start < stretch.end }

  claim fetched_by(later.stretches, until) == fetched_by(earlier.stretches, until)
}

proof fn extending_keeps_the_balances(
  earlier: Forecast,
  later: Forecast,
  allowance: Allowance,
  periods: [Period],
  count: Int,
  time: Int,
) {
  require 0 <= count <= periods.size
    and end_of(periods, count) <= time
    and later.extends(earlier, time)
  require every stretch in later.stretches { stretch.start < stretch.end }
  decreases count

  claim every i in 0..count {
    spent_in(periods, later.stretches, i) == spent_in(periods, earlier.stretches, i)
      and left_after(allowance, periods, later.stretches, i + 1)
        == left_after(allowance, periods, earlier.stretches, i + 1)
      and end_of(periods, i + 1) <= time
  }

  claim left_after(allowance, periods, later.stretches, count)
    == left_after(allowance, periods, earlier.stretches, count)

  if count > 0 {
    extending_keeps_the_balances(earlier, later, allowance, periods, count - 1, time)
  }
}

// This is `self` once the period has begun.
spec fn Playback.entering(self, period: Period, line: Line) -> Playback {
  if period.renews { Playback { ..self, allowance_left: line.allowance?.monthly } } else { self }
}

proof fn a_period_keeps_the_balance(before: Playback, after: Playback, line: Line, index: Int) {
  require 0 <= index < line.periods.size and before.is_consistent() and after.is_consistent()
  require before.now == end_of(line.periods, index) and after.now == end_of(line.periods, index + 1)
  require before.is_in_balance(line, index) and after.forecast.extends(before.forecast, before.now)
  require after.has_paid_since(
    before.entering(line.periods[index], line),
    line.periods[index],
    line.capacity,
  )

  claim after.is_in_balance(line, index + 1)

  if line.allowance is some(allowance) {
    extending_keeps_the_balances(
      before.forecast, after.forecast, allowance, line.periods, index, before.now,
    )
    extending_keeps_what_was_fetched(before.forecast, after.forecast, before.now, before.now)
  }
}

// If the allowance lasted in the first periods, then playing the rest doesn't change that.
pub proof fn later_periods_spend_nothing_earlier(
  first: Forecast,
  whole: Forecast,
  line: Line,
  count: Size,
  time: Time,
) {
  require count == line.periods.size
    or (count < line.periods.size and end_of(line.periods, count) >= time)
  require first.runs_out is none and first.minds_allowance(line, count)
  require whole.is_in_order() and whole.extends(first, end_of(line.periods, count))
  require count < line.periods.size or whole.runs_out is none

  claim whole.lasts_until(line, time)

  if line.allowance is some(allowance) {
    extending_keeps_the_balances(
      first,
      whole,
      allowance,
      line.periods,
      count,
      end_of(line.periods, count),
    )
    prove every i in count..line.periods.size { end_of(line.periods, i) >= time }
  }
}

pub proof fn like_lines_end_together(line: Line, other: Line, count: Int) {
  require line.is_like(other) and 0 <= count <= line.periods.size
  decreases count

  claim end_of(line.periods, count) == end_of(other.periods, count)

  if count > 0 { like_lines_end_together(line, other, count - 1) }
}
