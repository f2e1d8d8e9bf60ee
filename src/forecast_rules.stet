// The terms that the claims about a forecast use. They read only what a Forecast shows, and share
// nothing with the code that makes one.
part of forecast

// All that's proved of a forecast of the first `count` periods.
pub spec fn Forecast.is_right_for(self, line: Line, transfers: [Transfer], count: Int) -> Bool {
  require 0 <= count <= line.periods.size

  horizon = end_of(line.periods, count)
  @finishes_on_arrival(transfers)
    and @is_in_order()
    and (every stretch in @stretches { is_possible(stretch.speeds, line.capacity, transfers) })
    and (every stretch in @stretches { stretch.end <= horizon })
    and (every finish in @finishes { (finish else 0) <= horizon })
    and @never_outruns_a_source(transfers)
    and @keeps_pace(line.capacity, transfers, horizon)
    and @minds_allowance(line, count)
    and @raises_no_false_alarm(line, count)
}

// Whatever is paused, nobody is promised a file sooner than its source could send it.
pub spec fn Forecast.never_outruns_a_source(self, transfers: [Transfer]) -> Bool {
  @finishes.size == transfers.size and every i, finish in @finishes {
    if finish is some(at) { transfers[i].remaining <= transfers[i].limit * at }
  }
}

// The speeds fit in the line together, and none is more than its source supplies.
spec fn is_possible(speeds: [Speed], capacity: Int, transfers: [Transfer]) -> Bool {
  speeds.size == transfers.size
    and speeds.sum() <= capacity
    and every i in 0..speeds.size { speeds[i] <= transfers[i].limit }
}

// No two stretches overlap, so at any moment only one set of speeds is predicted.
pub spec fn Forecast.is_in_order(self) -> Bool {
  every later, stretch in @stretches {
    stretch.start < stretch.end
      and every earlier in 0..later { @stretches[earlier].end <= stretch.start }
  }
}

// What a speed carries in the part of the stretch that's before `time`.
spec fn Stretch.carries(self, speed: Int, time: Int) -> Int {
  if time >= @end {
    speed * (@end - @start)
  } else if time > @start {
    speed * (time - @start)
  } else {
    0
  }
}

// What the predicted speeds bring one transfer before `time`.
pub spec fn received_by(stretches: [Stretch], index: Int, time: Int) -> Int {
  stretches.sum(stretch => stretch.carries(stretch.speeds.get(index) else 0, time))
}

// A transfer finishes in the very second that its speeds have brought all of its bytes.
pub spec fn Forecast.finishes_on_arrival(self, transfers: [Transfer]) -> Bool {
  @finishes.size == transfers.size and every i, finish in @finishes {
    if finish is some(at) { arrives_at(@stretches, i, transfers[i].remaining, at) }
  }
}

spec fn arrives_at(stretches: [Stretch], index: Int, bytes: Int, at: Int) -> Bool {
  received_by(stretches, index, at) >= bytes
    and (at == 0 or received_by(stretches, index, at - 1) < bytes)
}

// When the first `count` periods are over.
pub spec fn end_of(periods: [Period], count: Int) -> Int {
  require 0 <= count <= periods.size

  claim result >= 0

  if count == 0 { 0 } else { max(end_of(periods, count - 1), periods[count - 1].end) }
}

// The transfer's source supplies this speed, and the line could give as much to every transfer that
// wants it and can run at the same time. Those that keep their speed come before the others.
pub spec fn has_room_for(capacity: Int, transfers: [Transfer], index: Int, speed: Int) -> Bool {
  require 0 <= index < transfers.size

  own = transfers[index]
  speed <= own.limit
    and (speed == 0
      or transfers.sum(other => {
        if other.waits_for == index {
          0
        } else {
          sharing.taken_before(own.source(), speed, other.source())
        }
      }) <= capacity)
}

// When a transfer's pauses are over, or none if they never are.
pub spec fn resumes_at(transfer: Transfer, finishes: [Time?]) -> Int? {
  other = transfer.waits_for else return transfer.saves_data_until
  if other >= finishes.size { return none }
  finish = finishes[other] else return none
  max(finish, transfer.saves_data_until)
}

// Once its pauses are over, and until the allowance runs out, a transfer gets at least any speed
// that there's room for. So it's never still unfinished when that speed would have brought all of
// it.
pub spec fn Forecast.keeps_pace(self, capacity: Int, transfers: [Transfer], horizon: Int) -> Bool {
  @finishes.size == transfers.size and every i in 0..transfers.size {
    every speed: Speed {
      if has_room_for(capacity, transfers, i, speed) {
        @is_as_fast_as(speed, transfers[i], @finishes[i], horizon)
      }
    }
  }
}

pub spec fn Forecast.is_as_fast_as(
  self,
  speed: Int,
  transfer: Transfer,
  finish: Time?,
  horizon: Int,
) -> Bool {
  start = resumes_at(transfer, @finishes) else return true
  still_unfinished = if finish is some(at) { at - 1 } else { horizon }
  seconds = min(still_unfinished, @runs_out else still_unfinished) - start
  seconds < 0 or speed * seconds < transfer.remaining
}

// What the predicted speeds take from the line before `time`.
pub spec fn fetched_by(stretches: [Stretch], time: Int) -> Int {
  stretches.sum(stretch => stretch.carries(stretch.speeds.sum(), time))
}

// What they take from the allowance in one period.
pub spec fn spent_in(periods: [Period], stretches: [Stretch], index: Int) -> Int {
  require 0 <= index < periods.size

  if periods[index].is_free or periods[index].is_overrun { return 0 }
  fetched_by(stretches, end_of(periods, index + 1)) - fetched_by(stretches, end_of(periods, index))
}

// What's left of the allowance when the first `count` periods are over.
pub spec fn left_after(
  allowance: Allowance,
  periods: [Period],
  stretches: [Stretch],
  count: Int,
) -> Int {
  require 0 <= count <= periods.size

  if count == 0 { return allowance.left }
  had = if periods[count - 1].renews {
    allowance.monthly
  } else {
    left_after(allowance, periods, stretches, count - 1)
  }

  had - spent_in(periods, stretches, count - 1)
}

// The period leaves some of the allowance, or else takes none of it.
pub spec fn lasts_through(
  allowance: Allowance,
  periods: [Period],
  stretches: [Stretch],
  index: Int,
) -> Bool {
  require 0 <= index < periods.size

  left_after(allowance, periods, stretches, index + 1) > 0
    or spent_in(periods, stretches, index) == 0
}

// In the first `count` periods, the speeds never fetch more than the allowance has left, and they
// don't use it up before `runs_out`.
pub spec fn Forecast.minds_allowance(self, line: Line, count: Int) -> Bool {
  require 0 <= count <= line.periods.size

  allowance = line.allowance else return true
  every i in 0..count {
    left_after(allowance, line.periods, @stretches, i + 1) >= 0
      and if @runs_out is none or (@runs_out else 0) > end_of(line.periods, i + 1) {
        lasts_through(allowance, line.periods, @stretches, i)
      }
  }
}

// `runs_out` is in a metered period that leaves less than the line carries in a second.
pub spec fn Forecast.raises_no_false_alarm(self, line: Line, count: Int) -> Bool {
  require 0 <= count <= line.periods.size

  at = @runs_out else return true
  allowance = line.allowance else return false
  any i in 0..count {
    not line.periods[i].is_free
      and end_of(line.periods, i) <= at <= end_of(line.periods, i + 1)
      and left_after(allowance, line.periods, @stretches, i + 1) < line.capacity
  }
}

// It only adds to `earlier`, and only from `time` on.
pub spec fn Forecast.extends(self, earlier: Forecast, time: Int) -> Bool {
  earlier.stretches.is_prefix_of(@stretches)
    and (every i in earlier.stretches.size..@stretches.size { @stretches[i].start >= time })
    and @finishes.size == earlier.finishes.size
    and (every i, finish in earlier.finishes {
      if finish is not none { @finishes[i] == finish }
    })
    and if earlier.runs_out is none {
      @runs_out is none or (@runs_out else 0) >= time
    } else {
      @runs_out == earlier.runs_out
    }
}

// No period that starts before `time` uses the allowance up, by `runs_out` or by the bytes.
pub spec fn Forecast.lasts_until(self, line: Line, time: Int) -> Bool {
  (@runs_out is none or (@runs_out else 0) >= time)
    and if line.allowance is some(allowance) {
      every i in 0..line.periods.size {
        if end_of(line.periods, i) < time { lasts_through(allowance, line.periods, @stretches, i) }
      }
    }
}

// The lines differ at most in which periods are overrun.
pub spec fn Line.is_like(self, other: Line) -> Bool {
  @capacity == other.capacity
    and @allowance == other.allowance
    and @periods.size == other.periods.size
    and every i, period in other.periods {
      @periods[i] == Period { ..period, is_overrun: @periods[i].is_overrun }
    }
}
