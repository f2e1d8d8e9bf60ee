// Plays the remaining transfers forward. It jumps from one change to the next: a download finishes,
// a pause ends, the free hours start or end, or the allowance runs out or renews.
import ./sharing { Source }
import ./units { Amount, Speed }

part forecast_rules, forecast_invariants

// A time in the forecast, in seconds from now.
pub type Time = Size

// A part of the calendar in which data costs the same. It starts where the one before it ends, and
// `renews` says that a new month's allowance begins then.
pub data Period {
  end: Time,
  is_free: Bool = false,
  renews: Bool = false,
  // The allowance is used up, but that doesn't stop the line.
  is_overrun: Bool = false,
}

pub data Allowance { left: Amount, monthly: Amount }

// The forecast goes no further than the last period.
pub data Line { capacity: Speed, allowance: Allowance?, periods: List<Period> }

pub data Transfer {
  remaining: Amount,
  // The most that its source supplies, which is 0 if it isn't running.
  limit: Speed,
  // It gets its limit before the others share the line.
  keeps_speed: Bool = false,
  // It's paused until the transfer at this position has finished.
  waits_for: Size? = none,
  // Until this time, it runs only in the free hours.
  saves_data_until: Time = 0,
}

pub fn Transfer.source(self) -> Source { Source { limit: @limit, keeps_speed: @keeps_speed } }

// A time in which no speed changes. There's a speed for each transfer.
pub data Stretch { start: Time, end: Time, is_free: Bool, speeds: List<Speed> }

pub data Forecast {
  // Times when nothing moves are left out.
  stretches: List<Stretch>,
  // When each transfer finishes, or none if it doesn't within the periods.
  finishes: List<Time?>,
  // The first time that the downloads use the allowance up, or are held up for lack of it.
  runs_out: Time?,
}

// A time in which one transfer's speed stays the same. It starts where the one before it ends.
pub data Phase { end: Time, speed: Speed }

// Returns one transfer's speeds, up to the last time that it moves.
pub fn Forecast.phases(self, index: Size) -> List<Phase> {
  var phases = List<Phase>()
  for stretch in @stretches {
    speed = stretch.speeds[index]
    if speed == 0 { continue }
    if (phases.last()?.end else 0) < stretch.start {
      phases.push(Phase { end: stretch.start, speed: 0 })
    }

    if phases.last()?.speed == speed { _ = phases.pop() }
    phases.push(Phase { end: stretch.end, speed })
  }

  phases
}

pub fn play(line: Line, transfers: [Transfer]) -> Forecast {
  claim result.is_right_for(line, transfers, line.periods.size)

  play_first(line, transfers, line.periods.size)
}

// Plays only the first `count` periods, which is quicker.
pub fn play_first(line: Line, transfers: [Transfer], count: Size) -> Forecast {
  require count <= line.periods.size

  claim result.is_right_for(line, transfers, count)

  var playback = Playback.new(line, transfers)
  playback.play_periods(0, count, line, transfers)
  take playback.forecast
}

// Plays all the periods, as `play` does. It carries on from where `play_first` stops, so what was
// checked of that forecast is known of this one.
pub fn play_past(line: Line, transfers: [Transfer], count: Size) -> Forecast {
  require count <= line.periods.size

  claim result.is_right_for(line, transfers, line.periods.size)
  claim result.extends(play_first(line, transfers, count), end_of(line.periods, count))
  claim if count == line.periods.size { result == play_first(line, transfers, count) }

  var playback = Playback.new(line, transfers)
  playback.play_periods(0, count, line, transfers)
  playback.play_periods(count, line.periods.size, line, transfers)
  take playback.forecast
}

// A forecast that has been played as far as `now`.
type Playback { forecast: Forecast, now: Time, remaining: List<Amount>, allowance_left: Amount? }

fn Playback.new(line: Line, transfers: [Transfer]) -> Playback {
  claim result.has_played(0, line, transfers)

  remaining: List<Amount> = transfers.map(transfer => transfer.remaining)
  finishes: List<Time?> = remaining.map(bytes => if bytes == 0 { some(0) } else { none })
  Playback {
    forecast: Forecast { stretches: [], finishes, runs_out: none },
    now: 0,
    remaining,
    allowance_left: line.allowance?.left,
  }
}

fn Playback.play_periods(edit self, from: Size, to: Size, line: Line, transfers: [Transfer]) {
  require from <= to <= line.periods.size
  proved require @has_played(from, line, transfers)

  claim @has_played(to, line, transfers)
  claim if from == to { self == old self }
  claim @forecast.extends(old @forecast, old @now)

  for index in from..to {
    invariant old @now <= @now and @forecast.extends(old @forecast, old @now)

    spec before = self
    @play_period(line.periods[index], line, transfers)
    proof a_period_keeps_the_balance(before, self, line, index)
  }
}

fn Playback.play_period(edit self, period: Period, line: Line, transfers: [Transfer]) {
  proved require @is_sound(line.capacity, transfers)

  claim @is_sound(line.capacity, transfers)
  claim @now == max(old @now, period.end)
  claim @forecast.extends(old @forecast, old @now)
  claim @has_paid_since((old self).entering(period, line), period, line.capacity)

  if period.renews { @allowance_left = line.allowance?.monthly }
  while @now < period.end { @step(period, line.capacity, transfers) }
}

// Goes on to the next change.
fn Playback.step(edit self, period: Period, capacity: Speed, transfers: [Transfer]) {
  require @now < period.end
  proved require @is_sound(capacity, transfers)

  claim @is_sound(capacity, transfers)
  claim old @now < @now <= period.end
  claim @forecast.extends(old @forecast, old @now)
  claim @has_paid_since(old self, period, capacity)

  if not has_work(transfers, @remaining) {
    @wait(period.end)
    return
  }

  speeds = speeds_at(@now, period, capacity, transfers, @remaining)
  total: Speed = speeds.sum()
  var end = next_change(@now, period, transfers, @remaining, speeds)
  if total == 0 {
    @wait(end)
    return
  }

  if not period.is_free and not period.is_overrun and @allowance_left is some(left) {
    // Less than a second's worth counts as none.
    if left < total {
      @allowance_left = 0
      @forecast.runs_out = @forecast.runs_out else @now
      @wait(period.end)
      return
    }

    end = min(end, @now + seconds_of_allowance(left, total))
    @allowance_left = left - (end - @now) * total
    if @allowance_left == 0 { @forecast.runs_out = @forecast.runs_out else end }
  }

  spec rates = speeds
  stretch = Stretch { start: @now, end, is_free: period.is_free, speeds }
  deliver(stretch, transfers, edit @remaining, edit @forecast.finishes)
  prove every i in 0..transfers.size {
    is_tally(
      old @forecast.stretches + [stretch],
      i,
      transfers[i].remaining,
      @remaining[i],
      @forecast.finishes[i],
      end,
    )
  } by {
    a_stretch_keeps_the_tally(
      old @forecast.stretches,
      stretch,
      i,
      transfers[i].remaining,
      (old @remaining)[i],
      (old @forecast.finishes)[i],
    )
  }

  proof nothing_is_fetched_after_the_end(@forecast.stretches, @now, end)
  @forecast.stretches.push(stretch)
  @now = end
  proof a_step_keeps_the_pace(old self, self, capacity, transfers, rates)
}

// Lets time pass while nothing moves.
fn Playback.wait(edit self, until: Time) {
  proved require @now <= until and every stretch in @forecast.stretches { stretch.end <= @now }

  claim self == Playback { ..old self, now: until }
  claim fetched_by(@forecast.stretches, until) == fetched_by(@forecast.stretches, old @now)

  claim every i in 0..@remaining.size {
    received_by(@forecast.stretches, i, until) == received_by(@forecast.stretches, i, old @now)
  }

  @now = until
}

// Takes what arrives during the stretch off `remaining`.
fn deliver(
  stretch: Stretch,
  transfers: [Transfer],
  edit remaining: List<Amount>,
  edit finishes: List<Time?>,
) {
  proved require stretch.start <= stretch.end and stretch.speeds.size == transfers.size
  proved require every i in 0..transfers.size { stretch.speeds[i] <= transfers[i].limit }
  proved require is_within_limits(transfers, remaining, finishes, stretch.start)

  claim is_within_limits(transfers, remaining, finishes, stretch.end)
  claim every i, speed in stretch.speeds {
    remaining[i] == max((old remaining)[i] - speed * (stretch.end - stretch.start), 0)
      and finishes[i]
        == if speed > 0 and remaining[i] == 0 { some(stretch.end) } else { (old finishes)[i] }
  }

  for i, speed in stretch.speeds {
    remaining[i] -= min(remaining[i], speed * (stretch.end - stretch.start))
    if speed > 0 and remaining[i] == 0 { finishes[i] = stretch.end }
  }
}

fn seconds_of_allowance(left: Amount, speed: Speed) -> Time { left / speed }

fn has_work(transfers: [Transfer], remaining: [Amount]) -> Bool {
  claim result or every i, transfer in transfers { transfer.limit == 0 or remaining[i] == 0 }

  for i, transfer in transfers {
    if transfer.limit > 0 and remaining[i] > 0 { return true }
  }

  false
}

fn speeds_at(
  now: Time,
  period: Period,
  capacity: Speed,
  transfers: [Transfer],
  remaining: [Amount],
) -> List<Speed> {
  claim is_possible(result, capacity, transfers)
  claim every i, speed in result { speed == 0 or remaining[i] > 0 }
  claim is_generous(result, capacity, transfers, remaining, now)

  sources = List.filled_by(transfers.size, i => {
    transfer = transfers[i]
    is_waiting = transfer.waits_for is some(other) and remaining[other] > 0
    is_saving_data = not period.is_free and now < transfer.saves_data_until
    is_idle = remaining[i] == 0 or is_waiting or is_saving_data
    if is_idle { Source { limit: 0 } } else { transfer.source() }
  })

  sharing.speeds(capacity, sources)
}

// Returns the next time at which a transfer finishes, a pause ends or the period does.
fn next_change(
  now: Time,
  period: Period,
  transfers: [Transfer],
  remaining: [Amount],
  speeds: [Speed],
) -> Time {
  require now < period.end
  proved require speeds.size == transfers.size == remaining.size
  proved require every i, speed in speeds { speed == 0 or remaining[i] > 0 }

  claim now < result <= period.end
  claim every transfer in transfers { not (now < transfer.saves_data_until < result) }

  // Nothing finishes before the last second.
  claim every i, speed in speeds { speed == 0 or speed * (result - 1 - now) < remaining[i] }

  var next = period.end
  for i, transfer in transfers {
    if speeds[i] > 0 { next = min(next, now + remaining[i].ceil_div(speeds[i])) }
    if transfer.saves_data_until > now { next = min(next, transfer.saves_data_until) }
  }

  next
}

// Returns how many periods it takes to reach `time`, or all of them if they don't.
pub fn Line.periods_until(self, time: Time) -> Size {
  claim result <= @periods.size
  claim result == @periods.size or end_of(@periods, result) >= time
  claim every i in 0..result - 1 { @periods[i].end < time }

  last = @periods.find_where(period => period.end >= time) else return @periods.size
  last + 1
}

// Returns a line that the allowance doesn't stop in the periods that end by `time`.
pub fn Line.overrun_until(self, time: Time) -> Line {
  Line {
    ..self,
    periods: @periods.map(period => Period { ..period, is_overrun: period.end <= time }),
  }
}
