// Judges whether the kept plan still gets its download ready within the allowance.
import zone { Zone }
import ./board { Board }
import ./forecast { Forecast, Time }
import ./kept_plan { Aim }
import ./outlook { Outlook }

// A download that's done was ready at a time that's negative.
pub type Verdict = on_track(ready: Int) | off_track(ready: Int?, runs_out: Time?)

// Returns none if no plan is kept, or its download has been taken out of it.
pub fn judge(state: Board, ahead: Outlook, local: Zone) -> Verdict? {
  claim if result is some(:on_track(ready)) {
    any played: Forecast { bears_out(played, ready, state, ahead, local) }
  }

  aim = try state.kept?.aim
  chosen = try state.aimed_at()
  deadline = ahead.seconds_until(aim.movie_night)
  month_end = ahead.seconds_until(state.settings.calendar(local).next_renewal(aim.movie_night))

  // This is the trial that the plan passed when it was offered, from today's sizes and usage.
  count = if month_end > 0 { ahead.line.periods_until(month_end) } else { 0 }
  trial = forecast.play_first(ahead.line, ahead.kept_transfers, count)
  runs_out: Time? = if month_end > 0 and has_run_out(state, aim, ahead.now) {
    0
  } else {
    trial.runs_out
  }

  if runs_out is none and ready_in(trial, ahead, aim, chosen) is some(ready) and ready <= deadline {
    prove bears_out(trial, ready, state, ahead, local) by {
      forecast.later_periods_spend_nothing_earlier(
        trial,
        trial,
        ahead.line,
        count,
        max(month_end, 0),
      )
    }

    return :on_track(ready)
  }

  :off_track(ready_in(ahead.forecast, ahead, aim, chosen), runs_out)
}

// `played` follows the kept pauses from today's sizes and usage, on a line that the allowance
// stops. Its speeds bring all of the plan's download in time, unless that was done in time, and
// they leave some of the allowance in each period until the first renewal after the plan's movie
// night.
pub spec fn bears_out(
  played: Forecast,
  ready: Int,
  state: Board,
  ahead: Outlook,
  local: Zone,
) -> Bool {
  aim = state.kept?.aim else return false
  chosen = state.aimed_at() else return false
  if chosen >= ahead.transfers.size { return false }
  start = ahead.now.seconds()
  month_end = state.settings.calendar(local).next_renewal(aim.movie_night).seconds() - start
  remaining = ahead.transfers[chosen].remaining
  periods = ahead.line.periods
  start + ready <= aim.movie_night.seconds()
    and (if remaining == 0 {
      ahead.diagnosis.statuses[chosen].completion() is :finished | :maybe_finished
        and aim.done_at is some(done)
        and done.seconds() == start + ready
    } else {
      forecast.received_by(played.stretches, chosen, ready) >= remaining
    })
    and played.lasts_until(ahead.line, month_end)
    and any count in 0..=periods.size {
      (count == periods.size or forecast.end_of(periods, count) >= month_end)
        and played.is_right_for(ahead.line, ahead.kept_transfers, count)
    }
}

// A file that's over its size or can't be measured may have nothing left to fetch, but isn't ready.
fn ready_in(played: Forecast, ahead: Outlook, aim: Aim, chosen: Size) -> Int? {
  status = ahead.diagnosis.statuses[chosen]

  // One that was done stays so while it's measured again, as on opening.
  if status.completion() is :finished | :maybe_finished {
    return ahead.seconds_until(try aim.done_at)
  }

  if status.is_in_forecast() { played.finishes[chosen] } else { none }
}

// The forecast can't show this if all the rest is fetched in the free hours.
fn has_run_out(state: Board, aim: Aim, now: Moment) -> Bool {
  state.allowance_left() == 0 and state.used > 0 and now >= (aim.used_up_until else now)
}
