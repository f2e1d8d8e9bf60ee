// Judges whether the kept plan still gets its download ready within the allowance.
import zone { Zone }
import ./board { Board }
import ./forecast { Forecast, Time }
import ./kept_plan { Aim }
import ./outlook { Outlook }

// A download that's done was ready at a time that's negative.
pub type Verdict = on_track(ready: Int) | off_track(ready: Int?, runs_out: Time?)

// Returns none if no plan is kept, or its download has been taken out of it.
pub fn judge(state: Board, ahead: Outlook, local: Zone) -> Verdict? {
  aim = try state.kept?.aim
  chosen = try state.aimed_at()
  deadline = ahead.seconds_until(aim.movie_night)
  month_end = ahead.seconds_until(state.settings.calendar(local).next_renewal(aim.movie_night))

  // This is the trial that the plan passed when it was offered, from today's sizes and usage.
  count = if month_end > 0 { ahead.line.periods_until(month_end) } else { 0 }
  trial = forecast.play_first(ahead.line, ahead.kept_transfers, count)
  runs_out: Time? = if month_end > 0 and has_run_out(state, aim, ahead.now) {
    0
  } else {
    trial.runs_out
  }

  if runs_out is none and ready_in(trial, ahead, aim, chosen) is some(ready) and ready <= deadline {
    return :on_track(ready)
  }

  :off_track(ready_in(ahead.forecast, ahead, aim, chosen), runs_out)
}

// A file that's over its size or can't be measured has nothing left to forecast, but isn't ready.
fn ready_in(played: Forecast, ahead: Outlook, aim: Aim, chosen: Size) -> Int? {
  status = ahead.diagnosis.statuses[chosen]
  if status is :finished { return ahead.seconds_until(try aim.done_at) }
  if status.is_running { played.finishes[chosen] } else { none }
}

// The forecast can't show this if all the rest is fetched in the free hours.
fn has_run_out(state: Board, aim: Aim, now: Moment) -> Bool {
  state.allowance_left() == 0 and state.used > 0 and now >= (aim.used_up_until else now)
}
