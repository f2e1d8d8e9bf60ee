// What the kept plan asks of each download, now and next.
import ./app { App }
import ./forecast { Line, Time }
import ./outlook { Outlook }

pub type Action = pause | resume

// `at` is none for a pause that lasts until a download with no finishing time is done.
pub data Step { action: Action, at: Time? }

pub fn due(state: App, index: Size) -> Action? {
  role = try state.board.role_of(index)
  if not can_be_reminded(state, index) { return none }

  reading = state.outlook.readings[index]
  is_growing = not reading.is_missing and try reading.speed > 0
  if reading.is_paused {
    if is_growing { :pause } else { none }
  } else {
    if role.must_resume and not is_growing { :resume } else { none }
  }
}

pub fn next_step(state: App, index: Size) -> Step? {
  if not can_be_reminded(state, index) { return none }

  ahead = state.outlook
  if ahead.readings[index].is_paused {
    return Step { action: :resume, at: pause_end(ahead, index) }
  }

  // It's running in the free hours, and has to stop with them unless it's done by then.
  until = ahead.kept_transfers[index].saves_data_until
  if until == 0 or not ahead.diagnosis.statuses[index].is_in_forecast() { return none }
  at = try first_time(ahead.line, from: 0, is_free: false)
  is_done_by_then = ahead.forecast.finishes[index] is some(finish) and finish <= at
  if at >= until or is_done_by_then { none } else { Step { action: :pause, at } }
}

fn can_be_reminded(state: App, index: Size) -> Bool {
  state.outlook.diagnosis.statuses[index] is not :cant_look(_, _)
    | :finished
    | :being_filled
    | :measuring
    | :maybe_finished
}

fn pause_end(ahead: Outlook, index: Size) -> Time? {
  if ahead.has_open_pause(index) { return none }
  transfer = ahead.kept_transfers[index]
  from = if transfer.waits_for is some(other) { try ahead.forecast.finishes[other] } else { 0 }
  until = max(from, transfer.saves_data_until)
  min(until, first_time(ahead.line, from, is_free: true) else until)
}

// Returns the first time that's free, or that's metered, from this one on.
fn first_time(line: Line, from: Time, is_free: Bool) -> Time? {
  var start = from
  for period in line.periods {
    if period.end > start and period.is_free == is_free { return start }
    start = max(start, period.end)
  }

  none
}
