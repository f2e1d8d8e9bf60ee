// Puts the measurements and the calendar together, and plays them forward.
import zone { Zone }
import ./belief { Belief }
import ./board { Board, Download }
import ./calendar { Calendar }
import ./diagnosis { Diagnosis }
import ./forecast { Allowance, Forecast, Line, Time, Transfer }
import ./meter { Meter }
import ./reading { Reading }
import ./sharing
import ./status { Status }
import ./units { Capacity, Speed }
import ./watch { Watch }

part outlook_rules

// How far ahead the forecast looks.
const horizon = 24h * 365

// Every time in here counts from `now`.
pub type Outlook {
  pub readonly now: Moment,
  pub readonly is_free_now: Bool,
  // The allowance is used up, and a file is still growing in metered hours.
  pub readonly is_beyond_allowance: Bool,
  pub readonly renewal: Time,
  pub readonly movie_night: Time,
  pub readonly renewal_after_movie_night: Time,
  pub readonly readings: List<Reading>,
  pub readonly diagnosis: Diagnosis,
  // The line that a plan has to keep to, which stops when the allowance is used up.
  pub readonly line: Line,
  // The line that the forecast and tried pauses are played on.
  pub readonly forecast_line: Line,
  // With no pauses, which is where a plan starts from.
  pub readonly transfers: List<Transfer>,
  // With the pauses of any kept plan, which the forecast follows.
  pub readonly kept_transfers: List<Transfer>,
  pub readonly forecast: Forecast,
}
  claim @forecast_line.is_like(@line)
  claim @diagnosis.statuses.size == @transfers.size == @diagnosis.even_limits.size
  claim every i, transfer in @transfers { @diagnosis.even_limits[i] <= transfer.limit }
  claim every transfer in @transfers {
    transfer.waits_for is none and transfer.saves_data_until == 0
  }
  claim every i, status in @diagnosis.statuses {
    (if status.is_source_bound() { @transfers[i].keeps_speed })
      and (if @transfers[i].keeps_speed { status.is_in_forecast() })
      and (if status.completion() is :finished | :maybe_finished { @transfers[i].remaining == 0 })
      and (if status.is_in_forecast() { @transfers[i].remaining > 0 })
  }

  // A kept plan only adds pauses.
  claim @kept_transfers.size == @transfers.size
  claim every i, kept in @kept_transfers {
    kept.remaining == @transfers[i].remaining
      and kept.keeps_speed == @transfers[i].keeps_speed
      and kept.limit <= @transfers[i].limit
  }
  claim @forecast.is_right_for(@forecast_line, @kept_transfers, @line.periods.size)
  claim @keeps_to_limits(@forecast)

  // A plan never goes beyond the allowance, and the forecast only until the renewal.
  claim every period in @line.periods { not period.is_overrun }
  claim if @is_beyond_allowance { @line.allowance?.left == 0 and not @is_free_now }
  claim every period in @forecast_line.periods {
    period.is_overrun == (@is_beyond_allowance and period.end <= @renewal)
  }

  // With everything running, the line has room for all that a source which holds its download back
  // supplies. So by `keeps_pace`, the forecast gives it that until the allowance runs out.
  claim every i, transfer in @transfers {
    if transfer.keeps_speed {
      forecast.has_room_for(@line.capacity, @transfers, i, transfer.limit)
    }
  }
  claim every i, kept in @kept_transfers {
    if kept.keeps_speed {
      forecast.has_room_for(@line.capacity, @kept_transfers, i, kept.limit)
    }
  }

// There's a Watch for each download. `departed` has the meters of files that no row shows any more.
pub fn Outlook.new(
  state: Board,
  watches: [Watch],
  departed: [Meter],
  local: Zone,
  now: Moment,
) -> Outlook {
  require watches.size == state.downloads.size

  claim result.describes(state) and result.follows_its_diagnosis()
  claim result.says_where_it_cant_look(watches)
  claim result.leaves_out_nobody_who_is_away(state, watches)
  claim result.serves_just_the_held_back_first(state)
  claim result.counts_on_no_pause(state)

  days = state.settings.calendar(local)
  is_free_now = days.is_free(now)
  readings = List.filled_by(watches.size, i => Reading.new(state, i, watches[i], now, is_free_now))
  is_used_up = state.allowance_left() == 0 and not is_free_now
  is_beyond_allowance = is_used_up and has_metered_growth(readings, watches, days)
  found = diagnosis.diagnose(
    state.settings.capacity,
    readings,
    is_cut_off: is_used_up and not is_beyond_allowance,
    rowless: rowless_speeds(watches, departed),
    line_when_kept: state.kept?.line_speed,
  )

  prove every speed: Speed {
    sharing.demand(found.limits, speed) <= found.resumed_demand(readings, speed)
  }

  prove every i in 0..watches.size {
    if state.role_of(i)?.must_resume == true { readings[i].is_away() }
  }

  line = line_of(state, found.capacity, days, now)
  renewal = days.next_renewal(now).seconds() - now.seconds()
  forecast_line = if is_beyond_allowance { line.overrun_until(renewal) } else { line }
  transfers = transfers_of(readings, found)
  kept_transfers = with_kept_pauses(transfers, found.statuses, state, now)
  movie_night = state.settings.movie_night.next(local, now)
  proof reserved_speeds_have_room(found, transfers)
  proof reserved_speeds_have_room(found, kept_transfers)

  Outlook {
    now,
    is_free_now,
    is_beyond_allowance,
    renewal,
    movie_night: movie_night.seconds() - now.seconds(),
    renewal_after_movie_night: days.next_renewal(movie_night).seconds() - now.seconds(),
    readings,
    diagnosis: found,
    forecast: forecast.play(forecast_line, kept_transfers),
    line,
    forecast_line,
    transfers,
    kept_transfers,
  }
}

// The speeds of the files that use the line, but that no row shows.
fn rowless_speeds(watches: [Watch], departed: [Meter]) -> List<Size> {
  departed.filter_map(gone => gone.final_speed())
    + watches.filter_map(watch => watch.beside.final_speed())
}

fn line_of(state: Board, capacity: Speed, days: Calendar, now: Moment) -> Line {
  Line { capacity, allowance: allowance_of(state), periods: days.periods(now, now + horizon) }
}

fn allowance_of(state: Board) -> Allowance? {
  Allowance { left: try state.allowance_left(), monthly: try state.settings.allowance }
}

fn transfers_of(readings: [Reading], found: Diagnosis) -> List<Transfer> {
  List.filled_by(readings.size, i => Transfer {
    remaining: readings[i].remaining,
    limit: found.limits[i],
    keeps_speed: found.keeps_speed[i],
  })
}

fn with_kept_pauses(
  transfers: [Transfer],
  statuses: [Status],
  state: Board,
  now: Moment,
) -> List<Transfer> {
  chosen = state.aimed_at()
  kept = state.kept else return transfers
  List.filled_by(transfers.size, i => {
    role = state.role_of(i) else return transfers[i]
    waits_for = if kept.holds_back(role) { chosen } else { none }
    has_no_end = waits_for is some(other) and not statuses[other].is_in_forecast()
    Transfer {
      ..transfers[i],
      // A download that's left out has no finishing time, so a pause for it has no end in sight.
      limit: if has_no_end { 0 } else { transfers[i].limit },
      waits_for,
      saves_data_until: max((role.saves_data_until else now).seconds() - now.seconds(), 0),
    }
  })
}

// The download is paused until one that has no finishing time is done.
pub fn Outlook.has_open_pause(self, index: Size) -> Bool {
  @kept_transfers[index].waits_for is some(other)
    and not @diagnosis.statuses[other].is_in_forecast()
}

pub fn Outlook.belief_in(self, index: Size, capacity: Capacity) -> Belief {
  diagnosis.belief_in(@readings[index], @diagnosis.statuses[index], capacity)
}

pub fn Outlook.moment_of(self, time: Time) -> Moment { Moment.from_seconds(@now.seconds() + time) }

// This is negative for a moment that has passed.
pub fn Outlook.seconds_until(self, moment: Moment) -> Int { moment.seconds() - @now.seconds() }

// A speed lingers after its file is done or gone, and after the free hours have ended. None of
// those shows that the line still works.
fn has_metered_growth(readings: [Reading], watches: [Watch], days: Calendar) -> Bool {
  for i, reading in readings {
    if reading.is_missing or reading.is_being_filled { continue }
    if reading.remaining == 0 and not reading.is_past_size { continue }
    if watches[i].meter.latest_growth() is some(since) and not days.is_free(since) { return true }
  }

  false
}
