// Puts the measurements and the calendar together, and plays them forward.
import zone { Zone }
import ./belief { Belief }
import ./board { Board, Download }
import ./calendar { Calendar }
import ./diagnosis { Diagnosis }
import ./forecast { Allowance, Forecast, Line, Time, Transfer }
import ./meter { Meter }
import ./reading { Reading }
import ./sharing
import ./status { Status }
import ./units { Capacity, Speed }
import ./watch { Watch }

// How far ahead the forecast looks.
const horizon = 24h * 365

// Every time in here counts from `now`.
pub type Outlook {
  pub readonly now: Moment,
  pub readonly is_free_now: Bool,
  // The allowance is used up, and a file is still growing in metered hours.
  pub readonly is_beyond_allowance: Bool,
  pub readonly renewal: Time,
  pub readonly movie_night: Time,
  pub readonly renewal_after_movie_night: Time,
  pub readonly readings: List<Reading>,
  pub readonly diagnosis: Diagnosis,
  // The line that a plan has to keep to, which stops when the allowance is used up.
  pub readonly line: Line,
  // The line that the forecast and tried pauses are played on.
  pub readonly forecast_line: Line,
  // With no pauses, which is where a plan starts from.
  pub readonly transfers: List<Transfer>,
  // With the pauses of any kept plan, which the forecast follows.
  pub readonly kept_transfers: List<Transfer>,
  pub readonly forecast: Forecast,
}
  claim @forecast_line.is_like(@line)
  claim @diagnosis.statuses.size == @transfers.size == @diagnosis.even_limits.size
  claim every i, transfer in @transfers { @diagnosis.even_limits[i] <= transfer.limit }
  claim every transfer in @transfers {
    transfer.waits_for is none and transfer.saves_data_until == 0
  }
  claim every i, status in @diagnosis.statuses {
    (if status.is_source_bound() { @transfers[i].keeps_speed })
      and (if @transfers[i].keeps_speed { status.is_in_forecast() })
      and (if status.completion() is :finished | :maybe_finished { @transfers[i].remaining == 0 })
      and (if status.is_in_forecast() { @transfers[i].remaining > 0 })
  }

  // A kept plan only adds pauses.
  claim @kept_transfers.size == @transfers.size
  claim every i, kept in @kept_transfers {
    kept.remaining == @transfers[i].remaining
      and kept.keeps_speed == @transfers[i].keeps_speed
      and kept.limit <= @transfers[i].limit
  }
  claim @forecast.is_right_for(@forecast_line, @kept_transfers, @line.periods.size)
  claim @keeps_to_limits(@forecast)

  // A plan never goes beyond the allowance, and the forecast only until the renewal.
  claim every period in @line.periods { not period.is_overrun }
  claim if @is_beyond_allowance { @line.allowance?.left == 0 and not @is_free_now }
  claim every period in @forecast_line.periods {
    period.is_overrun == (@is_beyond_allowance and period.end <= @renewal)
  }

  // With everything running, the line has room for all that a source which holds its download back
  // supplies. So by `keeps_pace`, the forecast gives it that until the allowance runs out.
  claim every i, transfer in @transfers {
    if transfer.keeps_speed {
      forecast.has_room_for(@line.capacity, @transfers, i, transfer.limit)
    }
  }
  claim every i, kept in @kept_transfers {
    if kept.keeps_speed {
      forecast.has_room_for(@line.capacity, @kept_transfers, i, kept.limit)
    }
  }

// A download that its source holds back finishes no sooner in `played` than in the forecast,
// unless it's held up there by the allowance running out, or by a kept pause of its own.
pub spec fn Outlook.credits_no_pause(self, played: Forecast) -> Bool {
  played.finishes.size == @transfers.size and every i, transfer in @transfers {
    if transfer.keeps_speed and played.finishes[i] is some(at) {
      (@forecast.finishes[i] is some(before) and before <= at)
        or (@forecast.runs_out is some(out) and out < at)
        or (@kept_transfers[i] != transfer and transfer.remaining <= transfer.limit * at)
    }
  }
}

pub proof fn no_forecast_beats_a_source(ahead: Outlook, transfers: [Transfer], played: Forecast) {
  require transfers.size == ahead.transfers.size
    and played.never_outruns_a_source(transfers)
    and every finish in played.finishes {
      (finish else 0) <= forecast.end_of(ahead.forecast_line.periods, ahead.line.periods.size)
    }

  require every i, transfer in ahead.transfers {
    if transfer.keeps_speed {
      transfers[i].remaining == ahead.transfers[i].remaining
        and transfers[i].limit <= ahead.transfers[i].limit
    }
  }

  claim ahead.credits_no_pause(played)

  // With no pause of its own it keeps up with its source, and no other forecast outruns that.
  prove every i, transfer in ahead.transfers {
    if transfer.keeps_speed and ahead.kept_transfers[i] == transfer {
      ahead.forecast.is_as_fast_as(
        ahead.transfers[i].limit,
        ahead.transfers[i],
        ahead.forecast.finishes[i],
        forecast.end_of(ahead.forecast_line.periods, ahead.line.periods.size),
      )
    }
  }
}

// The speeds fit in the line together, and no running download outruns its source.
pub spec fn Outlook.keeps_to_limits(self, played: Forecast) -> Bool {
  played.is_in_order() and every stretch in played.stretches {
    stretch.speeds.sum() <= @line.capacity
      and stretch.speeds.size == @transfers.size
      and every i in 0..@transfers.size {
        if @diagnosis.statuses.get(i) is some(status) and status.is_in_forecast() {
          stretch.speeds[i] <= @transfers[i].limit
        }
      }
  }
}

// It starts from the board's own line, allowance, sizes and kept pauses.
pub spec fn Outlook.describes(self, state: Board) -> Bool {
  @line.capacity <= state.settings.capacity
    and match state.settings.allowance {
      some(monthly) => @line.allowance is some(allowance)
        and allowance.monthly == monthly
        and allowance.left == max(monthly - state.used, 0)
      none => @line.allowance is none
    }
    and @transfers.size == state.downloads.size
    and every i, download in state.downloads { @transfers[i].remaining == still_to_fetch(download) }
    and every i in 0..state.downloads.size { @has_kept_pauses(state, i) }
}

// The download has just the pauses that the kept plan has left for it. Its source supplies what it
// would without them, unless it makes way for a download that's left out.
spec fn Outlook.has_kept_pauses(self, state: Board, index: Int) -> Bool {
  require 0 <= index < state.downloads.size == @transfers.size

  kept = @kept_transfers[index]
  role = state.role_of(index) else return kept == @transfers[index]
  makes_way = role.makes_way and state.kept?.aim?.done_at is none
  kept.waits_for == (if makes_way { state.aimed_at() } else { none })
    and kept.saves_data_until
      == max((role.saves_data_until else @now).seconds() - @now.seconds(), 0)
    and (kept.limit == @transfers[index].limit
      or (kept.waits_for is some(chosen) and not @diagnosis.statuses[chosen].is_in_forecast()))
}

// A file that's deleted before it's complete has to be fetched from its start.
spec fn still_to_fetch(download: Download) -> Int {
  file = download.progress
  lacks = download.listing.expected - file.size()
  if file.is_renamed or lacks <= 0 {
    0
  } else if file.is_missing {
    download.listing.expected
  } else {
    lacks
  }
}

// There's a Watch for each download. `departed` has the meters of files that no row shows any more.
pub fn Outlook.new(
  state: Board,
  watches: [Watch],
  departed: [Meter],
  local: Zone,
  now: Moment,
) -> Outlook {
  require watches.size == state.downloads.size

  claim result.line.capacity <= state.settings.capacity
  claim result.describes(state)
  claim every i, watch in watches {
    (result.diagnosis.statuses[i] is :cant_look(_, _)) == (watch.problem is not none)
  }

  // A download that's paused or waiting, and that the board can see and measure, is never left out.
  claim every i, download in state.downloads {
    if state.role_of(i) is some(role)
        and role.must_resume
        and watches[i].problem is none
        and result.diagnosis.statuses[i] is not :being_filled
        and still_to_fetch(download) > 0 {
      result.diagnosis.statuses[i].is_in_forecast()
        and result.transfers[i].limit
          == min(role.belief.value.in_forecast().limit, download.listing.limit else Size.largest())
    }
  }

  // What `diagnose` claims about downloads that their sources hold back is true of these transfers.
  claim result.line.capacity == result.diagnosis.capacity
  claim result.transfers.size == result.diagnosis.limits.size
  claim every i in 0..result.transfers.size {
    result.transfers[i].limit == result.diagnosis.limits[i]
  }

  // Of the downloads that the kept plan asks nothing of, just those are served first.
  claim every i, status in result.diagnosis.statuses {
    result.transfers[i].keeps_speed == status.is_source_bound()
      or (state.role_of(i) is some(role)
        and (role.makes_way or role.saves_data_until is not none or role.must_resume))
  }

  // While a download is paused or waiting, none is served first at more than an even share with
  // nothing paused, unless its source already held it back when the plan was kept.
  claim if any i in 0..watches.size { state.role_of(i)?.must_resume == true } {
    every i, transfer in result.transfers {
      if transfer.keeps_speed and state.role_of(i)?.belief.value.when_kept().keeps_speed != true {
        sharing.demand(result.diagnosis.limits, transfer.limit) <= result.line.capacity
      }
    }
  }

  days = state.settings.calendar(local)
  is_free_now = days.is_free(now)
  readings = List.filled_by(watches.size, i => Reading.new(state, i, watches[i], now, is_free_now))
  is_used_up = state.allowance_left() == 0 and not is_free_now
  is_beyond_allowance = is_used_up and has_metered_growth(readings, watches, days)
  is_cut_off = is_used_up and not is_beyond_allowance
  rowless = departed.filter_map(gone => gone.final_speed())
    + watches.filter_map(watch => watch.beside.final_speed())
  found = diagnosis.diagnose(
    state.settings.capacity,
    readings,
    is_cut_off,
    rowless,
    state.kept?.line_speed,
  )
  prove every speed: Speed {
    sharing.demand(found.limits, speed) <= found.resumed_demand(readings, speed)
  }

  prove every i in 0..watches.size {
    if state.role_of(i)?.must_resume == true { readings[i].is_away() }
  }

  line = Line {
    capacity: found.capacity,
    allowance: allowance_of(state),
    periods: days.periods(now, now + horizon),
  }

  renewal = days.next_renewal(now).seconds() - now.seconds()
  forecast_line = if is_beyond_allowance { line.overrun_until(renewal) } else { line }
  transfers = List.filled_by(readings.size, i => {
    Transfer {
      remaining: readings[i].remaining,
      limit: found.limits[i],
      keeps_speed: found.keeps_speed[i],
    }
  })

  kept_transfers = with_kept_pauses(transfers, found.statuses, state, now)
  movie_night = state.settings.movie_night.next(local, now)
  proof reserved_speeds_have_room(found, transfers)
  proof reserved_speeds_have_room(found, kept_transfers)

  Outlook {
    now,
    is_free_now,
    is_beyond_allowance,
    renewal,
    movie_night: movie_night.seconds() - now.seconds(),
    renewal_after_movie_night: days.next_renewal(movie_night).seconds() - now.seconds(),
    readings,
    diagnosis: found,
    forecast: forecast.play(forecast_line, kept_transfers),
    line,
    forecast_line,
    transfers,
    kept_transfers,
  }
}

proof fn reserved_speeds_have_room(found: Diagnosis, transfers: [Transfer]) {
  require found.covers(transfers.size) and found.reserved() <= found.capacity
  require every i, transfer in transfers {
    transfer.keeps_speed == found.keeps_speed[i] and transfer.limit <= found.limits[i]
  }

  claim every i, transfer in transfers {
    if transfer.keeps_speed {
      forecast.has_room_for(found.capacity, transfers, i, transfer.limit)
    }
  }
}

fn with_kept_pauses(
  transfers: [Transfer],
  statuses: [Status],
  state: Board,
  now: Moment,
) -> List<Transfer> {
  chosen = state.aimed_at()
  kept = state.kept else return transfers
  List.filled_by(transfers.size, i => {
    role = state.role_of(i) else return transfers[i]
    waits_for = if kept.holds_back(role) { chosen } else { none }
    has_no_end = waits_for is some(other) and not statuses[other].is_in_forecast()
    Transfer {
      ..transfers[i],
      // A download that's left out has no finishing time, so a pause for it has no end in sight.
      limit: if has_no_end { 0 } else { transfers[i].limit },
      waits_for,
      saves_data_until: max((role.saves_data_until else now).seconds() - now.seconds(), 0),
    }
  })
}

// The download is paused until one that has no finishing time is done.
pub fn Outlook.has_open_pause(self, index: Size) -> Bool {
  @kept_transfers[index].waits_for is some(other)
    and not @diagnosis.statuses[other].is_in_forecast()
}

pub fn Outlook.belief_in(self, index: Size, capacity: Capacity) -> Belief {
  diagnosis.belief_in(@readings[index], @diagnosis.statuses[index], capacity)
}

pub fn Outlook.moment_of(self, time: Time) -> Moment { Moment.from_seconds(@now.seconds() + time) }

// This is negative for a moment that has passed.
pub fn Outlook.seconds_until(self, moment: Moment) -> Int { moment.seconds() - @now.seconds() }

// A speed lingers after its file is done or gone, and after the free hours have ended. None of
// those shows that the line still works.
fn has_metered_growth(readings: [Reading], watches: [Watch], days: Calendar) -> Bool {
  for i, reading in readings {
    if reading.is_missing or reading.is_being_filled { continue }
    if reading.remaining == 0 and not reading.is_past_size { continue }
    if watches[i].meter.latest_growth() is some(since) and not days.is_free(since) { return true }
  }

  false
}

fn allowance_of(state: Board) -> Allowance? {
  Allowance { left: try state.allowance_left(), monthly: try state.settings.allowance }
}
