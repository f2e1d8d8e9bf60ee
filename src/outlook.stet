// Puts the measurements and the calendar together, and plays them forward.
import zone { Zone }
import ./board { Board, Download }
import ./diagnosis { Diagnosis, Reading }
import ./forecast { Allowance, Forecast, Line, Time, Transfer }
import ./meter { Meter }

// How far ahead the forecast looks.
const horizon = 24h * 365

// What's known about a download only while the board is open.
pub data Watch {
  meter: Meter = Meter.new(),
  // Why its file can't be looked at.
  problem: Text? = none,
  // Someone is trying what pausing it would do.
  is_tried_paused: Bool = false,
}

// Every time in here counts from `now`.
pub data Outlook {
  now: Moment,
  is_free_now: Bool,
  renewal: Time,
  movie_night: Time,
  renewal_after_movie_night: Time,
  diagnosis: Diagnosis,
  line: Line,
  transfers: List<Transfer>,
  forecast: Forecast,
}

// The speeds fit in the line together, and no running download outruns its source.
pub spec fn Outlook.keeps_to_limits(self, played: Forecast) -> Bool {
  every stretch in played.stretches {
    stretch.speeds.sum() <= @line.capacity
      and stretch.speeds.size == @transfers.size
      and every i in 0..@transfers.size {
        if @diagnosis.statuses.get(i) is some(status) and status.is_running {
          stretch.speeds[i] <= @transfers[i].limit
        }
      }
  }
}

// There's a Watch for each download.
pub fn Outlook.new(state: Board, watches: [Watch], local: Zone, now: Moment) -> Outlook {
  claim result.line.capacity <= state.settings.capacity
  claim result.keeps_to_limits(result.forecast)

  // What `diagnose` claims about downloads that their sources hold back is true of these transfers.
  claim result.line.capacity == result.diagnosis.capacity
  claim result.transfers.size == result.diagnosis.limits.size
  claim every i in 0..result.transfers.size {
    result.transfers[i].limit == result.diagnosis.limits[i]
  }

  days = state.settings.calendar(local)
  is_free_now = days.is_free(now)
  readings = List.filled_by(watches.size, i => reading_of(state.downloads[i], watches[i]))
  is_cut_off = state.allowance_left() == 0 and not is_free_now
  found = diagnosis.diagnose(state.settings.capacity, readings, is_cut_off)

  line = Line {
    capacity: found.capacity,
    allowance: allowance_of(state),
    periods: days.periods(now, now + horizon),
  }

  transfers = List.filled_by(readings.size, i => {
    Transfer { remaining: readings[i].remaining, limit: found.limits[i] }
  })

  movie_night = state.settings.movie_night.next(local, now)
  Outlook {
    now,
    is_free_now,
    renewal: days.next_renewal(now).seconds() - now.seconds(),
    movie_night: movie_night.seconds() - now.seconds(),
    renewal_after_movie_night: days.next_renewal(movie_night).seconds() - now.seconds(),
    diagnosis: found,
    forecast: forecast.play(line, transfers),
    line,
    transfers,
  }
}

fn allowance_of(state: Board) -> Allowance? {
  Allowance { left: try state.allowance_left(), monthly: try state.settings.allowance }
}

fn reading_of(download: Download, watch: Watch) -> Reading {
  file = download.progress
  expected = download.listing.expected
  is_complete = file.is_renamed or file.size() >= expected
  Reading {
    remaining: if is_complete {
      0
    } else if file.is_missing {
      expected
    } else {
      expected - file.size()
    },
    is_past_size: not file.is_renamed and file.size() > expected,
    is_missing: file.is_missing or watch.problem is not none,
    speed: watch.meter.speed(),
    listed_limit: download.listing.limit,
  }
}
