// The terms that the claims about an outlook use, and their lemmas.
part of outlook

// It starts from the board's own line, allowance, sizes and kept pauses.
pub spec fn Outlook.describes(self, state: Board) -> Bool {
  @line.capacity <= state.settings.capacity
    and match state.settings.allowance {
      some(monthly) => @line.allowance is some(allowance)
        and allowance.monthly == monthly
        and allowance.left == max(monthly - state.used, 0)
      none => @line.allowance is none
    }
    and @transfers.size == state.downloads.size
    and every i, download in state.downloads { @transfers[i].remaining == still_to_fetch(download) }
    and every i in 0..state.downloads.size { @has_kept_pauses(state, i) }
}

// The download has just the pauses that the kept plan has left for it. Its source supplies what it
// would without them, unless it makes way for a download that's left out.
spec fn Outlook.has_kept_pauses(self, state: Board, index: Int) -> Bool {
  require 0 <= index < state.downloads.size == @transfers.size

  kept = @kept_transfers[index]
  role = state.role_of(index) else return kept == @transfers[index]
  makes_way = role.makes_way and state.kept?.aim?.done_at is none
  kept.waits_for == (if makes_way { state.aimed_at() } else { none })
    and kept.saves_data_until
      == max((role.saves_data_until else @now).seconds() - @now.seconds(), 0)
    and (kept.limit == @transfers[index].limit
      or (kept.waits_for is some(chosen) and not @diagnosis.statuses[chosen].is_in_forecast()))
}

// A file that's deleted before it's complete has to be fetched from its start.
spec fn still_to_fetch(download: Download) -> Int {
  file = download.followed
  lacks = download.listing.expected - file.size()
  if file.is_renamed or lacks <= 0 {
    0
  } else if file.is_missing {
    download.listing.expected
  } else {
    lacks
  }
}

// What `diagnose` claims about downloads that their sources hold back is true of these transfers.
spec fn Outlook.follows_its_diagnosis(self) -> Bool {
  @line.capacity == @diagnosis.capacity
    and @transfers.size == @diagnosis.limits.size
    and every i in 0..@transfers.size { @transfers[i].limit == @diagnosis.limits[i] }
}

pub spec fn Outlook.says_where_it_cant_look(self, watches: [Watch]) -> Bool {
  @diagnosis.statuses.size == watches.size and every i, watch in watches {
    (@diagnosis.statuses[i] is :cant_look(_, _)) == (watch.problem is not none)
  }
}

// A download that's paused or waiting, and that the board can see and measure, is in the forecast
// with what's believed of its source.
spec fn Outlook.leaves_out_nobody_who_is_away(self, state: Board, watches: [Watch]) -> Bool {
  require state.downloads.size == watches.size == @transfers.size

  every i, download in state.downloads {
    if state.role_of(i) is some(role)
        and role.must_resume
        and watches[i].problem is none
        and @diagnosis.statuses[i] is not :being_filled
        and still_to_fetch(download) > 0 {
      believed = role.belief.value.in_forecast().limit
      @diagnosis.statuses[i].is_in_forecast()
        and @transfers[i].limit == min(believed, download.listing.limit else believed)
    }
  }
}

// Of the downloads that the kept plan asks nothing of, just those that are shown as held back by
// their sources are served first.
spec fn Outlook.serves_just_the_held_back_first(self, state: Board) -> Bool {
  require state.downloads.size == @transfers.size

  every i, status in @diagnosis.statuses {
    @transfers[i].keeps_speed == status.is_source_bound()
      or (state.role_of(i) is some(role)
        and (role.makes_way or role.saves_data_until is not none or role.must_resume))
  }
}

// While a download is paused or waiting, none is served first at more than an even share with
// nothing paused, unless its source already held it back when the plan was kept.
spec fn Outlook.counts_on_no_pause(self, state: Board) -> Bool {
  require state.downloads.size == @transfers.size

  if any i in 0..@transfers.size { state.role_of(i)?.must_resume == true } {
    every i, transfer in @transfers {
      was_held_back = state.role_of(i) is some(role) and role.belief.value.when_kept().keeps_speed
      if transfer.keeps_speed and not was_held_back {
        sharing.demand(@diagnosis.limits, transfer.limit) <= @line.capacity
      }
    }
  }
}

// The speeds fit in the line together, and no running download outruns its source.
pub spec fn Outlook.keeps_to_limits(self, played: Forecast) -> Bool {
  played.is_in_order() and every stretch in played.stretches {
    stretch.speeds.sum() <= @line.capacity
      and stretch.speeds.size == @transfers.size
      and every i in 0..@transfers.size {
        if @diagnosis.statuses.get(i) is some(status) and status.is_in_forecast() {
          stretch.speeds[i] <= @transfers[i].limit
        }
      }
  }
}

// A download that its source holds back finishes no sooner in `played` than in the forecast,
// unless it's held up there by the allowance running out, or by a kept pause of its own.
pub spec fn Outlook.credits_no_pause(self, played: Forecast) -> Bool {
  played.finishes.size == @transfers.size and every i, transfer in @transfers {
    if transfer.keeps_speed and played.finishes[i] is some(at) {
      (@forecast.finishes[i] is some(before) and before <= at)
        or (@forecast.runs_out is some(out) and out < at)
        or (@kept_transfers[i] != transfer and transfer.remaining <= transfer.limit * at)
    }
  }
}

pub proof fn no_forecast_beats_a_source(ahead: Outlook, transfers: [Transfer], played: Forecast) {
  require transfers.size == ahead.transfers.size
    and played.never_outruns_a_source(transfers)
    and every finish in played.finishes {
      (finish else 0) <= forecast.end_of(ahead.forecast_line.periods, ahead.line.periods.size)
    }

  require every i, transfer in ahead.transfers {
    if transfer.keeps_speed {
      transfers[i].remaining == ahead.transfers[i].remaining
        and transfers[i].limit <= ahead.transfers[i].limit
    }
  }

  claim ahead.credits_no_pause(played)

  // With no pause of its own it keeps up with its source, and no other forecast outruns that.
  prove every i, transfer in ahead.transfers {
    if transfer.keeps_speed and ahead.kept_transfers[i] == transfer {
      ahead.forecast.is_as_fast_as(
        ahead.transfers[i].limit,
        ahead.transfers[i],
        ahead.forecast.finishes[i],
        forecast.end_of(ahead.forecast_line.periods, ahead.line.periods.size),
      )
    }
  }
}

proof fn reserved_speeds_have_room(found: Diagnosis, transfers: [Transfer]) {
  require found.covers(transfers.size) and found.reserved() <= found.capacity
  require every i, transfer in transfers {
    transfer.keeps_speed == found.keeps_speed[i] and transfer.limit <= found.limits[i]
  }

  claim every i, transfer in transfers {
    if transfer.keeps_speed {
      forecast.has_room_for(found.capacity, transfers, i, transfer.limit)
    }
  }
}
