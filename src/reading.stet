// All that the diagnosis knows of one download: what's measured, and what the kept plan believes.
import ./belief { Belief }
import ./board { Board, Download }
import ./sharing { Source }
import ./status { Completion }
import ./units { Amount, Capacity, Speed }
import ./watch { Watch }

pub data Reading {
  // This is 0 for a file that has its full size.
  remaining: Amount,
  // It's still being written, but its size doesn't show that.
  is_being_filled: Bool = false,
  // It's larger than expected, and its downloader hasn't said that it's complete.
  is_past_size: Bool = false,
  is_missing: Bool = false,
  // Why its file can't be looked at.
  problem: Text? = none,
  // This is none until it has been measured.
  speed: Size?,
  listed_limit: Capacity? = none,
  // The kept plan asks it to stand still now.
  is_paused: Bool = false,
  standing: Standing = :no_role,
}

// Where a download stands in the kept plan, which decides what its Belief is used for. It's "away"
// while the plan has it paused or waiting.
pub type Standing =
  | no_role
  // It goes by its measurements. The belief says only whether its source held it back before.
  | present(Belief)
  // The belief stands in for its measurements.
  | away(Belief)
  // It can't be forecast. The belief says only what it will take of the line on resuming.
  | away_and_left_out(Belief)

// Only a download that can be forecast has a belief in place of its measurements.
pub spec fn Reading.has_fit_standing(self) -> Bool {
  if @standing is :away(_) { @problem is none and not @is_being_filled and @remaining > 0 }
}

pub fn Reading.new(
  state: Board,
  index: Size,
  watch: Watch,
  now: Moment,
  is_free_now: Bool,
) -> Reading {
  measured = measure(state.downloads[index], watch, state.settings.capacity, now)
  kept = state.kept else return measured
  role = state.role_of(index) else return measured
  can_look = measured.problem is none
  is_paused = can_look and kept.pauses(role, now, is_free_now)

  // A file that has its full size has nothing left to forecast.
  can_forecast = can_look and not measured.is_being_filled and measured.remaining > 0
  belief = role.belief.value
  standing: Standing = if can_forecast and (is_paused or role.must_resume) {
    :away(belief)
  } else if role.must_resume {
    :away_and_left_out(belief)
  } else {
    :present(belief)
  }

  Reading { ..measured, is_paused, standing }
}

fn measure(download: Download, watch: Watch, capacity: Capacity, now: Moment) -> Reading {
  file = download.followed
  expected = download.listing.expected
  is_complete = file.is_renamed or file.size() >= expected
  is_being_filled = watch.writes.is_filling_in(now)
    and (is_complete or not (file.is_missing or watch.meter.shows_fetching(capacity)))
  is_past_size = not file.is_renamed and not is_being_filled and file.size() > expected
  has_ended = file.is_missing or (is_complete and not is_past_size)
  Reading {
    remaining: if is_complete {
      0
    } else if file.is_missing {
      expected
    } else {
      expected - file.size()
    },
    is_being_filled,
    is_past_size,
    is_missing: file.is_missing,
    problem: watch.problem,
    speed: if is_being_filled {
      none
    } else if has_ended {
      watch.meter.final_speed()
    } else {
      watch.meter.speed()
    },
    listed_limit: download.listing.limit,
  }
}

pub fn Reading.completion(self) -> Completion {
  if @is_being_filled { return :being_filled }
  if @is_past_size and @speed is none { return :maybe_finished }
  if @is_past_size and @speed is some(1..) { return :past_size }
  if @remaining == 0 { :finished } else { :unfinished }
}

pub fn Reading.is_away(self) -> Bool { @standing is :away(_) | :away_and_left_out(_) }

// The source that it's forecast with in place of its measurements, if there is one.
pub fn Reading.believed(self) -> Source? {
  claim match @standing {
    :away(belief) => result is some(source)
      and source.limit == min(belief.in_forecast().limit, @listed_limit else Size.largest())
      and source.keeps_speed == belief.in_forecast().keeps_speed
    else => result is none
  }

  :away(belief) = @standing else return none
  source = belief.in_forecast()
  Source { ..source, limit: @within_listed_limit(source.limit) }
}

// It's away, and wasn't running when its plan was kept.
pub fn Reading.is_starting(self) -> Bool { @standing is :away(belief) and belief.is_guess() }

// What its source will supply when it resumes, or none if it isn't away.
pub fn Reading.limit_on_resuming(self) -> Speed? {
  match @standing {
    :away(belief) | :away_and_left_out(belief) => @within_listed_limit(belief.when_kept().limit)
    :no_role | :present(_) => none
  }
}

// It's present, and when the plan was kept, its source held it back at more than this speed.
pub fn Reading.was_held_back_above(self, speed: Speed) -> Bool {
  :present(belief) = @standing else return false
  belief.when_kept().keeps_speed and belief.when_kept().limit > speed
}

fn Reading.within_listed_limit(self, speed: Speed) -> Speed { min(speed, @listed_limit else speed) }
