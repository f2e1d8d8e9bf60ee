// A plan that the family has agreed to follow. It's saved with the board, so its times are dates.
import format { Flat }
import ./belief { Belief }
import ./calendar { Calendar }
import ./units { Speed }

// What the plan is for. `file` is its download's.
pub data Aim {
  file: Text,
  movie_night: Moment,
  // When its download was done.
  done_at: Moment? = none,
  // The allowance was already used up when the plan was kept, and this is when it renews.
  used_up_until: Moment? = none,
}

pub fn Aim.is_done(self) -> Bool { @done_at is not none }

// One download's part in the plan.
pub data Role {
  // In board.json, its fields are beside the others.
  belief: Flat<Belief>,
  // It's paused until the plan's download is done.
  makes_way: Bool = false,
  // Until this time, it runs only in the free hours.
  saves_data_until: Moment? = none,
  // It hasn't been seen to run since it was last paused, so outside its pauses it's waiting.
  must_resume: Bool = false,
  // At the last look it said "paused", with a pause that saves data.
  is_saving_data: Bool = false,
}

pub fn Role.new(belief: Belief) -> Role { Role { belief: Flat(belief) } }

pub data KeptPlan {
  // This is none once the plan's download has been taken out of it.
  aim: Aim?,
  // These go by the downloads' files. The plan's own has one, as does each that was to pause, was
  // waiting or was held back by its source when the plan was kept.
  roles: Map<Text, Role>,
  // What the plan's preview took the line to carry, if that was less than its listed speed.
  line_speed: Speed? = none,
}

// Should the download with this role stand still now?
pub fn KeptPlan.pauses(self, role: Role, now: Moment, is_free_now: Bool) -> Bool {
  @holds_back(role) or (role.saves_data_after(now) and not is_free_now)
}

// The download has to make way for one that isn't done yet.
pub fn KeptPlan.holds_back(self, role: Role) -> Bool { role.makes_way and @is_under_way() }

pub fn KeptPlan.is_under_way(self) -> Bool { @aim is some(aim) and not aim.is_done() }

pub fn Role.saves_data_after(self, now: Moment) -> Bool { now < (@saves_data_until else now) }

// Is a download that was last written at `written` taken to have waited for the free hours?
pub fn Role.is_trusted(self, written: Moment) -> Bool {
  @is_saving_data and @saves_data_after(written)
}

// Was it paused to save data at any time between the two?
pub fn Role.saved_data_between(self, start: Moment, end: Moment, days: Calendar) -> Bool {
  until = min(end, @saves_data_until else start)
  start < until and days.metered_seconds(start, until) > 0
}

// Takes a download out of the plan. If it's the plan's own, the pauses have no purpose left.
pub fn KeptPlan.leave_out(edit self, file: Str) {
  @roles.swap_remove(file)
  if @aim is some(aim) and aim.file == file { @end_pauses() }
}

// Takes a download that's done out of the plan. The others' pauses and waits go on without it.
pub fn KeptPlan.leave_out_done(edit self, file: Str) {
  @roles.swap_remove(file)
  if @aim is some(aim) and aim.file == file { @aim = none }
}

// Those that were paused or waiting are left waiting.
pub fn KeptPlan.end_pauses(edit self) {
  @aim = none
  for _, edit role in @roles {
    role = Role { ..role, makes_way: false, saves_data_until: none, is_saving_data: false }
  }
}
