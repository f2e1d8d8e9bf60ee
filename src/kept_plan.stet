// A plan that the family has agreed to follow. It's saved with the board, so its times are dates.
import ./diagnosis { Belief }

// What the plan is for. `file` is its download's.
pub data Aim {
  file: Text,
  movie_night: Moment,
  // When its download was done.
  done_at: Moment? = none,
}

// One download's part in the plan.
pub data Role {
  source: Belief,
  // It's paused until the plan's download is done.
  makes_way: Bool = false,
  // Until this time, it runs only in the free hours.
  saves_data_until: Moment? = none,
}

pub data KeptPlan {
  aim: Aim,
  // These go by the downloads' files, and most downloads have none.
  roles: Map<Text, Role>,
}

// Should the download with this role stand still now?
pub fn KeptPlan.pauses(self, role: Role, now: Moment, is_free_now: Bool) -> Bool {
  @holds_back(role) or (now < (role.saves_data_until else now) and not is_free_now)
}

// The download has to make way for one that isn't done yet.
pub fn KeptPlan.holds_back(self, role: Role) -> Bool { role.makes_way and @aim.done_at is none }
