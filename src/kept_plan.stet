// A plan that the family has agreed to follow. It's saved with the board, so its times are dates.

// What the plan is for. `file` is its download's.
pub data Aim {
  file: Text,
  movie_night: Moment,
  // When its download was done.
  done_at: Moment? = none,
}

// One download's part in the plan.
pub data Role {
  // It's paused until the plan's download is done.
  makes_way: Bool = false,
  // Until this time, it runs only in the free hours.
  saves_data_until: Moment? = none,
}

pub data KeptPlan {
  aim: Aim,
  // These go by the downloads' files, and most downloads have none.
  roles: Map<Text, Role>,
}
