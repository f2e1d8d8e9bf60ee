// What a kept plan believes of one download's source. It stands in for the measurements while the
// download is paused or waiting. `reading.Standing` says when each part of it applies.
import json { Json }
import ./sharing { Source }
import ./units { Speed }

pub type Belief {
  judged: Judged,
  // How it shared the line in the latest plan's preview, which may have allowed it less. This is
  // none if that gave it nothing, or an earlier version saved the plan.
  previewed: Source? = none,
}

pub Belief is Json { judged as "source" }

// This is a Source and a flag, laid out as board.json has them.
data Judged { limit: Speed, keeps_speed: Bool = false, is_guess: Bool = false }

pub fn Belief.measured(source: Source) -> Belief {
  Belief { judged: Judged { limit: source.limit, keeps_speed: source.keeps_speed } }
}

// For a download that isn't running, so nobody has seen how the line is shared with it.
pub fn Belief.guessed(limit: Speed) -> Belief {
  Belief { judged: Judged { limit, is_guess: true } }
}

pub fn Belief.is_guess(self) -> Bool { @judged.is_guess }

// The source as the board judged it when the plan was kept.
pub fn Belief.when_kept(self) -> Source {
  Source { limit: @judged.limit, keeps_speed: @judged.keeps_speed }
}

// The same, but with no more than the plan's preview allowed it, so that the promised times hold.
pub fn Belief.in_forecast(self) -> Source {
  previewed = @previewed else return @when_kept()
  Source {
    limit: min(@judged.limit, previewed.limit),
    keeps_speed: @judged.keeps_speed and previewed.keeps_speed,
  }
}

pub fn Belief.note_preview(edit self, previewed: Source) {
  if previewed.limit > 0 { @previewed = previewed }
}
