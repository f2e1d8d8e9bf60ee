// Notices writes that don't make a file any larger. A downloader makes those if it gives a file its
// full size at the start, and then fills it in.
import ./progress { Progress, Sighting }

// How long the file has to be left alone before its size is believed again.
const settling_time = 1m

pub type Rewrites {
  // The file's date at the last look.
  modified: Moment? = none,
  // When it was last written, if that didn't change its size.
  latest: Moment? = none,
  // When it was last written at all, since the last look before the board was opened.
  pub readonly last_write: Moment? = none,
}

pub fn Rewrites.new() -> Rewrites { Rewrites {} }

// Takes in a look at the file. `before` is what the look before it left.
pub fn Rewrites.record(edit self, before: Progress, file: Sighting, modified: Moment, now: Moment) {
  is_since_last_look = before.looked_at < modified <= now

  // A date that goes back is the server's, which some downloaders give to a file that's complete.
  is_written =
    replace(edit @modified, modified).map(last => modified > last) else is_since_last_look
  written_at = if is_since_last_look { modified } else { now }
  if before.size() != file.size or before.last_seen?.inode != file.inode {
    @latest = none
    @last_write = written_at
  } else if is_written {
    @latest = written_at
    @last_write = written_at
  }
}

pub fn Rewrites.is_recent(self, now: Moment) -> Bool {
  @latest is some(at) and at <= now < at + settling_time
}
