// Notices when a file is written, whether or not that changes its size.
import ./file_record { FileRecord, FoundFile }

// How long a file that was filled in has to be left alone before its size is believed again.
const settling_time = 1m

// A downloader writes in place if it gives a file its full size at the start, and then fills it in.
data Write { at: Moment, is_in_place: Bool }

pub type Writes {
  // The file's date at the last look.
  modified: Moment? = none,
  // This is none if there has been none since the last look before the board was opened.
  latest: Write? = none,
}

pub fn Writes.new() -> Writes { Writes {} }

// Takes in a look at the file. `before` is what the look before it left.
pub fn Writes.record(edit self, before: FileRecord, seen: FoundFile, now: Moment) {
  is_since_last_look = before.looked_at < seen.modified <= now

  // A date that goes back is the server's, which some downloaders give to a file that's complete.
  is_written =
    replace(edit @modified, seen.modified).map(last => seen.modified > last) else is_since_last_look
  is_in_place = before.size() == seen.state.size and before.last_seen?.inode == seen.state.inode
  if is_written or not is_in_place {
    @latest = Write { at: if is_since_last_look { seen.modified } else { now }, is_in_place }
  }
}

pub fn Writes.latest_time(self) -> Moment? { @latest?.at }

// Its latest write didn't change its size, and it hasn't been left alone for long since.
pub fn Writes.is_filling_in(self, now: Moment) -> Bool {
  @latest is some(write) and write.is_in_place and write.at <= now < write.at + settling_time
}
