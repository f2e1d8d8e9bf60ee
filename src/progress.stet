// Works out how many bytes were fetched from how a file changes between two looks.
import ./units { Amount, Capacity }

// Downloaders write in bursts, so a look can find more than the line carried since the last one.
const burst = 10s

pub data Sighting {
  size: Amount,
  inode: Int,
  // The file still has a temporary name, such as film.mkv.part.
  is_partial: Bool = false,
  // This is none if the disk doesn't say.
  created: Moment? = none,
}

pub data Progress {
  looked_at: Moment,
  // This is kept while the file is missing, and is none if it has never been there.
  last_seen: Sighting?,
  is_missing: Bool,
  // The downloader gave the file its final name, so it's complete whatever size was expected.
  is_renamed: Bool = false,
  // Bytes that had arrived, and were thrown away by restarts.
  discarded: Size = 0,
}

// What's there at the first look was fetched before the board knew of it, and isn't counted.
pub fn Progress.new(found: Sighting?, now: Moment) -> Progress {
  Progress { looked_at: now, last_seen: found, is_missing: found is none }
}

pub fn Progress.size(self) -> Amount { @last_seen?.size else 0 }

// All that has arrived for the file, including what its restarts threw away.
pub spec fn Progress.received(self) -> Int { @size() + @discarded }

// The bytes that a look at the file has to count, as NOTES.md says under "Counting".
pub spec fn Progress.newly_fetched(self, found: Sighting?, now: Moment, capacity: Int) -> Int {
  file = found else return 0
  before = @last_seen else return file.size
  is_changed = file.size < before.size or @is_replaced_by(file)
  could_have_carried = capacity * (max((now - @looked_at).seconds(), 0) + 10)

  // A file that has started again counts in full, and any other only for what it has grown.
  if is_changed and file.size <= could_have_carried {
    file.size
  } else {
    max(file.size - before.size, 0)
  }
}

// It isn't the file that was last seen. Without dates, one that went missing is taken not to be.
spec fn Progress.is_replaced_by(self, file: Sighting) -> Bool {
  before = @last_seen else return false
  if file.inode != before.inode { return true }
  if file.created is some(made) and before.created is some(first) {
    made > first
  } else {
    @is_missing
  }
}

// This is what `earlier` becomes after a look, so the next one starts from what this one found.
pub spec fn Progress.follows(
  self,
  earlier: Progress,
  found: Sighting?,
  now: Moment,
  capacity: Int,
) -> Bool {
  @looked_at == now
    and @is_missing == (found is none)
    and @last_seen == (found else earlier.last_seen)
    and @received() == earlier.received() + earlier.newly_fetched(found, now, capacity)
}

// Returns the number of bytes that were fetched since the last look.
pub fn Progress.update(edit self, found: Sighting?, now: Moment, capacity: Capacity) -> Amount {
  claim result == (old self).newly_fetched(found, now, capacity)
  claim @follows(old self, found, now, capacity)
  claim @size() == (found?.size else (old self).size())

  // Every byte that's counted is either in the file or was thrown away, and a restart refunds none.
  claim @size() + @discarded == (old self).size() + old @discarded + result
  claim @discarded >= old @discarded

  // A file that has started again counts in full.
  claim if found is some(file) and old @last_seen is some(before) {
    if (file.size < before.size or (old self).is_replaced_by(file))
        and could_be_fetched(file.size, now - old @looked_at, capacity) {
      result == file.size
    }
  }

  // A file that has only grown counts once.
  claim if found is some(file) and old @last_seen is some(before) {
    if file.size >= before.size and not (old self).is_replaced_by(file) {
      result == file.size - before.size
    }
  }

  elapsed = now - replace(edit @looked_at, now)
  was_missing = replace(edit @is_missing, found is none)
  file = found else return 0
  before = replace(edit @last_seen, file) else return file.size

  is_continued = file.is_still(before, was_missing) and file.size >= before.size

  // If the line can't have carried the whole file, then its beginning was kept, as when a
  // downloader drops a damaged tail and resumes, or a drive is plugged in again.
  is_restarted = not is_continued and could_be_fetched(file.size, elapsed, capacity)
  kept = if is_restarted { 0 } else { min(before.size, file.size) }
  @discarded += before.size - kept

  if file.size != before.size or file.is_partial { @is_renamed = false }
  if is_continued and before.is_partial and not file.is_partial { @is_renamed = true }
  file.size - kept
}

// A new file often gets a deleted one's inode, and only its date tells them apart. Some systems
// move that date back when a downloader gives the file the server's, so only a later one counts.
fn Sighting.is_still(self, before: Sighting, was_missing: Bool) -> Bool {
  @inode == before.inode and match (@created, before.created) {
    (some(latest), some(first)) => latest <= first
    else => not was_missing
  }
}

// Returns when the bytes that arrived between the two times began to. A file that filled faster
// than the line is a copy of what had arrived before, so its date says nothing about that.
pub fn Sighting.begun_between(self, since: Moment, until: Moment, capacity: Capacity) -> Moment {
  made = @created else return since
  if since <= made <= until and could_be_fetched(@size, until - made, capacity) {
    made
  } else {
    since
  }
}

// `elapsed` is negative if the computer's clock has been set back.
pub fn could_be_fetched(bytes: Size, elapsed: Duration, capacity: Capacity) -> Bool {
  claim result == (bytes <= capacity * (max(elapsed.seconds(), 0) + 10))

  bytes.ceil_div(capacity) <= max(elapsed.seconds(), 0) + burst.seconds()
}
