// Works out how many bytes were fetched from how a file changes between two looks.
import ./copies { Filling, Growth }
import ./units { Amount, Capacity }

// Downloaders write in bursts, so a look can find more than the line carried since the last one.
const burst = 10s

// What tells a file from another, and how large it is. It's saved, to compare with the next look.
pub data FileState {
  size: Amount,
  inode: Int,
  // The file still has a temporary name, such as film.mkv.part.
  is_partial: Bool = false,
  // This is none if the disk doesn't say.
  created: Moment? = none,
}

// A file as the current look finds it. The date of its last write is used, but isn't saved.
pub data FoundFile { state: FileState, modified: Moment }

// What's remembered of one of a download's files.
pub data FileRecord {
  looked_at: Moment,
  // This is kept while the file is missing, and is none if it has never been there.
  last_seen: FileState?,
  is_missing: Bool,
  // The downloader gave the file its final name, so it's complete whatever size was expected.
  is_renamed: Bool = false,
  // Bytes that had arrived, and were thrown away by restarts.
  discarded: Size = 0,
  // This is none if it has never had any bytes.
  grew_at: Moment? = none,
  filling: Filling = Filling {},
}

// What's there at the first look was fetched before the board knew of it, and isn't counted.
pub fn FileRecord.new(found: FileState?, now: Moment) -> FileRecord {
  FileRecord { looked_at: now, last_seen: found, is_missing: found is none }
}

pub fn FileRecord.size(self) -> Amount { @last_seen?.size else 0 }

// All that has arrived for the file, including what its restarts threw away.
pub spec fn FileRecord.received(self) -> Int { @size() + @discarded }

// The bytes that a look at the file has to count, as README.md and NOTES.md say.
pub spec fn FileRecord.newly_fetched(self, found: FileState?, now: Moment, capacity: Int) -> Int {
  file = found else return 0
  before = @last_seen else return file.size
  is_changed = file.size < before.size or @is_replaced_by(file)
  could_have_carried = capacity * (max((now - @looked_at).seconds(), 0) + 10)

  // A file that has started again counts in full, and any other only for what it has grown.
  if is_changed and file.size <= could_have_carried {
    file.size
  } else {
    max(file.size - before.size, 0)
  }
}

// It isn't the file that was last seen. Without dates, one that went missing is taken not to be.
spec fn FileRecord.is_replaced_by(self, file: FileState) -> Bool {
  before = @last_seen else return false
  if file.inode != before.inode { return true }
  if file.created is some(made) and before.created is some(first) {
    made > first
  } else {
    @is_missing
  }
}

// This is what `earlier` becomes after a look, so the next one starts from what this one found.
pub spec fn FileRecord.follows(
  self,
  earlier: FileRecord,
  found: FileState?,
  now: Moment,
  capacity: Int,
) -> Bool {
  @looked_at == now
    and @is_missing == (found is none)
    and @last_seen == (found else earlier.last_seen)
    and @received() == earlier.received() + earlier.newly_fetched(found, now, capacity)
}

// Returns the number of bytes that were fetched since the last look.
pub fn FileRecord.update(edit self, found: FileState?, now: Moment, capacity: Capacity) -> Amount {
  claim result == (old self).newly_fetched(found, now, capacity)
  claim @follows(old self, found, now, capacity)
  claim @size() == (found?.size else (old self).size())

  // Every byte that's counted is either in the file or was thrown away, and a restart refunds none.
  claim @size() + @discarded == (old self).size() + old @discarded + result
  claim @discarded >= old @discarded

  // A file that has started again counts in full.
  claim if found is some(file) and old @last_seen is some(before) {
    if (file.size < before.size or (old self).is_replaced_by(file))
        and could_be_fetched(file.size, now - old @looked_at, capacity) {
      result == file.size
    }
  }

  // A file that has only grown counts once.
  claim if found is some(file) and old @last_seen is some(before) {
    if file.size >= before.size and not (old self).is_replaced_by(file) {
      result == file.size - before.size
    }
  }

  is_continued = found is some(latest) and @is_continued_by(latest)
  elapsed = now - replace(edit @looked_at, now)
  @is_missing = found is none
  file = found else return 0
  before = replace(edit @last_seen, file) else return file.size

  // If the line can't have carried the whole file, then its beginning was kept, as when a
  // downloader drops a damaged tail and resumes, or a drive is plugged in again.
  is_restarted = not is_continued and could_be_fetched(file.size, elapsed, capacity)
  kept = if is_restarted { 0 } else { min(before.size, file.size) }
  @discarded += before.size - kept

  if file.size != before.size or file.is_partial { @is_renamed = false }
  if is_continued and before.is_partial and not file.is_partial { @is_renamed = true }
  file.size - kept
}

// A file that has never grown comes first.
pub fn FileRecord.growth_order(self) -> Int { @grew_at.map(at => at.micros()) else Int.min_value() }

pub fn FileRecord.is_of(self, seen: FoundFile) -> Bool { @last_seen?.inode == seen.state.inode }

// Both names are final or both are temporary, or else there has never been a file.
pub fn FileRecord.had_name_like(self, seen: FoundFile) -> Bool {
  (@last_seen?.is_partial else seen.state.is_partial) == seen.state.is_partial
}

// Unless some of its bytes were held as a copy's, a file costs no more than what's new in it. It
// costs all of that if the line could have carried it.
pub spec fn FileRecord.is_fair_count(
  self,
  seen: FoundFile,
  counted: Int,
  now: Moment,
  capacity: Int,
) -> Bool {
  new = @newly_fetched(seen.state, now, capacity)
  (started, written) = seen.times_since(@looked_at, now)
  @filling.held > 0
    or (counted <= new and if new * 1_000 <= capacity * (written - started).ms() { counted == new })
}

pub data Fetched {
  bytes: Size,
  // The part of those that arrived since the last look. The rest had been held as a copy's.
  fresh: Size,
}

// Counts a look that found the file. `others` are the download's other files.
pub fn FileRecord.count_found(
  edit self,
  seen: FoundFile,
  others: [FileRecord],
  now: Moment,
  capacity: Capacity,
) -> Fetched {
  claim @follows(old self, seen.state, now, capacity)
  claim (old self).is_fair_count(seen, result.bytes, now, capacity)
  claim if others.is_empty() and old @filling.held == 0 {
    result.bytes == (old self).newly_fetched(seen.state, now, capacity) and @filling.held == 0
  }

  (started, written) = seen.times_since(@looked_at, now)
  @follow_clock(now)
  var released = 0
  if not @is_continued_by(seen.state) {
    released = @filling.stand_still(capacity)
    @filling = Filling {}
  }

  bytes = @update(seen.state, now, capacity)
  @grew_at = if bytes > 0 { written } else { @grew_at else seen.date(now) }

  // A file that had already gone can be a copy's original only if no line could explain the bytes.
  is_sudden = @filling.held > 0 or not could_be_fetched(bytes, written - started, capacity)
  originals = others.filter(other => is_sudden or not other.is_missing).map(other => other.size())
  growth = Growth { bytes, size: seen.state.size, started, written }
  counted = @filling.count(growth, originals, capacity)
  Fetched { bytes: released + counted, fresh: min(counted, bytes) }
}

// Counts a look that didn't find the file. Returns the bytes that count after all.
pub fn FileRecord.count_missing(edit self, now: Moment, capacity: Capacity) -> Size {
  claim @follows(old self, none, now, capacity) and result + @filling.held == old @filling.held

  @follow_clock(now)
  _ = @update(none, now, capacity)
  @filling.stand_still(capacity)
}

// If the clock has been set back, the times go back with it, so that they stay in the past.
fn FileRecord.follow_clock(edit self, now: Moment) {
  if now >= @looked_at { return }
  change = now - @looked_at
  @grew_at = @grew_at.map(at => at + change)
  @filling.since = @filling.since.map(at => at + change)
}

// It's the file that was last seen, and has lost nothing.
pub fn FileRecord.is_continued_by(self, file: FileState) -> Bool {
  @last_seen is some(before) and file.is_still(before, @is_missing) and file.size >= before.size
}

// A new file often gets a deleted one's inode, and only its date tells them apart. Some systems
// move that date back when a downloader gives the file the server's, so only a later one counts.
fn FileState.is_still(self, before: FileState, was_missing: Bool) -> Bool {
  @inode == before.inode and match (@created, before.created) {
    (some(latest), some(first)) => latest <= first
    else => not was_missing
  }
}

// Returns the times between which the file was written since the last look.
pub fn FoundFile.times_since(self, last_look: Moment, now: Moment) -> (Moment, Moment) {
  since = min(last_look, now)

  // Some downloaders give a file the server's date, which says nothing about when it arrived.
  until = if since <= @modified <= now { @modified } else { now }
  if @state.created is some(made) and since <= made <= until {
    (made, until)
  } else {
    (since, until)
  }
}

pub fn FoundFile.last_change(self) -> Moment { max(@modified, @state.created else @modified) }

// When a file that the board hasn't seen growing last did, or none if it's empty.
pub fn FoundFile.date(self, now: Moment) -> Moment? {
  if @state.size == 0 { none } else { min(@last_change(), now) }
}

// `elapsed` is negative if the computer's clock has been set back.
pub fn could_be_fetched(bytes: Size, elapsed: Duration, capacity: Capacity) -> Bool {
  claim result == (bytes <= capacity * (max(elapsed.seconds(), 0) + 10))

  bytes.ceil_div(capacity) <= max(elapsed.seconds(), 0) + burst.seconds()
}
