// Tells a file that's being fetched from one that's being copied from another of its download's
// files. A copy fills faster than the line, and ends at its original's size.
import ./file_record { could_be_fetched }
import ./units { Amount, Capacity }

// A real line can be a little faster than it's listed, and a downloader can write a second's worth
// the moment that it starts.
const fastest_percent = 125
const head_start = 1s

// The longest that a downloader is taken to save up its writes.
const longest_gap = 1m

// What a look found of a file that now has `size`: `bytes` were added between the two times.
pub data Growth { bytes: Amount, size: Amount, started: Moment, written: Moment }
  where bytes <= size

// How a file has grown since the board saw it begin to.
pub data Filling {
  since: Moment? = none,
  // What it has gained since then, which gives its speed.
  bytes: Size = 0,
  // These look like part of a copy. Nothing is ever refunded, so they aren't counted unless it
  // turns out not to be one.
  held: Size = 0,
  // These were a whole copy, and are never counted.
  copied: Size = 0,
}

// Returns the bytes that count as fetched. `originals` has the sizes of what it may be a copy of.
pub fn Filling.count(edit self, growth: Growth, originals: [Amount], capacity: Capacity) -> Size {
  // Each byte is counted once, is held or was copied.
  claim result + @held + @copied == growth.bytes + old @held + old @copied
  claim @copied >= old @copied

  // Growth that the line could have carried is never hidden, and nor is that of an only file.
  claim if old @held == 0 and (originals.is_empty() or growth.fits_in(capacity)) {
    result == growth.bytes and @held == 0
  }

  // If it had a smaller file's size, it's a whole copy of that, unless it goes on like a copy.
  is_fast = outruns(growth.bytes, growth.written - growth.started, capacity)
  goes_on = growth.bytes > 0 and (is_fast or originals.has(growth.size))
  if @held > 0 and originals.has(growth.size - growth.bytes) and not goes_on { @complete() }
  if growth.bytes == 0 { return @stand_still(capacity) }

  since = @since else growth.started
  @since = since
  @bytes += growth.bytes
  largest = originals.max() else 0
  repeated = max(min(growth.size, largest) - (growth.size - growth.bytes), 0)
  may_be_copy = @held > 0 or (repeated > 0 and is_fast)
  if not may_be_copy
      or not @fills_like_a_copy(growth, growth.written - since, originals, capacity) {
    return growth.bytes + replace(edit @held, 0)
  }

  @held += repeated
  if growth.size >= largest { @complete() }
  growth.bytes - repeated
}

// What was held is a whole copy, and whatever follows is judged afresh.
fn Filling.complete(edit self) {
  self = Filling { since: none, bytes: 0, held: 0, copied: @copied + @held }
}

pub spec fn Growth.fits_in(self, capacity: Int) -> Bool {
  @bytes * 1_000 <= capacity * (@written - @started).ms()
}

// A copy seldom pauses, so a little that's held was a downloader's burst. Returns the bytes that
// count after all.
pub fn Filling.stand_still(edit self, capacity: Capacity) -> Size {
  claim result + @held == old @held and @copied == old @copied

  // More may be a long burst or a copy that was given up, and is judged by the speed of what
  // follows.
  if @held > 0 and could_be_fetched(@held, longest_gap, capacity) { @bytes = 0 }
  if could_be_fetched(@held, 0s, capacity) { replace(edit @held, 0) } else { 0 }
}

fn Filling.fills_like_a_copy(
  self,
  growth: Growth,
  elapsed: Duration,
  originals: [Amount],
  capacity: Capacity,
) -> Bool {
  // Only a copy that's then resumed gets larger than its original, so that takes more to believe.
  if originals.all(size => size < growth.size) {
    return not could_be_fetched(@bytes, elapsed, capacity)
  }

  is_whole = originals.has(growth.size) and @bytes <= @held + growth.bytes
  outruns(@bytes, if is_whole { elapsed } else { elapsed + head_start }, capacity)
}

fn outruns(bytes: Size, elapsed: Duration, capacity: Capacity) -> Bool {
  i128(bytes) * 1_000 * 100 > i128(capacity) * max(elapsed.ms(), 0) * fastest_percent
}
