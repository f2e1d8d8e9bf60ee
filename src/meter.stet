// Measures a download's speed over the last few seconds, or over its last few writes if it makes
// them in bursts.
import ./file_record
import ./units { Capacity }

const window = 15s
const shortest_measurement = 3s

// A minute, and a little for a write that's seen late.
const longest_gap = 62s

// A file that grows at more looks in a row than this isn't being written in bursts.
const longest_burst = 3

// `bytes` arrived between the sample before and this one.
data Sample { at: Moment, bytes: Size }

// What was found by looks in a row that all found more, and the first and last of those writes.
data Burst { start: Moment, end: Moment, bytes: Size, looks: Size = 1 }

pub type Meter {
  samples: List<Sample> = [],
  // The last three.
  bursts: List<Burst> = [],
  // The look before the latest one that found more bytes.
  grew_after: Moment? = none,
}

pub fn Meter.new() -> Meter { Meter {} }

// The file was last written at `modified`.
pub fn Meter.record(edit self, now: Moment, bytes: Size, modified: Moment) {
  // The computer was asleep, or its clock was changed.
  if @samples.last() is some(last) and (now < last.at or now - last.at > window) {
    self = Meter.new()
  }

  if @samples.last() is some(last) {
    if bytes > 0 {
      @grew_after = last.at
      @add_write(if last.at <= modified <= now { modified } else { now }, bytes, last.bytes > 0)

      // The time it stood still would make a download that's just starting look slow.
      if @recent_bytes() == 0 { @samples = [last] }
    }
  } else {
    // The write before the first look has a date, but no known size.
    @add_write(min(modified, now), 0, false)
  }

  @samples.push(Sample { at: now, bytes })
  @samples.retain(sample => now - sample.at <= window)
}

fn Meter.add_write(edit self, at: Moment, bytes: Size, continues_burst: Bool) {
  if continues_burst {
    edit burst = @bursts[@bursts.size - 1]
    burst = Burst { ..burst, end: at, bytes: burst.bytes + bytes, looks: burst.looks + 1 }
  } else {
    @bursts = @bursts.last_items(2) + [Burst { start: at, end: at, bytes }]
  }
}

// Returns bytes per second, or none if it's too soon to tell. Only a file that has stopped gets 0.
pub fn Meter.speed(self) -> Size? {
  latest = try @samples.last()
  @burst_speed(latest) else per_second(@recent_bytes(), latest.at - @samples[0].at)
}

// The speed of a file that's complete or gone, so that no next burst is waited for.
pub fn Meter.final_speed(self) -> Size? {
  @speed().map(speed => if @recent_bytes() == 0 { 0 } else { speed })
}

// Does the file's growth show how fast it's being fetched? It doesn't if the file has stopped, or
// has just been made larger than the line could have made it.
pub fn Meter.shows_fetching(self, capacity: Capacity) -> Bool {
  latest = @samples.last() else return false
  if @burst_speed(latest) is some(speed) { return speed > 0 }
  @recent_bytes() > 0 and file_record.could_be_fetched(@recent_bytes(), window, capacity)
}

// Returns when the latest bytes began to arrive, or none if the file isn't growing.
pub fn Meter.latest_growth(self) -> Moment? {
  if @speed() == 0 { none } else { @grew_after }
}

pub fn Meter.has_just_grown(self) -> Bool {
  @samples.size > 1 and @samples[@samples.size - 1].bytes > 0
}

// Returns none unless the last three bursts were short, and came at steady gaps.
fn Meter.burst_speed(self, latest: Sample) -> Size? {
  [first, second, third] = @bursts else return none
  if @bursts.any(burst => burst.looks > longest_burst) { return none }
  two_gaps = third.end - first.end
  longer = max(second.end - first.end, third.end - second.end)
  if longer > longest_gap or longer >= (two_gaps - longer) * 2 { return none }

  if latest.at - third.end >= max(two_gaps, window) { return 0 }
  speed = try per_second(second.bytes + third.bytes, two_gaps)
  if latest.bytes == 0 { return speed }

  // The look may have caught only the start of this burst, but the two before it are whole.
  max(speed, per_second(first.bytes + second.bytes, third.start - first.start) else speed)
}

fn Meter.recent_bytes(self) -> Int { @samples[1..].sum(sample => sample.bytes) }

fn per_second(bytes: Int, elapsed: Duration) -> Size? {
  if elapsed < shortest_measurement { return none }
  bytes.mul_div(1_000, elapsed.ms(), :ceiling) else panic("it's less than the bytes")
}
