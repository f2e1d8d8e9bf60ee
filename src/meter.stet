// Measures a download's speed over the last few seconds.

const window = 15s
const shortest_measurement = 3s

// `bytes` arrived between the sample before and this one.
data Sample { at: Moment, bytes: Size }

pub type Meter {
  samples: List<Sample> = [],
  // The look before the latest one that found more bytes.
  grew_after: Moment? = none,
}

pub fn Meter.new() -> Meter { Meter {} }

pub fn Meter.record(edit self, now: Moment, bytes: Size) {
  if @samples.last() is some(last) {
    if now < last.at or now - last.at > window {
      // The computer was asleep, or its clock was changed.
      self = Meter.new()
    } else if bytes > 0 {
      @grew_after = last.at

      // The time it stood still would make a download that's just starting look slow.
      if @recent_bytes() == 0 { @samples = [last] }
    }
  }

  @samples.push(Sample { at: now, bytes })
  @samples.retain(sample => now - sample.at <= window)
}

// Returns bytes per second, or none if it's too soon to tell. Only a file that hasn't grown gets 0.
pub fn Meter.speed(self) -> Size? {
  elapsed = (try @samples.last()).at - @samples[0].at
  if elapsed < shortest_measurement { return none }
  @recent_bytes().mul_div(1_000, elapsed.ms(), :ceiling) else panic("it's less than the bytes")
}

// Returns when the latest bytes began to arrive, or none if the file isn't growing.
pub fn Meter.latest_growth(self) -> Moment? {
  if @speed() == 0 { none } else { @grew_after }
}

fn Meter.recent_bytes(self) -> Int { @samples[1..].sum(sample => sample.bytes) }
