// Measures a download's speed over the last few seconds.

const window = 15s
const shortest_measurement = 3s

// `bytes` arrived between the sample before and this one.
data Sample { at: Moment, bytes: Size }

pub type Meter { samples: List<Sample> = [] }

pub fn Meter.new() -> Meter { Meter {} }

pub fn Meter.record(edit self, now: Moment, bytes: Size) {
  if @samples.last() is some(last) {
    if now < last.at or now - last.at > window {
      // The computer was asleep, or its clock was changed.
      @samples.clear()
    } else if bytes > 0 and @recent_bytes() == 0 {
      // The time it stood still would make a download that's just starting look slow.
      @samples = [last]
    }
  }

  @samples.push(Sample { at: now, bytes })
  @samples.retain(sample => now - sample.at <= window)
}

// Returns bytes per second, or none if it's too soon to tell. Only a file that hasn't grown gets 0.
pub fn Meter.speed(self) -> Size? {
  elapsed = (try @samples.last()).at - @samples[0].at
  if elapsed < shortest_measurement { return none }
  @recent_bytes().mul_div(1_000, elapsed.ms(), :ceiling) else panic("it's less than the bytes")
}

fn Meter.recent_bytes(self) -> Int { @samples[1..].sum(sample => sample.bytes) }
