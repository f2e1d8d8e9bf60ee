// What's known about a download only while the board is open.
import ./meter { Meter }
import ./writes { Writes }

pub data Watch {
  meter: Meter = Meter.new(),
  // Measures the files under its other names, which use the line too.
  beside: Meter = Meter.new(),
  writes: Writes = Writes.new(),
  // Why its file couldn't be looked at. The rest of the program has this from the download's
  // Status.
  problem: Text? = none,
  // Someone is trying what pausing it would do.
  is_tried_paused: Bool = false,
  // When it began to run, while it's waiting to resume.
  running_since: Moment? = none,
}

pub fn Watch.measure_afresh(edit self) {
  @meter = Meter.new()
  @beside = Meter.new()
}
