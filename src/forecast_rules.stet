// The terms that the claims about a forecast use. They read only what a Forecast shows, and share
// nothing with the code that makes one.
part of forecast

// The speeds fit in the line together, and none is more than its source supplies.
spec fn is_possible(speeds: [Speed], capacity: Int, transfers: [Transfer]) -> Bool {
  speeds.size == transfers.size
    and speeds.sum() <= capacity
    and every i in 0..speeds.size { speeds[i] <= transfers[i].limit }
}

// No two stretches overlap, so at any moment only one set of speeds is predicted.
pub spec fn Forecast.is_in_order(self) -> Bool {
  every later, stretch in @stretches {
    stretch.start < stretch.end
      and every earlier in 0..later { @stretches[earlier].end <= stretch.start }
  }
}

// What a speed carries in the part of the stretch that's before `time`.
spec fn Stretch.carries(self, speed: Int, time: Int) -> Int {
  if time >= @end {
    speed * (@end - @start)
  } else if time > @start {
    speed * (time - @start)
  } else {
    0
  }
}

// What the predicted speeds bring one transfer before `time`.
pub spec fn received_by(stretches: [Stretch], index: Int, time: Int) -> Int {
  stretches.sum(stretch => stretch.carries(stretch.speeds.get(index) else 0, time))
}

// A transfer finishes in the very second that its speeds have brought all of its bytes.
pub spec fn Forecast.finishes_on_arrival(self, transfers: [Transfer]) -> Bool {
  @finishes.size == transfers.size and every i, finish in @finishes {
    if finish is some(at) { arrives_at(@stretches, i, transfers[i].remaining, at) }
  }
}

spec fn arrives_at(stretches: [Stretch], index: Int, bytes: Int, at: Int) -> Bool {
  received_by(stretches, index, at) >= bytes
    and (at == 0 or received_by(stretches, index, at - 1) < bytes)
}
