// Records one amount each second.
fn after(amounts: [Size]) -> Meter {
  var meter = Meter.new()
  for second, bytes in amounts {
    now = Moment.epoch() + 1s * second
    meter.record(now, bytes, now)
  }

  meter
}

test "it takes three seconds to tell" {
  expect after([]).speed() is none and after([0, 50, 50]).speed() is none
  expect after([0, 50, 50, 50]).speed() == 50
}

test "what arrived before the first look isn't speed" {
  expect after([9_000, 50, 50, 50]).speed() == 50
}

test "bursts are averaged" { expect after([0, 300, 0, 0, 300, 0, 0]).speed() == 100 }

test "only the last fifteen seconds count" {
  expect after(List.filled(9, 900) + List.filled(15, 20)).speed() == 20
  expect after(List.filled(9, 900) + List.filled(15, 0)).speed() == 0
}

test "a trickle isn't a stop" { expect after([0, 1, 0, 0, 0, 0]).speed() == 1 }

test "a download that starts again is measured afresh" {
  expect after(List.filled(20, 0) + [70]).speed() is none
  expect after(List.filled(20, 0) + [70, 70, 70]).speed() == 70
}

test "so is one whose computer slept, or had its clock set back" {
  var meter = after([0, 50, 50, 50])
  now = Moment.epoch() + each(1h, -1h)
  meter.record(now, 90_000, now)
  expect meter.speed() is none
}

fn idle(seconds: Size) -> List<Size> { List.filled(seconds, 0) }

test "a burst that takes a few looks is one write" {
  burst: List<Size> = each([1, 1_999], [1_999, 1], [600, 700, 700])
  round = burst + idle(20 - burst.size)
  amounts = idle(1) + round + round + round + round
  for seconds in 42..=amounts.size {
    expect 80 <= (after(amounts[..seconds]).speed() else 0) <= 120
  }
}

test "bursts are averaged over 15 seconds if their gaps are uneven or over a minute" {
  (earlier, later) = each((10, 30), (30, 10), (70, 70))
  expect after(idle(100) + [900] + idle(earlier) + [900] + idle(later) + [900] + idle(15)).speed()
    == 0
}

test "a download that grows every second isn't taken for bursts because it's often paused" {
  stint = idle(30) + List.filled(4, 50)
  expect after(stint + stint + stint).speed() == 50
  expect after(stint + stint + stint + idle(15)).speed() == 0
}

test "once a file is complete, no next burst is waited for" {
  round = [2_000] + idle(19)
  meter = after(round + round + round)
  expect meter.speed() == 100 and meter.final_speed() == 0
}
