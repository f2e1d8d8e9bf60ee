// Records one amount each second.
fn after(amounts: [Size]) -> Meter {
  var meter = Meter.new()
  for second, bytes in amounts { meter.record(Moment.epoch() + 1s * second, bytes) }
  meter
}

test "it takes three seconds to tell" {
  expect after([]).speed() is none and after([0, 50, 50]).speed() is none
  expect after([0, 50, 50, 50]).speed() == 50
}

test "what arrived before the first look isn't speed" {
  expect after([9_000, 50, 50, 50]).speed() == 50
}

test "bursts are averaged" { expect after([0, 300, 0, 0, 300, 0, 0]).speed() == 100 }

test "only the last fifteen seconds count" {
  expect after(List.filled(9, 900) + List.filled(15, 20)).speed() == 20
  expect after(List.filled(9, 900) + List.filled(15, 0)).speed() == 0
}

test "a trickle isn't a stop" { expect after([0, 1, 0, 0, 0, 0]).speed() == 1 }

test "a download that starts again is measured afresh" {
  expect after(List.filled(20, 0) + [70]).speed() is none
  expect after(List.filled(20, 0) + [70, 70, 70]).speed() == 70
}

test "so is one whose computer slept, or had its clock set back" {
  var meter = after([0, 50, 50, 50])
  meter.record(Moment.epoch() + each(1h, -1h), 90_000)
  expect meter.speed() is none
}
