// A new file gains these bytes at each look, a second apart, on a line of 100 bytes a second.
// Returns what each look counts.
fn counted(amounts: [Amount], beside: [Amount]) -> List<Size> {
  var filling = Filling {}, size: Amount = 0, counts = List<Size>()
  for second, bytes in amounts {
    size += bytes
    started = Moment.epoch() + 1s * second
    counts.push(filling.count(Growth { bytes, size, started, written: started + 1s }, beside, 100))
  }

  counts
}

test "a copy costs nothing, however many looks it takes" {
  expect counted([130], beside: [130]) == [0]
  expect counted([300, 300, 300, 0], beside: [900, 50_000]) == [0, 0, 0, 0]
}

test "a retry counts as it grows, even on a line that's a little faster than it's listed" {
  expect counted([200, 110, 110, 110], beside: [420]) == [200, 110, 110, 110]
}

test "a burst counts once the file stands still, or slows to the line's speed" {
  expect counted([900, 0, 0, 900, 0], beside: [50_000]).sum() == 1_800
  expect counted([400, 50, 50], beside: [50_000]) == [0, 0, 500]
}

test "a burst that's too large for that counts with the next, and later ones at once" {
  gap = List.filled(29, Amount(0))
  counts = counted([3_000] + gap + [3_000] + gap + [3_000], beside: [50_000])
  expect counts.filter(count => count > 0) == [6_000, 3_000]
}

test "a large copy that's given up costs nothing, and nor does one that stalls" {
  expect counted([5_000, 0, 0, 5_000, 0, 20, 5_000], beside: [15_020]).sum() == 0
  expect counted([5_000] + List.filled(100, Amount(0)), beside: [50_000]).sum() == 0
}

test "a copy that's resumed counts from where its original ended" {
  expect counted([500, 100], beside: [500]) == [0, 100]
  expect counted([3_000, 2_050, 100], beside: [5_000]) == [0, 50, 100]
}

test "a fast file that soon outgrows the other wasn't a copy of it" {
  expect counted([300, 300], beside: [500]) == [0, 600]
}

test "the start of a copy counts if it's seen before it's ahead of the line" {
  expect counted([20, 4_980], beside: [5_000]) == [20, 0]
}

test "a copy isn't over because a look catches it at the size of a smaller file" {
  expect counted([400, 10, 0], beside: [400, 410]) == [0, 0, 0]
  expect counted([400, 10, 0], beside: [400, 900]) == [0, 10, 0]
}
