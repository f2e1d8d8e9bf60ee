fn moving(speed: Size, listed_limit: Capacity? = none) -> Reading {
  Reading { remaining: 9_000, speed, listed_limit }
}

// The line carries 100 bytes a second.
fn on_line(readings: [Reading]) -> Diagnosis { diagnose(100, readings, false) }

test "downloads that fill the line evenly are held back by it" {
  found = on_line([moving(48), moving(52)])
  expect found.statuses == [:full_line, :full_line] and found.limits == [100, 100]
}

test "on a line with room, a download is held back by its source" {
  found = on_line([moving(30), moving(59)])
  expect found.statuses == [:slow_source, :slow_source] and found.limits == [30, 59]
  expect not found.traffic.is_full and found.capacity == 100
}

test "on a full line, a download that's far behind the others has a slow source" {
  found = on_line([moving(10), moving(45), moving(45)])
  expect found.statuses == [:slow_source, :full_line, :full_line] and found.limits == [10, 100, 100]
}

test "a listed limit holds a download back only once it's reached" {
  found = on_line([moving(19, 20), moving(40, 60), moving(41)])
  expect found.statuses == [:at_limit, :full_line, :full_line] and found.limits == [19, 60, 100]
}

test "a download that's at its limit keeps more than an even share" {
  found = on_line([moving(55, 55), moving(45)])
  expect found.statuses == [:at_limit, :full_line] and found.limits == [55, 100]
}

test "shares are even while a download is being measured, or the line is well above its speed" {
  expect on_line([moving(55, 55), moving(51)]).limits == [50, 100]
  expect on_line([moving(55, 55), moving(45), Reading { ..moving(0), speed: none }]).limits
    == [33, 100, 100]
}

test "a full line is believed for less than its capacity, but never for more" {
  expect on_line([moving(90)]).capacity == 90 and on_line([moving(150)]).capacity == 100
}

test "files that aren't moving take none of the line" {
  found = on_line([
    moving(0),
    Reading { ..moving(0), is_missing: true },
    Reading { ..moving(0), remaining: 0, is_missing: true },
  ])
  expect found.statuses == [:stopped, :missing, :finished] and found.limits == [0, 0, 0]
}

test "a file that's past its expected size isn't done while it grows" {
  expect on_line([Reading { remaining: 0, is_past_size: true, speed: 5 }]).statuses == [:past_size]
  expect on_line([Reading { remaining: 0, is_past_size: true, speed: 0 }]).statuses == [:finished]
}

test "until it's measured, a download is believed to reach its listed limit" {
  found = on_line([Reading { ..moving(0, 20), speed: none }])
  expect found.statuses == [:measuring] and found.limits == [20]
}

test "with no allowance left, standing still isn't the source's fault" {
  found = diagnose(100, [moving(0, 20), moving(0)], true)
  expect found.statuses == [:out_of_data, :out_of_data] and found.limits == [20, 100]
}

type Percent = Int where 1 <= it <= 70

test "up to 5% above the line's speed, held-back downloads keep their speeds if there's room" (
  drawn: [(Percent, Bool); 2],
  last: Bool,
) {
  first = drawn.map(((speed, is_limited)) => moving(speed, if is_limited { speed } else { none }))
  for total in 95..=110 {
    rest = total - drawn.sum(((speed, _)) => speed)
    if rest < 1 { continue }
    readings = first[..] + [moving(rest, if last { rest } else { none })]
    found = on_line(readings)
    held_back = [0, 1, 2].filter(i => found.statuses[i].is_source_bound())
    wanted = held_back.map(i => readings[i].speed else 0)
    expect held_back.sum(i => found.limits[i]) <= 100
    if total <= 105 and wanted.sum() <= 100 {
      for at, i in held_back { expect found.limits[i] == wanted[at] }
    } else {
      expect found.limits == found.even_limits
    }
  }
}
