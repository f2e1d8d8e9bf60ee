const fast = 1_000

fn unmetered(capacity: Speed) -> Line {
  Line { capacity, allowance: none, periods: [Period { end: 10_000 }] }
}

// Carries 10 bytes a second. It's free from 100 to 200, and the allowance renews at 500.
fn metered(left: Amount) -> Line {
  Line {
    capacity: 10,
    allowance: Allowance { left, monthly: 1_000 },
    periods: [
      Period { end: 100 },
      Period { end: 200, is_free: true },
      Period { end: 500 },
      Period { end: 1_000, renews: true },
    ],
  }
}

fn fetching(remaining: Amount, limit: Speed = fast) -> Transfer { Transfer { remaining, limit } }

test "downloads speed up as others finish" {
  forecast = play(unmetered(60), [fetching(200), fetching(500), fetching(1_100)])
  expect forecast.finishes == [some(10), some(20), some(30)]
  expect forecast.stretches.map(stretch => stretch.speeds)
    == [[20, 20, 20], [0, 30, 30], [0, 0, 60]]
}

test "a slow source doesn't speed up when another download finishes" {
  expect play(unmetered(60), [fetching(1_000, 10), fetching(500)]).finishes == [some(100), some(10)]
}

test "a download that isn't running never finishes, and takes none of the line" {
  expect play(unmetered(10), [fetching(5, 0), fetching(100), fetching(0)]).finishes
    == [none, some(10), some(0)]
}

test "when the allowance runs out, downloads wait for the free hours" {
  forecast = play(metered(300), [fetching(800)])
  expect forecast.runs_out == 30 and forecast.finishes == [some(150)]
}

test "what the free hours can't carry waits for the renewal" {
  expect play(metered(300), [fetching(1_500)]).finishes == [some(520)]
}

test "the next month's allowance can run out too" {
  expect play(metered(300), [fetching(9_000)]).finishes == [none]
}

test "using the very last byte counts as running out" {
  expect play(metered(300), [fetching(300)]).runs_out == 30
  expect play(metered(301), [fetching(300)]).runs_out is none
}

test "a download can wait for another" {
  transfers = [fetching(100), Transfer { ..fetching(100), waits_for: 0 }]
  expect play(unmetered(10), transfers).finishes == [some(10), some(20)]
}

test "a download that keeps to the free hours needs no allowance" {
  forecast = play(metered(0), [Transfer { ..fetching(800), saves_data_until: 500 }])
  expect forecast.runs_out is none and forecast.finishes == [some(180)]
}

test "a download's phases join equal speeds, and show its waits" {
  expect play(metered(1_000), [fetching(2_500)]).phases(0)
    == [Phase { end: 200, speed: 10 }, Phase { end: 500, speed: 0 }, Phase { end: 550, speed: 10 }]
}

type Few = Int where 0 <= it <= 12
type Several = Int where 0 <= it <= 200

data SmallTransfer {
  remaining: Several,
  limit: Few,
  keeps_speed: Bool,
  waits_for_first: Bool,
  saves_data_until: Few,
}

data SmallPeriod { seconds: Few, is_free: Bool, renews: Bool, is_overrun: Bool }

// Hands out one byte to each download that wants more, for as long as there's one for each.
fn deal(capacity: Int, limits: [Int]) -> List<Int> {
  var speeds = List.filled(limits.size, 0)
  loop {
    next = List.filled_by(limits.size, i => min(speeds[i] + 1, limits[i]))
    if next == speeds or next.sum() > capacity { return speeds }
    speeds = next
  }
}

// The downloads that keep their speed have it, and the others share the rest evenly.
fn deal_in_turn(capacity: Int, limits: [Int], transfers: [Transfer]) -> List<Int> {
  kept = List.filled_by(limits.size, i => if transfers[i].keeps_speed { limits[i] } else { 0 })
  if kept.sum() > capacity { return deal(capacity, kept) }
  rest = deal(capacity - kept.sum(), List.filled_by(limits.size, i => limits[i] - kept[i]))
  List.filled_by(limits.size, i => kept[i] + rest[i])
}

// A slow model that goes one second at a time. Returns the finishes and when the allowance runs
// out.
fn second_by_second(line: Line, transfers: [Transfer]) -> (List<Time?>, Time?) {
  var got = List.filled(transfers.size, 0), second = 0, runs_out: Time? = none
  var finishes: List<Time?> = transfers.map(t => if t.remaining == 0 { some(0) } else { none })
  var left: Int = line.allowance?.left else 0
  for period in line.periods {
    if period.renews { left = line.allowance?.monthly else 0 }
    while second < period.end {
      limits: List<Int> = List.filled_by(transfers.size, i => {
        if finishes[i] is not none { return 0 }
        if transfers[i].waits_for is some(other) and finishes[other] is none { return 0 }
        if second < transfers[i].saves_data_until and not period.is_free { return 0 }
        transfers[i].limit
      })

      speeds = deal_in_turn(line.capacity, limits, transfers)
      second += 1
      can_stop = line.allowance is not none and not period.is_free and not period.is_overrun
      if can_stop and speeds.sum() > 0 {
        if speeds.sum() > left {
          left = 0
          runs_out = runs_out else (second - 1)
          continue
        }

        left -= speeds.sum()
        if left == 0 { runs_out = runs_out else second }
      }

      for i, speed in speeds {
        got[i] += speed
        if got[i] >= transfers[i].remaining { finishes[i] = finishes[i] else second }
      }
    }
  }

  (finishes, runs_out)
}

test "jumping between changes matches going a second at a time" (
  capacity: Few,
  allowance: (Several, Several)?,
  drawn_periods: [SmallPeriod; 8],
  drawn: List<SmallTransfer>,
) {
  var periods = List<Period>()
  for period in drawn_periods {
    end = (periods.last()?.end else 0) + period.seconds * 3
    periods.push(Period {
      end,
      is_free: period.is_free,
      renews: period.renews,
      is_overrun: period.is_overrun,
    })
  }

  line = Line {
    capacity: capacity * 2,
    allowance: allowance.map(((left, monthly)) => Allowance { left, monthly }),
    periods,
  }

  transfers = drawn.first_items(5).map(transfer => Transfer {
    remaining: transfer.remaining,
    limit: transfer.limit,
    keeps_speed: transfer.keeps_speed,
    waits_for: if transfer.waits_for_first { some(0) } else { none },
    saves_data_until: transfer.saves_data_until * 5,
  })

  forecast = play(line, transfers)
  (finishes, runs_out) = second_by_second(line, transfers)
  expect forecast.finishes == finishes
  expect forecast.runs_out == runs_out
}
