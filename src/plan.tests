import ./forecast { Allowance, Period }
import ./units { Amount, Speed }

const fast = 1_000
const month_end = 6_000
const runs = Pause {}
const makes_way = Pause { makes_way: true }
const saves_data = Pause { saves_data_until: month_end }

// Carries 10 bytes a second. It's free from 600 to 1,200, and the allowance renews at 6,000.
fn line_with(left: Amount?) -> Line {
  Line {
    capacity: 10,
    allowance: left.map(bytes => Allowance { left: bytes, monthly: 90_000 }),
    periods: [
      Period { end: 600 },
      Period { end: 1_200, is_free: true },
      Period { end: month_end },
      Period { end: 12_000, renews: true },
      Period { end: 18_000, renews: true },
    ],
  }
}

fn fetching(remaining: Amount, limit: Speed = fast) -> Transfer { Transfer { remaining, limit } }

fn first_by(deadline: Time) -> Goal { Goal { chosen: 0, deadline, renewal: month_end, month_end } }

test "nobody pauses for a download that's on time, even to the second" {
  expect advise(line_with(none), [fetching(500), fetching(900)], first_by(100))
    == :ready([runs, runs])
  expect advise(line_with(none), [fetching(500), fetching(900)], first_by(99))
    == :ready([runs, makes_way])
}

test "only as many pause as are needed, and the one that's nearly done carries on" {
  transfers = [fetching(1_000), fetching(5_000), fetching(2_000)]
  expect advise(line_with(none), transfers, first_by(200)) == :ready([runs, makes_way, runs])
  expect advise(line_with(none), transfers, first_by(100)) == :ready([runs, makes_way, makes_way])
  expect advise(line_with(none), transfers, first_by(99)) == :too_slow
}

test "no pause helps a download that's at its source's limit" {
  expect advise(line_with(none), [fetching(1_000, 2), fetching(5_000)], first_by(499)) == :too_slow
}

test "the others keep to the free hours if they'd use up the allowance, even after it's ready" {
  expect advise(line_with(2_000), [fetching(500, 2), fetching(5_000)], first_by(300))
    == :ready([runs, saves_data])
}

test "the chosen download waits for the free hours if it's too large for the allowance" {
  expect advise(line_with(100), [fetching(5_000)], first_by(3_000))
    == :ready([Pause { saves_data_until: 3_000 }])
}

test "it takes from the allowance just what the free hours can't carry" {
  expect advise(line_with(1_500), [fetching(7_000)], first_by(3_000))
    == :ready([Pause { saves_data_until: 2_880 }])
  expect advise(line_with(1_000), [fetching(7_000)], first_by(3_000)) == :short_of_data
}

test "it can wait for a renewal that comes before movie night" {
  expect advise(line_with(100), [fetching(9_000)], Goal {
    chosen: 0,
    deadline: 9_000,
    renewal: 6_000,
    month_end: 12_000,
  }) == :ready([Pause { saves_data_until: 6_000 }])
}

test "a download that's larger than a month's allowance can take some from each side of the renewal" {
  line = Line { ..line_with(none), allowance: Allowance { left: 1_000, monthly: 4_000 } }
  goal = Goal { chosen: 0, deadline: 9_000, renewal: 6_000, month_end: 12_000 }
  expect advise(line, [fetching(10_500)], goal) == :ready([Pause { saves_data_until: 5_940 }])
}

type Hundreds = Int where 1 <= it <= 60
type Limit = Int where 0 <= it <= 12

// Judges by the whole forecast, as the screen shows it, and adds up the metered bytes itself.
fn keeps_promise(line: Line, transfers: [Transfer], goal: Goal, pauses: [Pause]) -> Bool {
  played = forecast.play(line, with_pauses(transfers, pauses, goal.chosen))
  var arrived = 0, metered = 0
  for stretch in played.stretches {
    arrived += stretch.speeds[goal.chosen] * max(min(stretch.end, goal.deadline) - stretch.start, 0)
    if not stretch.is_free and stretch.start < month_end {
      metered += stretch.speeds.sum() * (stretch.end - stretch.start)
    }
  }

  arrived >= transfers[goal.chosen].remaining
    and (line.allowance is none or metered < (line.allowance?.left else 0))
    and (played.runs_out else month_end) >= month_end
}

test "a plan keeps its promise, needs each of its pauses, and is found whenever there is one" (
  drawn: [(Hundreds, Limit); 3],
  keeps_speed: [Bool; 3],
  left: Hundreds?,
  deadline: Hundreds,
) {
  line = line_with(left.map(hundreds => hundreds * 100))
  var transfers = drawn.map(((hundreds, limit)) => fetching(hundreds * 100, limit))
  for i, edit transfer in transfers { transfer.keeps_speed = keeps_speed[i] }
  goal = first_by(deadline * 60)
  if advise(line, transfers, goal) is :ready(pauses) {
    expect keeps_promise(line, transfers, goal, pauses)
    for i, pause in pauses {
      for kind in PauseKind.all {
        var fewer = copy pauses
        fewer[i] = pause.without(kind, goal)
        expect fewer == pauses or not keeps_promise(line, transfers, goal, fewer)
      }
    }

    return
  }

  choices = [runs, makes_way, saves_data, Pause { ..saves_data, makes_way: true }]
  for own in [runs, saves_data, Pause { saves_data_until: goal.deadline / 120 * 60 }] {
    for second in choices {
      for third in choices {
        expect not keeps_promise(line, transfers, goal, [own, second, third])
      }
    }
  }
}

type Minutes = Int where 1 <= it <= 199

test "a plan is found if one download can start at any minute, whenever the allowance renews" (
  drawn: [(Hundreds, Limit); 2],
  left: Hundreds,
  spent: Hundreds,
  minutes: Minutes,
) {
  allowance = Allowance { left: left * 100, monthly: (left + spent) * 100 }
  line = Line { ..line_with(none), allowance }
  transfers = drawn.map(((hundreds, limit)) => fetching(hundreds * 300, limit))
  deadline = minutes * 60
  goal = Goal { ..first_by(deadline), month_end: if deadline < 6_000 { 6_000 } else { 12_000 } }
  if advise(line, transfers, goal) is :ready(_) { return }

  other = Pause { makes_way: true, saves_data_until: goal.month_end }
  for start in 0..=deadline by 60 {
    expect not works(line, transfers, goal, [Pause { saves_data_until: start }, other])
  }
}
