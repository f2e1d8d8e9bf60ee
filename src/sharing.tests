fn even_speeds(capacity: Speed, limits: [Speed]) -> List<Speed> {
  speeds(capacity, limits.map(limit => Source { limit }))
}

test "downloads with fast sources split the line evenly" {
  expect even_speeds(90, [500, 500, 500]) == [30, 30, 30]
}

test "what a slow source can't use goes to the others" {
  expect even_speeds(90, [10, 500, 500]) == [10, 40, 40]
  expect even_speeds(90, [500, 35, 10]) == [45, 35, 10]
}

test "slow sources leave the line partly idle" { expect even_speeds(90, [10, 20]) == [10, 20] }

test "a paused download takes nothing" { expect even_speeds(90, [0, 500]) == [0, 90] }

test "shares are rounded down, so that they fit" {
  expect even_speeds(100, [500, 500, 500]) == [33, 33, 33]
  expect even_speeds(2, [500, 500, 500]) == [0, 0, 0]
}

test "an empty board has no speeds" { expect even_speeds(90, []).is_empty() }

test "a download that keeps its speed is served first, and the others share the rest" {
  kept = Source { limit: 50, keeps_speed: true }
  expect speeds(90, [Source { limit: 500 }, kept, Source { limit: 500 }]) == [20, 50, 20]
  expect speeds(90, [kept, kept, Source { limit: 500 }]) == [45, 45, 0]
}
