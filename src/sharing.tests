test "downloads with fast sources split the line evenly" {
  expect speeds(90, [500, 500, 500]) == [30, 30, 30]
}

test "what a slow source can't use goes to the others" {
  expect speeds(90, [10, 500, 500]) == [10, 40, 40]
  expect speeds(90, [500, 35, 10]) == [45, 35, 10]
}

test "slow sources leave the line partly idle" { expect speeds(90, [10, 20]) == [10, 20] }

test "a paused download takes nothing" { expect speeds(90, [0, 500]) == [0, 90] }

test "shares are rounded down, so that they fit" {
  expect speeds(100, [500, 500, 500]) == [33, 33, 33]
  expect speeds(2, [500, 500, 500]) == [0, 0, 0]
}

test "an empty board has no speeds" { expect speeds(90, []).is_empty() }
