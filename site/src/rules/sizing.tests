test "an exact fit buys no extra machine" {
  expect machines_needed(800, 25, 100) == 10
  expect machines_needed(800, 0, 100) == 8
}

test "any part of a machine is a whole one" {
  expect machines_needed(801, 25, 100) == 11
  expect machines_needed(1, 0, 1_000_000) == 1
}

test "a fraction of a unit of headroom isn't rounded away" {
  expect machines_needed(10, 1, 10) == 2
}

test "the most work fits on the smallest machines" {
  expect machines_needed(1_000_000_000_000, 100, 1) == 2_000_000_000_000
}
