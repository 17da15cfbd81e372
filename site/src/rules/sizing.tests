import ./machines { Machine }
import ./samples { web }

test "an exact fit buys no extra machine" {
  expect machines_needed(800, 25, 100) == 10
  expect machines_needed(800, 0, 100) == 8
}

test "any part of a machine is a whole one" {
  expect machines_needed(801, 25, 100) == 11
  expect machines_needed(1, 0, 1_000_000) == 1
}

test "a fraction of a unit of headroom isn't rounded away" {
  expect machines_needed(10, 1, 10) == 2
}

test "the most work fits on the smallest machines" {
  expect machines_needed(1_000_000_000_000, 100, 1) == 2_000_000_000_000
}

test "exactly enough headroom isn't short, and one more unit of work is" {
  expect headroom_if_short(web, 25) is none
  expect headroom_if_short(web, 26) == 25
  expect headroom_if_short(Group { ..web, peak_work: 8001 }, 25) == 24
}

test "a group can have no headroom at all, or far more than could be required" {
  full = Group { ..web, peak_work: 10_000 }
  expect headroom_if_short(full, 0) is none and headroom_if_short(full, 1) == 0
  machine = Machine { ..web.machine, capacity: 1_000_000_000_000 }
  vast = Group { ..web, count: 1_000_000, machine, peak_work: 1, average_work: 1 }
  expect headroom_if_short(vast, 100) is none
}
