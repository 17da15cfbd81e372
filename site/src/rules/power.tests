const machine = Machine { capacity: 100, idle_watts: 100, full_watts: 300 }

test "the draw rises in a straight line from idle to full load" {
  expect watts_drawn(machine, 10, 250, 1) == 1500
  expect watts_drawn(machine, 10, 1000, 1) == 3000
}

test "a spare machine adds just its idle power" { expect watts_drawn(machine, 11, 250, 1) == 1600 }

test "the building's overhead is added, and the total is rounded once" {
  expect watts_drawn(machine, 10, 250, 1.25) == 1875
  expect watts_drawn(machine, 1, 1, 1.29) == 132
  expect watts_drawn(machine, 1, 1, 1.21) == 123
}
