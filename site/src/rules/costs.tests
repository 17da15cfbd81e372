import ./machines { Group, Machine, Model }
import ./samples { date, fjord, gas_site, rack, swift, web }

// One of these replaces Web at Fjord, where it saves exactly 3,294 kg of electricity in 366 days.
fn lone_machine(manufacturing_kg: Int, price: Int) -> Line {
  machine = Machine { capacity: 10_000, idle_watts: 4375, full_watts: 4375 }
  model = Model { name: "Lone", machine, manufacturing_kg, life_years: 1, price }
  Line(web, fjord, model, date("2027-04-01"), 25)
}

test "a cost per tonne is from the exact saving, and a half goes up" {
  expect cost_per_tonne(lone_machine(1294, 5)) == 3
  expect cost_per_tonne(lone_machine(1293, 5)) == 2
  expect cost_per_tonne(lone_machine(3293, 5)) == 5000
}

test "a line that only ties, or adds carbon, has a cost but none per tonne" {
  line = lone_machine(each(3294, 3295), 5)
  expect cost_of(line) == 5 and cost_per_tonne(line) is none
}

test "an unpriced line has no cost of either kind" {
  line = Line(web, gas_site, swift, date("2027-04-01"), 25)
  expect cost_of(line) is none and cost_per_tonne(line) is none
}

test "the dearest line doesn't overflow" {
  most = 1_000_000_000_000
  giant = Machine { capacity: most, idle_watts: 100_000, full_watts: 100_000 }
  group = Group { ..rack, count: 1_000_000, machine: giant, peak_work: most }
  machine = Machine { capacity: 1, idle_watts: 0, full_watts: 0 }
  model = Model { name: "Mite", machine, manufacturing_kg: 1, life_years: 20, price: 10_000_000 }
  line = Line(group, gas_site, model, date("2027-04-01"), 100)

  // 100 GW for 7,305 days at 490 g is 8,590,680,000 t, and building them takes 2 billion.
  expect cost_of(line) == 20_000_000_000_000_000_000
  expect cost_per_tonne(line) == 3_034_588_237
}
