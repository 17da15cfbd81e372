import ./machines { Group, Machine, Model }
import ./samples { date, day, fjord, furnace, swift, valley, web }
import ./sites { Site }

fn from_july(site: Site, model: Model) -> Line { Line(web, site, model, date("2027-07-01"), 25) }

test "a line breaks even on the day that its manufacturing is repaid" {
  // 15 kW saves 295.2 kg a day, so 50 t takes 169.4 days.
  expect payback_of(from_july(valley, swift)) == :on(day("2027-12-17"))
}

test "a grid that gets cleaner repays more slowly" {
  // 2027 repays 54,316.8 kg of 100 t. At 255.6 kg a day, the rest takes 178.7 days.
  heavy = Model { ..swift, manufacturing_kg: 4000 }
  expect payback_of(from_july(valley, heavy)) == :on(day("2028-06-27"))
}

test "on clean electricity, the same swap doesn't break even within its life" {
  expect payback_of(from_july(fjord, swift)) == :too_slow

  // 12 kW for 1,096 days is 315,648 kWh, which repays 50 t at 158.4 g each.
  expect intensity_needed(from_july(fjord, swift)) == 159
}

test "machines that draw more, or just the same, never break even" {
  expect payback_of(from_july(valley, furnace)) == :no_saving
  expect payback_of(from_july(valley, Model { ..swift, machine: web.machine })) == :no_saving
  expect intensity_needed(from_july(valley, furnace)) is none
}

test "an exact tie on the last day breaks even, and one more kilogram doesn't" {
  // One machine saves 12.5 kW, which at 24 g is exactly 2,628 kg in a year.
  machine = Machine { capacity: 10_000, idle_watts: 7500, full_watts: 7500 }
  tie = Model { name: "Tie", machine, manufacturing_kg: 2628, life_years: 1 }
  heavier = Model { ..tie, manufacturing_kg: 2629 }
  expect payback_of(Line(web, fjord, tie, date("2027-01-01"), 25)) == :on(day("2027-12-31"))
  expect payback_of(Line(web, fjord, heavier, date("2027-01-01"), 25)) == :too_slow
}

test "a line can break even on its first day" {
  expect payback_of(from_july(valley, Model { ..swift, manufacturing_kg: 1 }))
    == :on(day("2027-07-01"))
}
