import time { Date }
import ./machines { Group, Life, Machine, Model }
import ./samples { date, day, fjord, furnace, swift, valley, web }
import ./sites { Mix, Site, Source }

// Web is replaced on July 1, 2027.
fn web_line(site: Site, model: Model) -> Line { Line(web, site, model, date("2027-07-01"), 25) }

test "a line breaks even on the day that its manufacturing is repaid" {
  // 15 kW saves 295.2 kg a day, so 50 t takes 169.4 days.
  expect payback_of(web_line(valley, swift)) == :on(day("2027-12-17"))
}

test "a grid that gets cleaner repays more slowly" {
  // 2027 repays 54,316.8 kg of 100 t. At 255.6 kg a day, the rest takes 178.7 days.
  heavy = Model { ..swift, manufacturing_kg: 4000 }
  expect payback_of(web_line(valley, heavy)) == :on(day("2028-06-27"))
}

test "on clean electricity, the same swap doesn't break even within its life" {
  expect payback_of(web_line(fjord, swift)) == :too_slow

  // 12 kW for 1,096 days is 315,648 kWh, which repays 50 t at 158.404 g each.
  expect intensity_needed(web_line(fjord, swift)) == 15_841
}

test "machines that draw more, or just the same, never break even" {
  expect payback_of(web_line(valley, furnace)) == :no_saving
  expect payback_of(web_line(valley, Model { ..swift, machine: web.machine })) == :no_saving
  expect intensity_needed(web_line(valley, furnace)) is none
}

test "an exact tie on the last day breaks even, and one more kilogram doesn't" {
  // One machine saves 12.5 kW, which at 24 g is exactly 2,628 kg in a year.
  machine = Machine { capacity: 10_000, idle_watts: 7500, full_watts: 7500 }
  tie = Model { name: "Tie", machine, manufacturing_kg: 2628, life_years: 1 }
  heavier = Model { ..tie, manufacturing_kg: 2629 }
  expect payback_of(Line(web, fjord, tie, date("2027-01-01"), 25)) == :on(day("2027-12-31"))
  expect payback_of(Line(web, fjord, heavier, date("2027-01-01"), 25)) == :too_slow
}

test "a line can break even on its first day" {
  expect payback_of(web_line(valley, Model { ..swift, manufacturing_kg: 1 }))
    == :on(day("2027-07-01"))
}

// A year's intensity in hundredths of a g/kWh, worked out from the shares and not by the site.
fn hundredths_in(site: Site, year: Int) -> Int {
  (first, last) = (hundredths_of(site.now.mix), hundredths_of(site.later.mix))
  if year <= site.now.year { return first }
  if year >= site.later.year { return last }
  span = site.later.year - site.now.year
  first + (2 * (last - first) * (year - site.now.year) + span).floor_div(2 * span)
}

fn hundredths_of(mix: Mix) -> Int { Source.all.sum(source => mix.share(source) * source.grams) }

test "at any site, the last kilogram that can be repaid gets a date, and the next doesn't" (
  site: Site,
  life_years: Life,
  offset: u16,
) {
  // One machine saves 2 kW, which is 20 W for each hundredth of the PUE.
  machine = Machine { capacity: 10_000, idle_watts: 18_000, full_watts: 18_000 }
  model = Model { name: "Edge", machine, manufacturing_kg: 1, life_years }
  start = date("2000-01-01").plus_days(offset % 36_500) else panic("that's in range")
  var micrograms = 0
  for today in start.day_number()..=days.last_day_of_life(start, life_years) {
    micrograms += 20 * site.pue.units * 24 * 10
      * hundredths_in(site, Date.from_day_number(today).year)
  }

  repaid_kg = micrograms / 1_000_000_000
  lightest_loser = Model { ..model, manufacturing_kg: repaid_kg + 1 }
  expect payback_of(Line(web, site, Model { ..model, manufacturing_kg: repaid_kg }, start, 25))
    is :on(_)
  expect payback_of(Line(web, site, lightest_loser, start, 25)) == :too_slow
}
