import ./machines { Machine, Model }
import ./payback { payback_of }
import ./samples { date, day, fjord, furnace, swift, valley, web }

const tonne: i128 = 1_000_000_000_000

test "with no lines, there's nothing to total" {
  expect final_bill([]) == Bill {}
  expect by_year([]).is_empty() and corners([]).is_empty()
}

test "manufacturing falls in the year of each switch" {
  years = by_year([
    Line(web, valley, furnace, date("2029-12-31"), 25),
    Line(web, valley, swift, date("2027-01-01"), 25),
  ])
  expect years.map(it => it.year) == [2027, 2028, 2029, 2030, 2031]
  expect years.map(it => it.bill.manufacturing / tonne) == [50, 0, 30, 0, 0]
  expect years[1].bill.electricity_saved() == 15_000 * 24 * 366 * 710_000
  expect years[3].bill.electricity_saved() == -2500 * 24 * 365 * 490_000
}

test "an order that falls back into debt breaks even only when it gets out again" {
  // The first line alone is repaid in June. By the end of 2027 it has saved 107,748 kg, against
  // 150 t for both. Together they save 511.2 kg a day, so the rest takes 82.7 days.
  lines = [
    Line(web, valley, swift, date("2027-01-01"), 25),
    Line(web, valley, Model { ..swift, manufacturing_kg: 4000 }, date("2028-01-01"), 25),
  ]
  expect payback_of_all(lines) == :on(day("2028-03-23"))
}

test "an order that gets ahead, and ends in debt, has no date" {
  // The first line ends 208.6 t ahead, and the second takes 300 t to build.
  lines = [
    Line(web, valley, swift, date("2027-07-01"), 25),
    Line(web, valley, Model { ..furnace, manufacturing_kg: 30_000 }, date("2040-02-29"), 25),
  ]
  expect payback_of_all(lines) == :too_slow
}

test "a purchase that earlier savings cover doesn't move the date" {
  lines = [
    Line(web, valley, furnace, date("2040-01-01"), 25),
    Line(web, valley, Model { ..swift, manufacturing_kg: 1 }, date("2027-07-01"), 25),
  ]
  expect payback_of_all(lines) == :on(day("2027-07-01"))
}

test "lines that tie together on their last day break even, and one more kilogram doesn't" {
  // Each line's one machine saves exactly 2,628 kg in its year.
  machine = Machine { capacity: 10_000, idle_watts: 7500, full_watts: 7500 }
  light = Model { name: "Light", machine, manufacturing_kg: 2000, life_years: 1 }
  (kg, expected) = each((3256, Payback.on(day("2027-12-31"))), (3257, Payback.too_slow))
  lines = [light, Model { ..light, manufacturing_kg: kg }].map(
    model => Line(web, fjord, model, date("2027-01-01"), 25)
  )
  expect payback_of_all(lines) == expected
}

type Pick { is_clean: Bool, is_hungry: Bool, delay: u8, weight: u8 }

fn line_for(pick: Pick) -> Line {
  base = if pick.is_hungry { furnace } else { swift }
  model = Model { ..base, manufacturing_kg: 1 + Int(pick.weight) * 30 }
  start = date("2027-01-01").plus_days(Int(pick.delay) * 7) else panic("that's in range")
  Line(web, if pick.is_clean { fjord } else { valley }, model, start, 25)
}

test "one line has the same payback alone as in a list" (pick: Pick) {
  expect payback_of_all([line_for(pick)]) == payback_of(line_for(pick))
}

test "the years add up to the lines' own bills" (picks: List<Pick>) {
  lines = picks.map(line_for)
  balance = lines.sum(line => line.final_bill().balance())
  expect by_year(lines).sum(it => it.bill.balance()) == balance
  expect final_bill(lines).balance() == balance
}

test "the payback of several lines matches a search of every day" (a: Pick, b: Pick, c: Pick) {
  lines = [a, b, c].map(line_for)
  var clear_since: Day? = none
  for today in day("2027-01-01")..day("2036-01-01") {
    if lines.sum(line => line.bill_by(today).balance()) > 0 {
      clear_since = none
    } else if clear_since is none and lines.any(line => line.first_day <= today) {
      clear_since = today
    }
  }

  match payback_of_all(lines) {
    :on(found) => expect clear_since == found
    else => expect clear_since is none
  }
}
