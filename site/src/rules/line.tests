import ./machines { Machine }
import ./samples { date, day, swift, valley, web }

fn sample() -> Line { Line(web, valley, swift, date("2027-07-01"), 25) }

test "a line is sized for the peak, and draws power for the average" {
  line = sample()
  expect (line.count, line.old_watts, line.new_watts) == (25, 25_000, 10_000)
  expect line.last_day == day("2030-06-30")
}

test "nothing is owed before the switch, and all of the manufacturing is on its day" {
  expect sample().bill_by(day("2027-06-30")) == Bill {}
  expect sample().bill_by(day("2027-07-01")) == Bill {
    old_electricity: 25_000 * 24 * 820_000,
    new_electricity: 10_000 * 24 * 820_000,
    manufacturing: 50_000_000_000_000,
  }
}

test "each day of the life has its own year's intensity, including a leap day" {
  per_watt: i128 = 24_000 * (184 * 820 + 366 * 710 + 365 * 600 + 181 * 490)
  expect sample().final_bill().balance() == 50_000_000_000_000 - 15_000 * per_watt
}

test "nothing more is saved once the new machines' life is over" {
  expect sample().bill_by(day("2040-01-01")) == sample().final_bill()
}

test "a bill matches one that's added up a day at a time" (site: Site, model: Model, offset: u16) {
  start = date("2000-01-01").plus_days(offset % 36_500) else panic("that's in range")
  line = Line(web, site, model, start, 25)
  var saved: i128 = 0
  for today in line.first_day..=line.last_day {
    saved += line.watts_saved() * 24 * 10 * site.intensity_in(days.year_of(today)).units
    if today % 97 == 0 { expect line.bill_by(today).electricity_saved() == saved }
  }

  expect line.final_bill().electricity_saved() == saved
}

test "a line that switches on February 29 is billed for that day, and for a whole life" {
  line = Line(web, valley, swift, date("2028-02-29"), 25)
  per_watt: i128 = 24_000 * (307 * 710 + 365 * 600 + 365 * 490 + 58 * 490)
  expect line.last_day == day("2031-02-27")
  expect line.final_bill().electricity_saved() == 15_000 * per_watt
}

fn with_count(own_count: Count) -> Line {
  Line(web, valley, swift, date("2027-07-01"), 25, own_count: own_count)
}

test "all of the planner's own count are built and on, and share the same work" {
  // 30 take 60 t to build. Before the building's overhead, they draw 3.6 kW + 5 kW.
  line = with_count(30)
  expect (line.count, line.needed, line.old_watts, line.new_watts) == (30, 25, 25_000, 10_750)
  expect line.final_bill().manufacturing == 60_000_000_000_000
}

test "an own count that's too few for the work and the headroom is never bought" {
  // 13 would carry the average work, and 20 the peak.
  line = with_count(each(1, 13, 20, 24))
  expect line.count == 25 and line.final_bill() == sample().final_bill()
}

test "an own count is billed as it would be if the peak called for that many" (count: Count) {
  // Each Swift covers 320 of the peak.
  busier = Group {
    ..web,
    machine: Machine { ..web.machine, capacity: 4_000_000 },
    peak_work: 320 * max(count, 25),
  }

  (hers, sized) = (with_count(count), Line(busier, valley, swift, date("2027-07-01"), 25))
  expect hers.count == sized.count
  expect hers.final_bill().manufacturing == sized.final_bill().manufacturing
  expect hers.final_bill().new_electricity == sized.final_bill().new_electricity
}
