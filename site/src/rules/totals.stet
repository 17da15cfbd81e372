// Several lines taken together, such as the whole order, or the part of it at one site.
import time
import ./carbon { Micrograms }
import ./days { Day, first_day_of, last_day_of, year_of }
import ./line { Bill, Line }
import ./payback { Payback }

part proofs/totals

// How much more the lines have emitted by the end of `day` than keeping the old machines would
// have.
pub spec fn owed_by(lines: [Line], day: Int) -> Int { lines.sum(line => line.owed_by(day)) }

spec fn old_by(lines: [Line], day: Int) -> Int {
  lines.sum(line => line.old_watts * line.per_watt_by(day))
}

spec fn new_by(lines: [Line], day: Int) -> Int {
  lines.sum(line => line.new_watts * line.per_watt_by(day))
}

spec fn charged_by(lines: [Line], day: Int) -> Int { lines.sum(line => line.charged_by(day)) }

spec fn is_bill_by(bill: Bill, lines: [Line], day: Int) -> Bool {
  bill.old_electricity == old_by(lines, day)
    and bill.new_electricity == new_by(lines, day)
    and bill.manufacturing == charged_by(lines, day)
}

pub fn bill_by(lines: [Line], day: Day) -> Bill {
  claim is_bill_by(result, lines, day)
  claim result.balance() == owed_by(lines, day)

  bills = lines.map(line => line.bill_by(day))
  Bill {
    old_electricity: bills.sum(bill => bill.old_electricity),
    new_electricity: bills.sum(bill => bill.new_electricity),
    manufacturing: bills.sum(bill => bill.manufacturing),
  }
}

// From the first switch to the end of the last new machine's life. It's none if there are no lines.
pub fn period(lines: [Line]) -> (Day, Day)? {
  claim (result is none) == lines.is_empty()
  claim if result is some((first, last)) {
    every line in lines { first <= line.first_day and line.last_day <= last }
  }

  claim if result is some((first, last)) {
    lines.any(line => line.first_day == first) and lines.any(line => line.last_day == last)
  }

  (try lines.map(line => line.first_day).min(), try lines.map(line => line.last_day).max())
}

pub fn final_bill(lines: [Line]) -> Bill {
  // Each line is counted for the whole of its own life.
  claim result.manufacturing == lines.sum(line => line.charged_by(line.last_day))
  claim result.balance() == lines.sum(line => line.owed_by(line.last_day))

  (_, last_day) = period(lines) else return Bill {}
  proof sum_same(lines, line => line.charged_by(last_day), line => line.charged_by(line.last_day))
  bill_by(lines, last_day)
}

// `bill` is for that year alone, and `balance` is the running total at its end.
pub data YearTotal { year: time.Year, bill: Bill, balance: Micrograms }

spec fn is_year_total(total: YearTotal, lines: [Line]) -> Bool {
  (eve, end) = (first_day_of(total.year) - 1, last_day_of(total.year))
  total.balance == owed_by(lines, end)
    and total.bill.old_electricity == old_by(lines, end) - old_by(lines, eve)
    and total.bill.new_electricity == new_by(lines, end) - new_by(lines, eve)
    and total.bill.manufacturing == charged_by(lines, end) - charged_by(lines, eve)
}

pub fn by_year(lines: [Line]) -> List<YearTotal> {
  claim every total in result { is_year_total(total, lines) }

  // Each year of the period comes once, in order.
  claim if period(lines) is some((first, last)) {
    result.size == year_of(last) + 1 - year_of(first)
      and every i, total in result { total.year == year_of(first) + i }
  } else {
    result.is_empty()
  }

  (first_day, last_day) = period(lines) else return []
  var years = List<YearTotal>(), before = Bill {}
  for year in year_of(first_day)..=year_of(last_day) {
    invariant is_bill_by(before, lines, first_day_of(year) - 1)
    invariant years.size == year - year_of(first_day)
    invariant every i, total in years {
      total.year == year_of(first_day) + i and is_year_total(total, lines)
    }

    after = bill_by(lines, last_day_of(year))
    bill = Bill {
      old_electricity: after.old_electricity - before.old_electricity,
      new_electricity: after.new_electricity - before.new_electricity,
      manufacturing: after.manufacturing - before.manufacturing,
    }

    years.push(YearTotal { year, bill, balance: after.balance() })
    before = after
  }

  years
}

pub data Corner { day: Day, balance: Micrograms }

spec fn is_corner(line: Line, day: Day) -> Bool {
  day == line.first_day - 1
    or day == line.first_day
    or day == line.last_day
    or (year_of(line.first_day) <= year_of(day) < year_of(line.last_day)
      and day == last_day_of(year_of(day)))
}

// Returns, in order, the days on which the balance can bend or jump.
fn corner_days(lines: [Line]) -> List<Day> {
  claim every i in 1..result.size { result[i - 1] < result[i] }
  claim every day: Day {
    result.has(day) == any line in lines { is_corner(line, day) }
  }

  var found = Set<Day>()
  for at, line in lines {
    invariant every day: Day {
      found.has(day) == any done in lines[..at] { is_corner(done, day) }
    }

    found.add(line.first_day - 1)
    found.add(line.first_day)
    found.add(line.last_day)
    spec before = found
    for year in year_of(line.first_day)..year_of(line.last_day) {
      invariant every day: Day {
        found.has(day)
          == (before.has(day)
            or (year_of(line.first_day) <= year_of(day) < year
              and day == last_day_of(year_of(day))))
      }

      found.add(last_day_of(year))
    }
  }

  found.keys().sorted()
}

// Whether the balance changes by the same amount on each day after `from`, through `to`.
spec fn is_straight(lines: [Line], from: Int, to: Int) -> Bool {
  daily = owed_by(lines, from + 1) - owed_by(lines, from)
  every day in from..=to {
    owed_by(lines, day) == owed_by(lines, from) + (day - from) * daily
  }
}

// Whether joining the corners with straight lines gives the true balance on each day between them.
spec fn traces(path: [Corner], lines: [Line]) -> Bool {
  (every corner in path { corner.balance == owed_by(lines, corner.day) })
    and every i in 1..path.size {
      path[i - 1].day < path[i].day and is_straight(lines, path[i - 1].day, path[i].day)
    }
}

// The path of the running balance, from the eve of the first switch to the end of the last life.
pub fn corners(lines: [Line]) -> List<Corner> {
  claim traces(result, lines)
  claim if period(lines) is some((first, last)) {
    result.size >= 2
      and result[0].day == first - 1
      and result[1].day == first
      and result[result.size - 1].day == last
  }

  found = corner_days(lines)
  prove every i in 1..found.size { is_straight(lines, found[i - 1], found[i]) } by {
    straight_between(lines, found[i - 1], found[i])
  }

  proof corners_span_the_period(lines, found)
  found.map(day => Corner { day, balance: bill_by(lines, day).balance() })
}

// A later purchase can put the lines back in debt, so this is when they get out of it for good.
pub fn payback_of_all(lines: [Line]) -> Payback {
  require not lines.is_empty()

  // Nothing is owed at the end of that date, or of any day after it.
  claim if result is :on(date) {
    every day: Day {
      if day >= date { owed_by(lines, day) <= 0 }
    }
  }

  // No earlier date would do, and it's within the new machines' lives.
  claim if result is :on(date) {
    period(lines) is some((first, last))
      and first <= date <= last
      and (date == first or owed_by(lines, date - 1) > 0)
  }

  // Lines that end up adding carbon never get a date, and all others do.
  spec net = lines.sum(line => line.owed_by(line.last_day))
  claim (result is :on(_)) == (net <= 0)
  claim (result is :no_saving) == (net >= lines.sum(line => line.charged_by(line.last_day)))

  // Lines that each add carbon can't be made to break even by putting them together.
  claim if result is :on(_) {
    any line in lines { line.owed_by(line.last_day) <= 0 }
  }

  bill = final_bill(lines)
  proof something_is_built(lines)
  if bill.electricity_saved() <= 0 { return :no_saving }
  if bill.balance() > 0 { return :too_slow }

  path = corners(lines)
  proof level_after_the_end(lines, path[path.size - 1].day)
  last_in_debt = path.find_last_where(corner => corner.balance > 0) else {
    proof clear_from_corner(lines, path, 1)
    return :on(path[1].day)
  }

  (owing, clear) = (path[last_in_debt], path[last_in_debt + 1])
  daily_saving = (owing.balance - clear.balance) / (clear.day - owing.day)
  days_to_repay = Int((owing.balance + daily_saving - 1) / daily_saving)
  proof crosses_once(lines, owing, clear, daily_saving, days_to_repay)
  proof clear_from_corner(lines, path, last_in_debt + 1)
  :on(owing.day + days_to_repay)
}
