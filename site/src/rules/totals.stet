// Several lines taken together, such as the whole order, or the part of it at one site.
import ./days { Day, last_day_of, year_of }
import ./line { Bill, Line }
import ./meter { Milligrams }
import ./payback { Payback }

pub fn bill_by(lines: [Line], day: Day) -> Bill {
  bills = lines.map(line => line.bill_by(day))
  Bill {
    old_electricity: bills.sum(bill => bill.old_electricity),
    new_electricity: bills.sum(bill => bill.new_electricity),
    manufacturing: bills.sum(bill => bill.manufacturing),
  }
}

// From the first switch to the end of the last new machine's life. It's none if there are no lines.
pub fn period(lines: [Line]) -> (Day, Day)? {
  (try lines.map(line => line.first_day).min(), try lines.map(line => line.last_day).max())
}

pub fn final_bill(lines: [Line]) -> Bill {
  (_, last_day) = period(lines) else return Bill {}
  bill_by(lines, last_day)
}

// `bill` is for that year alone, and `balance` is the running total at its end.
pub data YearTotal { year: Int, bill: Bill, balance: Milligrams }

pub fn by_year(lines: [Line]) -> List<YearTotal> {
  (first_day, last_day) = period(lines) else return []
  var years = List<YearTotal>(), before = Bill {}
  for year in year_of(first_day)..=year_of(last_day) {
    after = bill_by(lines, last_day_of(year))
    bill = Bill {
      old_electricity: after.old_electricity - before.old_electricity,
      new_electricity: after.new_electricity - before.new_electricity,
      manufacturing: after.manufacturing - before.manufacturing,
    }

    years.push(YearTotal { year, bill, balance: after.balance() })
    before = after
  }

  years
}

pub data Corner { day: Day, balance: Milligrams }

// Returns, in order, the days on which the balance can bend or jump. It's straight between them.
pub fn corners(lines: [Line]) -> List<Corner> {
  var found = Set<Day>()
  for line in lines {
    found.add(line.first_day - 1)
    found.add(line.first_day)
    found.add(line.last_day)
    for year in year_of(line.first_day)..year_of(line.last_day) { found.add(last_day_of(year)) }
  }

  found.keys().sorted().map(day => Corner { day, balance: bill_by(lines, day).balance() })
}

// A later purchase can put the lines back in debt, so this is when they get out of it for good.
pub fn payback_of_all(lines: [Line]) -> Payback {
  require not lines.is_empty()

  bill = final_bill(lines)
  if bill.electricity_saved() <= 0 { return :no_saving }
  if bill.balance() > 0 { return :too_slow }

  path = corners(lines)
  last_in_debt = path.find_last_where(corner => corner.balance > 0) else return :on(path[1].day)
  (owing, clear) = (path[last_in_debt], path[last_in_debt + 1])
  daily_saving = (owing.balance - clear.balance) / (clear.day - owing.day)
  :on(owing.day + Int((owing.balance + daily_saving - 1) / daily_saving))
}
