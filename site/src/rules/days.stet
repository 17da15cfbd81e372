// The rules count in numbered days, and these turn those to and from the calendar.
import time { Date }
import ./machines { Life }

pub type Day = time.DayNumber
pub type SwitchDate = Date where 2000 <= it.year <= 2100, "Give a date from 2000 to 2100."

pub fn year_of(day: Day) -> time.Year { Date.from_day_number(day).year }

pub fn first_day_of(year: time.Year) -> Day { Date { year, month: 1, day: 1 }.day_number() }

pub fn last_day_of(year: time.Year) -> Day { Date { year, month: 12, day: 31 }.day_number() }

// A year has just the days from its first to its last.
pub proof fn days_of_year(year: time.Year, day: Day) {
  claim (day >= first_day_of(year)) == (year_of(day) >= year)
  claim (day <= last_day_of(year)) == (year_of(day) <= year)
}

// A machine's life ends on the eve of an anniversary of its first day. In a year that has no
// February 29, that day's anniversary is February 28.
pub fn last_day_of_life(start: SwitchDate, years: Life) -> Day {
  spec year = start.year + years
  spec is_missing = start.month == 2 and start.day == 29 and not time.is_leap_year(year)
  spec next = time.date_of_epoch_day(result + 1)
  claim next.year == year and next.month == start.month
  claim next.day == if is_missing { 28 } else { start.day }

  // Whatever day it starts on, a life isn't cut short, or given extra days to pay back in.
  claim 365 * years <= result + 1 - start.day_number() <= 365 * years + years.ceil_div(4)

  anniversary = start.plus_months(12 * years) else panic("a life ends long before the year 9999")
  anniversary.day_number() - 1
}

// A new line switches on the first of next month, or as near to that as a plan allows.
pub fn usual_start(today: Date) -> SwitchDate {
  months = (today.year * 12 + today.month).clamp(2000 * 12, 2100 * 12 + 11)
  Date { year: months / 12, month: months % 12 + 1, day: 1 }
}

// The month that begins on `first_day` is month 1.
pub fn month_of_life(first_day: Day, day: Day) -> Int {
  Date.from_day_number(first_day).months_until(Date.from_day_number(day)) + 1
}

test "a month of life runs from one monthly anniversary to the eve of the next" {
  january_15 = first_day_of(2027) + 14
  expect [0, 30, 31, 364].map(passed => month_of_life(january_15, january_15 + passed))
    == [1, 1, 2, 12]
}
