// When a line breaks even, if it ever does.
import ./carbon { per_watt_day }
import ./days { Day }
import ./line { Line }
import ./meter

pub type Payback =
  | on(Day)
  // It saves electricity, but not enough within the new machines' life.
  | too_slow
  // The new machines draw at least as much as the old ones, so no life would be long enough.
  | no_saving

fn is_paid_by(line: Line, day: Day) -> Bool {
  // An exact tie counts as repaid.
  claim result == (line.owed_by(day) <= 0)

  line.bill_by(day).balance() <= 0
}

// A line that saves power stays paid once it's paid, which is what lets a search go by halves.
proof fn stays_paid(line: Line, earlier: Day, later: Day) {
  require line.watts_saved() > 0
  claim if line.first_day <= earlier <= later and is_paid_by(line, earlier) {
    is_paid_by(line, later)
  }

  if earlier <= later { meter.never_runs_backward(line.meter, earlier, later) }
}

pub fn payback_of(line: Line) -> Payback {
  claim never panics
  claim terminates

  // A date is the first in the new machines' life by whose end their manufacturing is repaid.
  claim if result is :on(date) {
    line.first_day <= date <= line.last_day and every day: Day {
      if day >= line.first_day { is_paid_by(line, day) == (day >= date) }
    }
  }

  // A line gets no date only if it's behind on every day of that life.
  claim if result is not :on(_) {
    every day: Day {
      if line.first_day <= day <= line.last_day { not is_paid_by(line, day) }
    }
  }

  claim (result is :no_saving) == (line.new_watts >= line.old_watts)

  // A line that ends up adding carbon is never said to pay back.
  claim if line.final_bill().balance() > 0 { result is not :on(_) }

  if line.watts_saved() <= 0 { return :no_saving }
  prove every earlier: Day {
    every later: Day {
      if line.first_day <= earlier <= later and is_paid_by(line, earlier) {
        is_paid_by(line, later)
      }
    }
  } by {
    stays_paid(line, earlier, later)
  }

  if not is_paid_by(line, line.last_day) { return :too_slow }

  var low = line.first_day, high = line.last_day
  while low < high {
    // The search stays within the life, and the line is always repaid by `high`.
    invariant line.first_day <= low <= high <= line.last_day and is_paid_by(line, high)

    // It's still owing on the eve of `low`, so the day that's found is the first.
    invariant low == line.first_day or not is_paid_by(line, low - 1)

    middle: Day = low + (high - low) / 2
    if is_paid_by(line, middle) { high = middle } else { low = middle + 1 }
  }

  :on(high)
}

// Returns the least that the site's intensity could average, in hundredths of a g/kWh, for the
// line to pay back.
pub fn intensity_needed(line: Line) -> i128? {
  spec saved = (line.old_watts - line.new_watts) * 24 * 10 * (line.last_day + 1 - line.first_day)
  claim (result is none) == (saved <= 0)
  claim if result is some(hundredths) {
    (hundredths - 1) * saved < line.charged_by(line.last_day) <= hundredths * saved
  }

  if line.watts_saved() <= 0 { return none }
  per_hundredth = line.watts_saved() * per_watt_day * line.life_days()
  (line.manufacturing() + per_hundredth - 1) / per_hundredth
}
