// What the order costs in money.
import ./line { Line }
import ./rounding { is_nearest }
import ./wording { micrograms_per_tonne }

// Whole units of the planner's currency. The dearest line is more than an Int can hold.
pub type Money = i128

pub fn cost_of(line: Line) -> Money? {
  claim (result is none) == (line.model.price is none)
  claim if line.model.price is some(price) { result == line.count * price }

  // No line is ever free.
  claim if result is some(cost) { cost > 0 }

  i128(line.count) * (try line.model.price)
}

// Only a priced line that saves carbon has one.
pub fn cost_per_tonne(line: Line) -> Money? {
  spec micrograms_saved = -line.owed_by(line.last_day)
  claim (result is none) == (line.model.price is none or micrograms_saved <= 0)
  claim if result is some(per_tonne) and line.model.price is some(price) {
    is_nearest(per_tonne, line.count * price * 1_000_000_000_000, micrograms_saved)
  }

  saved = -line.final_bill().balance()
  if saved <= 0 { return none }
  (2 * (try cost_of(line)) * micrograms_per_tonne + saved) / (2 * saved)
}
