// What the order costs in money.
import ./carbon { micrograms_per_tonne }
import ./line { Line }
import ./rounding { is_nearest }

// Whole units of the planner's currency. The dearest line is more than an Int can hold.
pub type Money = i128

pub type Budget = Int
  where 0 <= it <= 1_000_000_000_000, "Give a whole number from 0 to a trillion, or leave it blank."

// What a line is known to cost, which is nothing if it's unpriced.
pub spec fn known_cost(line: Line) -> Int { line.count * (line.model.price else 0) }

pub fn cost_of(line: Line) -> Money? {
  claim (result is none) == (line.model.price is none)
  claim if line.model.price is some(price) { result == line.count * price }

  // No line is ever free.
  claim if result is some(cost) { cost > 0 }

  i128(line.count) * (try line.model.price)
}

// Only a priced line that saves carbon has one.
pub fn cost_per_tonne(line: Line) -> Money? {
  spec micrograms_saved = -line.owed_by(line.last_day)
  claim (result is none) == (line.model.price is none or micrograms_saved <= 0)
  claim if result is some(per_tonne) and line.model.price is some(price) {
    is_nearest(per_tonne, line.count * price * 1_000_000_000_000, micrograms_saved)
  }

  saved = -line.final_bill().balance()
  if saved <= 0 { return none }
  (2 * (try cost_of(line)) * micrograms_per_tonne + saved) / (2 * saved)
}

// If any lines are unpriced, the order costs more than `known`.
pub data Spending { known: Money, unpriced_lines: Int }

pub fn spending_on(lines: [Line]) -> Spending {
  claim result.known == lines.sum(known_cost)
  claim result.unpriced_lines == lines.count(line => line.model.price is none)

  Spending {
    known: lines.sum(line => cost_of(line) else 0),
    unpriced_lines: lines.count(line => line.model.price is none),
  }
}

pub type Standing = left(Money) | over(Money) | over_by_at_least(Money) | unknown

pub fn Spending.against(self, budget: Budget) -> Standing {
  claim match result {
    :left(amount) => amount == budget - @known and amount >= 0
    :over(amount) | :over_by_at_least(amount) => amount == @known - budget and amount > 0
    :unknown => @known <= budget
  }

  // With an unpriced line it's never said to be within budget, or over by an exact amount.
  claim (result is :left(_) | :over(_)) == (@unpriced_lines == 0)

  excess = @known - budget
  if @unpriced_lines == 0 {
    if excess > 0 { :over(excess) } else { :left(-excess) }
  } else {
    if excess > 0 { :over_by_at_least(excess) } else { :unknown }
  }
}
