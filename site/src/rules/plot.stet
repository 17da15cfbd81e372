// Where a chart of the running balance puts things. Positions are percentages of the chart's width
// and height, from its top left corner.
import ./carbon { Micrograms, micrograms_per_tonne }
import ./days { Day, first_day_of, last_day_of, year_of }
import ./line { Line }
import ./totals { Corner }

const most_steps = 6
const most_year_labels = 7

pub data Point { x: F64, y: F64 }

// It spans whole years, and a whole number of steps on each side of zero.
pub type Plot {
  pub readonly first_year: Int,
  pub readonly last_year: Int,
  corners: List<Corner>,
  step: Micrograms,
  top: Micrograms,
  bottom: Micrograms,
}

pub fn Plot.of(lines: [Line]) -> Plot? {
  (first_day, last_day) = try totals.period(lines)
  corners = totals.corners(lines)
  balances = corners.map(corner => corner.balance)
  most_owed = max(try balances.max(), 1)
  most_saved = -(try balances.min())
  step = round_step(most_owed + most_saved)
  Plot {
    first_year: year_of(first_day),
    last_year: year_of(last_day),
    corners,
    step,
    top: round_up(most_owed, step),
    bottom: -round_up(most_saved, step),
  }
}

// Returns the least of 1, 2, 5, 10, 20… tonnes that crosses `range` in few enough steps.
fn round_step(range: Micrograms) -> Micrograms {
  var power: Micrograms = micrograms_per_tonne
  loop {
    for factor in [1, 2, 5] {
      if power * factor * most_steps >= range { return power * factor }
    }

    power *= 10
  }
}

fn round_up(amount: Micrograms, step: Micrograms) -> Micrograms {
  (amount + step - 1) / step * step
}

// A day is placed at its end, so the left edge is the last day of the year before.
fn Plot.left_day(self) -> Day { first_day_of(@first_year) - 1 }
fn Plot.width_in_days(self) -> Int { last_day_of(@last_year) - @left_day() }

pub fn Plot.x(self, day: Day) -> F64 { 100.0 * F64(day - @left_day()) / F64(@width_in_days()) }

pub fn Plot.y(self, balance: Micrograms) -> F64 {
  100.0 * F64(@top - balance) / F64(@top - @bottom)
}

pub fn Plot.day_at(self, x: F64) -> Day {
  @left_day() + (x / 100.0 * F64(@width_in_days())).round().to_int_clamped(1, @width_in_days())
}

// The balances that get a line across the chart, from the top down.
pub fn Plot.levels(self) -> List<Micrograms> {
  List.filled_by(Int((@top - @bottom) / @step) + 1, i => @top - @step * i)
}

pub fn Plot.labeled_years(self) -> List<Int> {
  year_count = @last_year - @first_year + 1
  stride = year_count.ceil_div(most_year_labels)
  List.filled_by(year_count.ceil_div(stride), i => @first_year + i * stride)
}

// The balance's path, with a point wherever it crosses zero, so that each side can be shaded.
pub fn Plot.path(self) -> List<Point> {
  var points = List<Point>()
  for i, corner in @corners {
    if i > 0 and @corners[i - 1].balance.sign() * corner.balance.sign() < 0 {
      points.push(@crossing(@corners[i - 1], corner))
    }

    points.push(Point { x: @x(corner.day), y: @y(corner.balance) })
  }

  points
}

fn Plot.crossing(self, from: Corner, to: Corner) -> Point {
  share = F64(from.balance) / F64(from.balance - to.balance)
  Point { x: @x(from.day) + share * (@x(to.day) - @x(from.day)), y: @y(0) }
}

pub type Side = owed | saved

// The outline of the area between the path and zero, on one side of it.
pub fn Plot.area(self, side: Side) -> List<Point> {
  zero = @y(0)
  var outline = @path()
  for edit point in outline {
    point.y = if side == :owed { min(point.y, zero) } else { max(point.y, zero) }
  }

  outline.push(Point { x: outline[outline.size - 1].x, y: zero })
  outline
}

pub fn svg_points(points: [Point]) -> Text {
  points.map(point => "{point.x.to_fixed(2)},{point.y.to_fixed(2)}").join(" ")
}
