// Why the balance is straight between its corners.
part of totals

proof fn line_keeps_its_slope(line: Line, day: Day, next: Day) {
  require next == day + 1 and not is_corner(line, day)
  claim line.owed_by(day + 1) + line.owed_by(day - 1) == 2 * line.owed_by(day)

  if line.first_day < day < line.last_day {
    days.days_of_year(year_of(day), line.first_day)
    days.days_of_year(year_of(day), line.last_day)
    days.days_of_year(year_of(day), day)
    days.days_of_year(year_of(day), next)
    prove year_of(next) == year_of(day)
    prove line.per_watt_by(day + 1) + line.per_watt_by(day - 1) == 2 * line.per_watt_by(day)
  }
}

proof fn total_keeps_its_slope(lines: [Line], day: Day, next: Day) {
  require next == day + 1 and every line in lines { not is_corner(line, day) }
  claim owed_by(lines, day + 1) + owed_by(lines, day - 1) == 2 * owed_by(lines, day)

  if lines.last() is some(line) {
    line_keeps_its_slope(line, day, next)
    total_keeps_its_slope(lines[..lines.size - 1], day, next)
  }
}

proof fn straight_between(lines: [Line], from: Day, to: Day) {
  decreases to - from
  require from < to
  require every day: Day {
    if from < day < to {
      every line in lines { not is_corner(line, day) }
    }
  }

  claim is_straight(lines, from, to)

  if from + 1 < to {
    straight_between(lines, from, to - 1)
    total_keeps_its_slope(lines, to - 1, to)
  }
}

proof fn corner_is_within_life(line: Line, day: Day) {
  claim if is_corner(line, day) { line.first_day - 1 <= day <= line.last_day }

  days.days_of_year(year_of(day), line.first_day)
  days.days_of_year(year_of(day), line.last_day)
}

proof fn ends_of_sorted(found: [Day], eve: Day, first: Day, last: Day) {
  require every i in 1..found.size { found[i - 1] < found[i] }
  require every day in found { eve <= day <= last }
  require eve == first - 1 and found.has(eve) and found.has(first) and found.has(last)
  claim found.size >= 2 and found[0] == eve and found[1] == first and found[found.size - 1] == last
}

proof fn corners_span_the_period(lines: [Line], found: [Day]) {
  require every i in 1..found.size { found[i - 1] < found[i] }
  require every day: Day {
    found.has(day) == any line in lines { is_corner(line, day) }
  }

  claim if period(lines) is some((first, last)) {
    found.size >= 2
      and found[0] == first - 1
      and found[1] == first
      and found[found.size - 1] == last
  }

  if period(lines) is some((first, last)) {
    prove every day in found { first - 1 <= day <= last } by {
      prove found.has(day)
      prove every line in lines {
        if is_corner(line, day) { first - 1 <= day <= last }
      } by {
        corner_is_within_life(line, day)
      }
    }

    ends_of_sorted(found, first - 1, first, last)
  }
}
