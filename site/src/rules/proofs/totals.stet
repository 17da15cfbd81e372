// Why the balance is straight between its corners, and so why they are enough to find a payback.
part of totals

proof fn line_keeps_its_slope(line: Line, day: Day, next: Day) {
  require next == day + 1 and not is_corner(line, day)
  claim line.owed_by(day + 1) + line.owed_by(day - 1) == 2 * line.owed_by(day)

  if line.first_day < day < line.last_day {
    // This isn't a year's last day, so the next has the same intensity.
    prove year_of(next) == year_of(day)
  }
}

proof fn total_keeps_its_slope(lines: [Line], day: Day, next: Day) {
  require next == day + 1 and every line in lines { not is_corner(line, day) }
  claim owed_by(lines, day + 1) + owed_by(lines, day - 1) == 2 * owed_by(lines, day)

  if lines.last() is some(line) {
    line_keeps_its_slope(line, day, next)
    total_keeps_its_slope(lines[..lines.size - 1], day, next)
  }
}

proof fn straight_between(lines: [Line], from: Day, to: Day) {
  decreases to - from
  require from < to
  require every day: Day {
    if from < day < to {
      every line in lines { not is_corner(line, day) }
    }
  }

  claim is_straight(lines, from, to)

  if from + 1 < to {
    straight_between(lines, from, to - 1)
    total_keeps_its_slope(lines, to - 1, to)
  }
}

proof fn ends_of_sorted(found: [Day], eve: Day, first: Day, last: Day) {
  require every i in 1..found.size { found[i - 1] < found[i] }
  require every day in found { eve <= day <= last }
  require eve == first - 1 and found.has(eve) and found.has(first) and found.has(last)
  claim found.size >= 2 and found[0] == eve and found[1] == first and found[found.size - 1] == last
}

proof fn corners_span_the_period(lines: [Line], found: [Day]) {
  require every i in 1..found.size { found[i - 1] < found[i] }
  require every day: Day {
    found.has(day) == any line in lines { is_corner(line, day) }
  }

  claim if period(lines) is some((first, last)) {
    found.size >= 2
      and found[0] == first - 1
      and found[1] == first
      and found[found.size - 1] == last
  }

  if period(lines) is some((first, last)) { ends_of_sorted(found, first - 1, first, last) }
}

spec fn is_clear(lines: [Line], from: Int, through: Int) -> Bool {
  every day in from..=through { owed_by(lines, day) <= 0 }
}

proof fn something_is_built(lines: [Line]) {
  claim lines.sum(line => line.charged_by(line.last_day)) >= lines.size
}

proof fn level_after_the_end(lines: [Line], end: Day) {
  require every line in lines { line.last_day <= end }
  claim every day: Day {
    if day >= end {
      owed_by(lines, day) == lines.sum(line => line.owed_by(line.last_day))
    }
  }
}

proof fn clear_between(lines: [Line], from: Day, to: Day) {
  require from < to and is_straight(lines, from, to)
  require owed_by(lines, from) <= 0 and owed_by(lines, to) <= 0
  claim is_clear(lines, from, to)
}

proof fn clear_from_corner(lines: [Line], path: [Corner], at: Int) {
  decreases path.size - at
  require traces(path, lines) and 0 <= at < path.size
  require every i in at..path.size { path[i].balance <= 0 }
  claim is_clear(lines, path[at].day, path[path.size - 1].day)

  if at + 1 < path.size {
    clear_between(lines, path[at].day, path[at + 1].day)
    clear_from_corner(lines, path, at + 1)
  }
}

// On a straight stretch, the division that gives the daily saving is exact.
proof fn crosses_once(lines: [Line], owing: Corner, clear: Corner, daily: i128, wait: Int) {
  require owing.day < clear.day and is_straight(lines, owing.day, clear.day)
  require owing.balance == owed_by(lines, owing.day) and owing.balance > 0
  require clear.balance == owed_by(lines, clear.day) and clear.balance <= 0
  require daily == (owing.balance - clear.balance) / (clear.day - owing.day)
  require daily != 0 and wait == (owing.balance + daily - 1) / daily
  claim 0 < wait <= clear.day - owing.day
  claim owed_by(lines, owing.day + wait - 1) > 0
  claim is_clear(lines, owing.day + wait, clear.day)

  prove daily == owing.balance - owed_by(lines, owing.day + 1)
}
