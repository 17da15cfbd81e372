// The carbon that one watt runs up at a site, day after day.
import ./days { Day, first_day_of, last_day_of, year_of }
import ./sites { Intensity, Site }

// Carbon is counted in milligrams of CO2e, so that no sum ever has to be rounded.
pub type Milligrams = i128

type DayCount = Int where 0 <= it <= 366

// Some days within one calendar year, which all have the same intensity.
type Stretch { first_day: Day, day_count: DayCount, intensity: Intensity }

fn Stretch.reading(self, day: Day) -> Int {
  (day + 1 - @first_day).clamp(0, @day_count) * 24 * @intensity
}

// The longest life is 20 years, which can touch 21 calendar years.
pub type Meter { stretches: List<Stretch> } where stretches.size <= 21

pub fn Meter.new(site: Site, first_day: Day, last_day: Day) -> Meter {
  var stretches = List<Stretch>()
  for year in year_of(first_day)..=year_of(last_day) {
    from = max(first_day, first_day_of(year))
    to = min(last_day, last_day_of(year))
    stretches.push(Stretch {
      first_day: from,
      day_count: to + 1 - from,
      intensity: site.intensity_in(year),
    })
  }

  Meter { stretches }
}

// Returns the milligrams that one watt has emitted by the end of `day`.
pub fn Meter.reading(self, day: Day) -> Int {
  claim 0 <= result <= 21 * 366 * 24 * 820

  @stretches.sum(stretch => stretch.reading(day))
}

pub proof fn never_runs_backward(meter: Meter, earlier: Day, later: Day) {
  require earlier <= later
  claim meter.reading(earlier) <= meter.reading(later)
}
