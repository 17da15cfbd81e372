// The carbon that one watt runs up at a site, day after day.
import time
import ./carbon { per_watt_day }
import ./days { Day, first_day_of, last_day_of, year_of }
import ./sites { Intensity, Site }

// The micrograms that one watt emits in one day.
pub spec fn emitted_on(site: Site, day: Int) -> Int {
  24 * 10 * site.intensity_in(time.date_of_epoch_day(day).year).units
}

// The same from one day through another, added up a day at a time.
pub spec fn emitted(site: Site, from: Int, through: Int) -> Int {
  decreases through + 1 - from

  if through < from { 0 } else { emitted(site, from, through - 1) + emitted_on(site, through) }
}

type DayCount = Int where 0 <= it <= 366

// Some days within one calendar year, which all have the same intensity.
type Stretch { first_day: Day, day_count: DayCount, intensity: Intensity }

fn Stretch.reading(self, day: Day) -> Int {
  (day + 1 - @first_day).clamp(0, @day_count) * per_watt_day * @intensity.units
}

// The longest life is 20 years, which can touch 21 calendar years.
pub type Meter { stretches: List<Stretch> } where stretches.size <= 21

// Whether every reading counts just the days so far from `first_day` through `last_day`.
pub spec fn Meter.measures(self, site: Site, first_day: Day, last_day: Day) -> Bool {
  every day: Day {
    @reading(day) == emitted(site, first_day, min(day, last_day))
  }
}

pub fn Meter.new(site: Site, first_day: Day, last_day: Day) -> Meter {
  require first_day <= last_day
  claim result.measures(site, first_day, last_day)

  var stretches = List<Stretch>()
  spec var covered = first_day - 1
  for year in year_of(first_day)..year_of(last_day) + 1 {
    invariant covered
      == if year == year_of(first_day) {
        first_day - 1
      } else {
        min(last_day, last_day_of(year - 1))
      }

    invariant every day: Day {
      stretches.sum(stretch => stretch.reading(day)) == emitted(site, first_day, min(day, covered))
    }

    from = max(first_day, first_day_of(year))
    to = min(last_day, last_day_of(year))
    stretches.push(Stretch {
      first_day: from,
      day_count: to + 1 - from,
      intensity: site.intensity_in(year),
    })

    proof days.days_of_year(year, first_day)
    proof days.days_of_year(year, last_day)
    prove covered == from - 1 and from <= to
    prove every day: Day {
      if from <= day <= to {
        emitted(site, first_day, day)
          == emitted(site, first_day, from - 1)
            + (day + 1 - from) * per_watt_day * site.intensity_in(year).units
      }
    } by {
      level_within_a_year(site, first_day, year, from, day)
    }

    spec covered = to
  }

  Meter { stretches }
}

// Returns the micrograms that one watt has emitted by the end of `day`.
pub fn Meter.reading(self, day: Day) -> Int {
  claim 0 <= result <= 21 * 366 * 24 * 820_000

  @stretches.sum(stretch => stretch.reading(day))
}

pub proof fn never_runs_backward(meter: Meter, earlier: Day, later: Day) {
  require earlier <= later
  claim meter.reading(earlier) <= meter.reading(later)
}

pub proof fn always_emits(site: Site, from: Day, through: Day) {
  decreases through - from
  require from <= through
  claim emitted(site, from, through) > 0

  if from < through { always_emits(site, from, through - 1) }
}

proof fn level_within_a_year(site: Site, first_day: Day, year: time.Year, from: Day, to: Day) {
  decreases to - from
  require max(first_day, first_day_of(year)) <= from <= to <= last_day_of(year)
  claim emitted(site, first_day, to)
    == emitted(site, first_day, from - 1)
      + (to + 1 - from) * per_watt_day * site.intensity_in(year).units

  if from < to { level_within_a_year(site, first_day, year, from, to - 1) }
}
