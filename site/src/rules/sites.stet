// A site's electricity, and how much carbon comes with it in each year.
import ./machines { Name }
import ./rounding { is_nearest }

pub type Year = Int where 2000 <= it <= 2100, "Give a year from 2000 to 2100."
pub type Share = Int where 0 <= it <= 100, "Give from 0 to 100."

// Power usage effectiveness is what the whole building draws for each watt that its servers do.
pub type Pue = Decimal(2) where 1 <= it <= 3, "Give a ratio from 1 to 3, such as 1.15."

// Grams of CO2e for each kilowatt-hour. Whole shares of whole grams are exact in hundredths.
pub type Intensity = Decimal(2) where 11 <= it <= 820

// These are the life-cycle medians in the IPCC's Fifth Assessment Report (WG III, Annex III).
pub table Source | label: Str   | grams: Int {
  coal           | "Coal"       | 820
  gas            | "Gas"        | 490
  biomass        | "Biomass"    | 230
  solar          | "Solar"      | 48
  geothermal     | "Geothermal" | 38
  hydro          | "Hydro"      | 24
  nuclear        | "Nuclear"    | 12
  wind           | "Wind"       | 11
}

pub data Mix {
  coal: Share = 0,
  gas: Share = 0,
  biomass: Share = 0,
  solar: Share = 0,
  geothermal: Share = 0,
  hydro: Share = 0,
  nuclear: Share = 0,
  wind: Share = 0,
}
  where coal + gas + biomass + solar + geothermal + hydro + nuclear + wind == 100,
    "The shares have to add up to 100%."

pub fn Mix.share(self, source: Source) -> Share {
  match source {
    :coal => @coal
    :gas => @gas
    :biomass => @biomass
    :solar => @solar
    :geothermal => @geothermal
    :hydro => @hydro
    :nuclear => @nuclear
    :wind => @wind
  }
}

// The average of the sources by their shares, with nothing rounded away.
pub fn Mix.intensity(self) -> Intensity {
  // The medians are written out again, so that a slip in the table can't pass.
  spec hundredths = 820 * @coal
    + 490 * @gas
    + 230 * @biomass
    + 48 * @solar
    + 38 * @geothermal
    + 24 * @hydro
    + 12 * @nuclear
    + 11 * @wind
  claim result.units == hundredths

  Intensity.units(Source.all.sum(source => @share(source) * source.grams))
}

pub data Supply { year: Year, mix: Mix }

pub data Site { name: Name, pue: Pue, now: Supply, later: Supply }
  where now.year < later.year, "The later mix needs a later year."

// The intensity moves in equal yearly steps from one mix to the other, and is level outside them.
// A year between them is rounded to the nearest hundredth.
pub fn Site.intensity_in(self, year: Int) -> Intensity {
  spec first = @now.mix.intensity().units
  spec last = @later.mix.intensity().units
  claim if year <= @now.year { result.units == first }
  claim if year >= @later.year { result.units == last }
  claim min(first, last) <= result.units <= max(first, last)
  claim if @now.year <= year <= @later.year {
    is_nearest(result.units - first, (last - first) * (year - @now.year), @later.year - @now.year)
  }

  span = @later.year - @now.year
  passed = year.clamp(@now.year, @later.year) - @now.year
  weighted = @now.mix.intensity().units * (span - passed) + @later.mix.intensity().units * passed
  Intensity.units((weighted + span / 2) / span)
}
