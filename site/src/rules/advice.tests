import ./carbon { Micrograms }
import ./line { Line }
import ./machines { Life, Model }
import ./picking { recommended_order }
import ./samples {
  date, from_july, gas_site, level_model, long_lived, rack, rack_plan, sample_plan, swift, web,
}
import ./sites { Site }

// There are few choices of each figure, so that ties and near things are common.
type Pick { watts: u8, yearly_kg: u8, life_years: Life }

fn model_for(position: Int, pick: Pick) -> Model {
  kg = [5, 50, 200, 600][pick.yearly_kg % 4] * pick.life_years
  level_model("Model {position}", [300, 320, 500, 590, 620][pick.watts % 5], kg, pick.life_years)
}

// The electricity that a line saves in its first years, added up a calendar year at a time.
fn saved_within(line: Line, start: SwitchDate, years: Life) -> Micrograms {
  (first, last) = (start.day_number(), days.last_day_of_life(start, years))
  var saved: Micrograms = 0
  for year in start.year..=days.year_of(last) {
    day_count = min(last, days.last_day_of(year)) + 1 - max(first, days.first_day_of(year))
    saved += line.watts_saved() * day_count * 24 * 10 * line.site.intensity_in(year).units
  }

  saved
}

// The first of the lines that pay back to have the lowest figure over the shortest of their lives.
fn slow_winner(lines: [Line], start: SwitchDate) -> Text? {
  paying = lines.filter(line => payback_of(line) is :on(_))
  years = try paying.map(line => line.model.life_years).min()
  var winner = "", numerator: i128 = 0, denominator = 1
  for i, line in paying {
    life = line.model.life_years
    times_life = line.manufacturing() * years - saved_within(line, start, years) * life
    if i == 0 or times_life * denominator < numerator * life {
      winner = line.model.name
      numerator = times_life
      denominator = life
    }
  }

  winner
}

test "the order's model is the one that a slow comparison over one period finds" (
  site: Site,
  picks: [Pick; 4],
  offset: u16,
) {
  start = date("2000-01-01").plus_days(offset % 36_500) else panic("that's in range")
  models = List.filled_by(4, i => model_for(i, picks[i]))
  var plan = rack_plan(site, models)

  // Rack has to be new to the order, or it would remember April 1.
  plan.delete_group("rack")
  plan.put_group("rack", rack)
  expect recommended_order(plan, start).order.get("rack")?.model_id
    == slow_winner(models.map(model => Line(rack, site, model, start, 25)), start)
}

test "of two models that do equally well, the one that's listed first is offered" {
  var twins = sample_plan()
  twins.put_model("twin", Model { ..swift, name: "Twin" })
  expect best_offer(twins, web, date("2027-07-01"))?.purchase == from_july("swift")
}

test "a model that never pays back is offered only if none does, and then by its whole life" {
  // Hot adds 645.1 t in five years, and Brief adds 179.1 t in one, which is more for each year.
  (hot, brief) = (level_model("Hot", 660, 1, 5), level_model("Brief", 660, 100, 1))
  april = date("2027-04-01")
  expect best_offer(rack_plan(gas_site, [hot, brief]), rack, april)?.purchase.model_id == "Brief"
  expect best_offer(rack_plan(gas_site, [hot, brief, long_lived]), rack, april)?.purchase.model_id
    == "Long"
}

test "a difference that's too small to show still decides, whichever was added first" {
  // One kilogram more on each of 500 machines, for one year of twenty, is 25 kg.
  (light, heavy) = (level_model("Light", 300, 4000, 20), level_model("Heavy", 300, 4001, 20))
  brief = level_model("Brief", 400, 200, 1)
  three = rack_plan(gas_site, each([heavy, light, brief], [brief, light, heavy]))
  expect best_offer(three, rack, date("2027-04-01"))?.purchase.model_id == "Light"
}
