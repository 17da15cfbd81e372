// Round figures that the tests share, so that their answers can be worked out by hand.
import time { Date }
import ./days { Day }
import ./example { example_plan }
import ./machines { Group, Kilograms, Life, Machine, Model, Name, Watts }
import ./plan { Plan, Purchase }
import ./sites { Mix, Pue, Site, Supply }

pub fn date(text: Str) -> Date { Date.parse(text) else panic("that isn't a date") }
pub fn day(text: Str) -> Day { date(text).day_number() }

fn site(name: Str, pue: Pue, now: Mix, later: Mix) -> Site {
  Site { name, pue, now: Supply { year: 2027, mix: now }, later: Supply { year: 2030, mix: later } }
}

// Its intensity is 820 g in 2027, and then 710, 600 and 490.
pub const valley = site("Valley", 1.25, Mix { coal: 100 }, Mix { gas: 100 })

// Its intensity is always 24 g.
pub const fjord = site("Fjord", 1, Mix { hydro: 100 }, Mix { hydro: 100 })

// Before the building's overhead, these draw 10 kW to idle and 10 kW to work.
pub const web = Group {
  name: "Web",
  site_id: "valley",
  count: 100,
  machine: Machine { capacity: 100, idle_watts: 100, full_watts: 300 },
  peak_work: 8000,
  average_work: 5000,
  sunk_kg: 900,
}

// With 25% headroom, Web needs 25 of these. They take 50 t to build, and draw 3 kW + 5 kW.
pub const swift = Model {
  name: "Swift",
  machine: Machine { capacity: 400, idle_watts: 120, full_watts: 520 },
  manufacturing_kg: 2000,
  life_years: 3,
}

// With 25% headroom, Web needs 10 of these. They take 30 t to build, and draw 12 kW + 10 kW.
pub const furnace = Model {
  name: "Furnace",
  machine: Machine { capacity: 1000, idle_watts: 1200, full_watts: 3200 },
  manufacturing_kg: 3000,
  life_years: 2,
}

pub fn from_july(model_id: Str) -> Purchase { Purchase { model_id, start: date("2027-07-01") } }

// Cache is Web's twin on clean electricity. Each is replaced by Swift, and Batch is kept.
pub fn sample_plan() -> Plan {
  var sample = Plan()
  sample.put_site("valley", valley)
  sample.put_site("fjord", fjord)
  {
    sample.put_model("furnace", furnace)
    sample.put_model("swift", swift)
    sample.put_group("web", web)
    sample.put_group("cache", Group { ..web, name: "Cache", site_id: "fjord", sunk_kg: 500 })
    sample.put_group("batch", Group { ..web, name: "Batch", count: 200, sunk_kg: 100 })
    sample.replace("cache", from_july("swift"))
    sample.replace("web", from_july("swift"))
  } catch _ {
    panic("the sample names only what it has")
  }

  sample
}

// A site with no overhead, whose mix never changes.
pub fn level_site(mix: Mix) -> Site { site("Plain", 1, mix, mix) }

// The load makes no difference to what this draws. Rack needs 500 of them.
pub fn level_model(name: Name, watts: Watts, manufacturing_kg: Kilograms, years: Life) -> Model {
  machine = Machine { capacity: 200, idle_watts: watts, full_watts: watts }
  Model { name, machine, manufacturing_kg, life_years: years }
}

pub const gas_site = level_site(Mix { gas: 100 })

// Short draws less than Long, and takes as much to build for each year of its life.
pub const long_lived = level_model("Long", 320, 1400, 7)
pub const short_lived = level_model("Short", 300, 1000, 5)

// Before the building's overhead, these draw 300 kW.
pub const rack = Group {
  name: "Rack",
  site_id: "here",
  count: 1000,
  machine: Machine { capacity: 100, idle_watts: 300, full_watts: 300 },
  peak_work: 80_000,
  average_work: 50_000,
}

// Rack is the only group, and the first of `models` replaces it on April 1, 2027. Their names are
// their ids.
pub fn rack_plan(here: Site, models: [Model]) -> Plan {
  var sample = Plan()
  sample.put_site("here", here)
  {
    for model in models { sample.put_model(model.name, model) }
    sample.put_group("rack", rack)
    sample.replace("rack", Purchase { model_id: models[0].name, start: date("2027-04-01") })
  } catch _ {
    panic("the sample names only what it has")
  }

  sample
}

// The example's sites and models, with this many groups of News feed's machines and no order.
pub fn large_fleet(size: Int) -> Plan {
  var fleet = example_plan()
  feed = copy fleet.groups["feed"]
  for id in fleet.groups.keys() { fleet.delete_group(id) }
  for n in 1..=size {
    count = 500 + 23 * n
    fleet.put_group("group {n}", Group {
      ..feed,
      name: "Group {n}",
      site_id: fleet.sites.key_at((n - 1) % 4),
      count,
      peak_work: 80 * count,
      average_work: (30 + 5 * (n % 7)) * count,
    }) catch _ {
      panic("the sample names only what it has")
    }
  }

  fleet
}
