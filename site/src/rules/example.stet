// The fleet that a first visit shows. Its figures are plausible, but made up.
import time { Date }
import ./machines { Group, Machine, Model, Watts, Work }
import ./plan { Plan, Purchase }
import ./sites { Mix, Site, Supply }

pub fn example_plan() -> Plan {
  var example = Plan()
  add_sites(edit example)
  {
    add_models(edit example)
    add_groups(edit example)
    example.replace("feed", purchase("condor", 4))
    example.replace("video", purchase("heron", 4))
    example.replace("photos", purchase("heron", 7))
    example.replace("messaging", purchase("heron", 10))
  } catch _ {
    panic("the example names only what it has, and each model once")
  }

  example
}

// The names of the example's groups, models and sites that `hers` still has, unchanged.
pub fn left_from_example(hers: Plan) -> List<Text> {
  example = example_plan()
  unchanged(hers.groups, example.groups).map(group => group.name)
    + unchanged(unpriced(hers.models), unpriced(example.models)).map(model => model.name)
    + unchanged(hers.sites, example.sites).map(site => site.name)
}

// A model's carbon figures are just as made up at another price, or with none.
fn unpriced(models: Map<Text, Model>) -> Map<Text, Model> {
  Map.of_pairs(models.map((id, model) => (id, Model { ..model, price: none })))
}

fn unchanged<T: Equal + Copy>(records: Map<Text, T>, originals: Map<Text, T>) -> List<T> {
  originals.keys().filter(id => records.get(id) == originals[id]).map(id => originals[id])
}

fn purchase(model_id: Str, month: time.Month) -> Purchase {
  Purchase { model_id, start: Date { year: 2027, month, day: 1 } }
}

fn machine(capacity: Work, idle_watts: Watts, full_watts: Watts) -> Machine {
  Machine { capacity, idle_watts, full_watts }
}

fn add_sites(edit example: Plan) {
  example.put_site("nebraska", Site {
    name: "Nebraska",
    pue: 1.12,
    now: Supply { year: 2027, mix: Mix { coal: 44, gas: 5, hydro: 3, nuclear: 17, wind: 31 } },
    later: Supply { year: 2035, mix: Mix { coal: 20, gas: 10, solar: 9, nuclear: 15, wind: 46 } },
  })

  example.put_site("singapore", Site {
    name: "Singapore",
    pue: 1.3,
    now: Supply { year: 2027, mix: Mix { coal: 1, gas: 93, biomass: 2, solar: 4 } },
    later: Supply { year: 2035, mix: Mix { gas: 65, biomass: 3, solar: 20, hydro: 12 } },
  })

  example.put_site("ireland", Site {
    name: "Ireland",
    pue: 1.18,
    now: Supply { year: 2027, mix: Mix { gas: 48, biomass: 4, solar: 5, hydro: 3, wind: 40 } },
    later: Supply { year: 2035, mix: Mix { gas: 15, biomass: 3, solar: 12, hydro: 2, wind: 68 } },
  })

  example.put_site("sweden", Site {
    name: "North Sweden",
    pue: 1.08,
    now: Supply { year: 2027, mix: Mix { biomass: 2, hydro: 72, wind: 26 } },
    later: Supply { year: 2035, mix: Mix { biomass: 1, hydro: 59, wind: 40 } },
  })
}

fn add_models(edit example: Plan) {
  for (id, name, figures, manufacturing_kg, life_years, price) in [
    ("heron", "Heron 1S", machine(420, 110, 430), 1350, 5, 5900),
    ("condor", "Condor 2S", machine(1000, 240, 980), 3900, 6, 15_800),
    ("wren", "Wren refurbished", machine(220, 95, 340), 260, 3, 1450),
  ] {
    example.put_model(id, Model { name, machine: figures, manufacturing_kg, life_years, price })
  }
}

fn add_groups(edit example: Plan) {
  for (id, name, site_id, count, figures, peak_work, average_work, sunk_kg) in [
    ("feed", "News feed 2018", "nebraska", 3000, machine(100, 85, 260), 240_000, 135_000, 1100),
    (
      "video",
      "Video encoding 2021",
      "singapore",
      1200,
      machine(240, 110, 400),
      230_000,
      150_000,
      1250,
    ),
    ("photos", "Photo cache 2020", "ireland", 2400, machine(170, 100, 320), 320_000, 180_000, 1400),
    ("messaging", "Messaging 2018", "sweden", 3000, machine(100, 85, 260), 240_000, 135_000, 1100),
    ("search", "Search index 2019", "singapore", 900, machine(130, 105, 320), 90_000, 52_000, 1200),
    ("ads", "Ad ranking 2025", "nebraska", 700, machine(460, 100, 440), 255_000, 160_000, 1500),
  ] {
    group = Group { name, site_id, count, machine: figures, peak_work, average_work, sunk_kg }
    example.put_group(id, group)
  }
}
