// The whole page under rough handling, and with plans at the limits of what it takes.
import test_tabs { css, open_tab }
import ./helpers/opening { open_sample, open_with }
import ./helpers/reading { rows }
import ./helpers/steps { choose_from_menu }
import ./rules/machines { Group, Machine, Model, is_same_name }
import ./rules/plan { Purchase }
import ./rules/samples { date, from_july, furnace, sample_plan, swift, valley, web }
import ./rules/sites as site_rules { Mix, Site, Supply }
import ./rules/sizing { Headroom }

with test_tabs

test "a double click doesn't also hit the row that moves into place" {
  tab = open_sample()
  tab.double_click("Keep Web")
  expect tab.texts(css(".kept strong")) == ["Web", "Batch"]
  tab.double_click("Replace Web")
  expect tab.texts(css(".kept strong")) == ["Batch"]
  tab.click("Fleet")
  tab.double_click("Delete Web")
  expect rows(tab).size == 2
}

test "with an empty plan, each screen says what it lacks" {
  tab = open_tab("/")
  choose_from_menu(tab, "Start an empty plan")
  expect tab.is_disabled("Pick the lowest-carbon order")
  expect tab.is_visible("Put a group on the order to see when it pays back.")
  expect not tab.is_visible("Site by site") and not tab.is_visible("Year by year")
  tab.click("Fleet")
  expect tab.is_visible("Add a site first, and then its servers.")
    and tab.is_disabled("Add a group")
  tab.click("Models")
  expect tab.is_visible("There are no models yet.")
  tab.click("Sites")
  expect tab.is_visible("There are no sites yet.")
}

test "every line of a long order is listed" {
  var large = sample_plan()
  for i in 0..118 {
    large.put_group("rack {i}", Group { ..web, name: "Rack {i}" })
    large.replace("rack {i}", from_july("swift"))
  }

  expect open_with(large).count(css("#order .verdict")) == 120
}

test "the largest figures, a century apart, don't overflow" {
  most = 1_000_000_000_000
  giant = Machine { capacity: most, idle_watts: 0, full_watts: 0 }
  feeble = Machine { capacity: 1, idle_watts: 100_000, full_watts: 100_000 }
  var extreme = sample_plan()
  extreme.set_headroom(100)
  extreme.put_model("feeble", Model {
    name: "Feeble",
    machine: feeble,
    manufacturing_kg: 1_000_000,
    life_years: 20,
  })

  extreme.put_group("web", Group {
    ..web,
    count: 1_000_000,
    machine: giant,
    peak_work: most,
    average_work: most,
  })

  extreme.replace("web", Purchase { model_id: "feeble", start: date("2100-12-31") })
  extreme.replace("cache", Purchase { model_id: "swift", start: date("2000-01-01") })

  tab = open_with(extreme)
  expect tab.texts(css(".receipt dd"))[1..3] == ["2,000,000,000,040", "+2,000,000,000,000,080.0 t"]
  expect tab.count(css(".years .amount")) == 121
  tab.click("Web")
  expect tab.is_visible("Never breaks even.")
}

test "the largest savings are ranked without overflow" {
  most = 1_000_000_000_000
  hungry = Machine { capacity: most, idle_watts: 100_000, full_watts: 100_000 }
  free = Machine { capacity: 1000, idle_watts: 0, full_watts: 0 }
  var extreme = sample_plan()
  coal = Supply { year: 2030, mix: Mix { coal: 100 } }
  extreme.put_site("valley", Site { ..valley, pue: 3, later: coal })
  extreme.put_group("web", Group { ..web, count: 1_000_000, machine: hungry, peak_work: most })
  for (name, life_years) in [("Nineteen", 19), ("Twenty", 20)] {
    extreme.put_model(name, Model { name, machine: free, manufacturing_kg: 20_000, life_years })
  }

  // 300 GW for 6,940 days at 820 g is 40,973,760,000 t, and each model takes 25 billion to build.
  extreme.put_model("swift", Model { ..swift, manufacturing_kg: 1_000_000 })
  tab = open_with(extreme)
  tab.click("Web")
  expect tab.texts(css(".models .figure"))
    == ["Figure over 19 years: −15,973,760,000.0 t", "Figure over 19 years: −17,223,760,000.0 t"]
}

test "any figures that the forms accept can be drawn" (
  site: Site,
  model: Model,
  headroom: Headroom,
) {
  var generated = sample_plan()
  generated.put_site("valley", site)
  if is_same_name(model.name, "Furnace") {
    generated.put_model("furnace", Model { ..furnace, name: "Oven" })
  }

  generated.put_model("swift", model)
  generated.set_headroom(headroom)
  tab = open_with(generated)
  tab.click(css("#order tbody tr:first-child .link"))
  expect tab.count(css("dialog .verdict")) == 4 and tab.count(css("dialog polyline")) == 1
}

test "random use never breaks the page" {
  set_time_limit(3m)
  open_sample().run_random_steps(150)
}
