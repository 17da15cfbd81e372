import test_tabs { css, open_tab }
import ../helpers/opening { open_unpriced_example, open_with }
import ../helpers/reading { stamp }
import ../helpers/steps { fill }
import ../rules/machines { Group, Model }
import ../rules/plan { Plan }
import ../rules/samples { swift, valley, web }

with test_tabs

test "a first visit says that its figures are made up" {
  expect open_tab("/").has_text(css(".hint"), "This fleet is an example")
}

test "the hints lead from an empty plan to a first break-even date" {
  tab = open_with(Plan())
  tab.click("Go to Sites")
  tab.click("Add a site")
  fill(tab, [("Name", "Town"), ("Overhead (PUE)", "1"), ("Year now", "2027"), ("Gas now", "100")])
  fill(tab, [("Year later", "2030"), ("Gas later", "100")])
  for button in ["Save", "Statement", "Go to Fleet", "Add a group"] { tab.click(button) }
  fill(tab, [("Name", "Mail"), ("Located at", "Town"), ("Number of machines", "10")])
  fill(tab, [("Work at full load", "10"), ("Watts at idle", "200"), ("Watts at full load", "200")])
  fill(tab, [("Work at peak", "80"), ("Work on average", "50")])
  for button in ["Save", "Statement", "Go to Models", "Add a model"] { tab.click(button) }
  fill(tab, [("Name", "Lark"), ("kg CO₂e to build one", "588"), ("Life in years", "4")])
  fill(tab, [("Work at full load", "50"), ("Watts at idle", "500"), ("Watts at full load", "500")])
  for button in ["Save", "Statement", "Replace Mail"] { tab.click(button) }

  // Two machines save 1 kW, or 11.76 kg a day, so they take exactly 100 days from April 1.
  expect stamp(tab) == "Breaks even Jul 9, 2027"
  expect tab.count(css(".hint")) == 0
}

test "a bill that's still made up still says so after a change to the fleet" {
  tab = open_tab("/")
  for button in ["Fleet", "Delete Ad ranking 2025", "Statement"] { tab.click(button) }
  expect tab.count(css(".hint"), showing: "made-up figures") == 1
}

test "any one site, model or group that's left from the example is named, and none of her own is" {
  set_time_limit(2m)
  example = example_plan()
  records = example.sites.map((id, site) => (id, site.name))
    + example.models.map((id, model) => (id, model.name))
    + example.groups.map((id, group) => (id, group.name))
  (left_id, name) = records[each(0..records.size)]
  var hers = example_plan()
  for id, _ in example.sites {
    if id != left_id { hers.put_site(id, valley) }
  }

  for id, _ in example.models {
    if id != left_id { hers.put_model(id, Model { ..swift, name: "Her {id}" }) }
  }

  for id, group in example.groups {
    if id != left_id { hers.put_group(id, Group { ..web, site_id: group.site_id }) }
  }

  expect open_with(hers).texts(css(".hint"))
    == ["Still from the example, with made-up figures: {name}."]
}

test "the example's models are named with its prices, with none, or with her own" {
  tab = if each(false, true) { open_tab("/") } else { open_unpriced_example() }
  for button in ["Fleet", "Delete Ad ranking 2025", "Models", "Edit Wren refurbished"] {
    tab.click(button)
  }

  tab.type("Price of one", "999")
  for button in ["Save", "Statement"] { tab.click(button) }
  expect tab.has_text(css(".hint"), "Heron 1S, Condor 2S, Wren refurbished")
}

test "the method says how a model is recommended" {
  expect open_tab("/").has_text(css(".method"), "are compared over the shortest of those lives")
}

test "the method says how an order is picked within a budget" {
  expect open_tab("/").has_text(css(".method"), "the one with the lowest exact net is picked")
}

test "the method says how her own count is used" {
  expect open_tab("/").has_text(css(".method"), "all of them are built, paid for and switched on")
}
