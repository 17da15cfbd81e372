// What the lowest-carbon button picks, and what it says.
import clock { FakeClock }
import test_tabs { BrowserTab, css, open_tab, wait }
import ./helpers/opening { january_8_ms, open_sample, open_with }
import ./helpers/reading { costs, count_notes, counts, line_figures, net, stamp }
import ./helpers/steps { pick_within_budget, set_budget, set_count, set_price }
import ./rules/machines { Group, Machine, Model }
import ./rules/samples {
  gas_site, large_fleet, long_lived, rack, rack_plan, sample_plan, short_lived,
}

with test_tabs
with Clock = FakeClock { ms: january_8_ms }

// A test that presses this itself goes on while the search is still running.
const button = "Pick the lowest-carbon order within budget"

fn pick_for(tab: BrowserTab, budget: Str) {
  set_budget(tab, budget)
  pick_within_budget(tab)
}

fn order(tab: BrowserTab) -> List<Text> {
  tab.texts(css("#order td .link")).map(name => "{name}: {tab.value("Model for {name}")}")
}

test "the lowest-carbon order drops what doesn't pay back, adds what does, and keeps the dates" {
  tab = open_sample()
  tab.type("Model for Web", "Furnace")
  tab.click("Pick the lowest-carbon order")
  expect tab.texts(css(".kept strong")) == ["Cache"]
  expect tab.texts(css("#order .verdict strong"))[0] == "Dec 17, 2027"
  tab.click("Pick the lowest-carbon order")
  expect tab.is_visible("This is already the lowest-carbon order.")
  tab.click("Undo")
  expect tab.texts(css(".kept strong")) == ["Batch"]
}

test "an exact tie is offered and ordered as a line that pays back" {
  // One machine saves Cache 15,625 W, which at 24 g is exactly 3,294 kg in 366 days.
  machine = Machine { capacity: 10_000, idle_watts: 4375, full_watts: 4375 }
  var tied = sample_plan()
  tied.put_model("tie", Model { name: "Tie", machine, manufacturing_kg: 3294, life_years: 1 })
  tied.keep("cache")
  tab = open_with(tied)
  expect tab.texts(css(".kept p"))[0] == "Tie would save 0.0 t."
  tab.click("Pick the lowest-carbon order")
  expect tab.texts(css("#order .verdict strong"))[1] == "Jun 30, 2028"
  expect tab.texts(css("#order .verdict small"))[1] == "in month 12 of 12"
}

test "a model isn't picked, advised or ordered just for being counted longer" {
  tab = open_with(rack_plan(gas_site, [long_lived, short_lived]))
  expect tab.texts(css("#order td .amount")) == ["−3,509.8 t"]
  expect tab.texts(css("#order .verdict strong")) == ["May 30, 2028"]
  tab.click("Pick the lowest-carbon order")
  expect tab.value("Model for Rack") == "Short"
  tab.click("Keep Rack")
  expect tab.texts(css(".kept p")) == ["Short would save 2,722.8 t."]
  tab.click("Replace Rack")
  expect tab.value("Model for Rack") == "Short"
}

test "a group that the button takes off remembers its date too" {
  tab = open_sample()
  tab.click("Pick the lowest-carbon order")
  expect tab.texts(css(".kept .titled")) == ["Cache 100 in Fjord Switch date Jul 1, 2027"]
}

test "the button picks the best order that fits, and one Undo reverses it" {
  tab = open_tab("/")
  before = order(tab)
  pick_for(tab, "6000000")
  expect order(tab) == ["News feed 2018: heron", "Search index 2019: heron"]
  expect costs(tab) == ["Cost 5,799,700", "Budget 6,000,000", "Left 200,300"]
  expect net(tab) == "−6,679.3 t" and stamp(tab) == "Breaks even Dec 8, 2027"
  tab.click("Undo")
  expect order(tab) == before and tab.value("Budget") == "6000000"
  expect tab.count(css(".kept .switch")) == 0
}

test "a budget of 0 keeps every group" {
  tab = open_tab("/")
  pick_for(tab, "0")
  expect order(tab).is_empty() and costs(tab) == ["Cost 0", "Budget 0", "Left 0"]
}

test "a second press changes nothing, and trying another budget loses no date" {
  tab = open_tab("/")
  pick_for(tab, "9000000")
  saved = tab.stored(:unsent, "plan")
  expect order(tab) == ["News feed 2018: condor", "Search index 2019: condor"]
  expect costs(tab)[0] == "Cost 6,525,400" and net(tab) == "−8,034.6 t"
  pick_within_budget(tab)
  expect tab.is_visible("This is already the order that's picked for this budget.")
  expect tab.stored(:unsent, "plan") == saved
  tab.reload()
  expect tab.texts(css(".kept .switch"))[1] == "Switch date Jul 1, 2027"
  expect tab.texts(css(".kept p"))[1] == "Condor 2S would save 1,357.7 t for 6,320,000."
  set_budget(tab, "")
  tab.click("Pick the lowest-carbon order")
  expect costs(tab)[0] == "Cost 17,395,800" and net(tab) == "−12,137.8 t"
  expect order(tab)[2] == "Photo cache 2020: condor"
  expect tab.texts(css("#order td .switch"))[2] == "Switch date Jul 1, 2027"
}

test "an unpriced model is named and stops the pick, unless there's no budget" {
  tab = open_tab("/")
  set_price(tab, "Heron 1S", "")
  set_budget(tab, each("4000000", "5000000"))
  saved = tab.stored(:unsent, "plan")
  pick_within_budget(tab)
  expect tab.is_visible("Give a price to Heron 1S first. The order hasn't changed.")
  expect tab.stored(:unsent, "plan") == saved
  set_budget(tab, "")
  tab.click("Pick the lowest-carbon order")
  expect net(tab) == "−12,137.8 t"
}

test "an edit during the search, in this tab or another, is kept and the pick is dropped" {
  (tab, other) = (open_tab("/"), open_tab("/"))
  set_budget(tab, "6000000")
  tab.click(button)
  expect tab.is_visible("Picking…")
  editor = if each(false, true) { tab } else { other }
  editor.click("Keep Messaging 2018")
  wait(1s)
  expect tab.is_visible("The plan changed while its order was being picked. Pick it again.")
  expect order(tab).size == 3 and not tab.is_visible("Picking…")
}

test "a press for a new budget takes the place of a search that's still running" {
  tab = open_tab("/")
  set_budget(tab, "6000000")
  tab.click(button)
  pick_for(tab, "742400")
  expect order(tab) == ["Search index 2019: wren"] and net(tab) == "−1,011.0 t"
}

test "a press with the budget emptied takes the place of a search that's still running" {
  tab = open_tab("/")
  tab.type("Budget", "6,000,000")
  tab.click("Pick the lowest-carbon order")
  expect tab.is_visible("Picking…")
  tab.type("Budget", "")
  tab.click(button)
  for pause in [0s, 1s] {
    wait(pause)
    expect costs(tab) == ["Cost 17,395,800", "Budget none"]
    expect net(tab) == "−12,137.8 t" and stamp(tab) == "Breaks even Aug 22, 2028"
    expect not tab.screen().contains("The plan changed") and not tab.is_visible("Picking…")
  }
}

test "a hundred groups are picked for" {
  set_time_limit(2m)
  tab = open_with(large_fleet(100))
  pick_for(tab, "60000000")
  expect costs(tab)[0] == "Cost 59,964,800" and net(tab) == "−103,822.0 t"
}

test "a plan that's too large to settle says so, and is left as it was" {
  set_time_limit(3m)

  // All these groups save the same for their money, so no subtotal ever beats another.
  var hard = rack_plan(gas_site, [Model { ..short_lived, price: 1 }])
  for n in 1..=40 {
    count = 2 * (50_000 + n * n * n * 7919 % 450_000)
    hard.put_group("{n}", Group { ..rack, count, peak_work: 80 * count, average_work: 50 * count })
  }

  tab = open_with(hard)
  set_budget(tab, "5000000")
  saved = tab.stored(:unsent, "plan")
  pick_within_budget(tab)
  expect tab.is_visible(
    "This plan is too large to settle exactly within this budget. The order hasn't changed."
  )
  expect tab.stored(:unsent, "plan") == saved
}

test "the button clears all her counts and picks as it did, and one Undo brings them back" {
  (budget, bought, cost, balance) = each(
    ("", "300 ×", "Cost 17,395,800", "−12,137.8 t"),
    ("17395800", "300 ×", "Cost 17,395,800", "−12,137.8 t"),
    ("6000000", "715 ×", "Cost 5,799,700", "−6,679.3 t"),
  )
  tab = open_tab("/")
  set_count(tab, "Video encoding 2021", "720")
  set_count(tab, "News feed 2018", "320")
  expect line_figures(tab, 1).contains("| −4,942.8 t |")
    and line_figures(tab, 1).contains("| 5,056,000 |")
  set_budget(tab, budget)
  tab.click(css(".pick"))
  wait(1s)
  expect counts(tab)[0] == bought and count_notes(tab).is_empty()
  expect costs(tab)[0] == cost and net(tab) == balance
  tab.click("Undo")
  expect counts(tab)[..2] == ["320 ×", "720 ×"] and count_notes(tab).size == 2
}

test "a button that can't pick leaves her count, as it does all else" {
  tab = open_tab("/")
  set_count(tab, "Video encoding 2021", "720")
  set_price(tab, "Wren refurbished", "")
  set_budget(tab, "6000000")
  tab.click(css(".pick"))
  wait(1s)
  expect tab.is_visible("Give a price to Wren refurbished first. The order hasn't changed.")
  expect counts(tab)[1] == "720 ×"
}
