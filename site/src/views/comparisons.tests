import test_tabs { BrowserTab, css }
import ../helpers/opening { open_sample, open_with }
import ../helpers/steps { set_price }
import ../rules/example { example_plan }
import ../rules/machines { Model }
import ../rules/plan { Purchase }
import ../rules/samples { gas_site, level_model, long_lived, rack_plan, short_lived }

with test_tabs

test "a line's swap is priced with each site's own mix and overhead" {
  tab = open_sample()
  tab.click("Cache")
  expect tab.texts(css(".elsewhere b")) == ["Valley", "Fjord (here)"]
  expect tab.texts(css(".elsewhere .amount")) == ["−208.6 t", "+42.4 t"]
  expect tab.texts(css(".elsewhere strong")) == ["Dec 17, 2027", "Not within its life"]

  // Valley's debt lasts for 170 of 1,096 days, and Fjord's for them all.
  bars = tab.bounding_boxes(css(".elsewhere .life span"))
  expect (100.0 * bars[0].width / bars[1].width).round() == 15.0
}

test "every model is priced for the line, and pressing one orders it" {
  tab = open_sample()
  tab.click("Web")
  expect tab.texts(css(".models b")) == ["10 × Furnace", "25 × Swift"]
  expect tab.texts(css(".models .amount")) == ["+61.2 t", "−208.6 t"]
  tab.click(css(".models [aria-pressed=false]"))
  expect tab.texts(css(".models [aria-pressed=true] b")) == ["10 × Furnace"]
  expect tab.texts(css(".elsewhere strong")) == ["Never", "Never"]
  expect tab.value("Switch date") == "2027-07-01"
}

fn figures(tab: BrowserTab) -> List<Text> { tab.texts(css(".models .figure")) }
fn recommended(tab: BrowserTab) -> List<Text> { tab.texts(css(".option:has(.recommended) b")) }

test "the sheet gives figures for one period beside the nets, and a loser doesn't shorten it" {
  var three = rack_plan(gas_site, [long_lived, short_lived])
  has_loser = each(false, true)
  if has_loser { three.put_model("brief", level_model("Brief", 600, 100, 1)) }
  tab = open_with(three)
  tab.click("Rack")
  expect tab.texts(css(".models .amount"))
    == if has_loser {
      ["−3,509.8 t", "−2,722.8 t", "+50.0 t"]
    } else {
      ["−3,509.8 t", "−2,722.8 t"]
    }

  expect figures(tab) == ["Figure over 5 years: −2,508.0 t", "Figure over 5 years: −2,722.8 t"]
  expect recommended(tab) == ["500 × Short"]
  expect tab.texts(css(".models [aria-pressed=true] b")) == ["500 × Long"]
}

test "a longer life wins by spreading its manufacturing, and is still billed for all of it" {
  twin = Model { ..short_lived, name: "Twin", life_years: 7 }
  tab = open_with(rack_plan(example_plan().sites["ireland"], [short_lived, twin]))
  tab.click("Pick the lowest-carbon order")
  expect tab.value("Model for Rack") == "Twin"
  expect tab.texts(css("#order td .amount")) == ["−1,540.9 t"]
  tab.click("Rack")
  expect figures(tab) == ["Figure over 5 years: −1,111.1 t", "Figure over 5 years: −1,254.0 t"]
  expect recommended(tab) == ["500 × Twin"]
}

test "an exact tie goes to the model that was added first, even after an edit and a reload" {
  seven = level_model("Seven", 300, 1400, 7)
  (first, second) = each((seven, short_lived), (short_lived, seven))
  var tied = rack_plan(gas_site, [first, second])
  tied.replace("rack", Purchase { ..tied.order["rack"], model_id: second.name })
  tab = open_with(tied)
  for button in ["Models", "Edit {first.name}"] { tab.click(button) }
  tab.type("Name", "Zed")
  tab.click("Save")
  tab.reload()
  tab.click("Pick the lowest-carbon order")
  expect tab.value("Model for Rack") == first.name
  tab.click("Rack")
  expect figures(tab) == ["Figure over 5 years: −2,722.8 t", "Figure over 5 years: −2,722.8 t"]
  expect recommended(tab) == ["500 × Zed"]
}

test "the recommendation is for the line's own switch date, and there's none if nothing pays back" {
  // In Ireland, Frugal's last 25 kW repays its extra 50 t a year while the grid is above 193 g.
  frugal = level_model("Frugal", 250, 300, 1)
  tab = open_with(rack_plan(example_plan().sites["ireland"], [
    frugal,
    level_model("Light", 300, 200, 1),
  ]))
  tab.click("Rack")
  expect recommended(tab) == ["500 × Frugal"]
  tab.type("Switch date", "2035-01-01")
  tab.click("Set")
  expect recommended(tab) == ["500 × Light"]

  // At 94.12 g, the 175 kW and 150 kW that they save repay 170.3 t of 150, and 145.9 t of 100.
  expect figures(tab) == ["Figure over 1 year: −20.3 t", "Figure over 1 year: −45.9 t"]

  fjord = open_sample()
  fjord.click("Cache")
  expect figures(fjord).is_empty() and recommended(fjord).is_empty()
  expect fjord.has_text(css(".models"), "None pays back, so none is recommended.")
}

test "the sheet gives each model's cost, and its cost per tonne if it saves carbon" {
  tab = open_sample()
  tab.click("Web")
  expect tab.count(css(".cost")) == 0
  tab.click("Close")
  set_price(tab, "Swift", "5000")
  tab.click("Web")
  expect tab.texts(css(".cost")) == ["Unpriced", "Costs 125,000 (599 a tonne)"]
  for button in ["Close", "Cache"] { tab.click(button) }
  expect tab.texts(css(".cost")) == ["Unpriced", "Costs 125,000"]
}
