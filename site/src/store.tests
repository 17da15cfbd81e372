// The page under rough handling, and with plans at the limits of what it takes.
import test_tabs { BrowserTab, css, open_blank_tab, open_tab, wait }
import ./helpers/opening { open_in_hawaii, open_sample, open_with }
import ./helpers/reading { rows, stamp }
import ./rules/machines { Machine, is_same_name }
import ./rules/samples { date, from_july, furnace, sample_plan, swift, valley, web }
import ./rules/sites { Mix, Supply }

with test_tabs

test "a double click doesn't also hit the row that moves into place" {
  tab = open_sample()
  tab.double_click("Keep Web")
  expect tab.texts(css(".kept strong")) == ["Web", "Batch"]
  tab.double_click("Replace Web")
  expect tab.texts(css(".kept strong")) == ["Batch"]
  tab.click("Fleet")
  tab.double_click("Delete Web")
  expect rows(tab).size == 2
}

test "Undo goes back 100 steps, and a reload forgets them" {
  set_time_limit(2m)
  tab = open_with(Plan())
  for headroom in 0..=100 {
    tab.type("Headroom", "{headroom}")
    tab.press("tab")
  }

  for _ in 0..100 { tab.click("Undo") }
  expect tab.value("Headroom") == "0" and tab.is_disabled("Undo")
  tab.click("Redo")
  tab.reload()
  expect tab.value("Headroom") == "1" and tab.is_disabled("Undo") and tab.is_disabled("Redo")
}

// A killed browser takes back recent writes to :local, and keeps those to :unsent.
fn kill(tab: BrowserTab) {
  for key in tab.stored_keys(:local) { tab.store(:local, key, none, is_heard: false) }
  tab.reload()
}

test "a line that was just taken off stays off when the browser is killed" {
  tab = open_tab("/")
  tab.click("Keep Messaging 2018")
  kill(tab)
  expect tab.is_visible("Replace Messaging 2018")
}

// This is written out, so that it can't change along with the code.
const earlier_plan = `{"sites":{"s":{"name":"Valley","pue":1.25,`
  + `"now":{"year":2027,"mix":{"coal":100}},"later":{"year":2030,"mix":{"gas":100}}}},`
  + `"models":{"m":{"name":"Swift","machine":{"capacity":400,"idle_watts":120,"full_watts":520},`
  + `"manufacturing_kg":2000,"life_years":3}},`
  + `"groups":{"g":{"name":"Web","site_id":"s","count":100,`
  + `"machine":{"capacity":100,"idle_watts":100,"full_watts":300},`
  + `"peak_work":8000,"average_work":5000,"sunk_kg":900}},`
  + `"order":{"g":{"model_id":"m","start":"2027-07-01"}},"headroom":25}`

test "a plan that an earlier version saved is carried on" {
  tab = open_blank_tab()
  tab.store(:local, "plan", earlier_plan)
  tab.visit("/")
  expect stamp(tab) == "Breaks even Dec 17, 2027"
  tab.click("Keep Web")
  tab.reload()
  expect tab.texts(css(".kept strong")) == ["Web"]
}

test "the browser asks before leaving, for as long as a change couldn't be saved" {
  set_time_limit(2m)
  tab = open_sample()
  tab.click("Keep Web")
  tab.set_storage_full(true)
  tab.click(each("Replace Batch", "Undo"))
  has_room_again = each(false, true)
  if has_room_again {
    tab.set_storage_full(false)
    tab.click("Keep Cache")
  }

  shown = tab.texts(css(".kept strong"))
  tab.reload()
  expect (tab.texts(css(".kept strong")) == shown) == has_room_again
  expect tab.browser_messages().has("Leave site?") == not has_room_again
}

fn new_switch_date(tab: BrowserTab) -> Text {
  tab.click("Replace Ad ranking 2025")
  tab.click("Ad ranking 2025")
  tab.value("Switch date")
}

test "next month is by the planner's own calendar" {
  expect new_switch_date(open_in_hawaii()) == "2027-03-01"
}

test "next month moves on in a page that's left open" {
  tab = open_in_hawaii()
  wait(61m)
  expect new_switch_date(tab) == "2027-04-01"
}

test "every line of a long order is listed" {
  var large = sample_plan()
  for i in 0..118 {
    large.put_group("rack {i}", Group { ..web, name: "Rack {i}" })
    large.replace("rack {i}", from_july("swift"))
  }

  expect open_with(large).count(css("#order .verdict")) == 120
}

test "the largest figures, a century apart, don't overflow" {
  most = 1_000_000_000_000
  giant = Machine { capacity: most, idle_watts: 0, full_watts: 0 }
  feeble = Machine { capacity: 1, idle_watts: 100_000, full_watts: 100_000 }
  var extreme = sample_plan()
  extreme.set_headroom(100)
  extreme.put_model("feeble", Model {
    name: "Feeble",
    machine: feeble,
    manufacturing_kg: 1_000_000,
    life_years: 20,
  })

  extreme.put_group("web", Group {
    ..web,
    count: 1_000_000,
    machine: giant,
    peak_work: most,
    average_work: most,
  })

  extreme.replace("web", Purchase { model_id: "feeble", start: date("2100-12-31") })
  extreme.replace("cache", Purchase { model_id: "swift", start: date("2000-01-01") })

  tab = open_with(extreme)
  expect tab.texts(css(".receipt dd"))[1..3] == ["2,000,000,000,040", "+2,000,000,000,000,080.0 t"]
  expect tab.count(css(".years .amount")) == 121
  tab.click("Web")
  expect tab.is_visible("Never breaks even.")
}

test "the largest savings are ranked without overflow" {
  most = 1_000_000_000_000
  hungry = Machine { capacity: most, idle_watts: 100_000, full_watts: 100_000 }
  free = Machine { capacity: 1000, idle_watts: 0, full_watts: 0 }
  var extreme = sample_plan()
  coal = Supply { year: 2030, mix: Mix { coal: 100 } }
  extreme.put_site("valley", Site { ..valley, pue: 3, later: coal })
  extreme.put_group("web", Group { ..web, count: 1_000_000, machine: hungry, peak_work: most })
  for (name, life_years) in [("Nineteen", 19), ("Twenty", 20)] {
    extreme.put_model(name, Model { name, machine: free, manufacturing_kg: 20_000, life_years })
  }

  // 300 GW for 6,940 days at 820 g is 40,973,760,000 t, and each model takes 25 billion to build.
  extreme.put_model("swift", Model { ..swift, manufacturing_kg: 1_000_000 })
  tab = open_with(extreme)
  tab.click("Web")
  expect tab.texts(css(".models .figure"))
    == ["Figure over 19 years: −15,973,760,000.0 t", "Figure over 19 years: −17,223,760,000.0 t"]
}

test "any figures that the forms accept can be drawn" (
  site: Site,
  model: Model,
  headroom: Headroom,
) {
  var generated = sample_plan()
  generated.put_site("valley", site)
  if is_same_name(model.name, "Furnace") {
    generated.put_model("furnace", Model { ..furnace, name: "Oven" })
  }

  generated.put_model("swift", model)
  generated.set_headroom(headroom)
  tab = open_with(generated)
  tab.click(css("#order tbody tr:first-child .link"))
  expect tab.count(css("dialog .verdict")) == 4 and tab.count(css("dialog polyline")) == 1
}

test "random use never breaks the page" {
  set_time_limit(3m)
  open_sample().run_random_steps(150)
}
