// Saving the plan, and Undo.
import clock { FakeClock }
import json
import test_tabs { BrowserTab, css, open_blank_tab, open_tab, wait }
import ./helpers/opening { january_8_ms, open_sample, open_with }
import ./helpers/reading { costs, counts, net, stamp }
import ./rules/samples { sample_plan }

with test_tabs

// README.md's example has these steps and figures, so they mustn't depend on the day.
test "Undo brings a line back, and another change then ends Redo"
    with Clock = FakeClock { ms: january_8_ms } {
  tab = open_blank_tab()
  wait(24h * each(0, 3650))
  tab.visit("/")
  expect net(tab) == "−7,756.6 t"
  tab.click("Keep Messaging 2018")
  expect net(tab) == "−8,378.5 t" and stamp(tab) == "Breaks even Sep 13, 2028"
  expect costs(tab)[0] == "Cost 14,404,200"
  tab.click("Undo")
  expect net(tab) == "−7,756.6 t" and tab.is_enabled("Redo")
  tab.click("Keep Photo cache 2020")
  expect net(tab) == "−6,621.0 t" and stamp(tab) == "Breaks even Nov 11, 2028"
  expect costs(tab)[0] == "Cost 13,000,000" and tab.is_disabled("Redo")
}

test "Undo goes back 100 steps, and a reload forgets them" {
  set_time_limit(2m)
  tab = open_with(Plan())
  for headroom in 0..=100 {
    tab.type("Headroom", "{headroom}")
    tab.press("tab")
  }

  for _ in 0..100 { tab.click("Undo") }
  expect tab.value("Headroom") == "0" and tab.is_disabled("Undo")
  tab.click("Redo")
  tab.reload()
  expect tab.value("Headroom") == "1" and tab.is_disabled("Undo") and tab.is_disabled("Redo")
}

// A killed browser takes back recent writes to :local, and keeps those to :unsent.
fn kill(tab: BrowserTab) {
  for key in tab.stored_keys(:local) { tab.store(:local, key, none, is_heard: false) }
  tab.reload()
}

test "a line that was just taken off stays off when the browser is killed" {
  tab = open_tab("/")
  tab.click("Keep Messaging 2018")
  kill(tab)
  expect tab.is_visible("Replace Messaging 2018")
}

// This is written out, so that it can't change along with the code.
const earlier_plan = `{"sites":{"s":{"name":"Valley","pue":1.25,`
  + `"now":{"year":2027,"mix":{"coal":100}},"later":{"year":2030,"mix":{"gas":100}}}},`
  + `"models":{"m":{"name":"Swift","machine":{"capacity":400,"idle_watts":120,"full_watts":520},`
  + `"manufacturing_kg":2000,"life_years":3}},`
  + `"groups":{"g":{"name":"Web","site_id":"s","count":100,`
  + `"machine":{"capacity":100,"idle_watts":100,"full_watts":300},`
  + `"peak_work":8000,"average_work":5000,"sunk_kg":900}},`
  + `"order":{"g":{"model_id":"m","start":"2027-07-01"}},"headroom":25}`

test "a plan that an earlier version saved is carried on" {
  tab = open_blank_tab()
  tab.store(:local, "plan", earlier_plan)
  tab.visit("/")
  expect stamp(tab) == "Breaks even Dec 17, 2027"
  tab.click("Keep Web")
  tab.reload()
  expect tab.texts(css(".kept strong")) == ["Web"]
}

test "a saved plan that's damaged isn't silently swapped for the example" {
  tab = open_tab("/")
  tab.store(each(:unsent, :local), "plan", "[1, 2")
  tab.reload()
  expect tab.is_visible("Your saved plan couldn't be read, so this is the example.")
}

test "a saved plan that can't be read can be downloaded just as it is" {
  damaged = each(
    `{"sites":{"s":{"name":"Luleå"`,
    json.encode(sample_plan()).replace(`"coal":100`, `"coal":99`),
  )
  tab = open_tab("/")
  tab.store(:local, "plan", json.encode(Plan()))
  tab.store(each(:unsent, :local), "plan", damaged)
  tab.reload()
  tab.click("Download it")
  expect tab.downloads().map(file => file.text()) == [damaged]
}

test "the browser asks before leaving, for as long as a change couldn't be saved" {
  set_time_limit(2m)
  tab = open_sample()
  tab.click("Keep Web")
  tab.set_storage_full(true)
  tab.click(each("Replace Batch", "Undo"))
  has_room_again = each(false, true)
  if has_room_again {
    tab.set_storage_full(false)
    tab.click("Keep Cache")
  }

  shown = tab.texts(css(".kept strong"))
  tab.reload()
  expect (tab.texts(css(".kept strong")) == shown) == has_room_again
  expect tab.browser_messages().has("Leave site?") == not has_room_again
}

test "Undo can't erase what another tab has done" {
  first = open_sample()
  second = open_tab("/")
  first.click("Keep Cache")
  expect first.is_enabled("Undo")
  second.type("Model for Web", "Furnace")
  expect counts(first) == ["10 ×"] and first.is_disabled("Undo")
}
