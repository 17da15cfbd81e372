import json
import test_tabs { css, open_tab }
import ./helpers/opening { open_with }
import ./helpers/reading { stamp }
import ./helpers/steps { fill }
import ./rules/plan { Plan }
import ./rules/samples { sample_plan }

with test_tabs

test "on a phone, a tablet or a laptop, no break-even date is cut off" {
  width = each(360, 768, 1100)
  tab = open_tab("/")
  tab.resize(width, 800)
  expect not tab.overflows_horizontally(css("html"))
  panel = tab.bounding_box(css("#order"))
  boxes = tab.bounding_boxes(css("#order td :is(.verdict, select)"))
  expect boxes.size == 8 and boxes.all(box => box.x + box.width < panel.x + panel.width)
}

test "a first visit says that its figures are made up" {
  expect open_tab("/").has_text(css(".hint"), "This fleet is an example")
}

test "a saved plan that's damaged isn't silently swapped for the example" {
  tab = open_tab("/")
  tab.store(each(:unsent, :local), "plan", "[1, 2")
  tab.reload()
  expect tab.is_visible("Your saved plan couldn't be read, so this is the example.")
}

test "a saved plan that can't be read can be downloaded just as it is" {
  damaged = each(
    `{"sites":{"s":{"name":"Luleå"`,
    json.encode(sample_plan()).replace(`"coal":100`, `"coal":99`),
  )
  tab = open_tab("/")
  tab.store(:local, "plan", json.encode(Plan()))
  tab.store(each(:unsent, :local), "plan", damaged)
  tab.reload()
  tab.click("Download it")
  expect tab.downloads().map(file => file.text()) == [damaged]
}

test "the hints lead from an empty plan to a first break-even date" {
  tab = open_with(Plan())
  tab.click("Go to Sites")
  tab.click("Add a site")
  fill(tab, [("Name", "Town"), ("Overhead (PUE)", "1"), ("Year now", "2027"), ("Gas now", "100")])
  fill(tab, [("Year later", "2030"), ("Gas later", "100")])
  for button in ["Save", "Statement", "Go to Fleet", "Add a group"] { tab.click(button) }
  fill(tab, [("Name", "Mail"), ("Located at", "Town"), ("Number of machines", "10")])
  fill(tab, [("Work at full load", "10"), ("Watts at idle", "200"), ("Watts at full load", "200")])
  fill(tab, [("Work at peak", "80"), ("Work on average", "50")])
  for button in ["Save", "Statement", "Go to Models", "Add a model"] { tab.click(button) }
  fill(tab, [("Name", "Lark"), ("kg CO₂e to build one", "588"), ("Life in years", "4")])
  fill(tab, [("Work at full load", "50"), ("Watts at idle", "500"), ("Watts at full load", "500")])
  for button in ["Save", "Statement", "Replace Mail"] { tab.click(button) }

  // Two machines save 1 kW, or 11.76 kg a day, so they take exactly 100 days from April 1.
  expect stamp(tab) == "Breaks even Jul 9, 2027"
  expect tab.count(css(".hint")) == 0
}
