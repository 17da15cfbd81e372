import test_tabs { css, open_tab }
import ../helpers/opening { open_sample, open_with }
import ../helpers/reading { counts, net, stamp }
import ../helpers/steps { download_csv }
import ../rules/machines { Group, Model }
import ../rules/samples {
  fjord, from_july, level_model, level_site, rack_plan, sample_plan, swift, web,
}
import ../rules/sites { Mix, Site }

with test_tabs

test "each site totals just its own lines" {
  tab = open_sample()
  expect tab.texts(css(".site h3")) == ["Valley", "Fjord"]
  expect tab.texts(css(".site small"))[0] == "820.00 g/kWh in 2027 → 490.00 in 2030"
  expect tab.attribute(css(".site:first-child .mix"), "aria-label") == "Coal 100%"
  expect tab.texts(css(".site .outcome")) == ["Breaks even Dec 17, 2027", "Doesn't break even"]
  expect tab.texts(css(".site dd"))
    == ["+50.0 t", "−258.6 t", "−208.6 t", "+50.0 t", "−7.6 t", "+42.4 t"]
  fjord_path = tab.attribute(css(".site:last-child polyline"), "points")
  tab.click("Keep Web")
  expect tab.attribute(css(".chart polyline"), "points") == fjord_path
  expect tab.texts(css(".site .outcome")) == ["Nothing is replaced here.", "Doesn't break even"]
}

test "two sites with one name keep their own totals" {
  var namesakes = sample_plan()
  namesakes.put_site("fjord", Site { ..fjord, name: "Valley" })
  expect open_with(namesakes).texts(css(".site .amount")) == ["−208.6 t", "+42.4 t"]
}

test "a site with two lines breaks even when both together do" {
  // The twins take 80 t to build and save 12.5 kW. That repays 45,264 kg in 2027, and then 213 kg a
  // day, so the rest takes 163.1 days.
  var together = sample_plan()
  together.put_group("cache", Group { ..web, name: "Cache" })
  together.replace("cache", from_july("furnace"))
  expect open_with(together).texts(css(".site .outcome"))
    == ["Breaks even Jun 12, 2028", "Nothing is replaced here."]
}

test "each year uses its own days and each site's intensity in it" {
  // The years have 184, 366, 365 and 181 days. Valley goes from 25 kW to 10, and Fjord from 20
  // to 8.
  expect open_sample().texts(css(".years tbody tr:has(strong)")) == [
    "2027 92.6 t 37.1 t 100.0 t +44.4 t +44.4 t",
    "2028 160.1 t 64.1 t – −96.1 t −51.7 t",
    "2029 135.6 t 54.2 t – −81.4 t −133.0 t",
    "2030 55.3 t 22.1 t – −33.2 t −166.2 t",
  ]
}

test "a line that falls short by a fraction of a g/kWh gets no date, and isn't picked" {
  // 100 kW for 1,827 days is 4,384,800 kWh. At 11.5 g that repays 50.4 t of 52.
  site = level_site(Mix { wind: 50, nuclear: 50 })
  tab = open_with(rack_plan(site, [level_model("Near", 400, 104, 5)]))
  expect tab.texts(css("#order .verdict strong")) == ["Not within its life"]
  expect tab.texts(css("#order .verdict small")) == ["96% repaid after 5 years"]
  expect tab.texts(css("#order td .amount")) == ["+1.6 t"]
  expect tab.texts(css(".site small")) == ["11.50 g/kWh in 2027 → 11.50 in 2030"]
  expect download_csv(tab)[0][10..] == ["1.6", "Not within its life", "", ""]
  tab.click("Rack")
  expect tab.has_text(css(".conclusion"), "needs this site to average 11.86 g/kWh or more.")
  for button in ["Close", "Pick the lowest-carbon order"] { tab.click(button) }
  expect tab.texts(css(".kept p")) == ["Best kept. Even Near would add 1.6 t."]
}

test "the example is billed at its sites' intensities to the hundredth" {
  tab = open_tab("/")
  expect tab.texts(css(".site:last-child small")) == ["24.74 g/kWh in 2027 → 20.86 in 2035"]
  expect tab.texts(css("#order td .amount"))
    == ["−5,115.3 t", "−2,127.6 t", "−1,135.6 t", "+621.9 t"]
  expect counts(tab) == ["300 ×", "685 ×", "953 ×", "715 ×"]
  expect tab.texts(css("#order .verdict strong"))
    == ["Mar 18, 2028", "Aug 31, 2028", "Nov 4, 2029", "Not within its life"]
  expect net(tab) == "−7,756.6 t"
  expect stamp(tab) == "Breaks even Jan 28, 2029"
}

test "a mix's bar is split by its shares" {
  widths = open_tab("/").bounding_boxes(css(".site:first-child .mix span")).map(box => box.width)
  expect widths.map(width => (100.0 * width / widths.sum()).round()) == [44.0, 5.0, 3.0, 17.0, 31.0]
}

test "the printout has every verdict, and no toolbar" {
  tab = open_sample()
  expect tab.is_visible("Undo")
  tab.set_printing(true)
  expect not tab.is_visible("Undo")
  expect stamp(tab) == "Breaks even Jun 18, 2028"
  expect tab.texts(css(".purchase > *")) == ["25 ×", "Swift", "25 ×", "Swift"]
  expect tab.is_visible("Dec 17, 2027") and tab.is_visible("Not within its life")
}

test "the printed order names its model as text, since a select cuts a long name short" {
  name = "Dell PowerEdge R7625 2x EPYC 9654 768GB"
  var long = sample_plan()
  long.put_model("swift", Model { ..swift, name })
  tab = open_with(long)
  tab.set_printing(true)
  expect not tab.is_visible(css("select"))
  expect tab.texts(css(".purchase > *")) == ["25 ×", name, "25 ×", name]
}

test "the longest names fit on paper, on each screen and on a line's sheet" {
  set_time_limit(2m)
  (group, model, site) = ("G".repeat(60), "M".repeat(60), "W".repeat(60))
  var long = sample_plan()
  long.put_group("cache", Group { ..web, name: group, site_id: "fjord" })
  long.put_model("swift", Model { ..swift, name: model })
  long.put_site("fjord", Site { ..fjord, name: site })
  tab = open_with(long)

  // This is about the width between a sheet's margins.
  tab.resize(720, 1000)
  for (button, part, name) in [
    ("Fleet", "table", group),
    ("Models", "table", model),
    ("Sites", "table", site),
    ("Statement", "#order table", model),
    (group, ".comparisons", model),
  ] {
    tab.click(button)
    tab.set_printing(true)
    box = tab.bounding_box(css(part))
    expect box.x + box.width <= 720.0 and not tab.overflows_horizontally(css(part))
    expect tab.has_text(css(part), name) and not tab.is_visible(css("select"))
    tab.set_printing(false)
  }
}
