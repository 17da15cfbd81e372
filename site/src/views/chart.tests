import test_tabs { BrowserTab, css }
import ../helpers/opening { open_with }
import ../rules/samples { sample_plan }

with test_tabs

fn open_web_alone() -> BrowserTab {
  var only_web = sample_plan()
  only_web.keep("cache")
  open_with(only_web)
}

test "the chart draws the balance at the switch, each year's end and the end of life" {
  // The chart is 1,461 days wide, and runs from +50 t to −250 t. Days 181, 182, 365, 731, 1,096 and
  // 1,277 end at 0, 49.70, −4.32, −97.87, −176.71 and −208.63 t, and it crosses zero at day 350.4.
  tab = open_web_alone()
  expect tab.texts(css(".levels span"))
    == ["+50 t", "0 t", "−50 t", "−100 t", "−150 t", "−200 t", "−250 t"]
  expect tab.texts(css(".year")) == ["2027", "2028", "2029", "2030"]
  expect tab.attribute(css(".chart polyline"), "points")
    == "12.39,16.67 12.46,0.10 23.98,16.67 24.98,18.11 50.03,49.29 75.02,75.57 87.41,86.21"
  expect tab.attribute(css(".chart polygon.owed"), "points")
    == "12.39,16.67 12.46,0.10 23.98,16.67 24.98,16.67 50.03,16.67 75.02,16.67 87.41,16.67 87.41,16.67"
  expect tab.attribute(css(".chart polygon.saved"), "points")
    == "12.39,16.67 12.46,16.67 23.98,16.67 24.98,18.11 50.03,49.29 75.02,75.57 87.41,86.21 87.41,16.67"
}

test "pointing at the chart reads off a day, and leaving it goes back to the break-even date" {
  tab = open_web_alone()
  drawing = tab.bounding_box(css(".drawing"))
  tab.point_at(css(".drawing"), drawing.width * 731.0 / 1461.0, 20.0)
  expect tab.texts(css(".flag")) == ["Dec 31, 2028: −97.9 t"]
  dot = tab.bounding_box(css(".dot"))
  expect (100.0 * (dot.x + dot.width / 2.0 - drawing.x) / drawing.width).round() == 50.0
  expect (100.0 * (dot.y + dot.height / 2.0 - drawing.y) / drawing.height).round() == 49.0
  tab.hover(css("h1"))
  expect tab.texts(css(".flag")) == ["Even on Dec 17, 2027"]
}

test "the statement's chart has the whole order's date, and a sheet's has just its line's" {
  tab = open_with(sample_plan())
  expect tab.texts(css(".flag")) == ["Even on Jun 18, 2028"]
  tab.click("Web")
  expect tab.texts(css("dialog .flag")) == ["Even on Dec 17, 2027"]
  tab.click("Close")
  tab.click("Cache")
  expect tab.count(css("dialog polyline")) == 1 and tab.count(css("dialog .flag")) == 0
}

test "the keyboard can read a day off the chart" {
  // It ends December 17 just 0.2 t ahead, and saves 0.3 t a day.
  tab = open_web_alone()
  tab.press_in("Day on the chart", "right")
  expect tab.texts(css(".flag")) == ["Dec 18, 2027: −0.5 t"]
}

test "on every chart, the keys read all that the pointer does, from one edge to the other" {
  (sheet, within) = each(("", ".summary"), ("Web", "dialog"), ("Cache", "dialog"))
  tab = open_with(sample_plan())
  if sheet != "" { tab.click(sheet) }
  (drawing, flag) = (css("{within} .drawing"), css("{within} .flag"))
  at_rest = tab.texts(flag)
  for (key, x) in [("home", 0.5), ("end", tab.bounding_box(drawing).width - 1.0)] {
    tab.point_at(drawing, x, 20.0)
    pointed = tab.texts(flag)
    tab.hover(css("{within} figcaption"))

    // A pixel is wider than a day, so the pointer may stop a few days short of the edge.
    tab.press_in(css("{within} .drawing input"), key)
    for _ in 0..5 {
      if tab.texts(flag) != pointed {
        tab.press(if key == "home" { "right" } else { "left" })
      }
    }

    expect tab.texts(flag) == pointed and pointed != at_rest
    tab.press("tab")
    expect tab.texts(flag) == at_rest
    tab.press("shift+tab")
    expect tab.is_focused(css("{within} .drawing input"))
  }
}
