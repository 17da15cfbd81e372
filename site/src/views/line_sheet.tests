import clock { FakeClock }
import test_tabs { BrowserTab, css, open_tab, role }
import ../helpers/opening { january_8_ms, open_sample }
import ../helpers/reading { conclusion, counts, line_figures }
import ../helpers/steps { fill }

with test_tabs

test "a line's sheet shows how its figures were reached" {
  tab = open_sample()
  tab.type("Headroom", "26")
  tab.click("Web")
  expect tab.texts(css(".sums dd")) == ["8,000", "10,080", "400", "10,400", "52.0 t"]
  expect tab.texts(css(".rack p"))
    == ["100 old at 50% load: 25.0 kW", "26 new at 48% load: 10.2 kW"]
  expect tab.count(css(".rack span")) == 63 and tab.count(css(".rack.new span")) == 13
}

test "the sheet says how each kind of line ends" {
  tab = open_sample()
  tab.click("Cache")
  expect conclusion(tab) == [
    "Doesn't break even within its life",
    "It's still 42.4 t behind when the new machines' life ends on Jun 30, 2030",
    "Payback needs this site to average 158.41 g/kWh or more.",
  ]
  expect tab.texts(css("dialog .years .amount")) == ["+48.7 t", "+46.2 t", "+43.7 t", "+42.4 t"]
  tab.click("Close")
  tab.click("Web")
  expect conclusion(tab) == [
    "Breaks even on Dec 17, 2027",
    "It's 208.6 t ahead when the new machines' life ends on Jun 30, 2030",
    "Payback needs this site to average 126.73 g/kWh or more.",
  ]
  tab.press("escape")
  tab.type("Model for Web", "Furnace")
  tab.click("Web")
  expect conclusion(tab) == [
    "Never breaks even",
    "It saves no electricity, and is 61.2 t behind when the new machines' life ends on Jun 30, 2029.",
  ]
}

test "the sheet closes for good if another tab takes its line off the order" {
  first = open_sample()
  first.click("Web")
  expect first.is_visible(role(:dialog))
  second = open_tab("/")
  second.click("Keep Web")
  second.click("Replace Web")
  expect not first.is_visible(role(:dialog))
}

// The sheet's switch date, break-even date and net, as they're printed.
fn printed(tab: BrowserTab) -> List<Text> {
  tab.set_printing(true)
  expect not tab.is_visible(css("dialog input"))
  found = tab.texts(css("dialog :is(.switch, .conclusion strong, [aria-pressed=true] .amount)"))
  tab.set_printing(false)
  found
}

test "a printed sheet gives the switch date that's set, and leaves what's typed as it is" {
  typed = each("2029-07-01", "")
  tab = open_tab("/")
  tab.click("Video encoding 2021")
  tab.type("Switch date", typed)
  expect printed(tab) == ["Breaks even on Aug 31, 2028.", "Switch date Apr 1, 2027", "−2,127.6 t"]
  expect tab.value("Switch date") == typed and tab.stored(:unsent, "plan") is none
  tab.type("Switch date", "2029-07-01")
  tab.click("Set")
  expect printed(tab) == ["Breaks even on Jan 15, 2031.", "Switch date Jul 1, 2029", "−1,863.6 t"]
}

test "setting the date leaves a typed count unset, and Close asks until that's set too"
    with Clock = FakeClock { ms: january_8_ms } {
  tab = open_tab("/")
  tab.click("Video encoding 2021")
  fill(tab, [("Your count", "720"), ("Switch date", "2026-07-01")])
  tab.click("Set")
  expect tab.value("Your count") == "720" and tab.is_visible("Why 685 machines")
  expect printed(tab)
    == ["Breaks even on Nov 22, 2027.", "Switch date Jul 1, 2026 (in the past)", "−2,201.9 t"]
  for button in ["Close", "Keep editing", "Set your count"] { tab.click(button) }
  expect conclusion(tab)[0] == "Breaks even on Jan 5, 2028"
  tab.click("Close")
  expect tab.count(css("dialog")) == 0
  expect counts(tab)[1] == "720 ×" and line_figures(tab, 2).contains("| −2,057.3 t | Jan 5, 2028 |")
}
