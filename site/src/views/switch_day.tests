import test_tabs { BrowserTab, css, open_blank_tab, open_tab, wait }
import ../helpers/opening { open_in_hawaii, open_sample }
import ../helpers/reading { cells, conclusion, stamp }
import ../helpers/steps { set_switch_date }

with test_tabs

fn switch_dates(tab: BrowserTab) -> List<Text> { tab.texts(css("#order .switch")) }

test "every line shows its switch date, and those before today say so, on screen and in print" {
  // The tests begin on March 1, and this is July 1.
  tab = open_blank_tab()
  wait(24h * 122)
  tab.visit("/")
  for is_printing in [false, true] {
    tab.set_printing(is_printing)
    expect switch_dates(tab) == [
      "Switch date Apr 1, 2027 (in the past)",
      "Switch date Apr 1, 2027 (in the past)",
      "Switch date Jul 1, 2027",
      "Switch date Oct 1, 2027",
    ]
    expect cells(tab, :net) == ["−5,115.3 t", "−2,127.6 t", "−1,135.6 t", "+621.9 t"]
    expect stamp(tab) == "Breaks even Jan 28, 2029"
  }
}

test "a date long gone is allowed and marked, and earns its savings" {
  // 15 kW for 1,095 days at 820 g is 323.2 t.
  tab = open_sample()
  set_switch_date(tab, "Web", "2001-01-01")
  expect switch_dates(tab) == ["Switch date Jan 1, 2001 (in the past)", "Switch date Jul 1, 2027"]
  expect cells(tab, :net)[0] == "−273.2 t"
}

test "yesterday is past and today isn't, by the planner's own calendar, in a page that's left open" {
  tab = open_in_hawaii()
  set_switch_date(tab, "News feed 2018", "2027-02-27")
  set_switch_date(tab, "Video encoding 2021", "2027-02-28")
  set_switch_date(tab, "Photo cache 2020", "2027-03-01")
  expect switch_dates(tab).map(text => text.contains("past")) == [true, false, false, false]
  wait(61m)
  expect switch_dates(tab).map(text => text.contains("past")) == [true, true, false, false]
}

test "a later switch meets a cleaner grid, and a date that's blank or out of range changes nothing" {
  // At 490 g, 15 kW saves 176.4 kg a day, so 50 t takes 283.4 days.
  tab = open_sample()
  tab.click("Web")
  for typed in ["2030-01-01", "1999-12-31", ""] {
    tab.type("Switch date", typed)
    tab.click("Set")
    expect conclusion(tab)[0] == "Breaks even on Oct 11, 2030"
  }

  for button in ["Close", "Discard", "Web"] { tab.click(button) }
  expect tab.value("Switch date") == "2030-01-01"
}

test "an open sheet follows a switch date that another tab sets" {
  (first, second) = (open_sample(), open_tab("/"))
  for tab in [first, second] { tab.click("Web") }
  second.type("Switch date", "2028-02-29")
  second.click("Set")
  expect first.value("Switch date") == "2028-02-29"
  expect conclusion(first)[1].ends_with("life ends on Feb 27, 2031")
}
