import test_tabs { BrowserTab, wait }
import ./helpers/opening { open_in_hawaii }

with test_tabs

fn new_switch_date(tab: BrowserTab) -> Text {
  tab.click("Replace Ad ranking 2025")
  tab.click("Ad ranking 2025")
  tab.value("Switch date")
}

test "next month is by the planner's own calendar" {
  expect new_switch_date(open_in_hawaii()) == "2027-03-01"
}

test "next month moves on in a page that's left open" {
  tab = open_in_hawaii()
  wait(61m)
  expect new_switch_date(tab) == "2027-04-01"
}
