// What the tests do to the page. Each `set_` starts and ends on the statement, with no sheet open.
import csv
import test_tabs { BrowserTab, css, wait }

pub fn fill(tab: BrowserTab, entries: [(Str, Str)]) {
  for (label, text) in entries { tab.type(label, text) }
}

pub fn set_price(tab: BrowserTab, model: Str, price: Str) {
  for button in ["Models", "Edit {model}"] { tab.click(button) }
  tab.type("Price of one", price)
  for button in ["Save", "Statement"] { tab.click(button) }
}

pub fn set_budget(tab: BrowserTab, budget: Str) {
  tab.type("Budget", budget)
  tab.press("enter")
}

pub fn set_count(tab: BrowserTab, group: Str, count: Str) {
  tab.click(group)
  tab.type("Your count", count)
  for button in ["Set your count", "Close"] { tab.click(button) }
}

pub fn set_switch_date(tab: BrowserTab, group: Str, date: Str) {
  tab.click(group)
  tab.type("Switch date", date)
  for button in ["Set", "Close"] { tab.click(button) }
}

// Presses the lowest-carbon button while a budget is set, and waits for the search.
pub fn pick_within_budget(tab: BrowserTab) {
  tab.click("Pick the lowest-carbon order within budget")
  wait(1s)
}

pub fn choose_from_menu(tab: BrowserTab, item: Str) {
  tab.click("Save and more")
  tab.click(item)
}

pub fn choose_file(tab: BrowserTab, contents: [u8]) {
  tab.add_file("plan.json", "application/json", contents)
  tab.type(css("input[type=file]"), "plan.json")
}

// Returns a row for each line of the order, without the headings.
pub fn download_csv(tab: BrowserTab) -> List<List<Text>> {
  choose_from_menu(tab, "Download the order as CSV")
  csv.rows(tab.downloads()[0].text(), ',')[1..]
}
