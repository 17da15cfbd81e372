// Page tests start from the sample plan, whose figures are in rules/samples.tests.
import json
import test_tabs { BrowserTab, css, open_tab }
import ./rules/plan { Plan }
import ./rules/samples { sample_plan }

pub fn open_with(saved: Plan) -> BrowserTab {
  tab = open_tab("/")
  tab.store(:unsent, "plan", json.encode(saved))
  tab
}

// This is what the page saved for its example before it had prices.
const unpriced_example: [u8] = embed "golden/unpriced_example.json"

pub fn open_unpriced_example() -> BrowserTab {
  tab = open_tab("/")
  tab.store(:unsent, "plan", unpriced_example.utf8_lossy())
  tab
}

pub fn open_sample() -> BrowserTab { open_with(sample_plan()) }

pub fn fill(tab: BrowserTab, entries: [(Str, Str)]) {
  for (label, text) in entries { tab.type(label, text) }
}

// This starts and ends on the statement.
pub fn set_price(tab: BrowserTab, model: Str, price: Str) {
  for button in ["Models", "Edit {model}"] { tab.click(button) }
  tab.type("Price of one", price)
  for button in ["Save", "Statement"] { tab.click(button) }
}

pub fn set_budget(tab: BrowserTab, budget: Str) {
  tab.type("Budget", budget)
  tab.press("enter")
}

// This starts and ends on the statement, with no sheet open.
pub fn set_count(tab: BrowserTab, group: Str, count: Str) {
  tab.click(group)
  tab.type("Your count", count)
  for button in ["Set your count", "Close"] { tab.click(button) }
}

// The bill's rows about money.
pub fn costs(tab: BrowserTab) -> List<Text> { tab.texts(css(".costs > div")) }

pub fn rows(tab: BrowserTab) -> List<Text> { tab.texts(css("tbody tr:has(button)")) }
