// The plans and the days that the page's tests start from. `open_tab("/")` starts from the example.
import json
import test_tabs { BrowserTab, open_blank_tab, open_tab }
import time
import ../rules/plan { Plan }
import ../rules/samples { sample_plan }

// A test begins at 09:00 UTC on March 1, 2027, unless it sets its clock to this. A new line then
// switches on February 1, and not on April 1.
pub const january_8_ms = (time.parse("2027-01-08T09:00:00Z") else panic("that's a time")).ms()

pub fn open_with(saved: Plan) -> BrowserTab { open_stored(json.encode(saved)) }

// Its figures are in rules/samples.tests.
pub fn open_sample() -> BrowserTab { open_with(sample_plan()) }

// This is what the page saved for its example before it had prices.
const unpriced_example: [u8] = embed "../golden/unpriced_example.json"

pub fn open_unpriced_example() -> BrowserTab { open_stored(unpriced_example.utf8_lossy()) }

fn open_stored(text: Str) -> BrowserTab {
  tab = open_tab("/")
  tab.store(:unsent, "plan", text)
  tab
}

// When a test begins on March 1, February has an hour to go there.
pub fn open_in_hawaii() -> BrowserTab {
  tab = open_blank_tab()
  tab.set_time_zone("Pacific/Honolulu")
  tab.visit("/")
  tab
}
