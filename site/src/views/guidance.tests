import test_tabs { css, open_tab }

with test_tabs

test "a bill that's still made up still says so after a change to the fleet" {
  tab = open_tab("/")
  for button in ["Fleet", "Delete Ad ranking 2025", "Statement"] { tab.click(button) }
  expect tab.count(css(".hint"), showing: "made-up figures") == 1
}
