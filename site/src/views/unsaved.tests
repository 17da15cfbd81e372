import test_tabs { css }
import ../opening { open_sample }

with test_tabs

test "Escape doesn't throw away a half-filled form" {
  tab = open_sample()
  for button in ["Sites", "Add a site"] { tab.click(button) }
  tab.type("Name", "Isle")
  tab.press("escape")
  expect tab.count(css("dialog form")) == 1
}
