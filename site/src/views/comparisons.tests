import test_tabs { css }
import ../opening { open_sample }

with test_tabs

test "a line's swap is priced with each site's own mix and overhead" {
  tab = open_sample()
  tab.click("Cache")
  expect tab.texts(css(".elsewhere b")) == ["Valley", "Fjord (here)"]
  expect tab.texts(css(".elsewhere .amount")) == ["−208.6 t", "+42.4 t"]
  expect tab.texts(css(".elsewhere strong")) == ["Dec 17, 2027", "Not within its life"]

  // Valley's debt lasts for 170 of 1,096 days, and Fjord's for them all.
  bars = tab.bounding_boxes(css(".elsewhere .life span"))
  expect (100.0 * bars[0].width / bars[1].width).round() == 15.0
}

test "every model is priced for the line, and pressing one orders it" {
  tab = open_sample()
  tab.click("Web")
  expect tab.texts(css(".models b")) == ["10 × Furnace", "25 × Swift"]
  expect tab.texts(css(".models .amount")) == ["+61.2 t", "−208.6 t"]
  tab.click(css(".models [aria-pressed=false]"))
  expect tab.texts(css(".models [aria-pressed=true] b")) == ["10 × Furnace"]
  expect tab.texts(css(".elsewhere strong")) == ["Never", "Never"]
  expect tab.value("Switch date") == "2027-07-01"
}
