import test_tabs { css, open_tab }

with test_tabs

test "on a phone, a tablet or a laptop, no break-even date is cut off" {
  width = each(360, 768, 1100)
  tab = open_tab("/")
  tab.resize(width, 800)
  expect not tab.overflows_horizontally(css("html"))
  panel = tab.bounding_box(css("#order"))
  boxes = tab.bounding_boxes(css("#order td :is(.verdict, select)"))
  expect boxes.size == 8 and boxes.all(box => box.x + box.width < panel.x + panel.width)
}
