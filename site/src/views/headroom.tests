import test_tabs { open_tab }
import ../helpers/opening { open_sample }
import ../helpers/reading { counts }

with test_tabs

test "a drag of the headroom resizes every line, and is undone in one step" {
  tab = open_sample()
  box = tab.bounding_box("Headroom")
  tab.point_at("Headroom", 1.0, box.height / 2.0)
  tab.pointer_down()
  expect counts(tab) == ["20 ×", "20 ×"]
  tab.point_at("Headroom", box.width - 1.0, box.height / 2.0)
  tab.pointer_up()
  expect counts(tab) == ["40 ×", "40 ×"]
  tab.click("Undo")
  expect counts(tab) == ["25 ×", "25 ×"]
    and tab.value("Headroom") == "25"
    and tab.is_disabled("Undo")
  tab.click("Redo")
  expect counts(tab) == ["40 ×", "40 ×"]
}

test "two drags of the headroom are two steps" {
  tab = open_sample()
  for headroom in ["40", "60"] {
    tab.type("Headroom", headroom)
    tab.press("tab")
  }

  tab.click("Undo")
  expect tab.value("Headroom") == "40"
}

test "a drag can be undone, even after one that ended where it began and a change in either tab" {
  tab = open_sample()
  tab.type("Headroom", "0")
  tab.press("tab")
  box = tab.bounding_box("Headroom")
  tab.point_at("Headroom", 1.0, box.height / 2.0)
  tab.pointer_down()
  for x in [box.width - 1.0, 1.0] { tab.point_at("Headroom", x, box.height / 2.0) }
  tab.pointer_up()
  if each(false, true) { tab.click("Keep Cache") } else { open_tab("/").click("Keep Cache") }
  tab.type("Headroom", "100")
  tab.press("tab")
  tab.click("Undo")
  expect counts(tab) == ["20 ×"]
}
