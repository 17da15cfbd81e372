import clock { FakeClock }
import json
import test_tabs { css, open_tab }
import ../helpers/opening { january_8_ms, open_sample }
import ../helpers/reading { costs, counts, net, rows }
import ../helpers/steps { choose_file, fill, pick_within_budget, set_budget }
import ../rules/example { example_plan }

with test_tabs

// It's January 8, 2027, which decides the switch date of a line that's picked.
with Clock = FakeClock { ms: january_8_ms }

test "an edited model reprices its lines" {
  tab = open_sample()
  tab.click("Models")
  tab.click("Edit Swift")
  fill(tab, [("Work at full load", "500"), ("kg CO₂e to build one", "1000")])
  tab.click("Save")
  expect rows(tab) == ["Furnace 1,000 1,200 3,200 3,000 2", "Swift 500 120 520 1,000 3"]
  tab.click("Statement")
  expect tab.texts(css(".receipt dd"))[1..3] == ["40", "+40.0 t"]
}

test "a new model is saved only once all its figures make sense" {
  tab = open_sample()
  tab.click("Models")
  tab.click("Add a model")
  tab.click("Save")
  expect tab.count(css(".field-error")) == 6
  fill(tab, [("Name", "Lark"), ("Work at full load", "300"), ("Watts at idle", "400")])
  fill(tab, [
    ("Watts at full load", "350"),
    ("kg CO₂e to build one", "900"),
    ("Life in years", "0"),
  ])
  tab.click("Save")
  expect tab.is_visible("Give from 1 to 20 years.")
  tab.type("Life in years", "4")
  tab.click("Save")
  expect tab.is_visible("A machine can't draw more at idle than at full load.")
  tab.type("Watts at idle", "40")
  tab.double_click("Save")
  expect rows(tab)[2..] == ["Lark 300 40 350 900 4"]
}

test "Cancel leaves a model as it was" {
  tab = open_sample()
  tab.click("Models")
  tab.click("Edit Swift")
  tab.type("Name", "Swallow")
  tab.click("Cancel")
  expect tab.is_disabled("Undo")
  tab.click("Edit Swift")
  expect tab.value("Name") == "Swift"
}

test "only a model that isn't on the order can be deleted" {
  tab = open_sample()
  tab.click("Models")
  tab.click("Delete Swift")
  expect tab.is_visible("That model is on the order. Choose another for its lines first.")
  tab.click("Delete Furnace")
  expect rows(tab) == ["Swift 400 120 520 2,000 3"]
}

test "a price is saved, can be undone, and is cleared by a blank" {
  (typed, shown) = each(("1", "1"), ("10000000", "10,000,000"), ("5,900", "5,900"))
  tab = open_sample()
  for button in ["Models", "Edit Swift"] { tab.click(button) }
  tab.type("Price of one", typed)
  tab.click("Save")
  tab.reload()
  for button in ["Models", "Edit Swift"] { tab.click(button) }
  tab.type("Price of one", "")
  tab.click("Save")
  expect rows(tab)[1] == "Swift 400 120 520 2,000 3"
  tab.click("Undo")
  expect rows(tab)[1] == "Swift 400 120 520 2,000 3 {shown}"
}

test "a price that's out of range, or isn't a whole number, is refused in plain words" {
  (typed, reason) = each(
    ("0", "Give a whole number from 1 to 10,000,000, or leave it blank."),
    ("10,000,001", "Give a whole number from 1 to 10,000,000, or leave it blank."),
    ("12.5", "Enter a whole number."),
    ("free", "Enter a whole number."),
  )
  tab = open_sample()
  for button in ["Models", "Edit Swift"] { tab.click(button) }
  tab.type("Price of one", typed)
  tab.click("Save")
  expect tab.texts(css(".field-error")) == [reason] and tab.is_disabled("Undo")
}

const name_taken = "Another model has that name. Give this one a different name."

test "a name that another model has is refused, and the form keeps what was typed" {
  name = each("Condor 2S", " condor  2s ")
  tab = open_tab("/")
  tab.click("Models")
  if each(false, true) {
    tab.click("Edit Heron 1S")
  } else {
    tab.click("Add a model")
    fill(tab, [("Work at full load", "300"), ("Watts at idle", "40"), ("Watts at full load", "90")])
    fill(tab, [("kg CO₂e to build one", "900"), ("Life in years", "4")])
  }

  tab.type("Name", name)
  tab.click("Save")
  expect tab.texts(css(".field-error")) == [name_taken] and tab.value("Name") == name
  expect tab.stored(:unsent, "plan") is none
  tab.type("Name", "Condor 2S+")
  tab.click("Save")
  expect tab.is_visible("Edit Condor 2S+") and tab.count(css("dialog")) == 0
}

test "a model may keep its own name, in any capitals" {
  name = each("Condor 2S", "CONDOR 2S")
  tab = open_tab("/")
  for button in ["Models", "Edit Condor 2S"] { tab.click(button) }
  tab.type("Name", name)
  tab.click("Save")
  expect tab.is_visible("Edit {name}") and tab.count(css("dialog")) == 0
}

test "a plan with two models of one name opens as it is, until one of them is next saved" {
  twins = json.encode(example_plan()).replace("Heron 1S", "Condor 2S")
  tab = open_tab("/")
  if each(false, true) { tab.store(:unsent, "plan", twins) } else { choose_file(tab, twins.bytes) }
  expect tab.texts(css(".purchase span")) == List.filled(4, "Condor 2S")
  expect net(tab) == "−7,756.6 t"
  set_budget(tab, "6000000")
  pick_within_budget(tab)
  expect net(tab) == "−6,679.3 t"
  for button in ["Undo", "Keep Messaging 2018"] { tab.click(button) }
  tab.type("Headroom", "26")
  set_budget(tab, "500")
  expect counts(tab) == ["303 ×", "690 ×", "960 ×"]
  expect costs(tab)[1] == "Budget 500"

  tab.click("Models")
  tab.click(css("tbody tr:nth-child({each(1, 2)}) [aria-label^=Edit]"))
  tab.click("Save")
  expect tab.texts(css(".field-error")) == [name_taken]
  tab.type("Name", "Lark")
  for button in ["Save", "Edit Condor 2S", "Save"] { tab.click(button) }
  expect tab.is_visible("Edit Lark") and tab.count(css("dialog")) == 0
}

test "a name that another tab has just given is refused too" {
  (tab, other) = (open_sample(), open_tab("/"))
  for (editor, button) in [(tab, "Edit Swift"), (other, "Edit Furnace")] {
    for it in ["Models", button] { editor.click(it) }
    editor.type("Name", "Lark")
  }

  for editor in [other, tab] { editor.click("Save") }
  expect tab.texts(css(".field-error")) == [name_taken]
  expect other.texts(css("td strong")) == ["Lark", "Swift"]
}
