import json
import test_tabs { css, open_tab }
import ../helpers/opening { open_sample }
import ../helpers/reading { counts, rows }
import ../helpers/steps { fill }
import ../rules/samples { sample_plan }

with test_tabs

test "a new group has to be able to carry its work, and can then be replaced" {
  tab = open_sample()
  tab.click("Fleet")
  tab.click("Add a group")
  fill(tab, [("Name", "Mail"), ("Located at", "Valley"), ("Number of machines", "30")])
  fill(tab, [("Work at full load", "50"), ("Watts at idle", "90"), ("Watts at full load", "250")])
  fill(tab, [("Work at peak", "1501"), ("Work on average", "1300")])
  tab.click("Save")
  expect tab.is_visible("These machines can't carry that much work at peak.")
  tab.type("Work at peak", "1,200")
  tab.click("Save")
  expect tab.is_visible("The average work can't be more than the peak.")
  tab.type("Work on average", "700")
  tab.click("Save")
  expect rows(tab)[3..] == ["Mail Valley 30 50 90 250 1,200 700"]

  tab.click("Statement")
  tab.click("Replace Mail")
  expect counts(tab) == ["25 ×", "25 ×", "4 ×"]
}

test "what the old machines took to build changes nothing but its footnote" {
  tab = open_sample()
  before = tab.screen()
  tab.click("Fleet")
  tab.click("Edit Web")
  tab.type("kg CO₂e to build one", "900000")
  tab.click("Save")
  tab.reload()
  expect tab.screen() != before
  expect tab.screen() == before.replace("the 140.0 t", "the 90,050.0 t")
}

test "deleting a group takes its line off the order, and Undo brings back both" {
  tab = open_sample()
  tab.click("Fleet")
  tab.click("Delete Web")
  tab.click("Statement")
  expect tab.texts(css("#order td .amount")) == ["+42.4 t"]
  tab.click("Undo")
  expect tab.texts(css("#order td .amount")) == ["−208.6 t", "+42.4 t"]
}

test "two tabs that edit one group at once both keep their changes" {
  (first, second) = (open_sample(), open_tab("/"))
  for tab in [first, second] {
    tab.click("Fleet")
    tab.click("Edit Web")
  }

  first.type("Located at", "Fjord")
  second.type("Number of machines", "120")
  second.click("Save")

  // The first press stops to point out the other tab's change.
  first.click("Save")
  expect first.value("Number of machines") == "120"
  first.click("Save")
  expect rows(second)[0] == "Web Fjord 120 100 100 300 8,000 5,000"
}

test "a form whose site another tab has deleted stays open, with what was typed" {
  (first, second) = (open_sample(), open_tab("/"))
  for button in ["Fleet", "Edit Web"] { first.click(button) }
  fill(first, [("Located at", "Fjord"), ("Number of machines", "120")])
  for button in ["Fleet", "Delete Cache", "Sites", "Delete Fjord"] { second.click(button) }
  first.click("Save")
  expect first.texts(css("dialog .field-error")) == ["Choose one of the options."]
  expect first.value("Number of machines") == "120"
  second.click("Fleet")
  expect rows(second)[0] == "Web Valley 100 100 100 300 8,000 5,000"
}

test "a save that the plan refuses, for a deletion not yet heard of, leaves the form open" {
  tab = open_sample()
  for button in ["Fleet", "Edit Web"] { tab.click(button) }
  fill(tab, [("Located at", "Fjord"), ("Number of machines", "120")])
  var theirs = sample_plan()
  theirs.delete_group("cache")
  theirs.delete_site("fjord")
  tab.store(:unsent, "plan", json.encode(theirs), is_heard: false)
  tab.click("Save")
  expect tab.is_visible("That has been deleted, perhaps in another tab.")
  expect tab.value("Number of machines") == "120"
  expect tab.stored(:unsent, "plan") == json.encode(theirs)
}

test "a group that another tab deletes under its form can still be saved" {
  (first, second) = (open_sample(), open_tab("/"))
  for button in ["Fleet", "Edit Web"] { first.click(button) }
  first.type("Number of machines", "120")
  for button in ["Fleet", "Delete Web"] { second.click(button) }
  for button in ["Save", "Keep mine", "Save"] { first.click(button) }
  expect rows(second)[2..] == ["Web Valley 120 100 100 300 8,000 5,000"]
}
