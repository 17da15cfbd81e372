import test_tabs { css, open_tab }
import ../helpers/opening { open_sample, open_with }
import ../helpers/steps { set_price }
import ../rules/plan { Plan, Purchase }
import ../rules/samples { date, fjord, gas_site, rack, sample_plan }
import ../rules/sites { Mix }

with test_tabs

// The tests' clock is in March 2027, so a new line switches on April 1.
test "a kept group is offered its best model, and told if even that would add carbon" {
  var steady = sample_plan(), gas_works = fjord
  gas_works.now.mix = Mix { gas: 100 }
  gas_works.later.mix = Mix { gas: 100 }
  steady.put_site("valley", gas_works)
  steady.keep("cache")
  tab = open_with(steady)

  // Batch would save 22 kW for 1,096 days at 490 g, which is 283.6 t.
  expect tab.texts(css(".kept strong")) == ["Cache", "Batch"]
  expect tab.texts(css(".kept p"))
    == ["Best kept. Even Furnace would add 30.8 t.", "Swift would save 233.6 t."]
  tab.click("Replace Batch")
  expect tab.texts(css("#order td .amount"))[1] == "−233.6 t"
  expect tab.texts(css(".kept strong")) == ["Cache"]
}

test "a kept group says when it lacks the headroom, on screen and in print" {
  // Search index has exactly 30%, and Ad ranking has 26.3%.
  (headroom, search, ads) = each(
    ("26", "", ""),
    ("27", "", "Short of headroom: it has 26% where 27% is required."),
    ("30", "", "Short of headroom: it has 26% where 30% is required."),
    (
      "31",
      "Short of headroom: it has 30% where 31% is required.",
      "Short of headroom: it has 26% where 31% is required.",
    ),
  )
  tab = open_tab("/")
  tab.type("Headroom", headroom)
  expect tab.texts(css(".kept strong")) == ["Search index 2019", "Ad ranking 2025"]
  for is_printing in [false, true] {
    tab.set_printing(is_printing)
    expect tab.texts(css(".kept li:first-child .short")).join("") == search
    expect tab.texts(css(".kept li:last-child .short")).join("") == ads
    expect tab.has_text(css(".kept li:last-child"), "Best kept.")
  }
}

test "a kept group is short of headroom even if there's no model to replace it" {
  var bare = Plan()
  bare.put_site("here", gas_site)
  bare.put_group("rack", Group { ..rack, peak_work: 100_000 })
  expect open_with(bare).texts(css(".kept p")) == [
    "Add a model to see what could replace it.",
    "Short of headroom: it has 0% where 25% is required.",
  ]
}

test "a group that's taken off shows its date, and its advice and its next line use it" {
  tab = open_sample()
  tab.click("Keep Web")
  tab.reload()
  expect tab.texts(css(".kept .switch")) == ["Switch date Jul 1, 2027"]
  expect tab.texts(css(".kept p"))[0] == "Swift would save 208.6 t."
  tab.click(each("Replace Web", "Pick the lowest-carbon order"))
  expect tab.texts(css("#order td .switch"))[0] == "Switch date Jul 1, 2027"
  expect tab.texts(css("#order td .amount"))[0] == "−208.6 t"
}

test "a remembered date that's past is marked, on screen and in print, and still counts" {
  // 15 kW for 1,095 days at 820 g is 323.2 t.
  var early = sample_plan()
  early.replace("web", Purchase { model_id: "swift", start: date("2001-01-01") })
  tab = open_with(early)
  tab.click("Keep Web")
  for is_printing in [false, true] {
    tab.set_printing(is_printing)
    expect tab.texts(css(".kept .switch")) == ["Switch date Jan 1, 2001 (in the past)"]
    expect tab.texts(css(".kept p"))[0] == "Swift would save 273.2 t."
  }
}

test "a kept group's advice gives its purchase's cost, and a price never changes its model" {
  tab = open_tab("/")
  expect tab.texts(css(".kept p")) == [
    "Condor 2S would save 2,898.3 t for 1,785,400.",
    "Best kept. Even Heron 1S would add 1,314.5 t for 4,478,100.",
  ]
  set_price(tab, "Condor 2S", "10000000")
  set_price(tab, "Heron 1S", "")
  expect tab.texts(css(".kept p")) == [
    "Condor 2S would save 2,898.3 t for 1,130,000,000.",
    "Best kept. Even Heron 1S would add 1,314.5 t. It's unpriced.",
  ]
}
