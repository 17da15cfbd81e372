import test_tabs { BrowserTab, css }
import ../helpers/opening { open_sample, open_with }
import ../helpers/reading { count_notes, counts }
import ../rules/machines { Count }
import ../rules/plan { Purchase }
import ../rules/samples { from_july, sample_plan }

with test_tabs

// The page's count for Web is 25.
fn open_with_count(own_count: Count) -> BrowserTab {
  var hers = sample_plan()
  hers.replace("web", Purchase { ..from_july("swift"), own_count })
  open_with(hers)
}

test "the order and the sheet mark her count and give the page's, on screen and in print" {
  own = each(25, 30)
  note = "Your count is {own}. The page's is 25."
  tab = open_with_count(own)
  is_printing = each(false, true)
  tab.set_printing(is_printing)
  expect counts(tab) == ["{own} ×", "25 ×"] and count_notes(tab) == [note]
  tab.set_printing(false)
  tab.click("Web")
  tab.set_printing(is_printing)
  expect tab.texts(css("dialog .own-count")) == [note]
}

test "a line with no count of hers isn't marked" {
  tab = open_sample()
  tab.click("Web")
  expect tab.count(css(".own-count")) == 0 and not tab.has_text(css(".models"), "page's counts")
}

test "the workings and each site's swap use her count, and the list of models uses the page's" {
  // 30 take 60 t to build. A watt emits 17.24232 kg at Valley, where they save 14,250, and
  // 0.631296 kg at Fjord, where they save 11,400.
  tab = open_with_count(30)
  tab.click("Web")
  expect tab.is_visible("Why 30 machines")
  expect tab.texts(css(".sums dd")) == ["8,000", "10,000", "400", "25", "30", "12,000", "60.0 t"]
  expect tab.texts(css(".rack.new p")) == ["30 new at 42% load: 10.8 kW"]
  expect tab.texts(css(".elsewhere .amount")) == ["−185.7 t", "+52.8 t"]
  expect tab.texts(css("dialog .years .amount")).last() == "−185.7 t"
  expect tab.texts(css(".models .amount")) == ["+61.2 t", "−208.6 t"]
  expect tab.texts(css(".models [aria-pressed=true] b")) == ["25 × Swift"]
  expect tab.has_text(css(".models"), "These are at the page's counts")
}

test "the totals for each site and year use her count" {
  tab = open_with_count(30)
  expect tab.texts(css(".site dd"))[..3] == ["+60.0 t", "−245.7 t", "−185.7 t"]
  expect tab.texts(css(".years .amount")).last() == "−143.3 t"
}

test "a count that the page's has overtaken isn't bought, says so, and comes back" {
  tab = open_with_count(30)
  tab.type("Headroom", "60")
  note = "Your count of 30 is too few for the work and the headroom, so this buys the page's 32."
  tab.reload()
  expect counts(tab) == ["32 ×", "32 ×"] and count_notes(tab) == [note]
  expect tab.texts(css(".receipt dd"))[1..3] == ["64", "+128.0 t"]
  tab.click("Web")
  expect tab.texts(css("dialog .own-count")) == [note] and tab.is_visible("Why 32 machines")
  expect tab.texts(css(".sums dd")) == ["8,000", "12,800", "400", "12,800", "64.0 t"]
  tab.click("Close")
  tab.type("Headroom", "50")
  expect counts(tab) == ["30 ×", "30 ×"]
    and count_notes(tab) == ["Your count is 30. The page's is 30."]
}

test "another model clears her count, from the order or the sheet, and the same one doesn't" {
  tab = open_with_count(30)
  tab.click("Web")
  tab.click(css(".models [aria-pressed=true]"))
  tab.click("Close")
  expect counts(tab)[0] == "30 ×" and tab.is_disabled("Undo")
  if each(false, true) {
    tab.type("Model for Web", "Furnace")
  } else {
    tab.click("Web")
    tab.click(css(".models [aria-pressed=false]"))
    tab.click("Close")
  }

  expect counts(tab)[0] == "10 ×" and count_notes(tab).is_empty()
  tab.click("Undo")
  expect counts(tab)[0] == "30 ×"
}

test "taking a line off the order clears her count, and its advice is for the page's" {
  tab = open_with_count(30)
  tab.click("Keep Web")
  expect tab.texts(css(".kept p"))[0] == "Swift would save 208.6 t."
  tab.click("Replace Web")
  expect counts(tab)[0] == "25 ×" and count_notes(tab).is_empty()
}
