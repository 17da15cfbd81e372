// Her own count for a line: its field, its note, what follows from it and what clears it.
import clock { FakeClock }
import test_tabs { BrowserTab, css, open_tab }
import ../helpers/opening { january_8_ms, open_sample, open_unpriced_example, open_with }
import ../helpers/reading { costs, count_notes, counts, line_figures, net, stamp }
import ../helpers/steps { download_csv, set_count, set_switch_date }
import ../rules/machines { Count }
import ../rules/plan { Purchase }
import ../rules/samples { from_july, sample_plan }

with test_tabs
with Clock = FakeClock { ms: january_8_ms }

// The page's count for Web is 25.
fn open_sample_with_count(own_count: Count) -> BrowserTab {
  var hers = sample_plan()
  hers.replace("web", Purchase { ..from_july("swift"), own_count })
  open_with(hers)
}

const video = "Video encoding 2021"

// The page's count for it is 685.
fn open_example_with_720() -> BrowserTab {
  tab = open_tab("/")
  set_count(tab, video, "720")
  tab
}

test "the order and the sheet mark her count and give the page's, on screen and in print" {
  own = each(25, 30)
  note = "Your count is {own}. The page's is 25."
  tab = open_sample_with_count(own)
  is_printing = each(false, true)
  tab.set_printing(is_printing)
  expect counts(tab) == ["{own} ×", "25 ×"] and count_notes(tab) == [note]
  tab.set_printing(false)
  tab.click("Web")
  tab.set_printing(is_printing)
  expect tab.texts(css("dialog .own-count")) == [note]
}

test "a line with no count of hers isn't marked" {
  tab = open_sample()
  tab.click("Web")
  expect tab.count(css(".own-count")) == 0 and not tab.has_text(css(".models"), "page's counts")
}

test "the workings and each site's swap use her count, and the list of models uses the page's" {
  // 30 take 60 t to build. A watt emits 17.24232 kg at Valley, where they save 14,250, and
  // 0.631296 kg at Fjord, where they save 11,400.
  tab = open_sample_with_count(30)
  tab.click("Web")
  expect tab.is_visible("Why 30 machines")
  expect tab.texts(css(".sums dd")) == ["8,000", "10,000", "400", "25", "30", "12,000", "60.0 t"]
  expect tab.texts(css(".rack.new p")) == ["30 new at 42% load: 10.8 kW"]
  expect tab.texts(css(".elsewhere .amount")) == ["−185.7 t", "+52.8 t"]
  expect tab.texts(css("dialog .years .amount")).last() == "−185.7 t"
  expect tab.texts(css(".models .amount")) == ["+61.2 t", "−208.6 t"]
  expect tab.texts(css(".models [aria-pressed=true] b")) == ["25 × Swift"]
  expect tab.has_text(css(".models"), "These are at the page's counts")
}

test "the totals for each site and year use her count" {
  tab = open_sample_with_count(30)
  expect tab.texts(css(".site dd"))[..3] == ["+60.0 t", "−245.7 t", "−185.7 t"]
  expect tab.texts(css(".years .amount")).last() == "−143.3 t"
}

test "a count that the page's has overtaken isn't bought, says so, and comes back" {
  tab = open_sample_with_count(30)
  tab.type("Headroom", "60")
  note = "Your count of 30 is too few for the work and the headroom, so this buys the page's 32."
  tab.reload()
  expect counts(tab) == ["32 ×", "32 ×"] and count_notes(tab) == [note]
  expect tab.texts(css(".receipt dd"))[1..3] == ["64", "+128.0 t"]
  tab.click("Web")
  expect tab.texts(css("dialog .own-count")) == [note] and tab.is_visible("Why 32 machines")
  expect tab.texts(css(".sums dd")) == ["8,000", "12,800", "400", "12,800", "64.0 t"]
  tab.click("Close")
  tab.type("Headroom", "50")
  expect counts(tab) == ["30 ×", "30 ×"]
    and count_notes(tab) == ["Your count is 30. The page's is 30."]
}

test "another model clears her count, from the order or the sheet, and the same one doesn't" {
  tab = open_sample_with_count(30)
  tab.click("Web")
  tab.click(css(".models [aria-pressed=true]"))
  tab.click("Close")
  expect counts(tab)[0] == "30 ×" and tab.is_disabled("Undo")
  if each(false, true) {
    tab.type("Model for Web", "Furnace")
  } else {
    tab.click("Web")
    tab.click(css(".models [aria-pressed=false]"))
    tab.click("Close")
  }

  expect counts(tab)[0] == "10 ×" and count_notes(tab).is_empty()
  tab.click("Undo")
  expect counts(tab)[0] == "30 ×"
}

test "taking a line off the order clears her count, and its advice is for the page's" {
  tab = open_sample_with_count(30)
  tab.click("Keep Web")
  expect tab.texts(css(".kept p"))[0] == "Swift would save 208.6 t."
  tab.click("Replace Web")
  expect counts(tab)[0] == "25 ×" and count_notes(tab).is_empty()
}

test "the line, the bill and the CSV follow her count, and a reload changes none of it" {
  tab = open_example_with_720()
  if each(false, true) { tab.reload() }
  expect counts(tab) == ["300 ×", "720 ×", "953 ×", "715 ×"]
  expect count_notes(tab) == ["Your count is 720. The page's is 685."]
  expect line_figures(tab, 2)
    == "+972.0 t | −2,957.3 t | −1,985.3 t | Oct 15, 2028 | 4,248,000 | 2,140"
  expect tab.texts(css(".receipt dd"))[1] == "2,688" and costs(tab)[0] == "Cost 18,829,200"
  expect net(tab) == "−7,614.3 t" and stamp(tab) == "Breaks even Feb 10, 2029"
  expect download_csv(tab)[1][3..].join(",")
    == "Heron 1S,720,25,2027-04-01,2032-03-31,972.0,-2957.3,-1985.3,2028-10-15,4248000,2140"
}

test "the sheet moves her count to other sites, and ranks the models at the page's" {
  tab = open_example_with_720()
  tab.click(video)
  expect tab.value("Your count") == "720"
  expect tab.texts(css(".elsewhere .titled"))[0] == "Nebraska −1,054.1 t"
  expect tab.texts(css(".models .titled"))[0] == "685 × Heron 1S −2,127.6 t"
  expect tab.texts(css(".option:has(.recommended) b")) == ["288 × Condor 2S"]
}

test "a blank, or one Undo, goes back to the page's count" {
  tab = open_example_with_720()
  if each(false, true) { set_count(tab, video, each("", " ")) } else { tab.click("Undo") }
  expect counts(tab)[1] == "685 ×" and count_notes(tab).is_empty() and net(tab) == "−7,756.6 t"
}

test "her count outlasts a new switch date" {
  tab = open_example_with_720()
  set_switch_date(tab, video, "2027-07-01")
  expect counts(tab)[1] == "720 ×"
    and line_figures(tab, 2).contains("| −1,957.1 t | Jan 18, 2029 |")
}

test "her count outlasts a lower headroom" {
  tab = open_example_with_720()
  tab.type("Headroom", "10")
  expect counts(tab)[1] == "720 ×" and count_notes(tab) == ["Your count is 720. The page's is 603."]
  expect net(tab) == "−8,336.7 t"
}

test "enough spares keep a line from breaking even, and it says so" {
  tab = open_tab("/")
  set_count(tab, "Photo cache 2020", "1,400")
  expect line_figures(tab, 3).contains("| −16.5 t | Jun 10, 2032 |")
  set_count(tab, "Photo cache 2020", "1500")
  expect line_figures(tab, 3).ends_with("| +233.9 t | Not within its life | 8,850,000 | –")
  expect tab.texts(css(".losing")) == ["2 lines don't break even."]
}

test "another model buys the page's count, and so does going back to the first" {
  tab = open_example_with_720()
  tab.type("Model for {video}", "Condor 2S")
  expect counts(tab)[1] == "288 ×" and count_notes(tab).is_empty()
  tab.type("Model for {video}", "Heron 1S")
  expect counts(tab)[1] == "685 ×" and count_notes(tab).is_empty()
}

test "a count that's out of range, isn't whole or is too few is refused, and changes nothing" {
  set_time_limit(2m)
  tab = open_example_with_720()
  saved = tab.stored(:unsent, "plan")
  tab.click(video)
  for (typed, reason) in [
    ("0", "Give from 1 to 1,000,000 machines."),
    ("720.5", "Enter a whole number."),
    ("−5", "Give from 1 to 1,000,000 machines."),
    ("many", "Enter a whole number."),
    ("-5", "Give from 1 to 1,000,000 machines."),
    ("684", "It takes at least 685 to cover the peak work with 25% headroom."),
    ("1,000,001", "Give from 1 to 1,000,000 machines."),
    ("1", "It takes at least 685 to cover the peak work with 25% headroom."),
  ] {
    tab.type("Your count", typed)
    tab.press("enter")
    expect tab.texts(css(".field-error")) == [reason] and tab.value("Your count") == typed
    expect tab.stored(:unsent, "plan") == saved
  }
}

test "the page's own count and the largest are both taken" {
  tab = open_tab("/")
  count = each("685", "1,000,000")
  set_count(tab, video, count)
  expect counts(tab)[1] == "{count} ×"
  expect count_notes(tab) == ["Your count is {count}. The page's is 685."]
}

test "the field follows another tab, and another model empties it even after typing" {
  (tab, other) = (open_example_with_720(), open_tab("/"))
  tab.click(video)
  set_count(other, video, "740")
  expect tab.value("Your count") == "740"
  if each(false, true) {
    tab.focus("Your count")
    for key in ["end", "7", "backspace"] { tab.press(key) }
  }

  tab.click(css(".option:has(.recommended)"))
  expect tab.value("Your count") == ""
  tab.click("Close")
  expect tab.count(css("dialog")) == 0
}

test "an older plan opens with no count of hers" {
  tab = open_unpriced_example()
  expect count_notes(tab).is_empty() and net(tab) == "−7,756.6 t"
}
