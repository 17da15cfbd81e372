// Setting a line's count in the example, on January 8, 2027.
import clock { FakeClock }
import test_tabs { BrowserTab, css, open_tab, wait }
import ./helpers/opening { january_8_ms, open_unpriced_example }
import ./helpers/reading { costs, count_notes, counts, net, stamp }
import ./helpers/steps { download_csv, set_budget, set_count, set_price, set_switch_date }

with test_tabs
with Clock = FakeClock { ms: january_8_ms }

const video = "Video encoding 2021"

fn open_with_720() -> BrowserTab {
  tab = open_tab("/")
  set_count(tab, video, "720")
  tab
}

// A line's manufacturing, electricity, net, date, cost and cost per tonne.
fn figures(tab: BrowserTab, position: Int) -> Text {
  tab.texts(css("#order tbody tr:nth-child({position}) :is(.digits, .verdict strong)")).join(" | ")
}

test "the line, the bill and the CSV follow her count, and a reload changes none of it" {
  tab = open_with_720()
  if each(false, true) { tab.reload() }
  expect counts(tab) == ["300 ×", "720 ×", "953 ×", "715 ×"]
  expect count_notes(tab) == ["Your count is 720. The page's is 685."]
  expect figures(tab, 2) == "+972.0 t | −2,957.3 t | −1,985.3 t | Oct 15, 2028 | 4,248,000 | 2,140"
  expect tab.texts(css(".receipt dd"))[1] == "2,688" and costs(tab)[0] == "Cost 18,829,200"
  expect net(tab) == "−7,614.3 t" and stamp(tab) == "Breaks even Feb 10, 2029"
  expect download_csv(tab)[1][3..].join(",")
    == "Heron 1S,720,25,2027-04-01,2032-03-31,972.0,-2957.3,-1985.3,2028-10-15,4248000,2140"
}

test "the sheet moves her count to other sites, and ranks the models at the page's" {
  tab = open_with_720()
  tab.click(video)
  expect tab.value("Your count") == "720"
  expect tab.texts(css(".elsewhere .titled"))[0] == "Nebraska −1,054.1 t"
  expect tab.texts(css(".models .titled"))[0] == "685 × Heron 1S −2,127.6 t"
  expect tab.texts(css(".option:has(.recommended) b")) == ["288 × Condor 2S"]
}

test "a blank, or one Undo, goes back to the page's count" {
  tab = open_with_720()
  if each(false, true) { set_count(tab, video, each("", " ")) } else { tab.click("Undo") }
  expect counts(tab)[1] == "685 ×" and count_notes(tab).is_empty() and net(tab) == "−7,756.6 t"
}

test "her count outlasts a new switch date" {
  tab = open_with_720()
  set_switch_date(tab, video, "2027-07-01")
  expect counts(tab)[1] == "720 ×" and figures(tab, 2).contains("| −1,957.1 t | Jan 18, 2029 |")
}

test "her count outlasts a lower headroom" {
  tab = open_with_720()
  tab.type("Headroom", "10")
  expect counts(tab)[1] == "720 ×" and count_notes(tab) == ["Your count is 720. The page's is 603."]
  expect net(tab) == "−8,336.7 t"
}

test "enough spares keep a line from breaking even, and it says so" {
  tab = open_tab("/")
  set_count(tab, "Photo cache 2020", "1,400")
  expect figures(tab, 3).contains("| −16.5 t | Jun 10, 2032 |")
  set_count(tab, "Photo cache 2020", "1500")
  expect figures(tab, 3).ends_with("| +233.9 t | Not within its life | 8,850,000 | –")
  expect tab.texts(css(".losing")) == ["2 lines don't break even."]
}

test "another model buys the page's count, and so does going back to the first" {
  tab = open_with_720()
  tab.type("Model for {video}", "Condor 2S")
  expect counts(tab)[1] == "288 ×" and count_notes(tab).is_empty()
  tab.type("Model for {video}", "Heron 1S")
  expect counts(tab)[1] == "685 ×" and count_notes(tab).is_empty()
}

test "the button clears all her counts and picks as it did, and one Undo brings them back" {
  (budget, bought, cost, balance) = each(
    ("", "300 ×", "Cost 17,395,800", "−12,137.8 t"),
    ("17395800", "300 ×", "Cost 17,395,800", "−12,137.8 t"),
    ("6000000", "715 ×", "Cost 5,799,700", "−6,679.3 t"),
  )
  tab = open_with_720()
  set_count(tab, "News feed 2018", "320")
  expect figures(tab, 1).contains("| −4,942.8 t |") and figures(tab, 1).contains("| 5,056,000 |")
  set_budget(tab, budget)
  tab.click(css(".pick"))
  wait(1s)
  expect counts(tab)[0] == bought and count_notes(tab).is_empty()
  expect costs(tab)[0] == cost and net(tab) == balance
  tab.click("Undo")
  expect counts(tab)[..2] == ["320 ×", "720 ×"] and count_notes(tab).size == 2
}

test "a button that can't pick leaves her count, as it does all else" {
  tab = open_with_720()
  set_price(tab, "Wren refurbished", "")
  set_budget(tab, "6000000")
  tab.click(css(".pick"))
  wait(1s)
  expect tab.is_visible("Give a price to Wren refurbished first. The order hasn't changed.")
  expect counts(tab)[1] == "720 ×"
}

test "a count that's out of range, isn't whole or is too few is refused, and changes nothing" {
  set_time_limit(2m)
  tab = open_with_720()
  saved = tab.stored(:unsent, "plan")
  tab.click(video)
  for (typed, reason) in [
    ("0", "Give from 1 to 1,000,000 machines."),
    ("720.5", "Enter a whole number."),
    ("−5", "Give from 1 to 1,000,000 machines."),
    ("many", "Enter a whole number."),
    ("-5", "Give from 1 to 1,000,000 machines."),
    ("684", "It takes at least 685 to cover the peak work with 25% headroom."),
    ("1,000,001", "Give from 1 to 1,000,000 machines."),
    ("1", "It takes at least 685 to cover the peak work with 25% headroom."),
  ] {
    tab.type("Your count", typed)
    tab.press("enter")
    expect tab.texts(css(".field-error")) == [reason] and tab.value("Your count") == typed
    expect tab.stored(:unsent, "plan") == saved
  }
}

test "the page's own count and the largest are both taken" {
  tab = open_tab("/")
  count = each("685", "1,000,000")
  set_count(tab, video, count)
  expect counts(tab)[1] == "{count} ×"
  expect count_notes(tab) == ["Your count is {count}. The page's is 685."]
}

test "the field follows another tab, and another model empties it even after typing" {
  (tab, other) = (open_with_720(), open_tab("/"))
  tab.click(video)
  set_count(other, video, "740")
  expect tab.value("Your count") == "740"
  if each(false, true) {
    tab.focus("Your count")
    for key in ["end", "7", "backspace"] { tab.press(key) }
  }

  tab.click(css(".option:has(.recommended)"))
  expect tab.value("Your count") == ""
  tab.click("Close")
  expect tab.count(css("dialog")) == 0
}

test "an older plan opens with no count of hers" {
  tab = open_unpriced_example()
  expect count_notes(tab).is_empty() and net(tab) == "−7,756.6 t"
}
