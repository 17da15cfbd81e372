import test_tabs { css }
import ../opening { open_sample, open_with }
import ../rules/machines { Group }
import ../rules/samples { from_july, sample_plan, web }

with test_tabs

test "the bill totals the ordered groups, and leaves out the old machines' manufacturing" {
  // Web saves 258,634.8 kg and Cache 7,575.6 kg. In 2027 they save 55,588.6 kg of the 100 t, and
  // then 262.512 kg a day, so the rest takes 169.2 days.
  tab = open_sample()
  expect tab.texts(css(".receipt dd")) == ["200", "50", "+100.0 t", "−266.2 t", "−166.2 t"]
  expect tab.texts(css(".stamp")) == ["Breaks even Jun 18, 2028"]
  expect tab.texts(css(".losing")) == ["1 line doesn't break even."]
  expect tab.has_text(css(".sunk"), "Not counted: the 140.0 t")
}

test "an order that doesn't break even is stamped so" {
  var only_cache = sample_plan()
  only_cache.keep("web")
  tab = open_with(only_cache)
  expect tab.texts(css(".receipt dd")) == ["100", "25", "+50.0 t", "−7.6 t", "+42.4 t"]
  expect tab.texts(css(".stamp")) == ["Doesn't break even within the new machines' life"]
}

test "a line that saves no electricity is flagged in a total that pays back, until it's taken off" {
  var mixed = sample_plan()
  mixed.replace("cache", from_july("furnace"))
  tab = open_with(mixed)
  expect tab.texts(css(".losing")) == ["1 line doesn't break even."]
  tab.click("Keep Cache")
  expect tab.count(css(".losing")) == 0
}

test "with no figure for building the old machines, there's no footnote about it" {
  var unstated = sample_plan()
  unstated.keep("cache")
  unstated.put_group("web", Group { ..web, sunk_kg: none })
  tab = open_with(unstated)
  expect tab.texts(css(".receipt .amount")) == ["−208.6 t"] and tab.count(css(".sunk")) == 0
}
