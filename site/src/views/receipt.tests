import test_tabs { css, open_tab }
import ../helpers/opening { open_sample, open_unpriced_example, open_with }
import ../helpers/reading { costs, counts, net, stamp }
import ../helpers/steps { set_budget, set_price }
import ../rules/machines { Group }
import ../rules/samples { from_july, sample_plan, web }

with test_tabs

test "the bill totals the ordered groups, and leaves out the old machines' manufacturing" {
  // Web saves 258,634.8 kg and Cache 7,575.6 kg. In 2027 they save 55,588.6 kg of the 100 t, and
  // then 262.512 kg a day, so the rest takes 169.2 days.
  tab = open_sample()
  expect tab.texts(css(".receipt dd")) == ["200", "50", "+100.0 t", "−266.2 t", "−166.2 t"]
  expect stamp(tab) == "Breaks even Jun 18, 2028"
  expect tab.texts(css(".losing")) == ["1 line doesn't break even."]
  expect tab.has_text(css(".sunk"), "Not counted: the 140.0 t")
}

test "an order that doesn't break even is stamped so" {
  var only_cache = sample_plan()
  only_cache.keep("web")
  tab = open_with(only_cache)
  expect tab.texts(css(".receipt dd")) == ["100", "25", "+50.0 t", "−7.6 t", "+42.4 t"]
  expect stamp(tab) == "Doesn't break even within the new machines' life"
}

test "a line that saves no electricity is flagged in a total that pays back, until it's taken off" {
  var mixed = sample_plan()
  mixed.replace("cache", from_july("furnace"))
  tab = open_with(mixed)
  expect tab.texts(css(".losing")) == ["1 line doesn't break even."]
  tab.click("Keep Cache")
  expect tab.count(css(".losing")) == 0
}

test "with no figure for building the old machines, there's no footnote about it" {
  var unstated = sample_plan()
  unstated.keep("cache")
  unstated.put_group("web", Group { ..web, sunk_kg: none })
  tab = open_with(unstated)
  expect net(tab) == "−208.6 t" and tab.count(css(".sunk")) == 0
}

test "the bill gives its cost, and exactly the budget isn't over, on screen and in print" {
  set_time_limit(2m)
  tab = open_tab("/")
  expect costs(tab) == ["Cost 18,622,700", "Budget none"]
  for (budget, standing) in [
    ("18,622,701", "Left 1"),
    ("18,622,700", "Left 0"),
    ("18,622,699", "Over by 1"),
    ("0", "Over by 18,622,700"),
  ] {
    set_budget(tab, budget)
    for is_printing in [true, false] {
      tab.set_printing(is_printing)
      expect costs(tab) == ["Cost 18,622,700", "Budget {budget}", standing]
      expect net(tab) == "−7,756.6 t"
    }
  }
}

test "going over the budget doesn't block an edit, or change the order" {
  // It takes 3 more of Condor, and 5, 7 and 5 more of Heron.
  tab = open_tab("/")
  set_budget(tab, "18622700")
  tab.type("Headroom", "26")
  expect counts(tab) == ["303 ×", "690 ×", "960 ×", "720 ×"]
  expect costs(tab) == ["Cost 18,770,400", "Budget 18,622,700", "Over by 147,700"]
}

test "unpriced lines are counted, and the bill is then never said to be within budget" {
  tab = open_tab("/")
  expect tab.count(css(".unpriced")) == 0
  set_price(tab, "Heron 1S", "")
  expect costs(tab) == ["Cost at least 4,740,000", "Budget none"]
  expect tab.texts(css(".unpriced")) == ["3 lines are unpriced."]
  set_budget(tab, "4000000")
  expect costs(tab)[1..] == ["Budget 4,000,000", "Over by at least 740,000"]
  set_budget(tab, "5000000")
  expect costs(tab) == ["Cost at least 4,740,000", "Budget 5,000,000"]
}

test "a plan with no prices shows costs only while it has a budget" {
  tab = open_unpriced_example()
  expect costs(tab).is_empty() and tab.value("Budget") == ""
  set_budget(tab, "100")
  expect costs(tab) == ["Cost at least 0", "Budget 100"]
  expect tab.texts(css(".unpriced")) == ["4 lines are unpriced."]
  set_budget(tab, "")
  expect costs(tab).is_empty()
}
