import test_tabs { css, open_tab, role }
import ../helpers/opening { open_sample, open_with }
import ../helpers/reading { costs, net }
import ../helpers/steps {
  choose_file, choose_from_menu, download_csv, set_budget, set_count, set_price,
}
import ../rules/samples { gas_site, level_model, rack_plan, short_lived }

with test_tabs

test "a saved plan opens in another browser" {
  mine = open_sample()
  choose_from_menu(mine, "Save the plan to a file")
  theirs = open_tab("/", browser: "colleague")
  choose_file(theirs, mine.downloads()[0].body)
  expect theirs.texts(role(:tabpanel)) == mine.texts(role(:tabpanel))
}

test "a file that isn't a plan changes nothing" {
  tab = open_sample()
  choose_file(tab, each(`{}`, "Dear diary").bytes)
  expect tab.is_visible("That file isn't a valid plan, so nothing has changed.")
  expect net(tab) == "−166.2 t"
}

test "the CSV has each line's figures as plain numbers" {
  tab = open_sample()
  expect download_csv(tab).map(cells => cells.join(",")) == [
    "Web,Valley,100,Swift,25,25,2027-07-01,2030-06-30,50.0,-258.6,-208.6,2027-12-17,,",
    "Cache,Fjord,100,Swift,25,25,2027-07-01,2030-06-30,50.0,-7.6,42.4,Not within its life,,",
  ]
}

test "starting over asks first, and can be undone" {
  tab = open_sample()
  choose_from_menu(tab, "Start an empty plan")
  tab.click("Cancel")
  expect net(tab) == "−166.2 t"
  choose_from_menu(tab, "Start an empty plan")
  tab.click("Replace my plan")
  expect net(tab) == "0.0 t"
  tab.click("Undo")
  expect net(tab) == "−166.2 t"
}

test "opening a file asks before it replaces any work" {
  tab = open_sample()
  choose_file(tab, json.encode(Plan()).bytes)
  (button, expected) = each(("Cancel", "−166.2 t"), ("Replace my plan", "0.0 t"))
  tab.click(button)
  expect net(tab) == expected
}

test "a file that was turned down can be chosen again, and so can another after it" {
  tab = open_sample()
  for (button, expected) in [
    ("Cancel", "−166.2 t"),
    ("Replace my plan", "0.0 t"),
  ] {
    choose_file(tab, json.encode(Plan()).bytes)
    tab.click(button)
    expect net(tab) == expected
  }

  choose_file(tab, json.encode(example_plan()).bytes)
  expect tab.is_visible("Keep Messaging 2018")
}

test "the example can be loaded again" {
  tab = open_sample()
  choose_from_menu(tab, "Load the example")
  tab.click("Replace my plan")
  expect tab.texts(role(:tabpanel)) == open_tab("/", browser: "newcomer").texts(role(:tabpanel))
}

test "a plan file keeps the order that its models were added in, which settles a tie" {
  seven = level_model("Seven", 300, 1400, 7)
  var theirs = rack_plan(gas_site, [seven, short_lived])
  theirs.keep("rack")
  var mine = rack_plan(gas_site, [short_lived, seven])
  mine.keep("rack")
  tab = open_with(mine)
  expect tab.texts(css(".kept p")) == ["Short would save 2,722.8 t."]
  choose_file(tab, json.encode(theirs).bytes)
  tab.click("Replace my plan")
  expect tab.texts(css(".kept p")) == ["Seven would save 3,810.5 t."]
}

test "prices, the budget and remembered dates go into a plan file" {
  mine = open_tab("/")
  set_price(mine, "Condor 2S", "16000")
  set_budget(mine, "9000000")
  mine.click("Keep Photo cache 2020")
  choose_from_menu(mine, "Save the plan to a file")
  theirs = open_tab("/", browser: "colleague")
  choose_file(theirs, mine.downloads()[0].body)
  expect costs(theirs) == ["Cost 13,060,000", "Budget 9,000,000", "Over by 4,060,000"]
  expect theirs.texts(css(".kept .switch")) == ["Switch date Jul 1, 2027"]
}

test "her count goes into a plan file" {
  mine = open_tab("/")
  set_count(mine, "Video encoding 2021", "720")
  choose_from_menu(mine, "Save the plan to a file")
  theirs = open_tab("/", browser: "colleague")
  choose_file(theirs, mine.downloads()[0].body)
  expect net(theirs) == "−7,614.3 t" and theirs.is_visible("Your count is 720. The page's is 685.")
  expect theirs.texts(role(:tabpanel)) == mine.texts(role(:tabpanel))
}
