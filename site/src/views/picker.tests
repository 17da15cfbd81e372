// The budget's field. What the button beside it picks is in ../pick.tests.
import clock { FakeClock }
import random
import test_tabs { css, open_tab, wait }
import ../helpers/opening { january_8_ms, open_sample }
import ../helpers/reading { costs, net }
import ../helpers/steps { pick_within_budget, set_budget }
import ../screen { Screen }

with test_tabs
with Clock = FakeClock { ms: january_8_ms }

test "a budget is saved, outlasts a reload, and is undone in one step" {
  tab = open_tab("/")
  tab.type("Budget", "1000000000000")
  tab.click("Set the budget")
  tab.reload()
  expect costs(tab)[1] == "Budget 1,000,000,000,000" and tab.browser_messages().is_empty()
  set_budget(tab, "")
  expect costs(tab)[1] == "Budget none"
  tab.click("Undo")
  expect tab.value("Budget") == "1000000000000" and tab.is_disabled("Undo")
}

test "a budget that's out of range, or isn't a whole number, is refused in plain words" {
  (typed, reason) = each(
    ("-1", "Give a whole number from 0 to a trillion, or leave it blank."),
    ("−1", "Give a whole number from 0 to a trillion, or leave it blank."),
    ("1000000000001", "Give a whole number from 0 to a trillion, or leave it blank."),
    ("12.5", "Enter a whole number."),
    ("plenty", "Enter a whole number."),
  )
  tab = open_tab("/")
  set_budget(tab, "500")
  tab.type("Budget", typed)
  if each(false, true) { tab.press("enter") } else { tab.click("Set the budget") }
  expect tab.screen().contains(reason) and costs(tab)[1] == "Budget 500"
}

test "nothing is picked while a refused budget is in the field, until it's mended or cleared" {
  tab = open_tab("/")
  tab.type("Budget", "-1")
  tab.click("Pick the lowest-carbon order")
  expect tab.is_disabled("Undo") and tab.is_focused("Budget")
  tab.type("Budget", "")
  tab.click("Pick the lowest-carbon order")
  expect tab.is_visible("Replace Messaging 2018") and tab.count(css(".field-error")) == 0
}

test "after either button, the field shows the budget as it's saved" {
  tab = open_tab("/")
  tab.type("Budget", "7,000")
  tab.click(each("Set the budget", "Pick the lowest-carbon order"))
  expect tab.value("Budget") == "7000"
}

test "the field follows a budget that another tab sets" {
  (first, second) = (open_tab("/"), open_tab("/"))
  set_budget(first, "500")
  set_budget(second, "700")
  expect first.value("Budget") == "700" and costs(first)[1] == "Budget 700"
}

test "a budget that's typed over and then put back doesn't hold up the button" {
  tab = open_tab("/")
  set_budget(tab, "500")
  tab.focus("Budget")
  for key in ["end", "7", "backspace"] { tab.press(key) }
  pick_within_budget(tab)
  expect costs(tab) == ["Cost 0", "Budget 500", "Left 500"]
}

test "a budget that's been typed or cleared doesn't move a button in the middle of a press" {
  // With no prices, the bill has rows about money only while there's a budget.
  tab = open_sample()
  set_budget(tab, "0")
  tab.type("Budget", "")
  height = tab.bounding_box(css(".receipt")).height
  tab.press("tab")
  expect tab.bounding_box(css(".receipt")).height == height
  tab.focus("Budget")
  tab.click("Pick the lowest-carbon order within budget")
  expect tab.texts(css(".kept strong")) == ["Cache"] and costs(tab).is_empty()
}

table Entry | text: Str | budget: Str? {
  blank     | ""        | ""
  small     | "500"     | "500"
  commas    | "7,000"   | "7000"
  refused   | "plenty"  | none
}

type Step = enter(Entry) | send | visit(Screen) | set_in_other_tab(Entry) | reload

fn drawn_steps(seed: Int) -> List<Step> {
  var rng = random.new(seed), steps = List<Step>()
  for _ in 0..40 {
    entry = Entry.all[rng.below(Entry.all.size)]
    steps.push(match rng.below(12) {
      0..=3 => :enter(entry)
      4 => :send
      5..=7 => :visit(:statement)
      8 | 9 => :visit(Screen.all[1 + rng.below(3)])
      10 => :set_in_other_tab(entry)
      else => :reload
    })
  }

  steps + [:visit(:statement), :reload]
}

test "what's typed stays until it's set, and a reload asks just while it isn't" {
  set_time_limit(2m)
  (tab, other) = (open_sample(), open_tab("/"))
  var saved = "", unset: Entry? = none, shown = Screen.statement, questions = 0
  for step in drawn_steps(each(1..=8)) {
    match step {
      :enter(entry) => if shown == :statement {
        tab.type("Budget", entry.text)
        unset = entry
      }
      :send => if shown == :statement {
        tab.click("Set the budget")
        if unset?.budget is some(budget) { (saved, unset) = (budget, none) }
      }
      :visit(next) => {
        tab.click(next.title)
        shown = next
      }
      :set_in_other_tab(entry) => if entry.budget is some(budget) {
        set_budget(other, budget)
        saved = budget
      }
      :reload => {
        // A test's tab agrees to leave.
        tab.reload()
        if unset is not none { questions += 1 }
        (unset, shown) = (none, :statement)
      }
    }

    if unset?.text == saved { unset = none }
    expect tab.browser_messages().size == questions and other.value("Budget") == saved
    if shown == :statement { expect tab.value("Budget") == (unset?.text else saved) }
  }
}

test "Undo on another screen leaves what's typed, and it can be mended in the middle" {
  tab = open_sample()
  set_budget(tab, "500")
  tab.type("Budget", "700")
  for button in ["Fleet", "Undo", "Statement"] { tab.click(button) }
  tab.focus("Budget")
  for key in ["home", "1", "2", "enter"] { tab.press(key) }
  expect costs(tab)[1] == "Budget 12,700"
}

test "a press straight from the budget's field picks for what was typed" {
  set_time_limit(2m)
  tab = open_tab("/")
  tab.resize(each(360, 600, 1280), 1200)
  tab.type("Budget", "6000000")
  box = tab.bounding_box("Pick the lowest-carbon order")
  tab.point_at("Pick the lowest-carbon order", box.width / 2.0, 4.0)
  tab.pointer_down()
  tab.pointer_up()
  wait(1s)
  expect net(tab) == "−6,679.3 t"
}

test "a budget that's typed and not set outlasts a visit to other screens" {
  tab = open_tab("/")
  tab.type("Budget", "6,000,000")
  for screen in ["Fleet", "Models"] { tab.click(screen) }
  tab.click("Statement")
  expect tab.value("Budget") == "6,000,000" and costs(tab)[1] == "Budget none"
  tab.click("Pick the lowest-carbon order")
  wait(1s)
  expect costs(tab)[..2] == ["Cost 5,799,700", "Budget 6,000,000"] and net(tab) == "−6,679.3 t"
}

test "a reload from any screen asks first while a budget isn't set" {
  tab = open_tab("/")
  tab.type("Budget", "6,000,000")
  tab.click(each("Statement", "Fleet", "Models", "Sites"))
  tab.reload()
  expect tab.browser_messages() == ["Leave site?"]
}
