import test_tabs { BrowserTab, css, open_tab }
import ../helpers/opening { open_sample }

with test_tabs

// `path` is the buttons that open the form, and `text` is something to type in its `field`.
type Form { path: List<Text>, field: Text, text: Text, send: Text = "Save" }

fn each_form() -> Form {
  each(
    Form { path: ["Sites", "Add a site"], field: "Name", text: "Isle" },
    Form { path: ["Fleet", "Add a group"], field: "Work at peak", text: "12k" },
    Form { path: ["Models", "Add a model"], field: "Watts at idle", text: "90" },
    site_form,
    group_form,
    model_form,
    date_form,
    count_form,
    Form { ..count_form, text: "many" },
  )
}

const site_form = Form { path: ["Sites", "Edit Fjord"], field: "Year later", text: "2040" }
const group_form = Form { path: ["Fleet", "Edit Web"], field: "Work at peak", text: "9000" }
const model_form = Form { path: ["Models", "Edit Swift"], field: "Life in years", text: "7" }
const date_form = Form { path: ["Web"], field: "Switch date", text: "2029-01-01", send: "Set" }
const count_form = Form { path: ["Web"], field: "Your count", text: "30", send: "Set your count" }
const budget_form = Form { path: [], field: "Budget", text: "500", send: "Set the budget" }

fn open_form(form: Form) -> BrowserTab {
  tab = open_sample()
  for button in form.path { tab.click(button) }
  tab
}

test "no form lets go of what's typed until the planner agrees" {
  set_time_limit(2m)
  form = each_form()
  tab = open_form(form)
  tab.type(form.field, form.text)
  tab.press("escape")
  tab.click("Keep editing")
  expect tab.value(form.field) == form.text
  tab.press("escape")
  tab.click("Discard")
  expect tab.count(css("dialog")) == 0 and tab.is_disabled("Undo")
}

test "the browser asks before it leaves any form with something typed in it" {
  set_time_limit(2m)
  form = each_form()
  tab = open_form(form)
  tab.type(form.field, form.text)
  tab.reload()
  expect tab.browser_messages() == ["Leave site?"]
}

test "closing a line's sheet doesn't silently drop a date that wasn't set" {
  tab = open_form(date_form)
  tab.type(date_form.field, date_form.text)
  for button in ["Close", "Keep editing", "Set", "Close", "Web"] { tab.click(button) }
  expect tab.value(date_form.field) == date_form.text
}

test "nothing is asked about a form that's untouched, or has been sent" {
  set_time_limit(2m)
  form = each(site_form, group_form, model_form, date_form, count_form)
  tab = open_form(form)
  if each(false, true) {
    tab.type(form.field, form.text)
    tab.click(form.send)
  }

  if each(false, true) { tab.press("escape") } else { tab.reload() }
  expect tab.count(css("dialog")) == 0 and tab.browser_messages().is_empty()
}

test "the switch date counts as unsaved just when it differs from the saved one" {
  tab = open_form(date_form)
  other = open_tab("/")
  other.click("Web")
  setter = if each(false, true) { tab } else { other }
  setter.type(date_form.field, date_form.text)
  setter.click("Set")
  typed = each("2027-07-01", "2029-01-01")
  tab.type(date_form.field, typed)
  tab.click("Close")
  expect tab.is_visible("Keep editing") == (typed != date_form.text)
}

test "a form that was refused is still guarded" {
  tab = open_sample()
  for button in ["Models", "Edit Swift"] { tab.click(button) }
  tab.type("Watts at idle", "9000")
  tab.click("Save")
  tab.press("escape")
  tab.click("Keep editing")
  expect tab.value("Watts at idle") == "9000"
}

// A field may hold anything, and `screen` doesn't read it, so paper mustn't have one.
fn on_paper(tab: BrowserTab) -> Text {
  tab.set_printing(true)
  expect not tab.is_visible(css("input, select, textarea"))
  printed = tab.screen()
  tab.set_printing(false)
  printed
}

test "nothing that's typed and not set, or refused, changes the paper, and printing keeps it" {
  set_time_limit(2m)
  form = each(date_form, count_form, budget_form)
  refused = if form == date_form { "1999-12-31" } else { "many" }
  tab = open_form(form)
  before = on_paper(tab)
  for text in [form.text, "", refused] {
    tab.type(form.field, text)
    if text == refused { tab.click(form.send) }
    expect on_paper(tab) == before and tab.value(form.field) == text
  }

  expect tab.is_disabled("Undo")
}

test "another tab's date takes the place of a typed one, but its count or budget doesn't" {
  (form, theirs, shown) = each(
    (date_form, "2030-01-01", "2030-01-01"),
    (count_form, "40", count_form.text),
    (budget_form, "700", budget_form.text),
  )
  (tab, other) = (open_form(form), open_tab("/"))
  tab.type(form.field, form.text)

  // No field is rewritten while it has the focus.
  tab.focus(form.send)
  for button in form.path { other.click(button) }
  other.type(form.field, theirs)
  other.click(form.send)
  expect tab.value(form.field) == shown
  tab.reload()
  expect tab.browser_messages().has("Leave site?") == (shown != theirs)
}
