// What Fleet, Models and Sites do alike.
import clock { FakeClock }
import test_tabs { BrowserTab, css, open_tab }
import ../helpers/opening { january_8_ms, open_sample }
import ../helpers/reading { costs, net, stamp }

with test_tabs
with Clock = FakeClock { ms: january_8_ms }

test "each screen sorts by a figure, which gives Undo no step" {
  tab = open_tab("/")
  for (screen, heading, first_names) in [
    (
      "Fleet",
      "Machines",
      "Ad ranking 2025, Search index 2019, Video encoding 2021, Photo cache 2020",
    ),
    ("Models", "Price", "Wren refurbished, Heron 1S, Condor 2S"),
    ("Sites", "PUE", "North Sweden, Nebraska, Ireland, Singapore"),
  ] {
    for button in [screen, heading] { tab.click(button) }
    expect tab.texts(css("td strong")).join(", ").starts_with(first_names)
    expect tab.is_disabled("Undo")
  }
}

// Two tabs change different fields of one record, and the second saves first. This returns the
// first, on the statement.
fn edit_in_two_tabs(screen: Str, name: Str, mine: (Str, Str), theirs: (Str, Str)) -> BrowserTab {
  (first, second) = (open_tab("/"), open_tab("/"))
  for tab in [first, second] {
    for button in [screen, "Edit {name}"] { tab.click(button) }
  }

  first.type(mine.0, mine.1)
  second.type(theirs.0, theirs.1)
  second.click("Save")
  saved = second.stored(:unsent, "plan")

  // The first press stops to show both changes.
  first.click("Save")
  expect first.value(mine.0) == mine.1 and first.value(theirs.0) == theirs.1
  expect first.stored(:unsent, "plan") == saved
  for button in ["Save", "Statement"] { first.click(button) }
  first
}

test "two tabs that edit one model at once both keep their changes" {
  tab = edit_in_two_tabs("Models", "Heron 1S", ("Price of one", "6,000"), ("Life in years", "6"))
  expect net(tab) == "−8,703.4 t" and costs(tab)[0] == "Cost 18,858,000"
}

test "two tabs that edit one site at once both keep their changes" {
  tab = edit_in_two_tabs("Sites", "Ireland", ("Overhead (PUE)", "1.25"), ("Year later", "2032"))
  expect net(tab) == "−7,526.2 t" and stamp(tab) == "Breaks even Jan 25, 2029"
}

fn rename(tab: BrowserTab, screen: Str, from: Str, to: Str) {
  for button in [screen, "Edit {from}"] { tab.click(button) }
  tab.type("Name", to)
  tab.click("Save")
}

test "each form refuses a name that's too long, or only spaces" {
  (screen, name) = each(("Fleet", "News feed 2018"), ("Models", "Heron 1S"), ("Sites", "Ireland"))
  tab = open_tab("/")
  rename(tab, screen, name, each("N".repeat(61), " ".repeat(3)))
  expect tab.texts(css(".field-error")) == ["Give a name of up to 60 characters."]
  expect tab.stored(:unsent, "plan") is none
}

test "the longest name is saved, and so is one that another group or site has" {
  tab = open_tab("/")
  for (screen, from, to, namesakes) in [
    ("Models", "Heron 1S", "N".repeat(60), 1),
    ("Fleet", "News feed 2018", "Messaging 2018", 2),
    ("Sites", "Ireland", "Nebraska", 2),
  ] {
    rename(tab, screen, from, to)
    expect tab.texts(css("td strong")).count(name => name == to) == namesakes
  }

  tab.click("Statement")
  expect net(tab) == "−7,756.6 t"
}

test "each form's title says whether it adds or edits" {
  (screen, noun, name) =
    each(("Fleet", "group", "Web"), ("Models", "model", "Swift"), ("Sites", "site", "Fjord"))
  tab = open_sample()
  for button in [screen, "Add a {noun}"] { tab.click(button) }
  expect tab.texts(css("dialog h2")) == ["New {noun}"]
  for button in ["Cancel", "Edit {name}"] { tab.click(button) }
  expect tab.texts(css("dialog h2")) == ["Edit {noun}"]
}
