// The order at each width, and on paper.
import random
import test_tabs { BoundingBox, BrowserTab, css, open_tab }
import ./helpers/opening { open_unpriced_example, open_with }
import ./helpers/reading { cells }
import ./helpers/steps { set_count }
import ./rules/example { example_plan }
import ./rules/machines { Group, Machine, Model, Name }
import ./rules/samples { gas_site, rack, rack_plan }
import ./views/order { Column }

with test_tabs

// These are on both sides of each change of layout.
const widths = [320, 390, 640, 700, 768, 769, 900, 1100, 1247, 1248, 1600]

fn is_inside(inner: BoundingBox, outer: BoundingBox) -> Bool {
  outer.x - 1.0 <= inner.x and inner.x + inner.width <= outer.x + outer.width + 1.0
}

fn is_inside_vertically(inner: BoundingBox, outer: BoundingBox) -> Bool {
  outer.y - 1.0 <= inner.y and inner.y + inner.height <= outer.y + outer.height + 1.0
}

// A card draws a label beside its figure, a line of two rows draws it above, and a table has
// headings.
fn is_labeled(tab: BrowserTab, column: Column, width: Int) -> Bool {
  selector = "#order tbody tr:first-child td[data-label='{column.heading}']"
  cell = tab.bounding_box(css(selector))
  figure = tab.bounding_box(css("{selector} > *"))
  if width <= 768 { return figure.x > cell.x + 80.0 }
  if width < 1248 { return figure.y > cell.y + 12.0 }
  is_inside(figure, tab.bounding_box(css("#order th[aria-label='{column.heading}']")))
}

fn expect_all_to_show(tab: BrowserTab, count: Int) {
  panel = tab.bounding_box(css("#order"))
  boxes = tab.bounding_boxes(css("#order td :is(.digits, .verdict, .purchase strong, .link)"))
  expect boxes.size == count and boxes.all(box => is_inside(box, panel))
  expect boxes.all(box => boxes.count(other => other.overlaps(box)) == 1)
  expect not tab.overflows_horizontally(css("#order .data-table"))
  expect not tab.overflows_horizontally(css("html"))
}

test "at any width and on paper, each figure shows on one line, with its label" {
  set_time_limit(2m)
  has_costs = each(false, true)
  tab = if has_costs { open_tab("/") } else { open_unpriced_example() }
  var figures: List<Column> = [:manufacturing, :electricity, :net, :break_even]
  if has_costs { figures += [:cost, :cost_per_tonne] }
  for width in widths {
    tab.resize(width, 900)
    expect_all_to_show(tab, 4 * (figures.size + 2))
    expect tab.bounding_boxes(css(".digits")).all(box => box.height < 30.0)
    for column in figures { expect is_labeled(tab, column, width) }
  }

  tab.resize(720, 1000)
  tab.set_printing(true)
  expect_all_to_show(tab, 4 * (figures.size + 2))
  expect tab.bounding_boxes(css(".digits")).all(box => box.height < 20.0)
  expect tab.texts(css("#order th")).join(", ")
    == "Retire, Buy, Manufacturing, Electricity, Net, Breaks even"
      + if has_costs { ", Cost, Cost per tonne" } else { "" }
}

test "the longest figures and names aren't cut off, at any width or on paper" {
  set_time_limit(2m)
  most = 1_000_000_000_000
  machine = Machine { capacity: 1, idle_watts: 0, full_watts: 0 }
  name = "M".repeat(60)
  mite = Model { name, machine, manufacturing_kg: 1, life_years: 20, price: 10_000_000 }
  giant = Machine { capacity: most, idle_watts: 100_000, full_watts: 100_000 }
  var extreme = rack_plan(gas_site, [mite])
  extreme.put_group("rack", Group {
    ..rack,
    name,
    count: 1_000_000,
    machine: giant,
    peak_work: most,
  })

  tab = open_with(extreme)
  for width in widths {
    tab.resize(width, 900)
    expect_all_to_show(tab, 8)
  }

  tab.resize(720, 1000)
  tab.set_printing(true)
  expect_all_to_show(tab, 8)
}

test "between cards and columns, the headings still sort" {
  tab = open_tab("/")
  tab.resize(900, 900)
  tab.click("Cost")
  expect cells(tab, :cost) == ["4,041,500", "4,218,500", "4,740,000", "5,622,700"]
}

test "the models' prices are in view at any width" {
  set_time_limit(2m)
  tab = open_tab("/")
  tab.click("Models")
  for width in widths {
    tab.resize(width, 900)
    expect tab.is_visible("15,800") and not tab.overflows_horizontally(css(".data-table"))
  }
}

test "the largest count, its note and a refusal aren't cut off or overlapped" {
  set_time_limit(2m)
  machine = Machine { capacity: 1_000_000_000_000, idle_watts: 100_000, full_watts: 100_000 }
  giant = Model {
    name: "Giant",
    machine,
    manufacturing_kg: 1_000_000,
    life_years: 20,
    price: 10_000_000,
  }

  tab = open_with(rack_plan(gas_site, [giant]))
  set_count(tab, "Rack", "1000000")
  expect tab.texts(css(".costs dd"))[0] == "10,000,000,000,000"
  for width in widths {
    tab.resize(width, 900)
    expect_all_to_show(tab, 8)
    expect is_inside(tab.bounding_box(css(".own-count")), tab.bounding_box(css("#order")))
  }

  tab.click("Rack")
  expect tab.texts(css(".sums dd"))[5..] == ["1,000,000,000,000,000,000", "1,000,000,000.0 t"]
  tab.type("Your count", "0")
  tab.press("enter")
  for width in [320, 700, 1600] {
    tab.resize(width, 900)
    boxes = tab.bounding_boxes(css(".settings :is(input, button, .field-error)"))
    expect boxes.size == 5 and boxes.all(box => boxes.count(other => other.overlaps(box)) == 1)
    expect not tab.overflows_horizontally(css("dialog"))
  }
}

// In the example, the first line buys Condor and the other three buy Heron.
fn open_renamed(heron: Name, condor: Name) -> BrowserTab {
  var renamed = example_plan()
  for (id, name) in [("heron", heron), ("condor", condor)] {
    renamed.put_model(id, Model { ..renamed.models[id], name })
  }

  open_with(renamed)
}

// Each name has to be text, since a select cuts its own short, and to lie clear of all around it.
fn expect_models_to_show(tab: BrowserTab, names: List<Text>) {
  expect tab.texts(css(".purchase span")) == names
  expect not tab.overflows_horizontally(css(".purchase, .purchase :not(select, option)"))
  cells = tab.bounding_boxes(css("#order td:has(.purchase)"))
  others = tab.bounding_boxes(css("#order td :is(strong, small, .digits, button)"))
  for i, box in tab.bounding_boxes(css(".purchase span")) {
    expect is_inside(box, cells[i]) and not others.any(other => other.overlaps(box))
  }

  expect_all_to_show(tab, 32)
}

test "each line shows its model's whole name, however alike two are" {
  set_time_limit(2m)
  long = "PowerEdge R7625 2x EPYC 9654 768GB 24x NVMe, rack kit, rev "
  (heron, condor) = each(("PowerEdge R660", "PowerEdge R760"), ("{long}A", "{long}B"))
  tab = open_renamed(heron, condor)
  for width in [320, 700, 1000, 1280, 1920] {
    tab.resize(width, 900)
    expect_models_to_show(tab, [condor, heron, heron, heron])
    expect tab.bounding_boxes(css(".digits")).all(box => box.height < 30.0)
  }
}

test "any name shows whole at any width, with its select under it" {
  set_time_limit(2m)
  var rng = random.new(each(1..=6))
  letters = ["W", "i", "7", "-", "é", "漢", "🖥", "a b"]
  var drawn = ""
  for _ in 0..=rng.below(20) { drawn.add(letters[rng.below(letters.size)]) }

  // A run of W's is wide, and has nowhere to wrap.
  widest = "W".repeat(60)
  tab = open_renamed(drawn, widest)
  for width in [320, 321 + rng.below(448), 769 + rng.below(479), 1248 + rng.below(1312)] {
    tab.resize(width, 900)
    expect_models_to_show(tab, [widest, drawn, drawn, drawn])
    selects = tab.bounding_boxes(css(".purchase select"))
    for i, name in tab.bounding_boxes(css(".purchase span")) {
      expect is_inside(name, selects[i]) and is_inside_vertically(name, selects[i])
    }
  }
}

test "a line's model is changed from its name, by the pointer or the keys" {
  tab = open_renamed("PowerEdge R660", "PowerEdge R760")
  tab.resize(each(320, 1280), 2400)
  tab.point_at("Model for News feed 2018", 20.0, 15.0)
  tab.pointer_down()
  tab.pointer_up()
  expect tab.is_focused("Model for News feed 2018")
  for key in ["escape", "down"] { tab.press(key) }
  expect tab.texts(css(".purchase span"))[0] == "Wren refurbished"
}

test "on a phone, a tablet or a laptop, no break-even date is cut off" {
  width = each(360, 768, 1100)
  tab = open_tab("/")
  tab.resize(width, 800)
  expect not tab.overflows_horizontally(css("html"))
  panel = tab.bounding_box(css("#order"))
  boxes = tab.bounding_boxes(css("#order td :is(.verdict, select)"))
  expect boxes.size == 8 and boxes.all(box => box.x + box.width < panel.x + panel.width)
}
