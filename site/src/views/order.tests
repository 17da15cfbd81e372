import test_tabs { BrowserTab, css, open_tab }
import ../helpers/opening { open_sample, open_unpriced_example }
import ../helpers/reading { cells, counts }
import ../helpers/steps { download_csv, set_price }

with test_tabs

test "each line shows its size, its carbon, and its break-even date or that it has none" {
  tab = open_sample()
  expect tab.texts(css("#order td .titled small")) == ["100 in Valley", "100 in Fjord"]
  expect counts(tab) == ["25 ×", "25 ×"]
  expect cells(tab, :manufacturing) == ["+50.0 t", "+50.0 t"]
  expect cells(tab, :electricity) == ["−258.6 t", "−7.6 t"]
  expect cells(tab, :net) == ["−208.6 t", "+42.4 t"]
  expect tab.texts(css("#order .verdict strong")) == ["Dec 17, 2027", "Not within its life"]
  expect tab.texts(css("#order .verdict small")) == ["in month 6 of 36", "15% repaid after 3 years"]
  expect tab.texts(css("#order td .saved")) == ["−208.6 t"]
  expect tab.texts(css("#order td .owed")) == ["+42.4 t", "Not within its life"]
}

test "another model resizes just its own line, and outlasts a reload" {
  tab = open_sample()
  tab.type("Model for Web", "Furnace")
  tab.reload()
  expect counts(tab) == ["10 ×", "25 ×"]
  expect cells(tab, :electricity) == ["+31.2 t", "−7.6 t"]
  expect tab.texts(css("#order .verdict strong")) == ["Never", "Not within its life"]
  expect tab.texts(css("#order .verdict small"))[0] == "saves no electricity"
  expect tab.count(css("#order .verdict .owed")) == 2
}

test "after a sort, a row's button still takes off its own line" {
  tab = open_sample()
  tab.click("Retire")
  expect cells(tab, :net) == ["+42.4 t", "−208.6 t"]
  tab.click("Keep Cache")
  expect cells(tab, :net) == ["−208.6 t"]
  tab.click("Keep Web")
  expect tab.is_visible("Nothing is on the order yet.") and tab.count(css(".stamp")) == 0
}

test "each figure's column sorts by its own figure" {
  // With Furnace, Web takes the least to build, but does worst on electricity and overall.
  (heading, expected) = each(
    ("Manufacturing", "Web Cache Batch"),
    ("Electricity", "Batch Cache Web"),
    ("Net", "Batch Cache Web"),
    ("Breaks even", "Batch Web Cache"),
  )
  tab = open_sample()
  tab.type("Model for Web", "Furnace")
  tab.click("Replace Batch")
  tab.click(heading)
  expect tab.texts(css("#order td .link")).join(" ") == expected
}

test "the order sorts by the name of the model that's bought" {
  tab = open_tab("/")
  tab.type("Model for Photo cache 2020", "Wren refurbished")
  tab.type("Model for Messaging 2018", "Condor 2S")
  tab.click("Buy")
  expect tab.texts(css("#order td .link"))
    == ["News feed 2018", "Messaging 2018", "Video encoding 2021", "Photo cache 2020"]
}

fn csv_costs(tab: BrowserTab) -> List<Text> { download_csv(tab).map(row => row[12..].join("|")) }

test "each line shows its cost and its cost per tonne, and the CSV has the same" {
  tab = open_tab("/")
  expect cells(tab, :cost) == ["4,740,000", "4,041,500", "5,622,700", "4,218,500"]
  expect cells(tab, :cost_per_tonne) == ["927", "1,900", "4,951", "–"]
  expect csv_costs(tab) == ["4740000|927", "4041500|1900", "5622700|4951", "4218500|"]
}

test "an unpriced line says so, and its costs are blank in the CSV" {
  tab = open_tab("/")
  set_price(tab, "Heron 1S", "")
  expect cells(tab, :cost) == ["4,740,000", "Unpriced", "Unpriced", "Unpriced"]
  expect cells(tab, :cost_per_tonne) == ["927", "–", "–", "–"]
  expect csv_costs(tab) == ["4740000|927", "|", "|", "|"]
}

test "the order sorts by either cost as a number, with those that have none last" {
  (column, expected) = each(
    (Column.cost, "4,041,500 4,218,500 5,622,700 30,000,000"),
    (Column.cost_per_tonne, "1,900 4,951 5,865 –"),
  )
  tab = open_tab("/")
  set_price(tab, "Condor 2S", "100000")
  tab.click(column.heading)
  expect cells(tab, column).join(" ") == expected
}

test "the example as it was saved before prices has the same carbon, and no costs until it has one" {
  tab = open_unpriced_example()
  expect cells(tab, :net) == ["−5,115.3 t", "−2,127.6 t", "−1,135.6 t", "+621.9 t"]
  expect tab.texts(css(".receipt dd"))
    == ["9,600", "2,653", "+4,346.6 t", "−12,103.2 t", "−7,756.6 t"]
  expect tab.count(css("#order th")) == 7 and not tab.screen().contains("npriced")
  set_price(tab, "Wren refurbished", "1450")
  expect tab.count(css("#order th")) == 9 and tab.screen().contains("npriced")
  tab.click("Undo")
  expect tab.count(css("#order th")) == 7
}
