import ./machines { Group, Model }
import ./samples { date, fjord, furnace, swift, valley, web }
import ./sites { Site }

// This switches on July 1, 2027, with 20% headroom.
fn line_of(group: Group, site: Site, model: Model) -> Line {
  Line(group, site, model, date("2027-07-01"), 20)
}

fn rows(lines: [Line]) -> List<Text> {
  csv.rows(statement_csv(lines), ',')[1..].map(row => row.join("|"))
}

test "an empty order has just the byte-order mark and the headings" {
  expect statement_csv([])
    == "\u{feff}Group,Site,Machines retired,Model,Machines bought,Headroom (%),Switch date,"
      + "End of life,Manufacturing (t CO2e),Electricity (t CO2e),Net (t CO2e),Breaks even,"
      + "Cost,Cost per tonne\r\n"
}

test "only a line that pays back has a date" {
  // With 20% headroom, 24 Swifts draw 7.88 kW in place of 20, before the building's overhead. Over
  // their life, a watt emits 17.24232 kg at Valley and 0.631296 kg at Fjord.
  lines = [line_of(web, valley, swift), line_of(web, fjord, swift), line_of(web, valley, furnace)]
  expect rows(lines) == [
    "Web|Valley|100|Swift|24|20|2027-07-01|2030-06-30|48.0|-261.2|-213.2|2027-12-08||",
    "Web|Fjord|100|Swift|24|20|2027-07-01|2030-06-30|48.0|-7.7|40.3|Not within its life||",
    "Web|Valley|100|Furnace|10|20|2027-07-01|2029-06-30|30.0|31.2|61.2|Never||",
  ]
}

test "the costs are plain numbers, and a line that adds carbon has none per tonne" {
  // 24 at 5,000 each save 213.2 t.
  priced = Model { ..swift, price: 5000 }
  found = rows([line_of(web, valley, priced), line_of(web, fjord, priced)])
  expect found[0].ends_with("|2027-12-08|120000|563") and found[1].ends_with(" life|120000|")
}

test "a thousand tonnes or more is still a plain number" {
  expect plain_number(-1_234_567_800_000_000_000) == "-1234567.8"
}

test "a name can't spill into the next column, or run as a formula" {
  (name, expected) = each((`Web, "old"`, `Web, "old"`), ("Luleå", "Luleå"), ("=1+1", "'=1+1"))
  row = rows([line_of(Group { ..web, name }, valley, swift)])[0]
  expect row.starts_with("{expected}|Valley|100|")
}

test "a name that looks like a number or a date is marked as text, in each column of names" {
  name = each("3-4", "007", "1E5")
  line = line_of(Group { ..web, name }, Site { ..valley, name }, Model { ..swift, name })
  expect rows([line])
    == ["'{name}|'{name}|100|'{name}|24|20|2027-07-01|2030-06-30|48.0|-261.2|-213.2|2027-12-08||"]
}
