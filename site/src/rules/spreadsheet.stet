// The statement as CSV.
import csv
import time { Date }
import ./carbon { Micrograms }
import ./costs { Money, cost_of, cost_per_tonne }
import ./line { Line }
import ./payback { payback_of }
import ./wording { tonnes }

const headings: List<Text> = [
  "Group", "Site", "Machines retired", "Model", "Machines bought", "Headroom (%)", "Switch date",
  "End of life", "Manufacturing (t CO2e)", "Electricity (t CO2e)", "Net (t CO2e)", "Breaks even",
  "Cost", "Cost per tonne",
]

pub fn statement_csv(lines: [Line]) -> Text {
  // The group, the site and the model are :words, or a spreadsheet would take 3-4 for a date.
  var writer = csv.Writer.for_people(',', columns: [:words, :words, :general, :words])
  writer.write_row(headings)
  for line in lines { writer.write_row(cells(line)) }

  // Without this byte-order mark, Excel garbles any name that isn't ASCII.
  "\u{feff}{writer.take_text()}"
}

fn cells(line: Line) -> List<Text> {
  claim result.size == headings.size

  // One cell reads back as the line's break-even date, and as no date if it ends up in debt.
  spec stated = Date.parse(result[11])
  claim if payback_of(line) is :on(day) { stated == Date.from_day_number(day) }
  claim if line.final_bill().balance() > 0 { stated is none }

  // A line that has no date says so, where a blank would look like an oversight.
  claim headings[11] == "Breaks even" and not result[11].is_empty()

  // Someone who orders from the file gets the count that covers the work.
  claim headings[4] == "Machines bought" and result[4].to_int() == line.count

  // An unpriced line's cost is blank, and never 0.
  claim headings[12] == "Cost" and if line.model.price is none { result[12].is_empty() }
  claim if cost_of(line) is some(cost) { result[12] == "{cost}" }

  bill = line.final_bill()
  [
    line.group.name,
    line.site.name,
    "{line.group.count}",
    line.model.name,
    "{line.count}",
    "{line.headroom}",
    "{Date.from_day_number(line.first_day)}",
    "{Date.from_day_number(line.last_day)}",
    plain_number(bill.manufacturing),
    plain_number(-bill.electricity_saved()),
    plain_number(bill.balance()),
    match payback_of(line) {
      :on(day) => "{Date.from_day_number(day)}"
      :too_slow => "Not within its life"
      :no_saving => "Never"
    },
    number_or_blank(cost_of(line)),
    number_or_blank(cost_per_tonne(line)),
  ]
}

fn number_or_blank(amount: Money?) -> Text {
  if amount is some(known) { "{known}" } else { "" }
}

// This starts from the page's wording, so that the two always round alike.
fn plain_number(carbon: Micrograms) -> Text {
  tonnes(carbon).replace(",", "").replace("−", "-").replace(" t", "")
}
