// Some lines' carbon, year by year.
import fields
import extra/data_table { column }
import ../rules/line { Line }
import ../rules/totals { YearTotal }
import ../rules/wording { signed_tonnes, tonnes }
import ./tables { all_rows }
import ./verdict { Balance }

data Row { year: Text, position: Int }
pub Row is fields.Fields

pub view YearTable(lines: [Line], label: Str) {
  live years = totals.by_year(lines)
  live rows = List.filled_by(@years.size, i => Row { year: "{@years[i].year}", position: i })

  // A running balance only reads in the order of the years, so no column sorts.
  live columns = [
    column("year", "Year", sortable: false),
    figure("old", "Running the old"),
    figure("new", "Running the new"),
    figure("manufacturing", "Building the new"),
    figure("net", "Net"),
    figure("balance", "Balance"),
  ]
  live table = data_table.table(@rows, row => row.year, @columns, all_rows)

  <data_table.Table table={@table} label={label} class="years">
    view cell(row, field) {
      if @years.get(row.position) is some(total) { <Cell total={total} field={field}/> }
    }
  </data_table.Table>
}

fn figure(field: Str, label: Str) -> data_table.Column {
  column(field, label, numeric: true, has_data: false)
}

view Cell(total: YearTotal, field: Str) {
  match field {
    "year" => <strong>"{total.year}"</strong>
    "old" => "{tonnes(total.bill.old_electricity)}"
    "new" => "{tonnes(total.bill.new_electricity)}"
    "manufacturing" => if total.bill.manufacturing == 0 {
      "–"
    } else {
      "{tonnes(total.bill.manufacturing)}"
    }
    "net" => "{signed_tonnes(total.bill.balance())}"
    else => <Balance amount={total.balance}/>
  }
}
