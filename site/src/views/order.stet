// The order's lines, with the controls that change them.
import fields
import icons { Icon }
import time
import extra/data_table
import ../rules/costs { cost_of, cost_per_tonne }
import ../rules/line { Line }
import ../rules/payback { payback_of }
import ../rules/plan { OrderLine }
import ../rules/wording { signed_tonnes, with_commas }
import ../store
import ./headroom { HeadroomSlider }
import ./kept { KeptGroups }
import ./line_sheet { LineSheet }
import ./own_count { CountNote }
import ./picker { Picker }
import ./switch_day { SwitchDay }
import ./tables { all_rows }
import ./verdict { Balance, Verdict }

var opened_id: Text? = none
live opened = if @opened_id is some(id) { store.order_line(id) } else { none }

// If another tab removes the open line, its sheet mustn't spring back when the line does.
task forget_removed_line {
  run while @opened is none

  @opened_id = none
}

// order.css and the tests find a column by its heading.
pub table Column | heading: Str {
  group          | "Retire"
  model          | "Buy"
  manufacturing  | "Manufacturing"
  electricity    | "Electricity"
  net            | "Net"
  break_even     | "Breaks even"
  cost           | "Cost"
  cost_per_tonne | "Cost per tonne"
  actions        | "Actions"
}

fn Column.for_table(self, shows_costs: Bool) -> data_table.Column {
  match self {
    :group => data_table.column(@name, @heading, cell_class: "wrap")
    :cost | :cost_per_tonne => data_table.column(@name, @heading, hidden: not shows_costs)
    :actions => data_table.actions_column(@heading)
    else => data_table.column(@name, @heading)
  }
}

// A column sorts by the field that has its name. Its cells are drawn from the line itself.
data Row {
  id: Text,
  group: Text,
  model: Text,
  manufacturing: F64,
  electricity: F64,
  net: F64,
  break_even: time.Date?,
  cost: F64?,
  cost_per_tonne: F64?,
}

pub Row is fields.Fields

fn row_of(entry: OrderLine) -> Row {
  bill = entry.line.final_bill()
  Row {
    id: entry.group_id,
    group: entry.line.group.name,
    model: entry.line.model.name,
    manufacturing: F64(bill.manufacturing),
    electricity: F64(-bill.electricity_saved()),
    net: F64(bill.balance()),
    break_even: if payback_of(entry.line) is :on(day) {
      time.Date.from_day_number(day)
    } else {
      none
    },
    cost: cost_of(entry.line).map(cost => F64(cost)),
    cost_per_tonne: cost_per_tonne(entry.line).map(cost => F64(cost)),
  }
}

pub view Order() {
  var query = all_rows
  live columns = Column.all.map(column => column.for_table(store.shows_costs))
  live table = data_table.table(
    store.order_lines.map(row_of),
    row => row.id,
    @columns,
    @query,
    on.query: @query = value,
  )

  <section class="panel" id="order" tabindex="-1">
    <header>
      <hgroup>
        <h2>"The order"</h2>
        <p>"Whole machines, sized for peak work plus headroom. Open a line for its workings."</p>
      </hgroup>
      <HeadroomSlider/>
    </header>
    <Picker/>
    <data_table.Table table={@table} label="Order lines" empty="Nothing is on the order yet.">
      view cell(row, field) {
        column = Column.from_name(field) else panic("the table has only these columns")
        if store.order_line(row.id) is some(entry) { <Cell entry={entry} column={column}/> }
      }
    </data_table.Table>
    <KeptGroups/>
  </section>
  if @opened is some(entry) {
    <LineSheet key={entry.group_id} entry={entry} on.close={@opened_id = none}/>
  }
}

view Cell(entry: OrderLine, column: Column) {
  line = entry.line

  match column {
    :group => <div class="titled">
      <button class="link" on.click={@opened_id = entry.group_id}>{line.group.name}</button>
      <small>"{line.group.count.with_commas()} in {line.site.name}"</small>
    </div>
    :model => <div class="buy">
      <ModelChoice entry={entry}/>
      <CountNote line={line}/>
      <SwitchDay start={entry.purchase.start}/>
    </div>
    :manufacturing => <span class="digits">{signed_tonnes(line.manufacturing())}</span>
    :electricity => <span class="digits">
      {signed_tonnes(-line.final_bill().electricity_saved())}
    </span>
    :net => <span class="digits"><Balance amount={line.final_bill().balance()}/></span>
    :break_even => <Verdict line={line}/>
    :cost => <span class="digits">{cost_of(line).map(with_commas) else "Unpriced"}</span>
    :cost_per_tonne => <span class="digits">{cost_per_tonne(line).map(with_commas) else "–"}</span>
    :actions => <button
      class="ghost icon"
      aria-label="Keep {line.group.name}"
      data-tip="Take off the order"
      on.click={store.keep(entry.group_id)}
    >
      <Icon name={icons.x}/>
    </button>
  }
}

view ModelChoice(entry: OrderLine) {
  <div class="purchase">
    <strong>"{entry.line.count.with_commas()} ×"</strong>
    <div class="choice">
      <select
        aria-label="Model for {entry.line.group.name}"
        value={entry.purchase.model_id}
        on.change={store.replace(entry.group_id, entry.purchase.with_model(value))}
      >
        for id, model in store.current.models { <option value={id}>{model.name}</option> }
      </select>
      <span>{entry.line.model.name}</span>
    </div>
  </div>
}
