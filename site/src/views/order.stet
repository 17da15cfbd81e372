// The order's lines, with the controls that change them.
import fields
import icons { Icon }
import time
import extra/data_table { column }
import ../rules/costs { cost_of, cost_per_tonne }
import ../rules/line { Line }
import ../rules/payback { payback_of }
import ../rules/plan { OrderLine }
import ../rules/wording { signed_tonnes, with_commas }
import ../store
import ./headroom { HeadroomSlider }
import ./kept { KeptGroups }
import ./line_sheet { LineSheet }
import ./own_count { CountNote }
import ./picker { Picker }
import ./switch_day { SwitchDay }
import ./tables { all_rows }
import ./verdict { Balance, Verdict }

var opened_id: Text? = none
live opened = if @opened_id is some(id) { store.order_line(id) } else { none }

// If another tab removes the open line, its sheet mustn't spring back when the line does.
task forget_removed_line {
  run while @opened is none

  @opened_id = none
}

// The table sorts by these, and each cell is drawn from the line itself.
data Row {
  id: Text,
  group: Text,
  model: Text,
  manufacturing: F64,
  electricity: F64,
  net: F64,
  break_even: time.Date?,
  cost: F64?,
  cost_per_tonne: F64?,
}

pub Row is fields.Fields

fn row_of(entry: OrderLine) -> Row {
  bill = entry.line.final_bill()
  Row {
    id: entry.group_id,
    group: entry.line.group.name,
    model: entry.line.model.name,
    manufacturing: F64(bill.manufacturing),
    electricity: F64(-bill.electricity_saved()),
    net: F64(bill.balance()),
    break_even: if payback_of(entry.line) is :on(day) {
      time.Date.from_day_number(day)
    } else {
      none
    },
    cost: cost_of(entry.line).map(cost => F64(cost)),
    cost_per_tonne: cost_per_tonne(entry.line).map(cost => F64(cost)),
  }
}

pub view Order() {
  var query = all_rows
  live columns = [
    column("group", "Retire", cell_class: "wrap"),
    column("model", "Buy"),
    column("manufacturing", "Manufacturing"),
    column("electricity", "Electricity"),
    column("net", "Net"),
    column("break_even", "Breaks even"),
    column("cost", "Cost", hidden: not store.shows_costs),
    column("cost_per_tonne", "Cost per tonne", hidden: not store.shows_costs),
    data_table.actions_column("Actions"),
  ]
  live table = data_table.table(
    store.order_lines.map(row_of),
    row => row.id,
    @columns,
    @query,
    on.query: @query = value,
  )

  <section class="panel" id="order" tabindex="-1">
    <header>
      <hgroup>
        <h2>"The order"</h2>
        <p>"Whole machines, sized for peak work plus headroom. Open a line for its workings."</p>
      </hgroup>
      <HeadroomSlider/>
    </header>
    <Picker/>
    <data_table.Table table={@table} label="Order lines" empty="Nothing is on the order yet.">
      view cell(row, field) {
        if store.order_line(row.id) is some(entry) { <Cell entry={entry} field={field}/> }
      }
    </data_table.Table>
    <KeptGroups/>
  </section>
  if @opened is some(entry) {
    <LineSheet key={entry.group_id} entry={entry} on.close={@opened_id = none}/>
  }
}

view Cell(entry: OrderLine, field: Str) {
  line = entry.line

  match field {
    "group" => <div class="titled">
      <button class="link" on.click={@opened_id = entry.group_id}>{line.group.name}</button>
      <small>"{line.group.count.with_commas()} in {line.site.name}"</small>
    </div>
    "model" => <div class="buy">
      <ModelChoice entry={entry}/>
      <CountNote line={line}/>
      <SwitchDay start={entry.purchase.start}/>
    </div>
    "break_even" => <Verdict line={line}/>
    "actions" => <button
      class="ghost icon"
      aria-label="Keep {line.group.name}"
      data-tip="Take off the order"
      on.click={store.keep(entry.group_id)}
    >
      <Icon name={icons.x}/>
    </button>
    else => <span class="digits"><Figure line={line} field={field}/></span>
  }
}

view Figure(line: Line, field: Str) {
  match field {
    "manufacturing" => "{signed_tonnes(line.manufacturing())}"
    "electricity" => "{signed_tonnes(-line.final_bill().electricity_saved())}"
    "net" => <Balance amount={line.final_bill().balance()}/>
    "cost" => if cost_of(line) is some(cost) { "{with_commas(cost)}" } else { "Unpriced" }
    else => if cost_per_tonne(line) is some(cost) { "{with_commas(cost)}" } else { "–" }
  }
}

view ModelChoice(entry: OrderLine) {
  <div class="purchase">
    <strong>"{entry.line.count.with_commas()} ×"</strong>
    <div class="choice">
      <select
        aria-label="Model for {entry.line.group.name}"
        value={entry.purchase.model_id}
        on.change={store.replace(entry.group_id, entry.purchase.with_model(value))}
      >
        for id, model in store.current.models { <option value={id}>{model.name}</option> }
      </select>
      <span>{entry.line.model.name}</span>
    </div>
  </div>
}
