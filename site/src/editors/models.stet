// The screen of models that could be bought.
import calls
import editing { Draft }
import fields
import form_state
import icons { Icon }
import page
import extra/data_table { column }
import ../rules/machines { Model }
import ../rules/plan { Refusal }
import ../store
import ../views/tables { all_rows }
import ./parts { Figure, FormButtons, FormDialog, MachineFields, RowButtons, form_id }

data Row { id: Text, model: Model }
pub Row is fields.Fields

pub view Models() {
  var edited_id: Text? = none
  var query = all_rows
  live rows = store.current.models.map((id, model) => Row { id, model })
  live columns = [
    column("model.name", "Model", cell_class: "wrap"),
    column("model.machine.capacity", "Work at full load"),
    column("model.machine.idle_watts", "Idle (W)"),
    column("model.machine.full_watts", "Full load (W)"),
    column("model.manufacturing_kg", "To build (kg CO₂e)"),
    column("model.life_years", "Life (years)"),
    column("model.price", "Price"),
    data_table.actions_column("Actions", width: 96),
  ]
  live table = data_table.table(@rows, row => row.id, @columns, @query, on.query: @query = value)

  <section class="panel" tabindex="-1">
    <header>
      <hgroup>
        <h2>"Models to buy"</h2>
        <p>
          "Measure work in any unit, such as requests a second, as long as the fleet uses it too."
        </p>
      </hgroup>
      <button class="primary" on.click={@edited_id = page.uuid()}>
        <Icon name={icons.plus}/>"Add a model"
      </button>
    </header>
    <data_table.Table table={@table} label="Models to buy" empty="There are no models yet.">
      view cell(row, field) {
        match field {
          "actions" => <RowButtons
            name={row.model.name}
            on.edit={@edited_id = row.id}
            on.delete={store.delete_model(row.id)}
          />
          "model.name" => <strong>{row.model.name}</strong>
          else => <Figure digits={@table.cell_text(row, field)}/>
        }
      }
    </data_table.Table>
  </section>
  if @edited_id is some(id) {
    <ModelForm key={id} id={id} on.close={@edited_id = none}/>
  }
}

view ModelForm(id: Str, on.close) {
  live existing = store.current.models.get(id)
  var draft = Draft.of(@existing)

  fn save(model: Model) {
    if store.current.is_name_taken(id, model.name) {
      fail calls.invalid(Refusal.name_taken.reason, field: "name")
    }

    if store.put_model(id, model) { on.close() }
  }

  // Taking an Edit makes the form stop and show any change that another tab has made meanwhile.
  fn save_edit(entered: calls.Edit<Model>) { save(form_state.typed(entered)) }

  <FormDialog
    title={if @existing is none { "New model" } else { "Edit model" }}
    on.close={on.close()}
  >
    <form
      id={form_id}
      edits={edit @draft}
      key={id}
      on.submit={if @existing is none { save(form) } else { save_edit(form) }}
    >
      <label>"Name" <input value={edit @draft.name}/></label>
      <MachineFields machine={edit @draft.machine}/>
      <div class="fields">
        <label>
          "kg CO₂e to build one" <input inputmode="numeric" value={edit @draft.manufacturing_kg}/>
        </label>
        <label>"Life in years" <input inputmode="numeric" value={edit @draft.life_years}/></label>
      </div>
      <div class="fields">
        <label>"Price of one" <input inputmode="numeric" value={edit @draft.price}/></label>
        <small class="muted">"Optional. It's a whole number, in your own currency."</small>
      </div>
      <FormButtons on.cancel={on.close()}/>
    </form>
  </FormDialog>
}
