// The screen of models that could be bought.
import calls
import editing { Draft }
import fields
import form_state
import extra/data_table { column }
import ../rules/machines { Model }
import ../rules/plan { Refusal }
import ../store
import ../views/tables { all_rows }
import ./parts {
  EditorForm, EditorScreen, MachineFields, RowButtons, WithCommas, buttons_column, close_form,
}

data Row { id: Text, model: Model }
pub Row is fields.Fields

pub view Models() {
  var query = all_rows
  live rows = store.current.models.map((id, model) => Row { id, model })
  live columns = [
    column("model.name", "Model", cell_class: "wrap"),
    column("model.machine.capacity", "Work at full load"),
    column("model.machine.idle_watts", "Idle (W)"),
    column("model.machine.full_watts", "Full load (W)"),
    column("model.manufacturing_kg", "To build (kg CO₂e)"),
    column("model.life_years", "Life (years)"),
    column("model.price", "Price"),
    buttons_column,
  ]
  live table = data_table.table(@rows, row => row.id, @columns, @query, on.query: @query = value)

  <EditorScreen
    title="Models to buy"
    about="Measure work in any unit, such as requests a second, as long as the fleet uses it too."
    noun="model"
    form={ModelForm}
  >
    <data_table.Table
      class="prices"
      table={@table}
      label="Models to buy"
      empty="There are no models yet."
    >
      view cell(row, field) {
        match field {
          "actions" => <RowButtons
            id={row.id}
            name={row.model.name}
            on.delete={store.delete_model(row.id)}
          />
          "model.name" => <strong>{row.model.name}</strong>
          else => <WithCommas digits={@table.cell_text(row, field)}/>
        }
      }
    </data_table.Table>
  </EditorScreen>
}

view ModelForm(id: Str) {
  live existing = store.current.models.get(id)
  var draft = Draft.of(@existing)

  fn save(model: Model) {
    // The plan would refuse this too, but the store says that in a toast, and not at the field.
    if store.current.is_name_taken(id, model.name) {
      fail calls.invalid(Refusal.name_taken.reason, field: "name")
    }

    if store.put_model(id, model) { close_form() }
  }

  fn save_edit(entered: calls.Edit<Model>) { save(form_state.typed(entered)) }

  <EditorForm
    noun="model"
    is_new={@existing is none}
    edits={edit @draft}
    key={id}
    on.submit={if @existing is none { save(form) } else { save_edit(form) }}
  >
    <label>"Name" <input value={edit @draft.name}/></label>
    <MachineFields machine={edit @draft.machine}/>
    <div class="fields">
      <label>
        "kg CO₂e to build one" <input inputmode="numeric" value={edit @draft.manufacturing_kg}/>
      </label>
      <label>"Life in years" <input inputmode="numeric" value={edit @draft.life_years}/></label>
    </div>
    <div class="fields">
      <label>"Price of one" <input inputmode="numeric" value={edit @draft.price}/></label>
      <small class="muted">"Optional. It's a whole number, in your own currency."</small>
    </div>
  </EditorForm>
}
