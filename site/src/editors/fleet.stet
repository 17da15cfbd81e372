// The screen of servers that are already owned.
import calls
import editing { Draft }
import fields
import form_state
import extra/data_table { column }
import ../rules/machines { Group }
import ../store
import ../views/tables { all_rows }
import ./parts {
  EditorForm, EditorScreen, MachineFields, RowButtons, WithCommas, buttons_column, close_form,
}

data Row { id: Text, site: Text, group: Group }
pub Row is fields.Fields

pub view Fleet() {
  var query = all_rows
  live has_no_sites = store.current.sites.is_empty()
  live rows = store.current.groups.map((id, group) => Row {
    id,
    site: store.current.sites[group.site_id].name,
    group,
  })

  live columns = [
    column("group.name", "Group", cell_class: "wrap"),
    column("site", "Site", cell_class: "wrap"),
    column("group.count", "Machines"),
    column("group.machine.capacity", "Work each"),
    column("group.machine.idle_watts", "Idle (W)"),
    column("group.machine.full_watts", "Full load (W)"),
    column("group.peak_work", "Peak work"),
    column("group.average_work", "Average work"),
    buttons_column,
  ]
  live table = data_table.table(@rows, row => row.id, @columns, @query, on.query: @query = value)

  <EditorScreen
    title="Servers you own"
    about="A group is servers of one kind, at one site, that share one job."
    noun="group"
    can_add={not @has_no_sites}
    form={GroupForm}
  >
    <data_table.Table
      table={@table}
      label="Groups"
      empty={
        if @has_no_sites {
          "Add a site first, and then its servers."
        } else {
          "There are no groups yet."
        }
      }
    >
      view cell(row, field) {
        match field {
          "actions" => <RowButtons
            id={row.id}
            name={row.group.name}
            on.delete={store.delete_group(row.id)}
          />
          "group.name" => <strong>{row.group.name}</strong>
          "site" => "{row.site}"
          else => <WithCommas digits={@table.cell_text(row, field)}/>
        }
      }
    </data_table.Table>
  </EditorScreen>
}

view GroupForm(id: Str) {
  live existing = store.current.groups.get(id)
  var draft = Draft.of(@existing)

  fn save(group: Group) {
    if store.put_group(id, group) { close_form() }
  }

  fn save_edit(entered: calls.Edit<Group>) { save(form_state.typed(entered)) }

  <EditorForm
    noun="group"
    is_new={@existing is none}
    edits={edit @draft}
    key={id}
    on.submit={if @existing is none { save(form) } else { save_edit(form) }}
  >
    <div class="fields">
      <label>"Name" <input value={edit @draft.name}/></label>
      <label>
        "Located at"
        <select value={edit @draft.site_id} required>
          <option value="">"Choose a site"</option>
          for site_id, site in store.current.sites {
            <option value={site_id}>{site.name}</option>
          }
        </select>
      </label>
      <label>"Number of machines" <input inputmode="numeric" value={edit @draft.count}/></label>
    </div>
    <MachineFields machine={edit @draft.machine}/>
    <fieldset class="fields">
      <legend>"The whole group"</legend>
      <label>"Work at peak" <input inputmode="numeric" value={edit @draft.peak_work}/></label>
      <label>
        "Work on average" <input inputmode="numeric" value={edit @draft.average_work}/>
      </label>
      <small class="muted">
        "The peak decides how many to buy, and the average decides the electricity."
      </small>
    </fieldset>
    <div class="fields">
      <label>
        "kg CO₂e to build one" <input inputmode="numeric" value={edit @draft.sunk_kg}/>
      </label>
      <small class="muted">"Optional. It's already emitted, so it never counts as a saving."</small>
    </div>
  </EditorForm>
}
