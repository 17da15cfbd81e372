// The screen and the form that Fleet, Models and Sites share.
import editing { Draft }
import form_state
import icons { Icon }
import page
import extra/data_table
import widgets/dialog
import ../rules/machines { Machine }
import ../views/unsaved { typing_guard }

// The record whose form is open. One that's being added has its id before it's saved.
var edited_id: Text? = none

pub fn close_form() { @edited_id = none }

// `children` lists the records, and `form` draws an EditorForm for the one with a given id.
pub view EditorScreen(
  title: Str,
  about: Str,
  noun: Str,
  can_add: Bool = true,
  form: view(Str),
  children: view(),
) {
  <section class="panel" tabindex="-1">
    <header>
      <hgroup><h2>{title}</h2><p>{about}</p></hgroup>
      <button class="primary" disabled={not can_add} on.click={@edited_id = page.uuid()}>
        <Icon name={icons.plus}/>"Add a {noun}"
      </button>
    </header>
    children()
  </section>
  if @edited_id is some(id) { form(id) }
}

pub const buttons_column = data_table.actions_column("Actions", width: 96)

pub view RowButtons(id: Str, name: Str, on.delete) {
  <div class="row-buttons">
    <button class="ghost icon" aria-label="Edit {name}" data-tip="Edit" on.click={@edited_id = id}>
      <Icon name={icons.pencil}/>
    </button>
    <button class="ghost icon" aria-label="Delete {name}" data-tip="Delete" on.click={on.delete()}>
      <Icon name={icons.trash_2}/>
    </button>
  </div>
}

// A data table writes a number with no commas, which makes a long one hard to read.
pub view WithCommas(digits: Str) {
  if digits.to_int() is some(number) { "{number.with_commas()}" }
}

const form_id = "editor"

// The caller keeps the draft and the functions that take `form`, since Stet lets neither be
// generic. It needs two of those. A new record is sent whole, but one that exists is sent as a
// `calls.Edit`, which makes the form stop and show any change that another tab has made meanwhile.
pub view EditorForm(noun: Str, is_new: Bool, children: view(), ...form) {
  live guard = typing_guard(form_state.is_dirty(form_id), on.close: close_form())

  title = if is_new { "New {noun}" } else { "Edit {noun}" }

  // A stray click outside doesn't close this, since that would lose a half-filled form.
  <dialog.AlertDialog class="form-dialog" aria-label={title} on.close={@guard.close()}>
    <h2>{title}</h2>
    <form id={form_id} ...>
      children()
      <footer>
        <button type="button" on.click={close_form()}>"Cancel"</button>
        <button class="primary">"Save"</button>
      </footer>
    </form>
  </dialog.AlertDialog>
}

pub view MachineFields(edit machine: Draft<Machine>) {
  <fieldset name="machine" class="fields">
    <legend>"Each machine"</legend>
    <label>"Work at full load" <input inputmode="numeric" value={edit @machine.capacity}/></label>
    <label>"Watts at idle" <input inputmode="numeric" value={edit @machine.idle_watts}/></label>
    <label>
      "Watts at full load" <input inputmode="numeric" value={edit @machine.full_watts}/>
    </label>
  </fieldset>
}
