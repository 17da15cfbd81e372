// The pieces that the screens for groups, models and sites share.
import editing { Draft }
import form_state
import icons { Icon }
import widgets/dialog
import ../rules/machines { Machine }
import ../views/unsaved { typing_guard }

// The form in a FormDialog has this id.
pub const form_id = "editor"

// A stray click outside doesn't close this, since that would lose a half-filled form.
pub view FormDialog(title: Str, on.close, children: view()) {
  live guard = typing_guard(form_state.is_dirty(form_id), on.close: on.close())

  <dialog.AlertDialog class="form-dialog" aria-label={title} on.close={@guard.close()}>
    <h2>{title}</h2>
    children()
  </dialog.AlertDialog>
}

pub view FormButtons(on.cancel) {
  <footer>
    <button type="button" on.click={on.cancel()}>"Cancel"</button>
    <button class="primary">"Save"</button>
  </footer>
}

pub view RowButtons(name: Str, on.edit, on.delete) {
  <div class="row-buttons">
    <button class="ghost icon" aria-label="Edit {name}" data-tip="Edit" on.click={on.edit()}>
      <Icon name={icons.pencil}/>
    </button>
    <button class="ghost icon" aria-label="Delete {name}" data-tip="Delete" on.click={on.delete()}>
      <Icon name={icons.trash_2}/>
    </button>
  </div>
}

// A data table writes a number with no commas, which makes a long one hard to read.
pub view Figure(digits: Str) {
  if digits.to_int() is some(number) { "{number.with_commas()}" }
}

pub view MachineFields(edit machine: Draft<Machine>) {
  <fieldset name="machine" class="fields">
    <legend>"Each machine"</legend>
    <label>"Work at full load" <input inputmode="numeric" value={edit @machine.capacity}/></label>
    <label>"Watts at idle" <input inputmode="numeric" value={edit @machine.idle_watts}/></label>
    <label>
      "Watts at full load" <input inputmode="numeric" value={edit @machine.full_watts}/>
    </label>
  </fieldset>
}
