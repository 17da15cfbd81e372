// The planner's own count for a line: the note that marks it, and the form that sets it.
import calls
import form_state
import ../rules/line { Line }
import ../rules/machines { Count }
import ../rules/plan { OrderLine, Purchase }
import ../store

// Says whose count a line buys, if she has set one, and gives the other beside it.
pub view CountNote(line: Line) {
  own = line.own_count else return
  pages = line.needed.with_commas()

  if line.count == own {
    <small class="own-count">
      <b>"Your count"</b>" is {own.with_commas()}. The page's is {pages}."
    </small>
  } else {
    <small class="own-count owed">
      "Your count of {own.with_commas()} is too few for the work and the headroom, so this buys the page's {pages}."
    </small>
  }
}

const form_id = "count-form"

pub fn has_typed_count() -> Bool { form_state.is_dirty(form_id) }

// A count is for one model, so give this a key that starts it afresh for another.
pub view CountForm(entry: OrderLine) {
  fn save(own_count: Count?) {
    line = entry.line
    if own_count is some(own) and own < line.needed {
      reason = "It takes at least {line.needed.with_commas()} to cover the peak work with {line.headroom}% headroom."
      fail calls.invalid(reason, field: "own_count")
    }

    store.replace(entry.group_id, Purchase { ..entry.purchase, own_count })
  }

  <form
    id={form_id}
    class="count"
    on.submit={
      save(form)

      // Until it's reset, the form still counts what was just saved as typing.
      form.reset()
    }
  >
    <label>
      "Your count"
      <input
        name="own_count"
        inputmode="numeric"
        placeholder={entry.line.needed.with_commas()}
        value={entry.purchase.own_count}
      />
    </label>
    <button class.primary={has_typed_count()} aria-label="Set your count">"Set"</button>
  </form>
}
