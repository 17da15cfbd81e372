// The budget, and the button that picks an order.
import icons { Icon }
import ../leaving
import ../pick
import ../rules/costs { Budget }
import ../store

// What's typed and not set is kept here, since the field goes when another screen is shown.
var typed_text: Text? = none
live saved_text = if store.current.budget is some(budget) { "{budget}" } else { "" }

// Once the field has the saved budget, it follows that again.
task forget_what_is_saved {
  run while @typed_text == @saved_text

  @typed_text = none
}

live _question = leaving.ask_while(@typed_text is not none)

// Either button saves what's in the field, which is the budget that she means. If that's refused,
// this isn't called, so nothing is picked.
fn send(budget: Budget?, then_pick: Bool = false) {
  store.set_budget(budget)
  @typed_text = none
  if then_pick { pick.start() }
}

// The budget isn't saved on leaving its field, since the bill would then grow or shrink in the
// middle of a press, and move the button that's being pressed.
pub view Picker() {
  <form
    on.submit={
      send(form)

      // The field would otherwise go on showing "7,000" as it was typed, and not as it's saved.
      form.reset()
    }
  >
    <div class="budget">
      <label>
        "Budget"
        <input
          name="budget"
          inputmode="numeric"
          placeholder="None"
          value={@typed_text else @saved_text}
          on.input={@typed_text = value}
        />
      </label>
      <button class.primary={@typed_text is not none} aria-label="Set the budget">"Set"</button>
    </div>
    <button
      class="primary pick"
      name="then_pick"
      value="true"
      disabled={store.current.groups.is_empty() or store.current.models.is_empty()}
    >
      <Icon name={icons.leaf}/>
      "Pick the lowest-carbon order{if store.current.budget is none { "" } else { " within budget" }}"
    </button>
    <p class="muted" role="status">
      if pick.start.running { "Picking…" }
    </p>
  </form>
}
