// The budget, and the button that picks an order.
import icons { Icon }
import ../leaving
import ../pick
import ../rules/costs { Budget }
import ../store

// What's typed and not set is kept here, since the field goes when another screen is shown.
var typed_text: Text? = none
live saved_text = if store.current.budget is some(budget) { "{budget}" } else { "" }

// Once the field has the saved budget, it follows that again.
task forget_what_is_saved {
  run while @typed_text == @saved_text

  @typed_text = none
}

live _question = leaving.ask_while(@typed_text is not none)

fn save(budget: Budget?) {
  store.set_budget(budget)
  @typed_text = none
}

// The budget isn't saved on leaving its field, since the bill would then grow or shrink in the
// middle of a press, and move the button that's being pressed.
pub view Picker() {
  <form
    on.submit={
      save(form)
      form.reset()
    }
  >
    <div class="budget">
      <label>
        "Budget"
        <input
          name="budget"
          inputmode="numeric"
          placeholder="None"
          value={@typed_text else @saved_text}
          on.input={@typed_text = value}
        />
      </label>
      <button class.primary={@typed_text is not none} aria-label="Set the budget">"Set"</button>
    </div>
    // What's in the field is the budget that she means, and if it's refused nothing is picked.
    <button
      type="button"
      class="primary pick"
      disabled={store.current.groups.is_empty() or store.current.models.is_empty()}
      on.click={
        save(form)
        form.reset()
        pick.start()
      }
    >
      <Icon name={icons.leaf}/>
      "Pick the lowest-carbon order{if store.current.budget is none { "" } else { " within budget" }}"
    </button>
    <p class="muted" role="status">
      if pick.start.running { "Picking…" }
    </p>
  </form>
}
