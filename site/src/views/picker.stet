// The budget, and the button that picks an order.
import form_state
import icons { Icon }
import router
import ../store

// The budget isn't saved on leaving its field, since the bill would then grow or shrink in the
// middle of a press, and move the button that's being pressed.
pub view Picker() {
  live has_typing = form_state.is_dirty("budget-form")

  task ask_before_leaving {
    run while @has_typing

    await router.ask_before_leaving("Leave without saving?")
  }

  <form
    id="budget-form"
    on.submit={
      store.set_budget(form)
      form.reset()
    }
  >
    <div class="budget">
      <label>
        "Budget"
        <input name="budget" inputmode="numeric" placeholder="None" value={store.current.budget}/>
      </label>
      <button class.primary={@has_typing} aria-label="Set the budget">"Set"</button>
    </div>
    // What's in the field is the budget that she means, and if it's refused nothing is picked.
    <button
      type="button"
      class="primary pick"
      disabled={store.current.groups.is_empty() or store.current.models.is_empty()}
      on.click={
        store.set_budget(form)
        form.reset()
        store.order_the_best()
      }
    >
      <Icon name={icons.leaf}/>
      "Pick the lowest-carbon order{if store.current.budget is none { "" } else { " within budget" }}"
    </button>
    <p class="muted" role="status">
      if store.order_the_best.running { "Picking…" }
    </p>
  </form>
}
