// The budget, and the button that picks an order.
import form_state
import icons { Icon }
import router
import ../store

pub view Picker() {
  task ask_before_leaving {
    run while form_state.is_dirty("budget-form")

    await router.ask_before_leaving("Leave without saving?")
  }

  // A budget that was refused is still in its field, and the saved one isn't what she means.
  fn pick() {
    if form_state.is_dirty("budget-form") {
      Window.focus("budget-field")
    } else {
      store.order_the_best()
    }
  }

  <div class="picker">
    // Half a number would be another budget, so this is saved at Enter or on leaving the field.
    <form
      id="budget-form"
      on.submit={
        store.set_budget(form)
        form.reset()
      }
    >
      <label>
        "Budget"
        <input
          id="budget-field"
          inputmode="numeric"
          placeholder="None"
          name="budget"
          value={store.current.budget}
          on.change={form.submit()}
        />
      </label>
    </form>
    <button
      class="primary"
      disabled={store.current.groups.is_empty() or store.current.models.is_empty()}
      on.click={pick()}
    >
      <Icon name={icons.leaf}/>
      "Pick the lowest-carbon order{if store.current.budget is none { "" } else { " within budget" }}"
    </button>
    <p class="muted" role="status">
      if store.order_the_best.running { "Picking…" }
    </p>
  </div>
}
