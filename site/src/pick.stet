// What the lowest-carbon button does and says. rules/picking.stet works out the order.
import worker
import widgets/toasts
import ./calendar
import ./rules/costs { Budget }
import ./rules/picking { pick_within, recommended_order }
import ./rules/plan { Plan }
import ./store

pub action start() {
  restart if running

  match store.current.budget {
    none => pick_recommended()
    some(budget) => await search_within(budget)
  }
}

fn pick_recommended() {
  (before, usual_start) = (copy store.current, calendar.usual_start)
  store.change(it => it = recommended_order(it, usual_start))
  if store.current == before { toasts.show("This is already the lowest-carbon order.") }
}

// The search can take seconds, and the page stays in use meanwhile.
fn search_within(budget: Budget) {
  (before, usual_start) = (copy store.current, calendar.usual_start)
  match await worker.run(() => pick_within(before, budget, usual_start)) {
    some(:picked(after)) => adopt(after, before)
    some(:unpriced(names)) => explain("Give a price to {names.join(", ")} first.")
    some(:too_large) => explain("This plan is too large to settle exactly within this budget.")
    none => explain("The search couldn't be started. Check your connection, and try again.")
  }
}

type PlanChanged {}

// An order that was picked for `before` would erase any later edit, and might not fit the budget.
fn adopt(picked: Plan, before: Plan) {
  store.change(it => {
    if it != before { fail PlanChanged {} }
    it = copy picked
  }) catch _ {
    toasts.show("The plan changed while its order was being picked. Pick it again.", kind: :error)
  }

  if picked == before and store.current == before {
    toasts.show("This is already the order that's picked for this budget.")
  }
}

fn explain(reason: Str) {
  toasts.show("{reason} The order hasn't changed.", kind: :error, duration: 15s)
}
