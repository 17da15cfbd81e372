// The saved plan, what follows from it, and Undo.
import storage
import extra/undo
import widgets/toasts
import ./leaving
import ./rules/costs { Budget }
import ./rules/example { example_plan }
import ./rules/machines { Group, Model }
import ./rules/plan { OrderLine, Plan, Purchase, Refusal }
import ./rules/sites { Site }

var history = undo.History<Plan>.new(max_steps: 100)
var is_step_open = false

// Unlike :local, the area :unsent outlasts a killed browser. Earlier versions of the page saved in
// :local, so what's there stands in until the first change.
live earlier = storage.slot("plan", example_plan())
live saved = storage.slot("plan", @earlier.value, area: :unsent, on.outside_change: forget_steps())

// After another tab's change, Undo here would erase that tab's work.
fn forget_steps() {
  @history.clear()
  @is_step_open = false
}

// If the storage is full, the latest changes are only in this tab.
live _question = leaving.ask_while(@saved.has_failed)

pub live current = @saved.value
pub live is_unreadable = @saved.is_unreadable or (@saved.found is none and @earlier.is_unreadable)
pub live order_lines = @current.order_lines()
pub live lines = @order_lines.map(entry => entry.line)

pub live shows_costs =
  @current.budget is not none or @current.models.any((_, model) => model.price is not none)

pub live can_undo = @history.can_undo()
pub live can_redo = @history.can_redo()

// The saved plan as it's stored, even if it can't be read.
pub fn saved_text() -> Text? {
  Storage.get(:unsent, "plan") else Storage.get(:local, "plan")
}

pub fn order_line(group_id: Str) -> OrderLine? {
  @order_lines.first_where(entry => entry.group_id == group_id)
}

// Makes one step that can be undone, or none if `make_change` fails. That's given the newest saved
// plan, even if this tab hasn't yet heard of it.
pub fn change<E>(make_change: pure fn(edit Plan) fails E) fails E {
  before = copy @current
  @saved.change(make_change)
  if @current != before { @history.record(before) }
  @is_step_open = false
}

// If the plan refuses the change, this says why and returns false.
fn attempt(make_change: pure fn(edit Plan) fails Refusal) -> ignorable Bool {
  change(make_change) catch refusal {
    toasts.show(refusal.reason, kind: :error)
    return false
  }

  true
}

pub fn load(next: Plan) { change(it => it = copy next) }

pub fn replace(group_id: Str, purchase: Purchase) { attempt(it => it.replace(group_id, purchase)) }
pub fn keep(group_id: Str) { change(it => it.keep(group_id)) }

pub fn put_site(id: Str, site: Site) -> Bool { attempt(it => it.put_site(id, site)) }
pub fn delete_site(id: Str) { attempt(it => it.delete_site(id)) }
pub fn put_group(id: Str, group: Group) -> Bool { attempt(it => it.put_group(id, group)) }
pub fn delete_group(id: Str) { change(it => it.delete_group(id)) }
pub fn put_model(id: Str, model: Model) -> Bool { attempt(it => it.put_model(id, model)) }
pub fn delete_model(id: Str) { attempt(it => it.delete_model(id)) }

pub fn set_budget(budget: Budget?) { change(it => it.set_budget(budget)) }

// All the changes that are made this way are one step, until `end_step` or any other change.
pub fn continue_step(make_change: pure fn(edit Plan)) {
  if @is_step_open {
    @saved.change(make_change)
  } else {
    change(make_change)
    @is_step_open = true
  }
}

pub fn end_step() { @is_step_open = false }

pub fn step_back() {
  var restored = copy @current
  if @history.undo(edit restored) { @saved.set(restored) }
  @is_step_open = false
}

pub fn step_forward() {
  var restored = copy @current
  if @history.redo(edit restored) { @saved.set(restored) }
}
