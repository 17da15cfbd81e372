// The page's state, which is the saved plan and what follows from it.
import storage
import ./rules/example { example_plan }

live saved = storage.slot("plan", example_plan())

pub live plan = @saved.value
pub live order_lines = @plan.order_lines()
pub live lines = @order_lines.map(entry => entry.line)
