import ./machines { Model }
import ./payback { payback_of }
import ./samples { date, from_july, sample_plan, swift, web }
import ./totals

fn balance(plan: Plan) -> Micrograms {
  totals.final_bill(plan.order_lines().map(it => it.line)).balance()
}

test "no other choice beats the best order, and all of its lines pay back" (extra: Model) {
  var best = sample_plan()
  best.put_model("extra", extra)
  order_the_best(edit best, date("2027-07-01"))
  expect best.order_lines().all(it => payback_of(it.line) is :on(_))

  for group_id, _ in best.groups {
    var other = copy best
    other.keep(group_id)
    expect balance(best) <= balance(other)
    for model_id, _ in best.models {
      other.replace(group_id, from_july(model_id))
      expect balance(best) <= balance(other)
    }
  }
}

test "of two models that do equally well, the one that's listed first is offered" {
  var twins = sample_plan()
  twins.put_model("twin", swift)
  expect best_offer(twins, web, date("2027-07-01"))?.purchase == from_july("swift")
}

test "a new line switches on the first of next month" {
  expect usual_start(date("2027-01-31")) == date("2027-02-01")
  expect usual_start(date("2027-12-01")) == date("2028-01-01")
  expect usual_start(date("1970-01-01")) == date("2000-01-01")
  expect usual_start(date("2100-12-01")) == date("2100-12-01")
}
