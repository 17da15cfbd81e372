// Which purchase does the most good.
import time { Date }
import ./days { SwitchDate }
import ./line { Line }
import ./machines { Group }
import ./meter { Micrograms }
import ./plan { Plan, Purchase }

// `balance` is for the whole of the new machines' life.
pub data Offer { purchase: Purchase, balance: Micrograms }

fn offer_for(plan: Plan, group: Group, purchase: Purchase) -> Offer {
  claim result.purchase == purchase
  claim result.balance == plan.quote(group, purchase).final_bill().balance()

  Offer { purchase, balance: plan.quote(group, purchase).final_bill().balance() }
}

// Whether `a` does better than `b` on electricity or on manufacturing for each year of its life,
// and worse on neither.
spec fn outdoes(a: Line, b: Line) -> Bool {
  more_watts = a.new_watts - b.new_watts
  more_built =
    a.charged_by(a.last_day) * b.model.life_years - b.charged_by(b.last_day) * a.model.life_years
  more_watts <= 0 and more_built <= 0 and (more_watts < 0 or more_built < 0)
}

// Returns the offer with the lowest balance, even if that's worse than keeping the group.
pub fn best_offer(plan: Plan, group: Group, start: SwitchDate) -> Offer? {
  claim (result is none) == plan.models.is_empty()
  claim if result is some(best) {
    best.purchase.start == start
      and plan.models.has(best.purchase.model_id)
      and best == offer_for(plan, group, best.purchase)
  }

  claim if result is some(best) {
    every model_id, _ in plan.models {
      best.balance <= offer_for(plan, group, Purchase { model_id, start }).balance
    }
  }

  // Being counted for longer never lets a model beat one that pays back and outdoes it.
  claim if result is some(best) {
    every model_id, _ in plan.models {
      other = plan.quote(group, Purchase { model_id, start })
      other.final_bill().balance() > 0 or not outdoes(other, plan.quote(group, best.purchase))
    }
  }

  offers = plan.models.map((model_id, _) => offer_for(plan, group, Purchase { model_id, start }))
  offers.min_by(offer => offer.balance)
}

// Returns the best purchase for a group, or none if no model pays back.
spec fn best_choice(plan: Plan, group: Group, start: SwitchDate) -> Purchase? {
  offer = try best_offer(plan, group, start)
  if offer.balance > 0 { none } else { offer.purchase }
}

// Gives each group its best model, or keeps it if none pays back. A line keeps its switch date, and
// a new one gets `usual_start`.
pub fn order_the_best(edit plan: Plan, usual_start: SwitchDate) {
  claim every id, group in old plan.groups {
    plan.order.get(id)
      == best_choice(old plan, group, (old plan).order.get(id)?.start else usual_start)
  }

  claim succeeds and plan.has_figures_of(old plan)

  // Nothing that adds carbon is left on the order.
  claim every id, purchase in plan.order {
    offer_for(old plan, plan.groups[id], purchase).balance <= 0
  }

  before = copy plan
  for group_id, group in before.groups {
    invariant plan.has_figures_of(before)
    invariant every id, done in before.groups {
      _rest.has(id)
        or plan.order.get(id)
          == best_choice(before, done, before.order.get(id)?.start else usual_start)
    }

    start = before.order.get(group_id)?.start else usual_start
    if best_offer(before, group, start) is some(offer) and offer.balance <= 0 {
      plan.replace(group_id, offer.purchase)
    } else {
      plan.keep(group_id)
    }
  }
}

// A new line switches on the first of next month, or as near to that as a plan allows.
pub fn usual_start(today: Date) -> SwitchDate {
  months = (today.year * 12 + today.month).clamp(2000 * 12, 2100 * 12 + 11)
  Date { year: months / 12, month: months % 12 + 1, day: 1 }
}
