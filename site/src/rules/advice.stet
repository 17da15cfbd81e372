// Which purchase does the most good.
import time { Date }
import ./days { SwitchDate }
import ./machines { Group }
import ./payback { payback_of }
import ./plan { Plan, Purchase }
import ./ranking { Offer, common_period, outdoes, winner_among, wins }

fn offer_for(plan: Plan, group: Group, purchase: Purchase) -> Offer {
  claim result.purchase == purchase and result.line == plan.quote(group, purchase)
  claim result.balance == plan.quote(group, purchase).final_bill().balance()
  claim result.pays_back() == (payback_of(result.line) is :on(_))

  line = plan.quote(group, purchase)
  balance = line.final_bill().balance()
  Offer { purchase, line, balance }
}

// One offer for each model, in the order that the models were added.
pub fn offers_for(plan: Plan, group: Group, start: SwitchDate) -> List<Offer> {
  // No model is left out of the comparison, moved ahead of an earlier one, or offered at any but
  // the page's count.
  claim result.size == plan.models.size
  claim every at, offer in result {
    offer.purchase == Purchase { model_id: plan.models.key_at(at), start, own_count: none }
      and plan.gives(group, offer.purchase, offer.line)
  }

  plan.models.map((model_id, _) => offer_for(plan, group, Purchase { model_id, start }))
}

// Returns the recommended offer if any pays back, and otherwise the one that adds the least.
pub fn best_offer(plan: Plan, group: Group, start: SwitchDate) -> Offer? {
  spec offered = offers_for(plan, group, start)
  claim (result is none) == plan.models.is_empty()
  claim if result is some(best) {
    best.purchase.start == start
      and best.purchase.own_count is none
      and plan.models.has(best.purchase.model_id)
      and best == offer_for(plan, group, best.purchase)
  }

  // It pays back if any model does, and otherwise has the lowest balance.
  claim if result is some(best) {
    every model_id, _ in plan.models {
      best.pays_back()
        or best.balance <= offer_for(plan, group, Purchase { model_id, start }).balance
    }
  }

  // No other model that pays back has a lower figure, and a tie goes to the first.
  claim if common_period(offered) is some(years) {
    any at in 0..offered.size { result == offered[at] and wins(offered, at, years) }
  }

  // Being counted for longer never lets a model beat one that pays back and outdoes it.
  claim if result is some(best) {
    every other in offered { not (other.pays_back() and outdoes(other.line, best.line)) }
  }

  offers = offers_for(plan, group, start)
  years = common_period(offers) else return offers.min_by(offer => offer.balance)
  best = offers[try winner_among(offers, years)]
  prove every other in offers {
    if other.pays_back() and outdoes(other.line, best.line) {
      ranking.has_lower_figure(other, best, years)
    }
  } by {
    if other.pays_back() {
      ranking.outdoing_lowers_the_figure(plan, group, other, best, years)
    }
  }

  best
}

// Returns the best purchase for a group, or none if no model pays back.
pub spec fn best_choice(plan: Plan, group: Group, start: SwitchDate) -> Purchase? {
  offer = try best_offer(plan, group, start)
  if offer.balance > 0 { none } else { offer.purchase }
}

// Gives each group its best model, or keeps it if none pays back. A group keeps its switch date,
// and one that has none gets `usual_start`.
pub fn order_the_best(edit plan: Plan, usual_start: SwitchDate) {
  claim every id, group in old plan.groups {
    plan.order.get(id) == best_choice(old plan, group, (old plan).start_or(id, usual_start))
  }

  claim succeeds and plan.has_figures_of(old plan)
  claim plan.keeps_dates_of(old plan) and plan.has_no_own_counts()

  // Nothing that adds carbon is left on the order.
  claim every id, purchase in plan.order {
    offer_for(old plan, plan.groups[id], purchase).balance <= 0
  }

  before = copy plan
  for group_id, group in before.groups {
    invariant plan.has_figures_of(before) and plan.keeps_dates_of(before)
    invariant every id, done in before.groups {
      _rest.has(id)
        or plan.order.get(id) == best_choice(before, done, before.start_or(id, usual_start))
    }

    start = before.start_or(group_id, usual_start)
    if best_offer(before, group, start) is some(offer) and offer.pays_back() {
      plan.replace(group_id, offer.purchase)
    } else {
      plan.keep(group_id)
    }
  }
}

// A new line switches on the first of next month, or as near to that as a plan allows.
pub fn usual_start(today: Date) -> SwitchDate {
  months = (today.year * 12 + today.month).clamp(2000 * 12, 2100 * 12 + 11)
  Date { year: months / 12, month: months % 12 + 1, day: 1 }
}
