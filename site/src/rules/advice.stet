// Which purchase does the most good for one group.
import ./days { SwitchDate }
import ./machines { Group }
import ./payback { payback_of }
import ./plan { Plan, Purchase }
import ./ranking { Offer, common_period, outdoes, winner_among, wins }

pub fn offer_for(plan: Plan, group: Group, purchase: Purchase) -> Offer {
  claim result.purchase == purchase and result.line == plan.quote(group, purchase)
  claim result.balance == plan.quote(group, purchase).final_bill().balance()
  claim result.pays_back() == (payback_of(result.line) is :on(_))

  line = plan.quote(group, purchase)
  balance = line.final_bill().balance()
  Offer { purchase, line, balance }
}

// One offer for each model, in the order that the models were added.
pub fn offers_for(plan: Plan, group: Group, start: SwitchDate) -> List<Offer> {
  // No model is left out of the comparison, moved ahead of an earlier one, or offered at any but
  // the page's count.
  claim result.size == plan.models.size
  claim every at, offer in result {
    offer.purchase == Purchase { model_id: plan.models.key_at(at), start, own_count: none }
      and plan.gives(group, offer.purchase, offer.line)
  }

  plan.models.map((model_id, _) => offer_for(plan, group, Purchase { model_id, start }))
}

// Returns the recommended offer if any pays back, and otherwise the one that adds the least.
pub fn best_offer(plan: Plan, group: Group, start: SwitchDate) -> Offer? {
  spec offered = offers_for(plan, group, start)
  claim (result is none) == plan.models.is_empty()
  claim if result is some(best) {
    best.purchase.start == start
      and best.purchase.own_count is none
      and plan.models.has(best.purchase.model_id)
      and best == offer_for(plan, group, best.purchase)
  }

  // It pays back if any model does, and otherwise has the lowest balance.
  claim if result is some(best) {
    every model_id, _ in plan.models {
      best.pays_back()
        or best.balance <= offer_for(plan, group, Purchase { model_id, start }).balance
    }
  }

  // No other model that pays back has a lower figure, and a tie goes to the first.
  claim if common_period(offered) is some(years) {
    any at in 0..offered.size { result == offered[at] and wins(offered, at, years) }
  }

  // Being counted for longer never lets a model beat one that pays back and outdoes it.
  claim if result is some(best) {
    every other in offered { not (other.pays_back() and outdoes(other.line, best.line)) }
  }

  offers = offers_for(plan, group, start)
  years = common_period(offers) else return offers.min_by(offer => offer.balance)
  best = offers[try winner_among(offers, years)]
  prove every other in offers {
    if other.pays_back() and outdoes(other.line, best.line) {
      ranking.has_lower_figure(other, best, years)
    }
  } by {
    if other.pays_back() {
      ranking.outdoing_lowers_the_figure(plan, group, other, best, years)
    }
  }

  best
}
