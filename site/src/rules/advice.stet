// Which purchase does the most good.
import time { Date }
import ./days { SwitchDate }
import ./machines { Group }
import ./meter { Milligrams }
import ./plan { Plan, Purchase }

// `balance` is for the whole of the new machines' life.
pub data Offer { purchase: Purchase, balance: Milligrams }

// Returns the offer with the lowest balance, even if that's worse than keeping the group.
pub fn best_offer(plan: Plan, group: Group, start: SwitchDate) -> Offer? {
  offers = plan.models.map((model_id, _) => {
    purchase = Purchase { model_id, start }
    Offer { purchase, balance: plan.quote(group, purchase).final_bill().balance() }
  })

  offers.min_by(offer => offer.balance)
}

// Gives each group its best model, or keeps it if none pays back. A line keeps its switch date, and
// a new one gets `usual_start`.
pub fn order_the_best(edit plan: Plan, usual_start: SwitchDate) {
  for group_id, group in copy plan.groups {
    start = plan.order.get(group_id)?.start else usual_start
    if best_offer(plan, group, start) is some(offer) and offer.balance <= 0 {
      plan.replace(group_id, offer.purchase)
    } else {
      plan.keep(group_id)
    }
  }
}

// A new line switches on the first of next month, or as near to that as a plan allows.
pub fn usual_start(today: Date) -> SwitchDate {
  months = (today.year * 12 + today.month).clamp(2000 * 12, 2100 * 12 + 11)
  Date { year: months / 12, month: months % 12 + 1, day: 1 }
}
