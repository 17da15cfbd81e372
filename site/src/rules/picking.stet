// The lowest-carbon order that a budget allows.
import ./advice { offers_for, order_the_best }
import ./costs { Budget, Money, cost_of, known_cost, spending_on }
import ./days { SwitchDate }
import ./line { Line }
import ./machines { Group, Life, Name }
import ./plan { Plan }
import ./ranking { Offer, common_period, is_ranked_above }
import ./search { Choice, Menu, best_selection }

// README.md says what size of plan this settles, and how long it takes to give up.
const max_search_steps = 10_000_000

pub type Pick = picked(Plan) | unpriced(List<Name>) | too_large

pub fn pick_within(
  plan: Plan,
  budget: Budget,
  usual_start: SwitchDate,
  max_steps: Int = max_search_steps,
) -> Pick {
  unpriced = plan.models.values().filter(model => model.price is none).map(model => model.name)
  if not unpriced.is_empty() { return :unpriced(unpriced) }

  var recommended = copy plan
  order_the_best(edit recommended, usual_start) catch _ {
    panic("it orders only what the plan has")
  }

  if spending_on(lines_of(recommended)).known <= budget { return :picked(recommended) }

  picks = best_selection(menus_for(plan, usual_start), budget, max_steps) else return :too_large
  :picked(with_picks(plan, picks))
}

fn lines_of(plan: Plan) -> List<Line> { plan.order_lines().map(entry => entry.line) }

// One menu for each group, in the fleet's order. What's on the order now makes no difference to it.
fn menus_for(plan: Plan, usual_start: SwitchDate) -> List<Menu> {
  plan.groups.map(
    (id, group) => menu_of(id, offers_for(plan, group, plan.start_of(id) else usual_start))
  )
}

// A group can be kept, or take any offer that pays back and isn't passed over.
fn menu_of(group_id: Str, offers: [Offer]) -> Menu {
  var menu: Menu = [Choice { group_id, purchase: none, cost: 0, net: 0 }]
  years = common_period(offers) else return menu
  for at, offer in offers {
    if not offer.pays_back() or is_passed_over(offers, at, years) { continue }
    menu.push(Choice {
      group_id,
      purchase: offer.purchase,
      cost: price_of(offer),
      net: offer.balance,
    })
  }

  menu
}

// Whether an offer that's ranked above this one would cost no more.
fn is_passed_over(offers: [Offer], at: Int, years: Life) -> Bool {
  cost = price_of(offers[at])
  for i, other in offers {
    if price_of(other) <= cost and is_ranked_above(offers, i, at, years) { return true }
  }

  false
}

fn price_of(offer: Offer) -> Money { cost_of(offer.line) else panic("every model has a price") }

fn with_picks(plan: Plan, picks: [Choice]) -> Plan {
  var picked = copy plan
  for pick in picks {
    if pick.purchase is some(purchase) {
      picked.replace(pick.group_id, purchase) catch _ {
        panic("a menu has only what the plan does")
      }
    } else {
      picked.keep(pick.group_id)
    }
  }

  picked
}
