// The order that the lowest-carbon button picks: `recommended_order` with no budget, and
// `pick_within` with one.
import ./advice { best_offer, offer_for, offers_for }
import ./costs { Budget, Money, cost_of, known_cost, spending_on }
import ./days { SwitchDate }
import ./line { Line }
import ./machines { Group, Life, Name }
import ./plan { OrderLine, Plan, Purchase }
import ./ranking { Offer, common_period, has_lower_figure, is_ranked_above }
import ./search { Choice, Menu, best_selection, is_selection, is_unbeaten, total_cost, total_net }
import ./sizing { covers }

part proofs/picking

// Returns the best purchase for a group, or none if no model pays back.
spec fn best_choice(plan: Plan, group: Group, start: SwitchDate) -> Purchase? {
  offer = try best_offer(plan, group, start)
  if offer.balance > 0 { none } else { offer.purchase }
}

// The pick when there's no budget.
pub fn recommended_order(plan: Plan, usual_start: SwitchDate) -> Plan {
  claim every id, group in plan.groups {
    result.order.get(id) == best_choice(plan, group, plan.start_or(id, usual_start))
  }

  claim result.has_figures_of(plan) and result.keeps_dates_of(plan) and result.has_no_own_counts()
  claim every entry in result.order_lines() { entry.line.owed_by(entry.line.last_day) <= 0 }

  var recommended = copy plan
  follow_the_advice(edit recommended, usual_start) catch _ {
    panic("it orders only what the plan has")
  }

  prove every entry in recommended.order_lines() {
    entry.line.owed_by(entry.line.last_day) <= 0
  } by {
    prove recommended.order.has(entry.group_id)
      and recommended.order[entry.group_id] == entry.purchase
    prove entry.line.final_bill().balance() <= 0
  }

  recommended
}

// Gives each group its best model, or keeps it if none pays back. A group keeps its switch date,
// and one that has none gets `usual_start`.
fn follow_the_advice(edit plan: Plan, usual_start: SwitchDate) {
  claim every id, group in old plan.groups {
    plan.order.get(id) == best_choice(old plan, group, (old plan).start_or(id, usual_start))
  }

  claim succeeds and plan.has_figures_of(old plan)
  claim plan.keeps_dates_of(old plan) and plan.has_no_own_counts()

  // Nothing that adds carbon is left on the order.
  claim every id, purchase in plan.order {
    offer_for(old plan, plan.groups[id], purchase).balance <= 0
  }

  before = copy plan
  for group_id, group in before.groups {
    invariant plan.has_figures_of(before) and plan.keeps_dates_of(before)
    invariant every id, done in before.groups {
      _rest.has(id)
        or plan.order.get(id) == best_choice(before, done, before.start_or(id, usual_start))
    }

    start = before.start_or(group_id, usual_start)
    if best_offer(before, group, start) is some(offer) and offer.pays_back() {
      plan.replace(group_id, offer.purchase)
    } else {
      plan.keep(group_id)
    }
  }
}

// README.md says what size of plan this settles, and how long it takes to give up.
const max_search_steps = 10_000_000

pub type Pick = picked(Plan) | unpriced(List<Name>) | too_large

spec fn is_priced(plan: Plan) -> Bool {
  every _, model in plan.models { model.price is not none }
}

spec fn order_cost(entries: [OrderLine]) -> Int { entries.sum(entry => known_cost(entry.line)) }

spec fn order_net(entries: [OrderLine]) -> Int {
  entries.sum(entry => entry.line.owed_by(entry.line.last_day))
}

// Whether the order fits with no line taken as free, has no line that adds carbon, and buys enough.
spec fn does_no_harm(plan: Plan, budget: Budget) -> Bool {
  order_cost(plan.order_lines()) <= budget and every entry in plan.order_lines() {
    line = entry.line
    line.model.price is not none
      and line.owed_by(line.last_day) <= 0
      and covers(line.count, line.model.machine.capacity, line.group.peak_work, plan.headroom)
  }
}

pub fn pick_within(
  plan: Plan,
  budget: Budget,
  usual_start: SwitchDate,
  max_steps: Int = max_search_steps,
) -> Pick {
  claim (result is :unpriced(_)) == not is_priced(plan)
  claim if result is :picked(after) { does_no_harm(after, budget) }
  claim if result is :picked(after) { after.has_figures_of(plan) and after.keeps_dates_of(plan) }
  claim if result is :picked(after) { after.has_no_own_counts() }

  // The recommended order is picked whenever it fits, and otherwise the best that's allowed.
  claim if is_priced(plan) and recommended_order(plan, usual_start) returns ideal {
    order_cost(ideal.order_lines()) > budget or result == :picked(ideal)
  }

  claim if result is :picked(after)
      and after.order_lines() returns entries
      and menus_for(plan, usual_start) returns allowed {
    order_cost(recommended_order(plan, usual_start).order_lines()) <= budget
      or is_best_of(after, entries, allowed, budget)
  }

  unpriced = plan.models.values().filter(model => model.price is none).map(model => model.name)
  if not unpriced.is_empty() { return :unpriced(unpriced) }

  recommended = recommended_order(plan, usual_start)
  if spending_on(lines_of(recommended)).known <= budget { return :picked(recommended) }

  menus = menus_for(plan, usual_start)
  :picked(best_allowed_order(plan, menus, budget, max_steps) else return :too_large)
}

fn lines_of(plan: Plan) -> List<Line> { plan.order_lines().map(entry => entry.line) }

// Whether each group's place on the order is a choice from its menu, and no selection from the
// menus that fits would have a lower net on the bill, or the same net for less.
spec fn is_best_of(plan: Plan, entries: [OrderLine], menus: [Menu], budget: Budget) -> Bool {
  opaque

  (every menu in menus {
    any choice in menu { plan.order.get(choice.group_id) == choice.purchase }
  }) and is_unbeaten(order_cost(entries), order_net(entries), menus, budget)
}

fn best_allowed_order(plan: Plan, menus: [Menu], budget: Budget, max_steps: Int) -> Plan? {
  proved require is_priced(plan) and are_menus_for(plan, menus)
  claim if result is some(after) { after.has_figures_of(plan) and after.keeps_dates_of(plan) }
  claim if result is some(after) { does_no_harm(after, budget) and after.has_no_own_counts() }
  claim if result is some(after) and after.order_lines() returns entries {
    is_best_of(after, entries, menus, budget)
  }

  picks = try best_selection(menus, budget, max_steps)
  after = with_picks(plan, picks)
  proof bill_is_the_picks(plan, after, after.order_lines(), picks)
  after
}

// Whether `choice` is for the group at this position, and has the figures of the line that it
// makes.
spec fn is_choice_for(plan: Plan, at: Int, choice: Choice) -> Bool {
  0 <= at < plan.groups.size
    and choice.group_id == plan.groups.key_at(at)
    and match choice.purchase {
      none => choice.cost == 0 and choice.net == 0
      some(purchase) => plan.models.has(purchase.model_id)
        and purchase.own_count is none
        and (plan.start_of(choice.group_id) else purchase.start) == purchase.start
        and has_figures(choice, plan.quote(plan.groups.value_at(at), purchase))
    }
}

spec fn has_figures(choice: Choice, line: Line) -> Bool {
  choice.cost == known_cost(line) and choice.net == line.owed_by(line.last_day) and choice.net <= 0
}

spec fn are_menus_for(plan: Plan, menus: [Menu]) -> Bool {
  menus.size == plan.groups.size and every at, menu in menus {
    every choice in menu { is_choice_for(plan, at, choice) }
  }
}

// One menu for each group, in the fleet's order. What's on the order now makes no difference to it.
fn menus_for(plan: Plan, usual_start: SwitchDate) -> List<Menu> {
  claim are_menus_for(plan, result)
  claim every at, menu in result {
    id = plan.groups.key_at(at)
    menu == menu_of(id, offers_for(plan, plan.groups[id], plan.start_or(id, usual_start)))
  }

  var menus = List<Menu>()
  for id, group in plan.groups {
    invariant every at, menu in menus {
      every choice in menu { is_choice_for(plan, at, choice) }
    }

    offers = offers_for(plan, group, plan.start_or(id, usual_start))
    prove every offer in offers { offer.line == plan.quote(group, offer.purchase) }
    prove every offer in offers { offer.balance == offer.line.owed_by(offer.line.last_day) }
    menu = menu_of(id, offers)
    prove id == plan.groups.key_at(menus.size) and group == plan.groups.value_at(menus.size)
    prove every choice in menu { is_choice_for(plan, menus.size, choice) }
    menus.push(menu)
  }

  menus
}

// Whether `offers[at]` pays back, and each that's ranked above it would cost more.
spec fn is_allowed(offers: [Offer], at: Int) -> Bool {
  0 <= at < offers.size
    and offers[at].pays_back()
    and common_period(offers) is some(years)
    and every i, other in offers {
      is_above = has_lower_figure(other, offers[at], years)
        or (i < at and not has_lower_figure(offers[at], other, years))
      if other.pays_back() and is_above { known_cost(other.line) > known_cost(offers[at].line) }
    }
}

spec fn takes(choice: Choice, offer: Offer) -> Bool {
  choice.purchase == offer.purchase
    and choice.cost == known_cost(offer.line)
    and choice.net == offer.balance
}

// A group can be kept, or take any offer that's allowed, and nothing else.
fn menu_of(group_id: Str, offers: [Offer]) -> Menu {
  spec keeping = Choice { group_id, purchase: none, cost: 0, net: 0 }
  claim result.has(keeping)
  claim every at, offer in offers {
    if is_allowed(offers, at) {
      any choice in result { takes(choice, offer) }
    }
  }

  claim every choice in result {
    choice.group_id == group_id
      and (choice == keeping
        or any at, offer in offers { is_allowed(offers, at) and takes(choice, offer) })
  }

  var menu: Menu = [Choice { group_id, purchase: none, cost: 0, net: 0 }]
  years = common_period(offers) else return menu
  for at, offer in offers {
    if not offer.pays_back() or is_passed_over(offers, at, years) { continue }
    menu.push(Choice {
      group_id,
      purchase: offer.purchase,
      cost: line_cost(offer),
      net: offer.balance,
    })
  }

  menu
}

// Whether an offer that's ranked above this one would cost no more.
fn is_passed_over(offers: [Offer], at: Int, years: Life) -> Bool {
  require 0 <= at < offers.size and offers[at].pays_back() and common_period(offers) == years
  claim result == not is_allowed(offers, at)

  cost = line_cost(offers[at])
  for i, other in offers {
    if line_cost(other) <= cost and is_ranked_above(offers, i, at, years) { return true }
  }

  false
}

fn line_cost(offer: Offer) -> Money { cost_of(offer.line) else panic("every model has a price") }

fn with_picks(plan: Plan, picks: [Choice]) -> Plan {
  proved require every at, pick in picks { is_choice_for(plan, at, pick) }
  claim result.has_figures_of(plan) and result.keeps_dates_of(plan)
  claim every pick in picks { result.order.get(pick.group_id) == pick.purchase }

  var picked = copy plan
  for at, pick in picks {
    invariant picked.has_figures_of(plan) and picked.keeps_dates_of(plan)
    invariant every done in picks[..at] { picked.order.get(done.group_id) == done.purchase }

    if pick.purchase is some(purchase) {
      picked.replace(pick.group_id, purchase) catch _ {
        panic("a menu has only what the plan does")
      }
    } else {
      picked.keep(pick.group_id)
    }
  }

  picked
}
