// The exact search for one choice from each menu, with the lowest net that a budget allows.
import ./carbon { Micrograms }
import ./costs { Budget, Money }
import ./plan { Purchase }

part proofs/search

// One thing to do with a group. With no purchase, the group is kept.
pub data Choice { group_id: Text, purchase: Purchase?, cost: Money, net: Micrograms }
  where cost >= 0

pub type Menu = List<Choice>

pub spec fn is_selection(picks: [Choice], menus: [Menu]) -> Bool {
  picks.size == menus.size and every i, pick in picks { menus[i].has(pick) }
}

pub spec fn total_cost(picks: [Choice]) -> Int { picks.sum(pick => pick.cost) }
pub spec fn total_net(picks: [Choice]) -> Int { picks.sum(pick => pick.net) }

// Whether no selection that fits has a lower net than this, or the same net for less.
pub spec fn is_unbeaten(cost: Int, net: Int, menus: [Menu], budget: Budget) -> Bool {
  opaque

  every rival: [Choice] {
    if is_selection(rival, menus) and total_cost(rival) <= budget {
      net < total_net(rival) or (net == total_net(rival) and cost <= total_cost(rival))
    }
  }
}

// What some of the groups' choices come to.
data Subtotal { cost: Money, net: Micrograms }

// Whether one of `frontier` is at least as good as this on both counts.
spec fn matches(frontier: [Subtotal], cost: Int, net: Int) -> Bool {
  any kept in frontier { kept.cost <= cost and kept.net <= net }
}

// Whether `frontier` matches each selection from `menus` that fits.
spec fn matches_all(frontier: [Subtotal], menus: [Menu], budget: Budget) -> Bool {
  every rival: [Choice] {
    if is_selection(rival, menus) and total_cost(rival) <= budget {
      matches(frontier, total_cost(rival), total_net(rival))
    }
  }
}

// Whether `after` matches each way to add a choice to a subtotal of `before` within the budget.
spec fn follows(after: [Subtotal], before: [Subtotal], menu: [Choice], budget: Budget) -> Bool {
  every choice in menu {
    every it in before {
      it.cost + choice.cost > budget or matches(after, it.cost + choice.cost, it.net + choice.net)
    }
  }
}

// A step is one choice added to one subtotal. This returns none if it would take more than
// `max_steps`, or if no selection fits.
pub fn best_selection(menus: [Menu], budget: Budget, max_steps: Int) -> List<Choice>? {
  claim if result is some(picks) {
    is_selection(picks, menus)
      and total_cost(picks) <= budget
      and is_unbeaten(total_cost(picks), total_net(picks), menus, budget)
  }

  // `frontiers[n]` has the subtotals for the first n menus that nothing beats on both counts.
  var frontiers: List<List<Subtotal>> = [[Subtotal { cost: 0, net: 0 }]]
  var steps = 0
  for done, menu in menus {
    invariant every it in frontiers[done] { it.cost <= budget }

    // Nothing that has been dropped could have led to a better selection.
    invariant matches_all(frontiers[done], menus[..done], budget)

    steps += frontiers[done].size * menu.size
    if steps > max_steps { return none }
    frontiers.push(undominated(extended(frontiers[done], menu, budget)))
    proof still_matches_all(frontiers[done], frontiers[done + 1], menus, done, budget)
  }

  best = try frontiers[menus.size].min_by(it => (it.net, it.cost))
  picks_behind(best, frontiers, menus)
}

fn extended(frontier: [Subtotal], menu: Menu, budget: Budget) -> List<Subtotal> {
  claim follows(result, frontier, menu, budget)
  claim every it in result { it.cost <= budget }

  var found = List<Subtotal>()
  for choice in menu {
    for before in frontier {
      after = Subtotal { cost: before.cost + choice.cost, net: before.net + choice.net }
      if after.cost <= budget { found.push(after) }
    }
  }

  found
}

fn undominated(take subtotals: List<Subtotal>) -> List<Subtotal> {
  claim every it in old subtotals { matches(result, it.cost, it.net) }
  claim every it in result { (old subtotals).has(it) }

  subtotals.sort_by(it => (it.cost, it.net))
  var kept = List<Subtotal>()
  for at, subtotal in subtotals {
    invariant every it in kept { subtotals[..at].has(it) }
    invariant every it in subtotals[..at] { matches(kept, it.cost, it.net) }

    if kept.last() is some(last) and last.net <= subtotal.net { continue }
    kept.push(subtotal)
  }

  kept
}

// Goes back through the frontiers to find the choices that add up to `total`.
fn picks_behind(total: Subtotal, frontiers: [List<Subtotal>], menus: [Menu]) -> List<Choice> {
  require frontiers.size == menus.size + 1 and frontiers[menus.size].has(total)
  require frontiers[0] == [Subtotal { cost: 0, net: 0 }]
  claim is_selection(result, menus)
  claim total_cost(result) == total.cost and total_net(result) == total.net

  var picks = List<Choice>(), rest = total
  for at in reverse 0..menus.size {
    invariant is_selection(picks, menus[at..]) and frontiers[at].has(rest)
    invariant rest.cost + total_cost(picks) == total.cost
      and rest.net + total_net(picks) == total.net

    pick = menus[at].first_where(choice => frontiers[at].has(without(rest, choice)))
      else panic("each subtotal comes from one in the frontier before it")
    rest = without(rest, pick)
    picks.insert(0, pick)
  }

  picks
}

fn without(subtotal: Subtotal, choice: Choice) -> Subtotal {
  Subtotal { cost: subtotal.cost - choice.cost, net: subtotal.net - choice.net }
}
