fn menu_of(figures: [(Int, Int)]) -> Menu {
  figures.map(((cost, net)) => Choice { group_id: "", purchase: none, cost, net })
}

// The net and then the cost, so that the lower is the better.
fn outcome(picks: [Choice]) -> (Micrograms, Money) {
  (picks.sum(it => it.net), picks.sum(it => it.cost))
}

// The outcome of each selection there is.
fn every_outcome(menus: [Menu]) -> List<(Micrograms, Money)> {
  menu = menus.first() else return [(0, 0)]
  rest = every_outcome(menus[1..])
  menu.flat_map(choice => rest.map(((net, cost)) => (net + choice.net, cost + choice.cost)))
}

// The figures are small, so that ties and exact fits are common.
test "the search finds what trying every selection does" (drawn: [[(u8, u8); 3]; 5], limit: u8) {
  menus = drawn.map(
    figures => menu_of(
      [(0, 0)] + figures.map(((cost, saved)) => (Int(cost % 12), -Int(saved % 12) * 1_000_000_000))
    )
  )
  budget = Int(limit % 40)
  picks = best_selection(menus, budget, 10_000) else panic("that's enough steps")
  expect picks.size == 5 and every i in 0..5 { menus[i].has(picks[i]) }
  expect outcome(picks) == every_outcome(menus).filter(it => it.1 <= budget).min()
}

test "the best value for money is left out, if two others use the budget better" {
  menus = [menu_of([(0, 0), (6, -9)]), menu_of([(0, 0), (5, -6)]), menu_of([(0, 0), (5, -6)])]
  expect best_selection(menus, 10, 1000)?.map(it => Int(it.cost)) == [0, 5, 5]
}

test "a microgram decides, and then the cheaper of two that tie" {
  most = -9_000_000_000_000_000_000
  menus = [menu_of([(0, 0), (9, most), (8, most), (1, most + 1)])]
  expect best_selection(menus, 10, 1000)?.map(it => Int(it.cost)) == [8]
}

test "with no menus there's nothing to pick" { expect best_selection([], 0, 0)?.size == 0 }

test "it gives up, and doesn't guess, once it's out of steps" {
  // No two subtotals are alike and none beats another, so each menu doubles them.
  menus = List.filled_by(10, i => menu_of([(0, 0), (2.pow(i), -(2.pow(i)))]))
  expect best_selection(menus, 1022, 500) is none
  expect best_selection(menus, 1022, 100_000).map(picks => outcome(picks)) == some((-1022, 1022))
}
