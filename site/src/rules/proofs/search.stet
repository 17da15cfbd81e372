// Why dropping a subtotal that another matches never loses the best selection.
part of search

proof fn still_matches_all(
  before: [Subtotal],
  after: [Subtotal],
  menus: [Menu],
  done: Int,
  budget: Budget,
) {
  require 0 <= done < menus.size and matches_all(before, menus[..done], budget)
  require follows(after, before, menus[done], budget)
  claim matches_all(after, menus[..done + 1], budget)

  prove every rival: [Choice] {
    if is_selection(rival, menus[..done + 1]) and total_cost(rival) <= budget {
      matches(after, total_cost(rival), total_net(rival))
    }
  } by {
    prove is_selection(rival[..done], menus[..done])
    prove total_cost(rival) == total_cost(rival[..done]) + rival[done].cost
    prove total_net(rival) == total_net(rival[..done]) + rival[done].net
    prove matches(before, total_cost(rival[..done]), total_net(rival[..done]))
  }
}
