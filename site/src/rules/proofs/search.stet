// Why dropping a subtotal that another matches never loses the best selection.
part of search

proof fn still_matches_all(
  before: [Subtotal],
  after: [Subtotal],
  menus: [Menu],
  done: Int,
  budget: Budget,
) {
  require 0 <= done < menus.size and matches_all(before, menus[..done], budget)
  require follows(after, before, menus[done], budget)
  claim matches_all(after, menus[..done + 1], budget)
}
