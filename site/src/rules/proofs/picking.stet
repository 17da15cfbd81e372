// Why the bill for a picked order comes to just what the search added up.
part of picking

proof fn bill_is_the_picks(plan: Plan, after: Plan, entries: [OrderLine], picks: [Choice]) {
  require after.has_figures_of(plan) and after.order_lines() returns _
  require identical(entries, after.order_lines())
  require picks.size == plan.groups.size
  require every at, pick in picks { is_choice_for(plan, at, pick) }
  require every pick in picks { after.order.get(pick.group_id) == pick.purchase }
  claim order_cost(entries) == total_cost(picks) and order_net(entries) == total_net(picks)
  claim every entry in entries { entry.line.owed_by(entry.line.last_day) <= 0 }

  sums_agree(after, after.groups.keys(), entries, picks)
}

proof fn sums_agree(after: Plan, ids: [Text], entries: [OrderLine], picks: [Choice]) {
  decreases ids.size
  require entries.map(entry => entry.group_id) == ids.filter(id => after.order.has(id))
  require picks.size == ids.size and every at, pick in picks { pick.group_id == ids[at] }
  require every pick in picks {
    after.order.has(pick.group_id) or (pick.cost == 0 and pick.net == 0)
  }

  require every entry in entries {
    every pick in picks {
      pick.group_id != entry.group_id or has_figures(pick, entry.line)
    }
  }

  claim order_cost(entries) == total_cost(picks) and order_net(entries) == total_net(picks)

  if ids.last() is some(id) {
    earlier = if after.order.has(id) { entries[..entries.size - 1] } else { entries }
    sums_agree(after, ids[..ids.size - 1], earlier, picks[..picks.size - 1])
  }
}
