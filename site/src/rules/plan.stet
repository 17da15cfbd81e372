// All that the planner has entered. This is what's saved.
import json { Json }
import ./costs { Budget }
import ./days { SwitchDate, last_day_of_life }
import ./line { Line }
import ./machines { Count, Group, Model, is_same_name }
import ./sites { Site }
import ./sizing { Headroom }

// Only the planner's own count is kept. The page's is worked out afresh each time, so it can't go
// stale.
pub data Purchase { model_id: Text, start: SwitchDate, own_count: Count? = none }

// A count is for one model, so choosing another clears it.
pub fn Purchase.with_model(self, model_id: Str) -> Purchase {
  claim result.model_id == model_id and result.start == @start
  claim result.own_count == if model_id == @model_id { @own_count } else { none }

  if model_id == @model_id { self } else { Purchase { model_id, start: @start } }
}

pub type Plan {
  pub readonly sites: Map<Text, Site>,
  pub readonly models: Map<Text, Model>,
  pub readonly groups: Map<Text, Group>,
  // This is keyed by the group that's replaced, so no group can be retired twice.
  pub readonly order: Map<Text, Purchase>,
  pub readonly headroom: Headroom,
  pub readonly budget: Budget? = none,
  // The switch date that a kept group had when it was taken off the order.
  pub readonly remembered: Map<Text, SwitchDate> = Map(),
}
  claim every _, group in @groups { @sites.has(group.site_id) }
  claim every id, purchase in @order { @groups.has(id) and @models.has(purchase.model_id) }
  claim every id, _ in @remembered { @groups.has(id) and not @order.has(id) }

pub Plan is Json

// Why a plan turns down a change.
pub table Refusal | reason: Str {
  missing         | "That has been deleted, perhaps in another tab."
  site_in_use     | "That site still has servers. Move or delete its groups first."
  model_in_use    | "That model is on the order. Choose another for its lines first."
  name_taken      | "Another model has that name. Give this one a different name."
}

pub fn Plan.new() -> Plan {
  Plan { sites: Map(), models: Map(), groups: Map(), order: Map(), headroom: 25 }
}

// Whether `after` has `value` at `id`, or nothing there if that's none, and is otherwise `before`.
spec fn is_with<T: Equal + Copy>(
  after: Map<Text, T>,
  before: Map<Text, T>,
  id: Str,
  value: T?,
) -> Bool {
  after.get(id) == value
    and every other: Text { other == id or after.get(other) == before.get(other) }
}

// Whether two plans differ at most in what's on their orders, and the dates that they remember.
pub spec fn Plan.has_figures_of(self, other: Plan) -> Bool {
  identical(@sites, other.sites)
    and identical(@models, other.models)
    and identical(@groups, other.groups)
    and @headroom == other.headroom
    and @budget == other.budget
}

// A group's own switch date, on the order or off it. It has none until it's first ordered.
pub fn Plan.start_of(self, group_id: Str) -> SwitchDate? {
  if @order.get(group_id) is some(purchase) { purchase.start } else { @remembered.get(group_id) }
}

// The date that a group's advice and its next line are for.
pub fn Plan.start_or(self, group_id: Str, usual_start: SwitchDate) -> SwitchDate {
  claim if @order.get(group_id) is some(purchase) { result == purchase.start }
  claim if @remembered.get(group_id) is some(start) { result == start }
  claim if not @order.has(group_id) and not @remembered.has(group_id) { result == usual_start }

  @start_of(group_id) else usual_start
}

// Whether each group that has a switch date in `other` has the same one here.
pub spec fn Plan.keeps_dates_of(self, other: Plan) -> Bool {
  every id: Text {
    other.start_of(id) is none or @start_of(id) == other.start_of(id)
  }
}

pub spec fn Plan.has_no_own_counts(self) -> Bool {
  opaque

  every _, purchase in @order { purchase.own_count is none }
}

pub fn Plan.set_headroom(edit self, headroom: Headroom) {
  claim identical(self, Plan { ..old self, headroom })

  @headroom = headroom
}

pub fn Plan.set_budget(edit self, budget: Budget?) {
  claim identical(self, Plan { ..old self, budget })

  @budget = budget
}

pub fn Plan.put_site(edit self, id: Str, site: Site) {
  claim is_with(@sites, old @sites, id, site)
  claim identical(self, Plan { ..old self, sites: @sites })

  @sites[id] = site
}

// A plan that's read may already have two models of one name. It's only saving either that's
// refused.
pub fn Plan.is_name_taken(self, model_id: Str, name: Str) -> Bool {
  @models.any((id, model) => id != model_id and is_same_name(model.name, name))
}

pub fn Plan.put_model(edit self, id: Str, model: Model) {
  claim fails == any other_id, other in old @models {
    other_id != id and is_same_name(other.name, model.name)
  }

  claim if fails { identical(self, old self) } else { is_with(@models, old @models, id, model) }
  claim identical(self, Plan { ..old self, models: @models })

  // A model that's saved can be told from every other by its name.
  claim if succeeds {
    every other_id, other in @models { other_id == id or not is_same_name(other.name, model.name) }
  }

  if @is_name_taken(id, model.name) { fail Refusal.name_taken }
  @models[id] = model
}

pub fn Plan.put_group(edit self, id: Str, group: Group) {
  claim succeeds == @sites.has(group.site_id)
  claim if fails { identical(self, old self) } else { is_with(@groups, old @groups, id, group) }
  claim identical(self, Plan { ..old self, groups: @groups })

  if not @sites.has(group.site_id) { fail Refusal.missing }
  @groups[id] = group
}

pub fn Plan.replace(edit self, group_id: Str, purchase: Purchase) {
  claim succeeds == (@groups.has(group_id) and @models.has(purchase.model_id))
  claim if fails {
    identical(self, old self)
  } else {
    is_with(@order, old @order, group_id, purchase)
      and is_with(@remembered, old @remembered, group_id, none)
  }

  claim identical(self, Plan { ..old self, order: @order, remembered: @remembered })

  if not @groups.has(group_id) or not @models.has(purchase.model_id) { fail Refusal.missing }
  @order[group_id] = purchase
  @remembered.retain((id, _) => id != group_id)
}

pub fn Plan.keep(edit self, group_id: Str) {
  claim is_with(@order, old @order, group_id, none)
  claim is_with(@remembered, old @remembered, group_id, (old self).start_of(group_id))
  claim identical(self, Plan { ..old self, order: @order, remembered: @remembered })

  // Nobody's switch date is lost.
  claim every id: Text { @start_of(id) == (old self).start_of(id) }

  if @order.get(group_id) is some(purchase) { @remembered[group_id] = purchase.start }
  @order.retain((id, _) => id != group_id)
}

pub fn Plan.delete_group(edit self, group_id: Str) {
  claim is_with(@groups, old @groups, group_id, none)
    and is_with(@order, old @order, group_id, none)
    and is_with(@remembered, old @remembered, group_id, none)
  claim identical(self, Plan {
    ..old self,
    groups: @groups,
    order: @order,
    remembered: @remembered,
  })

  @keep(group_id)
  @remembered.retain((id, _) => id != group_id)
  @groups.retain((id, _) => id != group_id)
}

pub fn Plan.delete_site(edit self, site_id: Str) {
  claim succeeds == every _, group in @groups { group.site_id != site_id }
  claim if fails { identical(self, old self) } else { is_with(@sites, old @sites, site_id, none) }
  claim identical(self, Plan { ..old self, sites: @sites })

  if @groups.any((_, group) => group.site_id == site_id) { fail Refusal.site_in_use }
  @sites.retain((id, _) => id != site_id)
}

pub fn Plan.delete_model(edit self, model_id: Str) {
  claim succeeds == every _, purchase in @order { purchase.model_id != model_id }
  claim if fails {
    identical(self, old self)
  } else {
    is_with(@models, old @models, model_id, none)
  }

  claim identical(self, Plan { ..old self, models: @models })

  if @order.any((_, purchase) => purchase.model_id == model_id) { fail Refusal.model_in_use }
  @models.retain((id, _) => id != model_id)
}

// Whether `line` has this purchase's model, dates and own count, the group's own site, and the
// plan's headroom.
pub spec fn Plan.gives(self, group: Group, purchase: Purchase, line: Line) -> Bool {
  line.group == group
    and @sites.get(group.site_id) == line.site
    and @models.get(purchase.model_id) == line.model
    and line.headroom == @headroom
    and line.own_count == purchase.own_count
    and line.first_day == purchase.start.day_number()
    and line.last_day == last_day_of_life(purchase.start, line.model.life_years)
}

// The line that this purchase would make, whether or not it's on the order.
pub fn Plan.quote(self, group: Group, purchase: Purchase) -> Line {
  claim @gives(group, purchase, result)

  (site, model) = (@sites[group.site_id], @models[purchase.model_id])
  Line(group, site, model, purchase.start, @headroom, own_count: purchase.own_count)
}

pub data OrderLine { key group_id: Text, purchase: Purchase, line: Line }

// The order's lines, in the same order as the fleet's groups.
pub fn Plan.order_lines(self) -> List<OrderLine> {
  claim never panics
  claim every entry in result {
    @groups.get(entry.group_id) == entry.line.group
      and @order.get(entry.group_id) == entry.purchase
      and @gives(entry.line.group, entry.purchase, entry.line)
      and entry.line == @quote(entry.line.group, entry.purchase)
  }

  claim result.map(entry => entry.group_id) == @groups.keys().filter(id => @order.has(id))

  var entries = List<OrderLine>()
  for group_id, group in @groups {
    purchase = @order.get(group_id) else continue
    entries.push(OrderLine { group_id, purchase, line: @quote(group, purchase) })
  }

  entries
}
