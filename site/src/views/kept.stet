// The groups that aren't on the order, and what replacing each would do.
import icons { Icon }
import ../calendar
import ../rules/advice { best_offer }
import ../rules/costs { cost_of }
import ../rules/machines { Group }
import ../rules/ranking { Offer }
import ../rules/sizing { headroom_if_short }
import ../rules/wording { tonnes, with_commas }
import ../store
import ./switch_day { SwitchDay }

pub view KeptGroups() {
  if store.current.order.size < store.current.groups.size {
    <h3>"Kept running"</h3>
    <ul class="kept">
      for id, group in store.current.groups {
        if not store.current.order.has(id) { <KeptGroup id={id} group={group}/> }
      }
    </ul>
  }
}

view KeptGroup(id: Str, group: Group) {
  live remembered = store.current.start_of(id)
  live best = best_offer(store.current, group, store.current.start_or(id, calendar.usual_start))

  <li>
    <div class="titled">
      <strong>{group.name}</strong>
      <small>"{group.count.with_commas()} in {store.current.sites[group.site_id].name}"</small>
      if @remembered is some(start) { <SwitchDay start={start}/> }
    </div>
    if @best is some(offer) {
      <Advice offer={offer}/>
      <button aria-label="Replace {group.name}" on.click={store.replace(id, offer.purchase)}>
        <Icon name={icons.plus}/>"Replace"
      </button>
    } else {
      <p class="muted">"Add a model to see what could replace it."</p>
    }
    if headroom_if_short(group, store.current.headroom) is some(had) {
      <p class="short owed">
        <Icon name={icons.triangle_alert}/>
        "Short of headroom: it has {had}% where {store.current.headroom}% is required."
      </p>
    }
  </li>
}

view Advice(offer: Offer) {
  name = offer.line.model.name
  ending = match cost_of(offer.line) {
    some(cost) => " for {with_commas(cost)}."
    none => if store.shows_costs { ". It's unpriced." } else { "." }
  }

  if offer.pays_back() {
    <p class="saved">"{name} would save {tonnes(-offer.balance)}{ending}"</p>
  } else {
    <p class="muted">"Best kept. Even {name} would add {tonnes(offer.balance)}{ending}"</p>
  }
}
