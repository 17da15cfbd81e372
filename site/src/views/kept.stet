// The groups that aren't on the order, and what replacing each would do.
import icons { Icon }
import ../rules/advice { best_offer }
import ../rules/machines { Group }
import ../rules/sizing { headroom_if_short }
import ../rules/wording { tonnes }
import ../store
import ./switch_day { SwitchDay }

pub view KeptGroups() {
  if store.current.order.size < store.current.groups.size {
    <h3>"Kept running"</h3>
    <ul class="kept">
      for id, group in store.current.groups {
        if not store.current.order.has(id) { <KeptGroup id={id} group={group}/> }
      }
    </ul>
  }
}

view KeptGroup(id: Str, group: Group) {
  live remembered = store.current.start_of(id)
  live best = best_offer(store.current, group, @remembered else store.usual_start)

  <li>
    <div class="titled">
      <strong>{group.name}</strong>
      <small>"{group.count.with_commas()} in {store.current.sites[group.site_id].name}"</small>
      if @remembered is some(start) { <SwitchDay start={start}/> }
    </div>
    if @best is some(offer) {
      model = store.current.models[offer.purchase.model_id]
      if offer.pays_back() {
        <p class="saved">"{model.name} would save {tonnes(-offer.balance)}."</p>
      } else {
        <p class="muted">"Best kept. Even {model.name} would add {tonnes(offer.balance)}."</p>
      }
      <button aria-label="Replace {group.name}" on.click={store.replace(id, offer.purchase)}>
        <Icon name={icons.plus}/>"Replace"
      </button>
    } else {
      <p class="muted">"Add a model to see what could replace it."</p>
    }
    if headroom_if_short(group, store.current.headroom) is some(had) {
      <p class="short owed">
        <Icon name={icons.triangle_alert}/>
        "Short of headroom: it has {had}% where {store.current.headroom}% is required."
      </p>
    }
  </li>
}
