// What a line would do with another model, or at another site.
import ../rules/line { Line }
import ../rules/machines { Group }
import ../rules/plan { OrderLine, Purchase }
import ../store
import ./verdict { Balance, Verdict }

pub view Comparisons(entry: OrderLine) {
  <div class="comparisons">
    <section class="models">
      <h3>"Choose a model"</h3>
      for model_id, model in store.current.models {
        purchase = Purchase { ..entry.purchase, model_id }
        line = store.current.quote(entry.line.group, purchase)
        <button
          class="plain option"
          aria-pressed={model_id == entry.purchase.model_id}
          on.click={store.replace(entry.group_id, purchase)}
        >
          <Outcome title="{line.count.with_commas()} × {model.name}" line={line}/>
        </button>
      }
    </section>
    <section class="elsewhere">
      <h3>"The same swap at each site"</h3>
      for site_id, site in store.current.sites {
        <div class="option">
          <Outcome
            title="{site.name}{if site_id == entry.line.group.site_id { " (here)" } else { "" }}"
            line={store.current.quote(Group { ..entry.line.group, site_id }, entry.purchase)}
          />
        </div>
      }
    </section>
  </div>
}

view Outcome(title: Str, line: Line) {
  <span class="titled"><b>{title}</b><Balance amount={line.final_bill().balance()}/></span>
  <Verdict line={line}/>
}
