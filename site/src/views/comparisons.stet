// What a line would do with another model, or at another site.
import ../rules/advice { best_offer, offers_for }
import ../rules/costs { cost_of, cost_per_tonne }
import ../rules/line { Line }
import ../rules/machines { Group }
import ../rules/plan { OrderLine }
import ../rules/ranking { common_period }
import ../rules/wording { signed_tonnes, with_commas }
import ../store
import ./verdict { Balance, Verdict }

pub view Comparisons(entry: OrderLine) {
  <div class="comparisons">
    <ModelOptions entry={entry}/>
    <section class="elsewhere">
      <h3>"The same swap at each site"</h3>
      for site_id, site in store.current.sites {
        <div class="option">
          <Outcome
            title="{site.name}{if site_id == entry.line.group.site_id { " (here)" } else { "" }}"
            line={store.current.quote(Group { ..entry.line.group, site_id }, entry.purchase)}
          />
        </div>
      }
    </section>
  </div>
}

view ModelOptions(entry: OrderLine) {
  live offers = offers_for(store.current, entry.line.group, entry.purchase.start)
  live period = common_period(@offers)
  live best = best_offer(store.current, entry.line.group, entry.purchase.start)?.purchase

  <section class="models">
    <h3>"Choose a model"</h3>
    for offer in @offers key offer.purchase.model_id {
      (line, model_id) = (offer.line, offer.purchase.model_id)
      <button
        class="plain option"
        aria-pressed={model_id == entry.purchase.model_id}
        on.click={store.replace(entry.group_id, entry.purchase.with_model(model_id))}
      >
        <Outcome title="{line.count.with_commas()} × {line.model.name}" line={line}/>
        if store.shows_costs { <span class="cost">{cost_text(line)}</span> }
        if offer.pays_back() and @period is some(years) {
          <span class="ranking">
            <span class="figure">
              "Figure over {years.with_noun("year", "years")}: {signed_tonnes(offer.figure(years).carbon())}"
            </span>
            if @best == offer.purchase { <span class="recommended">"Recommended"</span> }
          </span>
        }
      </button>
    }
    <small class="muted">
      if entry.purchase.own_count is not none {
        "These are at the page's counts, and choosing another model clears yours. "
      }
      "Each net is for the model's whole life. "
      if @period is none {
        "None pays back, so none is recommended."
      } else {
        "Those that pay back are ranked by a figure for the shortest of their lives, which counts only that period's share of manufacturing."
      }
    </small>
  </section>
}

fn cost_text(line: Line) -> Text {
  cost = cost_of(line) else return "Unpriced"
  per_tonne = cost_per_tonne(line) else return "Costs {with_commas(cost)}"
  "Costs {with_commas(cost)} ({with_commas(per_tonne)} a tonne)"
}

view Outcome(title: Str, line: Line) {
  <span class="titled"><b>{title}</b><Balance amount={line.final_bill().balance()}/></span>
  <Verdict line={line}/>
}
