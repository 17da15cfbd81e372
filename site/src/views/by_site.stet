// How the order comes out at each site.
import ../rules/sites { Site }
import ../rules/totals
import ../rules/wording { signed_tonnes }
import ../store
import ./chart { Sketch }
import ./mix { MixBar, MixLegend }
import ./verdict { Balance, date_text }

pub view BySite() {
  <section class="panel">
    <header><h2>"Site by site"</h2><MixLegend/></header>
    <div class="sites">
      for id, site in store.current.sites { <SiteCard id={id} site={site}/> }
    </div>
  </section>
}

view SiteCard(id: Str, site: Site) {
  live lines = store.lines.filter(line => line.group.site_id == id)
  live bill = totals.final_bill(@lines)

  <article class="site">
    <h3>{site.name}</h3>
    <MixBar mix={site.now.mix}/>
    <small class="muted">
      "{site.now.mix.intensity()} g/kWh in {site.now.year} → {site.later.mix.intensity()} in {site.later.year}"
    </small>
    if @lines.is_empty() {
      <p class="outcome muted">"Nothing is replaced here."</p>
    } else {
      <Sketch lines={@lines}/>
      match totals.payback_of_all(@lines) {
        :on(day) => <p class="outcome saved">"Breaks even {date_text(day)}"</p>
        else => <p class="outcome owed">"Doesn't break even"</p>
      }
      <dl>
        <dt>"Manufacturing"</dt><dd>{signed_tonnes(@bill.manufacturing)}</dd>
        <dt>"Electricity"</dt><dd>{signed_tonnes(-@bill.electricity_saved())}</dd>
        <dt>"Net"</dt><dd><Balance amount={@bill.balance()}/></dd>
      </dl>
    }
  </article>
}
