// The screen of sites, and the electricity that each one gets.
import calls
import editing { Draft }
import fields
import form_state
import extra/data_table { column }
import ../rules/sites { Share, Site, Source, Supply }
import ../store
import ../views/mix { MixBar, MixLegend, SourceName }
import ../views/tables { all_rows }
import ./parts { EditorForm, EditorScreen, RowButtons, buttons_column, close_form }

data Row { id: Text, site: Site }
pub Row is fields.Fields

pub view Sites() {
  var query = all_rows
  live rows = store.current.sites.map((id, site) => Row { id, site })
  live columns = [
    column("site.name", "Site", cell_class: "wrap"),
    column("site.pue", "PUE"),
    column("now", "Mix now", has_data: false),
    column("later", "Mix later", has_data: false),
    buttons_column,
  ]
  live table = data_table.table(@rows, row => row.id, @columns, @query, on.query: @query = value)

  <EditorScreen
    title="Sites and their electricity"
    about="A site moves from its mix now to its later one in equal yearly steps, and then stays there."
    noun="site"
    form={SiteForm}
  >
    <data_table.Table
      table={@table}
      label="Sites and their electricity"
      empty="There are no sites yet."
    >
      view cell(row, field) {
        match field {
          "site.name" => <strong>{row.site.name}</strong>
          "site.pue" => "{row.site.pue}"
          "now" => <SupplyCell supply={row.site.now}/>
          "later" => <SupplyCell supply={row.site.later}/>
          else => <RowButtons
            id={row.id}
            name={row.site.name}
            on.delete={store.delete_site(row.id)}
          />
        }
      }
    </data_table.Table>
    <MixLegend/>
  </EditorScreen>
}

view SupplyCell(supply: Supply) {
  <div class="titled supply">
    <MixBar mix={supply.mix}/>
    <small>"{supply.mix.intensity()} g/kWh in {supply.year}"</small>
  </div>
}

view SiteForm(id: Str) {
  live existing = store.current.sites.get(id)
  var draft = Draft.of(@existing)

  fn save(site: Site) {
    if store.put_site(id, site) { close_form() }
  }

  fn save_edit(entered: calls.Edit<Site>) { save(form_state.typed(entered)) }

  <EditorForm
    noun="site"
    is_new={@existing is none}
    edits={edit @draft}
    key={id}
    on.submit={if @existing is none { save(form) } else { save_edit(form) }}
  >
    <div class="fields">
      <label>"Name" <input value={edit @draft.name}/></label>
      <label>"Overhead (PUE)" <input inputmode="decimal" value={edit @draft.pue}/></label>
      <small class="muted">
        "At a PUE of 1.15, cooling and losses add 15% to what the servers draw."
      </small>
    </div>
    <div class="supplies">
      <SupplyFields period="now" supply={edit @draft.now}/>
      <SupplyFields period="later" supply={edit @draft.later}/>
    </div>
    <button type="button" class="link" on.click={@draft.later.mix = @draft.now.mix}>
      "Use the same mix later"
    </button>
  </EditorForm>
}

view SupplyFields(period: Str, edit supply: Draft<Supply>) {
  live total = [
    @supply.mix.coal, @supply.mix.gas, @supply.mix.biomass, @supply.mix.solar,
    @supply.mix.geothermal, @supply.mix.hydro, @supply.mix.nuclear, @supply.mix.wind,
  ].sum(share => share.value() else 0)

  <fieldset>
    <legend>"The mix {period}, in %"</legend>
    <label>
      "Year" <input aria-label="Year {period}" inputmode="numeric" value={edit @supply.year}/>
    </label>
    <ShareField source={:coal} period={period} share={edit @supply.mix.coal}/>
    <ShareField source={:gas} period={period} share={edit @supply.mix.gas}/>
    <ShareField source={:biomass} period={period} share={edit @supply.mix.biomass}/>
    <ShareField source={:solar} period={period} share={edit @supply.mix.solar}/>
    <ShareField source={:geothermal} period={period} share={edit @supply.mix.geothermal}/>
    <ShareField source={:hydro} period={period} share={edit @supply.mix.hydro}/>
    <ShareField source={:nuclear} period={period} share={edit @supply.mix.nuclear}/>
    <ShareField source={:wind} period={period} share={edit @supply.mix.wind}/>
    if @supply.mix.value() is some(whole) {
      <output>"{whole.intensity()} g/kWh"</output>
    } else {
      <output class="owed">"{@total}% of 100%"</output>
    }
  </fieldset>
}

view ShareField(source: Source, period: Str, edit share: Draft<Share>) {
  <label>
    <SourceName source={source}/>
    <input
      aria-label="{source.label} {period}"
      inputmode="numeric"
      value={edit @share}
      on.change={if @share.text().is_blank() { @share.set(0) }}
    />
  </label>
}
