// One line of the order in full, in a sheet beside the statement.
import calls
import form_state
import icons { Icon }
import widgets/dialog
import ../rules/days { SwitchDate }
import ../rules/line { Line }
import ../rules/machines { Count }
import ../rules/payback { intensity_needed, payback_of }
import ../rules/plan { OrderLine, Purchase }
import ../rules/wording { from_hundredths, tonnes }
import ../store
import ./chart { Chart }
import ./comparisons { Comparisons }
import ./own_count { CountNote }
import ./switch_day { SwitchDay }
import ./unsaved { typing_guard }
import ./verdict { date_text }
import ./workings { Workings }
import ./years { YearTable }

const count_form_id = "count-form"

pub view LineSheet(entry: OrderLine, on.close) {
  var typed_date: SwitchDate? = entry.purchase.start
  live alone: List<Line> = [copy entry.line]
  live has_typing = @typed_date != entry.purchase.start or form_state.is_dirty(count_form_id)
  live guard = typing_guard(@has_typing, on.close: on.close())

  line = entry.line

  <dialog.Sheet
    side={:right}
    class="line-sheet"
    aria-label={line.group.name}
    on.close={@guard.close()}
  >
    <div class="contents">
      <header>
        <hgroup>
          <h2>{line.group.name}</h2>
          <p>"Replaced by {line.model.name} in {line.site.name}"</p>
          <CountNote line={line}/>
        </hgroup>
        <button class="ghost icon" aria-label="Close" on.click={@guard.close()}>
          <Icon name={icons.x}/>
        </button>
      </header>
      <div class="lead">
        <Conclusion line={line}/>
        <div class="settings">
          <SwitchDateForm entry={entry} typed={edit @typed_date}/>
          <CountForm key={entry.purchase.model_id} entry={entry}/>
        </div>
        <p class="printed"><SwitchDay start={entry.purchase.start}/></p>
      </div>
      <Chart lines={@alone}/>
      <Comparisons entry={entry}/>
      <Workings line={line}/>
      <section>
        <h3>"Year by year"</h3>
        <YearTable lines={@alone} label="This line's years"/>
      </section>
    </div>
  </dialog.Sheet>
}

// A date field passes through other valid dates as it's typed, so this saves only when it's sent.
view SwitchDateForm(entry: OrderLine, edit typed: SwitchDate?) {
  task follow_saved_date {
    restart on entry.purchase.start

    @typed = entry.purchase.start
  }

  fn save() {
    start = @typed else return
    store.replace(entry.group_id, Purchase { ..entry.purchase, start })
  }

  <form on.submit={save()}>
    <label>"Switch date" <input type="date" required value={edit @typed}/></label>
    <button class.primary={@typed != entry.purchase.start}>"Set"</button>
  </form>
}

// A count is for one model, so this is keyed to start afresh for another.
view CountForm(entry: OrderLine) {
  fn save(own_count: Count?) {
    line = entry.line
    if own_count is some(own) and own < line.needed {
      reason = "It takes at least {line.needed.with_commas()} to cover the peak work with {line.headroom}% headroom."
      fail calls.invalid(reason, field: "own_count")
    }

    store.replace(entry.group_id, Purchase { ..entry.purchase, own_count })
  }

  <form
    id={count_form_id}
    class="count"
    on.submit={
      save(form)
      form.reset()
    }
  >
    <label>
      "Your count"
      <input
        name="own_count"
        inputmode="numeric"
        placeholder={entry.line.needed.with_commas()}
        value={entry.purchase.own_count}
      />
    </label>
    <button class.primary={form_state.is_dirty(count_form_id)} aria-label="Set your count">
      "Set"
    </button>
  </form>
}

view Conclusion(line: Line) {
  balance = line.final_bill().balance()
  end = "the new machines' life ends on {date_text(line.last_day)}"

  <p class="conclusion">
    match payback_of(line) {
      :on(day) => {
        <strong class="saved">"Breaks even on {date_text(day)}. "</strong>
        "It's {tonnes(-balance)} ahead when {end}. "
      }
      :too_slow => {
        <strong class="owed">"Doesn't break even within its life. "</strong>
        "It's still {tonnes(balance)} behind when {end}. "
      }
      :no_saving => {
        <strong class="owed">"Never breaks even. "</strong>
        "It saves no electricity, and is {tonnes(balance)} behind when {end}."
      }
    }
    if intensity_needed(line) is some(hundredths) {
      "Payback needs this site to average {from_hundredths(hundredths)} g/kWh or more."
    }
  </p>
}
