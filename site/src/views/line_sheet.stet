// One line of the order in full, in a sheet beside the statement.
import icons { Icon }
import widgets/dialog
import ../rules/days { SwitchDate }
import ../rules/line { Line }
import ../rules/payback { intensity_needed, payback_of }
import ../rules/plan { OrderLine }
import ../rules/wording { from_hundredths, tonnes }
import ./chart { Chart }
import ./comparisons { Comparisons }
import ./own_count { CountForm, CountNote, has_typed_count }
import ./switch_day { SwitchDateForm, SwitchDay }
import ./unsaved { typing_guard }
import ./verdict { date_text }
import ./workings { Workings }
import ./years { YearTable }

pub view LineSheet(entry: OrderLine, on.close) {
  // unsaved.stet says why the date is kept here, and the count in its form.
  var typed_date: SwitchDate? = entry.purchase.start
  live has_typed_date = @typed_date != entry.purchase.start
  live guard = typing_guard(@has_typed_date or has_typed_count(), on.close: on.close())
  live alone: List<Line> = [copy entry.line]

  line = entry.line

  <dialog.Sheet
    side={:right}
    class="line-sheet"
    aria-label={line.group.name}
    on.close={@guard.close()}
  >
    <div class="contents">
      <header>
        <hgroup>
          <h2>{line.group.name}</h2>
          <p>"Replaced by {line.model.name} in {line.site.name}"</p>
          <CountNote line={line}/>
        </hgroup>
        <button class="ghost icon" aria-label="Close" on.click={@guard.close()}>
          <Icon name={icons.x}/>
        </button>
      </header>
      <div class="lead">
        <Conclusion line={line}/>
        <div class="settings">
          <SwitchDateForm entry={entry} typed={edit @typed_date}/>
          <CountForm key={entry.purchase.model_id} entry={entry}/>
        </div>
        <p class="printed"><SwitchDay start={entry.purchase.start}/></p>
      </div>
      <Chart lines={@alone}/>
      <Comparisons entry={entry}/>
      <Workings line={line}/>
      <section>
        <h3>"Year by year"</h3>
        <YearTable lines={@alone} label="This line's years"/>
      </section>
    </div>
  </dialog.Sheet>
}

view Conclusion(line: Line) {
  balance = line.final_bill().balance()
  end = "the new machines' life ends on {date_text(line.last_day)}"

  <p class="conclusion">
    match payback_of(line) {
      :on(day) => {
        <strong class="saved">"Breaks even on {date_text(day)}. "</strong>
        "It's {tonnes(-balance)} ahead when {end}. "
      }
      :too_slow => {
        <strong class="owed">"Doesn't break even within its life. "</strong>
        "It's still {tonnes(balance)} behind when {end}. "
      }
      :no_saving => {
        <strong class="owed">"Never breaks even. "</strong>
        "It saves no electricity, and is {tonnes(balance)} behind when {end}."
      }
    }
    if intensity_needed(line) is some(hundredths) {
      "Payback needs this site to average {from_hundredths(hundredths)} g/kWh or more."
    }
  </p>
}
