// The main screen, which has the order and all that follows from it.
import ../store
import ./by_site { BySite }
import ./chart { Chart }
import ./guidance { Method }
import ./order { Order }
import ./receipt { Receipt }
import ./years { YearTable }

pub view Statement() {
  <div class="summary">
    <Receipt lines={store.lines}/>
    <section class="panel">
      <h2>"Paying it off"</h2>
      <Chart lines={store.lines}/>
    </section>
  </div>
  <Order/>
  if not store.lines.is_empty() {
    <BySite/>
    <section class="panel">
      <hgroup>
        <h2>"Year by year"</h2>
        <p>"Each line is counted from its switch to the end of its new machines' life."</p>
      </hgroup>
      <YearTable lines={store.lines} label="The order's years"/>
    </section>
  }
  <Method/>
}
