// The main screen, which has the order and all that follows from it.
import ../store
import ./chart { Chart }
import ./order { Order }
import ./receipt { Receipt }

pub view Statement() {
  <div class="summary">
    <Receipt lines={store.lines}/>
    <section class="panel">
      <h2>"Paying it off"</h2>
      <Chart lines={store.lines}/>
    </section>
  </div>
  <Order/>
}
