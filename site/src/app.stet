import widgets/toasts
import widgets/tooltips
import ./store
import ./views/order { Order }
import ./views/receipt { Receipt }
import ./views/toolbar { Toolbar }

view Page() {
  <main class="page">
    <header class="masthead">
      <hgroup>
        <h1>"Server Replacement Carbon Bill"</h1>
        <p>
          "New servers use less power, but building them emits carbon. See when each swap pays that back, if it ever does."
        </p>
      </hgroup>
      <Toolbar/>
    </header>
    <Receipt lines={store.lines}/>
    <Order/>
    <toasts.ToastList/>
    <tooltips.Tooltips/>
  </main>
}
