import ./store
import ./views/receipt { Receipt }

view Page() {
  <main class="page">
    <header class="masthead">
      <hgroup>
        <h1>"Server Replacement Carbon Bill"</h1>
        <p>
          "New servers use less power, but building them emits carbon. See when each swap pays that back, if it ever does."
        </p>
      </hgroup>
    </header>
    <Receipt lines={store.lines}/>
  </main>
}
