import widgets/toasts
import widgets/tooltips
import ./views/statement { Statement }
import ./views/toolbar { Toolbar }

view Page() {
  <main class="page">
    <header class="masthead">
      <hgroup>
        <h1>"Server Replacement Carbon Bill"</h1>
        <p>
          "New servers use less power, but building them emits carbon. See when each swap pays that back, if it ever does."
        </p>
      </hgroup>
      <Toolbar/>
    </header>
    <Statement/>
    <toasts.ToastList/>
    <tooltips.Tooltips/>
  </main>
}
