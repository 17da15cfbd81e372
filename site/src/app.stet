import widgets/dialog
import widgets/tabs
import widgets/toasts
import widgets/tooltips
import ./editors/electricity { Sites }
import ./editors/fleet { Fleet }
import ./editors/models { Models }
import ./views/statement { Statement }
import ./views/toolbar { Toolbar }

table Screen | title: Str {
  statement  | "Statement"
  fleet      | "Fleet"
  models     | "Models"
  sites      | "Sites"
}

view Page() {
  var screen = Screen.statement

  <main class="page">
    <header>
      <hgroup>
        <h1>"Server Replacement Carbon Bill"</h1>
        <p>
          "New servers use less power, but building them emits carbon. See when each swap pays that back, if it ever does."
        </p>
      </hgroup>
    </header>
    <div class="bar">
      <tabs.Tabs
        id="screens"
        aria-label="Screens"
        items={Screen.all}
        selected={@screen}
        on.select={@screen = value}
      >
        view label(item) { {item.title} }
      </tabs.Tabs>
      <Toolbar/>
    </div>
    <tabs.Panel id="screens" class="screen">
      match @screen {
        :statement => <Statement/>
        :fleet => <Fleet/>
        :models => <Models/>
        :sites => <Sites/>
      }
    </tabs.Panel>
    <dialog.ConfirmDialog/>
    <toasts.ToastList/>
    <tooltips.Tooltips/>
  </main>
}
