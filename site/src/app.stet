import widgets/dialog
import widgets/tabs
import widgets/toasts
import widgets/tooltips
import ./editors/fleet { Fleet }
import ./editors/models { Models }
import ./editors/sites { Sites }
import ./screen { Screen }
import ./store
import ./views/guidance { NextStep }
import ./views/plan_menu { UnreadablePlan }
import ./views/statement { Statement }
import ./views/toolbar { Toolbar }

view Page() {
  var shown = Screen.statement

  <main class="page">
    <header>
      <hgroup>
        <h1>"Server Replacement Carbon Bill"</h1>
        <p>
          "New servers use less power, but building them emits carbon. See when each swap pays that back, if it ever does."
        </p>
      </hgroup>
    </header>
    <div class="bar">
      <tabs.Tabs
        id="screens"
        aria-label="Screens"
        items={Screen.all}
        selected={@shown}
        on.select={@shown = value}
      >
        view label(item) { {item.title} }
      </tabs.Tabs>
      <Toolbar/>
    </div>
    if store.is_unreadable { <UnreadablePlan/> }
    <tabs.Panel id="screens" class="screen">
      match @shown {
        :statement => {
          <NextStep on.go={@shown = value}/>
          <Statement/>
        }
        :fleet => <Fleet/>
        :models => <Models/>
        :sites => <Sites/>
      }
    </tabs.Panel>
    <dialog.ConfirmDialog/>
    <toasts.ToastList/>
    <tooltips.Tooltips/>
  </main>
}
