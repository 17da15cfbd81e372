// The menu that takes a plan out of the browser, or brings another in.
import browser
import icons { Icon }
import json
import uploads
import widgets/dialog
import widgets/menus { Menu, MenuItem }
import widgets/toasts
import ../rules/example { example_plan }
import ../rules/plan { Plan }
import ../rules/spreadsheet { statement_csv }
import ../store

// A plan that has been read from a file, and is waiting to be put in place.
var incoming: Plan? = none

action open_file(file: File) {
  queue if running

  text = await Files.read_text(file)
  if text is some(found) and json.try_decode<Plan>(found) is some(opened) {
    @incoming = opened
  } else {
    toasts.show("That file isn't a valid plan, so nothing has changed.", kind: :error)
  }
}

// `open_file` can't ask, since on a page with the router, a question that comes from the file
// button's event is declined as out of date.
task offer_incoming {
  run while @incoming is not none

  next = copy @incoming else return
  await switch_to(next, "Open this plan?")
  @incoming = none
}

// Undo doesn't outlast a reload, so this asks first if there's any work to lose.
fn switch_to(next: Plan, question: Str) {
  has_work = store.current != example_plan() and store.current != Plan()
  detail = "It takes the place of your sites, fleet, models and order."
  if has_work
      and not await dialog.confirm(
        question,
        detail: detail,
        accept: "Replace my plan",
        is_destructive: true,
      ) {
    return
  }

  store.load(next)
}

action start_over(next: Plan, question: Text) {
  skip if running

  await switch_to(next, question)
}

pub view PlanMenu() {
  <uploads.FileButton
    class="ghost"
    aria-label="Open a plan"
    accept=".json"
    multiple={false}
    on.files={for file in value { open_file(file) }}
  >
    <Icon name={icons.folder_open}/><span class="wide-only">"Open"</span>
  </uploads.FileButton>
  <Menu class="ghost" aria-label="Save and more">
    view label() {
      <Icon name={icons.ellipsis}/><span class="wide-only">"Save and more"</span>
    }
    <MenuItem on.click={Files.download(File([json.encode(store.current)], "carbon-plan.json"))}>
      "Save the plan to a file"
    </MenuItem>
    <MenuItem on.click={Files.download(File([statement_csv(store.lines)], "carbon-bill.csv"))}>
      "Download the order as CSV"
    </MenuItem>
    <MenuItem on.click={Window.print()}>"Print"</MenuItem>
    <hr/>
    <MenuItem on.click={start_over(Plan(), "Start an empty plan?")}>"Start an empty plan"</MenuItem>
    <MenuItem on.click={start_over(example_plan(), "Load the example?")}>
      "Load the example"
    </MenuItem>
  </Menu>
}

pub view UnreadablePlan() {
  fn download() {
    text = store.saved_text() else return
    Files.download(File([text], "unreadable-carbon-plan.json"))
  }

  <div class="alert warning" role="alert">
    <p>
      <strong>"Your saved plan couldn't be read, so this is the example."</strong>
      " Any change here will take its place. "
      <button class="link" on.click={download()}>"Download it"</button>
    </p>
  </div>
}
