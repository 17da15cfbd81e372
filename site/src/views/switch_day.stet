// A line's switch date, or the one that a kept group remembers, and the form that sets it.
import time { Date }
import ../calendar
import ../rules/days { SwitchDate }
import ../rules/plan { OrderLine, Purchase }
import ../store
import ./verdict { date_text }

pub view SwitchDay(start: Date) {
  <small class="switch">
    "Switch date {date_text(start.day_number())}"
    if start < calendar.today { " " <b class="past">"(in the past)"</b> }
  </small>
}

// A date field passes through other valid dates as it's typed, so this saves only when it's sent.
pub view SwitchDateForm(entry: OrderLine, edit typed: SwitchDate?) {
  // A date that another tab sets takes the place of what's typed.
  task follow_saved_date {
    restart on entry.purchase.start

    @typed = entry.purchase.start
  }

  fn save() {
    start = @typed else return
    store.replace(entry.group_id, Purchase { ..entry.purchase, start })
  }

  <form on.submit={save()}>
    <label>"Switch date" <input type="date" required value={edit @typed}/></label>
    <button class.primary={@typed != entry.purchase.start}>"Set"</button>
  </form>
}
