// A line's switch date, or the one that a kept group remembers.
import time { Date }
import ../calendar
import ./verdict { date_text }

pub view SwitchDay(start: Date) {
  <small class="switch">
    "Switch date {date_text(start.day_number())}"
    if start < calendar.today { " " <b class="past">"(in the past)"</b> }
  </small>
}
