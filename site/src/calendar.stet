// Today, by the planner's own calendar.
import locale
import time
import ./rules/days

pub var today = local_today()
pub live usual_start = days.usual_start(@today)

fn local_today() -> time.Date { locale.local_date(Clock.now()) else time.date(Clock.now()) }

// The page may be left open past midnight.
task follow_the_calendar {
  loop {
    await sleep(1m)
    @today = local_today()
  }
}
