// The small pieces that say how a line or a total comes out.
import locale
import time { Date }
import ../rules/carbon { Micrograms }
import ../rules/days { Day, month_of_life }
import ../rules/line { Line }
import ../rules/payback { Payback, payback_of }
import ../rules/wording { signed_tonnes }

pub fn date_text(day: Day) -> Text { locale.date(Date.from_day_number(day)) }

pub view Balance(amount: Micrograms) {
  <span class="amount" class.owed={amount > 0} class.saved={amount < 0}>
    {signed_tonnes(amount)}
  </span>
}

// A line's break-even date, over a bar that stands for the new machines' life.
pub view Verdict(line: Line) {
  live outcome = payback_of(line)
  live owing_percent = match @outcome {
    :on(day) => 100 * (day + 1 - line.first_day) / line.life_days()
    else => 100
  }

  <span class="verdict">
    <strong class.owed={@outcome is not :on(_)}>{verdict_text(@outcome)}</strong>
    <span class="life" aria-hidden="true"><span style.width="{@owing_percent}%"></span></span>
    <small>{explanation(line, @outcome)}</small>
  </span>
}

fn verdict_text(outcome: Payback) -> Text {
  match outcome {
    :on(day) => date_text(day)
    :too_slow => "Not within its life"
    :no_saving => "Never"
  }
}

fn explanation(line: Line, outcome: Payback) -> Text {
  life = line.model.life_years
  match outcome {
    :on(day) => "in month {month_of_life(line.first_day, day)} of {12 * life}"
    :too_slow =>
      "{line.final_bill().percent_repaid()}% repaid after {life.with_noun("year", "years")}"
    :no_saving => "saves no electricity"
  }
}
