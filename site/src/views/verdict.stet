// The small pieces that say how a line or a total comes out.
import locale
import time { Date }
import ../rules/days { Day }
import ../rules/meter { Milligrams }
import ../rules/payback { Payback }
import ../rules/wording { signed_tonnes }

pub fn date_text(day: Day) -> Text { locale.date(Date.from_day_number(day)) }

pub fn verdict_text(outcome: Payback) -> Text {
  match outcome {
    :on(day) => date_text(day)
    :too_slow => "Not within its life"
    :no_saving => "Never"
  }
}

pub view Balance(amount: Milligrams) {
  <span class="amount" class.owed={amount > 0} class.saved={amount < 0}>
    {signed_tonnes(amount)}
  </span>
}
