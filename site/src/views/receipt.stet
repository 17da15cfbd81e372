// The bill for the whole order.
import ../rules/costs { Budget, spending_on }
import ../rules/line { Line }
import ../rules/payback { payback_of }
import ../rules/totals
import ../rules/wording { signed_tonnes, tonnes, with_commas }
import ../store
import ./verdict { Balance, date_text }

pub view Receipt(lines: [Line]) {
  live bill = totals.final_bill(lines)

  <section class="receipt" aria-labelledby="receipt-title">
    <h2 id="receipt-title">"The bill"</h2>
    <p class="basis">"Tonnes of CO₂e, against keeping the old machines"</p>
    <dl>
      <div><dt>"Machines retired"</dt><dd>{lines.sum(it => it.group.count).with_commas()}</dd></div>
      <div><dt>"Machines bought"</dt><dd>{lines.sum(it => it.count).with_commas()}</dd></div>
      <div class="ruled"><dt>"Manufacturing"</dt><dd>{signed_tonnes(@bill.manufacturing)}</dd></div>
      <div><dt>"Electricity"</dt><dd>{signed_tonnes(-@bill.electricity_saved())}</dd></div>
      <div class="ruled total"><dt>"Net"</dt><dd><Balance amount={@bill.balance()}/></dd></div>
    </dl>
    if not lines.is_empty() {
      match totals.payback_of_all(lines) {
        :on(day) => <p class="stamp saved"><small>"Breaks even "</small>{date_text(day)}</p>
        else => <p class="stamp owed">
          "Doesn't break even"<small>" within the new machines' life"</small>
        </p>
      }
    }
    // A total that pays back can hide lines that don't.
    losing = lines.count(it => payback_of(it) is not :on(_))
    if 0 < losing < lines.size {
      <p class="losing owed">"{losing.with_noun("line doesn't", "lines don't")} break even."</p>
    }
    if store.shows_costs { <Costs lines={lines} budget={store.current.budget}/> }
    sunk = lines.sum(it => it.sunk_carbon())
    if sunk > 0 {
      <p class="sunk">
        "Not counted: the {tonnes(sunk)} that it took to build the old machines. Retiring them gets none of it back."
      </p>
    }
  </section>
}

view Costs(lines: [Line], budget: Budget?) {
  spending = spending_on(lines)
  at_least = if spending.unpriced_lines > 0 { "at least " } else { "" }

  <dl class="costs ruled">
    <div><dt>"Cost"</dt><dd>"{at_least}{with_commas(spending.known)}"</dd></div>
    if budget is some(limit) {
      <div><dt>"Budget"</dt><dd>{limit.with_commas()}</dd></div>
      match spending.against(limit) {
        :left(amount) => <div><dt>"Left"</dt><dd>{with_commas(amount)}</dd></div>
        :over(amount) => <Excess text={with_commas(amount)}/>
        :over_by_at_least(amount) => <Excess text="at least {with_commas(amount)}"/>
        :unknown => {}
      }
    } else {
      <div><dt>"Budget"</dt><dd>"none"</dd></div>
    }
  </dl>
  if spending.unpriced_lines > 0 {
    <p class="unpriced owed">
      "{spending.unpriced_lines.with_noun("line is", "lines are")} unpriced."
    </p>
  }
}

view Excess(text: Str) {
  <div class="excess owed"><dt>"Over by"</dt><dd>{text}</dd></div>
}
