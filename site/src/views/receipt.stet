// The bill for the whole order.
import ../rules/line { Line }
import ../rules/payback { payback_of }
import ../rules/totals
import ../rules/wording { signed_tonnes, tonnes }
import ./verdict { Balance, date_text }

pub view Receipt(lines: [Line]) {
  live bill = totals.final_bill(lines)

  <section class="receipt" aria-labelledby="receipt-title">
    <h2 id="receipt-title">"The bill"</h2>
    <p class="basis">"Tonnes of CO₂e, against keeping the old machines"</p>
    <dl>
      <div><dt>"Machines retired"</dt><dd>{lines.sum(it => it.group.count).with_commas()}</dd></div>
      <div><dt>"Machines bought"</dt><dd>{lines.sum(it => it.count).with_commas()}</dd></div>
      <div class="ruled"><dt>"Manufacturing"</dt><dd>{signed_tonnes(@bill.manufacturing)}</dd></div>
      <div><dt>"Electricity"</dt><dd>{signed_tonnes(-@bill.electricity_saved())}</dd></div>
      <div class="ruled total"><dt>"Net"</dt><dd><Balance amount={@bill.balance()}/></dd></div>
    </dl>
    if not lines.is_empty() {
      match totals.payback_of_all(lines) {
        :on(day) => <p class="stamp saved"><small>"Breaks even "</small>{date_text(day)}</p>
        else => <p class="stamp owed">
          "Doesn't break even"<small>" within the new machines' life"</small>
        </p>
      }
    }
    // A total that pays back can hide lines that don't.
    losing = lines.count(it => payback_of(it) is not :on(_))
    if 0 < losing < lines.size {
      <p class="losing owed">"{losing.with_noun("line doesn't", "lines don't")} break even."</p>
    }
    sunk = lines.sum(it => it.sunk_carbon())
    if sunk > 0 {
      <p class="sunk">
        "Not counted: the {tonnes(sunk)} that it took to build the old machines. Retiring them gets none of it back."
      </p>
    }
  </section>
}
