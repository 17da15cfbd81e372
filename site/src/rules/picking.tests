import ./example { example_plan }
import ./machines { Count, Model, Price }
import ./payback { payback_of }
import ./samples {
  date, from_july, furnace, gas_site, large_fleet, level_model, long_lived, rack, rack_plan,
  sample_plan, short_lived, swift,
}
import ./wording { tonnes, with_commas }

// On January 8, 2027, a new line switches on this date.
const february = date("2027-02-01")

fn picked(plan: Plan, budget: Budget) -> Plan {
  :picked(after) = pick_within(plan, budget, february) else panic("that plan can be settled")
  after
}

fn net(plan: Plan) -> i128 { lines_of(plan).sum(line => line.final_bill().balance()) }

test "all of the best order's lines pay back, and a group is kept only if no model would" (
  extra: Model,
) {
  var plan = sample_plan()
  plan.put_model("extra", Model { ..extra, name: "Extra" })
  best = recommended_order(plan, date("2027-07-01"))
  expect best.order_lines().all(it => payback_of(it.line) is :on(_))

  for group_id, group in best.groups {
    could_pay = best.models.any((id, _) => payback_of(best.quote(group, from_july(id))) is :on(_))
    expect best.order.has(group_id) == could_pay
  }
}

test "where all lives are the same, no other choice beats the best order" (extra: Model) {
  var plan = sample_plan()
  plan.put_model("furnace", Model { ..furnace, life_years: swift.life_years })
  plan.put_model("extra", Model { ..extra, name: "Extra", life_years: swift.life_years })
  best = recommended_order(plan, date("2027-07-01"))

  for group_id, _ in best.groups {
    var other = copy best
    other.keep(group_id)
    expect net(best) <= net(other)
    for model_id, _ in best.models {
      other.replace(group_id, from_july(model_id))
      expect net(best) <= net(other)
    }
  }
}

fn bill(plan: Plan) -> Text {
  "{with_commas(spending_on(lines_of(plan)).known)} for {tonnes(net(plan))}"
}

fn summary(plan: Plan) -> Text {
  lines = plan.order_lines().map(it => "{it.group_id} {it.purchase.model_id}, ")
  "{lines.join("")}{bill(plan)}"
}

fn example_within(budget: Budget) -> Text { summary(picked(example_plan(), budget)) }

test example_within {
  17_395_800 => "feed condor, video condor, photos condor, search condor, 17,395,800 for −12,137.8 t"
  17_395_799 => "feed condor, video condor, photos heron, search condor, 16,698,500 for −11,915.7 t"
  9_000_000  => "feed condor, search condor, 6,525,400 for −8,034.6 t"
  6_000_000  => "feed heron, search heron, 5,799,700 for −6,679.3 t"
  742_400    => "search wren, 742,400 for −1,011.0 t"
  742_399    => "0 for 0.0 t"
  0          => "0 for 0.0 t"
}

fn web_and_small(long_price: Price, budget: Budget) -> Text {
  (long, short) = (Model { ..long_lived, price: long_price }, Model { ..short_lived, price: 5000 })
  var two = rack_plan(gas_site, [long, short])
  two.put_group("small", Group { ..rack, count: 800, peak_work: 64_000, average_work: 40_000 })
  two.replace("small", two.order["rack"])
  summary(picked(two, budget))
}

// Long is passed over unless it's cheaper, and the recommended order is taken whenever it fits.
test web_and_small {
  5000, 3_000_000 => "rack Short, 2,500,000 for −2,722.8 t"
  4000, 3_000_000 => "rack Long, 2,000,000 for −3,509.8 t"
  4000, 4_499_999 => "rack Long, small Long, 3,600,000 for −6,317.7 t"
  4000, 4_500_000 => "rack Short, small Short, 4,500,000 for −4,901.1 t"
}

test "of two models with one figure and one cost, the one that was added later is passed over" {
  seven = Model { ..level_model("Seven", 300, 1400, 7), price: 5000 }
  short = Model { ..short_lived, price: 5000 }
  (first, second) = each((seven, short), (short, seven))
  var two = rack_plan(gas_site, [first, second])
  two.put_group("twin", rack)
  expect picked(two, 2_500_000).order.values().map(it => it.model_id) == [first.name]
}

test "a hundred groups are settled exactly" {
  expect bill(picked(large_fleet(100), 60_000_000)) == "59,964,800 for −103,822.0 t"
}

test "every unpriced model is named, even one that wouldn't be bought" {
  loser = level_model("Loser", 660, 100, 1)
  three = rack_plan(gas_site, [long_lived, Model { ..short_lived, price: 1 }, loser])
  expect pick_within(three, 1_000_000, february) == :unpriced(["Long", "Loser"])
}

test "a search that runs out of steps picks nothing, but the recommended order needs none" {
  expect pick_within(example_plan(), 6_000_000, february, max_steps: 5) is :too_large
  expect pick_within(example_plan(), 17_395_800, february, max_steps: 0) is :picked(_)
}

// There are few choices of each figure, so that ties and near things are common.
type Drawn { watts: u8, yearly_kg: u8, years: u8, price: u8 }

fn drawn_plan(models: [Drawn], groups: [u8]) -> Plan {
  var drawn = Plan()
  drawn.put_site("here", example_plan().sites["ireland"])
  for i, it in models {
    years = [3, 5, 7][it.years % 3]
    kg = [50, 200, 600][it.yearly_kg % 3] * years
    model = level_model("Model {i}", [300, 320, 500, 620][it.watts % 4], kg, years)
    drawn.put_model("{i}", Model { ..model, price: 1 + it.price % 4 })
  }

  for i, it in groups {
    count = [200, 400, 600][it % 3]
    group = Group { ..rack, count, peak_work: 80 * count, average_work: 50 * count }
    drawn.put_group("{i}", group)
    if it % 4 > 0 {
      start = date(["2001-01-01", "2028-02-29", "2035-07-01"][it / 16 % 3])
      own_count: Count? = if it % 5 < 2 { 1 + 2 * Int(it) } else { none }
      drawn.replace("{i}", Purchase { model_id: "0", start, own_count })
    }

    if it % 4 == 1 { drawn.keep("{i}") }
  }

  drawn
}

// The net and the cost of each model that pays back for a group, from the best ranked down.
fn slow_ranking(plan: Plan, id: Str) -> List<(i128, Int)> {
  start = plan.order.get(id)?.start else plan.remembered.get(id) else february
  paying = plan.models.keys()
    .map(model_id => plan.quote(plan.groups[id], Purchase { model_id, start }))
    .filter(line => line.final_bill().balance() <= 0)
  years = paying.map(line => line.model.life_years).min() else return []
  end = days.last_day_of_life(start, years)

  // Each life divides 105.
  paying
    .sorted_by(
      line => line.manufacturing() * years * 105 / line.model.life_years
        - line.bill_by(end).electricity_saved() * 105
    )
    .map(line => (line.final_bill().balance(), line.count * (line.model.price else 0)))
}

// The net and the cost that the rules call for, found by trying every order.
fn slow_pick(plan: Plan, budget: Budget) -> (i128, Int)? {
  rankings = plan.groups.keys().map(id => slow_ranking(plan, id))
  firsts = rankings.filter(it => not it.is_empty()).map(it => it[0])
  if firsts.sum(it => it.1) <= budget { return (firsts.sum(it => it.0), firsts.sum(it => it.1)) }

  var orders: List<(i128, Int)> = [(0, 0)]
  for ranking in rankings {
    kept = copy orders
    for place, (carbon, cost) in ranking {
      if ranking[..place].any(above => above.1 <= cost) { continue }
      orders += kept.map(it => (it.0 + carbon, it.1 + cost))
    }
  }

  orders.filter(it => it.1 <= budget).min()
}

test "the pick is the one that trying every order finds, and picking again changes nothing" (
  models: [Drawn; 4],
  groups: [u8; 4],
  hundreds: u8,
) {
  before = drawn_plan(models, groups)
  budget = 100 * Int(hundreds % 24)
  after = picked(before, budget)
  expect slow_pick(before, budget) == some((net(after), Int(spending_on(lines_of(after)).known)))
  expect picked(after, budget) == after

  // Another budget in between leaves no trace on the order.
  expect picked(picked(before, 0), budget).order == after.order
}
