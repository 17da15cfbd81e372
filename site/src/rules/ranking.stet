// How models with different lives are compared, for one group and switch date.
import ./carbon { Micrograms }
import ./days { last_day_of_life }
import ./line { Line }
import ./machines { Group, Life }
import ./meter
import ./plan { Plan, Purchase }
import ./power

// `balance` is for the whole of the new machines' life.
pub data Offer { purchase: Purchase, line: Line, balance: Micrograms }

pub fn Offer.pays_back(self) -> Bool { @balance <= 0 }

// Offers are compared over the shortest life among those that pay back.
pub fn common_period(offers: [Offer]) -> Life? {
  claim (result is none) == every offer in offers { not offer.pays_back() }
  claim if result is some(years) {
    (any offer in offers { offer.pays_back() and offer.line.model.life_years == years })
      and every offer in offers {
        not offer.pays_back() or years <= offer.line.model.life_years
      }
  }

  offers.filter(offer => offer.pays_back()).map(offer => offer.line.model.life_years).min()
}

// An offer's figure is its electricity against the old machines over `years`, plus those years'
// share of its manufacturing. Multiplied by the model's life, that's a whole number.
spec fn figure_times_life(offer: Offer, years: Life) -> Int {
  opaque

  line = offer.line
  per_watt = line.per_watt_by(last_day_of_life(offer.purchase.start, years))
  (line.new_watts - line.old_watts) * per_watt * line.model.life_years
    + line.charged_by(line.last_day) * years
}

// This is kept as a fraction, so that no rounding can decide between two models.
pub type Figure { times_life: i128, life: Life }

pub fn Offer.figure(self, years: Life) -> Figure {
  claim result.times_life == figure_times_life(self, years)
    and result.life == @line.model.life_years

  life = @line.model.life_years
  saved = @line.bill_by(last_day_of_life(@purchase.start, years)).electricity_saved()
  Figure { times_life: @line.manufacturing() * years - saved * life, life }
}

// This drops any fraction of a microgram, so it's only for showing.
pub fn Figure.carbon(self) -> Micrograms { @times_life / @life }

pub spec fn has_lower_figure(a: Offer, b: Offer, years: Life) -> Bool {
  opaque

  figure_times_life(a, years) * b.line.model.life_years
    < figure_times_life(b, years) * a.line.model.life_years
}

// Whether `offers[at]` pays back, no other that does has a lower figure, and none before it ties.
pub spec fn wins(offers: [Offer], at: Int, years: Life) -> Bool {
  0 <= at < offers.size and offers[at].pays_back() and every i, other in offers {
    if other.pays_back() {
      if i < at {
        has_lower_figure(offers[at], other, years)
      } else {
        not has_lower_figure(other, offers[at], years)
      }
    }
  }
}

// Returns the winner's position, or none if no offer pays back.
pub fn winner_among(offers: [Offer], years: Life) -> Int? {
  claim (result is none) == every offer in offers { not offer.pays_back() }
  claim if result is some(at) { wins(offers, at, years) }

  var winner: Int? = none
  for at, offer in offers {
    invariant (winner is none) == every earlier in offers[..at] { not earlier.pays_back() }
    invariant if winner is some(leader) { wins(offers[..at], leader, years) }

    if not offer.pays_back() { continue }
    if winner is some(leader) {
      if not beats(offer, offers[leader], years) { continue }
      prove every other in offers {
        has_lower_figure(other, offers[leader], years) or has_lower_figure(offer, other, years)
      } by {
        figures_are_ordered(offer, offers[leader], other, years)
      }
    }

    winner = at
  }

  winner
}

// Whether `offers[i]` pays back and comes before `offers[j]`, by figure and then by order added.
pub fn is_ranked_above(offers: [Offer], i: Int, j: Int, years: Life) -> Bool {
  require 0 <= i < offers.size and 0 <= j < offers.size
  claim result
    == (offers[i].pays_back()
      and (has_lower_figure(offers[i], offers[j], years)
        or (i < j and not has_lower_figure(offers[j], offers[i], years))))

  offers[i].pays_back()
    and if i < j {
      not beats(offers[j], offers[i], years)
    } else {
      beats(offers[i], offers[j], years)
    }
}

fn beats(a: Offer, b: Offer, years: Life) -> Bool {
  claim result == has_lower_figure(a, b, years)

  (ours, theirs) = (a.figure(years), b.figure(years))
  ours.times_life * theirs.life < theirs.times_life * ours.life
}

proof fn figures_are_ordered(a: Offer, b: Offer, c: Offer, years: Life) {
  require has_lower_figure(a, b, years)
  claim has_lower_figure(c, b, years) or has_lower_figure(a, c, years)
}

// Whether `a` does better than `b` on electricity or on manufacturing for each year of its life,
// and worse on neither.
pub spec fn outdoes(a: Line, b: Line) -> Bool {
  more_watts = a.new_watts - b.new_watts
  more_built =
    a.charged_by(a.last_day) * b.model.life_years - b.charged_by(b.last_day) * a.model.life_years
  more_watts <= 0 and more_built <= 0 and (more_watts < 0 or more_built < 0)
}

pub proof fn outdoing_lowers_the_figure(plan: Plan, group: Group, a: Offer, b: Offer, years: Life) {
  require plan.gives(group, a.purchase, a.line) and plan.gives(group, b.purchase, b.line)
  require a.purchase.start == b.purchase.start
  require years <= a.line.model.life_years and years <= b.line.model.life_years
  claim if outdoes(a.line, b.line) { has_lower_figure(a, b, years) }

  spec end = last_day_of_life(a.purchase.start, years)

  // Neither life cuts the period short.
  prove a.line.first_day <= end <= a.line.last_day and end <= b.line.last_day

  // So the two are set against the same old watts, and each watt counts for the same in both.
  power.draws_one_amount(
    a.line.old_watts, b.line.old_watts, group.machine, group.count, group.average_work,
    a.line.site.pue,
  )
  prove a.line.per_watt_by(end) == b.line.per_watt_by(end)
  meter.always_emits(a.line.site, a.line.first_day, end)
  prove a.line.per_watt_by(end) > 0
}
