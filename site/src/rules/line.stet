// One line of the order: a group to retire, and the machines that take over its work.
import ./carbon { Micrograms, micrograms_per_kg }
import ./days { Day, SwitchDate, last_day_of_life }
import ./machines { Count, Group, Model }
import ./meter { Meter, emitted }
import ./power { draws, watts_drawn }
import ./sites { Site }
import ./sizing { Headroom, Needed, covers, machines_needed }

pub type Line {
  pub readonly group: Group,
  pub readonly site: Site,
  pub readonly model: Model,
  pub readonly headroom: Headroom,
  // The page's count, the planner's if she has set one, and the one that the line buys.
  pub readonly needed: Needed,
  pub readonly own_count: Count?,
  pub readonly count: Needed,
  pub readonly old_watts: Int,
  pub readonly new_watts: Int,
  // The new machines' life includes both of these days.
  pub readonly first_day: Day,
  pub readonly last_day: Day,
  pub readonly meter: Meter,
}
  // The page's count is the fewest whole machines that cover the peak work and the headroom.
  claim covers(@needed, @model.machine.capacity, @group.peak_work, @headroom)
  claim not covers(@needed - 1, @model.machine.capacity, @group.peak_work, @headroom)
  // A line buys the planner's count, unless she has none or it's less than the page's.
  claim @count == max(@own_count else @needed, @needed)
  // Whatever she has typed or changed since, the service is never left short.
  claim covers(@count, @model.machine.capacity, @group.peak_work, @headroom)
  // Each side draws for its own machines and count, on the same average work at the same site.
  claim draws(@old_watts, @group.machine, @group.count, @group.average_work, @site.pue)
  claim draws(@new_watts, @model.machine, @count, @group.average_work, @site.pue)
  claim 0 < @first_day <= @last_day
  claim @meter.measures(@site, @first_day, @last_day)

pub fn Line.new(
  group: Group,
  site: Site,
  model: Model,
  start: SwitchDate,
  headroom: Headroom,
  own_count: Count? = none,
) -> Line {
  claim never panics
  claim result.group == group and result.model == model and result.headroom == headroom
  claim result.site == site and result.first_day == start.day_number()
  claim result.last_day == last_day_of_life(start, model.life_years)
  claim result.own_count == own_count

  needed = machines_needed(group.peak_work, headroom, model.machine.capacity)
  count: Needed = if own_count is some(own) and own >= needed { own } else { needed }
  first_day = start.day_number()
  last_day = last_day_of_life(start, model.life_years)
  Line {
    group,
    site,
    model,
    headroom,
    needed,
    own_count,
    count,
    old_watts: watts_drawn(group.machine, group.count, group.average_work, site.pue),
    new_watts: watts_drawn(model.machine, count, group.average_work, site.pue),
    first_day,
    last_day,
    meter: Meter(site, first_day, last_day),
  }
}

pub fn Line.capacity_needed(self) -> Int {
  claim covers(result, 1, @group.peak_work, @headroom)
  claim not covers(result - 1, 1, @group.peak_work, @headroom)
  claim result <= @count * @model.machine.capacity

  (@group.peak_work * (100 + @headroom)).ceil_div(100)
}

pub fn Line.manufacturing(self) -> Micrograms {
  i128(@count) * @model.manufacturing_kg * micrograms_per_kg
}

// What it took to build the old machines. No bill includes this.
pub fn Line.sunk_carbon(self) -> Micrograms {
  each_kg = @group.sunk_kg else return 0
  i128(@group.count) * each_kg * micrograms_per_kg
}

// This is negative if the new machines draw more than the old ones.
pub fn Line.watts_saved(self) -> i128 { i128(@old_watts) - @new_watts }

pub fn Line.life_days(self) -> Int { @last_day + 1 - @first_day }

// What keeping the old machines emits over some period, and what replacing them does.
pub data Bill {
  old_electricity: Micrograms = 0,
  new_electricity: Micrograms = 0,
  manufacturing: Micrograms = 0,
}

pub fn Bill.electricity_saved(self) -> Micrograms { @old_electricity - @new_electricity }

// How much more replacing emits than keeping does. At zero or below, it has paid back.
pub fn Bill.balance(self) -> Micrograms { @manufacturing - @electricity_saved() }

// This rounds down, so that 100% is never said of a bill that's still owing.
pub fn Bill.percent_repaid(self) -> i128 {
  claim if @manufacturing > 0 { (result >= 100) == (@balance() <= 0) }

  100 * @electricity_saved() / @manufacturing
}

// What each watt of a line's machines has emitted by the end of `day`.
pub spec fn Line.per_watt_by(self, day: Int) -> Int {
  emitted(@site, @first_day, min(day, @last_day))
}

// All of the manufacturing is charged on the switch date.
pub spec fn Line.charged_by(self, day: Int) -> Int {
  if day < @first_day { 0 } else { @count * @model.manufacturing_kg * 1_000_000_000 }
}

pub spec fn Line.owed_by(self, day: Int) -> Int {
  @charged_by(day) - (@old_watts - @new_watts) * @per_watt_by(day)
}

// Returns the bill up to the end of `day`. Nothing is counted outside the new machines' life.
pub fn Line.bill_by(self, day: Day) -> Bill {
  claim result.old_electricity == @old_watts * @per_watt_by(day)
  claim result.new_electricity == @new_watts * @per_watt_by(day)
  claim result.manufacturing == @charged_by(day)

  // This uses no spec function, so a slip that those share with the code still can't charge or
  // credit a line before its switch.
  claim if day < @first_day { result == Bill {} }

  // The claims above cover the bill's three parts, but not how `balance` puts them together.
  claim if day >= @first_day {
    result.balance()
      == @count * @model.manufacturing_kg * 1_000_000_000
        - (@old_watts - @new_watts) * @meter.reading(day)
  }

  reading = @meter.reading(day)
  Bill {
    old_electricity: i128(@old_watts) * reading,
    new_electricity: i128(@new_watts) * reading,
    manufacturing: if day >= @first_day { @manufacturing() } else { 0 },
  }
}

pub fn Line.final_bill(self) -> Bill {
  claim every day: Day {
    if day >= @last_day { result == @bill_by(day) }
  }

  @bill_by(@last_day)
}

// Whatever it took to build the old machines, the bill is the same on every day.
pub proof fn sunk_carbon_never_counts(
  group: Group,
  site: Site,
  model: Model,
  start: SwitchDate,
  headroom: Headroom,
  own_count: Count?,
  day: Day,
) {
  claim if Line(group, site, model, start, headroom, own_count: own_count) returns stated {
    if Line(
      Group { ..group, sunk_kg: none },
      site,
      model,
      start,
      headroom,
      own_count: own_count,
    ) returns unstated {
      stated.bill_by(day) == unstated.bill_by(day)
    }
  }
}

// Whatever the model's price, a line buys as many machines, and has the same bill on every day.
pub proof fn price_never_counts(
  group: Group,
  site: Site,
  model: Model,
  start: SwitchDate,
  headroom: Headroom,
  own_count: Count?,
  day: Day,
) {
  claim if Line(group, site, model, start, headroom, own_count: own_count) returns priced {
    if Line(
      group,
      site,
      Model { ..model, price: none },
      start,
      headroom,
      own_count: own_count,
    ) returns unpriced {
      priced.count == unpriced.count and priced.bill_by(day) == unpriced.bill_by(day)
    }
  }
}

// Only electricity can earn a credit. With none saved, all of the manufacturing is still owed.
pub proof fn no_saving_without_less_power(line: Line, day: Day) {
  require line.new_watts >= line.old_watts and day >= line.first_day
  claim line.bill_by(day).balance() >= line.count * line.model.manufacturing_kg * 1_000_000_000
}
