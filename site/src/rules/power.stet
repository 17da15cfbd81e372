// What a set of machines draws.
import ./machines { Machine, Work }
import ./rounding { is_nearest }
import ./sites { Pue }
import ./sizing { Needed }

// Whether `watts` is the draw at the site's meter, to the nearest one, while `count` machines share
// `work`. The capacity that's in use draws as at full load, and the rest as at idle.
pub spec fn draws(watts: Int, machine: Machine, count: Int, work: Int, pue: Pue) -> Bool {
  unused = count * machine.capacity - work
  weighted = work * machine.full_watts + unused * machine.idle_watts
  is_nearest(watts, weighted * pue.units, machine.capacity * 100)
}

// A machine's draw rises in a straight line from idle to full load, so every machine pays for its
// idling, and the rest depends only on the work.
pub fn watts_drawn(machine: Machine, count: Needed, work: Work, pue: Pue) -> Int {
  claim draws(result, machine, count, work, pue)

  // Machines that can carry the work draw between what they would at idle and at full load.
  claim result >= count * machine.idle_watts * pue.units / 100
  claim if work <= count * machine.capacity {
    result <= count * machine.full_watts * pue.units / 100 + 1
  }

  idling = i128(count) * machine.idle_watts * machine.capacity
  working = i128(work) * (machine.full_watts - machine.idle_watts)
  divisor = i128(machine.capacity) * 100
  Int(((idling + working) * pue.units + divisor / 2) / divisor)
}

pub proof fn draws_one_amount(a: Int, b: Int, machine: Machine, count: Int, work: Int, pue: Pue) {
  require draws(a, machine, count, work, pue) and draws(b, machine, count, work, pue)
  claim a == b
}
