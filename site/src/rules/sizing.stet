// How many machines to buy, and whether those that are kept are enough.
import ./machines { Group, Work }

// Spare capacity, as a percentage on top of the peak work.
pub type Headroom = Int where 0 <= it <= 100, "Give from 0 to 100 percent."

// The most that can be needed is for a trillion units of work, doubled, on machines that do one
// each.
pub type Needed = Int where 1 <= it <= 2_000_000_000_000

pub spec fn covers(count: Int, capacity: Int, peak_work: Int, headroom: Int) -> Bool {
  count * capacity * 100 >= peak_work * (100 + headroom)
}

pub fn machines_needed(peak_work: Work, headroom: Headroom, capacity: Work) -> Needed {
  claim covers(result, capacity, peak_work, headroom)
  claim not covers(result - 1, capacity, peak_work, headroom)

  // Whatever the headroom, the service is never left with less than it needs at its peak.
  claim result * capacity >= peak_work

  (peak_work * (100 + headroom)).ceil_div(capacity * 100)
}

// If a group's own machines lack the required headroom, returns the whole percent that they have.
pub fn headroom_if_short(group: Group, required: Headroom) -> Headroom? {
  spec capacity = group.machine.capacity
  claim (result is none) == covers(group.count, capacity, group.peak_work, required)
  claim if result is some(had) {
    covers(group.count, capacity, group.peak_work, had)
      and not covers(group.count, capacity, group.peak_work, had + 1)
  }

  // A warning never shows a figure that looks like enough.
  claim if result is some(had) { had < required }

  spare = i128(group.count) * group.machine.capacity - group.peak_work
  percent = 100 * spare / group.peak_work
  if percent < required { Int(percent) } else { none }
}
