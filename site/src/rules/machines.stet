// The planner's figures for the servers that she owns, and for those that she could buy.
import unicode

// The upper limits are far above any real fleet. They keep the arithmetic from overflowing.
pub type Name = Text
  where not it.is_blank() and it.char_count() <= 60, "Give a name of up to 60 characters."

pub type Work = Int where 1 <= it <= 1_000_000_000_000, "Give a whole number from 1 to a trillion."
pub type Watts = Int where 0 <= it <= 100_000, "Give from 0 to 100,000 watts."
pub type Kilograms = Int where 1 <= it <= 1_000_000, "Give from 1 to 1,000,000 kg."
pub type Count = Int where 1 <= it <= 1_000_000, "Give from 1 to 1,000,000 machines."
pub type Life = Int where 1 <= it <= 20, "Give from 1 to 20 years."

// This is for each machine, in the planner's own currency.
pub type Price = Int
  where 1 <= it <= 10_000_000, "Give a whole number from 1 to 10,000,000, or leave it blank."

// `capacity` is the work that one machine does at full load, in whatever unit the planner uses.
pub data Machine { capacity: Work, idle_watts: Watts, full_watts: Watts }
  where idle_watts <= full_watts, "A machine can't draw more at idle than at full load."

// A server that's for sale.
pub data Model {
  name: Name,
  machine: Machine,
  manufacturing_kg: Kilograms,
  life_years: Life,
  price: Price? = none,
}

// Servers of one kind that are already owned, and the work that they share.
pub data Group {
  name: Name,
  site_id: Text,
  count: Count,
  machine: Machine,
  peak_work: Work,
  average_work: Work,
  // Building each of these emitted this much. It's shown for the record, and never counted.
  sunk_kg: Kilograms? = none,
}
  where average_work <= peak_work, "The average work can't be more than the peak.",
    peak_work <= count * machine.capacity, "These machines can't carry that much work at peak."

// Two names are the same if they differ only in capitals, or in the spaces around their words.
pub fn is_same_name(one: Str, other: Str) -> Bool { name_key(one) == name_key(other) }

fn name_key(name: Str) -> Text { unicode.name_key(unicode.words(name).join(" ")) }

test is_same_name {
  "Condor 2S", " condor  2s "     => true
  "Condor 2S", "Condor\u{a0}\t2S" => true
  "Élan", "e\u{301}LAN"           => true
  "Condor 2S", "Condor 2S+"       => false
  "Condor 2S", "Condor2S"         => false
  "Élan", "Elan"                  => false
}
