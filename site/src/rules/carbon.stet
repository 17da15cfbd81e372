// Carbon is counted in micrograms of CO2e, so that no sum ever has to be rounded.

pub type Micrograms = i128

pub const micrograms_per_kg = 1_000_000_000
pub const micrograms_per_tonne = 1_000_000_000_000

// The micrograms that one watt emits in one day, for each hundredth of a g/kWh.
pub const per_watt_day = 24 * 10
