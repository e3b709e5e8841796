// The odds, counters and rolls that the tests and the scripts share.

import pity { Chance, Counter, Tally, Tiers }

// The lowest roll wins any chance above 0, and the highest only wins a certain one. The package and
// its proofs each spell out their own highest roll, so that one slip can't change them all.
pub const best_roll = 0.0
pub const worst_roll = 1.0 - F64.epsilon() / 2.0

// How far a figure can be from the truth when it's written to six decimal places.
pub const six_places = 5e-7

pub fn legendary() -> Chance { Chance.new(0.016, :ramp(after: 72, step: 0.06), limit: 89) }

pub fn epic() -> Chance { Chance.new(0.13, :linear, limit: 9) }

pub fn loot() -> Tiers { Tiers.new([legendary(), epic()]) }

pub fn flat_tiers(rates: [F64]) -> Tiers { Tiers.new(rates.map(rate => Chance.new(rate, :flat))) }

// A counter that's owed nothing.
pub fn on_misses(misses: [Size]) -> Counter {
  Counter { tiers: misses.map(count => Tally { misses: count }) }
}
