// Every way that one draw can go, from which the tests build their exact models.

import pity { Counter, Roll, Tiers }
import ./samples { best_roll, worst_roll }

// A roll for each tier, and the share of a crowd whose rolls win and miss just as these do.
pub data Combination { rolls: List<Roll>, share: F64 }

// Splits the share of a crowd that has this counter by which of the tiers their rolls win. One that
// can't happen has a share of 0.
pub fn every_combination(tiers: Tiers, counter: Counter, whole: F64) -> List<Combination> {
  List.filled_by(1 << tiers.chances.size, winning_bits => {
    var share = whole, rolls = List<Roll>()
    for tier, chance in tiers.chances {
      odds = chance.after(counter.tiers[tier].misses)
      has_won = ((winning_bits >> tier) & 1) == 1
      share *= if has_won { odds } else { 1.0 - odds }
      rolls.push(if has_won { best_roll } else { worst_roll })
    }

    Combination { rolls, share }
  })
}
