// The rates and waits that tiers give once their simultaneous wins have been settled.
//
// Settling only delays wins, so every tier's rate and mean wait can be calculated, and so can all
// of the rarest tier's waits. How a lower tier's waits are spread depends on every rarer tally at
// once. That's too many states to calculate in general, so it's measured by simulation.

import random
import ./tiers { Counter, Tally, pay_rarest }
import ./waits { Waits }

// It's fixed so that the same tiers always get the same report.
const seed = 1

pub data TierReport {
  // The share of all draws that pay this tier, in the long run.
  rate: F64,
  // The draws from one payment of this tier to the next.
  waits: Waits,
  // The share of this tier's wins that are paid on a later draw than the one that earned them.
  // It's estimated from the same samples as the waits.
  late_share: F64,
}

// Reports on the last of these tiers, given the waits that each would have alone.
pub fn of_last(alone: [Waits], samples: Size) -> TierReport {
  require not alone.is_empty(), samples >= 1

  tier = alone.size - 1
  mean = alone[tier].mean
  if tier == 0 {
    return TierReport { rate: 1.0 / mean, waits: alone[0], late_share: 0.0 }
  }

  var rng = random.new(seed)
  var counter = Counter { tiers: List.filled(alone.size, Tally {}) }
  var earns_at = alone.map(each => waits.pick(each, edit rng))
  var sample = List<Int>(), draw = 0, last_paid = 0, late = 0
  while sample.size < samples {
    // Draws on which nothing is earned or owed are skipped, so rare tiers take no longer.
    next_earned = earns_at.min() else panic("there's a tier")
    draw = if counter.tiers.any(tally => tally.owed > 0) { draw + 1 } else { next_earned }
    was_owed = counter.tiers[tier].owed > 0

    for earner, edit at in earns_at {
      if at != draw { continue }
      counter.tiers[earner].owed += 1
      at += waits.pick(alone[earner], edit rng)
    }

    if pay_rarest(edit counter) == tier {
      sample.push(draw - last_paid)
      last_paid = draw
      late += Int(was_owed)
    }
  }

  TierReport {
    rate: 1.0 / mean,
    waits: waits.of_sample(sample, mean),
    late_share: F64(late) / F64(samples),
  }
}
