// The rates and waits that tiers give once their simultaneous wins have been settled.
//
// Settling only delays wins, so every tier's rate and mean wait can be calculated, and so can all
// of the rarest tier's waits. How a lower tier's waits are spread depends on every rarer tally at
// once. That's too many states to calculate in general, so it's measured by simulation.

import random
import ./chance { Chance }
import ./waits { Waits }

pub data TierReport {
  // The share of all draws that pay this tier, in the long run.
  rate: F64,
  // The draws from one payment of this tier to the next.
  waits: Waits,
  // The share of this tier's wins that are paid on a later draw than the one that earned them.
  // It's estimated from the same samples as the waits.
  late_share: F64,
}

// Reports on tiers, rarest first.
pub fn of_tiers(chances: [Chance], samples: Size) -> List<TierReport> {
  require not chances.is_empty(), samples >= 1

  alone = chances.map(chance => chance.waits())
  seen = simulate_payments(alone, samples)
  List.filled_by(alone.size, tier => {
    TierReport {
      rate: chances[tier].rate(),
      waits: if tier == 0 { alone[0] } else { waits.of_sample(seen[tier].waits, alone[tier].mean) },
      late_share: F64(seen[tier].late) / F64(samples),
    }
  })
}

type Win { tier: Size, earned_at: Int }

fn is_sooner(a: Win, b: Win) -> Bool { a.earned_at < b.earned_at }

fn is_paid_before(a: Win, b: Win) -> Bool { (a.tier, a.earned_at) < (b.tier, b.earned_at) }

// What's been seen of one tier's payments. `waits` counts how often each wait came up.
type Payments { count: Int = 0, late: Int = 0, last_at: Int = 0, waits: Map<Int, Int> = Map() }

fn Payments.add(edit self, win: Win, draw: Int) {
  @count += 1
  @late += Int(win.earned_at < draw)
  @waits.increment(draw - @last_at)
  @last_at = draw
}

// Follows one participant until each lower tier has been paid `samples` times. A tier isn't
// affected by those below it, so the commonest drop out as they finish, and each tier earns about
// that many wins however rare the others are.
fn simulate_payments(alone: [Waits], samples: Size) -> List<Payments> {
  // The seeds are fixed so that the same tiers always get the same report. Each tier has its own,
  // so that adding a commoner tier doesn't change its figures.
  var rngs = List.filled_by(alone.size, tier => random.new(tier))
  var coming = Heap<Win>(), owed = Heap<Win>()
  for tier, edit rng in rngs {
    coming.push(Win { tier, earned_at: waits.pick(alone[tier], edit rng) }, is_sooner)
  }

  var seen = List.filled(alone.size, Payments {}), lowest = alone.size - 1, draw = 0
  while lowest > 0 {
    // Draws on which nothing is earned or owed are skipped, so rare tiers take no longer.
    draw = if owed.is_empty() { first_of(coming).earned_at } else { draw + 1 }
    while first_of(coming).earned_at == draw {
      win = first_of(coming)
      if win.tier > lowest {
        coming.pop(is_sooner)
      } else {
        owed.push(win, is_paid_before)
        wait = waits.pick(alone[win.tier], edit rngs[win.tier])
        coming.replace_first(Win { tier: win.tier, earned_at: draw + wait }, is_sooner)
      }
    }

    paid = owed.pop(is_paid_before) else continue
    if paid.tier > 0 and seen[paid.tier].count < samples { seen[paid.tier].add(paid, draw) }
    while lowest > 0 and seen[lowest].count == samples { lowest -= 1 }
  }

  seen
}

fn first_of(coming: Heap<Win>) -> Win { coming.peek() else panic("the rarest never drops out") }
