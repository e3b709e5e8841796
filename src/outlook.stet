// What the tiers and a counter say of the last tier's wins, before anyone is simulated.
//
// A sample can't show what none of its participants met, so this bounds it. The bounds rest on the
// odds never falling. Then one roll changes the wins that are paid by at most one, and a tier earns
// within one win of its rate on average, from any tally.

import math { pi }
import ./chance { Chance }
import ./counter { Tally }

pub data Outlook {
  // The expected wins are no higher than this.
  highest_mean: F64,
  // The rare participants who are paid far more than the rest are ahead by about this many wins at
  // most. So each expected win that comes from them adds no more than this to the variance.
  windfall: F64,
}

pub fn Outlook.new(chances: [Chance], tallies: [Tally], draws: Size) -> Outlook {
  require 1 <= chances.size == tallies.size

  last = chances.size - 1

  // The last tier is only paid on draws that the rarer ones leave free. This is about how many, and
  // is below 0 if their debt should outlast the draws.
  var free = F64(draws)
  for tier in 0..last {
    free -= F64(tallies[tier].owed) + fewest_earned(chances[tier], draws)
  }

  // Luck in the rolls adds to that, with a tail that's no longer than this bell curve's.
  deviation = chances.sum(chance => most_earned(chance, draws)).sqrt()
  by_luck = deviation * (pi / 2.0).sqrt() * (-(min(free, 0.0) / deviation).powi(2) / 2.0).exp()

  // The tier is never paid more than its own wins. Those who are paid any average one more at most.
  own = F64(tallies[last].owed) + most_earned(chances[last], draws) + 1.0
  Outlook { highest_mean: max(free, 0.0) + by_luck, windfall: min(deviation, own) }
}

// These bound the wins that a tier earns on average.
fn fewest_earned(chance: Chance, draws: Size) -> F64 {
  max(F64(draws) * chance.start, F64(draws) * chance.target - 1.0)
}

fn most_earned(chance: Chance, draws: Size) -> F64 { F64(draws) * chance.target + 1.0 }
