// How many participants an estimate has to simulate to keep its tolerance.

import math { pi }
import ../chance { Chance }
import ./spread { Spread }
import ./standing { Standing }

// An estimate's tolerance is this many standard errors, which 7 in a million estimates exceed.
const standard_errors = 4.5

// The highest variance that a yes or no can have.
const chance_variance = 0.25

// How many participants are simulated between two looks at whether that's enough.
const batch = 2500

// The tolerance alone says how many participants a chance takes. So no counter is slower than
// another, and a forecast's chances agree, since they're all of the same crowd.
pub fn participants_for_chance(tolerance: F64) -> Int {
  var participants = 0
  while not is_enough(participants, chance_variance, tolerance) { participants += batch }
  participants
}

// Averages the wins of as many participants as it takes to keep the tolerance.
pub fn mean_wins(outlook: Outlook, tolerance: F64, wins_of: fn(Int) -> Int) -> F64 {
  var seen = Spread.empty(), simulated = 0
  loop {
    for participant in simulated..simulated + batch { seen.add(wins_of(participant)) }
    simulated += batch
    if is_enough(simulated, variance_to_allow(seen, outlook, tolerance), tolerance) {
      return seen.mean()
    }
  }
}

// The variance of the wins can be far higher than a chance's, as when a long run of rarer wins that
// are owed may or may not have ended. A sample that has too few of the big winners understates it
// along with the mean, so this allows for as many more as would put the mean outside the tolerance.
fn variance_to_allow(seen: Spread, outlook: Outlook, tolerance: F64) -> F64 {
  // Above 1, the tolerance is a share of the true mean, which may be below the sample's.
  unit = max(seen.mean() / (1.0 + tolerance), 1.0)
  unseen = min(tolerance * unit, outlook.highest_mean) * outlook.windfall
  max((seen.variance() + unseen) / unit.powi(2), chance_variance)
}

// Whether the mean of this many participants keeps the tolerance, if each has this variance.
fn is_enough(simulated: Int, variance: F64, tolerance: F64) -> Bool {
  simulated > 0 and F64(simulated) >= variance * (standard_errors / tolerance).powi(2)
}

// What the tiers and a counter say of the last tier's wins, before anyone is simulated.
//
// A sample can't show what none of its participants met, so this bounds it. The bounds rest on the
// odds never falling. Then one roll changes the wins that are paid by at most one, and a tier earns
// within one win of its rate on average, from any tally.
pub data Outlook {
  // The expected wins are no higher than this.
  highest_mean: F64,
  // The rare participants who are paid far more than the rest are ahead by about this many wins at
  // most. So each expected win that comes from them adds no more than this to the variance.
  windfall: F64,
}

pub fn Outlook.new(standing: Standing, draws: Size) -> Outlook {
  Standing { chances, tallies } = standing
  last = chances.size - 1

  // The last tier is only paid on draws that the rarer ones leave free. This is about how many, and
  // is below 0 if their debt should outlast the draws.
  var free = F64(draws)
  for tier in 0..last {
    free -= F64(tallies[tier].owed) + fewest_earned(chances[tier], draws)
  }

  // The rolls can leave more than that, with a tail that's no longer than this bell curve's.
  deviation = chances.sum(chance => most_earned(chance, draws)).sqrt()
  by_rolls = deviation * (pi / 2.0).sqrt() * (-(min(free, 0.0) / deviation).powi(2) / 2.0).exp()

  // The tier is never paid more than its own wins. Those who are paid any average one more at most.
  own = F64(tallies[last].owed) + most_earned(chances[last], draws) + 1.0
  Outlook { highest_mean: max(free, 0.0) + by_rolls, windfall: min(deviation, own) }
}

// These bound the wins that a tier earns on average.
fn fewest_earned(chance: Chance, draws: Size) -> F64 {
  max(F64(draws) * chance.start, F64(draws) * chance.target - 1.0)
}

fn most_earned(chance: Chance, draws: Size) -> F64 { F64(draws) * chance.target + 1.0 }
