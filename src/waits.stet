// How long a participant waits from one win to the next.
//
// A wait counts the draw that wins, so a wait of 10 is nine misses and then a win.

import random { Rng }
import ./first_draw { FirstDraw }
import ./search { first_where }

// Droughts that are less likely than this are left out. No F64 could tell 1 from 1 minus this.
const negligible = 1e-18

// The most that treating a stretch as level may change the chance of missing all through it. It's
// what keeps a climb that's a billion draws long to a few tens of thousands of stretches.
const stretch_tolerance = 1e-7

// Draws in a row that all have the same chance. They begin after `misses` misses, and `reach` is
// the chance that a drought gets that far.
type Stretch { misses: Size, draws: Size, chance: F64, reach: F64 }

// The chance that a drought gets to this stretch, and misses on its first `draws` draws too.
fn Stretch.reach_after(self, draws: Int) -> F64 {
  // A power takes a logarithm and an exponential, which cost time and a few last digits. One draw
  // needs neither, and is all that each stretch of a sample or of a steep climb has.
  if draws == 1 { return @reach * (1.0 - @chance) }
  @reach * (F64(draws) * (-@chance).log1p()).exp()
}

// What this stretch adds to the mean wait.
fn Stretch.mean_draws(self) -> F64 {
  draws = F64(@draws)
  if @draws == 1 or draws * @chance < negligible { return @reach * draws }
  @reach * -(draws * (-@chance).log1p()).expm1() / @chance
}

pub type Waits {
  // The mean wait, which is 1 divided by the long-run rate.
  pub readonly mean: F64,
  // The longest wait that's possible, or none if no length is guaranteed.
  pub readonly longest: Int?,
  // How many simulated waits `chance_within` and `quantile` are estimated from, or none if they're
  // calculated. The mean is always calculated.
  pub readonly samples: Size?,
  first_draw: FirstDraw,
  // These are in order, and a draw that falls between two of them never wins.
  stretches: List<Stretch>,
}

// Works out the waits from the chance of a win after each number of misses. That chance must never
// fall, and must be 1 after the largest Size. It may rise unevenly until `smooth_from` misses.
pub fn of_climb(chance_after: fn(Size) -> F64, smooth_from: Size = 0) -> Waits {
  var stretches = List<Stretch>(), misses = 0, draws = 1, reach = 1.0, mean = 0.0
  while reach > negligible {
    first = chance_after(misses)
    draws = if first == 1.0 { 1 } else { min(2 * draws, Size.largest() - misses) }
    var last = chance_after(misses + draws - 1)
    while (last - first) * F64(draws) > stretch_tolerance {
      draws /= 2
      last = chance_after(misses + draws - 1)
    }

    // On an uneven climb, a stretch's ends can be wrong about its middle, and the errors add up.
    var chance = (first + last) / 2.0
    if misses < smooth_from and first != last {
      var total = 0.0
      for draw in 0..draws { total += chance_after(misses + draw) }
      chance = total / F64(draws)
    }

    stretch = Stretch { misses, draws, chance, reach }
    stretches.push(stretch)
    mean += stretch.mean_draws()
    reach = stretch.reach_after(draws)
    misses += draws
  }

  longest_drought = first_where(0, Size.largest(), drought => chance_after(drought) == 1.0)
  longest = if longest_drought < Size.largest() { some(longest_drought + 1) } else { none }
  Waits {
    mean,
    longest,
    samples: none,
    first_draw: FirstDraw { chance: chance_after(0) },
    stretches,
  }
}

// Estimates the waits from a sample of them, when only their mean can be calculated. `counts`
// says how often each wait came up.
pub fn of_sample(counts: Map<Int, Int>, mean: F64) -> Waits {
  require not counts.is_empty()

  samples = counts.values().sum()
  var stretches = List<Stretch>(), remaining = samples, reach = 1.0
  for equal in counts.entry_list().sorted_by(entry => entry.key) {
    chance = F64(equal.value) / F64(remaining)
    stretch = Stretch { misses: equal.key - 1, draws: 1, chance, reach }
    stretches.push(stretch)
    reach = stretch.reach_after(1)
    remaining -= equal.value
  }

  first_draw = FirstDraw { chance: F64(counts.get(1) else 0) / F64(samples) }
  Waits { mean, longest: none, samples, first_draw, stretches }
}

// Picks a wait at random, without running its draws.
pub fn pick(waits: Waits, edit rng: Rng) -> Int {
  waits.quantile(max(rng.float(), F64.smallest_normal()))
}

// The chance that the next win comes within this many draws of the last one.
pub fn Waits.chance_within(self, draws: Int) -> F64 {
  @first_draw.chance_within(draws, () => @reach_after(draws))
}

// The chance that a drought outlasts this many draws.
fn Waits.reach_after(self, draws: Int) -> F64 {
  begun = @stretches.partition_point(stretch => stretch.misses < draws)
  if begun == 0 { return 1.0 }
  stretch = @stretches[begun - 1]
  stretch.reach_after(min(draws - stretch.misses, stretch.draws))
}

// The fewest draws that cover this share of the waits, so 0.5 gives the median. For all of the
// waits, see `longest`.
pub fn Waits.quantile(self, share: F64) -> Int {
  require 0.0 < share < 1.0, "a share must be above 0 and below 1"

  @first_draw.quantile(share, () => {
    // The last stretch that begins with too few of the waits covered is the one that covers them.
    begun = @stretches[1..].partition_point(stretch => 1.0 - stretch.reach < share)
    stretch = @stretches[begun]
    stretch.misses + first_where(1, stretch.draws, n => 1.0 - stretch.reach_after(n) >= share)
  })
}
