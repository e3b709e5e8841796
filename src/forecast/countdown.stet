// How many draws are certain to pay a tier or a rarer one, and the proof that no fewer are.

import ../chance { Chance, odds_never_fall }
import ../counter { Tally }
import ../search { first_where }
import ../shape
import ./standing { Standing, most_draws }

// The count includes the draw that wins. It's none if nothing makes a win certain.
pub fn of(standing: Standing) -> Int? {
  claim is_countdown(result, standing.chances, standing.tallies)
  claim if result is none {
    every chance in standing.chances { chance.limit is none }
  }

  Standing { chances, tallies } = standing
  if tallies.any(tally => tally.owed > 0) { return 1 }

  var soonest = Size.largest() + 1
  for tier, tally in tallies {
    invariant 1 <= soonest <= Size.largest() + 1
    invariant soonest == 1 or every earlier in 0..tier {
      can_miss_until(chances[earlier], tallies[earlier].misses + soonest - 1)
    }

    invariant (tier == 0 and soonest == Size.largest() + 1) or any earlier in 0..tier {
      is_certain_after(chances[earlier], tallies[earlier].misses + soonest - 1)
    }

    soonest = min(soonest, first_certain(chances[tier], tally.misses) - tally.misses + 1)
  }

  // The end of a counter's range forces a win too, but that's no promise. By itself, it only counts
  // when it's near enough to show in a forecast's odds.
  if soonest <= most_draws or chances.any(is_promised) { soonest } else { none }
}

// Whether a limit or the climb makes a win certain in the end.
fn is_promised(chance: Chance) -> Bool {
  chance.limit is not none or shape.chance_after(chance.shape, chance.start, Size.largest()) == 1.0
}

// One of these tiers is certain of a win by the countdown's last draw, and none is any sooner. With
// no countdown, none is certain in the longest forecast.
pub spec fn is_countdown(countdown: Int?, chances: [Chance], tallies: [Tally]) -> Bool {
  uncertain = if countdown is some(draws) { draws - 1 } else { most_draws }
  chances.size == tallies.size
    and uncertain >= 0
    and (countdown is none or any tier in 0..tallies.size {
      tallies[tier].owed > 0 or is_certain_after(chances[tier], tallies[tier].misses + uncertain)
    })
    and (uncertain == 0 or every tier in 0..tallies.size {
      tallies[tier].owed == 0 and can_miss_until(chances[tier], tallies[tier].misses + uncertain)
    })
}

pub spec fn is_certain_after(chance: Chance, misses: Int) -> Bool {
  0 <= misses <= Size.largest() and chance.after(misses) == 1.0
}

// Whether a drought can reach this many misses, given that a miss never lowers the odds.
pub spec fn can_miss_until(chance: Chance, misses: Int) -> Bool {
  if odds_rise(chance) {
    misses <= Size.largest() and every fewer in 0..misses { chance.after(fewer) < 1.0 }
  }
}

// This always holds, but for a geometric shape that's only tested.
pub spec fn odds_rise(chance: Chance) -> Bool {
  every fewer: Size, more: Size {
    if fewer <= more { shape.powers_rise(chance.shape, fewer, more) }
  }
}

// The first number of misses, from this one on, after which a win is certain.
fn first_certain(chance: Chance, misses: Size) -> Size {
  claim result >= misses and is_certain_after(chance, result)
  claim result == misses or can_miss_until(chance, result)

  due = first_where(misses, Size.largest(), drought => chance.after(drought) == 1.0)

  // The draw before could miss, and so could all of those before that, whose odds are no better.
  prove due == misses or chance.after(due - 1) != 1.0
  prove every fewer in 0..due {
    if due > misses and odds_rise(chance) { chance.after(fewer) < 1.0 }
  } by {
    if due > misses and odds_rise(chance) { odds_never_fall(chance, fewer, due - 1) }
  }

  due
}
