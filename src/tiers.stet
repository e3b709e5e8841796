// Several tiers of rarity, of which a draw pays at most one.
//
// Each tier rolls on every draw just as it would alone, and a roll that wins earns one win of that
// tier. The draw then pays the rarest win that's owed, and the others stay owed. So the other tiers
// can delay a win but never take it away, and each tier keeps the rate that it was calibrated to.

import random { Rng }
import ./chance { Chance, Roll }
import ./counter { Counter, Tally }
import ./forecast { BadForecast, Forecast }
import ./luck { Luck, ordinary }
import ./report { TierReport }

// The share of draws that several tiers must leave to miss, so that what's owed gets paid. It also
// catches rates such as 0.1, 0.3 and 0.6, whose sum can round to just below 1.
const least_miss_share = 1e-6

// A tier is known by its position, and 0 is the rarest.
pub type Tiers { pub readonly chances: List<Chance> }
  claim not @chances.is_empty() and is_rarest_first(@chances) and leaves_room(@chances)

spec fn is_rarest_first(chances: [Chance]) -> Bool {
  every tier in 1..chances.size { not (chances[tier].target < chances[tier - 1].target) }
}

// Whether the rates leave one draw in a million to miss. A single tier is never owed, so it
// needn't.
spec fn leaves_room(chances: [Chance]) -> Bool {
  chances.size == 1 or not (promised_in_all(chances) > 1.0 - 1e-6)
}

spec fn promised_in_all(chances: [Chance]) -> F64 { chances.sum(chance => chance.target) }

pub type BadTiers =
  | empty
  // This tier is rarer than the one before it, which could then break its limit.
  | out_of_order(tier: Size)
  // The rates add up to 1 or more, so the wins that are owed would pile up.
  | overfull(total: F64)

pub BadTiers is Shown {
  fn text(self) -> Text {
    match self {
      :empty => "there must be at least one tier"
      :out_of_order(tier) => "tier {tier} is rarer than the one before; list the rarest first"
      :overfull(total) => "the rates add up to {total}, but must leave room for draws that miss"
    }
  }
}

// A counter that was made for another number of tiers. There's no telling which tally is whose.
pub data WrongCounter { expected_tiers: Size, found_tiers: Size }

pub WrongCounter is Shown {
  fn text(self) -> Text {
    "the counter has {@found_tiers} tiers instead of {@expected_tiers}"
  }
}

// Takes the tiers rarest first. Of two with the same rate, the earlier counts as the rarer.
pub fn Tiers.new(chances: [Chance]) -> Tiers fails BadTiers {
  claim if succeeds { identical(result.chances, chances) }
  claim if chances.is_empty() {
    fails :empty
  } else if not is_rarest_first(chances) {
    fails :out_of_order(tier)
      and 1 <= tier < chances.size
      and chances[tier].target < chances[tier - 1].target
  } else if not leaves_room(chances) {
    fails :overfull(total) and total == promised_in_all(chances)
  } else {
    succeeds
  }

  if chances.is_empty() { fail :empty }
  for tier in 1..chances.size {
    if chances[tier].target < chances[tier - 1].target { fail :out_of_order(tier) }
  }

  total = chances.sum(chance => chance.target)
  if chances.size > 1 and total > 1.0 - least_miss_share { fail :overfull(total) }

  Tiers { chances }
}

// The counter of a participant who hasn't drawn yet.
pub fn Tiers.new_counter(self) -> Counter {
  claim result.tiers.size == @chances.size
  claim every tally in result.tiers { tally == Tally { misses: 0, owed: 0 } }

  Counter { tiers: List.filled(@chances.size, Tally {}) }
}

// Runs one draw, and returns the tier that it pays, or none for a miss. The luck goes for every
// tier's roll.
pub fn Tiers.draw(self, edit counter: Counter, edit rng: Rng, luck: Luck = ordinary) -> Size?
    fails WrongCounter {
  claim fails == (old counter.tiers.size != @chances.size)
  claim if succeeds {
    @keeps_guarantees(old counter, counter, result)
  } else {
    counter == old counter
  }

  claim if succeeds {
    @settles(old counter, next_rolls(self, old rng), luck, counter, result)
  }

  rolls = roll_each(@chances.size, edit rng)
  @draw_with(edit counter, rolls, luck)
}

fn roll_each(tiers: Size, edit rng: Rng) -> List<Roll> {
  List<Roll>.filled_by(tiers, _ => rng.float())
}

// The rolls that `draw` would take from this generator. It's here for claims to name them.
pub fn next_rolls(tiers: Tiers, rng: Rng) -> List<Roll> {
  var ahead = copy rng
  roll_each(tiers.chances.size, edit ahead)
}

// The same as `draw`, with independent rolls from a source of your own.
pub fn Tiers.draw_with(self, edit counter: Counter, rolls: [Roll], luck: Luck = ordinary) -> Size?
    fails WrongCounter {
  require rolls.size == @chances.size, "each tier needs one roll"

  claim fails == (old counter.tiers.size != @chances.size)
  claim if succeeds {
    @keeps_guarantees(old counter, counter, result)
  } else {
    counter == old counter
  }

  claim if succeeds { @settles(old counter, rolls, luck, counter, result) }

  @check_fits(counter)
  for tier, chance in @chances {
    edit tally = counter.tiers[tier]
    if chance.draw_with(edit tally.misses, rolls[tier], luck) { tally.owed += 1 }
  }

  pay_rarest(edit counter)
}

fn Tiers.check_fits(self, counter: Counter) fails WrongCounter {
  if counter.tiers.size != @chances.size {
    fail WrongCounter { expected_tiers: @chances.size, found_tiers: counter.tiers.size }
  }
}

// What the next draws hold of one tier, for the participant who has this counter. Estimates
// are within the tolerance, or that share of themselves if they're above 1. It's at least 0.0001.
pub fn Tiers.forecast(
  self,
  counter: Counter,
  tier: Int,
  tolerance: F64 = forecast.default_tolerance,
) -> Forecast fails WrongCounter | BadForecast {
  claim succeeds
    == (counter.tiers.size == @chances.size and 0 <= tier < @chances.size and tolerance >= 0.0001)
  claim if counter.tiers.size != @chances.size { fails WrongCounter(_) }

  @check_fits(counter)
  if not (0 <= tier < @chances.size) { fail BadForecast.no_such_tier(tier) }
  if not (tolerance >= forecast.least_tolerance) {
    fail BadForecast.tolerance_out_of_range(tolerance)
  }

  forecast.of_last(@chances[..=tier], counter.tiers[..=tier], tolerance)
}

// The rates and waits that the draws give, rarest first. The spread of each lower tier's waits is
// estimated from this many simulated wins.
pub fn Tiers.report(self, samples: Size = 1_000_000) -> List<TierReport> {
  require samples >= 1, "a report needs at least one sample"

  report.of_tiers(@chances, samples)
}

// Settles a draw by paying one win of the rarest tier that's owed any.
fn pay_rarest(edit counter: Counter) -> Size? {
  tier = try counter.tiers.find_where(tally => tally.owed > 0)
  counter.tiers[tier].owed -= 1
  tier
}

// Whether a draw paid this tier or a rarer one.
pub spec fn is_at_least(paid: Size?, tier: Int) -> Bool { paid is some(rarity) and rarity <= tier }

// All that a draw does with these rolls and this luck. Each tier earns a win exactly when it would
// have won alone, only paying it clears the debt, and a win is only left owed if that tier or a
// rarer one is paid.
pub spec fn Tiers.settles(
  self,
  before: Counter,
  rolls: [Roll],
  luck: Luck,
  after: Counter,
  paid: Size?,
) -> Bool {
  before.tiers.size == rolls.size == after.tiers.size == @chances.size
    and every tier, chance in @chances {
      was = before.tiers[tier]
      now = after.tiers[tier]
      has_earned = rolls[tier] < chance.after(was.misses, luck)
      now.misses == (if has_earned { 0 } else { was.misses + 1 })
        and now.owed == was.owed + Int(has_earned) - Int(paid == tier)
        and (now.owed == 0 or is_at_least(paid, tier))
    }
}

// What the guarantees need of one draw, whatever its rolls and luck. A tier that's owed a win or
// has reached its limit is paid or displaced, and a tier that isn't paid loses no ground.
pub spec fn Tiers.keeps_guarantees(self, before: Counter, after: Counter, paid: Size?) -> Bool {
  before.tiers.size == after.tiers.size == @chances.size
    and (paid is none or is_at_least(paid, @chances.size - 1))
    and every tier, chance in @chances {
      was = before.tiers[tier]
      now = after.tiers[tier]
      if was.owed > 0 or chance.is_guaranteed(was.misses) {
        is_at_least(paid, tier) and (paid == tier or now.owed > 0)
      } else {
        paid == tier or now.owed > 0 or now.misses == was.misses + 1
      }
    }
}
