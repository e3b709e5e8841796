// What one participant's next draws will pay of one tier, given their own counter.

import ./chance { Chance, odds_never_fall }
import ./counter { Tally }
import ./first_draw { FirstDraw }
import ./payments
import ./search { first_where }
import ./shape

// The most draws that a forecast looks ahead.
pub const most_draws = 10_000

pub const default_tolerance = 0.01

// A tenth of the tolerance takes 100 times as long, and this one takes minutes for ten draws.
pub const least_tolerance = 0.0001

// The highest chance that's given for something that could still fail to happen.
const almost_certain = 1.0 - F64.epsilon() / 2.0

// The highest roll, which only wins a draw that's certain.
const worst_roll = 1.0 - F64.epsilon() / 2.0

// A question that can't be answered.
pub type BadForecast =
  | no_such_tier(tier: Int)
  | draws_out_of_range(draws: Int)
  | share_out_of_range(share: F64)
  | tolerance_out_of_range(tolerance: F64)

pub BadForecast is Shown {
  fn text(self) -> Text {
    match self {
      :no_such_tier(tier) => "there's no tier {tier}"
      :draws_out_of_range(draws) => "a forecast covers 0 to {most_draws} draws, and not {draws}"
      :share_out_of_range(share) => "a share must be above 0 and below 1, and not {share}"
      :tolerance_out_of_range(tolerance) => {
        "a tolerance must be at least {least_tolerance}, and not {tolerance}"
      }
    }
  }
}

// An estimate is within the forecast's tolerance, and any other value is calculated.
pub data Figure<T> { value: T, is_estimate: Bool }

// It holds its own copy of the counter, and so describes the draws from the moment it was made.
pub type Forecast {
  // These run from the rarest tier to the one in question. Commoner tiers can't affect it.
  chances: List<Chance>,
  tallies: List<Tally>,
  tolerance: F64,
} where 1 <= chances.size == tallies.size
  // However a forecast was made, a chance takes no more than about half a billion participants.
  claim @tolerance >= 0.0001

// The forecast for the last of these tiers.
pub fn of_last(
  chances: [Chance],
  tallies: [Tally],
  tolerance: F64 = default_tolerance,
) -> Forecast {
  require 1 <= chances.size == tallies.size
  proved require tolerance >= least_tolerance

  Forecast { chances, tallies, tolerance }
}

// The fewest draws that are certain to pay this tier or a rarer one, counting the one that wins.
// It's none if nothing makes that certain.
pub fn Forecast.countdown(self) -> Int? {
  claim is_countdown(result, @chances, @tallies)
  claim if result is none {
    every chance in @chances { chance.limit is none }
  }

  if @tallies.any(tally => tally.owed > 0) { return 1 }

  var soonest = Size.largest() + 1
  for tier, tally in @tallies {
    invariant 1 <= soonest <= Size.largest() + 1
    invariant soonest == 1 or every earlier in 0..tier {
      can_miss_until(@chances[earlier], @tallies[earlier].misses + soonest - 1)
    }

    invariant (tier == 0 and soonest == Size.largest() + 1) or any earlier in 0..tier {
      is_certain_after(@chances[earlier], @tallies[earlier].misses + soonest - 1)
    }

    soonest = min(soonest, first_certain(@chances[tier], tally.misses) - tally.misses + 1)
  }

  // The end of a counter's range forces a win too, but that's no promise. By itself, it only counts
  // when it's near enough to show in a forecast's odds.
  if soonest <= most_draws or @chances.any(is_promised) { soonest } else { none }
}

// Whether a limit or the climb makes a win certain in the end.
fn is_promised(chance: Chance) -> Bool {
  chance.limit is not none or shape.chance_after(chance.shape, chance.start, Size.largest()) == 1.0
}

// One of these tiers is certain of a win by the countdown's last draw, and none is any sooner. With
// no countdown, none is certain in the longest forecast.
pub spec fn is_countdown(countdown: Int?, chances: [Chance], tallies: [Tally]) -> Bool {
  uncertain = if countdown is some(draws) { draws - 1 } else { most_draws }
  chances.size == tallies.size
    and uncertain >= 0
    and (countdown is none or any tier in 0..tallies.size {
      tallies[tier].owed > 0 or is_certain_after(chances[tier], tallies[tier].misses + uncertain)
    })
    and (uncertain == 0 or every tier in 0..tallies.size {
      tallies[tier].owed == 0 and can_miss_until(chances[tier], tallies[tier].misses + uncertain)
    })
}

pub spec fn is_certain_after(chance: Chance, misses: Int) -> Bool {
  0 <= misses <= Size.largest() and chance.after(misses) == 1.0
}

// Whether a drought can reach this many misses, given that a miss never lowers the odds.
pub spec fn can_miss_until(chance: Chance, misses: Int) -> Bool {
  if odds_rise(chance) {
    misses <= Size.largest() and every fewer in 0..misses { chance.after(fewer) < 1.0 }
  }
}

// This always holds, but for a geometric shape that's only tested.
pub spec fn odds_rise(chance: Chance) -> Bool {
  every fewer: Size, more: Size {
    if fewer <= more { shape.powers_rise(chance.shape, fewer, more) }
  }
}

// The first number of misses, from this one on, after which a win is certain.
fn first_certain(chance: Chance, misses: Size) -> Size {
  claim result >= misses and is_certain_after(chance, result)
  claim result == misses or can_miss_until(chance, result)

  due = first_where(misses, Size.largest(), drought => chance.after(drought) == 1.0)

  // The draw before could miss, and so could all of those before that, whose odds are no better.
  prove due == misses or chance.after(due - 1) != 1.0
  prove every fewer in 0..due {
    if due > misses and odds_rise(chance) { chance.after(fewer) < 1.0 }
  } by {
    if due > misses and odds_rise(chance) { odds_never_fall(chance, fewer, due - 1) }
  }

  due
}

// The chance that this many draws pay this tier or a rarer one at least once. It's calculated.
pub fn Forecast.or_better(self, draws: Int) -> F64 fails BadForecast {
  claim fails == not (0 <= draws <= 10_000)
  claim if succeeds {
    (result == 1.0) == (@countdown() is some(certain) and draws >= certain)
  }

  check_draws(draws)
  @or_better_by_draw(draws)[draws]
}

fn check_draws(draws: Int) fails BadForecast {
  if not (0 <= draws <= most_draws) { fail :draws_out_of_range(draws) }
}

// "Or better" for each number of draws from 0 to `draws`. With nothing owed, the first of these
// tiers to earn a win is paid at once, so this is the chance that they don't all keep missing.
fn Forecast.or_better_by_draw(self, draws: Size) -> List<F64> {
  claim result.size == draws + 1
  claim every at, chance in result {
    (chance == 1.0) == (@countdown() is some(certain) and at >= certain)
  }

  countdown = @countdown()
  first = FirstDraw { chance: @chances[0].after(@tallies[0].misses) }
  var chances: List<F64> = [0.0], all_miss = 1.0
  for done in 0..draws {
    if countdown is some(certain) and done + 1 >= certain {
      chances.push(1.0)
    } else {
      for tier, tally in @tallies { all_miss *= 1.0 - @chances[tier].after(tally.misses + done) }

      // Several tiers' first chance is itself a product, so there's no exact one to keep.
      chance = if @is_lower_tier() {
        1.0 - all_miss
      } else {
        first.chance_within(done + 1, () => all_miss)
      }

      chances.push(min(chance, almost_certain))
    }
  }

  chances
}

// The chance that this many draws pay this tier at least `wins` times.
pub fn Forecast.chance(self, draws: Int, wins: Int = 1) -> Figure<F64> fails BadForecast {
  claim fails == not (0 <= draws <= 10_000)

  check_draws(draws)
  @figure(@chance_by_draw(draws, wins)[draws])
}

// How many times this many draws pay this tier, on average.
pub fn Forecast.expected_wins(self, draws: Int) -> Figure<F64> fails BadForecast {
  claim fails == not (0 <= draws <= 10_000)

  check_draws(draws)
  if @is_lower_tier() {
    return @figure(payments.estimate_wins(@chances, @tallies, draws, @tolerance))
  }

  @figure(@rarest_chance_by_wins(draws, _ => {})[1..].sum())
}

// The fewest draws whose chance of at least `wins` wins reaches this share, or none if 10,000
// aren't enough.
pub fn Forecast.budget(self, wins: Int, share: F64) -> Figure<Int?> fails BadForecast {
  claim fails == not (0.0 < share < 1.0)

  if not (0.0 < share < 1.0) { fail :share_out_of_range(share) }

  // Most budgets are small, and looking far ahead is slow.
  var draws = 100
  loop {
    enough = @chance_by_draw(draws, wins).find_where(chance => chance >= share)
    if enough is not none or draws == most_draws { return @figure(enough) }
    draws = min(2 * draws, most_draws)
  }
}

fn Forecast.figure<T>(self, take value: T) -> Figure<T> {
  Figure { value, is_estimate: @is_lower_tier() }
}

// The chance of at least this many wins, for each number of draws from 0 to `draws`.
fn Forecast.chance_by_draw(self, draws: Size, wins: Int) -> List<F64> {
  if wins <= 0 { return List.filled(draws + 1, 1.0) }
  if wins > draws { return List.filled(draws + 1, 0.0) }
  if @is_lower_tier() { return @estimated_chance_by_draw(draws, wins) }
  if wins == 1 { return @or_better_by_draw(draws) }

  var by_draw: List<F64> = [0.0]
  _ = @rarest_chance_by_wins(draws, by_wins => by_draw.push(by_wins[wins]))
  by_draw
}

fn Forecast.estimated_chance_by_draw(self, draws: Size, wins: Int) -> List<F64> {
  or_better = @or_better_by_draw(draws)
  shares = payments.estimate_chances(@chances, @tallies, draws, wins, @tolerance)

  // Sampling could put a share above "or better", which no true chance is.
  List.filled_by(draws + 1, draw => min(shares[draw], min(or_better[draw], almost_certain)))
}

// The rarest tier's chance of at least each number of wins from 0 to `draws`, in that many draws.
// It's also shown to `after_each` as it stands after each draw. The answers agree because they're
// all read from it.
fn Forecast.rarest_chance_by_wins(self, draws: Size, after_each: fn([F64])) -> List<F64> {
  or_better = @or_better_by_draw(draws)
  spreads = payments.calculate(@chances[0], @tallies[0], draws)

  var by_wins = [1.0] + List.filled(draws, 0.0)
  var unluckiest = @tallies[0].misses, certain_wins = Int(@tallies[0].owed)
  for draw in 1..=draws {
    // Rounding could put a share above "or better" or below the last draw's, which no true chance
    // is.
    ceiling = min(or_better[draw], almost_certain)
    shares = spreads[draw].shares_from(draw)
    for wins in 1..=draw {
      by_wins[wins] = max(by_wins[wins], min(shares[wins], ceiling))
    }

    // Nothing is better than the rarest tier, and it's certain of what the worst rolls would win.
    by_wins[1] = or_better[draw]
    certain_wins += Int(@chances[0].draw_with(edit unluckiest, worst_roll))
    by_wins[1..=min(certain_wins, draw)].fill(1.0)
    after_each(by_wins)
  }

  by_wins
}

// When a lower tier is paid depends on every rarer tally at once, which is too many states to
// calculate in general.
fn Forecast.is_lower_tier(self) -> Bool { @chances.size > 1 }
