// What one participant's next draws will pay of one tier, given their own counter.

import ./chance { Chance }
import ./counter { Tally }
import ./first_draw { FirstDraw }
import ./forecast/countdown { is_countdown }
import ./forecast/standing { Standing, most_draws }
import ./payments

pub const default_tolerance = 0.01

// A tenth of the tolerance takes 100 times as long, and this one takes minutes for ten draws.
pub const least_tolerance = 0.0001

// The highest chance that's given for something that could still fail to happen.
const almost_certain = 1.0 - F64.epsilon() / 2.0

// The highest roll, which only wins a draw that's certain.
const worst_roll = 1.0 - F64.epsilon() / 2.0

// A question that can't be answered.
pub type BadForecast =
  | no_such_tier(tier: Int)
  | draws_out_of_range(draws: Int)
  | share_out_of_range(share: F64)
  | tolerance_out_of_range(tolerance: F64)

pub BadForecast is Shown {
  fn text(self) -> Text {
    match self {
      :no_such_tier(tier) => "there's no tier {tier}"
      :draws_out_of_range(draws) => "a forecast covers 0 to {most_draws} draws, and not {draws}"
      :share_out_of_range(share) => "a share must be above 0 and below 1, and not {share}"
      :tolerance_out_of_range(tolerance) => {
        "a tolerance must be at least {least_tolerance}, and not {tolerance}"
      }
    }
  }
}

// An estimate is within the forecast's tolerance, and any other value is calculated.
pub data Figure<T> { value: T, is_estimate: Bool }

// It holds its own copy of the counter, and so describes the draws from the moment it was made.
pub type Forecast { standing: Standing, tolerance: F64 }
  // However a forecast was made, a chance takes no more than about half a billion participants.
  claim @tolerance >= 0.0001

// The forecast for the last of these tiers.
pub fn of_last(
  chances: [Chance],
  tallies: [Tally],
  tolerance: F64 = default_tolerance,
) -> Forecast {
  require 1 <= chances.size == tallies.size
  proved require tolerance >= least_tolerance

  Forecast { standing: Standing { chances, tallies }, tolerance }
}

// The fewest draws that are certain to pay this tier or a rarer one, counting the one that wins.
// It's none if nothing makes that certain.
pub fn Forecast.countdown(self) -> Int? {
  claim is_countdown(result, @standing.chances, @standing.tallies)
  claim if result is none {
    every chance in @standing.chances { chance.limit is none }
  }

  countdown.of(@standing)
}

// The chance that this many draws pay this tier or a rarer one at least once. It's calculated.
pub fn Forecast.or_better(self, draws: Int) -> F64 fails BadForecast {
  claim fails == not (0 <= draws <= 10_000)
  claim if succeeds {
    (result == 1.0) == (@countdown() is some(certain) and draws >= certain)
  }

  check_draws(draws)
  @or_better_by_draw(draws)[draws]
}

fn check_draws(draws: Int) fails BadForecast {
  if not (0 <= draws <= most_draws) { fail :draws_out_of_range(draws) }
}

// "Or better" for each number of draws from 0 to `draws`. With nothing owed, the first of these
// tiers to earn a win is paid at once, so this is the chance that they don't all keep missing.
fn Forecast.or_better_by_draw(self, draws: Size) -> List<F64> {
  claim result.size == draws + 1
  claim every at, chance in result {
    (chance == 1.0) == (@countdown() is some(certain) and at >= certain)
  }

  countdown = @countdown()
  first = FirstDraw { chance: @standing.chances[0].after(@standing.tallies[0].misses) }
  var chances: List<F64> = [0.0], all_miss = 1.0
  for done in 0..draws {
    if countdown is some(certain) and done + 1 >= certain {
      chances.push(1.0)
    } else {
      for tier, tally in @standing.tallies {
        all_miss *= 1.0 - @standing.chances[tier].after(tally.misses + done)
      }

      // Several tiers' first chance is itself a product, so there's no exact one to keep.
      chance = if @standing.is_lower_tier() {
        1.0 - all_miss
      } else {
        first.chance_within(done + 1, () => all_miss)
      }

      chances.push(min(chance, almost_certain))
    }
  }

  chances
}

// The chance that this many draws pay this tier at least `wins` times.
pub fn Forecast.chance(self, draws: Int, wins: Int = 1) -> Figure<F64> fails BadForecast {
  claim fails == not (0 <= draws <= 10_000)

  check_draws(draws)
  @figure(@chance_by_draw(draws, wins)[draws])
}

// How many times this many draws pay this tier, on average.
pub fn Forecast.expected_wins(self, draws: Int) -> Figure<F64> fails BadForecast {
  claim fails == not (0 <= draws <= 10_000)

  check_draws(draws)
  if @standing.is_lower_tier() {
    return @figure(payments.estimate_wins(@standing.chances, @standing.tallies, draws, @tolerance))
  }

  @figure(@rarest_chance_by_wins(draws, _ => {})[1..].sum())
}

// The fewest draws whose chance of at least `wins` wins reaches this share, or none if 10,000
// aren't enough.
pub fn Forecast.budget(self, wins: Int, share: F64) -> Figure<Int?> fails BadForecast {
  claim fails == not (0.0 < share < 1.0)

  if not (0.0 < share < 1.0) { fail :share_out_of_range(share) }

  // Most budgets are small, and looking far ahead is slow.
  var draws = 100
  loop {
    enough = @chance_by_draw(draws, wins).find_where(chance => chance >= share)
    if enough is not none or draws == most_draws { return @figure(enough) }
    draws = min(2 * draws, most_draws)
  }
}

fn Forecast.figure<T>(self, take value: T) -> Figure<T> {
  Figure { value, is_estimate: @standing.is_lower_tier() }
}

// The chance of at least this many wins, for each number of draws from 0 to `draws`.
fn Forecast.chance_by_draw(self, draws: Size, wins: Int) -> List<F64> {
  if wins <= 0 { return List.filled(draws + 1, 1.0) }
  if wins > draws { return List.filled(draws + 1, 0.0) }
  if @standing.is_lower_tier() { return @estimated_chance_by_draw(draws, wins) }
  if wins == 1 { return @or_better_by_draw(draws) }

  var by_draw: List<F64> = [0.0]
  _ = @rarest_chance_by_wins(draws, by_wins => by_draw.push(by_wins[wins]))
  by_draw
}

fn Forecast.estimated_chance_by_draw(self, draws: Size, wins: Int) -> List<F64> {
  or_better = @or_better_by_draw(draws)
  shares = payments.estimate_chances(@standing.chances, @standing.tallies, draws, wins, @tolerance)

  // Sampling could put a share above "or better", which no true chance is.
  List.filled_by(draws + 1, draw => min(shares[draw], min(or_better[draw], almost_certain)))
}

// The rarest tier's chance of at least each number of wins from 0 to `draws`, in that many draws.
// It's also shown to `after_each` as it stands after each draw. The answers agree because they're
// all read from it.
fn Forecast.rarest_chance_by_wins(self, draws: Size, after_each: fn([F64])) -> List<F64> {
  or_better = @or_better_by_draw(draws)
  spreads = payments.calculate(@standing.chances[0], @standing.tallies[0], draws)

  var by_wins = [1.0] + List.filled(draws, 0.0)
  var unluckiest = @standing.tallies[0].misses, certain_wins = Int(@standing.tallies[0].owed)
  for draw in 1..=draws {
    // Rounding could put a share above "or better" or below the last draw's, which no true chance
    // is.
    ceiling = min(or_better[draw], almost_certain)
    shares = spreads[draw].shares_from(draw)
    for wins in 1..=draw {
      by_wins[wins] = max(by_wins[wins], min(shares[wins], ceiling))
    }

    // Nothing is better than the rarest tier, and it's certain of what the worst rolls would win.
    by_wins[1] = or_better[draw]
    certain_wins += Int(@standing.chances[0].draw_with(edit unluckiest, worst_roll))
    by_wins[1..=min(certain_wins, draw)].fill(1.0)
    after_each(by_wins)
  }

  by_wins
}
