// What one participant's next draws will pay of one tier, given their own counter.
//
// This file checks each question, and chooses which of the files in forecast/ answers it.

import ./chance { Chance }
import ./counter { Tally }
import ./forecast/calculated
import ./forecast/countdown { is_countdown }
import ./forecast/estimated
import ./forecast/standing { Standing, most_draws }

pub const default_tolerance = 0.01

// A tenth of the tolerance takes 100 times as long. At this one, a chance for ten draws takes about
// a minute.
pub const least_tolerance = 0.0001

// A question that can't be answered.
pub type BadForecast =
  | no_such_tier(tier: Int)
  | draws_out_of_range(draws: Int)
  | share_out_of_range(share: F64)
  | tolerance_out_of_range(tolerance: F64)

pub BadForecast is Shown {
  fn text(self) -> Text {
    match self {
      :no_such_tier(tier) => "there's no tier {tier}"
      :draws_out_of_range(draws) => "a forecast covers 0 to {most_draws} draws, and not {draws}"
      :share_out_of_range(share) => "a share must be above 0 and below 1, and not {share}"
      :tolerance_out_of_range(tolerance) => {
        "a tolerance must be at least {least_tolerance}, and not {tolerance}"
      }
    }
  }
}

// An estimate is within the forecast's tolerance, and any other value is calculated.
pub data Figure<T> { value: T, is_estimate: Bool }

// It holds its own copy of the counter, and so describes the draws from the moment it was made.
pub type Forecast { standing: Standing, tolerance: F64 }
  // However a forecast was made, a chance takes no more than about half a billion participants.
  claim @tolerance >= 0.0001

// The forecast for the last of these tiers.
pub fn of_last(
  chances: [Chance],
  tallies: [Tally],
  tolerance: F64 = default_tolerance,
) -> Forecast {
  require 1 <= chances.size == tallies.size
  proved require tolerance >= least_tolerance

  Forecast { standing: Standing { chances, tallies }, tolerance }
}

// The fewest draws that are certain to pay this tier or a rarer one, counting the one that wins.
// It's none if nothing makes that certain.
pub fn Forecast.countdown(self) -> Int? {
  claim is_countdown(result, @standing.chances, @standing.tallies)
  claim if result is none {
    every chance in @standing.chances { chance.limit is none }
  }

  countdown.of(@standing)
}

// The chance that this many draws pay this tier or a rarer one at least once. It's calculated.
pub fn Forecast.or_better(self, draws: Int) -> F64 fails BadForecast {
  claim fails == not (0 <= draws <= 10_000)
  claim if succeeds {
    (result == 1.0) == (@countdown() is some(certain) and draws >= certain)
  }

  check_draws(draws)
  calculated.or_better_by_draw(@standing, draws)[draws]
}

fn check_draws(draws: Int) fails BadForecast {
  if not (0 <= draws <= most_draws) { fail :draws_out_of_range(draws) }
}

// The chance that this many draws pay this tier at least `wins` times.
pub fn Forecast.chance(self, draws: Int, wins: Int = 1) -> Figure<F64> fails BadForecast {
  claim fails == not (0 <= draws <= 10_000)

  check_draws(draws)
  @figure(@chance_by_draw(draws, wins)[draws])
}

// How many times this many draws pay this tier, on average.
pub fn Forecast.expected_wins(self, draws: Int) -> Figure<F64> fails BadForecast {
  claim fails == not (0 <= draws <= 10_000)

  check_draws(draws)
  if @standing.is_lower_tier() {
    return @figure(estimated.expected_wins(@standing, draws, @tolerance))
  }

  @figure(calculated.expected_wins(@standing, draws))
}

// The fewest draws whose chance of at least `wins` wins reaches this share, or none if 10,000
// aren't enough.
pub fn Forecast.budget(self, wins: Int, share: F64) -> Figure<Int?> fails BadForecast {
  claim fails == not (0.0 < share < 1.0)

  if not (0.0 < share < 1.0) { fail :share_out_of_range(share) }

  // Most budgets are small, and looking far ahead is slow.
  var draws = 100
  loop {
    enough = @chance_by_draw(draws, wins).find_where(chance => chance >= share)
    if enough is not none or draws == most_draws { return @figure(enough) }
    draws = min(2 * draws, most_draws)
  }
}

fn Forecast.figure<T>(self, take value: T) -> Figure<T> {
  Figure { value, is_estimate: @standing.is_lower_tier() }
}

// The chance of at least this many wins, for each number of draws from 0 to `draws`.
fn Forecast.chance_by_draw(self, draws: Size, wins: Int) -> List<F64> {
  if wins <= 0 { return List.filled(draws + 1, 1.0) }
  if wins > draws { return List.filled(draws + 1, 0.0) }
  if @standing.is_lower_tier() {
    return estimated.chance_by_draw(@standing, draws, wins, @tolerance)
  }

  calculated.chance_by_draw(@standing, draws, wins)
}
