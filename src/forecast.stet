// What one participant's next draws will pay of one tier, given their own counter.

import ./chance { Chance }
import ./search { first_where }
import ./shape
import ./tiers { Tally }

// The most draws that a forecast looks ahead.
pub const most_draws = 10_000

// The highest chance that's given for something that could still fail to happen.
const almost_certain = 1.0 - F64.epsilon() / 2.0

// A question that can't be answered.
pub type BadForecast = no_such_tier(tier: Int) | draws_out_of_range(draws: Int)

pub BadForecast is Shown {
  fn text(self) -> Text {
    match self {
      :no_such_tier(tier) => "there's no tier {tier}"
      :draws_out_of_range(draws) => "a forecast covers 0 to {most_draws} draws, and not {draws}"
    }
  }
}

// It holds its own copy of the counter, and so describes the draws from the moment it was made.
pub type Forecast {
  // These run from the rarest tier to the one in question. Commoner tiers can't affect it.
  chances: List<Chance>,
  tallies: List<Tally>,
} where 1 <= chances.size == tallies.size

// The forecast for the last of these tiers.
pub fn of_last(chances: [Chance], tallies: [Tally]) -> Forecast {
  require 1 <= chances.size == tallies.size

  Forecast { chances, tallies }
}

// The fewest draws that are certain to pay this tier or a rarer one, counting the one that wins.
// It's none if nothing makes that certain.
pub fn Forecast.countdown(self) -> Int? {
  var soonest: Int? = none
  for tier, tally in @tallies {
    if tally.owed > 0 { return 1 }
    draws = draws_to_earn(@chances[tier], tally.misses) else continue
    soonest = min(soonest else draws, draws)
  }

  soonest
}

// The fewest draws that are certain to earn a win, after this many misses.
fn draws_to_earn(chance: Chance, misses: Size) -> Int? {
  due = first_where(misses, Size.largest(), drought => chance.after(drought) == 1.0)
  draws = due - misses + 1

  // The end of the counter's range forces a win too, but that's no promise of the chance's own. It
  // only counts when it's near enough to show in a forecast's odds.
  is_promised =
    chance.limit is not none or shape.chance_after(chance.shape, chance.start, due) == 1.0
  if is_promised or draws <= most_draws { draws } else { none }
}

// The chance that this many draws pay this tier or a rarer one at least once. It's calculated.
pub fn Forecast.or_better(self, draws: Int) -> F64 fails BadForecast {
  check_draws(draws)
  @or_better_by_draw(draws)[draws]
}

fn check_draws(draws: Int) fails BadForecast {
  if not (0 <= draws <= most_draws) { fail :draws_out_of_range(draws) }
}

// "Or better" for each number of draws from 0 to `draws`. With nothing owed, the first of these
// tiers to earn a win is paid at once, so this is the chance that they don't all keep missing.
fn Forecast.or_better_by_draw(self, draws: Size) -> List<F64> {
  countdown = @countdown()
  var chances: List<F64> = [0.0], all_miss = 1.0
  for done in 0..draws {
    if countdown is some(certain) and done + 1 >= certain {
      chances.push(1.0)
    } else {
      for tier, tally in @tallies { all_miss *= 1.0 - @chances[tier].after(tally.misses + done) }
      chances.push(min(1.0 - all_miss, almost_certain))
    }
  }

  chances
}
