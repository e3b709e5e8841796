import random
import ../counter { Counter, Tally }
import ../tiers { Tiers }
import ./games { Game, binomial, crowds, is_estimate_of, mean_of, small_game }

// Here a mean of about one win is mostly none and sometimes ten. As many participants as a chance
// needs would be out by more than the tolerance.
test "expected wins keep their tolerance when a long debt of rarer wins may just have ended" {
  (owed, draws) = (each(100..116), 200)
  tiers = Tiers.new([Chance.new(0.49, :flat), Chance.new(0.5, :flat)])
  counter = Counter { tiers: [Tally { owed }, Tally { owed: draws }] }

  // The lower tier is paid on every draw that the rarer one leaves.
  var truth = 0.0
  for earned, share in binomial(draws, 0.49) { truth += share * F64(max(draws - owed - earned, 0)) }
  expect is_estimate_of(tiers.forecast(counter, 1, 0.05).expected_wins(draws), truth, 0.05)
}

// Two flat tiers, where the lower is owed enough to be paid on every draw that the rarer leaves.
// `at_least` is its exact chance of at least 1 win, at least 2, and so on.
data DebtsEnd { game: Game, at_least: List<F64> }

// The largest debt of rarer wins that still leaves this many expected wins.
fn debts_end(rate: F64, draws: Size, mean: F64) -> DebtsEnd {
  var at_least = List<F64>(), share = 0.0, total = 0.0
  for of_earned in binomial(draws, rate) {
    share += of_earned
    total += share
    at_least.push(share)
    if total >= mean { break }
  }

  DebtsEnd {
    game: Game {
      tiers: Tiers.new([Chance.new(rate, :flat), Chance.new(0.5, :flat)]),
      counter: Counter { tiers: [Tally { owed: draws - at_least.size }, Tally { owed: draws }] },
    },
    at_least: at_least.reversed(),
  }
}

// A fault here may only show once in a thousand estimates, which would take an hour to play. So
// each participant's wins are picked straight from their exact chances.
test "expected wins keep any tolerance, wherever a debt of any size ends" {
  set_time_limit(120s)

  var rng = random.new(each(0..100))
  draws = standing.most_draws / rng.between(1, 4)
  tolerance = 0.02 * F64(50.0).pow(rng.float())
  end = debts_end(0.2 + 0.29 * rng.float(), draws, tolerance * (1.0 + rng.float().powi(3)))
  truth = end.at_least.sum()
  outlook = Outlook(end.game.standing(), draws)
  for _ in 0..200 {
    estimate = mean_wins(outlook, tolerance, _ => {
      roll = rng.float()
      if roll < end.at_least[0] { end.at_least.partition_point(share => roll < share) } else { 0 }
    })

    expect estimate.is_near(truth, tolerance * max(truth, 1.0))
  }
}

test "an outlook bounds the mean and the variance, however far off a debt's end is" {
  draws = each(200, 10_000)
  end = debts_end(each(0.01, 0.2, 0.49), draws, each(1e-9, 1e-4, 0.01, 0.3, 1.0, 20.0))
  mean = end.at_least.sum()
  mean_square = List.filled_by(end.at_least.size, at => F64(2 * at + 1) * end.at_least[at]).sum()

  outlook = Outlook(end.game.standing(), draws)
  expect mean <= outlook.highest_mean and mean_square - mean * mean <= mean * outlook.windfall
}

test "it bounds those of the real draws too, with any shapes and limits" (seed: u64) {
  game = small_game(seed)
  for draws, crowd in crowds(game, 6, paid => paid == game.counter.tiers.size - 1) {
    mean = mean_of(crowd)
    variance = crowd.map((state, share) => (F64(state.1) - mean).powi(2) * share).sum()
    outlook = Outlook(game.standing(), draws)
    expect mean <= outlook.highest_mean and variance <= mean * outlook.windfall
  }
}
