import random
import ./counter { Counter }
import ./forecast/games {
  Game, binomial, crowds, is_calculated, is_estimate_of, mean_of, owed_two_epics, share_with,
  small_game,
}
import ./outlook { Outlook }
import ./tiers { Tiers, WrongCounter }
import /test/support/samples { flat_tiers, legendary, loot, on_misses, six_places }

test "a newcomer's epics are estimated" {
  epic = loot().forecast(on_misses([0, 0]), 1)
  expect is_estimate_of(epic.chance(10), 0.997390) and epic.chance(10).value < 1.0
  expect is_estimate_of(epic.expected_wins(100), 12.623448)
  expect is_estimate_of(epic.chance(100, wins: 13), 0.504594)
}

test "a win that's displaced past the last draw doesn't count" {
  epic = loot().forecast(on_misses([80, 9]), 1)
  expect is_estimate_of(epic.chance(1), 0.514091) and is_estimate_of(epic.chance(2), 0.997129)
}

test "owed wins count one to a draw, rarest first, and the counter is left as it was" {
  var counter = owed_two_epics()
  epic = loot().forecast(counter, 1)
  expect epic.chance(1).value == 0.0 and epic.chance(2, wins: 2).value == 0.0
  expect is_estimate_of(epic.chance(2), 0.994091)
  expect is_estimate_of(epic.chance(3, wins: 2), 0.988217)
  expect counter == owed_two_epics()
}

test "a caller can ask for a closer estimate" {
  epic = loot().forecast(on_misses([80, 9]), 1, tolerance: 0.002)
  expect is_estimate_of(epic.chance(1), 0.514091, 0.002)
  expect epic.chance(1) != loot().forecast(on_misses([80, 9]), 1).chance(1)
}

test "a lower tier's estimates are what the real draws give" (seed: u64) {
  game = small_game(seed)
  draws = 1 + Int(seed % 6)
  for tier in 1..game.counter.tiers.size {
    forecast = game.tiers.forecast(game.counter, tier)
    crowd = crowds(game, draws, paid => paid == tier)[draws]
    expect is_estimate_of(forecast.expected_wins(draws), mean_of(crowd))
    for wins in 1..=2 {
      chance = forecast.chance(draws, wins)
      expect is_estimate_of(chance, share_with(crowd, wins)) and chance.value < 1.0
      if share_with(crowd, wins) == 0.0 { expect chance.value == 0.0 }
    }
  }
}

// Here a mean of about one win is mostly none and sometimes ten. As many participants as a chance
// needs would be out by more than the tolerance.
test "expected wins keep their tolerance when a long debt of rarer wins may just have ended" {
  (owed, draws) = (each(100..116), 200)
  tiers = Tiers.new([Chance.new(0.49, :flat), Chance.new(0.5, :flat)])
  counter = Counter { tiers: [Tally { owed }, Tally { owed: draws }] }

  // The lower tier is paid on every draw that the rarer one leaves.
  var truth = 0.0
  for earned, share in binomial(draws, 0.49) { truth += share * F64(max(draws - owed - earned, 0)) }
  expect is_estimate_of(tiers.forecast(counter, 1, 0.05).expected_wins(draws), truth, 0.05)
}

// Two flat tiers, where the lower is owed enough to be paid on every draw that the rarer leaves.
// `at_least` is its exact chance of at least 1 win, at least 2, and so on.
data DebtsEnd { game: Game, at_least: List<F64> }

// The largest debt of rarer wins that still leaves this many expected wins.
fn debts_end(rate: F64, draws: Size, mean: F64) -> DebtsEnd {
  var at_least = List<F64>(), share = 0.0, total = 0.0
  for of_earned in binomial(draws, rate) {
    share += of_earned
    total += share
    at_least.push(share)
    if total >= mean { break }
  }

  DebtsEnd {
    game: Game {
      tiers: Tiers.new([Chance.new(rate, :flat), Chance.new(0.5, :flat)]),
      counter: Counter { tiers: [Tally { owed: draws - at_least.size }, Tally { owed: draws }] },
    },
    at_least: at_least.reversed(),
  }
}

// A fault here may only show once in a thousand estimates, which would take an hour to play. So
// each participant's wins are picked straight from their exact chances.
test "expected wins keep any tolerance, wherever a debt of any size ends" {
  set_time_limit(120s)

  var rng = random.new(each(0..100))
  draws = most_draws / rng.between(1, 4)
  tolerance = 0.02 * F64(50.0).pow(rng.float())
  end = debts_end(0.2 + 0.29 * rng.float(), draws, tolerance * (1.0 + rng.float().powi(3)))
  truth = end.at_least.sum()
  outlook = Outlook(end.game.tiers.chances, end.game.counter.tiers, draws)
  for _ in 0..200 {
    estimate = payments.mean_wins(outlook, tolerance, _ => {
      roll = rng.float()
      if roll < end.at_least[0] { end.at_least.partition_point(share => roll < share) } else { 0 }
    })

    expect estimate.is_near(truth, tolerance * max(truth, 1.0))
  }
}

test "an outlook bounds the mean and the variance, however far off a debt's end is" {
  draws = each(200, 10_000)
  end = debts_end(each(0.01, 0.2, 0.49), draws, each(1e-9, 1e-4, 0.01, 0.3, 1.0, 20.0))
  mean = end.at_least.sum()
  mean_square = List.filled_by(end.at_least.size, at => F64(2 * at + 1) * end.at_least[at]).sum()

  outlook = Outlook(end.game.tiers.chances, end.game.counter.tiers, draws)
  expect mean <= outlook.highest_mean and mean_square - mean * mean <= mean * outlook.windfall
}

test "it bounds those of the real draws too, with any shapes and limits" (seed: u64) {
  game = small_game(seed)
  for draws, crowd in crowds(game, 6, paid => paid == game.counter.tiers.size - 1) {
    mean = mean_of(crowd)
    variance = crowd.map((state, share) => (F64(state.1) - mean).powi(2) * share).sum()
    outlook = Outlook(game.tiers.chances, game.counter.tiers, draws)
    expect mean <= outlook.highest_mean and variance <= mean * outlook.windfall
  }
}

test "the largest debts and droughts can be forecast" {
  tiers = Tiers.new(List.filled(200, Chance.new(0.001, :flat)))
  largest = Tally { misses: Size.largest(), owed: Size.largest() - 1 }
  counter = Counter { tiers: List.filled(200, largest) }
  expect tiers.forecast(counter, 0).expected_wins(5).value == 5.0
  expect tiers.forecast(counter, 199, 0.1).expected_wins(5).value == 0.0
}

test "a forecast describes the counter as it was when the forecast was made" {
  tiers = loot()
  var counter = on_misses([70, 0])
  earlier = tiers.forecast(counter, 0)
  for _ in 0..5 { expect tiers.draw_with(edit counter, [0.999, 0.999]) is none }
  expect counter == on_misses([75, 5])

  later = tiers.forecast(counter, 0)
  expect earlier.countdown() == 20 and is_calculated(earlier.chance(10), 0.875586)
  expect later.countdown() == 15 and is_calculated(later.chance(10), 0.998693)
}

test "the tolerance makes no difference to the rarest tier" {
  close = loot().forecast(on_misses([70, 0]), 0, 0.0001)
  rough = loot().forecast(on_misses([70, 0]), 0, 0.5)
  expect is_calculated(close.expected_wins(10), 0.891018)
  expect close.budget(3, 0.9) == Figure<Int?> { value: 166, is_estimate: false }
  expect rough.expected_wins(10) == close.expected_wins(10)
  expect rough.budget(3, 0.9) == close.budget(3, 0.9)
}

test "a commoner tier makes no difference to a forecast" {
  of_two = flat_tiers([0.1, 0.2]).forecast(on_misses([0, 0]), 1)
  (wins, twice) = (of_two.expected_wins(10), of_two.chance(10, wins: 2))
  expect is_estimate_of(wins, 1.971431) and wins.value.is_near(1.977017, six_places)
  expect is_estimate_of(twice, 0.616521) and twice.value.is_near(0.616724, six_places)

  counter = Counter { tiers: [Tally {}, Tally {}, Tally { misses: 9, owed: 500 }] }
  of_three = flat_tiers([0.1, 0.2, 0.3]).forecast(counter, 1)
  expect of_three.expected_wins(10) == wins and of_three.chance(10, wins: 2) == twice
}

test "no wins are certain, and more wins than draws are impossible" {
  forecast = loot().forecast(owed_two_epics(), each(0, 1))
  draws = each(0, 3, 10_000)
  for wins in [0, -1, Int.min_value()] { expect forecast.chance(draws, wins).value == 1.0 }
  for wins in [draws + 1, Int.max_value()] { expect forecast.chance(draws, wins).value == 0.0 }
}

// Rough estimates are the likeliest to disagree.
test "the answers agree with each other, estimated or not" (seed: u64) {
  game = small_game(seed)
  tier = Int(seed % 3) % game.counter.tiers.size
  forecast = game.tiers.forecast(game.counter, tier, 0.04)
  chances = List.filled_by(6, draws => {
    List.filled_by(6, wins => forecast.chance(draws, wins).value)
  })

  for draws, by_wins in chances {
    expect by_wins.reversed().is_sorted() and by_wins[1] <= forecast.or_better(draws)

    // Estimated expected wins may take more participants than the chances do.
    (mean, sum) = (forecast.expected_wins(draws), by_wins[1..].sum())
    expect if tier == 0 { mean.value == sum } else { is_estimate_of(mean, sum, 0.04) }
  }

  for wins in 0..6 { expect chances.map(by_wins => by_wins[wins]).is_sorted() }
  expect game.tiers.forecast(game.counter, tier, 0.04).chance(5, wins: 2).value == chances[5][2]
}

test "an estimate is never above or better, even with next to nothing rarer" {
  tiers = Tiers.new([Chance.new(1e-9, :flat), Chance.new(0.1, :flat)])
  forecast = tiers.forecast(tiers.new_counter(), 1, 0.1)
  for draws in 1..40 {
    expect forecast.chance(draws).value <= forecast.or_better(draws)
  }
}

test "the budgets of single chances are calculated" {
  dice = Chance.new(0.2, :flat).forecast(0)
  expect dice.budget(1, 0.9) == Figure<Int?> { value: 11, is_estimate: false }
  expect Chance.new(0.25, :flat, limit: 3).forecast(2).budget(3, 0.5).value == 10
  for (misses, budget) in [(0, 234), (70, 166)] {
    expect legendary().forecast(misses).budget(3, 0.9).value == budget
    expect loot().forecast(on_misses([misses, 0]), 0).budget(3, 0.9).value == budget
  }
}

test "a lower tier's budget is an estimate" {
  expect loot().forecast(on_misses([0, 0]), 1).budget(3, 0.9)
    == Figure<Int?> { value: 29, is_estimate: true }
}

test "there's no budget if 10,000 draws aren't enough" {
  set_time_limit(120s)

  expect Chance.new(0.2, :flat).forecast(0).budget(each(3000, 10_001, Int.max_value()), 0.5).value
    is none

  clockwork = Chance.new(1.0 / 10_001.0, :flat, limit: 10_000)
  expect clockwork.forecast(0).budget(1, 0.5).value is none
  expect clockwork.forecast(1).budget(1, 0.5).value == 10_000
}

test "no wins need no draws" {
  expect loot().forecast(on_misses([0, 0]), each(0, 1)).budget(0, 0.99).value == 0
}

test "a share that's next to 1 has a budget" {
  // Fewer than 2 heads in 59 tosses have a chance of 60 / 2^59, which is just below 2^-53.
  budget = Chance.new(0.5, :flat).forecast(0).budget(2, almost_certain).value
  expect budget is some(draws) and 58 <= draws <= 60
}

// The shares are the chances themselves, so one bit of difference between the two would show.
test "a budget is the first number of draws whose chance reaches the share" (seed: u64) {
  game = small_game(seed)
  forecast = game.tiers.forecast(game.counter, Int(seed % 3) % game.counter.tiers.size, 0.05)
  draws = 1 + Int(seed % 151)
  wins = 1 + draws / 7
  chance = forecast.chance(draws, wins).value
  for share in [chance, chance.nextafter(1.0)] {
    if not (0.0 < share < 1.0) { continue }
    budget = forecast.budget(wins, share).value else panic("it's far below 10,000")
    expect forecast.chance(budget - 1, wins).value < share <= forecast.chance(budget, wins).value
    expect (budget <= draws) == (share == chance)
  }
}

test "a share that isn't above 0 and below 1 is refused" {
  forecast = loot().forecast(on_misses([0, 0]), each(0, 1))
  expect forecast.budget(
    each(0, 1),
    each(1.0, 0.0, -0.5, 2.0, F64.nan()),
  ) fails :share_out_of_range(_)
}

test "a tolerance that isn't above 0 is refused" {
  expect loot().forecast(
    on_misses([0, 0]),
    1,
    each(0.0, -0.01, F64.nan()),
  ) fails BadForecast.tolerance_out_of_range(_)
}

test "so is one that's too small to reach, for any tier" {
  (tier, tolerance) = (each(0, 1), each(0.000001, 0.00009, F64(0.0001).nextafter(0.0)))
  (tiers, counter) = (loot(), on_misses([0, 0]))
  expect tiers.forecast(counter, tier, tolerance) fails BadForecast.tolerance_out_of_range(named)
    and named == tolerance
}

test "any tolerance from 0.0001 up is accepted" {
  expect loot().forecast(on_misses([0, 0]), 1, 0.0001).countdown() == 10

  careless = loot().forecast(on_misses([0, 0]), 1, each(1.0, F64.max_value(), F64.infinity()))
  expect is_estimate_of(careless.chance(10), 0.997390, 0.05)
  expect is_estimate_of(careless.expected_wins(100), 12.623448, 0.05)
}

test "a number of draws that's out of range is refused" {
  forecast = loot().forecast(on_misses([0, 0]), each(0, 1))
  draws = each(10_001, -1, Int.max_value())
  expect forecast.or_better(draws) fails :draws_out_of_range(named) and named == draws
  expect forecast.chance(draws, each(0, 1)) fails :draws_out_of_range(_)
  expect forecast.expected_wins(draws) fails :draws_out_of_range(_)
}

test "a tier that doesn't exist is refused" {
  tier = each(2, -1, Int.max_value())
  expect loot().forecast(on_misses([0, 0]), tier) fails BadForecast.no_such_tier(named)
    and named == tier
}

test "a counter for another number of tiers is refused as a draw refuses it" {
  size = each(0, 1, 3)
  expect loot().forecast(on_misses(List<Size>.filled(size, 0)), each(0, 2)) fails WrongCounter {
    expected_tiers: 2,
    found_tiers,
  } and found_tiers == size
}

test "a refusal says what's wrong" {
  expect "{BadForecast.no_such_tier(2)}" == "there's no tier 2"
  expect "{BadForecast.draws_out_of_range(-1)}" == "a forecast covers 0 to 10000 draws, and not -1"
  expect "{BadForecast.share_out_of_range(1.0)}" == "a share must be above 0 and below 1, and not 1"
  expect "{BadForecast.tolerance_out_of_range(0.0)}"
    == "a tolerance must be at least 0.0001, and not 0"
}
