import ./counter { Counter }
import ./forecast/games { is_calculated, is_estimate_of, owed_two_epics, small_game }
import ./tiers { Tiers, WrongCounter }
import ../test/support/samples { legendary, loot, on_misses }

test "the largest debts and droughts can be forecast" {
  tiers = Tiers.new(List.filled(200, Chance.new(0.001, :flat)))
  largest = Tally { misses: Size.largest(), owed: Size.largest() - 1 }
  counter = Counter { tiers: List.filled(200, largest) }
  expect tiers.forecast(counter, 0).expected_wins(5).value == 5.0
  expect tiers.forecast(counter, 199, 0.1).expected_wins(5).value == 0.0
}

test "a forecast describes the counter as it was when the forecast was made" {
  tiers = loot()
  var counter = on_misses([70, 0])
  earlier = tiers.forecast(counter, 0)
  for _ in 0..5 { expect tiers.draw_with(edit counter, [0.999, 0.999]) is none }
  expect counter == on_misses([75, 5])

  later = tiers.forecast(counter, 0)
  expect earlier.countdown() == 20 and is_calculated(earlier.chance(10), 0.875586)
  expect later.countdown() == 15 and is_calculated(later.chance(10), 0.998693)
}

test "the tolerance makes no difference to the rarest tier" {
  close = loot().forecast(on_misses([70, 0]), 0, 0.0001)
  rough = loot().forecast(on_misses([70, 0]), 0, 0.5)
  expect is_calculated(close.expected_wins(10), 0.891018)
  expect close.budget(3, 0.9) == Figure<Int?> { value: 166, is_estimate: false }
  expect rough.expected_wins(10) == close.expected_wins(10)
  expect rough.budget(3, 0.9) == close.budget(3, 0.9)
}

test "no wins are certain, and more wins than draws are impossible" {
  forecast = loot().forecast(owed_two_epics(), each(0, 1))
  draws = each(0, 3, 10_000)
  for wins in [0, -1, Int.min_value()] { expect forecast.chance(draws, wins).value == 1.0 }
  for wins in [draws + 1, Int.max_value()] { expect forecast.chance(draws, wins).value == 0.0 }
}

// Rough estimates are the likeliest to disagree.
test "the answers agree with each other, estimated or not" (seed: u64) {
  game = small_game(seed)
  tier = Int(seed % 3) % game.counter.tiers.size
  forecast = game.tiers.forecast(game.counter, tier, 0.04)
  chances = List.filled_by(6, draws => {
    List.filled_by(6, wins => forecast.chance(draws, wins).value)
  })

  for draws, by_wins in chances {
    expect by_wins.reversed().is_sorted() and by_wins[1] <= forecast.or_better(draws)

    // Estimated expected wins may take more participants than the chances do.
    (mean, sum) = (forecast.expected_wins(draws), by_wins[1..].sum())
    expect if tier == 0 { mean.value == sum } else { is_estimate_of(mean, sum, 0.04) }
  }

  for wins in 0..6 { expect chances.map(by_wins => by_wins[wins]).is_sorted() }
  expect game.tiers.forecast(game.counter, tier, 0.04).chance(5, wins: 2).value == chances[5][2]
}

test "the budgets of single chances are calculated" {
  dice = Chance.new(0.2, :flat).forecast(0)
  expect dice.budget(1, 0.9) == Figure<Int?> { value: 11, is_estimate: false }
  expect Chance.new(0.25, :flat, limit: 3).forecast(2).budget(3, 0.5).value == 10
  for (misses, budget) in [(0, 234), (70, 166)] {
    expect legendary().forecast(misses).budget(3, 0.9).value == budget
    expect loot().forecast(on_misses([misses, 0]), 0).budget(3, 0.9).value == budget
  }
}

test "a lower tier's budget is an estimate" {
  expect loot().forecast(on_misses([0, 0]), 1).budget(3, 0.9)
    == Figure<Int?> { value: 29, is_estimate: true }
}

test "there's no budget if 10,000 draws aren't enough" {
  set_time_limit(120s)

  expect Chance.new(0.2, :flat).forecast(0).budget(each(3000, 10_001, Int.max_value()), 0.5).value
    is none

  clockwork = Chance.new(1.0 / 10_001.0, :flat, limit: 10_000)
  expect clockwork.forecast(0).budget(1, 0.5).value is none
  expect clockwork.forecast(1).budget(1, 0.5).value == 10_000
}

test "no wins need no draws" {
  expect loot().forecast(on_misses([0, 0]), each(0, 1)).budget(0, 0.99).value == 0
}

test "a share that's next to 1 has a budget" {
  // Fewer than 2 heads in 59 tosses have a chance of 60 / 2^59, which is just below 2^-53.
  budget = Chance.new(0.5, :flat).forecast(0).budget(2, calculated.almost_certain).value
  expect budget is some(draws) and 58 <= draws <= 60
}

// The shares are the chances themselves, so one bit of difference between the two would show.
test "a budget is the first number of draws whose chance reaches the share" (seed: u64) {
  game = small_game(seed)
  forecast = game.tiers.forecast(game.counter, Int(seed % 3) % game.counter.tiers.size, 0.05)
  draws = 1 + Int(seed % 151)
  wins = 1 + draws / 7
  chance = forecast.chance(draws, wins).value
  for share in [chance, chance.nextafter(1.0)] {
    if not (0.0 < share < 1.0) { continue }
    budget = forecast.budget(wins, share).value else panic("it's far below 10,000")
    expect forecast.chance(budget - 1, wins).value < share <= forecast.chance(budget, wins).value
    expect (budget <= draws) == (share == chance)
  }
}

test "a share that isn't above 0 and below 1 is refused" {
  forecast = loot().forecast(on_misses([0, 0]), each(0, 1))
  expect forecast.budget(
    each(0, 1),
    each(1.0, 0.0, -0.5, 2.0, F64.nan()),
  ) fails :share_out_of_range(_)
}

test "a tolerance that isn't at least 0.0001 is refused, for any tier" {
  tier = each(0, 1)
  tolerance = each(0.0, -0.01, F64.nan(), 0.000001, 0.00009, F64(0.0001).nextafter(0.0))
  (tiers, counter) = (loot(), on_misses([0, 0]))
  expect tiers.forecast(counter, tier, tolerance) fails BadForecast.tolerance_out_of_range(named)
    and named.bits() == tolerance.bits()
}

test "any tolerance from 0.0001 up is accepted" {
  expect loot().forecast(on_misses([0, 0]), 1, 0.0001).countdown() == 10

  careless = loot().forecast(on_misses([0, 0]), 1, each(1.0, F64.max_value(), F64.infinity()))
  expect is_estimate_of(careless.chance(10), 0.997390, 0.05)
  expect is_estimate_of(careless.expected_wins(100), 12.623448, 0.05)
}

test "a number of draws that's out of range is refused" {
  forecast = loot().forecast(on_misses([0, 0]), each(0, 1))
  draws = each(10_001, -1, Int.max_value())
  expect forecast.or_better(draws) fails :draws_out_of_range(named) and named == draws
  expect forecast.chance(draws, each(0, 1)) fails :draws_out_of_range(_)
  expect forecast.expected_wins(draws) fails :draws_out_of_range(_)
}

test "a tier that doesn't exist is refused" {
  tier = each(2, -1, Int.max_value())
  expect loot().forecast(on_misses([0, 0]), tier) fails BadForecast.no_such_tier(named)
    and named == tier
}

test "a counter for another number of tiers is refused as a draw refuses it" {
  size = each(0, 1, 3)
  expect loot().forecast(on_misses(List<Size>.filled(size, 0)), each(0, 2)) fails WrongCounter {
    expected_tiers: 2,
    found_tiers,
  } and found_tiers == size
}

test "a refusal says what's wrong" {
  expect "{BadForecast.no_such_tier(2)}" == "there's no tier 2"
  expect "{BadForecast.draws_out_of_range(-1)}" == "a forecast covers 0 to 10000 draws, and not -1"
  expect "{BadForecast.share_out_of_range(1.0)}" == "a share must be above 0 and below 1, and not 1"
  expect "{BadForecast.tolerance_out_of_range(0.0)}"
    == "a tolerance must be at least 0.0001, and not 0"
}
