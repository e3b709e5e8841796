import ../chance { Chance }
import ../counter { Counter, Tally }
import ../tiers { Tiers }
import ../../test/support/samples { flat_tiers, loot, on_misses, six_places }
import ./games { crowds, is_estimate_of, mean_of, owed_two_epics, share_with, small_game }

test "a newcomer's epics are estimated" {
  epic = loot().forecast(on_misses([0, 0]), 1)
  expect is_estimate_of(epic.chance(10), 0.997390) and epic.chance(10).value < 1.0
  expect is_estimate_of(epic.expected_wins(100), 12.623448)
  expect is_estimate_of(epic.chance(100, wins: 13), 0.504594)
}

test "a win that's displaced past the last draw doesn't count" {
  epic = loot().forecast(on_misses([80, 9]), 1)
  expect is_estimate_of(epic.chance(1), 0.514091) and is_estimate_of(epic.chance(2), 0.997129)
}

test "owed wins count one to a draw, rarest first, and the counter is left as it was" {
  var counter = owed_two_epics()
  epic = loot().forecast(counter, 1)
  expect epic.chance(1).value == 0.0 and epic.chance(2, wins: 2).value == 0.0
  expect is_estimate_of(epic.chance(2), 0.994091)
  expect is_estimate_of(epic.chance(3, wins: 2), 0.988217)
  expect counter == owed_two_epics()
}

test "a caller can ask for a closer estimate" {
  epic = loot().forecast(on_misses([80, 9]), 1, tolerance: 0.002)
  expect is_estimate_of(epic.chance(1), 0.514091, 0.002)
  expect epic.chance(1) != loot().forecast(on_misses([80, 9]), 1).chance(1)
}

test "a lower tier's estimates are what the real draws give" (seed: u64) {
  game = small_game(seed)
  draws = 1 + Int(seed % 6)
  for tier in 1..game.counter.tiers.size {
    forecast = game.tiers.forecast(game.counter, tier)
    crowd = crowds(game, draws, paid => paid == tier)[draws]
    expect is_estimate_of(forecast.expected_wins(draws), mean_of(crowd))
    for wins in 1..=2 {
      chance = forecast.chance(draws, wins)
      expect is_estimate_of(chance, share_with(crowd, wins)) and chance.value < 1.0
      if share_with(crowd, wins) == 0.0 { expect chance.value == 0.0 }
    }
  }
}

test "a commoner tier makes no difference to a forecast" {
  of_two = flat_tiers([0.1, 0.2]).forecast(on_misses([0, 0]), 1)
  (wins, twice) = (of_two.expected_wins(10), of_two.chance(10, wins: 2))
  expect is_estimate_of(wins, 1.971431) and wins.value.is_near(1.977017, six_places)
  expect is_estimate_of(twice, 0.616521) and twice.value.is_near(0.616724, six_places)

  counter = Counter { tiers: [Tally {}, Tally {}, Tally { misses: 9, owed: 500 }] }
  of_three = flat_tiers([0.1, 0.2, 0.3]).forecast(counter, 1)
  expect of_three.expected_wins(10) == wins and of_three.chance(10, wins: 2) == twice
}

test "an estimate is never above or better, even with next to nothing rarer" {
  tiers = Tiers.new([Chance.new(1e-9, :flat), Chance.new(0.1, :flat)])
  forecast = tiers.forecast(tiers.new_counter(), 1, 0.1)
  for draws in 1..40 {
    expect forecast.chance(draws).value <= forecast.or_better(draws)
  }
}
