import random
import ../shape { Shape }
import ../tiers { Tiers }
import ../../test/support/samples { legendary, loot, on_misses, six_places }
import ./games { all_have, crowds, is_calculated, mean_of, owed_two_epics, share_with, small_game }

test "or better is exactly 1 from the countdown on" {
  newcomer = loot().forecast(on_misses([0, 0]), 1)
  expect newcomer.or_better(5).is_near(0.255946, six_places)
  expect newcomer.or_better(9) < 1.0 and newcomer.or_better(each(10, 11, 10_000)) == 1.0
  expect loot().forecast(on_misses([80, 9]), 1).or_better(1) == 1.0
}

test "or better is below 1 while a miss is possible, however unlikely" {
  expect Chance.new(0.2, :flat).forecast(0).or_better(10_000) == almost_certain
  expect Chance.new(0.9, :flat, limit: 999).forecast(0).or_better(999) == almost_certain
}

test "no draws win nothing, even if a win is owed" {
  expect loot().forecast(owed_two_epics(), 1).or_better(0) == 0.0
}

test "or better is what the real draws give" (seed: u64) {
  game = small_game(seed)
  for tier in 0..game.counter.tiers.size {
    forecast = game.tiers.forecast(game.counter, tier)
    for draws, crowd in crowds(game, 6, paid => paid <= tier) {
      expect forecast.or_better(draws).is_near(share_with(crowd, 1), 1e-12)
      expect (forecast.or_better(draws) == 1.0) == all_have(crowd, 1)
    }
  }
}

test "a flat chance is forecast like plain dice" {
  dice = Chance.new(0.2, :flat).forecast(0)
  expect is_calculated(dice.chance(10), 0.892626)
  expect is_calculated(dice.chance(10, wins: 2), 0.624190)
  expect is_calculated(dice.expected_wins(10), 2.0, 2e-9)
  expect dice.chance(0).value == 0.0 and dice.expected_wins(0).value == 0.0
  expect dice.chance(10_000).value < 1.0 and dice.chance(1000, wins: 2).value < 1.0
}

test "one draw of plain dice is forecast at exactly their rate" {
  rate = each(0.1, 0.2, 0.75)
  dice = Chance.new(rate, :flat)
  expect dice.forecast(0).chance(1).value == rate
  expect dice.forecast(0).budget(1, rate).value == 1 and dice.waits().quantile(rate) == 1
}

test "wherever the rate of any plain dice is shown, it's exact" (seed: u64, saved: Size) {
  var rng = random.new(seed)
  rate = if rng.chance(0.5) {
    F64(rng.between(1, 99)) / 100.0
  } else {
    F64(2e-9).pow(1.0 - rng.float())
  }

  shapes: List<Shape> = [
    :flat,
    :ramp(after: rng.below(100), step: 0.0),
    :ramp(after: Size.largest(), step: 0.5),
    :geometric(1.0),
    :multiples(List.filled(rng.below(5), 1.0)),
  ]

  dice = Chance.new(rate, shapes[rng.below(shapes.size)])
  tiers = Tiers.new([dice])
  expect dice.start == rate and dice.rate() == rate and tiers.report()[0].rate == rate

  above = rate.nextafter(1.0)
  waits = dice.waits()
  expect waits.chance_within(1) == rate and waits.quantile(rate) == 1 and waits.quantile(above) == 2

  // The end of a counter's range forces a win.
  misses = saved % Size.largest()
  expect dice.after(misses) == rate
  for forecast in [dice.forecast(misses), tiers.forecast(on_misses([misses]), 0)] {
    expect forecast.chance(1).value == rate and forecast.expected_wins(1).value == rate
    expect forecast.or_better(1) == rate
    expect forecast.budget(1, rate).value == 1 and forecast.budget(1, above).value == 2
  }
}

test "a first chance that's too small to take from 1 isn't lost on the next draw" {
  chance = Chance.new(0.01, :geometric(1.6))
  expect 0.0 < chance.start < 1e-17
  expect chance.start == chance.forecast(0).or_better(1) <= chance.forecast(0).or_better(2)
  expect chance.start == chance.waits().chance_within(1) <= chance.waits().chance_within(2)
}

test "a share that's just above the rate takes two draws" {
  dice = Chance.new(0.2, :flat)
  expect dice.forecast(0).budget(1, 0.21).value == 2 and dice.waits().quantile(0.21) == 2
}

test "a chance that only wins by its limit is forecast with certainty" {
  clockwork = Chance.new(0.25, :flat, limit: 3).forecast(2)
  expect clockwork.chance(1).value == 0.0 and clockwork.expected_wins(9).value == 2.0
  expect clockwork.chance(9, wins: 3).value == 0.0 and clockwork.chance(10, wins: 3).value == 1.0
}

test "the rarest tier's figures are calculated, and are the same as alone" {
  is_alone = each(true, false)
  [newcomer, veteran] = [0, 70].map(misses => {
    if is_alone { legendary().forecast(misses) } else { loot().forecast(on_misses([misses, 0]), 0) }
  }) else panic("there are two")

  expect is_calculated(newcomer.expected_wins(10), 0.059089)
  expect is_calculated(newcomer.chance(50), 0.256452)
  expect is_calculated(veteran.chance(10), 0.875586)
  expect is_calculated(veteran.expected_wins(10), 0.891018)
  expect is_calculated(loot().forecast(on_misses([80, 9]), 0).chance(1), 0.485909)
}

test "the rarest tier's figures are what the real draws give" (seed: u64) {
  game = small_game(seed)
  forecast = game.tiers.forecast(game.counter, 0)
  for draws, crowd in crowds(
    game,
    if game.counter.tiers.size == 1 { 25 } else { 6 },
    paid => paid == 0,
  ) {
    expect is_calculated(forecast.expected_wins(draws), mean_of(crowd), 1e-12)
    expect forecast.chance(draws).value == forecast.or_better(draws)
    for wins in 0..=draws + 1 {
      chance = forecast.chance(draws, wins)
      expect is_calculated(chance, share_with(crowd, wins), 1e-12)
      expect (chance.value == 1.0) == all_have(crowd, wins)
      if share_with(crowd, wins) == 0.0 { expect chance.value == 0.0 }
    }
  }
}
