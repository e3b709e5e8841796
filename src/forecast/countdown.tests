import ../chance { Roll }
import ../counter { Counter }
import ../tiers { Tiers }
import ../../test/support/samples { legendary, loot, on_misses, worst_roll }
import ./games { owed_two_epics, small_game }

test "a limit and a climb that reaches 1 each give a countdown" {
  expect Chance.new(0.2, :flat).forecast(0).countdown() is none
  expect Chance.new(0.25, :flat, limit: 3).forecast(2).countdown() == 2
  expect Chance.new(0.2, :linear).forecast(0).countdown() == 18

  chance = legendary()
  expect [0, 70, 200].map(misses => chance.forecast(misses).countdown()) == [90, 20, 1]
}

test "a countdown is the soonest of this tier's and every rarer one's" {
  tiers = loot()
  for (counter, countdowns) in [
    (on_misses([0, 0]), [90, 10]),
    (on_misses([80, 9]), [10, 1]),
    (on_misses([87, 0]), [3, 3]),
    (owed_two_epics(), [1, 1]),
    (Counter { tiers: [Tally {}, Tally { owed: 1 }] }, [90, 1]),
    (Counter { tiers: [Tally { owed: 1 }, Tally {}] }, [1, 1]),
  ] {
    for tier in 0..2 {
      expect tiers.forecast(counter, tier).countdown() == countdowns[tier]
    }
  }
}

test "a countdown is exact, however far off" {
  limit = each(10_000, 3_000_000_000, Size.largest() - 1, Size.largest())
  expect Chance.new(0.2, :flat, limit).forecast(7).countdown() == limit - 6
  expect Chance.new(0.2, :ramp(after: limit - 1, step: 1.0)).forecast(7).countdown() == limit - 6
}

test "so is that of a climb that takes trillions of draws to reach 1" {
  chance = Chance.new(0.01, each(:ramp(after: 5, step: 1e-15), :geometric(1.0 + 1e-12)))
  draws = chance.forecast(7).countdown() else panic("it climbs")
  expect draws > 1_000_000_000_000
  expect chance.after(7 + draws - 1) == 1.0 and chance.after(7 + draws - 2) < 1.0
}

test "the end of a counter's range only counts once a forecast can see it" {
  chance = Chance.new(0.2, :flat)
  expect chance.forecast(Size.largest()).countdown() == 1
  expect chance.forecast(Size.largest() - 9999).countdown() == 10_000
  expect chance.forecast(Size.largest() - 10_000).countdown() is none
}

test "a distant limit isn't promised if a rarer counter would run out sooner" {
  tiers = Tiers.new([Chance.new(0.1, :flat), Chance.new(0.2, :flat, limit: 50_000)])
  expect tiers.forecast(on_misses([Size.largest() - 20_000, 0]), 1).countdown() == 20_001
}

test "the worst rolls are paid just as the countdown runs out" (seed: u64) {
  game = small_game(seed)
  rolls = List<Roll>.filled(game.counter.tiers.size, worst_roll)
  for tier in 0..rolls.size {
    var counter = copy game.counter
    paid = List.filled_by(1000, _ => game.tiers.draw_with(edit counter, rolls))
    first = paid.find_where(won => won is some(rarity) and rarity <= tier)
    expect game.tiers.forecast(game.counter, tier).countdown() == first.map(draw => draw + 1)
  }
}
