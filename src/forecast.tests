import random { Rng }
import ./chance { Roll, UnworkableRate }
import ./shape { Shape }
import ./tiers { Counter, Tiers, WrongCounter }

const unluckiest_roll = 1.0 - F64.epsilon() / 2.0

fn legendary() -> Chance { Chance.new(0.016, :ramp(after: 72, step: 0.06), limit: 89) }

fn loot() -> Tiers {
  Tiers.new([legendary(), Chance.new(0.13, :linear, limit: 9)])
}

fn on_misses(misses: [Size]) -> Counter { Counter { tiers: misses.map(n => Tally { misses: n }) } }

fn owed_two_epics() -> Counter { Counter { tiers: [Tally { misses: 89 }, Tally { owed: 2 }] } }

// One to three small tiers, and a counter that may be owed wins or be past its limits.
data Game { tiers: Tiers, counter: Counter }

fn small_game(seed: u64) -> Game {
  var rng = random.new(seed)
  chances = List.filled_by(rng.between(1, 3), _ => small_chance(edit rng))
  tallies = List.filled_by(chances.size, _ => {
    Tally { misses: rng.below(8), owed: if rng.chance(0.25) { rng.below(4) } else { 0 } }
  })

  Game {
    tiers: Tiers.new(chances.sorted_by(chance => chance.target)),
    counter: Counter { tiers: tallies },
  }
}

// A rate that's too low is raised to the nearest, which gives chances that start at 0.
fn small_chance(edit rng: Rng) -> Chance {
  shapes: List<Shape> = [
    :flat,
    :linear,
    :ramp(after: 3, step: 0.4),
    :geometric(1.7),
    :multiples([1.0, 3.0]),
  ]
  climb = shapes[rng.below(shapes.size)]
  limit: Size? = if rng.chance(0.6) { some(rng.between(3, 9)) } else { none }
  Chance.new(0.05 + 0.28 * rng.float(), climb, limit) catch UnworkableRate(refusal) {
    Chance.new(refusal.nearest, climb, limit)
  }
}

test "a limit and a climb that reaches 1 each give a countdown" {
  expect Chance.new(0.2, :flat).forecast(0).countdown() is none
  expect Chance.new(0.25, :flat, limit: 3).forecast(2).countdown() == 2
  expect Chance.new(0.2, :linear).forecast(0).countdown() == 18

  chance = legendary()
  expect [0, 70, 200].map(misses => chance.forecast(misses).countdown()) == [90, 20, 1]
}

test "a countdown is the soonest of this tier's and every rarer one's" {
  tiers = loot()
  for (counter, countdowns) in [
    (on_misses([0, 0]), [90, 10]),
    (on_misses([80, 9]), [10, 1]),
    (on_misses([87, 0]), [3, 3]),
    (owed_two_epics(), [1, 1]),
    (Counter { tiers: [Tally {}, Tally { owed: 1 }] }, [90, 1]),
    (Counter { tiers: [Tally { owed: 1 }, Tally {}] }, [1, 1]),
  ] {
    for tier in 0..2 {
      expect tiers.forecast(counter, tier).countdown() == countdowns[tier]
    }
  }
}

test "a countdown is exact, however far off" {
  limit = each(10_000, 3_000_000_000, Size.largest() - 1, Size.largest())
  expect Chance.new(0.2, :flat, limit).forecast(7).countdown() == limit - 6
  expect Chance.new(0.2, :ramp(after: limit - 1, step: 1.0)).forecast(7).countdown() == limit - 6
}

test "so is that of a climb that takes trillions of draws to reach 1" {
  chance = Chance.new(0.01, each(:ramp(after: 5, step: 1e-15), :geometric(1.0 + 1e-12)))
  draws = chance.forecast(7).countdown() else panic("it climbs")
  expect draws > 1_000_000_000_000
  expect chance.after(7 + draws - 1) == 1.0 and chance.after(7 + draws - 2) < 1.0
}

test "the end of a counter's range only counts once a forecast can see it" {
  chance = Chance.new(0.2, :flat)
  expect chance.forecast(Size.largest()).countdown() == 1
  expect chance.forecast(Size.largest() - 9999).countdown() == 10_000
  expect chance.forecast(Size.largest() - 10_000).countdown() is none
}

test "the unluckiest participant is paid just as the countdown runs out" (seed: u64) {
  game = small_game(seed)
  rolls = List<Roll>.filled(game.counter.tiers.size, unluckiest_roll)
  for tier in 0..rolls.size {
    var counter = copy game.counter
    paid = List.filled_by(1000, _ => game.tiers.draw_with(edit counter, rolls))
    first = paid.find_where(won => won is some(rarity) and rarity <= tier)
    expect game.tiers.forecast(game.counter, tier).countdown() == first.map(draw => draw + 1)
  }
}

test "a tier that doesn't exist is refused" {
  tier = each(2, -1, Int.max_value())
  expect loot().forecast(on_misses([0, 0]), tier) fails BadForecast.no_such_tier(named)
    and named == tier
}

test "a counter for another number of tiers is refused as a draw refuses it" {
  size = each(0, 1, 3)
  expect loot().forecast(on_misses(List<Size>.filled(size, 0)), each(0, 2)) fails WrongCounter {
    expected_tiers: 2,
    found_tiers,
  } and found_tiers == size
}

test "a refusal says what's wrong" {
  expect "{BadForecast.no_such_tier(2)}" == "there's no tier 2"
}
