import random { Rng }
import ./chance { Roll, UnworkableRate }
import ./shape { Shape }
import ./tiers { Counter, Tiers, WrongCounter }

const unluckiest_roll = 1.0 - F64.epsilon() / 2.0

fn legendary() -> Chance { Chance.new(0.016, :ramp(after: 72, step: 0.06), limit: 89) }

fn loot() -> Tiers {
  Tiers.new([legendary(), Chance.new(0.13, :linear, limit: 9)])
}

fn on_misses(misses: [Size]) -> Counter { Counter { tiers: misses.map(n => Tally { misses: n }) } }

fn owed_two_epics() -> Counter { Counter { tiers: [Tally { misses: 89 }, Tally { owed: 2 }] } }

// One to three small tiers, and a counter that may be owed wins or be past its limits.
data Game { tiers: Tiers, counter: Counter }

fn small_game(seed: u64) -> Game {
  var rng = random.new(seed)
  chances = List.filled_by(rng.between(1, 3), _ => small_chance(edit rng))
  tallies = List.filled_by(chances.size, _ => {
    Tally { misses: rng.below(8), owed: if rng.chance(0.25) { rng.below(4) } else { 0 } }
  })

  Game {
    tiers: Tiers.new(chances.sorted_by(chance => chance.target)),
    counter: Counter { tiers: tallies },
  }
}

// A rate that's too low is raised to the nearest, which gives chances that start at 0.
fn small_chance(edit rng: Rng) -> Chance {
  shapes: List<Shape> = [
    :flat,
    :linear,
    :ramp(after: 3, step: 0.4),
    :geometric(1.7),
    :multiples([1.0, 3.0]),
  ]
  climb = shapes[rng.below(shapes.size)]
  limit: Size? = if rng.chance(0.6) { some(rng.between(3, 9)) } else { none }
  Chance.new(0.05 + 0.28 * rng.float(), climb, limit) catch UnworkableRate(refusal) {
    Chance.new(refusal.nearest, climb, limit)
  }
}

test "a limit and a climb that reaches 1 each give a countdown" {
  expect Chance.new(0.2, :flat).forecast(0).countdown() is none
  expect Chance.new(0.25, :flat, limit: 3).forecast(2).countdown() == 2
  expect Chance.new(0.2, :linear).forecast(0).countdown() == 18

  chance = legendary()
  expect [0, 70, 200].map(misses => chance.forecast(misses).countdown()) == [90, 20, 1]
}

test "a countdown is the soonest of this tier's and every rarer one's" {
  tiers = loot()
  for (counter, countdowns) in [
    (on_misses([0, 0]), [90, 10]),
    (on_misses([80, 9]), [10, 1]),
    (on_misses([87, 0]), [3, 3]),
    (owed_two_epics(), [1, 1]),
    (Counter { tiers: [Tally {}, Tally { owed: 1 }] }, [90, 1]),
    (Counter { tiers: [Tally { owed: 1 }, Tally {}] }, [1, 1]),
  ] {
    for tier in 0..2 {
      expect tiers.forecast(counter, tier).countdown() == countdowns[tier]
    }
  }
}

test "a countdown is exact, however far off" {
  limit = each(10_000, 3_000_000_000, Size.largest() - 1, Size.largest())
  expect Chance.new(0.2, :flat, limit).forecast(7).countdown() == limit - 6
  expect Chance.new(0.2, :ramp(after: limit - 1, step: 1.0)).forecast(7).countdown() == limit - 6
}

test "so is that of a climb that takes trillions of draws to reach 1" {
  chance = Chance.new(0.01, each(:ramp(after: 5, step: 1e-15), :geometric(1.0 + 1e-12)))
  draws = chance.forecast(7).countdown() else panic("it climbs")
  expect draws > 1_000_000_000_000
  expect chance.after(7 + draws - 1) == 1.0 and chance.after(7 + draws - 2) < 1.0
}

test "the end of a counter's range only counts once a forecast can see it" {
  chance = Chance.new(0.2, :flat)
  expect chance.forecast(Size.largest()).countdown() == 1
  expect chance.forecast(Size.largest() - 9999).countdown() == 10_000
  expect chance.forecast(Size.largest() - 10_000).countdown() is none
}

test "the unluckiest participant is paid just as the countdown runs out" (seed: u64) {
  game = small_game(seed)
  rolls = List<Roll>.filled(game.counter.tiers.size, unluckiest_roll)
  for tier in 0..rolls.size {
    var counter = copy game.counter
    paid = List.filled_by(1000, _ => game.tiers.draw_with(edit counter, rolls))
    first = paid.find_where(won => won is some(rarity) and rarity <= tier)
    expect game.tiers.forecast(game.counter, tier).countdown() == first.map(draw => draw + 1)
  }
}

// The ticket gives its figures to six places.
const six_places = 5e-7

test "or better is exactly 1 from the countdown on" {
  newcomer = loot().forecast(on_misses([0, 0]), 1)
  expect newcomer.or_better(5).is_near(0.255946, six_places)
  expect newcomer.or_better(9) < 1.0 and newcomer.or_better(each(10, 11, 10_000)) == 1.0
  expect loot().forecast(on_misses([80, 9]), 1).or_better(1) == 1.0
}

test "or better is below 1 while a miss is possible, however unlikely" {
  expect Chance.new(0.2, :flat).forecast(0).or_better(10_000) == almost_certain
  expect Chance.new(0.9, :flat, limit: 999).forecast(0).or_better(999) == almost_certain
}

test "no draws win nothing, even if a win is owed" {
  expect loot().forecast(owed_two_epics(), 1).or_better(0) == 0.0
}

// An exact model of a huge crowd who all began with the same counter, as the share of them that has
// each counter and has been paid each number of wins. It uses the real draws, with every
// combination of luck, and none of the forecast's code.
type Crowd = Map<(Counter, Int), F64>

// The crowd after each number of draws from 0 to `draws`. `is_counted` says which tiers are wins.
fn crowds(game: Game, draws: Size, is_counted: fn(Size) -> Bool) -> List<Crowd> {
  var by_draw: List<Crowd> = [Map.of_pairs([((game.counter, 0), 1.0)])]
  for done in 0..draws {
    var next = Crowd()
    for (before, wins), share_before in by_draw[done] {
      for lucky_bits in 0..1 << before.tiers.size {
        var share = share_before, rolls = List<Roll>()
        for tier, chance in game.tiers.chances {
          odds = chance.after(before.tiers[tier].misses)
          is_lucky = ((lucky_bits >> tier) & 1) == 1
          share *= if is_lucky { odds } else { 1.0 - odds }
          rolls.push(if is_lucky { 0.0 } else { unluckiest_roll })
        }

        if share == 0.0 { continue }

        var counter = copy before
        has_won = game.tiers.draw_with(edit counter, rolls) is some(paid) and is_counted(paid)
        next.get_or_insert((counter, wins + Int(has_won)), 0.0) += share
      }
    }

    by_draw.push(next)
  }

  by_draw
}

fn share_with(crowd: Crowd, fewest: Int) -> F64 {
  crowd.map((state, share) => if state.1 >= fewest { share } else { 0.0 }).sum()
}

fn all_have(crowd: Crowd, fewest: Int) -> Bool { crowd.all((state, _) => state.1 >= fewest) }

test "or better is what the real draws give" (seed: u64) {
  game = small_game(seed)
  for tier in 0..game.counter.tiers.size {
    forecast = game.tiers.forecast(game.counter, tier)
    for draws, crowd in crowds(game, 6, paid => paid <= tier) {
      expect forecast.or_better(draws).is_near(share_with(crowd, 1), 1e-12)
      expect (forecast.or_better(draws) == 1.0) == all_have(crowd, 1)
    }
  }
}

test "a number of draws that's out of range is refused" {
  forecast = loot().forecast(on_misses([0, 0]), each(0, 1))
  draws = each(10_001, -1, Int.max_value())
  expect forecast.or_better(draws) fails :draws_out_of_range(named) and named == draws
}

test "a tier that doesn't exist is refused" {
  tier = each(2, -1, Int.max_value())
  expect loot().forecast(on_misses([0, 0]), tier) fails BadForecast.no_such_tier(named)
    and named == tier
}

test "a counter for another number of tiers is refused as a draw refuses it" {
  size = each(0, 1, 3)
  expect loot().forecast(on_misses(List<Size>.filled(size, 0)), each(0, 2)) fails WrongCounter {
    expected_tiers: 2,
    found_tiers,
  } and found_tiers == size
}

test "a refusal says what's wrong" {
  expect "{BadForecast.no_such_tier(2)}" == "there's no tier 2"
  expect "{BadForecast.draws_out_of_range(-1)}" == "a forecast covers 0 to 10000 draws, and not -1"
}
