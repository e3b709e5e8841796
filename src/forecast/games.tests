// Small games, and the exact models that the tests of forecasts compare with.

import random { Rng }
import ../chance { Chance }
import ../counter { Counter, Tally }
import ../forecast { Figure }
import ../refusal { UnworkableRate }
import ../shape { Shape }
import ../tiers { Tiers }
import ../../test/support/rolls { Combination, every_combination }
import ../../test/support/samples { six_places }
import ./standing { Standing }

pub fn owed_two_epics() -> Counter { Counter { tiers: [Tally { misses: 89 }, Tally { owed: 2 }] } }

// One to three small tiers, and a counter that may be owed wins or be past its limits.
pub data Game { tiers: Tiers, counter: Counter }

// Where the participant stands with the last tier.
pub fn Game.standing(self) -> Standing {
  Standing { chances: @tiers.chances, tallies: @counter.tiers }
}

pub fn small_game(seed: u64) -> Game {
  var rng = random.new(seed)
  chances = List.filled_by(rng.between(1, 3), _ => small_chance(edit rng))
  tallies = List.filled_by(chances.size, _ => {
    Tally { misses: rng.below(8), owed: if rng.chance(0.25) { rng.below(4) } else { 0 } }
  })

  Game {
    tiers: Tiers.new(chances.sorted_by(chance => chance.target)),
    counter: Counter { tiers: tallies },
  }
}

// A rate that's too low is raised to the nearest, which gives chances that start at 0.
fn small_chance(edit rng: Rng) -> Chance {
  shapes: List<Shape> = [
    :flat,
    :linear,
    :ramp(after: 3, step: 0.4),
    :geometric(1.7),
    :multiples([1.0, 3.0]),
  ]
  climb = shapes[rng.below(shapes.size)]
  limit: Size? = if rng.chance(0.6) { some(rng.between(3, 9)) } else { none }
  Chance.new(0.05 + 0.28 * rng.float(), climb, limit) catch UnworkableRate(refusal) {
    Chance.new(refusal.nearest, climb, limit)
  }
}

// An exact model of a huge crowd who all began with the same counter, as the share of them that has
// each counter and has been paid each number of wins. It uses the real draws, with every
// combination of rolls, and none of the forecast's code.
pub type Crowd = Map<(Counter, Int), F64>

// The crowd after each number of draws from 0 to `draws`. `is_counted` says which tiers are wins.
pub fn crowds(game: Game, draws: Size, is_counted: fn(Size) -> Bool) -> List<Crowd> {
  var by_draw: List<Crowd> = [Map.of_pairs([((game.counter, 0), 1.0)])]
  for done in 0..draws {
    var next = Crowd()
    for (before, wins), share_before in by_draw[done] {
      for Combination { rolls, share } in every_combination(game.tiers, before, share_before) {
        if share == 0.0 { continue }

        var counter = copy before
        has_won = game.tiers.draw_with(edit counter, rolls) is some(paid) and is_counted(paid)
        next.get_or_insert((counter, wins + Int(has_won)), 0.0) += share
      }
    }

    by_draw.push(next)
  }

  by_draw
}

pub fn share_with(crowd: Crowd, fewest: Int) -> F64 {
  crowd.map((state, share) => if state.1 >= fewest { share } else { 0.0 }).sum()
}

pub fn all_have(crowd: Crowd, fewest: Int) -> Bool { crowd.all((state, _) => state.1 >= fewest) }

pub fn mean_of(crowd: Crowd) -> F64 { crowd.map((state, share) => F64(state.1) * share).sum() }

// The chance of each number of wins from 0 to `draws`, with plain dice.
pub fn binomial(draws: Size, chance: F64) -> List<F64> {
  List.filled_by(draws + 1, wins => {
    (n, k) = (F64(draws), F64(wins))
    ways = (n + 1.0).ln_gamma() - (k + 1.0).ln_gamma() - (n - k + 1.0).ln_gamma()
    (ways + k * chance.ln() + (n - k) * (-chance).log1p()).exp()
  })
}

pub fn is_calculated(figure: Figure<F64>, truth: F64, tolerance: F64 = six_places) -> Bool {
  not figure.is_estimate and figure.value.is_near(truth, tolerance)
}

pub fn is_estimate_of(figure: Figure<F64>, truth: F64, tolerance: F64 = 0.01) -> Bool {
  figure.is_estimate and figure.value.is_near(truth, tolerance * max(truth, 1.0))
}
