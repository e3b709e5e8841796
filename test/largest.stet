// Checks the largest forecasts against answers that are known, and prints how long each one takes.

import pity { Chance, Counter, Tally, Tiers }
import ./support/checks { check_near }
import ./support/samples { epic, flat_tiers, legendary, loot, on_misses }

// The chance of each number of wins from 0 to `draws`, with plain dice.
fn binomial(draws: Size, chance: F64) -> List<F64> {
  var shares = [1.0] + List.filled(draws, 0.0)
  for draw in 1..=draws {
    for wins in reverse 1..=draw {
      shares[wins] = shares[wins] * (1.0 - chance) + shares[wins - 1] * chance
    }

    shares[0] *= 1.0 - chance
  }

  shares
}

fn mean_of(shares: [F64], value: fn(Int) -> Int) -> F64 {
  List.filled_by(shares.size, wins => shares[wins] * F64(value(wins))).sum()
}

fn check_single_chances() {
  // A rate near 0.008 is the slowest, with both long droughts and many wins.
  for (rate, wins) in [(1e-9, 2), (0.008, 80), (0.5, 5000)] {
    dice = Chance.new(rate, :flat).forecast(0)
    truth = binomial(10_000, rate)[wins..].sum()
    check_near("chance at {rate}", truth, 1e-9, () => dice.chance(10_000, wins).value)
    check_near("wins at {rate}", 10_000.0 * rate, 1e-9, () => dice.expected_wins(10_000).value)
  }

  // The debt and the new wins together about fill the draws, so some are left unpaid.
  alone = flat_tiers([0.2])
  indebted = alone.forecast(Counter { tiers: [Tally { owed: 8000 }] }, 0)
  paid = mean_of(binomial(10_000, 0.2), earned => min(8000 + earned, 10_000))
  check_near("wins with 8,000 owed", paid, 1e-9, () => indebted.expected_wins(10_000).value)
}

fn check_lower_tiers() {
  tiers = flat_tiers([0.01, 0.1, 0.3])
  third = tiers.forecast(tiers.new_counter(), 2)

  // Less than one win is left owed on average, so this is nearly a plain chance of 0.3.
  check_near("wins of a third tier", 3000.0, 0.01, () => third.expected_wins(10_000).value)

  // Half have 2990 wins by draw 9966, and 4 draws either way change that by 0.01.
  check_near("budget of a third tier", 9966.0, 4.0 / 9966.0, () => {
    F64(third.budget(2990, 0.5).value else panic("10,000 draws are enough"))
  })
}

// These are the slowest questions about 100 draws among three tiers: the table is full, and a debt
// of rarer wins ends at about the last draw. The lowest tier is paid on whatever draws are left.
fn check_slowest_hundred() {
  full = flat_tiers([0.3333, 0.3333, 0.3333])
  counter = Counter { tiers: [Tally { owed: 38 }, Tally {}, Tally { owed: 100 }] }

  // The rarer two leave as many draws as their debt has ever gone below 0.
  var crowd = Map.of_pairs([((38, 0), 1.0)])
  for _ in 0..100 {
    var next = Map<(Int, Int), F64>()
    for (owed, left), share in crowd {
      for earned, odds in binomial(2, 0.3333) {
        state = if owed + earned == 0 { (0, left + 1) } else { (owed + earned - 1, left) }
        next.get_or_insert(state, 0.0) += share * odds
      }
    }

    crowd = next
  }

  truth = crowd.map((state, share) => F64(state.1) * share).sum()
  check_near(
    "slowest 100 draws",
    truth,
    0.01,
    () => full.forecast(counter, 2).expected_wins(100).value,
  )
}

fn check_close_estimate() {
  epics = loot().forecast(on_misses([0, 0]), 1, tolerance: 0.001)
  check_near("an epic in 10 draws, to 0.001", 0.997390, 0.001, () => epics.chance(10).value)
}

// What a game shows after every draw.
fn check_every_draw() {
  tiers = Tiers.new([legendary(), epic(), Chance.new(0.3, :geometric(1.1))])
  check_near("a million countdowns, each with its or better", 1.0, 0.0, () => {
    var agreed = 0
    for draw in 0..1_000_000 {
      counter = Counter {
        tiers: [Tally { misses: draw % 90 }, Tally { misses: draw % 10 }, Tally {}],
      }

      forecast = tiers.forecast(counter, draw % 3)
      countdown = forecast.countdown() else panic("there's a limit")
      agreed += Int((forecast.or_better(10) == 1.0) == (countdown <= 10))
    }

    F64(agreed) / 1e6
  })
}

fn main() {
  check_single_chances()
  check_lower_tiers()
  check_slowest_hundred()
  check_close_estimate()
  check_every_draw()
}
