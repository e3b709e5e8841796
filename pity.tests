// The figures that README.md quotes, and what callers rely on.

import random { Rng }
import ./test/support/samples { legendary, loot }

test "the README's single chance" {
  expect Chance.new(0.2, :linear, limit: 9).start.to_fixed(4) == "0.0550"
  expect Chance.new(0.05, limit: 9) fails UnworkableRate { obstacle: :limit, .. }
  expect (1.0 - Chance.new(0.2, :flat).waits().chance_within(20)).to_fixed(2) == "0.01"
}

test "the README's tiers" {
  expect loot().report().map(tier => (tier.rate.to_fixed(3), tier.waits.quantile(0.99)))
    == [("0.016", 83), ("0.130", 10)]
}

test "the README's lucky draw" {
  expect legendary().after(75).to_fixed(3) == "0.186"
  expect legendary().after(75, luck: Luck.new(2.0)).to_fixed(3) == "0.372"
  expect Luck.new(0.0) fails BadLuck(_)
}

// This stops compiling if luck gives any of these calls a new way to fail.
fn ordinary_draws(tiers: Tiers, edit counter: Counter, edit rng: Rng) -> Bool fails WrongCounter {
  chance = tiers.chances[0]
  var misses: Size = 0
  chance.after(misses) == 1.0
    and chance.draw(edit misses, edit rng)
    and chance.draw_with(edit misses, 0.5)
    and tiers.draw(edit counter, edit rng) == 0
    and tiers.draw_with(edit counter, [0.5]) == 0
}

test "a program that gives no luck has no new failure to handle" {
  tiers = Tiers.new([Chance.new(1.0)])
  var counter = tiers.new_counter(), rng = random.new(1)
  expect ordinary_draws(tiers, edit counter, edit rng)
}

test "the README's forecast" {
  counter = Counter { tiers: [Tally { misses: 70 }, Tally {}] }
  legendaries = loot().forecast(counter, 0)
  expect legendaries.countdown() == 20 and legendaries.budget(3, 0.9).value == 166
  expect legendaries.expected_wins(10).value.to_fixed(2) == "0.89"

  epics = loot().forecast(counter, 1)
  two: Figure<F64> = epics.chance(10, wins: 2)
  expect epics.or_better(5).to_fixed(2) == "0.39"
  expect two.is_estimate and two.value.to_fixed(1) == "0.1"
}

test "a starting chance is a plain float to callers" {
  var percents = [Chance.new(0.5, :flat)].map(chance => chance.start)
  percents[0] *= 100.0
  expect percents[0].is_near(50.0, 1e-9)
}
