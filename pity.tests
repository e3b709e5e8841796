// The figures that README.md quotes.

test "the README's single chance" {
  expect Chance.new(0.2, :linear, limit: 9).start.to_fixed(4) == "0.0550"
  expect Chance.new(0.05, limit: 9) fails UnworkableRate { obstacle: :limit, .. }
  expect (1.0 - Chance.new(0.2, :flat).waits().chance_within(20)).to_fixed(2) == "0.01"
}

test "the README's tiers" {
  loot = Tiers.new([
    Chance.new(0.016, :ramp(after: 72, step: 0.06), limit: 89),
    Chance.new(0.13, :linear, limit: 9),
  ])

  expect loot.report().map(tier => (tier.rate.to_fixed(3), tier.waits.quantile(0.99)))
    == [("0.016", 83), ("0.130", 10)]
}

test "the README's forecast" {
  loot = Tiers.new([
    Chance.new(0.016, :ramp(after: 72, step: 0.06), limit: 89),
    Chance.new(0.13, :linear, limit: 9),
  ])

  counter = Counter { tiers: [Tally { misses: 70 }, Tally {}] }
  legendary = loot.forecast(counter, 0)
  expect legendary.countdown() == 20 and legendary.budget(3, 0.9).value == 166
  expect legendary.expected_wins(10).value.to_fixed(2) == "0.89"

  epic = loot.forecast(counter, 1)
  two: Figure<F64> = epic.chance(10, wins: 2)
  expect epic.or_better(5).to_fixed(2) == "0.39"
  expect two.is_estimate and two.value.to_fixed(1) == "0.1"
}

test "a starting chance is a plain float to callers" {
  var percents = [Chance.new(0.5, :flat)].map(chance => chance.start)
  percents[0] *= 100.0
  expect percents[0].is_near(50.0, 1e-9)
}
