// Checks forecasts from the large debts that lasting luck leaves, and what they cost.

import pity { Chance, Counter, Forecast, Tally, Tiers }
import random
import ./support/checks { best_time, check, check_near, check_pace, is_within }
import ./support/samples { flat_tiers }

fn counter_of(misses: [Size], owed: [Size]) -> Counter {
  Counter { tiers: List.filled_by(owed.size, at => Tally { misses: misses[at], owed: owed[at] }) }
}

fn check_past_a_large_debt() {
  tiers = flat_tiers([0.25, 0.3, 0.4])
  newcomer = tiers.forecast(tiers.new_counter(), 2)
  last = tiers.forecast(counter_of([2, 0, 0], [0, 3057, 24_087]), 2)

  usual = check("a newcomer's chance", is_nearly_certain, () => newcomer.chance(10_000).value)
  check_pace("chance", check("chance", is_nearly_certain, () => last.chance(10_000).value), usual)

  for_wins =
    check("wins", it => is_within(it, 1443.17, 0.01), () => last.expected_wins(10_000).value)
  check_pace("wins", for_wins, usual)

  var budget = 0
  for_budget = check(
    "budget",
    it => 6792 <= it <= 6797,
    () => {
      budget = last.budget(1, 0.5).value else panic("10,000 draws are enough")
      budget
    },
  )

  // Anyone's budget of this size costs about two chances.
  check_pace("budget", for_budget, usual * 2)
  _ = check("chance at the budget", it => 0.5 <= it <= 1.0, () => last.chance(budget).value)
  _ = check("one draw short", it => 0.0 <= it < 0.5, () => last.chance(budget - 1).value)
}

fn is_nearly_certain(chance: F64) -> Bool { 0.99 <= chance < 1.0 }

// Here nearly everyone is still paying off rarer wins, and the few who aren't get dozens of these.
fn check_end_of_a_debt() {
  tiers = flat_tiers([0.13, 0.22, 0.22, 0.22])
  counter = counter_of([7, 0, 1, 2], [0, 0, 4285, 13_350])
  for (draws, tolerance, truth) in [
    (9540, 0.05, 0.053613),
    (9571, 0.05, 0.105572),
    (9573, 0.05, 0.110139),
    (9571, 0.06, 0.105572),
  ] {
    check_near("wins in {draws} draws, to {tolerance}", truth, tolerance, () => {
      tiers.forecast(counter, 3, tolerance).expected_wins(draws).value
    })
  }
}

// Draws a table, and a debt of rarer wins that ends partway through the draws. Wherever it ends,
// only the expected wins for about that many draws have a reason to be slow.
fn check_pace_of_any_debt(seed: Int) {
  var rng = random.new(seed)
  size = rng.between(2, 8)
  rate = (0.5 + 0.499 * rng.float()) / F64(size)
  tiers = Tiers.new(List.filled_by(size, _ => {
    Chance.new(rate, if rng.chance(0.7) { :flat } else { :linear })
  }))

  (draws, end) = (2000, rng.between(500, 1200))
  var counter = tiers.new_counter()
  counter.tiers[rng.below(size - 1)].owed = rounded(F64(end) * (1.0 - rate * F64(size - 1)))
  counter.tiers[size - 1].owed = rng.below(draws)

  debtor = tiers.forecast(counter, size - 1, 0.04)
  newcomer = tiers.forecast(tiers.new_counter(), size - 1, 0.04)
  compare("chance {seed}", debtor, newcomer, it => it.chance(draws, wins: 2))
  compare("chance at the end {seed}", debtor, newcomer, it => it.chance(end))
  compare("wins {seed}", debtor, newcomer, it => it.expected_wins(draws))
  compare("early wins {seed}", debtor, newcomer, it => it.expected_wins(end / 4))

  // The newcomer asks for as many wins as take the same draws.
  budget = debtor.budget(1, 0.5).value else panic("the debt ends")
  check_pace(
    "budget {seed}",
    best_time(() => debtor.budget(1, 0.5)),
    best_time(() => newcomer.budget(rounded(F64(budget) * rate) + 1, 0.6)),
  )
}

fn compare<T: Equal + Owned, E>(
  question: Str,
  debtor: Forecast,
  newcomer: Forecast,
  ask: fn(Forecast) -> T fails E,
) {
  check_pace(question, best_time(() => ask(debtor)), best_time(() => ask(newcomer)))
}

fn rounded(number: F64) -> Int { number.round().to_int() else panic("it's small") }

fn main() {
  for seed in 0..10 { check_pace_of_any_debt(seed) }
  check_past_a_large_debt()
  check_end_of_a_debt()
}
