// Checks forecasts from the large debts that lasting luck leaves, and what they cost.

import pity { Chance, Counter, Forecast, Tally, Tiers }
import random
import ./support/samples { flat_tiers }

data WrongAnswer { question: Text, answer: F64 }
data TooSlow { question: Text, took: Duration, newcomer_took: Duration }

fn counter_of(misses: [Size], owed: [Size]) -> Counter {
  Counter { tiers: List.filled_by(owed.size, at => Tally { misses: misses[at], owed: owed[at] }) }
}

// Checks that an answer is from `low` to `high`, and returns how long it took.
fn check<E>(question: Str, low: F64, high: F64, ask: fn() -> F64 fails E) -> Duration {
  began = Clock.monotonic()
  answer = ask()
  took = Clock.monotonic() - began
  Console.print("{question}: {answer} in {took}")
  if not (low <= answer <= high) { fail WrongAnswer { question, answer } }
  took
}

// Times are compared with a newcomer's, so that they mean the same on any machine.
fn check_pace(question: Str, took: Duration, newcomer_took: Duration) {
  if took > newcomer_took * 3 { fail TooSlow { question, took, newcomer_took } }
}

fn check_past_a_large_debt() {
  tiers = flat_tiers([0.25, 0.3, 0.4])
  newcomer = tiers.forecast(tiers.new_counter(), 2)
  last = tiers.forecast(counter_of([2, 0, 0], [0, 3057, 24_087]), 2)
  below_one = F64(1.0).nextafter(0.0)

  usual = check("a newcomer's chance", 0.99, below_one, () => newcomer.chance(10_000).value)
  check_pace("chance", check("chance", 0.99, below_one, () => last.chance(10_000).value), usual)

  for_wins = check("wins", 1443.17 * 0.99, 1443.17 * 1.01, () => last.expected_wins(10_000).value)
  check_pace("wins", for_wins, usual)

  var budget = 0
  for_budget = check("budget", 6792.0, 6797.0, () => {
    budget = last.budget(1, 0.5).value else panic("10,000 draws are enough")
    F64(budget)
  })

  // Anyone's budget of this size costs about two chances.
  check_pace("budget", for_budget, usual * 2)
  _ = check("chance at the budget", 0.5, 1.0, () => last.chance(budget).value)
  _ = check("one draw short", 0.0, F64(0.5).nextafter(0.0), () => last.chance(budget - 1).value)
}

// The best of three tries, since other work on the machine can hold one up.
fn time<T: Equal + Owned, E>(ask: fn() -> T fails E) -> Duration {
  var best = 1h, answers = List<T>()
  for _ in 0..3 {
    began = Clock.monotonic()
    answers.push(ask())
    best = min(best, Clock.monotonic() - began)
  }

  // Using the answers also keeps the compiler from dropping the work.
  if answers.any(answer => answer != answers[0]) { panic("an answer changed") }
  best
}

// Draws a table, and a debt of rarer wins that ends partway through the draws. Wherever it ends,
// only the expected wins for about that many draws have a reason to be slow.
fn check_pace_of_any_debt(seed: Int) {
  var rng = random.new(seed)
  size = rng.between(2, 8)
  rate = (0.5 + 0.499 * rng.float()) / F64(size)
  tiers = Tiers.new(List.filled_by(size, _ => {
    Chance.new(rate, if rng.chance(0.7) { :flat } else { :linear })
  }))

  (draws, end) = (2000, rng.between(500, 1200))
  var counter = tiers.new_counter()
  counter.tiers[rng.below(size - 1)].owed = rounded(F64(end) * (1.0 - rate * F64(size - 1)))
  counter.tiers[size - 1].owed = rng.below(draws)

  debtor = tiers.forecast(counter, size - 1, 0.04)
  newcomer = tiers.forecast(tiers.new_counter(), size - 1, 0.04)
  compare("chance {seed}", debtor, newcomer, it => it.chance(draws, wins: 2))
  compare("chance at the end {seed}", debtor, newcomer, it => it.chance(end))
  compare("wins {seed}", debtor, newcomer, it => it.expected_wins(draws))
  compare("early wins {seed}", debtor, newcomer, it => it.expected_wins(end / 4))

  // The newcomer asks for as many wins as take the same draws.
  budget = debtor.budget(1, 0.5).value else panic("the debt ends")
  check_pace(
    "budget {seed}",
    time(() => debtor.budget(1, 0.5)),
    time(() => newcomer.budget(rounded(F64(budget) * rate) + 1, 0.6)),
  )
}

fn compare<T: Equal + Owned, E>(
  question: Str,
  debtor: Forecast,
  newcomer: Forecast,
  ask: fn(Forecast) -> T fails E,
) {
  check_pace(question, time(() => ask(debtor)), time(() => ask(newcomer)))
}

fn rounded(number: F64) -> Int { number.round().to_int() else panic("it's small") }

fn main() {
  for seed in 0..10 { check_pace_of_any_debt(seed) }
  check_past_a_large_debt()
}
