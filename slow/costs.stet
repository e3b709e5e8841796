// Times the slowest forecasts that README.md lists, and checks them against exact answers. It takes
// about 15 minutes, so run it by hand: `stet build slow/costs.stet -o tmp/costs && tmp/costs`.

import pity { Chance, Counter, Forecast, Tally, Tiers }
import ../test/support/checks { check, check_near }

const draws = 10_000

// Equal flat tiers, with a debt of the rarest and a debt of the last.
data Table { size: Size, rate: F64, rarer_owed: Size = 0, own_owed: Size = 0 }

fn Table.forecast(self, tolerance: F64 = 0.01) -> Forecast {
  tiers = Tiers.new(List.filled(@size, Chance.new(@rate, :flat)))
  between = List.filled(@size - 2, Tally {})
  tallies = [Tally { owed: @rarer_owed }] + between + [Tally { owed: @own_owed }]
  tiers.forecast(Counter { tiers: tallies }, @size - 1, tolerance)
}

// The last tier is paid on the draws that would be misses without it, and aren't with it.
fn Table.exact_wins(self) -> F64 {
  mean_misses(@size - 1, @rate, @rarer_owed) - mean_misses(@size, @rate, @rarer_owed + @own_owed)
}

// Follows the chance of each total debt from draw to draw.
fn mean_misses(size: Size, rate: F64, owed: Size) -> F64 {
  // No draw is likely enough to earn more than this many wins to matter.
  var earned: List<F64> = [(1.0 - rate).powi(size)]
  for wins in 0..min(size, 16) {
    earned.push(earned[wins] * F64(size - wins) / F64(wins + 1) * rate / (1.0 - rate))
  }

  var by_debt = List.filled(owed, 0.0) + [1.0], misses = 0.0
  for left in reverse 0..draws {
    misses += by_debt[0] * earned[0]

    // A debt that outlasts the draws leaves no misses.
    var next = List.filled(left + 1, 0.0)
    for debt, share in by_debt {
      if share < 1e-30 { continue }
      for wins, odds in earned {
        after = max(debt + wins - 1, 0)
        if after <= left { next[after] += share * odds }
      }
    }

    by_debt = next
  }

  misses
}

fn check_wins(setup: Table, tolerance: F64 = 0.01) {
  question = "wins among {setup.size} tiers with {setup.rarer_owed} owed, to {tolerance}"
  check_near(question, setup.exact_wins(), tolerance, () => {
    setup.forecast(tolerance).expected_wins(draws).value
  })
}

fn main() {
  crowded = Table { size: 400, rate: 0.00249 }
  check_wins(crowded)

  // The last tier only earns 25 wins on average.
  _ = check("a budget for 30", it => it.value is none, () => crowded.forecast().budget(30, 0.9))

  // The end of each debt leaves a little more than the tolerance, and then about one win.
  check_wins(Table { ..crowded, rarer_owed: 350, own_owed: draws }, 0.05)
  check_wins(Table { ..crowded, rarer_owed: 274, own_owed: draws }, 0.1)

  full = Table { size: 3, rate: 0.3333, own_owed: draws }
  check_wins(Table { ..full, rarer_owed: 3518 }, 0.05)
  check_wins(Table { ..full, rarer_owed: 3453 })
}
