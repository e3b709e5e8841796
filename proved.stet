// Laws about whole runs of draws. Each function plays a newcomer's draws through the real code, and
// its claims are worded in terms of what that participant sees. Nothing imports this file.

import random { Rng }
import ./src/chance { Chance, Roll }
import ./src/tiers { Tiers, is_at_least, next_rolls }

// A chance never misses more times in a row than its limit. A draw with no roll uses `rng`.
pub fn play_alone(chance: Chance, draws: [Roll?], edit rng: Rng) -> List<Bool> {
  claim result.size == draws.size
  claim if chance.limit is some(limit) { has_no_drought(result, limit) }

  var misses: Size = 0, wins = List<Bool>()
  for done, roll in draws {
    // The counter is the distance back to a win, or to the first draw.
    invariant misses == done or wins[done - misses - 1]

    wins.push(match roll {
      some(given) => chance.draw_with(edit misses, given)
      none => chance.draw(edit misses, edit rng)
    })
  }

  wins
}

// Whether every limit + 1 draws in a row have a win among them.
spec fn has_no_drought(wins: [Bool], limit: Size) -> Bool {
  every last in limit..wins.size {
    any draw in last - limit..=last { wins[draw] }
  }
}

// Once a tier has missed as often as its limit, every draw pays it or a rarer tier, until it has
// been paid. A draw with no rolls uses `rng`.
pub fn play_tiers(tiers: Tiers, tier: Size, draws: [List<Roll>?], edit rng: Rng) -> List<Size?> {
  require tier < tiers.chances.size

  claim succeeds and result.size == draws.size
  claim if succeeds and tiers.chances[tier].limit is some(limit) {
    every draw in limit..result.size {
      if is_drought(result, tier, draw - limit, draw) { is_at_least(result[draw], tier) }
    }
  }

  // Nothing is rarer than tier 0, so that one never misses more times in a row than its limit.
  claim if succeeds and tier == 0 and tiers.chances[0].limit is some(limit) {
    every draw in limit..result.size { not is_drought(result, 0, draw - limit, draw + 1) }
  }

  var counter = tiers.new_counter(), paid = List<Size?>()
  spec var since = 0  // The first draw of the drought that's going on.
  for done, rolls in draws {
    invariant 0 <= since <= done and (since == 0 or paid[since - 1] == tier)

    // A tier's count only restarts during a drought if the win that restarted it is still owed.
    invariant counter.tiers[tier].owed > 0 or counter.tiers[tier].misses >= done - since

    paid.push(match rolls {
      some(given) => tiers.draw_with(edit counter, given)
      none => tiers.draw(edit counter, edit rng)
    })

    spec since = if paid[done] == tier { done + 1 } else { since }
  }

  paid
}

// Whether none of the draws from `from` up to `to` paid this tier.
spec fn is_drought(paid: [Size?], tier: Int, from: Int, to: Int) -> Bool {
  0 <= from <= to <= paid.size and every draw in from..to { paid[draw] != tier }
}

pub data Wins { paid: Int, owed: Int, alone: Int }

// What a tier has been paid and is still owed is just what it would have won from the same rolls
// if there had been no other tiers. So no win is lost or paid twice. A draw with no rolls uses
// `rng`.
pub fn play_beside_alone(tiers: Tiers, tier: Size, draws: [List<Roll>?], edit rng: Rng) -> Wins {
  require tier < tiers.chances.size

  claim succeeds and result.paid + result.owed == result.alone

  var counter = tiers.new_counter(), paid = 0
  var misses: Size = 0, alone = 0
  for given in draws {
    invariant counter.tiers.size == tiers.chances.size and counter.tiers[tier].misses == misses

    // The two counts move in step, so the tier earns on just the draws that it would win alone.
    invariant paid + counter.tiers[tier].owed == alone

    rolls = given else next_rolls(tiers, rng)
    won = if given is none {
      tiers.draw(edit counter, edit rng)
    } else {
      tiers.draw_with(edit counter, rolls)
    }

    if won == tier { paid += 1 }
    if tiers.chances[tier].draw_with(edit misses, rolls[tier]) { alone += 1 }
  }

  Wins { paid, owed: counter.tiers[tier].owed, alone }
}
