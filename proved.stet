// Laws about whole runs of draws. Each function plays one participant's draws through the real
// code, and its claims are worded in terms of what that participant sees. Nothing imports this
// file.
//
// A run starts from any saved counter, of which a newcomer's is one, and each of its draws has its
// own luck, and may use odds that have been retuned since the last.

import bytes { Bytes }
import json { Json }
import random { Rng }
import ./src/chance { Chance, Roll, odds_never_fall }
import ./src/counter { Counter, Tally }
import ./src/forecast/countdown { can_miss_until, is_certain_after, is_countdown, odds_rise }
import ./src/luck { Luck, more_luck_scales_higher, scale_keeps_order }
import ./src/shape { powers_rise }
import ./src/tiers { Tiers, is_at_least, next_rolls }

// A draw with no roll uses the run's generator.
pub data LoneDraw { chance: Chance, roll: Roll?, luck: Luck }

// A chance never misses more times in a row than its limit, counting the misses that were saved.
pub fn play_alone(saved: Size, draws: [LoneDraw], edit rng: Rng) -> List<Bool> {
  claim result.size == draws.size
  claim every at, draw in draws {
    if draw.chance.limit is some(limit) and saved + at >= limit {
      any earlier in max(at - limit, 0)..=at { result[earlier] }
    }
  }

  var misses = saved, wins = List<Bool>()
  for done, draw in draws {
    // The counter is the distance back to a win, which may have come before this run.
    invariant misses == saved + done or (misses < done and wins[done - misses - 1])

    wins.push(match draw.roll {
      some(roll) => draw.chance.draw_with(edit misses, roll, draw.luck)
      none => draw.chance.draw(edit misses, edit rng, draw.luck)
    })
  }

  wins
}

// A draw with no rolls uses the run's generator.
pub data Draw { tiers: Tiers, rolls: List<Roll>?, luck: Luck }

fn Draw.play(self, edit counter: Counter, edit rng: Rng) -> Size? {
  match @rolls {
    some(rolls) => @tiers.draw_with(edit counter, rolls, @luck)
    none => @tiers.draw(edit counter, edit rng, @luck)
  }
}

// Whether every draw has as many tiers as the counter, which is all that a retuning has to keep.
fn all_fit(draws: [Draw], counter: Counter) -> Bool {
  draws.all(draw => draw.tiers.chances.size == counter.tiers.size)
}

// Returns the tier that each draw paid.
pub fn play_tiers(saved: Counter, tier: Size, draws: [Draw], edit rng: Rng) -> List<Size?> {
  require tier < saved.tiers.size, all_fit(draws, saved)

  claim succeeds and result.size == draws.size

  // Once a tier has missed as often as its limit, every draw pays it or a rarer tier until it has
  // been paid, even if the limit is raised or removed in between.
  claim if succeeds {
    every due, draw in draws {
      if has_reached(draw.tiers.chances[tier].limit, saved.tiers[tier], result, tier, due) {
        is_served_from(result, tier, due)
      }
    }
  }

  // So it is with a win that was still owed when the counter was saved.
  claim if succeeds and saved.tiers[tier].owed > 0 { is_served_from(result, tier, 0) }

  // Nothing is rarer than tier 0, so that one never misses more times in a row than its limit.
  claim if succeeds and tier == 0 {
    every at, draw in draws {
      if has_reached(draw.tiers.chances[0].limit, saved.tiers[0], result, 0, at) { result[at] == 0 }
    }
  }

  var counter = copy saved, paid = List<Size?>()
  spec var since = 0  // The first draw of this run in the drought that's going on.
  for done, draw in draws {
    invariant 0 <= since <= done and (since == 0 or paid[since - 1] == tier)

    // A tier's count only restarts during a drought if the win that restarted it is still owed.
    invariant counter.tiers[tier].owed > 0
      or counter.tiers[tier].misses
        >= done - since + if since == 0 { saved.tiers[tier].misses } else { 0 }

    // A win that was saved, or that has come due since, is owed until the drought ends.
    invariant if saved.tiers[tier].owed > 0 {
      is_served_from(paid, tier, 0) and (since > 0 or counter.tiers[tier].owed > 0)
    }

    invariant every due in 0..done {
      if has_reached(draws[due].tiers.chances[tier].limit, saved.tiers[tier], paid, tier, due) {
        is_served_from(paid, tier, due) and (since > due or counter.tiers[tier].owed > 0)
      }
    }

    paid.push(draw.play(edit counter, edit rng))
    spec since = if paid[done] == tier { done + 1 } else { since }
  }

  paid
}

// Whether none of the draws from `from` up to `to` paid this tier.
spec fn is_drought(paid: [Size?], tier: Int, from: Int, to: Int) -> Bool {
  0 <= from <= to <= paid.size and every draw in from..to { paid[draw] != tier }
}

// Whether the `limit` draws before this one all missed the tier, counting the saved misses.
spec fn has_reached(limit: Size?, saved: Tally, paid: [Size?], tier: Int, at: Int) -> Bool {
  limit is some(most)
    and saved.misses + at >= most
    and is_drought(paid, tier, max(at - most, 0), at)
}

// Whether each draw from this one on pays this tier or a rarer one, until this tier has been paid.
spec fn is_served_from(paid: [Size?], tier: Int, from: Int) -> Bool {
  from >= 0 and every at in from..paid.size {
    if is_drought(paid, tier, from, at) { is_at_least(paid[at], tier) }
  }
}

// What a tier has been paid and is still owed is just what it was owed before, and what it would
// have won from the same rolls and luck if there had been no other tiers. So no win is lost or paid
// twice.
pub fn play_beside_alone(saved: Counter, tier: Size, draws: [Draw], edit rng: Rng) -> Bool {
  require tier < saved.tiers.size, all_fit(draws, saved)

  claim succeeds and result

  var counter = copy saved, paid = 0
  var misses = saved.tiers[tier].misses, alone = 0
  for draw in draws {
    invariant counter.tiers.size == saved.tiers.size and counter.tiers[tier].misses == misses

    // The two counts move in step, so the tier earns on just the draws that it would win alone.
    invariant paid + counter.tiers[tier].owed == saved.tiers[tier].owed + alone

    rolls = draw.rolls else next_rolls(draw.tiers, rng)
    if draw.play(edit counter, edit rng) == tier { paid += 1 }
    if draw.tiers.chances[tier].draw_with(edit misses, rolls[tier], draw.luck) { alone += 1 }
  }

  paid + counter.tiers[tier].owed == saved.tiers[tier].owed + alone
}

// If the countdown says n, one of the next n draws pays that tier or a rarer one, whatever the
// rolls and the luck.
pub fn play_countdown(
  tiers: Tiers,
  saved: Counter,
  tier: Size,
  draws: [(List<Roll>, Luck)],
) -> Bool {
  require tier < saved.tiers.size == tiers.chances.size

  claim succeeds and result

  countdown = tiers.forecast(saved, tier).countdown() else return true
  if draws.size < countdown { return true }

  var counter = copy saved
  for done in 0..countdown {
    invariant done < countdown
    invariant has_only_missed(saved, counter, tier, done)

    (rolls, luck) = draws[done]
    if tiers.draw_with(edit counter, rolls, luck) is some(paid) and paid <= tier { return true }
  }

  false
}

// Whether this tier and the rarer ones have missed all of the draws since the counter was saved.
spec fn has_only_missed(saved: Counter, now: Counter, tier: Int, draws: Int) -> Bool {
  tier < now.tiers.size == saved.tiers.size and every at in 0..=tier {
    now.tiers[at].misses == saved.tiers[at].misses + draws
      and now.tiers[at].owed == saved.tiers[at].owed
  }
}

const worst_roll = 1.0 - F64.epsilon() / 2.0

// No smaller number could be promised, since the worst rolls of ordinary draws win nothing that
// good until the last draw of the countdown. With no countdown, they don't in 10,000 draws.
pub fn play_short_of_countdown(tiers: Tiers, saved: Counter, tier: Size) -> Bool {
  require tier < saved.tiers.size == tiers.chances.size

  claim succeeds
  claim if succeeds and every chance in tiers.chances { odds_rise(chance) } { not result }

  countdown = tiers.forecast(saved, tier).countdown() else 10_001
  rolls = List<Roll>.filled(tiers.chances.size, worst_roll)
  var counter = copy saved
  for done in 0..countdown - 1 {
    invariant has_only_missed(saved, counter, tier, done)

    if tiers.draw_with(edit counter, rolls) is some(paid) and paid <= tier { return true }
  }

  false
}

// The same goes for a single chance.
pub fn play_countdown_alone(chance: Chance, saved: Size, draws: [(Roll, Luck)]) -> Bool {
  claim result

  countdown = chance.forecast(saved).countdown() else return true
  if draws.size < countdown { return true }

  var misses = saved
  for done in 0..countdown {
    invariant done < countdown and misses == saved + done

    (roll, luck) = draws[done]
    if chance.draw_with(edit misses, roll, luck) { return true }
  }

  false
}

pub fn play_short_of_countdown_alone(chance: Chance, saved: Size) -> Bool {
  claim if odds_rise(chance) { not result }

  countdown = chance.forecast(saved).countdown() else 10_001
  var misses = saved
  for done in 0..countdown - 1 {
    invariant misses == saved + done

    if chance.draw_with(edit misses, worst_roll) { return true }
  }

  false
}

// A miss never makes the odds worse at the same luck, as it doesn't with none.
pub proof fn lucky_odds_never_fall(chance: Chance, fewer: Size, more: Size, luck: Luck) {
  require fewer <= more, powers_rise(chance.shape, fewer, more)

  claim chance.after(fewer, luck) <= chance.after(more, luck)

  odds_never_fall(chance, fewer, more)
  scale_keeps_order(chance.after(fewer), chance.after(more), luck)
}

// More luck never lowers a chance.
pub proof fn more_luck_never_hurts(chance: Chance, misses: Size, less: Luck, more: Luck) {
  // The prover has to be told that a geometric shape's power isn't negative.
  require less.factor <= more.factor, powers_rise(chance.shape, misses, misses)

  claim chance.after(misses, less) <= chance.after(misses, more) <= 1.0

  odds_never_fall(chance, misses, misses)
  more_luck_scales_higher(chance.after(misses), less, more)
}

// Among tiers, more luck can displace a win. But from the same counter and rolls, it pays a tier
// that's at least as rare.
pub fn play_luckier(tiers: Tiers, saved: Counter, rolls: [Roll], less: Luck, more: Luck) -> Bool {
  require saved.tiers.size == tiers.chances.size, less.factor <= more.factor

  claim succeeds
  claim if succeeds and every chance in tiers.chances { odds_rise(chance) } { result }

  var counter = copy saved, luckier = copy saved
  paid = tiers.draw_with(edit counter, rolls, less) else return true
  spec chance = tiers.chances[paid]
  spec misses = saved.tiers[paid].misses
  prove if odds_rise(chance) { chance.after(misses, less) <= chance.after(misses, more) } by {
    more_luck_never_hurts(chance, misses, less, more)
  }

  tiers.draw_with(edit luckier, rolls, more) is some(tier) and tier <= paid
}

// A draw that's given no luck is the same as one at a luck of 1.
pub fn play_without_luck(tiers: Tiers, saved: Counter, rolls: List<Roll>?, rng: Rng) -> Bool {
  require saved.tiers.size == tiers.chances.size

  claim succeeds and result

  var counter = copy saved, own_rng = copy rng, twin = copy saved, twin_rng = copy rng
  paid = match rolls {
    some(given) => tiers.draw_with(edit counter, given)
    none => tiers.draw(edit counter, edit own_rng)
  }

  paid == Draw { tiers, rolls, luck: Luck(1.0) }.play(edit twin, edit twin_rng) and counter == twin
}

// The same goes for a single chance, and for the odds that it shows.
pub fn play_alone_without_luck(chance: Chance, saved: Size, roll: Roll, rng: Rng) -> Bool {
  claim succeeds and result

  odds = chance.after(saved, Luck(1.0))
  var given = saved, generated = saved, own_rng = copy rng, twin_rng = copy rng
  chance.after(saved) == odds
    and chance.draw_with(edit given, roll) == (roll < odds)
    and chance.draw(edit generated, edit own_rng) == (twin_rng.float() < odds)
}

// A record such as a game would keep a counter in.
pub data Player is Json, Bytes { counter: Counter }

// Saving a counter and loading it changes nothing, so a run can stop and go on at any draw.
pub proof fn counter_survives_saving(player: Player) {
  claim json.try_decode<Player>(json.encode(player)) == player
  claim bytes.try_decode<Player>(bytes.encode(player)) == player
}
