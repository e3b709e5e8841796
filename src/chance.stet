// One yes-or-no chance, calibrated to a long-run rate.
//
// This and forecast.stet import each other, which is the package's only loop. Callers write
// `chance.forecast(misses)`, a method has to be declared with its type, and a forecast is made of
// chances. Nothing else here uses the forecast, so read this file first.

import random { Rng }
import ./calibration
import ./counter { Tally }
import ./forecast { Forecast }
import ./luck { Luck, ordinary }
import ./odds { Odds }
import ./refusal {
  NotARate, UnworkableRate, can_leave_wins_to, floor_of, is_no_farther, is_workable,
}
import ./shape as shapes { BadShape, Shape }
import ./waits { Waits }

// A uniformly random number. A draw wins if its roll is below its chance.
pub type Roll = F64 where 0.0 <= it < 1.0

// The odds of one kind of win. It holds nothing about any participant, so they can all share one.
pub type Chance {
  // The long-run rate that was asked for.
  pub readonly target: F64,
  // The chance of the first draw after a win.
  pub readonly start: F64,
  pub readonly shape: Shape,
  // The most misses in a row that are allowed.
  pub readonly limit: Size?,
} where 0.0 <= start <= 1.0
  claim shapes.is_sound(@shape)

// Solves for the starting chance that wins this share of all draws in the long run.
pub fn Chance.new(rate: F64, shape: Shape = :linear, limit: Size? = none) -> Chance
    fails UnworkableRate | NotARate | BadShape {
  claim if succeeds {
    result.target == rate and identical(result.shape, shape) and result.limit == limit
  }

  // This holds because calibration checks it, and is here so that the check can't be loosened.
  claim if succeeds { result.rate().is_near(rate, rate * 1e-6) }

  // Odds that never climb and have no limit are exactly the rate, until the counter's range ends.
  claim if succeeds and limit is none and shapes.is_level(shape) {
    every misses in 0..Size.largest() { result.after(misses) == rate }
  }

  // A workable rate is accepted, and any other call gets the refusal that fits it.
  claim if is_workable(rate, shape, limit) {
    succeeds
  } else if not shapes.is_sound(shape) {
    fails BadShape(_)
  } else if rate.is_nan() {
    fails NotARate {}
  } else if rate > 1.0 {
    fails UnworkableRate { obstacle: :above_one, .. }
  } else {
    fails UnworkableRate { obstacle, .. }
      and obstacle
        == if limit is some(misses)
            and can_leave_wins_to(misses, shape)
            and rate < 1.0 / F64(misses + 1) {
              :limit
            } else {
              floor_of(shape, limit).obstacle
            }
  }

  // The rate that's offered is workable, and no workable rate is nearer.
  claim if fails UnworkableRate { nearest, .. } {
    is_workable(nearest, shape, limit) and every other: F64 {
      if is_workable(other, shape, limit) { is_no_farther(nearest, other, rate) }
    }
  }

  // The limit alone wins once in every limit + 1 draws, so no lower rate is promised or offered.
  claim if limit is some(misses) and rate < 1.0 / F64(misses + 1) { fails }
  claim if limit is some(misses) and fails UnworkableRate { nearest, .. } {
    1.0 / F64(misses + 1) <= nearest <= 1.0
  }

  // If the shape can leave every win to the limit, the limit's own rate is accepted, and it's the
  // one that's offered for any lower rate.
  claim if limit is some(misses) and can_leave_wins_to(misses, shape) {
    own = 1.0 / F64(misses + 1)
    (if rate == own { succeeds })
      and (if rate < own {
        fails UnworkableRate { nearest, obstacle: :limit } and nearest == own
      })
  }

  shapes.check(shape)
  if rate.is_nan() { fail NotARate {} }
  if refusal.of_rate(rate, shape, limit) is some(refused) { fail refused }

  chance = Chance { target: rate, start: calibration.start_for(rate, shape, limit), shape, limit }
  prove every misses in 0..Size.largest() {
    if limit is none and shapes.is_level(shape) { chance.after(misses) == rate }
  } by {
    if limit is none and shapes.is_level(shape) { shapes.stays_level(shape, rate, misses) }
  }

  chance
}

fn Chance.odds(self) -> Odds { Odds { start: @start, shape: @shape, limit: @limit } }

// The chance of winning the next draw, after this many misses in a row.
pub fn Chance.after(self, misses: Size, luck: Luck = ordinary) -> F64 {
  // An ordinary chance is just what the shape says, until the limit makes it certain.
  spec plain = if @is_guaranteed(misses) or misses == Size.largest() {
    1.0
  } else {
    shapes.chance_after(@shape, @start, misses)
  }

  claim if luck.factor == 1.0 { result == plain }

  // Luck scales it, up to 1, but can't spoil a certain win.
  claim result == if plain == 1.0 { 1.0 } else { min(plain * luck.factor, 1.0) }

  luck.scale(@odds().after(misses))
}

// A miss never makes the odds worse.
pub proof fn odds_never_fall(chance: Chance, fewer: Size, more: Size) {
  require fewer <= more, shapes.powers_rise(chance.shape, fewer, more)

  claim chance.start <= chance.after(fewer) <= chance.after(more) <= 1.0

  shapes.never_falls(chance.shape, chance.start, fewer, more)
}

// Runs one draw, and returns whether it won. `misses` is all that has to be kept for a participant,
// and starts at 0.
pub fn Chance.draw(self, edit misses: Size, edit rng: Rng, luck: Luck = ordinary) -> Bool {
  claim result == (next_roll(old rng) < @after(old misses, luck))
  claim if @is_guaranteed(old misses) { result }
  claim misses == if result { 0 } else { old misses + 1 }

  @draw_with(edit misses, rng.float(), luck)
}

// The roll that `draw` would take from this generator. It's here for claims to name it.
fn next_roll(rng: Rng) -> F64 {
  var ahead = copy rng
  ahead.float()
}

// The same as `draw`, with a roll from a source of your own.
pub fn Chance.draw_with(self, edit misses: Size, roll: Roll, luck: Luck = ordinary) -> Bool {
  claim result == (roll < @after(old misses, luck))
  claim if @is_guaranteed(old misses) { result }
  claim misses == if result { 0 } else { old misses + 1 }

  has_won = roll < @after(misses, luck)
  misses = if has_won { 0 } else { misses + 1 }
  has_won
}

// Whether one more miss would break the limit.
pub spec fn Chance.is_guaranteed(self, misses: Int) -> Bool {
  @limit is some(limit) and misses >= limit
}

// The share of draws that win in the long run, worked out from the chances that draws use.
pub fn Chance.rate(self) -> F64 { @odds().rate() }

// How many draws it takes to get from one win to the next, or for a newcomer to get the first.
pub fn Chance.waits(self) -> Waits { @odds().waits() }

// What the next draws hold for a participant who's on this many misses.
pub fn Chance.forecast(self, misses: Size) -> Forecast {
  forecast.of_last([self], [Tally { misses }])
}
