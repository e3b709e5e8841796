// One yes-or-no chance, calibrated to a long-run rate.

import random { Rng }
import ./counter { Tally }
import ./forecast { Forecast }
import ./luck { Luck, ordinary }
import ./odds { Odds }
import ./search { first_where }
import ./shape as shapes { BadShape, Shape }
import ./waits { Waits }

// A roll has 53 bits, so a draw's chance can be off by 2^-53. Below this rate, that would begin to
// spoil the accuracy that's promised.
const lowest_rate = 1e-9

// How far the long-run rate may be from the target, as a share of the target.
pub const rate_tolerance = 1e-6

// A uniformly random number. A draw wins if its roll is below its chance.
pub type Roll = F64 where 0.0 <= it < 1.0

type Rate = F64 where 0.0 <= it <= 1.0

// What a target rate runs into.
pub type Obstacle =
  // The drought limit alone would pay more often.
  | limit
  // The shape climbs so fast that it would pay more often from any start that it can climb from.
  | shape
  // The rate is below one in a billion.
  | too_rare
  // The rate is above 1.
  | above_one

// A target rate that can't be kept. With the same shape and limit, `nearest` is accepted.
pub data UnworkableRate { nearest: F64, obstacle: Obstacle }

pub UnworkableRate is Shown {
  fn text(self) -> Text {
    reason = match @obstacle {
      :limit => "the drought limit alone pays more often than the target rate"
      :shape => "the shape's climb alone pays more often than the target rate"
      :too_rare => "the target rate is too small to draw accurately"
      :above_one => "the target rate is above 1"
    }

    "{reason}; the nearest workable rate is {@nearest}"
  }
}

// A target rate that's NaN, which no rate is near.
pub data NotARate {}

pub NotARate is Shown {
  fn text(self) -> Text { "the target rate isn't a number" }
}

// The odds of one kind of win. It holds nothing about any participant, so they can all share one.
pub type Chance {
  // The long-run rate that was asked for.
  pub readonly target: F64,
  // The chance of the first draw after a win.
  pub readonly start: F64,
  pub readonly shape: Shape,
  // The most misses in a row that are allowed.
  pub readonly limit: Size?,
} where 0.0 <= start <= 1.0
  claim shapes.is_sound(@shape)

// Solves for the starting chance that wins this share of all draws in the long run.
pub fn Chance.new(rate: F64, shape: Shape = :linear, limit: Size? = none) -> Chance
    fails UnworkableRate | NotARate | BadShape {
  claim if succeeds {
    result.target == rate and identical(result.shape, shape) and result.limit == limit
  }

  // This holds because it's checked below, and is here so that the check can't be loosened.
  claim if succeeds { result.rate().is_near(rate, rate * 1e-6) }

  // Odds that never climb and have no limit are exactly the rate, until the counter's range ends.
  claim if succeeds and limit is none and shapes.is_level(shape) {
    every misses in 0..Size.largest() { result.after(misses) == rate }
  }

  // A workable rate is accepted, and any other call gets the refusal that fits it.
  claim if is_workable(rate, shape, limit) {
    succeeds
  } else if not shapes.is_sound(shape) {
    fails BadShape(_)
  } else if rate.is_nan() {
    fails NotARate {}
  } else if rate > 1.0 {
    fails UnworkableRate { obstacle: :above_one, .. }
  } else {
    fails UnworkableRate { obstacle, .. }
      and obstacle
        == if limit is some(misses)
            and can_leave_wins_to(misses, shape)
            and rate < 1.0 / F64(misses + 1) {
              :limit
            } else {
              floor_of(shape, limit).obstacle
            }
  }

  // The rate that's offered is workable, and no workable rate is nearer.
  claim if fails UnworkableRate { nearest, .. } {
    is_workable(nearest, shape, limit) and every other: F64 {
      if is_workable(other, shape, limit) { is_no_farther(nearest, other, rate) }
    }
  }

  // The limit alone wins once in every limit + 1 draws, so no lower rate is promised or offered.
  claim if limit is some(misses) and rate < 1.0 / F64(misses + 1) { fails }
  claim if limit is some(misses) and fails UnworkableRate(refusal) {
    1.0 / F64(misses + 1) <= refusal.nearest <= 1.0
  }

  // If the shape can leave every win to the limit, the limit's own rate is accepted, and it's the
  // one that's offered for any lower rate.
  claim if limit is some(misses) and can_leave_wins_to(misses, shape) {
    own = 1.0 / F64(misses + 1)
    (if rate == own { succeeds })
      and (if rate < own {
        fails UnworkableRate { nearest, obstacle: :limit } and nearest == own
      })
  }

  shapes.check(shape)
  if rate.is_nan() { fail NotARate {} }

  floor = floor_of(shape, limit)
  if rate < floor.nearest {
    // A steep shape's floor is above the limit's own rate, which a start of 0 still gives.
    own = rate_of_limit_alone(shape, limit) else fail floor
    if rate < own { fail UnworkableRate { nearest: own, obstacle: :limit } }
    if rate > own {
      nearest = if rate - own < floor.nearest - rate { own } else { floor.nearest }
      fail UnworkableRate { nearest, obstacle: floor.obstacle }
    }
  }

  if rate > 1.0 { fail UnworkableRate { nearest: 1.0, obstacle: :above_one } }

  chance = Chance { target: rate, start: solve_start(rate, shape, limit), shape, limit }
  if not chance.rate().is_near(rate, rate * rate_tolerance) { panic("calibration missed its rate") }
  prove every misses in 0..Size.largest() {
    if limit is none and shapes.is_level(shape) { chance.after(misses) == rate }
  } by {
    if limit is none and shapes.is_level(shape) { shapes.stays_level(shape, rate, misses) }
  }

  chance
}

spec fn is_workable(rate: F64, shape: Shape, limit: Size?) -> Bool {
  (shapes.is_sound(shape) and floor_of(shape, limit).nearest <= rate <= 1.0)
    or (limit is some(misses)
      and can_leave_wins_to(misses, shape)
      and rate == 1.0 / F64(misses + 1))
}

// Two rates on the same side of the target are compared as they are, since their distances from it
// could round to the same number.
spec fn is_no_farther(offered: F64, other: F64, target: F64) -> Bool {
  target < offered <= other
    or other <= offered < target
    or (offered < target < other and target - offered <= other - target)
    or (other < target < offered and offered - target <= target - other)
}

// Whether a start of 0 has no chance at all before this limit, whose own rate isn't too rare.
spec fn can_leave_wins_to(limit: Size, shape: Shape) -> Bool {
  shapes.is_sound(shape)
    and shapes.chance_after(shape, 0.0, max(limit - 1, 0)) == 0.0
    and 1.0 / F64(limit + 1) >= 1e-9
}

// The rate from which every higher one is workable, and what stands in the way of those just below.
fn floor_of(shape: Shape, limit: Size?) -> UnworkableRate {
  proved require shapes.is_sound(shape)

  // It's the highest of three floors, and names the one that it is.
  spec of_limit = if limit is some(misses) { 1.0 / F64(misses + 1) } else { 0.0 }
  claim 1e-9 <= result.nearest <= 1.0
  claim of_limit <= result.nearest and rate_of_climb(shape, limit) <= result.nearest
  claim match result.obstacle {
    :limit => result.nearest == of_limit
    :shape => result.nearest == rate_of_climb(shape, limit) and result.nearest > of_limit
    :too_rare => result.nearest == 1e-9
    :above_one => false
  }

  by_limit = if limit is some(misses) { 1.0 / F64(misses + 1) } else { 0.0 }
  by_shape = rate_of_climb(shape, limit)
  if by_shape > max(by_limit, lowest_rate) {
    return UnworkableRate { nearest: by_shape, obstacle: :shape }
  }

  if by_limit >= lowest_rate {
    return UnworkableRate { nearest: by_limit, obstacle: :limit }
  }

  UnworkableRate { nearest: lowest_rate, obstacle: :too_rare }
}

// What the climb and the limit pay from next to no start. That start isn't 0, because a geometric
// shape grows from any start but that one.
fn rate_of_climb(shape: Shape, limit: Size?) -> Rate {
  proved require shapes.is_sound(shape)

  Odds { start: F64.smallest_normal(), shape, limit }.rate()
}

// What a start of 0 pays, if that leaves every win to the limit and isn't too rare.
fn rate_of_limit_alone(shape: Shape, limit: Size?) -> F64? {
  misses = try limit
  rate = 1.0 / F64(misses + 1)
  never_climbs = shapes.chance_after(shape, 0.0, max(misses - 1, 0)) == 0.0
  if never_climbs and rate >= lowest_rate { rate } else { none }
}

// Finds the lowest start that reaches the target. Positive floats are in the same order as their
// bits, so bisecting those takes 62 steps whether the answer is 0.3 or 1e-200.
fn solve_start(target: F64, shape: Shape, limit: Size?) -> F64 {
  claim if limit is none and shapes.is_level(shape) and 0.0 < target <= 1.0 { result == target }

  proof if shapes.is_level(shape) and 0.0 < target <= 1.0 {
    shapes.stays_level(shape, target, Size.largest() - 1)
  }

  // A start just below 1 has a rate that rounds to 1, but could miss.
  if target == 1.0 { return 1.0 }
  if Odds { start: target, shape, limit }.is_plain_dice() { return target }

  found = first_where(0, Int(F64(1.0).bits()), bits => {
    Odds { start: F64.from_bits(u64(bits)), shape, limit }.rate() >= target
  })

  F64.from_bits(u64(found))
}

fn Chance.odds(self) -> Odds { Odds { start: @start, shape: @shape, limit: @limit } }

// The chance of winning the next draw, after this many misses in a row.
pub fn Chance.after(self, misses: Size, luck: Luck = ordinary) -> F64 {
  // An ordinary chance is just what the shape says, until the limit makes it certain.
  spec plain = if @is_guaranteed(misses) or misses == Size.largest() {
    1.0
  } else {
    shapes.chance_after(@shape, @start, misses)
  }

  claim if luck.factor == 1.0 { result == plain }

  // Luck scales it, up to 1, but can't spoil a certain win.
  claim result == if plain == 1.0 { 1.0 } else { min(plain * luck.factor, 1.0) }

  luck.scale(@odds().after(misses))
}

// A miss never makes the odds worse.
pub proof fn odds_never_fall(chance: Chance, fewer: Size, more: Size) {
  require fewer <= more, shapes.powers_rise(chance.shape, fewer, more)

  claim chance.start <= chance.after(fewer) <= chance.after(more) <= 1.0

  shapes.never_falls(chance.shape, chance.start, fewer, more)
}

// Runs one draw, and returns whether it won. `misses` is all that has to be kept for a participant,
// and starts at 0.
pub fn Chance.draw(self, edit misses: Size, edit rng: Rng, luck: Luck = ordinary) -> Bool {
  claim result == (next_roll(old rng) < @after(old misses, luck))
  claim if @is_guaranteed(old misses) { result }
  claim misses == if result { 0 } else { old misses + 1 }

  @draw_with(edit misses, rng.float(), luck)
}

// The roll that `draw` would take from this generator. It's here for claims to name it.
fn next_roll(rng: Rng) -> F64 {
  var ahead = copy rng
  ahead.float()
}

// The same as `draw`, with a roll from a source of your own.
pub fn Chance.draw_with(self, edit misses: Size, roll: Roll, luck: Luck = ordinary) -> Bool {
  claim result == (roll < @after(old misses, luck))
  claim if @is_guaranteed(old misses) { result }
  claim misses == if result { 0 } else { old misses + 1 }

  has_won = roll < @after(misses, luck)
  misses = if has_won { 0 } else { misses + 1 }
  has_won
}

// Whether one more miss would break the limit.
pub spec fn Chance.is_guaranteed(self, misses: Int) -> Bool {
  @limit is some(limit) and misses >= limit
}

// The share of draws that win in the long run, worked out from the chances that draws use.
pub fn Chance.rate(self) -> F64 { @odds().rate() }

// How many draws it takes to get from one win to the next, or for a newcomer to get the first.
pub fn Chance.waits(self) -> Waits { @odds().waits() }

// What the next draws hold for a participant who's on this many misses.
pub fn Chance.forecast(self, misses: Size) -> Forecast {
  forecast.of_last([self], [Tally { misses }])
}
