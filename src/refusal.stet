// Which target rates a shape and a limit can keep, and what's offered in place of the others.

import ./odds { Odds }
import ./shape as shapes { Shape }

// A roll has 53 bits, so a draw's chance can be off by 2^-53. Below this rate, that would begin to
// spoil the accuracy that's promised.
const lowest_rate = 1e-9

// What a target rate runs into.
pub type Obstacle =
  // The drought limit alone would pay more often.
  | limit
  // The shape climbs so fast that it would pay more often from any start that it can climb from.
  | shape
  // The rate is below one in a billion.
  | too_rare
  // The rate is above 1.
  | above_one

// A target rate that can't be kept. With the same shape and limit, `nearest` is accepted.
pub data UnworkableRate { nearest: F64, obstacle: Obstacle }

pub UnworkableRate is Shown {
  fn text(self) -> Text {
    reason = match @obstacle {
      :limit => "the drought limit alone pays more often than the target rate"
      :shape => "the shape's climb alone pays more often than the target rate"
      :too_rare => "the target rate is too small to draw accurately"
      :above_one => "the target rate is above 1"
    }

    "{reason}; the nearest workable rate is {@nearest}"
  }
}

// A target rate that's NaN, which no rate is near.
pub data NotARate {}

pub NotARate is Shown {
  fn text(self) -> Text { "the target rate isn't a number" }
}

// Why this rate can't be kept, or none if it can. The rates that can are those from the floor up to
// 1, and the limit's own if a start of 0 gives it. With a steep shape, that one is below the floor.
pub fn of_rate(rate: F64, shape: Shape, limit: Size?) -> UnworkableRate? {
  proved require shapes.is_sound(shape), not rate.is_nan()

  // The rate that's offered is workable, and no workable rate is nearer.
  claim if result is some(refused) {
    is_workable(refused.nearest, shape, limit) and every other: F64 {
      if is_workable(other, shape, limit) { is_no_farther(refused.nearest, other, rate) }
    }
  }

  floor = floor_of(shape, limit)
  if rate > 1.0 { return UnworkableRate { nearest: 1.0, obstacle: :above_one } }
  if rate >= floor.rate { return none }

  match rate_of_limit_alone(shape, limit) {
    some(own) if rate == own => none
    some(own) if rate < own => UnworkableRate { nearest: own, obstacle: :limit }
    some(own) if rate - own < floor.rate - rate => UnworkableRate {
      nearest: own,
      obstacle: floor.obstacle,
    }
    else => UnworkableRate { nearest: floor.rate, obstacle: floor.obstacle }
  }
}

// The rate from which every higher one is workable, and what stands in the way of those just below.
pub data Floor { rate: F64, obstacle: Obstacle }

pub fn floor_of(shape: Shape, limit: Size?) -> Floor {
  proved require shapes.is_sound(shape)

  // It's the highest of three floors, and names the one that it is.
  spec of_limit = if limit is some(misses) { 1.0 / F64(misses + 1) } else { 0.0 }
  claim 1e-9 <= result.rate <= 1.0
  claim of_limit <= result.rate and rate_of_climb(shape, limit) <= result.rate
  claim match result.obstacle {
    :limit => result.rate == of_limit
    :shape => result.rate == rate_of_climb(shape, limit) and result.rate > of_limit
    :too_rare => result.rate == 1e-9
    :above_one => false
  }

  by_limit = if limit is some(misses) { 1.0 / F64(misses + 1) } else { 0.0 }
  by_shape = rate_of_climb(shape, limit)
  if by_shape > max(by_limit, lowest_rate) { return Floor { rate: by_shape, obstacle: :shape } }

  if by_limit >= lowest_rate { return Floor { rate: by_limit, obstacle: :limit } }

  Floor { rate: lowest_rate, obstacle: :too_rare }
}

type Rate = F64 where 0.0 <= it <= 1.0

// What the climb and the limit pay from next to no start. That start isn't 0, because a geometric
// shape grows from any start but that one.
fn rate_of_climb(shape: Shape, limit: Size?) -> Rate {
  proved require shapes.is_sound(shape)

  Odds { start: F64.smallest_normal(), shape, limit }.rate()
}

// What a start of 0 pays, if that leaves every win to the limit and isn't too rare.
fn rate_of_limit_alone(shape: Shape, limit: Size?) -> F64? {
  misses = try limit
  rate = 1.0 / F64(misses + 1)
  never_climbs = shapes.chance_after(shape, 0.0, max(misses - 1, 0)) == 0.0
  if never_climbs and rate >= lowest_rate { rate } else { none }
}

pub spec fn is_workable(rate: F64, shape: Shape, limit: Size?) -> Bool {
  (shapes.is_sound(shape) and floor_of(shape, limit).rate <= rate <= 1.0)
    or (limit is some(misses)
      and can_leave_wins_to(misses, shape)
      and rate == 1.0 / F64(misses + 1))
}

// Two rates on the same side of the target are compared as they are, since their distances from it
// could round to the same number.
pub spec fn is_no_farther(offered: F64, other: F64, target: F64) -> Bool {
  target < offered <= other
    or other <= offered < target
    or (offered < target < other and target - offered <= other - target)
    or (other < target < offered and offered - target <= target - other)
}

// Whether a start of 0 has no chance at all before this limit, whose own rate isn't too rare.
pub spec fn can_leave_wins_to(limit: Size, shape: Shape) -> Bool {
  shapes.is_sound(shape)
    and shapes.chance_after(shape, 0.0, max(limit - 1, 0)) == 0.0
    and 1.0 / F64(limit + 1) >= 1e-9
}
