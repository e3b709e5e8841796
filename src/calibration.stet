// Finds the starting chance that keeps a target rate.

import ./odds { Odds }
import ./search { first_where }
import ./shape as shapes { Shape }

// How far the long-run rate may be from the target, as a share of the target.
const rate_tolerance = 1e-6

// The start that keeps a target which wasn't refused. It panics sooner than give one that doesn't.
pub fn start_for(target: F64, shape: Shape, limit: Size?) -> F64 {
  start = solve_start(target, shape, limit)
  rate = Odds { start, shape, limit }.rate()
  if not rate.is_near(target, target * rate_tolerance) { panic("calibration missed its rate") }
  start
}

// Finds the lowest start that reaches the target. Positive floats are in the same order as their
// bits, so bisecting those takes 62 steps whether the answer is 0.3 or 1e-200.
fn solve_start(target: F64, shape: Shape, limit: Size?) -> F64 {
  claim if limit is none and shapes.is_level(shape) and 0.0 < target <= 1.0 { result == target }

  proof if shapes.is_level(shape) and 0.0 < target <= 1.0 {
    shapes.stays_level(shape, target, Size.largest() - 1)
  }

  // A start just below 1 has a rate that rounds to 1, but could miss.
  if target == 1.0 { return 1.0 }
  if Odds { start: target, shape, limit }.is_plain_dice() { return target }

  found = first_where(0, Int(F64(1.0).bits()), bits => {
    Odds { start: F64.from_bits(u64(bits)), shape, limit }.rate() >= target
  })

  F64.from_bits(u64(found))
}
