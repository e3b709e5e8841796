// How a chance climbs as the misses pile up.

// The comments call the chance of the first draw after a win `start`.
pub type Shape =
  // The chance stays at start, so only a limit shortens a drought.
  | flat
  // Each miss adds start again: start, 2 × start, 3 × start and so on.
  | linear
  // The first `after` misses change nothing, and each later one adds `step`.
  | ramp(after: Size, step: F64)
  // Each miss multiplies the chance by this factor.
  | geometric(F64)
  // Multiples of start for after one miss, two misses and so on. The last one holds from then on.
  | multiples(List<F64>)

// A shape whose chance would fall, or wouldn't be a number.
pub type BadShape = step | factor | multiple(index: Size)

pub BadShape is Shown {
  fn text(self) -> Text {
    match self {
      :step => "a ramp's step must be from 0 to 1"
      :factor => "a geometric shape's factor must be finite, and at least 1"
      :multiple(index) => "multiple {index} must be finite, at least 1, and at least the one before"
    }
  }
}

pub fn check(shape: Shape) fails BadShape {
  match shape {
    :flat | :linear => {}
    :ramp(_, step) => if not (0.0 <= step <= 1.0) { fail :step }
    :geometric(factor) => if not is_finite_from(1.0, factor) { fail :factor }
    :multiples(multiples) => for index, multiple in multiples {
      before = if index == 0 { 1.0 } else { multiples[index - 1] }
      if not is_finite_from(before, multiple) { fail :multiple(index) }
    }
  }
}

fn is_finite_from(least: F64, number: F64) -> Bool { number.is_finite() and number >= least }

// The chance of a win after this many misses in a row. For a shape that passes `check`, it never
// falls as `start` or `misses` grows, which calibration relies on.
pub fn chance_after(shape: Shape, start: F64, misses: Size) -> F64 {
  chance = match shape {
    :flat => start
    :linear => start * F64(misses + 1)
    :ramp(after, step) => start + step * F64(max(misses - after, 0))
    // The power can overflow, and zero times infinity isn't a number.
    :geometric(factor) => if start == 0.0 { 0.0 } else { start * factor.pow(F64(misses)) }
    :multiples(multiples) => {
      reached = min(misses, multiples.size)
      if reached == 0 { start } else { start * multiples[reached - 1] }
    }
  }

  if chance < 1.0 { chance } else { 1.0 }
}

// The number of misses from which the chance follows a formula, and not a list that can jump.
pub fn smooth_from(shape: Shape) -> Size {
  if shape is :multiples(multiples) { multiples.size } else { 0 }
}
