// How a chance climbs as the misses pile up.

// The comments call the chance of the first draw after a win `start`.
pub type Shape =
  // The chance stays at start, so only a limit shortens a drought.
  | flat
  // Each miss adds start again: start, 2 × start, 3 × start and so on.
  | linear
  // The first `after` misses change nothing, and each later one adds `step`.
  | ramp(after: Size, step: F64)
  // Each miss multiplies the chance by this factor.
  | geometric(F64)
  // Multiples of start for after one miss, two misses and so on. The last one holds from then on.
  | multiples(List<F64>)

// A shape whose chance would fall, or wouldn't be a number.
pub type BadShape = step | factor | multiple(index: Size)

pub BadShape is Shown {
  fn text(self) -> Text {
    match self {
      :step => "a ramp's step must be from 0 to 1"
      :factor => "a geometric shape's factor must be finite, and at least 1"
      :multiple(index) => "multiple {index} must be finite, at least 1, and at least the one before"
    }
  }
}

pub fn check(shape: Shape) fails BadShape {
  claim succeeds == is_sound(shape)

  // A refusal names the part that's wrong.
  claim if fails :step { shape is :ramp(_, _) }
  claim if fails :factor { shape is :geometric(_) }
  claim if fails :multiple(index) {
    shape is :multiples(multiples)
      and index < multiples.size
      and not (1.0 <= multiples[index] <= F64.max_value()
        and (index == 0 or multiples[index - 1] <= multiples[index]))
  }

  match shape {
    :flat | :linear => {}
    :ramp(_, step) => if not (0.0 <= step <= 1.0) { fail :step }
    :geometric(factor) => if not is_finite_from(1.0, factor) { fail :factor }
    :multiples(multiples) => for index, multiple in multiples {
      before = if index == 0 { 1.0 } else { multiples[index - 1] }
      if not is_finite_from(before, multiple) { fail :multiple(index) }
    }
  }
}

// The shapes that never fall.
pub spec fn is_sound(shape: Shape) -> Bool {
  match shape {
    :flat | :linear => true
    :ramp(_, step) => 0.0 <= step <= 1.0
    :geometric(factor) => 1.0 <= factor <= F64.max_value()
    :multiples(multiples) => every index, multiple in multiples {
      1.0 <= multiple <= F64.max_value()
        and every earlier in 0..index { multiples[earlier] <= multiple }
    }
  }
}

// The shapes that never climb. The prover can't follow `pow`, so that a factor of 1 has powers of 1
// is only tested.
pub spec fn is_level(shape: Shape) -> Bool {
  match shape {
    :flat => true
    :linear => false
    :ramp(_, step) => step == 0.0
    :geometric(factor) => factor == 1.0 and every misses: Size { factor.pow(F64(misses)) == 1.0 }
    :multiples(multiples) => every multiple in multiples { multiple == 1.0 }
  }
}

fn is_finite_from(least: F64, number: F64) -> Bool { number.is_finite() and number >= least }

// The chance of a win after this many misses in a row. For a shape that passes `check`, it never
// falls as `start` or `misses` grows, which calibration relies on.
pub fn chance_after(shape: Shape, start: F64, misses: Size) -> F64 {
  claim if is_sound(shape) and 0.0 <= start <= 1.0 {
    promised = promised_chance(shape, start, misses)
    result == if promised < 1.0 { promised } else { 1.0 }
  }

  chance = match shape {
    :flat => start
    :linear => start * F64(misses + 1)
    :ramp(after, step) => start + step * F64(max(misses - after, 0))
    // The power can overflow, and zero times infinity isn't a number.
    :geometric(factor) => if start == 0.0 { 0.0 } else { start * factor.pow(F64(misses)) }
    :multiples(multiples) => {
      reached = min(misses, multiples.size)
      if reached == 0 { start } else { start * multiples[reached - 1] }
    }
  }

  if chance < 1.0 { chance } else { 1.0 }
}

// The table of shapes in README.md, before it's capped at 1.
spec fn promised_chance(shape: Shape, start: F64, misses: Size) -> F64 {
  match shape {
    :linear => start * F64(misses + 1)
    :ramp(after, step) if misses > after => start + step * F64(misses - after)
    :geometric(factor) if start > 0.0 => start * factor.pow(F64(misses))
    :multiples(multiples) if 1 <= misses <= multiples.size => start * multiples[misses - 1]
    :multiples(multiples) if 1 <= multiples.size < misses => start * multiples[multiples.size - 1]
    else => start
  }
}

// The number of misses from which the chance follows a formula, and not a list that can jump.
pub fn smooth_from(shape: Shape) -> Size {
  if shape is :multiples(multiples) { multiples.size } else { 0 }
}

// The prover can't follow `pow`, so it's given this fact about a geometric shape, which is tested.
pub spec fn powers_rise(shape: Shape, fewer: Size, more: Size) -> Bool {
  if shape is :geometric(factor) { 1.0 <= factor.pow(F64(fewer)) <= factor.pow(F64(more)) }
}

pub proof fn never_falls(shape: Shape, start: F64, fewer: Size, more: Size) {
  require is_sound(shape), 0.0 <= start <= 1.0, fewer <= more, powers_rise(shape, fewer, more)

  claim start <= chance_after(shape, start, fewer) <= chance_after(shape, start, more) <= 1.0

  match shape {
    :flat => {}
    :linear => {
      floats_keep_order(fewer + 1, more + 1)
      scaling_keeps_order(start, F64(fewer + 1), F64(more + 1))
    }
    :ramp(after, step) => steps_keep_order(start, step, max(fewer - after, 0), max(more - after, 0))
    :geometric(factor) => if start > 0.0 {
      scaling_keeps_order(start, factor.pow(F64(fewer)), factor.pow(F64(more)))
    }
    :multiples(multiples) => {
      // A sound list is in order, and the multiple before its first is 1.
      (early, late) = (min(fewer, multiples.size), min(more, multiples.size))
      if late > 0 {
        low = if early == 0 { 1.0 } else { multiples[early - 1] }

        // So the later multiple scales the start at least as much.
        scaling_keeps_order(start, low, multiples[late - 1])
      }
    }
  }
}

pub proof fn stays_level(shape: Shape, start: F64, misses: Size) {
  require is_level(shape), 0.0 < start <= 1.0

  claim chance_after(shape, start, misses) == start

  match shape {
    :flat | :linear => {}
    :ramp(after, step) => prove step * F64(max(misses - after, 0)) == 0.0
    :geometric(factor) => prove factor.pow(F64(misses)) == 1.0
    :multiples(multiples) => if misses > 0 and multiples.size > 0 {
      prove multiples[min(misses, multiples.size) - 1] == 1.0
    }
  }
}

proof fn scaling_keeps_order(start: F64, low: F64, high: F64) {
  require 0.0 <= start <= 1.0, 1.0 <= low <= high, start > 0.0 or high <= F64.max_value()

  claim start <= start * low <= start * high
}

proof fn steps_keep_order(start: F64, step: F64, low: Size, high: Size) {
  require 0.0 <= start <= 1.0, 0.0 <= step <= 1.0, low <= high

  claim start <= start + step * F64(low) <= start + step * F64(high)
}

proof fn floats_keep_order(low: Int, high: Int) {
  require 0 <= low <= high <= 1 << 60

  claim F64(min(low, 1)) <= F64(low) <= F64(high) <= 2e18
}
