fn first_chances(shape: Shape, start: F64) -> List<F64> {
  List.filled_by(5, misses => chance_after(shape, start, misses))
}

test "each shape climbs as it says" {
  expect first_chances(:flat, 0.25) == [0.25, 0.25, 0.25, 0.25, 0.25]
  expect first_chances(:linear, 0.25) == [0.25, 0.5, 0.75, 1.0, 1.0]
  expect first_chances(:ramp(after: 2, step: 0.25), 0.125) == [0.125, 0.125, 0.125, 0.375, 0.625]
  expect first_chances(:geometric(2.0), 0.125) == [0.125, 0.25, 0.5, 1.0, 1.0]
  expect first_chances(:multiples([1.0, 3.0]), 0.25) == [0.25, 0.25, 0.75, 0.75, 0.75]
  expect first_chances(:multiples([]), 0.25) == [0.25, 0.25, 0.25, 0.25, 0.25]
}

test "a geometric chance of zero stays zero when its power overflows" {
  expect chance_after(:geometric(2.0), 0.0, 5000) == 0.0
}

test "a shape that falls, or isn't finite, is refused" {
  expect check(:ramp(after: 0, step: each(-0.01, 6.0, F64.nan()))) fails :step
  expect check(:geometric(each(0.99, -2.0, F64.infinity(), F64.nan()))) fails :factor
  expect check(:multiples([0.5])) fails :multiple(0)
  expect check(:multiples([1.0, 3.0, each(2.0, F64.infinity(), F64.nan())])) fails :multiple(2)
}

test "a shape that only just climbs is accepted" {
  expect check(each(:ramp(after: 0, step: 0.0), :geometric(1.0), :multiples([1.0, 1.0]))) succeeds
}

type Start = F64 where 0.0 <= it <= 1.0

test "a miss never makes the odds worse" (shape: Shape, start: Start, a: Size, b: Size) {
  check(shape) catch _ { return }
  earlier = chance_after(shape, start, min(a, b))
  later = chance_after(shape, start, max(a, b))
  expect start <= earlier <= later <= 1.0
}

test "a higher start never makes the odds worse" (shape: Shape, a: Start, b: Start, misses: Size) {
  check(shape) catch _ { return }
  expect chance_after(shape, min(a, b), misses) <= chance_after(shape, max(a, b), misses)
}

type Factor = F64 where 1.0 <= it <= F64.max_value()

// This is what the proof that odds never fall takes as given.
test "a higher power of a factor is no smaller" (factor: Factor, a: Size, b: Size) {
  expect 1.0 <= factor.pow(F64(min(a, b))) <= factor.pow(F64(max(a, b)))
}

test "nor is the next power, even of a factor so near 1 that rounding could swap them" {
  factor = 1.0 + F64(each(0, 1, 2, 3, 1000)) * F64.epsilon()
  for bit in 0..=56 {
    for misses in (1 << bit) - 1..(1 << bit) + 200 {
      expect 1.0 <= factor.pow(F64(misses)) <= factor.pow(F64(misses + 1))
    }
  }
}

// And this is what the proof that level odds are exactly the rate takes as given.
test "every power of 1 is 1" (misses: Size) { expect F64(1.0).pow(F64(misses)) == 1.0 }

test "a refusal says what's wrong" {
  expect "{BadShape.step}" == "a ramp's step must be from 0 to 1"
  expect "{BadShape.factor}" == "a geometric shape's factor must be finite, and at least 1"
  expect "{BadShape.multiple(3)}"
    == "multiple 3 must be finite, at least 1, and at least the one before"
}
