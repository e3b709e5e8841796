test "a luck that isn't a finite number above 0 is refused" {
  factor = each(0.0, -0.0, -1.0, F64.infinity(), -F64.infinity(), F64.nan())
  expect Luck(factor) fails BadLuck(refusal) and refusal.factor.bits() == factor.bits()
}

test "any other is accepted, however small or large" {
  factor = each(F64.from_bits(1), 0.5, 1.0, 1000.0, F64.max_value())
  expect Luck(factor).factor == factor
}

test "a refusal says what's wrong" {
  expect "{BadLuck { factor: -1.0 }}" == "luck must be a finite number above 0, and not -1"
}
