test "a first chance that rounds down is still reached by one draw, and by two" {
  chance = each(0.2, 1e-17)
  first = FirstDraw { chance }
  expect 1.0 - (1.0 - chance) < chance
  expect first.chance_within(0, () => 1.0) == 0.0
  expect first.chance_within(each(1, 2), () => 1.0 - chance) == chance
  expect first.quantile(chance, () => 2) == 1
}

test "one that rounds up isn't enough for the share that it rounds to" {
  first = FirstDraw { chance: 0.3 }
  rounded = 1.0 - (1.0 - first.chance)
  expect first.chance_within(1, () => 1.0 - first.chance) < rounded
  expect first.quantile(rounded, () => 1) == 2
}
