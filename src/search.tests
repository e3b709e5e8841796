test "it finds the first number that passes, or else the last" {
  threshold = each(0..12)
  expect first_where(2, 9, n => n >= threshold) == threshold.clamp(2, 9)
}
