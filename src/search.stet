// Finds by bisection the first number from `low` to `high` that passes a test, given that all the
// ones after it pass too. It takes `high` to pass, without testing it.
pub fn first_where(low: Int, high: Int, passes: fn(Int) -> Bool) -> Int {
  require 0 <= low <= high

  var from = low, to = high
  while from < to {
    middle = from + (to - from) / 2
    if passes(middle) { to = middle } else { from = middle + 1 }
  }

  to
}
