type Wins = Int where 0 <= it <= 20

test "a spread has the shares, the mean and the variance of its crowd" (crowd: List<Wins>) {
  if crowd.is_empty() { return }

  var spread = Spread.empty()
  for wins in crowd { spread.add(wins) }

  size = F64(crowd.size)
  expect spread.shares_from(15)
    == List.filled_by(16, fewest => F64(crowd.count(wins => wins >= fewest)) / size)

  mean = crowd.sum(wins => F64(wins)) / size
  expect spread.mean().is_near(mean, 1e-12)
  expect spread.variance().is_near(crowd.sum(wins => F64(wins).powi(2)) / size - mean * mean, 1e-9)
}
