fn level(chance: F64, limit: Size) -> Waits {
  of_climb(misses => if misses >= limit { 1.0 } else { chance })
}

test "a fair coin" {
  waits = level(0.5, Size.largest())
  expect waits.mean.is_near(2.0, 1e-12) and waits.longest is none
  expect waits.chance_within(each(0, -1, Int.min_value())) == 0.0
  expect waits.chance_within(3).is_near(0.875, 1e-12)
  expect waits.chance_within(Int.max_value()) == 1.0
  expect [0.01, 0.4, 0.6, 0.9, 0.99].map(share => waits.quantile(share)) == [1, 1, 2, 4, 7]
}

test "a win that only ever comes by the limit" {
  waits = level(0.0, 9)
  expect waits.mean == 10.0 and waits.longest == 10
  expect waits.chance_within(9) == 0.0 and waits.chance_within(10) == 1.0
  expect waits.quantile(each(0.001, 0.999)) == 10
}

test "the longest wait is one more than the limit, however far off that is" (limit: Size) {
  expect level(0.5, limit).longest == if limit < Size.largest() { some(limit + 1) } else { none }
}

test "a win on every draw" {
  waits = level(0.0, 0)
  expect waits.mean == 1.0 and waits.longest == 1 and waits.quantile(0.5) == 1
}

test "a climb that's billions of draws long stays small, and has the mean that theory gives" {
  // For a small slope, the mean is close to the square root of pi / (2 × slope).
  waits = of_climb(misses => if misses == Size.largest() { 1.0 } else { 1e-18 * F64(misses + 1) })
  expect (waits.mean / 1_253_314_137.3).is_near(1.0, 1e-7)
  expect waits.stretches.size < 50_000
}

test "stretches agree with multiplying out one draw at a time" {
  slope = each(1e-2, 1e-5, 1e-9)
  limit = each(7, 5000, 400_000)
  waits = of_climb(misses => if misses >= limit { 1.0 } else { min(slope * F64(misses + 1), 1.0) })

  var reach = 1.0, mean = 0.0
  for draw in 1..=limit {
    mean += reach
    reach *= 1.0 - min(slope * F64(draw), 1.0)
    if draw < 100 or draw % 97 == 0 { expect waits.chance_within(draw).is_near(1.0 - reach, 1e-7) }
  }

  expect (waits.mean / (mean + reach)).is_near(1.0, 1e-7)
}

fn counts_of(sample: [Int]) -> Map<Int, Int> {
  var counts = Map<Int, Int>()
  for wait in sample { counts.increment(wait) }
  counts
}

test "waits from a sample" {
  waits = of_sample(counts_of([9, 2, 5, 2]), 4.0)
  expect waits.mean == 4.0 and waits.samples == 4 and waits.longest is none
  expect [1, 2, 4, 5, 8, 9].map(draws => waits.chance_within(draws))
    == [0.0, 0.5, 0.5, 0.75, 0.75, 1.0]
  expect [0.1, 0.5, 0.51, 0.99].map(share => waits.quantile(share)) == [2, 2, 5, 9]
}

type Wait = Int where 1 <= it <= 1_000_000_000_000

test "waits from any sample have that sample's shares" (sample: List<Wait>) {
  if sample.is_empty() { return }

  waits = of_sample(counts_of(sample.map(wait => Int(wait))), 1.0)
  for wait in sample {
    for draws in wait - 1..=wait + 1 {
      share = F64(sample.count(other => other <= draws)) / F64(sample.size)
      expect waits.chance_within(draws).is_near(share, 1e-12)
    }
  }
}

type Share = F64 where 0.0 < it < 1.0

test "a quantile is the fewest draws that cover its share" (
  chance: Share,
  share: Share,
  limit: Size,
) {
  waits = level(chance, limit)
  draws = waits.quantile(share)
  expect waits.chance_within(draws - 1) < share <= waits.chance_within(draws)
}
