import ./chance { Chance }
import ./tiers { Tiers }

test "the rarest tier's waits are calculated, and are the same as alone" {
  gold = Chance.new(0.1, limit: 14)
  [rarest, lower] = Tiers.new([gold, Chance.new(0.5)]).report(100) else panic("there are two")
  expect rarest.waits == gold.waits() and rarest.waits.samples is none and rarest.late_share == 0.0
  expect lower.waits.samples == 100 and lower.waits.longest is none
  expect rarest.rate.is_near(0.1, 1e-9) and lower.rate.is_near(0.5, 1e-9)
}

test "tiers that only win by their limits collide like clockwork" {
  // Silver is due on every 5th draw, and gold displaces it from every 10th.
  tiers = Tiers.new([Chance.new(0.1, :flat, limit: 9), Chance.new(0.2, :flat, limit: 4)])
  silver = tiers.report(10_000)[1]
  expect silver.late_share == 0.5 and silver.waits.mean == 5.0
  expect silver.waits.quantile(0.25) == 4 and silver.waits.quantile(0.75) == 6
}

test "flat tiers make a queue whose late share is known" {
  // With no limits this is the textbook Geo/Geo/1 queue. Wins arrive with chance 0.3 and are paid
  // with chance 0.8, so nothing is owed from before with chance 1 - (0.3 × 0.2) / (0.7 × 0.8).
  tiers = Tiers.new([Chance.new(0.2, :flat), Chance.new(0.3, :flat)])
  expect tiers.report(200_000)[1].late_share.is_near(1.0 - 0.8 * (1.0 - 0.06 / 0.56), 0.005)
}

test "tiers that are won once in a billion draws can be reported on" {
  tiers = Tiers.new([Chance.new(1e-9, :flat), Chance.new(2e-9, :flat)])
  median = tiers.report(50_000)[1].waits.quantile(0.5)
  expect (F64(median) / (F64(2.0).ln() / 2e-9)).is_near(1.0, 0.02)
}

test "real draws have the waits and the late shares that are reported" {
  tiers = Tiers.new([
    Chance.new(0.1, :ramp(after: 8, step: 0.2), limit: 11),
    Chance.new(0.25, :linear, limit: 5),
    Chance.new(0.45, :flat, limit: 2),
  ])

  tier = each(0..3)
  var counter = tiers.new_counter(), rng = random.new(99)
  var seen = List<Int>(), last_paid = 0, late = 0
  for draw in 1..=600_000 {
    was_owed = counter.tiers[tier].owed > 0
    if tiers.draw(edit counter, edit rng) != tier { continue }
    seen.push(draw - last_paid)
    last_paid = draw
    late += Int(was_owed)
  }

  reported = tiers.report(200_000)[tier]
  expect reported.rate.is_near(F64(seen.size) / 600_000.0, 0.002)
  expect reported.waits.mean.is_near(F64(last_paid) / F64(seen.size), 0.05)
  expect reported.late_share.is_near(F64(late) / F64(seen.size), 0.006)
  for draws in 1..=12 {
    share = F64(seen.count(wait => wait <= draws)) / F64(seen.size)
    expect reported.waits.chance_within(draws).is_near(share, 0.006)
  }
}
