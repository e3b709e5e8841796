import ./chance { Chance }
import ./counter { Counter }
import ./tiers { Tiers }
import ../test/support/rolls { Combination, every_combination }
import ../test/support/samples { loot, six_places }

test "the rarest tier's waits are calculated, and are the same as alone" {
  gold = Chance.new(0.1, limit: 14)
  [rarest, lower] = Tiers.new([gold, Chance.new(0.5)]).report(100) else panic("there are two")
  expect rarest.waits == gold.waits() and rarest.waits.samples is none and rarest.late_share == 0.0
  expect lower.waits.samples == 100 and lower.waits.longest is none
  expect rarest.rate.is_near(0.1, 1e-9) and lower.rate.is_near(0.5, 1e-9)
}

test "tiers that only win by their limits collide like clockwork" {
  // Silver is due on every 5th draw, and gold displaces it from every 10th.
  tiers = Tiers.new([Chance.new(0.1, :flat, limit: 9), Chance.new(0.2, :flat, limit: 4)])
  silver = tiers.report(10_000)[1]
  expect silver.late_share == 0.5 and silver.waits.mean == 5.0
  expect silver.waits.quantile(0.25) == 4 and silver.waits.quantile(0.75) == 6
}

test "flat tiers make a queue whose late share is known" {
  // With no limits this is the textbook Geo/Geo/1 queue. Wins arrive with chance 0.3 and are paid
  // with chance 0.8, so nothing is owed from before with chance 1 - (0.3 × 0.2) / (0.7 × 0.8).
  tiers = Tiers.new([Chance.new(0.2, :flat), Chance.new(0.3, :flat)])
  expect tiers.report(200_000)[1].late_share.is_near(1.0 - 0.8 * (1.0 - 0.06 / 0.56), 0.005)
}

test "so is that of a queue so crowded that dozens of wins are often owed" {
  // A long queue changes slowly, so its samples are alike, and the estimate is rougher.
  tiers = Tiers.new([Chance.new(0.45, :flat), Chance.new(0.53, :flat)])
  nothing_owed = 1.0 - (0.45 * 0.53) / (0.55 * 0.47)
  expect tiers.report()[1].late_share.is_near(1.0 - 0.55 * nothing_owed, 0.004)
}

test "every rarer tier delays the last one, however many there are" {
  // They all earn on every 10th draw, so the last is always paid late, and is the 8th in line.
  clockwork = Chance.new(0.1, :flat, limit: 9)
  for tier, reported in Tiers.new(List.filled(8, clockwork)).report(100) {
    expect reported.late_share == if tier == 0 { 0.0 } else { 1.0 }

    // Only the first of the 100 waits shows the place in line. All the others are 10.
    expect reported.waits.quantile(0.5) == 10 and reported.waits.quantile(0.995) == 10 + tier
  }
}

test "tiers that are won once in a billion draws can be reported on" {
  tiers = Tiers.new([Chance.new(1e-9, :flat), Chance.new(2e-9, :flat)])
  median = tiers.report(50_000)[1].waits.quantile(0.5)
  expect (F64(median) / (F64(2.0).ln() / 2e-9)).is_near(1.0, 0.02)
}

test "real draws have the waits and the late shares that are reported" {
  tiers = Tiers.new([
    Chance.new(0.1, :ramp(after: 8, step: 0.2), limit: 11),
    Chance.new(0.25, :linear, limit: 5),
    Chance.new(0.45, :flat, limit: 2),
  ])

  tier = each(0..3)
  var counter = tiers.new_counter(), rng = random.new(99)
  var seen = List<Int>(), last_paid = 0, late = 0
  for draw in 1..=600_000 {
    was_owed = counter.tiers[tier].owed > 0
    if tiers.draw(edit counter, edit rng) != tier { continue }
    seen.push(draw - last_paid)
    last_paid = draw
    late += Int(was_owed)
  }

  reported = tiers.report(200_000)[tier]
  expect reported.rate.is_near(F64(seen.size) / 600_000.0, 0.002)
  expect reported.waits.mean.is_near(F64(last_paid) / F64(seen.size), 0.05)
  expect reported.late_share.is_near(F64(late) / F64(seen.size), 0.006)
  for draws in 1..=12 {
    share = F64(seen.count(wait => wait <= draws)) / F64(seen.size)
    expect reported.waits.chance_within(draws).is_near(share, 0.006)
  }
}

// An exact model of a huge crowd of participants, as the share of them that has each counter. It
// uses the real draws, with every combination of rolls, and none of the report's code.
type Crowd = Map<Counter, F64>

// The crowd after one more draw each, split by whether that paid the tier in question.
data Outcome { paid: Crowd = Map(), unpaid: Crowd = Map(), late: F64 = 0.0 }

fn size_of(crowd: Crowd) -> F64 { crowd.values().sum() }

fn draw_each(tiers: Tiers, tier: Size, crowd: Crowd) -> Outcome {
  var outcome = Outcome {}
  for before, share_before in crowd {
    for Combination { rolls, share } in every_combination(tiers, before, share_before) {
      // There's no end to what can be owed, so the least likely counters are dropped.
      if share < 1e-13 { continue }

      var counter = copy before
      if tiers.draw_with(edit counter, rolls) == tier {
        outcome.paid.get_or_insert(counter, 0.0) += share
        if before.tiers[tier].owed > 0 { outcome.late += share }
      } else {
        outcome.unpaid.get_or_insert(counter, 0.0) += share
      }
    }
  }

  outcome
}

// A draw by a crowd that has played for long enough to have forgotten how it began.
fn settled_draw(tiers: Tiers, tier: Size) -> Outcome {
  var crowd = Map.of_pairs([(tiers.new_counter(), 1.0)])
  loop {
    outcome = draw_each(tiers, tier, crowd)
    var next = copy outcome.unpaid
    for counter, share in outcome.paid { next.get_or_insert(counter, 0.0) += share }

    moved = next.map((counter, share) => (share - (crowd.get(counter) else 0.0)).abs()).sum()
    if moved < 1e-8 { return outcome }
    crowd = next
  }
}

test "a report takes a million samples, and its shares are within 0.002 of an exact model's" {
  set_time_limit(120s)

  rates = [0.18, 0.22, 0.3]
  tiers = Tiers.new([
    Chance.new(rates[0], :flat, limit: 7),
    Chance.new(rates[1], :linear, limit: 5),
    Chance.new(rates[2], :geometric(1.5), limit: 3),
  ])

  for tier, reported in tiers.report() {
    expect reported.waits.samples == if tier == 0 { none } else { some(1_000_000) }

    // Despite the collisions, the tier is paid at its promised rate, to one part in a million.
    settled = settled_draw(tiers, tier)
    rate = size_of(settled.paid)
    expect (rate / rates[tier]).is_near(1.0, 1e-6) and (reported.rate / rate).is_near(1.0, 1e-6)
    expect (reported.waits.mean * rate).is_near(1.0, 1e-6)

    tolerance = if tier == 0 { 1e-6 } else { 0.002 }
    expect reported.late_share.is_near(settled.late / rate, tolerance)

    // Follow those who were just paid until they're paid again.
    var waiting = copy settled.paid
    for draws in 1..=20 {
      waiting = draw_each(tiers, tier, waiting).unpaid
      expect reported.waits.chance_within(draws).is_near(1.0 - size_of(waiting) / rate, tolerance)
    }
  }
}

test "the same tiers always get the same report" {
  tiers = Tiers.new([Chance.new(0.2), Chance.new(0.3)])
  expect tiers.report(1000) == tiers.report(1000)
}

test "the default report gives the estimates that its fixed seeds lead to" {
  epic = loot().report()[1]
  expect epic.late_share.is_near(0.016116, six_places)
  expect epic.waits.chance_within(5).is_near(0.233737, six_places)
}

test "a commoner tier doesn't change the reports on those above it" {
  chances = [Chance.new(0.01), Chance.new(0.2), Chance.new(0.2), Chance.new(0.5)]
  kept = each(1..4)
  expect Tiers.new(chances[..kept]).report(1000) == Tiers.new(chances).report(1000)[..kept]
}

test "a table with a tier for each of 400 prizes is reported on in good time" {
  reports = Tiers.new(List.filled(400, Chance.new(0.001, :flat))).report(2000)

  // Some rarer tier is being paid on 399 draws in a thousand.
  expect reports[399].late_share.is_near(0.399, 0.04)
}

// With this many tiers, any work for each pair of them at each sample would run out of time.
test "a report's work grows only with its tiers times its samples, whatever their rates" {
  (total, spread) = each((0.1, 1.0), (0.999, 1.0), (0.5, 1.1), (0.9, 3.0))
  weights = List.filled_by(10, band => spread.powi(band))
  bands = weights.map(weight => Chance.new(total * weight / weights.sum() / 2000.0, :flat))
  reports = Tiers.new(bands.flat_map(chance => List.filled(2000, chance))).report(20)
  expect reports.size == 20_000 and reports[1..].all(tier => tier.waits.samples == 20)

  // Delays are short beside waits this long, so as with plain dice, 1 in e is longer than the mean.
  longer = reports.sum(tier => {
    1.0 - tier.waits.chance_within(tier.waits.mean.to_int() else panic("it's finite"))
  })

  expect (longer / 20_000.0).is_near(F64(-1.0).exp(), 0.005)
}
