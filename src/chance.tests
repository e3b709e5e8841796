import random { Rng }
import ./luck { BadLuck }
import ../test/support/samples { epic, legendary, six_places, worst_roll }

// The long-run rate, multiplied out one draw at a time.
fn plain_rate(chance: Chance, luck: Luck = ordinary) -> F64 {
  var still_missing = 1.0, mean_wait = 0.0, misses = 0
  while still_missing > 1e-12 {
    mean_wait += still_missing
    still_missing *= 1.0 - chance.after(misses, luck)
    misses += 1
  }

  1.0 / mean_wait
}

fn refusal_of(rate: F64, shape: Shape, limit: Size? = none) -> UnworkableRate? {
  _ = Chance.new(rate, shape, limit) catch UnworkableRate(e) { return e }
  none
}

test "linear starts match the table that's published for Dota 2" {
  (rate, start) = each((0.05, 0.003802), (0.2, 0.055704), (0.25, 0.084744), (0.5, 0.302103))
  expect Chance.new(rate).start.is_near(start, 1e-6)
}

test "a ramp matches the soft pity that's known from Genshin Impact" {
  // It starts at 0.6%, is 6.6% on the 74th draw, and takes 62.297 draws on average.
  chance = Chance.new(1.0 / 62.297, :ramp(after: 72, step: 0.06), limit: 89)
  expect chance.start.is_near(0.006, 1e-6) and chance.after(73).is_near(0.066, 1e-6)
  expect chance.waits().longest == 90
}

test "a flat chance starts at its rate, or lower if a limit adds wins" {
  expect Chance.new(0.2, :flat).start.is_near(0.2, 1e-12)

  // Half win at once and the rest on their second draw, which is two wins in three draws.
  expect Chance.new(2.0 / 3.0, :flat, limit: 1).start.is_near(0.5, 1e-12)
}

test "plain dice show exactly their rate, whichever shape describes them" {
  shape: Shape = each(:flat, :ramp(after: 5, step: 0.0), :geometric(1.0), :multiples([1.0, 1.0]))
  expect Chance.new(0.2, shape).after(each(0, 50)) == 0.2
  for rate in [0.3, 0.75, 1e-9] { expect Chance.new(rate, shape).start == rate }
  expect Chance.new(0.2, shape, limit: 9).start.is_near(0.168343, six_places)
}

test "luck takes plain dice all the way to 1" {
  (rate, factor) = each((0.5, 2.0), (0.25, 4.0), (0.2, 5.0))
  expect Chance.new(rate, :flat).after(0, Luck(factor)) == 1.0
}

test "a rate of 1 is certain" {
  expect Chance.new(1.0, each(:flat, :linear), each(none, 0, 5)).after(0) == 1.0
}

test "a rate below what the limit pays is refused" {
  shape: Shape = each(:flat, :linear, :geometric(2.0), :multiples([2.0, 9.0]))
  rate = each(0.099, 0.0, -1.0, -F64.infinity())
  expect refusal_of(rate, shape, limit: 9) == UnworkableRate { nearest: 0.1, obstacle: :limit }
}

test "at exactly the rate that the limit pays, only the limit wins" {
  limit = each(1, 2, 6, 9, 48, 89)
  expect Chance.new(1.0 / F64(limit + 1), :linear, limit).start == 0.0
}

test "any limit offers just its own rate, unless that's too rare" (limit: Size) {
  by_limit = 1.0 / F64(limit + 1)
  refused = refusal_of(by_limit.nextafter(0.0), each(:flat, :linear, :multiples([2.0, 9.0])), limit)
  expect refused
    == if limit < 1_000_000_000 {
      UnworkableRate { nearest: by_limit, obstacle: :limit }
    } else {
      UnworkableRate { nearest: 1e-9, obstacle: :too_rare }
    }
}

test "a rate below what the shape pays is refused" {
  // From a start of 0 the chances are 0, 1/2 and 1, so the mean wait is 2.5.
  expect refusal_of(0.3, :ramp(after: 0, step: 0.5), limit: 9)
    == UnworkableRate { nearest: 0.4, obstacle: :shape }

  // Doubling takes even the smallest start to 1 in about a thousand misses.
  doubling = refusal_of(1e-4, :geometric(2.0)) else panic("it's refused")
  expect doubling.obstacle == :shape and doubling.nearest.is_near(1.0 / 1022.0, 1e-5)
}

test "a limit's own rate is workable, even if doubling would win long before that limit" {
  expect refusal_of(0.0001, :geometric(2.0), limit: 1999)
    == UnworkableRate { nearest: 0.0005, obstacle: :limit }

  chance = Chance.new(0.0005, :geometric(2.0), limit: 1999)
  expect chance.start == 0.0 and plain_rate(chance) == 0.0005
}

test "a rate between the limit's and the shape's is offered whichever is nearer" {
  expect refusal_of(0.0007, :geometric(2.0), limit: 1999)
    == UnworkableRate { nearest: 0.0005, obstacle: :shape }
  expect refusal_of(0.0008, :geometric(2.0), limit: 1999) == refusal_of(0.0008, :geometric(2.0))
}

test "a rate that's out of range is refused" {
  expect refusal_of(each(1.01, 20.0, F64.infinity()), :linear)
    == UnworkableRate { nearest: 1.0, obstacle: :above_one }

  expect refusal_of(each(9e-10, 0.0), :flat)
    == UnworkableRate { nearest: 1e-9, obstacle: :too_rare }
  expect Chance.new(F64.nan()) fails NotARate {}
  expect Chance.new(0.2, :geometric(0.5)) fails shapes.BadShape.factor
}

test "a refusal says what to do" {
  expect "{refusal_of(0.05, :linear, limit: 9) else panic("it's refused")}"
    == "the drought limit alone pays more often than the target rate; "
      + "the nearest workable rate is 0.1"

  expect "{UnworkableRate { nearest: 0.4, obstacle: :shape }}"
    == "the shape's climb alone pays more often than the target rate; "
      + "the nearest workable rate is 0.4"

  expect "{UnworkableRate { nearest: 1e-9, obstacle: :too_rare }}"
    == "the target rate is too small to draw accurately; the nearest workable rate is 1e-9"
  expect "{UnworkableRate { nearest: 1.0, obstacle: :above_one }}"
    == "the target rate is above 1; the nearest workable rate is 1"
  expect "{NotARate {}}" == "the target rate isn't a number"
}

test "every shape keeps its rate, with a limit and without" {
  shape: Shape = each(
    :flat,
    :linear,
    :ramp(after: 5000, step: 0.001),
    :geometric(1.01),
    :multiples([1.0, 4.0, 1000.0]),
  )

  rate = each(0.0003, 0.02, 0.2, 0.95)
  chance = Chance.new(rate, shape, each(none, 4000))
  expect (plain_rate(chance) / rate).is_near(1.0, 1e-7)
}

test "any rate is kept, or refused for the nearest one that is" (
  rate: F64,
  shape: Shape,
  limit: Size?,
) {
  shapes.check(shape) catch _ { return }
  if rate.is_nan() { return }

  var target = rate
  if refusal_of(rate, shape, limit) is some(refused) {
    target = refused.nearest
    expect refusal_of(target.nextafter(rate), shape, limit) == refused
  }

  chance = Chance.new(target, shape, limit)
  if target > 1e-4 { expect (plain_rate(chance) / target).is_near(1.0, 1e-6) }
}

// Generated floats are seldom a workable rate or a usable shape, so this makes them from a seed.
fn plausible_shape(edit rng: Rng) -> Shape {
  match rng.below(5) {
    0 => :flat
    1 => :linear
    2 => :ramp(after: rng.below(200), step: down_to(1e-9, edit rng))
    3 => :geometric(1.0 + 9.0 * down_to(1e-4, edit rng))
    else => :multiples(
      List.filled_by(rng.below(20), _ => 1.0 / down_to(1e-3, edit rng)).sorted_by(it => it)
    )
  }
}

// A number from `least` to 1, with each order of magnitude as likely as the next.
fn down_to(least: F64, edit rng: Rng) -> F64 { least.pow(rng.float()) }

test "a plausible chance has the rate and waits that it reports, or couldn't have been kept" (
  seed: u64,
) {
  var rng = random.new(seed)
  shape = plausible_shape(edit rng)
  limit: Size? = if rng.chance(0.5) { some(rng.below(300)) } else { none }
  var target = down_to(0.002, edit rng)
  if refusal_of(target, shape, limit) is some(refused) {
    least = plain_rate(Chance { target, start: F64.smallest_normal(), shape, limit })
    expect target < least and (refused.nearest / least).is_near(1.0, 1e-6)
    target = refused.nearest
  }

  chance = Chance.new(target, shape, limit)
  expect (plain_rate(chance) / target).is_near(1.0, 1e-6)

  reported = chance.waits()
  share = down_to(1e-3, edit rng) * 0.999
  draws = reported.quantile(share)
  expect reported.chance_within(draws - 1) < share <= reported.chance_within(draws)

  var still_missing = 1.0
  for wait in 1..=400 {
    still_missing *= 1.0 - chance.after(wait - 1)
    expect reported.chance_within(wait).is_near(1.0 - still_missing, 1e-6)
  }

  if reported.longest is some(longest) {
    expect chance.after(longest - 1) == 1.0 and (longest == 1 or chance.after(longest - 2) < 1.0)
  } else {
    expect limit is none and chance.after(Size.largest() - 1) < 1.0
  }
}

// The claims take the floor that a shape sets from the code. This asks what draws really give.
test "no start gives a rate that's nearer than the one that's offered" (seed: u64) {
  var rng = random.new(seed)
  shape = plausible_shape(edit rng)
  limit: Size = rng.below(3000)
  asked = 0.01 * down_to(0.01, edit rng)
  refused = refusal_of(asked, shape, limit) else return

  for start in [0.0, F64.smallest_normal(), down_to(F64.smallest_normal(), edit rng)] {
    real = plain_rate(Chance { target: asked, start, shape, limit })
    expect (refused.nearest - asked).abs() <= (real - asked).abs() + real * 1e-6
  }

  expect (plain_rate(Chance.new(refused.nearest, shape, limit)) / refused.nearest).is_near(
    1.0,
    1e-6,
  )
}

test "the odds that draws use never fall, however long the drought" {
  shape: Shape = each(
    :flat,
    :linear,
    :ramp(after: 72, step: 1e-17),
    :geometric(1.0 + F64.epsilon()),
    :geometric(1.5),
    :multiples([1.0, 2.0, 5.0]),
  )

  chance = Chance.new(0.01, shape, each(none, 3_000_000_000))
  var before = chance.start, misses = 0
  while misses <= Size.largest() {
    expect before <= chance.after(misses) <= 1.0
    before = chance.after(misses)
    misses += 1 + misses / 100
  }
}

test "the worst rolls win right after the limit, every time" {
  chance = Chance.new(0.3, :flat, limit: 3)
  var misses: Size = 0
  for draw in 1..=12 {
    expect chance.draw_with(edit misses, worst_roll) == (draw % 4 == 0)
  }
}

test "a chance of zero isn't won by the best roll" {
  var misses: Size = 0
  expect not Chance.new(0.1, :flat, limit: 9).draw_with(edit misses, 0.0)
}

test "a counter that's past the limit, as after the limit was lowered, wins at once" {
  (limit, saved) = each<(Size?, Size)>((9, 50), (9, Size.largest()), (none, Size.largest()))
  var misses: Size = saved
  expect Chance.new(0.2, :flat, limit).draw_with(edit misses, worst_roll) and misses == 0
}

test "a draw from a generator uses up one float, as its roll" (seed: u64) {
  chance = Chance.new(0.3, :flat, limit: 3)
  var rng = random.new(seed), misses: Size = 0
  var twin_rng = random.new(seed), twin_misses: Size = 0
  for _ in 0..30 {
    expect chance.draw(edit misses, edit rng)
      == chance.draw_with(edit twin_misses, twin_rng.float())
  }
}

test "real draws have the rate and the waits that are reported" {
  shape: Shape = each(:flat, :linear, :ramp(after: 6, step: 0.1), :geometric(1.5))
  chance = Chance.new(0.2, shape, limit: 11)

  var rng = random.new(1), misses: Size = 0, seen = List<Int>(), last_win = 0
  for draw in 1..=500_000 {
    if not chance.draw(edit misses, edit rng) { continue }
    seen.push(draw - last_win)
    last_win = draw
  }

  expect (F64(seen.size) / 500_000.0).is_near(0.2, 0.002)
  reported = chance.waits()
  expect seen.max() == reported.longest
  for draws in 1..=12 {
    share = F64(seen.count(wait => wait <= draws)) / F64(seen.size)
    expect share.is_near(reported.chance_within(draws), 0.006)
  }
}

test "a rare rate, whose climb is calculated in stretches, is kept too" {
  shape: Shape = each(:linear, :ramp(after: 300_000, step: 1e-9), :geometric(1.0001))
  expect (plain_rate(Chance.new(4e-6, shape)) / 4e-6).is_near(1.0, 1e-7)
}

test "multiples that rise in stairs too low to end a stretch keep their rate" {
  (rate, width, rise) = each((1e-3, 8, 1e-5), (1e-4, 16, 3e-5), (1e-4, 64, 1e-5))
  stairs = List.filled_by(40_000, misses => 1.0 + rise * F64(misses / width))
  expect (plain_rate(Chance.new(rate, :multiples(stairs))) / rate).is_near(1.0, 1e-7)
}

// Whether a draw wins, and the misses that it leaves.
fn outcome(chance: Chance, saved: Size, roll: Roll, luck: Luck = ordinary) -> (Bool, Size) {
  var misses = saved
  has_won = chance.draw_with(edit misses, roll, luck)
  (has_won, misses)
}

test "luck scales a flat chance, up to 1" {
  dice = Chance.new(0.2, :flat)
  for (factor, odds, winning, missing) in [(2.0, 0.4, 0.39, 0.41), (0.5, 0.1, 0.09, 0.11)] {
    expect dice.after(0, Luck(factor)).is_near(odds, six_places)
    expect outcome(dice, 0, winning, Luck(factor)) == (true, 0)
    expect outcome(dice, 0, missing, Luck(factor)) == (false, 1)
  }

  expect dice.after(0, Luck(each(10.0, F64.max_value()))) == 1.0
  expect outcome(dice, 0, 0.999, Luck(10.0)) == (true, 0)
}

test "luck scales one draw of a climb, which then goes on as after any other" {
  chance = Chance.new(0.2, :linear)
  expect chance.after(3).is_near(0.222816, six_places)
  expect chance.after(3, Luck(1.5)).is_near(0.334224, six_places)
  expect outcome(chance, 3, 0.3, Luck(1.5)) == (true, 0)
  expect chance.after(3, Luck(0.25)).is_near(0.055704, six_places)
  expect outcome(chance, 3, 0.1, Luck(0.25)) == (false, 4)
  expect chance.after(4).is_near(0.278520, six_places)
}

test "luck scales all of a ramp's chance, and not just its start" {
  chance = legendary()
  expect chance.after(75).is_near(0.185909, six_places)
  expect chance.after(75, Luck(2.0)).is_near(0.371818, six_places)
  expect chance.after(75, Luck(0.5)).is_near(0.092954, six_places)
}

test "no luck raises a chance of zero" {
  chance = Chance.new(0.25, :flat, limit: 3)
  luck = Luck(each(1000.0, F64.max_value()))
  expect chance.after(0, luck) == 0.0 and outcome(chance, 0, 0.0, luck) == (false, 1)
}

test "bad luck can't spoil a win that a limit, a climb or the counter's range makes certain" {
  (chance, due) = each<(Chance, Size)>(
    (Chance.new(0.3, :flat, limit: 3), 3),
    (Chance.new(0.3, :flat, limit: 3), 50),
    (Chance.new(0.2, :linear), 17),
    (Chance.new(0.2, :linear, limit: 30), 17),
    (Chance.new(1.0, :flat), 0),
    (Chance.new(0.2, :flat), Size.largest()),
  )

  luck = Luck(each(0.999, 0.5, F64.from_bits(1)))
  expect chance.forecast(due).countdown() == 1
  expect chance.after(due, luck) == 1.0 and outcome(chance, due, worst_roll, luck) == (true, 0)
}

test "bad luck scales the last chance that isn't certain" {
  expect Chance.new(0.2, :linear).after(16, Luck(0.5)).is_near(0.473484, six_places)
}

test "a lucky draw takes one float, and wins if that's below the chance that's shown" (seed: u64) {
  chance = Chance.new(0.2, :linear, limit: 6)
  var rng = random.new(seed), twin = random.new(seed), misses: Size = 0
  for _ in 0..10 {
    for factor in [1e-9, 0.5, 1.0, 3.0, 1e9] {
      shown = chance.after(misses, Luck(factor))
      expect chance.draw(edit misses, edit rng, Luck(factor)) == (twin.float() < shown)
    }
  }

  expect rng.next() == twin.next()
}

test "a refused luck leaves the misses and the generator as they were" {
  factor = each(0.0, -1.0, F64.infinity(), F64.nan())
  chance = Chance.new(0.2)
  var misses: Size = 3, rng = random.new(1), twin = random.new(1), refusals = 0
  _ = chance.draw(edit misses, edit rng, Luck(factor)) catch BadLuck(_) { refusals += 1 }
  _ = chance.draw_with(edit misses, 0.0, Luck(factor)) catch BadLuck(_) { refusals += 1 }
  expect refusals == 2 and misses == 3 and rng.next() == twin.next()
}

test "lasting luck moves the long-run rate, though not in proportion" {
  (chance, factor, rate) = each(
    (Chance.new(0.2, :flat), 2.0, 0.4),
    (epic(), 2.0, 0.161917),
    (legendary(), 2.0, 0.019822),
    (epic(), 0.5, 0.114623),
    (legendary(), 0.5, 0.014035),
  )

  luck = Luck(factor)
  expect plain_rate(chance, luck).is_near(rate, six_places)

  var rng = random.new(1), misses: Size = 0, wins = 0
  for _ in 0..1_000_000 { wins += Int(chance.draw(edit misses, edit rng, luck)) }
  expect (F64(wins) / 1e6).is_near(rate, rate * 0.02)
}
