import bytes { Bytes }
import codec
import json { Json }
import random
import ./luck { BadLuck }
import ../test/support/samples { best_roll, flat_tiers, loot, on_misses, worst_roll }

fn gold_and_silver() -> Tiers {
  Tiers.new([Chance.new(0.2, :flat, limit: 5), Chance.new(0.4, :flat, limit: 2)])
}

// Plays a newcomer's draws. Each letter says which tiers roll a win: Gold, Silver, Both or neither.
fn play(winners: Str) -> Text {
  tiers = gold_and_silver()
  var counter = tiers.new_counter(), paid = ""
  for letter in winners.chars {
    gold = if letter is 'G' | 'B' { best_roll } else { worst_roll }
    silver = if letter is 'S' | 'B' { best_roll } else { worst_roll }
    won = tiers.draw_with(edit counter, [gold, silver])
    paid.add(if won is some(tier) { ["G", "S"][tier] } else { "." })
  }

  paid
}

test "when two guarantees meet, the rarer is paid, and the other on the next draw" {
  expect play(".............") == "..S..GS.S..GS"
}

test "a guarantee stays owed through a run of rarer wins" { expect play("..GG..") == "..GGSS" }

test "a rarer win doesn't put off a lower tier's guarantee" { expect play("G..") == "G.S" }

test "rolled wins that were displaced are all paid" { expect play("BB...") == "GGSSS" }

test "tiers that can't all be honored are refused" {
  expect flat_tiers([]) fails :empty
  expect flat_tiers([0.01, 0.2, 0.1]) fails :out_of_order(2)
  expect flat_tiers([0.6, 0.7]) fails :overfull(_)
  expect flat_tiers([0.1, 0.3, 0.6]) fails :overfull(_)
  expect flat_tiers([0.08, 0.35, 0.57]) fails :overfull(_)
}

test "it's the promised rates that fill a table, however low the chances start" {
  chances = [Chance.new(0.5, :linear), Chance.new(0.5, :flat, limit: 1)]
  expect Tiers.new(chances) fails :overfull(total) and total == 1.0
}

test "ties, a nearly full table and one certain tier are accepted" {
  expect Tiers.new([Chance.new(0.2, :linear), Chance.new(0.2, :flat), Chance.new(0.2)]) succeeds
  expect flat_tiers([0.4, 0.599]) succeeds
  expect flat_tiers([1.0]) succeeds
}

test "tiers must leave one draw in a million to miss" {
  rarer = each<List<F64>>([0.4], [0.1, 0.3], [0.1, 0.1, 0.1, 0.1])
  expect flat_tiers(rarer + [0.6 - 1.001e-6]) succeeds
  expect flat_tiers(rarer + [0.6 - 0.999e-6]) fails :overfull(total)
    and total.is_near(1.0 - 0.999e-6, 1e-12)
}

test "a counter for another number of tiers is refused, and left as it was" {
  size = each(0, 1, 3)
  before = Counter { tiers: List.filled(size, Tally { misses: 1, owed: 1 }) }
  var counter = copy before, rng = random.new(1)
  expect gold_and_silver().draw(edit counter, edit rng) fails WrongCounter {
    expected_tiers: 2,
    found_tiers,
  } and found_tiers == size

  expect counter == before
}

test "a draw that refuses a counter has still taken a float for each of its own tiers" {
  var counter = on_misses([1, 2, 3]), rng = random.new(1), twin = random.new(1)
  expect loot().draw(edit counter, edit rng) fails WrongCounter {
    expected_tiers: 2,
    found_tiers: 3,
  }

  expect counter == on_misses([1, 2, 3])

  for _ in 0..2 { _ = twin.float() }
  expect rng.next() == twin.next()
}

type Debt = Size where it <= 1_000_000

test "a draw from a generator gives each tier the next roll, whatever is owed" (
  seed: u64,
  debts: [Debt; 2],
) {
  tiers = gold_and_silver()
  var counter = Counter { tiers: debts.map(owed => Tally { owed }) }, rng = random.new(seed)
  var twin = copy counter, twin_rng = random.new(seed)
  for _ in 0..30 {
    rolls: List<Roll> = [twin_rng.float(), twin_rng.float()]
    expect tiers.draw(edit counter, edit rng) == tiers.draw_with(edit twin, rolls)
    expect counter == twin
  }
}

test "each tier's roll is a whole float of its own" (seed: u64, tiers: u8) {
  var rng = random.new(seed), twin = random.new(seed)
  for roll in roll_each(tiers, edit rng) { expect roll == twin.float() }
  expect rng.next() == twin.next()
}

test "a thousand displaced wins are all paid" {
  tiers = gold_and_silver()
  var counter = tiers.new_counter(), rng = random.new(1)
  for _ in 0..1000 {
    expect tiers.draw_with(edit counter, [best_roll, best_roll]) == 0
  }

  var paid = 0, earned = 1000
  while tiers.draw(edit counter, edit rng) is some(tier) {
    paid += Int(tier == 1)
    earned += Int(counter.tiers[1].misses == 0)
  }

  expect paid == earned
}

data Player is Json, Bytes { counter: Counter }

test "what's owed survives being saved" {
  tiers = gold_and_silver()
  var player = Player { counter: tiers.new_counter() }
  expect tiers.draw_with(edit player.counter, [best_roll, best_roll]) == 0

  var loaded = json.decode<Player>(json.encode(player))
  expect tiers.draw_with(edit loaded.counter, [worst_roll, worst_roll]) == 1
}

// Both fields have a default, so after a rename, old saves would load with nothing owed.
test "counters that were saved by this version still load" {
  player = Player {
    counter: Counter { tiers: [Tally { misses: 4 }, Tally { misses: 1, owed: 3 }] },
  }

  saved_json = `{"counter":{"tiers":[{"misses":4,"owed":0},{"misses":1,"owed":3}]}}`
  saved_bytes = codec.from_hex("818f4281ae61a2022248b3fc04000103") else panic("it's hex")
  expect json.try_decode<Player>(saved_json) == player
  expect bytes.try_decode<Player>(saved_bytes) == player
}

test "a number that's missing from a saved tally reads as 0" {
  var counter = json.decode<Player>(`{"counter":{"tiers":[{"misses":4},{"owed":2}]}}`).counter
  expect counter.tiers == [Tally { misses: 4, owed: 0 }, Tally { misses: 0, owed: 2 }]

  tiers = loot()
  expect List.filled_by(3, _ => tiers.draw_with(edit counter, [0.999, 0.999])) == [1, 1, none]
  expect counter == on_misses([7, 3])
}

test "a guarantee that was displaced outlives its limit" {
  var counter = Counter { tiers: [Tally { misses: 5 }, Tally { misses: 2 }] }
  expect gold_and_silver().draw_with(edit counter, [worst_roll, worst_roll]) == 0
  expect flat_tiers([0.01, 0.02]).draw_with(edit counter, [worst_roll, worst_roll]) == 1
}

test "tallies that are past their lowered limits are paid at once, rarest first" {
  var counter = Counter { tiers: [Tally { misses: 80 }, Tally { misses: Size.largest() }] }
  expect gold_and_silver().draw_with(edit counter, [worst_roll, worst_roll]) == 0
  expect gold_and_silver().draw_with(edit counter, [worst_roll, worst_roll]) == 1
  expect counter.tiers == [Tally { misses: 1 }, Tally { misses: 1 }]
}

test "crowded tiers are each paid at their promised rate" {
  tiers = Tiers.new([
    Chance.new(0.05, :ramp(after: 20, step: 0.1), limit: 29),
    Chance.new(0.15, :geometric(1.5), limit: 11),
    Chance.new(0.3, :linear),
    Chance.new(0.4, :flat, limit: 3),
  ])

  var counter = tiers.new_counter(), rng = random.new(7), paid = [0; 4]
  for _ in 0..1_000_000 {
    if tiers.draw(edit counter, edit rng) is some(tier) { paid[tier] += 1 }
  }

  for tier, promised in [0.05, 0.15, 0.3, 0.4] {
    expect (F64(paid[tier]) / 1e6).is_near(promised, 0.001)
  }
}

test "a refusal says what's wrong" {
  expect "{BadTiers.out_of_order(2)}"
    == "tier 2 is rarer than the one before; list the rarest first"
  expect "{BadTiers.overfull(1.25)}"
    == "the rates add up to 1.25, but must leave room for draws that miss"

  expect "{WrongCounter { expected_tiers: 2, found_tiers: 3 }}"
    == "the counter has 3 tiers instead of 2"
}

test "one luck goes for every tier" {
  tiers = loot()
  var counter = on_misses([75, 4])
  expect tiers.draw_with(edit counter, [0.3, 0.15]) is none and counter == on_misses([76, 5])

  counter = on_misses([75, 4])
  expect tiers.draw_with(edit counter, [0.1, 0.04], Luck(0.5)) == 1
    and counter == on_misses([76, 0])

  counter = on_misses([75, 4])
  expect tiers.draw_with(edit counter, [0.3, 0.15], Luck(2.0)) == 0
  expect counter.tiers == [Tally {}, Tally { owed: 1 }]
  expect tiers.draw_with(edit counter, [0.9, 0.9]) == 1
}

test "a luck of 1 changes nothing, and no luck changes what's taken from the generator" {
  tiers = loot()
  (seed, factor) = (each(1, 2027), each(1.0, 3.0, 0.25))
  var plain = tiers.new_counter(), plain_rng = random.new(seed)
  var lucky = tiers.new_counter(), lucky_rng = random.new(seed)
  plain_draws = List.filled_by(1000, _ => (tiers.draw(edit plain, edit plain_rng), copy plain))
  lucky_draws =
    List.filled_by(1000, _ => (tiers.draw(edit lucky, edit lucky_rng, Luck(factor)), copy lucky))

  expect (plain_draws == lucky_draws) == (factor == 1.0)
  expect plain_rng.next() == lucky_rng.next()
}

test "a refused luck leaves the counter and the generator as they were" {
  factor = each(0.0, -1.0, F64.infinity(), F64.nan())
  tiers = loot()
  var counter = on_misses([75, 4]), rng = random.new(1), twin = random.new(1), refusals = 0
  _ = tiers.draw(edit counter, edit rng, Luck(factor)) catch BadLuck(_) { refusals += 1 }
  _ = tiers.draw_with(edit counter, [0.0, 0.0], Luck(factor)) catch BadLuck(_) { refusals += 1 }
  expect refusals == 2 and counter == on_misses([75, 4]) and rng.next() == twin.next()
}

test "the worst luck keeps every guarantee, and pays what's owed" {
  tiers = loot()
  cursed = Luck(F64.from_bits(1))
  var counter = on_misses([89, 9])
  expect List.filled_by(3, _ => tiers.draw_with(edit counter, [worst_roll, worst_roll], cursed))
    == [0, 1, none]
}

test "wins that pile up while luck overfills a table are all paid afterward" {
  tiers = flat_tiers([0.2, 0.4])
  var counter = tiers.new_counter(), rng = random.new(1)
  for _ in 0..1000 { expect tiers.draw(edit counter, edit rng, Luck(10.0)) == 0 }

  var paid = 0
  while tiers.draw_with(edit counter, [worst_roll, worst_roll]) == 1 { paid += 1 }
  expect paid == 1000
}

test "one lucky draw can earn all of 400 tiers, which are then paid in order" {
  tiers = flat_tiers(List.filled(400, 0.002))
  rolls = List<Roll>.filled(400, 0.999)
  var counter = tiers.new_counter()
  expect tiers.draw_with(edit counter, rolls, Luck(1000.0)) == 0
  expect counter.tiers == [Tally {}] + List.filled(399, Tally { owed: 1 })

  for tier in 1..400 { expect tiers.draw_with(edit counter, rolls) == tier }
  expect tiers.draw_with(edit counter, rolls) is none
}
