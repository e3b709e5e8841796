// How many wins of a tier a participant will have been paid, after each of their next draws.
//
// Nothing that's worked out for a draw depends on how many more were asked for. So a question about
// 10 draws and one about 100 agree about the first 10 to the last bit.

import random { Rng }
import ./chance { Chance }
import ./counter { Tally }
import ./forecast/drought { reach_by_draw }
import ./outlook { Outlook }
import ./forecast/spread { Spread }

// An estimate's tolerance is this many standard errors, which 7 in a million estimates exceed.
const standard_errors = 4.5

// The highest variance that a yes or no can have.
const chance_variance = 0.25

// How many participants are simulated between two looks at whether that's enough.
const batch = 2500

// Rolls are whole numbers here, since that's faster.
const roll_bits = 53
const bucket_bits = 10

// Picks waits at random. `Waits` can too, but takes many times as long over each.
type WaitTable {
  // For each number of draws, how many of the rolls give a longer wait. The last is 0.
  longer: List<u64>,
  // The rolls are split into equal buckets, and this is the shortest wait in each.
  shortest: [u16; 1 << bucket_bits],
}

// A wait that goes past `draws` is given as one draw longer than that.
fn WaitTable.new(chance: Chance, misses: Size, draws: Size) -> WaitTable {
  longer = (reach_by_draw(chance, misses, draws) + [0.0]).map(reach => {
    u64(reach.ldexp(roll_bits).to_int() else panic("a chance is from 0 to 1"))
  })

  var shortest = [u16(0); 1 << bucket_bits]
  for bucket, edit wait in shortest {
    wait = u16(longer.partition_point(rolls => rolls >> (roll_bits - bucket_bits) > u64(bucket)))
  }

  WaitTable { longer, shortest }
}

inline fn WaitTable.pick(self, edit rng: Rng) -> Int {
  roll = rng.next() >> (64 - roll_bits)
  var wait = Int(@shortest[roll >> (roll_bits - bucket_bits)])
  while @longer[wait] > roll { wait += 1 }
  wait
}

// One tier, as a simulated participant starts on it.
type Earner { owed: Size, first: WaitTable, later: WaitTable }

// Adds to each draw the wins that it earns. Those that are owed already go with draw 1.
fn Earner.earn(self, edit rng: Rng, edit by_draw: [Int]) {
  // Each draw pays only one, so a larger debt makes no difference, and could overflow.
  by_draw[1] += min(@owed, by_draw.size)

  var draw = @first.pick(edit rng)
  while draw < by_draw.size {
    by_draw[draw] += 1
    draw += @later.pick(edit rng)
  }
}

fn earners_of(chances: [Chance], tallies: [Tally], draws: Size) -> List<Earner> {
  require 1 <= chances.size == tallies.size

  List.filled_by(chances.size, tier => Earner {
    owed: tallies[tier].owed,
    first: WaitTable(chances[tier], tallies[tier].misses, draws),
    later: WaitTable(chances[tier], 0, draws),
  })
}

// Estimates the chance that the last of these tiers has paid at least `wins` times, after each
// number of draws from 0 to `draws`. The tolerance alone says how many participants that takes. So
// no counter is slower than another, and the chances agree, since they're all of the same crowd.
pub fn estimate_chances(
  chances: [Chance],
  tallies: [Tally],
  draws: Size,
  wins: Int,
  tolerance: F64,
) -> List<F64> {
  earners = earners_of(chances, tallies, draws)

  // This counts the participants by the draw that paid them that win. The last count is the rest.
  var by_draw = List.filled(draws + 2, 0), simulated = 0
  while not is_enough(simulated, chance_variance, tolerance) {
    for participant in simulated..simulated + batch {
      by_draw[play(earners, participant, draws).partition_point(paid => paid < wins)] += 1
    }

    simulated += batch
  }

  for draw in 1..=draws { by_draw[draw] += by_draw[draw - 1] }
  by_draw[..=draws].map(reached => F64(reached) / F64(simulated))
}

// Estimates how many times this many draws pay the last of these tiers, on average.
pub fn estimate_wins(chances: [Chance], tallies: [Tally], draws: Size, tolerance: F64) -> F64 {
  if draws == 0 { return 0.0 }

  earners = earners_of(chances, tallies, draws)
  outlook = Outlook(chances, tallies, draws)
  mean_wins(outlook, tolerance, participant => play(earners, participant, draws)[draws])
}

// Averages the wins of as many participants as it takes to keep the tolerance.
pub fn mean_wins(outlook: Outlook, tolerance: F64, wins_of: fn(Int) -> Int) -> F64 {
  var seen = Spread.empty(), simulated = 0
  loop {
    for participant in simulated..simulated + batch { seen.add(wins_of(participant)) }
    simulated += batch
    if is_enough(simulated, variance_to_allow(seen, outlook, tolerance), tolerance) {
      return seen.mean()
    }
  }
}

// The variance of the wins can be far higher than a chance's, as when a long run of rarer wins that
// are owed may or may not have ended. A sample that has too few of the lucky understates it along
// with the mean, so this allows for as many more as would put the mean outside the tolerance.
fn variance_to_allow(seen: Spread, outlook: Outlook, tolerance: F64) -> F64 {
  // Above 1, the tolerance is a share of the true mean, which may be below the sample's.
  unit = max(seen.mean() / (1.0 + tolerance), 1.0)
  unseen = min(tolerance * unit, outlook.highest_mean) * outlook.windfall
  max((seen.variance() + unseen) / unit.powi(2), chance_variance)
}

// Whether the mean of this many participants keeps the tolerance, if each has this variance.
fn is_enough(simulated: Int, variance: F64, tolerance: F64) -> Bool {
  simulated > 0 and F64(simulated) >= variance * (standard_errors / tolerance).powi(2)
}

// The wins that the last tier has paid one participant, after each number of draws.
fn play(earners: [Earner], participant: Int, draws: Size) -> List<Int> {
  var rarer = List.filled(draws + 1, 0), own = List.filled(draws + 1, 0)
  for tier, earner in earners {
    // The seeds are fixed so that the same question gets the same answer. Each tier has its own, so
    // that its rolls don't depend on how many the others took.
    var rng = random.stream(tier, participant)
    edit by_draw = if tier < earners.size - 1 { rarer } else { own }
    earner.earn(edit rng, edit by_draw)
  }

  var paid = List.filled(draws + 1, 0), rarer_owed = 0, own_owed = 0, wins = 0
  for draw in 1..=draws {
    rarer_owed += rarer[draw]
    own_owed += own[draw]
    is_paid = (rarer_owed == 0) & (own_owed > 0)
    rarer_owed = max(rarer_owed - 1, 0)
    own_owed -= Int(is_paid)
    wins += Int(is_paid)
    paid[draw] = wins
  }

  paid
}
