// Plays the draws of simulated participants who all start from the same standing.
//
// Nothing that happens on a draw depends on how many more are played. So a question about 10 draws
// and one about 100 agree about the first 10 to the last bit.

import random { Rng }
import ../chance { Chance }
import ./drought { reach_by_draw }
import ./standing { Standing }

// Rolls are whole numbers here, since that's faster.
const roll_bits = 53
const bucket_bits = 10

// Picks waits at random. `Waits` can too, but takes many times as long over each.
type WaitTable {
  // For each number of draws, how many of the rolls give a longer wait. The last is 0.
  longer: List<u64>,
  // The rolls are split into equal buckets, and this is the shortest wait in each.
  shortest: [u16; 1 << bucket_bits],
}

// A wait that goes past `draws` is given as one draw longer than that.
fn WaitTable.new(chance: Chance, misses: Size, draws: Size) -> WaitTable {
  longer = (reach_by_draw(chance, misses, draws) + [0.0]).map(reach => {
    u64(reach.ldexp(roll_bits).to_int() else panic("a chance is from 0 to 1"))
  })

  var shortest = [u16(0); 1 << bucket_bits]
  for bucket, edit wait in shortest {
    wait = u16(longer.partition_point(rolls => rolls >> (roll_bits - bucket_bits) > u64(bucket)))
  }

  WaitTable { longer, shortest }
}

inline fn WaitTable.pick(self, edit rng: Rng) -> Int {
  roll = rng.next() >> (64 - roll_bits)
  var wait = Int(@shortest[roll >> (roll_bits - bucket_bits)])
  while @longer[wait] > roll { wait += 1 }
  wait
}

// One tier, as a simulated participant starts on it.
type Earner { owed: Size, first: WaitTable, later: WaitTable }

// Adds to each draw the wins that it earns. Those that are owed already go with draw 1.
fn Earner.earn(self, edit rng: Rng, edit by_draw: [Int]) {
  // Each draw pays only one, so a larger debt makes no difference, and could overflow.
  by_draw[1] += min(@owed, by_draw.size)

  var draw = @first.pick(edit rng)
  while draw < by_draw.size {
    by_draw[draw] += 1
    draw += @later.pick(edit rng)
  }
}

// It plays the same number of draws for each participant.
pub type Simulation { earners: List<Earner>, draws: Size }

pub fn Simulation.new(standing: Standing, draws: Size) -> Simulation {
  Standing { chances, tallies } = standing
  earners = List.filled_by(chances.size, tier => Earner {
    owed: tallies[tier].owed,
    first: WaitTable(chances[tier], tallies[tier].misses, draws),
    later: WaitTable(chances[tier], 0, draws),
  })

  Simulation { earners, draws }
}

// The wins that the last tier has paid one participant, after each number of draws.
pub fn Simulation.paid_by_draw(self, participant: Int) -> List<Int> {
  Simulation { earners, draws } = self
  var rarer = List.filled(draws + 1, 0), own = List.filled(draws + 1, 0)
  for tier, earner in earners {
    // The seeds are fixed so that the same question gets the same answer. Each tier has its own, so
    // that its rolls don't depend on how many the others took.
    var rng = random.stream(tier, participant)
    edit by_draw = if tier < earners.size - 1 { rarer } else { own }
    earner.earn(edit rng, edit by_draw)
  }

  var paid = List.filled(draws + 1, 0), rarer_owed = 0, own_owed = 0, wins = 0
  for draw in 1..=draws {
    rarer_owed += rarer[draw]
    own_owed += own[draw]
    is_paid = (rarer_owed == 0) & (own_owed > 0)
    rarer_owed = max(rarer_owed - 1, 0)
    own_owed -= Int(is_paid)
    wins += Int(is_paid)
    paid[draw] = wins
  }

  paid
}
