// The odds that can be calculated: "or better" for any tier, and all of the rarest tier's.
//
// Nothing that's worked out for a draw depends on how many more were asked for. So a question about
// 10 draws and one about 100 agree about the first 10 to the last bit.

import ../chance { Chance }
import ../counter { Tally }
import ../first_draw { FirstDraw }
import ./countdown
import ./drought { negligible, reach_by_draw }
import ./spread { Spread }
import ./standing { Standing }

// The highest chance that's given for something that could still fail to happen.
pub const almost_certain = 1.0 - F64.epsilon() / 2.0

// The highest roll, which only wins a draw that's certain.
const worst_roll = 1.0 - F64.epsilon() / 2.0

// "Or better" for each number of draws from 0 to `draws`. With nothing owed, the first of these
// tiers to earn a win is paid at once, so this is the chance that they don't all keep missing.
pub fn or_better_by_draw(standing: Standing, draws: Size) -> List<F64> {
  claim result.size == draws + 1
  claim every at, chance in result {
    (chance == 1.0) == (countdown.of(standing) is some(certain) and at >= certain)
  }

  Standing { chances, tallies } = standing
  certain_from = countdown.of(standing)
  first = FirstDraw { chance: chances[0].after(tallies[0].misses) }
  var by_draw: List<F64> = [0.0], all_miss = 1.0
  for done in 0..draws {
    if certain_from is some(certain) and done + 1 >= certain {
      by_draw.push(1.0)
    } else {
      for tier, tally in tallies { all_miss *= 1.0 - chances[tier].after(tally.misses + done) }

      // Several tiers' first chance is itself a product, so there's no exact one to keep.
      chance = if standing.is_lower_tier() {
        1.0 - all_miss
      } else {
        first.chance_within(done + 1, () => all_miss)
      }

      by_draw.push(min(chance, almost_certain))
    }
  }

  by_draw
}

// The rarest tier's chance of at least this many wins, for each number of draws from 0 to `draws`.
pub fn chance_by_draw(standing: Standing, draws: Size, wins: Int) -> List<F64> {
  require not standing.is_lower_tier(), 1 <= wins <= draws

  if wins == 1 { return or_better_by_draw(standing, draws) }

  var run = Run(standing, draws), by_draw: List<F64> = [0.0]
  for _ in 0..draws {
    run.add_draw()
    by_draw.push(run.at_least[wins])
  }

  by_draw
}

// How many times this many draws pay the rarest tier, on average.
pub fn expected_wins(standing: Standing, draws: Size) -> F64 {
  require not standing.is_lower_tier()

  var run = Run(standing, draws)
  for _ in 0..draws { run.add_draw() }
  run.at_least[1..].sum()
}

// The rarest tier's chances in a run of draws that grows by one at a time. Its answers agree
// because they're all read from this.
type Run {
  chance: read Chance,
  // These are worked out beforehand, for each length of the run.
  or_better: List<F64>,
  earned: List<Spread>,
  // How long the run is so far, and its chance of at least each number of wins.
  draws: Size = 0,
  at_least: List<F64>,
  // Where the worst rolls would have left the participant.
  worst_misses: Size,
  certain_wins: Int,
}

// A run of no draws, which can grow to `longest`.
fn Run.new(standing: Standing, longest: Size) -> Run {
  tally = standing.tallies[0]
  Run {
    chance: standing.chances[0],
    or_better: or_better_by_draw(standing, longest),
    earned: earned_by_draw(standing.chances[0], tally, longest),
    at_least: [1.0] + List.filled(longest, 0.0),
    worst_misses: tally.misses,
    certain_wins: tally.owed,
  }
}

fn Run.add_draw(edit self) {
  @draws += 1

  // Rounding could put a share above "or better" or below the last draw's, which no true chance is.
  ceiling = min(@or_better[@draws], almost_certain)
  shares = @earned[@draws].shares_from(@draws)
  for wins in 1..=@draws {
    @at_least[wins] = max(@at_least[wins], min(shares[wins], ceiling))
  }

  // Nothing is better than the rarest tier, and it's certain of what the worst rolls would win.
  @at_least[1] = @or_better[@draws]
  @certain_wins += Int(@chance.draw_with(edit @worst_misses, worst_roll))
  @at_least[1..=min(@certain_wins, @draws)].fill(1.0)
}

// The wins that a tier has earned or was owed, after each number of draws from 0 to `draws`.
// If there's no rarer tier, it has been paid that many, up to one for each draw.
fn earned_by_draw(chance: Chance, tally: Tally, draws: Size) -> List<Spread> {
  first = reach_by_draw(chance, tally.misses, draws)
  later = reach_by_draw(chance, 0, draws)

  // `winners[draw]` is those who earn a win on that draw. Draw 0 stands for the start, and so is
  // followed by the first wait.
  var winners: List<Spread> = [Spread.all_on(tally.owed)], by_draw = copy winners
  for draw in 1..=draws {
    var winning = Spread.empty(), missing = Spread.empty()
    for last_win in 0..draw {
      (reach, wait) = (if last_win == 0 { first[..] } else { later[..] }, draw - last_win)
      if wait >= reach.size { continue }
      winning.add_share(winners[last_win], reach[wait - 1] - reach[wait])
      missing.add_share(winners[last_win], reach[wait])
    }

    winners.push(winning.after_a_win(negligible))
    missing.add_share(winners[draw], 1.0)
    by_draw.push(missing)
  }

  by_draw
}
