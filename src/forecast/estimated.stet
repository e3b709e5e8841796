// The odds of a lower tier, which are estimated from simulated participants.

import ./calculated { almost_certain }
import ./sampling { Outlook }
import ./simulation { Simulation }
import ./standing { Standing }

// The chance that the tier has paid at least `wins` times, after each number of draws from 0 to
// `draws`.
pub fn chance_by_draw(standing: Standing, draws: Size, wins: Int, tolerance: F64) -> List<F64> {
  simulated = Simulation(standing, draws)
  participants = sampling.participants_for_chance(tolerance)

  // This counts the participants by the draw that paid them that win. The last count is the rest.
  var reached = List.filled(draws + 2, 0)
  for participant in 0..participants {
    reached[simulated.paid_by_draw(participant).partition_point(paid => paid < wins)] += 1
  }

  for draw in 1..=draws { reached[draw] += reached[draw - 1] }

  // Sampling could put a share above "or better", which no true chance is.
  or_better = calculated.or_better_by_draw(standing, draws)
  List.filled_by(draws + 1, draw => {
    min(F64(reached[draw]) / F64(participants), min(or_better[draw], almost_certain))
  })
}

// How many times this many draws pay the tier, on average.
pub fn expected_wins(standing: Standing, draws: Size, tolerance: F64) -> F64 {
  if draws == 0 { return 0.0 }

  simulated = Simulation(standing, draws)
  sampling.mean_wins(Outlook(standing, draws), tolerance, participant => {
    simulated.paid_by_draw(participant)[draws]
  })
}
