// What every question of a forecast starts from.

import ../chance { Chance }
import ../counter { Tally }

// The most draws that a forecast looks ahead.
pub const most_draws = 10_000

// Where a participant stands with one tier. These run from the rarest tier to the one in question,
// since commoner tiers can't affect it.
pub data Standing { chances: List<Chance>, tallies: List<Tally> }
  where 1 <= chances.size == tallies.size

// When a lower tier is paid depends on every rarer tally at once, which is too many states to
// calculate in general.
pub fn Standing.is_lower_tier(self) -> Bool { @chances.size > 1 }
