// How far one tier's drought is likely to go on.

import ../chance { Chance }

// Droughts and numbers of wins that are less likely than this are left out.
pub const negligible = 1e-18

// For each number of draws from 0 to `draws`, the chance that they all miss. The list ends early if
// that comes to 0.
pub fn reach_by_draw(chance: Chance, misses: Size, draws: Size) -> List<F64> {
  var by_draw: List<F64> = [1.0], reach = 1.0
  for done in 0..draws {
    reach *= 1.0 - chance.after(misses + done)
    if reach < negligible { return by_draw + [0.0] }
    by_draw.push(reach)
  }

  by_draw
}
