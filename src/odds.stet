// What a shape and a limit give from one starting chance, whether or not that keeps any promise.

import ./shape as shapes { Shape }
import ./waits { Waits }

// The shape is borrowed, so that one can be made for each draw, or for each start that's tried.
pub data Odds { start: F64, shape: read Shape, limit: Size? }

// The chance of winning an ordinary draw, after this many misses in a row.
pub fn Odds.after(self, misses: Size) -> F64 {
  // With no limit, the end of the counter's range serves as one, so that it can't overflow.
  if misses >= (@limit else Size.largest()) { return 1.0 }
  shapes.chance_after(@shape, @start, misses)
}

pub fn Odds.waits(self) -> Waits {
  waits.of_climb(misses => @after(misses), shapes.smooth_from(@shape))
}

// The share of draws that win in the long run.
pub fn Odds.rate(self) -> F64 {
  if @is_plain_dice() { @start } else { 1.0 / @waits().mean }
}

// Whether every draw has the same chance. That chance is then the rate, which a sum would round.
pub fn Odds.is_plain_dice(self) -> Bool { @limit is none and @after(Size.largest() - 1) == @start }
