// What a participant's draws have left behind. Callers save these, so their names and fields must
// stay as they are.

// All that has to be kept for a participant: a tally for each tier, rarest first.
pub data Counter { tiers: List<Tally> }

pub data Tally {
  // The draws since this tier last earned a win, whether or not that was paid at once.
  misses: Size = 0,
  // The wins that rarer ones have displaced, and that haven't been paid yet.
  owed: Size = 0,
}
