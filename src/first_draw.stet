// Keeps the first draw's chance from being rounded.
//
// The chance of a win within some draws is 1 less the chance that they all miss. For one draw,
// that takes its chance from 1 and back again, which turns 0.2 into 0.19999999999999996, and 1e-17
// into 0. Plain dice would then seem to fall short of their own rate. So waits and forecasts keep
// the first draw's chance as it is, and make the rounded figures for later draws agree with it.

pub data FirstDraw { chance: F64 }

// The chance of a win within this many draws, where `all_miss` gives the chance of none.
pub fn FirstDraw.chance_within(self, draws: Int, all_miss: fn() -> F64) -> F64 {
  if draws == 1 { return @chance }

  // If the first chance was rounded down, more draws could seem to have less of one.
  least = if draws > 1 { @chance } else { 0.0 }
  max(1.0 - all_miss(), least)
}

// The fewest draws whose chance reaches this share, where `by_rounded` finds that from the rounded
// chances.
pub fn FirstDraw.quantile(self, share: F64, by_rounded: fn() -> Int) -> Int {
  if share <= @chance { return 1 }

  // If the first chance was rounded up, one draw could seem to be enough.
  max(by_rounded(), 2)
}
