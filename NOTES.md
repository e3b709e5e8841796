# Notes

## Open questions about the spec
- **Is a lucky win that's displaced kept too, or only a guaranteed one?** The spec only speaks of
  guarantees. Here every displaced win stays owed, since dropping the lucky ones would pay the lower
  tiers less often than promised.
- **Does a rarer win use up a lower tier's guarantee, as "this tier or better"?** Here it doesn't.
  The draw counts as a miss for the lower tier, and brings its guarantee one draw closer.
- **Is the limit the number of misses, or the draw that wins?** Here it's the misses, as in "never
  misses more times in a row than its limit". So "guaranteed by the 90th draw" is a limit of 89.

## Rules that must always hold
1. I never miss the rarest tier more times in a row than its limit.
2. Once I've missed a lower tier as often as its limit, every draw gives me that tier or a rarer
   one, until I've had that tier.
3. A win that a rarer one displaced is never lost, and I'm never paid a win twice.
4. In the long run, I win each tier as often as was promised.
5. A miss never makes my odds worse.
6. A rate that can't be kept is refused, and the rate that I'm offered in its place is the nearest
   one that works.
7. The rates and waits that are reported are the ones that the draws really give.
