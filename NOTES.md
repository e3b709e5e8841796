# Notes

## Open questions about the spec
- **Is a lucky win that's displaced kept too, or only a guaranteed one?** The spec only speaks of
  guarantees. Here every displaced win stays owed, since dropping the lucky ones would pay the lower
  tiers less often than promised.
- **Does a rarer win use up a lower tier's guarantee, as "this tier or better"?** Here it doesn't.
  The draw counts as a miss for the lower tier, and brings its guarantee one draw closer.
- **Is the limit the number of misses, or the draw that wins?** Here it's the misses, as in "never
  misses more times in a row than its limit". So "guaranteed by the 90th draw" is a limit of 89.
- **Should an owed win follow its prize when a retuning reorders the tiers?** Here it stays at its
  position, and so is paid as another prize, with no warning. Following it would need a name for
  each tier in the saved counter.
- **Should a saved tally that lacks `misses` or `owed` be refused?** Here it loads with 0, so a
  misspelled field loses what was owed. Refusing it would end the defaults in `Tally {}`.
- **How exact must a report be?** Here a lower tier's `late_share` can be off by 0.05 on a crowded
  table or one that runs almost like clockwork, and a calculated share by 0.0000001. Neither comes
  with a warning. Closer figures would take longer.

## Rules that must always hold
1. I never miss the rarest tier more times in a row than its limit.
2. Once I've missed a lower tier as often as its limit, every draw gives me that tier or a rarer
   one, until I've had that tier.
3. A win that a rarer one displaced is never lost, and I'm never paid a win twice.
4. In the long run, I win each tier as often as was promised.
5. A miss never makes my odds worse.
6. A rate that can't be kept is refused, and the rate that I'm offered in its place is the nearest
   one that works.
7. The rates and waits that are reported are the ones that the draws really give, as nearly as
   README.md says.

## Other rules that a user would notice
- A lower tier's climb starts again on the draw that earns its win, and not on the one that pays it.
  It goes on rolling while it's owed, so it can be owed several wins, and be paid twice in a row.
- Of two tiers with the same rate, the one that's listed first counts as the rarer.
- Several tiers' rates have to leave at least one draw in a million to miss. The closer they come to
  that, the more wins the commonest tier is owed at a time. A single tier may have a rate of 1.
- A list with no tiers is refused.
- A counter can be used with retuned tiers, if there are as many. Its tallies go by position, and one
  that's already past a lowered limit earns its win on the next draw.
- At exactly the lowest workable rate the starting chance may be 0, so that only the limit or the
  ramp ever wins.
- The floor that a shape sets is the rate that it gives from the smallest normal float. With a steep
  geometric shape and a distant limit, that's above 1 / (limit + 1), which a start of 0 gives. Both
  are workable, and a rate between them is offered the nearer one, or the higher if they tie.
- A participant's first wait is like any other, so over a few draws the share that win is below the
  long-run rate.
- The same tiers always get the same report.
