# Notes

## Open questions about the spec
None.

## Rules that must always hold
1. I never miss the rarest tier more times in a row than its limit.
2. Once I've missed a lower tier as often as its limit, every draw gives me that tier or a rarer
   one, until I've had that tier.
3. A win that a rarer one displaced is never lost, and I'm never paid a win twice.
4. In the long run, my ordinary draws win each tier as often as was promised. Lasting luck moves
   that rate.
5. A miss never makes my odds worse, at the same luck.
6. A rate that can't be kept is refused, and the rate that I'm offered in its place is the nearest
   one that works.
7. The rates and waits that are reported are the ones that ordinary draws really give, as nearly as
   README.md says.
8. If my countdown says n, I'm paid that tier or a rarer one within n draws, whatever the rolls and
   the luck, and no smaller number could be promised.
9. A forecast gives the odds that my ordinary draws have. For a single chance, the rarest tier and
   every "or better", that's to within one in a billion. A lower tier's other figures say that
   they're estimates, and are within 0.01, or as close as I ask, for all but about one in 100,000,
   from any counter. For expected wins above 1, both are shares of the figure itself.
10. Asking for a forecast never changes my counter or my next draw.
11. A forecast's answers agree, estimated or not. More draws never lower a chance, more wins never
    raise it, and the budget is the first number of draws whose chance reaches the share. No chance
    is exactly 1 unless it's certain, and "or better" is exactly 1 from the countdown on. The same
    question always gets the same answer.
12. A draw with no luck given, or a luck of 1, is an ordinary draw, with just the odds that the
    shape and the limit give.
13. More luck never lowers my chance, and the chance that I'm shown for a luck is the one that my
    draw has. Among tiers, that's my chance of each tier or a rarer one.
14. A chance of 1 stays 1 at any luck, whether the limit or the climb made it so.
15. What I'm owed never makes my chance or budget much slower than a newcomer's over as many draws.
    Expected wins only cost more where that very answer needs it to keep its tolerance.
16. If my odds never climb and there's no limit, the chance that I'm shown for an ordinary draw is
    exactly the rate that I was promised, until my counter's range ends after 2^56 misses.

## Other rules that a user would notice
- Every displaced win stays owed, whether it was rolled or guaranteed.
- A rarer win doesn't use up a lower tier's guarantee. The draw counts as a miss for the lower tier,
  and brings its guarantee one draw closer.
- The limit counts misses, and not the draw that wins.
- Tallies go by position. If a retuning reorders the tiers, an owed win is paid as the prize that's
  now in its place.
- A number that's missing from a saved tally reads as 0.
- Reports are as exact as README.md says, and come with no warning when they're rough. Their
  estimates follow one newcomer, so where a table is slow to settle, they aren't yet the long run's.
- A lower tier's climb starts again on the draw that earns its win, and not on the one that pays it.
  It goes on rolling while it's owed, so it can be owed several wins, and be paid twice in a row.
- Of two tiers with the same rate, the one that's listed first counts as the rarer.
- Several tiers' rates have to leave at least one draw in a million to miss. The closer they come to
  that, the more wins the commonest tier is owed at a time. A single tier may have a rate of 1.
- A list with no tiers is refused.
- A counter can be used with retuned tiers, if there are as many. A tally that's already past a
  lowered limit earns its win on the next draw.
- At exactly the lowest workable rate the starting chance may be 0, so that only the limit or the
  ramp ever wins.
- The floor that a shape sets is the rate that it gives from the smallest normal float. With a steep
  geometric shape and a distant limit, that's above 1 / (limit + 1), which a start of 0 gives. Both
  are workable, and a rate between them is offered the nearer one, or the higher if they tie.
- A participant's first wait is like any other, so over a few draws the share that win is below the
  long-run rate.
- The same tiers always get the same report.
- A forecast counts a win on the draw that pays it. So owed wins count, one to a draw and rarest
  first, and a win that's displaced past the last draw doesn't.
- A forecast takes any counter that a draw accepts, and from 0 to 10,000 draws. It refuses other
  numbers of draws, a tier that doesn't exist, a share that isn't above 0 and below 1, and a
  tolerance that isn't at least 0.0001, for any tier. Of a wrong counter and a wrong tier, the
  counter is refused first.
- With no limit, a draw still wins after 2^56 misses, where a counter's range ends. That only gives
  a countdown by itself once it's within 10,000 draws.
- Asking for no wins, or fewer, has a chance of 1 and a budget of 0 draws.
- A lower tier's chance of any number of wins above 0 is never exactly 1, even where it's certain.
- Estimated expected wins needn't be exactly the sum of the estimated chances.
- The countdown and "or better" for ten draws take microseconds. Any other question about 100 draws
  among three tiers takes under a second.
- Luck multiplies the chance of one draw, up to 1, and by the same factor for every tier. It's any
  finite number above 0. Anything else is refused, and leaves the counter and the generator as they
  were.
- Nothing about luck is saved. The counter moves as after any draw, and the draw takes the same
  rolls from the generator.
- Luck only changes what a draw earns. A win that's owed is paid at any luck.
- A luck is never refused for taking the tiers' chances past 1 in all. The extra wins stay owed, and
  a debt has no cap but the counter's range.
