# Notes

## Open questions about the spec
None.

## Rules that must always hold
1. I never miss the rarest tier more times in a row than its limit.
2. Once I've missed a lower tier as often as its limit, every draw gives me that tier or a rarer
   one, until I've had that tier.
3. A win that a rarer one displaced is never lost, and I'm never paid a win twice.
4. In the long run, my ordinary draws win each tier as often as was promised, and have the rates and
   waits that are reported, as nearly as README.md says. An ordinary draw is one with no luck given
   or a luck of 1, and has just the odds that the shape and the limit give.
5. A rate that can't be kept is refused, and the rate that I'm offered in its place is the nearest
   one that works.
6. The chance that I'm shown is the one that my draw has, at any luck. A miss never lowers it at the
   same luck, and nor does more luck. Among tiers, more luck never lowers my chance of each tier or
   a rarer one. A chance of 1 stays 1 at any luck, whether the limit or the climb made it so.
7. If my odds never climb and there's no limit, the chance that I'm shown for an ordinary draw is
   exactly the rate that I was promised, until my counter's range ends after 2^56 misses.
8. If my countdown says n, I'm paid that tier or a rarer one within n draws, whatever the rolls and
   the luck, and no smaller number could be promised.
9. A forecast gives the odds that my ordinary draws have. For a single chance, the rarest tier and
   every "or better", that's to within one in a billion. A lower tier's other figures say that
   they're estimates, and are within 0.01, or as close as I ask, for all but about one in 100,000,
   from any counter. For expected wins above 1, both are shares of the figure itself.
10. Asking for a forecast never changes my counter or my next draw.
11. A forecast's answers agree, estimated or not. More draws never lower a chance, more wins never
    raise it, and the budget is the first number of draws whose chance reaches the share. No chance
    is exactly 1 unless it's certain, and "or better" is exactly 1 from the countdown on. The same
    question always gets the same answer.
12. What I'm owed never makes my chance or budget much slower than a newcomer's over as many draws.
    Expected wins only cost more where that very answer needs it to keep its tolerance.

## Other rules that a user would notice
- At exactly the lowest workable rate the starting chance may be 0, so that only the limit or the
  ramp ever wins.
- The lowest rate that a shape's climb allows is the one it gives from the smallest normal float.
  With a steep geometric shape and a distant limit, that's above 1 / (limit + 1), which a start of 0
  gives. Both are workable, and a rate between them is offered the nearer one, or the higher if they
  tie.
- A participant's first wait is like any other, so over a few draws the share that win is below the
  long-run rate.
- With no limit, a draw still wins after 2^56 misses, where a counter's range ends. That only gives
  a countdown by itself once it's within 10,000 draws.
- Of two tiers with the same rate, the one that's listed first counts as the rarer.
- Each tier counts its misses as if it were alone. So a rarer win brings a lower tier's guarantee
  one draw closer, and doesn't use it up. A lower tier's climb starts again on the draw that earns
  its win, and not on the one that pays it. It goes on rolling while it's owed, so it can be owed
  several wins, and be paid twice in a row.
- A debt has no cap but the counter's range. The nearer the rates come to 1 in all, the more wins
  the commonest tier is owed at a time. A luck is never refused for taking the chances past 1 in
  all, so one lucky draw can earn a win of every tier.
- The same tiers always get the same report, and it comes with no warning when it's rough. Its
  estimates follow one newcomer, so where a table is slow to settle, they aren't yet the long run's.
- A forecast takes any counter that a draw accepts. Of a wrong counter and a wrong tier, it refuses
  the counter first. It refuses a tolerance that's out of range even for the rarest tier.
- Asking for no wins, or fewer, has a chance of 1 and a budget of 0 draws.
