# Reviews

## 2027-01-06, at f4bcdb1 (after luck)
I found no wrong answer, lost win or panic. One kind of forecast takes minutes.

### Bug: after lasting luck, a lower tier's chance or budget takes minutes
- **Input.** Flat tiers of 0.25, 0.3 and 0.4, with no limits. A newcomer with `random.new(1)` makes
  30,000 draws at a luck of 2. That leaves misses of 2, 0 and 0, and 0, 3,057 and 24,087 wins owed.
  Then ask `loot.forecast(counter, 2)` for `budget(1, 0.5)`, or for `chance(10_000)`.
- **The right answer.** A budget of about 6,794 and a chance of almost 1, in seconds. Playing 50,625
  participants through `Tiers.draw` is enough for the default tolerance, and gave 6,794 in 14 s.
  For a newcomer, `chance(10_000)` takes 10 s.
- **What it did.** It gave those answers, but in 395 s and 387 s. After 10,000 lucky draws the budget
  takes 63 s, and after 2,000 it takes 7 s. The table needn't be nearly full: flat tiers of 0.05,
  0.15 and 0.4 take 61 s after 5,000 draws at a luck of 10. `chance(100)` stayed under 0.1 s.

README.md admits that large debts are slow. I count it since play with luck now builds such debts,
and the caller can't interrupt the call or tell beforehand what it will cost.

### For the owner to decide
These look deliberate, but could hurt a user.
- **Bad luck doesn't touch a chance of 1** (the open question in NOTES.md). At a luck of 0.5, a
  linear 0.2 with no limit goes from 0.473 on 16 misses to 1 on 17. A rate of 0.999 is halved, but
  a rate of 1 isn't. The ticket has no such exception, though limits and countdowns need one.
- **A free draw at half the odds is worth much more than half.** Its misses count in full, as the
  ticket asks. At a lasting luck of 0.5, epic still pays 0.115 against its usual 0.13, and legendary
  0.0140 against 0.016. README.md only gives figures for a luck of 2.
- **One lucky draw can earn every tier, and debts have no cap.** One draw at a luck of 1,000, among
  400 flat tiers of 0.002, pays one prize and leaves 399 owed. README.md only warns of lasting luck.
- **A chance that luck should take just to 1 can stop short.** A flat 0.5 at a luck of 2 shows
  0.9999999999999999, and a flat 0.2 at 5 shows 0.9999999999999998, while a flat 0.1 at 10 shows 1.
  No player will meet the miss, but a game that rounds down shows 99%. Likewise, a flat 0.2 has a
  `budget(1, 0.2)` of 2 draws, and not 1.

### What I tried
- 19,600 random calibrations of every shape, with extreme factors, steps and limits, and at or just
  above the rates offered. None panicked or took over 4 s. The 19,000 that I summed a draw at a time
  kept their rates to 4 parts in 100 million.
- 9,200 draws among one to four tiers, at lucks from 5e-324 to 1.7e308. Prizes, counters and
  generators matched a separate model. Case 7's long-run rates and case 6's refusals hold.
- 640 forecasts of up to 24 draws from the counters that those left, some moved to the end of their
  range, against every outcome of the real draws. Countdowns were exact, calculated figures within
  5e-13 and estimates within 0.0072, and the answers agreed with each other.
- Reports on three tables, with ties and with tiers that only win by their limits, against 30 million
  real draws each. Shares were within 0.0016.
- Six single chances forecast for 10,000 draws (3 s at most), damaged JSON counters, and 20 million
  pairs of powers of factors next to 1, none of which fell.
- From another package: README.md's four programs, and forging a `Luck`, which doesn't compile.
  Passing `Chance.after` as a function works as it did before luck.
