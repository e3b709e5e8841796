# Reviews
Each review describes the commit that it names. The owner has since settled all of the questions
below, and NOTES.md and README.md say what holds today.

## 2027-01-06, at 5de7905 (long forecasts, tolerances and callers)
The code is as the review below found it, so its bug and its questions stand. I looked at what it
left out, and found one kind of wrong estimate, and no lost win or panic.

### Bug: near the end of a large debt, expected wins miss a tolerance that the caller chose
- **Input.** Flat tiers of 0.13, 0.22, 0.22 and 0.22, with no limits. A newcomer with
  `random.new(1)` makes 30,000 draws at a luck of 2. That leaves misses of 7, 0, 1 and 2, and 0, 0,
  4,285 and 13,350 wins owed. Then ask
  `loot.forecast(counter, 3, tolerance: 0.05).expected_wins(9573)`.
- **The right answer.** 0.1101, to within 0.05. Rule 9 in NOTES.md promises estimates "as close as
  I ask, for all but about one in 100,000". The last tier is owed more than there are draws, so it's
  paid on just the draws that the rarer tiers leave free, and I summed those exactly. For 9,571
  draws that sum is 0.1056, the default tolerance gives 0.1048, and 500,000 participants played
  through `Tiers.draw` averaged 0.110, give or take 0.003.
- **What it did.** It gave 0.0256. All 34 answers from 9,540 to 9,573 draws are off by more than
  0.05, and one more draw takes the answer to 0.1061. A tolerance of 0.06 fails too, at 9,571.
- **How often.** I asked 1,297 such questions of random tables at a tolerance of 0.05, each with a
  true answer just above the tolerance. Five were outside it, which is about 400 times the promised
  share. At the default tolerance, none of 160 was.

It's a narrow case. But a looser tolerance is what a caller would try for the slow forecasts below,
and these are the same counters.

### For the owner to decide
README.md names or implies each of these, but they go further than it suggests.
- **A newcomer's budget can take minutes, with no debt or luck.** Among 400 flat tiers of 0.00249,
  the last one's `budget(30, 0.9)` took 206 s to say none. Its `expected_wins(10_000)` took 66 s,
  against README.md's 25 s. Three everyday tiers took 10 s here, against its 5 to 8 s.
- **Any tolerance above 0 is accepted, even one that can't be reached.** Epic's `chance(10)` takes
  1 s at 0.001 and 105 s at 0.0001. At that pace 0.000001 needs 12 days. I stopped it at 2 minutes.
- **A rare lower tier's estimate can be 0 for a win that's possible.** With linear tiers of 0.0001
  and 0.001, a newcomer's `chance(1)` of the second is 0, and `chance(10)` is 0.000038 where the
  truth is 0.000086. That's within 0.01, but would mislead if it were published as the odds.
- **A report can be off by 0.33, where README.md's example is off by 0.03.** Take flat tiers of
  0.1666667 with a limit of 5, and 0.3333334 with a limit of 2. The second's `late_share` is 0.5,
  or 0.216 from 20 million samples, and 1/6 in the long run. A newcomer does see about 0.5 for
  millions of draws, so it's a question of which figure is wanted.

### What I tried
- 220 forecasts of 60 to 1,000 draws, among one to six tiers of every shape, with limits, debts and
  tables up to 0.999 full, each against 60,000 participants' real draws. Expected wins were within
  0.0033 and chances within 0.0095, which includes the noise of both sides.
- From another package: README.md's secure roll for 2 million draws, with the counter saved and
  loaded as JSON or bytes after each. The rates were 0.0160 and 0.1299.
- A `Chance` that's made in a `const` has the same start as one made at run time. Eight tasks that
  shared one `Tiers` got the same draws and forecasts from the same seeds. Forging or editing a
  `Chance` or a `Tiers` doesn't compile.
- 288 refused rates, including 0, -0 and both infinities, with limits from 0 to 2^56. Each rate that
  a message offered was accepted when it was parsed back from the text.
- `stet release` passes on a clean clone.

## 2027-01-06, at f4bcdb1 (after luck)
I found no wrong answer, lost win or panic. One kind of forecast takes minutes.

### Bug: after lasting luck, a lower tier's chance or budget takes minutes
- **Input.** Flat tiers of 0.25, 0.3 and 0.4, with no limits. A newcomer with `random.new(1)` makes
  30,000 draws at a luck of 2. That leaves misses of 2, 0 and 0, and 0, 3,057 and 24,087 wins owed.
  Then ask `loot.forecast(counter, 2)` for `budget(1, 0.5)`, or for `chance(10_000)`.
- **The right answer.** A budget of about 6,794 and a chance of almost 1, in seconds. Playing 50,625
  participants through `Tiers.draw` is enough for the default tolerance, and gave 6,794 in 14 s.
  For a newcomer, `chance(10_000)` takes 10 s.
- **What it did.** It gave those answers, but in 395 s and 387 s. After 10,000 lucky draws the budget
  takes 63 s, and after 2,000 it takes 7 s. The table needn't be nearly full: flat tiers of 0.05,
  0.15 and 0.4 take 61 s after 5,000 draws at a luck of 10. `chance(100)` stayed under 0.1 s.

README.md admits that large debts are slow. I count it since play with luck now builds such debts,
and the caller can't interrupt the call or tell beforehand what it will cost.

### For the owner to decide
These look deliberate, but could hurt a user.
- **Bad luck doesn't touch a chance of 1** (the open question in NOTES.md). At a luck of 0.5, a
  linear 0.2 with no limit goes from 0.473 on 16 misses to 1 on 17. A rate of 0.999 is halved, but
  a rate of 1 isn't. The ticket has no such exception, though limits and countdowns need one.
- **A free draw at half the odds is worth much more than half.** Its misses count in full, as the
  ticket asks. At a lasting luck of 0.5, epic still pays 0.115 against its usual 0.13, and legendary
  0.0140 against 0.016. README.md only gives figures for a luck of 2.
- **One lucky draw can earn every tier, and debts have no cap.** One draw at a luck of 1,000, among
  400 flat tiers of 0.002, pays one prize and leaves 399 owed. README.md only warns of lasting luck.
- **A chance that luck should take just to 1 can stop short.** A flat 0.5 at a luck of 2 shows
  0.9999999999999999, and a flat 0.2 at 5 shows 0.9999999999999998, while a flat 0.1 at 10 shows 1.
  No player will meet the miss, but a game that rounds down shows 99%. Likewise, a flat 0.2 has a
  `budget(1, 0.2)` of 2 draws, and not 1.

### What I tried
- 19,600 random calibrations of every shape, with extreme factors, steps and limits, and at or just
  above the rates offered. None panicked or took over 4 s. The 19,000 that I summed a draw at a time
  kept their rates to 4 parts in 100 million.
- 9,200 draws among one to four tiers, at lucks from 5e-324 to 1.7e308. Prizes, counters and
  generators matched a separate model. Case 7's long-run rates and case 6's refusals hold.
- 640 forecasts of up to 24 draws from the counters that those left, some moved to the end of their
  range, against every outcome of the real draws. Countdowns were exact, calculated figures within
  5e-13 and estimates within 0.0072, and the answers agreed with each other.
- Reports on three tables, with ties and with tiers that only win by their limits, against 30 million
  real draws each. Shares were within 0.0016.
- Six single chances forecast for 10,000 draws (3 s at most), damaged JSON counters, and 20 million
  pairs of powers of factors next to 1, none of which fell.
- From another package: README.md's four programs, and forging a `Luck`, which doesn't compile.
  Passing `Chance.after` as a function works as it did before luck.
