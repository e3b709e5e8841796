# pity

This is a Stet package for prize draws, such as loot boxes or critical hits, whose odds rise after
each miss and still keep the long-run rate that you promised.

With plain dice, one in a hundred people who are promised "one in five" will miss twenty times in a
row. Give this package the rate, a shape for the climb and, if you like, a longest drought. It
solves for the starting chance that keeps the rate, and runs draws from a small counter that you
keep for each participant. It reads and writes nothing, so the randomness and the storage are yours.

Its hard guarantees, such as the longest drought, are proved. Its long-run rates and the odds that
it forecasts are only tested. [What's proved](#whats-proved) has the details. Before you publish a
figure or ask about thousands of draws, read [Accuracy](#accuracy) and [Costs](#costs).

## Your first draws

Make a program, and add this package to it.

```sh
stet new game tool empty
cd game
stet add PATH/TO/THIS/FOLDER games/pity
```

Put this in src/main.stet, and run it with `stet run src/main.stet`. It prints the starting chance,
and then "win" or "miss" for each of twenty draws.

```stet
import games/pity { Chance }
import random

fn main() {
  // One in five, and never more than 9 misses in a row.
  chance = Chance.new(0.2, :linear, limit: 9)
  Console.print("starts at {chance.start.to_fixed(4)}")  // starts at 0.0550

  var rng = random.new(Random.bytes(8).load_le64(0))
  var misses: Size = 0  // Keep one of these for each participant.
  for _ in 0..20 {
    Console.print(if chance.draw(edit misses, edit rng) { "win" } else { "miss" })
  }
}
```

The limit counts misses, so "guaranteed by the 90th draw" is `limit: 89`. The shape says how the
chance climbs from its start.

| Shape | The chance after `m` misses, up to 1 |
|-|-|
| `:flat` | `start` |
| `:linear`, the default | `start × (m + 1)` |
| `:ramp(after: 72, step: 0.06)` | `start`, plus 0.06 for each miss after the 72nd |
| `:geometric(1.5)` | `start × 1.5^m` |
| `:multiples([1.0, 2.0, 5.0])` | `start`, and then 1, 2 and from then on 5 times `start` |

`chance.after(misses)` is the chance of the next draw, `chance.rate()` is the long-run rate, and
`chance.waits()` describes the draws from one win to the next. A `Waits` has `mean`, `longest`,
`quantile(0.99)` and `chance_within(10)`.

A rate that can't be kept is refused, and you're offered the nearest one that can. A limit of 9 wins
at least one draw in ten by itself, so `Chance.new(0.05, limit: 9)` fails with
`UnworkableRate { nearest: 0.1, obstacle: :limit }`. [Refusals](#refusals) lists the others.

For a longer tour, run `stet build demo/main.stet -o tmp/demo` in this folder, and then tmp/demo.

## Several tiers

For prizes of several rarities, make a chance for each, and list them rarest first.

```stet
import games/pity { Chance, Tiers }
import random

fn main() {
  names = ["legendary", "epic"]  // Rarest first.
  loot = Tiers.new([
    Chance.new(0.016, :ramp(after: 72, step: 0.06), limit: 89),
    Chance.new(0.13, :linear, limit: 9),
  ])

  // This prints:
  // legendary: 0.016, and 99% of waits are at most 83
  // epic: 0.130, and 99% of waits are at most 10
  for tier, report in loot.report() {
    wait = report.waits.quantile(0.99)
    Console.print("{names[tier]}: {report.rate.to_fixed(3)}, and 99% of waits are at most {wait}")
  }

  var rng = random.new(Random.bytes(8).load_le64(0))
  var counter = loot.new_counter()  // Keep one of these for each participant.
  for _ in 0..20 {
    won = loot.draw(edit counter, edit rng)
    Console.print(if won is some(tier) { names[tier] } else { "common" })
  }
}
```

A draw pays at most one tier. When several win together the rarest is paid, and the others stay owed
until a draw that pays nothing rarer. That goes for rolled wins as well as guaranteed ones, so every
tier keeps its own rate. The rates must add up to less than 1: leave your commonest prize out, and
give it for a miss.

`report()` gives each tier's `rate`, its `waits`, and the `late_share` of its wins that a rarer one
delays. Some of a lower tier's figures are estimates, as [Accuracy](#accuracy) explains. A lower
tier's `longest` wait is none, since rarer wins can keep displacing it.

## In a real program

- A `Counter` is two numbers for each tier. Put it in a record of yours that `is Json` or
  `is Bytes`, and save it in the same change as the prize. A number that's missing from the JSON is
  read as 0.
- A counter knows its tiers only by position. If new rates change which prize is the rarer, reorder
  each `counter.tiers` to match, or a win that's owed will be paid as the wrong prize.
- `random.Rng` can be predicted from its output. If prizes are worth money, call `draw_with` in
  place of `draw`, with a roll of `F64(Random.below(1 << 53)) / F64(1 << 53)`. `Tiers.draw_with`
  takes a list with a separate roll for each tier.
- Make each `Chance` once, and share it, since solving for its start takes far longer than a draw.

## Luck

For a double-odds weekend, a lucky charm or a free draw at half the odds, give the draw a `Luck`. It
multiplies the chance of that one draw, up to 1.

```stet
import games/pity { Chance, Luck }
import random

fn main() {
  legendary = Chance.new(0.016, :ramp(after: 72, step: 0.06), limit: 89)
  charm = Luck.new(2.0)

  var rng = random.new(Random.bytes(8).load_le64(0))
  var misses: Size = 75
  Console.print("usually {legendary.after(misses).to_fixed(3)}")  // 0.186
  Console.print("with the charm {legendary.after(misses, luck: charm).to_fixed(3)}")  // 0.372
  Console.print(if legendary.draw(edit misses, edit rng, luck: charm) { "win" } else { "miss" })
}
```

`draw_with` takes a luck too, and so do both draws of `Tiers`, where it goes for every tier. Luck is
any finite number above 0. Nothing about it is saved: the counter moves as after any draw, and the
draw takes the same rolls.

A chance of 0 stays 0, and a chance of 1 stays 1. So bad luck never breaks a limit or a countdown,
and doesn't hold up a win that's owed.

**Lasting luck moves the long-run rate, though not in proportion,** since a win that comes sooner
also cuts the climb short. Rates, reports and a forecast's chances, expected wins and budgets take
no luck, and describe ordinary draws.

| Chance | Its rate | With a luck of 2 on every draw |
|-|-|-|
| Flat, with no limit | 0.2 | 0.4 |
| Epic above, alone | 0.13 | 0.161917 |
| Legendary above, alone | 0.016 | 0.019822 |

Lasting luck can also take several tiers' rates past 1 in all. The lower tiers' wins then pile up as
owed, and go on being paid after the luck ends. A forecast of expected wins is slow near the end of
such a debt (see [Costs](#costs)).

## Forecasts

The rate is a poor answer to "what will my ten draws get me?". At 1.6% it suggests 0.16 wins, but a
newcomer can expect 0.06, and someone on 70 misses 0.89. A forecast starts from the participant's
own counter, and never changes it.

```stet
import games/pity { Chance, Counter, Tally, Tiers }

fn main() {
  loot = Tiers.new([
    Chance.new(0.016, :ramp(after: 72, step: 0.06), limit: 89),
    Chance.new(0.13, :linear, limit: 9),
  ])

  counter = Counter { tiers: [Tally { misses: 70 }, Tally {}] }

  legendary = loot.forecast(counter, 0)
  if legendary.countdown() is some(draws) { Console.print("certain within {draws}") }  // 20
  Console.print("{legendary.expected_wins(10).value.to_fixed(2)} wins in ten draws")  // 0.89
  if legendary.budget(3, 0.9).value is some(draws) { Console.print("three take {draws}") }  // 166

  epic = loot.forecast(counter, 1)
  Console.print("epic or better in five draws: {epic.or_better(5).to_fixed(2)}")  // 0.39
  two = epic.chance(10, wins: 2)
  about = if two.is_estimate { "about " } else { "" }
  Console.print("two epics in ten: {about}{two.value.to_fixed(1)}")  // about 0.1
}
```

For a single chance, it's `chance.forecast(misses)`.

| Question | Answer |
|-|-|
| `chance(draws, wins: 1)` | The chance that those draws pay this tier at least `wins` times |
| `expected_wins(draws)` | How many times they pay it, on average |
| `or_better(draws)` | The chance that they pay this tier or a rarer one at least once |
| `budget(wins, share)` | The fewest draws whose `chance` reaches the share, or none if 10,000 aren't enough |
| `countdown()` | The fewest draws that are certain to pay this tier or a rarer one, or none |

A win counts on the draw that pays it. So wins that are owed count, one to a draw and rarest first,
and one that's displaced past the last draw doesn't. A forecast looks up to 10,000 draws ahead.

A lower tier's `chance`, `expected_wins` and `budget` are estimated from simulated participants, so
those three return a `Figure`, with a `value` and `is_estimate`. An estimate is within 0.01, for all
but about one question in 100,000. For a closer one, use
`loot.forecast(counter, 1, tolerance: 0.001)`.

**An estimate of a tiny chance can be 0, so it isn't fit to publish as the odds.** A win that's
possible may never come up among the simulated participants. Publish the next draw's chance from
`chance.after(misses)`, or a forecast's `or_better`, which are both calculated.

## What's proved

`stet prove` checks the statements in this section for every input. They're about calls that return,
and [Refusals](#refusals) says when a call panics instead. The proofs about whole runs of draws are
in proved.stet, and the others are on the functions that they describe.

**Guarantees.** These hold for any number of draws, with any rolls and any luck, from any saved
counter. The odds may be retuned between draws, if the tiers keep their number and order.
- Once a single chance, or the rarest tier, has missed as many times in a row as its limit, the next
  draw wins it. The saved misses count, and the limit is the one in force at that draw.
- Once a lower tier has missed as often as its limit, every draw pays it or a rarer tier, until it
  has been paid. The same goes for a win that was owed when the counter was saved. Nothing says how
  soon that is, and lasting luck can keep the rarer tiers winning for good.
- No win is lost or paid twice. Each one that a tier was owed at first, or would have won alone from
  the same rolls and luck, has been paid or is still owed, and there are no others.
- A counter reads back the same from JSON and from bytes.

**Countdowns.** These hold so long as the odds aren't retuned before the countdown ends.
- If the countdown says n, one of the next n draws pays that tier or a rarer one, whatever the
  rolls and the luck.
- No smaller number could be promised, since the worst rolls of ordinary draws pay nothing that good
  any sooner. If the countdown is none, they don't in 10,000 draws.
- The chance of "this tier or better" is exactly 1 from the countdown on, and never before. A limit
  on that tier or a rarer one always gives a countdown.

**The odds of a draw.** The chance that's shown for a draw is `chance.after(misses, luck)`.
- A draw wins, or a tier earns a win, exactly when its roll is below the chance that's shown.
- With no luck, that chance is just what the table of shapes says, and 1 from the limit on. A luck
  multiplies it, up to 1, and leaves a chance of 1 as it is.
- A luck of 1 gives the same chance and the same outcome as no luck.
- With a shape that never climbs and no limit, an ordinary draw's chance is exactly the rate that
  was asked for, after any number of misses short of 2^56.
- A miss never lowers the chance at the same luck, and nor does more luck. Among tiers, more luck
  pays a tier that's at least as rare, from the same counter and rolls.
- A draw only leaves a win owed if it pays that tier or a rarer one.

**What's refused.**
- `Chance.new` refuses a bad shape, NaN, a rate above 1 and a rate that's too low, each with its own
  refusal, and nothing else. A rate is too low if it's below 1 / (limit + 1), below one in a
  billion, or below the rate that's calculated for the shape from the smallest start above 0. The
  refusal's `obstacle` names the highest of those three.
- There's one exception. The limit's own rate of 1 / (limit + 1) is accepted if a start of 0 leaves
  every win to the limit, and it's at least one in a billion. Any lower rate is then offered that
  one, with the limit as its obstacle.
- The nearest rate that's offered is never refused, and is one that the limit allows. No other rate
  that's accepted is nearer.
- `Tiers.new` refuses exactly the lists that are empty, that aren't rarest first, or that have
  several tiers and leave less than one draw in a million to miss.
- A draw refuses a counter exactly when that has the wrong number of tiers, and leaves it unchanged.
- `Luck.new` refuses exactly the factors that aren't finite and above 0. It's given no counter or
  generator to change.
- A forecast refuses exactly the counters, tiers, draws, shares and tolerances that are out of
  range. It can't change a counter or a generator, since it's given neither to edit.

**For a geometric shape, some of these rest on a fact that's only tested.** It's that the computed
powers of the factor are at least 1, never fall, and are exactly 1 for a factor of 1. The statements
that need it are that no smaller countdown could be promised, that odds which never climb are
exactly the rate, and that neither a miss nor more luck ever hurts.

**Calibration is checked on every call.** `Chance.new` panics unless the rate that it calculates for
its answer is within one part in a million of the target. It also checks that the starting chance,
and the lowest rate that it calculates for the shape, are from 0 to 1.

## What's only tested

`stet test --scripts` runs the tests of these.
- Draws keep the promised long-run rate, and have the waits that are calculated. The tests compare
  with published tables, with sums taken one draw at a time, and with long runs of real draws.
- The lowest rate that's calculated for a shape is right, so that no start could give a nearer rate
  than the one that's offered.
- Calibration always passes its own check.
- Reports are right. They're compared with an exact model of three tiers, with queues whose answers
  are known, and with real draws.
- A forecast's chances, expected wins and budgets are right, as is any "or better" below 1, and they
  all agree. They're compared with an exact model of the real draws, and at 10,000 draws with plain
  dice.
- Estimates keep their tolerance near the end of a debt, and a debt doesn't slow a chance or a
  budget. Both are tried on drawn tables, against exact answers and a newcomer's times.
- Plain dice show exactly their rate in `rate()`, their waits and their forecast for one draw.
- A climb that reaches 1 more than 10,000 draws away gives a countdown.
- `Tiers.draw` gives each tier a separate float from the generator, and a draw takes no more from it
  at any luck.
- Counters that this version saved still load.

## Refusals

| Call | Fails with | When |
|-|-|-|
| `Chance.new` | `UnworkableRate` | The rate is lower than the limit or the shape's climb allows, below one in a billion, or above 1. Each has its own `obstacle` and `nearest` |
| | `BadShape` | The shape would fall, or one of its numbers is out of range |
| | `NotARate` | The rate is NaN |
| `Tiers.new` | `BadTiers` | The list is empty or isn't rarest first, or several tiers leave less than one draw in a million to miss. A single tier may have a rate of 1 |
| `Luck.new` | `BadLuck` | The factor isn't a finite number above 0 |
| A draw among tiers | `WrongCounter` | The counter has the wrong number of tiers. It's left unchanged, though the generator moves on |
| A forecast | `WrongCounter` | The counter has the wrong number of tiers |
| | `BadForecast` | The tier doesn't exist, the draws aren't from 0 to 10,000, a share isn't above 0 and below 1, or the tolerance isn't at least 0.0001 |

A draw panics if `draw_with` is given the wrong number of rolls or a roll that isn't from 0 to below
1, or if a damaged counter would come to owe more than 2^56 wins. `quantile` panics unless its share
is above 0 and below 1, and `report` unless it's given at least one sample.

## Accuracy

**Waits.** The shares of a `Waits` can be off by about 0.0000001, so use `chance.after(misses)` for
odds that are smaller than one in ten thousand.

**Plain dice.** A chance that never climbs and has no limit is plain dice, whichever shape describes
it. Its `start`, `after`, `rate()` and forecast for one draw are exactly the rate that you gave, and
a share that equals the rate has a quantile of 1, and a budget of 1 for one win. A share that falls
just on a later draw, as 0.36 does for a flat 0.2, may get that draw or the next.

**Reports.** Rates, mean waits and all of the rarest tier's figures are calculated. A lower tier's
other figures are estimated from a million simulated wins, which typically puts a share within
0.002, and says little about waits that are rarer than one in ten thousand.

A crowded table needs more, as in `report(20_000_000)`. With a million, `late_share` can be off by
0.003 when the rates add up to 0.9, by 0.01 at 0.99, and by 0.05 at 0.9999. Tiers whose rates are
barely above their limits' own need more too. It's off by 0.03 for 0.16667 with a limit of 5 beside
0.33334 with a limit of 2, and by 0.33 if those are 0.1666667 and 0.3333334.

**Forecasts.** The countdown is exact. `or_better`, and everything for a single chance or the rarest
tier, is calculated to within one in a billion. The other figures are estimates, which are within
the tolerance for all but about one question in 100,000. For expected wins above 1, both bounds are
shares of the figure. A budget is as good as the chances that it's read from, so a share that's
nearer to 0 or 1 than their accuracy gets a rough one.

The answers of one forecast agree, estimated or not, and the same question always gets the same
answer. But estimated expected wins needn't be exactly the sum of the estimated chances. Only a
certain chance is exactly 1, and an estimate of some wins never is. A chance can be as high as
0.9999999999999999, so round down if you show one.

## Costs

A draw among three tiers takes 25 ns. Making a `Chance` takes about 10 ms at everyday rates, and
about a second at the rarest. A report takes about 0.1 s for each tier, or up to a second for a very
rare one. A forecast's cost depends on the question, and a debt here means wins that are owed.

| What it costs | 100 draws | 10,000 draws |
|-|-|-|
| `or_better` among three tiers | A few µs | 2 ms |
| `or_better` among 400 tiers | Under 1 ms | 0.2 s |
| A single chance, or the rarest tier | Under 1 ms | Up to 3 s and 140 MB |
| The lowest of two or three tiers: a chance, from any counter | 0.04 s | 2 to 4 s |
| Its expected wins | 0.04 s | 2 to 8 s |
| Its expected wins at the end of a debt | Up to 1 s | Up to 10 minutes |
| The lowest of 400 tiers: a chance, from any counter | 0.6 s | 20 s and 65 MB |
| Its expected wins | 0.6 s | 30 s |
| Its expected wins at the end of a debt | Up to 15 s | Up to about 90 minutes |

Those are for one core, and the default tolerance. A tenth of the tolerance takes 100 times as long,
so at 0.0001 a chance for ten draws takes about a minute, and one for 10,000 takes hours. Loosening
it past 0.045 only speeds up expected wins. An estimate's time and memory grow with its tiers and
its draws: among 4,000 tiers, a chance for 10,000 draws takes 17 s and 630 MB, even at 0.04.

A budget costs up to four times as much as a chance for the draws that it finds, or as much as one
for 100 draws if it finds fewer. One that's none takes up to 5 s when calculated, 10 s among three
tiers, and a minute among 400. What's owed makes no difference to the cost of a chance, or of a
budget that finds as many draws. A countdown takes microseconds.

**Expected wins are slow when the draws end about where a large debt of rarer wins does.** Most
participants then get none and a few get dozens, so it takes many more of them to keep the
tolerance. Far fewer or far more draws from the same counter cost the usual. The worst is an answer
of about 1, as for 10,000 draws with 10,000 of the last tier owed, and 3,453 of the first among
three flat tiers of 0.3333, or 274 among 400 of 0.00249. At a tolerance of 0.1 those take 6 s and a
minute, and the 90 minutes is scaled from that. slow/costs.stet times these.

## Reading the code

pity.stet lists what callers can use. The files in src/ are best read in this order, since each
imports only those before it, with the one exception below.

| Files | What they hold |
|-|-|
| search, luck, counter, shape | Bisection, and the plain values that callers give and keep |
| first_draw, waits, odds | The waits and the rate that one starting chance gives |
| refusal, calibration | Which rates can be kept, and the start that keeps one |
| chance | One chance and its draws |
| forecast/: standing, countdown, drought, spread, calculated | The countdown, and the odds that are calculated |
| forecast/: simulation, sampling, estimated | The simulator, when it may stop, and the odds that are estimated |
| forecast | The questions that a forecast answers and refuses |
| report, tiers | Several tiers, their draws and their report |

The exception is that chance.stet imports forecast.stet. Callers write `chance.forecast(misses)`,
and Stet has a method declared in its type's own file.

Tests are in the .tests files beside the code, and refusal, calibration and odds are tested through
`Chance`. The scripts in test/ run the largest forecasts, and test/support/ has the helpers that
they share with the tests. Import files by relative paths, since one that starts with / fails once
the package is installed. NOTES.md has the rules that a change must keep.
