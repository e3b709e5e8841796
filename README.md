# pity

Yes-or-no draws whose odds rise after each miss, calibrated to a promised long-run rate.

With plain dice, one in a hundred people who are promised "one in five" will miss twenty times in a
row. Give this package the rate, a shape for the climb and, if you like, a longest drought. It
solves for the starting chance that keeps the rate, and runs draws from a small counter that you
keep for each participant. It uses no ports, so the randomness and the storage are yours.

Add it to a program with `stet add PATH/TO/THIS/FOLDER games/pity`. For a tour, build
demo/main.stet with `stet build demo/main.stet -o tmp/demo`, and run tmp/demo.

## One chance

```stet
import games/pity { Chance }
import random

fn main() {
  // One in five, and never more than 9 misses in a row.
  chance = Chance.new(0.2, :linear, limit: 9)
  Console.print("starts at {chance.start.to_fixed(4)}")  // starts at 0.0550

  var rng = random.new(Random.bytes(8).load_le64(0))
  var misses: Size = 0  // Keep one of these for each participant.
  for _ in 0..20 {
    Console.print(if chance.draw(edit misses, edit rng) { "win" } else { "miss" })
  }
}
```

The limit counts misses, so "guaranteed by the 90th draw" is `limit: 89`.

| Shape | The chance after `m` misses, up to 1 |
|-|-|
| `:flat` | `start` |
| `:linear`, the default | `start × (m + 1)` |
| `:ramp(after: 72, step: 0.06)` | `start`, plus 0.06 for each miss after the 72nd |
| `:geometric(1.5)` | `start × 1.5^m` |
| `:multiples([1.0, 2.0, 5.0])` | `start`, and then 1, 2 and from then on 5 times `start` |

`chance.after(misses)` is the chance of the next draw, `chance.rate()` is the long-run rate, and
`chance.waits()` describes the draws from one win to the next. A `Waits` has `mean`, `longest`,
`quantile(0.99)` and `chance_within(10)`. Its shares can be off by about 0.0000001, so use `after`
for odds that are smaller than one in ten thousand.

A chance that never climbs and has no limit is plain dice, whichever shape describes it. Its
`start`, `after`, `rate()` and forecast for one draw are exactly the rate that you gave, and a share
that equals the rate has a quantile of 1, and a budget of 1 for one win. A share that falls just on
a later draw, as 0.36 does for a flat 0.2, may get that draw or the next.

A limit of 9 wins at least one draw in ten by itself, so `Chance.new(0.05, limit: 9)` fails with
`UnworkableRate { nearest: 0.1, obstacle: :limit }`. So does a rate that's lower than the shape's
climb allows, below one in a billion, or above 1, each with its own `nearest` and `obstacle`. A shape
that falls fails with `BadShape`, and NaN with `NotARate`.

## Several tiers

```stet
import games/pity { Chance, Tiers }
import random

fn main() {
  names = ["legendary", "epic"]  // Rarest first.
  loot = Tiers.new([
    Chance.new(0.016, :ramp(after: 72, step: 0.06), limit: 89),
    Chance.new(0.13, :linear, limit: 9),
  ])

  // legendary: 0.016, and 99% of waits are at most 83
  // epic: 0.130, and 99% of waits are at most 10
  for tier, report in loot.report() {
    wait = report.waits.quantile(0.99)
    Console.print("{names[tier]}: {report.rate.to_fixed(3)}, and 99% of waits are at most {wait}")
  }

  var rng = random.new(Random.bytes(8).load_le64(0))
  var counter = loot.new_counter()  // Keep one of these for each participant.
  for _ in 0..20 {
    won = loot.draw(edit counter, edit rng)
    Console.print(if won is some(tier) { names[tier] } else { "common" })
  }
}
```

A draw pays at most one tier. When several win together the rarest is paid, and the others stay owed
until a draw that pays nothing rarer. That goes for rolled wins as well as guaranteed ones, so every
tier keeps its own rate. The rates must add up to less than 1: leave your commonest prize out, and
give it for a miss.

`report()` gives each tier's `rate`, its `waits`, and the `late_share` of its wins that a rarer one
delays. Rates, mean waits and all of the rarest tier's figures are calculated. A lower tier's other
figures are estimated from a million simulated wins, which typically puts a share within 0.002, and
says little about waits that are rarer than one in ten thousand. A crowded table needs more, as in
`report(20_000_000)`: with a million, `late_share` can be off by 0.003 when the rates add up to 0.9,
by 0.01 at 0.99, and by 0.05 at 0.9999. So do tiers whose rates are barely above their limits' own:
it's off by 0.03 for 0.16667 with a limit of 5 beside 0.33334 with a limit of 2. A lower tier's
`longest` is none, since rarer wins can keep displacing it.

## Luck

For a double-odds weekend, a lucky charm or a free draw at half the odds, give the draw a `Luck`. It
multiplies the chance of that one draw, up to 1.

```stet
import games/pity { Chance, Luck }
import random

fn main() {
  legendary = Chance.new(0.016, :ramp(after: 72, step: 0.06), limit: 89)
  charm = Luck.new(2.0)

  var rng = random.new(Random.bytes(8).load_le64(0))
  var misses: Size = 75
  Console.print("usually {legendary.after(misses).to_fixed(3)}")  // 0.186
  Console.print("with the charm {legendary.after(misses, luck: charm).to_fixed(3)}")  // 0.372
  Console.print(if legendary.draw(edit misses, edit rng, luck: charm) { "win" } else { "miss" })
}
```

`draw_with` takes a luck too, and so do both draws of `Tiers`, where it goes for every tier. Luck is
any finite number above 0. For anything else `Luck.new` fails with `BadLuck`, so there's no draw.
Nothing about luck is saved: the counter moves as after any draw, and the draw takes the same rolls.

A chance of 0 stays 0, and a chance of 1 stays 1. So bad luck never breaks a limit or a countdown,
and doesn't hold up a win that's owed.

**Lasting luck moves the long-run rate, though not in proportion,** since a win that comes sooner
also cuts the climb short. Rates, reports and a forecast's chances, expected wins and budgets take
no luck, and describe ordinary draws.

| Chance | Its rate | With a luck of 2 on every draw |
|-|-|-|
| Flat, with no limit | 0.2 | 0.4 |
| Epic above, alone | 0.13 | 0.161917 |
| Legendary above, alone | 0.016 | 0.019822 |

Lasting luck can also take several tiers' rates past 1 in all. The lower tiers' wins then pile up as
owed, and go on being paid after the luck ends. Expected wins are slow near the end of a large debt.

## Forecasts

The rate is a poor answer to "what will my ten draws get me?". At 1.6% it suggests 0.16 wins, but a
newcomer can expect 0.06, and someone on 70 misses 0.89. A forecast starts from the participant's
own counter, and never changes it.

```stet
import games/pity { Chance, Counter, Tally, Tiers }

fn main() {
  loot = Tiers.new([
    Chance.new(0.016, :ramp(after: 72, step: 0.06), limit: 89),
    Chance.new(0.13, :linear, limit: 9),
  ])

  counter = Counter { tiers: [Tally { misses: 70 }, Tally {}] }

  legendary = loot.forecast(counter, 0)
  if legendary.countdown() is some(draws) { Console.print("certain within {draws}") }  // 20
  Console.print("{legendary.expected_wins(10).value.to_fixed(2)} wins in ten draws")  // 0.89
  if legendary.budget(3, 0.9).value is some(draws) { Console.print("three take {draws}") }  // 166

  epic = loot.forecast(counter, 1)
  Console.print("epic or better in five draws: {epic.or_better(5).to_fixed(2)}")  // 0.39
  two = epic.chance(10, wins: 2)
  about = if two.is_estimate { "about " } else { "" }
  Console.print("two epics in ten: {about}{two.value.to_fixed(1)}")  // about 0.1
}
```

For a single chance, it's `chance.forecast(misses)`.

| Question | Answer |
|-|-|
| `chance(draws, wins: 1)` | The chance that those draws pay this tier at least `wins` times |
| `expected_wins(draws)` | How many times they pay it, on average |
| `or_better(draws)` | The chance that they pay this tier or a rarer one at least once |
| `budget(wins, share)` | The fewest draws whose `chance` reaches the share, or none if 10,000 aren't enough |
| `countdown()` | The fewest draws that are certain to pay this tier or a rarer one, or none |

A win counts on the draw that pays it. So wins that are owed count, one to a draw and rarest first,
and one that's displaced past the last draw doesn't. `draws` is from 0 to 10,000, a share is
above 0 and below 1, and a tolerance is at least 0.0001. Anything else fails with `BadForecast`, as
does a tier that doesn't exist. A counter with the wrong number of tiers fails with `WrongCounter`.

The countdown is exact. `or_better`, and everything for a single chance or the rarest tier, is
calculated to within one in a billion. A lower tier's `chance`, `expected_wins` and `budget` are
estimated from simulated participants, so those three return a `Figure`, with a `value` and
`is_estimate`. An estimate is within 0.01, for all but about one question in 100,000. For a closer
one, use `loot.forecast(counter, 1, tolerance: 0.001)`. For expected wins above 1, both bounds are
shares of the figure. A budget is as good as the chances that it's read from, so a share that's
nearer to 0 or 1 than their accuracy gets a rough one.

**An estimate of a tiny chance can be 0, so it isn't fit to publish as the odds.** A win that's
possible may never come up among the simulated participants. Publish `after` or `or_better`, which
are calculated.

The answers of one forecast agree, estimated or not, and the same question always gets the same
answer. But estimated expected wins needn't be exactly the sum of the estimated chances. Only a
certain chance is exactly 1, and an estimate of some wins never is. A chance can be as high as
0.9999999999999999, so round down if you show one.

| What it costs | 100 draws | 10,000 draws |
|-|-|-|
| `or_better` among three tiers | A few µs | 2 ms |
| `or_better` among 400 tiers | Under 1 ms | 0.2 s |
| A single chance, or the rarest tier | Under 1 ms | Up to 3 s and 140 MB |
| The lowest of two or three tiers: a chance, from any counter | 0.04 s | 2 to 4 s |
| Its expected wins | 0.04 s | 2 to 8 s |
| Its expected wins at the end of a debt | Up to 1 s | Up to 10 minutes |
| The lowest of 400 tiers: a chance, from any counter | 0.6 s | 20 s and 65 MB |
| Its expected wins | 0.6 s | 30 s |
| Its expected wins at the end of a debt | Up to 15 s | Up to about 90 minutes |

Those are for one core, and the default tolerance. A tenth of the tolerance takes 100 times as long,
so at 0.0001 a chance for ten draws takes about a minute, and one for 10,000 takes hours. Loosening
it past 0.045 only speeds up expected wins. An estimate's time and memory grow with its tiers and
its draws: among 4,000 tiers, a chance for 10,000 draws takes 17 s and 630 MB, even at 0.04.

A budget costs up to four times as much as a chance for the draws that it finds, or as much as one
for 100 draws if it finds fewer. One that's none takes up to 5 s when calculated, 10 s among three
tiers, and a minute among 400. What's owed makes no difference to the cost of a chance, or of a
budget that finds as many draws. A countdown takes microseconds.

**Expected wins are slow when the draws end about where a large debt of rarer wins does.** Most
participants then get none and a few get dozens, so it takes many more of them to keep the
tolerance. Far fewer or far more draws from the same counter cost the usual. The worst is an answer
of about 1, as for 10,000 draws with 10,000 of the last tier owed, and 3,453 of the first among
three flat tiers of 0.3333, or 274 among 400 of 0.00249. At a tolerance of 0.1 those take 6 s and a
minute, and the 90 minutes is scaled from that. slow/costs.stet times these.

## In a real program

- A `Counter` is two numbers for each tier. Put it in a record of yours that `is Json` or
  `is Bytes`, and save it in the same change as the prize. A number that's missing from the JSON is
  read as 0.
- A counter knows its tiers only by position. If new rates change which prize is the rarer, reorder
  each `counter.tiers` to match, or a win that's owed will be paid as the wrong prize.
- `random.Rng` can be predicted from its output. If prizes are worth money, call `draw_with` in
  place of `draw`, with a roll of `F64(Random.below(1 << 53)) / F64(1 << 53)`. `Tiers.draw_with`
  takes a list with a separate roll for each tier.
- Make each `Chance` once, and share it. That takes about 10 ms at everyday rates, and about a
  second at the rarest. A report takes about 0.1 s for each tier, or up to a second for a very rare
  one. A draw among three tiers takes 25 ns.

## What's proved

These hold for any number of draws, with any rolls and any luck, from any saved counter
(proved.stet). The odds may be retuned between draws, if the tiers keep their number and order.
- Once a single chance, or the rarest tier, has missed as many times in a row as its limit, the next
  draw wins it. The saved misses count, and the limit is the one in force at that draw.
- Once a lower tier has missed as often as its limit, every draw pays it or a rarer tier, until it
  has been paid. The same goes for a win that was owed when the counter was saved. Nothing says how
  soon that is, and lasting luck can keep the rarer tiers winning for good.
- No win is lost or paid twice. Each one that a tier was owed at first, or would have won alone from
  the same rolls and luck, has been paid or is still owed, and there are no others.
- A counter reads back the same from JSON and from bytes.

These hold for any countdown, so long as the odds aren't retuned before it ends (proved.stet):
- If the countdown says n, one of the next n draws pays that tier or a rarer one, whatever the
  rolls and the luck.
- No smaller number could be promised, since the worst rolls of ordinary draws pay nothing that good
  any sooner. If the countdown is none, they don't in 10,000 draws. †

For each call:
- A draw only leaves a win owed if it pays that tier or a rarer one. It refuses a counter exactly
  when that has the wrong number of tiers, and leaves it unchanged, though the generator moves on.
- With no luck, `after` gives just what the table of shapes says, and 1 from the limit on. A luck
  multiplies that, up to 1, and leaves a chance of 1 as it is.
- With a shape that never climbs and no limit, an ordinary draw's `after` is exactly the rate that
  was asked for, on any misses short of 2^56. †
- A draw wins, or a tier earns a win, exactly when its roll is below `after` at that draw's luck.
- A luck of 1 gives the same chance and the same outcome as no luck.
- A miss never lowers `after` at the same luck, and nor does more luck. Among tiers, more luck pays
  a tier that's at least as rare, from the same counter and rolls. †
- `Luck.new` refuses exactly the factors that aren't finite and above 0. It's given no counter or
  generator to change.
- `Chance.new` refuses a bad shape, NaN, a rate above 1 and a rate below the floor, each with its
  own refusal, and nothing else. The floor is the highest of 1 / (limit + 1), one in a billion, and
  the rate that's calculated for the shape from the smallest start. `obstacle` says which.
- One rate below the floor is accepted: 1 / (limit + 1), if a start of 0 leaves every win to the
  limit, and it's at least one in a billion. It's then what's offered for any lower rate.
- The `nearest` rate that's offered is never refused, and is one that the limit allows. No other
  rate that's accepted is nearer.
- `Tiers.new` refuses exactly the lists that are empty, that aren't rarest first, or that have
  several tiers and leave less than one draw in a million to miss.
- `or_better` is exactly 1 from the countdown on, and never before. A limit on that tier or a rarer
  one always gives a countdown.
- A forecast refuses exactly the counters, tiers, draws, shares and tolerances that are out of
  range. It can't change a counter or a generator, since it's given neither to edit.

† For a geometric shape, this relies on the factor's computed powers being at least 1, never
falling, and being exactly 1 for a factor of 1, which is only tested.

The proofs are about calls that return. A draw panics if `draw_with` is given the wrong number of
rolls or a roll that isn't from 0 to below 1, or if a damaged counter would come to owe more than
2^56 wins.

**Checked on every call:** `Chance.new` panics unless the rate that it calculates for its answer is
within one part in a million of the target, and the start and the floor are from 0 to 1.

**Only tested:**
- That draws keep the promised long-run rate, and have the waits that are calculated. The tests
  compare with published tables, with sums taken one draw at a time, and with long runs of real
  draws.
- That the floor which is calculated for a shape is right, so that no start could give a nearer rate
  than the one that's offered.
- That calibration always passes its own check.
- All of `report()`. It's compared with an exact model of three tiers, with queues whose answers are
  known, and with real draws.
- A forecast's chances, expected wins and budgets, any `or_better` below 1, and that they all agree.
  They're compared with an exact model of the real draws, and at 10,000 draws with plain dice.
- That estimates keep their tolerance near the end of a debt, and that a debt doesn't slow a chance
  or a budget. Both are tried on drawn tables, against exact answers and a newcomer's times.
- That plain dice show exactly their rate in `rate()`, their waits and their forecast for one draw.
- That a climb which reaches 1 more than 10,000 draws away gives a countdown.
- That `Tiers.draw` gives each tier a separate float from the generator, and that a draw takes no
  more from it at any luck.
- That counters which this version saved still load.
