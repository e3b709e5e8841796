// How a crowd of participants is spread over the numbers of wins that they've had.

// `weights[0]` is how much of the crowd has had the fewest wins, and each later one is for one
// more.
pub type Spread { fewest: Int = 0, weights: List<F64> = [] }

pub fn Spread.empty() -> Spread { Spread {} }

// A crowd in which everyone has had this many wins.
pub fn Spread.all_on(wins: Int) -> Spread { Spread { fewest: wins, weights: [1.0] } }

// Adds one participant who has had this many wins.
pub fn Spread.add(edit self, wins: Int) {
  if not (0 <= wins - @fewest < @weights.size) { @make_room(wins, wins + 1) }
  @weights[wins - @fewest] += 1.0
}

// Adds this share of another crowd.
pub simd fn Spread.add_share(edit self, other: Spread, share: F64) {
  if share == 0.0 or other.weights.is_empty() { return }

  @make_room(other.fewest, other.fewest + other.weights.size)
  from = other.fewest - @fewest
  edit weights = @weights[from..from + other.weights.size]
  for at, weight in other.weights { weights[at] += share * weight }
}

// The same crowd with one more win each, leaving out weights at the ends that are below `least`.
pub fn Spread.after_a_win(self, least: F64) -> Spread {
  first = @weights.find_where(weight => weight >= least) else return Spread.empty()
  last = @weights.find_last_where(weight => weight >= least) else panic("there's a first")
  Spread { fewest: @fewest + first + 1, weights: @weights[first..=last] }
}

// Gives a weight to every number of wins in `from..to`.
fn Spread.make_room(edit self, from: Int, to: Int) {
  if @weights.is_empty() { @fewest = from }
  if from < @fewest {
    @weights = List.filled(@fewest - from, 0.0) + @weights
    @fewest = from
  }

  if to - @fewest > @weights.size { @weights.grow_to(to - @fewest, 0.0) }
}

// The share of the crowd that has had at least each number of wins from 0 to `most`. Even with
// rounding, these never rise.
pub fn Spread.shares_from(self, most: Size) -> List<F64> {
  var tails = copy @weights
  for at in reverse 1..tails.size { tails[at - 1] += tails[at] }

  List.filled_by(most + 1, wins => {
    at = wins - @fewest
    if at <= 0 { 1.0 } else if at < tails.size { tails[at] / tails[0] } else { 0.0 }
  })
}

pub fn Spread.mean(self) -> F64 { @mean_of(wins => wins) }

pub fn Spread.variance(self) -> F64 {
  mean = @mean()
  @mean_of(wins => (wins - mean) * (wins - mean))
}

fn Spread.mean_of(self, value: fn(F64) -> F64) -> F64 {
  var total = 0.0
  for at, weight in @weights { total += weight * value(F64(@fewest + at)) }
  total / @weights.sum()
}
