// How the scripts time an answer and check it.

data WrongAnswer { question: Text, answer: Text }
data TooSlow { question: Text, took: Duration, newcomer_took: Duration }

fn timed<T, E>(ask: fn() -> T fails E) -> (T, Duration) {
  began = Clock.monotonic()
  answer = ask()
  (answer, Clock.monotonic() - began)
}

// Prints an answer and fails if it's wrong. Returns how long it took.
pub fn check<T: Shown, E>(
  question: Str,
  is_right: fn(T) -> Bool,
  ask: fn() -> T fails E,
) -> Duration {
  (answer, took) = timed(ask)
  Console.print("{question}: {answer} in {took}")
  if not is_right(answer) { fail WrongAnswer { question, answer: "{answer}" } }
  took
}

// As in a forecast, the tolerance is a share of the truth if that's above 1.
pub fn is_within(answer: F64, truth: F64, tolerance: F64) -> Bool {
  answer.is_near(truth, tolerance * max(truth, 1.0))
}

pub fn check_near<E>(question: Str, truth: F64, tolerance: F64, ask: fn() -> F64 fails E) {
  _ = check("{question}, for {truth}", answer => is_within(answer, truth, tolerance), ask)
}

// The best of three tries, since other work on the machine can hold one up.
pub fn best_time<T: Equal + Owned, E>(ask: fn() -> T fails E) -> Duration {
  var best = 1h, answers = List<T>()
  for _ in 0..3 {
    (answer, took) = timed(ask)
    answers.push(answer)
    best = min(best, took)
  }

  // Using the answers also keeps the compiler from dropping the work.
  if answers.any(answer => answer != answers[0]) { panic("an answer changed") }
  best
}

// Times are compared with a newcomer's, so that they mean the same on any machine.
pub fn check_pace(question: Str, took: Duration, newcomer_took: Duration) {
  if took > newcomer_took * 3 { fail TooSlow { question, took, newcomer_took } }
}
