// Times two jobs against each other, for the programs in tests/programs/.

// Runs them in turn, and returns the best time of each. A busy machine only ever adds time, so the
// best of many tries is steady.
pub fn best_times<E>(tries: Size, first: fn() fails E, second: fn() fails E) -> (Duration, Duration)
    fails E {
  var first_best = 1h, second_best = 1h
  for _ in 0..tries {
    first_best = min(first_best, time_of(first))
    second_best = min(second_best, time_of(second))
  }

  (first_best, second_best)
}

fn time_of<E>(job: fn() fails E) -> Duration fails E {
  start = Clock.monotonic()
  job()
  Clock.monotonic() - start
}
