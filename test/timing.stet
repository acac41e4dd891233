// Times jobs, for the scripts in this folder and in slow/.

pub fn time_of<E>(job: fn() fails E) -> Duration fails E { timed(job).1 }

// Returns the job's result, and how long it took.
pub fn timed<T, E>(job: fn() -> T fails E) -> (T, Duration) fails E {
  start = Clock.monotonic()
  outcome = job()
  (outcome, Clock.monotonic() - start)
}

// Returns the best time of each. They take turns, so that a busy machine slows both alike.
// Each should take tens of milliseconds, or one pause by the scheduler can double it.
pub fn best_times<E>(first: fn() fails E, second: fn() fails E) -> (Duration, Duration) fails E {
  var best = (1h, 1h)
  for _ in 0..9 {
    best = (min(best.0, time_of(first)), min(best.1, time_of(second)))
  }

  best
}
