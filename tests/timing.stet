// Times two jobs against each other, for the scripts in test/.

// The best of many tries, taken in turn, isn't thrown off by what else the machine is doing.
pub fn best_times<E>(tries: Int, one: fn() fails E, other: fn() fails E) -> (Duration, Duration)
    fails E {
  require tries >= 1

  var best = (time_of(one), time_of(other))
  for _ in 1..tries {
    best = (min(best.0, time_of(one)), min(best.1, time_of(other)))
  }

  best
}

fn time_of<E>(job: fn() fails E) -> Duration fails E {
  start = Clock.monotonic()
  job()
  Clock.monotonic() - start
}
