// Compares one job's time with another's, so that the machine's speed doesn't matter.

// The best of three runs, since the machine may be busy during one.
pub fn time_of<E>(job: fn() fails E) -> Duration fails E {
  var best = 24h
  for _ in 0..3 {
    start = Clock.monotonic()
    job()
    best = min(best, Clock.monotonic() - start)
  }

  best
}

pub fn keeps_up(job: Str, time: Duration, baseline: Duration) -> Bool {
  is_fast = time <= baseline * 6
  verdict = if is_fast { "" } else { ", TOO SLOW" }
  Console.print("{job}: {time.ms()} ms against {baseline.ms()} ms{verdict}")
  is_fast
}
