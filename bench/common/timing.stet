// How every benchmark reports a time, and fails if it's too long.

pub data TooSlow { job: Text, allowed: Duration }

pub TooSlow is Shown {
  fn text(self) -> Text { "{@job} should take under {@allowed}" }
}

// Prints how long the job has taken since it started, or the mean if it was run several times.
pub fn check(job: Str, started: MonotonicTime, under: Duration, runs: Int = 1) {
  taken = report(job, started, runs)
  if taken >= under { fail TooSlow { job, allowed: under } }
}

// The same, for a job that may take any time.
pub fn report(job: Str, started: MonotonicTime, runs: Int = 1) -> Duration {
  taken = (Clock.monotonic() - started) / runs
  Console.print("{job}: {taken}")
  _ = Stdout.flush()
  taken
}
