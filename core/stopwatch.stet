// Adds up the time that a message spends in flight, and leaves out its waits in line.

// While it runs, it holds when it would have started had it never stopped.
pub type Stopwatch = stopped(Duration) | running(Moment)

// The time that it has run for.
pub fn Stopwatch.elapsed(self, now: Moment) -> Duration {
  match self {
    :stopped(elapsed) => elapsed
    :running(since) => now - since
  }
}

// When it would have started, if it ran on from now. One that's running isn't moved.
pub fn Stopwatch.since(self, now: Moment) -> Moment {
  match self {
    :stopped(elapsed) => now - elapsed
    :running(since) => since
  }
}
