// Adds up the time that a message spends in flight, and leaves out its waits in line.

// While it runs, it holds when it would have started had it never stopped.
pub type Stopwatch = stopped(Duration) | running(Moment)

// The time that it has run for, in microseconds.
pub spec fn Stopwatch.reading(self, now: Moment) -> Int {
  match self {
    :stopped(elapsed) => elapsed.micros()
    :running(since) => now.micros() - since.micros()
  }
}

// When it would have started, if it ran on from now. One that's running isn't moved.
pub fn Stopwatch.since(self, now: Moment) -> Moment {
  match self {
    :stopped(elapsed) => now - elapsed
    :running(since) => since
  }
}
