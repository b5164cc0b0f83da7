// Limits how long the sender can go without sending. The probes and the pacing each work out a
// wait of their own, and this cuts either short.

pub type LongestWait {
  // When the last packet of any kind was sent, or else when the sender was made.
  pub readonly start: Moment,
  // The server's `max_probe_wait`.
  pub readonly limit: Duration,
  // The shortest probe timeout that there has been, including the first.
  pub readonly shortest_timeout: Duration,
}

pub fn LongestWait.new(now: Moment, limit: Duration, timeout: Duration) -> LongestWait {
  LongestWait { start: now, limit, shortest_timeout: timeout }
}

// It lasts for the limit, unless the path has never been that fast. It doesn't follow the present
// probe timeout, which one stall can stretch to many times its own length.
pub fn LongestWait.end(self) -> Moment { @start + max(@limit, @shortest_timeout) }

pub fn LongestWait.on_sent(edit self, now: Moment) { @start = now }

pub fn LongestWait.on_new_timeout(edit self, timeout: Duration) {
  @shortest_timeout = min(@shortest_timeout, timeout)
}
