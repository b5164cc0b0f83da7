// Decides when to send a probe. If the last packets are all lost, no later acknowledgment comes to
// reveal it, so after a silence one more is sent to draw one out.

pub type Probes {
  pub readonly last_sent: Moment,
  // The shortest probe timeout that there has been, including the first.
  pub readonly shortest_timeout: Duration,
  // The probes that were sent since a packet in flight was last acknowledged.
  pub readonly unanswered: Size = 0,
  pub readonly is_due: Bool = false,
}

pub fn Probes.new(now: Moment, timeout: Duration) -> Probes {
  Probes { last_sent: now, shortest_timeout: timeout }
}

// When the longest wait is over. That's `limit`, unless the path has never been that fast. It
// doesn't follow the present timeout, which one stall can stretch to many times its own length.
pub fn Probes.end_of_wait(self, limit: Duration) -> Moment {
  @last_sent + max(limit, @shortest_timeout)
}

// When a probe becomes due. Each one that goes unanswered doubles the wait, up to the longest.
pub fn Probes.deadline(self, timeout: Duration, limit: Duration) -> Moment {
  // The clock ends at 2^59 µs.
  claim if timeout > 0s and limit > 0s {
    longest = max(limit, @shortest_timeout).micros()
    wait = min(timeout.micros() * (1 << @unanswered), longest)
    result.micros() == min(@last_sent.micros() + wait, 1 << 59)
  }

  // Sixty doublings take any timeout past any limit.
  doubled = timeout * (1 << min(@unanswered, 60))
  min(@last_sent + doubled, @end_of_wait(limit))
}

pub fn Probes.on_new_timeout(edit self, timeout: Duration) {
  @shortest_timeout = min(@shortest_timeout, timeout)
}

pub fn Probes.on_timer(edit self, now: Moment, deadline: Moment) {
  if now >= deadline { @is_due = true }
}

// Records that a packet was sent. If a probe was due, this was it.
pub fn Probes.on_sent(edit self, now: Moment) {
  claim not @is_due and @last_sent == now and @unanswered == old @unanswered + Int(old @is_due)

  if @is_due { @unanswered += 1 }
  (@last_sent, @is_due) = (now, false)
}

pub fn Probes.on_answer(edit self) { (@unanswered, @is_due) = (0, false) }
