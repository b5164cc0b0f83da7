// Decides when to send a probe. If the last packets are all lost, no later acknowledgment comes to
// reveal it, so after a silence one more is sent to draw one out.

pub type Probes {
  pub readonly last_sent: Moment,
  // The probes that were sent since a packet in flight was last acknowledged.
  pub readonly unanswered: Size = 0,
  pub readonly is_due: Bool = false,
}

pub fn Probes.new(now: Moment) -> Probes { Probes { last_sent: now } }

// When a probe becomes due. Each one that goes unanswered doubles the wait, up to `limit`, but the
// wait is never less than `timeout`.
pub fn Probes.deadline(self, timeout: Duration, limit: Duration) -> Moment {
  // The clock ends at 2^59 µs.
  claim if timeout > 0s {
    wait = max(min(timeout.micros() * (1 << @unanswered), limit.micros()), timeout.micros())
    result.micros() == min(@last_sent.micros() + wait, 1 << 59)
  }

  // Sixty doublings take any timeout past any limit.
  doubled = timeout * (1 << min(@unanswered, 60))
  @last_sent + max(min(doubled, limit), timeout)
}

pub fn Probes.on_timer(edit self, now: Moment, timeout: Duration, limit: Duration) {
  if now >= @deadline(timeout, limit) { @is_due = true }
}

// Records that a packet was sent. If a probe was due, this was it.
pub fn Probes.on_sent(edit self, now: Moment) {
  claim not @is_due and @last_sent == now and @unanswered == old @unanswered + Int(old @is_due)

  if @is_due { @unanswered += 1 }
  (@last_sent, @is_due) = (now, false)
}

pub fn Probes.on_answer(edit self) { (@unanswered, @is_due) = (0, false) }
