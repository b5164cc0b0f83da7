// Decides when to send a probe. If the last packets are all lost, no later acknowledgment comes to
// reveal it, so after a silence one more is sent to draw one out.

pub type Probes {
  // The probes that were sent since a packet in flight was last acknowledged.
  pub readonly unanswered: Size = 0,
  pub readonly is_due: Bool = false,
}

pub fn Probes.new() -> Probes { Probes {} }

// When a probe may follow the last packet. Each one that goes unanswered doubles the wait.
pub fn Probes.ready_at(self, last_sent: Moment, timeout: Duration) -> Moment {
  // The clock ends at 2^59 µs.
  claim if timeout > 0s {
    result.micros() == min(last_sent.micros() + timeout.micros() * (1 << @unanswered), 1 << 59)
  }

  // Sixty doublings take any timeout past the end of the clock.
  last_sent + timeout * (1 << min(@unanswered, 60))
}

pub fn Probes.on_timer(edit self, now: Moment, deadline: Moment) {
  if now >= deadline { @is_due = true }
}

// Records that a packet was sent. If a probe was due, this was it.
pub fn Probes.on_sent(edit self) {
  claim not @is_due and @unanswered == old @unanswered + Int(old @is_due)

  if @is_due { @unanswered += 1 }
  @is_due = false
}

pub fn Probes.on_answer(edit self) { (@unanswered, @is_due) = (0, false) }
