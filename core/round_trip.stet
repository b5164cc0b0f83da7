// Estimates a path's round trip from measured ones, as section 5 of RFC 9002 does.

// Timers aren't trusted to be more exact than this.
const granularity = 1ms

pub type RoundTrip {
  pub readonly smoothed: Duration,
  pub readonly variation: Duration,
  pub readonly latest: Duration,
  // The shortest sample so far, or none while the estimate is still a guess.
  pub readonly shortest: Duration?,
}
  claim @smoothed >= 0s
  claim if @shortest is some(sample) { sample >= 0s }

pub fn RoundTrip.new(guess: Duration) -> RoundTrip {
  proved require guess >= 0s

  RoundTrip { smoothed: guess, variation: guess / 2, latest: guess, shortest: none }
}

// Adds a measured round trip, of which the peer says that it spent `ack_delay` holding its answer.
pub fn RoundTrip.add_sample(edit self, sample: Duration, ack_delay: Duration) {
  proved require sample >= 0s

  @latest = sample
  previous = @shortest else {
    (@smoothed, @variation, @shortest) = (sample, sample / 2, sample)
    return
  }

  shortest = min(previous, sample)
  @shortest = shortest

  // The peer isn't believed if that would make the path faster than it has ever been seen to be.
  adjusted = if sample - ack_delay >= shortest { sample - ack_delay } else { sample }
  @variation += ((@smoothed - adjusted).abs() - @variation) / 4
  @smoothed += (adjusted - @smoothed) / 8
}

// How long after it was sent a packet counts as lost, once a later one has been acknowledged.
pub fn RoundTrip.loss_delay(self) -> Duration {
  claim result.micros() == min(max(max(@smoothed, @latest).micros() * 9 / 8, 1000), 1 << 60)

  longer = max(@smoothed, @latest)
  max(longer + longer / 8, granularity)
}

// How long an answer may take before the silence is suspicious.
pub fn RoundTrip.probe_timeout(self, max_ack_delay: Duration) -> Duration {
  claim if max_ack_delay >= 0s {
    exact = @smoothed.micros() + max(4 * @variation.micros(), 1000) + max_ack_delay.micros()
    result.micros() == min(exact, 1 << 60)
  }

  @smoothed + max(@variation * 4, granularity) + max_ack_delay
}
