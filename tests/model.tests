// The sender's arithmetic, written again from NOTES.md and RFC 9002 for the audit to compare with.
// It shares no code with the library, so that one slip can't change both.

pub data Estimate { smoothed: Duration, variation: Duration, samples: List<Duration> = [] }

pub fn Estimate.new(guess: Duration) -> Estimate {
  Estimate { smoothed: guess, variation: guess / 2 }
}

pub fn Estimate.measure(edit self, sample: Duration, delay: Duration) {
  @samples.push(sample)
  if @samples.size == 1 {
    (@smoothed, @variation) = (sample, sample / 2)
    return
  }

  is_plausible = @samples.any(other => other <= sample - delay)
  error = sample - @smoothed - if is_plausible { delay } else { 0s }
  @variation += (error.abs() - @variation) / 4
  @smoothed += error / 8
}

// How long a packet that has been overtaken is waited for.
pub fn Estimate.patience(self) -> Duration {
  longer = max(@smoothed, @samples.last() else 0s)
  max(longer.micros() * 9 / 8, 1000) * 1us
}

pub fn Estimate.probe_timeout(self, max_ack_delay: Duration) -> Duration {
  @smoothed + max(@variation * 4, 1ms) + max_ack_delay
}
