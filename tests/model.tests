// The sender's arithmetic, written again from NOTES.md, README.md and RFC 9002 for the audit to
// compare with. It shares no code with the library, so that one slip can't change both.

pub data Estimate { smoothed: Duration, variation: Duration, samples: List<Duration> = [] }

pub fn Estimate.new(guess: Duration) -> Estimate {
  Estimate { smoothed: guess, variation: guess / 2 }
}

pub fn Estimate.measure(edit self, sample: Duration, delay: Duration) {
  @samples.push(sample)
  if @samples.size == 1 {
    (@smoothed, @variation) = (sample, sample / 2)
    return
  }

  is_plausible = @samples.any(other => other <= sample - delay)
  error = sample - @smoothed - if is_plausible { delay } else { 0s }
  @variation += (error.abs() - @variation) / 4
  @smoothed += error / 8
}

// How long a packet that has been overtaken is waited for.
pub fn Estimate.patience(self) -> Duration {
  longer = max(@smoothed, @samples.last() else 0s)
  max(longer.micros() * 9 / 8, 1000) * 1us
}

pub fn Estimate.probe_timeout(self, max_ack_delay: Duration) -> Duration {
  @smoothed + max(@variation * 4, 1ms) + max_ack_delay
}

// The window and the pacing.
pub data Throttle {
  full_packet: Int,
  max_burst: Int,
  window: Int,
  slowdowns: Int = 0,
  sent_at_last_slowdown: Int = 0,
  // The window doubles up to this, or without limit before the first loss.
  doubles_to: Int? = none,
  // The bytes that have been acknowledged toward the window's next packet.
  earned: Int = 0,
  sent_when_last_busy: Int = 0,
  // In nanoseconds.
  paced_until: i128? = none,
}

pub fn Throttle.new(full_packet: Int, max_burst: Int) -> Throttle {
  Throttle { full_packet, max_burst, window: 10 * full_packet }
}

pub fn Throttle.resize(edit self, full_packet: Int) {
  @full_packet = full_packet
  if @window < 2 * full_packet { @window = 2 * full_packet }
}

fn Throttle.is_doubling(self) -> Bool {
  limit = @doubles_to else return true
  @window < limit
}

// When a packet that isn't a probe may go, or none until the window has room.
pub fn Throttle.send_time(self, now: Moment, in_flight: Int) -> Moment? {
  if in_flight + @full_packet > @window { return none }
  nanos = @paced_until else return now
  Moment.epoch() + Int(scale_up(nanos, 1, 1000)) * 1us
}

pub fn Throttle.forget_after(edit self, time: Moment) {
  @paced_until = @paced_until.map(nanos => min(nanos, i128(time.micros()) * 1000))
}

// `in_flight` includes this packet.
pub fn Throttle.send(
  edit self,
  now: Moment,
  number: Int,
  size: Int,
  in_flight: Int,
  round_trip: Duration,
) {
  if in_flight >= @window / 2 { @sent_when_last_busy = number + 1 }

  spread = if @is_doubling() { round_trip / 2 } else { round_trip * 4 / 5 }
  full = if spread == 0s { 1 } else { scale_up(spread.micros(), 1000 * @full_packet, @window) }
  rested = i128(now.micros()) * 1000 - full * (@max_burst - 1)
  @paced_until = max(@paced_until else rested, rested) + scale_up(full, size, @full_packet)
}

fn scale_up(n: i128, times: Int, over: Int) -> i128 {
  n.mul_div(times, over, :ceiling) else panic("a time in nanoseconds fits")
}

pub fn Throttle.grow(edit self, number: Int, size: Int) {
  if number < @sent_at_last_slowdown or number >= @sent_when_last_busy { return }
  if @is_doubling() {
    @window += size
  } else if @earned + size < @window {
    @earned += size
  } else {
    (@earned, @window) = (@earned + size - @window, @window + @full_packet)
  }
}

pub fn Throttle.slow_down(edit self, packets_sent: Int, is_outage: Bool) {
  half = max(@window / 2, 2 * @full_packet)
  @window = if is_outage { 2 * @full_packet } else { half }
  (@doubles_to, @earned, @sent_at_last_slowdown) = (half, 0, packets_sent)
  @slowdowns += 1
}

// A number of bytes that needn't be whole, in its lowest terms.
pub data Fraction { top: Int = 0, bottom: Int = 1 }

fn Fraction.is_below(self, other: Fraction) -> Bool { @top * other.bottom < other.top * @bottom }

fn Fraction.plus(self, top: Int, bottom: Int) -> Fraction {
  (sum, common) = (@top * bottom + top * @bottom, @bottom * bottom)
  Fraction { top: sum / sum.gcd(common), bottom: common / sum.gcd(common) }
}

// The channels' weights and debts.
pub data Debts { weights: [Int; 8] = [1; 8], debts: List<Fraction> = List.filled(8, Fraction {}) }

// The first of these channels that has the least debt.
pub fn Debts.least(self, channels: [Int]) -> Int? {
  channels.first_where(a => not channels.any(b => @debts[b].is_below(@debts[a])))
}

pub fn Debts.charge(edit self, channel: Int, size: Int) {
  least = @debts[channel]
  for edit debt in @debts {
    debt = if debt.is_below(least) { Fraction {} } else { debt.plus(-least.top, least.bottom) }
  }

  @debts[channel] = @debts[channel].plus(max(size, 1), @weights[channel])
}

pub fn Debts.cut_to(edit self, bytes: Int) {
  most = Fraction { top: bytes }
  for edit debt in @debts {
    if most.is_below(debt) { debt = most }
  }
}
