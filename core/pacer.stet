// Spreads a window's packets over its round trip, since sending them together overflows queues.

import ./flight { PacketSize }

pub type FullSize = PacketSize where it >= 1
pub type Burst = Int where it >= 1

// A speed: this many bytes in this much time.
pub data Rate { bytes: Int, per: Duration } where bytes >= 1

// The clock counts microseconds, but on a fast path several packets fit in one. So the pacer counts
// nanoseconds, and rounds each gap up, so that no packet goes for free.
const nanos_per_micro = 1000
const clock_end = i128(1 << 59) * nanos_per_micro

type Nanos = i128 where -clock_end <= it <= clock_end

pub type Pacer {
  // The size of a full packet, and how many of those may go at once after a rest.
  pub readonly packet_size: FullSize,
  burst: Burst,
  // When the packets so far will have had their time. It falls behind the present during a rest.
  paid_until: Nanos = -clock_end,
}

pub fn Pacer.new(packet_size: FullSize, burst: Burst) -> Pacer { Pacer { packet_size, burst } }

// A wait that earlier packets have run up stays.
pub fn Pacer.set_packet_size(edit self, size: FullSize) { @packet_size = size }

// The next packet may go at this time.
pub fn Pacer.ready_at(self) -> Moment {
  Moment.epoch() + Int(divide_up(@paid_until, nanos_per_micro)) * 1us
}

// Forgets any part of the wait that lies after this time. It earns no burst.
pub fn Pacer.end_wait_by(edit self, time: Moment) {
  @paid_until = min(@paid_until, i128(time.micros()) * nanos_per_micro)
}

pub fn Pacer.on_sent(edit self, now: Moment, size: PacketSize, rate: Rate) {
  full_gap = max(divide_up(i128(rate.per.micros()) * nanos_per_micro * @packet_size, rate.bytes), 1)
  gap = divide_up(full_gap * size, @packet_size)

  // A burst that's too large to count sets no limit on what a rest saves up.
  if full_gap.checked_mul(@burst - 1) is some(most_saved) {
    present = i128(now.micros()) * nanos_per_micro
    if present - @paid_until > most_saved { @paid_until = present - most_saved }
  }

  @paid_until = min(@paid_until + gap, clock_end)
}

inline fn divide_up(n: i128, by: Int) -> i128 { (n + by - 1).floor_div(by) }
