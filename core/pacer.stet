// Spreads a window's packets over its round trip, since sending them together overflows queues.

import ./flight { PacketSize }

pub type Burst = Int where it >= 1

// A speed: this many bytes in this much time.
pub data Rate { bytes: Int, per: Duration } where bytes >= 1

fn Rate.time_for(self, size: PacketSize) -> Duration { @per * size / @bytes }

const distant_past = Moment.epoch() - Duration.from_seconds(Int.max_value())

pub type Pacer {
  // The size of a full packet, and how many of those may go at once after a rest.
  packet_size: PacketSize,
  burst: Burst,
  // The next packet may go at this time. It falls behind the present during a rest.
  pub readonly ready_at: Moment = distant_past,
}

pub fn Pacer.new(packet_size: PacketSize, burst: Burst) -> Pacer { Pacer { packet_size, burst } }

pub fn Pacer.on_sent(edit self, now: Moment, size: PacketSize, rate: Rate) {
  most_saved = rate.time_for(@packet_size) * (@burst - 1)
  @ready_at = max(@ready_at, now - most_saved) + rate.time_for(size)
}
