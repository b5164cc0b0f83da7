// Decides how many bytes may be in flight, in the manner of NewReno (section 7 of RFC 9002).

import ./flight { PacketSize, Sent, add_bytes }

const initial_packets = 10
const min_packets = 2

pub type Window {
  // The size of a full packet.
  pub readonly packet_size: PacketSize,
  pub readonly bytes: Int,
  // The window doubles in each round trip until it reaches this, and then grows by a packet in
  // each.
  threshold: Int = Int.max_value(),
  // The bytes that were acknowledged toward that next packet.
  pub readonly credit: Int = 0,
  // The first packet that was sent after the last slowdown. What becomes of earlier ones says
  // nothing about the new rate. It's a number and not a time, since a whole tick shares one time.
  pub readonly burst_end: Int = 0,
  // The last packet that left at least half of the window in use.
  last_busy: Int = -1,
  pub readonly slowdowns: Int = 0,
}
  // With nothing in flight, there's always room.
  claim @bytes >= min_packets * @packet_size
  claim @credit >= 0

pub fn Window.new(packet_size: PacketSize) -> Window {
  Window { packet_size, bytes: initial_packets * packet_size }
}

// Keeps its bytes, unless they're less than two of the new packets.
pub fn Window.set_packet_size(edit self, size: PacketSize) {
  @packet_size = size
  @bytes = max(@bytes, min_packets * size)
}

pub fn Window.has_room(self, in_flight: Int) -> Bool { in_flight <= @bytes - @packet_size }

pub fn Window.is_doubling(self) -> Bool { @bytes < @threshold }

// `in_flight` includes this packet.
pub fn Window.on_sent(edit self, number: Int, in_flight: Int) {
  if in_flight >= @bytes / 2 { @last_busy = number }
}

pub fn Window.on_acknowledged(edit self, packet: Sent) {
  // It never grows by more than the path has been seen to carry.
  claim old @bytes <= @bytes and @bytes + @credit <= old @bytes + old @credit + packet.size
  claim if packet.number < @burst_end { identical(self, old self) }

  // A game that sends little mustn't earn a window that the path has never been seen to carry.
  if not @burst_end <= packet.number <= @last_busy { return }

  if @is_doubling() {
    @bytes = add_bytes(@bytes, packet.size)
    return
  }

  @credit = add_bytes(@credit, packet.size)
  if @credit >= @bytes {
    @credit -= @bytes
    @bytes = add_bytes(@bytes, @packet_size)
  }
}

// Slows down, unless all of these packets belong to a burst that has already had its slowdown.
// `lost` is in order, and `next_number` is that of the next packet to be sent.
pub fn Window.on_lost(edit self, lost: [Sent], next_number: Int, outage: Duration) {
  claim if lost.all(packet => packet.number < old @burst_end) {
    identical(self, old self)
  } else {
    @burst_end == next_number
      and @slowdowns == old @slowdowns + 1
      and @bytes <= max(old @bytes / 2, 2 * @packet_size)
      and @credit == 0
  }

  if lost.all(packet => packet.number < @burst_end) { return }

  least = min_packets * @packet_size
  @threshold = max(@bytes / 2, least)
  @bytes = if has_gap_longer_than(lost, outage) { least } else { @threshold }
  @credit = 0
  @burst_end = next_number
  @slowdowns += 1
}

// Whether some of these packets are consecutive, and were sent over more than this long.
fn has_gap_longer_than(lost: [Sent], duration: Duration) -> Bool {
  var start = 0
  for at in 1..lost.size {
    if lost[at].number - 1 != lost[at - 1].number { start = at }
    if lost[at].time - lost[start].time > duration { return true }
  }

  false
}
