// Numbers the packets, and keeps those that are in flight: sent, and neither acknowledged nor lost.

import sorted

// A packet is lost once one that's this many numbers later has been acknowledged. Fewer would
// mistake ordinary reordering for loss.
const reordering_limit = 3

pub type PacketSize = Int where 0 <= it <= 65_535

// The packets from `first` to `last`, including both.
pub data Range { first: Int, last: Int }

// Why an acknowledgment was refused. A peer that follows the protocol never sends such a one.
pub type BadAck = backward_range | never_sent

pub data Sent { number: Int, size: PacketSize, time: Moment }

pub type Flight {
  pub readonly packets: sorted.SortedMap<Int, Sent>,
  pub readonly bytes: Int = 0,
  pub readonly next_number: Int = 0,
  // This is -1 until a packet has been acknowledged.
  pub readonly largest_acknowledged: Int = -1,
}

pub fn Flight.new() -> Flight { Flight { packets: sorted.SortedMap.new() } }

// Records a new packet, and returns its number.
pub fn Flight.send(edit self, size: PacketSize, now: Moment) -> Int {
  number = @next_number
  _ = @packets.put(number, Sent { number, size, time: now })
  @bytes += size
  @next_number += 1
  number
}

// Takes the packets in these ranges out of flight, and returns them. The ranges come from the
// network, so they may repeat, overlap or be in any order.
pub fn Flight.acknowledge(edit self, ranges: [Range]) -> List<Sent> fails BadAck {
  for range in ranges {
    if range.first > range.last { fail :backward_range }
    if range.first < 0 or range.last >= @next_number { fail :never_sent }
  }

  var acknowledged = List<Sent>()
  for range in ranges {
    // This visits packets and not numbers, so a huge range costs no more than a small one.
    while @first_in(range) is some(packet) {
      _ = @packets.remove(packet.number)
      @bytes -= packet.size
      acknowledged.push(packet)
    }

    @largest_acknowledged = max(@largest_acknowledged, range.last)
  }

  acknowledged
}

// Takes the packets that are now lost out of flight, and returns them, oldest first.
pub fn Flight.declare_losses(edit self, now: Moment, loss_delay: Duration) -> List<Sent> {
  var lost = List<Sent>()
  while @oldest_overtaken() is some(packet) {
    is_far_behind = @largest_acknowledged - packet.number >= reordering_limit
    if not is_far_behind and now < packet.time + loss_delay { break }

    _ = @packets.remove(packet.number)
    @bytes -= packet.size
    lost.push(packet)
  }

  lost
}

// When the next packet will count as lost, unless it's acknowledged first.
pub fn Flight.next_loss_time(self, loss_delay: Duration) -> Moment? {
  @oldest_overtaken().map(packet => packet.time + loss_delay)
}

// The oldest packet in flight, if a later one has been acknowledged.
fn Flight.oldest_overtaken(self) -> Sent? {
  entry = try @packets.first()
  if entry.key < @largest_acknowledged { entry.value } else { none }
}

fn Flight.first_in(self, range: Range) -> Sent? {
  entry = try @packets.iter().at_least(range.first).first()
  if entry.key <= range.last { entry.value } else { none }
}
